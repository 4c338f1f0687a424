#!/usr/bin/env python3
"""Checks that Chromium shows lines in the order that test/helpers/viewer.py says. It needs Chromium, so the gate doesn't run it.

    stet build && PROGRAM=tmp/main slow/shown.py
"""
import pathlib
import random
import sys
import unicodedata

sys.path.insert(0, str(pathlib.Path(__file__).parent.parent / "test"))
from helpers.chromium import measure
from helpers.picture import pictures_in
from helpers.sentences import Sample
from helpers.viewer import from_the_left, is_visible, match_isolates

# Reports each line, and where the middle of each of its characters is.
MEASURE = """<script>
document.body.textContent = JSON.stringify([...document.querySelectorAll("tspan")].map(span => {
  const middle = box => box.x + box.width / 2;
  return [span.textContent, Array.from({length: span.getNumberOfChars()}, (_, at) => middle(span.getExtentOfChar(at)))];
}));
</script>"""


def has_stray_end(line):
    """Chromium puts each line in an isolate, so a U+2069 that Unicode would ignore ends that one, and moves the words after it."""
    kinds = [unicodedata.bidirectional(letter) for letter in line]
    return kinds.count("PDI") > len(match_isolates(kinds))


def check(pictures):
    lines = measure(f"<meta charset='utf-8'><style>text {{ font-variant-ligatures: none }}</style><body>{pictures}</body>", MEASURE)
    assert len(lines) == pictures.count("<tspan")
    for line, middles in lines:
        if has_stray_end(line):
            continue
        visible = [middle for letter, middle in zip(line, middles, strict=True) if is_visible(letter)]
        assert sorted(range(len(visible)), key=visible.__getitem__) == from_the_left(line), ascii(line)


def random_line(rng):
    pieces = [*"aبש12١*#-.()\u00a0\u200e\u200f\u061c\u202a\u202b\u202c\u202c\u202d\u202e\u2066\u2067\u2069", "a b", "ب ش", "1 2"]
    return "." + "".join(rng.choices(pieces, k=rng.randrange(15))) + "."


check("".join(f"<svg><text><tspan x='0' y='20'>{random_line(random.Random(seed))}</tspan></text></svg>" for seed in range(3000)))
for options in [], ["--paper", "A4"]:
    charts = "".join(Sample(random.Random(seed), seed % 2 == 1).chart(options) for seed in range(100))
    check("".join(pictures_in(charts)))
print("Chromium shows each line as test/helpers/viewer.py says.")
