#!/usr/bin/env python3
"""Prints the pages with Chromium, and measures them in its fonts. It needs Chromium, so the gate doesn't run it.

    stet build && PROGRAM=tmp/main slow/browser.py
"""
import pathlib
import re
import sys

sys.path.insert(0, str(pathlib.Path(__file__).parent.parent / "test"))
from helpers.chromium import measure, print_to_pdf
from helpers.picture import run
from helpers.printout import MILLIMETERS

EXAMPLES = pathlib.Path(__file__).parent.parent / "examples"

# Reports each page's narrowest margin in millimeters, and its smallest text in points.
MEASURE = """<script>
document.body.textContent = JSON.stringify([...document.querySelectorAll("svg")].map(svg => {
  const sheet = svg.getBoundingClientRect(), scale = svg.getScreenCTM().a;
  const margins = [...svg.querySelectorAll("g rect, g path, g polygon, g text")].map(shape => {
    const box = shape.getBoundingClientRect(), edge = scale * (shape.getAttribute("stroke-width") ?? 1) / 2;
    return box.width ? Math.min(box.left - sheet.left, box.top - sheet.top, sheet.right - box.right, sheet.bottom - box.bottom) - edge : 999;
  });
  const sizes = [...svg.querySelectorAll("text")].map(text => text.getAttribute("font-size") * scale);
  return [Math.min(...margins) * 25.4 / 96, Math.min(...sizes) * 72 / 96];
}));
</script>"""


def check(text, paper, title):
    result = run(text, options=["--paper", paper, "--title", title])
    assert result.returncode == 0, result.stderr
    count = int(re.search(r"Pages: (\d+)", result.stderr)[1])
    sheets = re.findall(rb"/MediaBox \[0 0 ([\d.]+) ([\d.]+)\]", print_to_pdf(result.stdout))
    assert len(sheets) == count, f"{count} pages of {paper} took {len(sheets)} sheets"
    for sheet in sheets:
        assert all(abs(float(points) * 25.4 / 72 - side) < 0.5 for points, side in zip(sheet, MILLIMETERS[paper])), sheet

    measured = measure(result.stdout, MEASURE)
    assert len(measured) == count and all(margin >= 10 and size >= 9 for margin, size in measured), (paper, title, measured)


def all_of_one_letter(letter):
    """Every text is 200 of it, or nearly."""
    rows = "".join(f"{letter * 198}{number},{letter * 198}{number}\n" for number in range(12))
    return f"{letter * 199}?,Action\n{rows}", letter * 200


CODES = "Which code?,Action\n" + "".join(f"E{number},Follow procedure {number}\n" for number in range(600))
for paper in MILLIMETERS:
    for text in (EXAMPLES / "helpline.csv").read_text(), (EXAMPLES / "mobile_money.csv").read_text(), CODES:
        check(text, paper, "Helpline")
    for letter in "W@œЩ":
        text, title = all_of_one_letter(letter)
        check(text, paper, title)
print("The pages print as they should.")
