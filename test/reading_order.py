#!/usr/bin/env python3
"""Checks the order in which a viewer shows right-to-left text, dial codes and numbers, in the picture and on paper."""
import itertools
import random
import re
import unicodedata

from helpers.picture import draw, texts_in
from helpers.sentences import LRO, PDF, RLE, Sample, visible
from helpers.viewer import from_the_left, is_visible, shown

# ---- Every line of a text reads in that text's direction, wherever it's drawn and however it's wrapped ----

# Arabic, Urdu, Hebrew, Dhivehi, N'Ko, Adlam, English, Russian, Amharic and Hindi.
WORDS = ["الرسالة", "ٹیلیفون", "ההודעה", "މެސެޖުން", "ߞߏߝߐߟߌ", "𞤀𞤣𞤤𞤢𞤥", "message", "сообщение", "መልእክቶች", "समाचार"]
CODE = "*150*00#"
FOREIGN = [CODE, "0800", "PIN", "(24)", "رمز"]


def marked(line):
    """It runs from right to left, except for the code."""
    return RLE + line.replace(CODE, LRO + CODE + PDF) + PDF


def check_language(rng, word):
    def sentence():
        words = [word] * rng.randrange(2, 12)
        words.insert(rng.randrange(len(words) + 1), rng.choice(FOREIGN))
        return " ".join(words)

    title, question, answer, action = (sentence() for _ in range(4))
    table = f"{question},Action\n{answer},{action}\n"
    texts = texts_in(draw(table, ["--title", title]))

    is_right_to_left = unicodedata.bidirectional(word[0]) in ("R", "AL")
    found = []
    for lines in texts:
        bare = [re.sub("[\u202b-\u202d]", "", line) for line in lines]
        is_ours = " ".join(bare) in (title, question, answer, action)
        found += [" ".join(bare)] * is_ours
        assert lines == [marked(line) if is_ours and is_right_to_left else line for line in bare], lines
    assert sorted(found) == sorted([title, question, answer, action]), table


for word in WORDS:
    for seed in range(20):
        check_language(random.Random(seed), word)


# ---- What an agent sees of some particular numbers and dial codes ----

DIAL, FROM, REFUND, FRANCS, CALL, AT = "اطلب", "من", "أعد", "فرنك", "اتصل", "على"
THE_CLIENT, CALLING, TOMORROW = "العميل", "الاتصال", "غدا"
OR, NUMBER, SUM = "أو", "الرقم", "المبلغ"


def check_seen(action, *lines):
    """`lines` are what's seen from the left, with each right-to-left word written as it's typed."""
    for options in [], ["--paper", "A4"]:
        drawn, _share = texts_in(draw(f'Action\n"{action}"', options), "action")
        seen = [shown(line) for line in drawn]
        backwards = [re.sub("[\u05d0-\u05ea\u0621-\u064a]+", lambda word: word[0][::-1], line) for line in lines]
        assert seen == [visible(line) for line in backwards], (action, seen)


check_seen(f"{REFUND} 10\u00a0500 {FRANCS}", f"{FRANCS} 10 500 {REFUND}")
check_seen(f"{CALL} {AT} 0800\u202f123\u202f456", f"0800 123 456 {AT} {CALL}")
check_seen(
    f"{DIAL} {FROM} {THE_CLIENT} {CALLING} {AT} \u202a+255 22 123 4567\u202c {TOMORROW}",
    f"{THE_CLIENT} {FROM} {DIAL}",
    f"+255 22 {AT} {CALLING}",
    f"{TOMORROW} 123 4567",
)

# Ordinary spaces and hyphens don't keep a number together.
check_seen(f"{REFUND} 10 500 {FRANCS}", f"{FRANCS} 500 10 {REFUND}")
check_seen(f"{CALL} 0800-123-456", f"456-123-0800 {CALL}")

# Unicode's own rules would reverse each of these.
check_seen(f"{REFUND} 10\u00a0\u200f500.25 {FRANCS}", f"{FRANCS} 10 500.25 {REFUND}")
check_seen(f"{CALL} \u202a\u0661\u0662 \u0663\u0664\u202c", f"\u0661\u0662 \u0663\u0664 {CALL}")
check_seen(f"{REFUND} \u202e10\u00a0500\u202c", f"10 500 {REFUND}")

# These spans touch each other, or another number.
check_seen(f"{CALL} \u202a{FROM} \u202c\u202a12 34\u202c", f"{FROM} 12 34 {CALL}")
check_seen(f"{CALL} 1\u00a0\u00a02/\u206634 56\u2069", f"34 56 1 2/ {CALL}")

check_seen(f"{DIAL} *150*00# {FROM} Vodafone Cash", f"{FROM} *150*00# {DIAL}", "Vodafone Cash")
check_seen(f"Check the balance / {DIAL} *150*00#", "Check the balance /", f"*150*00# {DIAL}")
check_seen(f"Please / {DIAL} *150*PIN", f"Please / {DIAL} *150*PIN")
check_seen(f"{DIAL} \u202c*150*PIN {FROM}", f"*150*PIN {DIAL} {FROM}")
check_seen("\u202e*150*0000000000000000000000000000000000000000*PIN", "*150*00000000000000000", "0" * 21, "00*PIN")
check_seen("Dial *\u0661\u0665*\u0660#", "Dial *\u0661\u0665*\u0660#")

# A viewer turns these brackets around as it draws them.
check_seen(f"Please / {DIAL} (*150#)", f"Please / )*150#( {DIAL}")

# A code that an Arabic word interrupts is shown a run at a time.
check_seen(f"{DIAL} *9*7*{NUMBER}*{SUM}#", DIAL, f"#{SUM}*{NUMBER}*9*7*")
check_seen(f"{DIAL} *150#{OR}*151#", f"*151#{OR}*150# {DIAL}")
check_seen(f"{DIAL} *9*{NUMBER}# Vodafone Cash", f"#{NUMBER}*9* {DIAL}", "Vodafone Cash")
check_seen(f"Dial *150#{OR}*151#", f"Dial *150#{OR}*151#")
check_seen(f"Or dial *9*{NUMBER}#", f"Or dial *9*{NUMBER}#")

# Stars for emphasis aren't a code.
check_seen(f"Please **{DIAL}** now", f"Please **{DIAL}** now")


# ---- In generated texts, a code or a kept number reads from the left, and doesn't disturb the words around it ----


def pieces_on_lines(pieces, lines):
    """For each line, the pieces that are on it, each with the part of its text that's there."""
    letters = iter([(at, letter) for at, piece in enumerate(pieces) for letter in piece.text])
    for line in lines:
        found, left = [], len(visible(line))
        while left:
            found.append(next(letters))
            left -= is_visible(found[-1][1])
        parts = itertools.groupby(found, key=lambda pair: pair[0])
        yield [(pieces[at], "".join(letter for _, letter in part)) for at, part in parts]


def check_from_the_left(line, parts):
    order, start = from_the_left(line), 0
    for piece, part in parts:
        own = list(range(start, start + len(visible(part))))
        if piece.stand_in and own:
            assert order[order.index(start) :][: len(own)] == own, f"{part!a} is scrambled in {line!a}, shown as {shown(line)!a}"
        start += len(own)


def check_neighbors(line, parts):
    """All else is where Unicode's rules put it, with the stand-ins in place.

    In a text that's mostly right to left, a whole code stands as a Latin word does, and not as a number.
    A word that interrupts a code is shown between its runs.
    """
    plain, roles = "", []
    for piece, part in parts:
        opener, letter, closer = piece.stand_in or ("", "", "")
        if piece.role == "whole" and line.startswith(RLE):
            opener, closer = LRO, PDF
        if letter and part in ("*", "#"):
            return  # It's all that a cut has left of a code, so either side of its neighbor will do.
        plain += opener + letter * len(visible(part)) + closer if letter else part
        roles += [piece.role] * len(visible(part))
    if line.startswith(RLE):
        plain = RLE + plain + PDF

    order, usual = from_the_left(line), from_the_left(plain)
    around = {at for at, role in enumerate(roles) if role not in ("word", "last")}
    assert [at for at in order if at in around] == [at for at in usual if at in around], f"{line!a} isn't in the order of {plain!a}"

    starts = [(role, order.index(next(places)[0])) for role, places in itertools.groupby(enumerate(roles), key=lambda pair: pair[1])]
    for (role, first), (_, word), (_, last) in zip(starts, starts[1:], starts[2:]):
        assert role != "first" or first < word < last or last < word < first, f"a code's runs are on one side of its word in {line!a}"


def check_sample(sample, chart, is_messy):
    found = set()
    for lines in texts_in(chart):
        found.add(key := visible("".join(lines)))
        if key in sample.texts:
            for line, parts in zip(lines, pieces_on_lines(sample.texts[key], lines)):
                check_from_the_left(line, parts)
                if not is_messy:
                    check_neighbors(line, parts)
    assert sample.expected <= found, sample.table


lists = 0
for seed in range(400):
    is_messy = seed % 2 == 1
    sample = Sample(random.Random(seed), is_messy)
    check_sample(sample, sample.chart([]), is_messy)
    check_sample(sample, pages := sample.chart(["--paper", "A4"]), is_messy)
    lists += "class='list'" in pages
assert 100 < lists < 300, f"{lists} of 400 are lists on paper, so one form is hardly tested"
