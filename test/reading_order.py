#!/usr/bin/env python3
"""Reads generated texts from the picture and the pages, in the order that a viewer shows them.

A dial code, or a number that's kept together, reads from the left, and doesn't disturb the words around it.
"""
import html
import itertools
import random
import re

from helpers.sentences import LRO, PDF, RLE, Sample, visible
from helpers.viewer import from_the_left, is_visible, shown


def pieces_on_lines(pieces, lines):
    """For each line, the pieces that are on it, each with the part of its text that's there."""
    letters = iter([(at, letter) for at, piece in enumerate(pieces) for letter in piece.text])
    for line in lines:
        found, left = [], len(visible(line))
        while left:
            found.append(next(letters))
            left -= is_visible(found[-1][1])
        parts = itertools.groupby(found, key=lambda pair: pair[0])
        yield [(pieces[at], "".join(letter for _, letter in part)) for at, part in parts]


def check_from_the_left(line, parts):
    order, start = from_the_left(line), 0
    for piece, part in parts:
        own = list(range(start, start + len(visible(part))))
        if piece.stand_in and own:
            assert order[order.index(start) :][: len(own)] == own, f"{part!a} is scrambled in {line!a}, shown as {shown(line)!a}"
        start += len(own)


def check_neighbors(line, parts):
    """All else is where Unicode's rules put it, with the stand-ins in place.

    In a text that's mostly right to left, a whole code stands as a Latin word does, and not as a number.
    A word that interrupts a code is shown between its runs.
    """
    plain, roles = "", []
    for piece, part in parts:
        opener, letter, closer = piece.stand_in or ("", "", "")
        if piece.role == "whole" and line.startswith(RLE):
            opener, closer = LRO, PDF
        if letter and part in ("*", "#"):
            return  # It's all that a cut has left of a code, so either side of its neighbor will do.
        plain += opener + letter * len(visible(part)) + closer if letter else part
        roles += [piece.role] * len(visible(part))
    if line.startswith(RLE):
        plain = RLE + plain + PDF

    order, usual = from_the_left(line), from_the_left(plain)
    around = {at for at, role in enumerate(roles) if role not in ("word", "last")}
    assert [at for at in order if at in around] == [at for at in usual if at in around], f"{line!a} isn't in the order of {plain!a}"

    starts = [(role, order.index(next(places)[0])) for role, places in itertools.groupby(enumerate(roles), key=lambda pair: pair[1])]
    for (role, first), (_, word), (_, last) in zip(starts, starts[1:], starts[2:]):
        assert role != "first" or first < word < last or last < word < first, f"a code's runs are on one side of its word in {line!a}"


def check_chart(sample, chart, is_messy):
    found = set()
    for text in re.findall("<text .*?</text>", chart):
        lines = [html.unescape(line) for line in re.findall("<tspan .*?>(.*?)</tspan>", text)]
        found.add(key := visible("".join(lines)))
        if key in sample.texts:
            for line, parts in zip(lines, pieces_on_lines(sample.texts[key], lines)):
                check_from_the_left(line, parts)
                if not is_messy:
                    check_neighbors(line, parts)
    assert sample.expected <= found, sample.table


lists = 0
for seed in range(400):
    is_messy = seed % 2 == 1
    sample = Sample(random.Random(seed), is_messy)
    check_chart(sample, sample.chart([]), is_messy)
    check_chart(sample, pages := sample.chart(["--paper", "A4"]), is_messy)
    lists += "class='list'" in pages
assert 100 < lists < 300, f"{lists} of 400 are lists on paper, so one form is hardly tested"
