#!/usr/bin/env python3
"""Small tables that are hard to plan still get their charts in seconds."""
from picture import Picture
from tables import Row, Table

YES_NO = ["yes", "no"]


def check_quick(name, questions, rows, box_count):
    """Each takes under 10 seconds, so the limit leaves room for a slow machine."""
    print(name, flush=True)
    picture = Picture(Table({text: YES_NO for text in questions}, rows).csv(), seconds=40)
    assert len(picture.boxes) == box_count, len(picture.boxes)


def numbered(word, count):
    return [f"{word} {number}" for number in range(count)]


def all_of(questions, answer):
    return {text: [answer] for text in questions}


checks = numbered("Check", 200)
check_quick("one row with 200 conditions", checks, [Row(all_of(checks, "yes"), "Approve", 1)], 200 + 2)
