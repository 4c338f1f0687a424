"""Checks that a small table which is hard to plan still gets its chart in seconds."""
from helpers.picture import Picture
from helpers.picture_rules import check_order
from helpers.tables import YES_NO, Table


def check_quick(name, questions, rows, box_count=None, first=()):
    """Each takes under 10 seconds alone, so the limit leaves room for a slow or busy machine."""
    print(name, flush=True)
    picture = Picture(Table({text: YES_NO for text in questions}, rows).csv(), seconds=90, first=first)
    check_order(picture, first)
    assert box_count in (None, len(picture.boxes)), len(picture.boxes)


def numbered(word, count):
    return [f"{word} {number}" for number in range(count)]


def all_of(questions, answer):
    return {text: [answer] for text in questions}
