#!/usr/bin/env python3
"""Uses the built program's pictures as an agent would, and compares them with their tables."""
import random

from helpers.picture import Picture
from helpers.picture_rules import check_chart, check_endings, check_geometry, follow_heavy_line
from helpers.tables import YES_NO, Row, Table, patternless_table, sound_table


def check_small_table(rng):
    questions = {
        f"Is this question number {number} of the table?": rng.choice([YES_NO, ["red", "amber", "green"]])
        for number in range(rng.randrange(7))
    }
    check_chart(sound_table(rng, questions))


def check_worked_example():
    """Most callers have paid, but they split up, so the busiest route is the other one."""
    rows = [
        Row({"Paid?": ["yes"], "Late?": ["yes"]}, "Refund", 35),
        Row({"Paid?": ["yes"], "Late?": ["no"]}, "Wait", 25),
        Row({"Paid?": ["no"]}, "Try again", 40),
    ]
    picture = check_chart(Table({"Late?": YES_NO, "Paid?": YES_NO}, rows))
    assert [box.words for box in follow_heavy_line(picture)] == ["Paid?", "Try again"]
    assert picture.caption.endswith("busiest route, with 40% of calls. The average call is asked 1.6 questions.")
    assert {box.words: box.notes for box in picture.boxes if box.notes} == {
        "Refund": ["35% of calls"],
        "Wait": ["25% of calls"],
        "Try again": ["40% of calls"],
    }


def check_exact_limits(answer_count, percent):
    """Exactly 1% isn't "under 1%", and exactly 99% isn't "over 99%", however the calls were divided up."""
    codes = [f"E{number}" for number in range(answer_count)]
    rows = [Row({"Paid?": ["yes"], "Code?": codes}, "Wait", percent), Row({"Paid?": ["no"]}, "Try again", 100 - percent)]
    check_chart(Table({"Paid?": YES_NO, "Code?": codes + ["none"]}, rows))


def check_large_table(rng):
    """4,096 rows with no pattern, which make a chart far too large for any desk."""
    table = patternless_table(rng, 12)
    picture = Picture(table.csv())
    check_endings(picture, table, rng.sample(table.callers(), 300))
    follow_heavy_line(picture)
    check_geometry(picture)


check_worked_example()
for answer_count in range(2, 30):
    check_exact_limits(answer_count, 1)
    check_exact_limits(answer_count, 99)
for seed in range(200):
    check_small_table(random.Random(seed))
check_large_table(random.Random(0))
