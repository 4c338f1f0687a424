#!/usr/bin/env python3
"""Names some questions with --first, and follows the built program's pictures and pages."""
import random

from helpers.hard_tables import all_of, check_quick, numbered
from helpers.page_rules import check_pages
from helpers.picture_rules import check_chart
from helpers.printout import MILLIMETERS
from helpers.tables import YES_NO, Row, sound_table

ANSWERS = [YES_NO, YES_NO, ["red", "amber", "green"]]


def check_small_table(rng):
    """Returns whether naming the questions changed how the chart starts."""
    questions = {f"Is this question {number}?": rng.choice(ANSWERS) for number in range(rng.randrange(1, 7))}
    table = sound_table(rng, questions)
    first = rng.sample(list(questions), rng.randrange(1, len(questions) + 1))
    plain, picture = check_chart(table), check_chart(table, first=first)
    for caller in table.callers():
        assert picture.route(caller)[-1].words == plain.route(caller)[-1].words, caller
    check_pages(table.csv(), rng.choice(list(MILLIMETERS)), table, first=first)
    return picture.start.words != plain.start.words


changed = sum(check_small_table(random.Random(seed)) for seed in range(100))
assert changed > 30, f"only {changed} charts start differently"

checks = numbered("Check", 200)
check_quick("200 named questions", checks, [Row(all_of(checks, "yes"), "Approve", 1)], 200 + 2, first=checks[::-1])
