#!/usr/bin/env python3
"""Follows the built program's pages as an agent would, and compares them with its single picture."""
import random

from helpers.page_rules import check_pages
from helpers.printout import MILLIMETERS, ListPart, Printout
from helpers.tables import YES_NO, Row, Table, patternless_table, sound_table


def padded(rng, text):
    """Now and then, a text is up to 200 characters long."""
    return text + " and so on" * rng.choice([0] * 12 + [4, (200 - len(text)) // 10])


def tangled_table(rng):
    """Its branches often join, so that many questions are led to from several pages."""
    choices = [YES_NO, YES_NO, ["red", "amber", "green"]]
    questions = {padded(rng, f"Is this question {number}?"): rng.choice(choices) for number in range(rng.randrange(8))}
    return sound_table(rng, questions, action_count=rng.choice([3, 12]))


def table_of_codes(rng):
    """A row for each route of a flowchart, in which two questions have many answers."""
    questions = {f"Q{number}?": YES_NO for number in range(3)}
    for text, most in ("Which code?", 70), ("Which topic?", 14):
        questions[padded(rng, text)] = [padded(rng, f"E{number}") for number in rng.sample(range(99), rng.randrange(4, most))]
    actions = [padded(rng, f"Follow procedure {number}") for number in range(rng.choice([4, 15, 80]))]

    routes = [{}]
    for _ in range(rng.randrange(1, 14)):
        route = routes.pop(rng.randrange(len(routes)))
        text = rng.choice([text for text in questions if text not in route] or [None])
        routes += [route | {text: [answer]} for answer in questions[text]] if text else [route]
    kept = routes[:1] + [route for route in routes[1:] if rng.random() < 0.9]
    return Table(questions, [Row(route, rng.choice(actions), rng.choice([1, 5, rng.randrange(1, 900)])) for route in kept])


def check_large_table(rng):
    """1,024 rows with no pattern."""
    table = patternless_table(rng, 10)
    printout = check_pages(table.csv(), "A4", seconds=90)
    assert printout.html == Printout(table.csv(), "A4").html, "the same table gave other pages"


def check_unlisted_answers():
    rows = "".join(f"E{number * 7 % 40},Follow procedure {number}\n" for number in range(40))
    [question] = check_pages(f"Which code?,Action\n{rows}", "A4").questions
    assert [entry.answer.words for entry in question.tabs] == [f"E{number * 7 % 40}" for number in range(40)] + ["Anything else"]


check_unlisted_answers()
check_large_table(random.Random(0))
with_lists = with_references = 0
for seed in range(200):
    rng = random.Random(seed)
    table = (tangled_table, table_of_codes)[seed % 2](rng)
    printout = check_pages(table.csv(), rng.choice(list(MILLIMETERS)), table, padded(rng, "Helpline"))
    with_lists += any(isinstance(part, ListPart) for part in printout.parts)
    with_references += bool(printout.labelled)
assert min(with_lists, with_references) > 50, f"only {with_lists} have lists, and {with_references} references"
