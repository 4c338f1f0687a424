#!/usr/bin/env python3
"""Checks skipping and sharing exactly, in the pictures of tables with up to 20 questions.

Those have too many orders for the planner to try, and too many callers to follow one at a time. So
a set of callers is kept as a number, with one bit for each caller.
"""
import math
import random

from helpers.picture import Picture
from helpers.picture_rules import check_geometry, check_order, check_tabs, follow_heavy_line
from helpers.tables import YES_NO, Row, Table, full_table, overlap


class Callers:
    def __init__(self, questions):
        self.questions = questions
        count = math.prod(len(answers) for answers in questions.values())
        self.all = (1 << count) - 1

        # Changing a caller's answer to the next one moves their bit up by the question's stride.
        self.strides, self.answering, stride = {}, {}, 1
        for question, answers in questions.items():
            period = stride * len(answers)
            first = int(("0" * (period - stride) + "1" * stride) * (count // period), 2)
            self.answering[question] = {answer: first << at * stride for at, answer in enumerate(answers)}
            self.strides[question], stride = stride, period

    def giving(self, question, answers):
        return sum(self.answering[question][answer] for answer in answers)

    def by_table(self, table):
        """Maps each action to the callers whom the table gives it to."""
        found, left = {}, self.all
        for row in table.rows:
            fitting = self.all
            for question, allowed in row.conditions.items():
                fitting &= self.giving(question, allowed)
            found[row.action] = found.get(row.action, 0) | fitting
            left &= ~fitting
        return found | {"Not covered": left} if left else found

    def by_box(self, picture):
        """For each box, maps each action to the callers who would end there if they started at that box."""
        found = {}
        for box in sorted(picture.boxes, key=lambda box: -box.top):
            found[box] = {} if box.tabs else {box.words: self.all}
            for tab in box.tabs:
                for action, callers in found[tab.to].items():
                    found[box][action] = found[box].get(action, 0) | callers & self.giving(box.words, tab.answers)
        return found

    def matters(self, question, actions):
        """Whether two callers who differ only in this answer get different actions."""
        return any(
            len({(callers & mask) >> at * self.strides[question] for at, mask in enumerate(self.answering[question].values())}) > 1
            for callers in actions.values()
        )


def check_large_chart(table, first=()):
    picture, callers = Picture(table.csv(), first=first), Callers(table.questions)
    check_order(picture, first)
    check_tabs(picture, table)
    check_geometry(picture)
    follow_heavy_line(picture)

    decisions = callers.by_box(picture)
    assert decisions[picture.start] == callers.by_table(table), "a caller gets the wrong action"
    assert len({frozenset(actions.items()) for actions in decisions.values()}) == len(picture.boxes), "two boxes are alike"
    assert {picture.start} | {tab.to for box in picture.boxes for tab in box.tabs} == set(picture.boxes), "a box is stranded"

    asked_below = {}
    for box, actions in decisions.items():
        below = set().union(*(asked_below[tab.to] for tab in box.tabs))
        assert box.words not in below, f"{box} is asked twice"
        asked_below[box] = below | {box.words}
        assert not box.tabs or callers.matters(box.words, actions), f"{box} needn't be asked"
        assert len({tab.to for tab in box.tabs}) == len(box.tabs), f"two tabs of {box} lead to the same box"
    return picture


def random_questions(rng, count):
    """They have at most about a million combinations."""
    wide = rng.sample(range(count), min(4, 20 - count))
    return {f"Q{at}": ["red", "amber", "green", "off"][: rng.choice([3, 4])] if at in wide else YES_NO for at in range(count)}


def scattered_table(rng, questions):
    """Rows that each look at a few questions, and that overlap wherever they agree."""
    rows = []
    for _ in range(200):
        conditions = {text: [rng.choice(questions[text])] for text in rng.sample(list(questions), 5)}
        row = Row(conditions, f"Action {rng.randrange(3)}", rng.randrange(1, 1000))
        if len(rows) < 10 and all(row.action == kept.action or not overlap(row, kept) for kept in rows):
            rows.append(row)
    return Table(questions, rows)


def flowchart_table(rng, questions):
    """A row for each route of a flowchart. Many are then split on a question that changes nothing."""

    def split(conditions):
        text = rng.choice([text for text in questions if text not in conditions])
        return [conditions | {text: [answer]} for answer in questions[text]]

    routes = [{}]
    while len(routes) < 50:
        routes += split(routes.pop(rng.choice([at for at, route in enumerate(routes) if len(route) < 8])))

    rows = []
    for route in routes:
        action = f"Action {rng.randrange(4)}"
        rows += [Row(part, action, rng.randrange(1, 1000)) for part in rng.choice([[route], split(route)])]
    rng.shuffle(rows)
    return Table(questions, rows)


def check_odd_or_even():
    """Ten questions matter, and two don't. Each of the ten only needs to know whether the count so far is odd."""
    table = full_table(12, lambda caller: ["Even", "Odd"][list(caller.values())[1:11].count("yes") % 2])
    assert len(check_large_chart(table).boxes) == 1 + 2 * 9 + 2


check_odd_or_even()
for question_count in 10, 13, 16, 20:
    for make_table in scattered_table, flowchart_table:
        print(f"{make_table.__name__} with {question_count} questions")
        rng = random.Random(question_count)
        table = make_table(rng, random_questions(rng, question_count))
        check_large_chart(table)
        check_large_chart(table, first=rng.sample(list(table.questions), 3))
