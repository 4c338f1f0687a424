#!/usr/bin/env python3
"""Uses the built program's pictures as an agent would, and compares them with their tables.

It goes only by what's drawn: the words in each box, and where each line starts and ends.
"""
import itertools
import os
import random
import re
import subprocess
import xml.etree.ElementTree as ElementTree

SVG = "{http://www.w3.org/2000/svg}"


def draw(questions, rows):
    """`questions` maps each question to its answers. A row is (conditions, action, count)."""
    lines = [[f"{text} [{'|'.join(answers)}]" for text, answers in questions.items()]]
    lines[0] += ["Action", "Count"]
    for conditions, action, count in rows:
        lines.append(["|".join(conditions.get(text, [])) for text in questions] + [action, str(count)])
    table = "\n".join(",".join(cells) for cells in lines)
    run = subprocess.run([os.environ["PROGRAM"], "-"], input=table, capture_output=True, text=True)
    assert run.returncode == 0, run.stderr
    return ElementTree.fromstring(run.stdout).find(SVG + "g")


def numbers(text):
    return [int(number) for number in re.findall(r"-?\d+", text)]


def words(group):
    return " ".join(span.text for span in group.find(SVG + "text"))


def edges(group):
    x, y, width, height = (int(group.find(SVG + "rect").get(name)) for name in ("x", "y", "width", "height"))
    return x, y, x + width, y + height


class Picture:
    def __init__(self, chart):
        self.boxes_by_top = {}
        for box in chart.findall(SVG + "g"):
            self.boxes_by_top.setdefault(edges(box)[1], []).append(box)
        self.start = self.box_at(1, 0)

        # Each coloured path is followed by its arrowhead, whose first point is the tip.
        self.tips = {}
        for path, head in zip(chart, chart[1:]):
            if head.tag == SVG + "polygon":
                tip = numbers(head.get("points"))[:2]
                for line in path.get("d").split("M")[1:]:
                    points = numbers(line)
                    assert points[-2] == tip[0] and 0 < tip[1] - points[-1] <= 11
                    self.tips[points[0], points[1]] = tip

    def box_at(self, x, y):
        [box] = [box for box in self.boxes_by_top[y] if edges(box)[0] < x < edges(box)[2]]
        return box

    def follow(self, caller):
        box, asked = self.start, set()
        while box.get("class") == "question":
            question = words(box)
            assert question not in asked, f"{question} is asked twice"
            asked.add(question)
            [tab] = [tab for tab in box.findall(SVG + "g") if caller[question] in words(tab).split(" or ")]
            left, _, right, bottom = edges(tab)
            [tip] = [self.tips[x, bottom] for x in range(left, right) if (x, bottom) in self.tips]
            box = self.box_at(*tip)
        return words(box)


def fits(conditions, caller):
    return all(caller[question] in allowed for question, allowed in conditions.items())


def every_caller(questions):
    return [dict(zip(questions, answers)) for answers in itertools.product(*questions.values())]


def check_small_table(rng):
    questions = {
        f"Is this question number {number} of the table?": rng.choice([["yes", "no"], ["red", "amber", "green"]])
        for number in range(rng.randrange(7))
    }
    callers, rows, expected = every_caller(questions), [], {}
    for _ in range(30):
        conditions = {
            text: rng.sample(answers, rng.randrange(1, len(answers)))
            for text, answers in questions.items()
            if rng.random() < 0.7
        }
        action = f"Do what it says on page {rng.randrange(5)} of the handbook"
        fitting = [at for at, caller in enumerate(callers) if fits(conditions, caller)]
        if all(expected.get(at, action) == action for at in fitting):
            expected.update(dict.fromkeys(fitting, action))
            rows.append((conditions, action, rng.randrange(1, 100)))

    picture = Picture(draw(questions, rows))
    for at, caller in enumerate(callers):
        assert picture.follow(caller) == expected.get(at, "Not covered"), (rows, caller)


def check_large_table(rng):
    """4,096 rows with no pattern, which make a chart far too large for any desk."""
    questions = {f"Q{number}": ["yes", "no"] for number in range(12)}
    cases = [(caller, f"Action {rng.randrange(4)}") for caller in every_caller(questions)]
    rows = [({text: [answer] for text, answer in caller.items()}, action, 1) for caller, action in cases]
    picture = Picture(draw(questions, rows))
    for caller, action in rng.sample(cases, 300):
        assert picture.follow(caller) == action, caller


for seed in range(40):
    check_small_table(random.Random(seed))
check_large_table(random.Random(0))
