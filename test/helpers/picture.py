"""Runs the built program, and reads its picture as an agent would.

It goes only by what's drawn: the words in each box, and where each line starts and ends.
"""
import os
import re
import subprocess
import xml.etree.ElementTree as ElementTree

SVG = "{http://www.w3.org/2000/svg}"


def run(text, seconds=None, options=()):
    return subprocess.run([os.environ["PROGRAM"], "-", *options], input=text, capture_output=True, encoding="utf-8", timeout=seconds)


def draw(text, options=()):
    """Returns the picture or the pages of a table that mustn't be refused."""
    result = run(text, options=options)
    assert result.returncode == 0, (result.stderr, text)
    return result.stdout


def naming(first):
    return [word for name in first for word in ("--first", name)]


def points_in(text):
    numbers = [int(number) for number in re.findall(r"-?\d+", text)]
    return list(zip(numbers[::2], numbers[1::2]))


def pictures_in(chart):
    """The single picture, or each page."""
    return re.findall("<svg .*?</svg>", chart, re.DOTALL)


def lines_in(text):
    return [span.text or "" for span in text]


def texts_in(chart, kind=None):
    """The lines of each text in the picture or the pages, with all their marks. `kind` picks out one kind of box."""
    path = f".//{SVG}g[@class='{kind}']/{SVG}text" if kind else f".//{SVG}text"
    return [lines_in(text) for picture in pictures_in(chart) for text in ElementTree.fromstring(picture).findall(path)]


def words_in(text):
    """It leaves out the marks that the program puts around a code, which test/reading_order.py checks."""
    words = " ".join(line for line in lines_in(text) if line)
    return re.sub("[\u200e\u200f\u061c]\u2066\u202d(.*?)\u202c\u2069[\u200e\u200f\u061c]", r"\1", words)


class Line:
    def __init__(self, points, tip, thickness):
        assert points[-1][0] == tip[0] and 0 < tip[1] - points[-1][1] <= 11, "a line misses its arrowhead"
        self.points = points + [tip]
        self.is_heavy = thickness > 2

    def pieces(self):
        """Its straight parts, as (left, top, right, bottom). A rounded corner counts as a square one."""
        corners = self.points[:1] + self.points[2:-2:3] + self.points[-1:]
        return [(min(x, to_x), min(y, to_y), max(x, to_x), max(y, to_y)) for (x, y), (to_x, to_y) in zip(corners, corners[1:])]


class Panel:
    """A rectangle with words in it."""

    def __init__(self, group):
        rectangle = group.find(SVG + "rect")
        self.left, self.top = int(rectangle.get("x")), int(rectangle.get("y"))
        self.right = self.left + int(rectangle.get("width"))
        self.bottom = self.top + int(rectangle.get("height"))
        self.fill = rectangle.get("fill")
        self.words, *self.notes = [words_in(text) for text in group.findall(SVG + "text")]
        self.baselines = [(int(span.get("x")), int(span.get("y"))) for text in group.findall(SVG + "text") for span in text]
        self.edges = (self.left, self.top, self.right, self.bottom)

    def __repr__(self):
        return f"<{self.words} at {self.left}, {self.top}>"


class Tab(Panel):
    def __init__(self, group, lines_by_start):
        super().__init__(group)
        self.answers = self.words.split(" or ")
        self.lines = [line for x in range(self.left, self.right) for line in lines_by_start.get((x, self.bottom), [])]


class Box(Panel):
    def __init__(self, group, lines_by_start):
        super().__init__(group)
        self.kind = group.get("class")
        self.tabs = [Tab(tab, lines_by_start) for tab in group.findall(SVG + "g")]
        outline = group.findall(SVG + "rect")[-1]
        self.edge = outline.get("stroke")
        self.is_heavy = float(outline.get("stroke-width")) > 2


class Drawing:
    """Boxes and the lines between them. `edges` are those of the space that it has."""

    def __init__(self, chart, edges):
        self.edges = edges

        # Each colored path is followed by its arrowhead, whose first point is the tip.
        self.lines, lines_by_start = [], {}
        for path, head in zip(chart, chart[1:]):
            if head.tag == SVG + "polygon":
                for steps in path.get("d").split("M")[1:]:
                    line = Line(points_in(steps), points_in(head.get("points"))[0], float(path.get("stroke-width")))
                    self.lines.append(line)
                    lines_by_start.setdefault(line.points[0], []).append(line)

        self.boxes = [Box(group, lines_by_start) for group in chart.findall(SVG + "g") if group.get("class") != "label"]
        self.boxes_by_top = {}
        for box in self.boxes:
            self.boxes_by_top.setdefault(box.top, []).append(box)

        for box in self.boxes:
            for tab in box.tabs:
                [tab.to] = {self.box_at(*line.points[-1]) for line in tab.lines}

    def box_at(self, x, y):
        [box] = [box for box in self.boxes_by_top[y] if box.left < x < box.right]
        return box


class Picture(Drawing):
    def __init__(self, text, seconds=None, first=()):
        """`text` is the table, as CSV, and `first` has the questions to ask first."""
        result = run(text, seconds, naming(first))
        assert result.returncode == 0, result.stderr
        self.summary = result.stderr
        page = ElementTree.fromstring(result.stdout)
        self.caption = words_in(page.findall(SVG + "text")[1])
        chart = page.find(SVG + "g")
        [(x, y)] = points_in(chart.get("transform"))
        _, (width, height) = points_in(page.get("viewBox"))
        super().__init__(chart, (-x, -y, width - x, height - y))
        self.start = self.box_at(1, 0)

    def route(self, caller):
        """The boxes that a caller passes through. `caller` maps each question to an answer."""
        boxes = [self.start]
        while boxes[-1].kind == "question":
            question = boxes[-1].words
            assert all(box.words != question for box in boxes[:-1]), f"{question} is asked twice"
            [tab] = [tab for tab in boxes[-1].tabs if caller[question] in tab.answers]
            boxes.append(tab.to)
        return tuple(boxes)
