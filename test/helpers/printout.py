"""Runs the built program with --paper, and reads its pages as an agent would.

It goes only by what's drawn: words, lines, labels and references.
"""
import re
import xml.etree.ElementTree as ElementTree

from helpers.picture import SVG, Drawing, Panel, naming, pictures_in, points_in, run, words_in

MILLIMETERS = {"A4": (297, 210), "A3": (420, 297), "Letter": (279.4, 215.9)}


class Entry:
    """An answer in a list, and the ending or the reference that's beside it."""

    def __init__(self, group, page):
        self.answer, self.to = (Panel(cell) for cell in group)
        self.to.kind, self.to.page, self.to.tabs = group[1].get("class"), page, []
        self.answers, self.page = [self.answer.words], page
        self.is_heavy = self.answer.fill != "#e9edf1"


class ListPart(Panel):
    """Its words and edges are the heading's. The first part's `tabs` has the whole list's entries."""

    def __init__(self, group, page):
        heading = group.find(SVG + "g[@class='heading']")
        super().__init__(heading)
        self.kind, self.page = "question", page
        self.entries = [Entry(entry, page) for entry in group.findall(SVG + "g[@class='entry']")]
        self.tabs = list(self.entries)
        self.footers = [words_in(text) for text in group.findall(SVG + "text")]
        self.is_heavy = float(heading.find(SVG + "rect").get("stroke-width")) > 2
        self.pointed_at = [points_in(head.get("points"))[0] for head in group.findall(SVG + "polygon")]
        self.has_heavy_line = group.find(SVG + "path") is not None
        self.boxes = [self]


class Page:
    def __init__(self, svg, number, paper):
        self.number = number
        assert (svg.get("width"), svg.get("height")) == tuple(f"{side:.1f}mm" for side in MILLIMETERS[paper])
        _, self.size = points_in(svg.get("viewBox"))
        self.scale = min(side / pixels for side, pixels in zip(MILLIMETERS[paper], self.size))
        self.svg, content = svg, svg.find(SVG + "g")
        [(left, top)] = points_in(content.get("transform"))
        self.title, self.numbering, *self.captions = [words_in(text) for text in content.findall(SVG + "text")]
        self.header_bottom = max(int(span.get("y")) for text in content.findall(SVG + "text") for span in text)

        # `edges` are the margins, less half of a heavy outline.
        margin = 10 / self.scale + 1.5
        self.parts = []
        for group in content.findall(SVG + "g"):
            [(x, y)] = points_in(group.get("transform"))
            edges = (margin - left - x, margin - top - y, self.size[0] - margin - left - x, self.size[1] - margin - top - y)
            listed = group.find(SVG + "g[@class='list']")
            part = Drawing(group, edges) if listed is None else ListPart(listed, self)
            part.margins, part.y = edges, y
            part.labels = [Panel(label) for label in group.findall(SVG + "g[@class='label']")]
            for box in part.boxes:
                box.page, box.part = self, part
                for tab in box.tabs:
                    tab.page = self
            self.parts.append(part)


class Printout:
    def __init__(self, text, paper, title="Helpline", seconds=None, first=()):
        """`text` is the table, as CSV, and `first` has the questions to ask first."""
        result = run(text, seconds, ["--paper", paper, "--title", title, *naming(first)])
        assert result.returncode == 0, result.stderr
        self.html, self.summary = result.stdout, result.stderr
        pictures = pictures_in(self.html)
        self.pages = [Page(ElementTree.fromstring(svg), number, paper) for number, svg in enumerate(pictures, 1)]
        self.parts = [part for page in self.pages for part in page.parts]
        self.start = self.parts[0].boxes[0] if isinstance(self.parts[0], ListPart) else self.parts[0].box_at(1, 0)

        self.labelled = {}
        for part in self.parts:
            for label in part.labels:
                [box] = [box for box in part.boxes if box.top == label.bottom and box.left < label.left < label.right < box.right]
                assert box.kind == "question" and re.fullmatch(f"{box.page.number}[A-Z]+", label.words), label
                assert label.words not in self.labelled, f"two questions are labelled {label.words}"
                self.labelled[label.words] = box

        self.questions, unfinished = [], None
        for part in self.parts:
            if isinstance(part, Drawing):
                self.questions += [box for box in part.boxes if box.kind == "question"]
                continue
            if unfinished:
                assert (part.words, part.notes) == (unfinished.words, [f"Continued from page {part.page.number - 1}"]), part
                assert unfinished.tabs[-1].page.number == part.page.number - 1 and part is part.page.parts[0] and not part.labels
                unfinished.tabs += part.entries
            else:
                assert not part.notes, f"{part} continues nothing"
                self.questions.append(part)
            assert part.entries and part.footers in ([], [f"More answers follow on page {part.page.number + 1}"]), part
            unfinished = (unfinished or part) if part.footers else None
        assert not unfinished, f"{unfinished} isn't continued"

    def next_box(self, tab):
        """The question or the ending that a tab or an entry leads to, by way of any reference."""
        if tab.to.kind != "reference":
            return tab.to
        question = self.labelled[re.fullmatch("Go to (.*)", tab.to.words)[1]]
        assert question.page.number >= tab.page.number, f"{tab.to} leads back"
        return question

    def pages_used(self, caller):
        box, used = self.start, {1}
        while box.tabs:
            [tab] = [tab for tab in box.tabs if caller[box.words] in tab.answers]
            used |= set(range(box.page.number, tab.page.number + 1))
            box = self.next_box(tab)
        return len(used)
