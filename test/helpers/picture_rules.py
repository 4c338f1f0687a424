"""The rules in NOTES.md, as checks of a picture against its table."""
import math
from collections import Counter
from fractions import Fraction

from helpers.picture import Picture


def nearest(number):
    """The nearest whole number, or both if there's a tie."""
    return {math.floor(number + Fraction(1, 2)), math.ceil(number - Fraction(1, 2))}


def ways_to_say(share):
    if share == 0:
        return {"no counted calls"}
    if share < Fraction(1, 100):
        return {"under 1% of calls"}
    if Fraction(99, 100) < share < 1:
        return {"over 99% of calls"}
    return {f"{percent}% of calls" for percent in nearest(share * 100)}


def check_endings(picture, table, callers):
    for caller in callers:
        ending = picture.route(caller)[-1]
        assert ending.words == table.action_for(caller), (caller, ending)
        assert (ending.kind == "not_covered") == (ending.words == "Not covered"), ending


def check_tabs(picture, table):
    """Each of a question's answers is on one of its tabs, and nothing else is."""
    for box in picture.boxes:
        if box.kind == "question":
            assert sorted(answer for tab in box.tabs for answer in tab.answers) == sorted(table.questions[box.words]), box


def check_order(picture, first):
    """No line leads to a named question from one that wasn't named, or that was named later."""
    for box in picture.boxes:
        for tab in box.tabs:
            if tab.to.words in first:
                assert box.words in first[: first.index(tab.to.words)], f"{tab.to} is asked after {box}"


def follow_heavy_line(picture):
    """Returns the boxes on the heavy line, which has to run straight down the left to an ending."""
    boxes, lines = [picture.start], []
    while boxes[-1].tabs:
        box = boxes[-1]
        [(tab, line)] = [(tab, line) for tab in box.tabs for line in tab.lines if line.is_heavy]
        assert [each for each in box.tabs if each.fill == box.edge] == [tab], f"the wrong tab of {box} is marked"
        boxes.append(tab.to)
        lines.append(line)

    assert set(lines) == {line for line in picture.lines if line.is_heavy}, "a heavy line is off the route"
    assert len({x for line in lines for x, _ in line.points}) <= 1, "the heavy line bends"
    for box in picture.boxes:
        assert box.is_heavy == (box in boxes), f"{box} has the wrong outline"
        assert box.left == 0 if box in boxes else box.left > 0, f"{box} is in the wrong column"
        assert box in boxes or all(tab.fill != picture.start.edge for tab in box.tabs), f"a tab of {box} is marked"
    return tuple(boxes)


def check_figures(picture, table):
    """Compares the heavy line, the percentages, the caption and the summary with exact fractions."""
    by_route = Counter()
    for caller, share in zip(table.callers(), table.shares()):
        by_route[picture.route(caller)] += share

    busiest = by_route[follow_heavy_line(picture)]
    assert busiest == max(by_route.values()), "the heavy line isn't the busiest route"

    for box in picture.boxes:
        if box.kind == "action":
            share = sum(share for route, share in by_route.items() if route[-1] is box)
            [note] = box.notes
            assert note in ways_to_say(share), (box, note, share)
        else:
            assert box.notes == (["The table has no action"] if box.kind == "not_covered" else []), box

    average = sum(share * (len(route) - 1) for route, share in by_route.items())
    lengths = {f"The average call is asked {tenths / 10:.1f} questions." for tenths in nearest(average * 10)}
    if len(picture.boxes) == 1:
        assert picture.caption == "There's nothing to ask, since every call ends the same way."
        assert picture.summary == "The chart has 1 box. The average call is asked 0.0 questions.\n"
        return

    assert (picture.caption, picture.summary) in {
        (
            "Start at the top left, and follow the line from the caller's answer. "
            f"The heavy line is the busiest route, with {calls}. {length}",
            f"The chart has {len(picture.boxes)} boxes. {length}\n",
        )
        for calls in ways_to_say(busiest)
        for length in lengths
    }, (picture.caption, picture.summary, busiest, average)


def close_pairs(items, distance):
    """Each item is its edges and a label. Yields the labels of the items that are closer than `distance`."""
    reaching = []
    for edges, label in sorted(items, key=lambda item: item[0]):
        left, top, _, bottom = edges
        reaching = [(other, other_label) for other, other_label in reaching if other[2] + distance > left]
        for other, other_label in reaching:
            if other[1] - distance < bottom and top - distance < other[3]:
                yield label, other_label
        reaching.append((edges, label))


def is_inside(inner, outer):
    return outer[0] <= inner[0] and outer[1] <= inner[1] and inner[2] <= outer[2] and inner[3] <= outer[3]


def check_geometry(picture):
    """Nothing is hidden or off the page, and lines for different boxes only ever cross at right angles."""
    for box in picture.boxes:
        assert is_inside(box.edges, picture.edges), f"{box} is off the page"
        assert all(is_inside(tab.edges, box.edges) and tab.bottom == box.bottom for tab in box.tabs), box
        assert all(tab.right <= after.left for tab, after in zip(box.tabs, box.tabs[1:])), box
        assert all(y < tab.top for _, y in box.baselines for tab in box.tabs), f"a tab covers the words of {box}"
        for panel in [box] + box.tabs:
            assert all(is_inside(point * 2, panel.edges) for point in panel.baselines), f"the words are outside {panel}"

    boxes = [(box.edges, box) for box in picture.boxes]
    for pair in close_pairs(boxes, 8):
        raise AssertionError(f"the boxes {pair} touch")

    lines = [(line, tab.to) for box in picture.boxes for tab in box.tabs for line in tab.lines]
    assert len(lines) == len(picture.lines), "a line starts at no tab"
    pieces = {(edges, to) for line, to in lines for edges in line.pieces()}
    assert all(is_inside(edges, picture.edges) for edges, _ in pieces), "a line is off the page"
    for pair in close_pairs(boxes + [(edges, None) for edges, _ in pieces], 0):
        assert pair == (None, None), f"a line passes under a box: {pair}"

    upright = [(edges, to) for edges, to in pieces if edges[0] == edges[2]]
    level = [(edges, to) for edges, to in pieces if edges[1] == edges[3]]
    assert len(upright) + len(level) == len(pieces), "a line slants"
    for parallel in upright, level:
        for to, other in close_pairs(parallel, 8):
            assert to is other, f"the lines to {to} and {other} run into each other"


def check_chart(table, text=None, first=()):
    """Draws a table that's small enough to try every caller. `text` is its CSV, if it isn't the plain one."""
    text = text or table.csv()
    try:
        picture = Picture(text, first=first)
        check_order(picture, first)
        check_tabs(picture, table)
        check_endings(picture, table, table.callers())
        check_figures(picture, table)
        check_geometry(picture)
    except Exception:
        print(f"This table's chart is wrong:\n{text}")
        raise
    return picture
