"""The rules in NOTES.md for charts on paper, as checks of the pages against the single picture."""
from helpers.picture import SVG, Drawing, Picture
from helpers.picture_rules import check_geometry, close_pairs, follow_heavy_line, is_inside, nearest
from helpers.printout import ListPart, Printout


def check_same_chart(printout, picture):
    """Follows every answer on both, which covers every caller. Returns each question's twin on paper."""
    twins, waiting = {}, [(picture.start, printout.start)]
    while waiting:
        box, printed = waiting.pop()
        assert (box.kind, box.words, box.notes) == (printed.kind, printed.words, printed.notes), (box, printed)
        if box.tabs and box not in twins:
            twins[box] = printed
            leads = {answer: tab.to for tab in box.tabs for answer in tab.answers}
            assert sorted(answer for tab in printed.tabs for answer in tab.answers) == sorted(leads), printed
            waiting += [(leads[answer], printout.next_box(tab)) for tab in printed.tabs for answer in tab.answers]
        assert twins.get(box, printed) is printed, f"{box} is drawn twice"
    assert set(twins.values()) == set(printout.questions) and len(twins) == len(printout.questions)

    references = {tab.to.words for box in printout.questions for tab in box.tabs if tab.to.kind == "reference"}
    assert references == {f"Go to {label}" for label in printout.labelled}, "a label has no reference"
    return twins


def check_page(printout, page, title):
    assert (page.title, page.numbering) == (title, f"Page {page.number} of {len(printout.pages)}")
    assert all(int(text.get("font-size")) * page.scale * 72 / 25.4 >= 9 for text in page.svg.iter(SVG + "text"))
    assert page.parts, "a page is blank"

    endings, bottom = [], page.header_bottom + 4
    for part in page.parts:
        panels = part.boxes + part.labels
        if isinstance(part, ListPart):
            panels += [cell for entry in part.entries for cell in (entry.answer, entry.to)]
            assert all(entry.answer.edges[1:] == (entry.to.top, entry.to.left, entry.to.bottom) for entry in part.entries)
            lines = []
        else:
            check_geometry(part)
            lines = [(edges, None) for line in part.lines for edges in line.pieces()]
            led_to = {tab.to for box in part.boxes for tab in box.tabs}
            assert all(box.tabs or box in led_to or box is printout.start for box in part.boxes), "a box is stranded"
            endings += [box.words for box in part.boxes if box.kind in ("action", "not_covered")]
            for question in [printout.next_box(tab) for box in part.boxes for tab in box.tabs if tab.to.kind == "reference"]:
                assert question.page is not page or isinstance(question, ListPart), f"a line could have led to {question}"

        for panel in panels:
            assert is_inside(panel.edges, part.margins), f"{panel} is in the margin"
            assert all(is_inside(point * 2, panel.edges) for point in panel.baselines), f"the words are outside {panel}"
        for pair in close_pairs([(panel.edges, panel) for panel in panels] + lines, 0):
            assert pair == (None, None), f"one covers the other: {pair}"

        assert part.y + min(panel.top for panel in panels) >= bottom, "a part covers what's above it"
        footer = 24 if isinstance(part, ListPart) and part.footers else 0
        lowest = max(panel.bottom for panel in panels) + footer
        assert lowest <= part.margins[3], "a footer is in the margin"
        bottom = part.y + lowest
    assert len(endings) == len(set(endings)), f"page {page.number} has an ending twice"


def check_busiest_route(printout, picture, twins):
    """Just the route's boxes, lines and entries are heavy, and they're straight down the left."""
    route = follow_heavy_line(picture)
    boxes, lines, entries = {printout.start}, set(), set()
    for box in route[:-1]:
        printed = twins[box]
        [answers] = [tab.answers for tab in box.tabs if any(line.is_heavy for line in tab.lines)]
        tabs = [tab for tab in printed.tabs if tab.answers[0] in answers]
        boxes.add(printed)
        if isinstance(printed, ListPart):
            entries.update(tabs)
            passed = printed.tabs[: printed.tabs.index(tabs[-1]) + 1]
            boxes.update(part for part in printout.parts if isinstance(part, ListPart) and part.entries[0] in passed)
        else:
            [line] = [line for tab in tabs for line in tab.lines if line.is_heavy]
            assert len({x for x, _ in line.points}) == 1, "the heavy line bends"
            lines.add(line)
            boxes.add(tabs[0].to)

    assert all(box.left == 0 for box in boxes), "the busiest route isn't on the left"
    assert boxes == {box for part in printout.parts for box in part.boxes if box.is_heavy}
    assert lines == {line for part in printout.parts if isinstance(part, Drawing) for line in part.lines if line.is_heavy}
    for part in printout.parts:
        if isinstance(part, ListPart):
            marked = [entry for entry in part.entries if entry in entries]
            assert marked == [entry for entry in part.entries if entry.is_heavy] and part.has_heavy_line == part.is_heavy
            assert part.pointed_at == [(entry.answer.left, (entry.answer.top + entry.answer.bottom) // 2) for entry in marked]


def check_pages(text, paper, table=None, title="Helpline", seconds=None, first=()):
    """With `table`, which has to be small enough to try every caller, it checks the order of lists and the average."""
    try:
        picture, printout = Picture(text, first=first), Printout(text, paper, title, seconds, first)
        twins = check_same_chart(printout, picture)
        for page in printout.pages:
            check_page(printout, page, title)
            assert page.captions == [picture.caption] * (page.number == 1)
        check_busiest_route(printout, picture, twins)

        summary = f"{picture.summary}Pages: {len(printout.pages)}. The average call uses "
        assert printout.summary.startswith(summary), printout.summary
        if table:
            average = sum(share * printout.pages_used(caller) for caller, share in zip(table.callers(), table.shares()))
            assert printout.summary in {f"{summary}{tenths / 10:.1f}.\n" for tenths in nearest(average * 10)}, float(average)
            for box in printout.questions:
                assert not isinstance(box, ListPart) or [entry.answer.words for entry in box.tabs] == table.questions[box.words]

        # The single picture's margins and header take 56 by 142 pixels, and a page's 86 by 170.
        width, height = (picture.edges[at + 2] - picture.edges[at] for at in (0, 1))
        if title == "Helpline" and width + 42 <= printout.pages[0].size[0] and height + 28 <= printout.pages[0].size[1]:
            assert len(printout.pages) == 1, "it would fit on one page"
    except Exception:
        print(f"This table's pages are wrong on {paper}, under the title {title}:\n{text}")
        raise
    return printout
