#!/usr/bin/env python3
"""Follows tables as people really type and save them, from their text to the picture or the report.

Each table starts as what the supervisor means, and is then typed untidily. So nothing here has to
parse a table, or decide which spellings are the same.
"""
import csv
import io
import random
import re

from helpers.picture import run
from helpers.picture_rules import check_chart
from helpers.tables import Row, Table, fits, random_row, sound_table

ANSWER_SETS = [
    ["yes", "no"],
    ["yes", "no"],
    ["yes", "no", "don't know"],
    ["cash out", "airtime", "café bill"],
    ["error 1", "error 10", "other"],
    ["by app", "by *150#, from a phone", "anything else"],
    ["loan [new]", "[old] loan", "loan [a [b]]"],
    ["na", "eu"],
    ["1", "2", "30"],
    ["1", "2", "3 and over"],
    ["c01", "-1", "1.5", "\u0663"],
    ["yes", "no", "n/a"],
    ["not applicable", "\u2013", "\u2014"],
]
BLANKS = ["", "", "-", "*", "any"]

# These are blanks too, except under a heading that lists them, in either spelling.
SPELLINGS_OF_NA = ["n/a", "not applicable"]
NOT_APPLICABLE = [*SPELLINGS_OF_NA, "\u2013", "\u2014"]

SYNONYMS = {"yes": ["yes", "y", "true"], "no": ["no", "n", "false"]}

UNUSED_ACTIONS = ["wait", "call back, then wait; log it", "send [amount] back", "not covered", "n/a"]
QUESTION_MARKS = "?\u061f\uff1f"

# Text that's pasted from a page or a chat often brings these along.
INVISIBLE = "\u200b\u200e\u200f\u2060\ufeff\u00ad"


def respell(rng, name):
    name = rng.choice(SYNONYMS.get(name, [name]))
    name = rng.choice([str.lower, str.upper, str.capitalize])(name)
    name = name.replace("'", rng.choice("'\u2019"))
    if rng.random() < 0.1:
        at = rng.randrange(len(name) + 1)
        name = name[:at] + rng.choice(INVISIBLE) + name[at:]
    return re.sub(" ", lambda _: rng.choice([" ", " ", "  ", "\n", "\u00a0"]), rng.choice(["", " "]) + name + rng.choice(["", " "]))


def save(rng, lines):
    file = io.StringIO()
    quoting = rng.choice([csv.QUOTE_MINIMAL, csv.QUOTE_MINIMAL, csv.QUOTE_ALL])
    csv.writer(file, delimiter=rng.choice(",;\t"), lineterminator=rng.choice(["\n", "\r\n"]), quoting=quoting).writerows(lines)
    return rng.choice(["", "\ufeff"]) + file.getvalue()


def stand_ins_for_blank(answers):
    taken = answers + SPELLINGS_OF_NA * any(name in answers for name in SPELLINGS_OF_NA)
    return [name for name in NOT_APPLICABLE if name not in taken]


class Names:
    """Types one column's names, and remembers how each was first spelled."""

    def __init__(self, rng):
        self.rng, self.shown = rng, {}

    def type(self, names):
        spellings = [respell(self.rng, name) for name in names]
        for name, spelling in zip(names, spellings):
            self.shown.setdefault(name, " ".join(spelling.split()))
        return "|".join(spellings)

    def all_answers(self, is_listed):
        """What a caller can answer, by README.md and NOTES.md."""
        if set(self.shown) <= {"yes", "no"}:
            return [self.shown.get("yes", "yes"), self.shown.get("no", "no")]
        has_catch_all = "other" in self.shown or "anything else" in self.shown
        return list(self.shown.values()) + ([] if is_listed or has_catch_all else ["Anything else"])


class Sheet:
    """`text` is the file, `table` is what it says in the chart's words, and `numbers` has its rows' numbers."""

    def __init__(self, rng, meant, list_actions=0.25):
        """`list_actions` is the chance that the heading lists them."""
        answers, actions = {question: Names(rng) for question in meant.questions}, Names(rng)
        has_counts = rng.random() < 0.8
        columns = [*meant.questions, "action"] + ["count"] * has_counts + rng.choice([[], ["notes"], [""], ["", "notes", "", "notes"]])
        rng.shuffle(columns)

        def needs_list(text):
            if set(meant.questions[text]) & set(NOT_APPLICABLE):
                return True
            named = [name for row in meant.rows for name in row.conditions.get(text, [])]
            if not named or set(text) & set(QUESTION_MARKS):
                return False
            return columns.index(text) > columns.index("action") or all(re.fullmatch("[0-9]+", name) for name in named)

        listed = [text for text in meant.questions if rng.random() < 0.25 or needs_list(text)]

        def heading(column):
            if column == "action" and rng.random() < list_actions:
                names = sorted({row.action for row in meant.rows}) + rng.sample(UNUSED_ACTIONS, 2)
                return f"{respell(rng, column)} [{actions.type(rng.sample(names, len(names)))}]"
            if column in listed:
                return f"{column} [{answers[column].type(meant.questions[column])}]"
            return column if column in answers else respell(rng, column)

        def cell(row, column):
            if column in row.conditions:
                return answers[column].type(row.conditions[column] + row.conditions[column][: rng.randrange(5) == 0])
            if column in answers:
                return respell(rng, rng.choice(BLANKS + stand_ins_for_blank(meant.questions[column])))
            if column == "action":
                return actions.type([row.action])
            return {"count": f" {row.count}", "notes": rng.choice(["", 'See "PIN"; a|b', "Ask, then\nwait"]), "": ""}[column]

        lines, self.numbers = [], []
        for row in [None] + meant.rows:
            while rng.random() < 0.15:
                lines.append(rng.choice([[], [""] * len(columns), [" "] * len(columns)]))
            lines.append([cell(row, column) if row else heading(column) for column in columns])
            self.numbers += [len(lines)] if row else []

        self.columns, self.lines, self.text = columns, lines, save(rng, lines)

        def shown(row):
            conditions = {text: [answers[text].shown[name] for name in allowed] for text, allowed in row.conditions.items()}
            return Row(conditions, actions.shown[row.action], row.count if has_counts else 1)

        questions = {text: answers[text].all_answers(text in listed) for text in columns if text in answers}
        self.table = Table(questions, [shown(row) for row in meant.rows])

    def lines_with(self, cells):
        """`cells` maps a row's number and a column to what's typed there instead."""
        return [
            [cells.get((number, column), cell) for column, cell in zip(self.columns, line)]
            for number, line in enumerate(self.lines, 1)
        ]


def random_questions(rng):
    endings = ["", "", "", *QUESTION_MARKS, "? Ask twice"]
    return {f"Question {number}, about the payment{rng.choice(endings)}": rng.choice(ANSWER_SETS) for number in range(rng.randrange(5))}


def as_typed(report):
    """Marks that change the direction of text are spelled out in a report, since they'd upset a terminal."""
    assert not {"\u200e", "\u200f"} & set(report), report
    return report.replace(r"\xe2\x80\x8e", "\u200e").replace(r"\xe2\x80\x8f", "\u200f")


def check_reports(sheet):
    """Returns whether any rows conflict. If they do, checks all that's printed."""
    table, callers = sheet.table, sheet.table.callers()
    rows = dict(zip(sheet.numbers, table.rows))
    clashes = {
        number: [
            above
            for above, other in rows.items()
            if above < number and other.action != row.action and any(fits(row, each) and fits(other, each) for each in callers)
        ]
        for number, row in rows.items()
    }
    if not any(clashes.values()):
        return False

    result = run(sheet.text)
    assert (result.returncode, result.stdout) == (1, ""), sheet.text
    printed = iter(as_typed(result.stderr).splitlines())
    for number, earlier in clashes.items():
        if not earlier:
            continue
        first, second = rows[earlier[0]], rows[number]
        assert next(printed) == f"Rows {earlier[0]} and {number} demand different actions.", sheet.text
        assert next(printed) == f"  Row {earlier[0]}: {first.action}", sheet.text
        assert next(printed) == f"  Row {number}: {second.action}", sheet.text

        mentioned = [text for text in table.questions if text in first.conditions or text in second.conditions]
        assert next(printed) == ("  Both fit a caller who answers:" if mentioned else "  Both fit every caller."), sheet.text
        caller = {text: next(printed).removeprefix(f"    {text} = ") for text in mentioned}
        assert fits(first, caller) and fits(second, caller), sheet.text

        if others := ", ".join(f"row {above}" for above in earlier[1:]):
            assert next(printed) == f"  Row {number} also conflicts with {others}.", sheet.text
    assert list(printed) == ["question-chart: nothing was drawn, because rows conflict"], sheet.text
    return True


def check_sound_sheet(rng):
    sheet = Sheet(rng, sound_table(rng, random_questions(rng), tries=rng.choice([1, 4, 20])))
    check_chart(sheet.table, sheet.text)


def careless_table(rng):
    meant = sound_table(rng, random_questions(rng), tries=4)
    for _ in range(rng.randrange(1, 3)):
        meant.rows.insert(rng.randrange(len(meant.rows) + 1), random_row(rng, meant.questions, 3))
    return meant


def check_sheet_with_careless_rows(rng):
    """Returns whether it has a conflict. Those that don't often only just miss one."""
    sheet = Sheet(rng, careless_table(rng))
    if check_reports(sheet):
        return True
    check_chart(sheet.table, sheet.text)
    return False


def all_output(text):
    result = run(text)
    return result.returncode, result.stdout, result.stderr


def check_refusal(text, problem):
    assert all_output(text) == (1, "", f"question-chart: {problem}\n"), text


def check_stand_ins_change_nothing(rng):
    """The chart, or the report of conflicts, is byte for byte what it is with those cells left empty."""
    meant = careless_table(rng)
    sheet = Sheet(rng, meant)
    emptied = {
        (number, text): "" for number, row in zip(sheet.numbers, meant.rows) for text in meant.questions if text not in row.conditions
    }
    assert all_output(sheet.text) == all_output(save(rng, sheet.lines_with(emptied))), sheet.text


def check_stand_in_among_answers(rng):
    question, answers = "Paid?", rng.choice([answers for answers in ANSWER_SETS if stand_ins_for_blank(answers)])
    sheet = Sheet(rng, sound_table(rng, {question: answers, **random_questions(rng)}, tries=4))
    number = rng.choice(sheet.numbers)
    cell = " | ".join(rng.sample([rng.choice(answers), rng.choice(stand_ins_for_blank(answers)).upper()], 2))
    code, chart, report = all_output(save(rng, sheet.lines_with({(number, question): cell})))
    assert (code, chart) == (1, "") and f"row {number}: " in report and f'"{cell}"' in report, (cell, sheet.text)


def check_other_spelling_of_na(rng):
    question, (listed, other) = "Paid?", rng.sample(SPELLINGS_OF_NA, 2)
    sheet = Sheet(rng, sound_table(rng, {question: ["yes", "no", listed], **random_questions(rng)}, tries=4))
    number, typed = rng.choice(sheet.numbers), respell(rng, other)
    code, chart, report = all_output(save(rng, sheet.lines_with({(number, question): rng.choice(["", "yes |"]) + typed})))
    quoted = " ".join(typed.split())
    problem = f'row {number}: "{quoted}" isn\'t one of the answers listed for "{question}"'
    assert (code, chart, as_typed(report)) == (1, "", f"question-chart: {problem}\n"), sheet.text


def check_stray_column(rng):
    """Numbers anywhere, or comments after Action, are refused. Headed Notes, they change nothing."""
    sheet = Sheet(rng, careless_table(rng))
    if rng.random() < 0.5:
        at, entries = rng.randrange(len(sheet.columns) + 1), ["0", "007", "310", "4 | 5", "9" * 30]
    else:
        at, entries = rng.randrange(sheet.columns.index("action"), len(sheet.columns)) + 1, ["checked in may", "yes", "c01", "12"]
    cells = {number: respell(rng, rng.choice(entries + BLANKS + NOT_APPLICABLE)) for number in sheet.numbers}
    cells[rng.choice(sheet.numbers)] = respell(rng, rng.choice(entries))
    top = next(number for number, line in enumerate(sheet.lines, 1) if "".join(line).strip())

    def headed(heading):
        column = {top: heading, **cells}
        return save(rng, [line[:at] + [column.get(number, "")] + line[at:] for number, line in enumerate(sheet.lines, 1)])

    text = headed("Last month")
    code, chart, report = all_output(text)
    assert (code, chart) == (1, ""), text
    assert all(words in report for words in ['"Last month"', "Count", "Notes", "question mark"]), (report, text)
    assert all_output(headed("Notes")) == all_output(sheet.text), text
    code, _, report = all_output(headed(f"Last month{rng.choice(QUESTION_MARKS)}"))
    assert code == 0 or report.endswith("because rows conflict\n"), (report, text)


def check_action_called_not_covered(rng):
    sheet = Sheet(rng, careless_table(rng))
    number = rng.choice(sheet.numbers)
    text = save(rng, sheet.lines_with({(number, "action"): respell(rng, "not covered")}))
    code, chart, report = all_output(text)
    assert (code, chart) == (1, "") and f"row {number}: " in report and "leave the row out" in report, text


def check_misspelled_action(rng):
    meant = careless_table(rng)
    sheet = Sheet(rng, meant, list_actions=1)
    number, action = rng.choice(sheet.numbers), rng.choice(meant.rows).action
    at = rng.choice([at for at, letter in enumerate(action) if letter.isalpha()])
    typed = respell(rng, rng.choice([action[:at] + "x" + action[at + 1 :], action + ".", action + "|" + action]))
    text = save(rng, sheet.lines_with({(number, "action"): typed}))
    code, chart, report = all_output(text)
    assert (code, chart) == (1, "") and f'row {number}: "{" ".join(typed.split())}"' in as_typed(report), (report, text)


def check_repeated_headings(rng):
    """They're refused wherever they are, in any order and any capitals, and even if only they list the actions."""
    sheet = Sheet(rng, sound_table(rng, random_questions(rng), tries=4))
    headings = next(line for line in sheet.lines if "".join(line).strip())
    again = [rng.choice([str.lower, str.upper])(heading) for heading in headings]
    action_at = sheet.columns.index("action")
    if "[" not in again[action_at] and rng.random() < 0.5:
        again[action_at] += " [Wait | Refund]"
    if rng.random() < 0.5:
        rng.shuffle(again)
    at = rng.choice(sheet.numbers) - rng.randrange(2)
    text = save(rng, sheet.lines[:at] + [again] + sheet.lines[at:])
    check_refusal(text, f"row {at + 1}: it's another row of headings, and only the first row can have those")


for seed in range(300):
    check_repeated_headings(random.Random(seed))
    check_sound_sheet(random.Random(seed))
    check_stand_ins_change_nothing(random.Random(seed))
    check_stand_in_among_answers(random.Random(seed))
    check_other_spelling_of_na(random.Random(seed))
    check_stray_column(random.Random(seed))
    check_action_called_not_covered(random.Random(seed))
    check_misspelled_action(random.Random(seed))
refused = sum(check_sheet_with_careless_rows(random.Random(seed)) for seed in range(300))
assert 30 < refused < 270, f"{refused} of 300 tables conflict, so one side is hardly tested"
