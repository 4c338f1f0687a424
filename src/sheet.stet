// Reads the supervisor's spreadsheet, saved as CSV, into a table of cases.
import csv
import unicode
import ./cases { Condition, Question, Row, Table, not_covered_text }
import ./names { Names, answer_key, means_any_answer, name_key, tidy }

// Something in the spreadsheet that the supervisor has to put right.
pub data Mistake { message: Text }

fn mistake(row: Size, problem: Str) -> Mistake { Mistake { message: "row {row}: {problem}" } }

// A question's column, with the answers that have been seen so far.
type Column { at: Size, text: Text, answers: Names = Names(), is_listed: Bool = false }

// Splits a cell such as "Airtime | Bill".
fn split_answers(cell: Str, row: Size) -> List<Text> {
  answers = cell.split('|').map(answer => tidy(answer))
  if answers.any(answer => means_any_answer(name_key(answer))) {
    fail mistake(row, "each answer in \"{cell}\" needs a name other than -, * or any")
  }

  answers
}

fn is_unseen(letter: Char) -> Bool { letter.is_space() or unicode.is_default_ignorable(letter) }

// A bar after an opening bracket can only be meant for a list.
fn starts_list(heading: Str) -> Bool { heading.cut('[').1 is some(rest) and rest.has('|') }

// Returns a heading's name, and the list in brackets if it ends with one. It only does if all of
// its brackets pair up, and each bar after the first of them is between two of that list's entries.
fn split_heading(heading: Str) -> (Str, Str?) {
  (seen, _) = unicode.split_suffix_where(heading, is_unseen)
  open = seen.strip_suffix("]") else return (heading, none)
  var depth = 0, start: Size? = none, has_bar = false
  for at, byte in open.bytes {
    match byte {
      '[' if depth > 0 => depth += 1
      '[' if not has_bar => (depth, start) = (1, at)
      ']' if depth > 0 => depth -= 1
      '|' if start is none => {}
      '|' if depth == 1 => has_bar = true
      '[' | ']' | '|' => return (heading, none)
      else => {}
    }
  }

  if depth == 1 and has_bar and start is some(at) { return (open[..at], open[at + 1..]) }
  (heading, none)
}

// Reads a heading such as "Did a message arrive?" or "What was bought? [Airtime | Bill]".
fn read_heading(heading: Str, at: Size, row: Size) -> Column {
  claim if succeeds { result.at == at }

  // A list is never ignored.
  claim if succeeds and starts_list(heading) { result.is_listed }

  var column = Column { at, text: heading }
  if split_heading(heading) is (text, some(list)) {
    column = Column { at, text: tidy(text), is_listed: true }
    for answer in split_answers(list, row) { _ = column.answers.add(answer_key(answer), answer) }
  } else if starts_list(heading) {
    rule = "its brackets have to pair up, with the list last, and a | only between its entries"
    fail mistake(row, "\"{heading}\" can't be read as a heading with a list, since {rule}")
  }

  if column.text.is_empty() { fail mistake(row, "column {at + 1} has no question") }
  column
}

// N/A and its like stand for a blank, unless the heading lists them as answers. Where it lists N/A
// in one spelling, the other was probably meant for that answer.
fn Column.takes_as_blank(self, key: Str) -> Bool {
  known = @answers.positions
  match key {
    "n/a" | "not applicable" => not known.has("n/a") and not known.has("not applicable")
    "–" | "—" => not known.has(key)
    else => means_any_answer(key)
  }
}

spec fn mean_the_same(key: Str, other: Str) -> Bool {
  key == other or (key is "n/a" | "not applicable" and other is "n/a" | "not applicable")
}

fn Column.read_condition(edit self, cell: Str, row: Size) -> Condition {
  claim @at == old @at and @answers.spellings.size >= old @answers.spellings.size
  claim if succeeds { result.is_within(@answers.spellings.size) }

  // A cell that could mean one of the column's answers is never taken to fit every caller.
  claim if succeeds and result is :anything and not means_any_answer(name_key(cell)) {
    every key, _ in @answers.positions { not mean_the_same(key, name_key(cell)) }
  }

  if @takes_as_blank(name_key(cell)) { return :anything }

  var allowed = List<Size>()
  for answer in split_answers(cell, row) {
    key = answer_key(answer)
    if @takes_as_blank(key) {
      fail mistake(
        row,
        "each answer in \"{cell}\" needs a name other than {answer}, unless the heading lists it",
      )
    }

    if @is_listed and not @answers.positions.has(key) {
      fail mistake(row, "\"{answer}\" isn't one of the answers listed for \"{@text}\"")
    }

    allowed.push_unique(@answers.add(key, answer))
  }

  :one_of(allowed)
}

// The second is the Arabic one, and the third is the Chinese and Japanese one.
fn is_question_mark(letter: Char) -> Bool { letter is '?' | '\u{61f}' | '\u{ff1f}' }

// Counts, case numbers or comments would be put to the caller, and would hide conflicts by telling
// the rows apart. This needs all of the column's answers. `row` is the row of headings.
fn Column.check_is_question(self, action_at: Size, row: Size) {
  if @is_listed or @text.chars.any(is_question_mark) or @answers.spellings.is_empty() { return }

  reason = if @at > action_at {
    "it's to the right of Action"
  } else if @answers.positions.all((key, _) => key.bytes.all(byte => byte.is_digit())) {
    "its answers are all whole numbers"
  } else {
    return
  }

  ways_out = "head it Count, head it Notes, or add a question mark"
  fail mistake(row, "\"{@text}\" doesn't look like a question, as {reason}, so {ways_out}")
}

// Adds the answers that a caller could give though no row names them, so that the chart has
// somewhere to send that caller.
fn Column.question(self) -> Question {
  claim never panics
  claim result.answers.size >= @answers.spellings.size

  var answers = @answers
  if answers.positions.all((key, _) => key[..] is "yes" | "no") {
    _ = answers.add("yes", "yes")
    _ = answers.add("no", "no")
  } else if not @is_listed and not answers.positions.has("other") {
    _ = answers.add("anything else", "Anything else")
  }

  Question { text: @text, answers: answers.spellings }
}

// The actions that a heading lists. They aren't keyed as answers are, so Y and Yes differ.
type ActionList { by_key: Map<Text, Text> }
  claim every key, action in @by_key { name_key(action) == key }

fn read_action_list(heading: Str, row: Size) -> ActionList? {
  var by_key = Map<Text, Text>()
  for action in split_answers(try split_heading(heading).1, row) {
    key = name_key(action)
    if not by_key.has(key) { by_key[key] = action }
  }

  ActionList { by_key }
}

type Header { columns: List<Column>, action_at: Size, listed_actions: ActionList?, count_at: Size? }

fn read_header(cells: [Text], row: Size) -> Header {
  claim if succeeds {
    result.action_at < cells.size
      and (result.count_at is not some(at) or at < cells.size)
      and every column in result.columns { column.at < cells.size }
  }

  var columns = List<Column>(), action_at: Size? = none, count_at: Size? = none
  var seen = Set<Text>()
  for at, cell in cells {
    // Spreadsheets often save empty columns. A row that has something in one is refused later.
    if cell.is_empty() { continue }

    column = read_heading(cell, at, row)
    key = name_key(column.text)
    if key == "notes" { continue }
    if not seen.add(key) {
      fail mistake(row, "two columns are headed \"{column.text}\"")
    }

    match key[..] {
      "action" => action_at = at
      "count" => count_at = at
      else => columns.push(column)
    }
  }

  action = action_at else fail mistake(row, "no column is headed Action")
  listed_actions = read_action_list(cells[action], row)
  Header { columns, action_at: action, listed_actions, count_at }
}

// Returns the action as the heading's list spells it, if there is one.
fn Header.read_action(self, cell: Str, row: Size) -> Text {
  if cell.is_empty() { fail mistake(row, "it has no action") }

  key = name_key(cell)
  if key == name_key(not_covered_text) {
    ways_out = "leave the row out, or write what the agent should do"
    fail mistake(row, "\"{cell}\" is what the chart says where no row fits, so {ways_out}")
  }

  listed = @listed_actions else return cell
  listed.by_key.get(key)
    else fail mistake(row, "\"{cell}\" isn't one of the actions listed in the heading")
}

fn read_count(cell: Str, row: Size) -> u64 {
  cell.to_u64() else fail mistake(row, "the count has to be a whole number, not \"{cell}\"")
}

// The cells of a row that isn't blank.
type Line { number: Size, cells: List<Text> }

// Lists that were pasted together bring their own headings, perhaps in another order.
fn repeats_headings(line: Line, headings: [Text], action_at: Size) -> Bool {
  action = line.cells.get(action_at) else return false
  if line.cells.any(cell => heading_key(cell) == "action" and split_heading(cell).1 is not none) {
    return headings.any(heading => heading_key(heading) == heading_key(action))
  }

  has_action_heading(line.cells) and headings.any(heading => name_key(heading) == name_key(action))
}

// A heading's key, without any list that it ends with.
fn heading_key(heading: Str) -> Text { name_key(split_heading(heading).0) }

fn has_action_heading(cells: [Text]) -> Bool { cells.any(cell => heading_key(cell) == "action") }

// Whether this separator makes one of the headings Action, and how many cells it makes of them.
// With no Action, they only count if one has a list, so that a mistake in it can be quoted.
fn count_headings(text: Str, separator: csv.Separator) -> (Bool, Size) {
  var reader = csv.reader(text, separator)

  // If the text can't be read with any separator, `read_lines` says why.
  while (reader.next() catch _ { false }) {
    decreases reader.remaining().size

    cells = reader.row.map(cell => tidy(cell))
    if cells.all(cell => cell.is_empty()) { continue }
    has_action = has_action_heading(cells)
    if has_action or cells.any(cell => starts_list(cell)) { return (has_action, cells.size) }
    break
  }

  (false, 0)
}

// Excel separates cells with semicolons in some countries. `csv.guess_separator` won't do, since it
// can take the bars between answers for separators.
fn find_separator(text: Str) -> csv.Separator {
  separators: [csv.Separator; 3] = [',', ';', '\t']
  separators.max_by(separator => count_headings(text, separator)) else ','
}

fn read_lines(text: Str) -> List<Line> {
  var reader = csv.reader(text, find_separator(text)), lines = List<Line>()
  loop {
    decreases reader.remaining().size

    has_row = reader.next() catch e { fail Mistake { message: "{e}" } }
    if not has_row { return lines }

    cells = reader.row.map(cell => tidy(cell))
    if cells.any(cell => not cell.is_empty()) {
      lines.push(Line { number: reader.row_number, cells })
    }
  }
}

// A cell that's missing, or has no heading, usually means that the others have slipped sideways.
fn check_shape(line: Line, headings: [Text]) {
  claim if succeeds { line.cells.size == headings.size }

  if line.cells.size != headings.size {
    fail mistake(
      line.number,
      "it has {line.cells.size.with_noun("cell", "cells")}, but the first row has {headings.size}",
    )
  }

  for at, cell in line.cells {
    if headings[at].is_empty() and not cell.is_empty() {
      fail mistake(line.number, "column {at + 1} has no heading")
    }
  }
}

fn read_conditions(edit columns: [Column], line: Line) -> List<Condition> {
  proved require every column in columns { column.at < line.cells.size }
  claim never panics
  claim every at, column in columns {
    column.at == (old columns)[at].at
      and column.answers.spellings.size >= (old columns)[at].answers.spellings.size
  }

  claim if succeeds {
    result.size == columns.size
      and every at, condition in result { condition.is_within(columns[at].answers.spellings.size) }
  }

  var conditions = List<Condition>()
  for edit column in columns {
    conditions.push(column.read_condition(line.cells[column.at], line.number))
  }

  conditions
}

pub fn read_table(bytes: [u8]) -> Table {
  claim never panics
  claim terminates

  // No action can be mistaken for the ending where no row fits.
  claim if succeeds {
    every action in result.actions { name_key(action) != name_key(not_covered_text) }
  }

  text = bytes.utf8() else fail Mistake { message: "the table has to be saved as CSV in UTF-8" }
  lines = read_lines(text)
  [first, _, ..] = lines
    else fail Mistake { message: "the table needs a row of headings, and at least one case" }

  var header = read_header(first.cells, first.number), actions = Names(), rows = List<Row>()
  for line in lines[1..] {
    invariant every row in rows {
      row.action < actions.spellings.size
        and row.conditions.size == header.columns.size
        and every at, condition in row.conditions {
          condition.is_within(header.columns[at].answers.spellings.size)
        }
    }

    invariant every action in actions.spellings { name_key(action) != name_key(not_covered_text) }

    if repeats_headings(line, first.cells, header.action_at) {
      fail mistake(
        line.number,
        "it's another row of headings, and only the first row can have those",
      )
    }

    check_shape(line, first.cells)
    conditions = read_conditions(edit header.columns, line)
    action = header.read_action(line.cells[header.action_at], line.number)
    rows.push(Row {
      number: line.number,
      conditions,
      action: actions.add(name_key(action), action),
      calls: if header.count_at is some(at) { read_count(line.cells[at], line.number) } else { 1 },
    })
  }

  if rows.all(row => row.calls == 0) {
    fail Mistake { message: "every count is 0, so fill them in or leave out the Count column" }
  }

  for column in header.columns { column.check_is_question(header.action_at, first.number) }
  questions = header.columns.map(column => column.question())
  Table { questions, actions: actions.spellings, rows }
}
