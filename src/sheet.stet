// Reads the supervisor's spreadsheet, saved as CSV, into a table of cases.
import ./cases { Condition, Row, Table, not_covered_text }
import ./column { Column }
import ./heading { Heading }
import ./lines { Line, read_lines }
import ./mistake { Mistake }
import ./names { Names, name_key, tidy }

// The actions that a heading lists. They aren't keyed as answers are, so Y and Yes differ.
type ActionList { by_key: Map<Text, Text> }
  claim every key, action in @by_key { name_key(action) == key }

fn ActionList.new(listed: [Text]) -> ActionList {
  var by_key = Map<Text, Text>()
  for action in listed {
    key = name_key(action)
    if not by_key.has(key) { by_key[key] = action }
  }

  ActionList { by_key }
}

type Header { columns: List<Column>, action_at: Size, listed_actions: ActionList?, count_at: Size? }

fn read_header(headings: [Heading], row: Size) -> Header {
  claim if succeeds {
    result.action_at < headings.size
      and (result.count_at is not some(at) or at < headings.size)
      and every column in result.columns { column.at < headings.size }
  }

  // Neither a question's list nor Action's is ever ignored.
  claim if succeeds {
    (every column in result.columns { column.is_listed or not headings[column.at].starts_list() })
      and (result.listed_actions is not none or not headings[result.action_at].starts_list())
  }

  var columns = List<Column>(), action_at: Size? = none, count_at: Size? = none
  var listed_actions: ActionList? = none, seen = Set<Text>()
  for at, heading in headings {
    // Spreadsheets often save empty columns. A row that has something in one is refused later.
    if heading.text.is_empty() { continue }

    listed = heading.entries(row)
    name = tidy(heading.name)
    if name.is_empty() { fail Mistake.in_row(row, "column {at + 1} has no question") }
    if heading.key == "notes" { continue }
    if not seen.add(heading.key) {
      fail Mistake.in_row(row, "two columns are headed \"{name}\"")
    }

    if heading.is_action() {
      action_at = at
      listed_actions = listed.map(actions => ActionList(actions))
    } else if heading.key == "count" {
      count_at = at
    } else {
      columns.push(Column(at, name, listed))
    }
  }

  action = action_at else fail Mistake.in_row(row, "no column is headed Action")
  Header { columns, action_at: action, listed_actions, count_at }
}

// Returns the action as the heading's list spells it, if there is one.
fn Header.read_action(self, cell: Str, row: Size) -> Text {
  if cell.is_empty() { fail Mistake.in_row(row, "it has no action") }

  key = name_key(cell)
  if key == name_key(not_covered_text) {
    ways_out = "leave the row out, or write what the agent should do"
    fail Mistake.in_row(row, "\"{cell}\" is what the chart says where no row fits, so {ways_out}")
  }

  listed = @listed_actions else return cell
  listed.by_key.get(key)
    else fail Mistake.in_row(row, "\"{cell}\" isn't one of the actions listed in the heading")
}

fn read_count(cell: Str, row: Size) -> u64 {
  cell.to_u64() else fail Mistake.in_row(row, "the count has to be a whole number, not \"{cell}\"")
}

// Tables that were pasted together bring their own headings, perhaps in another order. Then some
// cell says Action, and the cell in the Action column is one of the first row's headings.
fn repeats_headings(line: Line, headings: [Heading], action_at: Size) -> Bool {
  cells = line.cells.map(cell => Heading(cell))
  if not cells.any(cell => cell.is_action()) { return false }
  in_action_column = cells.get(action_at) else return false

  // A real case can have the answer "action", and the action "Refund" where a column is headed
  // "Refund [yes | no]". So the lists have to match too, unless the row has a list of actions,
  // which shows that it's no case.
  if cells.any(cell => cell.is_action() and cell.has_list()) {
    headings.any(heading => heading.key == in_action_column.key)
  } else {
    headings.any(heading => name_key(heading.text) == name_key(in_action_column.text))
  }
}

// A cell that's missing, or has no heading, usually means that the others have slipped sideways.
fn check_shape(line: Line, headings: [Heading]) {
  claim if succeeds { line.cells.size == headings.size }

  if line.cells.size != headings.size {
    fail Mistake.in_row(
      line.number,
      "it has {line.cells.size.with_noun("cell", "cells")}, but the first row has {headings.size}",
    )
  }

  for at, cell in line.cells {
    if headings[at].text.is_empty() and not cell.is_empty() {
      fail Mistake.in_row(line.number, "column {at + 1} has no heading")
    }
  }
}

fn read_conditions(edit columns: [Column], line: Line) -> List<Condition> {
  proved require every column in columns { column.at < line.cells.size }
  claim never panics
  claim every at, column in columns {
    column.at == (old columns)[at].at
      and column.answers.spellings.size >= (old columns)[at].answers.spellings.size
  }

  claim if succeeds {
    result.size == columns.size
      and every at, condition in result { condition.is_within(columns[at].answers.spellings.size) }
  }

  var conditions = List<Condition>()
  for edit column in columns {
    conditions.push(column.read_condition(line.cells[column.at], line.number))
  }

  conditions
}

pub fn read_table(bytes: [u8]) -> Table {
  claim never panics
  claim terminates

  // No action can be mistaken for the ending where no row fits.
  claim if succeeds {
    every action in result.actions { name_key(action) != name_key(not_covered_text) }
  }

  text = bytes.utf8() else fail Mistake { message: "the table has to be saved as CSV in UTF-8" }
  lines = read_lines(text)
  [first, _, ..] = lines
    else fail Mistake { message: "the table needs a row of headings, and at least one case" }

  headings = first.cells.map(cell => Heading(cell))
  var header = read_header(headings, first.number), actions = Names(), rows = List<Row>()
  for line in lines[1..] {
    invariant every row in rows {
      row.action < actions.spellings.size
        and row.conditions.size == header.columns.size
        and every at, condition in row.conditions {
          condition.is_within(header.columns[at].answers.spellings.size)
        }
    }

    invariant every action in actions.spellings { name_key(action) != name_key(not_covered_text) }

    if repeats_headings(line, headings, header.action_at) {
      fail Mistake.in_row(
        line.number,
        "it's another row of headings, and only the first row can have those",
      )
    }

    check_shape(line, headings)
    conditions = read_conditions(edit header.columns, line)
    action = header.read_action(line.cells[header.action_at], line.number)
    rows.push(Row {
      number: line.number,
      conditions,
      action: actions.add(name_key(action), action),
      calls: if header.count_at is some(at) { read_count(line.cells[at], line.number) } else { 1 },
    })
  }

  if rows.all(row => row.calls == 0) {
    fail Mistake { message: "every count is 0, so fill them in or leave out the Count column" }
  }

  for column in header.columns { column.check_is_question(header.action_at, first.number) }
  questions = header.columns.map(column => column.question())
  Table { questions, actions: actions.spellings, rows }
}
