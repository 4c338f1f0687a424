// Finds rows that fit the same caller but demand different actions.
import ./cases { Condition, Row, Table }

// A row, and all the rows above it that contradict it, by their positions in the table.
pub data Conflict { row: Size, earlier: List<Size> }

fn common_answer(first: Condition, second: Condition) -> Size? {
  claim if result is some(answer) { first.allows(answer) and second.allows(answer) }
  claim if result is none {
    every answer: Size { not (first.allows(answer) and second.allows(answer)) }
  }

  match (first, second) {
    (:anything, :anything) => 0
    (:one_of(answers), _) => answers.first_where(answer => second.allows(answer))
    (:anything, :one_of(answers)) => answers.first()
  }
}

// Returns the answers of a caller whom both rows fit, if there is one.
fn shared_caller(first: Row, second: Row) -> List<Size>? {
  require first.conditions.size == second.conditions.size
  claim if result is some(answers) { first.fits(answers) and second.fits(answers) }
  claim if result is none {
    every answers: List<Size> { not (first.fits(answers) and second.fits(answers)) }
  }

  var answers = List<Size>()
  for question, condition in first.conditions {
    answers.push(try common_answer(condition, second.conditions[question]))
  }

  answers
}

pub spec fn contradict(first: Row, second: Row) -> Bool {
  first.action != second.action
    and any answers: List<Size> { first.fits(answers) and second.fits(answers) }
}

fn rows_contradicting(row: Row, others: [Row]) -> List<Size> {
  proved require every other in others { other.conditions.size == row.conditions.size }
  claim never panics
  claim every at in result { at < others.size and contradict(others[at], row) }
  claim every at, other in others {
    if contradict(other, row) { result.has(at) }
  }

  var found = List<Size>()
  for at, other in others {
    if other.action != row.action and shared_caller(other, row) is not none { found.push(at) }
  }

  found
}

pub spec fn lists_pair(conflicts: [Conflict], row: Int, earlier: Int) -> Bool {
  any conflict in conflicts {
    conflict.row == row and conflict.earlier.any(at => at == earlier)
  }
}

pub spec fn Conflict.is_among(self, rows: [Row]) -> Bool {
  @row < rows.size
    and @earlier.size > 0
    and every at in @earlier { at < @row and contradict(rows[at], rows[@row]) }
}

pub fn find_all(rows: [Row]) -> List<Conflict> {
  proved require every row in rows { row.conditions.size == rows[0].conditions.size }
  claim never panics

  // Every contradiction is listed, and nothing else is.
  claim every row in 0..rows.size {
    every earlier in 0..row {
      if contradict(rows[earlier], rows[row]) { lists_pair(result, row, earlier) }
    }
  }

  claim every conflict in result { conflict.is_among(rows) }

  var conflicts = List<Conflict>()
  for at, row in rows {
    earlier = rows_contradicting(row, rows[..at])
    if not earlier.is_empty() { conflicts.push(Conflict { row: at, earlier }) }
  }

  conflicts
}

// Describes one caller whom both rows fit, by the answers that either row cares about.
fn describe_caller(table: Table, first: Row, second: Row) -> Text {
  answers = shared_caller(first, second) else panic("rows that conflict share a caller")
  var lines = ""
  for at, question in table.questions {
    if first.conditions[at] is :anything and second.conditions[at] is :anything { continue }
    lines.add("\n    {question.text} = {question.answers[answers[at]]}")
  }

  if lines.is_empty() {
    "  Both fit every caller."
  } else {
    "  Both fit a caller who answers:{lines}"
  }
}

pub fn Conflict.explain(self, table: Table) -> Text {
  proved require @is_among(table.rows)
  claim never panics

  row = table.rows[@row]
  first = table.rows[@earlier[0]]
  var text = """
    Rows {first.number} and {row.number} demand different actions.
      Row {first.number}: {table.actions[first.action]}
      Row {row.number}: {table.actions[row.action]}
    {describe_caller(table, first, row)}
    """
  others = @earlier[1..].map(at => "row {table.rows[at].number}")
  if not others.is_empty() {
    text.add("\n  Row {row.number} also conflicts with {others.join(", ")}.")
  }

  text
}
