// Small generated tables, a slow, obvious reading of them, and their measured charts, for other
// modules' tests.
import random
import ./cases { Condition, Outcome, Question, Row, Table }
import ./chart { Chart }
import ./diagram { Id }
import ./graph { Graph }
import ./original { Original }
import ./sheet
import ./usage { Usage }

fn random_condition(edit rng: random.Rng, answer_count: Size) -> Condition {
  if rng.below(3) == 0 { return :anything }
  var answers: List<Size> = [rng.below(answer_count)]
  if rng.below(4) == 0 { answers.push_unique(rng.below(answer_count)) }
  :one_of(answers)
}

// Its rows may conflict. It has few actions, so that branches often end alike.
pub fn any_table(seed: u32, max_questions: Size = 5) -> Table {
  var rng = random.new(seed)
  questions = List.filled_by(rng.below(max_questions + 1), at => Question {
    text: "Q{at}",
    answers: List.filled_by(if rng.below(3) == 0 { 3 } else { 2 }, answer => "a{answer}"),
  })

  actions = List.filled_by(1 + rng.below(4), at => "Action {at}")
  rows = List.filled_by(1 + rng.below(4 * max_questions), at => Row {
    number: at + 2,
    conditions: questions.map(question => random_condition(edit rng, question.answers.size)),
    action: rng.below(actions.size),
    calls: u64(if at > 0 and rng.below(5) == 0 { 0 } else { 1 + rng.below(100) }),
  })

  Table { questions, actions, rows }
}

pub fn combinations(table: Table) -> List<List<Size>> {
  var all: List<List<Size>> = [[]]
  for question in table.questions {
    all = all.flat_map(start => List.filled_by(question.answers.size, answer => start + [answer]))
  }

  all
}

pub fn row_fits(row: Row, answers: [Size]) -> Bool {
  for question, condition in row.conditions {
    if condition is :one_of(allowed) and not allowed.has(answers[question]) { return false }
  }

  true
}

pub fn rows_clash(all: [List<Size>], first: Row, second: Row) -> Bool {
  first.action != second.action
    and all.any(answers => row_fits(first, answers) and row_fits(second, answers))
}

// A table with no conflicts, though rows with the same action may overlap.
pub fn sound_table(seed: u32, max_questions: Size = 5) -> Table {
  table = any_table(seed, max_questions)
  all = combinations(table)
  var rows = List<Row>()
  for row in table.rows {
    if not rows.any(kept => rows_clash(all, kept, row)) { rows.push(row) }
  }

  Table { ..table, rows }
}

// Any number of the table's questions, in any order, as --first might name them.
pub fn some_questions(table: Table, seed: u32) -> List<Size> {
  var rng = random.new(seed), questions = List.filled_by(table.questions.size, at => Size(at))
  rng.shuffle(edit questions)
  questions.first_items(rng.below(questions.size + 1))
}

pub fn look_up(table: Table, answers: [Size]) -> Outcome {
  row = table.rows.first_where(each_row => row_fits(each_row, answers)) else return :not_covered
  :action(row.action)
}

pub fn with_answer(answers: [Size], question: Size, answer: Size) -> List<Size> {
  var changed = copy answers
  changed[question] = answer
  changed
}

// The boxes that a caller passes through, from the start to an ending.
pub fn route(chart: Chart, answers: [Size]) -> List<Id> {
  var boxes: List<Id> = [chart.start]
  while chart.diagram.nodes[boxes[boxes.size - 1]].shape is :fork(question, branches) {
    boxes.push(branches[answers[question]])
  }

  boxes
}

// The share of all calls that each combination has, in the order of `combinations`.
pub fn shares(table: Table) -> List<F64> {
  all = combinations(table)
  total = table.rows.sum(row => F64(row.calls))
  var found = List.filled(all.size, 0.0)
  for row in table.rows {
    fitting = all.count(answers => row_fits(row, answers))
    for at, answers in all {
      if row_fits(row, answers) { found[at] += F64(row.calls) / total / F64(fitting) }
    }
  }

  found
}

pub fn is_close(first: F64, second: F64) -> Bool { (first - second).abs() < 1e-8 }

// Where a caller ends up, starting from any box.
pub fn follow(chart: Chart, box: Id, answers: [Size]) -> Outcome {
  match chart.diagram.nodes[box].shape {
    :ending(found) => found
    :fork(question, branches) => follow(chart, branches[answers[question]], answers)
  }
}

// A table with its chart and that chart's figures, which is what all drawing starts from.
pub data Measured { table: Table, chart: Chart, use: Usage }

pub fn Measured.new(table: Table) -> Measured {
  chart = Chart.new(table)
  Measured { table, chart, use: usage.measure(chart, table) }
}

pub fn Measured.from_csv(text: Str) -> Measured { Measured(sheet.read_table(text)) }

pub fn Measured.graph(self) -> Graph { Graph.new(@chart, @table, @use) }

pub fn Measured.original(self) -> Original { Original.new(@chart, @table, @use) }
