// The table of troubleshooting cases, and what it means.
//
// Questions, answers and actions are known by their positions in the table's lists. A
// *combination* is a list with one answer for each question.

pub data Question { text: Text, answers: List<Text> } where answers.size > 0

// What a row demands of one question's answer.
pub type Condition = anything | one_of(List<Size>)

pub data Row {
  number: Size,                 // as a spreadsheet shows it
  conditions: List<Condition>,  // one for each question
  action: Size,
  calls: u64,
}

pub data Table { questions: List<Question>, actions: List<Text>, rows: List<Row> }
  where every row in rows {
    row.action < actions.size
      and row.conditions.size == questions.size
      and every at, condition in row.conditions { condition.is_within(questions[at].answers.size) }
  }

pub type Outcome = action(Size) | not_covered

// What the chart says where no row fits the caller.
pub const not_covered_text = "Not covered"

pub fn Condition.allows(self, answer: Size) -> Bool {
  match self {
    :anything => true
    :one_of(answers) => answers.has(answer)
  }
}

pub fn Condition.is_within(self, answer_count: Int) -> Bool {
  self is not :one_of(answers) or answers.all(answer => answer < answer_count)
}

// Whether a caller who gives these answers is one of the row's cases.
pub spec fn Row.fits(self, answers: [Size]) -> Bool {
  answers.size == @conditions.size and every question, condition in @conditions {
    condition is not :one_of(allowed) or allowed.has(answers[question])
  }
}
