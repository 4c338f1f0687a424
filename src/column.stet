// A question's column: what each of its cells demands, and which answers the question has.
import ./cases { Condition, Question }
import ./mistake { Mistake }
import ./names { Names, answer_key, means_any_answer, name_key, split_answers }

pub type Column {
  pub readonly at: Size,
  text: Text,
  pub readonly answers: Names,  // those that have been seen so far
  pub readonly is_listed: Bool,
}

// `listed` has the answers in its heading's list, if there is one.
pub fn Column.new(at: Size, text: Str, listed: List<Text>?) -> Column {
  claim result.at == at and result.is_listed == (listed is not none)

  var answers = Names()
  for answer in listed else [] { _ = answers.add(answer_key(answer), answer) }
  Column { at, text, answers, is_listed: listed is not none }
}

// N/A and its like stand for a blank, unless the heading lists them as answers. Where it lists N/A
// in one spelling, the other was probably meant for that answer.
fn Column.takes_as_blank(self, key: Str) -> Bool {
  known = @answers.positions
  match key {
    "n/a" | "not applicable" => not known.has("n/a") and not known.has("not applicable")
    "–" | "—" => not known.has(key)
    else => means_any_answer(key)
  }
}

spec fn mean_the_same(key: Str, other: Str) -> Bool {
  key == other or (key is "n/a" | "not applicable" and other is "n/a" | "not applicable")
}

pub fn Column.read_condition(edit self, cell: Str, row: Size) -> Condition {
  claim @at == old @at and @answers.spellings.size >= old @answers.spellings.size
  claim if succeeds { result.is_within(@answers.spellings.size) }

  // A cell that could mean one of the column's answers is never taken to fit every caller.
  claim if succeeds and result is :anything and not means_any_answer(name_key(cell)) {
    every key, _ in @answers.positions { not mean_the_same(key, name_key(cell)) }
  }

  if @takes_as_blank(name_key(cell)) { return :anything }

  var allowed = List<Size>()
  for answer in split_answers(cell, row) {
    key = answer_key(answer)
    if @takes_as_blank(key) {
      fail Mistake.in_row(
        row,
        "each answer in \"{cell}\" needs a name other than {answer}, unless the heading lists it",
      )
    }

    if @is_listed and not @answers.positions.has(key) {
      fail Mistake.in_row(row, "\"{answer}\" isn't one of the answers listed for \"{@text}\"")
    }

    allowed.push_unique(@answers.add(key, answer))
  }

  :one_of(allowed)
}

// The second is the Arabic one, and the third is the Chinese and Japanese one.
fn is_question_mark(letter: Char) -> Bool { letter is '?' | '\u{61f}' | '\u{ff1f}' }

// Counts, case numbers or comments would be put to the caller, and would hide conflicts by telling
// the rows apart. This needs all of the column's answers. `row` is the row of headings.
pub fn Column.check_is_question(self, action_at: Size, row: Size) {
  if @is_listed or @text.chars.any(is_question_mark) or @answers.spellings.is_empty() { return }

  reason = if @at > action_at {
    "it's to the right of Action"
  } else if @answers.positions.all((key, _) => key.bytes.all(byte => byte.is_digit())) {
    "its answers are all whole numbers"
  } else {
    return
  }

  ways_out = "head it Count, head it Notes, or add a question mark"
  fail Mistake.in_row(row, "\"{@text}\" doesn't look like a question, as {reason}, so {ways_out}")
}

// Adds the answers that a caller could give though no row names them, so that the chart has
// somewhere to send that caller.
pub fn Column.question(self) -> Question {
  claim never panics
  claim result.answers.size >= @answers.spellings.size

  var answers = @answers
  if answers.positions.all((key, _) => key[..] is "yes" | "no") {
    _ = answers.add("yes", "yes")
    _ = answers.add("no", "no")
  } else if not @is_listed and not answers.positions.has("other") {
    _ = answers.add("anything else", "Anything else")
  }

  Question { text: @text, answers: answers.spellings }
}
