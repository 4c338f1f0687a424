// Decides which spellings of a question, an answer or an action are the same. A name's *key* is
// what all of its spellings have in common.
import unicode
import ./mistake { Mistake }
import ./spacing

// Two names are the same if they have the same key. Pasted text often has invisible characters or a
// curly apostrophe, and an agent couldn't tell it from what's typed.
pub fn name_key(name: Str) -> Text {
  var visible = ""
  for letter in name.chars {
    if unicode.is_default_ignorable(letter) { continue }
    visible.push_char(if letter == '\u{2019}' { '\'' } else { letter })
  }

  unicode.name_key(unicode.words(visible).join(" "))
}

// Line breaks and runs of spaces in a cell are only there for the spreadsheet's looks. A cell that
// looks blank is blank.
pub fn tidy(cell: Str) -> Text {
  if name_key(cell).is_empty() { "" } else { spacing.single_spaced(cell) }
}

// Two answers are the same if they have the same key.
pub fn answer_key(answer: Str) -> Text {
  key = name_key(answer)
  match key[..] {
    "y" | "true" => "yes"
    "n" | "false" => "no"
    else => key
  }
}

pub fn means_any_answer(key: Str) -> Bool { key is "" | "-" | "*" | "any" }

// Splits a cell, or a heading's list, such as "Airtime | Bill".
pub fn split_answers(cell: Str, row: Size) -> List<Text> {
  answers = cell.split('|').map(answer => tidy(answer))
  if answers.any(answer => means_any_answer(name_key(answer))) {
    fail Mistake.in_row(row, "each answer in \"{cell}\" needs a name other than -, * or any")
  }

  answers
}

// Names in the order that they were first seen, each as it was first spelled.
pub type Names {
  pub readonly spellings: List<Text> = [],
  pub readonly positions: Map<Text, Size> = Map(),  // by key
}
  claim every _, position in @positions { position < @spellings.size }

pub fn Names.new() -> Names { Names {} }

pub fn Names.add(edit self, key: Str, spelling: Str) -> Size {
  claim result < @spellings.size and old @spellings.size <= @spellings.size
  claim @spellings == old @spellings or @spellings == old @spellings + [spelling]

  if @positions.get(key) is some(position) { return position }
  @positions[key] = @spellings.size
  @spellings.push(spelling)
  @spellings.size - 1
}
