// The spaces in a text. Most only separate words, but a no-break space between digits also keeps
// their groups in order in right-to-left text, so it's part of the number.
import unicode

pub fn is_no_break(letter: Char) -> Bool { letter is '\u{a0}' | '\u{202f}' }

// Splits a text into gaps, of no-break spaces and invisible characters, and what's between them.
fn split_at_gaps(letters: [Char]) -> List<[Char]> {
  letters.chunks_by(letter => is_no_break(letter) or unicode.is_default_ignorable(letter))
}

// A gap that joins two digits. Unicode's rules only hold them together across a single character,
// and only if they're the same sort of digit.
data Joint { holds: Bool }

// Each script's digits are in a row, so they have the same zero.
fn zero_for(digit: Char) -> Int? { Int(digit) - (try unicode.digit_value(digit)) }

fn joint_at(runs: [[Char]], at: Size) -> Joint? {
  gap = try runs.get(at)
  if not gap.any(is_no_break) { return none }

  before = try zero_for(try (try runs.get(at - 1)).last())
  after = try zero_for(try (try runs.get(at + 1)).first())
  Joint { holds: gap.size == 1 and before == after }
}

// Whether a number in the text needs more than its no-break spaces to keep it in order.
pub fn has_weak_joint(text: Str) -> Bool {
  letters = text.char_list()
  runs = split_at_gaps(letters)
  List.filled_by(runs.size, at => joint_at(runs, at)).has(Joint { holds: false })
}

// Leaves one ordinary space between words, and the no-break spaces that join digits.
pub fn single_spaced(text: Str) -> Text {
  letters = text.char_list()
  runs = split_at_gaps(letters)
  var spaced = ""
  for at, run in runs {
    is_joint = joint_at(runs, at) is not none
    for letter in run {
      spaced.push_char(if letter.is_space() and not is_joint { ' ' } else { letter })
    }
  }

  spaced.words().list().join(" ")
}

expect single_spaced("\u{a0}a\u{a0}1\u{202f}2\n\u{2003}3 \u{a0}4\u{a0}") == "a 1\u{202f}2 3 4"
expect single_spaced("1\u{200b}\u{a0}2") == "1\u{200b}\u{a0}2"

test "only the kind of space is kept" (text: Text) {
  expect unicode.words(single_spaced(text)) == unicode.words(text)
}
