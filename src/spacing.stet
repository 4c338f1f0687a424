// The spaces in a text. Most only separate words, but a no-break space between digits also keeps
// their groups in order in right-to-left text, so it's part of the number.
import unicode

pub fn is_no_break(letter: Char) -> Bool { letter is '\u{a0}' | '\u{202f}' }

// Splits a text into gaps, of no-break spaces and invisible characters, and what's between them.
fn split_at_gaps(letters: [Char]) -> List<[Char]> {
  letters.chunks_by(letter => is_no_break(letter) or unicode.is_default_ignorable(letter))
}

// The digits on each side of a run, if it's a gap that joins them.
fn joined_digits(runs: [[Char]], at: Size) -> (Char, Char)? {
  (before, after) = (try (try runs.get(at - 1)).last(), try (try runs.get(at + 1)).first())
  is_joint = (try runs.get(at)).any(is_no_break)
  if is_joint and unicode.is_digit(before) and unicode.is_digit(after) {
    (before, after)
  } else {
    none
  }
}

// Leaves one ordinary space between words, and the no-break spaces that join digits.
pub fn single_spaced(text: Str) -> Text {
  letters = text.char_list()
  runs = split_at_gaps(letters)
  var spaced = ""
  for at, run in runs {
    is_joint = joined_digits(runs, at) is not none
    for letter in run {
      spaced.push_char(if letter.is_space() and not is_joint { ' ' } else { letter })
    }
  }

  spaced.words().list().join(" ")
}

expect single_spaced("\u{a0}a\u{a0}1\u{202f}2\n\u{2003}3 \u{a0}4\u{a0}") == "a 1\u{202f}2 3 4"
expect single_spaced("1\u{200b}\u{a0}2") == "1\u{200b}\u{a0}2"

test "only the kind of space is kept" (text: Text) {
  expect unicode.words(single_spaced(text)) == unicode.words(text)
}
