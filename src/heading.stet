// A column's heading, such as "Did a message arrive?" or "What was bought? [Airtime | Bill]".
import unicode
import ./mistake { Mistake }
import ./names { name_key, split_answers }

pub type Heading {
  pub readonly text: Str,  // all of it
  pub readonly name: Str,  // without any list that it ends with
  pub readonly key: Text,  // the name's
  list: Str?,              // what's between the list's brackets
}

fn is_unseen(letter: Char) -> Bool { letter.is_space() or unicode.is_default_ignorable(letter) }

// Returns a heading's name, and the list in brackets if it ends with one. It only does if all of
// its brackets pair up, and each bar after the first of them is between two of that list's entries.
fn split_off_list(text: Str) -> (Str, Str?) {
  (seen, _) = unicode.split_suffix_where(text, is_unseen)
  open = seen.strip_suffix("]") else return (text, none)
  var depth = 0, start: Size? = none, has_bar = false
  for at, byte in open.bytes {
    match byte {
      '[' if depth > 0 => depth += 1
      '[' if not has_bar => (depth, start) = (1, at)
      ']' if depth > 0 => depth -= 1
      '|' if start is none => {}
      '|' if depth == 1 => has_bar = true
      '[' | ']' | '|' => return (text, none)
      else => {}
    }
  }

  if depth == 1 and has_bar and start is some(at) { return (open[..at], open[at + 1..]) }
  (text, none)
}

// This takes any text, since it's also used to find out whether a row is one of headings. A list
// that's wrong is refused by `entries`.
pub fn Heading.new(text: Str) -> Heading {
  claim result.text == text

  (name, list) = split_off_list(text)
  Heading { text, name, key: name_key(name), list }
}

pub fn Heading.is_action(self) -> Bool { @key == "action" }

pub fn Heading.has_list(self) -> Bool { @list is not none }

// Whether it has a list, or a broken one. A bar after an opening bracket can't be meant otherwise.
pub fn Heading.starts_list(self) -> Bool { @text.cut('[').1 is some(rest) and rest.has('|') }

// The answers or actions that it lists, or none if it has no list. `row` is the row of headings.
pub fn Heading.entries(self, row: Size) -> List<Text>? {
  // A list is never ignored.
  claim if succeeds and @starts_list() { result is not none }

  if @list is some(list) { return split_answers(list, row) }
  if not @starts_list() { return none }

  rule = "its brackets have to pair up, with the list last, and a | only between its entries"
  fail Mistake.in_row(row, "\"{@text}\" can't be read as a heading with a list, since {rule}")
}
