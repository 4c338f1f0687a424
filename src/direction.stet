// Adds the invisible marks that tell a viewer which way each part of a line runs.
import unicode

// A span runs from a mark that opens it to one that closes it. To the text around it, a span that's
// an isolate counts as one piece of punctuation.
fn opens_isolate(letter: Char) -> Bool { letter is '\u{2066}'..='\u{2068}' }

fn opens_span(letter: Char) -> Bool {
  opens_isolate(letter) or letter is '\u{202a}' | '\u{202b}' | '\u{202d}' | '\u{202e}'
}

const span_end = '\u{202c}'
const isolate_end = '\u{2069}'

// What a viewer knows at some point in a text. `open` has the mark of each span that it's in.
type Context { open: List<Char> = [] }

fn Context.read(edit self, text: Str) {
  for letter in text.chars {
    if opens_span(letter) {
      @open.push(letter)
    } else if letter == span_end and @open.last() is some(mark) and not opens_isolate(mark) {
      _ = @open.pop()
    } else if letter == isolate_end and @open.find_last_where(opens_isolate) is some(at) {
      @open.truncate(at)
    }
  }
}

// Unicode has viewers follow spans only this deep.
const max_depth = 125

// A viewer lays each line out by itself. So a span that's open at the end of one of a text's lines,
// as around a phone number, is closed there and opened again on the next.
pub fn carry_spans(lines: [Text]) -> List<Text> {
  var context = Context {}, carried = List<Text>()
  for line in lines {
    opening = Text.from_chars(context.open.last_items(max_depth))
    context.read(line)
    closing = context.open.last_items(max_depth)
      .reversed()
      .map(mark => if opens_isolate(mark) { isolate_end } else { span_end })
    carried.push("{opening}{line}{Text.from_chars(closing)}")
  }

  carried
}

// The right-to-left scripts that are in everyday use.
fn is_right_to_left(letter: Char) -> Bool {
  unicode.script(letter) is :arabic | :hebrew | :thaana | :nko | :adlam | :syriac | :hanifi_rohingya
}

// These marks set the direction of the text between them.
fn right_to_left(text: Str) -> Text { "\u{202b}{text}\u{202c}" }
fn left_to_right(text: Str) -> Text { "\u{202d}{text}\u{202c}" }

// A code such as *150*00# is dialed from the left in any language.
fn mark_code(word: Str) -> Text {
  (before, rest) = unicode.split_prefix_where(word, letter => not is_on_keypad(letter))
  (code, after) = unicode.split_suffix_where(rest, letter => not is_on_keypad(letter))
  is_code = (code.has('*') or code.has('#'))
    and not code.char_list().any(letter => unicode.is_letter(letter) and is_right_to_left(letter))
  if is_code { "{before}{left_to_right(code)}{after}" } else { word }
}

fn is_on_keypad(letter: Char) -> Bool { letter is '*' | '#' or unicode.is_digit(letter) }

// A viewer lays each line out from left to right, which scrambles the codes and Latin names in an
// Arabic sentence. So if most of a text's letters run the other way, each line is marked to say so.
pub fn with_direction(lines: [Text]) -> List<Text> {
  letters = lines.flat_map(line => line.char_list()).filter(letter => unicode.is_letter(letter))
  if letters.count(letter => is_right_to_left(letter)) <= letters.size / 2 { return lines }
  lines.map(line => right_to_left(line.split(' ').map(word => mark_code(word)).join(" ")))
}

expect mark_code("(*150*PIN#).") == "({left_to_right("*150*PIN#")})."
expect mark_code("*١٥٠#،") == "{left_to_right("*١٥٠#")}،"
expect mark_code("*150*رمز#") == "*150*رمز#"

expect carry_spans(["\u{202b}a \u{2066}1", "2", "3\u{2069}\u{202c}", "b"]) == [
  "\u{202b}a \u{2066}1\u{2069}\u{202c}",
  "\u{202b}\u{2066}2\u{2069}\u{202c}",
  "\u{202b}\u{2066}3\u{2069}\u{202c}",
  "b",
]
