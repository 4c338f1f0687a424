// Unicode's invisible direction marks, and what a viewer makes of them as it reads along a text.
import unicode

// A *span* runs from a mark that opens it to one that closes it. An embedding sets the direction
// that its words follow each other in, and an override forces one on every character.
pub const left_embedding = '\u{202a}'
pub const right_embedding = '\u{202b}'
pub const left_override = '\u{202d}'
pub const right_override = '\u{202e}'
pub const span_end = '\u{202c}'

// To the text around it, a span that's an isolate counts as one piece of punctuation.
pub const left_isolate = '\u{2066}'
const right_isolate = '\u{2067}'
const first_letter_isolate = '\u{2068}'  // It runs the way that its first letter does.
pub const isolate_end = '\u{2069}'

fn opens_isolate(letter: Char) -> Bool {
  letter is marks.left_isolate | marks.right_isolate | marks.first_letter_isolate
}

fn opens_span(letter: Char) -> Bool {
  opens_isolate(letter)
    or letter is marks.left_embedding | marks.right_embedding | marks.left_override
      | marks.right_override
}

fn closer_for(opener: Char) -> Char {
  if opens_isolate(opener) { isolate_end } else { span_end }
}

pub fn is_span_mark(letter: Char) -> Bool {
  opens_span(letter) or letter is marks.span_end | marks.isolate_end
}

// Each of these counts as a letter of its kind.
const left_mark = '\u{200e}'
const right_mark = '\u{200f}'
const arabic_mark = '\u{61c}'

// The kind of a letter. A number goes with the last letter before it, and is treated a little
// differently after Arabic than after Hebrew.
pub table Lean | mark: Char {
  left         | left_mark
  right        | right_mark
  arabic       | arabic_mark
}

// The ranges are the blocks that Unicode keeps for scripts that run from right to left.
pub fn block_lean(letter: Char) -> Lean {
  match letter {
    '\u{600}'..='\u{7bf}' | '\u{860}'..='\u{8ff}' | '\u{fb50}'..='\u{fdff}' => :arabic
    '\u{fe70}'..='\u{fefc}' | '\u{10d00}'..='\u{10d3f}' | '\u{1ec70}'..='\u{1eeff}' => :arabic
    '\u{590}'..='\u{85f}' | '\u{fb1d}'..='\u{fb4f}' => :right
    '\u{10800}'..='\u{10fff}' | '\u{1e800}'..='\u{1efff}' => :right
    else => :left
  }
}

// A letter that a viewer lays out from the right, in any script, living or not.
pub fn is_right_to_left_letter(letter: Char) -> Bool {
  unicode.is_letter(letter) and block_lean(letter) is not :left
}

// Digits, spaces and most punctuation have none.
fn lean_of(letter: Char) -> Lean? {
  match letter {
    marks.left_mark | marks.left_embedding | marks.left_override | marks.left_isolate
      | marks.first_letter_isolate => :left
    marks.right_mark | marks.right_embedding | marks.right_override | marks.right_isolate => :right
    marks.arabic_mark => :arabic
    '\u{61b}' | '\u{61f}' | '\u{6d4}' => :arabic  // its semicolon, question mark and full stop
    else => if unicode.is_letter(letter) { block_lean(letter) } else { none }
  }
}

// A viewer shows a text that has none of these just as it was typed.
pub fn can_reverse(letter: Char) -> Bool {
  block_lean(letter) is not :left
    or letter is marks.right_mark | marks.right_embedding | marks.right_override
      | marks.right_isolate
}

type Span { opener: Char, lean_after: Lean }

// What a viewer knows at some point in a text.
pub type Context { pub readonly lean: Lean, open: List<Span> = [] }

// At the start of a line that runs this way.
pub fn Context.new(lean: Lean) -> Context { Context { lean } }

// The position of the open span that this character closes.
fn Context.closed_by(self, letter: Char) -> Size? {
  if letter == isolate_end {
    return @open.find_last_where(span => opens_isolate(span.opener))
  }

  if letter != span_end or opens_isolate((try @open.last()).opener) { return none }
  @open.size - 1
}

pub fn Context.read(edit self, text: Str) {
  for letter in text.chars {
    if @closed_by(letter) is some(at) {
      @lean = @open[at].lean_after
      @open.truncate(at)
    } else if lean_of(letter) is some(lean) {
      lean_after = if opens_isolate(letter) { @lean } else { lean }
      if opens_span(letter) { @open.push(Span { opener: letter, lean_after }) }
      @lean = lean
    }
  }
}

// Unicode has viewers follow spans only this deep.
const max_depth = 125

fn Context.openers(self) -> List<Char> { @open.last_items(max_depth).map(span => span.opener) }

// A viewer lays each line out by itself. So a span that's open at the end of one of a text's lines,
// as around a phone number, is closed there and opened again on the next.
pub fn carry_spans(lines: [Text]) -> List<Text> {
  var context = Context(:left), carried = List<Text>()
  for line in lines {
    opening = context.openers()
    context.read(line)
    closing = context.openers().map(closer_for)
    carried.push("{Text.from_chars(opening)}{line}{Text.from_chars(closing.reversed())}")
  }

  carried
}

expect carry_spans(["\u{202b}a \u{2066}1", "2", "3\u{2069}\u{202c}", "b"]) == [
  "\u{202b}a \u{2066}1\u{2069}\u{202c}",
  "\u{202b}\u{2066}2\u{2069}\u{202c}",
  "\u{202b}\u{2066}3\u{2069}\u{202c}",
  "b",
]
