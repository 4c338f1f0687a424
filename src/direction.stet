// Adds the invisible marks that tell a viewer which way each part of a line runs.
import unicode
import ./spacing

// A span runs from a mark that opens it to one that closes it. To the text around it, a span that's
// an isolate counts as one piece of punctuation.
fn opens_isolate(letter: Char) -> Bool { letter is '\u{2066}'..='\u{2068}' }

fn opens_span(letter: Char) -> Bool {
  opens_isolate(letter) or letter is '\u{202a}' | '\u{202b}' | '\u{202d}' | '\u{202e}'
}

const span_end = '\u{202c}'
const isolate_end = '\u{2069}'

fn is_span_mark(letter: Char) -> Bool {
  opens_span(letter) or letter == span_end or letter == isolate_end
}

// A number goes with the last letter before it, and is treated a little differently after Arabic
// than after Hebrew. Each kind of letter has an invisible mark that counts as one.
table Lean | mark: Char {
  left     | '\u{200e}'
  right    | '\u{200f}'
  arabic   | '\u{61c}'
}

// The ranges are the blocks that Unicode keeps for scripts that run from right to left.
fn block_lean(letter: Char) -> Lean {
  match letter {
    '\u{600}'..='\u{7bf}' | '\u{860}'..='\u{8ff}' | '\u{fb50}'..='\u{fdff}' => :arabic
    '\u{fe70}'..='\u{fefc}' | '\u{10d00}'..='\u{10d3f}' | '\u{1ec70}'..='\u{1eeff}' => :arabic
    '\u{590}'..='\u{85f}' | '\u{fb1d}'..='\u{fb4f}' => :right
    '\u{10800}'..='\u{10fff}' | '\u{1e800}'..='\u{1efff}' => :right
    else => :left
  }
}

// Digits, spaces and most punctuation have none. The Arabic semicolon, question mark and full stop
// count as letters.
fn lean_of(letter: Char) -> Lean? {
  match letter {
    '\u{200e}' | '\u{202a}' | '\u{202d}' | '\u{2066}' | '\u{2068}' => :left
    '\u{200f}' | '\u{202b}' | '\u{202e}' | '\u{2067}' => :right
    '\u{61c}' | '\u{61b}' | '\u{61f}' | '\u{6d4}' => :arabic
    else => if unicode.is_letter(letter) { block_lean(letter) } else { none }
  }
}

// A viewer shows a text that has none of these just as it was typed.
fn can_reverse(letter: Char) -> Bool {
  block_lean(letter) is not :left or letter is '\u{200f}' | '\u{202b}' | '\u{202e}' | '\u{2067}'
}

type Span { opener: Char, lean_after: Lean }

// What a viewer knows at some point in a text.
type Context { lean: Lean = :left, open: List<Span> = [] }

// The position of the open span that this character closes.
fn Context.closed_by(self, letter: Char) -> Size? {
  if letter == isolate_end {
    return @open.find_last_where(span => opens_isolate(span.opener))
  }

  if letter != span_end or opens_isolate((try @open.last()).opener) { return none }
  @open.size - 1
}

fn Context.read(edit self, text: Str) {
  for letter in text.chars {
    if @closed_by(letter) is some(at) {
      @lean = @open[at].lean_after
      @open.truncate(at)
    } else if lean_of(letter) is some(lean) {
      lean_after = if opens_isolate(letter) { @lean } else { lean }
      if opens_span(letter) { @open.push(Span { opener: letter, lean_after }) }
      @lean = lean
    }
  }
}

// Unicode has viewers follow spans only this deep.
const max_depth = 125

fn Context.openers(self) -> List<Char> { @open.last_items(max_depth).map(span => span.opener) }

// A viewer lays each line out by itself. So a span that's open at the end of one of a text's lines,
// as around a phone number, is closed there and opened again on the next.
pub fn carry_spans(lines: [Text]) -> List<Text> {
  var context = Context {}, carried = List<Text>()
  for line in lines {
    opening = context.openers()
    context.read(line)
    closing =
      context.openers().map(mark => if opens_isolate(mark) { isolate_end } else { span_end })
    carried.push("{Text.from_chars(opening)}{line}{Text.from_chars(closing.reversed())}")
  }

  carried
}

// The right-to-left scripts that are in everyday use.
fn is_right_to_left(letter: Char) -> Bool {
  unicode.script(letter) is :arabic | :hebrew | :thaana | :nko | :adlam | :syriac | :hanifi_rohingya
}

// These marks set the direction of the text between them.
fn right_to_left(text: Str) -> Text { "\u{202b}{text}{span_end}" }

// It steps aside for each of the text's own marks, so that they still pair up. The invisible letter
// after each keeps two spans that touch from running together.
fn left_to_right(text: Str) -> Text {
  var marked = "\u{202d}"
  for letter in text.chars {
    if is_span_mark(letter) {
      marked.add("{span_end}{letter}\u{202d}{Lean.left.mark}")
    } else {
      marked.push_char(letter)
    }
  }

  "{marked}{span_end}"
}

fn is_on_keypad(letter: Char) -> Bool { letter is '*' | '#' or unicode.is_digit(letter) }

fn is_right_to_left_letter(letter: Char) -> Bool {
  unicode.is_letter(letter) and block_lean(letter) is not :left
}

// Makes `keys` read from the left. With the last letter's lean on both sides, they take the place
// that a plain number would. An isolate can't overlap a span, so keys with one among them do
// without.
fn set_apart(keys: Str, before: Lean, after: Lean) -> Text {
  if keys.chars.any(is_span_mark) { return left_to_right(keys) }
  "{before.mark}\u{2066}{left_to_right(keys)}{isolate_end}{after.mark}"
}

// The keys run from the first character that's on a keypad to the last, with any letters that touch
// them, as in *150*PIN. Returns what's before them, the keys, and what's after.
fn split_keys(part: Str) -> (Text, Text, Text) {
  (before, rest) = unicode.split_prefix_where(part, letter => not is_on_keypad(letter))
  if rest.is_empty() { return (part, "", "") }

  (keys, after) = unicode.split_suffix_where(rest, letter => not is_on_keypad(letter))
  (start, first_word) = unicode.split_suffix_where(before, unicode.is_letter)
  (last_word, end) = unicode.split_prefix_where(after, unicode.is_letter)
  (start, "{first_word}{keys}{last_word}", end)
}

// Stars or hashes that are by themselves, as for emphasis, read the same from either side.
fn is_only_punctuation(part: Str) -> Bool {
  not part.chars.any(letter => unicode.is_letter(letter) or unicode.is_digit(letter))
    and not (part.has('*') and part.has('#'))
}

// Marks the codes and numbers in a word, in each stretch between its right-to-left letters. A code
// such as *150*00# is dialed from the left in any language. A no-break space is nearly always
// enough for a number, so that only gets marks where it isn't.
fn Context.mark_word(edit self, word: Str, is_reversed: Bool) -> Text {
  letters = word.char_list()
  parts = letters.chunks_by(is_right_to_left_letter).map(chunk => Text.from_chars(chunk))
  is_unbroken = parts.count(part => part.chars.any(is_on_keypad)) == 1

  // The rest of an interrupted code goes the way that it began, or its runs could end up touching.
  var marked = "", code_lean: Lean? = none
  for part in parts {
    (before, keys, after) = split_keys(part)
    @read(before)

    // Keys that run on into a Latin word have to stay beside it.
    lean: Lean = if part.chars.any(unicode.is_letter) { :left } else { @lean }
    has_sign = keys.has('*') or keys.has('#')
    is_code = has_sign and (code_lean is some(:right | :arabic) or not is_only_punctuation(part))
    if is_code and code_lean is none { code_lean = lean }

    own = if has_sign and is_unbroken and is_reversed {
      left_to_right(keys)
    } else if is_code or spacing.has_weak_joint(keys) {
      set_apart(keys, if code_lean == :left { :left } else { lean }, lean)
    } else {
      keys
    }

    @read(own + after)
    marked.add("{before}{own}{after}")
  }

  marked
}

// U+202A alone leaves groups of Arabic digits running from the right, so around a number it becomes
// U+202D. That won't do around right-to-left letters, or N'Ko's digits, which run from the right.
fn strengthen_spans(line: Str) -> Text {
  var marked = ""
  for at, piece in line.split_text("\u{202a}") {
    (_, rest) = unicode.split_prefix_where(piece, letter => {
      not (is_span_mark(letter) or is_right_to_left_letter(letter) or block_lean(letter) is :right)
    })

    if at > 0 {
      marked.add(if rest.starts_with("{span_end}") { "\u{202d}" } else { "\u{202a}" })
    }

    marked.add(piece)
  }

  marked
}

fn mark_line(line: Str, is_reversed: Bool) -> Text {
  var context = Context { lean: if is_reversed { :right } else { :left } }, words = List<Text>()
  for word in strengthen_spans(line).split(' ') { words.push(context.mark_word(word, is_reversed)) }
  if is_reversed { right_to_left(words.join(" ")) } else { words.join(" ") }
}

// A viewer lays each line out from left to right, which scrambles the codes and Latin names in an
// Arabic sentence. So if most of a text's letters run the other way, each line is marked to say so.
// Either way, each code, and each number that's kept together, is made to read from the left.
pub fn with_direction(lines: [Text]) -> List<Text> {
  if not lines.any(line => line.chars.any(can_reverse)) { return lines }

  letters = lines.flat_map(line => line.char_list()).filter(letter => unicode.is_letter(letter))
  is_reversed = letters.count(letter => is_right_to_left(letter)) > letters.size / 2

  // U+202E would reverse even the plainest piece of a code or a number, and U+202B doesn't.
  has_keys =
    lines.any(line => line.has('*') or line.has('#') or line.chars.any(spacing.is_no_break))
  opener = if has_keys { "\u{202b}" } else { "\u{202e}" }
  lines.map(line => mark_line(line.replace("\u{202e}", opener), is_reversed))
}

expect mark_line("(*150*PIN#).", true) == right_to_left("({left_to_right("*150*PIN#")}).")
expect mark_line("*١٥٠#،", true) == right_to_left("{left_to_right("*١٥٠#")}،")

expect mark_line("*150*رمز#", true)
  == right_to_left("{set_apart("*150*", :right, :right)}رمز{set_apart("#", :arabic, :arabic)}")

expect carry_spans(["\u{202b}a \u{2066}1", "2", "3\u{2069}\u{202c}", "b"]) == [
  "\u{202b}a \u{2066}1\u{2069}\u{202c}",
  "\u{202b}\u{2066}2\u{2069}\u{202c}",
  "\u{202b}\u{2066}3\u{2069}\u{202c}",
  "b",
]
