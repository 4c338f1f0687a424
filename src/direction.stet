// Adds the invisible marks that tell a viewer which way each part of a line runs.
import unicode
import ./marks {
  Context, Lean, block_lean, can_reverse, is_right_to_left_letter, is_span_mark, isolate_end,
  left_embedding, left_isolate, left_override, right_embedding, right_override, span_end,
}
import ./spacing

// The right-to-left scripts that are in everyday use.
fn is_right_to_left(letter: Char) -> Bool {
  unicode.script(letter) is :arabic | :hebrew | :thaana | :nko | :adlam | :syriac | :hanifi_rohingya
}

// These marks set the direction of the text between them.
fn right_to_left(text: Str) -> Text { "{right_embedding}{text}{span_end}" }

// It steps aside for each of the text's own marks, so that they still pair up. The invisible letter
// after each keeps two spans that touch from running together.
fn left_to_right(text: Str) -> Text {
  var marked = "{left_override}"
  for letter in text.chars {
    if is_span_mark(letter) {
      marked.add("{span_end}{letter}{left_override}{Lean.left.mark}")
    } else {
      marked.push_char(letter)
    }
  }

  "{marked}{span_end}"
}

fn is_on_keypad(letter: Char) -> Bool { letter is '*' | '#' or unicode.is_digit(letter) }

// Makes `keys` read from the left. With the last letter's lean on both sides, they take the place
// that a plain number would. An isolate can't overlap a span, so keys with one among them do
// without.
fn set_apart(keys: Str, before: Lean, after: Lean) -> Text {
  if keys.chars.any(is_span_mark) { return left_to_right(keys) }
  "{before.mark}{left_isolate}{left_to_right(keys)}{isolate_end}{after.mark}"
}

// The keys run from the first character that's on a keypad to the last, with any letters that touch
// them, as in *150*PIN. Returns what's before them, the keys, and what's after.
fn split_keys(part: Str) -> (Text, Text, Text) {
  (before, rest) = unicode.split_prefix_where(part, letter => not is_on_keypad(letter))
  if rest.is_empty() { return (part, "", "") }

  (keys, after) = unicode.split_suffix_where(rest, letter => not is_on_keypad(letter))
  (start, first_word) = unicode.split_suffix_where(before, unicode.is_letter)
  (last_word, end) = unicode.split_prefix_where(after, unicode.is_letter)
  (start, "{first_word}{keys}{last_word}", end)
}

// Stars or hashes that are by themselves, as for emphasis, read the same from either side.
fn is_only_punctuation(part: Str) -> Bool {
  not part.chars.any(letter => unicode.is_letter(letter) or unicode.is_digit(letter))
    and not (part.has('*') and part.has('#'))
}

// Marks the codes and numbers in a word, in each stretch between its right-to-left letters. A code
// such as *150*00# is dialed from the left in any language. A no-break space is nearly always
// enough for a number, so that only gets marks where it isn't.
fn mark_word(edit context: Context, word: Str, is_reversed: Bool) -> Text {
  letters = word.char_list()
  parts = letters.chunks_by(is_right_to_left_letter).map(chunk => Text.from_chars(chunk))
  is_unbroken = parts.count(part => part.chars.any(is_on_keypad)) == 1

  // The rest of an interrupted code goes the way that it began, or its runs could end up touching.
  var marked = "", code_lean: Lean? = none
  for part in parts {
    (before, keys, after) = split_keys(part)
    context.read(before)

    // Keys that run on into a Latin word have to stay beside it.
    lean: Lean = if part.chars.any(unicode.is_letter) { :left } else { context.lean }
    has_sign = keys.has('*') or keys.has('#')
    is_code = has_sign and (code_lean is some(:right | :arabic) or not is_only_punctuation(part))
    if is_code and code_lean is none { code_lean = lean }

    own = if has_sign and is_unbroken and is_reversed {
      left_to_right(keys)
    } else if is_code or spacing.has_weak_joint(keys) {
      set_apart(keys, if code_lean == :left { :left } else { lean }, lean)
    } else {
      keys
    }

    context.read(own + after)
    marked.add("{before}{own}{after}")
  }

  marked
}

// An embedding leaves groups of Arabic digits running from the right, so around a number it becomes
// an override. That won't do around right-to-left letters, or N'Ko's digits, which run from the
// right.
fn strengthen_spans(line: Str) -> Text {
  var marked = ""
  for at, piece in line.split_text("{left_embedding}") {
    (_, rest) = unicode.split_prefix_where(piece, letter => {
      not (is_span_mark(letter) or is_right_to_left_letter(letter) or block_lean(letter) is :right)
    })

    if at > 0 {
      marked.push_char(if rest.starts_with("{span_end}") { left_override } else { left_embedding })
    }

    marked.add(piece)
  }

  marked
}

fn mark_line(line: Str, is_reversed: Bool) -> Text {
  var context = Context(if is_reversed { :right } else { :left }), words = List<Text>()
  for word in strengthen_spans(line).split(' ') {
    words.push(mark_word(edit context, word, is_reversed))
  }

  if is_reversed { right_to_left(words.join(" ")) } else { words.join(" ") }
}

// A viewer lays each line out from left to right, which scrambles the codes and Latin names in an
// Arabic sentence. So if most of a text's letters run the other way, each line is marked to say so.
// Either way, each code, and each number that's kept together, is made to read from the left.
pub fn with_direction(lines: [Text]) -> List<Text> {
  if not lines.any(line => line.chars.any(can_reverse)) { return lines }

  letters = lines.flat_map(line => line.char_list()).filter(letter => unicode.is_letter(letter))
  is_reversed = letters.count(letter => is_right_to_left(letter)) > letters.size / 2

  // An override would reverse even the plainest piece of a code or a number, unlike an embedding.
  has_keys =
    lines.any(line => line.has('*') or line.has('#') or line.chars.any(spacing.is_no_break))
  opener = if has_keys { right_embedding } else { right_override }
  lines.map(line => mark_line(line.replace("{right_override}", "{opener}"), is_reversed))
}

expect mark_line("(*150*PIN#).", true) == right_to_left("({left_to_right("*150*PIN#")}).")
expect mark_line("*١٥٠#،", true) == right_to_left("{left_to_right("*١٥٠#")}،")

expect mark_line("*150*رمز#", true)
  == right_to_left("{set_apart("*150*", :right, :right)}رمز{set_apart("#", :arabic, :arabic)}")
