// Adds the invisible marks that tell a viewer which way each part of a line runs. A dial code such
// as *150*00# has to read from the left in any language, and so does a number that's kept together.
import unicode
import ./marks {
  Context, Lean, block_lean, can_reverse, is_right_to_left_letter, is_span_mark, isolate_end,
  left_embedding, left_isolate, left_override, right_embedding, right_override, span_end,
}
import ./spacing

// These marks set the direction of the text between them.
fn right_to_left(text: Str) -> Text { "{right_embedding}{text}{span_end}" }

// The override steps aside for each of the text's own marks, so that they still pair up. The
// invisible letter after each keeps two spans that touch from running together.
fn left_to_right(text: Str) -> Text {
  var marked = "{left_override}"
  for letter in text.chars {
    if is_span_mark(letter) {
      marked.add("{span_end}{letter}{left_override}{Lean.left.mark}")
    } else {
      marked.push_char(letter)
    }
  }

  "{marked}{span_end}"
}

// Makes `run` read from the left. With the last letter's lean on both sides, it takes the place
// that a plain number would. An isolate can't overlap a span, so a run with a mark in it does
// without.
fn set_apart(run: Str, before: Lean, after: Lean) -> Text {
  if run.chars.any(is_span_mark) { return left_to_right(run) }
  "{before.mark}{left_isolate}{left_to_right(run)}{isolate_end}{after.mark}"
}

fn is_on_keypad(letter: Char) -> Bool { letter is '*' | '#' or unicode.is_digit(letter) }

// A part of a word that's all right-to-left letters, or has none. Its *run* is what may be a code
// or a number. That goes from the first character that's on a keypad to the last, with any letters
// that touch them, as in *150*PIN, and it may be empty.
type Stretch { before: Text, run: Text, after: Text }

fn Stretch.new(text: Str) -> Stretch {
  (before, rest) = unicode.split_prefix_where(text, letter => not is_on_keypad(letter))
  if rest.is_empty() { return Stretch { before, run: "", after: "" } }

  (middle, after) = unicode.split_suffix_where(rest, letter => not is_on_keypad(letter))
  (start, first_word) = unicode.split_suffix_where(before, unicode.is_letter)
  (last_word, end) = unicode.split_prefix_where(after, unicode.is_letter)
  Stretch { before: start, run: "{first_word}{middle}{last_word}", after: end }
}

fn Stretch.has_any(self, is_wanted: fn(Char) -> Bool) -> Bool {
  @before.chars.any(is_wanted) or @run.chars.any(is_wanted) or @after.chars.any(is_wanted)
}

fn Stretch.has_star_or_hash(self) -> Bool { @run.has('*') or @run.has('#') }

// Stars or hashes that are by themselves, as for emphasis, read the same from either side.
fn Stretch.is_code(self) -> Bool {
  (@run.has('*') and @run.has('#'))
    or (@has_star_or_hash() and (@has_any(unicode.is_letter) or @has_any(unicode.is_digit)))
}

// How the runs of a word's code follow each other, where right-to-left letters interrupt it. They
// all go the way that the first did, or two of them could end up touching.
type Course = not_begun | from_the_left | from_the_right

// From the right, even a lone star has to be held in its place. A no-break space is nearly always
// enough for a number, so that only gets marks where it isn't.
fn Course.needs_marks(self, stretch: Stretch) -> Bool {
  stretch.is_code()
    or (self is :from_the_right and stretch.has_star_or_hash())
    or spacing.has_weak_joint(stretch.run)
}

// Sets apart each run that needs it, in the place that a plain number would take.
fn mark_runs(edit context: Context, stretches: [Stretch]) -> Text {
  var marked = "", course: Course = :not_begun
  for stretch in stretches {
    context.read(stretch.before)

    // A run that goes on into a Latin word has to stay beside it.
    lean: Lean = if stretch.has_any(unicode.is_letter) { :left } else { context.lean }
    if course is :not_begun and stretch.is_code() {
      course = if lean is :left { :from_the_left } else { :from_the_right }
    }

    run = if course.needs_marks(stretch) {
      set_apart(stretch.run, if course is :from_the_left { :left } else { lean }, lean)
    } else {
      stretch.run
    }

    context.read(run + stretch.after)
    marked.add("{stretch.before}{run}{stretch.after}")
  }

  marked
}

// Returns the word with its code marked to stand as a Latin word does, or none unless it has just
// one run, with a star or a hash.
fn mark_whole_code(stretches: [Stretch]) -> Text? {
  if stretches.count(stretch => not stretch.run.is_empty()) != 1 { return none }
  code_at = try stretches.find_where(stretch => stretch.has_star_or_hash())
  var marked = ""
  for at, stretch in stretches {
    run = if at == code_at { left_to_right(stretch.run) } else { "" }
    marked.add("{stretch.before}{run}{stretch.after}")
  }

  marked
}

fn mark_word(edit context: Context, word: Str, is_reversed: Bool) -> Text {
  letters = word.char_list()
  stretches =
    letters.chunks_by(is_right_to_left_letter).map(chunk => Stretch(Text.from_chars(chunk)))

  // In a reversed text, a whole code can stand as a Latin word does, since the line's own direction
  // keeps the Arabic words on either side in order. In any other text a Latin word would make those
  // words swap sides, so there the code has to stand as a number does.
  if is_reversed and mark_whole_code(stretches) is some(marked) {
    context.read(marked)
    return marked
  }

  mark_runs(edit context, stretches)
}

// An embedding leaves groups of Arabic digits running from the right, so around a number it becomes
// an override. That won't do around right-to-left letters, or N'Ko's digits, which run from the
// right.
fn strengthen_spans(line: Str) -> Text {
  var marked = ""
  for at, piece in line.split_text("{left_embedding}") {
    (_, rest) = unicode.split_prefix_where(piece, letter => {
      not (is_span_mark(letter) or is_right_to_left_letter(letter) or block_lean(letter) is :right)
    })

    if at > 0 {
      marked.push_char(if rest.starts_with("{span_end}") { left_override } else { left_embedding })
    }

    marked.add(piece)
  }

  marked
}

fn mark_line(line: Str, is_reversed: Bool) -> Text {
  var context = Context(if is_reversed { :right } else { :left }), words = List<Text>()
  for word in strengthen_spans(line).split(' ') {
    words.push(mark_word(edit context, word, is_reversed))
  }

  if is_reversed { right_to_left(words.join(" ")) } else { words.join(" ") }
}

// A viewer lays each line out from left to right, which scrambles the codes and Latin names in an
// Arabic sentence. So a text is *reversed* if most of its letters run the other way. Only the
// scripts that are in everyday use count toward that.
fn should_reverse(lines: [Text]) -> Bool {
  letters = lines.flat_map(line => line.char_list()).filter(letter => unicode.is_letter(letter))
  in_favor = letters.count(letter => {
    unicode.script(letter) is :arabic | :hebrew | :thaana | :nko | :adlam | :syriac
      | :hanifi_rohingya
  })

  in_favor > letters.size / 2
}

fn may_have_code_or_kept_number(line: Str) -> Bool {
  line.has('*') or line.has('#') or line.chars.any(spacing.is_no_break)
}

// Marks each of a text's lines with its direction if the text is reversed, and either way makes its
// codes and kept numbers read from the left. No span of the text's own may run on from one line to
// the next, which `marks.carry_spans` sees to.
pub fn with_direction(lines: [Text]) -> List<Text> {
  if not lines.any(line => line.chars.any(can_reverse)) { return lines }

  // An override would reverse even the plainest piece of a code or a number, unlike an embedding.
  is_at_risk = lines.any(line => may_have_code_or_kept_number(line))
  opener = if is_at_risk { right_embedding } else { right_override }
  is_reversed = should_reverse(lines)
  lines.map(line => mark_line(line.replace("{right_override}", "{opener}"), is_reversed))
}

expect mark_line("(*150*PIN#).", true) == right_to_left("({left_to_right("*150*PIN#")}).")
expect mark_line("*١٥٠#،", true) == right_to_left("{left_to_right("*١٥٠#")}،")

expect mark_line("*150*رمز#", true)
  == right_to_left("{set_apart("*150*", :right, :right)}رمز{set_apart("#", :arabic, :arabic)}")
