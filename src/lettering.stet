// Measures and wraps text. The viewer chooses the font, so widths are generous estimates for Arial
// and its look-alikes, in bold.
import unicode
import unicode/wrapping
import ./amount { Amount }
import ./marks

// A text may overrun its box a little, but not a page's margin. So it's fitted loosely in a box,
// and strictly where there's no space to spare. These are all of the differences.
pub type Fit = loose | strict

fn Fit.allows_for_wide_letters(self) -> Bool { self is :strict }

// Otherwise the widths of a line's words add up to exactly the line's.
fn Fit.rounds_each_word_up(self) -> Bool { self is :loose }

// A word such as a USSD code is easier to read out whole, so a box may double in width for it.
fn Fit.longest_word(self, room: Amount) -> Int {
  if self is :loose { 2 * room } else { room }
}

// There's no limit to how many letters can be joined into one grapheme.
fn Fit.cuts_graphemes(self) -> Bool { self is :strict }

// Words that are nearly as long as a line can leave most lines nearly empty. Cutting such a text
// wherever a line is full puts a limit on how tall a short text can be.
fn Fit.limits_height(self) -> Bool { self is :strict }

// In hundredths of the font's size.
fn letter_width(letter: Char) -> u8 {
  match letter {
    ' ' | '\u{a0}' | '\u{202f}' => 28
    'i' | 'j' | 'l' | 'I' | '.' | ',' | '\'' | '/' | '|' => 28
    'f' | 't' | '!' | ':' | ';' | '(' | ')' | '[' | ']' | '-' => 34
    'r' | '*' => 39
    'a' | 'c' | 'e' | 'k' | 's' | 'v' | 'x' | 'y' | 'z' | '0'..='9' => 56
    'm' | 'w' | 'M' | 'W' | '%' | '@' => 98
    'A'..='Z' | '&' => 78
    '!'..='~' => 62
    _ if unicode.is_default_ignorable(letter) and not unicode.is_letter(letter) => 0
    else => match unicode.char_width(letter) {
      0 => 0
      1 => if unicode.is_letter(letter) and not unicode.is_upper(letter) { 72 } else { 100 }
      else => 125
    }
  }
}

// These are wider in Arial than `letter_width` says.
const wide_letters: List<Char> = "æǽœŵẁẃẅπψωώмфшщыюљњЉЊЩЮ№₧".char_list()

// A control character is drawn as U+FFFD, and an @ is wider when it isn't bold.
fn extra_width(letter: Char) -> u8 {
  if letter < ' ' { return 100 }
  if letter == '@' { return 4 }
  if letter > '~' and wide_letters.has(letter) { 26 } else { 0 }
}

// In hundredths of a pixel.
fn exact_width(text: Str, font_size: u8, fit: Fit) -> Amount {
  var hundredths: Amount = 0
  for letter in text.chars {
    extra = if fit.allows_for_wide_letters() { extra_width(letter) } else { 0 }
    hundredths = amount.of(hundredths + (Int(letter_width(letter)) + extra) * font_size)
  }

  hundredths
}

// In pixels.
pub fn width(text: Str, font_size: u8, fit: Fit = :loose) -> Amount {
  exact_width(text, font_size, fit).ceil_div(100)
}

pub fn widest(lines: [Text], font_size: u8, fit: Fit = :loose) -> Amount {
  lines.map(line => width(line, font_size, fit)).max() else 0
}

// Cuts a text wherever a line is full.
fn cut_up(text: Str, font_size: u8, room: Amount, fit: Fit) -> List<Text> {
  var lines = List<Text>(), line = ""
  for grapheme in unicode.graphemes(text) {
    parts: List<Text> = if fit.cuts_graphemes() and width(grapheme, font_size, fit) > room {
      grapheme.char_list().map(letter => "{letter}")
    } else {
      [grapheme]
    }

    for part in parts {
      if not line.is_empty() and width("{line}{part}", font_size, fit) > room {
        lines.push(replace(edit line, ""))
      }

      line.add(part)
    }
  }

  lines + [line]
}

// Breaks a text at its spaces, and cuts up any word that's still too long.
fn break_at_spaces(text: Str, font_size: u8, room: Amount, fit: Fit) -> List<Text> {
  lines = wrapping.at_spaces(text, 100.0 * F64(room), word => {
    exact = exact_width(word, font_size, fit)
    F64(if fit.rounds_each_word_up() { exact.round_up(100) } else { exact })
  })

  lines.flat_map(line => if width(line, font_size, fit) > fit.longest_word(room) {
    cut_up(line, font_size, room, fit)
  } else {
    [line]
  })
}

// Breaks a text into lines that fit in `room`.
//
// This adds the first of two sets of direction marks: those that carry the text's own spans on from
// line to line. They can't wait until it's drawn, since a tab joins the lines of several texts.
// `pen.text_block` adds the rest.
pub fn wrap(text: Str, font_size: u8, room: Amount, fit: Fit = :loose) -> List<Text> {
  claim never panics except [amount.too_large]
  claim terminates

  var lines = break_at_spaces(text, font_size, room, fit)
  if fit.limits_height() and lines.size > 3 {
    full_lines = cut_up(text, font_size, room, fit)
    if lines.size > full_lines.size * 3 / 2 + 1 { lines = full_lines }
  }

  marks.carry_spans(lines)
}

expect wrap("Ask the caller to try again", 14, 100) == ["Ask the caller", "to try again"]
expect wrap("Dial *150*00*1234#", 14, 70) == ["Dial", "*150*00*1234#"]
expect wrap("请确认短信是否已经收到", 14, 70) == ["请确认短", "信是否已", "经收到"]
expect wrap("Dial *150*00*1234#", 14, 70, :strict) == ["Dial", "*150*00*1", "234#"]
expect wrap("Anything else", 13, width("Anything else", 13, :strict), :strict) == ["Anything else"]

// Otherwise they could make a heading too long for a page. Hangul's fillers do take room.
test "invisible characters take no room" {
  for code in 0..=0xe0fff {
    letter = Char.of(u32(code)) else continue
    if unicode.is_default_ignorable(letter) and unicode.script(letter) is not :hangul {
      expect width("{letter}", 14, :strict) == 0
    }
  }
}

test "no line is wider than its room, whatever it's made of" (text: Text) {
  awkward = each("", "œ", "👩\u{200d}").repeat(50)
  expect wrap("{awkward}{text}", 14, 70, :strict).all(line => width(line, 14, :strict) <= 70)
}
