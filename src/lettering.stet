// Measures and wraps text. The viewer chooses the font, so widths are generous estimates for Arial
// and its look-alikes, in bold.
import unicode
import unicode/wrapping
import ./amount { Amount }
import ./marks

// In hundredths of the font's size.
fn letter_width(letter: Char) -> u8 {
  match letter {
    ' ' | '\u{a0}' | '\u{202f}' => 28
    'i' | 'j' | 'l' | 'I' | '.' | ',' | '\'' | '/' | '|' => 28
    'f' | 't' | '!' | ':' | ';' | '(' | ')' | '[' | ']' | '-' => 34
    'r' | '*' => 39
    'a' | 'c' | 'e' | 'k' | 's' | 'v' | 'x' | 'y' | 'z' | '0'..='9' => 56
    'm' | 'w' | 'M' | 'W' | '%' | '@' => 98
    'A'..='Z' | '&' => 78
    '!'..='~' => 62
    _ if unicode.is_default_ignorable(letter) and not unicode.is_letter(letter) => 0
    else => match unicode.char_width(letter) {
      0 => 0
      1 => if unicode.is_letter(letter) and not unicode.is_upper(letter) { 72 } else { 100 }
      else => 125
    }
  }
}

// In pixels.
pub fn width(text: Str, font_size: u8) -> Amount {
  var hundredths: Amount = 0
  for letter in text.chars {
    hundredths = amount.of(hundredths + Int(letter_width(letter)) * font_size)
  }

  hundredths.ceil_div(100)
}

pub fn widest(lines: [Text], font_size: u8) -> Amount {
  lines.map(line => width(line, font_size)).max() else 0
}

fn cut_up(line: Str, font_size: u8, room: Amount) -> List<Text> {
  var pieces = List<Text>(), piece = ""
  for grapheme in unicode.graphemes(line) {
    if not piece.is_empty() and width("{piece}{grapheme}", font_size) > room {
      pieces.push(replace(edit piece, ""))
    }

    piece.add(grapheme)
  }

  pieces + [piece]
}

// Breaks text at its spaces, into lines that fit in `room`. A word such as a USSD code is easier to
// read out whole, so it's only cut if it needs more than twice that.
pub fn wrap(text: Str, font_size: u8, room: Amount) -> List<Text> {
  claim never panics except [amount.too_large]
  claim terminates

  lines = wrapping.at_spaces(text, F64(room), word => F64(width(word, font_size)))
  marks.carry_spans(lines.flat_map(line => if width(line, font_size) > 2 * room {
    cut_up(line, font_size, room)
  } else {
    [line]
  }))
}

// These are wider in Arial than `letter_width` says.
const wide_letters: List<Char> = "æǽœŵẁẃẅπψωώмфшщыюљњЉЊЩЮ№₧".char_list()

// A control character is drawn as U+FFFD, and an @ is wider when it isn't bold.
fn extra_width(letter: Char) -> u8 {
  if letter < ' ' { return 100 }
  if letter == '@' { return 4 }
  if letter > '~' and wide_letters.has(letter) { 26 } else { 0 }
}

// In hundredths of a pixel, so that the widths of a line's words add up to the line's.
fn exact_safe_width(text: Str, font_size: u8) -> Amount {
  var hundredths: Amount = 0
  for letter in text.chars {
    hundredths =
      amount.of(hundredths + (Int(letter_width(letter)) + extra_width(letter)) * font_size)
  }

  hundredths
}

// A text may overrun its box a little, but not a page's margin, so this allows for wide letters.
pub fn safe_width(text: Str, font_size: u8) -> Amount {
  exact_safe_width(text, font_size).ceil_div(100)
}

fn cut_strictly(line: Str, font_size: u8, room: Amount) -> List<Text> {
  var pieces = List<Text>(), piece = ""
  for grapheme in unicode.graphemes(line) {
    // There's no limit to how many letters can be joined into one.
    parts: List<Text> = if safe_width(grapheme, font_size) > room {
      grapheme.char_list().map(letter => "{letter}")
    } else {
      [grapheme]
    }

    for part in parts {
      if not piece.is_empty() and safe_width("{piece}{part}", font_size) > room {
        pieces.push(replace(edit piece, ""))
      }

      piece.add(part)
    }
  }

  pieces + [piece]
}

// Like `wrap`, for where there's no space to spare, so it cuts any word that's wider than `room`.
pub fn wrap_strictly(text: Str, font_size: u8, room: Amount) -> List<Text> {
  claim never panics except [amount.too_large]
  claim terminates

  lines =
    wrapping.at_spaces(text, 100.0 * F64(room), word => F64(exact_safe_width(word, font_size)))
  by_words = lines.flat_map(line => if safe_width(line, font_size) > room {
    cut_strictly(line, font_size, room)
  } else {
    [line]
  })

  // Words that are nearly as long as a line can leave most lines nearly empty. Then the text is cut
  // wherever a line is full, so that there's a limit to how tall a short text can be.
  if by_words.size <= 3 { return marks.carry_spans(by_words) }
  by_letters = cut_strictly(text, font_size, room)
  is_too_tall = by_words.size > by_letters.size * 3 / 2 + 1
  marks.carry_spans(if is_too_tall { by_letters } else { by_words })
}

expect wrap("Ask the caller to try again", 14, 100) == ["Ask the caller", "to try again"]
expect wrap("Dial *150*00*1234#", 14, 70) == ["Dial", "*150*00*1234#"]
expect wrap("请确认短信是否已经收到", 14, 70) == ["请确认短", "信是否已", "经收到"]
expect wrap_strictly("Dial *150*00*1234#", 14, 70) == ["Dial", "*150*00*1", "234#"]
expect wrap_strictly("Anything else", 13, safe_width("Anything else", 13)) == ["Anything else"]

// Otherwise they could make a heading too long for a page. Hangul's fillers do take room.
test "invisible characters take no room" {
  for code in 0..=0xe0fff {
    letter = Char.of(u32(code)) else continue
    if unicode.is_default_ignorable(letter) and unicode.script(letter) is not :hangul {
      expect safe_width("{letter}", 14) == 0
    }
  }
}

test "no line is wider than its room, whatever it's made of" (text: Text) {
  awkward = each("", "œ", "👩\u{200d}").repeat(50)
  expect wrap_strictly("{awkward}{text}", 14, 70).all(line => safe_width(line, 14) <= 70)
}
