// Adds the invisible marks that tell a viewer which way each part of a line runs.
import unicode

// The right-to-left scripts that are in everyday use.
fn is_right_to_left(letter: Char) -> Bool {
  unicode.script(letter) is :arabic | :hebrew | :thaana | :nko | :adlam | :syriac | :hanifi_rohingya
}

// These marks set the direction of the text between them.
fn right_to_left(text: Str) -> Text { "\u{202b}{text}\u{202c}" }
fn left_to_right(text: Str) -> Text { "\u{202d}{text}\u{202c}" }

// A code such as *150*00# is dialed from the left in any language.
fn mark_code(word: Str) -> Text {
  (before, rest) = unicode.split_prefix_where(word, letter => not is_on_keypad(letter))
  (code, after) = unicode.split_suffix_where(rest, letter => not is_on_keypad(letter))
  is_code = (code.has('*') or code.has('#'))
    and not code.char_list().any(letter => unicode.is_letter(letter) and is_right_to_left(letter))
  if is_code { "{before}{left_to_right(code)}{after}" } else { word }
}

fn is_on_keypad(letter: Char) -> Bool { letter is '*' | '#' or unicode.is_digit(letter) }

// A viewer lays each line out from left to right, which scrambles the codes and Latin names in an
// Arabic sentence. So if most of a text's letters run the other way, each line is marked to say so.
pub fn with_direction(lines: [Text]) -> List<Text> {
  letters = lines.flat_map(line => line.char_list()).filter(letter => unicode.is_letter(letter))
  if letters.count(letter => is_right_to_left(letter)) <= letters.size / 2 { return lines }
  lines.map(line => right_to_left(line.split(' ').map(word => mark_code(word)).join(" ")))
}

expect mark_code("(*150*PIN#).") == "({left_to_right("*150*PIN#")})."
expect mark_code("*١٥٠#،") == "{left_to_right("*١٥٠#")}،"
expect mark_code("*150*رمز#") == "*150*رمز#"
