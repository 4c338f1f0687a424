// The colors, lines and text that the single picture, the pages and their lists have in common.
import markup
import ./amount
import ./cards { Kind }
import ./direction

pub const font_family = "Arial, Helvetica, Liberation Sans, sans-serif"
pub const regular = 400
pub const bold = 700

pub const ink = "#1c2733"
pub const quiet_ink = "#5a6673"
pub const busiest_color = "#0b5cad"

// `weight` is that of its words.
pub table Look | fill: Str | edge: Str | radius: u8 | weight: Int {
  question     | "#ffffff" | quiet_ink | 0          | bold
  action       | "#e6f4e4" | "#3f7d3a" | 10         | regular
  not_covered  | "#fdeceb" | "#b3261e" | 10         | bold
  reference    | "#fff3c4" | ink       | 19         | bold
}

pub fn look(kind: Kind) -> Look {
  match kind {
    :question => :question
    :action => :action
    :not_covered => :not_covered
    :reference => :reference
  }
}

pub data Outline { color: Text, thickness: F64 }

pub fn Look.outline(self, is_busiest: Bool) -> Outline {
  if is_busiest { return Outline { color: busiest_color, thickness: 3.0 } }
  Outline { color: @edge, thickness: 1.5 }
}

// For a tab, or an answer in a list.
pub table AnswerLook | fill: Str     | ink: Str {
  plain              | "#e9edf1"     | ink
  highlighted        | busiest_color | "#ffffff"
}

pub fn answer_look(is_busiest: Bool) -> AnswerLook {
  if is_busiest { :highlighted } else { :plain }
}

pub const line_thickness: u8 = 2
pub const heavy_line_thickness: u8 = 5

// A line stops one pixel inside its arrowhead, so that no gap shows between them.
pub const arrowhead_length = 11
pub const line_end_to_tip = arrowhead_length - 1

pub fn arrowhead_half_width(thickness: u8) -> Int { 3 + Int(thickness) }

// `top` is the top of the first line. `lettering.wrap` has carried the text's own direction marks
// on from line to line, and this adds the rest: each line's direction, and those for codes and
// numbers.
pub fn text_block(
  lines: [Text],
  x: Int,
  top: Int,
  size: u8,
  step: u8,
  color: Str,
  weight: Int,
) -> Html {
  marked = direction.with_direction(lines)
  spans: List<Html> = List.filled_by(marked.size, at => {
    span: Html = "<tspan x='{x}' y='{amount.of(top) + size + at * step}'>{marked[at]}</tspan>"
    span
  })

  "<text font-size='{size}' font-weight='{weight}' fill='{color}'>{spans}</text>"
}

pub fn small_text(lines: [Text], x: Int, top: Int, color: Str, weight: Int) -> Html {
  text_block(lines, x, top, cards.small_font_size, cards.small_line_height, color, weight)
}
