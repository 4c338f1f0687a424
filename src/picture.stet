// Draws a chart's layout as an SVG picture.
import markup
import ./amount { Amount }
import ./cards { Card, Kind, padding }
import ./diagram { Id }
import ./direction
import ./layout { Layout, Placed, Point, Wire }
import ./lettering
import ./usage { Usage }

const margin = 28
const title_size = 24
const title_line_height = 30
const min_width = 440
const corner_radius = 7

pub const ink = "#1c2733"
pub const quiet_ink = "#5a6673"
pub const busiest_color = "#0b5cad"
pub const tab_color = "#e9edf1"

// Lines that meet at a shared box have its color, which helps the eye across a crossing. Nothing
// depends on color, so the chart can be printed in gray.
const shared_colors = ["#b35c00", "#7b3fa0", "#00796b", "#b0306e", "#6b7500", "#7a5138"]

pub table Look | fill: Str | edge: Str | radius: u8 {
  question     | "#ffffff" | "#5a6673" | 0
  action       | "#e6f4e4" | "#3f7d3a" | 10
  not_covered  | "#fdeceb" | "#b3261e" | 10
  reference    | "#fff3c4" | "#1c2733" | 19
}

pub fn look(kind: Kind) -> Look {
  match kind {
    :question => :question
    :action => :action
    :not_covered => :not_covered
    :reference => :reference
  }
}

// The color of the lines that lead to each box.
fn line_colors(page: Layout) -> List<Text> {
  claim never panics
  claim result.size == page.boxes.size

  var is_reached = List.filled(page.boxes.size, false), is_shared = copy is_reached
  for wire in page.wires {
    is_shared[wire.to] = is_reached[wire.to]
    is_reached[wire.to] = true
  }

  var colors = List<Text>(), shared = 0
  for id, placed in page.boxes {
    if placed.card.kind is :not_covered {
      colors.push(Look.not_covered.edge)
    } else if is_shared[id] {
      colors.push(shared_colors[shared % shared_colors.size])
      shared += 1
    } else {
      colors.push(quiet_ink)
    }
  }

  colors
}

// `top` is the top of the first line. `lettering.wrap` has carried the text's own direction marks
// on from line to line, and this adds the rest: each line's direction, and those for codes and
// numbers.
pub fn text_block(
  lines: [Text],
  x: Int,
  top: Int,
  size: u8,
  step: u8,
  color: Str,
  weight: Int,
) -> Html {
  marked = direction.with_direction(lines)
  spans: List<Html> = List.filled_by(marked.size, at => {
    span: Html = "<tspan x='{x}' y='{amount.of(top) + size + at * step}'>{marked[at]}</tspan>"
    span
  })

  "<text font-size='{size}' font-weight='{weight}' fill='{color}'>{spans}</text>"
}

pub fn small_text(lines: [Text], x: Int, top: Int, color: Str, weight: Int) -> Html {
  text_block(lines, x, top, cards.small_font_size, cards.small_line_height, color, weight)
}

fn draw_tab(placed: Placed, at: Size) -> Html {
  proved require at < placed.card.tabs.size
  claim never panics except [amount.too_large]

  card = placed.card
  x = placed.corner.x + card.tab_offset(at)
  y = placed.corner.y + card.text_height()
  (fill, color) = if placed.is_busiest and at == 0 {
    (busiest_color, "#ffffff")
  } else {
    (tab_color, ink)
  }

  label = small_text(card.tabs[at].lines, x + padding, y + padding / 2, color, 700)
  """
    <g class='answer'><rect x='{x}' y='{y}' width='{card.tabs[at].width}' height='{card.tab_height()}' fill='{fill}' stroke='{quiet_ink}'/>{label}</g>
    """
}

fn draw_box(placed: Placed) -> Html {
  claim never panics except [amount.too_large]

  card = placed.card
  Point { x, y } = placed.corner
  style = look(card.kind)
  weight = if card.kind is :action { 400 } else { 700 }
  var parts: List<Html> = [
    text_block(
      card.lines,
      x + padding,
      y + padding,
      cards.font_size,
      cards.line_height,
      ink,
      weight,
    ),
  ]
  if card.note is some(note) {
    top = y + card.text_height() - padding - cards.small_line_height
    parts.push(small_text([note], x + padding, top, quiet_ink, 400))
  }

  for at in 0..card.tabs.size { parts.push(draw_tab(placed, at)) }

  radius = style.radius
  dashes = if card.kind is :not_covered { "6 4" } else { "none" }
  (edge, thickness) = if placed.is_busiest { (busiest_color, 3.0) } else { (style.edge, 1.5) }

  // The outline comes last, so that the tabs don't cover half of it.
  """
    <g class='{card.kind.name}'><rect x='{x}' y='{y}' width='{card.width}' height='{card.height()}' rx='{radius}' fill='{style.fill}'/>{parts}<rect x='{x}' y='{y}' width='{card.width}' height='{card.height()}' rx='{radius}' fill='none' stroke='{edge}' stroke-width='{thickness}' stroke-dasharray='{dashes}'/></g>

    """
}

// The point on the way from `corner` to `other` where a rounded corner ends.
fn toward(corner: Point, other: Point) -> Point {
  length = (other.x - corner.x).abs() + (other.y - corner.y).abs()
  step = min(corner_radius, length / 2)
  Point {
    x: amount.of(corner.x + step * (other.x - corner.x).sign()),
    y: amount.of(corner.y + step * (other.y - corner.y).sign()),
  }
}

const arrowhead_length = 10

// Rounded corners show which way a line goes where it joins another.
fn path_of(points: [Point]) -> Text {
  var path = "M{points[0].x} {points[0].y}"
  for at in 1..points.size - 1 {
    corner = points[at]
    (start, end) = (toward(corner, points[at - 1]), toward(corner, points[at + 1]))
    path.add("L{start.x} {start.y}Q{corner.x} {corner.y} {end.x} {end.y}")
  }

  tip = points[points.size - 1]
  "{path}L{tip.x} {tip.y - arrowhead_length}"
}

// Draws wires that lead to the same box.
fn draw_wires(wires: [Wire], color: Str, thickness: u8) -> Html {
  proved require not wires.is_empty()
  claim never panics except [amount.too_large]

  path = wires.map(wire => path_of(wire.points)).join("")
  tip = wires[0].points[wires[0].points.size - 1]
  half = 3 + Int(thickness)
  head = "{tip.x},{tip.y} {tip.x - half},{tip.y - arrowhead_length - 1} {tip.x + half},{tip.y - arrowhead_length - 1}"
  """
    <path d='{path}' fill='none' stroke='{color}' stroke-width='{thickness}'/><polygon points='{head}' fill='{color}'/>

    """
}

// A white edge breaks the lines that these pass over, so that a crossing can't be taken for a join.
fn draw_clearing(wires: [Wire]) -> Html {
  path = wires.map(wire => path_of(wire.points)).join("")
  "<path d='{path}' fill='none' stroke='#ffffff' stroke-width='8'/>"
}

pub fn draw_chart(page: Layout) -> List<Html> {
  claim never panics except [amount.too_large]

  colors = line_colors(page)
  var parts = List<Html>()
  for box, wires in page.wires.group_by(wire => wire.to) {
    parts.push(draw_clearing(wires))
    parts.push(draw_wires(wires, colors[box], 2))
  }

  for wire in page.wires {
    if wire.is_busiest { parts.push(draw_wires([wire], busiest_color, 5)) }
  }

  for placed in reverse page.boxes { parts.push(draw_box(placed)) }
  parts
}

pub fn caption(use: Usage) -> Text {
  if use.busiest.boxes.size == 1 {
    return "There's nothing to ask, since every call ends the same way."
  }

  """
    Start at the top left, and follow the line from the caller's answer.
    The heavy line is the busiest route, with {cards.share_of_calls(use.busiest.share)}. The average call is asked {use.questions_per_call.to_fixed(1)} questions.
    """
}

pub fn draw(page: Layout, use: Usage, title: Str) -> Text {
  claim never panics except [amount.too_large]
  claim terminates

  room: Amount = max(page.width, min_width)
  title_lines = lettering.wrap(title, title_size, room)
  caption_lines = lettering.wrap(caption(use), cards.small_font_size, room)
  caption_top = margin + title_lines.size * title_line_height + 4
  chart_top = caption_top + caption_lines.size * cards.small_line_height + 20
  width = max(room, lettering.widest(title_lines, title_size)) + 2 * margin
  height = chart_top + page.height + margin

  picture: Html = """
    <svg xmlns='http://www.w3.org/2000/svg' width='{width}' height='{height}' viewBox='0 0 {width} {height}' font-family='Arial, Helvetica, Liberation Sans, sans-serif'>
    <title>{title}</title>
    <rect width='{width}' height='{height}' fill='#ffffff'/>
    {text_block(title_lines, margin, margin, title_size, title_line_height, ink, 700)}
    {small_text(caption_lines, margin, caption_top, quiet_ink, 400)}
    <g transform='translate({margin} {chart_top})'>
    {draw_chart(page)}</g>
    </svg>

    """
  picture.xml()
}
