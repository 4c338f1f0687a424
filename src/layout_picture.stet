// Draws a layout's boxes and lines, for the single picture or for a page.
import markup
import ./amount
import ./cards { padding }
import ./layout { Layout, Placed, Point, Wire }
import ./pen { Look, bold, busiest_color, ink, quiet_ink, regular, small_text, text_block }

const corner_radius = 7

// Lines that meet at a shared box have its color, which helps the eye across a crossing. Nothing
// depends on color, so the chart can be printed in gray.
const shared_colors = ["#b35c00", "#7b3fa0", "#00796b", "#b0306e", "#6b7500", "#7a5138"]

// The color of the lines that lead to each box.
fn line_colors(layout: Layout) -> List<Text> {
  claim never panics
  claim result.size == layout.boxes.size

  var is_reached = List.filled(layout.boxes.size, false), is_shared = copy is_reached
  for wire in layout.wires {
    is_shared[wire.to] = is_reached[wire.to]
    is_reached[wire.to] = true
  }

  var colors = List<Text>(), shared = 0
  for id, placed in layout.boxes {
    if placed.card.kind is :not_covered {
      colors.push(Look.not_covered.edge)
    } else if is_shared[id] {
      colors.push(shared_colors[shared % shared_colors.size])
      shared += 1
    } else {
      colors.push(quiet_ink)
    }
  }

  colors
}

fn draw_tab(placed: Placed, at: Size) -> Html {
  proved require at < placed.card.tabs.size
  claim never panics except [amount.too_large]

  card = placed.card
  x = placed.corner.x + card.tab_offset(at)
  y = placed.corner.y + card.text_height()
  look = pen.answer_look(placed.is_busiest and at == 0)
  label = small_text(card.tabs[at].lines, x + padding, y + padding / 2, look.ink, bold)
  """
    <g class='answer'><rect x='{x}' y='{y}' width='{card.tabs[at].width}' height='{card.tab_height()}' fill='{look.fill}' stroke='{quiet_ink}'/>{label}</g>
    """
}

fn draw_box(placed: Placed) -> Html {
  claim never panics except [amount.too_large]

  card = placed.card
  Point { x, y } = placed.corner
  look = pen.look(card.kind)
  var parts: List<Html> = [
    text_block(
      card.lines,
      x + padding,
      y + padding,
      cards.font_size,
      cards.line_height,
      ink,
      look.weight,
    ),
  ]
  if card.note is some(note) {
    top = y + card.text_height() - padding - cards.small_line_height
    parts.push(small_text([note], x + padding, top, quiet_ink, regular))
  }

  for at in 0..card.tabs.size { parts.push(draw_tab(placed, at)) }

  radius = look.radius
  dashes = if card.kind is :not_covered { "6 4" } else { "none" }
  outline = look.outline(placed.is_busiest)

  // The outline comes last, so that the tabs don't cover half of it.
  """
    <g class='{card.kind.name}'><rect x='{x}' y='{y}' width='{card.width}' height='{card.height()}' rx='{radius}' fill='{look.fill}'/>{parts}<rect x='{x}' y='{y}' width='{card.width}' height='{card.height()}' rx='{radius}' fill='none' stroke='{outline.color}' stroke-width='{outline.thickness}' stroke-dasharray='{dashes}'/></g>

    """
}

// The point on the way from `corner` to `other` where a rounded corner ends.
fn toward(corner: Point, other: Point) -> Point {
  length = (other.x - corner.x).abs() + (other.y - corner.y).abs()
  step = min(corner_radius, length / 2)
  Point {
    x: amount.of(corner.x + step * (other.x - corner.x).sign()),
    y: amount.of(corner.y + step * (other.y - corner.y).sign()),
  }
}

// Rounded corners show which way a line goes where it joins another.
fn path_of(points: [Point]) -> Text {
  var path = "M{points[0].x} {points[0].y}"
  for at in 1..points.size - 1 {
    corner = points[at]
    (start, end) = (toward(corner, points[at - 1]), toward(corner, points[at + 1]))
    path.add("L{start.x} {start.y}Q{corner.x} {corner.y} {end.x} {end.y}")
  }

  tip = points[points.size - 1]
  "{path}L{tip.x} {tip.y - pen.line_end_to_tip}"
}

// Draws wires that lead to the same box.
fn draw_wires(wires: [Wire], color: Str, thickness: u8) -> Html {
  proved require not wires.is_empty()
  claim never panics except [amount.too_large]

  path = wires.map(wire => path_of(wire.points)).join("")
  tip = wires[0].points[wires[0].points.size - 1]
  (half, base) = (pen.arrowhead_half_width(thickness), tip.y - pen.arrowhead_length)
  head = "{tip.x},{tip.y} {tip.x - half},{base} {tip.x + half},{base}"
  """
    <path d='{path}' fill='none' stroke='{color}' stroke-width='{thickness}'/><polygon points='{head}' fill='{color}'/>

    """
}

// A white edge breaks the lines that these pass over, so that a crossing can't be taken for a join.
fn draw_clearing(wires: [Wire]) -> Html {
  path = wires.map(wire => path_of(wire.points)).join("")
  "<path d='{path}' fill='none' stroke='#ffffff' stroke-width='8'/>"
}

pub fn draw(layout: Layout) -> List<Html> {
  claim never panics except [amount.too_large]

  colors = line_colors(layout)
  var parts = List<Html>()
  for box, wires in layout.wires.group_by(wire => wire.to) {
    parts.push(draw_clearing(wires))
    parts.push(draw_wires(wires, colors[box], pen.line_thickness))
  }

  for wire in layout.wires {
    if wire.is_busiest {
      parts.push(draw_wires([wire], busiest_color, pen.heavy_line_thickness))
    }
  }

  for placed in reverse layout.boxes { parts.push(draw_box(placed)) }
  parts
}
