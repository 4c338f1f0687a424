// Draws the part of a list that's on one page.
import markup
import ./amount { Amount }
import ./cards { font_size, line_height, padding, small_font_size }
import ./lettering
import ./listing { Entry, Listing, entry_padding, footer_height, indent }
import ./paper { PageNumber }
import ./pen { bold, busiest_color, ink, quiet_ink, regular, small_text, text_block }

// Where the heavy line runs, to the left of the entries.
const line_x = 12

fn draw_heading(list: Listing, page_number: PageNumber) -> Html {
  height = list.heading_height()
  look = pen.look(:question)
  var words: List<Html> = [
    text_block(list.heading, padding, padding, font_size, line_height, ink, look.weight),
  ]
  if list.is_continued {
    top = height - padding - cards.small_line_height
    words.push(small_text(["Continued from page {page_number - 1}"], padding, top, ink, regular))
  }

  outline = look.outline(list.is_busiest())
  """
    <g class='heading'><rect x='0' y='0' width='{list.width}' height='{height}' fill='{look.fill}' stroke='{outline.color}' stroke-width='{outline.thickness}'/>{words}</g>

    """
}

fn draw_answer(list: Listing, entry: Entry, y: Amount) -> Html {
  look = pen.answer_look(entry.is_busiest)
  (left, top) = (indent + padding, y + entry_padding + 1)
  words = text_block(entry.answer_lines, left, top, small_font_size, line_height, look.ink, bold)
  """
    <g class='answer'><rect x='{indent}' y='{y}' width='{list.answer_width}' height='{entry.height()}' fill='{look.fill}' stroke='{quiet_ink}'/>{words}</g>
    """
}

// The ending or the reference that's beside an answer.
fn draw_outcome(list: Listing, entry: Entry, y: Amount) -> Html {
  (x, top) = (indent + list.answer_width, y + entry_padding)
  look = pen.look(entry.kind)
  var words: List<Html> = [
    text_block(entry.lines, x + padding, top, font_size, line_height, ink, look.weight),
  ]
  if entry.note is some(note) {
    left = list.width - padding - lettering.width(note, small_font_size)
    last_line = amount.of((entry.lines.size - 1) * line_height)
    words.push(small_text([note], left, top + last_line + 1, quiet_ink, regular))
  }

  """
    <g class='{entry.kind.name}'><rect x='{x}' y='{y}' width='{list.width - x}' height='{entry.height()}' fill='{look.fill}' stroke='{quiet_ink}'/>{words}</g>
    """
}

// It runs down from the question, and points at each of `stops`.
fn draw_heavy_line(top: Amount, stops: [Amount], bottom: Amount) -> Html {
  thickness = pen.heavy_line_thickness
  (half, base) = (pen.arrowhead_half_width(thickness), indent - pen.arrowhead_length)
  tails = stops.map(y => "M{line_x - thickness / 2} {y}H{indent - pen.line_end_to_tip}").join("")
  heads: List<Html> = stops.map(y => {
    head: Html =
      "<polygon points='{indent},{y} {base},{y - half} {base},{y + half}' fill='{busiest_color}'/>"
    head
  })

  "<path d='M{line_x} {top}V{bottom}{tails}' fill='none' stroke='{busiest_color}' stroke-width='{thickness}'/>{heads}"
}

// Each entry's `lines` has its reference by now.
pub fn draw(list: Listing, page_number: PageNumber) -> Html {
  claim never panics except [amount.too_large]

  var parts = List<Html>(), stops = List<Amount>(), y = list.heading_height()
  for entry in list.entries {
    parts.push("<g class='entry'>{draw_answer(list, entry, y)}{draw_outcome(list, entry, y)}</g>\n")
    if entry.is_busiest { stops.push(amount.of(y + entry.height() / 2)) }
    y = amount.of(y + entry.height())
  }

  if list.has_more {
    parts.push(
      small_text(["More answers follow on page {page_number + 1}"], indent, y + 8, ink, bold)
    )
  }

  end: Amount? = if list.is_busiest_further {
    amount.of(y + footer_height - 4)
  } else {
    stops.last()
  }

  if end is some(bottom) {
    parts.push(draw_heavy_line(list.heading_height(), stops, bottom))
  }

  "<g class='list'>{parts}{draw_heading(list, page_number)}</g>"
}
