// Draws the part of a list that's on one page.
import markup
import ./amount { Amount }
import ./cards { font_size, line_height, padding, small_font_size }
import ./lettering
import ./listing { Entry, Listing, entry_padding, footer_height, indent }
import ./picture { busiest_color, ink, quiet_ink, small_text, tab_color, text_block }

// Where the heavy line runs, to the left of the entries.
const line_x = 12

fn draw_heading(list: Listing, number: Size) -> Html {
  height = list.heading_height()
  var words: List<Html> = [
    text_block(list.heading, padding, padding, font_size, line_height, ink, 700),
  ]
  if list.is_continued {
    top = height - padding - cards.small_line_height
    words.push(small_text(["Continued from page {number}"], padding, top, ink, 400))
  }

  (edge, thickness) = if list.is_busiest() { (busiest_color, 3.0) } else { (quiet_ink, 1.5) }
  """
    <g class='heading'><rect x='0' y='0' width='{list.width}' height='{height}' fill='#ffffff' stroke='{edge}' stroke-width='{thickness}'/>{words}</g>

    """
}

fn draw_answer(list: Listing, entry: Entry, y: Amount) -> Html {
  (fill, color) = if entry.is_busiest { (busiest_color, "#ffffff") } else { (tab_color, ink) }
  top = y + entry_padding + 1
  words =
    text_block(entry.answer_lines, indent + padding, top, small_font_size, line_height, color, 700)
  """
    <g class='answer'><rect x='{indent}' y='{y}' width='{list.answer_width}' height='{entry.height()}' fill='{fill}' stroke='{quiet_ink}'/>{words}</g>
    """
}

// The ending or the reference that's beside an answer.
fn draw_outcome(list: Listing, entry: Entry, y: Amount) -> Html {
  (x, top) = (indent + list.answer_width, y + entry_padding)
  weight = if entry.kind is :action { 400 } else { 700 }
  var words: List<Html> = [
    text_block(entry.lines, x + padding, top, font_size, line_height, ink, weight),
  ]
  if entry.note is some(note) {
    left = list.width - padding - lettering.width(note, small_font_size)
    last_line = amount.of((entry.lines.size - 1) * line_height)
    words.push(small_text([note], left, top + last_line + 1, quiet_ink, 400))
  }

  """
    <g class='{entry.kind.name}'><rect x='{x}' y='{y}' width='{list.width - x}' height='{entry.height()}' fill='{picture.look(entry.kind).fill}' stroke='{quiet_ink}'/>{words}</g>
    """
}

// It runs down from the question, and points at each of `stops`.
fn draw_heavy_line(top: Amount, stops: [Amount], bottom: Amount) -> Html {
  tails = stops.map(y => "M{line_x - 2} {y}H{indent - 10}").join("")
  heads: List<Html> = stops.map(y => {
    head: Html = "<polygon points='{indent},{y} {indent - 11},{y - 8} {indent - 11},{y + 8}' fill='{busiest_color}'/>"
    head
  })

  "<path d='M{line_x} {top}V{bottom}{tails}' fill='none' stroke='{busiest_color}' stroke-width='5'/>{heads}"
}

// `number` is its page's, counted from 0. Each entry's `lines` has its reference by now.
pub fn draw(list: Listing, number: Size) -> Html {
  claim never panics except [amount.too_large]

  var parts = List<Html>(), stops = List<Amount>(), y = list.heading_height()
  for entry in list.entries {
    parts.push("<g class='entry'>{draw_answer(list, entry, y)}{draw_outcome(list, entry, y)}</g>\n")
    if entry.is_busiest { stops.push(amount.of(y + entry.height() / 2)) }
    y = amount.of(y + entry.height())
  }

  if list.has_more {
    parts.push(small_text(["More answers follow on page {number + 2}"], indent, y + 8, ink, 700))
  }

  end: Amount? = if list.is_busiest_further {
    amount.of(y + footer_height - 4)
  } else {
    stops.last()
  }

  if end is some(bottom) {
    parts.push(draw_heavy_line(list.heading_height(), stops, bottom))
  }

  "<g class='list'>{parts}{draw_heading(list, number)}</g>"
}
