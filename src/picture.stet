// Draws the whole chart as one SVG picture, under its title and caption.
import markup
import ./amount { Amount }
import ./cards
import ./layout { Layout }
import ./layout_picture
import ./lettering
import ./pen { bold, ink, quiet_ink, regular, small_text, text_block }
import ./usage { Usage }

const margin = 28
const title_size = 24
const title_line_height = 30
const min_width = 440

pub fn caption(use: Usage) -> Text {
  if use.busiest.boxes.size == 1 {
    return "There's nothing to ask, since every call ends the same way."
  }

  """
    Start at the top left, and follow the line from the caller's answer.
    The heavy line is the busiest route, with {cards.share_of_calls(use.busiest.share)}. The average call is asked {use.questions_per_call.to_fixed(1)} questions.
    """
}

pub fn draw(layout: Layout, use: Usage, title: Str) -> Text {
  claim never panics except [amount.too_large]
  claim terminates

  room: Amount = max(layout.width, min_width)
  title_lines = lettering.wrap(title, title_size, room)
  caption_lines = lettering.wrap(caption(use), cards.small_font_size, room)
  caption_top = margin + title_lines.size * title_line_height + 4
  chart_top = caption_top + caption_lines.size * cards.small_line_height + 20
  width = max(room, lettering.widest(title_lines, title_size)) + 2 * margin
  height = chart_top + layout.height + margin

  picture: Html = """
    <svg xmlns='http://www.w3.org/2000/svg' width='{width}' height='{height}' viewBox='0 0 {width} {height}' font-family='{pen.font_family}'>
    <title>{title}</title>
    <rect width='{width}' height='{height}' fill='#ffffff'/>
    {text_block(title_lines, margin, margin, title_size, title_line_height, ink, bold)}
    {small_text(caption_lines, margin, caption_top, quiet_ink, regular)}
    <g transform='translate({margin} {chart_top})'>
    {layout_picture.draw(layout)}</g>
    </svg>

    """
  picture.xml()
}
