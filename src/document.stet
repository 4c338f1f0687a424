// Draws the pages as one HTML document, with an SVG picture for each sheet.
import markup
import ./amount
import ./cards { small_font_size }
import ./layout { Layout }
import ./lettering
import ./paper { Frame, Paper, margin }
import ./picture { ink, quiet_ink, small_text }

// The pictures have their own margins. With none on the sheet, a browser adds no date or address.
fn sheet_style(size: Paper) -> Html {
  match size {
    :a4 => "<style>@page \{ size: A4 landscape; margin: 0 }</style>"
    :a3 => "<style>@page \{ size: A3 landscape; margin: 0 }</style>"
    :letter => "<style>@page \{ size: letter landscape; margin: 0 }</style>"
  }
}

const page_style: Html = """
  <style>
  body \{ margin: 0 }
  svg \{ display: block }
  svg + svg \{ break-before: page }
  @media screen \{ body \{ background: #d5d9de } svg \{ margin: 16px auto } }
  </style>
  """

fn millimeters(tenths: u16) -> Text { "{tenths / 10}.{tenths % 10}mm" }

fn draw_header(frame: Frame, page: Size, page_count: Size) -> List<Html> {
  number = "Page {page + 1} of {page_count}"
  number_left = frame.width() - lettering.width(number, small_font_size)
  var parts: List<Html> = [
    picture.text_block(frame.title, 0, 0, paper.title_size, paper.title_line_height, ink, 700),
    small_text([number], number_left, paper.title_size - small_font_size, ink, 700),
  ]
  if page == 0 {
    parts.push(small_text(frame.caption, 0, frame.title_height() + 4, quiet_ink, 400))
  }

  parts
}

fn draw_page(frame: Frame, page: Size, page_count: Size, content: [Html]) -> Html {
  size = frame.paper
  """
    <svg xmlns='http://www.w3.org/2000/svg' width='{millimeters(size.long_side)}' height='{millimeters(size.short_side)}' viewBox='0 0 {size.width()} {size.height()}' font-family='Arial, Helvetica, Liberation Sans, sans-serif'>
    <rect width='{size.width()}' height='{size.height()}' fill='#ffffff'/>
    <g transform='translate({margin} {margin})'>
    {draw_header(frame, page, page_count)}
    {content}</g>
    </svg>

    """
}

pub fn draw(chart: Layout, frame: Frame, title: Str) -> Text {
  claim never panics except [amount.too_large]
  claim terminates

  content: Html = "<g transform='translate(0 {frame.top(0) + 24})'>{picture.draw_chart(chart)}</g>"
  document: Html = """
    <!DOCTYPE html>
    <html lang='en'>
    <head>
    <meta charset='utf-8'/>
    <title>{title}</title>
    {sheet_style(frame.paper)}
    {page_style}
    </head>
    <body>
    {draw_page(frame, 0, 1, [content])}</body>
    </html>

    """
  document.xml()
}
