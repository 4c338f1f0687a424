// Draws the pages as one HTML document, with an SVG picture for each sheet.
import markup
import ./amount { Amount }
import ./book { Book, Part, lead_forward, refers_to }
import ./cards { font_size, line_inset, small_font_size }
import ./diagram { Id }
import ./excerpt { Excerpt }
import ./labels { Label }
import ./layout_picture
import ./lettering
import ./list_picture
import ./listing { Listing }
import ./paper { Frame, PageNumber, Paper, margin }
import ./pen { bold, ink, quiet_ink, regular, small_text, text_block }

// The pictures have their own margins. With none on the sheet, a browser adds no date or address.
fn sheet_style(size: Paper) -> Html {
  match size {
    :a4 => "<style>@page \{ size: A4 landscape; margin: 0 }</style>"
    :a3 => "<style>@page \{ size: A3 landscape; margin: 0 }</style>"
    :letter => "<style>@page \{ size: letter landscape; margin: 0 }</style>"
  }
}

const page_style: Html = """
  <style>
  body \{ margin: 0 }
  svg \{ display: block }
  svg + svg \{ break-before: page }
  @media screen \{ body \{ background: #d5d9de } svg \{ margin: 16px auto } }
  </style>
  """

fn millimeters(tenths: u16) -> Text { "{tenths / 10}.{tenths % 10}mm" }

fn draw_header(frame: Frame, page_number: PageNumber, page_count: Size) -> List<Html> {
  numbering = "Page {page_number} of {page_count}"
  numbering_left = frame.width() - lettering.width(numbering, small_font_size)
  var parts: List<Html> = [
    text_block(frame.title, 0, 0, paper.title_size, paper.title_line_height, ink, bold),
    small_text([numbering], numbering_left, paper.title_size - small_font_size, ink, bold),
  ]
  if page_number == 1 {
    parts.push(small_text(frame.caption, 0, frame.title_height() + 4, quiet_ink, regular))
  }

  parts
}

const label_height = 20

// It stands on the top edge of a question's box, to the right of any line that enters there.
fn draw_label(label: Label, box_left: Amount, box_top: Amount) -> Html {
  (x, y) = (box_left + line_inset + cards.grid, box_top - label_height)
  text = label.text()
  words = text_block([text], x + 8, y + 1, font_size, cards.line_height, "#ffffff", bold)
  """
    <g class='label'><rect x='{x}' y='{y}' width='{lettering.width(text, font_size) + 16}' height='{label_height}' fill='{ink}'/>{words}</g>

    """
}

// The labels aren't known until every page is filled, so this is where references get their words.
fn fill_in_references(edit part: Part, all_labels: Map<Id, Label>) {
  proved require every question: Id {
    if part.refers_to(question) { all_labels.has(question) }
  }

  claim never panics
  claim terminates

  words = Map.of(part.references(), question => {
    lines: List<Text> = [cards.reference_text(all_labels[question].text())]
    (question, lines)
  })

  match edit part {
    :drawn(drawing) => for at in 0..drawing.sources.size {
      if words.get(drawing.sources[at]) is some(lines) {
        drawing.layout.boxes[at].card.lines = lines
      }
    }
    :listed(list) => for edit entry in list.entries {
      if words.get(entry.answer.to) is some(lines) { entry.lines = lines }
    }
  }
}

fn draw_excerpt(drawing: Excerpt, all_labels: Map<Id, Label>) -> List<Html> {
  claim never panics except [amount.too_large]
  claim terminates

  var drawn = layout_picture.draw(drawing.layout)
  for at, source in drawing.sources {
    if not drawing.references.has(source) and all_labels.get(source) is some(label) {
      corner = drawing.layout.boxes[at].corner
      drawn.push(draw_label(label, corner.x, corner.y))
    }
  }

  drawn
}

fn draw_list(list: Listing, page_number: PageNumber, all_labels: Map<Id, Label>) -> List<Html> {
  claim never panics except [amount.too_large]
  claim terminates

  var drawn: List<Html> = [list_picture.draw(list, page_number)]
  if not list.is_continued and all_labels.get(list.question) is some(label) {
    drawn.push(draw_label(label, 0, 0))
  }

  drawn
}

fn draw_parts(
  page: [Part],
  page_number: PageNumber,
  top: Amount,
  all_labels: Map<Id, Label>,
) -> List<Html> {
  proved require every question: Id {
    if refers_to(page, question) { all_labels.has(question) }
  }

  claim never panics except [amount.too_large]
  claim terminates

  var drawn = List<Html>()
  for at, part in page {
    var filled_in = copy part
    fill_in_references(edit filled_in, all_labels)
    content = match filled_in {
      :drawn(drawing) => draw_excerpt(drawing, all_labels)
      :listed(list) => draw_list(list, page_number, all_labels)
    }

    y = top + book.next_top(page[..at])
    drawn.push("<g transform='translate(0 {y})'>\n{content}</g>\n")
  }

  drawn
}

// Unless it's asked for precision, a browser may round each letter's width up, and overrun a
// margin.
fn draw_page(frame: Frame, page_number: PageNumber, page_count: Size, content: [Html]) -> Html {
  size = frame.paper
  """
    <svg xmlns='http://www.w3.org/2000/svg' width='{millimeters(size.long_side)}' height='{millimeters(size.short_side)}' viewBox='0 0 {size.width()} {size.height()}' font-family='{pen.font_family}' text-rendering='geometricPrecision'>
    <rect width='{size.width()}' height='{size.height()}' fill='#ffffff'/>
    <g transform='translate({margin} {margin})'>
    {draw_header(frame, page_number, page_count)}
    {content}</g>
    </svg>

    """
}

pub fn draw(bound: Book, frame: Frame, title: Str) -> Text {
  proved require lead_forward(bound.pages)
  claim never panics except [amount.too_large]
  claim terminates

  pages = bound.pages
  all_labels = labels.assign(pages)
  sheets: List<Html> = List.filled_by(pages.size, at => {
    page_number = at + 1
    content = draw_parts(pages[at], page_number, frame.top(at), all_labels)
    draw_page(frame, page_number, pages.size, content)
  })

  document: Html = """
    <!DOCTYPE html>
    <html lang='en'>
    <head>
    <meta charset='utf-8'/>
    <title>{title}</title>
    {sheet_style(frame.paper)}
    {page_style}
    </head>
    <body>
    {sheets}</body>
    </html>

    """
  document.xml()
}
