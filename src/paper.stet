// The sizes of paper, and the room that a page leaves for the chart. Sheets are landscape, and
// distances are in the picture's pixels.
import ./amount { Amount }
import ./cards { small_font_size, small_line_height }
import ./lettering

// The sides are in tenths of a millimeter.
pub table Paper | label: Str | long_side: u16 | short_side: u16 {
  a4            | "A4"       | 2970           | 2100
  a3            | "A3"       | 4200           | 2970
  letter        | "Letter"   | 2794           | 2159
}

pub Paper is Shown {
  fn text(self) -> Text { @label }
}

pub Paper is FromText {
  misfit = "must be A4, A3 or Letter"
  fn read(text: Str) -> Paper? { Paper.from_name(text.lower_ascii()) }
}

// A pixel is printed 0.2444 mm wide, which makes the smallest text just over 9 points.
const pixel = 2444

pub fn Paper.width(self) -> u16 { u16(Int(@long_side) * 1000 / pixel) }
pub fn Paper.height(self) -> u16 { u16(Int(@short_side) * 1000 / pixel) }

// It's 10 mm, and the half of a heavy outline that lies outside its box.
pub const margin = 43

// In hundredths of a point, 9 points is 900, and there are 7200 to 25.4 mm.
claim small_font_size * pixel * 7200 >= 900 * 254_000
claim (2 * margin - 3) * pixel >= 2 * 100_000

pub const title_size = 18
pub const title_line_height = 24
const page_number_width = 150

// A page's number as it's printed, which is one more than its position among the pages.
pub type PageNumber = Int where 1 <= it <= amount.limit

// What every page has above the chart. Only the first has the caption.
pub data Frame { paper: Paper, title: List<Text>, caption: List<Text> }

pub fn Frame.new(paper: Paper, title: Str, caption: Str) -> Frame {
  width = paper.width() - 2 * margin
  Frame {
    paper,
    title: lettering.wrap(
      title.words().list().join(" "),
      title_size,
      width - page_number_width,
      :strict,
    ),
    caption: lettering.wrap(caption, small_font_size, width, :strict),
  }
}

pub fn Frame.width(self) -> Amount { Int(@paper.width()) - 2 * margin }

// The page's number needs a line even if there's no title.
pub fn Frame.title_height(self) -> Amount { amount.of(max(@title.size, 1) * title_line_height) }

// How far below the margin the chart may start. Pages are counted from 0.
pub fn Frame.top(self, page: Int) -> Amount {
  amount.of(@title_height() + if page == 0 { 4 + @caption.size * small_line_height } else { 0 })
}

// The height that's left for the chart. A very long title leaves less than none.
pub fn Frame.height(self, page: Int) -> Amount {
  amount.of(Int(@paper.height()) - 2 * margin - @top(page))
}

expect Paper.all.map(paper => (paper.width(), paper.height()))
  == [(1215, 859), (1718, 1215), (1143, 883)]
