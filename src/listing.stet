// Sets out a question as a list down the page, with an entry for each answer. Beside the answer is
// its ending, or a reference to its next question.
import ./amount { Amount }
import ./cards { Kind, font_size, line_height, padding, small_font_size, small_line_height }
import ./diagram { Id }
import ./lettering { safe_width, wrap_strictly }
import ./original { Answer, Item, Original }

// The entries are this far in, so that the heavy line can run down their left.
pub const indent = 2 * cards.grid

// Above and below an entry's words.
pub const entry_padding = 5

// For the line that says that more follows.
pub const footer_height = 28

const note_gap = 24
const min_answer_width = 6 * cards.grid

pub data Entry {
  answer: Answer,
  answer_lines: List<Text>,
  kind: Kind,         // of what's beside the answer
  lines: List<Text>,  // of its ending, and empty for a reference
  note: Text?,        // at the right of the last line
  is_busiest: Bool,
}

pub fn Entry.height(self) -> Amount {
  amount.of(2 * entry_padding + max(@answer_lines.size, max(@lines.size, 1)) * line_height)
}

// All of a list, or the part of it that's on one page.
pub data Listing {
  question: Id,
  heading: List<Text>,
  entries: List<Entry>,
  answer_width: Amount,
  width: Amount,
  is_continued: Bool = false,
  has_more: Bool = false,
  share: F64,                        // of all calls, which come to this part
  is_busiest_further: Bool = false,  // the busiest route has an entry in a later part
}

fn note_width(note: Text?) -> Int {
  if note is some(text) { note_gap + safe_width(text, small_font_size) } else { 0 }
}

// A note that doesn't fit beside the last line gets a line of its own.
fn wrap_ending(text: Str, note: Text?, room: Amount) -> List<Text> {
  var lines = wrap_strictly(text, font_size, room)
  if lines.last() is some(last) and safe_width(last, font_size) + note_width(note) > room {
    lines.push("")
  }

  lines
}

// The width that's needed beside an answer, if nothing there is wrapped.
fn width_beside(whole: Original, answer: Answer) -> Amount {
  if whole.is_question(answer.to) { return cards.usual_width }
  note = whole.graph.cards[answer.to].note
  amount.of(safe_width(whole.items[answer.to].text, font_size) + note_width(note) + 2 * padding)
}

pub fn Listing.new(whole: Original, question: Id, room: Amount) -> Listing {
  Item { text, answers, .. } = whole.items[question]
  heading = wrap_strictly(text, font_size, room - 2 * padding)

  // If the columns can't both have what they need, the answers get up to two fifths.
  shared = room - indent
  beside = answers.map(answer => width_beside(whole, answer)).max() else 0
  widest = answers.map(answer => safe_width(answer.text, small_font_size)).max() else 0
  answer_width =
    min(max(widest + 2 * padding, min_answer_width), max(shared - beside, shared * 2 / 5))
  heading_width = (heading.map(line => safe_width(line, font_size)).max() else 0) + 2 * padding
  width = min(max(indent + answer_width + beside, heading_width), room)

  route = whole.graph.busiest
  busiest_next = route.find(question).map(at => at + 1)
  entries = answers.map(answer => {
    card = whole.graph.cards[answer.to]
    is_ending = not whole.is_question(answer.to)
    ending_room = width - indent - answer_width - 2 * padding
    Entry {
      answer,
      answer_lines: wrap_strictly(answer.text, small_font_size, answer_width - 2 * padding),
      kind: if is_ending { card.kind } else { :reference },
      lines: if is_ending {
        wrap_ending(whole.items[answer.to].text, card.note, ending_room)
      } else {
        []
      },
      note: card.note,
      is_busiest: busiest_next is some(at) and route.get(at) == answer.to,
    }
  })

  Listing { question, heading, entries, answer_width, width, share: whole.graph.shares[question] }
}

// A part that's continued says so under the question.
pub fn Listing.heading_height(self) -> Amount {
  note_height = if @is_continued { small_line_height + 2 } else { 0 }
  amount.of(2 * padding + @heading.size * line_height + note_height)
}

pub fn Listing.height(self) -> Amount {
  entries_height = amount.sum(@entries.map(entry => Int(entry.height())))
  amount.of(@heading_height() + entries_height + if @has_more { footer_height } else { 0 })
}

// Whether the busiest route comes to this part.
pub fn Listing.is_busiest(self) -> Bool {
  @is_busiest_further or @entries.any(entry => entry.is_busiest)
}

// As many of the entries from `start` on as fit, or none if not even one does.
pub fn Listing.part(self, start: Size, room: Amount) -> Listing? {
  var part = Listing {
    question: @question,
    heading: @heading,
    entries: [],
    answer_width: @answer_width,
    width: @width,
    is_continued: start > 0,
    share: @entries[start..].sum(entry => entry.answer.share),
  }

  // Only the last part needs no footer.
  rest = @entries[start..]
  var left = room - part.heading_height()
  part.has_more = amount.sum(rest.map(entry => Int(entry.height()))) > left
  if part.has_more { left -= footer_height }
  for entry in rest {
    if entry.height() > left { break }
    left -= entry.height()
    part.entries.push(entry)
  }

  if part.entries.is_empty() { return none }
  part.is_busiest_further = @entries[start + part.entries.size..].any(entry => entry.is_busiest)
  part
}

// The questions that its entries say to go to.
pub fn Listing.references(self) -> List<Id> {
  @entries.filter(entry => entry.kind is :reference).map(entry => entry.answer.to)
}
