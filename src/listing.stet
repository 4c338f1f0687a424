// Sets out a question as a list down the page, with an entry for each answer. Beside the answer is
// its ending, or a reference to its next question.
import ./amount { Amount }
import ./cards { Card, Kind, font_size, line_height, padding, small_font_size, small_line_height }
import ./diagram { Id }
import ./excerpt { is_next_question }
import ./lettering
import ./original { Answer, Item, Original }

// The entries are this far in, so that the heavy line can run down their left.
pub const indent = 2 * cards.grid

// Above and below an entry's words.
pub const entry_padding = 5

// For the line that says that more follows.
pub const footer_height = 28

const note_gap = 24
const min_answer_width = 6 * cards.grid

pub data Entry {
  answer: Answer,
  answer_lines: List<Text>,
  kind: Kind,         // of what's beside the answer
  lines: List<Text>,  // of its ending, and empty for a reference
  note: Text?,        // at the right of the last line
  is_busiest: Bool,
}

pub fn Entry.height(self) -> Amount {
  amount.of(2 * entry_padding + max(@answer_lines.size, max(@lines.size, 1)) * line_height)
}

// All of a list, or the part of it that's on one page.
pub data Listing {
  question: Id,
  heading: List<Text>,
  entries: List<Entry>,
  answer_width: Amount,
  width: Amount,
  is_continued: Bool = false,
  has_more: Bool = false,
  share: F64,                        // of all calls, which come to this part
  is_busiest_further: Bool = false,  // the busiest route has an entry in a later part
}

// Each reference is to a question that this one leads to.
pub spec fn Listing.is_of(self, whole: Original) -> Bool {
  @question < whole.items.size and every entry in @entries {
    entry.answer.to < whole.items.size
      and (entry.kind is not :reference
        or is_next_question(whole.graph, @question, entry.answer.to))
  }
}

fn note_width(note: Text?) -> Int {
  if note is some(text) { note_gap + lettering.width(text, small_font_size, :strict) } else { 0 }
}

// A note that doesn't fit beside the last line gets a line of its own.
fn wrap_ending(text: Str, note: Text?, room: Amount) -> List<Text> {
  var lines = lettering.wrap(text, font_size, room, :strict)
  if lines.last() is some(last)
      and lettering.width(last, font_size, :strict) + note_width(note) > room {
    lines.push("")
  }

  lines
}

// The width that's needed beside an answer, if nothing there is wrapped.
fn width_beside(whole: Original, answer: Answer) -> Amount {
  if whole.is_question(answer.to) { return cards.usual_width }
  note = whole.graph.cards[answer.to].note
  amount.of(
    lettering.width(whole.items[answer.to].text, font_size, :strict)
      + note_width(note)
      + 2 * padding
  )
}

// Each room is the width that's left for a column's words.
fn Entry.new(
  whole: Original,
  answer: Answer,
  is_busiest: Bool,
  answer_room: Amount,
  ending_room: Amount,
) -> Entry {
  proved require whole.is_sound() and answer.to < whole.items.size
  claim never panics except [amount.too_large]
  claim terminates
  claim result.answer.to == answer.to
    and (result.kind is :reference) == whole.is_question(answer.to)

  answer_lines = lettering.wrap(answer.text, small_font_size, answer_room, :strict)
  if whole.is_question(answer.to) {
    return Entry { answer, answer_lines, kind: :reference, lines: [], note: none, is_busiest }
  }

  Card { kind, note, .. } = whole.graph.cards[answer.to]
  lines = wrap_ending(whole.items[answer.to].text, note, ending_room)
  Entry { answer, answer_lines, kind, lines, note, is_busiest }
}

// The width of the answers' column, and of the whole list. If the columns can't both have what they
// need, the answers get up to two fifths.
fn widths(whole: Original, answers: [Answer], heading: [Text], room: Amount) -> (Amount, Amount) {
  proved require whole.is_sound() and every answer in answers { answer.to < whole.items.size }
  claim never panics except [amount.too_large]
  claim terminates

  shared = room - indent
  beside = answers.map(answer => width_beside(whole, answer)).max() else 0
  widest =
    answers.map(answer => lettering.width(answer.text, small_font_size, :strict)).max() else 0
  answer_width = amount.of(
    min(max(widest + 2 * padding, min_answer_width), max(shared - beside, shared * 2 / 5))
  )
  heading_width = lettering.widest(heading, font_size, :strict) + 2 * padding
  (answer_width, amount.of(min(max(indent + answer_width + beside, heading_width), room)))
}

pub fn Listing.new(whole: Original, question: Id, room: Amount) -> Listing {
  proved require whole.is_sound() and question < whole.items.size
  claim never panics except [amount.too_large]
  claim terminates
  claim result.is_of(whole) and result.question == question

  // Each answer has its own entry, in order, which leads where that answer does.
  claim result.entries.size == whole.items[question].answers.size
  claim every at, entry in result.entries {
    entry.answer.to == whole.items[question].answers[at].to
  }

  Item { text, answers, .. } = whole.items[question]
  heading = lettering.wrap(text, font_size, amount.of(room - 2 * padding), :strict)
  (answer_width, width) = widths(whole, answers, heading, room)
  answer_room = amount.of(answer_width - 2 * padding)
  ending_room = amount.of(width - indent - answer_width - 2 * padding)
  route = whole.graph.busiest
  busiest_next = if route.find(question) is some(at) { route.get(at + 1) } else { none }
  entries = answers.map(
    answer => Entry.new(whole, answer, busiest_next == answer.to, answer_room, ending_room)
  )
  Listing { question, heading, entries, answer_width, width, share: whole.graph.shares[question] }
}

// A part that's continued says so under the question.
pub fn Listing.heading_height(self) -> Amount {
  note_height = if @is_continued { small_line_height + 2 } else { 0 }
  amount.of(2 * padding + @heading.size * line_height + note_height)
}

pub fn Listing.height(self) -> Amount {
  entries_height = amount.sum(@entries.map(entry => Int(entry.height())))
  amount.of(@heading_height() + entries_height + if @has_more { footer_height } else { 0 })
}

// Whether the busiest route comes to this part.
pub fn Listing.is_busiest(self) -> Bool {
  @is_busiest_further or @entries.any(entry => entry.is_busiest)
}

fn count_fitting(entries: [Entry], room: Amount) -> Size {
  claim never panics
  claim result <= entries.size

  var left = room
  for at, entry in entries {
    if entry.height() > left { return at }
    left -= entry.height()
  }

  entries.size
}

// As many of the entries from `start` on as fit, or none if not even one does.
pub fn Listing.part(self, start: Size, room: Amount) -> Listing? {
  proved require start <= @entries.size
  claim never panics except [amount.too_large]
  claim terminates
  claim if result is some(found) {
    found.question == @question
      and found.is_continued == (start > 0)
      and 0 < found.entries.size <= @entries.size - start
      and found.has_more == (start + found.entries.size < @entries.size)
      and every at, entry in found.entries { identical(entry, @entries[start + at]) }
  }

  rest = @entries[start..]
  var part = Listing {
    question: @question,
    heading: @heading,
    entries: [],
    answer_width: @answer_width,
    width: @width,
    is_continued: start > 0,
    share: rest.sum(entry => entry.answer.share),
  }

  // Only the last part needs no footer.
  left = amount.of(room - part.heading_height())
  var count = count_fitting(rest, left)
  if count < rest.size { count = count_fitting(rest, amount.of(left - footer_height)) }
  if count == 0 { return none }

  part.entries = rest[..count]
  part.has_more = count < rest.size
  part.is_busiest_further = rest[count..].any(entry => entry.is_busiest)
  part
}

// The questions that its entries say to go to.
pub fn Listing.references(self) -> List<Id> {
  @entries.filter(entry => entry.kind is :reference).map(entry => entry.answer.to)
}
