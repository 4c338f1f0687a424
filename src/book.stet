// The pages, as far as they've been filled. They're counted from 0.
import ./amount { Amount }
import ./diagram { Id }
import ./excerpt { Excerpt }
import ./listing { Listing }
import ./original { Answer, Original }

// Something that takes the whole width of a page.
pub type Part = drawn(Excerpt) | listed(Listing)

// From top to bottom.
pub type Page = List<Part>

// What's left above a page's first part, and above each other. Both have room for a label.
const top_gap = 24
const part_gap = 40

pub fn Part.height(self) -> Amount {
  match self {
    :drawn(drawing) => drawing.layout.height
    :listed(list) => list.height()
  }
}

// The questions that begin here, in the order that they're read.
pub fn Part.openings(self) -> List<Id> {
  match self {
    :drawn(drawing) => drawing.reading_order()
    :listed(list) => if list.is_continued { [] } else { [list.question] }
  }
}

// The questions that it says to go to.
pub fn Part.references(self) -> List<Id> {
  match self {
    :drawn(drawing) => drawing.references()
    :listed(list) => list.references()
  }
}

// How far below the page's header the next part starts.
pub fn next_top(page: [Part]) -> Amount {
  amount.of(top_gap + amount.sum(page.map(part => part.height() + part_gap)))
}

// The first and the last page that a question is on.
pub data Span { first: Size, last: Size }

pub type Book { pub readonly pages: List<Page> = [], pub readonly spans: Map<Id, Span> = Map() }

pub fn Book.new() -> Book { Book {} }

pub fn Book.has(self, question: Id) -> Bool { @spans.has(question) }

// The first page that these questions could go on together, so that no reference leads back. It's
// none until everything else that leads to them has its page.
pub fn Book.earliest(self, whole: Original, group: [Id]) -> Size? {
  var page: Size = 0
  for question in group {
    if @has(question) { return none }
    for parent in whole.items[question].parents {
      if not group.has(parent) { page = max(page, (try @spans.get(parent)).last) }
    }
  }

  page
}

// What's on a page so far. The one after the last is empty.
pub fn Book.page(self, number: Size) -> Page {
  if number == @pages.size { [] } else { @pages[number] }
}

// Replaces or adds a page, which now has the questions in `group` too.
pub fn Book.put(edit self, number: Size, take page: Page, group: [Id]) {
  if number == @pages.size { @pages.push(page) } else { @pages[number] = page }
  for question in group { @spans[question] = Span { first: number, last: number } }
}

// Adds a list to the foot of a page, with each further part on a new one.
pub fn Book.put_list(edit self, number: Size, question: Id, parts: [Listing]) {
  for at, part in parts {
    if number + at == @pages.size { @pages.push([]) }
    @pages[number + at].push(:listed(part))
  }

  @spans[question] = Span { first: number, last: number + parts.size - 1 }
}

// The share of all calls that give one of these answers, and leave this page for the next question.
fn Book.share_leaving(self, number: Size, answers: [Answer]) -> F64 {
  answers
    .filter(answer => @spans.get(answer.to) is some(next) and next.first != number)
    .sum(answer => answer.share)
}

// A call never goes back, so each time that it turns to another page, that's one more.
pub fn Book.pages_per_call(self, whole: Original) -> F64 {
  var total = 1.0
  for number, page in @pages {
    for part in page {
      total += match part {
        :drawn(drawing) =>
          drawing.members.sum(member => @share_leaving(number, whole.items[member].answers))
        :listed(list) => {
          turning_here = if list.is_continued { list.share } else { 0.0 }
          turning_here + @share_leaving(number, list.entries.map(entry => entry.answer))
        }
      }
    }
  }

  total
}
