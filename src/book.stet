// The pages, as far as they've been filled. They're counted from 0.
import ./amount { Amount }
import ./diagram { Id }
import ./excerpt { Excerpt }
import ./original { Original }

// Something that takes the whole width of a page.
pub type Part = drawn(Excerpt)

// From top to bottom.
pub type Page = List<Part>

// This is left above each part, and has room for the labels on its top row.
pub const gap = 24

pub fn Part.height(self) -> Amount {
  match self {
    :drawn(drawing) => drawing.layout.height
  }
}

// The questions that begin here, in the order that they're read.
pub fn Part.openings(self) -> List<Id> {
  match self {
    :drawn(drawing) => drawing.reading_order()
  }
}

// The questions that it says to go to.
pub fn Part.references(self) -> List<Id> {
  match self {
    :drawn(drawing) => drawing.references()
  }
}

pub fn height(page: [Part]) -> Amount { amount.sum(page.map(part => gap + part.height())) }

// The first and the last page that a question is on.
pub data Span { first: Size, last: Size }

pub type Book { pub readonly pages: List<Page> = [], pub readonly spans: Map<Id, Span> = Map() }

pub fn Book.new() -> Book { Book {} }

pub fn Book.has(self, question: Id) -> Bool { @spans.has(question) }

// The first page that these questions could go on together, so that no reference leads back. It's
// none until everything else that leads to them has its page.
pub fn Book.earliest(self, whole: Original, group: [Id]) -> Size? {
  var page: Size = 0
  for question in group {
    if @has(question) { return none }
    for parent in whole.items[question].parents {
      if not group.has(parent) { page = max(page, (try @spans.get(parent)).last) }
    }
  }

  page
}

// What's on a page so far. The one after the last is empty.
pub fn Book.page(self, number: Size) -> Page {
  if number == @pages.size { [] } else { @pages[number] }
}

// Replaces or adds a page, which now has the questions in `group` too.
pub fn Book.put(edit self, number: Size, take page: Page, group: [Id]) {
  if number == @pages.size { @pages.push(page) } else { @pages[number] = page }
  for question in group { @spans[question] = Span { first: number, last: number } }
}

// A call never goes back, so each time that it turns to another page, that's one more.
pub fn Book.pages_per_call(self, whole: Original) -> F64 {
  var total = 1.0
  for question, span in @spans {
    for answer in whole.items[question].answers {
      if @spans.get(answer.to) is some(next) and next.first != span.first { total += answer.share }
    }
  }

  total
}
