// The pages, as far as they've been filled. They're counted from 0.
part proofs/book

import ./amount { Amount }
import ./diagram { Id }
import ./excerpt { Excerpt, are_references_of, is_next_question }
import ./listing { Listing }
import ./original { Answer, Original }

// Something that takes the whole width of a page.
pub type Part = drawn(Excerpt) | listed(Listing)

// From top to bottom.
pub type Page = List<Part>

// What's left above a page's first part, and above each other. Both have room for a label.
const top_gap = 24
const part_gap = 40

pub fn Part.height(self) -> Amount {
  match self {
    :drawn(drawing) => drawing.layout.height
    :listed(list) => list.height()
  }
}

// The questions that begin here, in the order that they're read.
pub fn Part.openings(self) -> List<Id> {
  claim never panics
  claim every box: Id { result.has(box) == @opens(box) }

  match self {
    :drawn(drawing) => drawing.members
    :listed(list) => if list.is_continued { [] } else { [list.question] }
  }
}

// The questions that it says to go to.
pub fn Part.references(self) -> List<Id> {
  claim never panics
  claim every box: Id { result.has(box) == @refers_to(box) }

  match self {
    :drawn(drawing) => drawing.references
    :listed(list) => list.references()
  }
}

// How far below the page's header the next part starts.
pub fn next_top(page: [Part]) -> Amount {
  amount.of(top_gap + amount.sum(page.map(part => part.height() + part_gap)))
}

// The first and the last page that a question is on.
pub data Span { first: Size, last: Size }

pub type Book { pub readonly pages: List<Page> = [], pub readonly spans: Map<Id, Span> = Map() }

pub fn Book.new() -> Book { Book {} }

pub fn Book.has(self, question: Id) -> Bool { @spans.has(question) }

// The first page that these questions could go on together, so that no reference leads back. It's
// none until everything else that leads to them has its page.
pub fn Book.earliest(self, whole: Original, group: [Id]) -> Size? {
  proved require @is_of(whole) and every question in group { question < whole.items.size }
  claim never panics
  claim if result is some(page) { page <= @pages.size and @may_take(whole, group, page) }
  claim if @may_take(whole, group, @pages.size) { result is not none }

  var page: Size = 0
  for question in group {
    if @has(question) { return none }
    for parent in whole.items[question].parents {
      if not group.has(parent) { page = max(page, (try @spans.get(parent)).last) }
    }
  }

  page
}

// What's on a page so far. The one after the last is empty.
pub fn Book.page(self, number: Size) -> Page {
  if number == @pages.size { [] } else { @pages[number] }
}

fn Book.set_page(edit self, number: Size, take page: Page) {
  proved require number <= @pages.size
  claim never panics
  claim identical(@spans, old @spans) and @pages.size == max(old @pages.size, number + 1)
  claim every at, own in @pages {
    identical(own, if at == number { old page } else { (old @pages)[at] })
  }

  if number == @pages.size { @pages.push(page) } else { @pages[number] = page }
}

// Replaces or adds a page, which now has the questions in `group` too.
pub fn Book.put(edit self, whole: Original, number: Size, take page: Page, group: [Id]) {
  proved require @is_of(whole) and number <= @pages.size and @may_take(whole, group, number)
  proved require is_page_of(page, whole) and adds(page, @page(number), group)
  claim never panics
  claim @is_of(whole)
  claim every box: Id { @spans.has(box) == ((old @spans).has(box) or group.has(box)) }

  @set_page(number, page)
  span = Span { first: number, last: number }
  for at, question in group {
    invariant every box: Id {
      @spans.get(box) == if group[..at].has(box) { span } else { (old @spans).get(box) }
    }

    @spans[question] = span
  }

  proof putting_keeps_order(old self, self, whole, number, group)
}

// Adds a part of a list to the last page of `span`.
fn Book.add_part(edit self, whole: Original, span: Span, part: Listing) {
  proved require @is_of(whole) and part.is_of(whole) and span.first <= span.last <= @pages.size
  proved require if part.is_continued {
    @spans.get(part.question) is some(was)
      and was.first == span.first
      and was.last < span.last
      and every box, _ in @spans { not whole.items[box].parents.has(part.question) }
  } else {
    span.first == span.last and @may_take(whole, [part.question], span.first)
  }

  claim never panics
  claim @is_of(whole) and span.last < @pages.size
  claim every box: Id {
    @spans.get(box) == if box == part.question { span } else { (old @spans).get(box) }
  }

  @set_page(span.last, @page(span.last) + [Part.listed(part)])
  @spans[part.question] = span
}

// Adds a list to the foot of a page, with each further part on a new one.
pub fn Book.put_list(edit self, whole: Original, number: Size, question: Id, parts: [Listing]) {
  proved require whole.is_sound() and @is_of(whole)
  proved require number <= @pages.size and @may_take(whole, [question], number)
  proved require are_parts_for(parts, question, whole) and not parts.is_empty()
  claim never panics
  claim @is_of(whole)
  claim every box: Id {
    @spans.has(box) == ((old @spans).has(box) or box == question)
  }

  for at, part in parts {
    invariant number + at <= @pages.size and @spans.has(question) == (at > 0) and @is_of(whole)
    invariant every box: Id {
      if box != question { @spans.get(box) == (old @spans).get(box) }
    }

    invariant at == 0 or @spans[question] == Span { first: number, last: number + at - 1 }

    @add_part(whole, Span { first: number, last: number + at }, part)
  }
}

// The share of all calls that give one of these answers, and leave this page for the next question.
fn Book.share_leaving(self, number: Size, answers: [Answer]) -> F64 {
  answers
    .filter(answer => @spans.get(answer.to) is some(next) and next.first != number)
    .sum(answer => answer.share)
}

// A call never goes back, so each time that it turns to another page, that's one more.
pub fn Book.pages_per_call(self, whole: Original) -> F64 {
  proved require @is_of(whole)
  claim never panics

  var total = 1.0
  for number, page in @pages {
    for part in page {
      total += match part {
        :drawn(drawing) =>
          drawing.members.sum(member => @share_leaving(number, whole.items[member].answers))
        :listed(list) => {
          turning_here = if list.is_continued { list.share } else { 0.0 }
          turning_here + @share_leaving(number, list.entries.map(entry => entry.answer))
        }
      }
    }
  }

  total
}
