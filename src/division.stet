// Divides a chart into pages.
//
// It takes the busiest question that's ready for a page, and gathers as much of what follows as
// would fit on one. So the average call uses few pages. That group then goes whole on the first
// page that has room for it, so that there are few in all. A question that doesn't fit on a
// page with its tabs becomes a list.
import ./amount
import ./book { Book, Page, Part }
import ./cards { Card }
import ./diagram { Id }
import ./excerpt { Excerpt, Room }
import ./lettering
import ./listing { Listing }
import ./graph { Graph }
import ./original { Original }
import ./paper { Frame }

// These limit the search, and not the chart.
const look_ahead = 3       // questions below a group, for ones to add to it
const largest_step = 8     // questions added to a group at once
const misses_allowed = 12  // additions that don't fit, before a group is taken to be full
const look_back = 8        // pages, for room to put a group in

// About how many questions a call is asked on one page.
const questions_per_page = 4.0

// The text that there's no room for.
pub data TooLong { text: Text }

type Job { whole: Original, frame: Frame, marker: Card }

fn Job.new(take whole: Original, take frame: Frame) -> Job {
  // The labels aren't known yet, so markers are made wide enough for a page for every answer.
  most_pages = amount.sum(whole.items.map(item => item.answers.size))
  Job { whole, frame, marker: cards.reference_card("{most_pages}W") }
}

// The room for another part, below those on `page`.
fn Job.room(self, page: [Part], number: Size) -> Room {
  height = amount.of(@frame.height(number) - book.next_top(page))
  Room { width: @frame.width(), height }
}

// Whether one of the page's drawings has a marker for one of the drawing's questions, or one of its
// endings. Then the two would have to be drawn as one.
fn Job.clashes(self, page: [Part], drawing: Excerpt) -> Bool {
  references = drawing.references()
  page.any(
    part => part is :drawn(other)
      and other.sources.any(box => drawing.sources.has(box) and not references.has(box))
  )
}

// Returns the page with a drawing of these questions at its foot.
fn Job.add_drawing(self, page: [Part], number: Size, members: [Id]) -> Page? {
  drawing = try Excerpt.new(@whole.graph, members, @marker, @room(page, number))
  if @clashes(page, drawing) { none } else { page + [Part.drawn(drawing)] }
}

// Returns a page with these questions added, if they fit and may go there. They join its last
// drawing, or else go under it.
fn Job.add_group(self, so_far: Book, number: Size, group: [Id]) -> Page? {
  if (try so_far.earliest(@whole, group)) > number { return none }

  page = so_far.page(number)
  if page.last() is some(:drawn(last))
      and @add_drawing(page[..page.size - 1], number, last.members + group) is some(joined) {
    return joined
  }

  @add_drawing(page, number, group)
}

// How many pages it saves the average call to have this question with those before it. A call that
// ends here is saved a whole one, and the rest get a little further.
fn Job.worth(self, question: Id) -> F64 {
  @whole.items[question].answers.sum(
    answer => answer.share / if @whole.is_question(answer.to) { questions_per_page } else { 1.0 }
  )
}

// The questions that have no page, and come soon after the group.
fn Job.nearby(self, so_far: Book, group: [Id]) -> List<Id> {
  var found = Set.of(group)
  for _ in 0..look_ahead {
    for question in found.keys() {
      for tab in @whole.graph.cards[question].tabs {
        if @whole.is_question(tab.to) and not so_far.has(tab.to) { found.add(tab.to) }
      }
    }
  }

  found.keys().filter(question => not group.has(question))
}

// A question can only join a group along with all that leads to it and has no page yet. Returns
// none if that's too many.
fn Job.with_ancestors(self, so_far: Book, group: [Id], question: Id) -> List<Id>? {
  var found: List<Id> = [question]
  for at in 0..largest_step {
    next = found.get(at) else break
    for parent in @whole.items[next].parents {
      if not so_far.has(parent) and not group.has(parent) { found.push_unique(parent) }
      if found.size > largest_step { return none }
    }
  }

  found
}

// The questions that would save the most for each box, leaving out those that haven't fitted.
fn Job.best_step(self, so_far: Book, group: [Id], missed: [Id]) -> List<Id>? {
  steps = @nearby(so_far, group).filter_map(question => @with_ancestors(so_far, group, question))
  steps
    .filter(step => not step.any(question => missed.has(question)))
    .max_by(step => step.sum(question => @worth(question)) / F64(step.size))
}

// Some questions, and the page that results from adding them.
type Filled { group: List<Id>, page: Page }

// Adds `seed` to a page, and as much of what follows it as fits.
fn Job.fill(self, so_far: Book, number: Size, seed: Id) -> Filled? {
  var filled = Filled { group: [seed], page: try @add_group(so_far, number, [seed]) }
  var missed = List<Id>()
  for _ in @whole.items {
    if missed.size == misses_allowed { break }
    step = @best_step(so_far, filled.group, missed) else break
    group = filled.group + step
    if @add_group(so_far, number, group) is some(page) {
      filled = Filled { group, page }
    } else {
      missed.push(step[0])
    }
  }

  filled
}

// Blames the title, unless one of the other texts takes more lines. Each comes with its lines.
fn Job.too_long(self, texts: [(Text, Size)]) -> TooLong {
  var (worst, most) = (@frame.title.join(" "), @frame.title.size)
  for (text, lines) in texts {
    if lines > most { (worst, most) = (text, lines) }
  }

  TooLong { text: worst }
}

// Cuts a list into parts for one page after another. The first goes under what's on `page`.
fn Job.cut_list(self, list: Listing, page: [Part], number: Size) -> List<Listing> {
  var parts = List<Listing>(), start = 0
  while list.entries.get(start) is some(entry) {
    room = @room(if start == 0 { page } else { [] }, number + parts.size)
    part = list.part(start, room.height) else fail @too_long([
      (@whole.items[list.question].text, list.heading.size),
      (entry.answer.text, entry.answer_lines.size),
      (@whole.items[entry.answer.to].text, entry.lines.size),
    ])
    start += part.entries.size
    parts.push(part)
  }

  parts
}

// A list starts on a page that's in use if it fits there whole. It may run on from there if its
// callers are on that page already, and otherwise that would cost them a page.
fn Job.place_list(self, edit so_far: Book, question: Id, earliest: Size) {
  list = Listing.new(@whole, question, @frame.width())
  fresh = so_far.pages.size
  var number = fresh
  for used in max(fresh - look_back, earliest)..fresh {
    first = list.part(0, @room(so_far.pages[used], used).height) else continue
    if not first.has_more or (used == earliest and used == fresh - 1) {
      number = used
      break
    }
  }

  so_far.put_list(number, question, @cut_list(list, so_far.page(number), number))
}

// `earliest` is the last page with an answer that leads to the seed.
fn Job.place(self, edit so_far: Book, seed: Id, earliest: Size) {
  // No group is filled from a list, so there may be room under it for what comes next.
  if so_far.page(earliest).last() is some(:listed(_))
      and @fill(so_far, earliest, seed) is some(filled) {
    so_far.put(earliest, filled.page, filled.group)
    return
  }

  fresh = so_far.pages.size
  filled = @fill(so_far, fresh, seed) else return @place_list(edit so_far, seed, earliest)
  for number in max(fresh - look_back, earliest)..fresh {
    if @add_group(so_far, number, filled.group) is some(page) {
      so_far.put(number, page, filled.group)
      return
    }
  }

  so_far.put(fresh, filled.page, filled.group)
}

// A chart with nothing to ask is one ending, which may be as wide as the page if it has to be.
fn Job.lone_ending(self) -> Excerpt {
  room = @room([], 0)
  if Excerpt.new(@whole.graph, [0], @marker, room) is some(usual) { return usual }

  text = @whole.items[0].text
  lines = lettering.wrap_strictly(text, cards.font_size, room.width - 2 * cards.padding)
  wide = Graph {
    ..@whole.graph,
    cards: [Card { ..@whole.graph.cards[0], lines, width: room.width }],
  }

  Excerpt.new(wide, [0], @marker, room) else fail @too_long([(text, lines.size)])
}

// The first of the questions that could go on a page now, and the first page that it could go on.
fn first_ready(so_far: Book, whole: Original, waiting: [Id]) -> (Id, Size) {
  for question in waiting {
    if so_far.earliest(whole, [question]) is some(page) { return (question, page) }
  }

  panic("no other question that's waiting leads to the one with the largest id")
}

pub fn divide(whole: Original, frame: Frame) -> Book {
  job = Job.new(whole, frame)
  var so_far = Book.new()
  var waiting = whole.questions().sorted_by(question => -whole.graph.shares[question])
  if waiting.is_empty() {
    so_far.put(0, [:drawn(job.lone_ending())], [])
  } else if job.add_group(so_far, 0, waiting) is some(page) {
    so_far.put(0, page, waiting)
    return so_far
  }

  while not waiting.is_empty() {
    (seed, earliest) = first_ready(so_far, whole, waiting)
    job.place(edit so_far, seed, earliest)
    waiting.retain(question => not so_far.has(question))
  }

  so_far
}
