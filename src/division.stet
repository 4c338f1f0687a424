// Divides a chart into pages.
//
// It takes the busiest question that's ready for a page, and gathers as much of what follows as
// would fit on one. So the average call uses few pages. That group then goes whole on the first
// page that has room for it, so that there are few in all. A question that doesn't fit on a
// page with its tabs becomes a list.
import ./amount
import ./book { Book, Page, Part, adds, are_parts_for, is_home, is_page_of, lead_forward }
import ./cards { Card }
import ./diagram { Id }
import ./excerpt { Excerpt, Room }
import ./lettering
import ./listing { Listing }
import ./original { Original }
import ./paper { Frame }

// These limit the search, and not the chart.
const look_ahead = 3       // questions below a group, for ones to add to it
const largest_step = 8     // questions added to a group at once
const misses_allowed = 12  // additions that don't fit, before a group is taken to be full
const look_back = 8        // pages, for room to put a group in

// About how many questions a call is asked on one page.
const questions_per_page = 4.0

// The text that there's no room for.
pub data TooLong { text: Text }

type Job { whole: Original, frame: Frame, marker: Card }
  claim @whole.is_sound() and @marker.tabs.is_empty()

fn Job.new(take whole: Original, take frame: Frame) -> Job {
  proved require whole.is_sound()
  claim never panics except [amount.too_large]
  claim identical(result.whole, old whole)

  // The labels aren't known yet, so markers are made wide enough for a page for every answer.
  most_pages = amount.sum(whole.items.map(item => item.answers.size))
  Job { whole, frame, marker: cards.reference_card("{most_pages}W") }
}

// The room for another part, below those on `page`.
fn Job.room(self, page: [Part], number: Int) -> Room {
  claim never panics except [amount.too_large]
  claim terminates

  height = amount.of(@frame.height(number) - book.next_top(page))
  Room { width: @frame.width(), height }
}

// Whether one of the page's drawings has a marker for one of the drawing's questions, or one of its
// endings. Then the two would have to be drawn as one.
fn Job.clashes(self, page: [Part], drawing: Excerpt) -> Bool {
  page.any(
    part => part is :drawn(other)
      and other.sources.any(box => drawing.sources.has(box) and not drawing.references.has(box))
  )
}

// Returns the page with a drawing of these questions at its foot.
fn Job.add_drawing(self, page: [Part], number: Size, members: [Id]) -> Page? {
  proved require is_page_of(page, @whole) and @are_boxes(members) and not members.is_empty()
  claim never panics except [amount.too_large, "deep recursion"]
  claim terminates
  claim if result is some(added) { is_page_of(added, @whole) and adds(added, page, members) }

  drawing = try Excerpt.new(@whole.graph, members, @marker, @room(page, number))
  if @clashes(page, drawing) { none } else { page + [Part.drawn(drawing)] }
}

spec fn Job.are_boxes(self, ids: [Id]) -> Bool {
  every id in ids { id < @whole.items.size }
}

spec fn Job.may_put(self, so_far: Book, number: Size, page: [Part], group: [Id]) -> Bool {
  so_far.may_take(@whole, group, number)
    and is_page_of(page, @whole)
    and adds(page, so_far.page(number), group)
}

// Returns a page with these questions added, if they fit and may go there. They join its last
// drawing, or else go under it.
fn Job.add_group(self, so_far: Book, number: Size, group: [Id]) -> Page? {
  proved require so_far.is_of(@whole) and number <= so_far.pages.size
  proved require @are_boxes(group) and not group.is_empty()
  claim never panics except [amount.too_large, "deep recursion"]
  claim terminates
  claim if result is some(page) { @may_put(so_far, number, page, group) }

  if (try so_far.earliest(@whole, group)) > number { return none }

  page = so_far.page(number)
  if page.last() is some(:drawn(last))
      and @add_drawing(page[..page.size - 1], number, last.members + group) is some(joined) {
    return joined
  }

  @add_drawing(page, number, group)
}

// How many pages it saves the average call to have this question with those before it. A call that
// ends here is saved a whole one, and the rest get a little further.
fn Job.worth(self, question: Id) -> F64 {
  proved require question < @whole.items.size
  claim never panics

  @whole.items[question].answers.sum(
    answer => answer.share / if @whole.is_question(answer.to) { questions_per_page } else { 1.0 }
  )
}

// The questions that have no page, and come soon after the group.
fn Job.nearby(self, so_far: Book, group: [Id]) -> List<Id> {
  proved require @are_boxes(group)
  claim never panics
  claim @are_boxes(result)

  var found = Set.of(group)
  for _ in 0..look_ahead {
    for question in found.keys() {
      for tab in @whole.graph.cards[question].tabs {
        if @whole.is_question(tab.to) and not so_far.has(tab.to) { found.add(tab.to) }
      }
    }
  }

  found.keys().filter(question => not group.has(question))
}

// A question can only join a group along with all that leads to it and has no page yet. Returns
// none if that's too many.
fn Job.with_ancestors(self, so_far: Book, group: [Id], question: Id) -> List<Id>? {
  proved require question < @whole.items.size
  claim never panics
  claim if result is some(step) { @are_boxes(step) and not step.is_empty() }

  var found: List<Id> = [question]
  for at in 0..largest_step {
    next = found.get(at) else break
    for parent in @whole.items[next].parents {
      if not so_far.has(parent) and not group.has(parent) { found.push_unique(parent) }
      if found.size > largest_step { return none }
    }
  }

  found
}

// The questions that would save the most for each box, leaving out those that haven't fitted.
fn Job.best_step(self, so_far: Book, group: [Id], missed: [Id]) -> List<Id>? {
  proved require @are_boxes(group)
  claim never panics
  claim if result is some(step) { @are_boxes(step) and not step.is_empty() }

  steps = @nearby(so_far, group).filter_map(question => @with_ancestors(so_far, group, question))
  prove every step in steps { @are_boxes(step) and not step.is_empty() }
  steps
    .filter(step => not step.any(question => missed.has(question)))
    .max_by(step => step.sum(question => @worth(question)) / F64(step.size))
}

// Some questions, and the page that results from adding them.
type Filled { group: List<Id>, page: Page }

// Adds `seed` to a page, and as much of what follows it as fits.
fn Job.fill(self, so_far: Book, number: Size, seed: Id) -> Filled? {
  proved require so_far.is_of(@whole) and number <= so_far.pages.size and seed < @whole.items.size
  claim never panics except [amount.too_large, "deep recursion"]
  claim terminates
  claim if result is some(filled) {
    filled.group.has(seed) and @may_put(so_far, number, filled.page, filled.group)
  }

  var filled = Filled { group: [seed], page: try @add_group(so_far, number, [seed]) }
  var missed = List<Id>()
  for _ in @whole.items {
    if missed.size == misses_allowed { break }
    step = @best_step(so_far, filled.group, missed) else break
    group = filled.group + step
    if @add_group(so_far, number, group) is some(page) {
      filled = Filled { group, page }
    } else {
      missed.push(step[0])
    }
  }

  filled
}

// Blames the title, unless one of the other texts takes more lines. Each comes with its lines.
fn Job.too_long(self, texts: [(Text, Size)]) -> TooLong {
  claim never panics
  claim terminates

  var (worst, most) = (@frame.title.join(" "), @frame.title.size)
  for (text, lines) in texts {
    if lines > most { (worst, most) = (text, lines) }
  }

  TooLong { text: worst }
}

// Cuts a list into parts for one page after another. The first goes under what's on `page`.
fn Job.cut_list(self, list: Listing, page: [Part], number: Size) -> List<Listing> {
  proved require list.is_of(@whole) and not list.entries.is_empty()
  claim never panics except [amount.too_large]
  claim terminates
  claim if succeeds {
    are_parts_for(result, list.question, @whole) and not result.is_empty()
  }

  var parts = List<Listing>(), start = 0
  while list.entries.get(start) is some(entry) {
    decreases list.entries.size - start
    invariant parts.size <= start <= list.entries.size and (start > 0) == (parts.size > 0)

    room = @room(if start == 0 { page } else { [] }, number + parts.size)
    part = list.part(start, room.height) else fail @too_long([
      (@whole.items[list.question].text, list.heading.size),
      (entry.answer.text, entry.answer_lines.size),
      (@whole.items[entry.answer.to].text, entry.lines.size),
    ])
    start += part.entries.size
    parts.push(part)
  }

  parts
}

// A list starts on a page that's in use if it fits there whole. It may run on from there if its
// callers are on that page already, and otherwise that would cost them a page.
fn Job.place_list(self, edit so_far: Book, question: Id, earliest: Size) {
  proved require so_far.is_of(@whole) and @whole.is_question(question)
  proved require earliest <= so_far.pages.size and so_far.may_take(@whole, [question], earliest)
  claim never panics except [amount.too_large]
  claim terminates
  claim if succeeds { so_far.is_of(@whole) and so_far.spans.has(question) }
  claim if succeeds {
    every box, _ in old so_far.spans { so_far.spans.has(box) }
  }

  list = Listing.new(@whole, question, @frame.width())
  fresh = so_far.pages.size
  var number = fresh
  for used in max(fresh - look_back, earliest)..fresh {
    first = list.part(0, @room(so_far.pages[used], used).height) else continue
    if not first.has_more or (used == earliest and used == fresh - 1) {
      number = used
      break
    }
  }

  so_far.put_list(@whole, number, question, @cut_list(list, so_far.page(number), number))
}

// `earliest` is the last page with an answer that leads to the seed.
fn Job.place(self, edit so_far: Book, seed: Id, earliest: Size) {
  proved require so_far.is_of(@whole) and @whole.is_question(seed)
  proved require earliest <= so_far.pages.size and so_far.may_take(@whole, [seed], earliest)
  claim never panics except [amount.too_large, "deep recursion"]
  claim terminates
  claim if succeeds { so_far.is_of(@whole) and so_far.spans.has(seed) }
  claim if succeeds {
    every box, _ in old so_far.spans { so_far.spans.has(box) }
  }

  // No group is filled from a list, so there may be room under it for what comes next.
  if so_far.page(earliest).last() is some(:listed(_))
      and @fill(so_far, earliest, seed) is some(filled) {
    so_far.put(@whole, earliest, filled.page, filled.group)
    return
  }

  fresh = so_far.pages.size
  filled = @fill(so_far, fresh, seed) else return @place_list(edit so_far, seed, earliest)
  for number in max(fresh - look_back, earliest)..fresh {
    if @add_group(so_far, number, filled.group) is some(page) {
      so_far.put(@whole, number, page, filled.group)
      return
    }
  }

  so_far.put(@whole, fresh, filled.page, filled.group)
}

// A chart with nothing to ask is one ending, which may be as wide as the page if it has to be.
fn Job.lone_ending(self) -> Excerpt {
  proved require not @whole.is_question(0)
  claim never panics except [amount.too_large, "deep recursion"]
  claim terminates
  claim if succeeds {
    result.references.is_empty() and every box: Id { result.members.has(box) == (box == 0) }
  }

  room = @room([], 0)
  if Excerpt.new(@whole.graph, [0], @marker, room) is some(usual) { return usual }

  text = @whole.items[0].text
  lines = lettering.wrap(text, cards.font_size, amount.of(room.width - 2 * cards.padding), :strict)
  var wide = @whole.graph
  wide.cards[0].lines = lines
  wide.cards[0].width = room.width
  Excerpt.new(wide, [0], @marker, room) else fail @too_long([(text, lines.size)])
}

// The first of the questions that could go on a page now, and the first page that it could go on.
fn first_ready(so_far: Book, whole: Original, waiting: [Id]) -> (Id, Size) {
  proved require whole.is_sound() and so_far.is_of(whole) and not waiting.is_empty()
  proved require every box: Id {
    waiting.has(box) == (whole.is_question(box) and not so_far.spans.has(box))
  }

  claim never panics
  claim waiting.has(result.0)
    and result.1 <= so_far.pages.size
    and so_far.may_take(whole, [result.0], result.1)

  for at, question in waiting {
    invariant every done in waiting[..at] { not so_far.may_take(whole, [done], so_far.pages.size) }

    if so_far.earliest(whole, [question]) is some(page) { return (question, page) }
  }

  spec highest = waiting.max() else 0
  prove so_far.may_take(whole, [highest], so_far.pages.size)
  panic("no other question that's waiting leads to the one with the largest id")
}

pub fn divide(whole: Original, frame: Frame) -> Book {
  proved require whole.is_sound()
  claim never panics except [amount.too_large, "deep recursion"]
  claim terminates
  claim if succeeds { result.is_of(whole) }

  // Each question begins on exactly one page, and no reference is to an earlier page than its own.
  claim if succeeds {
    every question: Id {
      if whole.is_question(question) {
        any home in 0..result.pages.size { is_home(result.pages, home, question) }
      }
    }
  }

  claim if succeeds { lead_forward(result.pages) }

  job = Job.new(whole, frame)
  var so_far = Book.new()
  var waiting = whole.questions().sorted_by(question => -whole.graph.shares[question])
  if waiting.is_empty() {
    so_far.put(whole, 0, [:drawn(job.lone_ending())], [0])
  } else if job.add_group(so_far, 0, waiting) is some(page) {
    so_far.put(whole, 0, page, waiting)
    waiting.clear()
  }

  while not waiting.is_empty() {
    decreases waiting.size
    invariant every box: Id {
      waiting.has(box) == (whole.is_question(box) and not so_far.spans.has(box))
    }

    (seed, earliest) = first_ready(so_far, whole, waiting)
    job.place(edit so_far, seed, earliest)
    waiting.retain(question => not so_far.has(question))
  }

  proof book.references_lead_forward(so_far, whole)
  so_far
}
