// Divides a chart into pages.
//
// It takes the busiest question that's ready for a page, and gathers as much of what follows as
// would fit on one. So the average call uses few pages. That group then goes whole on the first
// page that has room for it, so that there are few in all.
import ./amount
import ./book { Book, Page, Part }
import ./cards { Card }
import ./diagram { Id }
import ./excerpt { Excerpt, Room }
import ./original { Original }
import ./paper { Frame }

// These limit the search, and not the chart.
const look_ahead = 3       // questions below a group, for ones to add to it
const largest_step = 8     // questions added to a group at once
const misses_allowed = 12  // additions that don't fit, before a group is taken to be full
const look_back = 8        // pages, for room to put a group in

// About how many questions a call is asked on one page.
const questions_per_page = 4.0

// The text that there's no room for.
pub data TooLong { text: Text }

type Job { whole: Original, frame: Frame, marker: Card }

fn Job.new(take whole: Original, take frame: Frame) -> Job {
  // The labels aren't known yet, so markers are made wide enough for a page for every answer.
  most_pages = amount.sum(whole.items.map(item => item.answers.size))
  Job { whole, frame, marker: cards.reference_card("{most_pages}W") }
}

// The room for another part, below those on `page`.
fn Job.room(self, page: [Part], number: Size) -> Room {
  height = amount.of(@frame.height(number) - book.height(page) - book.gap)
  Room { width: @frame.width(), height }
}

// Returns a page with these questions added to its drawing, if they fit and may go there.
fn Job.add_group(self, so_far: Book, number: Size, group: [Id]) -> Page? {
  if (try so_far.earliest(@whole, group)) > number { return none }

  var page = so_far.page(number), members = copy group
  if page.last() is some(:drawn(drawing)) {
    members.extend(drawing.members)
    page.truncate(page.size - 1)
  }

  page.push(:drawn(try Excerpt.new(@whole.graph, members, @marker, @room(page, number))))
  page
}

// How many pages it saves the average call to have this question with those before it. A call that
// ends here is saved a whole one, and the rest get a little further.
fn Job.worth(self, question: Id) -> F64 {
  @whole.items[question].answers.sum(
    answer => answer.share / if @whole.is_question(answer.to) { questions_per_page } else { 1.0 }
  )
}

// The questions that have no page, and come soon after the group.
fn Job.nearby(self, so_far: Book, group: [Id]) -> List<Id> {
  var found = Set.of(group)
  for _ in 0..look_ahead {
    for question in found.keys() {
      for tab in @whole.graph.cards[question].tabs {
        if @whole.is_question(tab.to) and not so_far.has(tab.to) { found.add(tab.to) }
      }
    }
  }

  found.keys().filter(question => not group.has(question))
}

// A question can only join a group along with all that leads to it and has no page yet. Returns
// none if that's too many.
fn Job.with_ancestors(self, so_far: Book, group: [Id], question: Id) -> List<Id>? {
  var found: List<Id> = [question]
  for at in 0..largest_step {
    next = found.get(at) else break
    for parent in @whole.items[next].parents {
      if not so_far.has(parent) and not group.has(parent) { found.push_unique(parent) }
      if found.size > largest_step { return none }
    }
  }

  found
}

// The questions that would save the most for each box, leaving out those that haven't fitted.
fn Job.best_step(self, so_far: Book, group: [Id], missed: [Id]) -> List<Id>? {
  steps = @nearby(so_far, group).filter_map(question => @with_ancestors(so_far, group, question))
  steps
    .filter(step => not step.any(question => missed.has(question)))
    .max_by(step => step.sum(question => @worth(question)) / F64(step.size))
}

// Some questions, and the page that results from adding them.
type Filled { group: List<Id>, page: Page }

// Adds `seed` to a page, and as much of what follows it as fits.
fn Job.fill(self, so_far: Book, number: Size, seed: Id) -> Filled? {
  var filled = Filled { group: [seed], page: try @add_group(so_far, number, [seed]) }
  var missed = List<Id>()
  for _ in @whole.items {
    if missed.size == misses_allowed { break }
    step = @best_step(so_far, filled.group, missed) else break
    group = filled.group + step
    if @add_group(so_far, number, group) is some(page) {
      filled = Filled { group, page }
    } else {
      missed.push(step[0])
    }
  }

  filled
}

fn Job.place(self, edit so_far: Book, seed: Id) {
  fresh = so_far.pages.size
  filled = @fill(so_far, fresh, seed) else fail TooLong { text: @whole.items[seed].text }
  for number in max(fresh - look_back, 0)..fresh {
    if @add_group(so_far, number, filled.group) is some(page) {
      so_far.put(number, page, filled.group)
      return
    }
  }

  so_far.put(fresh, filled.page, filled.group)
}

// A chart with nothing to ask.
fn Job.lone_ending(self) -> Excerpt {
  Excerpt.new(@whole.graph, [0], @marker, @room([], 0))
    else fail TooLong { text: @whole.items[0].text }
}

pub fn divide(whole: Original, frame: Frame) -> Book {
  job = Job.new(whole, frame)
  var so_far = Book.new()
  var waiting = whole.questions().sorted_by(question => -whole.graph.shares[question])
  if waiting.is_empty() {
    so_far.put(0, [:drawn(job.lone_ending())], [])
  } else if job.add_group(so_far, 0, waiting) is some(page) {
    so_far.put(0, page, waiting)
    return so_far
  }

  while not waiting.is_empty() {
    seed = waiting.first_where(question => so_far.earliest(whole, [question]) is not none)
      else panic("nothing that waits leads to the highest question that does")
    job.place(edit so_far, seed)
    waiting.retain(question => not so_far.has(question))
  }

  so_far
}
