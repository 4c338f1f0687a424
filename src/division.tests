import ./samples { Measured, is_close }

type Sample { measured: Measured, whole: Original, frame: Frame, pages: Book }

// A title of several lines makes the pages small, so that even these charts need a few.
fn sample(seed: u32) -> Sample {
  measured = Measured(samples.sound_table(seed, 6))
  whole = measured.original()
  frame = Frame.new(:letter, "Helpline ".repeat(40 * Int(seed % 5)), "Start here")
  Sample { measured, whole, frame, pages: divide(whole, frame) }
}

fn asks(part: Part, question: Id) -> Bool {
  match part {
    :drawn(drawing) => drawing.members.has(question)
    :listed(list) => list.question == question and not list.is_continued
  }
}

// Goes by what's on the pages, and not by the book's own record.
fn Sample.pages_with(self, question: Id) -> List<Int> {
  List
    .filled_by(@pages.pages.size, number => number)
    .filter(number => @pages.pages[number].any(part => asks(part, question)))
}

test "each question is on one page, and no call goes back" (seed: u32) {
  found = sample(seed)
  for question in found.whole.questions() {
    [number] = found.pages_with(question) else panic("it's on one page")
    for answer in found.whole.items[question].answers {
      expect found.pages_with(answer.to).all(next => next >= number)
    }
  }
}

test "no page is empty or too full" (seed: u32) {
  found = sample(seed)
  for number, page in found.pages.pages {
    expect page.last() is some(last)
      and book.next_top(page[..page.size - 1]) + last.height() <= found.frame.height(number)
  }
}

test "the average call's pages are those found by following every combination" (seed: u32) {
  found = sample(seed)
  Measured { table, chart, .. } = found.measured
  shares = samples.shares(table)
  var total = 0.0
  for at, answers in samples.combinations(table) {
    var visited = Set.of([0])
    for box in samples.route(chart, answers) { visited.extend(found.pages_with(box)) }
    total += shares[at] * F64(visited.size)
  }

  expect is_close(found.pages.pages_per_call(found.whole), total)
}
