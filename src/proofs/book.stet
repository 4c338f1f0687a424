// The terms that the proofs about pages use.
part of book

// The question's box is here, or the start of its list.
pub spec fn Part.opens(self, question: Int) -> Bool {
  match self {
    :drawn(drawing) => any member in drawing.members { member == question }
    :listed(list) => list.question == question and not list.is_continued
  }
}

// Some of the question's answers are here.
pub spec fn Part.answers(self, question: Int) -> Bool {
  match self {
    :drawn(drawing) => any member in drawing.members { member == question }
    :listed(list) => list.question == question
  }
}

pub spec fn Part.refers_to(self, question: Int) -> Bool {
  match self {
    :drawn(drawing) => any next in drawing.references { next == question }
    :listed(list) => any entry in list.entries {
      entry.kind is :reference and entry.answer.to == question
    }
  }
}

pub spec fn Part.is_of(self, whole: Original) -> Bool {
  match self {
    :drawn(drawing) => (every member in drawing.members { member < whole.items.size })
      and are_references_of(drawing.references, drawing.members, whole.graph)
    :listed(list) => list.is_of(whole)
  }
}

pub spec fn opens(page: [Part], question: Int) -> Bool {
  any part in page { part.opens(question) }
}

pub spec fn has_answers(page: [Part], question: Int) -> Bool {
  any part in page { part.answers(question) }
}

pub spec fn refers_to(page: [Part], question: Int) -> Bool {
  any part in page { part.refers_to(question) }
}

pub spec fn is_page_of(page: [Part], whole: Original) -> Bool {
  every part in page { part.is_of(whole) }
}

// `page` has the questions that `before` has, and those in `group`.
pub spec fn adds(page: [Part], before: [Part], group: [Id]) -> Bool {
  every box: Id {
    opens(page, box) == (opens(before, box) or group.has(box))
      and has_answers(page, box) == (has_answers(before, box) or group.has(box))
  }
}

pub spec fn are_parts_for(parts: [Listing], question: Int, whole: Original) -> Bool {
  every at, part in parts {
    part.is_of(whole) and part.question == question and part.is_continued == (at > 0)
  }
}

// All of this question's answers are on that page or before it.
pub spec fn Book.has_by(self, question: Id, number: Int) -> Bool {
  @spans.get(question) is some(span) and span.last <= number
}

pub spec fn Book.may_have(self, whole: Original, group: [Id], question: Id, number: Int) -> Bool {
  question < whole.items.size
    and not @spans.has(question)
    and every parent in whole.items[question].parents {
      group.has(parent) or @has_by(parent, number)
    }
}

pub spec fn Book.may_take(self, whole: Original, group: [Id], number: Int) -> Bool {
  every question in group { @may_have(whole, group, question, number) }
}

// The spans say where the questions are, and none begins before all that leads to it.
pub spec fn Book.is_of(self, whole: Original) -> Bool {
  (every page in @pages { is_page_of(page, whole) })
    and (every number, page in @pages {
      every box: Id {
        opens(page, box) == (@spans.get(box) is some(span) and span.first == number)
      }
    })
    and (every number, page in @pages {
      every box: Id {
        if has_answers(page, box) { @spans.get(box) is some(span) and number <= span.last }
      }
    })
    and every box, span in @spans {
      box < whole.items.size
        and span.first <= span.last < @pages.size
        and every parent in whole.items[box].parents { @has_by(parent, span.first) }
    }
}

// The question begins on this page, and on no other.
pub spec fn is_home(pages: [Page], home: Int, question: Int) -> Bool {
  0 <= home < pages.size
    and every number, page in pages { opens(page, question) == (number == home) }
}

// Every reference is to a question that begins on just one page, which isn't an earlier one.
pub spec fn lead_forward(pages: [Page]) -> Bool {
  every number, page in pages {
    every question: Id {
      if refers_to(page, question) {
        any home in number..pages.size { is_home(pages, home, question) }
      }
    }
  }
}

pub proof fn reference_leads_forward(
  bound: Book,
  whole: Original,
  number: Int,
  part: Part,
  next: Id,
) {
  require whole.is_sound() and bound.is_of(whole) and 0 <= number < bound.pages.size
  require part.is_of(whole) and part.refers_to(next)
  require every box: Id {
    if part.answers(box) { has_answers(bound.pages[number], box) }
  }

  require every question: Id {
    if whole.is_question(question) { bound.spans.has(question) }
  }

  claim bound.spans.get(next) is some(span) and number <= span.first

  prove any question: Id {
    part.answers(question) and is_next_question(whole.graph, question, next)
  }
}

pub proof fn references_lead_forward(bound: Book, whole: Original) {
  require whole.is_sound() and bound.is_of(whole)
  require every question: Id {
    if whole.is_question(question) { bound.spans.has(question) }
  }

  claim lead_forward(bound.pages)
  claim every question: Id {
    if whole.is_question(question) {
      any home in 0..bound.pages.size { is_home(bound.pages, home, question) }
    }
  }

  prove every box, span in bound.spans { is_home(bound.pages, span.first, box) }
  prove every number, page in bound.pages {
    every part in page {
      every next: Id {
        if part.refers_to(next) { bound.spans.get(next) is some(span) and number <= span.first }
      }
    }
  } by {
    reference_leads_forward(bound, whole, number, part, next)
  }
}

// `after` is `before`, with the questions in `group` added to a page.
proof fn putting_keeps_order(
  before: Book,
  after: Book,
  whole: Original,
  number: Size,
  group: [Id],
) {
  require before.is_of(whole)
    and number <= before.pages.size
    and before.may_take(whole, group, number)
  require after.pages.size == max(before.pages.size, number + 1)
  require every at, page in after.pages { at == number or identical(page, before.pages[at]) }
  require is_page_of(after.pages[number], whole)
    and adds(after.pages[number], before.page(number), group)
  require every box: Id {
    after.spans.get(box)
      == if group.has(box) { Span { first: number, last: number } } else { before.spans.get(box) }
  }

  claim after.is_of(whole)

  prove every box: Id {
    if group.has(box) { before.may_have(whole, group, box, number) }
  }

  prove every box: Id {
    opens(before.page(number), box)
      == (before.spans.get(box) is some(span) and span.first == number)
  }

  prove every box: Id {
    if has_answers(before.page(number), box) {
      before.spans.get(box) is some(span) and number <= span.last
    }
  }
}
