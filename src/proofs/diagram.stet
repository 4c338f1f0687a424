// The terms and lemmas that the diagram's proofs use.
part of diagram

pub spec fn asks(nodes: [Node], id: Int, question: Int) -> Bool {
  0 <= id < nodes.size and 0 <= question < nodes[id].asks.size and nodes[id].asks[question]
}

pub spec fn grew(before: Diagram, after: Diagram) -> Bool {
  after.answer_counts == before.answer_counts and before.nodes.is_prefix_of(after.nodes)
}

spec fn is_well_formed(answer_counts: [Size], nodes: [Node], node: Node, limit: Int) -> Bool {
  node.asks.size == answer_counts.size and match node.shape {
    :ending(_) => every question in 0..answer_counts.size { not node.asks[question] }
    :fork(question, branches) => question < answer_counts.size
      and branches.size == answer_counts[question]
      and (every branch in branches { branch < limit and not asks(nodes, branch, question) })
      and every other in 0..answer_counts.size {
        node.asks[other]
          == (other == question or any branch in branches { asks(nodes, branch, other) })
      }
  }
}

// `rest` does what `id` does for callers who give this answer, and asks only its other questions.
pub spec fn is_given(
  answer_counts: [Size],
  nodes: [Node],
  rest: Int,
  id: Int,
  question: Int,
  answer: Int,
) -> Bool {
  0 <= rest < nodes.size
    and 0 <= id < nodes.size
    and 0 <= question < answer_counts.size
    and (every other in 0..answer_counts.size {
      if asks(nodes, rest, other) { other != question and asks(nodes, id, other) }
    })
    and every answers: List<Size> {
      if is_combination(answer_counts, answers) and answers[question] == answer {
        outcome(nodes, rest, answers) == outcome(nodes, id, answers)
      }
    }
}

proof fn outcomes_are_kept(before: [Node], after: [Node], id: Int, answers: [Size]) {
  about before.is_prefix_of(after), outcome(after, id, answers)
  claim if before.is_prefix_of(after) and id < before.size {
    outcome(after, id, answers) == outcome(before, id, answers)
  }
}

spec fn either(first: Outcome?, second: Outcome?) -> Outcome? {
  if first == Outcome.not_covered { second } else { first }
}

spec fn is_union(answer_counts: [Size], nodes: [Node], both: Int, first: Int, second: Int) -> Bool {
  0 <= both < nodes.size
    and 0 <= first < nodes.size
    and 0 <= second < nodes.size
    and (every other in 0..answer_counts.size {
      if asks(nodes, both, other) { asks(nodes, first, other) or asks(nodes, second, other) }
    })
    and every answers: List<Size> {
      if is_combination(answer_counts, answers) {
        outcome(nodes, both, answers)
          == either(outcome(nodes, first, answers), outcome(nodes, second, answers))
      }
    }
}

spec fn is_union_given(
  answer_counts: [Size],
  nodes: [Node],
  both: Int,
  first: Int,
  second: Int,
  question: Int,
  answer: Int,
) -> Bool {
  0 <= both < nodes.size
    and 0 <= first < nodes.size
    and 0 <= second < nodes.size
    and 0 <= question < answer_counts.size
    and (every other in 0..answer_counts.size {
      if asks(nodes, both, other) {
        other != question and (asks(nodes, first, other) or asks(nodes, second, other))
      }
    })
    and every answers: List<Size> {
      if is_combination(answer_counts, answers) and answers[question] == answer {
        outcome(nodes, both, answers)
          == either(outcome(nodes, first, answers), outcome(nodes, second, answers))
      }
    }
}

// Each question is in `order` once.
pub spec fn is_order(order: [Size], question_count: Int) -> Bool {
  (every question in order { question < question_count })
    and (every question in 0..question_count { order.any(listed => listed == question) })
    and has_no_repeats(order)
}

spec fn fits_from(row: Row, answers: [Size], order: [Size], start: Int) -> Bool {
  every at in max(start, 0)..order.size {
    order[at] < row.conditions.size
      and order[at] < answers.size
      and (row.conditions[order[at]] is not :one_of(allowed) or allowed.has(answers[order[at]]))
  }
}

pub spec fn follows_rows(answer_counts: [Size], nodes: [Node], id: Int, rows: [Row]) -> Bool {
  0 <= id < nodes.size and every answers: List<Size> {
    if is_combination(answer_counts, answers) {
      is_from_rows(outcome(nodes, id, answers), rows, answers)
    }
  }
}

pub spec fn is_from_rows(found: Outcome?, rows: [Row], answers: [Size]) -> Bool {
  match found {
    some(:action(action)) => any row in rows { row.fits(answers) and row.action == action }
    some(:not_covered) => every row in rows { not row.fits(answers) }
    none => false
  }
}

proof fn givens_are_kept(
  answer_counts: [Size],
  before: [Node],
  after: [Node],
  rest: Int,
  id: Int,
  question: Int,
  answer: Int,
) {
  about before.is_prefix_of(after), is_given(answer_counts, before, rest, id, question, answer)
  claim if before.is_prefix_of(after)
      and is_given(answer_counts, before, rest, id, question, answer) {
    is_given(answer_counts, after, rest, id, question, answer)
  }
}

proof fn unions_are_kept(
  answer_counts: [Size],
  before: [Node],
  after: [Node],
  both: Int,
  first: Int,
  second: Int,
) {
  about before.is_prefix_of(after), is_union(answer_counts, before, both, first, second)
  claim if before.is_prefix_of(after) and is_union(answer_counts, before, both, first, second) {
    is_union(answer_counts, after, both, first, second)
  }
}

pub proof fn never_asks_twice(diagram: Diagram, id: Int, answers: [Size]) {
  decreases id
  claim every question in asked(diagram.nodes, id, answers) { asks(diagram.nodes, id, question) }
  claim has_no_repeats(asked(diagram.nodes, id, answers))

  if diagram.nodes.get(id) is some(node)
      and node.shape is :fork(question, branches)
      and answers.get(question) is some(answer)
      and branches.get(answer) is some(next) {
    never_asks_twice(diagram, next, answers)
  }
}
