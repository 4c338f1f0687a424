// The terms and lemmas that the diagram's proofs use.
part of diagram

pub spec fn asks(nodes: [Node], id: Int, question: Int) -> Bool {
  0 <= id < nodes.size and 0 <= question < nodes[id].asks.size and nodes[id].asks[question]
}

pub spec fn grew(before: Diagram, after: Diagram) -> Bool {
  after.answer_counts == before.answer_counts
    and after.action_count == before.action_count
    and after.order == before.order
    and before.nodes.is_prefix_of(after.nodes)
}

spec fn is_well_formed(answer_counts: [Size], nodes: [Node], node: Node, limit: Int) -> Bool {
  node.asks.size == answer_counts.size and match node.shape {
    :ending(_) => every question in 0..answer_counts.size { not node.asks[question] }
    :fork(question, branches) => question < answer_counts.size
      and branches.size == answer_counts[question]
      and (any branch in branches { branch != branches[0] })
      and (every branch in branches { branch < limit and not asks(nodes, branch, question) })
      and every other in 0..answer_counts.size {
        node.asks[other]
          == (other == question or any branch in branches { asks(nodes, branch, other) })
      }
  }
}

// In an empty order, all questions have the same place.
spec fn place(order: [Size], question: Int) -> Int {
  claim 0 <= result <= order.size and (result == order.size or order[result] == question)
  claim every early in 0..result { order[early] != question }

  order.find_where(listed => listed == question) else order.size
}

pub spec fn may_come_first(order: [Size], question: Int, node: Node) -> Bool {
  every other in 0..node.asks.size {
    if node.asks[other] { place(order, question) <= place(order, other) }
  }
}

spec fn is_in_order(order: [Size], node: Node) -> Bool {
  node.shape is not :fork(question, _) or may_come_first(order, question, node)
}

// `rest` does what `id` does for callers who give this answer, and asks only its other questions.
pub spec fn is_given(
  answer_counts: [Size],
  nodes: [Node],
  rest: Int,
  id: Int,
  question: Int,
  answer: Int,
) -> Bool {
  0 <= rest < nodes.size
    and 0 <= id < nodes.size
    and 0 <= question < answer_counts.size
    and (every other in 0..answer_counts.size {
      if asks(nodes, rest, other) { other != question and asks(nodes, id, other) }
    })
    and every answers: List<Size> {
      if is_combination(answer_counts, answers) and answers[question] == answer {
        outcome(nodes, rest, answers) == outcome(nodes, id, answers)
      }
    }
}

proof fn outcomes_are_kept(before: [Node], after: [Node], id: Int, answers: [Size]) {
  about before.is_prefix_of(after), outcome(after, id, answers)
  claim if before.is_prefix_of(after) and id < before.size {
    outcome(after, id, answers) == outcome(before, id, answers)
  }
}

spec fn either(first: Outcome?, second: Outcome?) -> Outcome? {
  if first == Outcome.not_covered { second } else { first }
}

spec fn is_union(answer_counts: [Size], nodes: [Node], both: Int, first: Int, second: Int) -> Bool {
  0 <= both < nodes.size
    and 0 <= first < nodes.size
    and 0 <= second < nodes.size
    and (every other in 0..answer_counts.size {
      if asks(nodes, both, other) { asks(nodes, first, other) or asks(nodes, second, other) }
    })
    and every answers: List<Size> {
      if is_combination(answer_counts, answers) {
        outcome(nodes, both, answers)
          == either(outcome(nodes, first, answers), outcome(nodes, second, answers))
      }
    }
}

spec fn is_union_given(
  answer_counts: [Size],
  nodes: [Node],
  both: Int,
  first: Int,
  second: Int,
  question: Int,
  answer: Int,
) -> Bool {
  0 <= both < nodes.size
    and 0 <= first < nodes.size
    and 0 <= second < nodes.size
    and 0 <= question < answer_counts.size
    and (every other in 0..answer_counts.size {
      if asks(nodes, both, other) {
        other != question and (asks(nodes, first, other) or asks(nodes, second, other))
      }
    })
    and every answers: List<Size> {
      if is_combination(answer_counts, answers) and answers[question] == answer {
        outcome(nodes, both, answers)
          == either(outcome(nodes, first, answers), outcome(nodes, second, answers))
      }
    }
}

// Each question is in `order` once.
pub spec fn is_order(order: [Size], question_count: Int) -> Bool {
  (every question in order { question < question_count })
    and (every question in 0..question_count { order.any(listed => listed == question) })
    and has_no_repeats(order)
}

spec fn fits_from(row: Row, answers: [Size], order: [Size], start: Int) -> Bool {
  every at in max(start, 0)..order.size {
    order[at] < row.conditions.size
      and order[at] < answers.size
      and (row.conditions[order[at]] is not :one_of(allowed) or allowed.has(answers[order[at]]))
  }
}

pub spec fn follows_rows(answer_counts: [Size], nodes: [Node], id: Int, rows: [Row]) -> Bool {
  0 <= id < nodes.size and every answers: List<Size> {
    if is_combination(answer_counts, answers) {
      is_from_rows(outcome(nodes, id, answers), rows, answers)
    }
  }
}

pub spec fn is_from_rows(found: Outcome?, rows: [Row], answers: [Size]) -> Bool {
  match found {
    some(:action(action)) => any row in rows { row.fits(answers) and row.action == action }
    some(:not_covered) => every row in rows { not row.fits(answers) }
    none => false
  }
}

proof fn givens_are_kept(
  answer_counts: [Size],
  before: [Node],
  after: [Node],
  rest: Int,
  id: Int,
  question: Int,
  answer: Int,
) {
  about before.is_prefix_of(after), is_given(answer_counts, before, rest, id, question, answer)
  claim if before.is_prefix_of(after)
      and is_given(answer_counts, before, rest, id, question, answer) {
    is_given(answer_counts, after, rest, id, question, answer)
  }
}

proof fn unions_are_kept(
  answer_counts: [Size],
  before: [Node],
  after: [Node],
  both: Int,
  first: Int,
  second: Int,
) {
  about before.is_prefix_of(after), is_union(answer_counts, before, both, first, second)
  claim if before.is_prefix_of(after) and is_union(answer_counts, before, both, first, second) {
    is_union(answer_counts, after, both, first, second)
  }
}

pub proof fn never_asks_twice(diagram: Diagram, id: Int, answers: [Size]) {
  decreases id
  claim every question in asked(diagram.nodes, id, answers) { asks(diagram.nodes, id, question) }
  claim has_no_repeats(asked(diagram.nodes, id, answers))

  if diagram.nodes.get(id) is some(node)
      and node.shape is :fork(question, branches)
      and answers.get(question) is some(answer)
      and branches.get(answer) is some(next) {
    never_asks_twice(diagram, next, answers)
  }
}

pub proof fn routes_keep_the_order(diagram: Diagram, id: Int, answers: [Size]) {
  decreases id
  claim puts_first(diagram.order, asked(diagram.nodes, id, answers))

  if diagram.nodes.get(id) is some(node)
      and node.shape is :fork(question, branches)
      and answers.get(question) is some(answer)
      and branches.get(answer) is some(next) {
    routes_keep_the_order(diagram, next, answers)
    never_asks_twice(diagram, next, answers)
    prove every later in asked(diagram.nodes, next, answers) {
      later != question and place(diagram.order, question) <= place(diagram.order, later)
    }
  }
}

proof fn ignores_unasked(diagram: Diagram, id: Int, answers: [Size], question: Int, answer: Size) {
  require 0 <= question < answers.size and not asks(diagram.nodes, id, question)
  decreases id
  claim outcome(diagram.nodes, id, answers.with_item_at(question, answer))
    == outcome(diagram.nodes, id, answers)

  if diagram.nodes.get(id) is some(node)
      and node.shape is :fork(first, branches)
      and answers.get(first) is some(given)
      and branches.get(given) is some(next) {
    ignores_unasked(diagram, next, answers, question, answer)
  }
}

// What's left of `id` once `question` has this answer, if it's only asked first or not at all.
spec fn branch_for(nodes: [Node], id: Int, question: Int, answer: Int) -> Int {
  if nodes.get(id) is some(node) and node.shape is :fork(first, branches) and first == question {
    branches.get(answer) else id
  } else {
    id
  }
}

proof fn branches_are_alike(
  diagram: Diagram,
  first: Int,
  second: Int,
  question: Int,
  answer: Size,
) {
  require 0 <= question < diagram.answer_counts.size and answer < diagram.answer_counts[question]
  require 0 <= first < diagram.nodes.size and 0 <= second < diagram.nodes.size
  require are_alike(diagram, first, second)

  spec left = branch_for(diagram.nodes, first, question, answer)
  spec right = branch_for(diagram.nodes, second, question, answer)

  require not asks(diagram.nodes, left, question) and not asks(diagram.nodes, right, question)

  claim are_alike(diagram, left, right)

  prove every answers: List<Size> {
    if is_combination(diagram.answer_counts, answers) {
      outcome(diagram.nodes, left, answers) == outcome(diagram.nodes, right, answers)
    }
  } by {
    spec changed = answers.with_item_at(question, answer)
    prove outcome(diagram.nodes, first, changed) == outcome(diagram.nodes, second, changed)
    ignores_unasked(diagram, left, answers, question, answer)
  }
}

// The place of the question that a node asks first. An ending comes after them all.
spec fn level(diagram: Diagram, id: Int) -> Int {
  if diagram.nodes.get(id) is some(node) and node.shape is :fork(question, _) {
    place(diagram.order, question)
  } else {
    diagram.order.size
  }
}

// Under a standard order, each decision has just one node. Split two nodes on the earliest question
// that either asks. Their branches are alike, and so are the same nodes. No fork has all of its
// branches the same, so both ask that question, and then they have the same shape.
pub proof fn alike_nodes_are_one(diagram: Diagram, first: Int, second: Int) {
  require is_order(diagram.order, diagram.answer_counts.size)
  require 0 <= first < diagram.nodes.size and 0 <= second < diagram.nodes.size
  require are_alike(diagram, first, second)
  decreases first + second
  claim first == second

  earliest = if level(diagram, first) <= level(diagram, second) { first } else { second }
  if diagram.nodes[earliest].shape is :fork(question, _) {
    prove every answer in 0..diagram.answer_counts[question] {
      branch_for(diagram.nodes, first, question, answer)
        == branch_for(diagram.nodes, second, question, answer)
    } by {
      branches_are_alike(diagram, first, second, question, answer)
      alike_nodes_are_one(
        diagram,
        branch_for(diagram.nodes, first, question, answer),
        branch_for(diagram.nodes, second, question, answer),
      )
    }

    // A shape is only stored once.
    prove diagram.nodes[first].shape == diagram.nodes[second].shape
  } else {
    anyone = diagram.answer_counts.map(_ => Size(0))
    prove outcome(diagram.nodes, first, anyone) == outcome(diagram.nodes, second, anyone)
  }
}

// A fork has two different branches, and some caller can tell them apart.
pub proof fn fork_matters(diagram: Diagram, id: Int) {
  require has_no_twins(diagram) and 0 <= id < diagram.nodes.size
  claim if diagram.nodes[id].shape is :fork(question, _) { depends_on(diagram, id, question) }

  if diagram.nodes[id].shape is :fork(question, branches)
      and branches.find_where(branch => branch != branches[0]) is some(other) {
    prove not are_alike(diagram, branches[0], branches[other])
    prove every answers: List<Size> {
      if is_combination(diagram.answer_counts, answers)
          and outcome(diagram.nodes, branches[0], answers)
            != outcome(diagram.nodes, branches[other], answers) {
        depends_on(diagram, id, question)
      }
    } by {
      spec changed = answers.with_item_at(question, 0)
      ignores_unasked(diagram, branches[0], answers, question, 0)
      prove outcome(diagram.nodes, id, changed.with_item_at(question, other))
        != outcome(diagram.nodes, id, changed)
    }
  }
}

pub proof fn answer_leaves_fewer(diagram: Diagram, rest: Int, id: Int, question: Int, answer: Int) {
  require is_given(diagram.answer_counts, diagram.nodes, rest, id, question, answer)
  require asks(diagram.nodes, id, question)
  claim diagram.nodes[rest].open_count() < diagram.nodes[id].open_count()
}
