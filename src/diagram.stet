// A decision diagram: forks that ask a question, and endings. Equal nodes are stored once, and a
// fork whose branches are all the same is never made.
//
// Nodes are only ever added, so an id always means the same thing. A diagram may have one standard
// order in which it asks its questions. Then two nodes have the same id exactly when they give the
// same outcomes, which is how the chart finds what it can skip and share.
part proofs/diagram

import ./cases { Outcome, Row, Table }

pub type Id = Size
pub type Shape = ending(Outcome) | fork(question: Size, branches: List<Id>)

pub spec fn Shape.branches(self) -> [Id] {
  if self is :fork(_, branches) { branches } else { [] }
}

pub data Node {
  shape: Shape,
  asks: List<Bool>,  // for each question, whether it's asked here or further on
}

pub type Diagram {
  pub readonly answer_counts: List<Size>,
  pub readonly action_count: Size,
  pub readonly order: List<Size>,  // any questions that it leaves out come last, in any order
  pub readonly nodes: List<Node> = [],
  ids: Map<Shape, Id> = Map(),
  known_givens: Map<(Id, Size, Size), Id> = Map(),
  known_unions: Map<(Id, Id), Id> = Map(),
}
  claim every count in @answer_counts { count > 0 }
  claim every id in 0..@nodes.size { is_well_formed(@answer_counts, @nodes, @nodes[id], id) }
  claim every node in @nodes { is_in_order(@order, node) }
  claim every node in @nodes {
    node.shape is not :ending(:action(action)) or action < @action_count
  }
  claim every id, node in @nodes { @ids.get(node.shape) == id }
  claim every shape, id in @ids { id < @nodes.size and @nodes[id].shape == shape }
  claim every key, id in @known_givens { is_given(@answer_counts, @nodes, id, key.0, key.1, key.2) }
  claim every key, id in @known_unions { is_union(@answer_counts, @nodes, id, key.0, key.1) }

// Where a caller who gives these answers ends up, starting from `id`.
pub spec fn outcome(nodes: [Node], id: Int, answers: [Size]) -> Outcome? {
  decreases id

  match (try nodes.get(id)).shape {
    :ending(found) => found
    :fork(question, branches) => {
      next = try branches.get(try answers.get(question))
      if next < id { outcome(nodes, next, answers) } else { none }
    }
  }
}

// The questions that this caller is asked on the way.
pub spec fn asked(nodes: [Node], id: Int, answers: [Size]) -> [Size] {
  decreases id

  node = nodes.get(id) else return []
  :fork(question, branches) = node.shape else return []
  answer = answers.get(question) else return []
  next = branches.get(answer) else return []
  if next < id { [question] + asked(nodes, next, answers) } else { [] }
}

pub spec fn has_no_repeats(questions: [Size]) -> Bool {
  every late in 0..questions.size {
    every early in 0..late { questions[early] != questions[late] }
  }
}

// Before one of the `named` questions, there are only those that were named before it.
pub spec fn puts_first(named: [Size], questions: [Size]) -> Bool {
  every late in 0..questions.size {
    every at in 0..named.size {
      if questions[late] == named[at] {
        every early in 0..late {
          any before in 0..at { questions[early] == named[before] }
        }
      }
    }
  }
}

pub spec fn is_combination(answer_counts: [Size], answers: [Size]) -> Bool {
  answers.size == answer_counts.size
    and every question in 0..answers.size { answers[question] < answer_counts[question] }
}

// Every caller has the same outcome from either node.
pub spec fn are_alike(diagram: Diagram, first: Int, second: Int) -> Bool {
  every answers: List<Size> {
    if is_combination(diagram.answer_counts, answers) {
      outcome(diagram.nodes, first, answers) == outcome(diagram.nodes, second, answers)
    }
  }
}

// From this node, there's a caller who would have another outcome with another answer to
// `question`.
pub spec fn depends_on(diagram: Diagram, id: Int, question: Int) -> Bool {
  0 <= question < diagram.answer_counts.size and any answers: List<Size> {
    is_combination(diagram.answer_counts, answers)
      and any other in 0..diagram.answer_counts[question] {
        outcome(diagram.nodes, id, answers.with_item_at(question, other))
          != outcome(diagram.nodes, id, answers)
      }
  }
}

// How many questions a node may still ask.
pub fn Node.open_count(self) -> Int { @asks.count(is_asked => is_asked) }

// The diagram has the table's questions and actions.
pub spec fn Diagram.is_for(self, table: Table) -> Bool {
  @action_count == table.actions.size
    and @answer_counts.size == table.questions.size
    and every at, question in table.questions { @answer_counts[at] == question.answers.size }
}

pub spec fn has_no_twins(diagram: Diagram) -> Bool {
  every late in 0..diagram.nodes.size {
    every early in 0..late { not are_alike(diagram, early, late) }
  }
}

pub spec fn is_branch_of(diagram: Diagram, next: Int, id: Int) -> Bool {
  diagram.nodes.get(id) is some(node) and any branch in node.shape.branches() { branch == next }
}

pub spec fn has_way_in(diagram: Diagram, id: Int) -> Bool {
  any fork in 0..diagram.nodes.size { is_branch_of(diagram, id, fork) }
}

// Starts with no nodes, and doesn't read the table's rows.
pub fn Diagram.new(table: Table, order: [Size]) -> Diagram {
  claim result.is_for(table) and result.order == order and result.nodes.is_empty()

  answer_counts = table.questions.map(question => Size(question.answers.size))
  Diagram { answer_counts, action_count: table.actions.size, order }
}

fn Diagram.add(edit self, take node: Node) -> Id {
  proved require is_well_formed(@answer_counts, @nodes, node, @nodes.size)
  proved require is_in_order(@order, node) and not @ids.has(node.shape)
  proved require node.shape is not :ending(:action(action)) or action < @action_count
  claim grew(old self, self) and result == old @nodes.size
  claim @nodes.size == result + 1 and @nodes[result] == old node

  spec before = @nodes
  @ids[node.shape] = @nodes.size
  @nodes.push(node)
  prove before.is_prefix_of(@nodes)
  @nodes.size - 1
}

pub fn Diagram.ending(edit self, found: Outcome) -> Id {
  proved require found is not :action(action) or action < @action_count
  claim grew(old self, self) and result < @nodes.size
  claim @nodes[result].shape == :ending(found)
  claim every id in (old @nodes.size)..@nodes.size { id == result }

  shape = Shape.ending(found)
  @ids.get(shape) else @add(Node { shape, asks: List.filled(@answer_counts.size, false) })
}

// Returns a node that asks `question`, and goes on to the branch for its answer.
pub fn Diagram.fork(edit self, question: Size, branches: [Id]) -> Id {
  proved require question < @answer_counts.size and branches.size == @answer_counts[question]
  proved require every branch in branches {
    branch < @nodes.size and not asks(@nodes, branch, question)
  }

  proved require every branch in branches { may_come_first(@order, question, @nodes[branch]) }

  claim grew(old self, self) and result < @nodes.size
  claim every id in (old @nodes.size)..@nodes.size { id == result }
  claim every answers: List<Size> {
    if is_combination(@answer_counts, answers) {
      outcome(@nodes, result, answers) == outcome(old @nodes, branches[answers[question]], answers)
    }
  }

  claim every branch in branches { branch == result or is_branch_of(self, branch, result) }
  claim every other in 0..@answer_counts.size {
    if asks(@nodes, result, other) {
      other == question or any branch in branches { asks(old @nodes, branch, other) }
    }
  }

  if branches.all(branch => branch == branches[0]) { return branches[0] }
  shape = Shape.fork(question, branches)
  if @ids.get(shape) is some(id) { return id }

  asked_below = List.filled_by(
    @answer_counts.size,
    other => other == question or branches.any(branch => @nodes[branch].asks[other]),
  )
  @add(Node { shape, asks: asked_below })
}

// Returns what's left to decide of `id`, once `question` has this answer.
pub fn Diagram.given(edit self, id: Id, question: Size, answer: Size) -> Id {
  require id < @nodes.size
  require question < @answer_counts.size and answer < @answer_counts[question]
  decreases id
  claim never panics except ["deep recursion"]
  claim terminates
  claim grew(old self, self)
  claim is_given(@answer_counts, @nodes, result, id, question, answer)

  if not @nodes[id].asks[question] { return id }
  :fork(first, branches) = copy @nodes[id].shape else panic("an ending asks nothing")
  if first == question { return branches[answer] }
  if @known_givens.get((id, question, answer)) is some(known) { return known }

  var narrowed = List<Id>()
  for at, branch in branches {
    invariant grew(old self, self) and narrowed.size == at
    invariant every done in 0..at {
      is_given(@answer_counts, @nodes, narrowed[done], branches[done], question, answer)
    }

    narrowed.push(@given(branch, question, answer))
  }

  rest = @fork(first, narrowed)
  @known_givens[(id, question, answer)] = rest
  rest
}

// Returns a node with the actions of both. Where each has an action, the first one's is kept.
fn Diagram.union(edit self, first: Id, second: Id) -> Id {
  proved require first < @nodes.size and second < @nodes.size
  proved require is_order(@order, @answer_counts.size)
  decreases @order.size - min(level(self, first), level(self, second))
  claim never panics except ["deep recursion"]
  claim terminates
  claim grew(old self, self)
  claim is_union(@answer_counts, @nodes, result, first, second)

  if @nodes[first].shape is :ending(found) {
    return if found is :action(_) { first } else { second }
  }

  if first == second or @nodes[second].shape is :ending(:not_covered) { return first }
  if @known_unions.get((first, second)) is some(known) { return known }

  prove @nodes[first].shape is :fork(top, _)
    and asks(@nodes, first, top)
    and place(@order, top) < @order.size
  prove any next in @order { @nodes[first].asks[next] }
  question = @order.first_where(next => @nodes[first].asks[next] or @nodes[second].asks[next])
    else panic("a fork asks something")
  prove place(@order, question) < @order.size
  prove every other in 0..@answer_counts.size {
    if other != question and (asks(@nodes, first, other) or asks(@nodes, second, other)) {
      place(@order, other) > place(@order, question)
    }
  }

  prove place(@order, question) >= min(level(self, first), level(self, second))

  var branches = List<Id>()
  for answer in 0..@answer_counts[question] {
    invariant grew(old self, self) and branches.size == answer
    invariant every done in 0..answer {
      is_union_given(@answer_counts, @nodes, branches[done], first, second, question, done)
    }

    rest_of_first = @given(first, question, answer)
    rest_of_second = @given(second, question, answer)
    prove level(self, rest_of_first) > place(@order, question)
    prove level(self, rest_of_second) > place(@order, question)
    branches.push(@union(rest_of_first, rest_of_second))
  }

  both = @fork(question, branches)
  @known_unions[(first, second)] = both
  both
}

fn Diagram.from_row(edit self, row: Row) -> Id {
  proved require row.action < @action_count
  proved require row.conditions.size == @answer_counts.size
    and is_order(@order, @answer_counts.size)
  claim grew(old self, self) and result < @nodes.size
  claim every answers: List<Size> {
    if is_combination(@answer_counts, answers) {
      outcome(@nodes, result, answers)
        == if row.fits(answers) { Outcome.action(row.action) } else { Outcome.not_covered }
    }
  }

  not_covered = @ending(:not_covered)
  var rest = @ending(:action(row.action))
  for at in reverse 0..@order.size {
    invariant grew(old self, self) and rest < @nodes.size and not_covered < @nodes.size
    invariant @nodes[not_covered].shape == :ending(:not_covered)
    invariant every early in 0..at { not asks(@nodes, rest, @order[early]) }
    invariant every answers: List<Size> {
      if is_combination(@answer_counts, answers) {
        outcome(@nodes, rest, answers)
          == if fits_from(row, answers, @order, at) {
            Outcome.action(row.action)
          } else {
            Outcome.not_covered
          }
      }
    }

    question = @order[at]
    branches = List.filled_by(
      @answer_counts[question],
      answer => if row.conditions[question].allows(answer) { rest } else { not_covered },
    )
    rest = @fork(question, branches)
  }

  rest
}

// Returns a node that does what the rows say.
pub fn Diagram.from_rows(edit self, rows: [Row]) -> Id {
  proved require is_order(@order, @answer_counts.size)
  proved require every row in rows {
    row.conditions.size == @answer_counts.size and row.action < @action_count
  }

  decreases rows.size
  claim never panics except ["deep recursion"]
  claim terminates
  claim grew(old self, self) and result < @nodes.size
  claim follows_rows(@answer_counts, @nodes, result, rows)

  if rows.is_empty() { return @ending(:not_covered) }
  if rows.size == 1 { return @from_row(rows[0]) }

  // Joining halves makes far fewer nodes than adding one row at a time.
  half = rows.size / 2
  top = @from_rows(rows[..half])
  bottom = @from_rows(rows[half..])
  @union(top, bottom)
}
