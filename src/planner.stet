// Chooses the question to ask at each fork.
//
// The questions that the supervisor named come first, wherever they matter. The rest are chosen.
//
// The aim is a short average call and a small chart. Finding the very best order takes exponential
// time, so the search looks one question ahead, then two, and so on, until it has seen every order
// or used up its allowance. Past that horizon it guesses. The allowance counts steps and not
// seconds, so a table always gives the same chart.
//
// The search can't see which forks will be shared, so its plan is only a proposal. Plans are
// compared by what their charts really cost.
part reordering, proofs/planner

import ./cases { Row, Table }
import ./diagram { Diagram, Id, Node, asks, grew, is_given, may_come_first }
import ./traffic { Traffic }

// A fork's allowance is its share of the calls times the first of these, plus the second. It
// shrinks as the third is used up, so that no number of forks can take more than that.
const steps_for_all_calls = 1_000_000.0
const steps_for_any_fork = 20_000.0
const steps_for_a_search = 8_000_000.0

// Each fork looks one question ahead whatever its allowance, until the draft has this many nodes.
const max_nodes = 1_500_000

// Costs are in questions per call. So a fork earns its place if it saves a question on 1 call
// in 50. The search counts a shared fork again for each fork that leads to it.
const cost_of_a_fork = 0.02

// The same sum can be rounded differently in another order, and that's still a tie.
fn is_cheaper(cost: F64, other: F64) -> Bool { cost < other * (1.0 - 1e-12) }

// The question to ask at a fork, and what each answer leaves to decide.
pub data Step { question: Size, branches: List<Id> }

pub spec fn Step.splits(self, draft: Diagram, id: Int) -> Bool {
  asks(draft.nodes, id, @question)
    and @question < draft.answer_counts.size
    and @branches.size == draft.answer_counts[@question]
    and every answer, rest in @branches {
      is_given(draft.answer_counts, draft.nodes, rest, id, @question, answer)
        and draft.nodes[rest].open_count() < draft.nodes[id].open_count()
    }
}

pub spec fn is_planned(plan: Map<Id, Step>, draft: Diagram, id: Int) -> Bool {
  0 <= id < draft.nodes.size and (draft.nodes[id].shape is :ending(_) or plan.has(id))
}

pub spec fn is_plan(plan: Map<Id, Step>, draft: Diagram, start: Int, named: [Size]) -> Bool {
  is_planned(plan, draft, start) and every id, step in plan {
    step.splits(draft, id)
      and may_come_first(named, step.question, draft.nodes[id])
      and every next in step.branches { is_planned(plan, draft, next) }
  }
}

type Choice { question: Size, cost: F64 }

// What's left to decide, how far to look ahead, and each row's share of the calls, as bits.
type Situation { id: Id, horizon: Int, flows: List<(Size, u64)> }

type OutOfSteps {}

type Search {
  table: read Table,
  named: [Size],  // the questions that come before all others, in order
  costs: Map<Situation, F64> = Map(),
  splits: F64 = 0.0,  // a count, in a type that can't overflow
  step_limit: F64? = none,
  steps_left: F64 = steps_for_a_search,
}

// New nodes count as steps, so a fork's allowance limits the memory that it adds too.
fn Search.steps(self, draft: Diagram) -> F64 { @splits + F64(draft.nodes.size) }

fn Search.allowance(self, calls: Traffic) -> F64 {
  full = steps_for_all_calls * calls.share() + steps_for_any_fork
  (full * @steps_left / steps_for_a_search).floor()
}

// A guess at how many more questions a row's callers will be asked: those that the row cares about.
fn guess_questions(row: Row, node: Node) -> F64 {
  var count = 0
  for question, condition in row.conditions {
    if node.asks[question] and condition is :one_of(_) { count += 1 }
  }

  F64(count)
}

// Each open question needs a fork, and it takes about one fork to tell each row from the others.
fn Search.guess_cost(self, draft: Diagram, id: Id, calls: Traffic) -> F64 {
  proved require @can_weigh(draft, id, calls)
  claim never panics

  questions =
    calls.flows.sum(flow => flow.share * guess_questions(@table.rows[flow.row], draft.nodes[id]))
  forks = max(draft.nodes[id].open_count(), calls.flows.size - 1)
  questions + cost_of_a_fork * F64(forks)
}

// What `id` would do if it asked this question first.
fn step_for(edit draft: Diagram, id: Id, question: Size) -> Step {
  proved require asks(draft.nodes, id, question)
  claim never panics except ["deep recursion"]
  claim terminates
  claim grew(old draft, draft) and result.question == question and result.splits(draft, id)

  var branches = List<Id>()
  for answer in 0..draft.answer_counts[question] {
    invariant grew(old draft, draft) and branches.size == answer
    invariant every done, rest in branches {
      is_given(draft.answer_counts, draft.nodes, rest, id, question, done)
    }

    branches.push(draft.given(id, question, answer))
  }

  prove every answer, rest in branches {
    draft.nodes[rest].open_count() < draft.nodes[id].open_count()
  } by {
    diagram.answer_leaves_fewer(draft, rest, id, question, answer)
  }

  Step { question, branches }
}

fn Search.cost(edit self, edit draft: Diagram, id: Id, calls: Traffic, horizon: Int) -> F64 {
  proved require @can_weigh(draft, id, calls) and horizon >= 0
  decreases (horizon, 1)
  claim never panics except ["deep recursion"]
  claim terminates
  claim @table == old @table and identical(@step_limit, old @step_limit)
  claim if @step_limit is none { succeeds }
  claim grew(old draft, draft)

  if draft.nodes[id].shape is :ending(_) { return 0.0 }
  if horizon == 0 { return @guess_cost(draft, id, calls) }

  situation = Situation {
    id,
    horizon: min(horizon, draft.nodes[id].open_count()),
    flows: calls.flows.map(flow => (flow.row, flow.share.bits())),
  }

  if @costs.get(situation) is some(known) { return known }
  if @step_limit is some(limit) and @steps(draft) > limit { fail OutOfSteps {} }

  cost = @best_within(edit draft, id, calls, situation.horizon).cost
  @costs[situation] = cost
  cost
}

// A tie goes to the question that comes first in the table.
fn Search.best_within(
  edit self,
  edit draft: Diagram,
  id: Id,
  calls: Traffic,
  horizon: Int,
) -> Choice {
  proved require @can_weigh(draft, id, calls)
    and horizon > 0
    and draft.nodes[id].shape is :fork(_, _)
  decreases (horizon, 0)
  claim never panics except ["deep recursion"]
  claim terminates
  claim @table == old @table and identical(@step_limit, old @step_limit)
  claim if @step_limit is none { succeeds }
  claim grew(old draft, draft)
  claim if succeeds { asks(draft.nodes, id, result.question) }

  var best: Choice? = none
  for question in 0..draft.answer_counts.size {
    invariant best is not none
      or every earlier in 0..question { not asks(draft.nodes, id, earlier) }

    if not draft.nodes[id].asks[question] { continue }

    @splits += F64(calls.flows.size + draft.answer_counts[question])
    exits = traffic.arrows(step_for(edit draft, id, question).branches)
    var cost = calls.share() + cost_of_a_fork
    for at, part in calls.split(@table, question, exits) {
      cost += @cost(edit draft, exits[at].to, part, horizon - 1)
    }

    if best is not some(so_far) or is_cheaper(cost, so_far.cost) {
      best = Choice { question, cost }
    }
  }

  best else panic("a fork asks something")
}

fn Search.best_question(edit self, edit draft: Diagram, id: Id, calls: Traffic) -> Size {
  proved require @can_weigh(draft, id, calls) and draft.nodes[id].shape is :fork(_, _)
  claim never panics except ["deep recursion"]
  claim terminates
  claim @table == old @table
  claim grew(old draft, draft) and asks(draft.nodes, id, result)

  @step_limit = none
  var best = @best_within(edit draft, id, calls, 1) catch _ { panic("there's no limit yet") }

  steps_before = @steps(draft)
  @step_limit = steps_before + @allowance(calls)
  for horizon in 2..=draft.nodes[id].open_count() {
    best = @best_within(edit draft, id, calls, horizon) catch _ { break }
  }

  @steps_left -= @steps(draft) - steps_before
  best.question
}

// The calls that have reached each node so far, by how many questions the node has left.
type Waiting = List<Map<Id, List<Traffic>>>

// Passes a fork's calls on to its branches.
fn pass_on(edit waiting: Waiting, step: Step, calls: Traffic, draft: Diagram, table: Table) {
  proved require draft.is_for(table) and calls.is_from(table)
  proved require step.question < draft.answer_counts.size
    and step.branches.size == draft.answer_counts[step.question]
  proved require every next in step.branches {
    next < draft.nodes.size and draft.nodes[next].open_count() < waiting.size
  }

  proved require every left, nodes in waiting { holds_nodes(nodes, left, draft, table) }
  claim never panics
  claim waiting.size == old waiting.size
    and every left, nodes in waiting { holds_nodes(nodes, left, draft, table) }
  claim every left, nodes in old waiting {
    every id, _ in nodes { waiting[left].has(id) }
  }

  claim every next in step.branches { waiting[draft.nodes[next].open_count()].has(next) }

  exits = traffic.arrows(step.branches)
  for at, part in calls.split(table, step.question, exits) {
    invariant waiting.size == old waiting.size
      and every left, nodes in waiting { holds_nodes(nodes, left, draft, table) }
    invariant every left, nodes in old waiting {
      every id, _ in nodes { waiting[left].has(id) }
    }

    invariant every exit in exits[..at] { waiting[draft.nodes[exit.to].open_count()].has(exit.to) }

    next = exits[at].to
    waiting[draft.nodes[next].open_count()].get_or_insert(next, []).push(part)
  }
}

// The first of these questions that a node still asks.
fn first_open(node: Node, questions: [Size]) -> Size? {
  questions.first_where(question => node.asks.get(question) == true)
}

// How a plan chooses its questions, once no named one is left. Where this gives none, a fork asks
// what the draft does.
type Method =
  | search(until_cost: F64)  // Past that cost, there's no point in going on with the search.
  | in_order(List<Size>)
  | keep(read Map<Id, Step>)

fn Search.question_by(
  edit self,
  edit draft: Diagram,
  id: Id,
  calls: Traffic,
  method: Method,
  cost_so_far: F64,
) -> Size {
  proved require @can_weigh(draft, id, calls) and draft.nodes[id].shape is :fork(_, _)
  claim never panics except ["deep recursion"]
  claim terminates
  claim @table == old @table
  claim grew(old draft, draft) and asks(draft.nodes, id, result)
  claim may_come_first(@named, result, draft.nodes[id])

  if first_open(draft.nodes[id], @named) is some(question) { return question }
  if method is :search(until_cost) and cost_so_far < until_cost and draft.nodes.size < max_nodes {
    return @best_question(edit draft, id, calls)
  }

  node = draft.nodes[id]
  :fork(drafted, _) = node.shape else panic("only a fork asks anything")
  wanted: [Size] = match method {
    :search(_) => []
    :in_order(order) => order
    :keep(steps) => if steps.get(id) is some(step) { [step.question] } else { [] }
  }

  first_open(node, wanted) else drafted
}

// The step to take at one node, and at each fork that those steps lead to. The cost counts each
// fork once.
type Plan { steps: Map<Id, Step>, calls: Map<Id, Traffic>, cost: F64 }

fn Search.plan(
  edit self,
  edit draft: Diagram,
  start: Id,
  start_calls: Traffic,
  method: Method,
) -> Plan {
  proved require @can_weigh(draft, start, start_calls)
  claim never panics except ["deep recursion"]
  claim terminates
  claim @table == old @table
  claim grew(old draft, draft) and result.is_for(draft, start, @table, @named)

  // Each answer leaves fewer questions, so a fork that several routes share has all of its calls by
  // the time that it's planned.
  var waiting = List.filled(draft.nodes[start].open_count() + 1, Map<Id, List<Traffic>>())
  waiting[draft.nodes[start].open_count()][start] = [start_calls]

  table = @table
  var chosen = Map<Id, Step>(), calls_at = Map<Id, Traffic>(), cost = 0.0
  spec var reached: List<Id> = [start]
  for left in reverse 1..waiting.size {
    invariant grew(old draft, draft)
      and @table == table
      and left <= waiting.size
      and reached.has(start)
    invariant holds_calls(calls_at, draft, table)
    invariant every count, nodes in waiting { holds_nodes(nodes, count, draft, table) }
    invariant every id, step in chosen {
      step.splits(draft, id)
        and may_come_first(@named, step.question, draft.nodes[id])
        and every next in step.branches { reached.has(next) }
    }

    invariant every id in reached { chosen.has(id) or is_waiting(waiting, left, id) }

    ready = replace(edit waiting[left], Map())
    for id, arrivals in ready {
      invariant grew(old draft, draft)
        and @table == table
        and left < waiting.size
        and reached.has(start)
      invariant holds_nodes(ready, left, draft, table) and holds_calls(calls_at, draft, table)
      invariant every count, nodes in waiting { holds_nodes(nodes, count, draft, table) }
      invariant every fork, step in chosen {
        step.splits(draft, fork)
          and may_come_first(@named, step.question, draft.nodes[fork])
          and every next in step.branches { reached.has(next) }
      }

      invariant every next in reached {
        chosen.has(next) or _rest.has(next) or is_waiting(waiting, left, next)
      }

      calls = Traffic.join(arrivals)
      question = @question_by(edit draft, id, calls, method, cost)
      step = step_for(edit draft, id, question)
      pass_on(edit waiting, step, calls, draft, table)
      spec reached = reached + step.branches
      chosen[id] = step
      cost += calls.share() + cost_of_a_fork
      @splits += F64(calls.flows.size + step.branches.size)
      calls_at[id] = calls
    }
  }

  // What's still waiting has no questions left, so it's an ending.
  prove every id in reached { chosen.has(id) or waiting[0].has(id) }
  prove every id in reached { is_planned(chosen, draft, id) }
  Plan { steps: chosen, calls: calls_at, cost }
}

// Returns the step to take at `start`, and at each fork that those steps lead to.
pub fn choose_questions(
  edit draft: Diagram,
  start: Id,
  table: Table,
  named: [Size],
) -> Map<Id, Step> {
  proved require draft.is_for(table) and start < draft.nodes.size
  claim never panics except ["deep recursion"]
  claim terminates
  claim grew(old draft, draft) and is_plan(result, draft, start, named)

  calls = Traffic.all(table)
  var search = Search { table, named }
  drafted = search.plan(edit draft, start, calls, :in_order([]))
  searched = search.plan(edit draft, start, calls, :search(drafted.cost))
  cheaper = if is_cheaper(drafted.cost, searched.cost) { drafted } else { searched }
  improve(edit draft, start, table, named, cheaper).steps
}
