// Chooses the question to ask at each fork.
//
// The aim is a short average call and a small chart. Finding the very best order takes exponential
// time, so the search looks one question ahead, then two, and so on, until it has seen every order
// or used up its allowance. Past that horizon it guesses. The allowance counts steps and not
// seconds, so a table always gives the same chart.
import ./cases { Row, Table }
import ./diagram { Diagram, Id, Node, asks, grew }
import ./traffic { Arrow, Traffic }

// A fork's allowance is its share of the calls times the first of these, plus the second.
const steps_for_all_calls = 1_000_000.0
const steps_for_any_fork = 20_000.0

// Costs are in questions per call. So a fork earns its place if it saves a question on 1 call
// in 50. The search counts a shared fork again for each fork that leads to it.
const cost_of_a_fork = 0.02

// The same sum can be rounded differently in another order, and that's still a tie.
fn is_cheaper(cost: F64, other: F64) -> Bool { cost < other * (1.0 - 1e-12) }

type Choice { question: Size, cost: F64 }

// What's left to decide, how far to look ahead, and each row's share of the calls, as bits.
type Situation { id: Id, horizon: Int, flows: List<(Size, u64)> }

type OutOfSteps {}

type Search {
  table: read Table,
  costs: Map<Situation, F64> = Map(),
  splits: Int = 0,
  step_limit: Int? = none,
}

// New nodes count as steps, so the allowance limits the search's memory too.
fn Search.steps(self, draft: Diagram) -> Int { @splits + draft.nodes.size }

fn open_count(draft: Diagram, id: Id) -> Int { draft.nodes[id].asks.count(is_asked => is_asked) }

// A guess at how many more questions a row's callers will be asked: those that the row cares about.
fn guess_questions(row: Row, node: Node) -> F64 {
  var count = 0
  for question, condition in row.conditions {
    if node.asks[question] and condition is :one_of(_) { count += 1 }
  }

  F64(count)
}

// Each open question needs a fork, and it takes about one fork to tell each row from the others.
fn Search.guess_cost(self, draft: Diagram, id: Id, calls: Traffic) -> F64 {
  questions =
    calls.flows.sum(flow => flow.share * guess_questions(@table.rows[flow.row], draft.nodes[id]))
  forks = max(open_count(draft, id), calls.flows.size - 1)
  questions + cost_of_a_fork * F64(forks)
}

// The arrows that `id` would have if it asked this question first.
fn exits_for(edit draft: Diagram, id: Id, question: Size) -> List<Arrow> {
  claim grew(old draft, draft)

  var branches = List<Id>()
  for answer in 0..draft.answer_counts[question] {
    branches.push(draft.given(id, question, answer))
  }

  traffic.arrows(branches)
}

fn Search.cost(edit self, edit draft: Diagram, id: Id, calls: Traffic, horizon: Int) -> F64 {
  claim grew(old draft, draft)

  if draft.nodes[id].shape is :ending(_) { return 0.0 }
  if horizon == 0 { return @guess_cost(draft, id, calls) }

  situation = Situation {
    id,
    horizon: min(horizon, open_count(draft, id)),
    flows: calls.flows.map(flow => (flow.row, flow.share.bits())),
  }

  if @costs.get(situation) is some(known) { return known }
  if @step_limit is some(limit) and @steps(draft) > limit { fail OutOfSteps {} }

  cost = @best_within(edit draft, id, calls, situation.horizon).cost
  @costs[situation] = cost
  cost
}

// A tie goes to the question that comes first in the table.
fn Search.best_within(
  edit self,
  edit draft: Diagram,
  id: Id,
  calls: Traffic,
  horizon: Int,
) -> Choice {
  claim grew(old draft, draft)
  claim if succeeds { asks(draft.nodes, id, result.question) }

  var best: Choice? = none
  for question in 0..draft.answer_counts.size {
    if not draft.nodes[id].asks[question] { continue }

    @splits += calls.flows.size + draft.answer_counts[question]
    exits = exits_for(edit draft, id, question)
    var cost = calls.share() + cost_of_a_fork
    for at, part in calls.split(@table, question, exits) {
      cost += @cost(edit draft, exits[at].to, part, horizon - 1)
    }

    if best is not some(so_far) or is_cheaper(cost, so_far.cost) {
      best = Choice { question, cost }
    }
  }

  best else panic("a fork asks something")
}

fn Search.best_question(edit self, edit draft: Diagram, id: Id, calls: Traffic) -> Size {
  claim grew(old draft, draft) and asks(draft.nodes, id, result)

  @step_limit = none
  var best = @best_within(edit draft, id, calls, 1) catch _ { panic("there's no limit yet") }

  allowance = (steps_for_all_calls * calls.share() + steps_for_any_fork).to_int()
    else panic("a share is from 0 to 1")
  @step_limit = @steps(draft) + allowance
  for horizon in 2..=open_count(draft, id) {
    best = @best_within(edit draft, id, calls, horizon) catch _ { break }
  }

  best.question
}

// Returns the question to ask for `start`, and for each fork that those questions lead to.
pub fn choose_questions(edit draft: Diagram, start: Id, table: Table) -> Map<Id, Size> {
  claim grew(old draft, draft)
  claim every id, question in result { asks(draft.nodes, id, question) }

  // Forks wait by how many questions they have left. Each answer leaves fewer, so a fork that
  // several routes share has all of its calls by the time that it's planned.
  var waiting = List.filled(open_count(draft, start) + 1, Map<Id, List<Traffic>>())
  waiting[open_count(draft, start)][start] = [Traffic.all(table)]

  var search = Search { table }, chosen = Map<Id, Size>()
  for left in reverse 1..waiting.size {
    for id, arrivals in replace(edit waiting[left], Map()) {
      calls = Traffic.join(arrivals)
      question = search.best_question(edit draft, id, calls)
      chosen[id] = question
      exits = exits_for(edit draft, id, question)
      for at, part in calls.split(table, question, exits) {
        next = exits[at].to
        waiting[open_count(draft, next)].get_or_insert(next, []).push(part)
      }
    }
  }

  chosen
}
