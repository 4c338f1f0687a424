// Improves a plan by making its routes agree.
//
// Routes can only share their later forks if they leave the same questions until last. So each fork
// tries asking everything below it in one order, and keeps that if the whole chart is then cheaper.
// The forks below it go next, and may each find a better order of their own.
part of planner

// How many unfinished orders to keep, in each attempt. The last is enough for every order of 8
// questions.
const beam_widths: [Size; 3] = [1, 8, 70]

// The first few questions of an order, what they cost, and the calls at the forks that they lead
// to.
type Opening { order: List<Size>, cost: F64, reached: Map<Id, Traffic> }

// No way of going on can cost less.
fn Opening.least_cost(self) -> F64 {
  @cost + @reached.values().sum(calls => calls.share() + cost_of_a_fork)
}

// Whether some fork that it leads to still asks this question.
fn Opening.leaves_open(self, draft: Diagram, question: Size) -> Bool {
  @reached.any((id, _) => draft.nodes[id].asks.get(question) == true)
}

fn Search.ask_next(edit self, edit draft: Diagram, opening: Opening, question: Size) -> Opening {
  proved require draft.is_for(@table) and holds_calls(opening.reached, draft, @table)
  proved require question < draft.answer_counts.size
  claim never panics except ["deep recursion"]
  claim terminates
  claim @table == old @table and grew(old draft, draft)
  claim holds_calls(result.reached, draft, @table)

  var arrivals = Map<Id, List<Traffic>>(), cost = opening.cost
  for id, calls in opening.reached {
    invariant @table == old @table and grew(old draft, draft)
    invariant every next, parts in arrivals {
      next < draft.nodes.size and every some_calls in parts { some_calls.is_from(@table) }
    }

    @splits += F64(calls.flows.size + draft.answer_counts[question])
    if not draft.nodes[id].asks[question] {
      arrivals.get_or_insert(id, []).push(calls)
      continue
    }

    cost += calls.share() + cost_of_a_fork
    exits = traffic.arrows(step_for(edit draft, id, question).branches)
    for at, part in calls.split(@table, question, exits) {
      invariant every next, parts in arrivals {
        next < draft.nodes.size and every some_calls in parts { some_calls.is_from(@table) }
      }

      next = exits[at].to
      if draft.nodes[next].shape is :fork(_, _) { arrivals.get_or_insert(next, []).push(part) }
    }
  }

  var reached = Map<Id, Traffic>()
  for id, parts in arrivals { reached[id] = Traffic.join(parts) }
  Opening { order: opening.order + [question], cost, reached }
}

// The ways to add one question to these openings that may cost less than `to_beat`. What's left to
// decide only depends on which questions were asked, so just their cheapest order is kept.
fn Search.extend(
  edit self,
  edit draft: Diagram,
  openings: [Opening],
  to_beat: F64,
) -> List<Opening> {
  proved require draft.is_for(@table) and are_openings(openings, draft, @table)
  claim never panics except ["deep recursion"]
  claim terminates
  claim @table == old @table and grew(old draft, draft)
  claim if succeeds { are_openings(result, draft, @table) }

  var found = Map<List<Size>, Opening>()
  for opening in openings {
    next_named = @named.first_where(question => opening.leaves_open(draft, question))
    for question in 0..draft.answer_counts.size {
      invariant every _, kept in found { holds_calls(kept.reached, draft, @table) }

      if next_named is some(due) and question != due { continue }
      if not opening.leaves_open(draft, question) { continue }
      if @step_limit is some(limit) and @steps(draft) > limit { fail OutOfSteps {} }

      longer = @ask_next(edit draft, opening, question)
      asked = longer.order.sorted()
      if is_cheaper(longer.least_cost(), to_beat)
          and (found.get(asked) is not some(rival) or is_cheaper(longer.cost, rival.cost)) {
        found[asked] = longer
      }
    }
  }

  found.values()
}

fn Search.guess_total(self, draft: Diagram, opening: Opening) -> F64 {
  proved require draft.is_for(@table) and holds_calls(opening.reached, draft, @table)
  claim never panics

  var total = opening.cost
  for id, calls in opening.reached { total += @guess_cost(draft, id, calls) }
  total
}

// The openings that look cheapest, in the table's order of questions, since that settles a tie.
fn Search.most_promising(self, draft: Diagram, openings: [Opening], count: Size) -> List<Opening> {
  proved require draft.is_for(@table) and are_openings(openings, draft, @table)
  claim never panics
  claim are_openings(result, draft, @table)

  var guesses = List<F64>()
  for opening in openings { guesses.push(@guess_total(draft, opening)) }
  ranked = List.filled_by(openings.size, at => Size(at)).sorted_by(at => guesses[at])
  ranked.first_items(count).map(at => openings[at]).sorted_by(opening => opening.order[..])
}

// Looks for one order for all that's below a fork, which costs less than `to_beat`.
fn Search.cheaper_order(
  edit self,
  edit draft: Diagram,
  id: Id,
  calls: Traffic,
  to_beat: F64,
) -> List<Size>? {
  proved require @can_weigh(draft, id, calls)
  claim never panics except ["deep recursion"]
  claim terminates
  claim @table == old @table and grew(old draft, draft)

  var best: List<Size>? = none, least = to_beat
  for width in beam_widths {
    invariant @table == old @table and grew(old draft, draft)

    var openings: List<Opening> = [
      Opening { order: [], cost: 0.0, reached: Map.of_pairs([(id, calls)]) },
    ]
    var saw_all = true
    for _ in 0..draft.nodes[id].open_count() {
      invariant @table == old @table and grew(old draft, draft)
      invariant are_openings(openings, draft, @table)

      openings = @extend(edit draft, openings, least) catch _ { return best }
      for opening in openings {
        if opening.reached.is_empty() and is_cheaper(opening.cost, least) {
          (best, least) = (opening.order, opening.cost)
        }
      }

      if openings.size > width { saw_all = false }
      openings = @most_promising(draft, openings, width)
    }

    if saw_all { break }
  }

  best
}

// The plan with one order for all that's below this fork, if that makes the whole chart cheaper.
fn Search.reordered(
  edit self,
  edit draft: Diagram,
  start: Id,
  plan: Plan,
  id: Id,
  calls: Traffic,
) -> Plan? {
  proved require @can_weigh(draft, id, calls) and start < draft.nodes.size
  claim never panics except ["deep recursion"]
  claim terminates
  claim @table == old @table and grew(old draft, draft)
  claim if result is some(better) { better.is_for(draft, start, @table, @named) }

  @step_limit = @steps(draft) + @allowance(calls)
  as_it_is = @plan(edit draft, id, calls, :keep(plan.steps))
  order = try @cheaper_order(edit draft, id, calls, as_it_is.cost)
  var steps = copy plan.steps
  for fork, step in @plan(edit draft, id, calls, :in_order(order)).steps { steps[fork] = step }
  whole = @plan(edit draft, start, Traffic.all(@table), :keep(steps))
  if is_cheaper(whole.cost, plan.cost) { whole } else { none }
}

fn improve_below(
  edit draft: Diagram,
  start: Id,
  table: Table,
  named: [Size],
  take first: Plan,
) -> Plan {
  proved require draft.is_for(table) and first.is_for(draft, start, table, named)
  claim never panics except ["deep recursion"]
  claim terminates
  claim grew(old draft, draft) and result.is_for(draft, start, table, named)

  var search = Search { table, named }, plan = first

  // A change only affects forks that have fewer questions left.
  for left in reverse 2..draft.nodes[start].open_count() {
    invariant search.table == table
      and grew(old draft, draft)
      and plan.is_for(draft, start, table, named)

    for id, calls in copy plan.calls {
      invariant search.table == table
        and grew(old draft, draft)
        and plan.is_for(draft, start, table, named)

      if draft.nodes[id].open_count() != left { continue }
      if search.steps_left <= 0.0 { return plan }
      steps_before = search.steps(draft)
      if search.reordered(edit draft, start, plan, id, calls) is some(better) { plan = better }
      search.steps_left -= search.steps(draft) - steps_before
    }
  }

  plan
}

// The start goes last, since one order for the whole chart is only worth having if it beats an
// order for each kind of call.
fn improve(edit draft: Diagram, start: Id, table: Table, named: [Size], take first: Plan) -> Plan {
  proved require draft.is_for(table) and first.is_for(draft, start, table, named)
  claim never panics except ["deep recursion"]
  claim terminates
  claim grew(old draft, draft) and result.is_for(draft, start, table, named)

  plan = improve_below(edit draft, start, table, named, first)
  var search = Search { table, named }
  better = search.reordered(edit draft, start, plan, start, Traffic.all(table)) else return plan
  improve_below(edit draft, start, table, named, better)
}
