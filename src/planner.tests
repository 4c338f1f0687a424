import random
import ./cases { Outcome }
import ./chart { Chart }
import ./draft_order
import ./samples { is_close }
import ./sheet
import ./usage

fn first_question(text: Str) -> Text {
  table = sheet.read_table(text)
  chart = Chart.new(table)
  :fork(question, _) = chart.diagram.nodes[chart.start].shape else panic("it asks something")
  table.questions[question].text
}

test "the counts decide which question comes first" {
  expect first_question("A,B,Action,Count\nyes,,X,90\n,yes,X,5\nno,no,Y,5") == "A"
  expect first_question("A,B,Action,Count\nyes,,X,5\n,yes,X,90\nno,no,Y,5") == "B"
}

test "when calls take as long either way, the smaller chart wins" {
  // Every real call needs both questions. Asking A first would take two boxes for B.
  expect first_question("A,B [x|y|z],Action,Count\nyes,x,P,5\nno,x,Q,5\n,y,R,0\n,z,S,0") == "B"
}

test "an extra box has to save a question on more than 1 call in 50" {
  // Asking A first spares half of the last row's calls a question, but takes two boxes for B.
  rows = "A [p|q|r],B,Action,Count\np,yes,P,50\nq,yes,Q,50\np|q,no,R,0\nr,,R,"
  expect first_question("{rows}4") == "B" and first_question("{rows}5") == "A"
}

test "a full tie goes to the first column" {
  expect first_question("A,B,Action\nyes,yes,X\nno,no,X\nyes,no,Y\nno,yes,Y") == "A"
}

// The model: a combination, what the table says to do for it, and its share of the calls.
type Caller { answers: List<Size>, outcome: Outcome, share: F64 }

// Tries every order. `callers` has every combination of the `open` questions' answers.
fn least_cost(callers: [Caller], open: [Size]) -> F64 {
  if callers.all(caller => caller.outcome == callers[0].outcome) { return 0.0 }
  var least = F64.infinity()
  for question in open {
    least = min(least, cost_starting_with(callers, open, question))
  }

  least
}

// Answers that leave the same outcomes share an arrow, so their callers go on together.
fn cost_starting_with(callers: [Caller], open: [Size], question: Size) -> F64 {
  var arrows = Map<List<Text>, List<Caller>>()
  for _, group in callers.group_by(caller => caller.answers[question]) {
    arrows.get_or_insert(group.map(caller => "{caller.outcome}"), []).extend(group)
  }

  rest = open.filter(other => other != question)
  0.02 + callers.sum(caller => caller.share) + arrows.values().sum(group => least_cost(group, rest))
}

// The nodes that a caller passes through, from `start` to an ending.
fn route(steps: Map<Id, Step>, start: Id, answers: [Size]) -> List<Id> {
  step = steps.get(start) else return [start]
  [start] + route(steps, step.branches[answers[step.question]], answers)
}

// Every combination, with no share for those whose route misses the fork, and with the outcome
// that it would get from there.
fn callers_at(table: Table, draft: Diagram, plan: Plan, start: Id, fork: Id) -> List<Caller> {
  shares = samples.shares(table)
  var callers = List<Caller>()
  for at, answers in samples.combinations(table) {
    share = if route(plan.steps, start, answers).has(fork) { shares[at] } else { 0.0 }
    rest = route(plan.steps, fork, answers)
    :ending(outcome) = draft.nodes[rest[rest.size - 1]].shape else panic("every fork has a step")
    callers.push(Caller { answers, outcome, share })
  }

  callers
}

test "at each fork, the search begins a cheapest way for that fork's own calls" (seed: u32) {
  table = samples.sound_table(seed, 4)
  var draft = Diagram.new(table, draft_order.choose(table)), search = Search { table, named: [] }
  start = draft.from_rows(table.rows)
  plan = search.plan(edit draft, start, Traffic.all(table), :search(F64.infinity()))
  for id, step in plan.steps {
    callers = callers_at(table, draft, plan, start, id)
    open =
      List.filled_by(table.questions.size, at => Size(at)).filter(at => draft.nodes[id].asks[at])
    expect is_close(cost_starting_with(callers, open, step.question), least_cost(callers, open))
  }
}

test "with too many orders to try, common causes are still asked about first" {
  // Any of 24 warning signs means fraud, and each is twice as common as the one before.
  var text = List.filled_by(24, sign => "Sign {sign},").join("") + "Action,Count\n"
  for sign in 0..24 {
    text.add("{",".repeat(sign)}yes{",".repeat(24 - sign)}Escalate,{1 << sign}\n")
  }

  table = sheet.read_table(text)
  chart = Chart.new(table)
  expect chart.diagram.nodes.size == 26
  expect chart.diagram.nodes[chart.start].shape is :fork(23, _)
  expect usage.measure(chart, table).questions_per_call < 1.34
}

test "a large table that was written from a flowchart needs no more boxes than the flowchart" {
  var rng = random.new(1), routes: List<List<Text>> = [List.filled(16, "")]
  while routes.size < 60 {
    at = rng.below(routes.size)
    question = rng.below(16)
    if not routes[at][question].is_empty() { continue }
    routes[at][question] = "no"
    routes.push(routes[at])
    routes[at][question] = "yes"
  }

  var text = List.filled_by(16, question => "Q{question},").join("") + "Action\n"
  for at, cells in routes { text.add("{cells.join(",")},Action {at % 8}\n") }
  expect Chart.new(sheet.read_table(text)).diagram.nodes.size <= 59 + 8
}

test "any two of twelve warning signs need only two boxes for each sign" {
  named: List<Size> = each([], [7], [11, 0, 5])
  var rng = random.new(1)
  var text = List.filled_by(12, sign => "Sign {sign},").join("") + "Action,Count\n"
  for late in 0..12 {
    for early in 0..late {
      cells = List.filled_by(12, sign => if sign == early or sign == late { "yes," } else { "," })
      text.add("{cells.join("")}Freeze,{1 + rng.below(100)}\n")
    }
  }

  // In any one order, there's a box for each sign with none seen so far, and another with one seen.
  expect Chart.new(sheet.read_table(text), named).diagram.nodes.size == 2 * 11 + 2
}

test "each kind of call gets its own order" {
  // Any two signs matter for both kinds, but the common signs for one are the rare ones for the
  // other.
  var rng = random.new(1)
  var text = List.filled_by(8, sign => "Sign {sign},").join("") + "Kind [A|B],Action,Count\n"
  for late in 0..8 {
    for early in 0..late {
      cells =
        List.filled_by(8, sign => if sign == early or sign == late { "yes," } else { "," }).join("")
      text.add("{cells}A,Freeze,{(1 + rng.below(9)) << (early + late)}\n")
      text.add("{cells}B,Reverse,{(1 + rng.below(9)) << (14 - early - late)}\n")
    }
  }

  chart = Chart.new(sheet.read_table(text))
  nodes = chart.diagram.nodes
  :fork(8, [first, second]) = nodes[chart.start].shape else panic("it asks the kind first")
  expect nodes.size == 1 + 2 * 14 + 3
  expect nodes[first].shape is :fork(6 | 7, _) and nodes[second].shape is :fork(0 | 1, _)
}

// The questions per call if every route asks in this order. `boxes` gets each decision just once.
fn questions_in_order(callers: [Caller], order: [Size], edit boxes: Set<Text>) -> F64 {
  question = order.first() else return 0.0
  groups = callers.group_by(caller => caller.answers[question]).values()
  decisions = groups.map(group => "{group.map(caller => caller.outcome)}")
  var questions = groups.sum(group => questions_in_order(group, order[1..], edit boxes))
  if decisions.any(decision => decision != decisions[0]) {
    _ = boxes.add("{question} {decisions}")
    questions += callers.sum(caller => caller.share)
  }

  questions
}

fn all_orders(questions: [Size]) -> List<List<Size>> {
  if questions.is_empty() { return [[]] }
  questions.flat_map(first => {
    all_orders(questions.filter(other => other != first)).map(rest => [first] + rest)
  })
}

test "no one order of the questions would be cheaper, counting the boxes that are drawn" (
  seed: u32,
  naming: u32,
) {
  table = samples.sound_table(seed)
  named: List<Size> = each([], samples.some_questions(table, naming))
  chart = Chart.new(table, named)
  forks = chart.diagram.nodes.count(node => node.shape is :fork(_, _))
  cost = usage.measure(chart, table).questions_per_call + 0.02 * F64(forks)
  shares = samples.shares(table)
  var callers = List<Caller>()
  for at, answers in samples.combinations(table) {
    callers.push(Caller { answers, outcome: samples.look_up(table, answers), share: shares[at] })
  }

  others = List.filled_by(table.questions.size, at => Size(at)).filter(at => not named.has(at))
  for order in all_orders(others) {
    var boxes = Set<Text>()
    questions = questions_in_order(callers, named + order, edit boxes)
    expect cost < questions + 0.02 * F64(boxes.size) + 1e-8
  }
}
