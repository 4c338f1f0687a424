import ./samples
import ./sheet

test "every combination ends where the table says, and every box is on a route" (
  seed: u32,
  naming: u32,
) {
  table = samples.sound_table(seed)
  chart = Chart.new(table, each([], samples.some_questions(table, naming)))
  var visited = Set<Id>()
  for answers in samples.combinations(table) {
    expect samples.follow(chart, chart.start, answers) == samples.look_up(table, answers)
    visited.extend(samples.route(chart, answers))
  }

  expect visited.size == chart.diagram.nodes.size
}

test "no two boxes decide the same thing" (seed: u32, naming: u32) {
  table = samples.sound_table(seed)
  chart = Chart.new(table, each([], samples.some_questions(table, naming)))
  all = samples.combinations(table)
  outcomes = List.filled_by(
    chart.diagram.nodes.size,
    id => all.map(answers => samples.follow(chart, id, answers)),
  )
  expect Set.of(outcomes).size == outcomes.size
}

test "a question is only asked where its answer can change the outcome" (seed: u32, naming: u32) {
  table = samples.sound_table(seed)
  chart = Chart.new(table, each([], samples.some_questions(table, naming)))
  all = samples.combinations(table)
  for id, node in chart.diagram.nodes {
    :fork(question, _) = node.shape else continue
    expect all.any(answers => {
      samples.follow(chart, id, answers)
        != samples.follow(chart, id, samples.with_answer(answers, question, 0))
    })
  }
}

test "a question that the rows spell out but that changes nothing is skipped" {
  chart = Chart.new(sheet.read_table("A,B,Action\nyes,yes,X\nno,yes,X\nyes,no,Y\nno,no,Y"))
  expect chart.diagram.nodes.size == 3
  expect chart.diagram.nodes[chart.start].shape is :fork(1, _)
}

test "each route asks its named questions first, in the order given" (seed: u32, naming: u32) {
  table = samples.sound_table(seed)
  named = samples.some_questions(table, naming)
  chart = Chart.new(table, named)
  for answers in samples.combinations(table) {
    questions = samples.route(chart, answers).filter_map(box => {
      if chart.diagram.nodes[box].shape is :fork(question, _) { question } else { none }
    })

    expect questions
      == named.filter(question => questions.has(question))
        + questions.filter(question => not named.has(question))
  }
}

test "a named question is skipped by the callers for whom it changes nothing" {
  chart = Chart.new(sheet.read_table("A,B,C,Action\nyes,yes,,X\nyes,no,,Y\nno,,,Z"), [2, 0, 1])
  expect chart.diagram.nodes.size == 5
  expect chart.diagram.nodes[chart.start].shape is :fork(0, _)
  expect samples.route(chart, [1, 0, 0]).size == 2
}

test "rows that conflict have no chart" {
  expect Chart.new(sheet.read_table("A,Action\nyes,X\n,Y")) fails RowsConflict {
    conflicts: [Conflict { row: 1, earlier: [0] }],
  }
}

test "answers that look the same can't hide a conflict" {
  (typed, pasted) = each(("yes", "yes\u{200b}"), ("don't know", "don\u{2019}t know"))
  expect Chart.new(sheet.read_table("A,Action\n{typed},X\n{pasted},Y")) fails RowsConflict { .. }
}
