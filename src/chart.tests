import ./samples
import ./sheet

test "every combination ends where the table says, and every box is on a route" (seed: u32) {
  table = samples.sound_table(seed)
  chart = Chart.new(table)
  var visited = Set<Id>()
  for answers in samples.combinations(table) {
    expect samples.follow(chart, chart.start, answers) == samples.look_up(table, answers)
    visited.extend(samples.route(chart, answers))
  }

  expect visited.size == chart.diagram.nodes.size
}

test "no two boxes decide the same thing" (seed: u32) {
  table = samples.sound_table(seed)
  chart = Chart.new(table)
  all = samples.combinations(table)
  outcomes = List.filled_by(
    chart.diagram.nodes.size,
    id => all.map(answers => samples.follow(chart, id, answers)),
  )
  expect Set.of(outcomes).size == outcomes.size
}

test "a question is only asked where its answer can change the outcome" (seed: u32) {
  table = samples.sound_table(seed)
  chart = Chart.new(table)
  all = samples.combinations(table)
  for id, node in chart.diagram.nodes {
    :fork(question, _) = node.shape else continue
    expect all.any(answers => {
      samples.follow(chart, id, answers)
        != samples.follow(chart, id, samples.with_answer(answers, question, 0))
    })
  }
}

test "a question that the rows spell out but that changes nothing is skipped" {
  chart = Chart.new(sheet.read_table("A,B,Action\nyes,yes,X\nno,yes,X\nyes,no,Y\nno,no,Y"))
  expect chart.diagram.nodes.size == 3
  expect chart.diagram.nodes[chart.start].shape is :fork(1, _)
}

test "rows that conflict have no chart" {
  expect Chart.new(sheet.read_table("A,Action\nyes,X\n,Y")) fails RowsConflict {
    conflicts: [Conflict { row: 1, earlier: [0] }],
  }
}

test "answers that look the same can't hide a conflict" {
  (typed, pasted) = each(("yes", "yes\u{200b}"), ("don't know", "don\u{2019}t know"))
  expect Chart.new(sheet.read_table("A,Action\n{typed},X\n{pasted},Y")) fails RowsConflict { .. }
}
