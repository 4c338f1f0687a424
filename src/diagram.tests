import ./cases { Table }
import ./samples

fn Diagram.follow(self, id: Id, answers: [Size]) -> Outcome {
  match @nodes[id].shape {
    :ending(found) => found
    :fork(question, branches) => @follow(branches[answers[question]], answers)
  }
}

fn draft(table: Table) -> (Diagram, Id) {
  order = List.filled_by(table.questions.size, at => Size(at)).reversed()
  var diagram = Diagram.new(table, order)
  start = diagram.from_rows(table.rows)
  (diagram, start)
}

test "a diagram does what the table says, before and after an answer is given" (seed: u32) {
  table = samples.sound_table(seed)
  (first_draft, start) = draft(table)
  var diagram = first_draft
  for answers in samples.combinations(table) {
    expect diagram.follow(start, answers) == samples.look_up(table, answers)
    for question in 0..answers.size {
      rest = diagram.given(start, question, 1)
      expect diagram.follow(rest, answers)
        == samples.look_up(table, samples.with_answer(answers, question, 1))
    }
  }
}

test "nodes with the same outcomes have the same id" (seed: u32) {
  table = samples.sound_table(seed, 4)
  (first_draft, start) = draft(table)
  var diagram = first_draft
  for question in 0..table.questions.size { _ = diagram.given(start, question, 0) }

  all = samples.combinations(table)
  outcomes =
    List.filled_by(diagram.nodes.size, id => all.map(answers => diagram.follow(id, answers)))
  expect Set.of(outcomes).size == outcomes.size
}

test "a node asks only the questions that can change its outcome" (seed: u32) {
  table = samples.sound_table(seed)
  (diagram, start) = draft(table)
  for question in 0..table.questions.size {
    matters = samples.combinations(table).any(answers => {
      samples.look_up(table, answers)
        != samples.look_up(table, samples.with_answer(answers, question, 0))
    })

    expect diagram.nodes[start].asks[question] == matters
  }
}
