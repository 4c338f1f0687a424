// The terms and lemmas that the builder's proofs use.
part of chart

// `box` leads every caller where `id` does, and asks nothing that `id` doesn't.
spec fn stands_for(boxes: Diagram, box: Int, draft: Diagram, id: Int) -> Bool {
  0 <= box < boxes.nodes.size
    and 0 <= id < draft.nodes.size
    and (every question in 0..draft.answer_counts.size {
      if asks(boxes.nodes, box, question) { asks(draft.nodes, id, question) }
    })
    and every answers: List<Size> {
      if is_combination(draft.answer_counts, answers) {
        outcome(boxes.nodes, box, answers) == outcome(draft.nodes, id, answers)
      }
    }
}

// Boxes that were alike would stand for the same node of the draft, which only gets one box.
proof fn boxes_differ(builder: Builder) {
  claim has_no_twins(builder.boxes)

  prove every first, first_box in builder.built {
    every second, second_box in builder.built {
      if are_alike(builder.boxes, first_box, second_box) { first_box == second_box }
    }
  } by {
    diagram.alike_nodes_are_one(builder.draft, first, second)
  }
}

// Naming questions changes no caller's ending, and doesn't change whether there's a chart.
pub fn naming_keeps_endings(table: Table, named: [Size], answers: [Size]) -> ProofOnly<Bool> {
  claim result

  plain: Chart? = Chart.new(table) catch _ { none }
  chart: Chart? = Chart.new(table, named) catch _ { none }
  proof_only(
    match (plain, chart) {
      (some(one), some(other)) => not is_combination_for(table, answers)
        or outcome(one.diagram.nodes, one.start, answers)
          == outcome(other.diagram.nodes, other.start, answers)
      (none, none) => true
      else => false
    }
  )
}
