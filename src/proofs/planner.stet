// The terms that the planner's proofs use.
part of planner

spec fn Search.can_weigh(self, draft: Diagram, id: Id, calls: Traffic) -> Bool {
  draft.is_for(@table) and id < draft.nodes.size and calls.is_from(@table)
}

spec fn holds_nodes(
  nodes: Map<Id, List<Traffic>>,
  left: Int,
  draft: Diagram,
  table: Table,
) -> Bool {
  every id, arrivals in nodes {
    id < draft.nodes.size
      and draft.nodes[id].open_count() == left
      and every calls in arrivals { calls.is_from(table) }
  }
}

spec fn is_waiting(waiting: Waiting, below: Int, id: Id) -> Bool {
  any left in 0..min(below, waiting.size) { waiting[left].has(id) }
}

spec fn holds_calls(reached: Map<Id, Traffic>, draft: Diagram, table: Table) -> Bool {
  every id, calls in reached { id < draft.nodes.size and calls.is_from(table) }
}

spec fn are_openings(openings: [Opening], draft: Diagram, table: Table) -> Bool {
  every opening in openings { holds_calls(opening.reached, draft, table) }
}

spec fn Plan.is_for(self, draft: Diagram, start: Int, table: Table, named: [Size]) -> Bool {
  is_plan(@steps, draft, start, named) and holds_calls(@calls, draft, table)
}
