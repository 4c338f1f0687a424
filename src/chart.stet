// Makes the question chart for a table.
part proofs/chart

import ./cases { Outcome, Table }
import ./conflicts { Conflict, contradict, lists_pair }
import ./diagram {
  Diagram, Id, are_alike, asked, asks, depends_on, grew, has_no_repeats, has_no_twins, has_way_in,
  is_combination, is_order, may_come_first, outcome, puts_first,
}
import ./draft_order
import ./planner { Step, is_planned }

// Each node of the diagram is one box of the chart.
pub type Chart { pub readonly diagram: Diagram, pub readonly start: Id }
  claim @start < @diagram.nodes.size
  // A line leads to every box but the first.
  claim every id in 0..@diagram.nodes.size { id == @start or has_way_in(@diagram, id) }
  // No two boxes decide the same thing.
  claim has_no_twins(@diagram)
  // No box asks a question whose answer can't change the action.
  claim every id, box in @diagram.nodes {
    if box.shape is :fork(question, _) { depends_on(@diagram, id, question) }
  }

pub data RowsConflict { conflicts: List<Conflict> }

// Makes a box for each node of the draft that the plan leads to. The rest of the draft is rough
// work.
type Builder { draft: Diagram, plan: Map<Id, Step>, boxes: Diagram, built: Map<Id, Id> = Map() }
  claim @boxes.answer_counts == @draft.answer_counts and @boxes.action_count == @draft.action_count
  claim is_order(@draft.order, @draft.answer_counts.size)
  claim every id, step in @plan {
    step.splits(@draft, id) and every next in step.branches { is_planned(@plan, @draft, next) }
  }
  claim every id, step in @plan {
    may_come_first(@boxes.order, step.question, @draft.nodes[id])
  }
  claim every id, box in @built { stands_for(@boxes, box, @draft, id) }
  claim every box in 0..@boxes.nodes.size {
    any _, made in @built { made == box }
  }

fn Builder.build(edit self, id: Id) -> Id {
  proved require is_planned(@plan, @draft, id)
  decreases @draft.nodes[id].open_count()
  claim never panics except ["deep recursion"]
  claim terminates
  claim identical(@draft, old @draft) and identical(@plan, old @plan) and grew(old @boxes, @boxes)
  claim stands_for(@boxes, result, @draft, id)
  claim every box in (old @boxes.nodes.size)..@boxes.nodes.size {
    box == result or has_way_in(@boxes, box)
  }

  claim every made, _ in @built {
    (old @built).has(made) or every question in 0..@draft.answer_counts.size {
      if asks(@draft.nodes, made, question) { asks(@draft.nodes, id, question) }
    }
  }

  if @built.get(id) is some(box) { return box }
  if @draft.nodes[id].shape is :ending(found) {
    box = @boxes.ending(found)
    @built[id] = box
    return box
  }

  Step { question, branches: rests } = copy @plan[id]
  var branches = List<Id>()
  for answer, rest in rests {
    invariant branches.size == answer
    invariant every box in (old @boxes.nodes.size)..@boxes.nodes.size {
      (any branch in branches { branch == box }) or has_way_in(@boxes, box)
    }

    invariant every made, _ in @built {
      (old @built).has(made) or every other in 0..@draft.answer_counts.size {
        if asks(@draft.nodes, made, other) { other != question and asks(@draft.nodes, id, other) }
      }
    }

    invariant every done in 0..answer { stands_for(@boxes, branches[done], @draft, rests[done]) }

    branches.push(@build(rest))
  }

  box = @boxes.fork(question, branches)
  @built[id] = box
  box
}

spec fn is_combination_for(table: Table, answers: [Size]) -> Bool {
  answers.size == table.questions.size
    and every at, question in table.questions { answers[at] < question.answers.size }
}

spec fn Chart.leads_to(self, answers: [Size], found: Outcome) -> Bool {
  outcome(@diagram.nodes, @start, answers) == found
}

// The `named` questions come before all others, in that order, for each caller who needs them.
pub fn Chart.new(table: Table, named: [Size] = []) -> Chart fails RowsConflict {
  // It ends with a chart or a report, and never with an internal error.
  claim never panics except ["deep recursion"]
  claim terminates

  claim if succeeds { result.diagram.is_for(table) }
  claim if fails RowsConflict { conflicts: listed } {
    every conflict in listed { conflict.is_among(table.rows) }
  }

  // The report leaves no pair out.
  claim if fails RowsConflict { conflicts: listed } {
    every late in 0..table.rows.size {
      every early in 0..late {
        if contradict(table.rows[early], table.rows[late]) { lists_pair(listed, late, early) }
      }
    }
  }

  // There's a chart exactly when no two rows contradict each other.
  claim fails == any late in 0..table.rows.size {
    any early in 0..late { contradict(table.rows[early], table.rows[late]) }
  }

  // A caller gets the action of every row that fits, and "not covered" if none does.
  claim if succeeds {
    every answers: List<Size> {
      if is_combination_for(table, answers) {
        (every row in table.rows {
          if row.fits(answers) { result.leads_to(answers, :action(row.action)) }
        })
          and ((any row in table.rows { row.fits(answers) })
            or result.leads_to(answers, :not_covered))
      }
    }
  }

  // Nobody is asked the same question twice.
  claim if succeeds {
    every answers: List<Size> {
      has_no_repeats(asked(result.diagram.nodes, result.start, answers))
    }
  }

  // Nobody is asked a named question after one that wasn't named, or that was named later.
  claim if succeeds {
    every answers: List<Size> {
      puts_first(named, asked(result.diagram.nodes, result.start, answers))
    }
  }

  found = conflicts.find_all(table.rows)
  if not found.is_empty() { fail RowsConflict { conflicts: found } }

  var draft = Diagram.new(table, draft_order.choose(table))
  whole = draft.from_rows(table.rows)
  plan = planner.choose_questions(edit draft, whole, table, named)
  var builder = Builder { draft, plan, boxes: Diagram.new(table, named) }
  start = builder.build(whole)
  prove every answers: List<Size> {
    has_no_repeats(asked(builder.boxes.nodes, start, answers))
  } by {
    diagram.never_asks_twice(builder.boxes, start, answers)
  }

  prove every answers: List<Size> {
    puts_first(named, asked(builder.boxes.nodes, start, answers))
  } by {
    diagram.routes_keep_the_order(builder.boxes, start, answers)
  }

  proof boxes_differ(builder)
  prove every id, box in builder.boxes.nodes {
    if box.shape is :fork(question, _) { depends_on(builder.boxes, id, question) }
  } by {
    diagram.fork_matters(builder.boxes, id)
  }

  Chart { diagram: builder.boxes, start }
}
