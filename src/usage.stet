// How much each part of a finished chart is used.
import ./cases { Table }
import ./chart { Chart }
import ./diagram { Id }
import ./traffic { Traffic }

// The boxes from the start to an ending, and the share of all calls that take just that way.
pub data Route { boxes: List<Id>, share: F64 }

pub data Usage {
  shares: List<F64>,               // of all calls, for each box
  answer_shares: List<List<F64>>,  // of all calls, for each answer at each box
  questions_per_call: F64,
  busiest: Route,
}

pub spec fn Usage.is_of(self, chart: Chart) -> Bool {
  @shares.size == chart.diagram.nodes.size
    and (every box in @busiest.boxes { box < @shares.size })
    and @answer_shares.size == @shares.size
    and every id, own in @answer_shares {
      own.size == chart.diagram.nodes[id].shape.branches().size
    }
}

// The busiest arrow doesn't always begin the busiest route, since its calls may split up later. But
// calls never join a route, so one that's already quieter than `best` can be given up.
fn find_busiest(
  chart: Chart,
  table: Table,
  edit so_far: List<Id>,
  calls: Traffic,
  edit best: Route,
) {
  proved require chart.diagram.is_for(table) and calls.is_from(table)
  proved require not so_far.is_empty() and every box in so_far { box < chart.diagram.nodes.size }
  decreases so_far[so_far.size - 1]
  claim never panics except ["deep recursion"]
  claim terminates
  claim so_far == old so_far
  claim best.boxes == old best.boxes or every box in best.boxes { box < chart.diagram.nodes.size }

  if calls.share() <= best.share { return }
  :fork(question, branches) = chart.diagram.nodes[so_far[so_far.size - 1]].shape else {
    best = Route { boxes: so_far, share: calls.share() }
    return
  }

  exits = traffic.arrows(branches)
  parts = calls.split(table, question, exits)
  for at in List.filled_by(exits.size, i => i).sorted_by(i => -parts[i].share()) {
    so_far.push(exits[at].to)
    find_busiest(chart, table, edit so_far, parts[at], edit best)
    _ = so_far.pop()
  }
}

pub fn measure(chart: Chart, table: Table) -> Usage {
  proved require chart.diagram.is_for(table)
  claim never panics except ["deep recursion"]
  claim terminates
  claim result.is_of(chart)

  nodes = chart.diagram.nodes
  var arriving = List.filled(nodes.size, List<Traffic>())
  var shares = List.filled(nodes.size, 0.0), questions_per_call = 0.0
  var answer_shares = List.filled(nodes.size, List<F64>())
  arriving[chart.start].push(Traffic.all(table))

  // A box's id is larger than the id of any box that it leads to.
  for id, node in reverse nodes {
    invariant arriving.size == nodes.size and every parts in arriving {
      every part in parts { part.is_from(table) }
    }

    calls = Traffic.join(replace(edit arriving[id], []))
    shares[id] = calls.share()
    :fork(question, branches) = node.shape else continue
    questions_per_call += shares[id]
    answer_shares[id] = calls.by_answer(table, question)
    exits = traffic.arrows(branches)
    for at, part in calls.split(table, question, exits) { arriving[exits[at].to].push(part) }
  }

  var route: List<Id> = [chart.start], busiest = Route { boxes: [], share: 0.0 }
  find_busiest(chart, table, edit route, Traffic.all(table), edit busiest)
  Usage { shares, answer_shares, questions_per_call, busiest }
}
