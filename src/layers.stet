// Arranges the boxes in layers from top to bottom, and in order from left to right.
//
// Arrows that pass through a layer take a *lane* in it. All the arrows that are heading for the
// same box share one, so a box's id appears at most once in a layer.
import ./chart { Chart }
import ./diagram { Id }
import ./traffic
import ./usage { Usage }

// A box, or a lane that leads down to that box.
pub data Slot {
  box: Id,
  is_lane: Bool,
  is_busiest: Bool,  // it's on the busiest route, so it comes first, and so does that route's exit
  exits: List<Id>,   // the next layer's slots that it leads to, from left to right
}

pub type Layer = List<Slot>

// More rounds than this seldom remove another crossing.
const untangling_rounds = 12

// Each box goes just below the lowest box that leads to it.
fn depths(chart: Chart) -> List<Int> {
  var found = List.filled(chart.diagram.nodes.size, 0)
  for id, node in reverse chart.diagram.nodes {
    :fork(_, branches) = node.shape else continue
    for next in branches { found[next] = max(found[next], found[id] + 1) }
  }

  found
}

// A box's exits, with the busiest route's first, and then the busier boxes.
fn exits_of(chart: Chart, use: Usage, box: Id, busiest_next: Id?) -> List<Id> {
  :fork(_, branches) = chart.diagram.nodes[box].shape else return []
  exits = traffic.arrows(branches).map(exit => exit.to)
  exits.sorted_by(next => (busiest_next != next, -use.shares[next]))
}

fn first_draft(chart: Chart, use: Usage) -> List<Layer> {
  depth_of = depths(chart)
  var layers = List<Layer>(), boxes: List<Id> = [chart.start]
  while not boxes.is_empty() {
    depth = layers.size
    busiest = use.busiest.boxes.first_where(box => depth_of[box] >= depth)
    busiest_next = use.busiest.boxes.first_where(box => depth_of[box] > depth)
    layer = boxes.map(box => {
      is_lane = depth_of[box] > depth
      is_busiest = busiest == box
      exits: List<Id> = if is_lane {
        [box]
      } else {
        exits_of(chart, use, box, if is_busiest { busiest_next } else { none })
      }

      Slot { box, is_lane, is_busiest, exits }
    })

    boxes = Set.of(layer.flat_map(slot => slot.exits)).keys()
    layers.push(layer)
  }

  layers
}

// Where each box, or its lane, is in the layer.
pub fn positions(layer: [Slot]) -> Map<Id, Size> {
  var found = Map<Id, Size>()
  for at, slot in layer { found[slot.box] = at }
  found
}

fn crossings(layers: [Layer]) -> Int {
  var count = 0
  for depth in 1..layers.size {
    below = positions(layers[depth])
    var arrivals = List.filled(below.size, 0)
    for next in layers[depth - 1].flat_map(slot => slot.exits) {
      count += arrivals[below[next] + 1..].sum()
      arrivals[below[next]] += 1
    }
  }

  count
}

fn mean(positions: [Int]) -> F64 { F64(positions.sum()) / F64(positions.size) }

// Puts each slot of `layer` under the exits that lead to it.
fn follow_layer_above(edit layer: Layer, above: [Slot]) {
  var sources = Map<Id, List<Int>>()
  for at, next in above.flat_map(slot => slot.exits) { sources.get_or_insert(next, []).push(at) }
  layer.sort_by(slot => (not slot.is_busiest, mean(sources[slot.box])))
}

// Puts each slot of `layer` over the slots that it leads to. An ending stays beside its neighbor.
fn follow_layer_below(edit layer: Layer, below: [Slot]) {
  position_of = positions(below)
  var targets = Map<Id, F64>(), target = 0.0
  for slot in layer {
    if not slot.exits.is_empty() {
      target = mean(slot.exits.map(next => Int(position_of[next])))
    }

    targets[slot.box] = target
  }

  layer.sort_by(slot => (not slot.is_busiest, targets[slot.box]))
}

fn sort_exits(edit layer: Layer, below: [Slot]) {
  position_of = positions(below)
  for edit slot in layer { slot.exits.sort_by(next => position_of[next]) }
}

// Sweeps down and up by turns, and keeps the order with the fewest crossings.
pub fn arrange(chart: Chart, use: Usage) -> List<Layer> {
  var layers = first_draft(chart, use)
  var best = layers, fewest = Int.max_value()
  for sweep in 0..2 * untangling_rounds {
    if sweep % 2 == 0 {
      for depth in 1..layers.size { follow_layer_above(edit layers[depth], layers[depth - 1]) }
    } else {
      for depth in reverse 1..layers.size {
        follow_layer_below(edit layers[depth - 1], layers[depth])
      }
    }

    for depth in 1..layers.size { sort_exits(edit layers[depth - 1], layers[depth]) }
    count = crossings(layers)
    if count < fewest { (best, fewest) = (layers, count) }
  }

  best
}
