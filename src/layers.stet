// Arranges the boxes in layers from top to bottom, and in order from left to right.
//
// Arrows that pass through a layer take a *lane* in it. All the arrows that are heading for the
// same box share one, so a box's id appears at most once in a layer.
part proofs/layers

import ./amount { Amount }
import ./chart { Chart }
import ./diagram { Id }
import ./traffic
import ./usage { Usage }

// A box, or a lane that leads down to that box.
pub data Slot {
  box: Id,
  is_lane: Bool,
  is_busiest: Bool,  // it's on the busiest route, so it comes first, and so does that route's exit
  exits: List<Id>,   // the next layer's slots that it leads to, from left to right
}

pub type Layer = List<Slot>

// The first layer has the start, each slot has its box's ways out, and the next layer has a slot
// for each of those.
pub spec fn are_layers_of(layers: [Layer], chart: Chart) -> Bool {
  layers.size > 0
    and has_slot(layers[0], chart.start)
    and (every layer in layers {
      every slot in layer { slot.is_of(chart) }
    })
    and (every depth in 1..layers.size { leads_into(layers[depth - 1], layers[depth]) })
    and leads_into(layers[layers.size - 1], [])
}

// More rounds than this seldom remove another crossing.
const untangling_rounds = 12

// Each box goes just below the lowest box that leads to it.
fn depths(chart: Chart) -> List<Int> {
  claim never panics
  claim result.size == chart.diagram.nodes.size
  claim every depth in result { 0 <= depth <= result.size }
  claim every id, node in chart.diagram.nodes {
    every next in node.shape.branches() { result[next] > result[id] }
  }

  var found = List.filled(chart.diagram.nodes.size, 0)
  for id, node in reverse chart.diagram.nodes {
    invariant found.size == chart.diagram.nodes.size
      and every box, depth in found { 0 <= depth <= found.size - box }

    :fork(_, branches) = node.shape else continue
    spec before = found
    for at, next in branches {
      invariant found.size == before.size and every box, depth in found {
        before[box] <= depth <= found.size - box and (box < id or depth == before[box])
      }

      invariant every done in branches[..at] { found[done] > found[id] }

      found[next] = max(found[next], found[id] + 1)
    }
  }

  found
}

// A box's exits, with the busiest route's first, and then the busier boxes.
fn exits_of(chart: Chart, use: Usage, box: Id, busiest_next: Id?) -> List<Id> {
  proved require box < chart.diagram.nodes.size and use.shares.size == chart.diagram.nodes.size
  claim never panics
  claim are_exits_for(result, chart.diagram.nodes[box].shape.branches())

  :fork(_, branches) = chart.diagram.nodes[box].shape else return []
  exits = traffic.arrows(branches).map(exit => exit.to)
  exits.sorted_by(next => (busiest_next != next, -use.shares[next]))
}

// The slot that a box, or its lane, has at this depth.
fn slot_for(
  chart: Chart,
  use: Usage,
  box: Id,
  is_lane: Bool,
  busiest: Id?,
  busiest_next: Id?,
) -> Slot {
  proved require box < chart.diagram.nodes.size and use.shares.size == chart.diagram.nodes.size
  claim never panics
  claim result.box == box and result.is_lane == is_lane and result.is_of(chart)

  is_busiest = busiest == box
  exits: List<Id> = if is_lane {
    [box]
  } else {
    exits_of(chart, use, box, if is_busiest { busiest_next } else { none })
  }

  Slot { box, is_lane, is_busiest, exits }
}

fn boxes_below(layer: [Slot]) -> List<Id> {
  claim every box: Id { result.has(box) == has_exit(layer, box) }

  Set.of(layer.flat_map(slot => slot.exits)).keys()
}

fn first_draft(chart: Chart, use: Usage) -> List<Layer> {
  proved require use.is_of(chart)
  claim never panics
  claim terminates
  claim are_layers_of(result, chart)

  depth_of = depths(chart)
  var layers = List<Layer>(), boxes: List<Id> = [chart.start]
  while not boxes.is_empty() {
    decreases depth_of.size + 1 - layers.size
    invariant every box in boxes { box < depth_of.size and depth_of[box] >= layers.size }
    invariant if layers.is_empty() {
      boxes == [chart.start]
    } else {
      has_slot(layers[0], chart.start)
        and every box: Id { boxes.has(box) == has_exit(layers[layers.size - 1], box) }
    }

    invariant every layer in layers {
      every slot in layer { slot.is_of(chart) }
    }

    invariant every depth in 1..layers.size { leads_into(layers[depth - 1], layers[depth]) }

    depth = layers.size
    busiest = use.busiest.boxes.first_where(box => depth_of[box] >= depth)
    busiest_next = use.busiest.boxes.first_where(box => depth_of[box] > depth)
    layer =
      boxes.map(box => slot_for(chart, use, box, depth_of[box] > depth, busiest, busiest_next))
    prove every box: Id { boxes.has(box) == has_slot(layer, box) }
    prove every slot in layer {
      slot.is_of(chart)
        and depth_of[slot.box] >= depth
        and slot.is_lane == (depth_of[slot.box] > depth)
    }

    prove every slot in layer {
      every next in slot.exits { next < depth_of.size and depth_of[next] > depth }
    }

    boxes = boxes_below(layer)
    prove every box in boxes { has_exit(layer, box) }
    layers.push(layer)
  }

  layers
}

// Where each box, or its lane, is in the layer.
pub fn positions(layer: [Slot]) -> Map<Id, Size> {
  claim every slot in layer { result.has(slot.box) }
  claim every _, at in result { at < layer.size }

  var found = Map<Id, Size>()
  for at, slot in layer { found[slot.box] = at }
  found
}

fn crossings_between(above: [Slot], below: [Slot]) -> Amount {
  proved require leads_into(above, below)
  claim never panics except [amount.too_large]

  position_of = positions(below)
  var count: Amount = 0, arrivals = List.filled(below.size, 0)
  for slot in above {
    for next in slot.exits {
      at = position_of[next]
      count = amount.of(count + amount.sum(arrivals[at + 1..]))
      arrivals[at] = amount.sum([arrivals[at], 1])
    }
  }

  count
}

fn crossings(layers: [Layer]) -> Amount {
  proved require every depth in 1..layers.size { leads_into(layers[depth - 1], layers[depth]) }
  claim never panics except [amount.too_large]

  var count: Amount = 0
  for depth in 1..layers.size {
    count = amount.of(count + crossings_between(layers[depth - 1], layers[depth]))
  }

  count
}

fn mean(positions: [Int]) -> F64 { F64(amount.sum(positions)) / F64(positions.size) }

// Puts each slot of `layer` under the exits that lead to it.
fn follow_layer_above(edit layer: Layer, above: [Slot]) {
  proved require leads_into(above, layer)
  claim never panics except [amount.too_large]
  claim is_rearranged(old layer, layer)

  var sources = Map<Id, List<Int>>()
  for at, next in above.flat_map(slot => slot.exits) { sources.get_or_insert(next, []).push(at) }
  layer.sort_by(slot => (not slot.is_busiest, mean(sources[slot.box])))
}

// Puts each slot of `layer` over the slots that it leads to. An ending stays beside its neighbor.
fn follow_layer_below(edit layer: Layer, below: [Slot]) {
  proved require leads_into(layer, below)
  claim never panics except [amount.too_large]
  claim is_rearranged(old layer, layer)

  position_of = positions(below)
  var targets = Map<Id, F64>(), target = 0.0
  for slot in layer {
    if not slot.exits.is_empty() {
      target = mean(slot.exits.map(next => Int(position_of[next])))
    }

    targets[slot.box] = target
  }

  layer.sort_by(slot => (not slot.is_busiest, targets[slot.box]))
}

fn sort_exits(edit layer: Layer, below: [Slot]) {
  proved require leads_into(layer, below)
  claim never panics
  claim is_rearranged(old layer, layer)

  position_of = positions(below)
  for edit slot in layer { slot.exits.sort_by(next => position_of[next]) }
}

// Sweeps down and up by turns, and keeps the order with the fewest crossings.
pub fn arrange(chart: Chart, use: Usage) -> List<Layer> {
  proved require use.is_of(chart)
  claim never panics except [amount.too_large]
  claim terminates
  claim are_layers_of(result, chart)

  var layers = first_draft(chart, use)
  var best = layers, fewest = Int.max_value()
  for sweep in 0..2 * untangling_rounds {
    invariant are_layers_of(layers, chart) and are_layers_of(best, chart)

    if sweep % 2 == 0 {
      for depth in 1..layers.size { follow_layer_above(edit layers[depth], layers[depth - 1]) }
    } else {
      for depth in reverse 1..layers.size {
        follow_layer_below(edit layers[depth - 1], layers[depth])
      }
    }

    for depth in 1..layers.size { sort_exits(edit layers[depth - 1], layers[depth]) }
    count = crossings(layers)
    if count < fewest { (best, fewest) = (layers, count) }
  }

  best
}
