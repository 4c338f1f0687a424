// Arranges the boxes in layers from top to bottom, and in order from left to right.
//
// Arrows that pass through a layer take a *lane* in it. All the arrows that are heading for the
// same box share one, so a box's id appears at most once in a layer.
part proofs/layers

import ./amount { Amount }
import ./cards { Card }
import ./diagram { Id }
import ./graph { Graph }

// A box, or a lane that leads down to that box.
pub data Slot {
  box: Id,
  is_lane: Bool,
  is_busiest: Bool,  // it's on the busiest route, so it comes first, and so does that route's exit
  exits: List<Id>,   // the next layer's slots that it leads to, from left to right
}

pub type Layer = List<Slot>

// The first layer has the starts, each slot has its box's ways out, and the next layer has a slot
// for each of those.
pub spec fn are_layers_of(layers: [Layer], graph: Graph) -> Bool {
  layers.size > 0
    and has_starts(layers[0], graph)
    and (every layer in layers {
      every slot in layer { slot.is_of(graph) }
    })
    and (every depth in 1..layers.size { leads_into(layers[depth - 1], layers[depth]) })
    and leads_into(layers[layers.size - 1], [])
}

// More rounds than this seldom remove another crossing.
const untangling_rounds = 12

// Each box goes just below the lowest box that leads to it, or one further if it's lowered.
fn depths(graph: Graph) -> List<Int> {
  proved require graph.is_sound()
  claim never panics
  claim result.size == graph.cards.size
  claim every depth in result { 0 <= depth <= 2 * result.size }
  claim every id, card in graph.cards {
    every tab in card.tabs { result[tab.to] > result[id] }
  }

  var found = List.filled(graph.cards.size, 0)
  for id, card in reverse graph.cards {
    invariant found.size == graph.cards.size
      and every box, depth in found { 0 <= depth <= 2 * (found.size - box) }

    for at, tab in card.tabs {
      invariant every done in card.tabs[..at] { found[done.to] > found[id] }

      step = if graph.lowered.has(tab.to) { 2 } else { 1 }
      found[tab.to] = max(found[tab.to], found[id] + step)
    }
  }

  found
}

// A box's exits, with the busiest route's first, and then the busier boxes.
fn exits_of(graph: Graph, box: Id, busiest_next: Id?) -> List<Id> {
  proved require graph.is_sound() and box < graph.cards.size
  claim never panics
  claim are_exits_for(result, graph.cards[box])

  exits = graph.cards[box].tabs.map(tab => tab.to)
  exits.sorted_by(next => (busiest_next != next, -graph.shares[next]))
}

// The slot that a box, or its lane, has at this depth.
fn slot_for(graph: Graph, box: Id, is_lane: Bool, busiest: Id?, busiest_next: Id?) -> Slot {
  proved require graph.is_sound() and box < graph.cards.size
  claim never panics
  claim result.box == box and result.is_lane == is_lane and result.is_of(graph)

  is_busiest = busiest == box
  exits: List<Id> = if is_lane {
    [box]
  } else {
    exits_of(graph, box, if is_busiest { busiest_next } else { none })
  }

  Slot { box, is_lane, is_busiest, exits }
}

fn boxes_below(layer: [Slot]) -> List<Id> {
  claim every box: Id { result.has(box) == has_exit(layer, box) }

  Set.of(layer.flat_map(slot => slot.exits)).keys()
}

fn first_draft(graph: Graph) -> List<Layer> {
  proved require graph.is_sound() and not graph.cards.is_empty()
  claim never panics
  claim terminates
  claim are_layers_of(result, graph)

  depth_of = depths(graph)
  var layers = List<Layer>(), boxes = graph.starts()
  while not boxes.is_empty() {
    decreases 2 * depth_of.size + 1 - layers.size
    invariant every box in boxes { box < depth_of.size and depth_of[box] >= layers.size }
    invariant if layers.is_empty() {
      not boxes.is_empty() and every id: Id {
        if id < graph.cards.size { boxes.has(id) or graph.has_way_in(id) }
      }
    } else {
      has_starts(layers[0], graph)
        and every box: Id { boxes.has(box) == has_exit(layers[layers.size - 1], box) }
    }

    depth = layers.size
    busiest = graph.busiest.first_where(box => depth_of[box] >= depth)
    busiest_next = graph.busiest.first_where(box => depth_of[box] > depth)
    layer = boxes.map(box => slot_for(graph, box, depth_of[box] > depth, busiest, busiest_next))
    prove every box: Id { boxes.has(box) == has_slot(layer, box) }
    prove every slot in layer {
      slot.is_of(graph)
        and depth_of[slot.box] >= depth
        and slot.is_lane == (depth_of[slot.box] > depth)
    }

    prove every slot in layer {
      every next in slot.exits { next < depth_of.size and depth_of[next] > depth }
    }

    boxes = boxes_below(layer)
    prove every box in boxes { has_exit(layer, box) }
    layers.push(layer)
  }

  layers
}

// Where each box, or its lane, is in the layer.
pub fn positions(layer: [Slot]) -> Map<Id, Size> {
  claim every slot in layer { result.has(slot.box) }
  claim every _, at in result { at < layer.size }

  var found = Map<Id, Size>()
  for at, slot in layer { found[slot.box] = at }
  found
}

fn crossings_between(above: [Slot], below: [Slot]) -> Amount {
  proved require leads_into(above, below)
  claim never panics except [amount.too_large]

  position_of = positions(below)
  var count: Amount = 0, arrivals = List.filled(below.size, 0)
  for slot in above {
    for next in slot.exits {
      at = position_of[next]
      count = amount.of(count + amount.sum(arrivals[at + 1..]))
      arrivals[at] = amount.sum([arrivals[at], 1])
    }
  }

  count
}

fn crossings(layers: [Layer]) -> Amount {
  proved require every depth in 1..layers.size { leads_into(layers[depth - 1], layers[depth]) }
  claim never panics except [amount.too_large]

  var count: Amount = 0
  for depth in 1..layers.size {
    count = amount.of(count + crossings_between(layers[depth - 1], layers[depth]))
  }

  count
}

fn mean(positions: [Int]) -> F64 { positions.sum(at => F64(at)) / F64(positions.size) }

// Puts each slot of `layer` under the exits that lead to it.
fn follow_layer_above(edit layer: Layer, above: [Slot]) {
  proved require leads_into(above, layer)
  claim never panics
  claim is_rearranged(old layer, layer)

  var sources = Map<Id, List<Int>>()
  for at, next in above.flat_map(slot => slot.exits) { sources.get_or_insert(next, []).push(at) }
  layer.sort_by(slot => (not slot.is_busiest, mean(sources[slot.box])))
}

// Puts each slot of `layer` over the slots that it leads to. An ending stays beside its neighbor.
fn follow_layer_below(edit layer: Layer, below: [Slot]) {
  proved require leads_into(layer, below)
  claim never panics
  claim is_rearranged(old layer, layer)

  position_of = positions(below)
  var targets = Map<Id, F64>(), target = 0.0
  for slot in layer {
    if not slot.exits.is_empty() {
      target = mean(slot.exits.map(next => Int(position_of[next])))
    }

    targets[slot.box] = target
  }

  layer.sort_by(slot => (not slot.is_busiest, targets[slot.box]))
}

fn sort_exits(edit layer: Layer, below: [Slot]) {
  proved require leads_into(layer, below)
  claim never panics
  claim is_rearranged(old layer, layer)

  position_of = positions(below)
  for edit slot in layer { slot.exits.sort_by(next => position_of[next]) }
}

// Sweeps down and up by turns, and keeps the order with the fewest crossings.
pub fn arrange(graph: Graph) -> List<Layer> {
  proved require graph.is_sound() and not graph.cards.is_empty()
  claim never panics except [amount.too_large]
  claim terminates
  claim are_layers_of(result, graph)

  var layers = first_draft(graph)
  var best = layers, fewest = Int.max_value()
  for sweep in 0..2 * untangling_rounds {
    invariant are_layers_of(layers, graph) and are_layers_of(best, graph)

    if sweep % 2 == 0 {
      for depth in 1..layers.size { follow_layer_above(edit layers[depth], layers[depth - 1]) }
    } else {
      for depth in reverse 1..layers.size {
        follow_layer_below(edit layers[depth - 1], layers[depth])
      }
    }

    for depth in 1..layers.size { sort_exits(edit layers[depth - 1], layers[depth]) }
    count = crossings(layers)
    if count < fewest { (best, fewest) = (layers, count) }
  }

  best
}
