// The terms and lemmas that the proofs about layers use.
part of layers

pub spec fn has_slot(layer: [Slot], box: Int) -> Bool {
  any slot in layer { slot.box == box }
}

pub spec fn has_exit(layer: [Slot], box: Int) -> Bool {
  any slot in layer {
    any next in slot.exits { next == box }
  }
}

pub spec fn has_box(layer: [Slot], box: Int) -> Bool {
  any slot in layer { slot.box == box and not slot.is_lane }
}

// `below` holds just what `above` leads to.
pub spec fn leads_into(above: [Slot], below: [Slot]) -> Bool {
  every box: Id { has_exit(above, box) == has_slot(below, box) }
}

// It has each box that no line leads to.
pub spec fn has_starts(layer: [Slot], graph: Graph) -> Bool {
  every id: Id {
    if id < graph.cards.size { has_slot(layer, id) or graph.has_way_in(id) }
  }
}

pub spec fn are_exits_for(exits: [Id], card: Card) -> Bool {
  exits.size == card.tabs.size
    and (every next in exits { card.leads_to(next) })
    and every tab in card.tabs { exits.has(tab.to) }
}

pub spec fn Slot.is_of(self, graph: Graph) -> Bool {
  @box < graph.cards.size
    and if @is_lane { @exits == [@box] } else { are_exits_for(@exits, graph.cards[@box]) }
}

// Whatever other layers rely on is still true of `after`.
spec fn is_rearranged(before: [Slot], after: [Slot]) -> Bool {
  (every box: Id {
    has_slot(after, box) == has_slot(before, box) and has_exit(after, box) == has_exit(before, box)
  })
    and every graph: Graph {
      if before.all(slot => slot.is_of(graph)) { after.all(slot => slot.is_of(graph)) }
    }
}

// The lane for a box goes on until it gets there.
proof fn lane_ends(layers: [Layer], graph: Graph, depth: Int, box: Id) {
  require are_layers_of(layers, graph) and 0 <= depth < layers.size and has_slot(layers[depth], box)
  decreases layers.size - depth
  claim any layer in layers { has_box(layer, box) }

  if not has_box(layers[depth], box) { lane_ends(layers, graph, depth + 1, box) }
}

// Unless it's a start, some other box leads to this one, and that has a larger id.
pub proof fn box_is_placed(layers: [Layer], graph: Graph, box: Id) {
  require graph.is_sound() and are_layers_of(layers, graph) and box < graph.cards.size
  decreases graph.cards.size - box
  claim any layer in layers { has_box(layer, box) }

  if has_slot(layers[0], box) {
    lane_ends(layers, graph, 0, box)
  } else {
    prove every fork in 0..graph.cards.size {
      if graph.cards[fork].leads_to(box) {
        any layer in layers { has_box(layer, box) }
      }
    } by {
      box_is_placed(layers, graph, fork)
      if layers.find_where(layer => has_box(layer, fork)) is some(depth) {
        prove has_exit(layers[depth], box)
        lane_ends(layers, graph, depth + 1, box)
      }
    }
  }
}
