// The terms and lemmas that the proofs about layers use.
part of layers

pub spec fn has_slot(layer: [Slot], box: Int) -> Bool {
  any slot in layer { slot.box == box }
}

pub spec fn has_exit(layer: [Slot], box: Int) -> Bool {
  any slot in layer {
    any next in slot.exits { next == box }
  }
}

pub spec fn has_box(layer: [Slot], box: Int) -> Bool {
  any slot in layer { slot.box == box and not slot.is_lane }
}

// `below` holds just what `above` leads to.
pub spec fn leads_into(above: [Slot], below: [Slot]) -> Bool {
  every box: Id { has_exit(above, box) == has_slot(below, box) }
}

pub spec fn are_exits_for(exits: [Id], branches: [Id]) -> Bool {
  (every next in exits { branches.has(next) })
    and (every next in branches { exits.has(next) })
    and diagram.has_no_repeats(exits)
}

pub spec fn Slot.is_of(self, chart: Chart) -> Bool {
  @box < chart.diagram.nodes.size
    and are_exits_for(
      @exits,
      if @is_lane { [@box] } else { chart.diagram.nodes[@box].shape.branches() },
    )
}

// Whatever other layers rely on is still true of `after`.
spec fn is_rearranged(before: [Slot], after: [Slot]) -> Bool {
  (every box: Id {
    has_slot(after, box) == has_slot(before, box) and has_exit(after, box) == has_exit(before, box)
  })
    and every chart: Chart {
      if before.all(slot => slot.is_of(chart)) { after.all(slot => slot.is_of(chart)) }
    }
}

// The lane for a box goes on until it gets there.
proof fn lane_ends(layers: [Layer], chart: Chart, depth: Int, box: Id) {
  require are_layers_of(layers, chart) and 0 <= depth < layers.size and has_slot(layers[depth], box)
  decreases layers.size - depth
  claim any layer in layers { has_box(layer, box) }

  if not has_box(layers[depth], box) {
    prove has_exit(layers[depth], box)
    lane_ends(layers, chart, depth + 1, box)
  }
}

// Some other box leads to this one, and that has a larger id.
pub proof fn box_is_placed(layers: [Layer], chart: Chart, box: Id) {
  require are_layers_of(layers, chart) and box < chart.diagram.nodes.size
  decreases chart.diagram.nodes.size - box
  claim any layer in layers { has_box(layer, box) }

  if box == chart.start {
    lane_ends(layers, chart, 0, box)
  } else {
    prove every fork in 0..chart.diagram.nodes.size {
      if diagram.is_branch_of(chart.diagram, box, fork) {
        any layer in layers { has_box(layer, box) }
      }
    } by {
      box_is_placed(layers, chart, fork)
      if layers.find_where(layer => has_box(layer, fork)) is some(depth) {
        prove has_exit(layers[depth], box)
        lane_ends(layers, chart, depth + 1, box)
      }
    }
  }
}
