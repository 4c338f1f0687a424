// Gives each slot its distance from the left. Slots are stacked so that as many lines as possible
// run straight down, and each stack is then pushed as far left as it can go. This is a simple form
// of Brandes and Köpf's method.
part proofs/placement

import ./amount { Amount }
import ./cards { Card, grid, line_inset, usual_width }
import ./layers { Layer, Slot, leads_into }

// Each slot has a card, with a tab for each exit.
pub spec fn has_cards(layer: [Slot], all_cards: [Card]) -> Bool {
  every slot in layer {
    slot.box < all_cards.size and (slot.is_lane or slot.exits.size <= all_cards[slot.box].tabs.size)
  }
}

// How far a slot's exit is to the right of the line that enters it.
pub fn exit_offset(slot: Slot, card: Card, exit: Size) -> Amount {
  proved require slot.is_lane or exit <= card.tabs.size
  claim never panics except [amount.too_large]

  if slot.is_lane { 0 } else { card.tab_offset(exit) }
}

// The least distance between the lines that enter two slots, if they're side by side.
fn spacing(left: Slot, right: Slot, all_cards: [Card]) -> Int {
  left_part = if left.is_lane { 0 } else { all_cards[left.box].width - line_inset }
  right_part = if right.is_lane { 0 } else { line_inset }
  left_part + grid + right_part
}

// A line from a slot's exit to a slot of the next layer, by their positions.
type Link { upper: Size, exit: Size, lower: Size }

// They neither cross nor share a slot.
fn Link.is_beside(self, other: Link) -> Bool {
  (@upper < other.upper and @lower < other.lower) or (@upper > other.upper and @lower > other.lower)
}

// Chooses lines to keep straight. No two of them cross or share a slot.
fn straight_links(above: [Slot], below: [Slot]) -> List<Link> {
  proved require leads_into(above, below)
  claim never panics
  claim every link in result { link.joins(above, below) }
  claim every first in result {
    every second in result { first == second or first.is_beside(second) }
  }

  position_of = layers.positions(below)
  var links = List<Link>()
  for upper, slot in above {
    invariant every link in links { link.joins(above, below) }

    for exit, next in slot.exits {
      // Where the busiest route starts below another box, that mustn't pull it away from the left.
      lower = position_of[next]
      if slot.is_busiest or not below[lower].is_busiest { links.push(Link { upper, exit, lower }) }
    }
  }

  // A bend is hardest to follow in a long line, so lanes come right after the busiest route.
  links.sort_by(
    link => (
      not (above[link.upper].is_busiest and link.exit == 0),
      not (above[link.upper].is_lane and below[link.lower].is_lane),
      link.exit,
    )
  )

  var chosen = List<Link>()
  for link in links {
    if chosen.all(other => link.is_beside(other)) { chosen.push(link) }
  }

  chosen
}

// Where a slot is, measured from the top slot of its stack.
type Stacked { stack: Size, offset: Amount }

// A stack has to be at least `distance` to the right of another, or of the chart's left line.
type Clearance { from: Size?, distance: Amount }

// The stacks could be put in one order from left to right, which `ranks` gives. So none of them has
// to keep clear of itself, by way of others.
type Stacks { clearances: List<List<Clearance>> = [], ranks: ProofOnly<List<Int>> = proof_only([]) }
  claim @ranks.size == @clearances.size and every rank in @ranks { 0 <= rank < @ranks.size }
  claim every stack, own in @clearances {
    every clearance in own {
      clearance.from is not some(other) or is_left_of(@ranks, other, stack)
    }
  }

// Starts a stack just to the right of another, or to the left of them all.
fn Stacks.start_after(edit self, left: Size?) -> Size {
  proved require left is not some(stack) or stack < @ranks.size
  claim never panics
  claim result < @ranks.size and keeps_order(old @ranks, @ranks)
  claim left is not some(stack) or is_left_of(@ranks, stack, result)
  claim every other in 0..(old @ranks.size) {
    if left is not some(stack) or is_left_of(old @ranks, stack, other) {
      is_left_of(@ranks, result, other)
    }
  }

  spec rank = if left is some(stack) { @ranks[stack] + 1 } else { 0 }
  @clearances.push([])
  @ranks = proof_only(@ranks.map(other => if other < rank { other } else { other + 1 }) + [rank])
  @clearances.size - 1
}

// Puts a layer's slots in stacks. `carried` has those that are under a straight line, by position.
fn Stacks.add_row(
  edit self,
  layer: [Slot],
  carried: Map<Size, Stacked>,
  all_cards: [Card],
  has_busiest: Bool,
) -> List<Stacked> {
  proved require has_cards(layer, all_cards) and @holds_carried(carried)
  claim never panics except [amount.too_large]
  claim result.size == layer.size and @holds_row(result) and @ranks.size >= old @ranks.size

  var row = List<Stacked>()
  for at, slot in layer {
    invariant row.size == at
      and @holds_row(row)
      and @holds_carried(carried)
      and @ranks.size >= old @ranks.size
    invariant every later, waiting in carried {
      if 0 < at <= later { is_left_of(@ranks, row[at - 1].stack, waiting.stack) }
    }

    here = carried.get(at) else Stacked { stack: @start_after(row.last()?.stack), offset: 0 }
    least = if slot.is_busiest or not has_busiest {
      0
    } else {
      usual_width + grid - if slot.is_lane { line_inset } else { 0 }
    }

    @clearances[here.stack].push(Clearance { from: none, distance: amount.of(least - here.offset) })
    if row.last() is some(left) {
      distance = amount.of(left.offset + spacing(layer[at - 1], slot, all_cards) - here.offset)
      @clearances[here.stack].push(Clearance { from: left.stack, distance })
    }

    row.push(here)
  }

  row
}

// Continues the stacks of `row`, which is for the slots `above`, down the lines that stay straight.
fn Stacks.carry(
  self,
  row: [Stacked],
  above: [Slot],
  below: [Slot],
  all_cards: [Card],
) -> Map<Size, Stacked> {
  proved require row.size == above.size and @holds_row(row)
  proved require leads_into(above, below) and has_cards(above, all_cards)
  claim never panics except [amount.too_large]
  claim @holds_carried(result)

  links = straight_links(above, below)
  var carried = Map<Size, Stacked>()
  for link in links {
    invariant every lower, slot in carried {
      any done in links { done.lower == lower and slot.stack == row[done.upper].stack }
    }

    top = row[link.upper]
    shift = exit_offset(above[link.upper], all_cards[above[link.upper].box], link.exit)
    carried[link.lower] = Stacked { stack: top.stack, offset: amount.of(top.offset + shift) }
  }

  carried
}

fn Stacks.settle(self, stack: Size, edit settled: [Amount?]) -> Amount {
  proved require stack < @ranks.size and settled.size == @ranks.size
  decreases @ranks[stack]
  claim never panics except [amount.too_large, "deep recursion"]
  claim terminates

  if settled[stack] is some(x) { return x }

  var x: Amount = -amount.limit
  for clearance in @clearances[stack] {
    start = if clearance.from is some(other) { @settle(other, edit settled) } else { 0 }
    x = max(x, amount.of(start + clearance.distance))
  }

  settled[stack] = x
  x
}

// Returns where the line enters each slot. If the busiest route is there, its line is at 0, and no
// other slot comes into its column. `all_cards` has each box's card, with its tabs in the order of
// its exits.
pub fn place(all_layers: [Layer], all_cards: [Card], has_busiest: Bool) -> List<List<Amount>> {
  proved require every layer in all_layers { has_cards(layer, all_cards) }
  proved require every depth in 1..all_layers.size {
    leads_into(all_layers[depth - 1], all_layers[depth])
  }

  claim never panics except [amount.too_large, "deep recursion"]
  claim terminates
  claim result.size == all_layers.size
    and every depth, row in result { row.size == all_layers[depth].size }

  var stacks = Stacks {}, rows = List<List<Stacked>>()
  for depth, layer in all_layers {
    invariant every done, row in rows {
      row.size == all_layers[done].size and every slot in row { slot.stack < stacks.ranks.size }
    }

    carried = if depth == 0 {
      Map<Size, Stacked>()
    } else {
      stacks.carry(rows[depth - 1], all_layers[depth - 1], layer, all_cards)
    }

    rows.push(stacks.add_row(layer, carried, all_cards, has_busiest))
  }

  var settled = List<Amount?>.filled(stacks.clearances.size, none)
  rows.map(row => row.map(slot => amount.of(stacks.settle(slot.stack, edit settled) + slot.offset)))
}
