// Gives each slot its distance from the left. Slots are stacked so that as many lines as possible
// run straight down, and each stack is then pushed as far left as it can go. This is a simple form
// of Brandes and Köpf's method.
import ./cards { Card, grid, line_inset, usual_width }
import ./layers { Layer, Slot }

// How far a slot's exit is to the right of the line that enters it.
pub fn exit_offset(slot: Slot, card: Card, exit: Size) -> Int {
  if slot.is_lane { 0 } else { card.tab_offset(exit) }
}

// The least distance between the lines that enter two slots, if they're side by side.
fn spacing(left: Slot, right: Slot, all_cards: [Card]) -> Int {
  left_part = if left.is_lane { 0 } else { all_cards[left.box].width - line_inset }
  right_part = if right.is_lane { 0 } else { line_inset }
  left_part + grid + right_part
}

// A line from a slot's exit to a slot of the next layer, by their positions.
type Link { upper: Size, exit: Size, lower: Size }

// Chooses lines to keep straight. No two of them cross or share a slot.
fn straight_links(above: [Slot], below: [Slot]) -> List<Link> {
  position_of = layers.positions(below)
  var links = List<Link>()
  for upper, slot in above {
    for exit, next in slot.exits { links.push(Link { upper, exit, lower: position_of[next] }) }
  }

  // A bend is hardest to follow in a long line, so lanes come right after the busiest route.
  links.sort_by(
    link => (
      not (above[link.upper].is_busiest and link.exit == 0),
      not (above[link.upper].is_lane and below[link.lower].is_lane),
      link.exit,
    )
  )

  var chosen = List<Link>()
  for link in links {
    if chosen.all(other => (link.upper - other.upper) * (link.lower - other.lower) > 0) {
      chosen.push(link)
    }
  }

  chosen
}

// Where a slot is, measured from the top slot of its stack.
type Stacked { stack: Size, offset: Int }

// A stack has to be at least `distance` to the right of another, or of the chart's left line.
type Clearance { from: Size?, distance: Int }

fn settle(stack: Size, clearances: [List<Clearance>], edit settled: [Int?]) -> Int {
  if settled[stack] is some(x) { return x }

  var x = Int.min_value()
  for clearance in clearances[stack] {
    start = if clearance.from is some(other) { settle(other, clearances, edit settled) } else { 0 }
    x = max(x, start + clearance.distance)
  }

  settled[stack] = x
  x
}

// Returns where the line enters each slot. The busiest route's line is at 0, and no other slot
// comes into its column. `all_cards` has each box's card, with its tabs in the order of its exits.
pub fn place(all_layers: [Layer], all_cards: [Card]) -> List<List<Int>> {
  var stacked = List<List<Stacked>>(), clearances = List<List<Clearance>>()
  for depth, layer in all_layers {
    var carried = Map<Size, Stacked>()
    if depth > 0 {
      above = all_layers[depth - 1]
      for link in straight_links(above, layer) {
        top = stacked[depth - 1][link.upper]
        shift = exit_offset(above[link.upper], all_cards[above[link.upper].box], link.exit)
        carried[link.lower] = Stacked { stack: top.stack, offset: top.offset + shift }
      }
    }

    var row = List<Stacked>()
    for at, slot in layer {
      here = carried.get(at) else Stacked { stack: clearances.size, offset: 0 }
      if here.stack == clearances.size { clearances.push([]) }

      least = if slot.is_busiest {
        0
      } else {
        usual_width + grid - if slot.is_lane { line_inset } else { 0 }
      }

      clearances[here.stack].push(Clearance { from: none, distance: least - here.offset })
      if row.last() is some(left) {
        distance = left.offset + spacing(layer[at - 1], slot, all_cards) - here.offset
        clearances[here.stack].push(Clearance { from: left.stack, distance })
      }

      row.push(here)
    }

    stacked.push(row)
  }

  var settled = List<Int?>.filled(clearances.size, none)
  stacked.map(row => row.map(slot => settle(slot.stack, clearances, edit settled) + slot.offset))
}
