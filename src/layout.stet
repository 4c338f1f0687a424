// Gives a graph's cards and lines their places. Distances are in pixels, from the top left.
part proofs/layout

import ./amount { Amount }
import ./cards { Card, line_inset }
import ./channel { Net, Routed }
import ./diagram { Id }
import ./graph { Graph }
import ./layers { Layer, Slot, are_layers_of, has_box, has_exit, has_slot }
import ./placement

pub data Point { x: Amount, y: Amount }
pub data Placed { card: Card, corner: Point, is_busiest: Bool }

// An arrow, from the bottom of its tab to the top of a card, by way of its corners.
pub data Wire { from: Id, to: Id, points: List<Point>, is_busiest: Bool } where points.size > 0

// `boxes` is indexed by id.
pub data Layout { boxes: List<Placed>, wires: List<Wire>, width: Amount, height: Amount }
  where every wire in wires { wire.to < boxes.size }

const above_tracks = 16
const track_spacing = 12
const below_tracks = 16  // Together with one track's spacing, this leaves room for an arrowhead.

// Returns the cards, with their tabs in the order of their exits.
fn sort_tabs(graph: Graph, all_layers: [Layer]) -> List<Card> {
  proved require are_layers_of(all_layers, graph)
  claim never panics
  claim are_cards_of(result, graph)

  var made = graph.cards
  for layer in all_layers {
    invariant are_cards_of(made, graph)

    for slot in layer {
      if not slot.is_lane {
        made[slot.box].tabs.sort_by(
          tab => slot.exits.find(tab.to) else panic("each tab is an exit")
        )
      }
    }
  }

  made
}

fn Wire.end(self) -> Point { @points[@points.size - 1] }

fn Wire.go_across(edit self, y: Amount, x: Amount) {
  claim @to == old @to

  start = @end().x
  if start != x { @points.extend([Point { x: start, y }, Point { x, y }]) }
}

// The way across a gap, for each box that the wires lead to.
fn route_wires(wires: [Wire], entries: Map<Id, Amount>) -> Map<Id, Routed> {
  proved require every wire in wires { entries.has(wire.to) }
  claim never panics except [amount.too_large]
  claim terminates
  claim every wire in wires { result.has(wire.to) }

  var nets = Map<Id, Net>()
  for wire in wires {
    net = Net { sources: [], target: entries[wire.to] }
    nets.get_or_insert(wire.to, net).sources.push_unique(wire.end().x)
  }

  prove every wire in wires { nets.has(wire.to) }
  routed = channel.route(nets.values())
  boxes = nets.keys()
  var routes = Map<Id, Routed>()
  for at, box in boxes { routes[box] = routed[at] }
  prove every box in boxes { routes.has(box) }
  routes
}

// Takes the wires across the gap that starts at `top`, to where `entries` says that their boxes or
// lanes are entered. Returns the bottom of the gap.
fn cross_gap(edit wires: [Wire], entries: Map<Id, Amount>, top: Amount) -> Amount {
  proved require every wire in wires { entries.has(wire.to) }
  claim never panics except [amount.too_large]
  claim terminates
  claim every at, wire in wires { wire.to == (old wires)[at].to }

  routes = route_wires(wires, entries)
  track_count =
    routes.values().filter_map(route => route.track).map(track => track + 1).max() else 1
  below = amount.of(top + above_tracks + track_count * track_spacing)
  for edit wire in wires {
    route = routes[wire.to]
    if route.track is some(track) {
      wire.go_across(amount.of(top + above_tracks + track * track_spacing), route.drop)
    }

    wire.go_across(below, entries[wire.to])
  }

  has_sidestep = wires.any(wire => routes[wire.to].drop != entries[wire.to])
  amount.of(below + below_tracks + if has_sidestep { track_spacing } else { 0 })
}

fn Placed.wires(self, box: Id) -> List<Wire> {
  claim never panics except [amount.too_large]
  claim every wire in result {
    any tab in @card.tabs { tab.to == wire.to }
  }

  List.filled_by(@card.tabs.size, at => Wire {
    from: box,
    to: @card.tabs[at].to,
    points: [
      Point {
        x: amount.of(@corner.x + @card.tab_offset(at) + line_inset),
        y: amount.of(@corner.y + @card.height()),
      },
    ],
    is_busiest: @is_busiest and at == 0,
  })
}

// Where the line enters each of a layer's boxes or lanes. `lines` is measured from the busiest
// route's.
fn entries_of(layer: [Slot], lines: [Amount]) -> Map<Id, Amount> {
  proved require lines.size == layer.size
  claim never panics except [amount.too_large]
  claim every slot in layer { result.has(slot.box) }

  var entries = Map<Id, Amount>()
  for at, slot in layer { entries[slot.box] = amount.of(lines[at] + line_inset) }
  entries
}

// The layout, as far down as it has been made.
type Progress {
  boxes: Map<Id, Placed> = Map(),
  finished: List<Wire> = [],
  open: List<Wire> = [],  // the wires that haven't reached their boxes
  width: Amount = 0,
  bottom: Amount = 0,
}
  claim every wire in @finished { @boxes.has(wire.to) }

// Places a layer's boxes, and returns the wires that leave them.
fn Progress.add_boxes(
  edit self,
  layer: [Slot],
  entries: Map<Id, Amount>,
  top: Amount,
  all_cards: [Card],
) -> List<Wire> {
  proved require every slot in layer { entries.has(slot.box) and slot.box < all_cards.size }
  proved require every slot in layer {
    slot.is_lane or every tab in all_cards[slot.box].tabs { has_exit(layer, tab.to) }
  }

  claim never panics except [amount.too_large]
  claim every box: Id {
    @boxes.has(box) == ((old @boxes).has(box) or has_box(layer, box))
  }

  claim @open == old @open and every wire in result { has_exit(layer, wire.to) }

  var leaving = List<Wire>()
  for slot in layer {
    @width = max(@width, entries[slot.box])
    if slot.is_lane { continue }

    corner = Point { x: amount.of(entries[slot.box] - line_inset), y: top }
    placed = Placed { card: all_cards[slot.box], corner, is_busiest: slot.is_busiest }
    @width = max(@width, amount.of(corner.x + placed.card.width))
    @bottom = max(@bottom, amount.of(top + placed.card.height()))
    leaving.append(placed.wires(slot.box))
    @boxes[slot.box] = placed
  }

  leaving
}

// Ends the wires whose boxes are in the layer that starts at `top`.
fn Progress.finish_wires(edit self, entries: Map<Id, Amount>, top: Amount) {
  proved require every wire in @open { entries.has(wire.to) }
  claim never panics
  claim identical(@boxes, old @boxes)
  claim every wire in @open {
    not @boxes.has(wire.to) and any was in old @open { was.to == wire.to }
  }

  for wire in replace(edit @open, []) {
    if @boxes.has(wire.to) {
      @finished.push(Wire { ..wire, points: wire.points + [Point { x: entries[wire.to], y: top }] })
    } else {
      @open.push(wire)
    }
  }
}

pub fn Layout.new(graph: Graph) -> Layout {
  proved require graph.is_sound() and not graph.cards.is_empty()
  claim never panics except [amount.too_large, "deep recursion"]
  claim terminates
  claim result.boxes.size == graph.cards.size

  all_layers = layers.arrange(graph)
  all_cards = sort_tabs(graph, all_layers)

  lines = placement.place(all_layers, all_cards, has_busiest: not graph.busiest.is_empty())

  var so_far = Progress {}
  for depth, layer in all_layers {
    invariant every wire in so_far.open { depth > 0 and has_exit(all_layers[depth - 1], wire.to) }
    invariant every box, _ in so_far.boxes { box < all_cards.size }
    invariant every done in all_layers[..depth] {
      every box: Id {
        if has_box(done, box) { so_far.boxes.has(box) }
      }
    }

    prove every wire in so_far.open { has_slot(layer, wire.to) }
    entries = entries_of(layer, lines[depth])
    top = if depth == 0 { 0 } else { cross_gap(edit so_far.open, entries, so_far.bottom) }
    leaving = so_far.add_boxes(layer, entries, top, all_cards)
    so_far.finish_wires(entries, top)
    prove every wire in so_far.open { has_exit(layer, wire.to) }
    so_far.open.append(leaving)
  }

  prove every box: Id {
    if box < all_cards.size { so_far.boxes.has(box) }
  } by {
    layers.box_is_placed(all_layers, graph, box)
  }

  Layout {
    boxes: List.filled_by(all_cards.size, id => so_far.boxes[id]),
    wires: so_far.finished,
    width: so_far.width,
    height: so_far.bottom,
  }
}
