// Puts the chart's cards and lines on the page. Distances are in pixels, from the top left.
import ./amount { Amount }
import ./cards { Card, are_tabs_for, line_inset }
import ./cases { Table }
import ./channel { Net, Routed }
import ./chart { Chart }
import ./diagram { Id }
import ./layers { Layer, are_layers_of }
import ./placement
import ./usage { Usage }

pub data Point { x: Int, y: Int }
pub data Placed { card: Card, corner: Point, is_busiest: Bool }

// An arrow, from the bottom of its tab to the top of a card, by way of its corners.
pub data Wire { from: Id, to: Id, points: List<Point>, is_busiest: Bool }

// `boxes` is indexed by id.
pub data Layout { boxes: List<Placed>, wires: List<Wire>, width: Int, height: Int }

const above_tracks = 16
const track_spacing = 12
const below_tracks = 16  // Together with one track's spacing, this leaves room for an arrowhead.

spec fn are_cards_of(all_cards: [Card], chart: Chart) -> Bool {
  all_cards.size == chart.diagram.nodes.size and every id, card in all_cards {
    are_tabs_for(card.tabs, chart.diagram.nodes[id].shape.branches())
  }
}

fn make_cards(chart: Chart, table: Table, use: Usage, all_layers: [Layer]) -> List<Card> {
  proved require chart.diagram.is_for(table)
    and use.is_of(chart)
    and are_layers_of(all_layers, chart)
  claim never panics except [amount.too_large]
  claim are_cards_of(result, chart)

  nodes = chart.diagram.nodes
  var made = List.filled_by(nodes.size, id => Card.new(table, nodes[id].shape, use.shares[id]))
  for layer in all_layers {
    invariant are_cards_of(made, chart)

    for slot in layer {
      invariant are_cards_of(made, chart)

      if not slot.is_lane {
        made[slot.box].tabs.sort_by(
          tab => slot.exits.find(tab.to) else panic("each tab is an exit")
        )
      }
    }
  }

  made
}

proof fn exits_have_tabs(layer: Layer, all_cards: [Card], chart: Chart) {
  require are_cards_of(all_cards, chart) and every slot in layer { slot.is_of(chart) }
  claim placement.has_cards(layer, all_cards)

  prove every slot in layer {
    if not slot.is_lane { slot.exits.size <= all_cards[slot.box].tabs.size }
  } by {
    pigeonhole(slot.exits, next => next, all_cards[slot.box].tabs.map(tab => tab.to))
  }
}

fn Wire.end(self) -> Point { @points[@points.size - 1] }

fn Wire.go_across(edit self, y: Int, x: Int) {
  start = @end().x
  if start != x { @points.extend([Point { x: start, y }, Point { x, y }]) }
}

// Takes the wires across the gap that starts at `top`, to where `entries` says that their boxes or
// lanes are entered. Returns the bottom of the gap.
fn cross_gap(edit wires: [Wire], entries: Map<Id, Int>, top: Int) -> Int {
  var nets = Map<Id, Net>()
  for wire in wires {
    net = Net { sources: [], target: entries[wire.to] }
    nets.get_or_insert(wire.to, net).sources.push_unique(wire.end().x)
  }

  routed = channel.route(nets.values())
  var routes = Map<Id, Routed>()
  for at, box in nets.keys() { routes[box] = routed[at] }

  track_count = routed.filter_map(route => route.track).map(track => track + 1).max() else 1
  below = top + above_tracks + track_count * track_spacing
  for edit wire in wires {
    route = routes[wire.to]
    if route.track is some(track) {
      wire.go_across(top + above_tracks + track * track_spacing, route.drop)
    }

    wire.go_across(below, entries[wire.to])
  }

  has_sidestep = nets.any((box, net) => routes[box].drop != net.target)
  below + below_tracks + if has_sidestep { track_spacing } else { 0 }
}

fn Placed.wires(self, box: Id) -> List<Wire> {
  List.filled_by(@card.tabs.size, at => Wire {
    from: box,
    to: @card.tabs[at].to,
    points: [
      Point { x: @corner.x + @card.tab_offset(at) + line_inset, y: @corner.y + @card.height() },
    ],
    is_busiest: @is_busiest and at == 0,
  })
}

pub fn Layout.new(chart: Chart, table: Table, use: Usage) -> Layout {
  proved require chart.diagram.is_for(table) and use.is_of(chart)

  all_layers = layers.arrange(chart, use)
  all_cards = make_cards(chart, table, use, all_layers)
  prove every layer in all_layers { placement.has_cards(layer, all_cards) } by {
    exits_have_tabs(layer, all_cards, chart)
  }

  lines = placement.place(all_layers, all_cards)

  var boxes = Map<Id, Placed>(), finished = List<Wire>(), open = List<Wire>(), width = 0, bottom = 0
  for depth, layer in all_layers {
    entries =
      Map.of_pairs(List.filled_by(layer.size, at => (layer[at].box, lines[depth][at] + line_inset)))
    top = if depth == 0 { 0 } else { cross_gap(edit open, entries, bottom) }
    for slot in layer {
      width = max(width, entries[slot.box])
      if slot.is_lane { continue }

      corner = Point { x: entries[slot.box] - line_inset, y: top }
      placed = Placed { card: all_cards[slot.box], corner, is_busiest: slot.is_busiest }
      width = max(width, corner.x + placed.card.width)
      bottom = max(bottom, top + placed.card.height())
      open.append(placed.wires(slot.box))
      boxes[slot.box] = placed
    }

    for wire in replace(edit open, []) {
      if boxes.has(wire.to) {
        finished.push(Wire {
          ..wire,
          points: wire.points + [Point { x: entries[wire.to], y: top }],
        })
      } else {
        open.push(wire)
      }
    }
  }

  Layout {
    boxes: List.filled_by(boxes.size, id => boxes[id]),
    wires: finished,
    width,
    height: bottom,
  }
}
