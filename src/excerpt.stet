// Lays out some of a chart's questions by themselves. Each ending that they lead to comes with
// them, and a marker stands in for each other question.
part proofs/excerpt

import ./amount { Amount }
import ./cards { Card, Tab, font_size, padding, small_font_size }
import ./diagram { Id }
import ./graph { Graph }
import ./layout { Layout, Placed }
import ./lettering

type Cutting {
  graph: Graph = Graph {},
  sources: List<Id> = [],     // the box of the whole chart that each card shows, or is a marker for
  references: List<Id> = [],  // the questions that have markers
  positions: Map<Id, Id> = Map(),
}

fn Cutting.add(edit self, whole: Graph, source: Id, take card: Card) -> Id {
  proved require whole.is_sound() and @is_of(whole) and source < whole.cards.size
  proved require card.tabs.is_empty()
    or are_same_tabs(card.tabs, whole.cards[source].tabs, @sources)
  claim never panics
  claim @is_of(whole) and @sources == old @sources + [source] and result == old @sources.size
  claim @references == old @references
  claim every box: Id {
    @positions.has(box) == ((old @positions).has(box) or box == source)
  }

  @positions[source] = @sources.size
  @sources.push(source)
  @graph.cards.push(card)
  @graph.shares.push(whole.shares[source])
  @sources.size - 1
}

// The card that an answer leads to. It's added if this is the first answer that needs it.
fn Cutting.target(edit self, whole: Graph, source: Id, marker: Card) -> Id {
  proved require whole.is_sound() and @is_of(whole) and source < whole.cards.size
  proved require marker.tabs.is_empty()
  claim never panics
  claim @is_of(whole) and (old @sources).is_prefix_of(@sources)
  claim result < @sources.size and @sources[result] == source
  claim every box in @references {
    (old @references).has(box) or (box == source and not whole.cards[box].tabs.is_empty())
  }

  claim every box: Id {
    if (old @positions).has(box) { @positions.has(box) }
  }

  if @positions.get(source) is some(position) { return position }
  if whole.cards[source].tabs.is_empty() { return @add(whole, source, whole.cards[source]) }
  @references.push(source)
  @add(whole, source, marker)
}

fn Cutting.add_member(edit self, whole: Graph, member: Id, marker: Card) {
  proved require whole.is_sound() and @is_of(whole) and member < whole.cards.size
  proved require marker.tabs.is_empty()
  claim never panics
  claim @is_of(whole)
  claim every box in @references {
    (old @references).has(box) or is_next_question(whole, member, box)
  }

  claim every box: Id {
    if (old @positions).has(box) or box == member { @positions.has(box) }
  }

  card = whole.cards[member]
  var tabs = List<Tab>()
  for at, tab in card.tabs {
    invariant @is_of(whole) and are_same_tabs(tabs, card.tabs[..at], @sources)

    invariant every box: Id {
      if (old @positions).has(box) { @positions.has(box) }
    }

    tabs.push(Tab { ..tab, to: @target(whole, tab.to, marker) })
  }

  _ = @add(whole, member, Card { ..card, tabs })
}

// The part of the busiest route that's here. A copy of its ending isn't on it, unless the route
// leads to that copy.
fn Cutting.busiest(self, whole: Graph, members: [Id]) -> List<Id> {
  proved require @is_of(whole)
  claim never panics
  claim every box in result { box < @sources.size }

  var route = List<Id>(), is_led_to = false
  for box in whole.busiest {
    is_member = members.has(box)
    if (is_member or is_led_to) and @positions.get(box) is some(position) { route.push(position) }
    is_led_to = is_member
  }

  route
}

fn Cutting.new(whole: Graph, members: [Id], marker: Card) -> Cutting {
  proved require whole.is_sound() and marker.tabs.is_empty()
  proved require every member in members { member < whole.cards.size }
  claim never panics

  // Each tab leads to the box that it did in the whole chart, or to a marker for that box.
  claim result.is_of(whole)
  claim every member in members { result.positions.has(member) }
  claim are_references_of(result.references, members, whole)

  var cutting = Cutting {}

  // A question comes after those that it leads to, so that they don't get markers.
  ordered = members.sorted()
  for at, member in ordered {
    invariant every done in ordered[..at] { cutting.positions.has(done) }

    cutting.add_member(whole, member, marker)
  }

  cutting.graph.busiest = cutting.busiest(whole, members)
  cutting
}

pub data Excerpt {
  members: List<Id>,  // its questions, a row at a time from the top left
  references: List<Id>,  // the questions that it has markers for
  sources: List<Id>,  // the box of the whole chart that each of its own shows, or is a marker for
  layout: Layout,
} where sources.size == layout.boxes.size

pub data Room { width: Amount, height: Amount }

// Half of the white edge that's drawn under a line.
const line_overhang = 4

fn Room.holds_words(self, lines: [Text], size: u8, left: Int) -> Bool {
  lines.all(line => left + padding + lettering.width(line, size, :strict) <= @width)
}

fn Room.holds_box(self, placed: Placed) -> Bool {
  claim never panics except [amount.too_large]
  claim terminates

  card = placed.card
  for at, tab in card.tabs {
    left = placed.corner.x + card.tab_offset(at)
    if not @holds_words(tab.lines, small_font_size, left) { return false }
  }

  placed.corner.x + card.width <= @width and @holds_words(card.lines, font_size, placed.corner.x)
}

fn Room.holds(self, layout: Layout) -> Bool {
  layout.height <= @height
    and layout.boxes.all(placed => @holds_box(placed))
    and layout.wires.all(wire => wire.points.all(point => point.x + line_overhang <= @width))
}

// It takes long to lay out a large graph, and this is quick.
fn Room.is_far_too_small(self, all_cards: [Card]) -> Bool {
  all_cards.sum(card => F64(card.width) * F64(card.height())) > F64(@width) * F64(@height)
}

// In each row that's too wide, this picks every second ending or marker to go in the next one.
fn Room.boxes_to_lower(self, layout: Layout) -> List<Id> {
  claim never panics except [amount.too_large]
  claim terminates

  var lowered = List<Id>()
  ids = List.filled_by(layout.boxes.size, id => Id(id)).sorted_by(id => layout.boxes[id].corner.x)
  for _, row in ids.group_by(id => layout.boxes[id].corner.y) {
    if row.all(id => @holds_box(layout.boxes[id])) { continue }
    var is_after_gap = true
    for id in row {
      is_after_gap = not is_after_gap and layout.boxes[id].card.tabs.is_empty()
      if is_after_gap { lowered.push(id) }
    }
  }

  lowered
}

// Returns none if it doesn't fit, even with its widest rows staggered.
fn Room.lay_out(self, part: Graph) -> Layout? {
  proved require part.is_sound() and not part.cards.is_empty()
  claim never panics except [amount.too_large, "deep recursion"]
  claim terminates
  claim if result is some(layout) { layout.boxes.size == part.cards.size }

  if @is_far_too_small(part.cards) { return none }
  plain = Layout.new(part)
  if @holds(plain) { return plain }

  lowered = @boxes_to_lower(plain)
  if plain.height > @height or lowered.is_empty() { return none }
  staggered = Layout.new(Graph { ..part, lowered })
  if @holds(staggered) { staggered } else { none }
}

// Returns none if they don't fit.
pub fn Excerpt.new(whole: Graph, members: [Id], marker: Card, room: Room) -> Excerpt? {
  proved require whole.is_sound() and marker.tabs.is_empty() and not members.is_empty()
  proved require every member in members { member < whole.cards.size }
  claim never panics except [amount.too_large, "deep recursion"]
  claim terminates
  claim if result is some(found) {
    (every box: Id { found.members.has(box) == members.has(box) })
      and are_references_of(found.references, members, whole)
  }

  cutting = Cutting.new(whole, members, marker)
  layout = try room.lay_out(cutting.graph)
  in_reading_order = members.sorted_by(member => {
    corner = layout.boxes[cutting.positions[member]].corner
    (corner.y, corner.x)
  })

  Excerpt {
    members: in_reading_order,
    references: cutting.references,
    sources: cutting.sources,
    layout,
  }
}
