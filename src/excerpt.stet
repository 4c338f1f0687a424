// Lays out some of a chart's questions by themselves. Each ending that they lead to comes with
// them, and a marker stands in for each other question.
import ./amount { Amount }
import ./cards { Card, Tab, font_size, padding, small_font_size }
import ./diagram { Id }
import ./graph { Graph }
import ./layout { Layout, Placed }
import ./lettering

// `sources` has the box of the whole chart that each card shows, or refers to.
type Cutting { graph: Graph = Graph {}, sources: List<Id> = [], positions: Map<Id, Id> = Map() }

fn Cutting.add(edit self, whole: Graph, source: Id, take card: Card) -> Id {
  @positions[source] = @sources.size
  @sources.push(source)
  @graph.cards.push(card)
  @graph.shares.push(whole.shares[source])
  @sources.size - 1
}

// The card that an answer leads to. It's added if this is the first answer that needs it.
fn Cutting.target(edit self, whole: Graph, source: Id, marker: Card) -> Id {
  if @positions.get(source) is some(position) { return position }
  card = whole.cards[source]
  @add(whole, source, if card.tabs.is_empty() { card } else { marker })
}

fn Cutting.new(whole: Graph, members: [Id], marker: Card) -> Cutting {
  var cutting = Cutting {}

  // A question comes after those that it leads to, so that they don't get markers.
  for member in members.sorted() {
    var card = whole.cards[member]
    for edit tab in card.tabs { tab.to = cutting.target(whole, tab.to, marker) }
    _ = cutting.add(whole, member, card)
  }

  // A copy of the busiest route's ending isn't on that route, unless the route leads to it here.
  var is_led_to = false
  for box in whole.busiest {
    is_member = members.has(box)
    if (is_member or is_led_to) and cutting.positions.get(box) is some(position) {
      cutting.graph.busiest.push(position)
    }

    is_led_to = is_member
  }

  cutting
}

// `sources` has the box of the whole chart that each of the layout's boxes shows, or refers to.
pub data Excerpt { members: List<Id>, sources: List<Id>, layout: Layout }
  where sources.size == layout.boxes.size

pub data Room { width: Amount, height: Amount }

// Half of the white edge that's drawn under a line.
const line_overhang = 4

fn Room.holds_words(self, lines: [Text], size: u8, left: Int) -> Bool {
  lines.all(line => left + padding + lettering.safe_width(line, size) <= @width)
}

fn Room.holds_box(self, placed: Placed) -> Bool {
  card = placed.card
  for at, tab in card.tabs {
    left = placed.corner.x + card.tab_offset(at)
    if not @holds_words(tab.lines, small_font_size, left) { return false }
  }

  placed.corner.x + card.width <= @width and @holds_words(card.lines, font_size, placed.corner.x)
}

fn Room.holds(self, layout: Layout) -> Bool {
  layout.height <= @height
    and layout.boxes.all(placed => @holds_box(placed))
    and layout.wires.all(wire => wire.points.all(point => point.x + line_overhang <= @width))
}

// It takes long to lay out a large graph, and this is quick.
fn Room.is_far_too_small(self, all_cards: [Card]) -> Bool {
  all_cards.sum(card => F64(card.width) * F64(card.height())) > F64(@width) * F64(@height)
}

// In each row that's too wide, this picks every second ending or marker to go in the next one.
fn Room.boxes_to_lower(self, layout: Layout) -> List<Id> {
  var lowered = List<Id>()
  ids = List.filled_by(layout.boxes.size, id => Id(id)).sorted_by(id => layout.boxes[id].corner.x)
  for _, row in ids.group_by(id => layout.boxes[id].corner.y) {
    if row.all(id => @holds_box(layout.boxes[id])) { continue }
    var is_after_gap = true
    for id in row {
      is_after_gap = not is_after_gap and layout.boxes[id].card.tabs.is_empty()
      if is_after_gap { lowered.push(id) }
    }
  }

  lowered
}

// Returns none if it doesn't fit, even with its widest rows staggered.
fn Room.lay_out(self, part: Graph) -> Layout? {
  if @is_far_too_small(part.cards) { return none }
  plain = Layout.new(part)
  if @holds(plain) { return plain }

  lowered = @boxes_to_lower(plain)
  if plain.height > @height or lowered.is_empty() { return none }
  staggered = Layout.new(Graph { ..part, lowered })
  if @holds(staggered) { staggered } else { none }
}

// Returns none if they don't fit.
pub fn Excerpt.new(whole: Graph, members: [Id], marker: Card, room: Room) -> Excerpt? {
  cutting = Cutting.new(whole, members, marker)
  Excerpt { members, sources: cutting.sources, layout: try room.lay_out(cutting.graph) }
}

// The questions that its markers stand for.
pub fn Excerpt.references(self) -> List<Id> {
  var found = List<Id>()
  for at, placed in @layout.boxes {
    if placed.card.kind is :reference { found.push(@sources[at]) }
  }

  found
}

// Its questions, a row at a time from the top left.
pub fn Excerpt.reading_order(self) -> List<Id> {
  positions = List
    .filled_by(@sources.size, at => Size(at))
    .filter(at => @layout.boxes[at].card.kind is :question)
  positions
    .sorted_by(at => (@layout.boxes[at].corner.y, @layout.boxes[at].corner.x))
    .map(at => @sources[at])
}
