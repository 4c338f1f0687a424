import ./samples { Measured }

const marker = cards.reference_card("2A")
const plenty = Room { width: 100_000, height: 100_000 }

fn graph_for(text: Str) -> Graph { Measured.from_csv(text).graph() }

// The busiest route is Paid?, Late?, Refund.
const refunds = """
  Paid?,Late?,Known?,Action,Count
  yes,yes,,Refund,60
  yes,no,,Wait,20
  no,,yes,Refund,5
  no,,no,Try again,5
  """

// The words in each box, with a star if it's on the busiest route.
fn shown(questions: [Str]) -> List<Text> {
  whole = graph_for(refunds)
  members: List<Id> =
    questions.filter_map(text => whole.cards.find_where(card => card.lines[0] == text))
  found = Excerpt.new(whole, members, marker, plenty) else panic("it fits")
  found.layout.boxes
    .map(placed => "{placed.card.lines[0]}{if placed.is_busiest { "*" } else { "" }}")
    .sorted()
}

test "endings come with their questions, once each, and other questions become markers" {
  expect shown(["Paid?"]) == ["Go to 2A", "Go to 2A*", "Paid?*"]
  expect shown(["Late?", "Paid?"]) == ["Go to 2A", "Late?*", "Paid?*", "Refund*", "Wait"]
  expect shown(["Known?", "Late?"]) == ["Known?", "Late?*", "Refund*", "Try again", "Wait"]
}

test "the busiest route's ending isn't marked where that route doesn't lead to it" {
  expect shown(["Known?"]) == ["Known?", "Refund", "Try again"]
  expect shown(["Paid?", "Known?"]) == ["Go to 2A*", "Known?", "Paid?*", "Refund", "Try again"]
}

test "all of a chart fits the room that its single picture takes" (seed: u32) {
  whole = Measured(samples.sound_table(seed)).graph()
  picture = Layout.new(whole)
  all = List.filled_by(whole.cards.size, id => Id(id))
  room = Room { width: picture.width + 12, height: picture.height }
  expect Excerpt.new(whole, all, marker, room)?.layout == picture
}

test "wide letters that would overrun the edge don't fit" {
  room = Room { width: 192, height: 500 }
  expect Excerpt.new(graph_for("Action\n{"e".repeat(16)}"), [0], marker, room) is not none
  expect Excerpt.new(graph_for("Action\n{"œ".repeat(16)}"), [0], marker, room) is none
}

test "endings that don't fit side by side are staggered in two rows" {
  rows = List.filled_by(7, at => "T{at},Action {at}\n").join("")
  whole = graph_for("Topic?,Action\n{rows}")
  question = Id(whole.cards.size - 1)
  (width, row_count) = each((2000, 2), (1128, 3))
  found = Excerpt.new(whole, [question], marker, Room { width, height: 700 }) else panic("it fits")
  expect found.layout.width <= width
  expect Set.of(found.layout.boxes.map(placed => placed.corner.y)).size == row_count
}
