import random
import ./samples { Measured }

// A card, or a straight piece of a wire. It includes its edges.
type Area { left: Int, top: Int, right: Int, bottom: Int }

fn Area.is_within(self, distance: Int, other: Area) -> Bool {
  @left - distance < other.right
    and other.left - distance < @right
    and @top - distance < other.bottom
    and other.top - distance < @bottom
}

fn Placed.area(self) -> Area {
  Area {
    left: @corner.x,
    top: @corner.y,
    right: @corner.x + @card.width,
    bottom: @corner.y + @card.height(),
  }
}

fn Wire.pieces(self) -> List<Area> {
  List.filled_by(@points.size - 1, at => {
    (a, b) = (@points[at], @points[at + 1])
    Area { left: min(a.x, b.x), top: min(a.y, b.y), right: max(a.x, b.x), bottom: max(a.y, b.y) }
  })
}

// Some answers are long, so that the cards differ in size.
fn sample(seed: u32) -> Measured {
  var table = samples.sound_table(seed)
  if edit table.questions.first() is some(question) {
    question.answers[0] = "a long answer ".repeat(3)
  }

  Measured(table)
}

test "each tab has a wire to the top of its own box" (seed: u32) {
  layout = Layout.new(sample(seed).graph())
  expect layout.wires.size == layout.boxes.sum(placed => placed.card.tabs.size)
  for placed in layout.boxes {
    var left = placed.corner.x
    for tab in placed.card.tabs {
      leaving = layout.wires.filter(wire => {
        left < wire.points[0].x < left + tab.width and wire.points[0].y == placed.area().bottom
      })

      target = layout.boxes[tab.to].area()
      expect leaving is [wire]
        and target.left < wire.end().x < target.right
        and wire.end().y == target.top
      left += tab.width
    }
  }
}

test "cards keep clear of each other and of the wires, and all is inside the layout's edges" (
  seed: u32,
) {
  layout = Layout.new(sample(seed).graph())
  for id, placed in layout.boxes {
    area = placed.area()
    expect 0 <= area.left
      and area.right <= layout.width
      and 0 <= area.top
      and area.bottom <= layout.height
    expect not layout.boxes[..id].any(other => other.area().is_within(16, area))
    for wire in layout.wires {
      distance = if id == wire.from or id == wire.to { 0 } else { 8 }
      expect not wire.pieces().any(piece => piece.is_within(distance, area))
    }
  }

  expect layout.wires.all(wire => wire.points.all(point => 0 <= point.x <= layout.width))
}

fn expect_clear_crossings(wires: [Wire]) {
  for at, wire in wires {
    expect wire.points.map(point => point.y).is_sorted()
    for piece in wire.pieces() {
      is_upright = piece.left == piece.right
      expect is_upright != (piece.top == piece.bottom)
      for other in wires[..at] {
        if other.to == wire.to { continue }
        parallel =
          other.pieces().filter(each_piece => (each_piece.left == each_piece.right) == is_upright)
        expect not parallel.any(each_piece => each_piece.is_within(8, piece))
      }
    }
  }
}

test "wires never go up, and those for different boxes meet only at right angles" (seed: u32) {
  layout = Layout.new(sample(seed).graph())
  expect_clear_crossings(layout.wires)
}

// The wire in each column of the grid has to cross one gap, to the column that `targets` gives it.
fn wires_across_gap(targets: [Id]) -> List<Wire> {
  var wires = List.filled_by(targets.size, at => Wire {
    from: 0,
    to: targets[at],
    points: [Point { x: at * cards.grid, y: 0 }],
    is_busiest: false,
  })

  bottom = cross_gap(edit wires, Map.of(targets, to => (to, Amount(to * cards.grid))), 0)
  for edit wire in wires {
    wire.points.push(Point { x: wire.to * cards.grid, y: bottom })
  }

  wires
}

// Whole charts seldom have a gap this crowded.
test "wires that are side by side stay apart, wherever each is going" (seed: u32) {
  var rng = random.new(seed)
  for count in 2..12 {
    expect_clear_crossings(wires_across_gap(List.filled_by(count, _ => Id(rng.below(count)))))
  }
}

test "wires for neighboring lanes don't step aside into each other" {
  expect_clear_crossings(wires_across_gap([1, 4, 0, 1, 5, 1]))
}

test "the busiest route is a straight line down the left, with nothing else in its column" (
  seed: u32,
) {
  measured = sample(seed)
  (layout, busiest) = (Layout.new(measured.graph()), measured.use.busiest.boxes)
  for id, placed in layout.boxes {
    expect placed.is_busiest == busiest.has(id)
    expect if placed.is_busiest {
      placed.corner.x == 0
    } else {
      placed.corner.x > cards.usual_width
    }
  }

  heavy = layout.wires.filter(wire => wire.is_busiest)
  expect heavy.map(wire => wire.to) == busiest[1..]
  expect heavy.all(wire => wire.points.map(point => point.x) == [line_inset, line_inset])
}

// Each list has the boxes that one card leads to.
fn graph_of(exits: [List<Id>], busiest: [Id]) -> Graph {
  all_cards = exits.map(targets => Card {
    kind: :question,
    lines: ["Paid?"],
    tabs: targets.map(to => cards.Tab { lines: ["yes"], to, width: 96 }),
    width: 192,
  })

  Graph { cards: all_cards, shares: all_cards.map(_ => 0.5), busiest }
}

test "several starts stand side by side, from the left if the busiest route isn't there" {
  layout = Layout.new(graph_of([[], [], [0, 1], [0, 1]], []))
  expect layout.boxes[2..].map(placed => (placed.corner.x, placed.corner.y)) == [(0, 0), (208, 0)]
  expect_clear_crossings(layout.wires)
}

test "the busiest route keeps to the left when it starts below another box" {
  layout = Layout.new(graph_of([[], [], [0, 1], [2, 1]], [2, 0]))
  expect layout.boxes.map(placed => placed.corner.x == 0) == [true, false, true, false]
  expect layout.wires.filter(wire => wire.is_busiest).map(wire => (wire.from, wire.to)) == [(2, 0)]
}
