// The cards that are to be laid out together. A card is known by its position, and each of its tabs
// leads to an earlier one.
import ./amount
import ./cards { Card }
import ./cases { Table }
import ./chart { Chart }
import ./diagram { Id }
import ./usage { Usage }

pub data Graph {
  cards: List<Card> = [],
  shares: List<F64> = [],  // of all calls, for each card
  busiest: List<Id> = [],  // the cards on the busiest route, in its order
  lowered: List<Id> = [],  // cards that go a layer lower than they have to, to save width
}

pub spec fn Graph.is_sound(self) -> Bool {
  @shares.size == @cards.size
    and (every box in @busiest { box < @cards.size })
    and every id, card in @cards {
      every tab in card.tabs { tab.to < id }
    }
}

// Has a card for each of the chart's boxes, with the same id.
pub fn Graph.new(chart: Chart, table: Table, use: Usage) -> Graph {
  proved require chart.diagram.is_for(table) and use.is_of(chart)
  claim never panics except [amount.too_large]
  claim terminates
  claim result.is_sound() and result.cards.size == chart.diagram.nodes.size
  claim every id, card in result.cards {
    cards.are_tabs_for(card.tabs, chart.diagram.nodes[id].shape.branches())
      and card.kind is not :reference
  }

  nodes = chart.diagram.nodes
  Graph {
    cards: List.filled_by(nodes.size, id => Card.new(table, nodes[id].shape, use.shares[id])),
    shares: use.shares,
    busiest: use.busiest.boxes,
  }
}

pub spec fn Graph.has_way_in(self, id: Int) -> Bool {
  any card in @cards { card.leads_to(id) }
}

// The cards that no line leads to, with the busiest route's first, and then the busier ones.
pub fn Graph.starts(self) -> List<Id> {
  proved require @is_sound()
  claim never panics
  claim every id: Id { result.has(id) == (id < @cards.size and not @has_way_in(id)) }

  reached = Set.of(@cards.flat_map(card => card.tabs.map(tab => tab.to)))
  found = List.filled_by(@cards.size, id => Id(id)).filter(id => not reached.has(id))
  found.sorted_by(id => (not @busiest.has(id), -@shares[id]))
}
