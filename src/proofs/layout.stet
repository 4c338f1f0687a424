// The terms and lemmas that the layout's proofs use.
part of layout

spec fn are_cards_of(all_cards: [Card], chart: Chart) -> Bool {
  all_cards.size == chart.diagram.nodes.size and every id, card in all_cards {
    are_tabs_for(card.tabs, chart.diagram.nodes[id].shape.branches())
  }
}

proof fn exits_have_tabs(layer: Layer, all_cards: [Card], chart: Chart) {
  require are_cards_of(all_cards, chart) and every slot in layer { slot.is_of(chart) }
  claim placement.has_cards(layer, all_cards)

  prove every slot in layer {
    if not slot.is_lane { slot.exits.size <= all_cards[slot.box].tabs.size }
  } by {
    pigeonhole(slot.exits, next => next, all_cards[slot.box].tabs.map(tab => tab.to))
  }
}
