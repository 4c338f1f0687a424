// The terms that the layout's proofs use.
part of layout

// Each card has the tabs that the graph gives it, in some order.
spec fn are_cards_of(all_cards: [Card], graph: Graph) -> Bool {
  all_cards.size == graph.cards.size and every id, card in all_cards {
    card.tabs.size == graph.cards[id].tabs.size
      and (every tab in card.tabs { graph.cards[id].leads_to(tab.to) })
      and every tab in graph.cards[id].tabs { card.leads_to(tab.to) }
  }
}
