// The terms that the proofs about excerpts use.
part of excerpt

// They have the same answers as `originals`, and lead to cards that stand for the same boxes.
spec fn are_same_tabs(tabs: [Tab], originals: [Tab], sources: [Id]) -> Bool {
  tabs.size == originals.size and every at, tab in tabs {
    tab.lines == originals[at].lines
      and tab.to < sources.size
      and sources[tab.to] == originals[at].to
  }
}

spec fn Cutting.is_of(self, whole: Graph) -> Bool {
  @graph.is_sound()
    and @sources.size == @graph.cards.size
    and (every box, at in @positions { at < @sources.size and @sources[at] == box })
    and every at, card in @graph.cards {
      @sources[at] < whole.cards.size
        and (card.tabs.is_empty()
          or are_same_tabs(card.tabs, whole.cards[@sources[at]].tabs, @sources))
    }
}

pub spec fn is_next_question(whole: Graph, question: Int, next: Int) -> Bool {
  0 <= question < whole.cards.size
    and 0 <= next < whole.cards.size
    and whole.cards[question].leads_to(next)
    and not whole.cards[next].tabs.is_empty()
}

pub spec fn are_references_of(references: [Id], questions: [Id], whole: Graph) -> Bool {
  every next in references {
    any question in questions { is_next_question(whole, question, next) }
  }
}
