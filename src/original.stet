// The whole chart, in the form that its pages are made from.
import ./amount
import ./cases { Table, not_covered_text }
import ./chart { Chart }
import ./diagram { Id }
import ./graph { Graph }
import ./usage { Usage }

// `share` is the share of all calls that give this answer at this box.
pub data Answer { text: Text, to: Id, share: F64 }

pub data Item {
  text: Text,             // the question or the ending, unwrapped
  answers: List<Answer>,  // in the table's order
  parents: List<Id>,      // the questions that lead here
}

// `items` and the graph's cards are indexed by the chart's ids.
pub data Original { graph: Graph, items: List<Item> }

pub spec fn Original.is_sound(self) -> Bool {
  @graph.is_sound() and @items.size == @graph.cards.size and every id, item in @items {
    (every answer in item.answers { @graph.cards[id].leads_to(answer.to) })
      and (every parent in item.parents { id < parent < @items.size and @is_question(parent) })
      and every tab in @graph.cards[id].tabs { @items[tab.to].parents.has(id) }
  }
}

pub fn Original.is_question(self, id: Int) -> Bool {
  @graph.cards.get(id) is some(card) and not card.tabs.is_empty()
}

pub fn Original.questions(self) -> List<Id> {
  claim every id: Id { result.has(id) == @is_question(id) }

  List.filled_by(@graph.cards.size, id => Id(id)).filter(id => @is_question(id))
}

fn find_parents(whole: Graph) -> List<List<Id>> {
  proved require whole.is_sound()

  var parents = List.filled(whole.cards.size, List<Id>())
  for id, card in whole.cards {
    for tab in card.tabs { parents[tab.to].push(id) }
  }

  parents
}

pub fn Original.new(chart: Chart, table: Table, use: Usage) -> Original {
  proved require chart.diagram.is_for(table) and use.is_of(chart)
  claim never panics except [amount.too_large]
  claim terminates
  claim result.is_sound() and result.items.size == chart.diagram.nodes.size

  whole = Graph.new(chart, table, use)
  parents = find_parents(whole)
  items = List.filled_by(whole.cards.size, id => match chart.diagram.nodes[id].shape {
    :fork(question, branches) => Item {
      text: table.questions[question].text,
      answers: List.filled_by(branches.size, at => Answer {
        text: table.questions[question].answers[at],
        to: branches[at],
        share: use.answer_shares[id][at],
      }),
      parents: parents[id],
    }
    :ending(found) => Item {
      text: if found is :action(action) { table.actions[action] } else { not_covered_text },
      answers: [],
      parents: parents[id],
    }
  })

  Original { graph: whole, items }
}
