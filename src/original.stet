// The whole chart, in the form that its pages are made from.
import ./amount
import ./cards { Card, are_tabs_for }
import ./cases { Table, not_covered_text }
import ./chart { Chart }
import ./diagram { Id, Shape }
import ./graph { Graph }
import ./usage { Usage }

// `share` is the share of all calls that give this answer at this box.
pub data Answer { text: Text, to: Id, share: F64 }

pub data Item {
  text: Text,             // the question or the ending, unwrapped
  answers: List<Answer>,  // in the table's order
  parents: List<Id>,      // the questions that lead here
}

// `items` and the graph's cards are indexed by the chart's ids.
pub data Original { graph: Graph, items: List<Item> }

pub spec fn Original.is_sound(self) -> Bool {
  @graph.is_sound()
    and @items.size == @graph.cards.size
    and @items.size > 0
    and (every card in @graph.cards { card.kind is not :reference })
    and (every id, item in @items { are_answers_for(item.answers, @graph.cards[id]) })
    and (every id, item in @items { are_parents_of(item.parents, @graph, id) })
}

// The answers lead where the card's tabs do.
spec fn are_answers_for(answers: [Answer], card: Card) -> Bool {
  (every answer in answers { card.leads_to(answer.to) })
    and (card.tabs.is_empty() or answers.size > 0)
}

spec fn follow(answers: [Answer], branches: [Id]) -> Bool {
  answers.size == branches.size and every at, answer in answers { answer.to == branches[at] }
}

spec fn are_parents_of(parents: [Id], whole: Graph, id: Int) -> Bool {
  every other: Id {
    parents.has(other) == (other < whole.cards.size and whole.cards[other].leads_to(id))
  }
}

pub fn Original.is_question(self, id: Int) -> Bool {
  @graph.cards.get(id) is some(card) and not card.tabs.is_empty()
}

pub fn Original.questions(self) -> List<Id> {
  claim every id: Id { result.has(id) == @is_question(id) }

  List.filled_by(@graph.cards.size, id => Id(id)).filter(id => @is_question(id))
}

fn find_parents(whole: Graph) -> List<List<Id>> {
  proved require whole.is_sound()
  claim never panics
  claim result.size == whole.cards.size
  claim every id, parents in result { are_parents_of(parents, whole, id) }

  var found = List.filled(whole.cards.size, List<Id>())
  for id, card in whole.cards {
    for at, tab in card.tabs {
      invariant found.size == whole.cards.size and every box, parents in found {
        every other: Id {
          parents.has(other)
            == ((other < id and whole.cards[other].leads_to(box))
              or (other == id and any done in card.tabs[..at] { done.to == box }))
        }
      }

      found[tab.to].push(id)
    }
  }

  found
}

fn text_of(table: Table, shape: Shape) -> Text {
  match shape {
    :fork(question, _) => table.questions[question].text
    :ending(:action(action)) => table.actions[action]
    :ending(:not_covered) => not_covered_text
  }
}

fn answers_at(chart: Chart, table: Table, use: Usage, id: Id) -> List<Answer> {
  proved require chart.diagram.is_for(table) and use.is_of(chart) and id < chart.diagram.nodes.size
  claim never panics
  claim follow(result, chart.diagram.nodes[id].shape.branches())

  :fork(question, branches) = chart.diagram.nodes[id].shape else return []
  List.filled_by(branches.size, at => Answer {
    text: table.questions[question].answers[at],
    to: branches[at],
    share: use.answer_shares[id][at],
  })
}

pub fn Original.new(chart: Chart, table: Table, use: Usage) -> Original {
  proved require chart.diagram.is_for(table) and use.is_of(chart)
  claim never panics except [amount.too_large]
  claim terminates
  claim result.is_sound() and result.items.size == chart.diagram.nodes.size

  // Its tabs and its answers lead where the chart's do.
  claim every id, node in chart.diagram.nodes {
    are_tabs_for(result.graph.cards[id].tabs, node.shape.branches())
      and follow(result.items[id].answers, node.shape.branches())
  }

  whole = Graph.new(chart, table, use)
  parents = find_parents(whole)
  var items = List<Item>()
  for id, node in chart.diagram.nodes {
    invariant items.size == id and every done, item in items {
      are_answers_for(item.answers, whole.cards[done])
        and item.parents == parents[done]
        and follow(item.answers, chart.diagram.nodes[done].shape.branches())
    }

    answers = answers_at(chart, table, use, id)
    prove are_answers_for(answers, whole.cards[id])
    items.push(Item { text: text_of(table, node.shape), answers, parents: parents[id] })
  }

  Original { graph: whole, items }
}
