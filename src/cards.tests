import ./sheet

fn sample() -> Table {
  sheet.read_table(
    "What for? [Airtime|Bill|Cash],Action\nBill,Ask the caller to try again in an hour"
  )
}

test "answers that lead to the same box share a tab" {
  card = Card.new(sample(), :fork(0, [7, 4, 7]), 1.0)
  expect card.lines == ["What for?"]
  expect card.tabs.map(tab => (tab.lines.join("/"), tab.to))
    == [("Airtime/or Cash", 7), ("Bill", 4)]
}

test "an ending says what to do, and how common it is" {
  card = Card.new(sample(), :ending(:action(0)), 0.254)
  expect card.lines == ["Ask the caller to try", "again in an hour"] and card.note == "25% of calls"
  expect Card.new(sample(), :ending(:not_covered), 0.0).lines == ["Not covered"]
}

expect share_of_calls(0.0) == "no counted calls"
expect share_of_calls(0.001) == "under 1% of calls"
expect share_of_calls(0.009999999999999998) == "1% of calls"
expect share_of_calls(0.9900000000000001) == "99% of calls"
expect share_of_calls(0.999) == "over 99% of calls"
expect share_of_calls(1.0) == "100% of calls"

test "any text fits its card, and the tabs fill the card's width" (
  text: Text,
  first: Text,
  others: List<Text>,
) {
  answers = [first] + others
  card = question_card(Question { text, answers }, List.filled_by(answers.size, at => Id(at % 3)))
  expect lettering.widest(card.lines, font_size) + 2 * padding <= card.width
  expect card.tabs.sum(tab => tab.width) == card.width
  for tab in card.tabs {
    expect lettering.widest(tab.lines, small_font_size) + 2 * padding <= tab.width
    expect tab.width % grid == 0 and tab.width > line_inset
  }
}
