import ./samples { Measured }

fn list_for(text: Str) -> Listing {
  measured = Measured.from_csv(text)
  Listing.new(measured.original(), measured.chart.start, 1000)
}

const codes = """
  Code?,Paid?,Action,Count
  E3,,Wait,1
  E1,yes,Refund,2
  E1,no,Wait,1
  E2 | E4,,Try again,6
  """

test "each answer has an entry, in the table's order, with its ending in full" {
  expect list_for(codes).entries
      .map(entry => (entry.answer.text, entry.lines.join("/"), entry.note))
    == [
      ("E3", "Wait", "20% of calls"),
      ("E1", "", none),
      ("E2", "Try again", "60% of calls"),
      ("E4", "Try again", "60% of calls"),
      ("Anything else", "Not covered", "The table has no action"),
    ]
}

test "every answer that's on the busiest route is marked" {
  expect list_for(codes).entries.map(entry => entry.is_busiest) == [false, false, true, true, false]
}

test "a part has as many entries as fit, and says whether more follow" {
  list = list_for(codes)
  (start, room) = (each(0..5), each(0..220))
  rest = 5 - start
  heading = if start == 0 { 38 } else { 56 }
  count = if heading + 28 * rest <= room { rest } else { (room - heading - footer_height) / 28 }
  found = list.part(start, room)
  expect (found is none) == (count <= 0)
  if found is some(part) {
    expect part.entries == list.entries[start..start + count] and part.height() <= room
    expect part.has_more == (count < rest) and part.is_continued == (start > 0)
    expect part.is_busiest() == (start < 4)
  }
}

test "a note that doesn't fit beside its ending goes under it" {
  expect wrap_ending("Try again", "5% of calls", 200) == ["Try again"]
  expect wrap_ending("Try again", "5% of calls", 100) == ["Try again", ""]
}
