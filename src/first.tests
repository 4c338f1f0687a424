import ./sheet { read_table }

const named_table =
  "Notes,Caller's ID? [seen | unseen],Paid [in full]?,Action,Count\n,seen,yes,Wait,1"

test "a question's name is compared as headings are" {
  name = each("Caller's ID?", " CALLER'S \n id? ", "caller\u{2019}s\u{a0}ID?\u{200b}")
  expect find_questions(read_table(named_table), ["paid [in full]?", name]) == [1, 0]
}

test "only a question's whole heading, without its answers, is its name" {
  name = each("Action", "Count", "Notes", "", "Caller's ID", "Caller's ID? [seen | unseen]", "seen")
  expect find_questions(read_table(named_table), [name]) fails :unknown(_)
}

test "the first wrong name is the one that's reported" {
  table = read_table(named_table)
  expect find_questions(table, ["caller's id?", "CALLER'S ID?", "X"]) fails :repeated(
    "Caller's ID?"
  )
  expect find_questions(table, ["X", "X"]) fails :unknown("X")
}
