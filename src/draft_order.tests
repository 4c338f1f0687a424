import ./diagram { Diagram }
import ./sheet

test "questions go by how many rows care about them" {
  expect choose(sheet.read_table("A,B,C,Action\nyes,,yes,X\n,yes,no,Y")) == [2, 0, 1]
}

test "a topic is finished before too many others are started" {
  // More rows care about the first question of each topic, so by rank those would all come first.
  depth = each(2, 3, 4)
  var text = List.filled_by(16 * depth, at => "Q{at},").join("") + "Action\n"
  for topic in 0..16 {
    text.add(
      "{",".repeat(topic * depth)}{"yes,".repeat(depth)}{",".repeat((15 - topic) * depth)}X\n"
    )
  }

  text.add("no{",".repeat(depth)}".repeat(16) + "Y\n")
  table = sheet.read_table(text)
  var draft = Diagram.new(table, choose(table))
  _ = draft.from_rows(table.rows)
  expect draft.nodes.size < 2000  // By rank alone, it has over 2^16.
}
