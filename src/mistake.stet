// Something in the spreadsheet that the supervisor has to put right.

pub data Mistake { message: Text }

pub fn Mistake.in_row(row: Size, problem: Str) -> Mistake {
  Mistake { message: "row {row}: {problem}" }
}
