import ./samples
import ./sheet

fn report(text: Str) -> Text {
  table = sheet.read_table(text)
  find_all(table.rows).map(conflict => conflict.explain(table)).join("\n")
}

test "rows may overlap if they agree, and differ if they don't overlap" {
  expect report("A,B,Action\nyes,,Wait\n,yes,wait\nno,no,Refund") == ""
}

test "a conflict is shown with a caller whom both rows fit" {
  expect report("A,B,C,Action\nyes,,,Wait\n,x|y,,Wait\n,z|y,,Refund") == """
    Rows 2 and 4 demand different actions.
      Row 2: Wait
      Row 4: Refund
      Both fit a caller who answers:
        A = yes
        B = z
      Row 4 also conflicts with row 3.
    """
}

test "rows with no conditions conflict for every caller" {
  expect report("Action\nWait\nRefund").ends_with("\n  Both fit every caller.")
}

test "the conflicts are those found by trying every combination" (seed: u32) {
  table = samples.any_table(seed)
  all = samples.combinations(table)
  var expected = List<Conflict>()
  for at, row in table.rows {
    var earlier = List<Size>()
    for other in 0..at {
      if samples.rows_clash(all, table.rows[other], row) { earlier.push(other) }
    }

    if not earlier.is_empty() { expected.push(Conflict { row: at, earlier }) }
  }

  expect find_all(table.rows) == expected
}
