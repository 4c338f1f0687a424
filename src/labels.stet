// Gives a label, such as 3B, to each question that a reference leads to.
import ./book { Page }
import ./diagram { Id }

// Both are counted from 0.
pub data Label { page: Size, position: Size }

// I and O are left out, since 3I and 3O look like 31 and 30.
const letters: List<Char> = "ABCDEFGHJKLMNPQRSTUVWXYZ".char_list()

// After Z comes AA.
pub fn Label.text(self) -> Text {
  var name = "{letters[@position % letters.size]}", rest = @position / letters.size
  while rest > 0 {
    name = "{letters[(rest - 1) % letters.size]}{name}"
    rest = (rest - 1) / letters.size
  }

  "{@page + 1}{name}"
}

// A page's letters are in the order that it's read.
pub fn assign(pages: [Page]) -> Map<Id, Label> {
  wanted = Set.of(pages.flat_map(page => page.flat_map(part => part.references())))
  var found = Map<Id, Label>()
  for number, page in pages {
    questions = page.flat_map(part => part.openings()).filter(question => wanted.has(question))
    for position, question in questions { found[question] = Label { page: number, position } }
  }

  found
}

expect [0, 1, 8, 23, 24, 25, 48].map(position => Label { page: 2, position }.text())
  == ["3A", "3B", "3J", "3Z", "3AA", "3AB", "3BA"]

test "no two labels read the same" {
  texts = List.filled_by(3000, at => Label { page: at % 3 * 5, position: at / 3 }.text())
  expect Set.of(texts).size == texts.size
}
