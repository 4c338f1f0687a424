// Gives a label, such as 3B, to each question that a reference leads to.
import ./book { Page, Part, lead_forward, opens, refers_to }
import ./diagram { Id }

// Both are counted from 0.
pub data Label { page: Size, position: Size }

// I and O are left out, since 3I and 3O look like 31 and 30.
const letters: List<Char> = "ABCDEFGHJKLMNPQRSTUVWXYZ".char_list()

// After Z comes AA.
pub fn Label.text(self) -> Text {
  var name = "{letters[@position % letters.size]}", rest = @position / letters.size
  while rest > 0 {
    name = "{letters[(rest - 1) % letters.size]}{name}"
    rest = (rest - 1) / letters.size
  }

  "{@page + 1}{name}"
}

fn references_on(page: [Part]) -> List<Id> {
  claim never panics
  claim every box: Id { result.has(box) == refers_to(page, box) }

  page.flat_map(part => part.references())
}

// Labels those of a page's questions that are wanted, in the order that they're read.
fn label_page(edit found: Map<Id, Label>, page: [Part], number: Size, wanted: Set<Id>) {
  proved require are_distinct(found) and every _, label in found { label.page < number }
  claim never panics
  claim are_distinct(found)
  claim every box: Id {
    if opens(page, box) and wanted.has(box) {
      found.get(box) is some(label) and label.page == number
    } else {
      found.get(box) == (old found).get(box)
    }
  }

  questions = page.flat_map(part => part.openings()).filter(question => wanted.has(question))
  prove every box: Id { questions.has(box) == (opens(page, box) and wanted.has(box)) }
  for position, question in questions {
    invariant every box: Id {
      if questions[..position].has(box) {
        found.get(box) is some(label) and label.page == number and label.position < position
      } else {
        found.get(box) == (old found).get(box)
      }
    }

    found[question] = Label { page: number, position }
  }
}

spec fn are_distinct(all_labels: Map<Id, Label>) -> Bool {
  every first, first_label in all_labels {
    every second, second_label in all_labels { first == second or first_label != second_label }
  }
}

pub fn assign(pages: [Page]) -> Map<Id, Label> {
  proved require lead_forward(pages)
  claim never panics

  // Every reference has a label that no other question has. It names the page where its question
  // begins, which isn't an earlier one.
  claim are_distinct(result)
  claim every box, label in result { label.page < pages.size and opens(pages[label.page], box) }
  claim every number, page in pages {
    every box: Id {
      if refers_to(page, box) { result.get(box) is some(label) and label.page >= number }
    }
  }

  wanted = Set.of(pages.flat_map(page => references_on(page)))
  prove every page in pages {
    every box: Id {
      if refers_to(page, box) { wanted.has(box) }
    }
  }

  var found = Map<Id, Label>()
  for number, page in pages {
    invariant are_distinct(found)
    invariant every box, label in found { label.page < number and opens(pages[label.page], box) }
    invariant every done in 0..number {
      every box in wanted {
        if opens(pages[done], box) { found.has(box) }
      }
    }

    label_page(edit found, page, number, wanted)
  }

  found
}

expect [0, 1, 8, 23, 24, 25, 48].map(position => Label { page: 2, position }.text())
  == ["3A", "3B", "3J", "3Z", "3AA", "3AB", "3BA"]

test "no two labels read the same" {
  texts = List.filled_by(3000, at => Label { page: at % 3 * 5, position: at / 3 }.text())
  expect Set.of(texts).size == texts.size
}
