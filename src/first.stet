// Finds the questions that are named by --first.
import ./cases { Table }
import ./names { name_key }

// Why a name that was given for a question can't be used.
pub type WrongName = unknown(Text) | repeated(Text)

// Returns the question that each name stands for, comparing them as headings are compared.
pub fn find_questions(table: Table, names: [Text]) -> List<Size> fails WrongName {
  claim if succeeds {
    result.size == names.size and every at, question in result {
      question < table.questions.size
        and name_key(table.questions[question].text) == name_key(names[at])
    }
  }

  // The names are taken exactly when each is a question's, and no two are the same.
  claim succeeds == every at, name in names {
    (any question in table.questions { name_key(question.text) == name_key(name) })
      and every earlier in 0..at { name_key(names[earlier]) != name_key(name) }
  }

  var found = List<Size>()
  for name in names {
    key = name_key(name)
    at = table.questions.find_where(question => name_key(question.text) == key)
      else fail WrongName.unknown(name)
    if found.has(at) { fail WrongName.repeated(table.questions[at].text) }
    found.push(at)
  }

  found
}
