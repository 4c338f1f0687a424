// Chooses the order in which the draft asks its questions.
//
// The draft may need a node for each set of rows that some answers leave in play. In a bad order
// the number of those sets doubles with every question, as when it asks whether the caller uses
// each service before it asks anything more about one of them.
import ./cases { Row, Table }
import ./diagram { is_order }

// Once it has looked at rows this many times, the questions that are left go by their ranks.
const allowance = 50_000_000.0

// Puts the questions that most rows care about first, and otherwise keeps a row's questions
// together. Both tend to keep a diagram small.
fn rank(rows: [Row], question: Size) -> (Int, Int) {
  proved require every row in rows { question < row.conditions.size }

  uses = rows.count(row => row.conditions[question] is :one_of(_))
  first_use = rows.find_where(row => row.conditions[question] is :one_of(_)) else rows.size
  (-uses, first_use)
}

// The rows that fit a caller's answers so far.
type InPlay = List<Size>

type Narrowing {
  table: read Table,
  left: List<Size>,         // the questions that have no place yet, by rank
  needs: List<List<Size>>,  // for each row, those of them that it cares about
  sets: List<InPlay>,
  work: F64 = 0.0,  // a count, in a type that can't overflow
}
  claim every question in @left { question < @table.questions.size }
  claim @needs.size == @table.rows.size
  claim every rows in @sets {
    every row in rows { row < @table.rows.size }
  }

// The different sets that would be in play after one more question. A caller who has met all of a
// row's conditions has an action, and so needs no set.
fn Narrowing.sets_after(edit self, question: Size) -> List<InPlay> {
  proved require question < @table.questions.size
  claim never panics
  claim @table == old @table and @left == old @left
  claim every rows in result {
    every row in rows { row < @table.rows.size }
  }

  is_met = @needs.map(needed => needed.all(other => other == question))
  answer_count = @table.questions[question].answers.size
  var found = Set<InPlay>()
  for rows in @sets {
    @work += F64(rows.size) * F64(answer_count)
    for answer in 0..answer_count {
      kept = rows.filter(row => @table.rows[row].conditions[question].allows(answer))
      if not kept.is_empty() and not kept.any(row => is_met[row]) { _ = found.add(kept) }
    }
  }

  found.keys()
}

// Takes the next question by rank, unless that leaves more sets than the table has rows. Then it
// takes the one that leaves the fewest.
fn Narrowing.take_next(edit self) -> Size {
  proved require not @left.is_empty()
  claim never panics
  claim @table == old @table and @left.size == old @left.size - 1 and result < @table.questions.size

  var best = 0, fewest = @sets_after(@left[0])
  if fewest.size > @table.rows.size {
    for at in 1..@left.size {
      if @work > allowance { break }
      sets = @sets_after(@left[at])
      if sets.size < fewest.size { (best, fewest) = (at, sets) }
    }
  }

  @sets = fewest
  question = @left.remove(best)
  for edit needed in @needs { needed.retain(other => other != question) }
  question
}

pub fn choose(table: Table) -> List<Size> {
  claim never panics
  claim terminates
  claim is_order(result, table.questions.size)

  questions = List.filled_by(table.questions.size, question => Size(question))
  ranks = questions.map(question => rank(table.rows, question))
  var narrowing = Narrowing {
    table,
    left: questions.sorted_by(question => ranks[question]),
    needs: table.rows.map(row => questions.filter(at => row.conditions[at] is :one_of(_))),
    sets: [List.filled_by(table.rows.size, row => Size(row))],
  }

  var places = List.filled(questions.size, questions.size)
  for place in 0..questions.size {
    invariant narrowing.table == table and narrowing.left.size == questions.size - place

    if narrowing.work > allowance { break }
    places[narrowing.take_next()] = place
  }

  questions.sorted_by(question => (places[question], ranks[question]))
}
