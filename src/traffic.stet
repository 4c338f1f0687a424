// How the calls spread through a chart.
//
// A row's calls are divided evenly among the answers that it allows, for each question
// independently. No route asks a question twice, so all that matters about the calls at a box is
// how many come from each row.
import ./cases { Table }
import ./diagram { Id }

// All the answers at one fork that lead to the same place.
pub data Arrow { answers: List<Size>, to: Id }

pub fn arrows(branches: [Id]) -> List<Arrow> {
  claim never panics
  claim every arrow in result {
    branches.has(arrow.to) and every answer in arrow.answers { answer < branches.size }
  }

  claim every late in 0..result.size {
    every early in 0..late { result[early].to != result[late].to }
  }

  claim every to in branches {
    any arrow in result { arrow.to == to }
  }

  var found = List<Arrow>(), positions = Map<Id, Size>()
  for answer, to in branches {
    invariant every at, arrow in found { positions.get(arrow.to) == at }
    invariant every next, at in positions { at < found.size and found[at].to == next }
    invariant every next in branches[..answer] { positions.has(next) }

    position = positions.get_or_insert(to, found.size)
    if position == found.size { found.push(Arrow { answers: [], to }) }
    found[position].answers.push(answer)
  }

  found
}

// Some of one row's calls, as a share of all the calls in the table.
pub data Flow { row: Size, share: F64 }

// The calls that reach one place, in the order of their rows.
pub type Traffic { pub readonly flows: List<Flow> = [] }

pub spec fn Traffic.is_from(self, table: Table) -> Bool {
  every flow in @flows { flow.row < table.rows.size }
}

pub fn Traffic.all(table: Table) -> Traffic {
  claim result.is_from(table)

  total = table.rows.sum(row => F64(row.calls))
  var traffic = Traffic {}
  for at, row in table.rows {
    if row.calls > 0 { traffic.push(at, F64(row.calls) / total) }
  }

  traffic
}

fn Traffic.push(edit self, row: Size, share: F64) {
  claim every flow in @flows {
    flow.row == row or any was in old @flows { was.row == flow.row }
  }

  if edit @flows.last() is some(last) and last.row == row {
    last.share += share
  } else {
    @flows.push(Flow { row, share })
  }
}

pub fn Traffic.share(self) -> F64 { @flows.sum(flow => flow.share) }

pub fn Traffic.join(parts: [Traffic]) -> Traffic {
  claim every flow in result.flows {
    any part in parts {
      any was in part.flows { was.row == flow.row }
    }
  }

  var joined = Traffic {}
  for flow in parts.flat_map(part => part.flows).sorted_by(flow => flow.row) {
    joined.push(flow.row, flow.share)
  }

  joined
}

// Returns the calls that follow each of a fork's arrows.
pub fn Traffic.split(self, table: Table, question: Size, exits: [Arrow]) -> List<Traffic> {
  proved require @is_from(table) and question < table.questions.size and not exits.is_empty()
  proved require every exit in exits {
    every answer in exit.answers { answer < table.questions[question].answers.size }
  }

  claim never panics
  claim result.size == exits.size and every part in result { part.is_from(table) }

  answer_count = table.questions[question].answers.size
  var exit_for = List.filled(answer_count, 0)
  for at, exit in exits {
    for answer in exit.answers { exit_for[answer] = at }
  }

  var parts = List.filled(exits.size, Traffic {})
  for flow in @flows {
    match table.rows[flow.row].conditions[question] {
      :anything => for at, exit in exits {
        parts[at].push(flow.row, flow.share * F64(exit.answers.size) / F64(answer_count))
      }
      :one_of(allowed) => for answer in allowed {
        parts[exit_for[answer]].push(flow.row, flow.share / F64(allowed.size))
      }
    }
  }

  parts
}

// Returns the share of all calls that are among these, and give each of a question's answers.
pub fn Traffic.by_answer(self, table: Table, question: Size) -> List<F64> {
  proved require @is_from(table) and question < table.questions.size
  claim never panics
  claim result.size == table.questions[question].answers.size

  var shares = List.filled(table.questions[question].answers.size, 0.0), open = 0.0
  for flow in @flows {
    match table.rows[flow.row].conditions[question] {
      :anything => open += flow.share
      :one_of(allowed) => for answer in allowed { shares[answer] += flow.share / F64(allowed.size) }
    }
  }

  shares.map(share => share + open / F64(shares.size))
}
