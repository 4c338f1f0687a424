// Splits a CSV file into rows of tidy cells, with whichever separator its headings use.
import csv
import ./heading { Heading }
import ./mistake { Mistake }
import ./names { tidy }

// The cells of a row that isn't blank.
pub data Line { number: Size, cells: List<Text> }

// What one separator makes of the first row that isn't blank.
type Trial { separator: csv.Separator, cell_count: Size, has_action: Bool, starts_list: Bool }

// Returns none if there's no such row, or it can't be read. If that's so with every separator,
// `read_lines` says why.
fn try_separator(text: Str, separator: csv.Separator) -> Trial? {
  var reader = csv.reader(text, separator)
  while (reader.next() catch _ { false }) {
    decreases reader.remaining().size

    cells = reader.row.map(cell => tidy(cell))
    if cells.all(cell => cell.is_empty()) { continue }
    headings = cells.map(cell => Heading(cell))
    return Trial {
      separator,
      cell_count: cells.size,
      has_action: headings.any(heading => heading.is_action()),
      starts_list: headings.any(heading => heading.starts_list()),
    }
  }

  none
}

// Excel separates cells with semicolons in some countries. `csv.guess_separator` won't do, since it
// can take the bars between answers for separators.
fn find_separator(text: Str) -> csv.Separator {
  separators: [csv.Separator; 3] = [',', ';', '\t']
  trials = separators.filter_map(separator => try_separator(text, separator))
  var likely = trials.filter(trial => trial.has_action)

  // A heading whose list is broken isn't seen to be Action. The table will be refused, but it takes
  // the right separator to quote just that heading.
  if likely.is_empty() { likely = trials.filter(trial => trial.starts_list) }
  likely.max_by(trial => trial.cell_count)?.separator else ','
}

pub fn read_lines(text: Str) -> List<Line> {
  var reader = csv.reader(text, find_separator(text)), lines = List<Line>()
  loop {
    decreases reader.remaining().size

    has_row = reader.next() catch e { fail Mistake { message: "{e}" } }
    if not has_row { return lines }

    cells = reader.row.map(cell => tidy(cell))
    if cells.any(cell => not cell.is_empty()) {
      lines.push(Line { number: reader.row_number, cells })
    }
  }
}
