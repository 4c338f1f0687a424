// The command: reads a table of troubleshooting cases, and says what's in it.
import cli
import io
import ./chart { Chart }
import ./sheet
import ./usage { Usage }

// Turns a table of troubleshooting cases into a question chart.
data Options {
  cases: cli.FileOrDash,  // the table, as CSV, or - for standard input
}

Options is cli.Cli { cases as "TABLE" }

table Exit  | code: u8 {
  bad_table | 1
  bad_input | 2
}

type Failure { exit: Exit, message: Text }

fn read_input(file: cli.FileOrDash) -> List<u8> { io.reader_or_stdin(file.path()).read_all() }

fn summary(chart: Chart, use: Usage) -> Text {
  boxes = chart.diagram.nodes.size.with_noun("box", "boxes")
  "The chart has {boxes}. The average call is asked {use.questions_per_call.to_fixed(1)} questions."
}

fn run(options: Options) {
  input = read_input(options.cases) catch e { fail Failure { exit: :bad_input, message: "{e}" } }
  table = sheet.read_table(input) catch e { fail Failure { exit: :bad_table, message: e.message } }
  chart = Chart.new(table) catch e {
    for conflict in e.conflicts { io.print_error(conflict.explain(table)) }
    fail Failure { exit: :bad_table, message: "nothing was drawn, because rows conflict" }
  }

  io.print_error(summary(chart, usage.measure(chart, table)))
}

fn main() -> u8 {
  options = cli.read<Options>("question-chart") catch e { return cli.report(e) }
  run(options) catch failure {
    io.print_error("question-chart: {failure.message}")
    return failure.exit.code
  }

  0
}
