// The command: reads a table of troubleshooting cases, and prints or saves its chart.
import cli
import io
import ./amount
import ./cases { Table }
import ./chart { Chart }
import ./division
import ./document
import ./first { WrongName }
import ./graph { Graph }
import ./layout { Layout }
import ./original { Original }
import ./paper { Frame, Paper }
import ./picture
import ./sheet
import ./usage { Usage }

// Turns a table of troubleshooting cases into a question chart, drawn as SVG.
data Options {
  cases: cli.FileOrDash,                    // the table, as CSV, or - for standard input
  first: List<Text>,                        // ask this first, in the order given
  out: cli.FileOrDash?,                     // save the chart here, and don't print it
  paper: Paper?,                            // divide it into pages of A4, A3 or Letter, as HTML
  title: Text = "Helpline question chart",  // the heading above the chart
}

Options is cli.Cli {
  cases as "TABLE",
  first as "--first QUESTION",
  out as "-o --out FILE",
  paper as "--paper SIZE",
  title as "--title TEXT"
}

table Exit    | code: u8 {
  bad_table   | 1
  bad_input   | 2
  lost_output | 3
}

type Failure { exit: Exit, message: Text }

// Nothing is drawn or saved unless the table was read and its rows agree.
claim before write_chart(_, _) { sheet.read_table returned _ and Chart.new returned _ }
claim never uses files except [files.read, write_chart]

// Nor is it saved until the file has been compared with the very bytes that were read as the table.
claim before write_chart(out, _) {
  any sheet.read_table(input) returned _ { holds_table(out, input) returned false }
}

// Compares bytes and not names, since a table that came through a pipe has no name.
fn holds_table(out: cli.FileOrDash?, input: [u8]) -> Bool {
  path = out?.path() else return false
  stat = io.stat(path) else return false
  stat.kind is :file and stat.size == input.size and io.read(path) == input
}

fn explain(wrong: WrongName, table: Table) -> Text {
  match wrong {
    :repeated(question) => "--first: \"{question}\" is named twice"
    :unknown(name) if table.questions.is_empty() => {
      "--first: \"{name}\" isn't a question, and the table has none"
    }
    :unknown(name) => {
      listed = table.questions.map(question => "\n  {question.text}").join("")
      "--first: \"{name}\" isn't one of the table's questions, which are:{listed}"
    }
  }
}

fn summary(chart: Chart, use: Usage) -> Text {
  boxes = chart.diagram.nodes.size.with_noun("box", "boxes")
  "The chart has {boxes}. The average call is asked {use.questions_per_call.to_fixed(1)} questions."
}

fn write_chart(out: cli.FileOrDash?, text: Str) { io.save_or_print(out?.path(), add => add(text)) }

// What's printed or saved, and what's said about it on standard error.
type Output { text: Text, summary: Text }

fn draw_picture(chart: Chart, table: Table, use: Usage, title: Str) -> Output {
  proved require chart.diagram.is_for(table) and use.is_of(chart)

  svg = picture.draw(Layout.new(Graph.new(chart, table, use)), use, title)
  Output { text: svg, summary: summary(chart, use) }
}

// How much of a text is quoted when it's too long, in bytes.
const quoted_size = 60

fn draw_pages(chart: Chart, table: Table, use: Usage, title: Str, size: Paper) -> Output {
  proved require chart.diagram.is_for(table) and use.is_of(chart)

  whole = Original.new(chart, table, use)
  frame = Frame.new(size, title, picture.caption(use))
  bound = division.divide(whole, frame) catch e {
    start = e.text.first_bytes(quoted_size)
    fail Failure { exit: :bad_table, message: "\"{start}…\" is too long for a page of {size}" }
  }

  average = bound.pages_per_call(whole).to_fixed(1)
  Output {
    text: document.draw(bound, frame, title),
    summary: "{summary(chart, use)}\nPages: {bound.pages.size}. The average call uses {average}.",
  }
}

fn run(options: Options) {
  claim never uses Stdout except [write_chart]
  claim if succeeds { write_chart returned _ }

  // Nothing is drawn or saved until a chart has been made for the very names that were given.
  claim before write_chart(_, _) {
    any first.find_questions(table, names) returned named {
      names == options.first and Chart.new(table, named) returned _
    }
  }

  input = io.reader_or_stdin(options.cases.path()).read_all() catch e {
    fail Failure { exit: :bad_input, message: "{e}" }
  }

  table = sheet.read_table(input) catch e { fail Failure { exit: :bad_table, message: e.message } }
  named = first.find_questions(table, options.first) catch e {
    fail Failure { exit: :bad_input, message: explain(e, table) }
  }

  is_table = holds_table(options.out, input) catch e {
    fail Failure { exit: :lost_output, message: "{e}" }
  }

  if is_table {
    fail Failure { exit: :bad_input, message: "the chart would overwrite the table" }
  }

  chart = Chart.new(table, named) catch e {
    for conflict in e.conflicts { io.print_error(conflict.explain(table)) }
    fail Failure { exit: :bad_table, message: "nothing was drawn, because rows conflict" }
  }

  use = usage.measure(chart, table)
  output = match options.paper {
    some(size) => draw_pages(chart, table, use, options.title, size)
    none => draw_picture(chart, table, use, options.title)
  }

  write_chart(options.out, output.text) catch e {
    fail Failure { exit: :lost_output, message: "{e}" }
  }

  io.print_error(output.summary)
}

fn main() -> u8 {
  // No input gives an internal error, unless it uses up the stack or makes a picture too large to
  // measure.
  claim never panics except [amount.too_large, "deep recursion"]

  options = cli.read<Options>("question-chart") catch e { return cli.report(e) }
  run(options) catch failure {
    io.print_error("question-chart: {failure.message}")
    return failure.exit.code
  }

  0
}
