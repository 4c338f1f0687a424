// These tests run the real main on a simulated machine.
import server/scenarios { CommandResult, check_all_or_nothing, read_file, run_command, write_file }

const small_table = "Paid?,Action,Count\nyes,Wait,3\nno,Try again,1\n"
const small_summary = "The chart has 3 boxes. The average call is asked 1.0 questions.\n"

const calls_table = """
  Call about? [Transfer | PIN],Passed ID?,Message arrived?,Action,Count
  Transfer,,yes,Read the receipt,60
  Transfer,,no,Try again,20
  PIN,yes,,Reset the PIN,15
  PIN,no,,Visit a centre,5
  """

const example: [u8] = embed "../examples/helpline.csv"
const large_example: [u8] = embed "../examples/mobile_money.csv"

fn with_tool(scene: fn()) {
  scenarios.run(main, autostart: false, files: [("cases.csv", small_table)], scene)
}

// Returns what's reported, having checked that no chart is printed and the saved one is left alone.
fn refusal(table: Str, options: Str = "", exit_code: u8 = 1) -> Text {
  write_file("chart.svg", "last week's")
  result = run_command("- {options}", input: table)
  expect result.exit_code == exit_code and result.stdout == ""
  expect run_command("- {options} --out chart.svg", input: table) == result
  expect read_file("chart.svg") == "last week's"
  result.stderr
}

// Saves a table's chart, and checks that it's the same from a file as from standard input. On
// paper, it has to have as many pages as the summary says.
fn save(table: [u8], options: Str = "") -> Output {
  write_file("cases.csv", table)
  result = run_command("cases.csv {options} --out chart")
  expect result.exit_code == 0 and result.stdout == ""
  text = read_file("chart") else panic("it's saved")
  expect run_command("- {options} --out piped", input: table) == result
  expect read_file("piped") == text
  if options.contains("--paper") {
    expect result.stderr.contains("\nPages: {text.count("<svg ")}. ")
  }

  Output { text, summary: result.stderr }
}

// Whether the first box whose markup has `start` says these words.
fn Output.box_says(self, start: Str, words: Str) -> Bool {
  @text.cut_text(start).1 is some(box) and box.cut_text("</text>").0.contains(">{words}<")
}

// Whether this question is in the top left corner.
fn Output.starts_with(self, question: Str) -> Bool { @box_says("<rect x='0' y='0'", question) }

// ---- Printing and saving ----

test "the chart is printed or saved, from a file or from standard input" with scenarios {
  with_tool(() => {
    printed = run_command("cases.csv")
    expect printed.exit_code == 0 and printed.stderr == small_summary
    expect printed.stdout.starts_with("<svg ") and printed.stdout.ends_with("</svg>\n")
    expect run_command("-", input: small_table) == printed
    expect run_command("cases.csv -o chart.svg") == CommandResult { stderr: small_summary }
    expect read_file("chart.svg") == printed.stdout
  })
}

test "the chart never overwrites its table" with scenarios {
  with_tool(() => {
    expect run_command("cases.csv -o ./cases.csv") == CommandResult {
      exit_code: 2,
      stderr: "question-chart: the chart would overwrite the table\n",
    }

    expect read_file("cases.csv") == small_table
  })
}

test "the chart never overwrites a table that came on standard input" with scenarios {
  with_tool(() => {
    expect run_command("- -o cases.csv", input: small_table).exit_code == 2
    expect read_file("cases.csv") == small_table
  })
}

test "pages never overwrite the table, and are saved whole or not at all" with scenarios {
  with_tool(() => {
    expect run_command("cases.csv --paper A4 -o cases.csv").exit_code == 2
    expect read_file("cases.csv") == small_table
    check_all_or_nothing("cases.csv --paper A4 -o chart.html")
  })
}

test "a chart that can't be saved exits with 3" with scenarios {
  with_tool(() => {
    expect run_command("cases.csv -o none/chart.svg") == CommandResult {
      exit_code: 3,
      stderr: "question-chart: \"none/chart.svg\": no such file or folder\n",
    }
  })
}

test "whatever fails, the saved chart is whole or isn't there" with scenarios {
  with_tool(() => check_all_or_nothing("cases.csv -o chart.svg"))
}

test "conflicts leave the last chart as it was" with scenarios {
  with_tool(() => {
    write_file("chart.svg", "last week's")
    expect run_command("- -o chart.svg", input: "Action\nWait\nRefund\n").exit_code == 1
    expect read_file("chart.svg") == "last week's"
  })
}

test "a mistake in the table exits with 1, and a missing file with 2" with scenarios {
  with_tool(() => {
    expect run_command("-", input: "Paid?,Action\nyes,\n")
      == CommandResult { exit_code: 1, stderr: "question-chart: row 2: it has no action\n" }
    expect run_command("x")
      == CommandResult { exit_code: 2, stderr: "question-chart: \"x\": no such file or folder\n" }
  })
}

test "text can't become markup" with scenarios {
  with_tool(() => {
    svg = run_command("- --title <i>", input: "<q>,Action\n<a>,<script>\u{1}&\n").stdout
    expect svg.contains("<title>&lt;i&gt;</title>") and svg.contains("&lt;script&gt;\u{fffd}&amp;")
    expect not svg.contains(each("<i>", "<q>", "<a>", "<script>"))
  })
}

test "text can't become markup on paper" with scenarios {
  with_tool(() => {
    html = run_command("- --paper A4 --title <i>", input: "<q>,Action\n<a>,<script>\u{1}&\n").stdout
    expect html.contains("<title>&lt;i&gt;</title>")
      and html.contains("&lt;script&gt;\u{fffd}&amp;")
    expect not html.contains(each("<i>", "<q>", "<a>", "<script>"))
  })
}

// ---- Headings and their lists ----

test "a table as Excel saves it is drawn with its busiest route down the left" with scenarios {
  table = "\u{feff}Late?;Paid?;Action;Count\r\ntrue;Y;Refund;35\r\nN;yes;Wait;25\r\n"
    + "-;FALSE;Try again;40\r\n"
  with_tool(() => {
    saved = save(table)
    expect saved.starts_with("Paid?")
    expect saved.summary == "The chart has 5 boxes. The average call is asked 1.6 questions.\n"
    expect saved.box_says("<g class='action'><rect x='0' ", "Try again")
  })
}

test "counts, case numbers and comments aren't asked as questions" with scenarios {
  (column, table) = each(
    (
      "Calls",
      "Message arrived?,Action,Calls\nyes,Read the receipt,310\nyes,Try again,420\nno,Wait,50",
    ),
    ("Ref", "Ref,Message arrived?,Action\n1,yes,Read the receipt\n2,yes,Try again\n3,no,Wait"),
    ("Comment", "Message arrived?,Action,Comment\nyes,Read the receipt,checked in May\nno,Wait,"),
  )

  with_tool(() => { expect refusal(table).contains("\"{column}\"") })
}

test "a column of numbers or comments can be headed Notes, or given a question mark"
    with scenarios {
  with_tool(() => {
    table = """
      Notes,Wrong PIN tries?,ID shown [yes | no | N/A],Action,Notes
      1,1 | 2,–,Try again,checked in May
      2,3,yes,Unlock the account,
      3,3,no,Send to a service centre,
      4,3,n/a,Call back,
      """
    result = run_command("- --out chart.svg", input: table)
    expect result.exit_code == 0 and result.stdout == ""
    expect result.stderr.starts_with("The chart has 7 boxes.")
  })
}

test "brackets inside a list are part of an answer or an action" with scenarios {
  table = """
    Topic? [Loan [new] | Bill | PIN],Action [Send [amount] back | Wait]
    Loan [new],Wait
    Bill,Send [amount] back
    """
  with_tool(() => {
    saved = save(table, each("", "--paper A4"))
    expect saved.summary.starts_with("The chart has 4 boxes.")
    expect saved.text.contains(each(">Topic?<", ">Loan [new]<", ">Send [amount] back<"))
  })
}

test "a list that doesn't end its heading is refused, and the heading is quoted" with scenarios {
  with_tool(() => {
    report = refusal("Topic [Bill | PIN]?,Action\nBil,Refund\nPIN,Reset\n")
    expect report.starts_with("question-chart: row 1: \"Topic [Bill | PIN]?\" ")
  })
}

test "a broken list of actions is quoted, though semicolons separate the cells" with scenarios {
  with_tool(() => {
    expect refusal("Paid?;Action [Wait | Refund\nyes;Wait\n")
      .contains("row 1: \"Action [Wait | Refund\"")
  })
}

test "an invisible character after a list doesn't turn the list off" with scenarios {
  rows = ",Action\nyes,Refund\nN/A,Refund\n"
  with_tool(() => {
    result = run_command("-", input: "Paid? [yes | no | N/A]{each("\u{200b}", "\u{200f}")}{rows}")
    expect result.stderr == small_summary and result.stdout.contains("Not covered")
    expect result == run_command("-", input: "Paid? [yes | no | N/A]{rows}")
  })
}

test "an invisible character after a list hides no named question, nor Action" with scenarios {
  table = "Topic? [Bill | PIN]\u{200f},Action [Refund | Reset]\u{200b}\nBill,Refund\nPIN,Reset\n"
  with_tool(() => {
    expect run_command("- --first Topic? --out chart.svg", input: table)
      == CommandResult { stderr: small_summary }
  })
}

test "pasted headings are refused in another order, and other capitals" with scenarios {
  with_tool(() => {
    expect refusal("Paid?,Action\nyes,Refund\nACTION,paid?\nWait,no\n")
      .contains("row 3: it's another row of headings")
  })
}

test "pasted headings are refused even when only they list the actions" with scenarios {
  with_tool(() => {
    expect refusal("Paid?,Action\nyes,Wait\nPaid?,Action [Wait | Refund]\nno,Refund\n")
      .contains("row 3")
  })
}

test "a case may have words from the headings, and Y and Yes are different endings" with scenarios {
  table = """
    Refund [yes | no],Needs?,Action [Y | Yes | Refund]
    no,action,Refund
    yes,action,y
    ,advice,YES
    """
  with_tool(() => {
    expect run_command("- --out chart.svg", input: table) == CommandResult {
      stderr: "The chart has 6 boxes. The average call is asked 1.7 questions.\n",
    }

    expect read_file("chart.svg") is some(chart) and chart.contains(each(">Y<", ">Yes<"))
  })
}

// ---- Answers and actions ----

test "N/A sends a caller straight to the action" with scenarios {
  with_tool(() => {
    table = """
      Call about? [Transfer | PIN],Message arrived?,Action
      PIN,N/A,Reset the PIN
      Transfer,yes,Read the receipt
      Transfer,no,Try again
      """
    expect run_command("- --out chart.svg", input: table) == CommandResult {
      stderr: "The chart has 5 boxes. The average call is asked 1.7 questions.\n",
    }
  })
}

test "N/A is refused where the heading lists it in its other spelling" with scenarios {
  with_tool(() => {
    expect refusal("Paid? [yes | no | Not applicable],Action\nyes,Refund\nN/A,Refund\n")
      == "question-chart: row 3: \"N/A\" isn't one of the answers listed for \"Paid?\"\n"
  })
}

test "where a heading lists Not applicable, that's an answer, and a dash is a blank"
    with scenarios {
  table = """
    Paid? [yes | no | Not applicable],Topic? [Bill | PIN],Action
    —,PIN,Reset
    yes,Bill,Refund
    not applicable,Bill,Wait
    """
  with_tool(() => {
    expect run_command("- --out chart.svg", input: table) == CommandResult {
      stderr: "The chart has 6 boxes. The average call is asked 1.7 questions.\n",
    }
  })
}

test "an action can't be called Not covered" with scenarios {
  with_tool(() => {
    report = refusal("Locked?,Action\nno,Reset the PIN\nyes,not  COVERED\n")
    expect report.contains(each("row 3", "leave the row out", "write what the agent should do"))
  })
}

test "an action that isn't on its heading's list is refused" with scenarios {
  table = "Locked?,Action [Reset | Wait]\nno,reset\nyes,Wiat\n".replace(",", each(",", ";", "\t"))
  with_tool(() => { expect refusal(table).contains("row 3: \"Wiat\"") })
}

test "the chart spells actions as their list does, and leaves out those unused" with scenarios {
  with_tool(() => {
    expect run_command(
      "-",
      input: "Paid?,Action [Refund | Try again | Wait]\nyes,WAIT\nno,try again",
    ) == run_command("-", input: "Paid?,Action\nyes,Wait\nno,Try again")
  })
}

// ---- Conflicts ----

test "conflicting rows are reported" with scenarios {
  with_tool(() => {
    expect run_command("-", input: "Paid?,Action\nyes,Wait\n-,Refund\n") == CommandResult {
      exit_code: 1,
      stderr: """
        Rows 2 and 3 demand different actions.
          Row 2: Wait
          Row 3: Refund
          Both fit a caller who answers:
            Paid? = yes
        question-chart: nothing was drawn, because rows conflict

        """,
    }
  })
}

test "a row that conflicts with several others names them all" with scenarios {
  with_tool(() => {
    expect refusal("Paid?,Late?,Action\nyes,,Wait\n,yes,wait\nyes,yes,Refund\n")
      .contains("Row 4 also conflicts with row 3.")
  })
}

test "a long dash can't hide a conflict" with scenarios {
  with_tool(() => {
    table = """
      Call about?,Message arrived?,Action
      Transfer,—,Try again
      Transfer,yes,Read the receipt
      """
    result = run_command("-", input: table)
    expect result.exit_code == 1 and result.stdout == ""
    expect result.stderr.starts_with("Rows 2 and 3 demand different actions.")
  })
}

// ---- Questions named by --first ----

test "a named question comes first, though the chart grows" with scenarios {
  with_tool(() => {
    plain = save(calls_table)
    expect plain.starts_with("Call about?")
    expect plain.summary == "The chart has 7 boxes. The average call is asked 2.0 questions.\n"

    named = save(calls_table, "--first 'Passed ID?'")
    expect named.starts_with("Passed ID?")
    expect named.summary == "The chart has 8 boxes. The average call is asked 2.8 questions.\n"
  })
}

test "several questions can be named, and the chart keeps the table's spelling" with scenarios {
  with_tool(() => {
    saved = save(calls_table, "--first 'passed  id?' --first 'MESSAGE ARRIVED?'")
    expect saved.starts_with("Passed ID?")
    expect saved.summary == "The chart has 11 boxes. The average call is asked 3.0 questions.\n"
  })
}

test "named questions come in the order given, and not in the table's" with scenarios {
  table = """
    Passed ID?,Call about? [Transfer | Airtime | PIN],Action
    yes,Transfer,Start a reversal
    no,Transfer,Give a reference
    yes,Airtime,Refund the airtime
    no,Airtime,Ask them to restart the phone
    yes,PIN,Reset the PIN
    no,PIN,Visit a centre
    """
  with_tool(() => {
    saved = save(table, "--first 'Call about?' --first 'Passed ID?'")
    expect saved.starts_with("Call about?")
    expect saved.summary == "The chart has 10 boxes. The average call is asked 2.0 questions.\n"
  })
}

test "a named question comes first on paper" with scenarios {
  with_tool(() => {
    saved = save(calls_table, "--first 'Message arrived?' --paper A4")
    expect saved.starts_with("Message arrived?")
    expect saved.summary == """
      The chart has 8 boxes. The average call is asked 2.2 questions.
      Pages: 1. The average call uses 1.0.

      """
  })
}

test "a name may have a comma, or begin with a dash" with scenarios {
  table = "Paid?,\"Late, or lost?\",-5 or less?,Action\nyes,yes,yes,Refund"
  name = each("Late, or lost?", "-5 or less?")
  with_tool(() => { expect save(table, "--first '{name}'").starts_with(name) })
}

test "a name that isn't a question is quoted, and the questions are listed" with scenarios {
  name = each("Count", "Action", "passed id")
  with_tool(() => {
    expect refusal(calls_table, "--first '{name}' {each("", "--paper A4")}", exit_code: 2) == """
      question-chart: --first: "{name}" isn't one of the table's questions, which are:
        Call about?
        Passed ID?
        Message arrived?

      """
  })
}

test "a table may have no questions to list" with scenarios {
  with_tool(() => {
    expect refusal("Action\nWait", "--first Paid?", exit_code: 2)
      == "question-chart: --first: \"Paid?\" isn't a question, and the table has none\n"
  })
}

test "a question can't be named twice" with scenarios {
  with_tool(() => {
    expect refusal(calls_table, "--first 'Passed ID?' --first 'PASSED ID?'", exit_code: 2)
      == "question-chart: --first: \"Passed ID?\" is named twice\n"
  })
}

test "a mistake in the table is reported before a wrong name" with scenarios {
  options = each("--first Late?", "--first Paid? --first Paid?")
  with_tool(() => {
    expect run_command("- {options}", input: "Paid?,Action\nyes,\n")
      == CommandResult { exit_code: 1, stderr: "question-chart: row 2: it has no action\n" }
  })
}

test "a wrong name is reported before any conflicts" with scenarios {
  table = "Passed ID?,Locked?,Action\nyes,,Reset the PIN\nyes,yes,Unlock the account\n"
  with_tool(() => {
    report = refusal(table, "--first 'ID shown?'", exit_code: 2)
    expect report.contains("\"ID shown?\"") and not report.contains("Rows")

    result = run_command("- --first Locked?", input: table)
    expect result.exit_code == 1 and result.stderr.starts_with("Rows 2 and 3")
    expect result == run_command("-", input: table)
  })
}

// ---- Pages ----

test "a small chart takes one sheet of any paper, named in any capitals" with scenarios {
  (name, style) = each(("A4", "A4"), ("a3", "A3"), ("lETTER", "letter"))
  with_tool(() => {
    printed = run_command("cases.csv --paper {name}")
    expect printed.stderr == "{small_summary}Pages: 1. The average call uses 1.0.\n"
    expect printed.stdout.starts_with("<!DOCTYPE html>") and printed.stdout.count("<svg ") == 1
    expect printed.stdout.contains("size: {style} landscape")
    expect printed.stdout.contains(">Page 1 of 1<")
    expect run_command("cases.csv --paper {name} --out chart.html")
      == CommandResult { stderr: printed.stderr }
    expect read_file("chart.html") == printed.stdout
  })
}

test "an unknown paper exits with 2, and the sizes are listed" with scenarios {
  with_tool(() => {
    result = run_command("cases.csv --paper A5")
    expect result.exit_code == 2 and result.stdout == ""
    expect result.stderr.contains("A4, A3 or Letter")
  })
}

test "the example fits one sheet of A3" with scenarios {
  with_tool(() => {
    expect save(example, "--paper a3").summary.ends_with("Pages: 1. The average call uses 1.0.\n")
  })
}

test "the table of 31 rows takes ten sheets of A4 at most" with scenarios {
  with_tool(() => {
    saved = save(large_example, "--paper A4")
    expect saved.summary.starts_with("The chart has 55 boxes.") and saved.text.count("<svg ") <= 10
  })
}

// Six checks fit on a page, and 94 calls in 100 pass the first six.
test "a long run of checks goes on from page to page" with scenarios {
  headings = List.filled_by(12, at => "Did check {at + 1} pass?,").join("")
  faults =
    List.filled_by(12, at => "{"yes,".repeat(at)}no,{",".repeat(11 - at)}Mend fault {at + 1},1\n")
  table = "{headings}Action,Count\n{faults.join("")}{"yes,".repeat(12)}Release the payment,88\n"
  with_tool(() => {
    expect save(table, "--paper Letter").summary == """
      The chart has 25 boxes. The average call is asked 11.3 questions.
      Pages: 2. The average call uses 1.9.

      """
  })
}

// Of the 282 calls, 86 are for the first 22 codes, 131 for the next 22, and 65 for the rest.
test "60 error codes become a list, on three sheets" with scenarios {
  rows = List.filled_by(60, at => {
    "E{at + 101},Follow procedure {at + 1},{if at == 39 { 50 } else { (at + 1) % 7 + 1 }}\n"
  })

  with_tool(() => {
    saved = save("Which error code is shown?,Action,Count\n{rows.join("")}", "--paper A4")
    expect saved.summary == """
      The chart has 62 boxes. The average call is asked 1.0 questions.
      Pages: 3. The average call uses 1.9.

      """
    expect saved.text.count(">Which error code is shown?<") == 3
    expect saved.text.count(">Continued from page ") == 2
    expect saved.text.count(">More answers follow on page ") == 2
  })
}

test "a text that's too long for a page is quoted, and nothing is printed or saved" with scenarios {
  long = "Apologise{" and read the terms to the caller".repeat(400)}"
  (title, table) = each(
    (long, small_table),
    (long, "Action\nWait"),
    ("Help", "{long}?,Action\nyes,Wait\nno,Try again"),
    ("Help", "Paid?,Action\nyes,Wait\n{long},Try again"),
    ("Help", "Paid?,Action\nyes,Wait\nno,{long}"),
    ("Help", "Action\n{long}"),
  )

  with_tool(() => {
    write_file("chart.html", "last week's")
    command = "- --paper A4 --title '{title}' {each("", "--out chart.html")}"
    expect run_command(command, input: table) == CommandResult {
      exit_code: 1,
      stderr: "question-chart: \"{long[..60]}…\" is too long for a page of A4\n",
    }

    expect read_file("chart.html") == "last week's"
  })
}

// The widest letters, in words of every length that could leave half of each line empty.
test "texts of 200 characters fit, all at once" with scenarios {
  word = "確".repeat(each(5, 12, 17, 21, 30, 41, 60, 200))
  text = "{word} ".repeat(200).char_list()[..199].map(letter => "{letter}").join("")
  table = each(
    "{text}?,Action\n{text}一,{text}一\n{text}二,{text}二\n{text}三,{text}三",
    "Action\n{text}一",
  )
  with_tool(() => {
    expect run_command(
      "- --paper {each("A4", "Letter")} --title '{text}一'",
      input: table,
    ).exit_code == 0
  })
}

// A short word, and then one that's just too long for a line, would take three lines between them.
test "texts of 200 characters fit, even if their words are the worst for their lines"
    with scenarios {
  (size, lengths) = each(("A4", [44, 64, 26, 37]), ("Letter", [41, 60, 24, 34]))
  [title, question, answer, action] = lengths.map(length => {
    "一 {"確".repeat(length)} ".repeat(9).char_list()[..200].map(letter => "{letter}").join("")
  }) else panic("there are four")

  with_tool(() => {
    table = "{question},Action\n{answer},{action}"
    expect run_command("- --paper {size} --title '{title}'", input: table).exit_code == 0
  })
}

// ---- Right-to-left text ----

test "an action in Arabic reads from right to left" with scenarios {
  with_tool(() => {
    svg = run_command("-", input: "Action\nاتصل بالرقم *150*00#\n").stdout
    expect svg.contains(">\u{202b}اتصل بالرقم \u{202d}*150*00#\u{202c}\u{202c}</tspan>")
  })
}

test "a no-break space keeps a number together, and the text is still the same" with scenarios {
  table = """
    Paid?,Action
    yes,أعد 10\u{a0}500 فرنك
    yes,أعد 10 500 فرنك
    no,اتصل على 0800\u{202f}123\u{202f}456
    """
  with_tool(() => {
    saved = save(table, each("", "--paper A4"))
    expect saved.summary.starts_with("The chart has 3 boxes.")
    expect saved.text.contains("10\u{a0}500") and saved.text.contains("0800\u{202f}123\u{202f}456")
  })
}

test "a number between direction marks has them on each of its lines" with scenarios {
  action = "اطلب من العميل الاتصال على \u{202a}+255 22 123 4567\u{202c} غدا"
  with_tool(() => {
    saved = save("Paid?,Action\nyes,{action}\nno,Wait", each("", "--paper A4"))
    expect saved.summary.starts_with("The chart has 3 boxes.")
    expect saved.text.contains("\u{202d}+255 22\u{202c}")
      and saved.text.contains("\u{202d}123 4567\u{202c}")
  })
}

test "a dial code is marked to read from the left, whatever most of its text is in" with scenarios {
  table = """
    Paid?,Action
    yes,اطلب *150*00# من Vodafone Cash
    no,Check the balance / اطلب *150*00#
    """
  with_tool(() => {
    saved = save(table, each("", "--paper A4"))
    expect saved.summary.starts_with("The chart has 3 boxes.")
    expect saved.text.count("\u{202d}*150*00#\u{202c}") == 2
  })
}

test "an Arabic action with a code and two numbers is drawn exactly so" with scenarios {
  action =
    "اطلب *150*00# ثم اتصل بالعميل على \u{202a}+255 22 123 4567\u{202c} وأعد 10\u{a0}500 فرنك"
  lines = [
    "<tspan x='10' y='24'>\u{202b}اطلب \u{202d}*150*00#\u{202c} ثم\u{202c}</tspan>",
    "<tspan x='10' y='42'>\u{202b}اتصل بالعميل على\u{202c}</tspan>",
    "<tspan x='10' y='60'>\u{202b}\u{202d}+255 22 123 4567\u{202c} وأعد\u{202c}</tspan>",
    "<tspan x='10' y='78'>\u{202b}10\u{a0}500 فرنك\u{202c}</tspan>",
  ]
  with_tool(() => {
    expect run_command("- --title Refunds", input: "Action\n{action}\n") == CommandResult {
      stdout: """
        <svg xmlns='http://www.w3.org/2000/svg' width='496' height='236' viewBox='0 0 496 236' font-family='Arial, Helvetica, Liberation Sans, sans-serif'>
        <title>Refunds</title>
        <rect width='496' height='236' fill='#ffffff'/>
        <text font-size='24' font-weight='700' fill='#1c2733'><tspan x='28' y='52'>Refunds</tspan></text>
        <text font-size='13' font-weight='400' fill='#5a6673'><tspan x='28' y='75'>There&#39;s nothing to ask, since every call ends the same way.</tspan></text>
        <g transform='translate(28 98)'>
        <g class='action'><rect x='0' y='0' width='192' height='110' rx='10' fill='#e6f4e4'/><text font-size='14' font-weight='400' fill='#1c2733'>{lines.join("")}</text><text font-size='13' font-weight='400' fill='#5a6673'><tspan x='10' y='97'>100% of calls</tspan></text><rect x='0' y='0' width='192' height='110' rx='10' fill='none' stroke='#0b5cad' stroke-width='3' stroke-dasharray='none'/></g>
        </g>
        </svg>

        """,
      stderr: "The chart has 1 box. The average call is asked 0.0 questions.\n",
    }
  })
}
