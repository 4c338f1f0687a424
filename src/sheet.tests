import unicode
import ./cases { Question }

fn answers_of(text: Str) -> List<Text> { read_table(text).questions[0].answers }

fn refusal(text: [u8]) -> Text {
  _ = read_table(text) catch e { return e.message }
  "accepted"
}

test "a table has questions, actions and counts, and its notes are ignored" {
  text = "Paid?,Notes,Action,What [A | B | C],Count\nyes,x,Wait,a|C,12\n\n-,,wait,B,0\n"
  expect read_table(text) == Table {
    questions: [
      Question { text: "Paid?", answers: ["yes", "no"] },
      Question { text: "What", answers: ["A", "B", "C"] },
    ],
    actions: ["Wait"],
    rows: [
      Row { number: 2, conditions: [:one_of([0]), :one_of([0, 2])], action: 0, calls: 12 },
      Row { number: 4, conditions: [:anything, :one_of([1])], action: 0, calls: 0 },
    ],
  }
}

test "without counts, rows are equally common" {
  expect read_table("Q,Action\nyes,A\nno,B").rows.map(row => row.calls) == [1, 1]
}

test "there are four ways to allow any answer" {
  expect read_table("Q,Action\n{each("", " - ", "*", "Any")},A").rows[0].conditions == [:anything]
}

test "N/A and long dashes are blanks, unless the heading lists them" {
  cell = each("N/A", "n/a", "Not  Applicable", "–", "—")
  expect read_table("{each("Q", "Q [a|NA]")},Action\n{cell},A").rows[0].conditions == [:anything]
  expect read_table("Q [a|{cell}],Action\n{cell},A\na|{cell},A").rows.map(row => row.conditions[0])
    == [:one_of([1]), :one_of([0, 1])]
  expect refusal("Q,Action\nyes | {cell},A").starts_with("row 2: each answer in \"yes | ")
}

test "a heading keeps only the dash that it lists, and keeps names only in its own column" {
  expect read_table(
    "Q [a|N/A|–],R,Action\n—,{each("N/A", "not applicable", "–")},A"
  ).rows[0].conditions == [:anything, :anything]
}

test "a heading that lists one spelling of N/A refuses the other, even among several answers" {
  (listed, other) = each(("N/A", "not  Applicable"), ("Not applicable", "n/a\u{200b}"))
  expect refusal("Q [a|{listed}],Action\n{each("", "a|")}{other},A")
    == "row 2: \"{tidy(other)}\" isn't one of the answers listed for \"Q\""
}

test "a heading that lists both spellings has two answers" {
  table = read_table("Q [N/A|Not applicable],Action\nn/a,A\nnot applicable,B")
  expect table.rows.map(row => row.conditions[0]) == [:one_of([0]), :one_of([1])]
}

test "NA is an answer, and N/A is an action" {
  expect answers_of("Q,Action\nNA,A") == ["NA", "Anything else"]
  expect read_table("Q,Action\nyes,N/A").actions == ["N/A"]
  expect refusal("Q,Action\nyes,A\nN/A,") == "row 3: it has no action"
}

test "answers that no row names are added" {
  expect answers_of("Q,Action\nNo,A") == ["No", "yes"]
  expect answers_of("Q,Action\n,A") == ["yes", "no"]
  expect answers_of("Q,Action\nE1,A\nE2,B") == ["E1", "E2", "Anything else"]
  expect answers_of("Q,Action\nE1,A\nOther,B") == ["E1", "Other"]
  expect answers_of("Q,Action\nanything else,A\nE1,B") == ["anything else", "E1"]
  expect answers_of("Q [E1|E2|E3],Action\nE2,A") == ["E1", "E2", "E3"]
}

test "spellings of one answer are the same answer" {
  expect answers_of("Q,Action\nYes,A\ny,A\nTRUE,A\n no ,B\nN,B") == ["Yes", "no"]
  expect answers_of("Q,Action\nCash out,A\n\"cash\n OUT\",A") == ["Cash out", "Anything else"]
}

test "brackets without a bar are part of the question" {
  expect read_table("Over 500 [KES],Action\nyes,A").questions[0].text == "Over 500 [KES]"
}

test "a spreadsheet's own ways of saving are read" {
  gap = each(",", ";", "\t")
  text = "\u{feff}{gap}{gap}\r\n\"Paid, or not?\"{gap}Action{gap}\r\nyes|no{gap}\"A; b\"{gap}\r\n"
  table = read_table(text)
  expect table.questions.map(question => question.text) == ["Paid, or not?"]
  expect table.actions == ["A; b"] and table.rows.map(row => row.number) == [3]
}

test "only the headings decide the separator" {
  expect read_table("Q;Action\nyes;Log, action, close").actions == ["Log, action, close"]
  expect read_table("Action\t\n\"Wait\"\t\n").actions == ["Wait"]
  expect read_table("Q,\tAction\nyes,\tWait").actions == ["Wait"]
  expect read_table("\u{a0};\u{a0}\nQ;Action\nyes;Wait").actions == ["Wait"]
}

test "mistakes are explained" {
  expect refusal(each("", "Q,Action\n"))
    == "the table needs a row of headings, and at least one case"
  expect refusal([0xff]) == "the table has to be saved as CSV in UTF-8"
  expect refusal("Q,Do\nyes,A") == "row 1: no column is headed Action"
  expect refusal("Q,q [a|b],Action\n,,A") == "row 1: two columns are headed \"q\""
  expect refusal("[a|b],Action\n,A") == "row 1: column 1 has no question"
  expect refusal("Q,Action\nyes,") == "row 2: it has no action"
  expect refusal("Q,Action\nyes,A,b") == "row 2: it has 3 cells, but the first row has 2"
  expect refusal("Q,Action,\nyes,A,b") == "row 2: column 3 has no heading"
  expect refusal("Q [a|b],Action\nc,A") == "row 2: \"c\" isn't one of the answers listed for \"Q\""
  expect refusal("Q,Action\na|,A")
    == "row 2: each answer in \"a|\" needs a name other than -, * or any"
  expect refusal("Q,Action\na|N/A,A")
    == "row 2: each answer in \"a|N/A\" needs a name other than N/A, unless the heading lists it"
  expect refusal("Action,Count\nA,0")
    == "every count is 0, so fill them in or leave out the Count column"
  expect refusal("Q,Action\nyes,\"A") == "a quote isn't closed, on line 2"
}

test "a second row of headings isn't a case" {
  expect refusal("Paid?,Action\nyes,Wait\nPaid?,Action\nno,Try again")
    == "row 3: it's another row of headings, and only the first row can have those"
  expect refusal("Refund,Needs,Action\nyes,advice,Refund\nno,action,Wait") == "accepted"
}

test "a second row of headings is refused even if only it lists the actions" {
  pasted = each("Paid?,Action [Wait | Refund]", "ACTION [Wait | Refund],Paid? [yes | no]")
  expect refusal("Paid?,Action\nyes,Wait\n{pasted}\nno,Refund\n")
    == "row 3: it's another row of headings, and only the first row can have those"
  expect refusal("Refund [yes | no],Needs,Action\nno,action,Refund") == "accepted"
  expect refusal("Paid?,Action,Notes\nyes,Wait,Action [Wait | Refund]") == "accepted"
}

test "a column that doesn't look like a question is refused, with the ways out" {
  ways_out = "so head it Count, head it Notes, or add a question mark"
  expect refusal("Action,Calls\nA,many")
    == "row 1: \"Calls\" doesn't look like a question, as it's to the right of Action, {ways_out}"
  expect refusal("Ref,Action\n1|02,A\nN/A,A")
    == "row 1: \"Ref\" doesn't look like a question, as its answers are all whole numbers, {ways_out}"
}

test "a question mark or a list is taken at its word" {
  heading = each("Tries?", "Tries? Ask twice", "Tries\u{61f}", "Tries\u{ff1f}", "Tries [1|2]")
  expect refusal(each("{heading},Action\n1,A", "Action,{heading}\nA,1")) == "accepted"
}

test "a column is let be if it names no answer, or has more than numbers and is left of Action" {
  expect refusal("Action,Comment\nA,{each("", "-", "N/A")}") == "accepted"
  expect refusal("Ref,Action\n1,A\n{each("C01", "2|many", "-2", "2.5", "\u{663}", "\u{ff12}")},B")
    == "accepted"
}

test "only Notes may head several columns" {
  expect read_table("Notes,Action,NOTES\n1,A,x").questions == []
  heading = each("Count", "Action")
  expect refusal("Action,Count,{heading}\nA,1,2") == "row 1: two columns are headed \"{heading}\""
}

test "Not covered is refused as an action, but not as an answer or as part of an action" {
  expect refusal("Action\nNot covered")
    == "row 2: \"Not covered\" is what the chart says where no "
      + "row fits, so leave the row out, or write what the agent should do"
  expect refusal("Insurance,Action\nNot covered,Say that it's not covered") == "accepted"
}

test "actions are compared with their list as names, and not as answers" {
  expect read_table("Action [Y | Yes | YES | N/A | Not covered]\nyes\ny\nn/a").actions
    == ["Yes", "Y", "N/A"]
  action = each("y", "Yes|No")
  expect refusal("Action [Yes|No]\n{action}")
    == "row 2: \"{action}\" isn't one of the actions listed in the heading"
}

test "listing Not covered doesn't make it an action" {
  expect refusal("Action [Wait | Not covered]\nnot covered") == refusal("Action\nnot covered")
}

test "a count is a whole number" {
  count = each("", "-1", "1.5", "many", "18446744073709551616")
  expect refusal("Action,Count\nA,{count}")
    == "row 2: the count has to be a whole number, not \"{count}\""
}

test "damaged text is read or refused, without a panic" (position: u8, byte: u8?) {
  var text = copy "Q,R [a|b],Action,Count\nyes,a|b,\"A\",3\n-,b,B,4\n".bytes
  at = Int(position) % text.size
  if byte is some(replacement) { text[at] = replacement } else { text.truncate(at) }
  _ = refusal(text)
}

fn without_invisible(text: Str) -> Text {
  seen = text.char_list().filter(letter => not unicode.is_default_ignorable(letter))
  unicode.words(Text.from_chars(seen)).join(" ")
}

// What a table's text comes to, as far as anyone can see.
fn reading(text: Str) -> Text {
  table = read_table(text) catch e { return without_invisible(e.message).replace(" ", "") }
  without_invisible("{table}").replace(" ", "")
}

test "an invisible character anywhere in a heading changes neither the table nor its refusal" {
  gap = each(",", ";")
  headings = each(
    "Paid? [yes | no | N/A],Action [Wait | Refund],Count",
    "Paid? [yes | Not applicable],Action,Notes [a | b]",
    "Paid? | Umelipa? [yes | no],Action,Count [1 | 2]",
    "Paid? [yes | Loan [new] | N/A],Action [Wait | Send [it]],Count",
    "Paid [yes | no]?,Action,Count",
    "Is it [Pending]?,Action [Reset | Refund],Count",
    "[yes | no],Action,Count",
    "Action [yes | N/A],Paid,Count",
  ).replace(",", gap)
  rows =
    "\nyes,Wait,1\nN/A,Wait,2\n{each("", "Paid?,Action [Wait | Refund],Count")}".replace(",", gap)
  mark = each("\u{200b}", "\u{200f}", "\u{202c}", "\u{ad}", "\u{feff}", "\u{fe0f}", "\u{3164}")
  for at in 0..=headings.size {
    (before, after) = (headings[..at], headings[at..])
    expect reading("{before}{mark}{after}{rows}") == reading("{headings}{rows}")
    expect reading("{before}{mark} {mark}{after}{rows}") == reading("{before} {after}{rows}")
  }
}

// Every text of up to this many characters, made of these.
fn all_texts(letters: Str, most: Int) -> List<Text> {
  if most == 0 { return [""] }
  shorter = all_texts(letters, most - 1)
  [""] + letters.char_list().flat_map(letter => shorter.map(rest => "{letter}{rest}"))
}

// Whether taking out pairs of brackets that have no bar in them leaves no brackets.
fn pairs_up(text: Str) -> Bool {
  var signs = Text.from_chars(text.char_list().filter(letter => letter is '[' | ']' | '|'))
  while signs.contains("[]") { signs = signs.replace("[]", "") }
  not signs.has('[') and not signs.has(']')
}

fn has_bar_after_bracket(text: Str) -> Bool { text.cut('[').1 is some(rest) and rest.has('|') }

// Tries each bracket as the start of the list. It's none if the heading has to be refused.
fn name_and_entries(heading: Str) -> (Text, List<Text>)? {
  if not has_bar_after_bracket(heading) { return (heading, []) }

  open = try heading.strip_suffix("]")
  for at in 0..open.size {
    (name, entries) = (open[..at], open[at + 1..].split('|').map(entry => "{entry}"))
    is_list = open[at] == '[' and entries.size > 1 and entries.all(entry => pairs_up(entry))
    if is_list and pairs_up(name) and not has_bar_after_bracket(name) { return (name, entries) }
  }

  none
}

test "a question's list is read whole, or the table is refused" {
  for ending in all_texts("[]|a", 7) {
    heading = "Q?{ending}"
    text = "{heading},Action\n,Wait"
    (name, entries) = name_and_entries(heading) else {
      expect refusal(text).starts_with("row 1: \"{heading}\" ")
      continue
    }

    if entries.has("") {
      expect refusal(text).starts_with("row 1: each answer in ")
    } else {
      answers: List<Text> = if entries.is_empty() { ["yes", "no"] } else { Set.of(entries).keys() }
      expect read_table(text).questions == [Question { text: name, answers }]
    }
  }
}

test "a list of actions is read whole or refused, whatever separates the cells" {
  (gap, start) = (each(",", ";", "\t"), each("Action [Wait, or not|", "Action [Send [it]|b"))
  for ending in all_texts("[]|a", 5) {
    heading = "{start}{ending}"
    (name, entries) = name_and_entries(heading) else {
      expect refusal("\"Q\"{gap}\"{heading}\"\nyes{gap}Wait").starts_with("row 1: \"{heading}\" ")
      continue
    }

    rows = entries.map(entry => "\nyes{gap}\"{entry}\"").join("")
    text = "\"Q\"{gap}\"{heading}\"{rows}"
    expect name == "Action "
    if entries.has("") {
      expect refusal(text).starts_with("row 1: each answer in ")
    } else {
      expect read_table(text).actions == Set.of(entries).keys()
      expect refusal("{text}\nno{gap}Wait")
        .ends_with("isn't one of the actions listed in the heading")
    }
  }
}

test "bars before any bracket, and brackets before the list, are part of the question" {
  name = each("Is it [Pending]?", "Paid? | Umelipa?", "Paid? | Umelipa? [KES]")
  expect read_table("{name}{each("", " [yes | no]")},Action\nyes,A").questions
    == [Question { text: name, answers: ["yes", "no"] }]
}

test "a list isn't blamed for a missing Action, whatever separates the cells" {
  expect refusal("Q [a|b]{each(",", ";", "\t")}Do\na") == "row 1: no column is headed Action"
}

test "a cell may have brackets and bars that a heading couldn't" {
  expect read_table("Q,Action\nLoan [new] | Bill,Press [1 | 2").actions == ["Press [1 | 2"]
}
