# Reviews

## 2027-01-07, at e0914d5
Four bugs, all outside what's proved. None is in `--first` or in dividing a chart into pages.

### What I tried
- 13,000 generated tables with up to 14 answers to a question, long texts, counts of 0 and any
  `--first`. I followed each picture and its pages with the checks in test/, and all passed.
- 400 larger tables, naming the question that the chart already starts with. None got much worse.
- About 70 odd spreadsheets and names: quotes, line endings, pasted headings, brackets, invisible
  characters, markup, dial codes and huge counts.
- Up to 500 rows, 82 questions and 400 answers, with and without `--first` and `--paper`. They took
  3 seconds at most, apart from the overlapping rows below.
- Texts of 200 characters in Chinese, emoji and wide letters, which all fitted on paper.
- `--out` to the table, links to it, a folder and a missing folder. Also a full standard output, a
  file cut short, and the chart piped back in.
- Arabic pictures and the example's pages, by eye in Chromium.

### Bugs, worst first
**1. An invisible character after a heading's list turns the list off, and can give a caller the
wrong action.** Here `<U+200B>` stands for a zero-width space. U+200F, the right-to-left mark, does
the same.

    Paid? [yes | no | N/A]<U+200B>,Action
    yes,Refund
    N/A,Refund

- Right: the chart that it gives without that character, where "no" ends at "Not covered". NOTES.md
  says that invisible characters make no difference to a question, and see its rule 1.
- Seen: exit 0, and one box that says Refund for every caller.
- Likewise, `Topic? [Bill | PIN]<U+200B>` accepts the misspelling `Bil`, and `--first "Topic?"` is
  refused. `Action [A | B]<U+200B>` gets "no column is headed Action".

**2. A dial code is scrambled after an Arabic word, unless most of the text's letters are Arabic.**
A brand name or an English translation is enough.

    Paid?,Action
    yes,اطلب *150*00# من Vodafone Cash
    no,Check the balance / اطلب *150*00#

- Right: `*150*00#` from the left in both boxes, as it is when the brand name is replaced by an
  Arabic word. NOTES.md only promises that for a mostly right-to-left text, but an agent who reads
  these out gives the caller the wrong code.
- Seen in Chromium, from the left: `#00*150*` in the first. The second has `00*150*`, then the
  Arabic word, then `#`.

**3. A second row of headings is drawn as a case, if Action has moved and the heading that takes its
place isn't written as in the first row.**

    Paid?,Action
    yes,Refund
    Action,Paid? [yes | no]
    Wait,no

- Right: exit 1, since NOTES.md says that a second row of headings is refused. It is refused without
  the `[yes | no]`.
- Seen: exit 0. "Paid?" has the answers "Action" and "Wait", which lead to the actions
  "Paid? [yes | no]" and "no". A caller who says no ends at "Not covered". `Action,Late?` in row 3
  is accepted too.

**4. Square brackets inside a listed answer or action break the heading's list.**

    Topic? [Loan [new] | Bill | PIN],Action
    Bill,Refund
    PIN,Reset

- Right: the question "Topic?" with the answers "Loan [new]", Bill and PIN, or else a refusal that
  names the brackets. README.md doesn't rule them out, and they're accepted in a cell.
- Seen: exit 0, and a box that asks "Topic? [Loan", with the answer "new]". A row that uses
  `Loan [new]` is refused as not listed.
- With `Topic? [Bill | PIN | Loan [new]]` the list is ignored, and the misspelling `Bil` is drawn.
  `Action [Send [amount] back | Wait]` gets "no column is headed Action".

### For the owner to decide
README.md or NOTES.md allows each of these, but they could hurt a user. I saw them all.
- **Should a named question that isn't drawn get a warning?** With the headings
  `ID check?,Paid?,Action` and the first column left blank, `--first "ID check?"` exits with 0, and
  the chart has no ID check. This is the open question in NOTES.md.
- **Should every heading need a question mark or a list?** Left of Action, a column headed `Note`
  with comments, `Case` with C01 and C02, or `Calls` with "1,200" and 300 is put to the caller. Each
  hid a conflict between `yes,Refund` and `yes,Wait`. Turkish `HAYIR` and `Hayır` hid one too.
- **Should a phone number in Arabic text read from the left, as a dial code does?** `0800-123-456`
  is shown as `456-123-0800`, and likewise with spaces. That's Unicode's usual order.
- **Should `--out` only replace a file that's a chart?**
  `iconv -f latin1 -t utf8 t.csv | question-chart - --out t.csv` replaced the table, with exit 0.
- **Should a chart that's too large to use be refused?** 60 overlapping rows, each with 3 of 40
  warning signs, gave 32,254 boxes and 3,154 sheets of A4, in 19 seconds. 400 rows with 400 codes,
  150 billers and 130 districts gave only 217 boxes, but 1,026 sheets.
