# Reviews

Two of the bugs below are still open: the first review's bug 3, and the second review's bug 3. The
others are fixed, within the limits that README.md gives. The owner has answered the questions: the
other spelling of a listed N/A is now refused, and on the rest, the behavior stands.

## 2027-01-07, at e0914d5
Four bugs, all outside what's proved. None is in `--first` or in dividing a chart into pages.

### What I tried
- 13,000 generated tables with up to 14 answers to a question, long texts, counts of 0 and any
  `--first`. I followed each picture and its pages with the checks in test/, and all passed.
- 400 larger tables, naming the question that the chart already starts with. None got much worse.
- About 70 odd spreadsheets and names: quotes, line endings, pasted headings, brackets, invisible
  characters, markup, dial codes and huge counts.
- Up to 500 rows, 82 questions and 400 answers, with and without `--first` and `--paper`. They took
  3 seconds at most, apart from the overlapping rows below.
- Texts of 200 characters in Chinese, emoji and wide letters, which all fitted on paper.
- `--out` to the table, links to it, a folder and a missing folder. Also a full standard output, a
  file cut short, and the chart piped back in.
- Arabic pictures and the example's pages, by eye in Chromium.

### Bugs, worst first
**1. An invisible character after a heading's list turns the list off, and can give a caller the
wrong action.** Here `<U+200B>` stands for a zero-width space. U+200F, the right-to-left mark, does
the same.

    Paid? [yes | no | N/A]<U+200B>,Action
    yes,Refund
    N/A,Refund

- Right: the chart that it gives without that character, where "no" ends at "Not covered". NOTES.md
  says that invisible characters make no difference to a question, and see its rule 1.
- Seen: exit 0, and one box that says Refund for every caller.
- Likewise, `Topic? [Bill | PIN]<U+200B>` accepts the misspelling `Bil`, and `--first "Topic?"` is
  refused. `Action [A | B]<U+200B>` gets "no column is headed Action".

**2. A dial code is scrambled after an Arabic word, unless most of the text's letters are Arabic.**
A brand name or an English translation is enough.

    Paid?,Action
    yes,اطلب *150*00# من Vodafone Cash
    no,Check the balance / اطلب *150*00#

- Right: `*150*00#` from the left in both boxes, as it is when the brand name is replaced by an
  Arabic word. NOTES.md only promises that for a mostly right-to-left text, but an agent who reads
  these out gives the caller the wrong code.
- Seen in Chromium, from the left: `#00*150*` in the first. The second has `00*150*`, then the
  Arabic word, then `#`.

**3. A second row of headings is drawn as a case, if Action has moved and the heading that takes its
place isn't written as in the first row.**

    Paid?,Action
    yes,Refund
    Action,Paid? [yes | no]
    Wait,no

- Right: exit 1, since NOTES.md says that a second row of headings is refused. It is refused without
  the `[yes | no]`.
- Seen: exit 0. "Paid?" has the answers "Action" and "Wait", which lead to the actions
  "Paid? [yes | no]" and "no". A caller who says no ends at "Not covered". `Action,Late?` in row 3
  is accepted too.

**4. Square brackets inside a listed answer or action break the heading's list.**

    Topic? [Loan [new] | Bill | PIN],Action
    Bill,Refund
    PIN,Reset

- Right: the question "Topic?" with the answers "Loan [new]", Bill and PIN, or else a refusal that
  names the brackets. README.md doesn't rule them out, and they're accepted in a cell.
- Seen: exit 0, and a box that asks "Topic? [Loan", with the answer "new]". A row that uses
  `Loan [new]` is refused as not listed.
- With `Topic? [Bill | PIN | Loan [new]]` the list is ignored, and the misspelling `Bil` is drawn.
  `Action [Send [amount] back | Wait]` gets "no column is headed Action".

### For the owner to decide
README.md or NOTES.md allows each of these, but they could hurt a user. I saw them all.
- **Should a named question that isn't drawn get a warning?** With the headings
  `ID check?,Paid?,Action` and the first column left blank, `--first "ID check?"` exits with 0, and
  the chart has no ID check. This is the open question in NOTES.md.
- **Should every heading need a question mark or a list?** Left of Action, a column headed `Note`
  with comments, `Case` with C01 and C02, or `Calls` with "1,200" and 300 is put to the caller. Each
  hid a conflict between `yes,Refund` and `yes,Wait`. Turkish `HAYIR` and `Hayır` hid one too.
- **Should a phone number in Arabic text read from the left, as a dial code does?** `0800-123-456`
  is shown as `456-123-0800`, and likewise with spaces. That's Unicode's usual order.
- **Should `--out` only replace a file that's a chart?**
  `iconv -f latin1 -t utf8 t.csv | question-chart - --out t.csv` replaced the table, with exit 0.
- **Should a chart that's too large to use be refused?** 60 overlapping rows, each with 3 of 40
  warning signs, gave 32,254 boxes and 3,154 sheets of A4, in 19 seconds. 400 rows with 400 codes,
  150 billers and 130 districts gave only 217 boxes, but 1,026 sheets.

## 2027-01-07, second review, at 9c7d008
Three more bugs, all outside what's proved. The code hasn't changed since the review above, so its
four bugs stand.

### What I tried
- About 450 tables made from a known flowchart, with 100 to 2,000 rows and 15 to 100 questions. Up
  to 400 rows, each chart was about as small as its flowchart. For larger ones, see bug 3.
- 2,000 small tables with their rows shuffled, with every row twice, and on each size of paper. The
  charts differed by two boxes at most, each that fits a page took one, and A3 never took more
  pages than A4.
- Amounts, phone numbers and dial codes in Arabic, measured letter by letter in Chromium.
- A million blank rows, 16,000 empty columns, cells of 30,000 characters, and a log of 10,000 calls
  as the table. Each took under a second.
- About 45 more odd spreadsheets, and the row numbers in reports after blank rows and line breaks.
- Each way of writing the options, odd titles, a write that fails half way, 16 runs saving to one
  file at once, a dangling link, and a closed standard output. No saved chart was damaged.

### Bugs, worst first
**1. In Arabic text, an amount or phone number that reads properly in the table has its groups of
digits reversed in the chart.** Here `<U+00A0>` stands for a no-break space, which is the usual way
to keep a number's groups together. The narrow one, U+202F, does the same.

    Paid?,Action
    yes,أعد 10<U+00A0>500 فرنك
    no,اتصل على 0800<U+00A0>123<U+00A0>456

- Right: `10 500` and `0800 123 456` from the left, which is how Chromium shows those very cells as
  right-to-left text. The first says to refund 10,500 francs. This isn't the question about phone
  numbers above, since Unicode's usual order is the right one here.
- Seen in Chromium, from the left: `500 10` and `456 123 0800`, with exit 0.
- The other way to protect a number, with direction marks, fails if the number wraps. The action
  `اطلب من العميل الاتصال على <U+202A>+255 22 123 4567<U+202C> غدا` shows `+255 22` on one line, and
  `4567 123` on the next.

**2. A dial code with an Arabic word in it, for the caller to fill in, has its digits reversed.**
Both actions say to dial `*9*7*number*amount#`, and every letter in them is Arabic.

    Paid?,Action
    yes,اطلب *9*7*الرقم*المبلغ#
    no,اطلب *9*7*رقم الهاتف*المبلغ#

- Right: `*9*7*` from the left in both. NOTES.md says that a code in such a text reads from the
  left, and `*9*7*PIN#` does.
- Seen in Chromium, from the left: the first box has `#amount*number*7*9*`. The second, whose only
  difference is two words for "number", has `*9*7*`. So whichever way an agent reads codes, one box
  gives 7 before 9.
- Two codes joined by "or" with no spaces, as in `اطلب *150#أو*151#`, show as `#151*` and `#150*`.

**3. From about 650 rows, a chart can be 18 to 140 times larger than it need be, with calls up to
twice as long, and can take minutes.** This writes a table with a row for each route of an ordinary
yes-or-no flowchart. It has 40 questions and 20 actions, and no rows overlap.

    import random, sys
    rng, routes = random.Random(5), [{}]
    while len(routes) < int(sys.argv[1]):
        route = routes.pop(rng.randrange(len(routes)))
        q = rng.choice([q for q in range(40) if q not in route])
        routes += [route | {q: "yes"}, route | {q: "no"}]
    print(*(f"Q{q}?" for q in range(40)), "Action", sep=",")
    for route in routes:
        print(*(route.get(q, "") for q in range(40)), f"Do {rng.randrange(20)}", sep=",")

- Right: a chart about as good as that flowchart, which has 19 more boxes than the table has rows.
  SPEC.md asks for a compact chart. README.md says that the search may miss the best one, and
  NOTES.md that a very large chart trades longer calls for fewer boxes, but these lose on both.
- Seen, with exit 0 and no warning for each that finished:

  | Rows  | Boxes   | Questions a call | Flowchart's call | Sheets of A4 | Time                    |
  |-------|---------|------------------|------------------|--------------|-------------------------|
  | 500   | 508     | 11.1             | 11.2             | 59           | a few seconds           |
  | 650   | 11,980  | 19.7             | 11.7             | 1,212        | a few seconds           |
  | 1,000 | 49,175  | 23.2             | 12.5             | 4,814        | 12 seconds              |
  | 1,500 | 215,318 | 25.0             | 13.4             | 20,349       | 3 minutes               |
  | 2,000 |         |                  |                  |              | stopped after 4 minutes |

- Of 8 seeds, the chart was over twice the flowchart's size for 4 at 700 rows, and for all at 1,000.
  With 30 questions and 1,000 rows, it was for 7. Naming the flowchart's first question with
  `--first` didn't help.

### For the owner to decide
README.md or NOTES.md allows each of these, or says nothing. I saw them all.
- **Should N/A be refused where the heading lists it in another spelling?** Under
  `Paid? [yes | no | Not applicable]`, the rows `yes,Refund` and `N/A,Refund` give Refund to a
  caller who says no.
- **Should a spreadsheet's error values be refused?** `#REF!` is drawn as an action. `#N/A` becomes
  an answer, so that real callers in that row end at "Not covered".
- **Should all curly quotes and hyphens compare as plain ones?** `‘Pending’` and `'Pending'` get a
  tab each, which hid a conflict between Wait and Refund. So did double quotes, and `Top-up` with a
  no-break hyphen.
- **Is a heading with a list always a question?** `Notes [Torn | Fake]` is ignored, so the one row
  `Torn,Exchange` gave Exchange to every caller. `Count [1 | 2 | 3]` is taken for the counts.
- **Should a number or dial code be kept on one line in text that has no spaces?** In the picture,
  `请让客户现在拨打*150*00#然后按照提示重新设置密码并再试一次` is cut in the middle of its code.
