# Notes

## Open questions about the spec
- **Which spelling is drawn when only a later one keeps its number together?** The first, as for any texts that are the same. So if row 2 has `10 500` with an ordinary space and row 3 has it with a no-break space, an Arabic action still shows `500 10`, as row 2 does in the table.

## Rules that must always hold
1. Whatever a caller answers, the chart leads to the action that the table gives. If the table gives none, it leads to "Not covered".
2. No route asks the same question twice.
3. If two rows fit the same caller and demand different actions, that's reported and nothing is drawn.
4. No question is asked where its answer can't change the action, and nothing that continues identically is drawn twice. On paper, an ending is drawn once on each page that leads to it, and beside each of a list's answers that does.
5. The route that most calls take runs straight down the left, of the picture or of each page that it visits.
6. The picture, and each page, can be followed: each answer's line leads to its own box, lines for different boxes never run together, and no box covers another box or a line.
7. A table with no mistakes or conflicts gets a chart, and never an internal error. On paper it's refused only for a text that's too long for a page, and 200 characters never are.
8. Writing N/A or a long dash in place of a blank answer changes neither the chart nor the conflicts, unless that column's heading lists it. N/A and "Not applicable" are one name here.
9. "Not covered" appears as an ending once at most, apart from rule 4's copies on paper, and only for callers whom no row fits.
10. On paper, following the lines and references, every caller is asked the same questions, and reaches the same ending, as in the single picture. Each question box is drawn once, and a list that's continued isn't asking twice.
11. Every reference leads to exactly one labelled question, and never to an earlier page.
12. Nothing is drawn outside a page's margins of 10 mm, and no text is under 9 points.
13. No route asks a question that's named by `--first` after one that isn't named, or after one that's named later.
14. Every caller reaches the same ending with `--first` as without it.
15. A dial code, or a number that's kept together, reads from the left in any text. If a right-to-left word interrupts a code, each unbroken run of digits, `*` and `#` does.
16. Adding invisible characters to a heading changes no route or refusal. But Hangul's filler letters take room when they're drawn, as does a space that an invisible character keeps from merging, so by rule 12 they count toward a text that's too long for a page.
17. A list in a question's or Action's heading is read whole, or the table is refused.

## Other rules
- Questions, answers and actions that differ only in capitals, extra spaces, their kind of space, invisible characters or a curly apostrophe are the same, and the chart uses the first spelling. As answers, y and true mean yes, and n and false mean no.
- A no-break space is only kept between digits. Anywhere else, or beside an ordinary space, it becomes an ordinary one.
- A heading with a broken list is refused even if it's Count or Notes. A character outside a cell's quotes is a mistake in the CSV, even if it's invisible.
- A word that fits every answer is refused among several, as in `yes | any` or `yes | N/A`. N/A and long dashes are only blanks in a question's column, and a row that has nothing else is refused for having no action.
- A caller may give an answer that the table never names, which is what "Anything else" is for. A column that has an answer called "Other" or "Anything else" isn't given another catch-all.
- Cells may be separated by commas, semicolons or tabs, and only the row of headings decides which. Blank rows and wholly empty columns are ignored. A row with too many or too few cells is refused, and so is a second row of headings, even if only it lists the actions. Only the table's first mistake is reported, and a column that doesn't look like a question comes after any mistake in the rows.
- A count may be 0 but not blank, and the counts can't all be 0. Rows that overlap each add their own calls. A row's calls are divided evenly among the answers that it leaves open.
- A name after `--first` is a question's heading without its list of answers, and is compared as headings are. One that isn't a question, or that repeats one, exits with 2. Only the first wrong name is reported, after any mistake in the table and before any conflicts.
- After any that are named by `--first`, the order of questions aims for few questions on the average call, and an extra box is worth having if it saves a question on more than 1 call in 50. That's an aim and not a guarantee, and a very large chart trades longer calls for fewer boxes. Where the same decision is left to make on two routes, it's drawn once, even if two differently ordered copies would be a little quicker.
- The busiest route is the one whole way, from the start to an ending, that most calls take. It needn't begin with the commonest answer. An ending's percentage counts every route to it.
- Percentages are rounded to whole numbers, but a share below 1% is "under 1%", and one between 99% and 100% is "over 99%". A difference of less than one call in a million million counts as none there.
- Between equally good questions, the one in the earlier column is usually asked. The same table always gives the same chart.
- Answers that lead to the same box share a tab. Tabs are ordered to keep lines from crossing, so yes isn't always first.
- A text whose letters are mostly Arabic, Hebrew or another right-to-left script reads from right to left, with its lines still against the left of its box.
- In any other text, a code after a right-to-left word is to the left of that word, as a number would be, unless the code has Latin letters. Stars or hashes by themselves, as in `**word**`, aren't a code there.
- Direction marks that come in pairs cover every line of what's between them. U+202E counts as U+202B in a text that has a `*`, a `#` or a no-break space, so it can't reverse a code or a number.
- N'Ko and Adlam digits are written from the right, so a number in them stays that way even if it's kept together. A dial code in them reads from the left.
- The chart's own words are English, and its text widths are estimates for Arial. Wide letters may overrun a box, as 13 of œ in a row do. A page's margins allow for the wide letters of Latin, Greek and Cyrillic, and go by the estimates for other scripts.
- Tables of tens of thousands of rows, or thousands of answers to a question, needn't be quick.
- Each row that conflicts with earlier ones gets one report, with an example for the first of them and the numbers of the rest. Rows are numbered as in a spreadsheet.
- A saved chart is replaced whole or not at all, and `--out` can't name a file that holds the table, even if the table came on standard input or the file is an exact copy.
- The number of boxes and the average call's length go to standard error.
- On paper, a chart that fits one page takes one. Otherwise the aim is few pages for the average call, and then few in all. The same table and options always give the same pages.
- A reference may lead further down its own page, but only to or from a list.
- A call uses each page that it visits, including a list's pages up to the one with its answer.
- A list has an entry for each answer, in the order of the heading's list, or else of first appearance, with an added "Anything else" last. Each part says that more follows, or that it's continued.
- A question becomes a list if it doesn't fit on an empty page along with its endings and markers, in one row or two. So about ten different endings make a list, and so can one very long text. A list's heavy line runs down its left, to the busiest route's entries, which are all highlighted.
- Text is the same size on every paper, and a small chart isn't enlarged. A title's line breaks become spaces on paper. A word is cut there if it's wider than its column, and a text of very long words may be cut wherever a line is full.
- Only questions that are referred to have labels. A page's letters go in reading order, leave out I and O, and go on from Z to AA.
- A text is too long when the title, a question, one answer and its ending don't fit on a page together as a list. The one with the most lines is quoted.
