# Notes

## Rules that must always hold
1. Whatever a caller answers, and whichever questions `--first` names, the chart leads to the action that the table gives. It leads to "Not covered" exactly when no row fits, and that's one ending at most, apart from rule 4's copies on paper.
2. No route asks the same question twice. A list that's continued on another page is asked once.
3. If two rows fit the same caller and demand different actions, that's reported and nothing is drawn.
4. No question is asked where its answer can't change the action, and nothing that continues identically is drawn twice. On paper, each question box is still drawn once, but an ending is drawn once on each page that leads to it, and beside each of a list's answers that does.
5. No route asks a question that's named by `--first` after one that isn't named, or after one that's named later.
6. The route that most calls take runs straight down the left, of the picture or of each page that it visits.
7. The picture, and each page, can be followed: each answer's line leads to its own box, lines for different boxes never run together, and no box covers another box or a line.
8. On paper, every caller is asked the same questions, and reaches the same ending, as in the single picture. Every reference on the way leads to exactly one labelled question, and never to an earlier page.
9. Nothing is drawn outside a page's margins of 10 mm, and no text is under 9 points.
10. A table with no mistakes or conflicts gets a chart, and never an internal error. On paper it's refused only for a text that's too long for a page, and 200 characters never are.
11. A list in a question's or Action's heading is read whole, or the table is refused.
12. Adding invisible characters to a heading changes no route or refusal. But Hangul's filler letters take room when they're drawn, as does a space that an invisible character keeps from merging, so by rule 9 they count toward a text that's too long for a page.
13. Writing N/A or a long dash in place of a blank answer changes neither the chart nor the conflicts, unless that column's heading lists it. N/A and "Not applicable" are one name here.
14. A dial code, or a number that's kept together, reads from the left in any text. If a right-to-left word interrupts a code, each unbroken run of digits, `*` and `#` does.

## Other rules
### Reading the table
- Cells may be separated by commas, semicolons or tabs, and only the row of headings decides which. Blank rows and wholly empty columns are ignored, and a row with too many or too few cells is refused. A character outside a cell's quotes is a mistake in the CSV, even if it's invisible.
- A later row is refused as a second row of headings if one of its cells says Action, and its cell in the Action column repeats one of the first row's headings. That has to be with the same list, or none in both, unless the later row lists the actions.
- Questions, answers and actions that differ only in capitals, extra spaces, their kind of space, invisible characters or a curly apostrophe are the same, and so are names after `--first`. The first spelling is drawn. As answers, y and true mean yes, and n and false mean no.
- A no-break space is only kept between digits. Anywhere else, or beside an ordinary space, it becomes an ordinary one.
- A heading with a broken list is refused even if it's Count or Notes.
- A word that fits every answer is refused among several, as in `yes | any` or `yes | N/A`. N/A and long dashes are only blanks in a question's column, and a row that has nothing else is refused for having no action.
- A column that has an answer called "Other" or "Anything else" isn't given another catch-all.
- A count may be 0 but not blank, and the counts can't all be 0. Rows that overlap each add their own calls. A row's calls are divided evenly among the answers that it leaves open.

### Reports
- Only the first problem is reported. A mistake in the headings or rows comes first, then a column that doesn't look like a question, then the first wrong name after `--first`, and then any conflicts.
- Each row that conflicts with earlier ones gets one report, with an example for the first of them and the numbers of the rest. Rows are numbered as in a spreadsheet.

### The chart
- After any that are named by `--first`, the order of questions aims for few questions on the average call, and an extra box is worth having if it saves a question on more than 1 call in 50. That's an aim and not a guarantee, and a very large chart trades longer calls for fewer boxes. Where the same decision is left to make on two routes, it's drawn once, even if two differently ordered copies would be a little quicker.
- Between equally good questions, the one in the earlier column is usually asked. The same table and options always give the same picture or pages.
- The busiest route is the one whole way, from the start to an ending, that most calls take. It needn't begin with the commonest answer. An ending's percentage counts every route to it.
- Percentages are rounded to whole numbers, but a share below 1% is "under 1%", and one between 99% and 100% is "over 99%". A difference of less than one call in a million million counts as none there.
- Answers that lead to the same box share a tab. Tabs are ordered to keep lines from crossing, so yes isn't always first.
- The chart's own words are English. Wide letters may overrun a box, as 13 of œ in a row do. A page's margins allow for the wide letters of Latin, Greek and Cyrillic, and go by the estimates for other scripts.

### Right-to-left text
- A text whose letters are mostly Arabic, Hebrew or another right-to-left script reads from right to left, with its lines against the left of its box.
- In any other text, a code after a right-to-left word is to the left of that word, as a number would be, unless the code has Latin letters. Stars or hashes by themselves, as in `**word**`, aren't a code there.
- Direction marks that come in pairs cover every line of what's between them. U+202E counts as U+202B in a text that has a `*`, a `#` or a no-break space, so it can't reverse a code or a number.
- N'Ko and Adlam digits are written from the right, so a number in them reads that way even if it's kept together. A dial code in them reads from the left.

### On paper
- A chart that fits one page takes one. Otherwise the aim is few pages for the average call, and then few in all. A call uses each page that it visits, including a list's pages up to the one with its answer.
- Only questions that are referred to have labels. A page's letters go in reading order, leave out I and O, and go on from Z to AA. A reference may lead further down its own page, but only to or from a list.
- A question becomes a list if it doesn't fit on an empty page along with its endings and markers, in one row or two. So about ten different endings make a list, and so can one very long text.
- A list has an entry for each answer, in the order of the heading's list, or else of first appearance, with an added "Anything else" last. Each part says that more follows, or that it's continued. Its heavy line runs down its left, to the busiest route's entries, which are all highlighted.
- Text is the same size on every paper, and a small chart isn't enlarged. A title's line breaks become spaces. A word is cut if it's wider than its column, and a text of very long words may be cut wherever a line is full.
- A text is too long when the title, a question, one answer and its ending don't fit on a page together as a list. The one with the most lines is quoted.
