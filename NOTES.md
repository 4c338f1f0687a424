# Notes

## Open questions about the spec
- **What does the order of questions aim for?** The spec asks for a compact chart, and for counts. We aim for few questions on the average call, and accept an extra box only if it saves a question on more than 1 call in 50. Where the same decision is left to make on two routes, it's drawn once, even if two differently ordered copies would be a little quicker.
- **How do a row's calls divide among the answers that it leaves open?** The table doesn't say, so they're divided evenly.
- **Which answers can a question have?** The spec doesn't say. Unless the heading lists them, or they're yes and no, we assume that a caller may give one that the table never names, and add "Anything else".

## Rules that must always hold
1. Whatever a caller answers, the chart leads to the action that the table gives. If the table gives none, it leads to "Not covered".
2. No route asks the same question twice.
3. If two rows fit the same caller and demand different actions, that's reported and nothing is drawn.
4. No question is asked where its answer can't change the action, and nothing that continues identically is drawn twice.
5. The route that most calls take runs straight down the left.
6. The picture can be followed: each answer's line leads to its own box, and no box covers another box or a line.
