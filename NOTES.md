# Notes

## Open questions about the spec
- **Should a time with a decimal point be refused?** `8.00,16.00` is read as 8 to 16 minutes past midnight, without a warning. Refusing it would also refuse a spreadsheet's `360.0`.

## Rules that must always hold
1. A driver always gets the depot's minimum rest between signing off and next signing on, even from the last row back to the first.
2. Every duty of a depot whose builder succeeded is in exactly one link, once, on its own day.
3. A loan never leaves the lending depot with fewer crews than its own duties need.
4. Nothing from a builder that crashed or timed out reaches the roster, and its depot is named.
5. The roster is written only after every builder has exited, and is never left half written.
6. One builder that hangs or crashes doesn't cost the other depots their links.
7. Every line of an input file after the header, unless it's blank, is read as one depot or duty, or the run is refused.
8. A run in which every builder fails never changes the roster.

## Other rules
- A duty is known by its name and its day, across all depots. The same name may be used on other days, but a second one on the same day is refused, even at another depot.
- Names of depots and duties are compared without regard to case, and can't be blank or hold control characters.
- Input columns may come in any order and case. Other columns, and spaces around a cell, are ignored. The first mistake that's found stops the run before any builder starts.
- A column that's needed can't be there twice, though other columns may share a heading.
- A lone CR counts as a line break, so it's refused even between quotes. A line is blank only if it's empty, so one of just spaces or commas is refused.
- The rule against a 0 in front of a time looks at just its digits, so `+0800`, `00` and `0.0` are refused too. `roster link` has no such rule.
- `--out` can't be the depots file or the duties file. Any other file there is replaced, even the builder.
- A row has at most one duty on each day. Every week is 10,080 minutes long.
- The minimum rest applies between any two duties, even across rest days.
- For now, rest days aren't required, and there's no limit on weekly hours or on days worked in a run. A row may have seven duties.
- A depot's rows always form a single link, even where two separate links would take one row fewer.
- The built-in builder crashes, and so fails its depot, rather than give a link with more rows than it needs.
- Each row of another builder's link takes a crew, padded or not, and so counts toward loans.
- A depot's spare crews are those beyond the rows of its one link.
- A failed depot neither lends nor borrows, and its duties are in no link.
- A depot with no duties has no rows, and all of its crews are spare.
- The depot that's shortest borrows first, from the one with most to spare, and a tie goes to the one that's listed first. A loan may cover only part of a shortage.
- Loans are only proposed. They're in the summary, and don't change the roster.
- A builder also fails if it can't be started, gives an unreadable or invalid link, leaves a process running, or prints more than 1 MiB plus 1 KiB for each duty. What it writes to standard error is passed on.
- All the builders start at once, and each takes about five open files. Past the system's hard limit on those, the remaining depots fail, which is at about 200 depots for a limit of 1,024.
- A builder that runs past the time limit is killed at once, with whatever it started.
- Failed depots are also named on standard error, before the roster is saved.
- The roster is replaced if any builder succeeds, even for a depot with no duties, or if there are no depots. It may then have only its header.
- The roster and the summary list depots in the order of the depots file.
- Names are written as they are, except that in the roster, one that a spreadsheet would run as a formula gets a `'` in front.
