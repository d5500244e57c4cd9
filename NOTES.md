# Notes

## Rules that must always hold
1. A driver always gets the depot's minimum rest between signing off and next signing on, even across rest days, or from the last row back to the first.
2. Every duty of a depot whose builder succeeded is in exactly one link, once, on its own day.
3. No link in the roster breaks its depot's limits, even across the wrap, whoever built it.
4. Hard limits may cost a depot rows, but with the built-in builder they never cost it its link.
5. No valid link has fewer rows than a floor that the summary gives.
6. Loans never leave a lender with fewer crews than its own duties need, and no depot borrows more than it lacks. That counts partners' loans and the rest together.
7. Naming partners changes the loans, and never the roster.
8. Nothing from a builder that crashed, timed out or answered after the time limit reaches the roster, and its depot is named.
9. One builder that hangs or crashes doesn't cost the other depots their links.
10. The roster is written only after every builder has exited, and is never left half written.
11. A run in which every builder fails never changes the roster.
12. Every line of an input file after the header, unless it's blank, is read as one depot or duty, or the run is refused.
13. No option that's given is dropped without a word.

## Other rules
These are the ones that neither SPEC.md nor README.md gives.

### Input
- The first mistake that's found stops the run before any builder starts.
- Columns may come in any order and case. One that's read can't be there twice. Other columns are ignored and may share a heading, and spaces around a cell are ignored too.
- The depots file's headings are checked for `max` without regard to case or spaces in front, even no-break ones.
- A lone CR counts as a line break, even between quotes. A line is blank only if it's empty, so one of just spaces or commas is refused.
- Names of depots and duties are compared without regard to case, and can't be blank or hold control characters.
- A duty is known by its name and its day, across all depots. The same name may be used on other days, but a second one on the same day is refused, even at another depot.
- A number has to be whole, but may have a decimal point. So `360.0` is 360, and a `min_rest` of `12.00` is refused, like `12`.
- The rule against a 0 in front of a time looks at just its digits, so `+0800`, `00` and `0.0` are refused too.
- `roster link` takes any rest from 0 to 10080, and skips JSON fields that it doesn't know.

### Links and loans
- A depot's rows always form a single link, even where two separate links would take one row fewer. A depot with no duties has no rows, so all of its crews are spare.
- Every row takes a crew and counts toward loans, even an empty one that another builder added.
- Several depots may name the same partner, and two may name each other. Borrowed crews are never lent on.
- When depots are equally short, or have equally many to spare, the one that's listed first is chosen. A loan may cover only part of a shortage.

### The built-in builder
- For a depot without limits, it crashes, and so fails its depot, rather than give a link with more rows than it needs.
- For up to eight duties, it finds the fewest rows however short the time is. A time limit that's too short for any valid link still fails the depot.
- Its search takes up to about half a second for each 1,000 duties, and 20 seconds in all. The three quarters of `--time-limit` count from when the first builder is started, and are cut short if they'd leave less than 10 ms of one core for each builder.

### Running builders
- A builder also fails if it can't be started. If its link breaks a limit, the reason names the column, and if it breaks several rules, only the first that's found is named.
- What a builder writes to standard error is passed on. What a process that it started prints, even after the builder has exited, is part of the answer. If the time limit comes before that process ends, the reason that's given is the time limit.
- Each builder takes about five open files. Past the system's hard limit on those, the depots that can't start fail, which begins at about 200 depots for a limit of 1,024.
- A builder's time counts from when the planner sets about starting it. It's sent its depot once all the builders have started, or after a quarter of its time if that's sooner. Starting them takes about a millisecond each.
- A builder is on time only if it's seen to end before its limit. So if the planner is suspended past that, the depots that were still waiting fail, whenever their builders ended.
- Late builders are killed one at a time, which takes a few seconds for hundreds of busy ones.
- The builders' priority is below the planner's by one step of niceness for every ten depots, up to a niceness of 19.

### Output
- `--out` can't be the depots file or the duties file. If it's the `--builder` program, every builder is refused, and nothing is written. Any other file there is replaced.
- The roster is replaced if any builder succeeds, even for a depot with no duties, or if there are no depots. It may then have only its header.
- Failed depots are also named on standard error, before the roster is saved.
- The roster and the summary list depots in the order of the depots file.
- Names are written as they are, except that the roster has a `'` wherever a spreadsheet could start a formula. That may be inside a name, so `=b` is written as `'=b`, and `a;=b` as `a;'=b`.
