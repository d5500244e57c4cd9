# Notes

## Rules that must always hold
1. A driver always gets the depot's minimum rest between signing off and next signing on, even from the last row back to the first.
2. Every duty of a depot whose builder succeeded is in exactly one link, once, on its own day.
3. A loan never leaves the lending depot with fewer crews than its own duties need.
4. Nothing from a builder that crashed or timed out reaches the roster, and its depot is named.
5. The roster is written only after every builder has exited, and is never left half written.
6. One builder that hangs or crashes doesn't cost the other depots their links.
7. Every line of an input file after the header, unless it's blank, is read as one depot or duty, or the run is refused.
8. A run in which every builder fails never changes the roster.
9. No link in the roster breaks its depot's limits, even across the wrap, whoever built it.
10. Hard limits may cost a depot rows, but with the built-in builder they never cost it its link.
11. No valid link has fewer rows than a floor that the summary gives.
12. Naming partners changes the loans, and never the roster.
13. No depot borrows more crews than it lacks, counting both kinds of loan.
14. No option that's given is dropped without a word.
15. No answer that comes after the time limit is merged.

## Other rules
- A duty is known by its name and its day, across all depots. The same name may be used on other days, but a second one on the same day is refused, even at another depot.
- Names of depots and duties are compared without regard to case, and can't be blank or hold control characters.
- Input columns may come in any order and case. Other columns, and spaces around a cell, are ignored. The first mistake that's found stops the run before any builder starts.
- A column that's needed can't be there twice, though other columns may share a heading.
- A lone CR counts as a line break, so it's refused even between quotes. A line is blank only if it's empty, so one of just spaces or commas is refused.
- The rule against a 0 in front of a time looks at just its digits, so `+0800`, `00` and `0.0` are refused too. `roster link` has no such rule.
- A time with a decimal point is read as minutes, without a warning, so `360.0` is 360 and `8.00` is 8. So a `min_rest` of `12.00` is refused, like `12`. `roster link` takes any rest from 0 to 10080.
- `--out` can't be the depots file or the duties file. Any other file there is replaced, even the builder.
- A row has at most one duty on each day. Every week is 10,080 minutes long.
- The minimum rest applies between any two duties, even across rest days.
- A depot may set `max_duties` and `max_minutes` for each row, and `max_run` for the duties between one clear day and the next. Without them, it needs no rest days, and a row may have seven duties.
- A duty's minutes count whole in the row that lists it. A sign-off after 1440 keeps the next day from being clear, and under `max_run` a link with duties needs a clear day.
- A limit that's out of range or not whole is refused, as is a duty that's longer than its depot's `max_minutes`. So is a limit's column given twice, or any other heading in the depots file that begins with `max`.
- A builder is sent just the limits that are set. If its link breaks one, its depot fails, and the reason names the column. If it breaks several rules, only the first that's found is named.
- Headings are checked for `max` without regard to case or spaces in front, even no-break ones. The duties file has no such rule, and `roster link` skips JSON fields that it doesn't know.
- A depot's rows always form a single link, even where two separate links would take one row fewer.
- For a depot without limits, the built-in builder crashes, and so fails its depot, rather than give a link with more rows than it needs.
- With limits, it gives a valid link. That has the fewest rows for up to eight duties, however short the time is. Otherwise, given time, it's the same in each run and comes close to the depot's floor.
- Its search stops after a fixed amount of work, of up to about half a second for each 1,000 duties and 20 seconds in all. It also stops three quarters of the way through `--time-limit`, counted from when the first builder is started, or sooner if that would leave less than 10 ms of one core for each builder. A limit that's too short for any valid link still fails the depot.
- The summary lists each depot that has a limit, more than eight duties and more rows than its floor, whoever built its link.
- Each row of another builder's link takes a crew, padded or not, and so counts toward loans.
- A depot's spare crews are those beyond the rows of its one link.
- A failed depot neither lends nor borrows, and its duties are in no link.
- A depot with no duties has no rows, and all of its crews are spare.
- A depot may name one partner in `borrows_from`, listed earlier or later. Several may name the same one, and two may name each other. A partner that isn't in the depots file is refused, and so is a depot that names itself, or the column given twice.
- A misspelled `borrows_from` heading is ignored like any other column, so no depot then has a partner.
- A builder is told nothing of partners.
- Partners' loans come first, in the order of the depots file, and are marked in the summary. Each depot that's short borrows what it lacks from its partner, up to what the partner still has to spare. A partner that failed, or has nothing to spare, lends nothing, and borrowed crews are never lent on.
- The other loans are made from what's left. The depot that's then shortest borrows first, from the one with most to spare, and a tie goes to the one that's listed first. A loan may cover only part of a shortage.
- Loans are only proposed. They're in the summary, and don't change the roster.
- A builder also fails if it can't be started, gives an unreadable or invalid link, leaves a process running for too long, or prints more than 1 MiB plus 1 KiB for each duty. What it writes to standard error is passed on.
- All the builders start at once, and each takes about five open files. Past the system's hard limit on those, the depots that can't start fail, which begins at about 200 depots for a limit of 1,024.
- A builder's time counts from when the planner sets about starting it. It's sent its depot once all the builders have started, or after a quarter of its time if that's sooner. Starting them takes about a millisecond each.
- A builder is on time only if it's seen to end before its limit. So if the planner is suspended past that, the depots that were still waiting fail, whenever their builders ended.
- A builder that runs past the time limit is killed with whatever it started. They're killed one at a time, which takes a few seconds for hundreds of busy ones.
- Builders run at a lower priority than the planner, by one step of niceness for every ten depots, up to 19.
- What a helper prints after its builder has exited is part of the answer. If the time limit comes before the helper ends, the reason that's given is the time limit.
- Failed depots are also named on standard error, before the roster is saved.
- The roster is replaced if any builder succeeds, even for a depot with no duties, or if there are no depots. It may then have only its header.
- The roster and the summary list depots in the order of the depots file.
- Names are written as they are, except that in the roster, one that a spreadsheet would run as a formula gets a `'` in front.
