# Depot roster link builder

`roster` orders each depot's weekly duties into a cyclic link that gives the depot's minimum rest and keeps to its working limits, in as few rows as it can. It runs a builder for every depot at once, each as a separate program with a time limit. Then it merges the links into one roster, and proposes loans of crews from depots that have some to spare to depots that are short. It runs on Linux.

## Running it
    stet release -o out/roster
    out/roster plan --depots example/depots.csv --duties example/duties.csv --out out/roster.csv

That writes the roster and prints a summary. A depot needs one crew for each row of its link.

    Depot     Duties  Crews  Rows  Lends  Borrows  Result
    Ashford        7      4     2      1        0  1 spare
    Dover          7      2     3      0        1  covered
    Hastings       2      1     1      0        0  covered

    Proposed loans:
      Ashford lends 1 crew to Dover

`--time-limit 30s` sets how long each builder may take from its start, which is 60s by default. With ten depots or more, builders run at a lower priority, so that the limit holds however busy they are. A depot whose builder fails is named with the reason, and is left out of the roster and the loans. An option that's given twice is refused, even with the same value.

| Exit code | Meaning |
|-|-|
| 0 | Every depot has its link, though some may still be short of crews |
| 1 | A builder failed. The roster has the other depots' links. If every builder failed, nothing was written |
| 2 | The command line or an input file is wrong. Nothing was written |
| 3 | The roster or the summary couldn't be written |

## The files
All three are CSV in UTF-8, with a header. Times are in minutes. Every row, the header too, is on one line: a cell that holds a line break is refused, in any column. Blank lines are skipped.

| File | Columns |
|-|-|
| Depots | `depot`, `crews` (how many it has), `min_rest` (0, or from 60 to a week, 10080), and any of the working limits below, and `borrows_from` (its partner) |
| Duties | `duty`, `depot`, `day` (`mon` to `sun`), `sign_on` (0 to 1439), `sign_off` (after `sign_on`, and at most 2880) |
| Roster | `depot`, `row`, and `mon` to `sun`, each a duty's name or empty for a rest day |

Both of a duty's times count from the midnight that begins its day, so 22:00 to 06:00 is `1320,1800`. A `sign_on`, `sign_off`, `min_rest` or `max_minutes` of two or more digits can't start with 0, so a clock time such as `0800` is refused. So is a `min_rest` from 1 to 59, which is likely to be in hours.

## Partners
The optional column `borrows_from` names the depot to borrow from first, and an empty cell means no partner. It has to be another depot in the file, listed earlier or later. Naming partners changes only the loans.

In the order of the depots file, each depot that's short borrows what it lacks from its partner, but never more than the partner still has to spare. The other loans are then made from what's left, including any shortage that a partner couldn't cover: the depot that's shortest borrows from the one with most to spare. A depot whose partner failed borrows as if it had none. Partners' loans are listed first and marked, and the table counts both kinds.

    Proposed loans:
      Ashford lends 2 crews to Dover (partner)
      Brighton lends 1 crew to Rye

## Working limits
Each of these columns of the depots file is optional, and an empty cell means no such limit. Reaching a limit is allowed.

| Column | Range | The most |
|-|-|-|
| `max_duties` | 1 to 7 | duties in any one row |
| `max_minutes` | 1 to 10080 | minutes of duty in any one row. A duty counts whole in the row that lists it, even on Sunday night |
| `max_run` | 1 to 99 | duties between one clear day and the next, across rows and the wrap |

A clear day has no minute of duty from midnight to midnight, so a sign-off after 1440 spoils the next day. Under `max_run`, a link with duties needs a clear day. Any other heading in the depots file that begins with `max` is refused, and so is a duty that's longer than its depot's `max_minutes`.

The built-in builder always gives a valid link, with empty rows if need be. For up to eight duties it has the fewest rows possible. For more, it aims at the depot's floor, which is the largest of these that apply, with each division rounded up:
- the fewest rows with no limits
- duties / `max_duties`
- total minutes of duty / `max_minutes`
- (duties + duties / `max_run`) / 7.

With plenty of time, it gives the same link in every run. But once three quarters of `--time-limit` have gone, or sooner if very many builders share each core, it stops searching and gives the best link that it has. That may have more rows, and differ between runs.

The summary lists each depot that has a limit, more than eight duties and more rows than its floor, whoever built its link. A floor can't always be reached, so such a link may still be the best there is.

    May have more rows than needed:
      Rye: 9 rows, and no link has fewer than 5

### How close it comes
These were measured on generated weeks of earlies, lates and nights, with fewer at weekends, a rest of 720, and limits of 5, 2640 and 6.

| Weeks | At the floor | One row above | More |
|-|-|-|-|
| 2,000 ordinary ones, of 9 to 300 duties that last 7 to 9½ hours | 99% | 1% | none |
| 2,000 harder ones of that size, with more long duties, more nights or hardly any weekend work | 88% | 8% | 4%, by up to 8 rows |

Five duties only fit in 2640 minutes if they average 8 hours 48 minutes or less, and the floor doesn't allow for that. None of those links was more than one row above a bound that does. Nor does the floor allow for the days that nights spoil: with `max_run` of 6 as the only limit, ordinary weeks were up to three rows above it.

An ordinary depot of 1,000 duties takes under 0.1 seconds, or about half a second if its floor is out of reach. The search stops after a fixed amount of work, so a huge depot can end further off: 100,000 duties came within 0.3% of the floor, in about 10 seconds.

## Known limits
- `1000,1800` can't be told from minutes, so it's read as 16:40 to 06:00. The same goes for any clock time with no 0 in front, such as `800` or `8.00`.
- A misspelled heading, or one with an invisible character, may be ignored, and its limit or partner with it.
- A file that's cut off between lines is taken as whole. Nor can a cut inside its last number be detected.
- Names that only look alike count as two.
- Above eight duties, easing a limit can add a row.
- Builders stall if nobody reads standard error.
- Builders share the processor. With 250 or more busy ones to a core, each gets only milliseconds in five seconds, so even a quick one may not end in so short a limit.
- If `roster` itself runs at the lowest priority (`nice -n 19`), hundreds of busy builders can hold it up well past the time limit. It still merges no late answer.
- Clock changes aren't allowed for. On the night that the clocks go forward, a rest can be an hour below the minimum.
- A spreadsheet that opens the roster may alter a name such as `007`, `1E05` or `1-2`.

## Using another builder
`--builder PROGRAM` runs that program for each depot in place of the built-in one, which is `roster link`. A builder reads its depot as JSON, prints the link's rows and exits with 0. The JSON has each limit that's set, under its column's name, and a link that breaks one fails its depot. It has nothing on partners. A row has seven days from Monday, each a position in `duties`, or null for a rest day.

    $ echo '{"name":"Rye","crews":1,"min_rest":720,"duties":[{"name":"R1","day":"tue","sign_on":360,"sign_off":840}]}' | out/roster link
    {"rows":[[null,0,null,null,null,null,null]]}

Whatever a builder started has one second after it exits to end by itself, within the time limit. Anything that's still running then is killed, and the depot fails. A builder that leaves nothing running costs no wait.

Each builder also gets the variable `ROSTER_SEARCH_UNTIL`, which says when to stop looking for a shorter link, in microseconds of the machine's monotonic clock. `roster link` obeys it, so a script that runs that hurries as the built-in builder does.

## What's proved, and what's tested
These are **checked on every run**:
- No builder is trusted, so its link is checked. That check is proved to accept a link exactly when:
  - the rest between any two of its duties meets the depot's minimum, including across the wrap from the last row to the first
  - each of the depot's duties is in it once, on its own day, and it has nothing else but rest days, in whole rows
  - no row has more duties or minutes than the depot allows, and under `max_run`, there's a clear day if there are duties, and no run is too long, including across the wrap.
- For a depot without limits, the built-in builder's link has the fewest rows. It's compared with a bound, and no valid link has fewer rows than that, which is proved for depots of any size. A link from `--builder` isn't compared with it.

These are **proved**, from the input files to the output:

| What's proved | Where the proof stops |
|-|-|
| Each line of an input file after the header, unless it's blank, is read as exactly one row, in order, or the file is refused. That's about the file as it was given. | Which files can be read is only tested, as is all that happens within a line: splitting it into cells, finding columns by their headings, ignoring spaces and other columns, turning cells into names and numbers, and refusing line breaks, clock times, bad limits, misspelled ones and repeated columns. |
| The builders are run for the depots file's depots, with their crews, minimum rest and limits, and never with a rest of 1 to 59 minutes. Each depot's partner is the other depot that its row names, if any. Each row of the duties file reaches the depot that it names, once, with its name, day and times unchanged, and no two depots share a duty. A row that can be read is refused only for a repeated name, an unknown depot or partner, a depot that's its own partner, a sign-off that isn't after its sign-on or a duty that's longer than `max_minutes`. | It starts from those rows. Which names count as the same is only tested. |
| A builder is sent only its own depot, and naming a partner doesn't change what it's sent. The depot gets a link only if that builder was seen to end before its time ran out, by itself, with exit code 0 and nothing left running, and printed a valid link within the size limit. It's the link that was printed. So nothing from a builder that crashed or timed out is merged. A builder that did all that is refused only if the clock had reached its limit. | It starts from the clock, and from what the `children` library reports of each builder's output and ending. These are only tested: that `--builder` is obeyed, that a builder's time counts from its start, that one that ends in time is seen to, that the size limit is 1 MiB plus 1 KiB for each duty, and the reason that's given for a failure. |
| A failed depot neither lends nor borrows. Among the others, a lender keeps a crew for every row of its own link, no depot borrows more than it lacks, and none is left short while another has a crew to spare. That counts partners' loans and the rest together. A loan that's marked as a partner's is from its borrower's partner. | It starts from the depots and their links. |
| A short depot first borrows what it lacks from its partner, as far as the partner can still spare it. Loans are made in the order that's given under Partners. | It starts from a list of each depot's partner and spare crews. That a run makes that list correctly, and keeps the loans' order and marks, is only tested. |
| The text that's saved to `--out` reads back as a header and the rows of those links, in order, with nothing else. No cell of it would run as a formula, since a `'` is added to any name that would. | It ends where that text is handed to `io.save`. A name that looks like a number or a phone number, such as `-5`, doesn't count as a formula. |
| If there are depots and every builder fails, nothing is saved. Any other run that gets to its end, with no error in its input or output, has saved the roster. | It doesn't cover what a `--builder` program does to files itself. |
| No valid link has fewer rows than its depot's floor. | That the floor is as high as its definition says is only tested. |
| A run that gets to its end has printed the summary. That has each depot's figures and exactly the loans that were proposed, with partners' loans marked. It lists the depots that may have more rows than needed, with their floors, and names every failed depot. | The table's cells are proved, but lining them up in columns is only tested. |

These are **only tested**:
- The built-in builder always finds a link that passes those checks. That's tried on generated depots, including ones of 40 to 200 duties, and on one of 100,000. For up to six duties, its rows are also compared with a search of every order.
- With limits, it always finds a valid link too, and given time, the same one in each run. That's tried on generated depots with tight limits, and on ordinary weeks of up to 100,000 duties, which also show how close it comes to the floor. For up to eight duties, a search of every way to fill one row fewer finds nothing, on depots that are small enough for that search.
- Hard limits don't make it run past the time limit. That's tried on up to 200 depots that share one core, and on drawn limits, in a few times what each week takes without them.
- The roster is the same with partners as without. That's tried on generated depots, and on 200 depots with 200,000 duties.
- The builders run at once, one that hangs or crashes doesn't hold up the others, and late ones are killed with whatever they started. That's tried with 500 that keep the processor busy.
- A builder's helpers get their second, and are killed after it.
- Every builder has ended before the roster is saved.
- The exit codes, the messages on standard error, that a repeated option is refused, and that `--out` can't be an input file.
- A kill, a power cut or a failing disk leaves the old roster or the new one.

Without limits, 200 depots with 200,000 duties take under a second, and 69 MB in the largest process. With limits, 200 depots of 1,000 duties take 2 seconds on four cores, or about 30 if no floor can be reached.
