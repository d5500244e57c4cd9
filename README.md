# Depot roster link builder

`roster` helps a rail operator's planners turn each depot's weekly duties into a roster that gives every driver enough rest. It also says which depots are short of crews, and which could lend them some. It runs on Linux.

- A **duty** is one shift of work, on one day of the week, with a time to sign on and a time to sign off.
- A **row** is one week's work for one crew, from Monday to Sunday. Each day has one duty, or is a rest day.
- A **link** is a depot's rows, worked as a cycle. A crew works row 1 in one week and row 2 in the next, and after the last row it returns to the first. Each crew starts on a different row, so every duty is worked every week, and a depot needs one crew for each row.
- A **builder** is a program that puts one depot's duties into a link, in as few rows as it can. One is built in.
- The **roster** is all the depots' links, in one file.

`roster plan` runs a builder for every depot at once, each with a time limit. It checks their links, merges them into the roster, and proposes loans of crews. Loans are only listed in its summary, and don't change the roster.

## An example
The depots are in example/depots.csv, each with how many crews it has and the least rest that it allows between two duties. All times are in minutes, so 720 is 12 hours.

    depot,crews,min_rest
    Ashford,4,720
    Dover,2,720
    Hastings,1,660

The duties are in example/duties.csv. Their times count from midnight, so the first runs from 05:00 to 13:00.

    duty,depot,day,sign_on,sign_off
    A1,Ashford,mon,300,780
    A1,Ashford,tue,300,780
    A1,Ashford,wed,300,780
    A2,Ashford,thu,840,1320
    A2,Ashford,fri,840,1320
    A3,Ashford,fri,360,840
    A4,Ashford,sun,900,1380
    D1,Dover,mon,330,810
    D2,Dover,mon,600,1080
    D3,Dover,mon,1320,1800
    D1,Dover,tue,330,810
    D3,Dover,tue,1320,1800
    D2,Dover,thu,600,1080
    D2,Dover,sat,600,1080
    H1,Hastings,wed,420,900
    H1,Hastings,thu,420,900

From the top of this project, these two commands build the program and plan that week.

    stet release -o out/roster
    out/roster plan --depots example/depots.csv --duties example/duties.csv --out out/roster.csv

The second prints this summary. Dover's link has three rows and Dover has only two crews, so it borrows one.

    Depot     Duties  Crews  Rows  Lends  Borrows  Result
    Ashford        7      4     2      1        0  1 spare
    Dover          7      2     3      0        1  covered
    Hastings       2      1     1      0        0  covered

    Proposed loans:
      Ashford lends 1 crew to Dover

It also writes the roster to out/roster.csv, with a line for each row. An empty cell is a rest day.

    depot,row,mon,tue,wed,thu,fri,sat,sun
    Ashford,1,A1,,A1,,A3,,A4
    Ashford,2,,A1,,A2,A2,,
    Dover,1,D1,D1,,,,D2,
    Dover,2,D3,,,D2,,,
    Dover,3,D2,D3,,,,,
    Hastings,1,,,H1,H1,,,

## Options and exit codes
`--time-limit 30s` sets how long each builder may take from its start, which is 60s by default. A builder that's still running then is killed, with whatever it started. With ten depots or more, builders run at a lower priority, so that the limit holds however busy they are. A depot whose builder fails is named with the reason, and is left out of the roster and the loans.

`--builder PROGRAM` is described under "Using another builder". An option that's given twice is refused, even with the same value.

| Exit code | Meaning |
|-|-|
| 0 | Every depot has its link, though some may still be short of crews. |
| 1 | A builder failed. The roster has the other depots' links. If every builder failed, nothing was written. |
| 2 | The command line or an input file is wrong. Nothing was written. |
| 3 | The roster or the summary couldn't be written. |

## The files
All three files are CSV in UTF-8, with a header. The header and each depot or duty have to be on one line, so a cell that holds a line break is refused, in any column. Blank lines are skipped.

| File | Columns |
|-|-|
| Depots | `depot`, `crews` (how many it has), `min_rest` (0, or from 60 to a week, 10080), and any of the working limits below, and `borrows_from` (its partner) |
| Duties | `duty`, `depot`, `day` (`mon` to `sun`), `sign_on` (0 to 1439), `sign_off` (after `sign_on`, and at most 2880) |
| Roster | `depot`, `row`, and `mon` to `sun`, each a duty's name or empty for a rest day |

Both of a duty's times count from the midnight that begins its day, so 22:00 to 06:00 is `1320,1800`. A `sign_on`, `sign_off`, `min_rest` or `max_minutes` of two or more digits can't start with 0, so a clock time such as `0800` is refused. So is a `min_rest` from 1 to 59, which is likely to be in hours.

## Partners
The optional column `borrows_from` names the depot to borrow from first, and an empty cell means no partner. It has to be another depot in the file, listed earlier or later. Naming partners changes only the loans.

In the order of the depots file, each depot that's short borrows what it lacks from its partner, but never more than the partner still has to spare. The other loans are then made from what's left, including any shortage that a partner couldn't cover: the depot that's shortest borrows from the one with most to spare. A depot whose partner failed borrows as if it had none. Partners' loans are listed first and marked, and the table counts both kinds.

    Proposed loans:
      Ashford lends 2 crews to Dover (partner)
      Brighton lends 1 crew to Rye

## Working limits
A depot may also limit how much a crew works. Each of these columns of the depots file is optional, and an empty cell means no such limit. Reaching a limit is allowed. With no limits, a link needs no rest days, and a row may have seven duties.

| Column | Range | What it limits |
|-|-|-|
| `max_duties` | 1 to 7 | The duties in any one row. |
| `max_minutes` | 1 to 10080 | The minutes of duty in any one row. A duty counts whole in the row that lists it, even on Sunday night. |
| `max_run` | 1 to 99 | The duties between one clear day and the next, even across rows, or from the last row back to the first. |

A clear day has no minute of duty from midnight to midnight, so a sign-off after 1440 spoils the next day. Under `max_run`, a link with duties needs a clear day. A limit that's out of its range is refused. So is any other heading in the depots file that begins with `max`, and a duty that's longer than its depot's `max_minutes`.

The built-in builder always gives a valid link, with empty rows if need be. For up to eight duties it has the fewest rows possible. For more, it aims at the depot's **floor**, which is a number of rows that no valid link can go below. That's the largest of these that apply, with each division rounded up:
- the fewest rows with no limits
- duties / `max_duties`
- total minutes of duty / `max_minutes`
- (duties + duties / `max_run`) / 7.

With plenty of time, it gives the same link in every run. But once three quarters of `--time-limit` have gone, or sooner if very many builders share each core, it stops searching and gives the best link that it has. That may have more rows, and differ between runs.

The summary lists each depot that has a limit, more than eight duties and more rows than its floor, whoever built its link. A floor can't always be reached, so such a link may still be the best there is.

    May have more rows than needed:
      Rye: 9 rows, and no link has fewer than 5

### How close it comes, and how long it takes
These were measured on generated weeks of earlies, lates and nights, with fewer at weekends, a rest of 720, and limits of 5, 2640 and 6.

| Weeks | At the floor | One row above | More |
|-|-|-|-|
| 2,000 ordinary ones, of 9 to 300 duties that last 7 to 9½ hours | 99% | 1% | none |
| 2,000 harder ones of that size, with more long duties, more nights or hardly any weekend work | 88% | 8% | 4%, by up to 8 rows |

Five duties only fit in 2640 minutes if they average 8 hours 48 minutes or less, and the floor doesn't allow for that. None of those links was more than one row above a bound that does. Nor does the floor allow for the days that nights spoil: with `max_run` of 6 as the only limit, ordinary weeks were up to three rows above it.

An ordinary depot of 1,000 duties takes under 0.1 seconds, or about half a second if its floor is out of reach. The search stops after a fixed amount of work, so a huge depot can end further off: 100,000 duties came within 0.3% of the floor, in about 10 seconds.

Without limits, 200 depots with 200,000 duties take under a second, and 69 MB in the largest process. With limits, 200 depots of 1,000 duties take 2 seconds on four cores, or about 30 if no floor can be reached.

## Known limits
- Duty times in hours, such as `6,14`, are read as minutes, so that duty runs from 00:06 to 00:14.
- `1000,1800` can't be told from minutes, so it's read as 16:40 to 06:00. The same goes for any clock time with no 0 in front, such as `800` or `8.00`.
- A misspelled heading, or one with an invisible character, may be ignored, and its limit or partner with it.
- A file that's cut off between lines is taken as whole. Nor can a cut inside its last number be detected.
- Names that only look alike count as two.
- Above eight duties, easing a limit can add a row.
- Builders stall if nobody reads standard error.
- Builders share the processor. With 250 or more busy ones to a core, each gets only milliseconds in five seconds, so even a quick one may not end in so short a limit.
- If `roster` itself runs at the lowest priority (`nice -n 19`), hundreds of busy builders can hold it up well past the time limit. It still merges no late answer.
- Clock changes aren't allowed for. On the night that the clocks go forward, a rest can be an hour below the minimum.
- A spreadsheet that opens the roster may alter a name such as `007`, `1E05` or `1-2`.

## Using another builder
`--builder PROGRAM` runs that program for each depot in place of the built-in one, which is `roster link`. A builder reads its depot as JSON, prints the link's rows and exits with 0. The JSON has each limit that's set, under its column's name, and a link that breaks one fails its depot. It has nothing on partners. A row has seven days from Monday, each a position in `duties`, or null for a rest day. A builder fails if it prints more than 1 MiB plus 1 KiB for each duty.

    $ echo '{"name":"Rye","crews":1,"min_rest":720,"duties":[{"name":"R1","day":"tue","sign_on":360,"sign_off":840}]}' | out/roster link
    {"rows":[[null,0,null,null,null,null,null]]}

Whatever a builder started has one second after it exits to end by itself, within the time limit. Anything that's still running then is killed, and the depot fails. A builder that leaves nothing running costs no wait.

Each builder also gets the variable `ROSTER_SEARCH_UNTIL`, which says when to stop looking for a shorter link, in microseconds of the machine's monotonic clock. `roster link` obeys it, so a script that runs that hurries as the built-in builder does.

## What's proved, and what's tested
Stet's compiler proves claims about the code, for every input. `stet prove --thorough` runs the proofs, and `stet test --thorough --scripts` runs the tests, which try only some inputs.

### Checked on every run
No builder is trusted, so its link is checked. That check is proved to accept a link exactly when all of these hold:
- The rest between any two of its duties meets the depot's minimum, including across the wrap from the last row to the first.
- Each of the depot's duties is in it once, on its own day, and it has nothing else but rest days, in whole rows.
- No row has more duties or minutes than the depot allows. Under `max_run`, there's a clear day if there are duties, and no run is too long, including across the wrap.

For a depot without limits, the built-in builder also checks that its link has the fewest rows. It compares the link with a bound, and it's proved that no valid link has fewer rows than that, for depots of any size. A link from `--builder` isn't compared with it.

### Proved
Each of these says what's proved, and then where the proof stops.

**No line of input is lost.** Each line of an input file after the header, unless it's blank, is read as exactly one record, in order, or the file is refused. That's about the file as it was given. Which files can be read is only tested, and so is all that happens within a line. That includes splitting it into cells, finding columns by their headings, ignoring spaces and other columns, and turning cells into names and numbers. It also includes refusing line breaks, clock times, bad or misspelled limits and repeated columns.

**The depots and duties are planned as they were read.** The builders are run for the depots file's depots, with their crews, minimum rest and limits, and never with a rest of 1 to 59 minutes. Each depot's partner is the other depot that its record names, if any. Each duty reaches the depot that it names, once, with its name, day and times unchanged, and no two depots share a duty. A record that can be read is refused only for a repeated name, an unknown depot or partner, a depot that's its own partner, a sign-off that isn't after its sign-on or a duty that's longer than `max_minutes`. Which names count as the same is only tested.

**Nothing from a builder that crashed or timed out is merged.** A builder is sent only its own depot, and naming a partner doesn't change what it's sent. The depot gets a link only if that builder was seen to end before its time ran out, by itself, with exit code 0 and nothing left running, and printed a valid link within the size limit. It's the link that was printed. A builder that did all that is refused only if the clock had reached its limit. The proof starts from the clock, and from what Stet's `children` library reports of each builder's output and ending. It's only tested that `--builder` is obeyed, that a builder's time counts from its start, and that one that ends in time is seen to. The size of the limit on output and the reason that's given for a failure are only tested too.

**Every builder has ended before the roster is saved,** even one that was killed. One builder is started for each depot, and the roster isn't saved until the `children` library has reported its end. The proof starts from that report. The library waits only ten seconds for a killed process that's stuck in a disk call, and can't end a builder that has killed the process that watches it.

**Loans are safe.** A failed depot neither lends nor borrows. Among the others, a lender keeps a crew for every row of its own link, no depot borrows more than it lacks, and none is left short while another has a crew to spare. That counts partners' loans and the rest together. A loan that's marked as a partner's is from its borrower's partner. The proof starts from the depots and their links.

**Partners lend first.** A short depot first borrows what it lacks from its partner, as far as the partner can still spare it, and loans are made in the order that's given under "Partners". The proof starts from a list of each depot's partner and spare crews. It's only tested that a run makes that list correctly, and keeps the loans' order and marks.

**The roster shows just the links.** The text that's saved to `--out` reads back as a header and the rows of those links, in order, with nothing else. No cell of it would run as a formula in a spreadsheet, since a `'` is added to any name that would. A name that looks like a number or a phone number, such as `-5`, doesn't count as a formula. The proof ends where that text is handed over to be saved.

**If there are depots and every builder fails, nothing is saved.** Any other run that gets to its end, with no error in its input or output, has saved the roster. The proof doesn't cover what a `--builder` program does to files itself.

**No valid link has fewer rows than its depot's floor.** It's only tested that the floor is as high as its definition says.

**A run that gets to its end has printed the summary.** That has each depot's figures and exactly the loans that were proposed, with partners' loans marked. It lists the depots that may have more rows than needed, with their floors, and names every failed depot. The table's cells are proved, but lining them up in columns is only tested.

### Only tested
- The built-in builder always finds a link that passes those checks. That's tried on generated depots, including ones of 40 to 200 duties, and on one of 100,000. For up to six duties, its rows are also compared with a search of every order.
- With limits, it always finds a valid link too, and given time, the same one in each run. That's tried on generated depots with tight limits, and on ordinary weeks of up to 100,000 duties, which also show how close it comes to the floor. For up to eight duties, a search of every way to fill one row fewer finds nothing, on depots that are small enough for that search.
- Hard limits don't make it run past the time limit. That's tried on up to 200 depots that share one core, and on drawn limits, in a few times what each week takes without them.
- The roster is the same with partners as without. That's tried on generated depots, and on 200 depots with 200,000 duties.
- The builders run at once, one that hangs or crashes doesn't hold up the others, and late ones are killed with whatever they started. That's tried with 500 that keep the processor busy.
- Whatever a builder started gets its second to end, and is killed after it.
- The exit codes and the messages on standard error are the right ones. A repeated option is refused, and so is an `--out` that's an input file.
- A kill, a power cut or a failing disk leaves the old roster or the new one.

## Finding your way in the code
src/main.stet has the command line, and the other modules in src/ each do one job.

| Job | Modules |
|-|-|
| Reading the input | `csv_file` reads lines, `columns` says what each file's columns are, and `input` makes the `depots`. |
| Running builders | `runner` runs them, `pacing` shares the machine among them, `protocol` has their formats, and `outcomes` judges them by the rules in `links`. |
| Building a link | `builder` chooses among `rest_order`, `every_order` and `squeeze`, and `layout` puts an order in rows. `fewest` works out the floor, apart from all of those. |
| Giving the result | `rosters` merges the links, `loans` proposes loans, `sheet` writes the roster and `report` writes the summary. |

A module's tests are beside it, and those in src/end_to_end/ run whole commands on a simulated machine. The scripts in test/ run the built program. NOTES.md has the rules that must always hold, and the finer ones that this page leaves out.
