# Depot roster link builder

`roster` orders each depot's weekly duties into a cyclic link that gives the depot's minimum rest, in as few rows as it can. It runs a builder for every depot at once, each as a separate program with a time limit. Then it merges the links into one roster, and proposes loans of crews from depots that have some to spare to depots that are short. It runs on Linux.

## Running it
    stet release -o out/roster
    out/roster plan --depots example/depots.csv --duties example/duties.csv --out out/roster.csv

That writes the roster and prints a summary. A depot needs one crew for each row of its link.

    Depot     Duties  Crews  Rows  Lends  Borrows  Result
    Ashford        7      4     2      1        0  1 spare
    Dover          7      2     3      0        1  covered
    Hastings       2      1     1      0        0  covered

    Proposed loans:
      Ashford lends 1 crew to Dover

`--time-limit 30s` sets how long each builder may take, which is 60s by default. A depot whose builder fails is named with the reason, and is left out of the roster and the loans.

| Exit code | Meaning |
|-|-|
| 0 | Every depot has its link, though some may still be short of crews |
| 1 | A builder failed. The roster has the other depots' links |
| 2 | The command line or an input file is wrong. Nothing was written |
| 3 | The roster or the summary couldn't be written |

## The files
All three are CSV, with a header. Times are in minutes.

| File | Columns |
|-|-|
| Depots | `depot`, `crews` (how many it has), `min_rest` (at most a week, 10080) |
| Duties | `duty`, `depot`, `day` (`mon` to `sun`), `sign_on` (0 to 1439), `sign_off` (after `sign_on`, and at most 2880) |
| Roster | `depot`, `row`, and `mon` to `sun`, each a duty's name or empty for a rest day |

Both of a duty's times count from the midnight that begins its day, so 22:00 to 06:00 is `1320,1800`.

## Using another builder
`--builder PROGRAM` runs that program for each depot in place of the built-in one, which is `roster link`. A builder reads its depot as JSON, prints the link's rows and exits with 0. A row has seven days from Monday, each a position in `duties`, or null for a rest day.

    $ echo '{"name":"Rye","crews":1,"min_rest":720,"duties":[{"name":"R1","day":"tue","sign_on":360,"sign_off":840}]}' | out/roster link
    {"rows":[[null,0,null,null,null,null,null]]}

## What's proved, and what's tested
No builder is trusted, so its link is **checked on every run**. That check is proved to accept a link exactly when:
- the rest between any two of its duties meets the depot's minimum, including across the wrap from the last row to the first
- each of the depot's duties is in it once, on its own day, and it has nothing else but rest days, in whole rows.

These are **proved** too:
- The merged roster holds only links that passed that check, and each depot has either one link of its own or a failure.
- A link is accepted only from a run that's recorded as complete, with exit code 0.
- A lender keeps a crew for every row of its own link, and a failed depot neither lends nor borrows.
- Given how many crews each depot can spare or lacks, none borrows more than it lacks, and none is left short while another has a crew to spare.
- The roster isn't saved until the code that runs the builders has returned.

These are **only tested**:
- The built-in builder always finds a valid link, and no link has fewer rows. It's compared with a search of every order, for up to six duties.
- The builders run at once, each one's output and ending are recorded against its own depot, late ones are killed, and all have exited before the roster is written.
- Reading the input files, which refuses a duty that's listed twice, and writing the roster and the summary.
- A kill, a power cut or a failing disk leaves the old roster or the new one.

200 depots with 200,000 duties take about half a second, and 60 MB in the largest process.
