# Reviews

## 2027-01-07, at 8024b72
One bug was found, and none in the partners' loans. All runs used `stet build`, on four cores.

### Bug: hard limits make the built-in builder fail depots, when there are many
**Input.** This writes N depots of 1,000 nine-hour duties, with a rest of 720 and the usual limits of 5, 2640 and 6.

    python3 - N <<'END'
    import sys
    n, days = int(sys.argv[1]), "mon tue wed thu fri sat sun".split()
    with open("depots.csv", "w") as depots, open("duties.csv", "w") as duties:
        print("depot,crews,min_rest,max_duties,max_minutes,max_run", file=depots)
        print("duty,depot,day,sign_on,sign_off", file=duties)
        for i in range(n):
            print(f"P{i},260,720,5,2640,6", file=depots)
            for k in range(1000):
                on = [360, 840, 1320][k % 3]
                print(f"D{i}_{k},P{i},{days[k % 7]},{on},{on + 540}", file=duties)
    END
    taskset -c 0 tmp/main plan --depots depots.csv --duties duties.csv --out roster.csv

**The right answer** is a link for every depot, and exit code 0. Rule 10 in NOTES.md, which is the owner's, says that the built-in builder never fails a depot because its limits are hard to meet. NOTES.md excuses only a time limit that's shorter than the search, of about half a second for such a depot and at most 20 seconds. One of these depots alone gets a link of 250 rows in 0.7 seconds.

**What it did.** Depots failed with "its builder ran past the time limit", the run exited with 1, and the roster was replaced by one without them. How many fail varies from run to run. Easing `max_minutes` to 2700 is enough for all to succeed, so it's the limits that fail them.

| Depots | Cores | Time limit | Failed | With `max_minutes` of 2700 |
|-|-|-|-|-|
| 200, the size that README.md times | 1 | 60s, the default | 188 | none, in 9 seconds |
| 200 | 2 | 60s | none, but it took 58 seconds | none, in 5 seconds |
| 500 | 4 | 60s | 70, and 119 in another run | none, in 6 seconds |
| 100 | 4 | 10s | 59 | not tried |

It takes a large input, a small machine or a shorter time limit, and the failed depots are named. On four cores, 200 such depots all succeeded in 29 seconds, and 200 with mixed times in 39, where README.md says 20.

### For the owner to decide
Each of these was tried, and exits with 0 and no warning.
1. **`--duties` given twice reads only the last file.** With `--duties north.csv --duties south.csv`, the first file's duties are in no link, and its depots' crews are offered as spare. Should that be refused?
2. **A heading that's nearly right is ignored.** With `borrows from`, `borrows-from`, or `borrows_from` and a no-break space, no depot has a partner. With `mx_duties`, or `max_duties` after a zero-width space or a stray byte-order mark, the limit is dropped and links may break it. Should near misses be refused?
3. **A rest in hours is read as minutes.** With a `min_rest` of `12`, a sign-off at 22:00 is followed by a sign-on at 04:00, and a crew looks spare. Should so short a rest be refused? `12.00`, `1000,1800` and a file cut from `720` to `72` are misread too, which you've already accepted.
4. **A duties file that's cut off between lines is taken as whole.** The lost duties' crews are offered as spare. With only its header left, the roster is replaced by an empty one. README.md warns only of a cut inside the last number.
5. **Names that look the same may count as two.** A duty listed again with a zero-width space after its name is given to a second crew. Should invisible characters be refused?
6. **A partner that can't spare enough lends what it can.** With Dover 3 short, its partner Ashford 1 spare and Brighton 5 spare, Ashford lends 1 and Brighton 2. That keeps to SPEC.md, and is still the open question in NOTES.md.

Two lines of NOTES.md are a little off, to no harm. If `--out` is the `--builder` program, it isn't replaced: every builder is refused, and nothing is written. And the `'` against formulas can go inside a name, so `a;=b` is written as `a;'=b`.

### What else was tried, with nothing found
- 3,000 random plans, with 18,000 depots and times and limits at their edges, against a separate check of every link and a model of the loans. Each roster was the same without partners. For up to eight duties, a search of one row fewer found nothing, where it was small enough to run.
- 400 weeks made from a known valid link, which the builder always matched or beat. Limits that can't bind added no rows.
- About 150 odd files and options: partners' names and headings, quotes, encodings, numbers, formulas, and files that were doubled or swapped.
- 22 builders in one run, good ones among those that crash, hang, flood, leave processes behind or print bad JSON.
- `--out` through links, to a folder and to a full disk. Input from pipes, and input emptied during a run. Six runs at once, and runs that were killed or suspended.
- 2,000 depots, depots of 30,000 duties under extreme limits, and running out of open files.

## 2027-01-07, a second look, at c7dbbfb
One more bug was found. The code hasn't changed since the review above, so its bug and questions still stand. Runs were on four cores, and the bug shows with both `stet build` and `stet release`.

### Bug: with many busy builders, the time limit comes late, and late answers are merged
**Input.** N depots, and a builder that computes for about T seconds before it answers. The depots have no duties, to keep this short.

    N=500 T=30
    (echo depot,crews,min_rest; seq -f 'P%g,1,720' $N) > depots.csv
    echo duty,depot,day,sign_on,sign_off > duties.csv
    cat > busy <<END
    #!/bin/bash
    read -r request
    while ((SECONDS < $T)); do :; done
    echo '{"rows":[]}'
    END
    chmod +x busy
    time tmp/main plan --depots depots.csv --duties duties.csv --out roster.csv --builder ./busy --time-limit 5s

**The right answer** is that every depot fails after about 5 seconds, and nothing is written. SPEC.md says that the command "abandons any that run past a time limit", and that such a depot contributes no links. NOTES.md says that such a builder "is killed at once".

**What it did.** It ran for 30 seconds, took the answers of most of the builders as if they were on time, and wrote the roster. Builders that are stuck in a loop hold it up for over a minute.

| N | T | Time limit | The run took | Late answers taken |
|-|-|-|-|-|
| 50 | 100 | 5s | 6 seconds | none |
| 200 | 10 | 5s | 10 seconds | 146 to 151 |
| 200 | 100 | 5s | 16 seconds, or 40 on one core | none |
| 500 | 30 | 5s | 30 seconds | 349 to 383 |
| 500 | 100 | 5s | 70 seconds | none |
| 200 | 65 | 60s | 65 seconds | 149 |
| 500 | 200 | 60s | 126 seconds | none |

The machine can do better: a Python script started 500 of these builders and had killed them all at 5.0 seconds. With 500 builders that sleep, the run takes 6 seconds. The built-in builder is affected too: the first review's input, with 200 depots and a limit of 5s, took 15 seconds.

It takes a hundred or more builders to matter, and late links are still checked, so no invalid one gets in. Whoever fixes it should know that the first review's bug may then fail more depots.

### For the owner to decide
Each of these was tried.
1. **A builder's helper that ends just after it fails the depot, sometimes at random.** A script that logs with `exec 2> >(tee -a log >&2)` and then runs `roster link` lost one or two of the three example depots in 11 of 20 runs. A Python builder that uses a `multiprocessing` pool, in its `spawn` mode, lost two or three in every run. Both print a valid link and exit with 0. The reason given is "left a process running", as NOTES.md says, and the roster is replaced if any depot is left. Should helpers get a moment to end?
2. **Removing a limit can cost a crew.** Take 30 duties, where duty k (from 0) is on day k % 7, signs on at 360, 840 or 1320 by k % 3, and lasts 420 + 37k % 151 minutes. With 6 crews, a rest of 720 and limits of 5, 2640 and 4, the depot is covered. With `max_minutes` left empty it takes 7 rows and is "1 short", though the first link is still valid. The summary does list it as having more rows than its floor. Of 2,500 generated weeks with varied limits, 22 did better under a tighter one, by up to two rows. Is that close enough?
3. **One talkative builder can time out the others, if standard error isn't being read,** as under a pager. With 1 MB from one builder and a line from each of the others, all three ran past the time limit. Should rule 6 cover that?
4. **More names that look the same count as two.** `D 1` listed again with two spaces, or with a no-break space, is given to a second crew without a warning. `IŞIK` and `Işık` are two depots. This goes with question 5 above.

### What else was tried, with nothing found
- 20,000 depots of up to eight duties with odd times and limits, against a separate search that always ran to its end. Every link had the fewest rows.
- 6,000 depots of 9 to 14 duties against that search, which ended for 82% of them. It beat seven odd depots by one row, and no ordinary one.
- 3,000 weeks of up to 300 duties under the usual limits. Varied times nearly always reached the floor, and weeks of just three to eight shifts ended up to 12 rows above it. Shuffling the duties saved a row once.
- 300 depots of 1,000 duties under mixed limits, which took at most 0.6 seconds each, and depots of 100,000, which took at most 12. A million duties without limits took 2.
- Builders that signal their own group, stop themselves, use the terminal, or print JSON that's doubled, very deep or full of escape codes. 100 that flood at once, among good ones.
- Interrupts to the program and to its group, `nohup`, closed standard streams, an empty environment, and the program's file deleted during a run.
- `--out` as standard output or a hard link to an input, odd values of `--time-limit` and `--builder`, and about 80 more odd files.
