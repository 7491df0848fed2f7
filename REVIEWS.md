# Reviews

## 2027-01-07, at commit 0e2150f

I found no wrong answer and no panic. I found two kinds of job that take minutes where seconds would
do, and README.md warns of neither.

### Bugs

**1. Forty-two plain singles, some light and some heavy, take over five minutes on a 42-slot panel.**

```sh
python3 - > job.json <<'JOB'
import json
loads = [102, 103, 131, 134, 135, 144, 147, 148, 157, 185, 187, 213, 218, 234, 254, 260, 275, 276,
         278, 296, 1403, 1415, 1430, 1435, 1439, 1441, 1445, 1450, 1456, 1460, 1463, 1478, 1482,
         1486, 1505, 1511, 1513, 1516, 1518, 1534, 1565, 1571]
column = [{"phase": "ABC"[row % 3]} for row in range(21)]
print(json.dumps({"panel": {"phase_count": 3, "columns": [column, column]},
                  "new": [{"name": "x", "loads": {"single": load}} for load in loads]}))
JOB
tmp/main job.json
```

- **Right answer:** a gap of 114, within seconds. Each phase takes 14 breakers, and some phase takes
  at least 8 of the 22 heavy ones, so it carries at least 12,207. The lightest then carries at most
  12,093, and totals of 12,207, 12,093 and 12,093 can be reached. A Python script found that in 0.1 s.
- **What it did:** printed that gap after 318 s. With `--max-steps 10000000` it took 19 s, and said
  `"is_optimal": false`. The panel is regular, nothing is restricted and no load has over four
  digits, so this is none of README.md's slow kinds.
- **How often:** of 300 such jobs, with loads of 100 to 300 and 1,400 to 1,600, 31 took over 2 s and
  10 took over 8 s. Two of those took over five minutes. On 60 slots with two to spare, and loads of
  50 to 200 and 1,800 to 1,920, 17 of 40 took over 3 s. With loads rounded to tens, none took 2 s.

**2. With breakers kept to a panel's top rows, even `--max-steps 0` gives no answer in five minutes.**

```sh
python3 - > job.json <<'JOB'
import json
columns = [[{"phase": "AB"[row % 2]} for row in range(42)] for _ in range(2)]
columns[0][38]["blocked"] = True
def top(count): return {"rows": list(range(1, min(count, 42) + 1))}
new = [{"name": "x", "loads": {"multipole": [1000, 1000]}, "only": top(n)} for n in range(7, 48)]
new.append({"name": "x", "loads": {"single": 500}, "only": top(10)})
print(json.dumps({"panel": {"phase_count": 2, "columns": columns}, "new": new}))
JOB
tmp/main job.json --max-steps 0
```

- **Right answer:** "no arrangement holds all the new breakers" and exit code 1, within seconds. The
  breakers need all 83 free slots. Two-pole breakers can't fill the three below the blocked one, and
  the single may not go there. Without the two-pole breakers' `only`, the program says so in 2 ms.
- **What it did:** printed nothing in 300 s, when I stopped it at 790 MB. README.md tells a caller who
  can't wait to pass a limit. On a panel of this size, its one exception is *scattered* `rows`.
- **How often:** at a limit of 0, 17 of 5,000 generated, nearly full jobs took over 4 s. All had 84
  slots. Of ten slow ones that I ran for longer, seven passed two minutes. It also happens to jobs
  that fit: one was placed after 69 s.

### For the owner to decide

README.md or NOTES.md names each of these, so they aren't bugs, but they could hurt a user.
- **Should there be a default limit, and should it cover fitting?** Today no option bounds the wait.
  Of 20 full 84-slot jobs with multipoles and scattered `rows`, all passed 10 s without a limit, and 2
  did at a limit of 0. Without a limit, 36 singles with loads of nine or ten digits passed two
  minutes, and 2 of 20 full, irregular 84-slot panels passed 10 s.
- **Should a huge job be refused?** 2,000 singles took 585 MB and 4,000 took 2.3 GB, at a limit of 0.
  A program that takes jobs from strangers has to limit their size itself.

### What I tried

- 6,000 small jobs against a brute force of my own, at limits of 0, 3, 12 and none. They had irregular
  panels, blocked slots, restrictions, ties, zero loads and very large ones. I checked the layout, totals,
  gap, moves, swaps, lifts and refusals, and gave each answer back as `installed`. All agreed.
- About 40,000 jobs on 30 to 84 slots, built from known layouts, for time and for all of those rules
  but the smallest gap. About one in a thousand took over 2 s, which led to bug 1.
- Odd JSON: repeated and misspelled fields, nulls, fractions, the ends of each range, odd names, a
  byte order mark, a file cut short or doubled, and the command's own output. Each was read rightly or
  refused with exit code 2. A full disk gave 3.
- Both example jobs, and README.md's library sample from another project.

## 2027-01-07, second review, at commit efda4e6

I found no wrong answer and no panic. I found one more kind of job that takes minutes, which README.md
doesn't warn of. The code hasn't changed since the first review, so its two bugs are still open.

### Bugs

**3. Whole amps at 277 volts, with two other loads, get no answer in seven minutes on an 84-slot panel.**

```sh
python3 - > job.json <<'JOB'
import json
counts = [4, 5, 3, 6, 5, 6, 8, 4, 7, 2, 5, 5, 5, 4, 4]  # circuits of 2 to 16 amps
loads = [277 * amps for amps, n in enumerate(counts, 2) for _ in range(n)] + [200, 450]
column = [{"phase": "ABC"[row % 3]} for row in range(42)]
print(json.dumps({"panel": {"phase_count": 3, "columns": [column, column]},
                  "new": [{"name": "x", "loads": {"single": load}} for load in loads]}))
JOB
tmp/main job.json
```

- **Right answer:** a gap of 104, within seconds. Each total is a multiple of 277, plus whichever of
  200 and 450 it has, and they add up to 180,146. The closest such totals are 60,109, 60,032 and
  60,005. A Python script found that they can be reached, and that none are closer, in 0.8 s.
- **What it did:** printed nothing in 420 s, when I stopped it. With `--max-steps 0` it gives that gap
  in 0.1 s, but says `"is_optimal": false`, and it still says so after ten million steps and 61 s.
  With 270 or 280 in place of 277, or without the two other loads, it finishes in 0.1 s. These are 75
  unrestricted singles on a regular panel, in volt-amperes at a usual voltage for lighting, and no load
  has over four digits. So it's none of README.md's slow kinds, and unlike bug 1 it has slots to spare
  and no split into light and heavy loads.
- **How often:** with 2 to 16 amps at 127, 230, 277 or 347 volts, and one to six other loads, 31 of 50
  jobs on 84 slots took over 6 s, and 2 of 46 on 60 slots. It also happens when circuits are a count of
  like fixtures of 47, 59, 77 or 91 watts: 37 of 47 on 84 slots, and 35 of 51 on 60. Of 16 slow jobs
  that I ran for longer, 10 passed 140 s. On 42 slots, the slowest that I saw took 9 s.

### For the owner to decide

Both add to the first review's questions. README.md gives these times as measurements, so I don't
count them as bugs, but a caller could choose a limit by them.
- **A limit bounds the wait less than README.md suggests.** It says that a million steps take one to
  three seconds. On jobs like bug 3's they took from 3 to 13 s, on a machine whose times varied a lot.
- **A huge job can take minutes at a limit of 0, with no restrictions.** README.md gives up to 2 s for
  moving 2,000 breakers, and as much for lifting them. Take two columns of 2,000 slots that run A, B,
  with 1,998 multipoles of `[500, 500 + i % 7]` and a single of 4. That took 124 s, half the size took
  21 s, and a quarter took 3 s. No real panel is that large, but a stranger could send one.

### What I tried

- 15,200 jobs on regular panels of 24 to 84 slots, with loads as an electrician would work them out:
  amps times volts, counts of outlets or fixtures, motors and spares. Some were all multipoles, or had
  one huge load, a lopsided installed part, a high leg, or phases that run AABB or ACB. I checked each
  answer's layout, totals and lifts. Nearly all of the slow ones were like bug 3.
- 8,000 restricted jobs on about 16 to 44 slots in one to four columns, over half with loads that add up
  to nearly 10^18, at limits from 0 to 40,000. None was refused, a higher limit never gave a larger gap,
  a second run gave the same answer, and shuffling the breakers never changed the smallest gap.
- The command's arguments and files: limits at and past each end, a folder, links, odd file names,
  UTF-16 and Latin-1, a pipe that stalls for 70 s, and closed input and output. Each was read rightly
  or refused with the right exit code.
- Jobs that are large in one way: 200,000 slots, 50,000 columns, 20,000 installed breakers, 100,000 new
  ones that can't fit, 100,000 poles and 30,000 `rows`. Each took under a second.
- The library from another project, with 201 jobs on several cores at once. The answers were the same
  as one at a time.
