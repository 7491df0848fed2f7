# Reviews

## 2027-01-07, at commit 0e2150f

I found no wrong answer and no panic. I found two kinds of job that take minutes where seconds would
do, and README.md warns of neither.

### Bugs

**1. Forty-two plain singles, some light and some heavy, take over five minutes on a 42-slot panel.**

```sh
python3 - > job.json <<'JOB'
import json
loads = [102, 103, 131, 134, 135, 144, 147, 148, 157, 185, 187, 213, 218, 234, 254, 260, 275, 276,
         278, 296, 1403, 1415, 1430, 1435, 1439, 1441, 1445, 1450, 1456, 1460, 1463, 1478, 1482,
         1486, 1505, 1511, 1513, 1516, 1518, 1534, 1565, 1571]
column = [{"phase": "ABC"[row % 3]} for row in range(21)]
print(json.dumps({"panel": {"phase_count": 3, "columns": [column, column]},
                  "new": [{"name": "x", "loads": {"single": load}} for load in loads]}))
JOB
tmp/main job.json
```

- **Right answer:** a gap of 114, within seconds. Each phase takes 14 breakers, and some phase takes
  at least 8 of the 22 heavy ones, so it carries at least 12,207. The lightest then carries at most
  12,093, and totals of 12,207, 12,093 and 12,093 can be reached. A Python script found that in 0.1 s.
- **What it did:** printed that gap after 318 s. With `--max-steps 10000000` it took 19 s, and said
  `"is_optimal": false`. The panel is regular, nothing is restricted and no load has over four
  digits, so this is none of README.md's slow kinds.
- **How often:** of 300 such jobs, with loads of 100 to 300 and 1,400 to 1,600, 31 took over 2 s and
  10 took over 8 s. Two of those took over five minutes. On 60 slots with two to spare, and loads of
  50 to 200 and 1,800 to 1,920, 17 of 40 took over 3 s. With loads rounded to tens, none took 2 s.

**2. With breakers kept to a panel's top rows, even `--max-steps 0` gives no answer in five minutes.**

```sh
python3 - > job.json <<'JOB'
import json
columns = [[{"phase": "AB"[row % 2]} for row in range(42)] for _ in range(2)]
columns[0][38]["blocked"] = True
def top(count): return {"rows": list(range(1, min(count, 42) + 1))}
new = [{"name": "x", "loads": {"multipole": [1000, 1000]}, "only": top(n)} for n in range(7, 48)]
new.append({"name": "x", "loads": {"single": 500}, "only": top(10)})
print(json.dumps({"panel": {"phase_count": 2, "columns": columns}, "new": new}))
JOB
tmp/main job.json --max-steps 0
```

- **Right answer:** "no arrangement holds all the new breakers" and exit code 1, within seconds. The
  breakers need all 83 free slots. Two-pole breakers can't fill the three below the blocked one, and
  the single may not go there. Without the two-pole breakers' `only`, the program says so in 2 ms.
- **What it did:** printed nothing in 300 s, when I stopped it at 790 MB. README.md tells a caller who
  can't wait to pass a limit. On a panel of this size, its one exception is *scattered* `rows`.
- **How often:** at a limit of 0, 17 of 5,000 generated, nearly full jobs took over 4 s. All had 84
  slots. Of ten slow ones that I ran for longer, seven passed two minutes. It also happens to jobs
  that fit: one was placed after 69 s.

### For the owner to decide

README.md or NOTES.md names each of these, so they aren't bugs, but they could hurt a user.
- **Should there be a default limit, and should it cover fitting?** Today no option bounds the wait.
  Of 20 full 84-slot jobs with multipoles and scattered `rows`, all passed 10 s without a limit, and 2
  did at a limit of 0. Without a limit, 36 singles with loads of nine or ten digits passed two
  minutes, and 2 of 20 full, irregular 84-slot panels passed 10 s.
- **Should a huge job be refused?** 2,000 singles took 585 MB and 4,000 took 2.3 GB, at a limit of 0.
  A program that takes jobs from strangers has to limit their size itself.

### What I tried

- 6,000 small jobs against a brute force of my own, at limits of 0, 3, 12 and none. They had irregular
  panels, blocked slots, restrictions, ties, zero loads and very large ones. I checked the layout, totals,
  gap, moves, swaps, lifts and refusals, and gave each answer back as `installed`. All agreed.
- About 40,000 jobs on 30 to 84 slots, built from known layouts, for time and for all of those rules
  but the smallest gap. About one in a thousand took over 2 s, which led to bug 1.
- Odd JSON: repeated and misspelled fields, nulls, fractions, the ends of each range, odd names, a
  byte order mark, a file cut short or doubled, and the command's own output. Each was read rightly or
  refused with exit code 2. A full disk gave 3.
- Both example jobs, and README.md's library sample from another project.
