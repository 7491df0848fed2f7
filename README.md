# Panel slot allocator

This program tells an electrician's design software where to put new circuit breakers in a panel.
It's a Stet library, with a small command that runs it on a file.

A panel has columns of slots, and each slot is fed by one of two or three supply lines, which are
called phases. The program leaves the installed breakers where they are. It places the new ones so
that the **gap**, which is the heaviest phase's load less the lightest's, is as small as it can be,
and it fills the panel from the top. It doesn't check electrical codes.

## Running a job

The command reads a job from a JSON file, or from standard input if the file is `-`. This one adds a
dryer to a panel that has its lights on phase A:

```sh
stet build
tmp/main - <<'JOB'
{
  "panel": {
    "phase_count": 2,
    "columns": [[{"phase": "A"}, {"phase": "B"}, {"phase": "A"}, {"phase": "B"}]]
  },
  "installed": [
    {"breaker": {"name": "Lights", "loads": {"single": 900}}, "column": 1, "row": 1}
  ],
  "new": [{"name": "Dryer", "loads": {"multipole": [2600, 2400]}}]
}
JOB
```

The dryer goes in rows 2 and 3, which puts its heavier pole on phase B. The command prints:

```json
{
  "placements": [
    {
      "breaker": {
        "name": "Lights",
        "loads": {
          "single": 900
        }
      },
      "column": 1,
      "row": 1
    },
    {
      "breaker": {
        "name": "Dryer",
        "loads": {
          "multipole": [
            2600,
            2400
          ]
        }
      },
      "column": 1,
      "row": 2
    }
  ],
  "totals": [
    {
      "phase": "A",
      "load": 3300
    },
    {
      "phase": "B",
      "load": 2600
    }
  ],
  "gap": 700,
  "is_optimal": true
}
```

For a larger job, run `tmp/main examples/workshop.json`. It gets totals of 3,660, 2,800 and 2,400,
and a gap of 1,260.

### The job

- `phase_count` is 2 (A and B) or 3. Each column lists its slots from the top, in any phase pattern.
- A single breaker takes one slot, and its loads are written `{"single": 900}`.
- A tandem has two circuits in one slot, as in `{"tandem": [720, 540]}`. It only goes in a slot that
  has `"accepts_tandem": true`.
- A multipole breaker has linked poles, in adjacent slots of one column and each on a different
  phase. It has a load for each pole, from the top, so the dryer draws 5,000 in all.
- A load is a whole number in any one unit, such as volt-amperes. A job is refused if its loads add
  up to more than 10^18.
- Columns and rows count from 1, and a multipole breaker's row is that of its top pole.

### The answer

| Field | What it holds |
|-|-|
| `placements` | Every breaker, installed and then new, in the same form as `installed` |
| `totals` | Each phase's load |
| `gap` | The heaviest total less the lightest |
| `is_optimal` | True if no valid layout has a smaller gap. False if `--max-steps` ran out before that was settled |

The command exits with 1 if the breakers won't fit, 2 if the job can't be read or is wrong, and 3 if
the output can't be written, as on a full disk or a closed pipe.

## Filling from the top

In every answer, from the command or the library, no new breaker can be lifted. A breaker **can be
lifted** if it could go to a place with a smaller row number, in its own column or in any other, while
every other breaker stays where it is and every phase's total stays as it is. So 18 equal singles in
an empty 42-slot panel take rows 1 to 9 of both columns.

- A multipole's row is that of its top pole. The higher place may overlap the slots that it leaves.
- Only the totals have to stay, and not the phase of each pole. So a three-pole breaker with equal
  loads can slide up by one row, and a breaker with no load can change phase.
- A place in the same row of another column isn't higher.
- The higher place has to be one that the breaker may use. A slot stays empty if it's blocked, is
  outside the breaker's `only`, or doesn't accept it as a tandem.
- This isn't always the tightest packing. A hole may stay if closing it would take two breakers moving
  at once.

## Blocked slots and restricted breakers

[examples/high_leg.json](examples/high_leg.json) keeps its singles off phase B, and leaves a damaged
slot empty:

```json
{
  "panel": {
    "phase_count": 3,
    "columns": [
      [{"phase": "A"}, {"phase": "B"}, {"phase": "C"}, {"phase": "A"}],
      [{"phase": "A", "blocked": true}, {"phase": "B"}, {"phase": "C"}, {"phase": "A"}]
    ]
  },
  "new": [
    {"name": "Saw", "loads": {"multipole": [1800, 1800]}, "only": {"columns": [2]}},
    {"name": "Outlets", "loads": {"single": 900}, "only": {"phases": ["A", "C"], "rows": [1, 2]}},
    {"name": "Lights", "loads": {"single": 700}, "only": {"phases": ["A", "C"]}}
  ]
}
```

- No breaker, and no pole of one, goes in a slot that's `blocked`, and a multipole can't skip over it.
  The slot keeps its row number.
- Any breaker may have `only`, with lists of `phases`, `columns` and `rows`. Every slot that it takes
  has to be in every list that's given, so a two-pole breaker needs both of its rows listed.
- Order and repeats in a list mean nothing. A phase, column or row that the panel doesn't have matches
  no slot. An empty list, or a column or row below 1, makes the job wrong.
- A layout is only valid if it keeps these restrictions. They're never given up for a smaller gap, or
  to make breakers fit. An installed breaker that breaks one makes the job wrong.
- Each breaker comes back with its `only` as it was given.

## The library

Add this folder to your program with `stet add PATH local/panel_allocator`.

```stet
import local/panel_allocator { Breaker, Job, Only, Panel, Slot, allocate }

fn main() {
  column: List<Slot> = [Slot { phase: :a }, Slot { phase: :b, accepts_tandem: true }]
  allocation = allocate(Job {
    panel: Panel { phase_count: 2, columns: [column, column, [Slot { phase: :a, blocked: true }]] },
    new: [
      Breaker { name: "Dryer", loads: :multipole([2600, 2400]) },
      Breaker { name: "Bedrooms", loads: :tandem(300, 200), only: Only { columns: [1] } },
    ],
  })

  for placed in allocation.placements {
    Console.print("{placed.breaker.name}: column {placed.column}, row {placed.row}")
  }

  Console.print("gap: {allocation.gap}")
}
```

That prints:

```text
Dryer: column 2, row 1
Bedrooms: column 1, row 2
gap: 300
```

If a job is refused, `allocate` fails with a `Problem` that says why.
[panel_allocator.stet](panel_allocator.stet) has the whole interface, and [AGENTS.md](AGENTS.md) has
a map of the code.

## Speed

**Ordinary jobs are quick.** Of 3,600 generated jobs on panels of 42 and 84 slots, the slowest took a
quarter of a second. Whole amps at one voltage, counts of one fixture, and full panels of light and
heavy singles are about as quick. Most jobs with restrictions take under a tenth of a second, though
25 of 9,600 took over three seconds.

**Pass a limit if someone is waiting.** Finding the smallest gap is NP-hard, so a rare job takes
minutes or more, and there's no limit unless you give one. Pass `--max-steps 1000000` to the command,
or `max_steps` to `allocate`, and you get the best layout found by then. A higher limit never gives a
larger gap. On up to 84 slots, a million steps take one to five seconds, or up to 13 with
restrictions.

**A limit only covers the search for a smaller gap.** Whatever it is, even 0, the program still:
- places the breakers if they fit
- moves one new breaker, or swaps two, for as long as that gives a smaller gap
- lifts every new breaker that can be lifted

That work takes a fraction of a second on an ordinary panel, and usually one to three seconds for
2,000 breakers.

A limit doesn't cover memory either, and no job is refused for its number of slots or breakers. Long
searches on 84 slots have used up to 730 MB, or 1.3 GB with restrictions. Memory also grows with the
square of the number of new breakers, to as much as 900 MB for 2,000 and 3.6 GB for 4,000.

### Jobs that stay slow

These can be slow without a limit. The counts are of generated jobs on up to 84 slots.

| Kind of job | How often it was slow |
|-|-|
| Many loads with six or more digits that matter, even on 42 slots. Round them | 46 of 60 took over 10 s |
| A large, irregular panel that's nearly filled with tandems and multipoles | 17 of 60 took over 10 s |
| Multiples of two figures, such as amps at both 120 and 277 volts | 16 of 200 took over 10 s |
| Amps at one voltage, with 7 to 14 other loads | 2 of 200 took 4 to 9 s |
| A nearly full panel of singles in three narrow groups of loads | 6 of 200 took over 10 s |
| Light and heavy singles, with a few loads in neither group | 2 of 200 took over 10 s |
| A nearly full panel of nearly equal singles, each kept to a column | 5 of 9,600 restricted jobs of all kinds took over 3 s for this reason |
| A nearly full panel with many multipoles, where breakers have their own scattered `rows` | 35 of 60 took over 3 s |
| A nearly full panel of two-pole breakers, each kept to its own number of top rows | On three phases, 8 of 60 took over 10 s. On two, so did 4 of 60 with unequal poles, and 3 of 200 with many singles |

These can be slow at any limit, because the time goes into fitting the breakers or moving them.

| Kind of job | How often it was slow |
|-|-|
| Two-pole breakers kept to the top rows, mixed with many singles, three-pole breakers or breakers kept to a column | 9 of 6,000 took over 10 s |
| A nearly full panel where multipoles and other breakers have their own scattered `rows` | 2 of 60 took over 10 s |
| Hundreds of breakers whose restrictions all differ | 2,000 of them took 13 to 17 s |
| 2,000 three-pole breakers with unequal poles, in a nearly full panel | 3 of 100 took over 10 s, and the slowest took 27 s |
| Fitting breakers into a panel with thousands of slots | Not counted |

## What's proved, and what's only tested

The compiler proves some of the rules for every job, and the others are only tested. Here, a layout
is valid if it leaves the installed breakers where they are, places every new one, and keeps the
three rules under "Checked on every call".

**Proved.** The claims on `allocate`, in [panel_allocator.stet](panel_allocator.stet), show that:
- The installed breakers are unchanged, and each new breaker is placed once.
- Each phase's total is the sum of the loads on it, and the gap is the largest difference between
  two totals.
- If an allocation says that it's optimal, no valid layout has a smaller gap. Without `max_steps`,
  it always says so.
- With or without `max_steps`, no valid layout that's one move or one swap away has a smaller gap.
- With or without `max_steps`, no new breaker can be lifted.
- A job is refused for too much load exactly when its loads add up to more than 10^18.
- No other job that has a valid layout is refused, with or without `max_steps`, so "won't fit" is
  never wrong.
- An installed breaker that's named as wrong is the first to break a rule, and the reason that's
  given is true of it.
- A new breaker that's named as having no place wouldn't fit even by itself. "No arrangement holds
  all the new breakers" is only said when the installed ones are right, and each new one would fit
  by itself.

These proofs cover the library's real search, with all of its shortcuts. They're about the calls
that return or refuse. They don't show that a call ends, even with `max_steps`, or that it never
panics.

**Also proved:**
- No load goes missing from the totals of a valid layout ([src/totals.stet](src/totals.stet)).
- Lifting breakers never changes a phase's total ([src/moves.stet](src/moves.stet)).
- However long a search runs, its records of what it has tried stay within the number of entries
  that it allows itself ([src/balance.stet](src/balance.stet), [src/packing.stet](src/packing.stet)).
  That isn't a limit on a call's memory, which is only measured, and grows with the job.
- The methods of a panel and of a breaker's loads never panic ([src/panel.stet](src/panel.stet)).

**Checked on every call.** The check is proved to match these rules, so a bug in the search would
cause a panic and never a bad layout:
- No slot holds two breakers, and a tandem is in a slot that accepts one.
- Linked poles are in adjacent slots of one column, each on a different phase.
- No breaker has a pole in a blocked slot, or outside the places that it's restricted to.

**Only tested:**
- A job gets an answer, with no panic. Answers are compared with exhaustive models on small jobs,
  with full panels of up to 84 slots that have a known layout, and with long searches whose smallest
  gap is known.
- `max_steps` ends a search, with the best layout found so far. A higher limit never gives a larger
  gap, and a search that finishes within its limit says that it's optimal.
- These are quick: nearly equal singles, multiples of one figure with a few other loads, light and
  heavy singles, fitting two-pole breakers that are kept to the top rows, some other restricted jobs
  on 42 and 84 slots, and moving and lifting 1,000 to 2,000 multipoles.
- A restriction that allows every slot changes nothing.
- Names never affect where a breaker goes.
- The command reads and writes its JSON rightly, and gives the right messages and exit codes.

To check it all, run `stet prove --thorough` and `stet test --thorough --scripts`. One more search,
[slow/longer_search.py](slow/longer_search.py), takes about half a minute and is run by hand.

[NOTES.md](NOTES.md) has the rules, including those that the spec leaves unsaid.
