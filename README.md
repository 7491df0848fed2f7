# Panel slot allocator

A Stet library, with a small command, that places new circuit breakers in an electrical panel. It
leaves installed breakers where they are, and finds the layout with the smallest gap between the
heaviest and lightest phases. It fills the panel from the top. It doesn't check electrical codes.

## The command

    stet build
    tmp/main examples/workshop.json

It reads a job from a JSON file, or from standard input if the file is `-`:

```json
{
  "panel": {
    "phase_count": 3,
    "columns": [
      [{"phase": "A"}, {"phase": "B"}, {"phase": "C"}, {"phase": "A", "accepts_tandem": true}],
      [{"phase": "A"}, {"phase": "B"}, {"phase": "C"}, {"phase": "A", "accepts_tandem": true}]
    ]
  },
  "installed": [
    {"breaker": {"name": "Lights", "loads": {"single": 900}}, "column": 1, "row": 1}
  ],
  "new": [
    {"name": "Welder", "loads": {"multipole": [2400, 2400]}},
    {"name": "Outlets", "loads": {"tandem": [720, 540]}},
    {"name": "Heater", "loads": {"single": 1500}},
    {"name": "Fan", "loads": {"single": 400}}
  ]
}
```

- `phase_count` is 2 (A and B) or 3. Each column lists its slots from the top, in any phase pattern.
- Columns and rows count from 1, and a multipole breaker's row is that of its top pole.
- A load is a whole number in any one unit, such as volt-amperes. A tandem has one for each circuit.
  A multipole breaker has one for each pole, from the top, so the welder draws 4,800 in all.

It prints JSON with these fields:

| Field | What it holds |
|-|-|
| `placements` | Every breaker, installed and then new, in the same form as `installed` |
| `totals` | Each phase's load: here 3,660 on A, 2,800 on B and 2,400 on C |
| `gap` | The heaviest total less the lightest: here 1,260 |
| `is_optimal` | True if no valid layout has a smaller gap. False if `--max-steps` ran out before that was settled |

It exits with 1 if the breakers won't fit, 2 if the job can't be read or is wrong, and 3 if the
output can't be written, as on a full disk or a closed pipe.

## Filling from the top

In every answer, from the command or the library, no new breaker can be lifted. A breaker **can be
lifted** if it could go to a place with a smaller row number, in its own column or in any other, while
every other breaker stays where it is and every phase's total stays as it is. So 18 equal singles in
an empty 42-slot panel take rows 1 to 9 of both columns.

- A multipole's row is that of its top pole. The higher place may overlap the slots that it leaves.
- Only the totals have to stay, and not the phase of each pole. So a three-pole breaker with equal
  loads can slide up by one row, and a breaker with no load can change phase.
- A place in the same row of another column isn't higher.
- The higher place has to be one that the breaker may use. A slot stays empty if it's blocked, is
  outside the breaker's `only`, or doesn't accept it as a tandem.
- This isn't always the tightest packing. A hole may stay if closing it would take two breakers moving
  at once.

## Blocked slots and restricted breakers

[examples/high_leg.json](examples/high_leg.json) keeps its singles off phase B, and leaves a damaged
slot empty:

```json
{
  "panel": {
    "phase_count": 3,
    "columns": [
      [{"phase": "A"}, {"phase": "B"}, {"phase": "C"}, {"phase": "A"}],
      [{"phase": "A", "blocked": true}, {"phase": "B"}, {"phase": "C"}, {"phase": "A"}]
    ]
  },
  "new": [
    {"name": "Saw", "loads": {"multipole": [1800, 1800]}, "only": {"columns": [2]}},
    {"name": "Outlets", "loads": {"single": 900}, "only": {"phases": ["A", "C"], "rows": [1, 2]}},
    {"name": "Lights", "loads": {"single": 700}, "only": {"phases": ["A", "C"]}}
  ]
}
```

- No breaker, and no pole of one, goes in a slot that's `blocked`, and a multipole can't skip over it.
  The slot keeps its row number.
- Any breaker may have `only`, with lists of `phases`, `columns` and `rows`. Every slot that it takes
  has to be in every list that's given, so a two-pole breaker needs both of its rows listed.
- Order and repeats in a list mean nothing. A phase, column or row that the panel doesn't have matches
  no slot. An empty list, or a column or row below 1, makes the job wrong.
- A layout is only valid if it keeps these restrictions. They're never given up for a smaller gap, or
  to make breakers fit. An installed breaker that breaks one makes the job wrong.
- Each breaker comes back with its `only` as it was given.

## The library

Add this folder to your program with `stet add PATH local/panel_allocator`.

```stet
import local/panel_allocator { Breaker, Job, Only, Panel, Slot, allocate }

fn main() {
  column: List<Slot> = [Slot { phase: :a }, Slot { phase: :b, accepts_tandem: true }]
  allocation = allocate(Job {
    panel: Panel { phase_count: 2, columns: [column, column, [Slot { phase: :a, blocked: true }]] },
    new: [
      Breaker { name: "Dryer", loads: :multipole([2600, 2400]) },
      Breaker { name: "Bedrooms", loads: :tandem(300, 200), only: Only { columns: [1] } },
    ],
  })

  for placed in allocation.placements {
    Console.print("{placed.breaker.name}: column {placed.column}, row {placed.row}")
  }

  Console.print("gap: {allocation.gap}")
}
```

`allocate` fails with a `Problem` that says why. [panel_allocator.stet](panel_allocator.stet) has the
whole interface, [src/balance.stet](src/balance.stet) has the search, and
[src/moves.stet](src/moves.stet) has the moves, swaps and lifts.

## Speed

Finding the smallest gap is NP-hard, so a rare job takes very long. Of 3,600 generated jobs on
ordinary panels of 42 and 84 slots, most of them with nearly equal loads, the slowest took a quarter
of a second. These kinds are quick too, on panels of up to 84 slots:
- Whole amps at one voltage, or counts of one fixture, with up to six other loads. Of 4,200, the
  slowest took 0.12 s.
- A full or nearly full panel of light and heavy singles. Of 4,800, the slowest took 0.31 s.

But these kinds of job can still run for minutes or more, and the first can be slow even on an
ordinary 42-slot panel:
- Many loads in very fine units, so that each has six or more digits that matter. Round them.
- A large, irregular panel that's nearly filled with tandems and multipoles.
- Multiples of two different figures in one job, such as amps at both 120 and 277 volts, or fixtures
  of both 47 and 59 watts. On 84 slots, 16 of 200 took over 10 s. Of 1,000 on 30 to 84 slots that
  mixed two or three usual kinds of load, 20 took over a second.
- Amps at one voltage with a dozen or so other loads. Of 200 with 7 to 14 others, 2 took 4 to 9 s.
- A full or nearly full panel of light, middling and heavy singles, in three narrow groups. On 42
  and 60 slots, 6 of 200 took over 10 s.
- Light and heavy singles with one to three loads that are in neither group. 2 of 200 took over 10 s.

A search never stops by itself. If someone is waiting for the answer, pass `--max-steps 1000000`, or
`max_steps` to `allocate`. On up to 84 slots, a million steps take one to five seconds without
restrictions, and you get the best layout found by then. A higher limit never gives a larger gap.
Whatever the limit, even 0:
- You can't get a smaller gap by moving one new breaker to any other place, or by giving two new
  breakers each other's column and row. The limit doesn't count that work, which took at most 0.02 s
  on 84 slots. For 2,000 breakers, the whole job usually takes 1 to 3 s, and none of 600 that were
  nearly all two-pole breakers took longer. But **2,000 three-pole breakers with unequal poles** in a
  nearly full panel can: 3 of 100 took over 10 s, and the most seen was 27 s.
- No new breaker can be lifted. The limit doesn't count lifting either. It typically added about
  a millisecond on 84 slots, and from 0.2 to 2 s for 2,000 breakers.
- Breakers that fit are always placed. The limit doesn't count fitting them in either. Without
  restrictions, that has only been slow on panels with thousands of slots.

A long search forgets some of what it has learned, to save memory. The most seen on 84 slots, in
runs of up to five minutes, was 730 MB. No job is refused for its size, but memory grows with the
square of the number of new breakers, whatever the limit on steps: 600 to 900 MB for 2,000, and 2.3
to 3.6 GB for 4,000.

### With restrictions

A blocked slot costs no more than an installed breaker does. Most restricted jobs on ordinary panels
of 42 and 84 slots take under a tenth of a second. Of 9,600 generated ones, with breakers kept off a
high leg, in one column or in its top rows, 25 took over three seconds. These kinds can be slow:
- **Without a limit:** a panel that's nine tenths full or more, where many breakers have different
  lists of `rows`, above all if some are multipoles. That can run for minutes or more. Where they
  were a few rows anywhere in the panel, and many breakers were multipoles, 35 of 60 generated jobs
  took over three seconds.
- **Without a limit:** that includes a full or nearly full 84-slot panel of two-pole breakers that are
  each kept to their own number of top rows. On two phases, with equal poles and up to six singles,
  none of 2,000 took over 0.2 s. But these took over 10 s:
  - 8 of 60 on three phases, or 2 of 200 if the two-pole breakers were all alike
  - 4 of 60 on two phases with unequal poles
  - 3 of 200 on two phases with 7 to 30 singles
- **With any limit, even 0:** rarely, such a panel with more in it. With just two-pole breakers, up to
  six singles and up to three blocked slots, each of 6,000 jobs was fitted or refused within 0.2 s.
  But of 2,000 jobs each, these took over 10 s:
  - 1 with 7 to 30 singles
  - 3 with three-pole breakers too
  - 5 where some breakers were also kept to a column
- **Without a limit:** now and then, nearly equal singles that almost fill a panel and are each kept to
  a column. Those were 5 of the 25.
- **With any limit, even 0:** a nearly full panel where multipoles and other breakers have their own
  scattered `rows`, since the limit doesn't count finding out whether they fit. Singles and tandems
  by themselves don't have this trouble.
- **With any limit, even 0:** hundreds of breakers whose restrictions all differ. Fitting 2,000 took
  13 to 17 s, and with 500, a step took a millisecond. 2,000 that shared one or two restrictions
  were done in about a second.

Restrictions also make steps dearer. On 84 slots, a million took up to 13 s and 1.3 GB.

## What's checked

**Proved,** for any job, by the claims on `allocate` in [panel_allocator.stet](panel_allocator.stet).
A layout is valid if it leaves the installed breakers where they are, places every new one, and keeps
the three rules under "Checked on every call".
- The installed breakers are unchanged, and each new breaker is placed once.
- Each phase's total is the sum of the loads on it, and the gap is the largest difference between
  two totals.
- If an allocation says that it's optimal, no valid layout has a smaller gap. Without `max_steps`,
  it always says so.
- With or without `max_steps`, no valid layout that's one move or one swap away has a smaller gap.
- With or without `max_steps`, no new breaker can be lifted.
- A job is refused for too much load exactly when its loads add up to more than 10^18.
- No other job that has a valid layout is refused, with or without `max_steps`, so "won't fit" is
  never wrong.
- An installed breaker that's named as wrong is the first to break a rule, and the reason that's
  given is true of it.
- A new breaker that's named as having no place wouldn't fit even by itself. "No arrangement holds
  all the new breakers" is only said when the installed ones are right, and each new one would fit
  by itself.

These proofs cover the library's real search, with all of its shortcuts. They're about the calls
that return or refuse. They don't show that a call ends, even with `max_steps`, or that it never
panics.

**Also proved:**
- No load goes missing from the totals of a valid layout ([src/totals.stet](src/totals.stet)).
- Lifting breakers never changes a phase's total ([src/moves.stet](src/moves.stet)).
- However long a search runs, its records of what it has tried stay within the number of entries
  that it allows itself ([src/balance.stet](src/balance.stet), [src/packing.stet](src/packing.stet)).
  That isn't a limit on a call's memory, which is only measured, and grows with the job.
- The methods of a panel and of a breaker's loads never panic ([src/panel.stet](src/panel.stet)).

**Checked on every call,** by a check that's proved to match the rules, so a bug in the search would
cause a panic and never a bad layout:
- No slot holds two breakers, and a tandem is in a slot that accepts one.
- Linked poles are in adjacent slots of one column, each on a different phase.
- No breaker has a pole in a blocked slot, or outside the places that it's restricted to.

**Only tested:**
- That a job gets an answer, with no panic. Answers are compared with exhaustive models on small
  jobs, with full panels of up to 84 slots that have a known layout, and with long searches whose
  smallest gap is known.
- That `max_steps` ends a search, with the best layout found so far, that a higher limit never gives
  a larger gap, and that a search which finishes within it says that it's optimal.
- That these are quick: nearly equal singles, multiples of one figure with a few other loads, light
  and heavy singles, fitting two-pole breakers that are kept to the top rows, some other restricted
  jobs on 42 and 84 slots, and settling 1,000 to 2,000 multipoles.
- That a restriction which allows every slot changes nothing.
- That names never affect where a breaker goes.
- The command: its JSON, messages and exit codes.

To check it all, run `stet prove --thorough` and `stet test --thorough --scripts`. One more search,
[slow/longer_search.py](slow/longer_search.py), takes about half a minute and is run by hand.

[NOTES.md](NOTES.md) has the rules, including those that the spec leaves unsaid.
