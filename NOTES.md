# Notes

## Open questions
None.

## Rules that must always hold
1. My installed breakers stay exactly where they are, and each new breaker is placed once.
2. No slot holds two breakers, and a tandem only goes in a slot that accepts one.
3. Linked poles sit in adjacent slots of one column, each on a different phase.
4. With or without a limit, I'm never told that my breakers won't fit when some arrangement holds
   them and keeps my restrictions.
5. No valid layout has a smaller gap between its heaviest and lightest phases than the one I get,
   unless I limit the search's steps and the answer says that they ran out.
6. Each phase's total is the sum of the loads that are on it.
7. However soon I stop the search, no move or swap gives a valid layout with a smaller gap. A move
   takes one new breaker to any other place, even one that overlaps the slots that it leaves. A swap
   gives each of two new breakers, of any kinds, the other's column and row.
8. No breaker is ever in a blocked slot, or has a pole outside the places that I restricted it to. A
   layout is only valid if it keeps this rule, as well as rules 1 to 3.
9. In every answer that I get, no new breaker can be lifted. A lift is a move to a smaller row
   number, in any column, that gives a valid layout and leaves every phase's total as it is.

## Other rules
- Two singles are never combined into a tandem unasked. A single always takes a slot of its own.
- A multipole breaker's poles keep their order, and run down the column as they were given.
- An installed breaker that breaks a rule refuses the job, and is named. If it breaks several, any of
  them may be given as the reason.
- If the breakers won't fit, the first new one that has no place even by itself is named. A breaker
  with more poles than the panel has phases has no place.
- A phase with no load, or with no slots, counts as the lightest, at 0.
- Names are only labels, and may repeat.
- When layouts tie, any that keeps rule 9 may be chosen, but the same job always gets the same one.
- The command refuses a JSON field that it doesn't know, since it may be a misspelling. It also
  refuses `null` for any field, including `blocked`, `only` and the lists in `only`.
