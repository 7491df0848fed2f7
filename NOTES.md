# Notes

## Open questions
- **May two single circuits be combined into a tandem to make room?** We say no. The user supplies
  breakers, so a tandem is given with its two circuits, and a single always takes a slot of its own.
- **May a multipole breaker's poles be reordered for a better balance?** We say no. Each pole has its
  own load, and they run down the column in the order given, since that order can set which way a
  motor turns.
- **What if an installed breaker already breaks a rule,** such as a tandem in a slot that doesn't
  accept one? We refuse the job and name the breaker, since a typing mistake is the likeliest cause.
- **Should a search stop by itself after a while?** We say no. The spec prefers the smallest gap, so
  a rare job runs for minutes or more unless the caller limits its steps. A default limit would
  answer such a job in seconds, but maybe with a larger gap, marked as not optimal.
- **Is there a largest job?** We refuse none for its size. Memory grows with the square of the number
  of new breakers, so 8,000 of them need over 6 GB. A limit would refuse such a job with a message.

## Rules that must always hold
1. My installed breakers stay exactly where they are, and each new breaker is placed once.
2. No slot holds two breakers, and a tandem only goes in a slot that accepts one.
3. Linked poles sit in adjacent slots of one column, each on a different phase.
4. I'm never told that my breakers won't fit when some arrangement holds them.
5. No valid layout has a smaller gap between its heaviest and lightest phases than the one I get.
6. Each phase's total is the sum of the loads that are on it.

## Other rules
- A phase with no load, or with no slots, counts as the lightest, at 0.
- Names are only labels. They may repeat, and they never affect where a breaker goes.
- When layouts tie, any of them may be chosen, but the same job always gets the same one.
- Rule 5 is only relaxed if the caller limits the search's steps, and the answer then says so.
- A job whose loads add up to more than 10^18 is refused, so that no total can overflow.
- A breaker with more poles than the panel has phases is reported as not fitting.
- The command refuses a JSON field that it doesn't know, since it may be a misspelling.
