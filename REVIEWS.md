# Reviews

## 2027-01-07, at 8a205d0

**No bug found.**

### What was tried
- 5,000 random plans and histories, against a separate model in Python, with both of the README's lookups. They had shuffled definitions, delays of a microsecond, many ties, late records, corrections, withdrawals, and repeated and shuffled label times. All 81,363 values agreed, filled ones included.
- Sums and averages of the largest and smallest floats, infinities and NaN. The first and last Moment, the longest delay and window, the text of traces with odd delays, an empty plan, and empty and non-ASCII names.
- Filling a million rows that are sorted, reversed, shuffled or tied, with values that are tiny, huge or NaN. It added 0.06 to 0.55 s a column.
- Lookups that try to change history through a shared provider, an `atomic` block, a task, a cleanup, a `Frozen` value or a renamed file. None compiles.

### For the owner to decide
README.md or NOTES.md names each of these, so none is counted as a bug. Each could hurt a user.
1. **A withdrawal or a correction with no arrival time is silently ignored if its record has one.** Record 1, at hour 1, is 10 and arrived at hour 1. Add `Observation.withdrawal(hour(1), 1)`, or a version of 20 with no arrival time. At hours 2 and 5, the latest value and the sum are still 10. The arrival time is optional in `withdrawal`, so it's easy to leave out. Should such an answer be refused?
2. **A withdrawal that's dated when it happened cancels nothing.** With the same record, `Observation.withdrawal(hour(3), 1, hour(3))` leaves 10 at hour 5, since a record is known by its time as well as its ID. There's no warning.
3. **`search` on an unsorted history gives wrong values, with no warning.** With values 3, 2 and 1 at hours 3, 2 and 1, in that order, the latest value at hours 1, 2 and 3 is missing, 1 and 1, where it should be 1, 2 and 3. A day's sum at hour 1 is 0, and should be 1. Nothing leaks from the future.
4. **A gap before its column's first real value stays missing.** With a price of 10 at hour 1, filling at hours 0 and 1 gives missing and 10. That keeps the future out, but a trainer that refuses gaps still refuses the table. This is the open question in NOTES.md.
5. **A latest value can take minutes if records arrive late, even with `search`.** A million rows over a million records, a minute apart, take 0.2 s if each arrives on time, 5 s if a day late, and 130 s if 30 days late. If the whole history arrived after the last label time, as in a bulk import, 50,000 rows take 4 s and 100,000 take 16 s. For a latest value, the plain lookup took 27 to 55 s on 100,000 rows, where the README says about ten. A rolling sum took 13 s.
6. **A small plan can fill memory.** 45 definitions, in 22 layers whose chains all have different total delays, took 1.2 GB and 3 s in `Plan.new`. There's no limit to refuse a larger one.

### What's called proved
These slips were made in a scratch copy. Each left every claim proved, and each was caught by the tests. README.md now calls those parts only tested.
- The package wraps the caller's lookup, to drop its zeros, or to ask it for later arrivals and hide their arrival times. No claim says that the function which reaches `call_lookup` is the caller's own.
- A NaN is left out of an average's sum. The claim adds up with the same helper as the code.
- `compute_filled` gives a `FillError` with the wrong name and reason. Only its helper claims those.
