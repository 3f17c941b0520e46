# Reviews

## 2027-01-07, at 8a205d0

**No bug found.**

### What was tried
- 5,000 random plans and histories, against a separate model in Python, with both of the README's lookups. They had shuffled definitions, delays of a microsecond, many ties, late records, corrections, withdrawals, and repeated and shuffled label times. All 81,363 values agreed, filled ones included.
- Sums and averages of the largest and smallest floats, infinities and NaN. The first and last Moment, the longest delay and window, the text of traces with odd delays, an empty plan, and empty and non-ASCII names.
- Filling a million rows that are sorted, reversed, shuffled or tied, with values that are tiny, huge or NaN. It added 0.06 to 0.55 s a column.
- Lookups that try to change history through a shared provider, an `atomic` block, a task, a cleanup, a `Frozen` value or a renamed file. None compiles.

### For the owner to decide
README.md or NOTES.md names each of these, so none is counted as a bug. Each could hurt a user.
1. **A withdrawal or a correction with no arrival time is silently ignored if its record has one.** Record 1, at hour 1, is 10 and arrived at hour 1. Add `Observation.withdrawal(hour(1), 1)`, or a version of 20 with no arrival time. At hours 2 and 5, the latest value and the sum are still 10. The arrival time is optional in `withdrawal`, so it's easy to leave out. Should such an answer be refused?
2. **A withdrawal that's dated when it happened cancels nothing.** With the same record, `Observation.withdrawal(hour(3), 1, hour(3))` leaves 10 at hour 5, since a record is known by its time as well as its ID. There's no warning.
3. **`search` on an unsorted history gives wrong values, with no warning.** With values 3, 2 and 1 at hours 3, 2 and 1, in that order, the latest value at hours 1, 2 and 3 is missing, 1 and 1, where it should be 1, 2 and 3. A day's sum at hour 1 is 0, and should be 1. Nothing leaks from the future.
4. **A gap before its column's first real value stays missing.** With a price of 10 at hour 1, filling at hours 0 and 1 gives missing and 10. That keeps the future out, but a trainer that refuses gaps still refuses the table. This is the open question in NOTES.md.
5. **A latest value can take minutes if records arrive late, even with `search`.** A million rows over a million records, a minute apart, take 0.2 s if each arrives on time, 5 s if a day late, and 130 s if 30 days late. If the whole history arrived after the last label time, as in a bulk import, 50,000 rows take 4 s and 100,000 take 16 s. For a latest value, the plain lookup took 27 to 55 s on 100,000 rows, where the README says about ten. A rolling sum took 13 s.
6. **A small plan can fill memory.** 45 definitions, in 22 layers whose chains all have different total delays, took 1.2 GB and 3 s in `Plan.new`. There's no limit to refuse a larger one.

### What's called proved
These slips were made in a scratch copy. Each left every claim proved, and each was caught by the tests. README.md now calls those parts only tested.
- The package wraps the caller's lookup, to drop its zeros, or to ask it for later arrivals and hide their arrival times. No claim says that the function which reaches `call_lookup` is the caller's own.
- A NaN is left out of an average's sum. The claim adds up with the same helper as the code.
- `compute_filled` gives a `FillError` with the wrong name and reason. Only its helper claims those.

## 2027-01-07, at cac1e24

A second review of the same code, which looks where the first didn't. **It found one bug, of speed, and no wrong value.**

### Bug
**A latest value takes minutes if many records share a time, as they do when they're dated by the day.**
- **Input.** 30 days of orders, 10,000 a day, each with its own ID and dated at its day's midnight. None is late, corrected or withdrawn. There's a label time for each order, and the lookup is the README's fast one.
  ```stet
  plan = Plan.new([Feature.latest("p", "orders", 24h), Feature.lagged("last", "p", 0s)])
  labels = List.filled_by(300_000, i => Moment.epoch() + 24h + i * 8640ms)
  history = List.filled_by(300_000, i => {
    Observation { at: Moment.epoch() + (i / 10_000) * 24h, value: F64(i), id: i }
  })

  table = plan.compute(labels, request => request.search(history))
  ```
- **The right answer** is this table in a few seconds at most. It has just 30 different values, and the same table takes 0.09 s if each day's records are a microsecond apart. The README offers `search` for more than 100,000 rows, and for a latest value it only warns of withdrawn or late records.
- **What it did.** It gave the right table after **262 s**, built by `stet build`. That's 17 s without the IDs, and 20 s with 1,000 records a day. Arrival times don't help: 8,640 records a day that arrive through their day took 88 s.

### What else was tried
- The package added to a new program by `stet add`. That program ran, matched the five kinds of failure of `compute_filled`, and was released, and `stet prove deps` passed.
- 200 tasks that share one plan, with lookups that touch a file. Their tables equal those made one at a time. Also a lookup that calls `compute` itself, and one formula stored with two different arguments.
- 134,744 sums and as many averages of random floats, from the smallest to the largest and with many that cancel, against exact fractions. Every sum was exact, and every average within its last bit.
- 14 ways for a lookup to change files, among them a file or folder that was opened earlier, a rename and running `rm`. None compiles, and eight ways of only reading all do.
- IDs that differ only in their high bits, a million small calls, and filling 200 columns of 100,000 rows. All were quick. Calling `explain` or `column` for each of 50,000 columns took 5 s and 3 s.

### For the owner to decide
None of these breaks a stated rule, and each could hurt a user. The first review's six still stand.
1. **The README's lookup panics if a source has no history.** It reads `history[request.source]`, so a customer with orders and no refunds stops the program with `MissingKey`, unless an empty list was stored. The README suggests one call for each customer, and callers will copy that line.
2. **Amounts that cancel can give an enormous ratio, which filling then spreads.** Hour 1 has orders of 10.10, 20.20 and -30.30 and a refund of 5. As floats, those orders don't add up to 0, so the rate is -2.8e15 and not missing. With a rate of 0.25 at hour 2, a gap at hour 3 is filled with -1.4e15. Whole cents would avoid it, and the README doesn't say so.
3. **A correction whose time differs at all is counted beside its record.** Record 1 is 100 at hour 1. A version of 40 with the same ID, dated a second later, makes the sum 140, with no warning. A history without IDs that is loaded twice also counts twice, so one order of 100 sums to 200.
4. **A withdrawal and a version that arrived together are decided by their order in the answer.** Record 1 is 100, and both it and its withdrawal arrived at hour 1. The sum is 0 in that order, and 100 in the other. The README gives this rule, but also says that a lookup may answer "in any order". It matters if arrivals are dated by the day or by the batch.
5. **A correction with no arrival time leaks into the past if its record has none either.** Record 1 is 100 at hour 1, and is corrected to 40 at hour 9. With that arrival time the sum at hour 2 is 100, and without it, 40.
6. **A row that's computed alone is never filled.** With a rate of 0.25 at hour 1, the gap at hour 2 is 0.25 in a table of both hours, and missing in a table of hour 2 alone. So a model that's trained on a filled table meets gaps when it's served a row at a time.
7. **A long window takes minutes, even with `search`.** A 30-day sum over records a minute apart, at 100,000 label times, took 31 s, or 233 s if the records have IDs. The README's times stop at a window of 1,440 values, or 60 with IDs.
