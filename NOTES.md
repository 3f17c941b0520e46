# Notes

## Open questions about the spec
None.

## Rules that must always hold
1. Each lookup's cutoff is exactly my label time minus the delays along the chain that led to it, including those at both ends.
2. My model never learns from the future. Nothing from after a lookup's cutoff affects its value, and nor does anything that arrived after its known-by time, which is its cutoff plus its raw feature's own delay. So adding records, corrections or withdrawals that arrived after a label time never changes that row.
3. A definition that refers to itself, directly or through others, is rejected before anything is fetched or computed.
4. I get every derived feature at every label time, or else a failure, and never part of a table.
5. The report shows the cutoffs that were really used, and a real chain for each.
6. A lookup can't change my stored history or my definitions.
7. A record counts at most once in a value, as its newest version known by then, and not at all if that is a withdrawal. Its versions are the observations with its source, time and ID, and every withdrawal has an ID and an arrival time.
8. Filling never changes a value that wasn't missing, or a column that I didn't name. It averages rows as each was known, so a record that was since corrected or withdrawn still counts through those rows.
9. The order in which I give the label times doesn't change any row's values.
10. The fast lookup gives the same table as the plain one, for any history in any order.

## Other rules
- Among observations with the same time, a corrected record takes its place from the version that counts.
- A withdrawal's `value` is never used.
- A lookup may return more of the past than it was asked for, and what's older than the window is ignored.
- A withdrawal, or an observation that's older than the window, fails the call like any other if it wasn't known yet. The failure names the answer's first from after the cutoff, or else its first late arrival.
- A `Request` that a program builds without a known-by time accepts every arrival.
- The sum in a rolling sum or an average is exact until it's rounded once, so it doesn't depend on the order of its values. Finite values never average to infinity.
- NaN and infinities pass through sums, ratios and averages as floats do.
- A derived feature with no inputs is allowed, and makes no lookups.
- Every definition is checked, even a raw one that nothing uses. Only one fault is reported. It's the first bad delay or window, or else the first repeated name, the first unknown input, a cycle or delays that are too long, in that order.
- A label time that's given twice gets two rows, and is looked up twice.
- The names to fill are checked even if there are no label times, and the failure is for the first bad one.
