# Notes

## Open questions about the spec
None.

## Rules that must always hold
1. Each lookup's cutoff is exactly my label time minus the delays along the chain that led to it, including those at both ends.
2. My model never learns from the future: no value from after a cutoff gets into a feature.
3. A definition that refers to itself, directly or through others, is rejected before anything is fetched or computed.
4. I get every derived feature at every label time, or else a failure, and never part of a table.
5. The report shows the cutoffs that were really used, and a real chain for each.
6. A lookup can't change my stored history or my definitions.
7. Nothing that arrived after a lookup's known-by time affects its value. That time is its cutoff plus its raw feature's own delay. So adding records, corrections or withdrawals that arrived after a label time never changes that row.
8. A record counts at most once in a value, as its newest version known by then, and not at all if that is a withdrawal. Observations with the same source, time and ID are versions of one record. A filled value is an average of rows as each was known, so a record that was since corrected or withdrawn still counts through those rows.
9. Filling never changes a value that wasn't missing, or a column that I didn't name.
10. The order in which I give the label times doesn't change any row's values.
11. The fast lookup gives the same table as the plain one, for any history in any order.
12. Every withdrawal has an ID and an arrival time.

## Other rules
- Of a source's observations with the same time, the later arrival is newer, and one with no arrival time is older than any that has one. If they still tie, the one that's later in the lookup's answer is newer.
- A corrected record takes its place in that order from the version that counts.
- A value at the cutoff counts, and so does one that arrived at the known-by time.
- Values that are older than a window are ignored, so a lookup may return more of the past than it was asked for.
- An answer fails the call if any observation in it is from after the cutoff or arrived after the known-by time, even a withdrawal or one that's older than the window. The failure names the answer's first from after the cutoff, or else its first late arrival.
- A withdrawal's `value` is never used.
- A `Request` that a program builds without a known-by time accepts every arrival. So to compare one with a real request by `==`, give it `known_by`.
- NaN and infinities aren't treated as missing. They pass through sums and ratios as floats do.
- A rolling sum is rounded once, so it doesn't depend on the order of its values.
- A derived feature with no inputs is allowed, and makes no lookups.
- Every definition is checked, even a raw one that nothing uses. Only one fault is reported. It's the first bad delay or window, or else the first repeated name, the first unknown input, a cycle or delays that are too long, in that order.
- A label time that's given twice gets two rows, and is looked up twice.
- `explain` returns none for a raw feature or an unknown name, as `column` does.
- The names to fill are checked before any lookup is made, even if there are no label times. The failure is for the first bad one.
- An average's sum is exact until it's rounded once, and finite values never average to infinity.
