# Notes

## Open questions about the spec
- **Which delays are "along the chain"?** All of them: the derived feature's that is being computed, the raw feature's at the far end, and each one between. Leaving out either end would give a later cutoff, so this is the reading that can't leak.
- **Is a value stamped exactly at the cutoff allowed?** Yes, since the spec only rules out values from after it.
- **What if a lookup returns a value from after its cutoff anyway?** The whole call fails. Dropping the value would hide a lookup that can't be trusted.
- **Are raw features part of the output?** No. The spec asks for every derived feature, so a raw one is only fetched for those that use it.
- **Must a lookup be able to query a database or a server?** It can't today. The compiler refuses `db.all` and a GET along with writes, which is what keeps rule 6. So history has to be in memory or in files. Allowing them would leave rule 6 to the caller's care.
- **Should a plan's size be limited?** It isn't, since each different cutoff is a value that the spec asks for. But 45 definitions, in layers whose chains all have different totals, take over 1 GB, and each further layer doubles that. A chain of n lagged features takes n² / 2 steps a row, which is 1 ms for 365 and 40 ms for 1,000. A limit would refuse such definitions before they use up memory, and would also refuse some that work.

## Rules that must always hold
1. Each lookup's cutoff is exactly my label time minus the delays along the chain that led to it.
2. My model never learns from the future: no value from after a cutoff gets into a feature.
3. A definition that refers to itself, directly or through others, is rejected before anything is fetched or computed.
4. I get every derived feature at every label time, or else a failure, and never part of a table.
5. The report shows the cutoffs that were really used, and a real chain for each.
6. A lookup can't change my stored history or my definitions.

## Other rules
- Of a source's values with the same time, the one that's later in the lookup's answer counts as newer.
- Values that are older than a window are ignored, so a lookup may return more of the past than it was asked for.
- NaN and infinities aren't treated as missing. They pass through sums and ratios as floats do.
- A rolling sum is rounded once, so it doesn't depend on the order of its values.
- A derived feature with no inputs is allowed, and makes no lookups.
- Every definition is checked, even a raw one that nothing uses. Only one fault is reported. It's the first bad delay or window, or else the first repeated name, the first unknown input, a cycle or delays that are too long, in that order.
- A label time that's given twice gets two rows, and is looked up twice.
- `explain` returns none for a raw feature or an unknown name, as `column` does.
