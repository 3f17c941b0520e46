# Notes

## Open questions about the spec
- **Which delays are "along the chain"?** All of them: the derived feature's that is being computed, the raw feature's at the far end, and each one between. Leaving out either end would give a later cutoff, so this is the reading that can't leak.
- **Is a value stamped exactly at the cutoff allowed?** Yes, since the spec only rules out values from after it.
- **What if a lookup returns a value from after its cutoff anyway?** The whole call fails. Dropping the value would hide a lookup that can't be trusted.
- **Are raw features part of the output?** No. The spec asks for every derived feature, so a raw one is only fetched for those that use it.

## Rules that must always hold
1. Each lookup's cutoff is exactly my label time minus the delays along the chain that led to it.
2. My model never learns from the future: no value from after a cutoff gets into a feature.
3. A definition that refers to itself, directly or through others, is rejected before anything is fetched or computed.
4. I get every derived feature at every label time, or else a failure, and never part of a table.
5. The report shows the cutoffs that were really used, and a real chain for each.
6. A lookup can't change my stored history or my definitions.
