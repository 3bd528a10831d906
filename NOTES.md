# Notes

## Open questions about the spec
- **What is "daily runtime"?** It's taken to be the hours of a sample day for which the watch is on, time on the charger included. A watch that lasts from one charge to the next scores 24.
- **When is a shutdown "unexpected"?** When the cell still holds more than the study's `empty_percent` of its present capacity.
- **Does a watch restart by itself?** Here it stays off until it's next put on the charger. One that restarted would lose less runtime, but its first shutdown would come in the same month.
- **What about an alarm that's due while the watch is off?** It can't ring and mustn't be postponed, so it's counted as missed. So is one that a shutdown cuts short.
- **What about any other job that a shutdown cuts short?** It's counted as expired, and isn't tried again.

## Rules that must always hold
1. An alarm is never postponed: if the watch is on, it starts when it's due.
2. Every other job is counted exactly once, as run, waiting or expired.
3. A rule for postponing work acts only on what the watch could measure.
4. Lost capacity never returns.
5. Charge balances: what the cell began with and was given equals what it gave, lost and still holds.
6. A pulse that pulls the voltage under the cutoff shuts the watch down, however brief it is, and nothing else does but an empty cell.
