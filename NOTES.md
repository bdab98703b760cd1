# Notes

## Open questions
None.

## Rules that must always hold
1. The spill odds are the spilling members divided by the completed members. The report says how many members were excluded, and all of its counts agree with its rows.
2. A completed member spills exactly when its peak, in whole millimetres, is above the crest. A peak at the crest is dry.
3. A member whose output stops partway, or whose run was killed, is excluded. It never counts as dry, or as a spill, even if it had passed the crest.
4. Each member's peak is the largest level that its run printed. A level on a line that was cut off doesn't count.
5. Every member is run once, and is in the report once, with its own run's result.
6. A run that overstays its timeout, which counts from its own start, is killed at once with any processes that it started. It doesn't hold up the others.
7. A completed member that the router warned about is always marked and counted, and no other is. A warning never changes the router's levels, the odds or the exit code.
8. A member's log line ends with the last 1,000 bytes of its run's errors, not counting blank space at their end. Any of those that aren't UTF-8 are shown as `�`.
9. No report is printed if a table, or a folder's members, differ at the end from what they were at the start.
10. If any folder can't be listed or has no members, nothing is run. So a delivery that's missing altogether never passes for a smaller ensemble, though one that has stalled partway does.
11. The summary and the outlook's table are the same however the members are divided among folders, and in whatever order the folders are given.
12. Asking for an outlook changes nothing in the rest of the report, the log or the exit code.
13. The crest's `end` row has the summary's spill odds, and the odds never fall with a later hour or rise with a higher level.
14. Cutting any run short, or killing it, never raises the low end of an outlook's range or lowers its high end. That leaves out a run whose output is then whole and that exits with 0. It has completed, whatever it might have gone on to print.
15. Memory doesn't grow with the length of a run's output, or with the hydrographs' size.

## Other rules
- A table that's cut at the end of a line is just a shorter table.
- A level that's spelled `1e2` or `+1` is read as its value.
- While the command is suspended, as by Ctrl-Z, no run is killed and the timeouts stand still. Each suspension takes at most half a second from them.
- A member that printed no level has "-" for its peak.
- An output line of over 80 bytes, or a level with a fraction of a millimetre, is garbled. A crest or a starting level with such a fraction is refused.
- If no member completed, the odds are "unknown". Odds that would round to 0% or 100%, and aren't exactly that, are "under 0.1%" or "over 99.9%".
- Within a folder, members are reported in the byte order of their names. They're started in the report's order.
- Names begin with their folder whenever more than one is given, even if the others are repeats of the first.
- If nobody is reading the log, as under a pager, the runs carry on. The waiting lines are written when a later member ends, and all of them come before the report.
- If the router can't be started, even for one member, there's no report. Stopping the command kills its runs, and gives no report either.
- If both tables have changed by the end, both are named, and they come before any folder.
- A member that's a link has the bytes of what it leads to, wherever that is. A pipe or a subfolder that appears or vanishes changes its folder, as any member does.
- If a member is only unreadable for the moment, as when it's cut while the command reads it, there's no report, and a message names it. If that's at the start, nothing is run.
- The router rounds each level to the nearest millimetre for printing, and carries on from the unrounded one.
- The router refuses a negative flow, a hydrograph with more or fewer flows than it declares, a starting level outside the storage table, a byte-order mark, and a line of over 255 bytes before its comment.
- An outflow table that begins above the storage table has to begin with no flow.
- A step that would have gone below the storage table is warned of even if that's by far less than a millimetre. Up to a ten-millionth of a millimetre is put down to rounding.
- A last step that's too long, and isn't at the peak, draws no warning at all, even if it rises.
- An item of `--hours` is digits alone, so `012` is 12, and `+12`, `12.0` and `1e1` are refused. Neither list may have blank space in it.
- A level that comes after a garbled line or an END line still counts, for the peak and for the outlook.
- An "Earliest" line shows a control character in a name as the member's row does, and doesn't mention a warning.
