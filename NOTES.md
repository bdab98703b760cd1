# Notes

## Open questions
- **A run that passes the crest and is then cut short.** SPEC.md says both that a member spills exactly when its peak rises above the crest, and that a member whose run was cut short is excluded. Here it's excluded, as the odds are over completed members only. Since that can understate the odds, the report marks such a member as "already above the crest".
- **A flood that rises above the top of a table.** SPEC.md is silent. If the router stopped there, the largest floods would be excluded from the odds. So it extends the table's last segment and warns, and the member completes.

## Rules that must always hold
1. The spill odds are the spilling members divided by the completed members, and the report says how many members were excluded.
2. A completed member spills exactly when its peak, in whole millimetres, is above the crest. A peak at the crest is dry.
3. A member whose output stops partway, or whose run was killed, is excluded. It's never counted as dry.
4. Each member's peak is the largest level that its run printed.
5. Every member is run once, and is in the report once, with its own run's result.
6. A run that overstays its timeout is killed, and doesn't hold up the others.
