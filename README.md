# spillodds

Estimates how likely a reservoir's spillway is to run. It runs a C level-pool routing program, `levelpool`, once for each member of an inflow ensemble, several at once, and kills any run that overstays its timeout. It reports each member's peak level, and the odds of a spill over the members that completed.

## Build and run

    stet release -o out/spillodds
    cc -O2 -o out/levelpool router/levelpool.c -lm

    out/spillodds --router out/levelpool --storage example/storage.txt \
      --outflow example/outflow.txt --start-level 102 --crest 105 example/members

That prints:

    member  peak (m)  outcome
    m1.txt   103.669  dry
    m2.txt   105.178  spill
    m3.txt   105.544  spill
    m4.txt   106.569  spill
    m5.txt   107.297  spill

    Crest: 105.000 m
    Spill odds: 80.0% (4 of 5 completed members)
    Excluded: 0 of 5 members

Everything in the members' folder is a member, unless its name begins with a dot. `--jobs N` sets how many run at once (one for each core by default), and `--timeout 90s` how long each may take (60 s by default).

A member is excluded if its run timed out, was killed or failed, or if its output was truncated or garbled. Its row says which, and gives the largest level that it printed before then. Standard error has a log line for each member, with any error or warning from the router.

The exit code is 0 if every member completed, 1 if any was excluded, and 2 if there's no report.

## The router and its files

    out/levelpool example/storage.txt example/outflow.txt example/members/m1.txt 102

It prints the time in seconds and the level in metres for each step, and then `END` and the number of levels. Output without that last line is truncated.

| File | Its lines |
|-|-|
| storage | A level (m) and the storage (m³). Both rise from row to row. |
| outflow | A level (m) and the outflow (m³/s). The level rises, and the outflow never falls. |
| hydrograph | First the step in whole seconds and the number of flows, and then each flow (m³/s). |

`#` begins a comment, and the last line needs a line ending too. Tables are interpolated linearly. If a flood rises above one, its last segment is extended, and the router warns of that.

## What's proved

For any bytes that a run prints, in chunks of any size:

- A member's peak is the largest level on the whole lines that it printed, and a line in the router's form is read as exactly its level.
- A member completes exactly when its run exits with 0, and its output is one or more levels followed by an END line that counts them. Every other member is excluded, and is never dry.
- A completed member spills exactly when it printed a level above the crest.
- The counts of spilling, completed and excluded members are right. The odds are spilling over completed to the nearest 0.1%, and never round to 0% if a member spilled, or to 100% if one was dry.
- There's one result for each member's name, in order, and each run is given the timeout that was asked for.

These are only tested: the C router, listing the members, starting and killing the runs, keeping each run's output and exit status with its own member, recognizing END lines and garbled lines, and the text of the report and the log.
