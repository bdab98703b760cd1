# spillodds

spillodds tells the hydrologists who manage a flood-control reservoir how likely its spillway is to run. They give it an ensemble, which is a set of possible forecasts of the inflow. Each of those is called a member.

The command runs a routing program, the router, once for each member, to work out how high the water would rise. It runs several at once, and kills any run that takes too long. It then reports each member's peak level, and the odds of a spill over the members that completed. The router, `levelpool`, is a C program that comes with it.

## A first forecast

You need `stet` and a C compiler. Build both programs from the top of the project:

```sh
stet release -o out/spillodds
cc -O2 -o out/levelpool router/levelpool.c -lm
```

The example has a reservoir's two tables and a folder of five members. This forecast starts with the water at 102 m, and the spillway's crest is at 105 m:

```sh
out/spillodds --router out/levelpool --storage example/storage.txt \
  --outflow example/outflow.txt --start-level 102 --crest 105 example/members
```

That prints:

```text
member  peak (m)  outcome
m1.txt   103.669  dry
m2.txt   105.178  spill
m3.txt   105.544  spill
m4.txt   106.569  spill
m5.txt   107.297  spill

Crest: 105.000 m
Spill odds: 80.0% (4 of 5 completed members)
Excluded: 0 of 5 members
```

A member spills if its peak, in whole millimetres, is above the crest. Here four of the five do, so the odds are 80%. You'll also see a log line for each member as it ends. The log goes to standard error, and the report to standard output.

`--jobs N` sets how many members run at once, which is one for each core by default. `--timeout 90s` sets how long each may take, which is 60 s by default.

Read the [limits](#limits) before you rely on a forecast of your own.

## The input files

A forecast needs three kinds of text file. In each, `#` begins a comment, and the last line needs a line ending too.

| File | What it holds | Example |
|-|-|-|
| The storage table | Each line has a level (m) and the storage (m³). Both rise from row to row. | `example/storage.txt` |
| The outflow table | Each line has a level (m) and the outflow (m³/s). The level rises, and the outflow never falls. | `example/outflow.txt` |
| A member's hydrograph | The first line has the step in whole seconds and the number of flows. Each line after it has one inflow (m³/s). | `example/members/m1.txt` |

Each table has to be a plain file or a link to one, and not a pipe or a device. If one isn't, or can't be read, nothing is run, and a message names it.

Put the hydrographs in a folder. Everything in it is a member, unless its name begins with a dot or ends in `~`.

## Reading the report

A member is **excluded** if its run timed out, was killed or failed, or if its output was truncated or garbled. It's then left out of the odds, and never counts as dry. Its row gives the reason, and the largest level that it printed before then. If that's above the crest, the row says so, and the summary counts such rows, as in `Excluded: 1 of 2 members, 1 already above the crest`. Any error from the router is in the member's log line.

A member has a **warning** if it completed, but the router, or a script that wraps it, wrote anything but blank space to standard error. Its row reads `dry, with a warning` or `spill, with a warning`, and its log line has the message. The report then ends with a line such as `Warnings: 2 of 5 completed members (see the log)`. Warnings don't change the odds or the exit code.

The exit code is 0 if every member completed, 1 if any was excluded, and 2 if there's no report.

## Several folders

To pool the ensembles of several weather centres or forecast cycles, give each one's folder, as in `east west` or `cycles/*`.

```sh
out/spillodds --router out/levelpool --storage example/storage.txt \
  --outflow example/outflow.txt --start-level 102 --crest 105 example/members example/earlier
```

That prints:

```text
member                  peak (m)  outcome
example/members/m1.txt   103.669  dry
example/members/m2.txt   105.178  spill
example/members/m3.txt   105.544  spill
example/members/m4.txt   106.569  spill
example/members/m5.txt   107.297  spill
example/earlier/m1.txt   103.894  dry
example/earlier/m2.txt   105.412  spill

Crest: 105.000 m
Spill odds: 71.4% (5 of 7 completed members)
Excluded: 0 of 7 members
```

There's one report, with one summary and one outlook. Members weigh the same, so a larger folder weighs more. The rows go folder by folder, in the order given. `--jobs` is shared by all the folders, and none waits for the one before it.

With several folders, a member's name is its folder as it was written, less any slashes at its end, then a slash and its own name. The rows, the log and the Earliest lines all use it.

If any folder can't be listed or has no members, nothing is run, the exit code is 2, and a message names the first such folder. A folder that's given again, under any spelling or through a link, isn't refused. It only counts where it's first given, and the log warns of the repeat.

## An outlook: how high, and how soon

Either of two options adds an outlook after the report. Each takes a list with commas, and if it's given twice, the lists are joined. An empty or bad item gives exit code 2, and nothing is run.

- `--levels 104,107.5` gives more levels, each written as the crest is. The crest is always among them.
- `--hours 12,24` gives whole hours from time zero, from 0 to 100000.

For example:

```sh
out/spillodds --router out/levelpool --storage example/storage.txt \
  --outflow example/outflow.txt --start-level 102 --crest 105 \
  --levels 107 --hours 22 example/members
```

That prints:

```text
member  peak (m)  outcome
m1.txt   103.669  dry
m2.txt   105.178  spill
m3.txt   105.544  spill
m4.txt   106.569  spill
m5.txt   107.297  spill

Crest: 105.000 m
Spill odds: 80.0% (4 of 5 completed members)
Excluded: 0 of 5 members

level (m)  by (h)   above   odds  range over all members
  105.000      22  1 of 5  20.0%  20.0% to 60.0%
  105.000     end  4 of 5  80.0%  80.0% to 80.0%
  107.000      22  0 of 5   0.0%  0.0% to 0.0%
  107.000     end  1 of 5  20.0%  20.0% to 20.0%

Earliest above 105.000 m: m5.txt, after 18:00:00
Earliest above 107.000 m: m5.txt, after 27:00:00
```

A member is **above** by an hour if it printed a higher level with a time at or before that hour. For `end`, any time counts. Nothing is interpolated. `above` and `odds` are over the completed members only, so the crest's `end` row has the spill odds.

The **range** shows what the runs leave unsettled, and is over all members, excluded ones too. It goes from the share that are above to the share that aren't clear.

- A completed member is clear at an hour if it printed a level with a time at or after that hour, and isn't above by the earliest such time. So it isn't clear if its forecast ends sooner, or if it crosses in the step that spans the hour.
- At `end`, a completed member is clear if it isn't above.
- An excluded member is never clear.

The example's steps are three hours long. One member is above the crest by hour 22, and two more cross between hours 21 and 24, perhaps before 22 and perhaps after. So that range goes from one member in five to three.

Each **Earliest** line has the earliest time at which any member printed a higher level, and a tie goes to the first in the report. An excluded member reads `m5.txt (excluded), after 18:00:00`. If no member printed one, the line ends `none seen`.

## If the files change during a forecast

Each run reads the files for itself, so a change could mix two reservoirs or two deliveries of members in one report. The command therefore reads the tables and the members before the first run, and again after the last. If they differ, the log is written but there's no report.

- Each table has to have the same bytes. A message names any that doesn't, or that can no longer be read.
- Each folder, as it was written, has to have the same members with the same bytes. A message names the first folder that differs or can't be listed.
- Hidden files and names that end in `~` don't matter, and nor does writing the same bytes again. A repeated folder isn't looked at again, even if it's a link that leads somewhere else by the end.
- A member that's a readable plain file at neither time, such as a pipe or a subfolder, counts as unchanged.

## The router and its warnings

To see one member's levels, run the router by hand. Give it the two tables, the hydrograph and the starting level:

```sh
out/levelpool example/storage.txt example/outflow.txt example/members/m1.txt 102 | tail -n 3
```

That prints:

```text
205200 103.365
216000 103.310
END 21
```

The router prints the time in seconds and the level in metres for each step, and then `END` and the number of levels. Output without that last line is truncated. It uses the level-pool method, and interpolates the tables linearly.

It has four warnings, and the member still completes after any of them.

- **The level rose above a table.** The table's last segment was extended.
- **The level fell below the storage table.** If any step would have gone below the table, the level is held at its first row. That makes up water, and draws the warning once, unless that row's storage is zero. Resting on that row draws no warning.
- **The step is too long,** so levels may overshoot. A step is too long if it's over twice the reservoir's response time, and moves the level by a millimetre or more. The router only warns of one that begins or ends at the largest level that it prints.
- **The level is still rising at the end,** so the real peak may come later. That means that the last printed level is higher than the one before. A last step that's too long doesn't count, since a nearly empty dam's level bounces. A single flow draws no warning.

## Limits

These mistakes in the inputs can give misleading odds, with nothing to tell you so:

- Swapped tables can go unnoticed, so check which is `--storage` and which is `--outflow`. They often draw a warning, but not if the reservoir starts empty, since the level then never moves by a millimetre. With the example's tables swapped and `--start-level 90`, the report is a plain 0.0%.
- The crest isn't checked against the tables.
- A step that's written in hours is read as seconds.
- A peak between two long steps is missed, perhaps with no warning.
- A flood that hasn't begun by the end of its hydrograph goes unnoticed.
- A delivery that has stalled goes unnoticed, and passes for a smaller ensemble, so check the number of members.
- A copy of a member, such as `m1.txt.bak`, is a member too, and counts in the odds. In the same way, `cycles/*` takes in a backup of a folder, even one whose name ends in `~`.
- Pooled cycles share one time zero and one starting level, so an older one has to be trimmed by hand to begin with the newest.
- A change to a table or a member goes unnoticed if it's undone before the end of the forecast.

These can give a needless warning, exclude a healthy member or stop the report:

- A nearly empty dam's level can bounce by under a millimetre, and still draw the warning of a rising level.
- A run that reads the terminal stops the report.
- When a run exits, anything that it left running is killed at once. So a script that wraps the router has to wait for its own filters, or members may be excluded as truncated. `levelpool "$@" | tee log` waits, and `exec > >(tee log)` doesn't.
- Many more `--jobs` than cores can time healthy runs out, or use up the open files, which stops the report.

## What's proved

The command is written in Stet, whose compiler proves claims about a program for every input. In short, it's proved that the report and the outlook follow from what the runs printed and how they ended. The router's levels, the real timing of the runs and the log are only tested. `stet prove --thorough` checks the proofs, and `stet test --thorough --scripts` runs the tests.

For any bytes that a run prints, in chunks of any size:

- A line of up to 80 bytes is a level if it's digits, a space and a number of metres that's exact to the millimetre. It's an END line if it's `END`, a space and digits. Each is read as exactly its number, if that fits in 64 bits. Any other line is neither.
- A member's peak is the largest level on the whole lines that it printed.
- A member completes exactly when its run exits with 0, and its output is one or more levels followed by an END line that counts them. Every other member is excluded, and is never dry.
- A completed member spills exactly when it printed a level above the crest.

For any number of folders:

- If any folder can't be listed or has no members, nothing is run and the exit code is 2. They're tried in the order given, and the first failure ends the command.
- Everything that's listed in a folder is a member, unless its name begins with a dot or ends in `~`. The members go folder by folder, in the order given.
- A folder is passed over exactly when it repeats an earlier one, going by its device and inode numbers.
- With one folder, a member has its own name. With several, its name is its folder as it was written, less any slashes at its end, then a slash and its own name.
- The same runs give the same summary, and the same cells in each row of the outlook's table, whatever the members' names and order. That a member's run is the same in any folder is only tested.

For any number of members, whose runs overlap and end in any order:

- There's one run for each member, and no other. A member is judged by all that was read from its own run and by how that run ended, and never by another's. That the run is given the right files, and that its output and errors are captured, are only tested.
- Each run has its own timer, and is only killed as overdue once that has reached `--timeout`. That the timers keep real time, so that the kill is neither early nor late, is only tested.
- The report has a row for each member, in the order above, with its name, its peak, and whether it spilled, was dry or was excluded.
- A row says "with a warning" if its member completed, and anything but blank space was read from its run's standard error. No other completed member's row does.
- An excluded member's row ends with "already above the crest" exactly when it printed a level above the crest.
- The summary has the right counts of spilling, completed and excluded members, of those with a warning, and of those that were already above the crest. Its odds are spilling over completed to the nearest 0.1%, and never round to 0% if a member spilled, or to 100% if one was dry.
- A table or a member is looked at just before each read, and isn't read if it's seen to be anything but a plain file.
- Nothing is run until both tables have been read. A report is only printed if both were read again after the last run, and gave the same bytes.
- Each folder that isn't a repeat has its members' digests taken before the first run. A report is only printed if each was listed again after the last run, as it was written, and had the same members with the same digests. That a digest is the SHA-256 of all of the member's file, and that it's only left out for a member that isn't a readable plain file, are only tested.
- A report is only refused for a change if one of those tables or folders differed, or couldn't be read again.
- If the command gets as far as a report, it prints just the report of those runs, against the crest that was given, and then any outlook. It then exits with 0 exactly when every member completed, and otherwise with 1. If the report can't be written, it exits with 2.

For an outlook, whatever the runs print, with times of any size and in any order:

- There's one exactly when either option was given. Its levels are the crest and those in the lists, and its hours are those in the lists. Both rise, without repeats, and each level has a row for each hour and then for `end`.
- Each row's counts, odds and range follow the rules above, from the lines that count for each member's peak. Its percentages are rounded and worded as the spill odds are.
- Each Earliest line has the right member, mark and time, or says `none seen` exactly when no member printed a higher level.
- The crest's `end` row counts the members that spilled. The number of completed members that are above never falls with a later hour, or rises with a higher level.
- Killing runs or cutting them short never narrows a range: no more members count toward its low end, and no fewer toward its high end. That leaves out a run whose output is then whole and that exits with 0. It has completed, whatever it might have gone on to print.
- An hour's range only ends at 0.0% if every run exited with 0, printed a level at or after that hour, and printed no higher level by then.

The proofs stop at Stet's libraries. They rely on those to list and identify the folders, to read the files, to pass on all of a run's output and its ending without mixing runs up, and to kill a run when asked. They cover the cells of the report's and the outlook's tables, and not their headings, how they're lined up, or how a control character in a name is shown. They don't show that the command ends, or that it never panics. That it accepts good folders and tables is only tested.

## What's only tested

- The C router is only tested. Its levels and its warnings of a long step, a rising level and a fall below the table are compared with a separately written model's, on the example and on 200 generated reservoirs, and with answers worked out by hand. Each of its warnings is tested on both sides of its limit, and so are its main refusals.
- A test runs each example on this page as it's written, and compares what it prints.
- Tests check that the router is given the member's hydrograph, the tables and the starting level, and that its output and errors are captured.
- Tests check that overdue runs are killed on time, along with what they started, and that the timeouts stand still while the command is suspended.
- Tests check that no more than `--jobs` run at once over all the folders, and that no folder waits for the one before it.
- Tests check the messages that name a changed or unreadable table or folder, and that the log is still written. They also check the message that names a folder that can't be listed or has no members, and that giving no folder is refused.
- Reading the options is only tested, including their defaults and the items of `--levels` and `--hours`. So is the order of the names within a folder.
- Tests check that asking for an outlook leaves the runs and the log as they were, and that long lists don't slow the reading enough to time a run out.
- Tests check that a run keeps at most one time for each level and hour that was asked about, however much it prints. The program's real use of memory, with long output or large hydrographs, was only measured by hand.
- All of the log is only tested. So is the reason that a row gives for an exclusion, and that such a row is never marked with a warning.

It's checked at run time that every run has ended before the report is written. If one hadn't, the command would panic and give no report.

## Working on it

Start at `run` in `src/main.stet`. Each module begins by saying what it does, and its own tests are beside it. The tests in `src/main.tests` and `src/scenes/` run the whole command on a simulated machine, with a file for each subject. The scripts in `test/` run the built programs. NOTES.md has the rules that must always hold, and the smaller ones that this page leaves out.
