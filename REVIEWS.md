# Reviews

## 2027-01-07, of cd06664

One minor bug, in the log. I found no wrong peak, outcome, odds, outlook or exit code.

### Bug: the log can lose the end of a run's errors, where the router says what went wrong

Build as in README.md. Then wrap the router in a script that prints some Latin-1 text first:

    cat > wrap <<'EOF'
    #!/bin/sh
    for i in $(seq 45); do printf 'd\351bit \351lev\351 %d m\263/s\n' $i; done >&2
    exec out/levelpool "$@"
    EOF
    chmod +x wrap
    mkdir bad
    printf '3600 3\n20\n-999\n20\n' > bad/m1.txt
    out/spillodds --router ./wrap --storage example/storage.txt \
      --outflow example/outflow.txt --start-level 102 --crest 105 bad

- **Right answer:** The log line ends with `levelpool: ./bad/m1.txt:3: the flow is negative`. The run writes 939 bytes of errors. NOTES.md says that the log keeps the last 1,000, and README.md that the line has any error or warning from the router.
- **What it did:** The line ends `36 m�/s\x0ad..."`. The last nine lines of the script's text are gone, and so is all of the router's message. The report is right.
- Valid UTF-8 can lose its last few bytes too. With `for i in $(seq 200); do printf '日本語'; done >&2; printf 000 >&2` as the script's second line, the log line ends `the flow is nega..."`.

### For the owner to decide

I saw each of these. None breaks the spec, but each could mislead a user. The first five give wrong odds with exit code 0 and no warning.

1. **A folder that's replaced during a forecast mixes two deliveries.** No page mentions this. With `latest` linked to a cycle of four spilling members, and relinked to one of four dry members after two had started, the report was 50.0%. A changed table stops the report. Should a changed folder?
2. **A table that's changed and then put back** mixes two reservoirs. Four equal members that all spill gave 50.0%, when the outflows were ten times larger for a second.
3. **Swapped tables** on the example, with `--start-level 90`, give a plain 0.0%.
4. **A crest that's above both tables,** as with `--crest 150` for 105, gives a plain 0.0% in place of 80.0%.
5. **A member that's there twice counts twice.** A copy named `m1.txt.bak` takes the example from 80.0% to 66.7%. A folder of links to another folder's files doubles their weight, though a link to the folder itself doesn't.
6. **A folder that's given twice** gives a report and exit code 0, and only the log tells of it. So `east east`, as a slip for `east west`, passes for a smaller ensemble. This is the open question in NOTES.md.
7. **A failed delivery that leaves just a README** isn't refused as having no members. The README is one excluded member, so there's a report, and the exit code is 1.
8. **Pooled cycles share one time zero and one starting level.** `--hours` and the Earliest lines count from each hydrograph's own first flow, so an older cycle has to be trimmed by hand to begin with the newest. README.md suggests `cycles/*`, and doesn't say so.
9. **A wrapper with `exec > >(tee log)`** had 10 of 50 healthy members excluded. NOTES.md warns of it, and README.md doesn't.
10. **Too many `--jobs` for the open-file limit** gives no report, and doesn't just run fewer at once. 400 slow members with `--jobs 500` did that under `ulimit -n 1024`.

### What I tried

- **Folders:** links, `link/..`, extra slashes, repeats, one inside another, empty and missing ones in each order, and names with dashes, spaces, control characters and invalid UTF-8. With one folder, 13 commands gave the same report, log and exit code as the build from before the ticket.
- **Runs:** a peak at the crest and 1 mm above it; garbled output; runs that fail after END, hang, stop themselves, close their output, leave a daemon or kill their parent; and a long healthy run among 30 endless ones. No run outlived the command when it got KILL, HUP or INT.
- **Streams and options:** a closed or full log, a closed standard output, both on one file or socket, tables given as pipes, routers that can't be started, and extreme levels, hours, jobs and timeouts.
- **The router:** over 1,000 random reservoirs agreed with a model of my own, to the millimetre.
- **Size:** 40,000 members took 55 s. 1,000 members in 20 folders, with 601 levels and 361 hours, took 6 s.

## 2027-01-07, of 0adc76c

A second review of the same code, looking where the first didn't. I found no new bug. The log's bug above hasn't been mended.

### For the owner to decide

I saw each of these, on the example's tables with `--start-level 102 --crest 105`. An owner could have wanted any of them. The first six give misleading odds with exit code 0 and no warning.

1. **A storage table that doesn't go low enough makes up water.** The level is held at the table's first row, as NOTES.md says, even if that row has water in it. I put 40 flows of 5 m³/s before each of the example's floods. The whole table gave 40.0%, and its rows from 102 m up gave 80.0%. `m2.txt` went from 102.447, dry, to 105.202, spill. Rising above a table draws a warning. Should falling below one?
2. **A delivery that's still arriving passes for a smaller ensemble.** With only `m1.txt` there at the start, and the other four copied in during its run, the report was 0.0% of 1 member in place of 80.0% of 5. Rule 14 is only enforced for a folder that's missing or empty.
3. **A forecast that ends while the level is still rising is plain dry.** The example's first six flows, with 6 in the header, gave 0.0%, and 0.0% to 0.0% at `end`. `m5.txt` ended at 104.315, and goes on to 107.297. Only asking for a later hour shows the doubt. The oldest of several pooled cycles is the likeliest to end too soon.
4. **A step that's written in hours is read as seconds.** `3 21` for `10800 21` in the example's members gave 0.0%. The report doesn't show how long a forecast is.
5. **A spill between two long steps is missed.** The flows 20, 232, 20 and 20, a day apart, peak at 104.995, dry. The same flood, interpolated to hours, peaks at 105.021, spill. In 400 random floods at each step, peaks without a warning were too low by up to 22 mm at 3 hours, 95 mm at 6 hours and 385 mm at 12 hours, against steps of 10 minutes.
6. **`cycles/*` takes in a backup of a folder.** With the example's two folders and a copy of the second named `12z~`, the odds were 66.7% in place of 71.4%. A member with such a name is passed over.
7. **One run that reads the terminal loses the whole report.** No page mentions this. The wrapper was `out/levelpool "$@" || { read answer < /dev/tty; exit 1; }`, and I added one bad member to the example. From a terminal, five members completed, and then the command said `can't run ./ask: it needs a terminal` and exited with 2. With no terminal, it excluded that member and reported 80.0%. Should it always?
8. **Many more `--jobs` than cores can time out every healthy run.** On 4 cores, with `--timeout 3s`, 64 members that each take 0.9 s all completed by default, and were all excluded with `--jobs 64`.

### What I tried

- **Terminals:** a log that's held by Ctrl-S, a background job under `stty tostop`, and runs that read their input or the terminal.
- **How it's started:** with signals ignored or blocked, an empty environment, a closed input, a child of its own already running, streams that append or go through `>(…)`, tables given as `/dev/stdin` or `/dev/fd/3`, and mistyped or repeated options.
- **Members:** a pipe, a subfolder, broken and looping links, `/dev/zero`, CR and CRLF endings, UTF-16, gzip, a hydrograph that's in its file twice, the command's own report and log, and 36 odd names. Each had the right outcome.
- **Runs:** among 300 that print without end, a 5 s timeout still killed on time. One run's detached helper outlived the ends of the others. 2,000 timeouts under `ulimit -n 256` left no process behind. 15 forecasts with `--jobs 200` matched the one with `--jobs 1`.
- **Size:** 10,000 folders, each given twice, took 8 s. Endless output took 3 MB, whether for 2 s or 20 s. 1,000 members with 1,441 flows, 1,001 levels and 361 hours took 8 s. With a level for every millimetre of 10 m and no hours, they took 60 s, against 4 s for every centimetre.
