# Reviews

## 2027-01-07, of cd06664

One minor bug, in the log. I found no wrong peak, outcome, odds, outlook or exit code.

### Bug: the log can lose the end of a run's errors, where the router says what went wrong

Build as in README.md. Then wrap the router in a script that prints some Latin-1 text first:

    cat > wrap <<'EOF'
    #!/bin/sh
    for i in $(seq 45); do printf 'd\351bit \351lev\351 %d m\263/s\n' $i; done >&2
    exec out/levelpool "$@"
    EOF
    chmod +x wrap
    mkdir bad
    printf '3600 3\n20\n-999\n20\n' > bad/m1.txt
    out/spillodds --router ./wrap --storage example/storage.txt \
      --outflow example/outflow.txt --start-level 102 --crest 105 bad

- **Right answer:** The log line ends with `levelpool: ./bad/m1.txt:3: the flow is negative`. The run writes 939 bytes of errors. NOTES.md says that the log keeps the last 1,000, and README.md that the line has any error or warning from the router.
- **What it did:** The line ends `36 m�/s\x0ad..."`. The last nine lines of the script's text are gone, and so is all of the router's message. The report is right.
- Valid UTF-8 can lose its last few bytes too. With `for i in $(seq 200); do printf '日本語'; done >&2; printf 000 >&2` as the script's second line, the log line ends `the flow is nega..."`.

### For the owner to decide

I saw each of these. None breaks the spec, but each could mislead a user. The first five give wrong odds with exit code 0 and no warning.

1. **A folder that's replaced during a forecast mixes two deliveries.** No page mentions this. With `latest` linked to a cycle of four spilling members, and relinked to one of four dry members after two had started, the report was 50.0%. A changed table stops the report. Should a changed folder?
2. **A table that's changed and then put back** mixes two reservoirs. Four equal members that all spill gave 50.0%, when the outflows were ten times larger for a second.
3. **Swapped tables** on the example, with `--start-level 90`, give a plain 0.0%.
4. **A crest that's above both tables,** as with `--crest 150` for 105, gives a plain 0.0% in place of 80.0%.
5. **A member that's there twice counts twice.** A copy named `m1.txt.bak` takes the example from 80.0% to 66.7%. A folder of links to another folder's files doubles their weight, though a link to the folder itself doesn't.
6. **A folder that's given twice** gives a report and exit code 0, and only the log tells of it. So `east east`, as a slip for `east west`, passes for a smaller ensemble. This is the open question in NOTES.md.
7. **A failed delivery that leaves just a README** isn't refused as having no members. The README is one excluded member, so there's a report, and the exit code is 1.
8. **Pooled cycles share one time zero and one starting level.** `--hours` and the Earliest lines count from each hydrograph's own first flow, so an older cycle has to be trimmed by hand to begin with the newest. README.md suggests `cycles/*`, and doesn't say so.
9. **A wrapper with `exec > >(tee log)`** had 10 of 50 healthy members excluded. NOTES.md warns of it, and README.md doesn't.
10. **Too many `--jobs` for the open-file limit** gives no report, and doesn't just run fewer at once. 400 slow members with `--jobs 500` did that under `ulimit -n 1024`.

### What I tried

- **Folders:** links, `link/..`, extra slashes, repeats, one inside another, empty and missing ones in each order, and names with dashes, spaces, control characters and invalid UTF-8. With one folder, 13 commands gave the same report, log and exit code as the build from before the ticket.
- **Runs:** a peak at the crest and 1 mm above it; garbled output; runs that fail after END, hang, stop themselves, close their output, leave a daemon or kill their parent; and a long healthy run among 30 endless ones. No run outlived the command when it got KILL, HUP or INT.
- **Streams and options:** a closed or full log, a closed standard output, both on one file or socket, tables given as pipes, routers that can't be started, and extreme levels, hours, jobs and timeouts.
- **The router:** over 1,000 random reservoirs agreed with a model of my own, to the millimetre.
- **Size:** 40,000 members took 55 s. 1,000 members in 20 folders, with 601 levels and 361 hours, took 6 s.
