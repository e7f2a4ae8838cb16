# Reviews

## 2027-01-07, at 4606a99
Two bugs were found. All that follows was seen in the built program.

Unless a case says otherwise, the site has one joint, A elbow, whose table gives 50 cycles at a range
of 10 and 10 cycles at 20. It has no tasks or replacements, and times are on 2026-03-02, in UTC.

### Bugs
**1. A log that's rotated during a run is left out with no warning, and a worn-out joint is called
comfortable.**
- Input: logs/z has 21 samples, a second apart from 08:00:00, with loads 0, 20, 0, 20 and so on. To
  make the run last, logs/a has the line `2026-03-02T08:00:00Z,A,elbow,0` three million times. Then
  rotate the log as a logger would:

      tmp/main site & sleep 0.1; mv site/logs/z site/logs/z.1; touch site/logs/z; wait

- Right answer: `100.00%` and `LIFE USED UP`, as the runs just before and after say, or else a stop.
  Every sample was under logs/ throughout, and damage never falls until a part is replaced (SPEC.md).
- What it did: `0.00%` and `comfortable`, with exit code 0, five times out of five. If tasks.csv lists
  that work, it gives `at least 0.00%` and `unknown`. A large site takes seconds to read, and README.md
  doesn't say that the loggers have to be stopped.

**2. A gentle task is said to be above the table, if it follows another task's overload.**
- Input: `cut` is from 08:00 to 08:10, and `swab` from 08:10 to 08:20. The loads, five minutes apart
  from 08:00, are 0, 30, 0, 1, 0. The elbow is replaced on 2026-04-01. Run with `--max-gap 5m`, and then
  with the plan `A,swab,1` too.
- Right answer: only `cut` is marked. README.md marks a task "if it took a joint above its table", and
  `swab` made one cycle of range 1. The new part's After is `0.0571%`, and it's `comfortable`. The
  program does say that if the last load is 0.000001.
- What it did: the report gives `swab` "at least" figures and the note `a range above the table of A
  elbow`. The forecast says `at least 0.0571%`, `unknown` and `swab above the table`. So the false mark
  outlasts the part, and it also goes to another arm that borrows the rate.

### For the owner to decide
The program follows its written rules in these, but each can call a joint comfortable that isn't.
README.md and NOTES.md don't warn of the first four.
1. **A borrowed rate overrules the joint's own harder work.** A's `cut` has loads 0, 20, 0 over 9m59s,
   and arm B's has 0, 1, 0 over ten minutes. With `--max-gap 5m`, two more hours leave A at 10.11% and
   comfortable. With one more second of its own log, it's 130.00% and `WILL NOT LAST`.
2. **Wear in a log's holes is left out of a forecast's rate, with no mark.** A `cut` used 20% of a
   part's life in 45 minutes, all across gaps a second longer than `--max-gap`. Once that part is
   replaced, 1,000 hours of `cut` add 0.00%, and it's comfortable.
3. **Two ditto marks swallow a row.** If a column that's ignored has just `"` in two rows, CSV takes all
   between them for one cell. In a log, that lost a peak, and 10% read as 0.00%. In tasks.csv, it lost
   65 minutes of unlogged work, and unknown became comfortable.
4. **A plan that's cut short is believed.** Only a log needs its last line ending. `A,cut,12` cut to
   `A,cut,1` turned 146.00% into 14.00% and comfortable.
5. **A sensor that dies after a row's first sample isn't stuck.** One load of 6 and then eight hours of 7
   are comfortable, and stay so after a plan of 1,000 hours.
6. **Nor is one that's dead in short rows.** Two five-minute rows leave a joint comfortable after
   100,000 hours. The last ticket accepted this.
7. **A mistyped end in parked.csv hides work that has no task.** With an end in 2062, and no later task
   to contradict it, two hours of unlogged work with swings of 20 went from unknown to comfortable.
8. **So does a gap between two short runs.** A load that moved from 0 to 15 in two hours with no log and
   no task left the joint comfortable.
9. **A piece of a log that has lost its header can take another log's.** Where that had `heat` and `load`
   the other way round, 100.00% read as 0.00476%.
10. **Limits that the owner has accepted still apply.** An eastern site that writes its times in UTC lost
    a new part's first 60% to the old one. A cycle from 1,000,000 to 1,000,010 costs what 0 to 10 does.

These stop the run, and so mislead nobody:
- The open question in NOTES.md: a microsecond of parked time in a task stops every command, even if
  that's next year. The ticket lists no such refusal.
- A curves.csv that's a link to a table outside the site gives "access is denied". NOTES.md gives that
  rule only for links in logs/.
- A log that runs through a leap second is refused for having two loads at one time.

### What else was tried, with no fault found
- 2,000 random sites against a separate model, with three arms, parked time, replacements, and logs that
  were shuffled, repeated and split. Cycles, life used, unlogged time, the joints' lower bounds in the
  report and `--cycles`, After and the time in Runs out all agreed.
- Byte-order marks, CR LF, bare CR, UTF-16, Latin-1, odd names, and odd loads, times and `--max-gap`s.
- The same log twice, two logs joined with their headers, a table or the program's own output under
  logs/, links that loop or lead out, and a plan from a pipe.
- 50,000 log files, 600 joints with 200,000 tasks, four million samples, and a plan of 5,000 different
  tasks. Each took under two seconds.
