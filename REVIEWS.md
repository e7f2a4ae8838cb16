# Reviews
Each review describes the program at the commit that it names. README.md and NOTES.md say what holds
today.

## 2027-01-07, at 4606a99
Two bugs were found. All that follows was seen in the built program.

Unless a case says otherwise, the site has one joint, A elbow, whose table gives 50 cycles at a range
of 10 and 10 cycles at 20. It has no tasks or replacements, and times are on 2026-03-02, in UTC.

### Bugs
**1. A log that's rotated during a run is left out with no warning, and a worn-out joint is called
comfortable.**
- Input: logs/z has 21 samples, a second apart from 08:00:00, with loads 0, 20, 0, 20 and so on. To
  make the run last, logs/a has the line `2026-03-02T08:00:00Z,A,elbow,0` three million times. Then
  rotate the log as a logger would:

      tmp/main site & sleep 0.1; mv site/logs/z site/logs/z.1; touch site/logs/z; wait

- Right answer: `100.00%` and `LIFE USED UP`, as the runs just before and after say, or else a stop.
  Every sample was under logs/ throughout, and damage never falls until a part is replaced (SPEC.md).
- What it did: `0.00%` and `comfortable`, with exit code 0, five times out of five. If tasks.csv lists
  that work, it gives `at least 0.00%` and `unknown`. A large site takes seconds to read, and README.md
  doesn't say that the loggers have to be stopped.

**2. A gentle task is said to be above the table, if it follows another task's overload.**
- Input: `cut` is from 08:00 to 08:10, and `swab` from 08:10 to 08:20. The loads, five minutes apart
  from 08:00, are 0, 30, 0, 1, 0. The elbow is replaced on 2026-04-01. Run with `--max-gap 5m`, and then
  with the plan `A,swab,1` too.
- Right answer: only `cut` is marked. README.md marks a task "if it took a joint above its table", and
  `swab` made one cycle of range 1. The new part's After is `0.0571%`, and it's `comfortable`. The
  program does say that if the last load is 0.000001.
- What it did: the report gives `swab` "at least" figures and the note `a range above the table of A
  elbow`. The forecast says `at least 0.0571%`, `unknown` and `swab above the table`. So the false mark
  outlasts the part, and it also goes to another arm that borrows the rate.

### For the owner to decide
The program follows its written rules in these, but each can call a joint comfortable that isn't.
README.md and NOTES.md don't warn of the first four.
1. **A borrowed rate overrules the joint's own harder work.** A's `cut` has loads 0, 20, 0 over 9m59s,
   and arm B's has 0, 1, 0 over ten minutes. With `--max-gap 5m`, two more hours leave A at 10.11% and
   comfortable. With one more second of its own log, it's 130.00% and `WILL NOT LAST`.
2. **Wear in a log's holes is left out of a forecast's rate, with no mark.** A `cut` used 20% of a
   part's life in 45 minutes, all across gaps a second longer than `--max-gap`. Once that part is
   replaced, 1,000 hours of `cut` add 0.00%, and it's comfortable.
3. **Two ditto marks swallow a row.** If a column that's ignored has just `"` in two rows, CSV takes all
   between them for one cell. In a log, that lost a peak, and 10% read as 0.00%. In tasks.csv, it lost
   65 minutes of unlogged work, and unknown became comfortable.
4. **A plan that's cut short is believed.** Only a log needs its last line ending. `A,cut,12` cut to
   `A,cut,1` turned 146.00% into 14.00% and comfortable.
5. **A sensor that dies after a row's first sample isn't stuck.** One load of 6 and then eight hours of 7
   are comfortable, and stay so after a plan of 1,000 hours.
6. **Nor is one that's dead in short rows.** Two five-minute rows leave a joint comfortable after
   100,000 hours. The last ticket accepted this.
7. **A mistyped end in parked.csv hides work that has no task.** With an end in 2062, and no later task
   to contradict it, two hours of unlogged work with swings of 20 went from unknown to comfortable.
8. **So does a gap between two short runs.** A load that moved from 0 to 15 in two hours with no log and
   no task left the joint comfortable.
9. **A piece of a log that has lost its header can take another log's.** Where that had `heat` and `load`
   the other way round, 100.00% read as 0.00476%.
10. **Limits that the owner has accepted still apply.** An eastern site that writes its times in UTC lost
    a new part's first 60% to the old one. A cycle from 1,000,000 to 1,000,010 costs what 0 to 10 does.

These stop the run, and so mislead nobody:
- The open question in NOTES.md: a microsecond of parked time in a task stops every command, even if
  that's next year. The ticket lists no such refusal.
- A curves.csv that's a link to a table outside the site gives "access is denied". NOTES.md gives that
  rule only for links in logs/.
- A log that runs through a leap second is refused for having two loads at one time.

### What else was tried, with no fault found
- 2,000 random sites against a separate model, with three arms, parked time, replacements, and logs that
  were shuffled, repeated and split. Cycles, life used, unlogged time, the joints' lower bounds in the
  report and `--cycles`, After and the time in Runs out all agreed.
- Byte-order marks, CR LF, bare CR, UTF-16, Latin-1, odd names, and odd loads, times and `--max-gap`s.
- The same log twice, two logs joined with their headers, a table or the program's own output under
  logs/, links that loop or lead out, and a plan from a pipe.
- 50,000 log files, 600 joints with 200,000 tasks, four million samples, and a plan of 5,000 different
  tasks. Each took under two seconds.

## 2027-01-07, a second review, at 732eef6
Four more bugs were found. The first can call a joint comfortable that won't last, and the rest are
small. The site is as above unless a case says otherwise, and all was seen in the built program.

### Bugs
**1. Idle time before a task counts as time spent on it, so a joint that won't last is comfortable.**
- Input: the arm is parked from 07:00 to 08:00, and `cut` is from 08:00 to 08:10. The loads are 0 at
  07:45:01, 0 at 08:00:01, 10 at 08:05 and 0 at 08:10. Run with `--max-gap 15m` and the plan `A,cut,9`.
- Right answer: 12.00% an hour, an After of `110.00%`, and `WILL NOT LAST`. `cut` used 2% in ten minutes,
  and README.md lets a rate differ from Wear over Logged only where a log has holes. The program does
  say that if the second sample is at 08:00:00.
- What it did: `4.80%` an hour, `45.22%` and `comfortable`, with no mark. Based on is `0:24:59`, for a
  task that lasted ten minutes. The report gives `4.80%` too, beside Wear `2.00%` and Logged `0:10:00`.
- Each row can gain up to `--max-gap`, so it matters most for short rows or a long gap. At the default
  5s, sixty ten-second rows, five seconds apart and each first sampled 1ms after its start, turned
  101.40% into 68.17%. With `--max-gap 10m`, a task of two seconds passed for the ten minutes that a rate
  needs, and 100,000 hours of it were comfortable.

**2. Runs out is a second early, and ties go the wrong way, if a table gives 30 cycles.**
- Input: the table gives 300 cycles at 10 and 30 at 20. `cut` is from 08:00 to 08:10, with loads 0, 20, 0
  five minutes apart. Run with `--max-gap 5m` and the plan `A,cut,10`.
- Right answer: `4:50:00 during cut`, since 29 cycles are left, at ten minutes each. NOTES.md says that
  a forecast is exact until it's printed.
- What it did: `4:49:59 during cut`.
- Likewise, with 30 cycles at 10 and 10 at 20, one swing of 20 ties with three of 10. The joint with
  three ranks first, and is the one that lends, though it's listed second. NOTES.md gives both to the
  first listed.

**3. Wear per hour can be one too low in its last digit.**
- Input: `cut` is from 08:00 to 08:07. The elbow logs 0 and 10 at its ends. A wrist with the same table
  logs 0, 10, 0, 10, 0, 10, 0, at 70-second steps from 08:00. Run with `--max-gap 7m`.
- Right answer: `60.00%`, which is exactly 7% in seven minutes.
- What it did: `59.99%`. Of the 1,000 random sites below, which had round figures, 256 showed this.

**4. A task's Unlogged hours stop growing at about 36,000 years.**
- Input: five arms, each with an elbow, do `cut` from 08:00 to the open end `9999-12-31T23:59:59Z`. One
  elbow logs 0 at 08:00:00 and 10 at 08:00:01.
- Right answer: `349485919:59:52`, or a stop. README.md's last sentence says that arithmetic stops the
  program rather than give a wrong figure.
- What it did: `320255973:30:06`, with exit code 0. The joints' own figures and statuses are right.

### For the owner to decide
Each of these can call a joint comfortable that isn't. README.md and NOTES.md don't warn of the first four.
1. **A second `--plan` replaces the first with no message.** Plans of 12 hours and of one hour, at 12% an
   hour, gave 14.00% and comfortable. The first alone is 146%.
2. **An overload on an arm that doesn't lend is ignored.** In ten minutes of `cut`, B swung 0, 200, 0, ten
   times the table's top, and C swung 0, 20, 0, 20. B's cycle costs only what the top row does, so C has
   the highest rate. A borrowed it, and half an hour gave 45.00% and comfortable, with no "at least".
3. **A replacement in the middle of a task is believed, though the log never paused.** One between two
   samples a second apart turned 100% into 0.00% and comfortable. So a mistyped time, or the wrong arm,
   clears a worn part. Being parked during a task, a like contradiction, stops the run.
4. **Wear just after a row's end is in no forecast.** A load of 200 that was sampled 1ms after `cut`
   ended, and a second after its last sample, wasn't charged to it and didn't mark it. With a new part,
   1,000 hours of `cut` added 0.00185% and were comfortable.
5. **A sensor that's dead outside any task isn't caught, even beside a joint that works.** The elbow read
   7 for eight hours, and was comfortable, while the wrist used 137.23% of its life.
6. **Work with no task can vanish.** A joint at 100% read 0.00% and comfortable when its log was deleted
   or had a name that began with a dot, and when a slow clock dated its samples before a replacement.
7. **Two close rows at the foot of a table make smaller ranges nearly free.** With 1,000 cycles at 10 and
   100 at 10.1, a thousand cycles of 9 used 0.00000000258%.

Two things that change no status: `--cycles` writes the names `=A1` and `-Z` as `'=A1` and `'-Z`, so they
don't match joints.csv, and a link in logs/ to `../logs/a` is denied, though it leads to a file inside.

### What else was tried, with no fault found
- 1,000 random sites against a separate model of the report's second and third tables, with gaps,
  replacements, and samples at the ends of each row. Shares, Wear, rates and the tasks' order agreed,
  apart from bug 3.
- 300 random tables against the power law, over ten orders of magnitude, with and without an endurance
  limit.
- Options in other orders, odd site paths, a huge `--max-gap`, odd replacement dates, and control
  characters in names. Under logs/: a pipe, a link to a folder, a Latin-1 name and 300 nested folders.
- A million swings that only shrink, or only grow, took under two seconds. A plan of 50,000 rows, with
  rates whose times all differ, took four. 1,200 tables in pascals took three seconds and 1.2 GB.
