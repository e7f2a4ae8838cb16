# Robot Arm Fatigue Ledger

`fatigue` counts load cycles in remote handling arms' work logs, and reports how much fatigue life
each joint has used and which tasks used it. It also forecasts whether an arm will last a planned job.

    stet release -o out/fatigue
    out/fatigue example

```
JOINTS, BY LIFE USED
Arm    Joint          Life used  Status       Cycles  Fitted      Note
north  elbow     at least 4.72%  unknown         9.0  original    lower bound: 0:00:25 of work unlogged
north  shoulder          0.265%  comfortable    12.0  original
north  wrist           0.00313%  comfortable     6.0  2026-03-05

TASKS, BY WEAR PER HOUR
Task        Wear per hour     Wear   Logged  Unlogged  Hardest on   Note
cut pipe          427.33%    3.56%  0:00:30   0:00:00  north elbow
lift drum         222.17%    1.98%  0:00:52   0:00:09  north elbow
swab floor          2.90%  0.0241%  0:00:30   0:00:00  north elbow

WHAT USED EACH JOINT'S LIFE
Arm    Joint     Task         Life used
north  elbow     cut pipe         2.96%
north  elbow     lift drum        1.72%
north  elbow     swab floor     0.0174%
north  elbow     (no task)      0.0167%
north  shoulder  lift drum       0.259%
north  shoulder  (no task)     0.00462%
north  shoulder  cut pipe     0.000943%
north  shoulder  swab floor  0.0000263%
north  wrist     lift drum     0.00313%

A joint is watched once it has used 50% of its life.
A log counts as continuous if its samples are at most 5s apart.
```

Life used is Miner's sum over the rainflow cycles of the part that's fitted now. A joint is
`comfortable` below 50%, on `watch` from there, and `LIFE USED UP` from 100%. Its figure is a lower
bound if it has unlogged working hours, no samples at all, a cycle above its table, or a stuck load.
A lower bound below 50% is `unknown`. Working hours are an arm's tasks, and the times when any of its
logs shows work, unless it's parked. A task's wear is the life that it used, added up over all joints
and parts.

A load is stuck if the samples of the part that's fitted now, within one row of tasks.csv and with
both ends included, all have one load, and the first and last are ten minutes or more apart. The note
names the task of the earliest such row. So a joint whose load really was constant is marked too, and
a sensor that sticks for only part of a row isn't.

Wear per hour adds up the rates of an arm's joints, each taken from the stretches in which that
joint's log is continuous. A stretch that crosses the start of a row of tasks.csv brings all its
damage, but only its time from that start, and time after a row's last sample doesn't count. So the
rate differs from Wear over Logged where a log has holes or a row ends between samples, and it's a
lower bound if one of the joints has no such stretch. A task's wear and its rate are both lower bounds
if it took a joint above its table. That means that it made a swing above the table, or widened one.
Returning to a load that the swing had already reached does neither.

`out/fatigue example --cycles` prints the cycle counts as CSV, with the columns arm, joint, range,
cycles and lower_bound. The last is `yes` on every row of a joint whose life used the report gives as
"at least", and otherwise `no`. A joint with no cycles has one row, with range `0` and cycles `0.0`.

`out/fatigue example --max-gap 200ms` sets how far apart the samples of a continuous log may be. The
default is 5s, so set it to suit your loggers. The exit code is 0 for a report, whatever it says, 1
for bad input, 2 for a bad option, a file that can't be read or a log that changed during the run, and
3 if the output was lost.

## Forecasting a job
`--plan FILE` prints a forecast in place of the report. The plan is CSV, read like the site's tables,
with the columns arm, task and hours (0.01 to 100000). Each arm does its rows in order.

```
arm,task,hours
south,lift drum,2
south,cut pipe,4
south,lift drum,1.5
```

    out/fatigue example-forecast --plan example-forecast/plan.csv --max-gap 1m

```
JOINTS, BY LIFE USED AFTER THE PLAN
Arm    Joint     Now  Plan adds    After  Status         Runs out                 Note
south  elbow  0.636%    110.04%  110.67%  WILL NOT LAST  5:47:42 during cut pipe
south  wrist  0.315%     10.14%   10.46%  comfortable

WHAT THE PLAN WOULD USE
Arm    Joint  Task       Planned  Wear per hour    Adds  Based on  From
south  elbow  lift drum  3:30:00          3.81%  13.36%   0:10:00
south  elbow  cut pipe   4:00:00         24.17%  96.68%   0:10:00  north
south  wrist  lift drum  3:30:00          1.89%   6.63%   0:10:00
south  wrist  cut pipe   4:00:00         0.879%   3.51%   0:10:00  north

A joint is watched once it has used 50% of its life.
A log counts as continuous if its samples are at most 60s apart.
```

**A forecast assumes that a task will be as hard as it has been on average.** Harder work can break a
joint that was forecast to last.

Now is the report's life used, Plan adds is the sum of rate times hours, and After is their total.
Status follows the report's rules for After, but says `WILL NOT LAST` from 100%. Runs out is the
arm's planned time at which the joint reaches 100%, rounded down to a second, or `already`.

A joint's rate for a task is its damage over its time, in the stretches where its log is continuous,
as in the report. Retired parts count too, but nothing that a part logged in a row of tasks.csv in
which its load was stuck. A rate needs ten minutes of what's left, which Based on shows. A joint with
less borrows the highest rate among other arms' joints with the same name and curve, and From names
that arm. Failing that, the task has no rate and adds nothing.

**Rows of tasks.csv that are too short to be stuck count toward a rate, even if the sensor was dead.**
Their time counts and they add no damage, so the rate comes out too low, with no mark. A dead sensor
in two five-minute rows gives a rate of 0, which can be lent to another arm, and can leave a joint
comfortable however long the plan is.

Plan adds is a lower bound if a planned task has no rate, or ever took the joint or its lender above
its table. It's also one if a borrower's own damage, in its usable time for the task, is more than ten
minutes at the borrowed rate would do. The figures then stay, and the note says `cut harder than on B`,
unless it says that `cut` is above the table. After is a lower bound if Now or Plan adds is, and the
note says why. Such a joint may run out sooner than the forecast says, or where it gives no time at all.

The exit code is 0 for any forecast, 1 for a plan with a bad row or no rows, and 2 for a plan that
can't be read, a second `--plan`, or `--plan` with `--cycles`.

## A site's folder
Each run reads the whole folder and saves nothing. [example/](example) is a small one.

| File | Columns | A row is |
|-|-|-|
| curves.csv | curve, range, cycles | a row of an engineers' table: the cycles to failure at a peak-to-valley range (not an amplitude). `inf` cycles mark an endurance limit |
| joints.csv | arm, joint, curve | a joint, and the table that applies to it |
| tasks.csv | arm, task, start, end | a stretch of work. List work that has no log too, such as work from before logging began. No task may be named `(no task)` |
| parked.csv | arm, start, end | a time when the arm was parked, from start up to, but not including, end. The file may be missing, or have only its header |
| replacements.csv | arm, joint, date | a new part, as a timestamp or a date, which means 00:00 UTC. East of UTC, it has to be a timestamp. The file may have only its header |
| logs/… | time, arm, joint, load | a sample, in the same unit as the joint's table |

Timestamps need a time zone, as in `2026-03-02T08:00:00.25Z` or `2026-03-02T09:00:00+01:00`. Columns
may be in any order, and others are ignored.

A parked arm's logger may take a noisy sample now and then, which looks like work that was barely
logged. Time that's listed in parked.csv isn't working time, so it adds nothing to the unlogged time
of that arm's joints, in the report, `--cycles` or a forecast. Samples from it are still counted and
charged. Of a gap that's partly parked, the rest still counts, so list the whole stop, and not just
the time that has samples. Rows may be in any order, may touch or overlap one another, and may be in
the future.

```
arm,start,end
north,2026-03-02T17:00:00Z,2026-03-03T08:00:00Z
```

An arm that's parked during one of its own tasks stops the run with exit code 1, since one of the two
files is wrong. Parked time may begin just as a task ends, and end just as one begins. For a break in
a task, split its row in tasks.csv. Outside tasks, parked.csv is believed whatever the logs show.

If any time in tasks.csv, parked.csv or a log has an offset above +00:00, a replacement that has only
a date stops the run, since the files can't tell when that day began. An eastern site that writes all
its times in UTC isn't caught, and there a new part's first hours of work can go to the old part.

A sample that's dated more than 24 hours after the time of the run stops it too, and the message gives
its file and line. A clock that's behind, or less far ahead, isn't caught, and its samples go to the
part that their times say. A task may be in the future.

Logs may be split at any line, may overlap, and may have any names that don't begin with a dot. One
without a header has the columns of another of the site's logs, or else the four in the order above,
whichever its rows fit. So keep the piece that has the header with the others, or they may be read
with the wrong columns. If a row fits in two ways that disagree, as it can where arms and joints are
both named 1 and 2, the run stops and names the file. Copy the header to the top of it. A cut inside
a quoted cell stops the run too.

Loggers needn't be stopped for a run. Whole lines that are added to a log's end don't stop it, though
they may be left for the next run. If a log is renamed, emptied or rewritten meanwhile, either its
samples are counted, or the run stops with exit code 2 and names a log that changed. Then run it again.

Samples are held in memory. 24 million of them, in 830 MB of logs, took 9 seconds and 430 MB.
[NOTES.md](NOTES.md) has the finer rules.

## Limits
- Only a log needs its last line ending, so a table or plan that's cut short is believed.
- Two ditto marks (`"`) are CSV quotes, and swallow what's between them, even whole rows.
- A replacement is believed, even during a task.
- A forecast's rate leaves out wear in a log's holes, and wear sampled after a row's end. A borrowed
  rate ignores overloads on arms that don't lend.
- Rounding can put a last digit one low, make Runs out a second early, or break a tie. A task's hours
  stop growing at about 36,000 years.

## What's proved, and what's tested
The proofs hold in every run that produces a report or a forecast. They begin with the samples, tasks
and tables as they were read, and end with exact figures and statuses. So for all the rules below:
- Only tested: finding the files, reading their rows, times and numbers, filing each row under its arm
  or joint, and refusing bad input.
- Only tested: that a log which is rotated during a run is counted or stops it, and that adding lines
  doesn't. Lines that move twice in one run, each time just out of its sight, could still be missed.
- Only tested: rounding the figures, and putting them and the statuses into the text or the CSV.

**Splitting a log**
- Proved: a valid row of a piece with no header gives the sample that its own header would give, or
  the run stops. That needs its header to be among those found in the site's logs.
- Proved: the same samples give a joint the same loads to count, however they're ordered, split or
  repeated.
- Only tested: telling a header from a sample, and that a piece is accepted when only one header fits.

**Damage never falls**
- Proved: the part that's fitted now is charged for each of its joint's samples since the last
  replacement, once and in order, and for no other.
- Proved: from one run to the next, that part's damage doesn't fall if the joint keeps its table and
  its samples, and has no newer replacement. New samples may be from any time, such as a late log
  that fills a gap. Deleting a log or editing a table can lower it, since nothing is saved.
- Proved: no sample that's dated more than 24 hours after the run is counted.
- Only tested: that such a sample stops the run and an earlier one doesn't, refusing a replacement with
  only a date east of UTC, and the damage of parts that were taken out.

**Lower bounds**
- Proved: a joint has unlogged time exactly if, at some moment of work since its last replacement, it
  has no sample within half of `--max-gap`. Work is a task, or what any log of the arm shows
  (see NOTES.md), at a time when the arm isn't parked. Then it's a lower bound, its figure begins with
  "at least", and its status isn't comfortable.
- Proved: a joint is never comfortable if, after its last replacement, another joint of its arm took a
  sample and it took none within half of `--max-gap`. That leaves out a sample taken while the arm was
  parked, or just as that ended.
- Proved: nor is it comfortable if its present part's load changed from one sample to the next, and
  either has no other within `--max-gap`. That leaves out a change with parked time between the two.
- Proved: no time is unlogged between two of a joint's samples that are at most `--max-gap` apart.
- Proved: a joint's load is called stuck exactly if, within one of its arm's rows in tasks.csv, its
  present part's samples all have one load and span ten minutes or more. Then it's a lower bound, and
  its status isn't comfortable.
- Proved: a task is found to have taken a part above its table exactly if a movement that's charged to
  it made a swing above the table, or widened one.
- Only tested: the length of the unlogged time, marking a joint that has no samples or a cycle above
  its table, the reasons in a note, and marking a task's figures from what was found for each part.
- Only tested: that the report and `--cycles` list the same joints, and mark the same ones.
- Not known: work outside any task that left no sample, or that fell between two continuous runs. A
  joint can be called comfortable in spite of it, so list all work in tasks.csv.
- Not known: a sensor that's dead outside any task, for only part of a row, or in a row of under ten
  minutes. That joint can be called comfortable too.

**Parked time**
- Proved: the part that's fitted now has the same cycle counts and damage, whatever time is parked.
- Proved: parked time is never accepted during one of the arm's own tasks, which is checked on every
  run. So it never hides a moment of a task that a joint's present part didn't log.
- Proved: the same joints have unlogged work, however the same parked time is divided into rows.
- Only tested: that the length of that work and the printed answers are the same too, that a site with
  no parked time gets the same answers as one with no parked.csv, and that parked time is accepted if
  it's clear of the arm's tasks.
- Not known: whether the arm really was parked. A wrong row hides any work in it that has no task.

**Counts and shares**
- Proved: no swing is missed or counted twice. If a part's load made seven swings of 10 or more, up
  and down in turn, it has seven half cycles with a range of 10 or more, and likewise for every size.
  The counts behind `--cycles` list each range once, with its number of half cycles.
- Proved: a part's damage is the sum of what its half cycles cost, and a larger range never costs
  less. The tasks' shares and the "(no task)" share add up to that damage exactly, before rounding.
- Proved: ranking the joints puts them in order of life used, and leaves none out.
- Only tested: that the counts are those of ASTM E1049. They're compared with the standard's own
  procedure on its worked example, on every short history and on generated ones.
- Only tested: that costs follow the engineers' table, exactly at its rows and by a power law between
  and below them.
- Proved: the time that one part adds to a task's rate is never more than the task's rows have between
  that part's first and last samples.
- Only tested: just which moments of those rows count, which task is charged, the tasks' wear per hour
  and their ranking.

**Forecasts**
- Proved: every joint of an arm in the plan has a forecast. Before it's rounded for printing, its After
  is exactly its Now plus rate times hours for each of that arm's rows.
- Proved: After is never below Now. Putting rows anywhere in a plan, or making them longer, never
  lowers it.
- Proved: a joint that's a lower bound in the report, or has a planned task with no rate, is never
  comfortable. A task has a rate exactly if ten usable minutes of it were found in the joint's log, or
  in that of another arm's joint with the same name and curve.
- Proved: nor is a joint comfortable if, in ten usable minutes or less of a planned task, it was found
  to take more damage than ten minutes at its forecast's rate would do.
- Proved: a joint's status is `WILL NOT LAST`, and it has a Runs out, exactly if its After is 100% or
  more.
- Only tested, against a slow model: finding the time and damage behind a rate, leaving out stuck
  rows, which joint lends, marking a task above the table, the reasons in a note, the time and task in
  Runs out, the order of the joints, and the figures in Plan adds and the second table.
- Only tested: that splitting a log leaves the printed forecast the same.

Indexes and whole-number arithmetic that aren't proved safe are checked at run time, and stop the
program rather than overflow. Lengths of time stop growing instead, as [Limits](#limits) says.
