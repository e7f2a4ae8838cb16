# Robot Arm Fatigue Ledger

A robot arm is hard to retrieve if it breaks inside a sealed room. The `fatigue` command counts the
load cycles in the arms' work logs, and reports how much fatigue life each joint has used and which
tasks used it. It can also forecast whether an arm will last a planned job.

## Running a report
Build the program, and give it a site's folder. [example/](example) is a small one.

    stet release -o out/fatigue
    out/fatigue example

```
JOINTS, BY LIFE USED
Arm    Joint          Life used  Status       Cycles  Fitted      Note
north  elbow     at least 4.72%  unknown         9.0  original    lower bound: 0:00:25 of work unlogged
north  shoulder          0.265%  comfortable    12.0  original
north  wrist           0.00313%  comfortable     6.0  2026-03-05

TASKS, BY WEAR PER HOUR
Task        Wear per hour     Wear   Logged  Unlogged  Hardest on   Note
cut pipe          427.33%    3.56%  0:00:30   0:00:00  north elbow
lift drum         222.17%    1.98%  0:00:52   0:00:09  north elbow
swab floor          2.90%  0.0241%  0:00:30   0:00:00  north elbow

WHAT USED EACH JOINT'S LIFE
Arm    Joint     Task         Life used
north  elbow     cut pipe         2.96%
north  elbow     lift drum        1.72%
north  elbow     swab floor     0.0174%
north  elbow     (no task)      0.0167%
north  shoulder  lift drum       0.259%
north  shoulder  (no task)     0.00462%
north  shoulder  cut pipe     0.000943%
north  shoulder  swab floor  0.0000263%
north  wrist     lift drum     0.00313%

A joint is watched once it has used 50% of its life.
A log counts as continuous if its samples are at most 5s apart.
```

Two options change what it does:
- `--max-gap 200ms` sets how far apart the samples of a continuous log may be. The default is 5s, so
  set it to suit your loggers.
- `--cycles` prints the cycle counts as CSV, in place of the report. Its columns are arm, joint, range,
  cycles and lower_bound, which is `yes` for a joint that the report marks "at least", and otherwise `no`.

The exit code is 0 for any report or forecast, whatever it says. It's 1 for bad input, and 2 for a bad
option, a file that can't be read or a log that changed during the run. It's 3 if the output was lost.

### What goes in a site's folder
Each run reads the whole folder and saves nothing. The files are CSV, and each table begins with a
header. Columns may be in any order, and others are ignored.

| File | Columns | What to write |
|-|-|-|
| curves.csv | curve, range, cycles | Copy the engineers' tables of cycles to failure. A range is from peak to valley, and isn't an amplitude. Write `inf` cycles for an endurance limit. |
| joints.csv | arm, joint, curve | List each joint, with the table that applies to it. |
| tasks.csv | arm, task, start, end | List each stretch of work, even if it has no log, such as work from before logging began. |
| replacements.csv | arm, joint, date | List each new part. If there are none, write just the header. |
| parked.csv | arm, start, end | List the times when an arm was parked. You can leave this file out. |
| logs/… | time, arm, joint, load | Each row is a sample, in the same unit as the joint's table. |

A timestamp needs a time zone, as in `2026-03-02T08:00:00.25Z` or `2026-03-02T09:00:00+01:00`. A
replacement may have a bare date, which means 00:00 UTC. But if any time in tasks.csv, parked.csv or a
log is east of UTC, every replacement needs a timestamp.

Logs may be split at any line, and may overlap. A piece with no header takes the columns of another
log, or else the four in the order above, whichever its rows fit. You needn't stop the loggers for a
run. If a log is renamed, emptied or rewritten meanwhile, either its samples are counted, or the run
stops and names a log that changed. Then run it again.

A parked arm's logger may take a noisy sample now and then, which looks like work that was barely
logged. Time that's in parked.csv isn't working time, though its samples are still counted. List the
whole stop, and not just the time that has samples. An arm can't be parked during its own task, so
split the task's row around a break.

### Reading the report
The first table ranks the joints. Life used is the damage to the part that's fitted now, found by
pairing its loads into cycles (rainflow counting) and adding up what each costs (Miner's rule). A joint
is `comfortable` below 50%, on `watch` from there, and `LIFE USED UP` from 100%.

A figure that begins with "at least" is a lower bound, and below 50% its status is `unknown`. The note
gives one or more of these reasons:
- The joint has no samples at all.
- Some of its work is unlogged. An arm is at work during its tasks, and whenever any of its logs shows
  work, unless it's parked.
- It had a cycle above its table, whose real cost isn't known.
- Its load was stuck. That means that all its samples in one row of tasks.csv have the same load, and
  span ten minutes or more.

The second table ranks the tasks. Wear is the life that a task used, added up over all joints and
parts. Wear per hour adds up the rates of an arm's joints, each taken from the stretches in which that
joint's log is continuous. So it differs from Wear over Logged where a log has holes or a row ends
between samples, and it's a lower bound if a joint has no such stretch. Both figures are lower bounds
if the task made a swing above a joint's table, or widened one.

The third table divides each joint's life used among the tasks. Wear that no task pays for is listed
as `(no task)`.

## Forecasting a job
`--plan FILE` prints a forecast in place of the report. A plan is a CSV table like the site's, and each
row takes from 0.01 to 100000 hours. Each arm does its rows in order.

```
arm,task,hours
south,lift drum,2
south,cut pipe,4
south,lift drum,1.5
```

    out/fatigue example-forecast --plan example-forecast/plan.csv --max-gap 1m

```
JOINTS, BY LIFE USED AFTER THE PLAN
Arm    Joint     Now  Plan adds    After  Status         Runs out                 Note
south  elbow  0.636%    110.04%  110.67%  WILL NOT LAST  5:47:42 during cut pipe
south  wrist  0.315%     10.14%   10.46%  comfortable

WHAT THE PLAN WOULD USE
Arm    Joint  Task       Planned  Wear per hour    Adds  Based on  From
south  elbow  lift drum  3:30:00          3.81%  13.36%   0:10:00
south  elbow  cut pipe   4:00:00         24.17%  96.68%   0:10:00  north
south  wrist  lift drum  3:30:00          1.89%   6.63%   0:10:00
south  wrist  cut pipe   4:00:00         0.879%   3.51%   0:10:00  north

A joint is watched once it has used 50% of its life.
A log counts as continuous if its samples are at most 60s apart.
```

Now is the report's life used, Plan adds is the sum of rate times hours, and After is their total.
Status follows the report's rules for After, but says `WILL NOT LAST` from 100%. Runs out is how far
into the arm's plan the joint reaches 100%, or `already`.

A joint's rate for a task is its damage over its time, where its log is continuous. Retired parts count
too, but rows in which a part's load was stuck don't. A rate needs ten minutes of that usable time,
which Based on shows. A joint with less borrows the highest rate among other arms' joints with the same
name and curve, and From names the lender. Failing that, the task has no rate and adds nothing.

Plan adds is a lower bound if a planned task has no rate, or ever took the joint or its lender above
its table. It's also one if the task was harder on the joint than on its lender, which means that the
joint's own usable time did more damage than ten minutes at the borrowed rate would. After is a lower
bound if Now or Plan adds is, and the note says why.

## Limits
**Some wear can be missed, so a joint can be called comfortable when it isn't.**
- Work outside any task isn't known if it left no sample, or fell between two continuous runs. So list
  all work in tasks.csv.
- A dead sensor isn't caught outside any task, for only part of a row, or in a row of under ten minutes.
- Outside tasks, parked.csv is believed whatever the logs show. A wrong row hides any unlogged work in it.
- A replacement is believed, even during a task.
- An eastern site that writes all its times in UTC isn't asked for timestamps. There a bare date can
  give a new part's first hours of work to the old part.
- A sample from more than 24 hours after the run stops it. A clock that's behind, or less far ahead,
  isn't caught, and its samples go to the part that their times say.
- Deleting a log or editing a table can lower a joint's damage, since nothing is saved.
- Two close rows at the foot of a table can make smaller ranges nearly free, since their slope goes on.
- A cycle's mean load is ignored, so the tables have to allow for the mean load that a joint works at.

**A forecast can be too low.**
- It assumes that a task will be as hard as it has been on average. Harder work can break a joint that
  was forecast to last.
- Rows that are too short to be stuck count toward a rate even if the sensor was dead, with no mark. Two
  such five-minute rows give a rate of 0, which can be lent to another arm, and can leave a joint
  comfortable however long the plan is.
- A rate leaves out wear in a log's holes, and wear that's sampled after a row's end.
- A borrowed rate ignores overloads on arms that don't lend.
- A joint whose After is a lower bound may run out sooner than Runs out says, or where it gives no time.

**Some files are misread or refused.**
- Only a log needs its last line ending, so a table or plan that's cut short is believed.
- Two ditto marks (`"`) are CSV quotes, and swallow what's between them, even whole rows.
- A log is skipped if its name, or its folder's, begins with a dot.
- A log's pieces may be read with the wrong columns, unless the one with the header is kept with them.
- A piece with no header stops the run if a row fits in two ways that disagree, as it can where arms
  and joints are both named 1 and 2. Copy the header to the top of the file that the message names.
- A log that's cut inside a quoted cell stops the run.
- A log that runs through a leap second can be refused for having two loads at one time.
- A site's table can't be read if it's a link to a file outside the site.
- Lines that are added during a run may be left for the next. Lines that move between logs twice in
  one run, each time just out of its sight, can be missed.

**The output and the size of a site have limits too.**
- A joint whose load really was constant is marked as stuck.
- `--cycles` writes names such as `=A1` and `-Z` with an apostrophe in front.
- Rounding can put a last digit one low, make Runs out a second early, or break a tie.
- Lengths of time, such as a task's hours, stop growing at about 36,000 years. Other whole-number
  arithmetic and indexes that aren't proved safe are checked, and stop the program rather than overflow.
- Samples are held in memory. A run on 24 million of them, in 830 MB of logs, took 9 seconds and 430 MB.

## What's proved, and what's only tested
The proofs hold in every run that produces a report or a forecast. They begin with the samples, tasks
and tables as they were read, and end with exact figures and statuses. So finding and reading the
files, filing each row under its arm or joint, and refusing bad input are only tested. So are handling
a log that changes during a run, rounding the figures, and putting them and the statuses into the text
or the CSV. [NOTES.md](NOTES.md) has the finer rules, such as when a log shows work.

**These are proved of splitting a log.**
- A valid row of a piece with no header gives the sample that its own header would give, or the run
  stops. That needs its header to be among those found in the site's logs.
- The same samples give a joint the same loads to count, however they're ordered, split or repeated.

It's only tested that a header is told from a sample, and that a piece which fits only one is accepted.

**These are proved of cycles and damage.**
- The part that's fitted now is charged for each of its joint's samples since the last replacement,
  once and in order, and for no other. None is from more than 24 hours after the run.
- From one run to the next, that part's damage doesn't fall if the joint keeps its table and its
  samples, and has no newer replacement. New samples may be from any time.
- No swing is missed or counted twice. If a part's load made seven swings of 10 or more, up and down in
  turn, it has seven half cycles with a range of 10 or more, and likewise for every size. The counts
  behind `--cycles` list each range once, with its number of half cycles.
- A part's damage is the sum of what its half cycles cost, and a larger range never costs less.
- Ranking the joints puts them in order of life used, and leaves none out.

It's only tested that the counts are those of ASTM E1049, by the standard's own procedure on its worked
example, on every short history and on generated ones. It's only tested that costs follow the
engineers' table, exactly at its rows and by a power law between and below them. Which samples and bare
dates are refused, and the damage of retired parts, are only tested too.

**These are proved of lower bounds.**
- A joint has unlogged time exactly if, at some moment of work since its last replacement, it has no
  sample within half of `--max-gap`. Then its figure begins with "at least", and it isn't comfortable.
- A joint is never comfortable if, after its last replacement, another joint of its arm took a sample
  and it took none within half of `--max-gap`. That leaves out a sample taken while the arm was parked,
  or just as that ended.
- Nor is it comfortable if its present part's load changed from one sample to the next, and either has
  no other within `--max-gap`. That leaves out a change with parked time between the two.
- No time is unlogged between two of a joint's samples that are at most `--max-gap` apart.
- A joint's load is called stuck exactly if, within one of its arm's rows in tasks.csv, its present
  part's samples all have one load and span ten minutes or more. Then it's a lower bound, and isn't
  comfortable.

The length of the unlogged time, the reasons in a note, and marking a joint that has no samples or a
cycle above its table are only tested. So is that the report and `--cycles` list and mark the same joints.

**These are proved of parked time.**
- The part that's fitted now has the same cycle counts and damage, whatever time is parked.
- Parked time never hides a moment of a task that a joint's present part didn't log. That rests on a
  check, in every run, that no arm is parked during its own task.
- The same joints have unlogged work, however the same parked time is divided into rows.

It's only tested that the length of that work and the printed answers are the same too, that having no
parked time is like having no parked.csv, and that parked time which is clear of the tasks is accepted.

**These are proved of tasks.**
- The tasks' shares and the `(no task)` share add up to a part's damage exactly, before rounding.
- A task is found to have taken a part above its table exactly if a movement that's charged to it made
  a swing above the table, or widened one.
- The time that one part adds to a task's rate is never more than the task's rows have between that
  part's first and last samples.

Which task is charged, and just which moments of its rows count, are only tested. So are the tasks'
figures, their "at least" marks and their ranking.

**These are proved of forecasts.**
- Every joint of an arm in the plan has a forecast. Before rounding, its After is exactly its Now plus
  rate times hours for each of that arm's rows.
- After is never below Now. Putting rows anywhere in a plan, or making them longer, never lowers it.
- A joint that's a lower bound in the report, or has a planned task with no rate, is never comfortable.
  A task has a rate exactly if ten usable minutes of it were found in the joint's log, or in that of
  another arm's joint with the same name and curve.
- Nor is a joint comfortable if, in ten usable minutes or less of a planned task, it was found to take
  more damage than ten minutes at its forecast's rate would do.
- A joint's status is `WILL NOT LAST`, and it has a Runs out, exactly if its After is 100% or more.

The rest is only tested, against a slow model. That includes finding the time and damage behind a rate,
leaving out stuck rows, choosing the lender, marking a task above the table, the notes, the time and
task in Runs out, the joints' order, and the figures in Plan adds and the second table. It's also only
tested that splitting a log leaves the printed forecast the same.
