# Notes

## Rules that must always hold
1. Splitting a continuous log into several files never changes the cycle counts.
2. A joint's accumulated damage never falls until the part is replaced.
3. A joint with unlogged working hours is marked as a lower bound, and is never reported as
   comfortably within its life.
4. Cycles are counted as the rainflow standard (ASTM E1049) counts them, and each costs the share of
   life that the engineers' table gives it.
5. The tasks' shares of a joint's damage add up to that damage: none is lost or charged twice.
6. Input that is damaged or contradicts itself stops the report. It is never skipped.
7. The report and `--cycles` list the same joints, and mark the same ones as lower bounds.
8. A joint whose load was stuck, by the rule in README.md, is never comfortable until its part is
   replaced.
9. How a log is split into files never changes whether a bare date is refused, `--cycles` marks a
   lower bound, a load is stuck, or a sample is refused as too far ahead.
10. In a forecast, a joint's After is never below its Now, and adding work to a plan never lowers it.
11. A joint that's a lower bound in the report, or has a planned task with no rate or one that was
    harder on it than on its lender, is never comfortable in a forecast.
12. How a log is split into files never changes a forecast.
13. Saying that an arm was parked never changes a joint's cycle counts or its damage.
14. A site with no parked time gets the same answers as one with no parked.csv.
15. The same parked time gives the same answers, however it's divided into rows.
16. A run that gives an answer has read every sample that was in the logs throughout it.
17. Whole lines added to a log's end never stop a run.
18. Time outside a task's rows never counts toward its rate.
19. A task that neither made nor widened a swing above the table is never marked for one.

## Other rules
- A joint is "comfortably within its life" only while it has used less than half of it.
- A cycle's mean load doesn't matter. A table is looked up by a cycle's range alone, so the engineers'
  tables have to allow for the mean load that a joint works at.
- Below a table, its lowest slope goes on, unless the table gives an endurance limit. Above it, nothing
  is guessed: the cycle costs what the top row does. The joint is marked as a lower bound until its
  part is replaced, and a task that made or widened the swing for good.
- A swing that nothing has paired yet counts as half a cycle.
- Between a table's rows, life follows a straight line on log-log axes. A table needs two rows with a
  number of cycles, and may not give a larger range a longer life. A fraction of a cycle is dropped.
- Loads are read to the nearest millionth or to 15 digits, whichever is coarser, up to 1e12 either
  way. Times are read to the microsecond, and the Fitted date is in UTC.
- Working hours are those in which an arm has a task label, and those in which any of its joints is
  logging, even for a single sample. A gap in a log is work too, all of it, if the load changes across
  it and the sample at either end is lone, with no other within `--max-gap`. So one stray sample can
  mark days as unlogged.
- Parked time is taken out of those hours, whatever the logs show in it. Samples taken while parked
  still decide whether the rest of a gap is work. One at the very end of parked time adds no work of
  its own if it ends a run, or a gap that would have been work.
- Work outside any task doesn't make a lower bound by itself. A gap between two continuous runs,
  however short they are, is taken for a pause even if the load differs, or every night would count as
  work. Work in such a gap is only known from tasks.csv.
- A sample accounts for half of `--max-gap` on either side of it. Other working time is unlogged, and
  that includes a task which is listed but still in the future.
- A joint that only misses another's lone sample has a microsecond of unlogged work, shown as 0:00:01.
- Counting goes on across a gap in a log, as if the load had moved straight from one side to the other.
- A stuck load changes no damage, unlogged hours or task's figures in the report. Gaps between its
  samples don't matter, and rows of tasks.csv are never joined, even if they touch and have the same
  task.
- For a forecast's rate, each part is judged stuck or not by its own samples. The movement that led up
  to a stuck row's first sample is left out with the row, but can still put the task above the table.
- A lender has the same curve if joints.csv gives it the same curve name. Equal tables under two names
  don't count. Of lenders that tie, the one whose own row is first in joints.csv lends.
- A plan's hours are read to the nearest microsecond. From there and the rates' damage, which is in
  whole units of 1e-18 of a life, a forecast is exact until it's printed. So a time just short of ten
  minutes shows as 0:10:00 and gives no rate.
- A second `--plan` is refused even if it names the same file. A second `--max-gap` replaces the first.
- The site is read before the plan, so if both are bad, the message and the exit code are the site's.
- Damage is charged to the task that was under way when it rose, so a task that widens an earlier
  swing pays the difference. A rise outside any task goes to "(no task)", and so does one across a
  gap in the log, unless the whole gap is within one row of tasks.csv.
- A continuous stretch that crosses from one row of tasks.csv into the next gives neither its time in
  the first, even if both rows have the same task.
- A task's Logged and Unlogged hours are averaged over an arm's joints. In its wear per hour, each arm
  counts for as long as its best-logged joint showed the task, rounded up to a second. A task that no
  continuous log shows has an unknown rate, and is ranked last.
- Joints that tie are ranked in the order of joints.csv, arm by arm, and tasks that tie by name.
- A sample at the time of a replacement belongs to the new part. Gaps from before it no longer count.
- One time east of UTC rules out every bare date, even another arm's or one that a later replacement
  follows. Offsets in replacements.csv itself, or in a column that's ignored, don't count. If only
  the logs are east of UTC, a date that hasn't begun in UTC is refused as one in the future.
- `--cycles` lists only the parts that are fitted now, in the order of joints.csv, arm by arm.
- Percentages are rounded down, and hours up to a whole second.
- Every file under logs/ is read as a log, unless its name or its folder's begins with a dot. logs/
  may be a link, but a link inside it has to lead to a file inside it.
- A log has changed if it no longer begins with the bytes that the run first found in it. That's
  reported ahead of any bad line in a log. A log that's begun during a run is read or left for the
  next, but new names at ten listings in a row stop the run, with exit code 2.
- A log's last row gets a second to be finished, before it's refused as cut short.
- A piece of a log needn't have a header. If it could be read in two ways, the run stops and asks for
  one, since a guess could charge the wrong joint. At a site with a bare date, two ways differ even if
  they give the same time, when only one has it east of UTC.
- All the rows of a log have the same columns. Without a header, the first row that could be read in
  two ways stops the run, even if a later row would have settled it. A way in which it has just one
  bad cell counts, since that may be damage.
- Names are matched exactly, apart from spaces around them.
- A parked.csv that's empty, with no header, is bad input. One that's a broken link can't be read.
- These are refused: a replacement in the future, two tasks at once on one arm, an arm that's parked
  during its own task (even a future one, or one from before a replacement), two different loads for
  one joint at one time, an arm or a joint that joints.csv doesn't list, and a log whose last line has
  no line ending.
