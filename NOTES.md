# Notes

## Rules that must always hold
1. How a log is split into files never changes the cycle counts, a lower bound, a stuck load or a
   forecast, nor whether a bare date or a sample that's too far ahead is refused.
2. A joint's accumulated damage never falls until the part is replaced. In a forecast, its After is
   never below its Now, and adding work to a plan never lowers it.
3. A lower bound is marked as one and is never comfortable, in the report or a forecast. A joint is one
   if its present part has unlogged working hours or had a stuck load. In a forecast, it's also one if
   a planned task has no rate, or was harder on it than on its lender.
4. Cycles are counted as the rainflow standard (ASTM E1049) counts them, and each costs the share of
   life that the engineers' table gives it.
5. The tasks' shares of a joint's damage add up to that damage: none is lost or charged twice.
6. Input that is damaged or contradicts itself stops the report. It is never skipped.
7. The report and `--cycles` list the same joints, and mark the same ones as lower bounds.
8. Parked time never changes a joint's cycle counts or its damage. The same parked time gives the same
   answers however it's divided into rows, and having none is the same as having no parked.csv.
9. A run that gives an answer has read every sample that was in the logs throughout it, and whole lines
   added to a log's end never stop a run.
10. Time outside a task's rows never counts toward its rate.
11. A task that neither made nor widened a swing above the table is never marked for one. Returning to
    a load that the swing had already reached does neither.

## Other rules

### Damage
- Between a table's rows, life follows a straight line on log-log axes. Below a table, its lowest slope
  goes on, down to any endurance limit. A table needs two rows with a number of cycles, and may not
  give a larger range a longer life. A fraction of a cycle is dropped.
- Above a table, nothing is guessed: the cycle costs what the top row does. The joint is a lower bound
  until its part is replaced, and a task that made or widened the swing is one for good.
- A swing that nothing has paired yet counts as half a cycle.
- Counting goes on across a gap in a log, as if the load had moved straight from one side to the other.
- A sample at the time of a replacement belongs to the new part. Gaps from before it no longer count.

### Unlogged work and stuck loads
- A log shows work whenever it's running, even for a single sample. A gap in it is work too, all of it,
  if the load changes across it and the sample at either end is lone, with no other within `--max-gap`.
  So one stray sample can mark days as unlogged.
- Work outside any task doesn't make a lower bound by itself. A gap between two continuous runs,
  however short they are, is taken for a pause even if the load differs, or every night would count as
  work.
- A sample accounts for half of `--max-gap` on either side of it. Other working time is unlogged, and
  that includes a task which is listed but still in the future.
- A joint that only misses another's lone sample has a microsecond of unlogged work, shown as 0:00:01.
- Parked time includes its start, but not its end. Its rows may be in any order, may touch or overlap
  one another, may touch a task, and may be in the future.
- Of a gap that's partly parked, the rest still counts, and samples taken while parked still decide
  whether it's work. One at the very end of parked time adds no work of its own if it ends a run, or a
  gap that would have been work.
- A load is judged stuck by the samples in one row of tasks.csv, with both ends included. Gaps between
  them don't matter, and rows are never joined, even if they touch and have the same task. The note
  names the task of the earliest stuck row.
- A stuck load changes no damage, unlogged hours or task's figures in the report.

### Tasks
- Damage is charged to the task that was under way when it rose, so a task that widens an earlier
  swing pays the difference. A rise outside any task goes to "(no task)", and so does one across a
  gap in the log, unless the whole gap is within one row of tasks.csv.
- A continuous stretch that crosses the start of a row brings all its damage to the task's rate, but
  only its time from that start. Time after a row's last sample counts for neither that row nor the
  next, even if both have the same task.
- A task's Logged and Unlogged hours are averaged over an arm's joints. In its wear per hour, each arm
  counts for as long as its best-logged joint showed the task, rounded up to a second. A task that no
  continuous log shows has an unknown rate, and is ranked last.

### Forecasts
- For a rate, each part is judged stuck or not by its own samples. The movement that led up to a stuck
  row's first sample is left out with the row, but can still put the task above the table.
- A lender has the same curve if joints.csv gives it the same curve name. Equal tables under two names
  don't count. Of lenders that tie, the one whose own row is first in joints.csv lends.
- A task that was harder on a joint than on its lender keeps the borrowed rate's figures. The note says
  `cut harder than on B`, unless it says that `cut` is above the table.
- A plan's hours are read to the nearest microsecond. From there and the rates' damage, which is in
  whole units of 1e-18 of a life, a forecast is exact until it's printed. So a time just short of ten
  minutes shows as 0:10:00 and gives no rate.
- The site is read before the plan, so if both are bad, the message and the exit code are the site's.

### Options and output
- `--plan` with `--cycles` is a bad option, and so is a second `--plan`, even if it names the same
  file. A second `--max-gap` replaces the first.
- Joints that tie are ranked in the order of joints.csv, arm by arm, and tasks that tie by name.
- `--cycles` lists only the parts that are fitted now, in the order of joints.csv, arm by arm. A joint
  with no cycles has one row, with range `0` and cycles `0.0`.
- Percentages are rounded down. Hours are rounded up to a whole second, but Runs out is rounded down.
  The Fitted date is in UTC.

### Reading the files
- Loads are read to the nearest millionth or to 15 digits, whichever is coarser, up to 1e12 either
  way. Times are read to the microsecond.
- Names are matched exactly, apart from spaces around them.
- A time is east of UTC if its offset is above +00:00. One such time rules out even another arm's bare
  date, or one that a later replacement follows. Offsets in replacements.csv itself, or in a column
  that's ignored, don't count. If only the logs are east of UTC, a date that hasn't begun in UTC is
  refused as one in the future.
- A file under logs/ is a log whatever its extension, even in a folder below. logs/ may be a link, but
  a link inside it has to lead to a file inside it, by a path that never leaves it.
- A log has changed if it no longer begins with the bytes that the run first found in it. That's
  reported ahead of any bad line in a log. A log that's begun during a run is read or left for the
  next, but new names at ten listings in a row stop the run, with exit code 2.
- A log's last row gets a second to be finished, before it's refused as cut short.
- All the rows of a log have the same columns. Without a header, the first row that could be read in
  two ways stops the run, even if a later row would have settled it. A way in which it has just one
  bad cell counts, since that may be damage. At a site with a bare date, two ways differ even if they
  give the same time, when only one has it east of UTC.
- A parked.csv that's empty, with no header, is bad input. One that's a broken link can't be read.
- These are bad input too: a replacement in the future, a task named `(no task)` in tasks.csv, two tasks
  at once on one arm, an arm that's parked during its own task (even a future one, or one from before a
  replacement), two different loads for one joint at one time, an arm or a joint that joints.csv
  doesn't list, and a plan with no rows.
- The message for a bad row, or for a sample that's too far ahead, gives its file and line.
