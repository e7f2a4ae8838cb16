# Robot Arm Fatigue Ledger

`fatigue` counts load cycles in remote handling arms' work logs, and reports how much fatigue life
each joint has used and which tasks used it.

    stet release -o out/fatigue
    out/fatigue example

```
JOINTS, BY LIFE USED
Arm    Joint          Life used  Status       Cycles  Fitted      Note
north  elbow     at least 4.72%  unknown         9.0  original    lower bound: 0:00:25 of work unlogged
north  shoulder          0.265%  comfortable    12.0  original
north  wrist           0.00313%  comfortable     6.0  2026-03-05

TASKS, BY WEAR PER HOUR
Task        Wear per hour     Wear   Logged  Unlogged  Hardest on
cut pipe          427.33%    3.56%  0:00:30   0:00:00  north elbow
lift drum         138.16%    1.98%  0:00:52   0:00:09  north elbow
swab floor          2.90%  0.0241%  0:00:30   0:00:00  north elbow

WHAT USED EACH JOINT'S LIFE
Arm    Joint     Task         Life used
north  elbow     cut pipe         2.96%
north  elbow     lift drum        1.71%
north  elbow     swab floor     0.0174%
north  elbow     (no task)      0.0167%
north  shoulder  lift drum       0.259%
north  shoulder  (no task)     0.00462%
north  shoulder  cut pipe     0.000943%
north  shoulder  swab floor  0.0000263%
north  wrist     lift drum     0.00313%

A joint is watched once it has used 50% of its life.
A log counts as continuous if its samples are at most 5s apart.
```

Life used is Miner's sum over the rainflow cycles of the part that's fitted now. A joint is
`comfortable` below 50%, on `watch` from there, and `LIFE USED UP` from 100%. Its figure is a lower
bound if it has unlogged working hours, no samples at all, or a cycle above its table. A lower bound
below 50% is `unknown`. A task's wear is the life that it used, added up over all joints and parts.

`out/fatigue example --cycles` prints the cycle counts as CSV. `out/fatigue example --max-gap 200ms`
sets how far apart the samples of a continuous log may be. The default is 5s, so set it to suit your
loggers. The exit code is 0 for a report, whatever it says, 1 for bad input, 2 for a bad option or a
file that can't be read, and 3 if the output was lost.

## A site's folder
Each run reads the whole folder and saves nothing. [example/](example) is a small one.

| File | Columns | A row is |
|-|-|-|
| curves.csv | curve, range, cycles | a row of an engineers' table: the cycles to failure at a peak-to-valley range (not an amplitude). `inf` cycles mark an endurance limit |
| joints.csv | arm, joint, curve | a joint, and the table that applies to it |
| tasks.csv | arm, task, start, end | a stretch of work. List work that has no log too, such as work from before logging began |
| replacements.csv | arm, joint, date | a new part, as a date or a timestamp. The file may have only its header |
| logs/… | time, arm, joint, load | a sample, in the same unit as the joint's table |

Timestamps need a time zone, as in `2026-03-02T08:00:00.25Z` or `2026-03-02T09:00:00+01:00`. Columns
may be in any order, and others are ignored.

Logs may be split between any two rows, may overlap, and may have any names that don't begin with a
dot. One without a header has the columns of another of the site's logs, or else the four in the
order above, whichever its rows fit. So keep the piece that has the header with the others. If a row
fits in two ways that disagree, as it can where arms and joints are both named 1 and 2, the run stops
and names the file. Copy the header to the top of it.

Samples are held in memory. 24 million of them, in 830 MB of logs, took 9 seconds and 430 MB.
[NOTES.md](NOTES.md) has the finer rules, and the questions that the engineers should confirm.

## What's proved, and what's tested
Proved, for every input:
- The same samples make the same load history, however they're ordered, split or repeated, and
  cycles are counted from that history. Reading the samples out of the files is only tested.
- Counting one more load never lowers a part's damage. That a late log which fills an earlier gap
  never lowers it either is only tested, as is starting again at a replacement.
- If any moment of a task since a joint's last replacement has no sample within half of `--max-gap`,
  the joint is a lower bound, its figure begins with "at least", and its status isn't comfortable.
  The length of the unlogged time, work that shows only in another joint's log, and that a fully
  logged joint isn't marked are only tested.
- A part's damage is the sum of what its counted half cycles cost, and a larger range never costs
  less. The tasks' shares and the "(no task)" share add up to that damage exactly. Which task is
  charged is only tested.
- Ranking the joints puts them in order of life used, and leaves none out.

Only tested:
- The counts are those of ASTM E1049. They're compared with the standard's own procedure on its
  worked example, on every short history and on generated ones.
- Costs follow the engineers' table, exactly at its rows and by a power law between and below them.
- The tasks' wear per hour and their ranking, the report's text, and the refusal of bad input.

Indexes and arithmetic that aren't proved safe are checked at run time, and stop the program rather
than give a wrong figure.
