JOINTS, BY LIFE USED
Arm    Joint          Life used  Status       Cycles  Fitted      Note
north  elbow     at least 4.72%  unknown         9.0  original    lower bound: 0:00:25 of work unlogged
north  shoulder          0.265%  comfortable    12.0  original
north  wrist           0.00313%  comfortable     6.0  2026-03-05

TASKS, BY WEAR PER HOUR
Task        Wear per hour     Wear   Logged  Unlogged  Hardest on   Note
cut pipe          427.33%    3.56%  0:00:30   0:00:00  north elbow
lift drum         222.17%    1.98%  0:00:52   0:00:09  north elbow
swab floor          2.90%  0.0241%  0:00:30   0:00:00  north elbow

WHAT USED EACH JOINT'S LIFE
Arm    Joint     Task         Life used
north  elbow     cut pipe         2.96%
north  elbow     lift drum        1.72%
north  elbow     swab floor     0.0174%
north  elbow     (no task)      0.0167%
north  shoulder  lift drum       0.259%
north  shoulder  (no task)     0.00462%
north  shoulder  cut pipe     0.000943%
north  shoulder  swab floor  0.0000263%
north  wrist     lift drum     0.00313%

A joint is watched once it has used 50% of its life.
A log counts as continuous if its samples are at most 5s apart.
