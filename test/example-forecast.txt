JOINTS, BY LIFE USED AFTER THE PLAN
Arm    Joint     Now  Plan adds    After  Status         Runs out                 Note
south  elbow  0.636%    110.04%  110.67%  WILL NOT LAST  5:47:42 during cut pipe
south  wrist  0.315%     10.14%   10.46%  comfortable

WHAT THE PLAN WOULD USE
Arm    Joint  Task       Planned  Wear per hour    Adds  Based on  From
south  elbow  lift drum  3:30:00          3.81%  13.36%   0:10:00
south  elbow  cut pipe   4:00:00         24.17%  96.68%   0:10:00  north
south  wrist  lift drum  3:30:00          1.89%   6.63%   0:10:00
south  wrist  cut pipe   4:00:00         0.879%   3.51%   0:10:00  north

A joint is watched once it has used 50% of its life.
A log counts as continuous if its samples are at most 60s apart.
