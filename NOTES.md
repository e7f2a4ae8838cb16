# Notes

## Open questions for the owner
SPEC.md leaves these open. Each has the answer that the program gives today.

1. **How much life may a joint use and still be "comfortably within its life"?** Less than half.
2. **Does a cycle's mean load matter?** No. A table is looked up by a cycle's range alone, so the
   engineers' tables have to allow for the mean load that a joint works at.
3. **What does a range outside a table cost?** Below the table, its lowest slope goes on, unless the
   table gives an endurance limit. Above it, nothing is guessed: the cycle costs what the top row
   does, and the joint is marked as a lower bound.
4. **When on a replacement date was the part changed?** At the start of that day in UTC, so that the
   new part bears the whole day. A full timestamp can be given instead.
5. **Which hours are working hours?** Those in which an arm has a task label, and those in which any
   of its joints is logging. Work that left neither trace can't be known.

## Rules that must always hold
1. Splitting a continuous log into several files never changes the cycle counts.
2. A joint's accumulated damage never falls until the part is replaced.
3. A joint with unlogged working hours is marked as a lower bound, and is never reported as
   comfortably within its life.
4. Cycles are counted as the rainflow standard (ASTM E1049) counts them, and each costs the share of
   life that the engineers' table gives it.
5. The tasks' shares of a joint's damage add up to that damage: none is lost or charged twice.
6. Input that is damaged or contradicts itself stops the report. It is never skipped.
