arm,joint,date
north,wrist,2026-03-05
