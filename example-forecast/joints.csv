arm,joint,curve
north,elbow,small-gear
north,wrist,small-gear
south,elbow,small-gear
south,wrist,small-gear
