arm,joint,curve
north,shoulder,large-gear
north,elbow,small-gear
north,wrist,small-gear
