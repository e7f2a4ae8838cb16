time,arm,joint,load
2026-03-02T08:00:00Z,north,shoulder,83.3
2026-03-02T08:00:00Z,north,elbow,60.9
2026-03-02T08:00:00Z,north,wrist,53.1
2026-03-02T08:00:05Z,north,shoulder,-79.4
2026-03-02T08:00:05Z,north,elbow,-59.5
2026-03-02T08:00:05Z,north,wrist,-53.2
2026-03-02T08:00:10Z,north,shoulder,116.1
2026-03-02T08:00:10Z,north,elbow,87.4
2026-03-02T08:00:10Z,north,wrist,63.4
2026-03-02T08:00:15Z,north,shoulder,-82.7
2026-03-02T08:00:15Z,north,elbow,-77.4
2026-03-02T08:00:15Z,north,wrist,-49.7
2026-03-02T08:00:20Z,north,shoulder,80.3
2026-03-02T08:00:20Z,north,elbow,61.0
2026-03-02T08:00:20Z,north,wrist,48.0
2026-03-02T08:00:25Z,north,shoulder,-116.5
2026-03-02T08:00:25Z,north,elbow,-88.5
2026-03-02T08:00:25Z,north,wrist,-64.6
2026-03-02T08:00:30Z,north,shoulder,110.4
2026-03-02T08:00:30Z,north,elbow,64.4
2026-03-02T08:00:30Z,north,wrist,50.7
2026-03-02T08:00:35Z,north,shoulder,-25.5
2026-03-02T08:00:35Z,north,elbow,-13.4
2026-03-02T08:00:35Z,north,wrist,-11.3
2026-03-02T08:00:40Z,north,shoulder,28.6
2026-03-02T08:00:40Z,north,elbow,9.5
2026-03-02T08:00:40Z,north,wrist,10.1
2026-03-02T08:00:45Z,north,shoulder,-26.1
2026-03-02T08:00:45Z,north,elbow,-12.0
2026-03-02T08:00:45Z,north,wrist,-8.1
2026-03-02T08:00:50Z,north,shoulder,23.7
2026-03-02T08:00:50Z,north,elbow,9.5
2026-03-02T08:00:50Z,north,wrist,11.7
2026-03-02T08:00:55Z,north,shoulder,-28.4
2026-03-02T08:00:55Z,north,elbow,-12.3
2026-03-02T08:00:55Z,north,wrist,-8.6
2026-03-02T08:01:00Z,north,shoulder,28.9
2026-03-02T08:01:00Z,north,elbow,12.4
2026-03-02T08:01:00Z,north,wrist,11.4
