time,arm,joint,load
2026-03-09T08:00:00Z,north,shoulder,281.8
2026-03-09T08:00:00Z,north,elbow,64.3
2026-03-09T08:00:00Z,north,wrist,15.3
2026-03-09T08:00:05Z,north,shoulder,-251.9
2026-03-09T08:00:05Z,north,elbow,-61.8
2026-03-09T08:00:05Z,north,wrist,-13.3
2026-03-09T08:00:10Z,north,shoulder,216.6
2026-03-09T08:00:10Z,north,elbow,74.0
2026-03-09T08:00:10Z,north,wrist,12.3
2026-03-09T08:00:15Z,north,shoulder,-185.6
2026-03-09T08:00:15Z,north,elbow,-68.0
2026-03-09T08:00:15Z,north,wrist,-14.2
2026-03-09T08:00:20Z,north,shoulder,244.2
2026-03-09T08:00:20Z,north,elbow,63.1
2026-03-09T08:00:20Z,north,wrist,14.7
2026-03-09T08:00:25Z,north,shoulder,-299.7
2026-03-09T08:00:25Z,north,wrist,-13.6
2026-03-09T08:00:30Z,north,shoulder,229.5
2026-03-09T08:00:30Z,north,wrist,13.6
2026-03-09T08:00:35Z,north,shoulder,-255.9
2026-03-09T08:00:35Z,north,wrist,-14.2
2026-03-09T08:00:40Z,north,shoulder,222.7
2026-03-09T08:00:40Z,north,wrist,18.0
2026-03-09T08:00:45Z,north,shoulder,-218.5
2026-03-09T08:00:45Z,north,wrist,-16.5
2026-03-09T08:00:50Z,north,shoulder,288.5
2026-03-09T08:00:50Z,north,elbow,51.2
2026-03-09T08:00:50Z,north,wrist,12.5
2026-03-09T08:00:55Z,north,shoulder,-207.5
2026-03-09T08:00:55Z,north,elbow,-72.5
2026-03-09T08:00:55Z,north,wrist,-16.9
2026-03-09T08:01:00Z,north,shoulder,208.5
2026-03-09T08:01:00Z,north,elbow,58.6
2026-03-09T08:01:00Z,north,wrist,13.4
