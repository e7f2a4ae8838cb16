time,arm,joint,load
2026-03-02T08:00:00Z,north,elbow,68.2
2026-03-02T08:00:00Z,north,wrist,35.0
2026-03-02T08:01:00Z,north,elbow,-70.5
2026-03-02T08:01:00Z,north,wrist,-35.4
2026-03-02T08:02:00Z,north,elbow,65.8
2026-03-02T08:02:00Z,north,wrist,37.3
2026-03-02T08:03:00Z,north,elbow,-78.0
2026-03-02T08:03:00Z,north,wrist,-40.3
2026-03-02T08:04:00Z,north,elbow,75.8
2026-03-02T08:04:00Z,north,wrist,35.9
2026-03-02T08:05:00Z,north,elbow,-72.5
2026-03-02T08:05:00Z,north,wrist,-36.3
2026-03-02T08:06:00Z,north,elbow,67.3
2026-03-02T08:06:00Z,north,wrist,35.0
2026-03-02T08:07:00Z,north,elbow,-67.9
2026-03-02T08:07:00Z,north,wrist,-41.2
2026-03-02T08:08:00Z,north,elbow,76.7
2026-03-02T08:08:00Z,north,wrist,40.3
2026-03-02T08:09:00Z,north,elbow,-76.3
2026-03-02T08:09:00Z,north,wrist,-35.7
2026-03-02T08:10:00Z,north,elbow,69.3
2026-03-02T08:10:00Z,north,wrist,39.0
2026-03-02T08:11:00Z,north,elbow,-54.4
2026-03-02T08:11:00Z,north,wrist,-49.3
2026-03-02T08:12:00Z,north,elbow,56.0
2026-03-02T08:12:00Z,north,wrist,42.2
2026-03-02T08:13:00Z,north,elbow,-53.1
2026-03-02T08:13:00Z,north,wrist,-47.6
2026-03-02T08:14:00Z,north,elbow,52.1
2026-03-02T08:14:00Z,north,wrist,43.0
2026-03-02T08:15:00Z,north,elbow,-51.7
2026-03-02T08:15:00Z,north,wrist,-42.2
2026-03-02T08:16:00Z,north,elbow,56.5
2026-03-02T08:16:00Z,north,wrist,49.4
2026-03-02T08:17:00Z,north,elbow,-52.5
2026-03-02T08:17:00Z,north,wrist,-44.2
2026-03-02T08:18:00Z,north,elbow,56.3
2026-03-02T08:18:00Z,north,wrist,46.7
2026-03-02T08:19:00Z,north,elbow,-56.0
2026-03-02T08:19:00Z,north,wrist,-49.2
2026-03-02T08:20:00Z,north,elbow,52.1
2026-03-02T08:20:00Z,north,wrist,45.2
2026-03-02T08:21:00Z,north,elbow,-53.0
2026-03-02T08:21:00Z,north,wrist,-45.4
2026-03-02T08:22:00Z,north,elbow,48.5
2026-03-02T08:22:00Z,north,wrist,44.2
