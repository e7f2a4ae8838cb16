time,arm,joint,load
2026-03-02T08:00:00Z,south,elbow,55.3
2026-03-02T08:00:00Z,south,wrist,41.8
2026-03-02T08:01:00Z,south,elbow,-47.3
2026-03-02T08:01:00Z,south,wrist,-47.2
2026-03-02T08:02:00Z,south,elbow,49.7
2026-03-02T08:02:00Z,south,wrist,46.3
2026-03-02T08:03:00Z,south,elbow,-51.7
2026-03-02T08:03:00Z,south,wrist,-44.6
2026-03-02T08:04:00Z,south,elbow,57.2
2026-03-02T08:04:00Z,south,wrist,43.2
2026-03-02T08:05:00Z,south,elbow,-51.1
2026-03-02T08:05:00Z,south,wrist,-43.3
2026-03-02T08:06:00Z,south,elbow,53.4
2026-03-02T08:06:00Z,south,wrist,43.9
2026-03-02T08:07:00Z,south,elbow,-50.5
2026-03-02T08:07:00Z,south,wrist,-48.3
2026-03-02T08:08:00Z,south,elbow,50.1
2026-03-02T08:08:00Z,south,wrist,46.5
2026-03-02T08:09:00Z,south,elbow,-56.2
2026-03-02T08:09:00Z,south,wrist,-42.3
2026-03-02T08:10:00Z,south,elbow,47.4
2026-03-02T08:10:00Z,south,wrist,43.5
