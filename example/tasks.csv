arm,task,start,end
north,cut pipe,2026-03-02T08:00:00Z,2026-03-02T08:00:30Z
north,swab floor,2026-03-02T08:00:30Z,2026-03-02T08:01:00Z
north,lift drum,2026-03-09T08:00:00Z,2026-03-09T08:01:00Z
