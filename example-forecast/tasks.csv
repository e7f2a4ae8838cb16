arm,task,start,end
north,cut pipe,2026-03-02T08:00:00Z,2026-03-02T08:10:00Z
north,lift drum,2026-03-02T08:10:00Z,2026-03-02T08:22:00Z
south,lift drum,2026-03-02T08:00:00Z,2026-03-02T08:10:00Z
