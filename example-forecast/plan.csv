arm,task,hours
south,lift drum,2
south,cut pipe,4
south,lift drum,1.5
