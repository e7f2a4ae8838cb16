curve,range,cycles
large-gear,50,inf
large-gear,100,1e7
large-gear,400,1e4
large-gear,800,100
small-gear,20,1e6
small-gear,100,1000
small-gear,200,20
