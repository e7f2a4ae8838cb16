curve,range,cycles
small-gear,20,1e6
small-gear,100,1000
small-gear,200,20
