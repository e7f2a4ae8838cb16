arm,joint,date
