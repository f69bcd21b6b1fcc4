name,x1,y1,x2,y2
Mill Brook,500013,6700005,500009,6700005
