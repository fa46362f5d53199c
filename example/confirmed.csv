left,right
L4,R4
