identity,side,sex,age,time,camera
L1,left,female,adult,2026-01-04 21:10,Ford
L1,left,female,adult,2026-01-19 05:42,Ridge
L2,left,female,adult,2026-01-09 02:15,Lake
L3,left,female,unknown,2026-01-22 20:05,Gate
L4,left,male,adult,2026-01-06 19:05,Gate
L5,left,male,subadult,2026-02-20 04:20,Gate
R1,right,female,adult,2026-01-04 21:40,Lake
R2,right,female,adult,2026-01-15 03:00,Ford
R3,right,female,adult,2026-01-22 20:25,Ridge
R4,right,male,adult,2026-01-06 19:05,Gate
R5,right,male,subadult,2026-02-25 22:50,Ford
R6,right,male,cub,2026-02-26 06:10,Lake
