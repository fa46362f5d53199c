left,right,status,group,count_of_ways,out_of,reason
L1,R1,excluded,,,,impossible travel: 11.5 km in 30m0s from Ford at 2026-01-04 21:10:00 (line 2) to Lake at 2026-01-04 21:40:00 (line 8)
L1,R2,possible,1,5,22,
L1,R3,possible,1,7,22,
L1,R4,excluded,,,,left L4 and right R4 are a confirmed pair
L1,R5,excluded,,,,different sex: female (line 2) but male (line 12)
L1,R6,excluded,,,,different sex: female (line 2) but male (line 13)
L2,R1,possible,1,5,22,
L2,R2,possible,1,4,22,
L2,R3,possible,1,5,22,
L2,R4,excluded,,,,left L4 and right R4 are a confirmed pair
L2,R5,excluded,,,,different sex: female (line 4) but male (line 12)
L2,R6,excluded,,,,different sex: female (line 4) but male (line 13)
L3,R1,possible,1,7,22,
L3,R2,possible,1,5,22,
L3,R3,excluded,,,,impossible travel: 7.4 km in 20m0s from Gate at 2026-01-22 20:05:00 (line 5) to Ridge at 2026-01-22 20:25:00 (line 10)
L3,R4,excluded,,,,left L4 and right R4 are a confirmed pair
L3,R5,excluded,,,,different sex: female (line 5) but male (line 12)
L3,R6,excluded,,,,different sex: female (line 5) but male (line 13)
L4,R1,excluded,,,,left L4 and right R4 are a confirmed pair
L4,R2,excluded,,,,left L4 and right R4 are a confirmed pair
L4,R3,excluded,,,,left L4 and right R4 are a confirmed pair
L4,R4,confirmed,,,,
L4,R5,excluded,,,,left L4 and right R4 are a confirmed pair
L4,R6,excluded,,,,left L4 and right R4 are a confirmed pair
L5,R1,excluded,,,,different sex: male (line 7) but female (line 8)
L5,R2,excluded,,,,different sex: male (line 7) but female (line 9)
L5,R3,excluded,,,,different sex: male (line 7) but female (line 10)
L5,R4,excluded,,,,left L4 and right R4 are a confirmed pair
L5,R5,possible,2,1,2,
L5,R6,excluded,,,,no birth date fits: subadult at 2026-02-20 04:20:00 (line 7) but cub at 2026-02-26 06:10:00 (line 13)
