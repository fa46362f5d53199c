Animals seen: 6 to 10
  10 if nothing is joined beyond the confirmed pairs, and 6 if, for example,
  these are joined too: L1+R2, L2+R3, L3+R1, L5+R5.

Count of ways: 44
  animals  count of ways
        6              3
        7             14
        8             18
        9              8
       10              1
  These are counts of the ways that the records can be joined. The ways aren't
  equally likely, so this is not a probability or a population estimate.

Best two-sided photograph: the tiger known as left L2
  Seen at Lake. Whatever its other flank is, the count of ways falls to 16 or
  fewer. 1 other photograph is just as good.
  if its other flank is  animals  ways left
  right R1               6 to 9          10
  right R2               6 to 9           8
  right R3               6 to 9          10
  not on record          7 to 10         16

  next best  most ways left
  right R2               16
  left L1                20
  left L3                20
  right R1               20

Pairings of 5 left and 6 right identities
  1 confirmed, 8 possible, 21 excluded.
  Excluded: 9 by sex, 1 by age, 2 by travel, 9 by a confirmed pair.
  Run with --pairings for the reason behind each exclusion.
  Assumed: travel at up to 10 km/h, clocks within 1m0s, subadult from 365 days,
  adult from 730 days.

Group 1: 3 to 6 animals, 22 ways
  left: L1, L2, L3
  right: R1, R2, R3
  animals  count of ways
        3              3
        4             11
        5              7
        6              1

Group 2: 1 to 2 animals, 2 ways
  left: L5
  right: R5
  animals  count of ways
        1              1
        2              1

In no group: 2 animals
  confirmed: L4+R4
  no possible partner: right R6
