Animals seen: 6 to 10
Gap: 4. Possible pairings: 8.

1. Ford
  Settles left L1, right R2, right R5.
  Gap: at most 2. Possible pairings: at most 3.

2. Lake
  Settles left L2, right R1.
  Gap: at most 0. Possible pairings: at most 0.

No other camera would help.

This supposes that each settled flank is photographed from both sides, and it
leaves out new tigers. It is not a forecast or a population estimate.
