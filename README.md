# Left Flank, Right Flank

A tiger's stripes differ on its two sides, so a left-side photograph can't be matched to a
right-side one. `flanks` rules out the pairings that are impossible, counts the remaining ways to
join the records, and reports:

- the fewest and the most animals that were seen
- how many ways give each number of animals, for the whole survey and group by group
- the two-sided photograph that would remove the most ambiguity

These are counts of ways. They aren't probabilities, and they aren't a population estimate.

## Running it

    stet release -o out/flanks
    out/flanks example/photos.csv --distances example/distances.csv --confirmed example/confirmed.csv

That prints [this report](example/report.txt). Add `--pairings` to get
[every pairing as CSV](example/pairings.csv) instead, with the reason for each exclusion. A possible
pairing's row says how many of its group's ways join it.

| File | Columns | Each row is |
|-|-|-|
| photographs | `identity,side,sex,age,time,camera` | one photograph, such as `L1,left,female,adult,2026-01-04 21:10,Ford` |
| `--distances` | `from,to,km` | the distance between two cameras, in both directions |
| `--confirmed` | `left,right` | two identities that are known to be one tiger |

Sex is `female` or `male`, and age is `cub`, `subadult` or `adult`. Either may be `unknown` or
blank. Times are all on one clock, with no zone. For a two-sided photograph, add a row for each
flank, and confirm the pair. Two identities on the same side are taken to be different tigers.

A pairing is excluded if one of its flanks is confirmed with another, or if any two of its
photographs clash:

| Rule | They clash if | Options, with their defaults |
|-|-|-|
| sex | one is male and the other female | |
| age | no birth date fits both age classes at those times | `--subadult-from 365`, `--adult-from 730` (days) |
| travel | the cameras are too far apart for the time between them | `--speed 10` (km/h) |

If the cameras' clocks may disagree, allow for it with `--clock-slack 5m`, say. One error in the
clocks has to suit both the ages and the journey.

The exit code is 0 on success, 1 for a mistake in the records, 2 for a wrong option or a file that
can't be read, 3 if a group was too tangled to count, and 4 if output was lost.

## Size

Exact counting gets hard quickly as a group grows. On made-up surveys, groups of 30 unconfirmed
identities a side took a few seconds at most, and so did most groups of 40. Exclusions with no
pattern lower that to about 20. Past that, a group gets its exact bounds but no tally, and no
photograph is recommended. `--effort 100` tries ten times harder than the default, and may take
minutes and several GB. Judging the pairings of 50,000 photographs takes about ten seconds.

## What's proved, and what's tested

**Proved,** for the records as they were read:

- Two photographs clash exactly when no tiger that keeps to the assumptions could be in both.
- A pairing is possible exactly when neither flank is confirmed and no two of its photographs clash.
  Every other pairing is confirmed, or is excluded for a reason that's true.
- The confirmed pairs never join a flank twice. Nor does the way that's shown with the fewest
  animals, which keeps every confirmed pair. (Each join is checked as it's added.)
- Given the counts, the recommended photograph has the best worst case.

**Checked on every run:** each group's tally ends at the bound that a separate method finds, and
agrees with its counts by pair.

**Only tested:** that the bounds, the tallies, and the counts by pair and by photograph are right,
which includes that no counted way joins a flank twice or parts a confirmed pair. They're compared
with a list of every way on small surveys, and with known formulas on large ones. Also only tested
are reading the files, and the wording of the output.
