# Left Flank, Right Flank

`flanks` is a command that tells a reserve's staff how many tigers their camera traps could have
seen. A tiger's stripes differ on its two sides, so a photograph of a left flank can't be matched to
one of a right flank. Five left flanks and five right ones could be five tigers, or ten.

From the sexes, ages, times and places of the photographs, `flanks` works out the fewest and the
most animals that fit. It also says which two-sided photograph would remove the most doubt, and it
can plan which stations should get a second camera. It never gives a probability or a population
estimate.

## The words that it uses

- An *identity* is one flank's stripe pattern, under the name that you gave it, such as left L1.
- A *pairing* is one left identity and one right identity, which might be the same tiger. It's
  *confirmed* if you know that they are, *excluded* if they can't be, and otherwise *possible*.
- A *way* is one choice of which identities to join into tigers. It keeps every confirmed pair, adds
  only possible pairings, and joins no identity twice. Each join makes one animal fewer.
- A *group* is a set of identities that are linked by possible pairings. What's joined in one group
  makes no difference to another, so each is counted by itself.
- A *tally* says how many ways give each number of animals.

## An example

In this folder, build the command and run it on the survey in `example/`:

    stet release -o out/flanks
    out/flanks example/photos.csv --distances example/distances.csv --confirmed example/confirmed.csv

The report begins:

    Animals seen: 6 to 10
      10 if nothing is joined beyond the confirmed pairs, and 6 if, for example,
      these are joined too: L1+R2, L2+R3, L3+R1, L5+R5.

    Count of ways: 44
      animals  count of ways
            6              3
            7             14
            8             18
            9              8
           10              1
      These are counts of the ways that the records can be joined. The ways aren't
      equally likely, so this is not a probability or a population estimate.

    Best two-sided photograph: the tiger known as left L2
      Seen at Lake. Whatever its other flank is, the count of ways falls to 16 or
      fewer. 1 other photograph is just as good.

The survey has five left identities and six right ones. L4 and R4 are confirmed as one tiger, so at
most 10 animals were seen. No way joins more than four other pairs, so at least 6 were seen. There
are 44 ways in all, and 18 of them give 8 animals, but that doesn't make 8 the likeliest number.

A photograph of both flanks of the tiger known as L2 would leave at most 16 of the 44 ways, and no
other photograph is sure to leave fewer. Each is judged by its least helpful result, since an
average would treat the ways as equally likely. [The whole report](example/report.txt) goes on to
give each result of that photograph, the number of pairings excluded, and each group's tally.

Add `--pairings` to get [every pairing as CSV](example/pairings.csv) instead, with the reason for
each exclusion. A possible pairing's row says how many of its group's ways join it. In a
spreadsheet, import the columns as text, or long counts and names such as `007` may be changed.

The exit code is 0 on success, 1 for a mistake in the records, 2 for a wrong option or a file that
can't be read, 3 if a group was too tangled to count, and 4 if output was lost.

## Your own records

The records are CSV files that begin with a header row. Only the photographs are required.

| File | Columns | Each row is |
|-|-|-|
| photographs | `identity,side,sex,age,time,camera` | one photograph, such as `L1,left,female,adult,2026-01-04 21:10,Ford` |
| `--distances` | `from,to,km` | the distance between two cameras, in both directions |
| `--confirmed` | `left,right` | two identities that are known to be one tiger |

Sex is `female` or `male`, and age is `cub`, `subadult` or `adult`. Either may be `unknown` or
blank. Times are all on one clock, with no zone. For a two-sided photograph, add a row for each
flank, and confirm the pair.

Two identities on the same side are taken to be different tigers. One name on both sides is two
identities, unless they're confirmed. So if you call both flanks of a known tiger T1, put `T1,T1` in
the confirmed pairs.

A distance must be the shortest that a tiger could walk between its two cameras, since one that's
too long rules out true pairings. Each is used as it's given, and none is worked out by way of a
third camera.

## How pairings are excluded

A pairing is excluded if one of its flanks is confirmed with another, or if any two of its
photographs clash:

| Rule | They clash if | Options, with their defaults |
|-|-|-|
| sex | one is male and the other female | |
| age | no birth date fits both age classes at those times | `--subadult-from 365`, `--adult-from 730` (days) |
| travel | the cameras are too far apart for the time between them | `--speed 10` (km/h) |

The age and travel rules allow for the gap between two times being out by `--clock-slack`, which is
one minute by default, whether or not the times have seconds. That covers times that are given only
to the minute. A slack that you give replaces the minute, so `0s` takes every time as exact. If the
cameras' clocks may be five minutes apart and your times have no seconds, give `6m`. One error in
the clocks has to suit both the ages and the journey. Give two cameras that face each other the
same name.

Every date and age class is believed. One wrong date, as from a camera whose clock was reset, or one
misjudged age class can exclude a true pairing, with no warning. The report may then give a false
"exactly", as in `Animals seen: exactly 2` for one tiger. That can happen even if the photograph is
outside `--period`. So check the reasons in `--pairings`, and leave a doubtful age blank.

## Slips in the records

A *refusal* exits with 1, and gives the file and line. A *warning* goes to standard error, and
changes no answer or exit code. Both cover the whole files, whatever the period.

Names are compared without their case, extra spaces, or characters that can't be seen. Those
include text-direction characters, such as U+200E, and a tab is taken as a space. An identity or a
camera is shown as it's first written, but with a space for each tab, and without its direction
characters or the spaces around it. A name with a line break or another control character in it, or
with nothing visible, is refused.

- **A placeholder is refused** as a photograph's identity. That's `unknown`, `unidentified`, `unk`,
  `none`, `na`, `n/a`, or a name with only question marks, hyphens, full stops and spaces. Identify
  the photograph, or leave it out. `Unknown 2` is still a name, and a camera may have any of these.
- **Identities on one side that look alike get a warning,** and are still different tigers. They
  look alike if they have the same letters and numbers in the same order, ignoring spaces,
  punctuation, symbols and leading zeros too. So `T1`, `t 01` and `T–1` do, but `T1-1` and `T11`
  don't. Each set gets one warning, with its side and its names in the file's order.
- **A pair whose status isn't `confirmed` is refused,** if the `--confirmed` file has a `status`
  column. Case and the spaces around it are ignored. A blank status is refused too, and so is a
  second `status` column. A column with another name, such as `verdict`, is still ignored.
- **A row that runs over several lines gets a warning,** in any of the four files, such as
  `photos.csv: lines 3 to 4 were read as one row`. It may just have a long note. But two ditto marks
  (`"`) quote all that's between them, and the rows after the first are then not counted.

Other placeholders (`not sure`), misspellings (`Maya` and `Maia`) and similar letters from different
alphabets (a Latin and a Cyrillic T) aren't caught. Each such name is counted as a tiger.

## Counting a census period

`--period FIRST..LAST` counts only the tigers that were photographed on those days, so one running
file can serve for every period. Add `--period 2026-01-15..2026-01-31` to the example's command,
and the report begins:

    Period: 2026-01-15 to 2026-01-31. Identities left out: 7.
    Animals seen: 2 to 4

Both days are included whole, by the times as they're written, with no clock slack. The option also
works with `--plan`, which begins with the same line, and with `--pairings`, which doesn't.

- An identity with no photograph in the period is left out: it isn't counted, listed or paired.
  "Not on record" then covers left-out identities too.
- A confirmed pair is one tiger, so both flanks are kept if either was photographed in the period.
- An identity that's kept has all its photographs, whatever their dates. They still rule pairings
  out, and a plan's cameras still settle it by them, unless they're from before `--since`. So a
  plan for a period may choose a camera that saw nothing in it, unless `--since` is given too.
- The files are read and checked whole, so the mistakes and warnings are the same for every period.
  The other files may name identities that are left out. A fixed camera that saw only those is still
  listed, and settles nothing.

## Planning second cameras

`--plan N` prints up to N cameras to make two-sided, in order, in place of the report. Add
`--plan 9` to the example's command to get [this plan](example/plan.txt):

    Animals seen: 6 to 10
    Gap: 4. Possible pairings: 8.

    1. Ford
      Settles left L1, right R2, right R5.
      Gap: at most 2. Possible pairings: at most 3.

    2. Lake
      Settles left L2, right R1.
      Gap: at most 0. Possible pairings: at most 0.

    No other camera would help.

    This supposes that each settled flank is photographed from both sides, and it
    leaves out new tigers. It is not a forecast or a population estimate.

The *gap* is the most animals seen minus the fewest. A camera *settles* each flank that it has
photographed and that still has a possible pairing left, and then all that flank's pairings go. Each
gap is the widest that any results could leave, for all the flanks settled so far. The next camera
is the one that leaves the smallest gap, then the fewest pairings, then the first in the photographs
file. One that settles nothing is never chosen.

A plan says "No other camera would help." only if it ends with fewer than N chosen. That's also said
when the cameras that would help are barred, or when `--since` is after every photograph. Both of
those options are explained below.

Choosing one camera at a time may miss the best set of N. And a tiger may not come back, in which
case its flank isn't settled, and the gap may stay wider than the plan says.

- `--sites FILE` has the columns `camera,status`. A `fixed` camera is one that you've already
  decided on. These come first, in the file's order, and don't count toward N, so `--plan 0` weighs
  your own plan. A `barred` camera is never chosen, but its photographs are still evidence. A camera
  with no photograph is skipped, with a warning.
- `--since 2026-02-01` is for tigers that have moved on. A camera, fixed or not, then settles a flank
  only if it photographed it on or after that date. Older photographs still count for the
  exclusions, the bounds and ties.

Both need `--plan`, which can't be used with `--pairings`. A plan needs no count of the ways, so it
doesn't depend on `--effort`, never exits with 3, and is just as exact for a tangled survey.

## Size

Exact counting gets hard quickly as a group grows. On made-up surveys, groups of 30 unconfirmed
identities a side took a few seconds at most, and so did most groups of 40. Exclusions with no
pattern lower that to about 20. Past that, a group gets its exact bounds but no tally, and no
photograph is recommended.

`--effort 100` tries ten times harder than the default, and may take minutes and a great deal of
memory. It has taken 14 GB, on a survey of 60 identities a side, and still given no tally.

The time to judge the pairings can grow with the square of the number of photographs. On one survey,
50,000 photographs took 6 seconds, and 200,000 took a minute and a half.

A plan of 20, for 100 identities a side at 400 cameras, takes about a second once the pairings are
judged. For 500 a side at 2,000 cameras, it took a minute and a half.

## What's proved, and what's tested

The compiler proves some rules for every survey, and the others are tested on examples and on random
surveys. `stet prove --thorough` checks the proofs, and `stet test --thorough --scripts` runs the
tests.

**Proved.** The proofs start from the records once they've been read, and end at the answers before
they're printed. With `--period`, the pairings, counts and plans are those of the identities kept.

- Two photographs clash exactly when no tiger could be in both, given the speed, ages and clock
  slack. They're judged two at a time, so a pairing may be called possible though no tiger could be
  in all its photographs (see NOTES.md).
- With a minute of slack, leaving the seconds off the times never makes two photographs clash if
  their exact times fit with no slack.
- Adding a distance changes no other distance.
- A period keeps just the identities that were photographed on its days, and their confirmed
  partners. Each is kept once, in order and with all its photographs.
- A period never splits a confirmed pair, or changes whether two identities that it keeps are
  confirmed, possible or excluded.
- Every pairing is judged exactly once. It's possible exactly when neither flank is confirmed and no
  two of its photographs clash. Any other is confirmed, or is excluded for a reason that's true.
- The groups hold all the possible pairings and no others, and no flank is in two groups.
- The fewest and the most animals are exact, for each group and for the whole survey: no way is
  outside them, and some way reaches each. The report's example is a way with the fewest.
- Every tally that's given has the exact number of ways for each number of animals, from the fewest
  to the most. `count_ways` in src/counting.stet defines what's counted.
- If every group was counted, every two-sided photograph that could rule out a way is considered,
  with each result that it could have. The one that's recommended leaves the fewest ways after its
  least helpful result. The numbers of ways left that this compares are only tested.
- A plan's bounds and numbers of pairings are exact. Each camera settles just the flanks that it has
  photographed, from `--since` on, and that still have a possible pairing.
- Whatever the photographs of the flanks settled so far show, the gap is then no wider than the plan
  says, and some result leaves exactly that gap.
- After the fixed cameras, each camera in a plan is the best of those that aren't barred and would
  settle something. The best leaves the smallest gap, then the fewest pairings, and then was read
  first. The plan chooses N of them, or fewer only if there are none left.

**Checked on every run.** The proofs of the groups, bounds, tallies and plans rely on these checks,
so a slip here would stop the program and not give a wrong number:

- No possible pairing links two groups.
- The joins that give the fewest animals, or a plan's gap, are all possible and use no flank twice,
  and no larger set of joins exists.
- A group's count takes in each flank once, never overflows, and ends at the fewest animals.

In each group, the counts in `--pairings` are also checked to add up to the joins in its tally.

**Only tested.** None of these is proved:

- Random surveys go through the whole command, and each word and number of the report, pairings and
  plan is compared with a separate model's. That tests reading the files and options, applying their
  defaults and `--period`, the warnings, and all that's printed, including the number of identities
  left out. The surveys have every age class, several photographs of an identity, missing distances,
  and varied assumptions and periods. In some, only some of the groups are counted.
- The rules under "Slips in the records" are tested with random placeholders, look-alikes, statuses,
  rows of several lines and pasted names. Each refusal and warning must be exactly the one that's
  expected.
- On small surveys, a list of every way is used to test each pairing's count in `--pairings`, and
  the ways and animals left after each result of a two-sided photograph. On larger ones, the
  pairings' counts are compared with the proved tally.
- The model also tests the order of the "next best" photographs, and which reason is given when
  several are true.
- The random surveys' plans, with sites and dates too, are compared with a model that tries every
  result. That tests which cameras a plan takes as fixed, and in what order, that `--since` starts
  at midnight, and that a period changes no camera's name, order or status.
- Only tests show that the program finishes, how long a plan takes, that a group is counted within
  `--effort`, and that the groups are as small as they can be.
