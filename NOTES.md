# Notes

## Open questions about the spec

None.

## Rules that must always hold

1. No left identity is ever joined to two right ones, nor a right one to two left ones.
2. Confirmed pairs always stay together. A period keeps both flanks, or leaves out both.
3. Two records that could be one tiger are never ruled out, and every pairing that is ruled out
   comes with a true reason. Two photographs that couldn't be one tiger always rule their pairing
   out, unless it's confirmed.
4. The bounds and tallies are exact: each way is counted once, and nothing is rounded or sampled.
5. No other two-sided photograph is sure to leave fewer ways than the one that's recommended.
6. A share of the ways is shown as a count, and never as a chance or a population estimate.
7. With no `--clock-slack`, leaving the seconds off the times never rules out a pairing that the
   full times would allow with `--clock-slack 0s`.
8. Whatever the photographs of a plan's settled flanks show, the gap is then no wider than the plan
   says, and some result leaves exactly that gap.
9. At each step of a plan, no camera that could have been chosen leaves a smaller gap.
10. Every identity that was photographed in the period is counted, and its photographs from outside
    the period still rule pairings out.
11. No placeholder that README.md lists is counted as a tiger.
12. No pair is confirmed against its own status.
13. No line of a file becomes part of another row without a warning or a refusal.

## Other rules

These are the ones that neither SPEC.md nor README.md gives.

### Files and options

- Columns may come in any order, and their names are compared as identities' are. Other columns, and
  rows with only commas, are ignored. A column that's needed can't be given twice, and any other row
  has a cell for each column.
- Spaces and line breaks at either end of a cell are dropped. `l`, `r`, `f`, `m`, `u` (for sex) and
  `sub-adult` are accepted. A time may have seconds, and a `T` in place of the space.
- Distances are rounded down to the metre, and two different ones for the same cameras are refused.
- An identity whose own photographs clash is refused, since a record or an assumption must be wrong.
- A flank that's confirmed with two partners is refused, and so is one with no photograph.
- An option that's given twice is refused, so all the confirmed pairs go in one file, and all the
  distances in another.
- A placeholder's marks are the plain `?`, `-` and `.`. A lone en dash or `…` is still a name.

### Warnings

- The warnings about rows of several lines come first, and are given even if the files are then
  refused. A header or a blank row gets one too. A CR alone in a quoted cell counts as a line for
  its row's warning, but for no other line number.
- For look-alikes, accents and vowel signs count, and digits of any script go by their value. Names
  with no letter or number, such as `*` and `#`, all look alike.
- A confirmed pair that breaks a rule stays together, with a warning.
- Two cameras with no distance rule nothing out. They get a warning only if one of them saw a left
  flank and the other a right one.

### Pairings and the report

- A subadult in January may be the adult of February, but not the other way round. A tiger of
  unknown age can still clash on age, if it was seen before the other was born.
- Clock slack is judged two photographs at a time. With `--clock-slack 5m`, a left at A at 10:00 and
  10:50 can be a right at B, 5 km away, at 10:25. Each journey fits, though the round trip doesn't.
  That can only let too much through, which is the safe side.
- An exclusion gives one reason: a confirmed pair if there is one, then sex, age and travel. If the
  clocks would leave time for a journey but the age classes don't, the reason is travel, and it
  names the ages.
- Every report repeats the assumptions. It says that counts aren't probabilities whenever it shows a
  tally, even just one group's.
- Photographs that are equally good are listed by group, then left before right, then as they come
  in the file. The report says how many tie for best.
- In `--pairings`, a possible pairing of a group that wasn't counted has no group and no counts.
  Only a cell that could run as a formula is marked for a spreadsheet, with a `'`.

### Periods and plans

- With `--period`, spellings, line numbers and the order in lists and ties come from the whole file.
  A flank that's kept only for its confirmed partner isn't among the identities left out.
- `--since` goes by the times as they're written, with no clock slack.
- A fixed camera with any photograph is listed, with no warning, even if `--since` or `--period`
  leaves it nothing to settle, or the period leaves out every identity. A camera in `--sites` with
  no photograph, even if it has distances, gets one warning, whether it's fixed or barred. Any
  camera that's both is refused.
- A camera settles its flanks all at once, so it may list both flanks of one pairing.
- A plan's gap is the one that's left if every settled flank's other side is not on record, since no
  result leaves a wider one.
