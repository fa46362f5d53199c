# Notes

## Open questions about the spec

None.

## Rules that must always hold

1. No left identity is ever joined to two right ones, nor a right one to two left ones.
2. Confirmed pairs always stay together. A period keeps both flanks, or leaves out both.
3. Two records that could be one tiger are never ruled out, and every pairing that is ruled out
   comes with a true reason. Two photographs that couldn't be one tiger always rule their pairing
   out, unless it's confirmed.
4. The bounds and tallies are exact: each way is counted once, and nothing is rounded or sampled.
5. No other two-sided photograph is sure to leave fewer ways than the one that's recommended.
6. A share of the ways is shown as a count, and never as a chance or a population estimate.
7. With no `--clock-slack`, leaving the seconds off the times never rules out a pairing that the
   full times would allow with `--clock-slack 0s`.
8. Whatever the photographs of a plan's settled flanks show, the gap is then no wider than the plan
   says, and some result leaves exactly that gap.
9. At each step of a plan, no camera that could have been chosen leaves a smaller gap.
10. Every identity that was photographed in the period is counted.
11. A kept identity's photographs from outside the period still rule pairings out.
12. No placeholder that README.md lists is counted as a tiger.
13. No pair is confirmed against its own status.
14. No line of a file becomes part of another row without a warning or a refusal.

## Other rules

- By default a tiger travels at up to 10 km/h, and is subadult from 365 days and adult from 730.
  These are options, and every report repeats them.
- Different age classes rule a pairing out only when no birth date fits both. A subadult in January
  may be the adult of February, but not the other way round.
- Clock slack is judged two photographs at a time. With `--clock-slack 5m`, a left at A at 10:00 and
  10:50 can be a right at B, 5 km away, at 10:25. Each journey fits, though the round trip doesn't.
  That can only let too much through, which is the safe side.
- Each distance is used as it's given, and none is worked out by way of a third camera. If A to B is
  50 km, then an hour from A to B is ruled out, even if both are 1 km from C.
- A photograph is measured by the number of ways left after its least helpful result. An average
  would treat the ways as equally likely, which they aren't.
- A confirmed pair that breaks a rule stays together, with a warning.
- A group that's too large to count gets its exact bounds and no tally, and the exit code is 3.
  `--effort` raises the limit. Nothing is ever estimated.
- While any group is uncounted, no photograph is recommended.
- The cells of `--pairings` are exact, and long counts and names such as `007` aren't marked for a
  spreadsheet. Only a cell that could run as a formula is marked, with a `'`.
- Names of identities, cameras and columns ignore case, the spaces around them, the kind and number
  of spaces between their words, and characters that can't be seen. The first spelling is the one
  that's shown.
- Other columns, and rows with only commas, are ignored. A column that's needed can't be given
  twice, and any other row has a cell for each column.
- An option that's given twice is refused, so all the confirmed pairs go in one file, and all the
  distances in another.
- A left and a right identity that share a name are unrelated unless they're confirmed.
- `l`, `r`, `f`, `m`, `u` (for sex) and `sub-adult` are accepted. A time may have seconds, and a `T`
  in place of the space.
- An identity whose own photographs clash is refused, since a record or an assumption must be wrong.
- A flank that's confirmed with two partners is refused, and so is one with no photograph.
- Two cameras with no distance rule nothing out, and get a warning. Two different distances for the
  same cameras are refused. Distances are rounded down to the metre.
- A tiger of unknown age can still clash on age, if it was seen before the other was born.
- An exclusion gives one reason: a confirmed pair if there is one, then sex, age and travel. If the
  clocks would leave time for a journey but the age classes don't, the reason is travel, and it
  names the ages.
- The report says that counts aren't probabilities whenever it shows a tally, even just one group's.
  In `--pairings`, a possible pairing of a group that wasn't counted has no group and no counts.
- Photographs that are equally good are listed by group, then left before right, then as they come
  in the file. The report says how many tie for best.
- A plan's gap is the one that's left if every settled flank's other side is not on record, since no
  result leaves a wider one.
- A camera settles its flanks all at once, so it may list both flanks of one pairing. It doesn't list
  a flank whose pairings have all gone already.
- "No other camera would help." is also said when the only ones that would are barred. It's never
  said once N are chosen, so never with `--plan 0`.
- A camera in `--sites` that has only distances has no photograph. It gets one warning, whether it's
  fixed or barred, and is still refused if it's both. One whose photographs are all from before
  `--since`, or all of identities that `--period` leaves out, gets no warning, and is listed if it's
  fixed.
- `--since` and `--period` go by the times as they're written, with no clock slack.
- A plan writes its numbers of pairings as the report does, with no commas.
- With `--period`, spellings, line numbers and the order in lists and ties come from the whole file.
- The warnings are about the whole files, so they're the same for every period, and may name an
  identity that's left out.
- A flank that a period keeps only for its confirmed partner isn't among the identities left out.
- A plan lists its fixed cameras even if the period leaves out every identity.
- A placeholder's marks are the plain `?`, `-` and `.`. A lone en dash or `…` is still a name.
- For look-alikes, accents and vowel signs count, and digits of any script go by their value. Names
  with no letter or number, such as `*` and `#`, all look alike.
- A header or a blank row that runs over several lines gets the warning too. These warnings come
  first, and are given even if the files are then refused.
- A CR alone in a quoted cell counts as a line for its row's warning, but for no other line number.
- A line break at either end of a cell is trimmed as a space is, so it doesn't get a name refused.
- Direction characters are ignored only in names, and not in a side, a time or a status.
