# Reviews

Nothing below is still open. The bug and questions 1, 9, 10 and 13 are answered by "Slips in the
records" in README.md. On the other questions, the owner decided that the program stays as it is.

## 2027-01-08, at 63e8f4d

I found no wrong bound, tally, recommendation or plan, and no panic. There's one small bug.

### What I tried

- 3,000 random surveys of up to five identities a side, against a model of my own that lists every
  way. They had periods, confirmed pairs, sites, `--since`, varied assumptions, and times either
  side of midnight, a leap day and 1970. The bounds, whole tallies, recommendations, pairings and
  plans all agreed. So did the counts by pair of three surveys of 12 or 13 a side, counted another
  way.
- Malformed and extreme periods, options, distances and times, including the years 0000 and 9999.
- Files that were empty, cut short, doubled, piped in or in other encodings, or had other line
  endings, quotes in notes, or odd names. Also a full disk for the output and for the warnings.
- Surveys of up to 1,000 identities a side, and of up to 200,000 photographs.

### Bug

**Some characters that can't be seen get the whole file refused.** This is minor, since the message
gives the line and no count is wrong. Here `<U+200E>` stands for a left-to-right mark, which can
come along with pasted text:

    identity,side,sex,age,time,camera
    T1,left,,,2026-02-01 10:00,A
    T1<U+200E>,left,,,2026-02-02 10:00,A

- Right answer: `Animals seen: exactly 1`. NOTES.md says that names ignore "characters that can't be
  seen", and "the kind and number of spaces between their words". U+200B in the same place does give
  that answer.
- What it did: exit 1, with `line 3: "identity" should be a printable name, but it's
  "T1\xe2\x80\x8e"`. A name with U+202A or a tab between its words is refused too.

### For the owner to decide

I saw each of these. They may be as you want them, but each could mislead or hold up a user.

1. **Ditto marks in a notes column can lose a tiger, with no warning.** This file gives
   `Animals seen: exactly 2`, and exit 0. By the rules of CSV, the two `"` enclose one cell, so L3's
   row becomes part of L2's note. That needs a file edited by hand, since a spreadsheet would escape
   them. Should a cell that runs over several lines get a warning?

       identity,side,sex,age,time,camera,notes
       L1,left,,,2026-02-01 10:00,A,limps
       L2,left,,,2026-02-02 10:00,A,"
       L3,left,,,2026-02-03 10:00,A,"

2. **A distance that's too long gives a false "exactly", with no warning.** With A to B given as
   50 km, and both 1 km from C, a left at A and a right at B an hour later are `exactly 2` animals.
   The distances file itself shows a 2 km route. README.md says that each is used as it's given.
   Should distances that disagree like this get a warning?
3. **`--period` departs from its ticket in two cases,** both open questions in NOTES.md. With L1
   seen only in January and confirmed with R1, seen in February, February's report lists `L1+R1` and
   doesn't count L1 as left out. That keeps SPEC.md's rule that confirmed pairs stay together. And a
   period that leaves out everyone still lists its fixed cameras.
4. **A plan for a period may choose a camera that saw nothing in it.** L1 is at Old in 2019, and L1
   and R1 are at New in February 2026. For that month, `--plan 1` chooses Old, which ties with New
   and comes first in the file. The ticket asks for this, and `--since` is there to avoid it, but
   staff with one running file have to remember both options.
5. **"No other camera would help." is also said when one would,** if it's barred, or if `--since` is
   after every photograph, as with 2062 typed for 2026. Nothing says which of these happened.
6. **Not every missing distance gets a warning,** though NOTES.md says so. With L1 at both A and B
   in the same minute, R1 at C, and distances only from A and B to C, there's none. No pairing
   depends on A to B, but it's what could show that L1 is really two tigers.
7. **Clock slack lets an impossible round trip through.** The example in NOTES.md gives `1 to 2`
   animals, where only 2 fits. The bounds are then too wide, which is the safe side.
8. **Size.** A made-up survey of 30 identities a side, of unknown sex, with ten photographs each
   over 60 days at 100 cameras, got no tally or recommendation (exit 3). `--effort 100` counted it
   in 11 s. And where nothing clashes, four times the photographs take 16 times as long: with 50
   unconfirmed identities a side, 50,000 took 6 s and 200,000 took 91 s.

## 2027-01-08, at 184212c

A second review of the same code, which looked where the first didn't. I found no new bug. The one
above is still there.

### What I tried

- Large counts. 150 surveys of a few kinds of flank, with up to 25 flanks of each kind and up to 53
  digits in a count, against a count of my own. The whole tallies, counts by pair, recommendations,
  their results, ties and "next best" all agreed. Each journey was within a metre of the limit.
- 24 surveys near the limit of `--effort`, each in three orders of rows and with its sides swapped.
  That never changed a tally, or whether there was one.
- Time and memory, on made-up reserves with home ranges and growing cubs: up to 1,500 identities a
  side, 14 years and 900 cameras. Also 50,000 photographs of a few tigers, which took 10 to 24 s.
- Times with zones, `PM` or fractions, other ways to write the options' numbers, names that look
  alike or like formulas, and the line numbers after blank rows and cells of several lines.
- Files reached through links or with odd names, a closed output, and `--pairings` fed back in.
  README.md's examples give what it shows.

### For the owner to decide

I saw each of these, and they're numbered on from the list above. None of 9 to 13 gets a warning.

9. **A placeholder for an identity is counted as a tiger.** `unknown` is allowed for sex and age, so
   staff may use it for a flank that they couldn't identify. Three left photographs of `unknown`, or
   of `?`, are `exactly 1` animal, though they could be three. One of L1 and one of `unknown` are
   `exactly 2`, though they could be one. Should such names be refused?
10. **Names that look alike are different tigers.** `T-1` and `T–1` (an en dash), on the left side,
    are `exactly 2`. So are `T1` and `T 1`, `7` and `007`, and `T1` with a Latin and a Cyrillic T.
    So is `T1` with and without U+2800 or U+FFFC after it, which may show as nothing. Should names
    that are this close get a warning?
11. **One name on both sides is two unrelated identities,** as NOTES.md says and README.md doesn't.
    Staff who call both flanks of a known tiger T1, and don't confirm them, get `1 to 2`. With the
    left at A at 10:00 and the right at B, 20 km away, at 10:30, they get `exactly 2`, and the clash
    isn't pointed out. Should a shared name that isn't confirmed get a warning?
12. **One doubtful date or age class gives a false "exactly".** An adult L1 on 2026-02-01 and a
    subadult R1 on 2026-01-20 are `1 to 2`. Add an adult L1 at `2000-01-01 00:03`, as from a camera
    whose clock was reset, and they're `exactly 2`, even with a `--period` in 2026. Nothing remarks
    on a tiger that's been adult for 26 years. A left that's called adult and a right that's called
    subadult a day later are `exactly 2` as well, though two people could judge one tiger that way.
13. **`--confirmed` confirms every row, whatever its other columns say.** The output of `--pairings`
    has the columns that it needs. Fed back in, `L1,R1,possible,1,1,2,` turns `1 to 2` into
    `exactly 1`, and so does `L1,R1,rejected` under `left,right,status`. A whole listing of a larger
    survey is refused, since a flank is repeated. Should a `status` column be heeded?
14. **`--effort 100` can take 14 GB,** where README.md says "several GB". That was a made-up survey
    of 60 identities a side, with 1,194 photographs over 60 days at 196 cameras, and half the sexes
    and ages known. The default took 0.9 GB, and said to raise `--effort`. At 100 it took 46 s, and
    still gave no tally. Three others took 4 to 7 GB. Nothing is printed until the end, so a run
    that's killed for its memory doesn't give the bounds either.
