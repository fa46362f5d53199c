# Reviews

## 2027-01-08, at 63e8f4d

I found no wrong bound, tally, recommendation or plan, and no panic. There's one small bug.

### What I tried

- 3,000 random surveys of up to five identities a side, against a model of my own that lists every
  way. They had periods, confirmed pairs, sites, `--since`, varied assumptions, and times either
  side of midnight, a leap day and 1970. The bounds, whole tallies, recommendations, pairings and
  plans all agreed. So did the counts by pair of three surveys of 12 or 13 a side, counted another
  way.
- Malformed and extreme periods, options, distances and times, including the years 0000 and 9999.
- Files that were empty, cut short, doubled, piped in or in other encodings, or had other line
  endings, quotes in notes, or odd names. Also a full disk for the output and for the warnings.
- Surveys of up to 1,000 identities a side, and of up to 200,000 photographs.

### Bug

**Some characters that can't be seen get the whole file refused.** This is minor, since the message
gives the line and no count is wrong. Here `<U+200E>` stands for a left-to-right mark, which can
come along with pasted text:

    identity,side,sex,age,time,camera
    T1,left,,,2026-02-01 10:00,A
    T1<U+200E>,left,,,2026-02-02 10:00,A

- Right answer: `Animals seen: exactly 1`. NOTES.md says that names ignore "characters that can't be
  seen", and "the kind and number of spaces between their words". U+200B in the same place does give
  that answer.
- What it did: exit 1, with `line 3: "identity" should be a printable name, but it's
  "T1\xe2\x80\x8e"`. A name with U+202A or a tab between its words is refused too.

### For the owner to decide

I saw each of these. They may be as you want them, but each could mislead or hold up a user.

1. **Ditto marks in a notes column can lose a tiger, with no warning.** This file gives
   `Animals seen: exactly 2`, and exit 0. By the rules of CSV, the two `"` enclose one cell, so L3's
   row becomes part of L2's note. That needs a file edited by hand, since a spreadsheet would escape
   them. Should a cell that runs over several lines get a warning?

       identity,side,sex,age,time,camera,notes
       L1,left,,,2026-02-01 10:00,A,limps
       L2,left,,,2026-02-02 10:00,A,"
       L3,left,,,2026-02-03 10:00,A,"

2. **A distance that's too long gives a false "exactly", with no warning.** With A to B given as
   50 km, and both 1 km from C, a left at A and a right at B an hour later are `exactly 2` animals.
   The distances file itself shows a 2 km route. README.md says that each is used as it's given.
   Should distances that disagree like this get a warning?
3. **`--period` departs from its ticket in two cases,** both open questions in NOTES.md. With L1
   seen only in January and confirmed with R1, seen in February, February's report lists `L1+R1` and
   doesn't count L1 as left out. That keeps SPEC.md's rule that confirmed pairs stay together. And a
   period that leaves out everyone still lists its fixed cameras.
4. **A plan for a period may choose a camera that saw nothing in it.** L1 is at Old in 2019, and L1
   and R1 are at New in February 2026. For that month, `--plan 1` chooses Old, which ties with New
   and comes first in the file. The ticket asks for this, and `--since` is there to avoid it, but
   staff with one running file have to remember both options.
5. **"No other camera would help." is also said when one would,** if it's barred, or if `--since` is
   after every photograph, as with 2062 typed for 2026. Nothing says which of these happened.
6. **Not every missing distance gets a warning,** though NOTES.md says so. With L1 at both A and B
   in the same minute, R1 at C, and distances only from A and B to C, there's none. No pairing
   depends on A to B, but it's what could show that L1 is really two tigers.
7. **Clock slack lets an impossible round trip through.** The example in NOTES.md gives `1 to 2`
   animals, where only 2 fits. The bounds are then too wide, which is the safe side.
8. **Size.** A made-up survey of 30 identities a side, of unknown sex, with ten photographs each
   over 60 days at 100 cameras, got no tally or recommendation (exit 3). `--effort 100` counted it
   in 11 s. And where nothing clashes, four times the photographs take 16 times as long: with 50
   unconfirmed identities a side, 50,000 took 6 s and 200,000 took 91 s.
