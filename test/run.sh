#!/bin/sh
# Runs the built program, $PROGRAM, in an empty folder, on a small survey and on large ones.
set -eu

expect_line() {
  grep -qE -- "$1" out || { echo "expected '$1', but got: $(head -c 600 out)"; exit 1; }
}

run_once() {
  expected=$1
  shift
  code=0
  "$PROGRAM" "$@" > out 2> err || code=$?
  [ "$code" = "$expected" ] || { echo "$*: exit code $code, not $expected: $(cat err)"; exit 1; }
}

# Runs twice, with no slack and then with the default. The default is what users get, but its extra
# minute could hide a slip in how exact times are judged. No survey here has a close call, so the
# two outputs may differ only in the slack that they name.
expect_exit() {
  run_once "$@" --clock-slack 0s
  sed 's/clocks within [^,]*//' out > exact
  run_once "$@"
  sed 's/clocks within [^,]*//' out | cmp - exact
}

header=identity,side,sex,age,time,camera

# Writes a survey with $1 identities on each side and $2 photographs of each, all at one camera.
crowd() {
  echo $header
  awk -v n="$1" -v photos="$2" 'BEGIN {
    for (i = 0; i < n; i++) for (p = 0; p < photos; p++) {
      printf "L%d,left,,adult,2026-01-01 %02d:%02d,A\n", i, p / 60, p % 60
      printf "R%d,right,,adult,2026-01-02 %02d:%02d,A\n", i, p / 60, p % 60
    }
  }'
}

# Two and two can be joined in seven ways.
crowd 2 1 > small.csv
expect_exit 0 small.csv
expect_line '^Animals seen: 2 to 4$'
expect_line '^Count of ways: 7$'
expect_exit 0 small.csv --pairings
expect_line '^L0,R1,possible,1,2,7,$'
expect_exit 2 missing.csv

# 10,000 photographs of 100 and 100 identities. There are 100! ways to join them all.
crowd 100 50 > crowd.csv
expect_exit 0 crowd.csv
expect_line '^Animals seen: 100 to 200$'
expect_line '^ +100 +93,326,215,443,944,152,681,699,[0-9,]*,916,864(,000){8}$'
expect_line '^ +199 +10,000$'

# One flank could be any of 5,000 or none of them, whichever side it's on.
for sides in 'left right' 'right left'; do
  {
    echo $header
    echo "One,${sides% *},,,2026-01-01 00:00,A"
    awk -v side="${sides#* }" 'BEGIN {
      for (i = 0; i < 5000; i++) printf "T%d,%s,,,2026-01-01 00:00,A\n", i, side
    }'
  } > lopsided.csv
  expect_exit 0 lopsided.csv
  expect_line '^Count of ways: 5,001$'
done

# 500 cubs on each side, two years apart, make 500 groups and 2^500 ways.
{
  echo $header
  awk 'BEGIN { for (i = 0; i < 500; i++) {
    printf "L%d,left,,cub,%d-01-01 00:00,A\nR%d,right,,cub,%d-01-01 00:00,A\n", i, 2000 + 2 * i, i, 2000 + 2 * i
  } }'
} > apart.csv
expect_exit 0 apart.csv
expect_line '^Count of ways: 3,273,390,607,896,141,870,[0-9,]*,589,376$'
expect_line '^Group 500: 1 to 2 animals, 2 ways$'
expect_exit 0 apart.csv --pairings
[ "$(grep -c ',excluded,,,,no birth date fits' out)" = 249500 ]

# A third of these pairings are ruled out with no pattern, so the count is given up in good time.
awk 'BEGIN {
  print "from,to,km"
  for (i = 0; i < 100; i++) for (j = 0; j < 100; j++) {
    printf "A%d,B%d,%d\n", i, j, (i != j && rand() < 0.33) ? 50 : 1
  }
}' > distances.csv
{
  echo $header
  awk 'BEGIN { for (i = 0; i < 100; i++) {
    printf "L%d,left,,,2026-01-01 00:00,A%d\nR%d,right,,,2026-01-01 01:00,B%d\n", i, i, i, i
  } }'
} > tangle.csv
expect_exit 3 tangle.csv --distances distances.csv
expect_line '^Animals seen: 100 to 200$'
expect_line '^Count of ways: not known$'

# A pair of cubs from long before makes a second group, which is counted though the first isn't.
printf 'Early,left,,cub,2000-01-01 00:00,C\nEarly,right,,cub,2000-01-01 00:00,C\n' > cubs.csv
sed 's/,,,/,,subadult,/' tangle.csv | cat - cubs.csv > mixed.csv
expect_exit 3 mixed.csv --distances distances.csv --effort 1
expect_line '^Animals seen: 101 to 202$'
expect_line '^Count of ways: not known$'
expect_line '^Best two-sided photograph: not known'
expect_line '^Group 1: 100 to 200 animals, not counted$'
expect_line '^Group 2: 1 to 2 animals, 2 ways$'
expect_line 'not a probability or a population estimate'
expect_exit 3 mixed.csv --distances distances.csv --effort 1 --pairings
expect_line '^L0,R0,possible,,,,$'
expect_line '^Early,Early,possible,2,1,2,$'

# A plan needs no count. With every pairing of one left flank gone, the gap is one less.
expect_exit 0 mixed.csv --distances distances.csv --plan 500
expect_line '^Animals seen: 101 to 202$'
expect_line '^Gap: 101\. '
expect_line '^  Gap: at most 100\. '
expect_line '^  Gap: at most 0\. Possible pairings: at most 0\.$'
expect_line '^No other camera would help\.$'

# A plan of 20 at 400 cameras. Each sees one flank, so the pairings go as slowly as they can.
{
  echo $header
  awk 'BEGIN { for (i = 0; i < 100; i++) for (p = 1; p <= 2; p++) {
    printf "L%d,left,,,2026-01-0%d 00:00,A%d-%d\nR%d,right,,,2026-02-0%d 00:00,B%d-%d\n", i, p, i, p, i, p, i, p
  } }'
} > stations.csv
started=$(date +%s)
run_once 0 stations.csv --plan 20
[ $(($(date +%s) - started)) -le 10 ] || { echo "a plan of 20 took over 10 seconds"; exit 1; }
expect_line '^Gap: 100\. Possible pairings: 10000\.$'
expect_line '^20\. A19-1$'
expect_line '^  Gap: at most 80\. Possible pairings: at most 8000\.$'

# A running file of 50,000 photographs over 500 years, with 2,500 tigers confirmed. The period sees
# ten identities a side, of which five are confirmed.
{
  echo $header
  awk 'BEGIN { for (i = 0; i < 5000; i++) for (p = 1; p <= 5; p++) {
    year = 2000 + int(i / 10)
    printf "L%d,left,,,%d-01-0%d 00:00,A\nR%d,right,,,%d-02-0%d 00:00,A\n", i, year, p, i, year, p
  } }'
} > running.csv
awk 'BEGIN { print "left,right"; for (i = 0; i < 5000; i += 2) printf "L%d,R%d\n", i, i }' > confirmed.csv
expect_exit 0 running.csv --confirmed confirmed.csv --period 2026-01-05..2026-02-01
expect_line '^Period: 2026-01-05 to 2026-02-01\. Identities left out: 9980\.$'
expect_line '^Animals seen: 10 to 15$'
expect_line '^Count of ways: 1,546$'
expect_exit 0 running.csv --confirmed confirmed.csv --period 2026-01-05..2026-02-01 --pairings
[ "$(wc -l < out)" -eq 101 ]
expect_exit 0 running.csv --confirmed confirmed.csv --period 2026-01-05..2026-02-01 --plan 1
expect_line '^Gap: 5\. Possible pairings: 25\.$'

# 50,000 photographs with notes of two lines, of 10,000 lefts that look alike in twos. Every slip
# gets its warning, though the period sees only two of them.
{
  echo $header,notes
  awk 'BEGIN { for (i = 0; i < 5000; i++) for (p = 1; p <= 5; p++) {
    rest = sprintf(",left,,,%d-01-0%d 00:00,A,\"wet,\nold\"", 2000 + i, p)
    printf "T-%d%s\nt\t0%d%s\n", i, rest, i, rest
  } }'
} > slips.csv
run_once 0 slips.csv --period 2026-01-01..2026-12-31
expect_line '^  no possible partner: left T-26, left t 026$'
[ "$(grep -c 'look alike' err)" = 5000 ]
[ "$(grep -c '^flanks: warning: slips.csv: lines .* were read as one row$' err)" = 50000 ]
grep -q 'lines 100000 to 100001 ' err
