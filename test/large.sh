#!/bin/sh
# Runs the built program, $PROGRAM, on far more than a day's orders, and at each limit.
set -eu

header=order,line,supermarket,product,currency,price,stickers,spares

# Writes a job, and compares the roll list with the order file: each line's stickers, and that each
# roll begins and ends with the orders that its line is packing by then. It takes the lanes, the
# capacity and any leader.
expect_job() {
  rm -rf job
  "$PROGRAM" write orders.csv job --lanes "$1" --capacity "$2" ${3:+--leader "$3"} > out
  grep -q "every roll unwinds in packing order" out
  awk -F, 'NR > 1 { n[$2] += $7 + $8 } END { for (l in n) printf "%s %.0f\n", l, n[l] }' \
    orders.csv | sort > ordered
  awk -F, 'NR > 1 { n[$3] += $6 } END { for (l in n) printf "%s %.0f\n", l, n[l] }' \
    job/rolls.csv | sort > listed
  diff ordered listed
  awk -F, '
    FNR == 1 { next }
    NR == FNR { line[$1] = $2; from[$1] = due[$2] + 0; to[$1] = due[$2] += $7 + $8; next }
    $6 > 0 {
      first = used[$3] + 1
      last = used[$3] += $6
      if (line[$9] != $3 || first <= from[$9] || first > to[$9]) { print; exit 1 }
      if (line[$10] != $3 || last <= from[$10] || last > to[$10]) { print; exit 1 }
    }' orders.csv job/rolls.csv
}

# Reprints every roll of the job that has a label left after its first, and compares the two lists:
# each roll's replacements hold one label fewer than it did, and end with the same order.
expect_reprint() {
  rm -rf torn
  rolls=$(awk -F, 'NR > 1 && $6 + $7 > 1 { printf "--roll=%s:%s+1 ", $3, $4 }' job/rolls.csv)
  "$PROGRAM" reprint orders.csv job torn --lanes "$1" --capacity "$2" \
    ${3:+--leader "$3"} $rolls > out
  grep -q "every roll unwinds in packing order" out
  awk -F, 'NR > 1 && $6 + $7 > 1 { printf "%s:%s %.0f %s\n", $3, $4, $6 + $7 - 1, $10 }' \
    job/rolls.csv | sort > left
  awk -F, '
    NR > 1 { n[$3 ":" $4] += $7 + $8; if ($7 > 0) last[$3 ":" $4] = $11 }
    END { for (r in n) printf "%s %.0f %s\n", r, n[r], last[r] }' torn/reprint.csv | sort > replaced
  diff left replaced
}

# 100,000 orders for 201 packing lines, with about 50 million stickers.
awk -v header="$header" 'BEGIN {
  print header
  for (i = 0; i < 100000; i++)
    printf "o%d,line%d,Spar,Roses,EUR,%d.99,%d,%d\n", i, i * i % 401, i % 7, 1 + i * 37 % 1000, i % 9
}' > orders.csv
expect_job 8 20000
expect_reprint 8 20000
expect_job 255 4294967295
expect_reprint 255 4294967295
expect_job 8 20000 500
expect_reprint 8 20000 500

# The most rolls, and then the largest count on rolls that are far too short for it.
printf '%s\n' "$header" a,north,Spar,Roses,EUR,4.99,200000,0 > orders.csv
expect_job 4 10
expect_reprint 4 10

# The same with the longest leader that leaves room for those ten labels.
expect_job 4 4294967295 4294967285
expect_reprint 4 4294967295 4294967285
printf '%s\n' "$header" a,north,Spar,Roses,EUR,4.99,4294967295,0 > orders.csv
code=0
"$PROGRAM" write orders.csv refused --lanes 4 --capacity 10 > out 2> err || code=$?
test "$code" = 2
test ! -s out
test ! -e refused
grep -q "the job needs at least 429,496,730 rolls, and the limit is 20,000" err

# The largest counts and price.
printf '%s\n' "$header" \
  a,north,Spar,Roses,EUR,42949672.95,4294967295,4294967295 \
  b,north,Spar,Roses,EUR,0,4294967295,4294967295 > orders.csv
expect_job 1 4294967295
expect_reprint 1 4294967295
expect_job 255 1000000

# A reprint whose report is lost has failed, and so isn't kept.
if [ -e /dev/full ]; then
  code=0
  "$PROGRAM" reprint --roll north:1 orders.csv job lost --lanes 255 --capacity 1000000 \
    > /dev/full 2> err || code=$?
  test "$code" = 2
  test ! -e lost
  test ! -e .partial-tree-of-lost
  grep -q "nothing was kept: can't print the report" err
fi

# A damaged print file fails the check.
printf x >> job/run-001.lrn
code=0
"$PROGRAM" check orders.csv job --lanes 255 --capacity 1000000 2> err || code=$?
test "$code" = 1
grep -q "run-001.lrn: the checksum is wrong" err
