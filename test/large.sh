#!/bin/sh
# Runs each command on a book that's far larger than a real yard's: 5,000 batches of one kind and
# 2,000 open orders for them, in 27,000 lines.
set -e

awk 'BEGIN {
  print "2020-01-01 factor birch 50cm stacked 0.7"
  print "2020-01-01 factor birch 50cm loose 0.4"
  print "2020-01-01 factor birch 50cm bag40 0.025"
  print "2020-01-01 drying birch 50cm 12 months"
  for (i = 0; i < 5000; i++) {
    date = sprintf("%d-%02d-%02d", 2020 + i % 7, 1 + i % 12, 1 + i % 28)
    print date, "buy L" i, "birch 8 solid"
    print date, "split L" i, "all solid into B" i, "50cm 11 stacked because sawdust"
    print date, "move B" i, "stacked into 28 bag40"
    print date, "measure B" i, "9x2x0.5 stacked"
    print date, "lose B" i, "4 bag40 because torn"
  }
  for (i = 0; i < 2000; i++) print "2026-12-31 order O" i, "birch 50cm 50 loose dry"
}' > yard.txt

"$PROGRAM" yard.txt add 2026-12-31 measure B0 8 stacked > out
grep -q 'Lost 0.700 solid' out

"$PROGRAM" yard.txt losses --on 2026-12-31 > out
grep -q '^Unexplained losses *3500.700$' out
grep -q '^In the yard *34499.300$' out

"$PROGRAM" yard.txt stock --in loose --on 2026-12-31 > out
grep -q '^all .* 86248.250$' out

# That's enough for 1,724 orders of 50.
"$PROGRAM" yard.txt orders --on 2026-12-31 > out
test "$(grep -c 'short by' out)" = 276

# The batches dry before today's wood would, so only those 276 need new wood: 13,751.75 loose m³.
"$PROGRAM" yard.txt plan --on 2026-12-31 > out
test "$(grep -c 'new wood' out)" = 276
grep -q '^birch  *5500\.700  *0\.000  *5500\.700  2026-12-31$' out

# Every batch is dry by 2028, so all of them can be joined into one.
awk 'BEGIN { for (i = 1; i < 5000; i++) print "2028-01-01 join B" i, "into B0" }' >> yard.txt
"$PROGRAM" yard.txt stock --in loose --on 2028-01-01 > out
grep -q '^B0 .* 44999\.000 stacked, 120000 bag40  86248\.250$' out
grep -q '^all .* 86248\.250$' out

# Wet wood is passed down a chain of 5,000 batches, into one that was split before them all.
awk 'BEGIN {
  print "2026-01-01 factor birch 50cm stacked 0.7"
  print "2026-01-01 drying birch 50cm 6 months"
  print "2026-01-01 buy L birch 35000 solid"
  print "2026-01-01 split L 7 solid into B0 50cm stacked"
  print "2026-01-01 drying B0 12 months"
  for (i = 1; i < 5000; i++) print "2026-06-01 split L 7 solid into B" i, "50cm stacked"
  for (i = 4999; i > 0; i--) print "2026-06-01 join B" i, "into B" (i - 1)
}' > chain.txt

code=0
"$PROGRAM" chain.txt add 2026-07-01 drying B0 10 months 2> err || code=$?
test "$code" = 1
grep -q "isn't dry until 2026-12-01" err

"$PROGRAM" chain.txt add 2026-07-01 factor B0 stacked 0.5 > out
grep -q "^B0's 50000.000 stacked now count as 70000.000 stacked" out
