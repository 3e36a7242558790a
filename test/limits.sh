#!/bin/sh
# Runs each command at the limits in NOTES.md, where a sum or a date could overflow: as much wood as
# can be counted, the smallest and the largest factor, and wood that's dry on the calendar's last day.
set -e

awk 'BEGIN {
  print "0001-01-01 factor birch 50cm loose 0.0001"
  print "0001-01-01 factor birch 50cm bag100000 100"
  print "0001-01-01 drying birch 50cm 1200 months"
  for (i = 0; i < 922; i++) {
    print "9899-12-31 buy L" i, "birch 1000000000 solid"
    print "9899-12-31 split L" i, "all solid into B" i, "50cm loose"
  }
  print "9899-12-31 order Bags birch 50cm 1000000000 bag100000 dry for 0001-01-01"
  print "9899-12-31 order Load birch 50cm 1000000000 loose dry for 9999-12-31"
}' > yard.txt

"$PROGRAM" yard.txt stock --in loose --on 9999-12-30 > out
grep -q '^all  *0\.000  9220000000000000\.000$' out

"$PROGRAM" yard.txt stock --in bag100000 --on 9999-12-31 > out
grep -q '^all  *9220000000  9220000000$' out

"$PROGRAM" yard.txt losses --on 9999-12-31 > out
grep -q '^Bought  *922000000000\.000$' out

# The bags take all of the first hundred batches.
"$PROGRAM" yard.txt orders --on 9899-12-31 > out
grep -q '^Bags .* 9999-12-31 late  B0 10000000, .*, B99 10000000$' out
grep -q '^Load .* 9999-12-31  *B100 1000000000\.000$' out

code=0
"$PROGRAM" yard.txt add 9900-01-01 buy More birch 1000000000 solid 2> err || code=$?
test "$code" = 1
grep -q 'the purchases add up to more than can be counted' err

# A thousand orders as large as can be need far more logs than a book can count.
awk 'BEGIN {
  for (i = 0; i < 1000; i++) {
    print "9899-12-31 order O" i, "birch 50cm 1000000000 bag100000 any for 9999-12-31"
  }
}' >> yard.txt
"$PROGRAM" yard.txt plan --on 9899-12-31 --loss 99 > out
grep -q '^O999 .* 9999-12-31  *9899-12-31  new wood 1000000000$' out
grep -q '^birch  *9917800010000000\.000  0\.000  9917800010000000\.000  9899-12-31$' out

# One pile can hold all the wood that can be counted.
awk 'BEGIN { for (i = 1; i < 922; i++) print "9899-12-31 join B" i, "into B0" }' >> yard.txt
"$PROGRAM" yard.txt stock --in loose --on 9999-12-31 > out
grep -q '^B0 .* 9220000000000000\.000 loose  9220000000000000\.000$' out

"$PROGRAM" yard.txt orders --on 9899-12-31 > out
grep -q '^Bags .* 9999-12-31 late  *B0 1000000000$' out

"$PROGRAM" yard.txt plan --on 9899-12-31 --loss 99 > out
grep -q '^birch  *9917800010000000\.000  0\.000  9917800010000000\.000  9899-12-31$' out

"$PROGRAM" yard.txt add 9999-12-31 factor B0 loose 1 > out
grep -q "^B0's 9220000000000000\.000 loose now count as 922000000000\.000 loose" out
"$PROGRAM" yard.txt add 9999-12-31 drying B0 1200 months > out
