#!/bin/sh
# Runs the built program, $PROGRAM, on far more records than a dealer would keep.
set -eu
export TZ=UTC

expect_line() {
  grep -qxF -- "$1" out || { echo "expected the line '$1'"; exit 1; }
}

cat > closures.csv <<END
bed,from,through,purify_hours
Cove,2020-01-01,,44
Flats,2020-01-01,,
END

awk 'BEGIN {
  print "time,event,lot,from,tank"

  # One barred harvest is handed down through 50,000 generations of merges.
  print "2020-01-01 06:00,harvest,M0,Flats,"
  for (i = 1; i <= 50000; i++) {
    print "2020-01-01 06:00,harvest,H" i ",Bar,"
    print "2020-01-01 06:00,merge,M" i ",M" (i - 1) ";H" i ","
  }

  # 100 tanks each purify 100 held lots, and one tank takes 2,000. Every lot restarts the clock.
  for (tank = 0; tank <= 100; tank++) {
    print "2020-01-01 07:00,start,,,T" tank
    for (i = 0; i < (tank ? 100 : 2000); i++) {
      print "2020-01-01 06:00,harvest,P" tank "-" i ",Cove,"
      print "2020-01-01 08:00,enter,P" tank "-" i ",,T" tank
      print "2020-01-03 0" (tank == 1 ? 3 : 4) ":00,leave,P" tank "-" i ",,T" tank
    }
  }
}' > records.csv

"$PROGRAM" records.csv closures.csv > out
expect_line '11900 cleared, 100 held, 1 barred'

"$PROGRAM" records.csv closures.csv --lot M0 > out
expect_line '0 cleared, 0 held, 1 barred'
[ "$(grep -c 'harvested from Bar' out)" = 50000 ]

# Again, with every name checked against a list, and every harvest at an offset of its own.
awk 'BEGIN {
  print "kind,name\nbed,Cove\nbed,Flats\nbed,Bar"
  for (tank = 0; tank <= 100; tank++) print "tank,T" tank
}' > places.csv
sed 's/:00,/:00-08:00,/' records.csv > offsets.csv

"$PROGRAM" offsets.csv closures.csv --places places.csv --brief > out
expect_line '11900 cleared, 100 held, 1 barred'

# One held lot goes out in 50,000 shipments, half of them once it's purified. Then the barred line
# is shipped, and ends along with all its generations.
awk 'NR == 1 { print $0 ",customer,amount"; next } { print $0 ",," } END {
  for (i = 0; i < 50000; i++) {
    print "2020-01-03 0" (i % 2 ? "3:00,ship,P0-0,,T0" : "5:00,ship,P0-0,,") ",C" (i % 999) "," i
  }
  print "2020-01-04 06:00,ship,M50000,,,C0,"
  print "2020-01-04 06:00,end,M50000,,,,"
}' records.csv > sales.csv

"$PROGRAM" sales.csv closures.csv > out
expect_line '11900 cleared, 100 held, 0 barred'
expect_line 'Shipments to recall: 25001. List them with --recall.'
[ "$(grep -c 'merged' out)" = 0 ]

"$PROGRAM" sales.csv closures.csv --recall > out
expect_line '25001 of 50001 shipments to recall'
[ "$(grep -c ' shipped ' out)" = 25001 ]
[ "$(grep -c 'harvested from Bar' out)" = 50000 ]

# Every one of those shipments comes back, to a lot that's cleared by then. The held ones hold it
# again, and it goes out in 1,000 more shipments, whose traces mustn't repeat all those returns.
awk -F, '{ print } $2 == "ship" && $3 == "P0-0" {
  print "2020-01-04 07:00,return,P0-0,,," $6 "," $7
} END {
  for (i = 0; i < 1000; i++) print "2020-01-04 08:00,ship,P0-0,,,C" i ","
}' sales.csv > returns.csv

"$PROGRAM" returns.csv closures.csv > out
expect_line '11899 cleared, 101 held, 0 barred'
[ "$(grep -c ' returned ' out)" = 50000 ]

"$PROGRAM" returns.csv closures.csv --recall > out
expect_line '26001 of 51001 shipments to recall'
[ "$(grep -c ' returned ' out)" = 1000 ]

# Each generation of the barred line goes to a customer of its own, and they all send some back to
# the last. No merge may copy all the customers before it.
awk -F, 'NR == 1 { print $0 ",customer"; next } { print $0 "," } $2 == "merge" {
  print $1 ",ship," $3 ",,,C" NR
  print "2020-01-04 06:00,return,M50000,,,C" NR
}' records.csv > merged_returns.csv

"$PROGRAM" merged_returns.csv closures.csv --lot M50000 > out
expect_line 'Shipments to recall: 50000. List them with --recall.'
[ "$(grep -c 'counted as barred' out)" = 50000 ]
