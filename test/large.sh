#!/bin/sh
# Plans 5,000 machines of 60 slots, with 200 products that each have 30 dates.
set -eu

awk 'BEGIN {
  print "machine,slot,product,capacity,daily_sales,contents"
  for (m = 0; m < 5000; m++) for (s = 0; s < 60; s++)
    printf "M%d,A%d,P%d,20,%d.%d,%d\n", m, s, (m * 7 + int(s / 2)) % 200, (m + s) % 4, m % 10, (m * s) % 7
}' > slots.csv
awk 'BEGIN {
  print "product,quantity,expires"
  for (p = 0; p < 200; p++) for (d = 1; d <= 30; d++) printf "P%d,%d,2027-01-%02d\n", p, p * 9, d
}' > stock.csv
"$PROGRAM" slots.csv stock.csv --date 2027-01-06 > lists

# Checks the printed lines against the two files, and that every machine has a list.
awk -F '[ ,:]+' '
  function refuse(why) { print why ": " $0; failed = 1; exit }
  FILENAME == "slots.csv" {
    product[$1, $2] = $3; capacity[$1, $2] = $4; tenths[$1, $2] = int($5 * 10 + 0.5); held[$1, $2] = $6
    next
  }
  FILENAME == "stock.csv" { left[$1, $3] = $2; next }
  /^==/ { gsub(/,/, ""); machine = $2; machines++; promised += $3 }  # A total may be "1,044".
  /^A/ {
    at = machine SUBSEP $1; held[at] += $3; left[$2, $4] -= $3; packed += $3
    if ($2 != product[at]) refuse("wrong product")
    if (held[at] > capacity[at]) refuse("overfilled")
    if (left[$2, $4] < 0) refuse("more than the warehouse has")
    if ((held[at] - 1) * 10 > tenths[at] * (substr($4, 9) - 6)) refuse("stale")
  }
  END {
    print machines " lists, with " packed " items"
    exit failed || machines != 5000 || packed != promised || packed < 2000000
  }
' slots.csv stock.csv lists

for file in slots stock; do
  { head -n 1 $file.csv; tail -n +2 $file.csv | sort -r; } > shuffled-$file.csv
done
"$PROGRAM" shuffled-slots.csv shuffled-stock.csv --date 2027-01-06 | cmp - lists
