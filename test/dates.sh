#!/bin/sh
# The time to plan a route shouldn't depend much on how many dates the stock file has.
set -eu

# 500 machines of 60 slots, with room for 600,000 items of one product. A new item waits at least
# 14 years in them, so that many dates can be too short.
awk 'BEGIN {
  print "machine,slot,product,capacity,daily_sales,contents"
  for (m = 0; m < 500; m++) for (s = 0; s < 60; s++)
    printf "M%d,A%d,Cola,10020,1.%d,10000\n", m, s, m % 10
}' > slots.csv

# Prints a stock row with the quantity $3 for 28 days of each month, from the year $1 to $2.
dates() {
  awk -v first="$1" -v last="$2" -v quantity="$3" 'BEGIN {
    for (y = first; y <= last; y++) for (m = 1; m <= 12; m++) for (d = 1; d <= 28; d++)
      printf "Cola,%d,%d-%02d-%02d\n", quantity, y, m, d
  }'
}

# Plans the route with the stock rows that it reads, and plenty that keeps. Checks that every slot
# is filled, and prints the processor's time in milliseconds, which a busy machine hardly changes.
time_to_plan() {
  { echo product,quantity,expires; cat; echo Cola,600000,9999-12-31; } > stock.csv
  ("$PROGRAM" slots.csv stock.csv --date 2027-01-06 > lists; times > times)
  [ "$(grep -c ': 1,200 items' lists)" = 500 ] || { echo "a slot wasn't filled" >&2; exit 1; }
  awk -F '[ms]' 'NR == 2 { print int(($1 * 60 + $2) * 1000) }' times
}

usual=$(time_to_plan < /dev/null)
exit_code=0

expect_quick() {
  taken=$(dates "$2" "$3" "$4" | time_to_plan)
  echo "$1: $taken ms, against $usual ms with one date"
  [ "$taken" -le $((usual * 5 + 500)) ] || { echo "  that's too slow"; exit_code=1; }
}

# These are the ways that a date can be of no use to a slot: too old, empty or used up by others.
expect_quick "stock that has expired" 2017 2026 1
expect_quick "stock that would expire first" 2027 2036 1
expect_quick "expired dates with none left" 1987 2026 0
expect_quick "good dates with none left" 2060 2099 0
expect_quick "dates that run out along the way" 2060 2099 40
exit $exit_code
