#!/bin/sh
# Plans 5,000 machines of 60 slots, with 200 products that each have 30 dates.
set -eu
. "$(dirname "$0")/large_route.sh"

"$PROGRAM" slots.csv stock.csv --date 2027-01-06 > lists
check_lists 0 2000000

"$PROGRAM" shuffled-slots.csv shuffled-stock.csv --date 2027-01-06 | cmp - lists

# Each machine and product keeps some rows in capitals, so that's still how they're printed.
awk -F , -v OFS=, 'NR % 3 == 2 { $1 = tolower($1); $3 = tolower($3) } 1' slots.csv > mixed-slots.csv
tr P p < stock.csv > small-stock.csv
"$PROGRAM" mixed-slots.csv small-stock.csv --date 2027-01-06 | cmp - lists
