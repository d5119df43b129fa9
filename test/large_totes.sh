#!/bin/sh
# Plans the large route with totes, and products of five sizes.
set -eu
. "$(dirname "$0")/large_route.sh"

# Runs the tool with the room $1, on the files whose names start with $2.
with_tote() {
  "$PROGRAM" "$2slots.csv" "$2stock.csv" --date 2027-01-06 --tote "$1" --sizes "$2sizes.csv"
}

# A tote that holds every list changes only the titles.
"$PROGRAM" slots.csv stock.csv --date 2027-01-06 > lists
with_tote 1000000000 "" | sed 's/, tote [0-9]* of 1000000000 ==$/ ==/' | cmp - lists

# Most machines need more room than this.
with_tote 1400 "" > lists
check_lists 1400 1500000
with_tote 1400 shuffled- | cmp - lists
