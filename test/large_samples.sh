#!/bin/sh
# Plans the large route with samples. Every fifth slot needs one: it's empty, and has no sales.
set -eu
. "$(dirname "$0")/large_route.sh"
awk -F , -v OFS=, 'NR % 5 == 0 { $5 = 0; $6 = 0 } 1' slots.csv > idle-slots.csv

# Works out the samples from the stock and the room that the usual lists leave, and checks that
# --samples adds just those rows. The arguments are the room in a tote, or 0 for no limit, and then
# the tool's options.
check_samples() {
  room=$1
  shift
  "$PROGRAM" idle-slots.csv stock.csv --date 2027-01-06 "$@" > usual
  "$PROGRAM" idle-slots.csv shuffled-stock.csv --date 2027-01-06 "$@" --samples > sampled
  awk -F '[ ,:]+' -v room="$room" '
    FNR == 1 && FILENAME != "usual" { next }
    FILENAME == "sizes.csv" { size[$1] = $2; next }
    FILENAME == "stock.csv" { left[$1, substr($3, 9) + 0] = $2; next }
    FILENAME == "usual" {
      if (/^==/) machine = $2
      if (/^A/) {
        rows[machine, $1] = rows[machine, $1] machine " " $1 " " $2 " " $3 " " $4 "\n"
        left[$2, substr($4, 9) + 0] -= $3; used[machine] += $3 * size[$2]
      }
      next
    }

    # The slots file is in the order of the lists.
    { printf "%s", rows[$1, $2] }
    $5 == 0 && $6 == 0 {
      day = 30
      while (day >= 6 && left[$3, day] == 0) day--
      if (day < 6 || (room && used[$1] + size[$3] > room)) { without++; next }
      left[$3, day]--; used[$1] += size[$3]; given++
      printf "%s %s %s 1 2027-01-%02d\n", $1, $2, $3, day
    }
    END {
      print given " samples, and " without " slots that go without" > "/dev/stderr"
      exit given < 1000 || without < 1000
    }
  ' sizes.csv stock.csv usual idle-slots.csv > expected
  awk -F '[ :]+' '/^==/ { machine = $2 } /^A/ { print machine, $1, $2, $3, $4 }' sampled |
    cmp - expected
}

check_samples 0
check_samples 1400 --tote 1400 --sizes sizes.csv
