# Writes the files for 5,000 machines of 60 slots, with 200 products that each have 30 dates, and
# defines `check_lists`. The other large*.sh scripts start with this.

awk 'BEGIN {
  print "machine,slot,product,capacity,daily_sales,contents"
  for (m = 0; m < 5000; m++) for (s = 0; s < 60; s++)
    printf "M%d,A%d,P%d,20,%d.%d,%d\n", m, s, (m * 7 + int(s / 2)) % 200, (m + s) % 4, m % 10, (m * s) % 7
}' > slots.csv
awk 'BEGIN {
  print "product,quantity,expires"
  for (p = 0; p < 200; p++) for (d = 1; d <= 30; d++) printf "P%d,%d,2027-01-%02d\n", p, p * 9, d
}' > stock.csv
awk 'BEGIN { print "product,size"; for (p = 0; p < 200; p++) print "P" p "," 1 + p % 5 }' > sizes.csv

for file in slots stock sizes; do
  { head -n 1 $file.csv; tail -n +2 $file.csv | sort -r; } > shuffled-$file.csv
done

# Checks the printed lines against the files and the rules in NOTES.md, and that every machine
# has a list. A `group` is one machine's slots of one product, leaving out those with no sales.
# The arguments are the room in a tote, or 0 for no limit, and the fewest items to expect.
check_lists() { awk -F '[ ,:]+' -v room="$1" -v least="$2" '
  function refuse(why) { print why; failed = 1; exit 1 }
  function days_left(date) { return substr(date, 9) - 6 }
  function days_needed(at, ahead) { return int((ahead * 10 + tenths[at] - 1) / tenths[at]) }
  FNR == 1 && FILENAME != "lists" { next }
  FILENAME == "sizes.csv" { size[$1] = $2 + 0; next }
  FILENAME == "slots.csv" {
    at = line_of[$1, $2] = FNR; product[at] = $3; machine_of[at] = $1
    capacity[at] = $4 + 0; tenths[at] = int($5 * 10 + 0.5); held[at] = $6 + 0
    if (!(($1, $3) in first_line)) first_line[$1, $3] = FNR
    group[at] = first_line[$1, $3]
    if (tenths[at] > 0) { items[group[at]] += $6; sales[group[at]] += tenths[at] }
    next
  }
  FILENAME == "stock.csv" { left[$1, days_left($3)] = $2; next }
  /^==/ { gsub(/,/, ""); machine = $2; machines++; promised += $3 }  # A total may be "1,044".
  /^==/ && room { shown[machine] = $8 + 0; if ($10 != room) refuse("wrong tote: " $0) }
  /no room in the tote$/ { blamed[line_of[machine, $2]] = 1 }
  /^A/ {
    at = line_of[machine, $1]; days = days_left($4)
    if ($2 != product[at]) refuse("wrong product: " $0)
    if (tenths[at] == 0) refuse("no sales: " $0)
    could_swap[$2, days_needed(at, held[at]), days] = 1
    held[at] += $3; left[$2, days] -= $3; packed += $3; items[group[at]] += $3
    if (days >= newest[group[at]] + 0) newest[group[at]] = days
    used[machine] += $3 * size[$2]
    if (held[at] > capacity[at]) refuse("overfilled: " $0)
    if (left[$2, days] < 0) refuse("more than the warehouse has: " $0)
    if (days_needed(at, held[at] - 1) > days) refuse("stale: " $0)
  }
  END {
    if (failed) exit 1

    for (machine in shown) {
      if (used[machine] > room) refuse("too much for the tote: " machine)
      if (used[machine] != shown[machine]) refuse("wrong room used: " machine)
    }

    # The longest date that is left of each product, or -1.
    for (at = 2; at in product; at++) longest[product[at]] = -1
    for (key in left) {
      split(key, part, SUBSEP)
      if (left[key] > 0 && part[2] + 0 > longest[part[1]]) longest[part[1]] = part[2] + 0
    }

    for (key in could_swap) {
      split(key, part, SUBSEP)
      if (part[2] + 0 <= longest[part[1]] && longest[part[1]] < part[3] + 0)
        refuse("leftover " part[1] " could be swapped for a longer date")
    }

    # For each date, the most supply that a group would keep if it gave up such an item or a newer.
    # For each machine and size, the same if it gave up an item of that size or a larger.
    for (at = 2; at in product; at++) if (at in newest) {
      supply = (items[at] - 1) / sales[at]
      for (days = newest[at]; days >= 0 && supply > spare[product[at], days]; days--)
        spare[product[at], days] = supply
      for (freed = size[product[at]]; freed > 0 && supply > frees[machine_of[at], freed]; freed--)
        frees[machine_of[at], freed] = supply
    }

    for (at = 2; at in product; at++) if (tenths[at] > 0 && held[at] < capacity[at]) {
      short++; days = days_needed(at, held[at])
      supply = items[group[at]] / sales[group[at]]
      lacking = room ? used[machine_of[at]] + size[product[at]] - room : 0
      is_left = days <= longest[product[at]]; passed_over = supply < spare[product[at], days]
      if ((is_left || passed_over) != (at in blamed)) refuse("wrong reason: line " at)
      if (lacking <= 0) {
        if (is_left) refuse("left short, with stock to fill it: line " at)
        if (passed_over) refuse("unfair: line " at)
      } else if (is_left) {
        crowded++
        if (supply < frees[machine_of[at], lacking]) refuse("room is misused: line " at)
      }
    }

    print machines " lists, with " packed " items and " short " slots left short"
    exit machines != 5000 || packed != promised || packed < least || short < 100000 ||
      (room && crowded < 100000)
  }
' sizes.csv slots.csv stock.csv lists; }
