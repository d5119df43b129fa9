#!/bin/sh
# Tests the output and exit codes of the built program, $PROGRAM. It runs in an empty folder.
set -eu

# Runs a command, saves what it prints in the files out and err, and checks its exit code.
expect_exit() {
  expected_code=$1
  shift
  code=0
  "$@" > out 2> err || code=$?
  if [ "$code" != "$expected_code" ]; then
    echo "$*: expected exit code $expected_code, but got $code: $(cat err)"
    exit 1
  fi
}

expect_text() {
  grep -qF -- "$2" "$1" || { echo "expected '$2' in $1, but got: $(cat "$1")"; exit 1; }
}

printf 'machine,slot,product,capacity,daily_sales,contents\nGym,A1,Milk,8,1,1\n' > slots.csv
printf 'product,quantity,expires\nMilk,9,2027-01-09\n' > stock.csv
cat > expected <<'END'
== Gym: 3 items for 2027-01-06 ==
Slot  Product  Count  Expires
A1    Milk         3  2027-01-09
Not full after loading:
  A1  Milk  4 of 8  what's left would expire first
END
expect_exit 0 "$PROGRAM" slots.csv stock.csv --date 2027-01-06
diff expected out

# The program has to be allowed to read the sizes too.
printf 'product,size\nMilk,2\n' > sizes.csv
expect_exit 0 "$PROGRAM" slots.csv stock.csv --date 2027-01-06 --tote 5 --sizes sizes.csv
expect_text out '== Gym: 2 items for 2027-01-06, tote 4 of 5 =='

# With no date, the program has to be allowed to read the machine's time zone.
expect_exit 0 "$PROGRAM" slots.csv stock.csv
expect_text out '== Gym: '

expect_exit 2 "$PROGRAM" slots.csv missing
expect_text err 'no such file or folder'

expect_exit 0 "$PROGRAM" --help
expect_text out usage
