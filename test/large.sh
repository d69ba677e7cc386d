#!/bin/sh
# Draws a million rows in every cycle, and then three rows that span the whole calendar. Each is
# drawn with opening hours too, and with a tile of its own.
set -eu

awk 'BEGIN {
  srand(1)
  for (i = 0; i < 1000000; i++) {
    hour = i % 24; day = int(i / 24) % 28 + 1; month = int(i / 672) % 12 + 1; year = 1900 + int(i / 8064)
    printf "%d-%02d-%02d %02d:00,%.2f\n", year, month, day, hour, 600 * rand() - 300
  }
}' > large.csv
"$PROGRAM" large.csv -o large.svg
grep -q 'aria-label="1,000,000 rows' large.svg
grep -q 'class="mixer"' large.svg

"$PROGRAM" large.csv --open 'Tue-Fri 07:00-17:00, Sat 08:30-13:00' --shut 1950-01-01..1959-12-31 -o open.svg
grep -q 'rows out of hours' open.svg

"$PROGRAM" large.csv --tile 123456.789 -o tile.svg
grep -q 'aria-label="= 123,456.789"' tile.svg

printf '0000-01-01 00:00:01,1e300\n0000-01-02,-1e-300\n9999-12-31 23:59:59,1e300\n' > long.csv
"$PROGRAM" long.csv -o long.svg
grep -q 'class="gaps"' long.svg
"$PROGRAM" long.csv --open 'Wed 09:00-09:01, Sat' --shut 0000-01-03..9000-01-01 -o long.svg
grep -q 'class="gaps"' long.svg
"$PROGRAM" long.csv --tile "$(printf '1%0300d' 0)" -o long.svg
grep -q 'class="gaps"' long.svg
