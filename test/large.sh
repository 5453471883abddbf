#!/bin/sh
# Runs a large tariff, a large file of shipments and extreme formulas through the built program.
set -eu
. "$(dirname "$0")/helpers.sh"

# 17,576 routes, with 10 breaks each.
awk 'BEGIN {
  print "currency EUR\ndivisor 6000 cm3 per kg\ncargo general, dangerous"
  print "surcharge \"Fuel\": 0.85 * weight"
  print "surcharge \"Hazard\": max(60, 15% of freight) when cargo is dangerous"
  for (n = 0; n < 17576; n++) {
    printf "route FRA -> %c%c%c {\n  minimum 75\n", 65 + int(n / 676), 65 + int(n / 26) % 26, 65 + n % 26
    for (b = 0; b < 10; b++) printf "  break %d to %d kg at %d\n", b * 100, b * 100 + 100, 12 - b
    print "}"
  }
}' > large.tariff

awk 'BEGIN {
  print "id,origin,destination,cargo,weight_kg,volume_m3"
  for (n = 0; n < 200000; n++) printf "S%d,FRA,JFK,%s,%d,0.5\n", n, n % 2 ? "dangerous" : "general", 1 + n % 999
}' > large.csv

"$PROGRAM" price large.tariff large.csv > out
test "$(tail -n 1 out)" = 'Priced 200,000 of 200,000 shipments'
test "$(grep -c '^  Total EUR' out)" = 200000

# The same shipments with every discount from 0 to 100%. Each quote adds up, and no discount takes
# the freight below the minimum.
awk 'NR == 1 { print $0 ",discount_percent"; next }
  { n = (NR - 2) % 10001; printf "%s,%d.%02d%%\n", $0, n / 100, n % 100 }' large.csv > discounts.csv
"$PROGRAM" price large.tariff discounts.csv > out
test "$(tail -n 1 out)" = 'Priced 200,000 of 200,000 shipments'
test "$(grep -c '^  Discount, ' out)" = 199980
awk '{ cents = $NF; sub(/\./, "", cents) }
  /^  (Freight,|Discount,|Fuel|Hazard) / { sum += cents; if (sum < 7500) exit 1 }
  /^  Total EUR/ { if (sum != cents + 0) exit 1; sum = 0 }' out

# Ditto marks in the first and last rows would hide all of those between them.
sed -e '2s/^S0/"/' -e '$s/^S[0-9]*/"/' large.csv > dittos.csv
expect_exit 2 "$PROGRAM" price large.tariff dittos.csv
test ! -s out
grep -q '^dittos.csv:2: this row runs over several lines' err

# A second header after all of them, with two columns swapped.
{ cat large.csv; echo 'id,origin,destination,cargo,volume_m3,weight_kg'; } > joined.csv
expect_exit 2 "$PROGRAM" price large.tariff joined.csv
test ! -s out
grep -q '^joined.csv:200002: this is a second header' err

# Every line ends in a form feed, so the whole file is one header.
tr '\n' '\f' < large.csv > feeds.csv
expect_exit 2 "$PROGRAM" price large.tariff feeds.csv
test ! -s out
grep -q '^feeds.csv:1: the header has the character U+000C' err

# A kg with no weight in every route, and each is reported.
sed 's/minimum 75/& surcharge "Screening": 0.1 kg/' large.tariff > kgs.tariff
expect_exit 1 "$PROGRAM" check kgs.tariff
test "$(grep -c ":41: this 'kg' has no weight" err)" = 17576

# A gap in every route, and each is reported.
sed 's/break 100 to/break 101 to/' large.tariff > gaps.tariff
expect_exit 1 "$PROGRAM" check gaps.tariff
test "$(grep -c ':3: gap before this break' err)" = 17576

# The deepest formula that's allowed, and a very long one.
awk 'BEGIN {
  print "currency EUR\ndivisor 6000 cm3 per kg\ncargo general"
  print "route FRA -> JFK { minimum 0 break 0 kg and over at 1 }"
  printf "surcharge \"Deep\": "
  for (n = 0; n < 499; n++) printf "1 + 1 * 100%% of max(0, "
  printf "1"
  for (n = 0; n < 499; n++) printf ")"
  printf "\nsurcharge \"Long\": 0"
  for (n = 0; n < 10000; n++) printf " + 0.01"
  print ""
}' > formulas.tariff

head -n 2 large.csv > one.csv
"$PROGRAM" price formulas.tariff one.csv > out
grep -q '^  Deep  *500.00$' out
grep -q '^  Long  *100.00$' out

# Ten years in which the rates and the fuel change on each of the first 28 days of a month. The last
# of those holds until the month ends, and the file has them latest first.
awk 'BEGIN {
  print "currency EUR\ndivisor 6000 cm3 per kg\ncargo general, dangerous"
  split("31 28 31 30 31 30 31 31 30 31 30 31", days)
  for (n = 3359; n >= 0; n--) {
    year = 2027 + int(n / 336); month = 1 + int(n / 28) % 12; day = 1 + n % 28
    last = day < 28 ? day : days[month] + (month == 2 && year % 4 == 0)
    period = sprintf("from %d-%02d-%02d until %d-%02d-%02d", year, month, day, year, month, last)
    printf "route FRA -> JFK %s { minimum %d break 0 kg and over at 0 }\n", period, n
    printf "route FRA -> JFK for dangerous %s { minimum %d break 0 kg and over at 0 }\n", period, 2 * n
    printf "surcharge \"Fuel\" %s: %d\n", period, n
  }
}' > daily.tariff

awk 'BEGIN {
  print "id,origin,destination,cargo,weight_kg,volume_m3,date"
  for (row = 0; row < 50000; row++) {
    n = row % 3360
    printf "S,FRA,JFK,%s,1,0,%d-%02d-%02d\n", row % 11 ? "general" : "dangerous", 2027 + int(n / 336), 1 + int(n / 28) % 12, 1 + n % 28
    printf "%d.00\n", (row % 11 ? 2 : 3) * n > "totals"
  }
}' > daily.csv

"$PROGRAM" price daily.tariff daily.csv > out
awk '/^  Total EUR/ { print $3 }' out | cmp - totals

# Without the 15th, every month has a gap in its fuel.
grep -v 'from ....-..-15' daily.tariff > missed.tariff
expect_exit 1 "$PROGRAM" check missed.tariff
test "$(grep -c 'gap before this surcharge: nothing covers ....-..-15 to ....-..-15$' err)" = 120
