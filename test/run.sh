#!/bin/sh
# Tests the output and exit codes of the built program, $PROGRAM. It runs in an empty folder.
set -eu
. "$(dirname "$0")/helpers.sh"

cat > good.tariff <<'END'
currency EUR
divisor 6000 cm3 per kg
cargo general
route FRA -> JFK {
  minimum 75
  break 0 to 45 kg at 5.20
  break 45 kg and over at 4.10
}
END
sed 's/break 45/break 50/' good.tariff > gap.tariff

expect_exit 0 "$PROGRAM" check good.tariff
expect_text out 'good.tariff has 1 route and no problems'

expect_exit 1 "$PROGRAM" check gap.tariff
expect_text err 'gap.tariff:7:3: gap'
expect_text err 'gap.tariff has 1 problem'

expect_exit 2 "$PROGRAM" check missing
expect_text err 'no such file or folder'

# Quotes that are lost mustn't look like a run that went well.
printf 'id,origin,destination,cargo,weight_kg,volume_m3\nA,FRA,JFK,general,20,0\n' > one.csv
expect_exit 101 sh -c '"$0" price good.tariff one.csv >&-' "$PROGRAM"
expect_text err "couldn't write"

expect_exit 0 "$PROGRAM" --help
expect_text out usage
