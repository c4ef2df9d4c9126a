#!/bin/sh
# Runs the built program, $PROGRAM, on large, damaged and deep inventories, and with nowhere to write.
set -eu

expect_line() {
  grep -qxF -- "$2" "$1" || { echo "expected '$2' in $1, which ends: $(tail -n 3 "$1")"; exit 1; }
}

expect_equal() {
  [ "$1" = "$2" ] || { echo "$3: expected $2, but got $1"; exit 1; }
}

# A million lines. Each crate has its own room, and 99 items of which one goes to the hall. Half of
# the crates are weighed at 200 kg, and the others come to 5 + 99 * 1.25 = 128.75 kg.
awk 'BEGIN {
  for (crate = 0; crate < 10000; crate++) {
    print "crate C" crate " | room = R" crate " | " (crate % 2 ? "gross = 200 kg" : "empty = 5 kg")
    for (item = 0; item < 99; item++) {
      print "  item I" item " | weight = 1.25 kg" (item ? "" : " | room = Hall")
    }
  }
}' > large
"$PROGRAM" large > out
expect_line out 'Whole load: 990,000 items, 0 cartons, 10,000 crates'
expect_line out 'Total: 1643750 kg'
expect_line out '  Total: 6250 kg'
expect_equal "$(grep -c '^ *[0-9]' out)" 1000000 rows
expect_equal "$(awk '/^  Total:/ { sum += $2 } END { printf "%.2f", sum }' out)" 1643750.00 totals
expect_equal "$(tail -n 1 out)" 'Total: 1643750 kg' 'last line with no warnings'

# With --split, the hall has all of its 10,000 items' weight, and the load weighs the same.
"$PROGRAM" --split large > out
expect_line out '  Total: 12500 kg'
expect_line out '  To carry: 10,000 pieces'
expect_line out '  Heaviest known: item I0 on line 2, 1.25 kg as packed'
expect_equal "$(grep -c ' 76.25 kg  crate .*rest of gross weight 200 kg' out)" 5000 'split crates'
expect_equal "$(grep -c '^ *[0-9]' out)" 1000000 'rows with --split'
expect_equal "$(awk '/^  Total:/ { sum += $2 } END { printf "%.2f", sum }' out)" 1643750.00 \
  'totals with --split'
expect_equal "$(tail -n 1 out)" 'Total: 1643750 kg' 'last line with --split'

# With --heavy, each hall item is a piece in a heavy crate, so together they weigh what the load does.
# The lines before the block are as they were.
mv out without
"$PROGRAM" --split large --heavy 1kg > out
expect_equal "$(grep -c '^  line [0-9]*: ' out)" 20000 'heavy pieces'
expect_line out '  line 999902: item I0, 1.25 kg, to Hall  [included in line 999901]'
expect_equal "$(grep -c 'included in line' out)" 10000 'heavy pieces in another'
expect_equal "$(tail -n 1 out)" '  In all: 20,000 pieces, 1643750 kg' 'last line with --heavy'
head -n "$(($(wc -l < out) - 20003))" out | cmp - without

# A million pieces, of which half are heavy and the others have no weight.
awk 'BEGIN { for (n = 0; n < 500000; n++) print "item Safe | weight = 30 kg\nitem Lamp" }' |
  "$PROGRAM" --heavy 25kg > out
expect_equal "$(grep -c '^  line [0-9]*: item Safe, 30 kg, no room$' out)" 500000 'heavy safes'
expect_line out '  In all: 500,000 pieces, 15000000 kg'
expect_line out '  Not fully weighed, so perhaps heavy too: 500,000 pieces'

# Half a million unweighed lamps, each in a crate for another room. Half of the crates are too light
# to hold a heavy one.
awk 'BEGIN {
  for (n = 0; n < 500000; n++) print "crate C | gross = " (n % 2 ? 20 : 30) " kg\n item Lamp | room = Den"
}' | "$PROGRAM" --heavy 25kg > out
expect_line out '  Not fully weighed, so perhaps heavy too: 250,000 pieces'

# The first inventory, with each gross weight mistyped. They count as recorded, and get warnings.
sed 's/gross = 200 kg/gross = 20 kg/' large | "$PROGRAM" > out
expect_line out 'Total: 743750 kg'
expect_equal "$(grep -c '^Check line' out)" 5000 warnings
expect_equal "$(tail -n 1 out)" \
  'Check line 999901: crate C9999 has a gross weight of 20 kg, but its recorded parts come to 123.75 kg.' \
  'last warning'

# With --heavy, each of those crates is in doubt.
sed 's/gross = 200 kg/gross = 20 kg/' large | "$PROGRAM" --heavy 25kg > out
expect_line out '  In all: 5,000 pieces, 643750 kg'
expect_line out '  Gross weight in doubt, so perhaps heavy too: 5,000 pieces'

# The same inventory, with a bad weight on every seventh line. Just those lines are reported.
awk 'NR % 7 == 0 { sub(/ kg/, " lb") } { print }' large > damaged
code=0
"$PROGRAM" damaged > out 2> err || code=$?
expect_equal "$code" 1 'exit code for a damaged inventory'
expect_equal "$(cat out)" '' 'output for a damaged inventory'
expect_equal "$(awk '$3 != (NR * 7) ":" { wrong++ } END { print NR, wrong + 0 }' err)" '142857 0' \
  'lines reported, and wrong numbers'

# Five thousand cartons, each inside the last, through a pipe.
awk 'BEGIN {
  for (depth = 0; depth < 5000; depth++) {
    print indent "carton C | empty = 1 kg" (depth ? "" : " | room = Attic")
    indent = indent " "
  }
  print indent "item Ring"
}' | "$PROGRAM" > out
expect_line out '  Total: at least 5000 kg (incomplete: 1 weight missing)'
expect_equal "$(grep -c '^Room: \|^No room' out)" 1 lists

# Five thousand weighed cartons, each 1 kg lighter than the last, which one ring makes split.
awk 'BEGIN {
  for (depth = 0; depth < 5000; depth++) {
    print indent "carton C | gross = " (5000 - depth) " kg"
    indent = indent " "
  }
  print indent "item Ring | room = Study"
}' | "$PROGRAM" --split > out
expect_equal "$(grep -c '^ *[0-9]* *1 kg .*rest of gross weight' out)" 5000 'split cartons'
expect_equal "$(grep -c '^ *5001  in line 5000  item Ring' out)" 1 'rows for the ring'
expect_line out '  Total: 5000 kg'

if [ -w /dev/full ]; then
  code=0
  echo 'item Lamp' | "$PROGRAM" > /dev/full 2> err || code=$?
  expect_equal "$code" 101 'exit code when the output is lost'
fi
