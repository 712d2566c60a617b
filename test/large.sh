#!/bin/sh
# Runs large histograms through the built program, and works out the waste again from its report.
set -eu

# Prints what the classes in the report lose on a histogram that's in order of size.
waste_of() {
  awk '
    NR == FNR { if (NF == 7 && $1 ~ /^[0-9]+$/) classes[$1] = $2; next }
    { while (classes[at + 0] < $1) if (!(++at in classes)) exit 1; waste += $2 * (classes[at + 0] - $1) }
    END { printf "%.0f\n", waste }
  ' "$1" "$2"
}

# Takes a file and a pattern.
expect_line() {
  grep -qE -- "$2" "$1" || { echo "expected '$2' in $1: $(head -n 80 "$1")"; exit 1; }
}

# About 800 MB of live requests, which takes the default region several rounds.
awk 'BEGIN { for (size = 1; size <= 32768; size++) print size, 1 + int(20000000 / (size * size)) }' > heap
"$PROGRAM" heap --classes 64 > report
waste=$(waste_of report heap)
expect_line report "^lost to rounding +$waste +$waste "
expect_line report 'in [2-9] rounds$'

# A million sizes, and a budget for which a table with a row for each class would be far too slow.
awk 'BEGIN { for (size = 1; size <= 1000000; size++) print size, 1 + size * 7919 % 1000 }' > wide
"$PROGRAM" wide --classes 10000 --max-table 128K --no-test > report
expect_line report '^10000 classes'
expect_line report "^lost to rounding +$(waste_of report wide) +- "
expect_line report "^requested +$(awk '{ bytes += $1 * $2 } END { printf "%.0f", bytes }' wide) +- "

# Nearly the largest heap that's accepted, with the largest --max-pages.
echo '1000 1000000000000000' | "$PROGRAM" --align 8 --max-pages 9223372036854775807 --no-test > report
expect_line report '^ +0 +1000 +1000000000000000 +0 +125 +512 +1953125000000$'

# The million sizes again, with --max-step and --require.
"$PROGRAM" wide --align 1 --classes 1000 --max-table 4M --no-test > plain
"$PROGRAM" wide --align 1 --classes 1000 --max-table 4M --no-test \
  --max-step 2.5 --require 4K,1M > report
expect_line report '^1000 classes'
expect_line report "^lost to rounding +$(waste_of report wide) +- "
expect_line report "rounding would lose $(waste_of plain wide) bytes$"
expect_line report '^ +[0-9]+ +4096 '
expect_line report '^ +999 +1048576 '
awk '
  NF == 7 && $1 ~ /^[0-9]+$/ { if ($2 - last > 1 && ($2 - last) * 40 > last) exit 1; last = $2 }
' report || { echo "a step is above the bound"; exit 1; }

# The smallest bound that lets the steps grow, up to the largest size. A search would never end.
code=0
echo 1152921504606846976 | "$PROGRAM" --align 1 --classes 1000000 --max-step 0.01 2> err || code=$?
[ "$code" = 2 ] || { echo "expected exit code 2, but got $code"; exit 1; }
expect_line err '^sizeclass: the lookup table would take 4611686018427387908 bytes: '

# Trims half of the million sizes. The next has one request too many to go with them.
strays=$(awk '$1 > 500001 { count += $2 } END { print count }' wide)
next=$(awk '$1 == 500001 { print $2 }' wide)
head -n 500001 wide | "$PROGRAM" --no-test > plain
"$PROGRAM" wide --trim $((strays + next - 1)) --no-test > trimmed 2> err
echo 'the classes serve only requests of at most 500001 bytes' | cat plain - | cmp - trimmed
expect_line err "^sizeclass: requests left out by --trim: $strays$"
