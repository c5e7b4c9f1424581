#!/bin/sh
# Runs the built program, $PROGRAM, at the limits of its numbers and on a long history.
set -eu

# Ten of the largest payments at the lowest price come to more units than 64 bits can count.
cat > cheap.tariff <<'END'
tariff "Cheap"
unit 0.001 kWh
block "All" 0.000001 per kWh
END
"$PROGRAM" open cheap cheap.tariff --on 2025-03-01 > /dev/null
for _ in $(seq 10); do "$PROGRAM" buy cheap 1000000000 --on 2025-03-01 > out; done
grep -qx 'Units: 1000000000000000.000 kWh' out
grep -qx 'This month so far: 10000000000000000.000 kWh' out
"$PROGRAM" why cheap | grep -q 'which is the same'

# The largest of everything else, over the whole calendar.
cat > dear.tariff <<'END'
tariff "Dear"
unit 1000 kWh
debt "Share" 99.99% of each payment
charge "Daily" 1000000000 a day
debt "Instalment" 1000000000 a day
free "Free" 1000000000 kWh a month
block "All" 1000000 per kWh
END
"$PROGRAM" open dear dear.tariff --on 0000-01-01 --debt Share=1000000000 --debt Instalment=1000000000 > /dev/null
"$PROGRAM" quote dear 1000000000 --on 9999-12-31 > out
grep -qx 'Still owed for Daily: 3652424999900000.00' out
"$PROGRAM" price dear 1000000000 --on 9999-12-31 | grep -q 'kWh is 0.00'
"$PROGRAM" curve dear --on 9999-12-31 | grep -q '99.99% Share, then Daily'

# Added debts come to more than one amount can be, and the dropped charge's total is kept.
grep -v Daily dear.tariff > later.tariff
"$PROGRAM" switch dear dear.tariff --on 0000-01-02 --debt Share=1000000000 > /dev/null
"$PROGRAM" switch dear later.tariff --on 9999-12-31 --debt Instalment=1000000000 > /dev/null
"$PROGRAM" quote dear 0 --on 9999-12-31 > out
grep -qx 'Still owed for Share: 2000000000.00' out
grep -qx 'Still owed for Instalment: 2000000000.00' out
grep -qx 'Still owed for Daily: 3652424000000000.00' out

# The largest threshold spares every payment, and a cent less leaves the debt a cent.
cat > spared.tariff <<'END'
tariff "Spared"
unit 1 kWh
debt "Never" 100% of each payment if over 1000000000
debt "Barely" 99.99% of the rest if over 999999999.99
block "All" 1 per kWh
END
"$PROGRAM" open spared spared.tariff --on 2025-03-01 --debt Never=1000000000 --debt Barely=1000000000 > /dev/null
"$PROGRAM" curve spared --on 2025-03-01 | grep -qx ' *999999999.99  999999999 kWh  Barely'
"$PROGRAM" price spared 999999999 --on 2025-03-01 | grep -q 'kWh is 999999999.00'
"$PROGRAM" price spared 1000000000 --on 2025-03-01 2>&1 | grep -q 'would cost more than'
"$PROGRAM" buy spared 1000000000 --on 2025-03-01 > out
grep -qx 'Still owed for Never: 1000000000.00' out
grep -qx 'Still owed for Barely: 999999999.99' out

# A hundred thousand purchases, each of which buys one unit.
awk 'BEGIN {
  printf "{\"tariff\": \"tariff \\\"Flat\\\"\\nunit 1 kWh\\nblock \\\"All\\\" 1 per kWh\","
  printf "\"opened\": \"2025-03-01\", \"debts_in_cents\": {}, \"purchases\": ["
  for (i = 0; i < 100000; i++) {
    printf "%s{\"date\": \"2025-03-01\", \"cents\": 100, \"units\": \"1\"}", i ? "," : ""
  }
  print "]}"
}' > long
"$PROGRAM" buy long 5 --on 2025-03-02 | grep -qx 'This month so far: 100005 kWh'
"$PROGRAM" why long | grep -q 'which is 4 kWh more'
test "$("$PROGRAM" history long | wc -l)" = 100004
printf 'tariff "Dearer"\nunit 1 kWh\nblock "All" 5 per kWh\n' > dearer.tariff
"$PROGRAM" switch long dearer.tariff --on 2025-03-03 > /dev/null
"$PROGRAM" buy long 5 --on 2025-03-03 | grep -qx 'This month so far: 100006 kWh'
"$PROGRAM" why long | grep -q '^-4 kWh  Tariff  Dearer from 2025-03-03'

# A thousand charges and a thousand blocks.
{
  printf 'tariff "Wide"\nunit 1 kWh\n'
  for i in $(seq 1000); do
    printf 'charge "C%s" 1 a month\nblock "B%s" 1 per kWh up to %s kWh\n' "$i" "$i" "$i"
  done
  echo 'block "Top" 2 per kWh'
} > wide.tariff
"$PROGRAM" check wide.tariff | tail -n 1 | grep -q '2000.00  1000 kWh  Top at 2.00'
"$PROGRAM" open wide wide.tariff --on 2025-03-01 > /dev/null
"$PROGRAM" buy wide 3000 --on 2025-03-01 | grep -qx 'Units: 1500 kWh'
"$PROGRAM" buy wide 3000 --on 2025-03-01 | grep -qx 'Units: 1500 kWh'
"$PROGRAM" why wide | grep -q 'which is the same'

# All thousand are dropped for a thousand others, after a month in which they went unpaid.
sed 's/"C/"D/' wide.tariff > renamed.tariff
"$PROGRAM" switch wide renamed.tariff --on 2025-04-02 > /dev/null
test "$("$PROGRAM" buy wide 3000 --on 2025-04-02 | grep -c 'from an earlier tariff')" = 1000
"$PROGRAM" why wide --against 1 | grep -q 'which is the same'

# None of the dropped charges can come back as a daily one that month.
sed 's/a month/a day/' wide.tariff > daily.tariff
test "$("$PROGRAM" switch wide daily.tariff --on 2025-04-30 2>&1 | grep -o '"C[0-9]*"' | wc -l)" = 1000

# The blocks are renamed too, so the 500 kWh that they lose go in the Tariff row. The dropped
# charges, now paid off, gain as much there, which leaves no row at all.
sed 's/"B/"E/' renamed.tariff > reblocked.tariff
"$PROGRAM" switch wide reblocked.tariff --on 2025-04-03 > /dev/null
"$PROGRAM" buy wide 3000 --on 2025-04-03 > /dev/null
"$PROGRAM" why wide | tail -n 1 | grep -q 'which is the same'

# A thousand debts, each with a lower threshold than the one above. Each cuts the money to its own.
{
  printf 'tariff "Steps"\nunit 1 kWh\ndebt "S1000" 50%% of each payment if over 2000\n'
  for i in $(seq 999 -1 1); do printf 'debt "S%s" 50%% of the rest if over %s\n' "$i" "$((1000 + i))"; done
  echo 'block "Top" 1 per kWh'
} > steps.tariff
"$PROGRAM" open steps steps.tariff --on 2025-03-01 $(seq -f '--debt S%g=5000' 1000) > /dev/null
"$PROGRAM" curve steps --on 2025-03-01 | grep -qx ' *1001.00  *1001 kWh  S1'
"$PROGRAM" buy steps 1001 --on 2025-03-01 | grep -qx 'Units: 1001 kWh'
"$PROGRAM" buy steps 3000 --on 2025-03-01 > out
test "$(grep -c ' just the part over ' out)" = 1000
"$PROGRAM" why steps | grep -q 'which is the same'
