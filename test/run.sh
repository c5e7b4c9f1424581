#!/bin/sh
# Runs the built program, $PROGRAM, on real files. It starts in an empty folder.
set -eu

cat > flat.tariff <<'END'
tariff "Flat"
unit 1 kWh
charge "Network" 5.00 a month
free "Basic" 10 kWh a month
block "Energy" 1.00 per kWh
END

# Twenty tills sell to one meter at once. The charge and the free units still come only once.
"$PROGRAM" open meter flat.tariff --on 2025-03-01 > /dev/null
for till in $(seq 20); do
  "$PROGRAM" buy meter 10 --on 2025-03-01 > "receipt.$till" &
done
wait
test "$(cat receipt.* | grep -c '^Network ')" = 1
test "$(cat receipt.* | grep -c '^Basic ')" = 1
"$PROGRAM" buy meter 0 --on 2025-03-31 > last
grep -qx 'Flat: purchase 21 on 2025-03-31' last
grep -qx 'This month so far: 205 kWh' last

# Ten switches race with ten more purchases. None is lost, and only one switch stands for the day.
sed 's/1.00 per/2.00 per/' flat.tariff > dear.tariff
for till in $(seq 10); do
  "$PROGRAM" switch meter dear.tariff --on 2025-04-01 > "switch.$till" &
  "$PROGRAM" buy meter 1 --on 2025-03-31 > /dev/null &
done
wait
test "$(cat switch.* | grep -c '^Cancelled: ')" = 9
"$PROGRAM" buy meter 25 --on 2025-04-01 > last
grep -qx 'Flat: purchase 32 on 2025-04-01' last
grep -qx 'Units: 20 kWh' last
