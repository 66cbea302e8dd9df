#!/bin/sh
# Checks that tables of many capacities take all of their memory when they're made.
#
# Each gets a process of its own, since memory that an earlier table had freed could hide growth.
# The program doesn't start those itself, because importing exec hides it too, in smaller tables.
set -eu

if [ ! -r /proc/self/smaps_rollup ]; then
  echo "this system has no /proc/self/smaps_rollup" > "$SKIP_FILE"
  exit 0
fi

stet build tests/memory.stet -o tmp/memory

# A power of two takes the least for each station, and one more takes the most. A third capacity is
# drawn from below the next power, since lists of different sizes get their memory differently.
capacities="3000000 100000"
drawn=1
for bits in $(seq 0 21); do
  power=$((1 << bits))
  drawn=$((drawn * 48271 % 2147483647))
  capacities="$capacities $power $((power + 1)) $((power + drawn % power))"
done

status=0
for capacity in $capacities; do
  for way in dropping forgetting; do
    if ! report=$(tmp/memory "$capacity" "$way" 2>&1); then
      echo "with room for $capacity, $way: $report"
      status=1
    fi
  done
done

exit $status
