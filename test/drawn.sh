#!/bin/sh
# Checks rules that hold for any workload, on workloads that are generated.
. test/common.sh

# However a workload opens, a line that changes nothing at time 0 leaves the bill as it is.
for time in 0 1 60000; do
  for event in 'set 1 1 70000 80000 0 local' 'set 1 1 9 5 0 local' 'cancel 1 1' \
      'interrupt 1 network' plug unplug; do
    events="$time $event; 90000 end"
    summary "$millisecond_device; ration 100 3600000; $events" > "$scratch/plain"
    summary "$millisecond_device; ration 100 3600000; 0 unplug; $events" | diff "$scratch/plain" -
  done
done

# If waking costs 1 and all else is free, the library's total is the number of wake-ups on battery.
# Every other time in the log, apart from the start, is then one on the charger.
for seed in $(seq 200); do
  awk -v seed="$seed" 'BEGIN {
    srand(seed)
    print "depth 0 1 0; radio 0 0 3; ration 2 20"
    for (n = 0; n < seed % 40; n++) {
      now += int(rand() * 2) * int(rand() * 9)
      program = int(rand() * 3)
      timer = program " " n " " now + 2 " " now + 2 + int(rand() * 5) " " 7 * int(rand() * 2)
      kind = rand() < 0.5 ? " local" : " network"
      split("plug;unplug;set " timer kind ";offer " timer kind ";interrupt " program kind \
            ";cancel " program " " int(rand() * n) ";ration " program " " n % 3, events, ";")
      print now, events[1 + int(rand() * 7)]
    }
    print now + 10, "end"
  }' | replay | awk -v seed="$seed" '
    $1 + 0 > last { last = $1 + 0; times++ }
    /^wake-ups [0-9]/ { battery = $2 + 0 }
    /^wake-ups on the charger [1-9]/ { charger = $5 }
    $1 == "total" { is_right = battery == $2 && battery + charger == times + 0 }
    END { if (!is_right) { print "seed " seed ": the wake-ups are miscounted"; exit 1 } }'
done

# A week in milliseconds, with 2,000 repeating timers. Every period divides a week and the last
# windows close within it, so awk knows how many firings there have to be.
week=604800000
{
  echo "$millisecond_device; ration 100 3600000"
  awk -v week=$week 'BEGIN {
    for (n = 0; n < 2000; n++) {
      period = 900000 * 2 ^ (n % 5)
      earliest = 1 + (n * 7919 * 13) % (period / 2)
      latest = earliest + (n * 104729) % (period / 2)
      print 0, "set", 1 + int(n / 4), n, earliest, latest, period, n % 3 ? "local" : "network"
      firings += week / period
    }
    print week, "end #", firings
  }'
} > "$scratch/week"
replay -q < "$scratch/week" > "$scratch/output"
grep -q "firings $(sed -n 's/.*end # //p' "$scratch/week"), refusals 0\$" "$scratch/output"
awk '$1 == "program" { sum += $4; programs++ } $1 == "total" { total = $2 }
     END { exit !(programs == 501 && sum == total) }' "$scratch/output"
