#!/bin/sh
# Checks that the simulator refuses bad input, and says why.
. test/common.sh

# Expects the simulator, with the option in $1, to exit with $2 and to print nothing but the message
# in $3, on standard error.
stops() {
  status=0
  replay "$1" > "$scratch/output" 2> "$scratch/error" || status=$?
  test "$status" = "$2" || fail "exit code $status in place of: $3"
  diff /dev/null "$scratch/output"
  echo "$3" | diff - "$scratch/error"
}

# Expects the workload in $1 to be refused, with the message in $2.
rejects() { printf '%b\n' "$1" | stops -q 1 "replay: $2"; }

stops -v 2 'usage: replay [-q] < WORKLOAD' < hosts/c/morning.txt

rejects "$morning_device; ration 4 3600; 5 end; 6 plug" \
  "line 7: there's more after the end line"
rejects "$morning_device; ration 4 3600; 5 interrupt 1 radio; 9 end" \
  'line 6: expected local or network'
rejects "$morning_device; ration 4 3600; 5 nap; 9 end" \
  'line 6: expected set, offer, cancel, ration, interrupt, plug, unplug or end'
rejects "$millisecond_device; ration 100 3600000; 5 plug" \
  'line 5: the workload has no end line'
rejects "$millisecond_device; ration 100 3600000; 5 plug; 4 end" \
  'line 6: the time is before that of an earlier call'
rejects "$millisecond_device; ration 100 3600000; 5 plug now" \
  'line 5: too many words'
rejects "$millisecond_device; ration 100 3600000;\\00005 plug; 9 end" \
  'line 5: the line has a zero byte'
rejects "$millisecond_device; ration 100 3600000; 5 cancel 1 -1" \
  'line 5: expected a number'
rejects "$millisecond_device; ration 100 3600000; 5 interrupt 4294967296 local" \
  'line 5: a number is too large'
rejects "$millisecond_device; ration 100 3600000; 5 ration 1" \
  'line 5: expected a number'
rejects "$millisecond_device; ration 100 3600000; 5 ration 1 4294967296" \
  'line 5: a number is too large'
rejects "$millisecond_device; ration 100 3600000; 2305843009213693953 end" \
  'line 5: a time is negative or past the end of the clock'

# This device draws too much to sleep until the end of the clock.
hungry_device='depth 30 50 0; depth 4 1500 30000; radio 2000 400 12000'
rejects "$hungry_device; ration 100 3600000; 2305843009213693952 end" \
  'line 5: the total energy might no longer fit in 64 bits'

# Wherever ten bytes of a workload are zeroed, it's refused and not replayed in part.
for at in $(seq 0 5 "$(wc -c < hosts/c/morning.txt)"); do
  cp hosts/c/morning.txt "$scratch/damaged"
  dd if=/dev/zero of="$scratch/damaged" bs=1 seek="$at" count=10 conv=notrunc 2> /dev/null
  status=0
  "$scratch/replay" -q < "$scratch/damaged" > /dev/null 2>&1 || status=$?
  test "$status" = 1 || fail "zeros at byte $at weren't refused"
done
