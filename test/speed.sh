#!/bin/sh
# Checks that calls stay quick with thousands of timers.
. test/common.sh

# Replays the events on standard input after the device and ration in $2, and expects no refusal.
# Each workload below takes well under a second if a call's work is in proportion to the timers that
# are waiting, and about a minute if it's squared.
is_quick() {
  { echo "$2"; cat; } | (ulimit -t 10 && replay -q) | grep -q 'refusals 0$' ||
    fail "too slow, or refused: $1"
}

# A calendar has 8,000 reminders an hour apart, and sets and cancels its hourly check 300 times.
awk 'BEGIN {
  for (n = 1; n <= 8000; n++) printf "0 set 1 %d %d00000 %d00000 0 local\n", n, 36 * n, 36 * n
  for (n = 0; n < 300; n++) print "0 set 1 0 100 200 3600000 local\n0 cancel 1 0"
  print "0 end"
}' | is_quick 'a calendar' "$millisecond_device; ration 100 3600000"

# A program has 4,000 timers, which come in one group or in thousands. The ration only has room for
# them if those that don't coincide share. Then it sets and cancels a one-shot timer 2,000 times.
for groups in 1 2000; do
  awk -v groups=$groups 'BEGIN {
    for (n = 0; n < 4000; n++) {
      time = 1 + n * 7919 % 4000 * 10
      print 0, "set", 1, n, time, time, 40000 + n % groups * 10, "local"
    }
    for (n = 0; n < 2000; n++) print "0 set 1 4000 50000 50000 0 local\n0 cancel 1 4000"
    print "0 end"
  }' | is_quick "$groups groups" "$plain_device; ration $((groups + 1)) 10"
done

# 3,000 timers are set in a scrambled order while the radio is on. Half are canceled, and the clock
# runs past the rest. That's tried with few and many programs and spans, for each kind of timer.
for programs in 1 3000; do
  for span in 10 1000000; do
    for period in 0 100000; do
      for kind in local network; do
        awk -v programs=$programs -v period=$period -v kind=$kind 'BEGIN {
          print "0 interrupt 0 network"
          for (n = 0; n < 3000; n++) {
            earliest = 10 + n * 7919 % 3000 * 30
            print 0, "set", n % programs, n, earliest, earliest + 45, period, kind
          }
          for (n = 0; n < 3000; n += 2) print 0, "cancel", n % programs, n
          print "100000 end"
        }' | is_quick "$programs programs, span $span, period $period, $kind" \
          "$plain_device; ration 30000 $span"
      done
    done
  done
done

# Each program has booked all of its ration, with 1,500 alarms in all, when 1,500 more timers are
# offered. Half of those are canceled while they're overdue, and the clock runs past the rest.
for programs in 1 50 1500; do
  for period in 0 70; do
    for kind in local network; do
      awk -v programs=$programs -v period=$period -v kind=$kind 'BEGIN {
        for (n = 0; n < 1500; n++) {
          time = 900 + int(n / programs) * 1000
          print 0, "set", n % programs, n, time, time, 0, "local"
        }
        for (n = 1500; n < 3000; n++) {
          time = 1 + n * 7919 % 60
          print 0, "offer", n % programs, n, time, time, period, kind
        }
        for (n = 1500; n < 3000; n += 2) {
          if (period || kind == "network") print 100, "cancel", n % programs, n
        }
        print "1600000 end"
      }' | is_quick "$programs programs on standby, period $period, $kind" \
        "$plain_device; ration 1 1000"
    done
  done
done

# Every call has an early wake-up to judge, as 1,000 standby chores are offered. Their programs have
# booked all of their rations for many spans, with 2,000 alarms in all.
for programs in 1 50 1000; do
  awk -v programs=$programs 'BEGIN {
    print "0 interrupt 0 network"
    print "0 set 5000 1 10 9000000 0 network"
    for (n = 0; n < 2000; n++) {
      time = 900 + int(n / programs) * 1000
      print 0, "set", n % programs, n, time, time, 0, "local"
    }
    for (n = 2000; n < 3000; n++) print 0, "offer", n % programs, n, 20, 20 + n % 60, 0, "network"
    print "0 end"
  }' | is_quick "an early wake-up among $programs programs on standby" \
    "$plain_device; ration 1 1000"
done

# 100,000 programs have their own rations. 3,000 of them have a chore on standby, and every other
# one of those is then given a ration that lets it fire. The radio has no tail to ride along in.
awk 'BEGIN {
  for (n = 0; n < 100000; n++) print 0, "ration", n, 0
  for (n = 1; n <= 3000; n++) print 0, "offer", n, 1, 10 * n, 10 * n, 0, "network"
  for (n = 1; n <= 3000; n += 2) print 0, "ration", n, 1
  print "100000 end"
}' | is_quick 'programs with their own rations' 'depth 1 1 0; radio 100 1 0; ration 1 1000'

# A program has 4,000 timers in as many spans, and its ration goes up and down 500 times.
awk 'BEGIN {
  for (n = 0; n < 4000; n++) print 0, "set", 1, n, 10 * n + 1, 10 * n + 1, 0, "local"
  for (n = 0; n < 500; n++) print "0 ration 1 1\n0 ration 1 2"
  print "0 end"
}' | is_quick 'a ration that goes up and down' "$plain_device; ration 2 10"

# A plan is made at once, however many spans go by before a standby timer is due, if it ever is.
for wake_ups in 0 1; do
  echo '0 offer 1 1 2000000000000000000 2000000000000000000 1 network; 9 end' |
    is_quick "a distant standby timer, with a ration of $wake_ups" \
      "$plain_device; ration $wake_ups 2"
done
