#!/bin/sh
# Builds the library, and runs the C programs that call it. It runs in the package's folder.
set -eu

stet build --lib c coalescer.stet -o dist/c

compile() {
  cc -O2 -Wall -Wextra -Werror -iquote dist/c "hosts/c/$1.c" dist/c/libcoalescer.a -pthread -o "dist/$1"
}

compile example
dist/example > dist/example.txt
diff - dist/example.txt <<'END'
wake at 400
fire a timer of program 1
fire a timer of program 2
program 0 pays 1000 of 1140
program 1 pays 70 of 1140
program 2 pays 70 of 1140
END

compile replay
dist/replay < hosts/c/morning.txt > dist/morning.txt
diff hosts/c/morning.expected dist/morning.txt

phone='depth 30 50 0
depth 2 1500 30000
radio 2000 400 12000
ration 100 3600000'

# Expects the replay of the lines in $1 to stop, with the message in $2.
rejects() {
  status=0
  printf '%s\n%b\n' "$phone" "$1" | dist/replay -q 2> dist/error.txt || status=$?
  test "$status" = 1
  echo "replay: $2" | diff - dist/error.txt
}

rejects '5 plug' 'line 5: the workload has no end line'
rejects '5 plug\n4 end' 'line 6: the time is before that of an earlier call'
rejects '5 plug now' 'line 5: too many words'
rejects '\00005 plug\n9 end' 'line 5: the line has a zero byte'
rejects '5 cancel 1 -1' 'line 5: expected a number'
rejects '5 interrupt 4294967296 local' 'line 5: a number is too large'
rejects '5 ration 1' 'line 5: expected a number'
rejects '5 ration 1 4294967296' 'line 5: a number is too large'
rejects '2305843009213693953 end' 'line 5: a time is negative or past the end of the clock'
(
  phone=$(echo "$phone" | sed 's/^depth 2 /depth 4 /')
  rejects '2305843009213693952 end' 'line 5: the total energy might no longer fit in 64 bits'
)

# Wherever ten bytes of a workload are zeroed, it's refused and not replayed in part.
for at in $(seq 0 5 "$(wc -c < hosts/c/morning.txt)"); do
  cp hosts/c/morning.txt dist/damaged.txt
  dd if=/dev/zero of=dist/damaged.txt bs=1 seek="$at" count=10 conv=notrunc 2> /dev/null
  status=0
  dist/replay -q < dist/damaged.txt > /dev/null 2>&1 || status=$?
  test "$status" = 1 || { echo "zeros at byte $at weren't refused" >&2; exit 1; }
done

# Prints the summary for the lines in $1.
summary() { printf '%s\n%b\n' "$phone" "$1" | dist/replay -q; }

# An idle night is spent at the deepest depth.
summary '28800000 end' | grep -qx 'total 57600000'

# However a workload opens, a line that changes nothing at time 0 leaves the bill as it is.
for time in 0 1 60000; do
  for event in 'set 1 1 70000 80000 0 local' 'set 1 1 9 5 0 local' 'cancel 1 1' \
      'interrupt 1 network' plug unplug; do
    summary "$time $event\n90000 end" > dist/plain.txt
    summary "0 unplug\n$time $event\n90000 end" | diff dist/plain.txt -
  done
done

morning_phone=$(grep -E '^(depth|radio|ration) ' hosts/c/morning.txt)

# On the morning's phone, an alarm for each day of the week rings once a day.
{
  echo "$morning_phone"
  for time in $(seq 25200 86400 604800); do echo "0 set 1 $time $time $time 604800 local"; done
  echo '604800 end'
} | dist/replay -q > dist/alarms.txt
diff - dist/alarms.txt <<'END'
wake-ups 7, firings 7, refusals 0
program 0 pays 1209600
program 1 pays 10500
total 1220100
END

# The morning's game is put on standby if it's offered, and is delayed for most of the hour.
printf '%s\n0 offer 4 1 60 70 60 local\n3600 end\n' "$morning_phone" | dist/replay -q > dist/game.txt
diff - dist/game.txt <<'END'
wake-ups 5, firings 5, refusals 0
program 4 standby 1, late 1, overdue 0, longest delay 3290
program 0 pays 8700
program 4 pays 2700
total 11400
END

# An offer is accepted, put on standby or refused, and wakes the phone first if it has to.
dist/replay > dist/offers.txt <<END
$morning_phone
0 offer 7 1 3000 3000 0 local
0 offer 7 2 10 20 60 local
0 offer 7 2 10 20 60 local
15 offer 5 1 100 100 10 network
100 cancel 5 1
900 end
END
diff - dist/offers.txt <<'END'
     0 start     sleep at depth 2
     0 offer     sleep at depth 2 until 3000
     0 standby   sleep at depth 1 until 20
     0 offer     refused: the program already has a timer with this id
    15 interrupt fire 7/2, sleep at depth 1 until 80
    15 standby   sleep at depth 1 until 80
    80 alarm     fire 7/2, sleep at depth 1 until 100
   100 alarm     fire 5/1, sleep at depth 0 until 110
   100 cancel    sleep at depth 1 until 140
   140 alarm     fire 7/2, sleep at depth 1 until 200
   200 alarm     fire 7/2, sleep at depth 2 until 3000
wake-ups 5, firings 5, refusals 1
program 5 standby 1, late 0, overdue 0, longest delay 0
program 7 standby 1, late 0, overdue 1, longest delay 640
program 0 pays 3000
program 5 pays 7250
program 7 pays 1050
total 11300
END

# A ration wakes the phone for program 0, and a chore that it leaves due fires at the next tick.
dist/replay > dist/ration.txt <<END
$(echo "$morning_phone" | sed 's/^ration 4 /ration 0 /')
0 offer 1 1 100 200 0 network
500 ration 1 1
513 end
END
diff - dist/ration.txt <<'END'
     0 start     sleep at depth 2
     0 standby   sleep at depth 2
   500 interrupt sleep at depth 2
   500 ration    sleep at depth 0 until 501
   501 alarm     fire 1/1, sleep at depth 2
wake-ups 2, firings 1, refusals 0
program 1 standby 1, late 1, overdue 0, longest delay 301
program 0 pays 2554
program 1 pays 6850
total 9404
END

# A ration that's too low for an accepted timer is refused. Program 0's own interrupt is no obstacle.
dist/replay > dist/lower.txt <<END
$morning_phone
0 set 0 1 1000 1000 0 local
500 ration 0 0
500 ration 0 1
1000 end
END
diff - dist/lower.txt <<'END'
     0 start     sleep at depth 2
     0 set       sleep at depth 2 until 1000
   500 interrupt sleep at depth 2 until 1000
   500 ration    refused: the program's accepted timers need a higher ration than that
   500 ration    sleep at depth 2 until 1000
  1000 alarm     fire 0/1, sleep at depth 2
wake-ups 2, firings 1, refusals 1
program 0 pays 5000
total 5000
END

# Prints the summary of a workload on the morning's device. Its lines are in $1, with ; between them.
on_morning_device() {
  { grep -E '^(depth|radio) ' hosts/c/morning.txt; echo "$1" | tr ';' '\n'; } | dist/replay -q
}

# A standby chore that rides along with a music player doesn't keep the radio on.
on_morning_device 'ration 0 3600; 0 ration 2 360; 0 set 2 1 10 10 10 local
  0 offer 4 1 1 1 1 network; 5 interrupt 6 network; 3600 end' > dist/music.txt
diff - dist/music.txt <<'END'
wake-ups 361, firings 362, refusals 0
program 4 standby 1, late 2, overdue 1, longest delay 3589
program 0 pays 108000
program 2 pays 17975
program 4 pays 6850
program 6 pays 2025
total 134850
END

# If waking costs 1 and all else is free, the library's total is the number of wake-ups on battery.
# Every other time in the log, apart from the start, is then one on the charger.
for seed in $(seq 200); do
  awk -v seed="$seed" 'BEGIN {
    srand(seed)
    print "depth 0 1 0\nradio 0 0 3\nration 2 20"
    for (n = 0; n < seed % 40; n++) {
      now += int(rand() * 2) * int(rand() * 9)
      program = int(rand() * 3)
      timer = program " " n " " now + 2 " " now + 2 + int(rand() * 5) " " 7 * int(rand() * 2)
      kind = rand() < 0.5 ? " local" : " network"
      split("plug;unplug;set " timer kind ";offer " timer kind ";interrupt " program kind \
            ";cancel " program " " int(rand() * n) ";ration " program " " n % 3, events, ";")
      print now, events[1 + int(rand() * 7)]
    }
    print now + 10, "end"
  }' | dist/replay | awk -v seed="$seed" '
    $1 + 0 > last { last = $1 + 0; times++ }
    /^wake-ups [0-9]/ { battery = $2 + 0 }
    /^wake-ups on the charger [1-9]/ { charger = $5 }
    $1 == "total" { is_right = battery == $2 && battery + charger == times + 0 }
    END { if (!is_right) { print "seed " seed ": the wake-ups are miscounted"; exit 1 } }'
done

# Wake-ups on the charger are counted apart. Of the calls at one time, the first decides the kind.
on_morning_device 'ration 4 3600; 0 set 1 1 100 100 0 local; 0 set 1 2 150 400 0 local
  100 plug; 200 unplug; 300 plug; 300 unplug; 400 end' > dist/plugs.txt
diff - dist/plugs.txt <<'END'
wake-ups 2, firings 2, refusals 0
wake-ups on the charger 2
program 0 pays 2700
program 1 pays 300
total 3000
END

on_morning_device 'ration 0 3600; 0 offer 1 1 1 1 1 local; 0 plug; 3600 end' > dist/charger.txt
diff - dist/charger.txt <<'END'
wake-ups 0, firings 3600, refusals 0
wake-ups on the charger 3600
program 1 standby 1, late 0, overdue 0, longest delay 0
total 0
END

# A chore that's given up after 22 hours doesn't look punctual.
on_morning_device 'ration 0 3600; 0 offer 1 1 100 200 0 network; 80000 cancel 1 1; 86400 end' |
  grep -qx 'program 1 standby 1, late 0, overdue 0, longest delay 79800'

# A week in milliseconds, with 2,000 repeating timers. Every period divides a week and the last
# windows close within it, so awk knows how many firings there have to be.
week=604800000
{
  echo "$phone"
  awk -v week=$week 'BEGIN {
    for (n = 0; n < 2000; n++) {
      period = 900000 * 2 ^ (n % 5)
      earliest = 1 + (n * 7919 * 13) % (period / 2)
      latest = earliest + (n * 104729) % (period / 2)
      print 0, "set", 1 + int(n / 4), n, earliest, latest, period, n % 3 ? "local" : "network"
      firings += week / period
    }
    print week, "end #", firings
  }'
} > dist/week.txt
dist/replay -q < dist/week.txt > dist/week.out
grep -q "firings $(sed -n 's/.*end # //p' dist/week.txt), refusals 0\$" dist/week.out
awk '$1 == "program" { sum += $4; programs++ } $1 == "total" { total = $2 }
     END { exit !(programs == 501 && sum == total) }' dist/week.out

# Replays standard input, and expects no refusal. Each workload below takes well under a second if
# a call's work is in proportion to the timers that are waiting, and about a minute if it's squared.
is_quick() {
  if ! (ulimit -t 10 && dist/replay -q) | grep -q 'refusals 0$'; then
    echo "too slow, or refused: $1" >&2
    exit 1
  fi
}

# A calendar has 8,000 reminders an hour apart, and sets and cancels its hourly check 300 times.
{
  echo "$phone"
  awk 'BEGIN {
    for (n = 1; n <= 8000; n++) printf "0 set 1 %d %d00000 %d00000 0 local\n", n, 36 * n, 36 * n
    for (n = 0; n < 300; n++) print "0 set 1 0 100 200 3600000 local\n0 cancel 1 0"
    print "0 end"
  }'
} | is_quick 'a calendar'

# A program has 4,000 timers, which come in one group or in thousands. The ration only has room for
# them if those that don't coincide share. Then it sets and cancels a one-shot timer 2,000 times.
for groups in 1 2000; do
  awk -v groups=$groups 'BEGIN {
    print "depth 1 1 0\nradio 100 1 50\nration", groups + 1, 10
    for (n = 0; n < 4000; n++) {
      time = 1 + n * 7919 % 4000 * 10
      print 0, "set", 1, n, time, time, 40000 + n % groups * 10, "local"
    }
    for (n = 0; n < 2000; n++) print "0 set 1 4000 50000 50000 0 local\n0 cancel 1 4000"
    print "0 end"
  }' | is_quick "$groups groups"
done

# 3,000 timers are set in a scrambled order while the radio is on. Half are canceled, and the clock
# runs past the rest. That's tried with few and many programs and spans, for each kind of timer.
for programs in 1 3000; do
  for span in 10 1000000; do
    for period in 0 100000; do
      for kind in local network; do
        awk -v programs=$programs -v span=$span -v period=$period -v kind=$kind 'BEGIN {
          print "depth 1 1 0\nradio 100 1 50\nration 30000", span "\n0 interrupt 0 network"
          for (n = 0; n < 3000; n++) {
            earliest = 10 + n * 7919 % 3000 * 30
            print 0, "set", n % programs, n, earliest, earliest + 45, period, kind
          }
          for (n = 0; n < 3000; n += 2) print 0, "cancel", n % programs, n
          print "100000 end"
        }' | is_quick "$programs programs, span $span, period $period, $kind"
      done
    done
  done
done

# Each program has booked all of its ration, with 1,500 alarms in all, when 1,500 more timers are
# offered. Half of those are canceled while they're overdue, and the clock runs past the rest.
for programs in 1 50 1500; do
  for period in 0 70; do
    for kind in local network; do
      awk -v programs=$programs -v period=$period -v kind=$kind 'BEGIN {
        print "depth 1 1 0\nradio 100 1 50\nration 1 1000"
        for (n = 0; n < 1500; n++) {
          time = 900 + int(n / programs) * 1000
          print 0, "set", n % programs, n, time, time, 0, "local"
        }
        for (n = 1500; n < 3000; n++) {
          time = 1 + n * 7919 % 60
          print 0, "offer", n % programs, n, time, time, period, kind
        }
        for (n = 1500; n < 3000; n += 2) {
          if (period || kind == "network") print 100, "cancel", n % programs, n
        }
        print "1600000 end"
      }' | is_quick "$programs programs on standby, period $period, $kind"
    done
  done
done

# Every call has an early wake-up to judge, as 1,000 standby chores are offered. Their programs have
# booked all of their rations for many spans, with 2,000 alarms in all.
for programs in 1 50 1000; do
  awk -v programs=$programs 'BEGIN {
    print "depth 1 1 0\nradio 100 1 50\nration 1 1000\n0 interrupt 0 network"
    print "0 set 5000 1 10 9000000 0 network"
    for (n = 0; n < 2000; n++) {
      time = 900 + int(n / programs) * 1000
      print 0, "set", n % programs, n, time, time, 0, "local"
    }
    for (n = 2000; n < 3000; n++) print 0, "offer", n % programs, n, 20, 20 + n % 60, 0, "network"
    print "0 end"
  }' | is_quick "an early wake-up among $programs programs on standby"
done

# 100,000 programs have their own rations. 3,000 of them have a chore on standby, and every other one
# of those is then given a ration that lets it fire.
awk 'BEGIN {
  print "depth 1 1 0\nradio 100 1 0\nration 1 1000"
  for (n = 0; n < 100000; n++) print 0, "ration", n, 0
  for (n = 1; n <= 3000; n++) print 0, "offer", n, 1, 10 * n, 10 * n, 0, "network"
  for (n = 1; n <= 3000; n += 2) print 0, "ration", n, 1
  print "100000 end"
}' | is_quick 'programs with their own rations'

# A program has 4,000 timers in as many spans, and its ration goes up and down 500 times.
awk 'BEGIN {
  print "depth 1 1 0\nradio 100 1 50\nration 2 10"
  for (n = 0; n < 4000; n++) print 0, "set", 1, n, 10 * n + 1, 10 * n + 1, 0, "local"
  for (n = 0; n < 500; n++) print "0 ration 1 1\n0 ration 1 2"
  print "0 end"
}' | is_quick 'a ration that goes up and down'

# A plan is made at once, however many spans go by before a standby timer is due, if it ever is.
for wake_ups in 0 1; do
  printf '%s\n' 'depth 1 1 0' 'radio 100 1 50' "ration $wake_ups 2" \
      '0 offer 1 1 2000000000000000000 2000000000000000000 1 network' '9 end' |
    is_quick "a distant standby timer, with a ration of $wake_ups"
done
