#!/bin/sh
# Checks what the C programs print for fixed workloads.
. test/common.sh

# Expects the simulator's whole output for the workload in $1 to be as on standard input.
expect_log() {
  printf '%s\n' "$1" | replay > "$scratch/output"
  diff - "$scratch/output"
}

# The same, for just the summary.
expect_summary() {
  summary "$1" > "$scratch/output"
  diff - "$scratch/output"
}

# ---- The samples ----

# README.md's workload gives the output that it shows, which is its first block of text.
sed -n '/^dist.replay <<END$/,/^END$/p' README.md | sed '1d;$d' | replay > "$scratch/output"
awk '/^```/ { is_in = $0 == "```text" && !blocks++; next } is_in' README.md |
  diff - "$scratch/output"

compile example
"$scratch/example" > "$scratch/output"
diff - "$scratch/output" <<'END'
wake at 400
fire a timer of program 1
fire a timer of program 2
program 0 pays 1000 of 1140
program 1 pays 70 of 1140
program 2 pays 70 of 1140
END

"$scratch/replay" < hosts/c/morning.txt > "$scratch/output"
diff hosts/c/morning.expected "$scratch/output"

# ---- Sleep and the charger ----

# An idle night is spent at the deepest depth.
summary "$millisecond_device; ration 100 3600000; 28800000 end" | grep -qx 'total 57600000'

# Wake-ups on the charger are counted apart. Of the calls at one time, the first decides the kind.
expect_summary "$morning_device; ration 4 3600; 0 set 1 1 100 100 0 local; 0 set 1 2 150 400 0 local
  100 plug; 200 unplug; 300 plug; 300 unplug; 400 end" <<'END'
wake-ups 2, firings 2, refusals 0
wake-ups on the charger 2
program 0 pays 2700
program 1 pays 300
total 3000
END

expect_summary "$morning_device; ration 0 3600; 0 offer 1 1 1 1 1 local; 0 plug; 3600 end" <<'END'
wake-ups 0, firings 3600, refusals 0
wake-ups on the charger 3600
program 1 standby 1, late 0, overdue 0, longest delay 0
total 0
END

# ---- Rations ----

# An alarm for each day of the week rings once a day.
alarms=$(for time in $(seq 25200 86400 604800); do
  echo "0 set 1 $time $time $time 604800 local"
done)
expect_summary "$morning_device; ration 4 3600; $alarms; 604800 end" <<'END'
wake-ups 7, firings 7, refusals 0
program 0 pays 1209600
program 1 pays 10500
total 1220100
END

# A ration wakes the phone for program 0, and a chore that it leaves due fires at the next tick.
expect_log "$morning_device; ration 0 3600; 0 offer 1 1 100 200 0 network; 500 ration 1 1
  513 end" <<'END'
     0 start     sleep at depth 2
     0 standby   sleep at depth 2
   500 interrupt sleep at depth 2
   500 ration    sleep at depth 0 until 501
   501 alarm     fire 1/1, sleep at depth 2
wake-ups 2, firings 1, refusals 0
program 1 standby 1, late 1, overdue 0, longest delay 301
program 0 pays 2554
program 1 pays 6850
total 9404
END

# A ration that's too low for an accepted timer is refused. Program 0's interrupt is no obstacle.
expect_log "$morning_device; ration 4 3600; 0 set 0 1 1000 1000 0 local; 500 ration 0 0
  500 ration 0 1; 1000 end" <<'END'
     0 start     sleep at depth 2
     0 set       sleep at depth 2 until 1000
   500 interrupt sleep at depth 2 until 1000
   500 ration    refused: the program's accepted timers need a higher ration than that
   500 ration    sleep at depth 2 until 1000
  1000 alarm     fire 0/1, sleep at depth 2
wake-ups 2, firings 1, refusals 1
program 0 pays 5000
total 5000
END

# A request that wakes the phone uses its program's ration, unless something else woke it first.
expect_summary "$morning_device; ration 1 3600; 10 set 1 1 1000 1000 0 local; 3600 end" <<'END'
wake-ups 1, firings 0, refusals 1
program 0 pays 7200
program 1 pays 1500
total 8700
END

expect_log "$morning_device; ration 1 3600; 10 interrupt 2 local; 10 set 1 1 1000 1000 0 local
  3600 end" <<'END'
     0 start     sleep at depth 2
    10 interrupt sleep at depth 2
    10 set       sleep at depth 2 until 1000
  1000 alarm     fire 1/1, sleep at depth 2
wake-ups 2, firings 1, refusals 0
program 0 pays 7200
program 1 pays 1500
program 2 pays 1500
total 10200
END

# ---- Standby ----

# The morning's game is put on standby if it's offered, and is delayed for most of the hour.
expect_summary "$morning_device; ration 4 3600; 0 offer 4 1 60 70 60 local; 3600 end" <<'END'
wake-ups 5, firings 5, refusals 0
program 4 standby 1, late 1, overdue 0, longest delay 3290
program 0 pays 8700
program 4 pays 2700
total 11400
END

# An offer is accepted, put on standby or refused, and wakes the phone first if it has to.
expect_log "$morning_device; ration 4 3600; 0 offer 7 1 3000 3000 0 local
  0 offer 7 2 10 20 60 local; 0 offer 7 2 10 20 60 local; 15 offer 5 1 100 100 10 network
  100 cancel 5 1; 900 end" <<'END'
     0 start     sleep at depth 2
     0 offer     sleep at depth 2 until 3000
     0 standby   sleep at depth 1 until 20
     0 offer     refused: the program already has a timer with this id
    15 interrupt fire 7/2, sleep at depth 1 until 80
    15 standby   sleep at depth 1 until 80
    80 alarm     fire 7/2, sleep at depth 1 until 100
   100 alarm     fire 5/1, sleep at depth 0 until 110
   100 cancel    sleep at depth 1 until 140
   140 alarm     fire 7/2, sleep at depth 1 until 200
   200 alarm     fire 7/2, sleep at depth 2 until 3000
wake-ups 5, firings 5, refusals 1
program 5 standby 1, late 0, overdue 0, longest delay 0
program 7 standby 1, late 0, overdue 1, longest delay 640
program 0 pays 3000
program 5 pays 7250
program 7 pays 1050
total 11300
END

# A standby chore that rides along with a music player doesn't keep the radio on.
expect_summary "$morning_device; ration 0 3600; 0 ration 2 360; 0 set 2 1 10 10 10 local
  0 offer 4 1 1 1 1 network; 5 interrupt 6 network; 3600 end" <<'END'
wake-ups 361, firings 362, refusals 0
program 4 standby 1, late 2, overdue 1, longest delay 3589
program 0 pays 108000
program 2 pays 17975
program 4 pays 6850
program 6 pays 2025
total 134850
END

# A chore that's given up after 22 hours doesn't look punctual.
summary "$morning_device; ration 0 3600; 0 offer 1 1 100 200 0 network; 80000 cancel 1 1
  86400 end" | grep -qx 'program 1 standby 1, late 0, overdue 0, longest delay 79800'

# The longest delay is the larger of a late firing's, which is 700, and a canceled timer's.
late_firing='0 offer 1 1 100 200 1000 local; 900 interrupt 2 local; 1150 interrupt 2 local'
expect_summary "$morning_device; ration 0 3600; $late_firing; 1150 offer 1 2 1160 1170 0 network
  1500 cancel 1 2; 2000 end" <<'END'
wake-ups 3, firings 2, refusals 0
program 1 standby 2, late 1, overdue 0, longest delay 700
program 0 pays 4000
program 1 pays 3000
program 2 pays 1500
total 8500
END

expect_summary "$morning_device; ration 0 3600; $late_firing; 1150 offer 1 2 1160 1170 0 network
  1900 cancel 1 2; 2000 end" <<'END'
wake-ups 3, firings 2, refusals 0
program 1 standby 2, late 1, overdue 0, longest delay 730
program 0 pays 4000
program 1 pays 3000
program 2 pays 1500
total 8500
END

# A standby timer can use up the ration that its program's alarm then needs.
expect_log "$morning_device; ration 4 3600; 0 offer 4 1 60 70 60 local
  250 set 4 2 3000 3000 0 local; 3500 end" <<'END'
     0 start     sleep at depth 2
     0 standby   sleep at depth 1 until 70
    70 alarm     fire 4/1, sleep at depth 1 until 130
   130 alarm     fire 4/1, sleep at depth 1 until 190
   190 alarm     fire 4/1, sleep at depth 1 until 250
   250 alarm     fire 4/1, sleep at depth 2 until 3600
   250 set       refused: the timer could wake the phone more often than its program may
wake-ups 4, firings 4, refusals 1
program 4 standby 1, late 0, overdue 1, longest delay 3190
program 0 pays 8500
program 4 pays 1200
total 9700
END

# If it's set one wake-up sooner, the alarm is accepted.
expect_log "$morning_device; ration 4 3600; 0 offer 4 1 60 70 60 local
  190 set 4 2 3000 3000 0 local; 3500 end" <<'END'
     0 start     sleep at depth 2
     0 standby   sleep at depth 1 until 70
    70 alarm     fire 4/1, sleep at depth 1 until 130
   130 alarm     fire 4/1, sleep at depth 1 until 190
   190 alarm     fire 4/1, sleep at depth 1 until 250
   190 set       sleep at depth 2 until 3000
  3000 alarm     fire 4/1, fire 4/2, sleep at depth 2 until 3600
wake-ups 4, firings 5, refusals 0
program 4 standby 1, late 1, overdue 1, longest delay 2750
program 0 pays 8140
program 4 pays 2400
total 10540
END

# A standby chore is never due if an accepted timer holds its program's ration in every span.
expect_summary "$morning_device; ration 1 3600; 0 set 1 1 3000 3000 3600 local
  0 offer 1 2 100 200 0 network; 86400 end" <<'END'
wake-ups 24, firings 24, refusals 0
program 1 standby 1, late 0, overdue 1, longest delay 86200
program 0 pays 172800
program 1 pays 36000
total 208800
END

# ---- Early wake-ups ----

# README.md's misjudged early wake-up, where 73 and 75 would cost less.
expect_log "$morning_device; ration 4 3600; 0 interrupt 6 network; 0 set 1 1 12 73 0 network
  0 set 2 1 75 500 0 network; 3600 end" <<'END'
     0 start     sleep at depth 2
     0 interrupt sleep at depth 2
     0 set       sleep at depth 1 until 12
     0 set       sleep at depth 1 until 12
    12 alarm     fire 1/1, sleep at depth 2 until 500
   500 alarm     fire 2/1, sleep at depth 2
wake-ups 2, firings 2, refusals 0
program 0 pays 7272
program 1 pays 5100
program 2 pays 8300
program 6 pays 6800
total 27472
END

# A local standby timer doesn't need the radio, so it's no reason to wait.
expect_log "$morning_device; ration 4 3600; 0 interrupt 6 network; 0 set 1 1 12 73 0 network
  0 ration 2 0; 0 offer 2 1 80 80 0 local; 0 ration 2 1; 3600 end" <<'END'
     0 start     sleep at depth 2
     0 interrupt sleep at depth 2
     0 set       sleep at depth 1 until 12
     0 ration    sleep at depth 1 until 12
     0 standby   sleep at depth 1 until 12
     0 ration    sleep at depth 1 until 12
    12 alarm     fire 1/1, sleep at depth 1 until 80
    80 alarm     fire 2/1, sleep at depth 2
wake-ups 2, firings 2, refusals 0
program 2 standby 1, late 0, overdue 0, longest delay 0
program 0 pays 7680
program 1 pays 5100
program 2 pays 300
program 6 pays 6800
total 19880
END

# A standby chore does, and waiting leaves the radio on for it.
expect_log "$morning_device; ration 4 3600; 0 interrupt 6 network; 0 set 1 1 12 73 0 network
  0 ration 2 0; 0 offer 2 1 80 80 0 network; 0 ration 2 1; 3600 end" <<'END'
     0 start     sleep at depth 2
     0 interrupt sleep at depth 2
     0 set       sleep at depth 1 until 12
     0 ration    sleep at depth 1 until 12
     0 standby   sleep at depth 1 until 12
     0 ration    sleep at depth 1 until 73
    73 alarm     fire 1/1, sleep at depth 0 until 80
    80 alarm     fire 2/1, sleep at depth 2
wake-ups 2, firings 2, refusals 0
program 2 standby 1, late 0, overdue 0, longest delay 0
program 0 pays 7834
program 1 pays 5100
program 2 pays 4850
program 6 pays 6800
total 24584
END
