# An invented hour on a phone. A tick is a second here, and a unit of energy is a millijoule.

# depth POWER WAKE_ENERGY MIN_SLEEP, once for each depth
depth 30 50 0
depth 8 300 2
depth 2 1500 30
# radio START_ENERGY POWER TAIL
radio 2000 400 12
# ration WAKE_UPS SPAN
ration 4 3600

# TIME set PROGRAM ID EARLIEST LATEST PERIOD local|network
# With offer in place of set, a timer that's over the ration is put on standby and not refused.
0 set 1 1 600 1100 1200 network   # Mail checks every 20 minutes.
0 set 2 1 500 900 1800 local      # A step counter saves every half hour.
0 set 3 1 300 3000 0 network      # Photos are backed up when it suits.
0 set 4 1 60 70 60 local          # A game asks for every minute, and is refused.
0 set 5 1 3300 3300 0 local       # An alarm clock.

# TIME interrupt PROGRAM local|network
1795 interrupt 6 network          # A message arrives just before mail's window opens.

# TIME plug, TIME unplug, and TIME cancel PROGRAM ID
2000 plug
2500 unplug
2500 cancel 1 1

# TIME ration PROGRAM WAKE_UPS would give one program its own number of wake-ups in each span.

3600 end
