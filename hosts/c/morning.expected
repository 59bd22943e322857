     0 start     sleep at depth 2
     0 set       sleep at depth 2 until 1100
     0 set       sleep at depth 2 until 900
     0 set       sleep at depth 2 until 900
     0 set       refused: the timer could wake the phone more often than its program may
     0 set       sleep at depth 2 until 900
   900 alarm     fire 2/1, sleep at depth 1 until 1100
  1100 alarm     fire 1/1, fire 3/1, sleep at depth 2 until 2300
  1795 interrupt sleep at depth 0 until 1800
  1800 alarm     fire 1/1, sleep at depth 2 until 2700
  2000 plug      sleep at depth 2 until 2300
  2300 alarm     fire 2/1, sleep at depth 2 until 3000
  2500 unplug    sleep at depth 2 until 3300
  2500 cancel    sleep at depth 2 until 3300
  3300 alarm     fire 5/1, sleep at depth 2 until 4500
wake-ups 6, firings 6, refusals 1
wake-ups on the charger 2
program 0 pays 9040
program 1 pays 8400
program 2 pays 1500
program 3 pays 3550
program 5 pays 1500
program 6 pays 5500
total 29490
