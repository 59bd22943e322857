# Reviews

## 2027-01-09, of 43c05ba
No bug found.

### What I tried
- 16 million calls from C, on 80,000 generated phones, against a separate model of NOTES.md. Every
  plan, refusal and report matched. They covered own rations from 0 to 2^32 - 1, standby, ties, late
  callers, the charger, spans of 1 and 2^61, the end of the clock and a full meter.
- 30,000 of those calls under valgrind, and eight phones on eight threads, each handed from thread
  to thread. There was no leak or bad access, and all eight totals were the same.
- The simulator on a workload cut short at every byte, given twice, with CR LF and with the largest
  numbers, and on its own output and a full disk. Each was replayed rightly or refused.
- Speed, with 100,000 own rations, 8,000 groups and 5,000 overdue chores. The slowest replay took
  22 s, for 86,400 wake-ups beside 5,000 programs' overdue chores. That's as README.md says.

### For the owner to decide
Each of these follows the rules as they're written, but could hurt a user. The workloads are for the
device of hosts/c/morning.txt, with `;` between lines.

1. **A program with a ration of 0 can keep the radio on all hour.** Its standby chore rides along
   with another program's local wake-ups, and each ride starts the tail again. It pays, but no ration
   stops it. `ration 0 3600; 0 ration 2 360; 0 set 2 1 10 10 10 local; 0 offer 4 1 1 1 1 network;
   5 interrupt 6 network; 3600 end` spends 1,566,050, or 132,850 without the offer.
2. **A game can't be reined in while it has an accepted timer that needs more** (the first open
   question in NOTES.md). In `ration 60 3600; 0 set 4 1 60 70 60 local; 100 ration 4 1; 3600 end`,
   the ration is refused and the game fires 59 times. The refusal doesn't say which timer to cancel,
   and no call lists them. One timer that's ten days off is enough to get a ration of 0 refused.
3. **A standby timer can use up the ration that its program's alarm then needs.** In `ration 4 3600;
   0 offer 4 1 60 70 60 local; 250 set 4 2 3000 3000 0 local; 3500 end`, the alarm is refused.
4. **A standby chore may never fire, though its program has a ration.** In `ration 1 3600; 0 set 1 1
   3000 3000 3600 local; 0 offer 1 2 100 200 0 network; 2592000 end`, it's still overdue after 30
   days and 720 wake-ups.
5. **Canceling an overdue timer takes its delay out of the report,** so work that was given up looks
   punctual. `ration 0 3600; 0 offer 1 1 100 200 0 network; 80000 cancel 1 1; 86400 end` gives late 0,
   overdue 0 and longest delay 0.
6. **In the simulator, a request uses up the ration that it asks for,** since it's played as an
   interrupt first. `ration 1 3600; 10 set 1 1 1000 1000 0 local; 3600 end` refuses the program's only
   timer. In the same way, `ration` lines for other programs use up program 0's ration.

I also tried these gaps, which the owner has already settled, and each is as the notes say: a late
caller gives a span one more wake-up, chores that are due at once start the radio on a ration of 0,
an early wake-up gets the next timer refused, a chore doesn't start the radio at a local wake-up, and
daily alarms get a timer or a lower ration refused needlessly. So is the second open question: a
ration that's lowered below what has been used gives no more wake-ups in that span.

## 2027-01-09, of 1c0e7ca
One bug found. The review above compared the library with NOTES.md's formulas, so this one compared
runs with each other. Workloads are written as above.

### Bug: the phone wakes early for the radio at a loss, if another chore is due just after the first
- **Input.** `ration 4 3600; 0 interrupt 6 network; 0 set 1 1 12 73 0 network; 0 set 2 1 75 75 0
  network; 3600 end`
- **The right answer** is to wait, and wake at 73 and 75, for a total of 22,444. That's what the
  program spends if the first chore's window is just `73 73`. README.md says that the phone wakes
  early "when that costs less than it saves, looking as far as the next wake-up after it", and lists
  as tested that "waking early for one chore, among timers with exact times, never costs more than
  waiting".
- **What it did.** It woke early at 12, still started the radio at 75, and spent 26,650. So it saved
  no start and no wake-up, and program 1 paid 5,100 in place of 3,100. The whole loss is there by the
  next wake-up: with `75 end`, the totals are 14,800 and 10,594.
- **It adds up with repeating chores.** `ration 4 3600; 0 set 2 1 0 0 1800 network; 0 set 1 1 12 1799
  1800 network; 86399 end` spends 817,954, against 595,664 with the window `1799 1799`. That's 37%
  more for the same wake-ups and firings. With a ration of 24, periods of 300 and the window `12 299`,
  it's 50% more. The battery group would conclude that a more flexible timer costs more.

The answer does follow NOTES.md's formula, which always credits an early wake-up with the radio's
start, and the owner has settled that a schedule needn't be the cheapest. I count it as a bug since it
breaks both of README.md's sentences, and NOTES.md only allows losing "a little", by shifting later
wake-ups. It's older than the last ticket.

### What else I tried
- 20,000 generated workloads, each beside a changed copy: moved by whole spans, with programs
  renumbered, with costs multiplied by 600,000, with useless depths added, and with a stranger's ration
  set after each event. The schedules agreed. So they did with depths reordered, though five totals
  differed. In the one that I followed, two depths tied for a sleep that was then interrupted.
- 20,000 without `ration` lines. Each printed just what the build before the ticket does, and the same
  again when every program was given that ration as its own, on a phone with another.
- 45,000 small workloads against a scratch build that never wakes early, which found the bug.
- A caller in C++: reports from four threads at once under helgrind, 200,000 phones, a million
  programs, negative times and a device with no depths. Memory stayed level over 44 million calls.
- Speed, with program numbers and periods that are multiples of large powers of two, and for a week of
  2,000 offered timers. The slowest week took 19 s, with a charger each night.

### For the owner to decide
These follow the rules as they're written.

1. **An early wake-up is wasted if a standby chore is about to start the radio anyway,** since it's
   planned for the accepted timers alone. `ration 4 3600; 0 interrupt 6 network; 0 set 1 1 12 3000 0
   network; 0 offer 2 1 60 60 60 network; 3599 end` spends 48,938. If the first window opens at 13, too
   late for an early wake-up, it spends 43,838.
2. **The simulator's count of wake-ups includes those on the charger,** which are free and not
   rationed, and can swamp the rest. One such week has 116,762 on battery alone, and 1,727,117 with the
   charger. `ration 0 3600; 0 offer 1 1 1 1 1 local; 0 plug; 3600 end` gives 3,600 and a total of 0.
