# Reviews

## 2027-01-09, of 43c05ba
No bug found.

### What I tried
- 16 million calls from C, on 80,000 generated phones, against a separate model of NOTES.md. Every
  plan, refusal and report matched. They covered own rations from 0 to 2^32 - 1, standby, ties, late
  callers, the charger, spans of 1 and 2^61, the end of the clock and a full meter.
- 30,000 of those calls under valgrind, and eight phones on eight threads, each handed from thread
  to thread. There was no leak or bad access, and all eight totals were the same.
- The simulator on a workload cut short at every byte, given twice, with CR LF and with the largest
  numbers, and on its own output and a full disk. Each was replayed rightly or refused.
- Speed, with 100,000 own rations, 8,000 groups and 5,000 overdue chores. The slowest replay took
  22 s, for 86,400 wake-ups beside 5,000 programs' overdue chores. That's as README.md says.

### For the owner to decide
Each of these follows the rules as they're written, but could hurt a user. The workloads are for the
device of hosts/c/morning.txt, with `;` between lines.

1. **A program with a ration of 0 can keep the radio on all hour.** Its standby chore rides along
   with another program's local wake-ups, and each ride starts the tail again. It pays, but no ration
   stops it. `ration 0 3600; 0 ration 2 360; 0 set 2 1 10 10 10 local; 0 offer 4 1 1 1 1 network;
   5 interrupt 6 network; 3600 end` spends 1,566,050, or 132,850 without the offer.
2. **A game can't be reined in while it has an accepted timer that needs more** (the first open
   question in NOTES.md). In `ration 60 3600; 0 set 4 1 60 70 60 local; 100 ration 4 1; 3600 end`,
   the ration is refused and the game fires 59 times. The refusal doesn't say which timer to cancel,
   and no call lists them. One timer that's ten days off is enough to get a ration of 0 refused.
3. **A standby timer can use up the ration that its program's alarm then needs.** In `ration 4 3600;
   0 offer 4 1 60 70 60 local; 250 set 4 2 3000 3000 0 local; 3500 end`, the alarm is refused.
4. **A standby chore may never fire, though its program has a ration.** In `ration 1 3600; 0 set 1 1
   3000 3000 3600 local; 0 offer 1 2 100 200 0 network; 2592000 end`, it's still overdue after 30
   days and 720 wake-ups.
5. **Canceling an overdue timer takes its delay out of the report,** so work that was given up looks
   punctual. `ration 0 3600; 0 offer 1 1 100 200 0 network; 80000 cancel 1 1; 86400 end` gives late 0,
   overdue 0 and longest delay 0.
6. **In the simulator, a request uses up the ration that it asks for,** since it's played as an
   interrupt first. `ration 1 3600; 10 set 1 1 1000 1000 0 local; 3600 end` refuses the program's only
   timer. In the same way, `ration` lines for other programs use up program 0's ration.

I also tried these gaps, which the owner has already settled, and each is as the notes say: a late
caller gives a span one more wake-up, chores that are due at once start the radio on a ration of 0,
an early wake-up gets the next timer refused, a chore doesn't start the radio at a local wake-up, and
daily alarms get a timer or a lower ration refused needlessly. So is the second open question: a
ration that's lowered below what has been used gives no more wake-ups in that span.
