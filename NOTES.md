# Notes

## Rules that must always hold
1. No timer fires before its window opens.
2. No sleep is planned past an accepted timer's deadline.
3. A timer that's accepted or on standby is never lost or fired twice. It waits until it's fired or
   canceled.
4. A repeating timer keeps its original rhythm, however its firings are shifted.
5. The programs' charges add up exactly to the total energy spent.
6. On battery, a program's accepted and standby timers together never wake the phone more often than
   its ration allows. Each wake-up is judged by the ration that the program has when it comes.
7. Of a program's timers that repeat with the same whole number of spans, only those that coincide
   add up against its ration.
8. A call that's refused changes nothing.
9. No plan sleeps through a tick at which a standby timer is due.
10. Changing one program's ration changes no other program's, and nothing that has been counted or
    charged.
11. On battery, standby chores that aren't due never keep the radio on for more than two tails after
    its last other use.
12. Waking early for one chore, among accepted timers with exact times, never costs more than
    waiting, whether those timers are local or network. That covers a chore that repeats.
13. A cancel never lowers the longest delay that a report at that time gives.

## Other rules
README.md explains the words, and gives the main rules.

### Timers
- A timer whose latest time has passed is refused, even a repeating one. So is an id that the
  program already has waiting, and a repeating window that's as wide as its period.
- A caller that wakes late gets every overdue accepted timer. A repeating timer that's behind, for
  that reason or on standby, fires once, and `merged` counts its other windows that have opened.
- Firings come in the order that the timers were set or offered.
- `wake_at` is when to be running again. A depth's `min_sleep` has to allow for the time to resume.
- A repeating timer's next deadline may be past 2^61. It's planned, but the clock can't reach it.

### Rations
- Program 0 is rationed as any other is.
- A late caller can give the next span one more wake-up by the clock, since the deadlines that were
  accepted there are still kept.
- A one-shot timer has to fit in the span of its deadline, and a repeating one in that span and
  every later one. What a program's accepted timers hold in a span is the sum of these:
  - Its one-shot timers whose deadlines are in the span hold the fewest wake-ups that would serve
    them, with local timers and chores counted apart.
  - Each group holds as many as the largest set of its timers that coincide. A group may have both
    local timers and chores. Two of its timers coincide if the spans of their deadlines are the
    same, or a whole number of periods apart. When their windows open doesn't matter.
  - Any other repeating timer holds the most deadlines that it could have in the span.
  - But no repeating timer, in a group or not, holds anything before the span of its next deadline.
- Lowering a ration is only refused for a span in which the program's accepted timers hold
  something, so it may go below what has been used in the present span. What's been used there
  includes early and late wake-ups. Standby timers that are waiting never get it refused, and nor
  does an early wake-up that's planned, which is dropped if the program no longer has one to spare.

### Standby
- A standby timer stays on standby, with all of its repeats and with its id in use, until it's done
  or canceled, however high the ration goes.
- A program has a wake-up to spare at a time if its ration for that time's span is more than what's
  been counted and what its accepted timers hold. A call judges that at its own time, even if the
  caller is late, and before anything fires or is counted. A timer that the call sets already holds
  its part, so canceling a timer and setting it again doesn't let a standby chore start the radio in
  between.
- A standby timer that's due acts as a deadline does. A cancel or a change of ration may leave one
  due, and then the next tick's wake-up fires it, or another call at the same time. If such a call
  starts the radio for it, an open chore that the call sets fires at once, and needs no ration.
- A standby timer rides along and pays its share even after its latest time. For a chore on battery,
  that's up to and including the last tick of one tail from the radio's last other use. Those uses
  are a network interrupt, and the firing of an accepted chore, a due standby chore or any chore on
  the charger. One in the same call counts. The ride starts the tail again, and accepted chores can
  use that tail.
- A report lists the delays by rising program number. A firing is late if it comes after the latest
  time of the window that it's for, and a waiting timer is overdue if its latest time is before the
  report's. The longest delay covers both, and how far a standby timer was past its latest time when
  it was canceled. That one is neither late nor overdue.

### Early wake-ups
- An early wake-up counts against the program whose chore is due first, once its time has come. It's
  only planned if all of these hold:
  - That program has a wake-up to spare in the span that it would come in.
  - It's cheaper than waiting, so a tie waits. The sleeps are compared as far as the next wake-up
    after it, and the radio's starts and tails as far as its next use after it. Waiting pays for
    that wake-up or use too, unless it would already have served the timers that are due then.
  - Waiting wouldn't let a repeating chore's next window ride along with a local timer. That's an
    accepted one whose window opens no sooner, and ends in the tail that waiting would start, before
    the radio's next use.
  - No standby timer is due before it, and no standby chore at the same tick. The phone wakes for
    that timer instead, and the early wake-up isn't counted.
- In that comparison, a standby chore needs the radio, and a wake-up, at the tick when it would be
  due. It gets no early wake-up of its own, and none is put off until it opens.

### Energy
- Calls at one time are one wake-up, which is paid for by those that the first call served.
- A wake-up costs what the last plan's depth does, however early it comes.
- Plugging in is a free wake-up on the charger, and unplugging is one on battery.
- Units that can't be divided go to the payers that have paid the fewest of them, and then to the
  lowest program numbers.

### The simulator
- A `ration` while the phone is asleep is played as a local interrupt for program 0 first, even if
  it's then refused. That uses program 0's ration. Like the interrupt before a program's request, it
  fires what's open.
- The log calls an offer `standby` if the timer was put there, which isn't counted as a refusal.
- Of the calls at one time, the first decides whether the wake-up is on battery or on the charger. A
  planned wake-up comes before a line that has the same time.
