# Notes

## Rules that must always hold
1. No timer fires before its window opens.
2. No sleep is planned past an accepted timer's deadline.
3. A timer that's accepted or on standby is never lost or fired twice. It waits until it's fired or
   canceled.
4. A repeating timer keeps its original rhythm, however its firings are shifted.
5. The programs' charges add up exactly to the total energy spent.
6. On battery, a program's accepted and standby timers together never wake the phone more often than
   its ration allows. Each wake-up is judged by the ration that the program has when it comes.
7. Of a program's timers that repeat with the same whole number of spans, only those that coincide
   add up against its ration.
8. A call that's refused changes nothing.
9. No plan sleeps through a tick at which a standby timer is due.
10. Changing one program's ration changes no other program's, and nothing that has been counted or
    charged.
11. On battery, standby chores that aren't due never keep the radio on for more than two tails after
    its last other use.
12. Waking early for one chore, among accepted timers with exact times, never costs more than
    waiting, whether those timers are local or network. That covers a chore that repeats.
13. A cancel never lowers the longest delay that a report at that time gives.

## Other rules
Timers
- A window includes both of its ends. A timer that's already open is fired by the call that sets it,
  unless it's a chore that has to wait for the radio.
- A timer whose deadline has passed is refused, even a repeating one. So is an id that the program
  already has waiting, and a repeating window that's as wide as its period.
- A caller that wakes late gets every overdue timer. A repeating one fires once, and `merged` counts
  its other windows that have opened.
- `wake_at` is when to be running again. A depth's `min_sleep` has to allow for the time to resume.
- A repeating timer's next deadline may be past 2^61. It's planned, but the clock can't reach it.

Rations
- A program is rationed by refusing a timer when it's set, or putting it on standby when it's
  offered. An accepted timer is never delayed for the ration.
- Spans are fixed, and count from time 0. Each program, including program 0, has the phone's ration
  until it's given its own. That applies from the present span on, and what's been counted still
  counts.
- A wake-up on battery counts once against each program whose deadline has come or whose standby
  timer is due, and the program that an interrupt is for. Riding along is free, and so is a later
  call at the same time.
- A late caller can give the next span one more wake-up by the clock, since the deadlines that were
  accepted there are still kept. The late wake-up counts there when new timers are set.
- Interrupts, and chores that are due at once, are charged but not stopped. Interrupts can take a
  program over its ration, and its accepted timers still fire, but it can set no more that are due
  in that span, unless they fire at once.
- An early wake-up to catch the radio counts against the program whose chore is due first, and is
  only planned if that program has one to spare in the span that it would come in. It isn't counted
  until its time has come. The program didn't ask for it, but it can get its next timer refused.
- Accepted timers hold part of the ration, until they're fired or canceled. One-shot timers hold the
  fewest wake-ups that would serve them, in the span of their deadlines, with local and network
  ones counted apart. A repeating timer holds nothing in the spans before that of its next deadline.
- A program's repeating timers form a group if they have the same period, and it's a whole number of
  spans, whether they're local or network. Two of them coincide if the spans of their deadlines are
  the same, or a whole number of periods apart. When their windows open doesn't matter. In each
  span, a group holds as many wake-ups as the largest set of its timers that coincide.
- Any other repeating timer holds the most deadlines that it could have in each span, which is at
  least one. What those, the groups and the one-shot timers hold is added up.
- A one-shot timer has to fit in the span of its deadline, and a repeating one in that span and
  every later one.
- The ration applies to timers that are set on the charger too, since it may be pulled out before
  they're due.
- A ration that's no lower than the program's last is never refused. A lower one is refused just if
  there's a span in which its accepted timers hold something, and that doesn't fit beside the
  wake-ups that have been counted there for its timers, including early and late ones. The refusal
  is `ration_held`, since those timers can't be delayed or dropped.
- So wake-ups that were only counted for an interrupt never get a ration refused, and nor do standby
  timers that are waiting. Nor does an early wake-up that's planned, which is dropped if the program
  no longer has one to spare.
- A ration may go below what has been used in the present span, if the program's accepted timers
  hold no more there.

Standby
- An offer is refused for every reason that setting the timer would be, apart from the ration.
- A standby timer holds none of the ration, and its latest time is no promise. It stays on standby,
  with all of its repeats and with its id in use, until it's done or canceled, however high the
  ration goes.
- It rides along and pays its share as any open timer does, even after its latest time. On the
  charger it fires as soon as it opens.
- On battery, a standby chore that isn't due fires only within one tail, end included, of the
  radio's last other use. That's a network interrupt, or the firing of an accepted chore, a due
  standby chore or any chore on the charger. One in the same call counts.
- Its ride starts the tail again and is paid for, and accepted chores can use that tail.
- A repeating one that's behind fires once, and `merged` counts its other windows that have opened.
  Firings come in the order that the timers were set or offered.
- It's due at any time, from its latest time on, at which its program has a wake-up to spare in that
  time's span, beside what's been counted and what its accepted timers hold. A call judges that at
  its own time, before anything fires or is counted, even if the caller is late.
- A timer that a call sets already holds its ration when that call judges what's due. So a program
  that cancels a timer and sets it again doesn't have its standby chore start the radio in between.
- A due timer acts as a deadline does. One that isn't due never starts the radio or counts against
  anyone.
- On battery, a plan is made for the accepted timers, and then brought forward to the first later
  tick at which a standby timer would be due. If that comes before an early wake-up for the radio,
  it takes its place, and the early one isn't counted. Nor is it if a standby chore is due at the
  same tick.
- In judging an early wake-up, a standby chore needs the radio, and a wake-up, at the tick when it
  would be due. It gets no early wake-up of its own, and none is put off until it opens.
- A cancel or a change of ration fires nothing, even if it leaves a standby timer due. The next
  tick's wake-up fires that, or another call at the same time. If such a call starts the radio for
  it, an open chore that the call sets fires at once, and needs no ration.
- A report has an entry for each program that has ever had a timer on standby, by rising number. A
  firing is late if it comes after the latest time of the window that it's for, and a waiting timer
  is overdue if its latest time is before the report's. The longest delay covers both, and how far a
  standby timer was past its latest time when it was canceled. That one is neither late nor overdue.

Energy
- Program 0 is the phone itself, and pays for sleep and for wake-ups that serve nobody.
- Energy from the charger isn't counted or charged.
- The schedule needn't be the cheapest possible. README.md says how an early wake-up can be
  misjudged. And a chore doesn't start the radio at a local timer's wake-up, even if it will then
  need a wake-up of its own.
- Calls at one time are one wake-up, which is paid for by those that the first call served.
- An early wake-up is planned only if it's cheaper than waiting, so a tie waits. The sleeps are
  compared as far as the next wake-up after it, and the radio's starts and tails as far as its next
  use after it. Waiting pays for that wake-up or use too, unless it would already have served the
  timers that are due then.
- There's no early wake-up for a repeating chore if waiting would let its next window ride along
  with a local timer. That's an accepted one whose window opens no sooner, and ends in the tail that
  waiting would start, before the radio's next use.
- A wake-up costs what the last plan's depth does, however early it comes.
- Plugging in is a free wake-up, and unplugging is one on battery.
- Units that can't be divided go to the payers that have paid the fewest of them, and then to the
  lowest program numbers.

The simulator
- A `set`, an `offer` or a `cancel` while the phone is asleep is played as an interrupt for that
  program first, which uses its ration and fires what's open.
- A `ration` while the phone is asleep is played as a local interrupt for program 0 first, even if
  it's then refused.
- The log calls an offer `standby` if the timer was put there, which isn't counted as a refusal.
- Plugging in is a wake-up on the charger, and unplugging is one on battery. Calls at one time are
  one wake-up, and the first of them decides its kind. A planned wake-up comes before a line that
  has the same time.
