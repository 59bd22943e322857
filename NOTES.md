# Notes

## Open questions about the spec
The spec is a brief, so each of these was decided here. The owner may want another answer.

- **How is a program rationed, if an accepted deadline has to be kept?** By refusing a timer when
  it's set, and never by delaying one that was accepted.
- **Does a ration have to hold by the clock if the caller wakes late?** No. A wake-up that was due
  at the end of one span may come in the next, where the program may already have booked its whole
  ration. Those deadlines are still kept, so that span gets one more. The late wake-up counts there
  when new timers are set.
- **Should timers that repeat less often than the span be rationed more exactly?** No. Each holds a
  wake-up in every span, so at 4 an hour a program's fifth daily alarm is refused, even if the five
  are hours apart. To accept it, the library would have to work out when their deadlines can meet.
- **Does the ration limit anything but timers that wake the phone?** No. A program can wake it by
  interrupts as often as it likes, or start the radio at others' wake-ups with chores that are due at
  once. It pays for those, but isn't stopped.
- **Should an early wake-up for the radio come out of a program's ration?** Yes, or a chain of them
  could keep the phone awake. But the program didn't ask for them, and they can use up its ration and
  get its next timer refused.
- **Does the schedule have to be the cheapest possible?** No. An early wake-up is judged only as far
  as the next wake-up, so it can shift later ones and lose a little overall. And a chore doesn't
  start the radio at a local timer's wake-up, even if it will then need a wake-up of its own.
- **Who pays for energy that no program asked for?** The charges have to add up to the total, so
  the phone itself is program 0, and pays for sleep and for wake-ups that serve nobody.
- **Does energy from the charger count?** No. Only what the battery gives is counted and charged.

## Rules that must always hold
1. No timer fires before its window opens.
2. No sleep is planned past an accepted timer's deadline.
3. An accepted timer is never lost or fired twice. It waits until it's fired or canceled.
4. A repeating timer keeps its original rhythm, however its firings are shifted.
5. The programs' charges add up exactly to the total energy spent.
6. On battery, no program's timers wake the phone more often than its ration allows.
7. A call that's refused changes nothing.

## Other rules
Timers
- A window includes both of its ends. A timer that's already open is fired by the call that sets it,
  unless it's a chore that has to wait for the radio.
- A timer whose deadline has passed is refused, even a repeating one. So is an id that the program
  already has waiting, and a repeating window that's as wide as its period.
- A caller that wakes late gets every overdue timer. A repeating one fires once, and `merged` counts
  its other windows that have opened.
- `wake_at` is when to be running again. A depth's `min_sleep` has to allow for the time to resume.
- A repeating timer's next deadline may be past 2^61. It's planned, but the clock can't reach it.

Rations
- Spans are fixed, and count from time 0. Every program has the same ration, including program 0.
- A wake-up on battery counts against each program whose deadline has come, and the program that an
  interrupt is for. Riding along is free, and so is a later call at the same time.
- Interrupts are never refused for the ration. They can take a program over it, and its accepted
  timers still fire, but it can set no more that are due in that span, unless they fire at once.
- An early wake-up to catch the radio counts against the program whose chore is due first, and is
  only planned if that program has one to spare in the span that it would come in. It isn't counted
  until its time has come.
- Waiting timers hold part of the ration, until they're fired or canceled. One-shot timers hold the
  fewest wake-ups that would serve them, in the span of their deadlines, with local and network
  ones counted apart. A repeating timer holds the most deadlines that it could have in each span,
  which is at least one, even if it would share them with another timer.
- The ration applies to timers that are set on the charger too, since it may be pulled out before
  they're due.

Energy
- Calls at one time are one wake-up, which is paid for by those that the first call served.
- An early wake-up saves the radio's start, and the part of its new tail that overlaps the old. It
  costs what the sleeps before and after it do, less those that waiting would have taken.
- A wake-up costs what the last plan's depth does, however early it comes.
- Plugging in is a free wake-up, and unplugging is one on battery.
- Units that can't be divided go to the payers that have paid the fewest of them, and then to the
  lowest program numbers.

The simulator
- A `set` or a `cancel` while the phone is asleep is played as an interrupt for that program first,
  which uses its ration and fires what's open.
