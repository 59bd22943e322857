# Wake-Up Coalescer
Every wake-up costs a phone's battery something, and its radio stays powered for a while after each
use. This library, which is called from C, combines programs' flexible timers into few wake-ups. It
lets network work go while the radio is on, rations the programs that wake the phone too often, and
charges each program its share of the energy.

The caller keeps the clock, in ticks of any length, and tells the library what happens. The library
answers with a plan: which timers to fire now, how deeply to sleep, and when to wake. The simulator,
hosts/c/replay.c, is one such caller. It replays an invented workload and shows what that costs.

## The words that this page uses
- A timer's **window** runs from its earliest time to its latest, both included, and may repeat. The
  timer is **open** from its earliest time until it's fired.
- A **chore** is a timer that uses the radio. Any other timer is **local**.
- The radio's **tail** is the time that it stays on after each use.
- An **interrupt** is a wake-up that wasn't planned, such as one for an incoming message.
- A **span** is a fixed length of time, such as an hour, and spans are counted from time 0. A
  program's **ration** is the number of wake-ups on battery that it may cause in each span.
- A timer that fits the ration is **accepted**, and its latest time becomes a **deadline**. It
  **holds** part of the ration while it waits. A timer that doesn't fit is refused, or is put on
  **standby**, where it holds nothing and has no deadline.
- An accepted timer is **due** at its deadline. A standby timer is due from its latest time on,
  whenever its program has a wake-up to spare.
- A timer **rides along** when it fires at a wake-up that has another cause. That uses no ration.
- An **early wake-up** comes before any deadline, so that chores can catch the radio while it's on.
  That does use a ration.

## Replay a workload
From the top of the project, these commands build the simulator and give it an hour of four timers.

```sh
stet build --lib c coalescer.stet -o dist/c
cc -O2 -iquote dist/c hosts/c/replay.c dist/c/libcoalescer.a -pthread -o dist/replay
dist/replay <<END
depth 30 50 0                # depth POWER WAKE_ENERGY MIN_SLEEP, for each depth of sleep
depth 2 1500 30
radio 2000 400 12            # radio START_ENERGY POWER TAIL
ration 4 3600                # ration WAKE_UPS SPAN
0 set 1 1 600 900 0 network  # TIME set PROGRAM ID EARLIEST LATEST PERIOD local|network
0 set 2 1 500 1100 0 local
0 set 3 1 300 3000 0 network
0 set 4 1 60 70 60 local
3600 end
END
```

The simulator prints each call with its plan, and then a summary.

```text
     0 start     sleep at depth 1
     0 set       sleep at depth 1 until 900
     0 set       sleep at depth 1 until 900
     0 set       sleep at depth 1 until 900
     0 set       refused: the timer could wake the phone more often than its program may
   900 alarm     fire 1/1, fire 2/1, fire 3/1, sleep at depth 1
wake-ups 1, firings 3, refusals 1
program 0 pays 7200
program 1 pays 3900
program 2 pays 500
program 3 pays 3900
total 15500
```

One wake-up, at the first deadline, serves three programs' timers. Program 4 asks to wake the phone
every minute, which is over its ration. Program 0 is the phone itself, and pays for sleep.

hosts/c/morning.txt is a longer workload that explains every kind of line. With `-q`, the simulator
prints only the summary. Its first line counts the wake-ups on battery, and if there were any on the
charger, a second line counts those.

## Call it from C
Start from hosts/c/example.c, which is the smallest caller. After the build above, this runs it.

```sh
cc -O2 -iquote dist/c hosts/c/example.c dist/c/libcoalescer.a -pthread -o dist/example
dist/example
```

```text
wake at 400
fire a timer of program 1
fire a timer of program 2
program 0 pays 1000 of 1140
program 1 pays 70 of 1140
program 2 pays 70 of 1140
```

The header, dist/c/coalescer.h, describes the types. Each call's name begins with
`coalescer_Phone_`.

| Call | When to use it |
|-|-|
| `new(device, ration)` | Call it once, with the costs of the sleep depths and the radio. |
| `wake(phone, now)` | Call it when the planned time comes, and at time 0 for a first plan. Until there is a plan, sleep is billed at the first depth. |
| `interrupt(phone, now, program, uses_radio)` | It reports a wake-up that wasn't planned. |
| `set_charging(phone, now, is_charging)` | It reports that the charger was plugged in or pulled out. |
| `set_timer(phone, timer)` | It accepts a timer or refuses it. |
| `offer_timer(phone, timer)` | It does the same, but puts a timer that's over the ration on standby. |
| `cancel(phone, program, id)` | It removes a timer and all of its repeats. |
| `set_ration(phone, program, wake_ups)` | It gives one program a ration of its own. |
| `report(phone, now)` | It reads the total, the charges and the delays, and wakes nothing. |

The calls that take no `now` act at the time of the last wake-up, so if the clock has moved on, call
`interrupt` first. Times go from 0 to 2^61.

All but `new` and `report` return a plan, with the timers to `fire` now, the `depth` to sleep at,
and the time to `wake_at`. An offer's answer has the `plan`, and says whether the timer
`is_on_standby`. Each plan replaces the last. A call can be refused instead, and `coalescer_explain`
says why.

Free what you get with `coalescer_drop_Plan` (an offer's plan too), `coalescer_drop_Report` and
`coalescer_drop_Phone`. Don't change a phone while another thread uses it.

## How it decides
- **Timers.** The phone sleeps until the first timer is due, and then fires every local timer that's
  open. On the charger, each timer fires as soon as it opens, and energy isn't counted.
- **Chores.** An open chore waits until the radio is on, or until an interrupt or a chore that's due
  starts it. On battery, a standby chore that isn't due only rides along within one tail of the
  radio's last *other use*, which is any use but such a ride.
- **Early wake-ups.** If the next batch of accepted chores all open before the radio goes off, the
  phone wakes early for them, when that costs less than it saves.
- **Depth.** The phone takes the cheapest depth whose `min_sleep` fits the sleep. With no time to
  wake, that's the one that draws the least, and of those the cheapest to wake from.
- **Rations.** A timer that could take its program over the ration is refused as `over_ration`, and
  may be accepted with a later deadline or a longer period. An accepted timer is never delayed for
  the ration. A program's timers that repeat with the same whole number of spans form a *group*, and
  only add up if they *coincide*. With a span of an hour, daily timers coincide if they're due in
  the same hour of the day.
- **A program's own ration.** It can be higher or lower than the phone's, for the same spans, and
  applies from the present span on. What's been counted still counts. A lower one that leaves no
  room for the program's accepted timers is refused as `ration_held`, so cancel some of them first.
- **Delays.** For each program that has had a timer on standby, a report says how many were put
  there, how many fired late, how many are overdue, and the longest delay. That delay includes those
  of timers that were canceled.
- **Charges.** The programs that a wake-up serves share its cost equally. Those that use the radio
  share its start, and its tail until the next use. Program 0 pays for sleep, and for wake-ups that
  serve nobody.

NOTES.md has the finer rules.

## What's proved
`stet prove` shows that the rules below hold for every device, every ration and every call that the
library can be given. The proofs stop at the library's exports, and take the caller's word for the
time and the charger.

`stet build` doesn't run the prover, so the header that it writes lists every claim as "not proved".
`stet release coalescer.stet --lib c -o dist/c` proves them first, and its header lists them as
"proved". It leaves one under "not proved", which is that only `set_ration` changes a ration, though
`stet prove` does prove that of each call.

### Timers
- No timer fires before its window opens.
- Every plan wakes the phone by the deadline of each accepted timer, and by the next tick at which a
  standby timer would be due. Its depth is the cheapest whose `min_sleep` fits the sleep.
- A plan has a time to wake as long as any timer is waiting whose program's ration isn't 0. That's
  no promise that a standby timer will ever fire, since it may never be due.
- A timer that's accepted or on standby waits unchanged until it's fired or canceled, and no window
  is fired twice.
- A cancel or a change of ration fires nothing. Any other call that gives a plan fires every open
  local timer. It fires the open chores just if the phone is on the charger, an interrupt uses the
  radio, a chore is due, an accepted one is open while the radio is on, or the radio's last other
  use was within one tail. So a standby chore that isn't due never starts the radio.
- On battery, standby chores that aren't due never keep the radio on for more than two tails after
  its last other use.
- A repeating timer's next window is a whole number of periods after its last, with the same width,
  however its firing was shifted.

### Rations
- Every wake-up that's planned on battery is for some program: for its deadline, for its standby
  timer that's due, or as an early wake-up for its chore.
- Those wake-ups never take a program over its ration for a span. Each is judged by the ration that
  the program has when it comes, so one that's lowered later may be below what the span has had.
- That limit puts a deadline or an early wake-up in the span that it was due in. So by the clock, a
  caller that wakes late can take the next span over the ration.
- A wake-up on battery counts once against each program whose deadline or early wake-up has come,
  whose standby timer is due, or that the interrupt is for. It counts in the span that it comes in.
  Nothing else uses up a ration, not even a later call at the same time.
- A timer is accepted if, and only if, its times are valid, its id is free, the meter isn't full and
  it fits in every span that it can be due in, beside what's been counted and what its program's
  other accepted timers hold there. NOTES.md says what they hold. A window that fires as it's set
  holds nothing.
- An offered timer is accepted just when setting it would be, and put on standby just when the
  ration alone stands in its way.
- A program whose accepted timers are all in one group isn't refused another of that group for the
  ration, as long as no more of them coincide than it has wake-ups left.
- A program has the phone's ration until it's given its own. Giving it one changes no other
  program's ration, no timer, and nothing that has been counted or charged. No other call changes a
  ration.
- A ration that's no lower than the program's last is always given. A lower one is refused just when
  some span, from that of the program's first accepted deadline on, needs more. A span needs what
  the accepted timers hold there, plus the wake-ups counted there that weren't only for an
  interrupt.

### Energy
- A report's total is what the device has spent on battery: the planned depth's power for each tick,
  the radio's for each tick that it's on, and the cost of each wake-up and each start of the radio.
- Its charges add up exactly to that total, and none is negative. Who pays which is only tested.
- A report is given for any valid time whose total fits, so a full meter can still be read.

### Calls
- A refused call changes nothing.
- No index is out of range and no arithmetic overflows, apart from counters that go up by one.

## What's only tested
`stet test --scripts` runs the tests. They compare the library with a model that goes one tick at a
time, on generated workloads, devices and rations, and that's the only check of these rules:
- Each program pays the right share, including of the units that can't be divided.
- Timers fire as early as "How it decides" says. The phone wakes early just when it should, and for
  the program whose chore is due first.
- A report's entries for standby timers are right, and a cancel never lowers the longest delay.

Other tests check these:
- Waking early for one chore, which may repeat, never costs more than waiting, among local timers
  and chores with exact times, or standby chores that are due at exact times.
- A refusal gives the right reason, and a report's charges are in order.
- One-shot local timers that are set in advance take the fewest wake-ups possible. A mix of local
  timers and chores may take more than the fewest.
- Alarms in one group, which ring at different ticks, are refused just when they would really exceed
  the ration.
- The simulator and the example print what they should, including for a week of 2,000 repeating
  timers, and the simulator refuses bad input.
- Calls stay quick with thousands of timers, accepted or on standby, however they're spread among
  programs, spans and periods, and with 100,000 programs that have their own rations.

## What's checked at run time
The total energy has to fit in an `int64_t`, and is checked on every call that can add to it. A call
that might take it past that is refused as `meter_full`, and fires nothing. Running out of memory
ends the process.

## Limits
The figures below are for the device of hosts/c/morning.txt, whose tick is a second, and for a span
of an hour.

### A ration can surprise its program
- **A standby timer can use up the ration that its program's alarm then needs.** At 4 an hour, a
  game that's on standby for every minute has used all four by 250, and its alarm for 3000 is then
  refused. If the alarm is set first, it holds its wake-up.
- **A standby timer may never be due, though its program has a ration.** At 1 an hour, an accepted
  hourly timer holds the whole ration in every span. That program's standby chore then waits for
  good, unless something else uses the radio or the phone is plugged in.
- **A request that wakes the phone uses its program's ration,** since it's an interrupt for that
  program. The simulator plays a `set`, an `offer` or a `cancel` that way if the phone is asleep. At
  1 an hour, a program that wakes the phone at 10 to set a timer for 1000 is refused. If something
  else has woken the phone at 10, the timer is accepted.
- **An early wake-up uses a ration,** though the program didn't ask for it, so it can get the
  program's next timer refused.

### A ration limits planned wake-ups, and not energy
Even with a ration of 0, a program can have interrupts, start the radio with a chore that's due at
once, or keep it on by setting open chores. It's charged for those, but not stopped. If interrupts
take it over its ration, its accepted timers still fire, but it can set no more that are due in that
span, unless they fire at once.

### The ration refuses some timers needlessly
Some timers that would never really exceed the ration are still refused, or put on standby.
- **A group holds its busiest hour's wake-ups in every hour.** At 4 an hour, four daily alarms
  between 7:00 and 7:59 leave no room for a one-shot timer at noon.
- **Different groups add up, even if they could never meet.** At 1 an hour, a daily alarm at 7:00
  leaves no room for a weekly one at 18:00.
- **A timer whose period isn't a whole number of spans holds at least one wake-up in every span,**
  from its next deadline on. At 1 an hour, only one timer can repeat every two and a half hours.
- **A repeating timer is counted even if it would share a wake-up.** At 4 an hour, a fifth daily
  alarm for 7:00 sharp is refused. Nor are one-shot local timers and chores counted as sharing one.
- **Timers are counted as if they'll wake the phone on battery,** though they may turn out to ride
  along with another program's, or fire on the charger. That goes for timers that are set on the
  charger too, since it may be pulled out before they're due.

A lower ration is judged by the same counts, so it can be refused as needlessly.

### The schedule isn't always the cheapest
A chore doesn't start the radio at a local timer's wake-up, even if it will then need a wake-up of
its own.

An early wake-up can also be misjudged. In judging one, **each accepted timer and standby chore is
taken to fire when it would be due, as the rations stand.** Nothing is counted beyond the next
wake-up and the radio's next use. So a repeating chore just waits if its next window could then ride
along with a local timer, even where waking early would have paid. That rules out a loss for one
chore among accepted timers with exact times. But the phone can lose by waking early, or miss a
saving, in these cases:
- **Something else catches the radio's tail,** such as an interrupt, a standby chore that isn't due,
  or another flexible chore. With the radio used at 0, and chores from 12 to 73 and from 75 to 500,
  the phone wakes at 12 and 500, though 73 and 75 would cost less.
- **A standby chore comes due sooner or later,** since its program's ration is used or freed in the
  meantime, even by the early wake-up itself.
- **A local standby timer wakes the phone.** Those aren't counted.

### How long a call takes
A call's work grows with the number of timers that are waiting. It takes about 1 µs for 200, and
10 µs for 2,000. Some calls take longer:
- If one program owns all 2,000 timers, setting another of its timers can take 300 µs, however many
  periods they have. Lowering its ration takes about as long as setting a repeating timer.
- If the 2,000 are on standby, any call can take 150 µs, or 600 µs if they belong to a thousand
  programs.
- A call that has an early wake-up to judge takes 100 µs for 2,000 timers, or up to 1 ms if they're
  on standby.
- A call's work also grows with the number of programs that share the radio's tail. It takes about
  30 µs for 2,000 of them.

It hardly matters how many programs have their own rations.
