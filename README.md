# Wake-Up Coalescer
A library for C that combines programs' flexible timers into few wake-ups. It lets network chores
ride along while the radio is on, rations programs that wake too often, and charges each program its
share of the energy. The caller keeps the clock, in ticks of any length.

## Try it
    stet build --lib c coalescer.stet -o dist/c
    cc -O2 -iquote dist/c hosts/c/replay.c dist/c/libcoalescer.a -pthread -o dist/replay
    dist/replay < hosts/c/morning.txt

That replays an invented hour, and prints each wake-up and what each program pays.
hosts/c/morning.txt explains the format of a workload, and `-q` prints only the summary. Its first
line counts the wake-ups on battery. If there were any on the charger, a second line gives those.

## Call it
Start from hosts/c/example.c, which compiles in the same way. dist/c/coalescer.h describes each field.

| `coalescer_Phone_…` | Call it |
|-|-|
| `new(device, ration)` | once, with the costs of the sleep depths and the radio |
| `wake(phone, now)` | when the planned time comes, and at time 0 for a first plan. Until there is one, sleep is billed at the first depth |
| `interrupt(phone, now, program, uses_radio)` | for a wake-up that wasn't planned |
| `set_charging(phone, now, is_charging)` | when the charger is plugged in or pulled out |
| `set_timer(phone, timer)`, `offer_timer(phone, timer)`, `cancel(phone, program, id)` | while the phone is awake. These act at the time of the last wake-up, so if the clock has moved on, call `interrupt` first |
| `set_ration(phone, program, wake_ups)` | to give one program its own ration. It acts at the time of the last wake-up too |
| `report(phone, now)` | to read the total, the charges and the delays, which wakes nothing |

All but `new` and `report` return a plan: the timers to `fire` now, the `depth` to sleep at, and the
time to `wake_at`. An offer's answer has the `plan`, and says whether the timer `is_on_standby`.
Each plan replaces the last. A call can be refused instead, and `coalescer_explain` says why. Free
what you get with `coalescer_drop_Plan` (an offer's plan too), `coalescer_drop_Report` and
`coalescer_drop_Phone`, and don't change a phone while another thread uses it.

Times go from 0 to 2^61, and the total energy has to fit in an `int64_t`. A call's work grows with
the number of timers that are waiting: about 1 µs for 200, and 10 µs for 2,000. If one program owns
all 2,000, setting another of its timers can take 300 µs, however many periods they have. If
they're on standby, any call can take 150 µs, or 600 µs if they belong to a thousand programs. A
call that has an early wake-up to judge takes longer: 100 µs for 2,000, or up to 1 ms if they're on
standby. Lowering a ration takes about as long as setting one of that program's repeating timers,
and it hardly matters how many programs have their own.

## How it decides
- **Timers.** It sleeps until the first deadline, and then fires every timer whose window is open.
  On the charger, each fires as soon as it opens.
- **The radio.** A network chore waits until the radio is on, or until some chore's deadline turns it
  on. If the next batch of chores all open before the radio goes off, the phone wakes early for them,
  when that costs less than it saves, counting the next wake-up and the radio's next use either way.
- **Depth.** It takes the cheapest depth whose `min_sleep` fits the sleep. With no time to wake,
  that's the one that draws the least, and of those the cheapest to wake from.
- **Rations.** A program may cause so many wake-ups in each span of time. A timer that could take it
  over is refused as `over_ration`, and may be accepted with a later deadline or a longer period.
  Timers that repeat with the same whole number of spans form a group, and only add up if they
  coincide. With a span of an hour, daily timers do if they're due in the same hour of the day.
- **A program's own ration.** It can be higher or lower than the phone's, for the same spans, and
  applies from the present span on. What's been counted still counts. A lower one that leaves no
  room for the program's accepted timers is refused as `ration_held`, so cancel some of them first.
- **Standby.** A timer that's offered, and not set, is put on standby if it's over the ration. Its
  latest time is then no promise. It rides along as any open timer does, and from its latest time on
  it's due whenever its program has a wake-up to spare. For each program that has had one, a report
  says how many were put on standby, fired late or are overdue, and the longest delay, which
  includes those of timers that were canceled.
- **Standby and the radio.** On battery, a standby chore that isn't due only rides along within one
  tail of the radio's last *other use*, which is any use but such a ride.
- **Charges.** The programs that a wake-up serves share its cost equally. Those that use the radio
  share its start, and its tail until the next use. Program 0 is the phone itself, and pays for sleep.

NOTES.md has the finer rules.

### How an early wake-up can be misjudged
In judging one, **each accepted timer and standby chore is taken to fire when it would be due, as
the rations stand.** Nothing is counted beyond the next wake-up and the radio's next use. So a
repeating chore just waits if its next window could then ride along with a local timer, even
where waking early would have paid. That rules out a loss for one chore among accepted timers with
exact times. But the phone can lose by waking early, or miss a saving, if things go otherwise:
- **Something else catches the radio's tail,** such as an interrupt, a standby chore that isn't due,
  or another flexible chore. On the morning's device, with the radio used at 0 and chores from 12 to
  73 and from 75 to 500, it wakes at 12 and 500, though 73 and 75 would cost less.
- **A standby chore comes due sooner or later,** since its program's ration is used or freed in the
  meantime, even by the early wake-up itself.
- **A local standby timer wakes the phone.** Those aren't counted.

### What the ration refuses needlessly
Some timers that would never really exceed the ration are still refused, or put on standby. With a
span of an hour:
- **A group holds its busiest hour's wake-ups in every hour.** At 4 an hour, four daily alarms
  between 7:00 and 7:59 leave no room for a one-shot timer at noon.
- **Different groups add up, even if they could never meet.** At 1 an hour, a daily alarm at 7:00
  leaves no room for a weekly one at 18:00.
- **A timer whose period isn't a whole number of spans holds at least one wake-up in every span,**
  from its next deadline on. At 1 an hour, only one timer can repeat every two and a half hours.
- **A repeating timer is counted even if it would share a wake-up.** At 4 an hour, a fifth daily
  alarm for 7:00 sharp is refused. Nor are local and network one-shot timers counted as sharing one.
- **Timers are counted as if they'll wake the phone on battery,** though they may turn out to ride
  along with another program's, or fire on the charger.

A lower ration is judged by the same counts, so it can be refused as needlessly.

## What's proved
These hold for every device, every ration and every call that the library can be given.

Timers
- No timer fires before its window opens.
- Every plan wakes the phone by the deadline of each accepted timer, and by the next tick at which a
  standby timer would be due. Its depth is the cheapest whose `min_sleep` fits the sleep.
- A plan has a time to wake as long as any timer is waiting whose program's ration isn't 0. That's
  no promise that a standby timer will ever fire, since it may never be due.
- A timer that's accepted or on standby waits unchanged until it's fired or canceled, and no window
  is fired twice.
- A cancel or a change of ration fires nothing. Any other call that gives a plan fires every open
  local timer. It fires the open chores just if the phone is on the charger, an interrupt uses the
  radio, a chore is due, an accepted one is open while the radio is on, or the radio's last other
  use was within one tail. So a standby chore that isn't due never starts the radio.
- On battery, standby chores that aren't due never keep the radio on for more than two tails after
  its last other use.
- A repeating timer's next window is a whole number of periods after its last, with the same width,
  however its firing was shifted.

Rations
- Every wake-up that's planned on battery is for some program: for its deadline, for its standby
  timer that's due, or to catch the radio early for its chore.
- Those wake-ups never take a program over its ration for a span. Each is judged by the ration that
  the program has when it comes, so one that's lowered later may be below what the span has had.
- That limit puts a deadline or an early wake-up in the span that it was due in. So by the clock, a
  caller that wakes late can take the next span over the ration.
- A wake-up on battery counts once against each program whose deadline or early wake-up has come,
  whose standby timer is due, or that the interrupt is for. It counts in the span that it comes in.
  Nothing else uses up a ration, not even a later call at the same time.
- A timer is accepted if, and only if, its times are valid, its id is free, the meter isn't full and
  it fits in every span that it can be due in, beside what's been counted and what its program's
  other accepted timers hold there. NOTES.md says what they hold. A window that fires as it's set
  holds nothing.
- An offered timer is accepted just when setting it would be, and put on standby just when the
  ration alone stands in its way.
- A program whose accepted timers are all in one group isn't refused another of that group for the
  ration, as long as no more of them coincide than it has wake-ups left.
- A program has the phone's ration until it's given its own. Giving it one changes no other
  program's ration, no timer, and nothing that has been counted or charged. No other call changes a
  ration.
- A ration that's no lower than the program's last is always given. A lower one is refused just when
  some span, from that of the program's first accepted deadline on, needs more. A span needs what
  the accepted timers hold there, plus the wake-ups counted there that weren't only for an interrupt.

A ration limits planned wake-ups, and not energy. Even with a ration of 0, a program can have
interrupts, start the radio with a chore that's due at once, or keep it on by setting open chores.

Energy
- A report's total is what the device has spent on battery: the planned depth's power for each tick,
  the radio's for each tick that it's on, and the cost of each wake-up and each start of the radio.
- Its charges add up exactly to that total, and none is negative. Who pays which is only tested.
- A report is given for any valid time whose total fits, so a full meter can still be read.

Calls
- A refused call changes nothing.
- No index is out of range and no arithmetic overflows, apart from counters that go up by one.

The proofs stop at the library's exports, and take the caller's word for the time and the charger.

## What's only tested
These are compared with a model that goes one tick at a time, on generated workloads, devices and
rations:
- Who pays which share, including the units that can't be divided.
- That timers fire as early as "How it decides" says, and that the phone wakes early for the radio
  just when it says, and for the program whose chore is due first.
- A report's entries for standby timers, including that a cancel never lowers the longest delay.

There are also tests of:
- That waking early for one chore, which may repeat, never costs more than waiting, among local and
  network timers with exact times, or standby chores that are due at exact times.
- Which reason a refusal gives, and the order of a report's charges.
- That one-shot local timers which are set in advance take the fewest wake-ups possible. A mix of
  local timers and network chores may take more than the fewest.
- That alarms in one group, which ring at different ticks, are refused just when a replay of them
  would exceed the ration.
- The C programs, including on a week of 2,000 repeating timers, and that calls stay quick with
  thousands of timers, accepted or on standby, however they're spread among programs, spans and
  periods, and with 100,000 programs that have their own rations.

## What's checked at run time
The total is checked on every call that can add to it. A call that might take it past 64 bits is
refused as `meter_full`, and fires nothing. Running out of memory ends the process.
