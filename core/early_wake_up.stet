// Decides whether to wake before any deadline, so that chores can catch the radio while it's on.
// Unlike riding along, that's a wake-up of its own, and comes out of a ration.

import ./device { Radio }
import ./meter { Meter }
import ./planner { WakeUp }
import ./ration { Rationer }
import ./timers { Time, Waiting, max_time }

// Finds a wake-up that spares the radio its next start. That start would come at the first deadline
// of any accepted chore, and serve every one that's open by then. So all of those have to open
// while the radio is still on, or it would be started for the others anyway.
pub fn find(waiting: [Waiting], meter: Meter, rationer: Rationer, deadline: Int) -> WakeUp? {
  require not meter.is_radio_on(deadline)
  proved require every timer in waiting { timer.is_on_standby or timer.latest() > meter.now }

  chores = waiting.filter(timer => timer.uses_radio and not timer.is_on_standby)
  first_due = try chores.min_by(chore => chore.latest())
  var time = first_due.earliest
  for chore in chores {
    if chore.earliest <= first_due.latest() { time = max(time, chore.earliest) }
  }

  if time <= meter.now { return none }
  early = try Time.of(time)
  if not (meter.is_radio_on(early) and pays_off(waiting, meter, rationer, early)) { return none }

  // Without this, a program could keep the phone awake with a chain of early wake-ups.
  if not rationer.has_spare(first_due.program, waiting, time) { return none }
  WakeUp { time, early_for: first_due.program }
}

// Returns whether the sleeps and the radio together cost less by waking at `time` than by waiting.
// That counts the sleep after it, which may be too short to go deep, and the radio's next use,
// which a later start might have left it on for.
fn pays_off(waiting: [Waiting], meter: Meter, rationer: Rationer, time: Time) -> Bool {
  require time > meter.now
  proved require every timer in waiting { timer.is_on_standby or timer.latest() > meter.now }

  needs = needs_of(waiting, waiting, rationer, meter.now)
  if needs.any(need => need.due <= time) { return false }
  timers_left = waiting.filter_map(timer => timer.remainder(time, true))
  left = needs_of(timers_left, waiting, rationer, time)

  device = meter.device
  sleeps = added_cost(needs, left, meter.now, time, ticks => device.overhead(ticks))
  used_at = meter.radio_used_at() else panic("an early wake-up needs the radio to be on")
  chores = needs.filter(need => need.uses_radio)
  chores_left = left.filter(need => need.uses_radio)
  radio = added_cost(chores, chores_left, used_at, time, ticks => device.radio.energy_for(ticks))
  sleeps + radio < 0
    and not would_repeat_ride_along(waiting, chores, chores_left, time, device.radio)
}

// Returns whether waiting would let a local wake-up serve the next window of a chore that's open at
// `time`, before the radio's next use. Waking early would shift that chore's later firings too, at
// a cost that isn't known.
fn would_repeat_ride_along(
  waiting: [Waiting],
  chores: [Need],
  chores_left: [Need],
  time: Time,
  radio: Radio,
) -> Bool {
  served =
    waiting.filter(timer => timer.uses_radio and not timer.is_on_standby and timer.earliest <= time)
  opens = served.filter_map(chore => chore.remainder(time, true)?.earliest).min() else return false
  just_before = Time.of(opens - 1) else return false
  start = soonest(chores) else panic("an early wake-up is for some chore")
  next_use = soonest(chores_left) else panic("a repeating chore is due again")
  waiting.any(timer => {
    if timer.uses_radio or timer.is_on_standby { return false }
    alarm = timer.remainder(just_before, true)?.latest() else return false
    alarm < next_use and alarm - start <= radio.tail
  })
}

fn soonest(needs: [Need]) -> Int? { needs.min_by(need => need.due)?.due }

// Returns how much more it costs to serve needs at `time` than when the first is due, as far as the
// first of those that are `left` then. They were last served at `last`, and `cost_after` gives the
// cost of serving them so many ticks after the time before.
fn added_cost(
  needs: [Need],
  left: [Need],
  last: Int,
  time: Time,
  cost_after: fn(Int) -> i128,
) -> i128 {
  first = soonest(needs) else panic("an early wake-up is for some chore")
  cost = cost_after(time - last) - cost_after(first - last)
  next = soonest(left) else return cost

  // Unless `first` serves what's due next, that has to be paid for when waiting too.
  comes_anyway = left.any(need => need.due == next and need.earliest > first)
  spared = if comes_anyway { cost_after(next - first) } else { 0 }
  cost + cost_after(next - time) - spared
}

// A timer's window, with the tick when it would be due in place of its latest time.
data Need { earliest: Int, due: Int, uses_radio: Bool } where 0 <= earliest <= due

// Returns when the accepted timers and the standby chores among `timers` would be due after `now`,
// if the rations stayed as they are beside `waiting`. It may leave out a standby chore that would
// be due after another.
fn needs_of(timers: [Waiting], waiting: [Waiting], rationer: Rationer, now: Time) -> List<Need> {
  proved require every timer in timers { timer.is_on_standby or timer.latest() > now }
  claim every need in result { need.due > now }

  var needs = timers.filter_map(timer => {
    if timer.is_on_standby { none } else { some(need_at(timer, timer.latest())) }
  })

  hopeful = timers.filter(timer => {
    timer.is_on_standby and timer.uses_radio and rationer.ration_of(timer.program) > 0
  })

  // Going through the programs is the slow part, and one that's soon due rules out most of them.
  first = hopeful.min_by(chore => chore.latest()) else return needs
  own = waiting.filter(timer => timer.is_accepted_for(first.program))
  limit = due_tick(first, own, rationer, now) else max_time
  asking = hopeful.filter(chore => chore.latest() <= limit).group_by(chore => chore.program)
  accepted = waiting.filter(timer => not timer.is_on_standby and asking.has(timer.program))
  by_program = accepted.group_by(timer => timer.program)
  for program, chores in asking {
    oldest = chores.min_by(chore => chore.latest()) else panic("a group has a chore")
    due = due_tick(oldest, by_program.get(program) else [], rationer, now) else continue
    for chore in chores {
      if chore.latest() <= due { needs.push(need_at(chore, due)) }
    }
  }

  needs
}

// Returns when a standby timer would be due after `now`, beside its program's `own` accepted ones.
fn due_tick(timer: Waiting, own: [Waiting], rationer: Rationer, now: Time) -> Time? {
  rationer.first_spare(timer.program, own, max(timer.latest(), now + 1))
}

fn need_at(timer: Waiting, due: Int) -> Need {
  require due >= timer.earliest

  Need { earliest: timer.earliest, due, uses_radio: timer.uses_radio }
}
