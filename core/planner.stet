// Decides when to wake up next.

import ./device { Radio }
import ./meter { Meter }
import ./ration { Rationer }
import ./standby { Need, is_any_due }
import ./timers { Program, Time, Waiting }

pub data WakeUp {
  time: Int,
  // If it's an early wake-up to catch the radio, the program whose ration it comes out of.
  early_for: Program? = none,
}

// Says that a wake-up on battery is some program's doing, so that it comes out of a ration. A timer
// is due then, or else it's early for a program with an accepted chore that's open by then.
pub spec fn is_answered_for(
  next: WakeUp,
  waiting: [Waiting],
  meter: Meter,
  rationer: Rationer,
) -> Bool {
  if next.early_for is some(program) {
    any timer in waiting {
      timer.is_accepted_for(program) and timer.uses_radio and timer.earliest <= next.time
    }
  } else {
    meter.is_charging or is_any_due(waiting, rationer, next.time)
  }
}

// On the charger, it's when the first window opens. On battery, it's at the first deadline or early
// for the radio, unless a standby timer is due sooner.
pub fn next_wake_up(waiting: [Waiting], meter: Meter, rationer: Rationer) -> WakeUp? {
  proved require rationer.counted_span <= meter.now
  proved require every timer in waiting { timer.is_on_standby or timer.latest() > meter.now }
  proved require if meter.is_charging {
    every timer in waiting { timer.earliest > meter.now }
  }

  claim if waiting.is_empty() { result is none }
  claim every timer in waiting { rationer.ration_of(timer.program) == 0 or result is not none }
  claim every tick: Int {
    if tick > meter.now and is_any_due(waiting, rationer, tick) {
      result is some(next) and next.time <= tick
    }
  }

  claim every timer in waiting {
    timer.is_on_standby or (result is some(next) and next.time <= timer.latest())
  }

  claim if result is some(next) {
    next.time > meter.now and is_answered_for(next, waiting, meter, rationer)
  }

  claim if result is some(WakeUp { time, early_for: some(program) }) {
    rationer.can_spare(program, waiting, time)
  }

  if meter.is_charging {
    return WakeUp { time: (try waiting.min_by(timer => timer.earliest)).earliest }
  }

  planned = at_deadline_or_early(waiting, meter, rationer)
  if not waiting.any(timer => timer.is_on_standby) { return planned }
  proof standby.is_due_in_the_end(waiting, rationer, meter.now)
  limit = if planned is some(next) { next.time - 1 } else { Int.max_value() }
  if standby.first_due(waiting, rationer, meter.now, limit) is some(time) { return WakeUp { time } }

  planned
}

// Sleeping until the first deadline lets as many windows open as possible, so only the radio is a
// reason to wake early.
fn at_deadline_or_early(waiting: [Waiting], meter: Meter, rationer: Rationer) -> WakeUp? {
  proved require every timer in waiting { timer.is_on_standby or timer.latest() > meter.now }
  claim (result is none) == every timer in waiting { timer.is_on_standby }
  claim every timer in waiting {
    timer.is_on_standby or (result is some(next) and next.time <= timer.latest())
  }

  claim if result is some(next) {
    next.time > meter.now and is_answered_for(next, waiting, meter, rationer)
  }

  claim if result is some(WakeUp { time, early_for: some(program) }) {
    rationer.can_spare(program, waiting, time)
  }

  first = try waiting.min_by(timer => (timer.is_on_standby, timer.latest()))
  if first.is_on_standby { return none }
  deadline = first.latest()
  if meter.is_radio_on(meter.now) and not meter.is_radio_on(deadline) {
    if early_wake_up(waiting, meter, rationer, deadline) is some(early) { return early }
  }

  WakeUp { time: deadline }
}

// Finds a wake-up that spares the radio its next start. That start would come at the first deadline
// of any accepted chore, and serve every one that's open by then. So all of those have to open
// while the radio is still on, or it would be started for the others anyway.
fn early_wake_up(waiting: [Waiting], meter: Meter, rationer: Rationer, deadline: Int) -> WakeUp? {
  require not meter.is_radio_on(deadline)
  proved require every timer in waiting { timer.is_on_standby or timer.latest() > meter.now }

  chores = waiting.filter(timer => timer.uses_radio and not timer.is_on_standby)
  first_due = try chores.min_by(chore => chore.latest())
  var time = first_due.earliest
  for chore in chores {
    if chore.earliest <= first_due.latest() { time = max(time, chore.earliest) }
  }

  if time <= meter.now { return none }
  early = try Time.of(time)
  if not (meter.is_radio_on(early) and pays_off(waiting, meter, rationer, early)) { return none }

  // Without this, a program could keep the phone awake with a chain of early wake-ups.
  if not rationer.has_spare(first_due.program, waiting, time) { return none }
  WakeUp { time, early_for: first_due.program }
}

// Returns whether the sleeps and the radio together cost less by waking at `time` than by waiting.
// That counts the sleep after it, which may be too short to go deep, and the radio's next use,
// which a later start might have left it on for.
fn pays_off(waiting: [Waiting], meter: Meter, rationer: Rationer, time: Time) -> Bool {
  require time > meter.now
  proved require every timer in waiting { timer.is_on_standby or timer.latest() > meter.now }

  needs = standby.needs_of(waiting, waiting, rationer, meter.now)
  if needs.any(need => need.due <= time) { return false }
  timers_left = waiting.filter_map(timer => timer.remainder(time, true))
  left = standby.needs_of(timers_left, waiting, rationer, time)

  device = meter.device
  sleeps = added_cost(needs, left, meter.now, time, ticks => device.overhead(ticks))
  used_at = meter.radio_used_at() else panic("an early wake-up needs the radio to be on")
  chores = needs.filter(need => need.uses_radio)
  chores_left = left.filter(need => need.uses_radio)
  radio = added_cost(chores, chores_left, used_at, time, ticks => device.radio.energy_for(ticks))
  sleeps + radio < 0
    and not would_repeat_ride_along(waiting, chores, chores_left, time, device.radio)
}

// Returns whether waiting would let a local wake-up serve the next window of a chore that's open at
// `time`, before the radio's next use. Waking early would shift that chore's later firings too, at
// a cost that isn't known.
fn would_repeat_ride_along(
  waiting: [Waiting],
  chores: [Need],
  chores_left: [Need],
  time: Time,
  radio: Radio,
) -> Bool {
  served =
    waiting.filter(timer => timer.uses_radio and not timer.is_on_standby and timer.earliest <= time)
  opens = served.filter_map(chore => chore.remainder(time, true)?.earliest).min() else return false
  just_before = Time.of(opens - 1) else return false
  start = soonest(chores) else panic("an early wake-up is for some chore")
  next_use = soonest(chores_left) else panic("a repeating chore is due again")
  waiting.any(timer => {
    if timer.uses_radio or timer.is_on_standby { return false }
    alarm = timer.remainder(just_before, true)?.latest() else return false
    alarm < next_use and alarm - start <= radio.tail
  })
}

fn soonest(needs: [Need]) -> Int? { needs.min_by(need => need.due)?.due }

// Returns how much more it costs to serve needs at `time` than when the first is due, as far as the
// first of those that are `left` then. They were last served at `last`, and `cost_after` gives the
// cost of serving them so many ticks after the time before.
fn added_cost(
  needs: [Need],
  left: [Need],
  last: Int,
  time: Time,
  cost_after: fn(Int) -> i128,
) -> i128 {
  first = soonest(needs) else panic("an early wake-up is for some chore")
  cost = cost_after(time - last) - cost_after(first - last)
  next = soonest(left) else return cost

  // Unless `first` serves what's due next, that has to be paid for when waiting too.
  comes_anyway = left.any(need => need.due == next and need.earliest > first)
  spared = if comes_anyway { cost_after(next - first) } else { 0 }
  cost + cost_after(next - time) - spared
}
