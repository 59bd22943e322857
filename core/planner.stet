// Decides when to wake up next.

import ./early_wake_up
import ./meter { Meter }
import ./ration { Rationer }
import ./standby { is_any_due }
import ./timers { Program, Waiting }

pub data WakeUp {
  time: Int,
  // If it's an early wake-up to catch the radio, the program whose ration it comes out of.
  early_for: Program? = none,
}

// Says that a wake-up on battery is some program's doing, so that it comes out of a ration. A timer
// is due then, or else it's early for a program with an accepted chore that's open by then.
pub spec fn is_answered_for(
  next: WakeUp,
  waiting: [Waiting],
  meter: Meter,
  rationer: Rationer,
) -> Bool {
  if next.early_for is some(program) {
    any timer in waiting {
      timer.is_accepted_for(program) and timer.uses_radio and timer.earliest <= next.time
    }
  } else {
    meter.is_charging or is_any_due(waiting, rationer, next.time)
  }
}

// On the charger, it's when the first window opens. On battery, it's at the first deadline or early
// for the radio, unless a standby timer is due sooner.
pub fn next_wake_up(waiting: [Waiting], meter: Meter, rationer: Rationer) -> WakeUp? {
  proved require rationer.counted_span <= meter.now
  proved require every timer in waiting { timer.is_on_standby or timer.latest() > meter.now }
  proved require if meter.is_charging {
    every timer in waiting { timer.earliest > meter.now }
  }

  claim if waiting.is_empty() { result is none }
  claim every timer in waiting { rationer.ration_of(timer.program) == 0 or result is not none }
  claim every tick: Int {
    if tick > meter.now and is_any_due(waiting, rationer, tick) {
      result is some(next) and next.time <= tick
    }
  }

  claim every timer in waiting {
    timer.is_on_standby or (result is some(next) and next.time <= timer.latest())
  }

  claim if result is some(next) {
    next.time > meter.now and is_answered_for(next, waiting, meter, rationer)
  }

  claim if result is some(WakeUp { time, early_for: some(program) }) {
    rationer.can_spare(program, waiting, time)
  }

  if meter.is_charging {
    return WakeUp { time: (try waiting.min_by(timer => timer.earliest)).earliest }
  }

  planned = at_deadline_or_early(waiting, meter, rationer)
  if not waiting.any(timer => timer.is_on_standby) { return planned }
  proof standby.is_due_in_the_end(waiting, rationer, meter.now)
  limit = if planned is some(next) { next.time - 1 } else { Int.max_value() }
  if standby.first_due(waiting, rationer, meter.now, limit) is some(time) { return WakeUp { time } }

  planned
}

// Sleeping until the first deadline lets as many windows open as possible, so only the radio is a
// reason to wake early.
fn at_deadline_or_early(waiting: [Waiting], meter: Meter, rationer: Rationer) -> WakeUp? {
  proved require every timer in waiting { timer.is_on_standby or timer.latest() > meter.now }
  claim (result is none) == every timer in waiting { timer.is_on_standby }
  claim every timer in waiting {
    timer.is_on_standby or (result is some(next) and next.time <= timer.latest())
  }

  claim if result is some(next) {
    next.time > meter.now and is_answered_for(next, waiting, meter, rationer)
  }

  claim if result is some(WakeUp { time, early_for: some(program) }) {
    rationer.can_spare(program, waiting, time)
  }

  first = try waiting.min_by(timer => (timer.is_on_standby, timer.latest()))
  if first.is_on_standby { return none }
  deadline = first.latest()
  if meter.is_radio_on(meter.now) and not meter.is_radio_on(deadline) {
    if early_wake_up.find(waiting, meter, rationer, deadline) is some(early) { return early }
  }

  WakeUp { time: deadline }
}
