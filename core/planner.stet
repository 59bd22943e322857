// Decides when to wake up next.

import ./meter { Meter }
import ./ration { Rationer, Span }
import ./timers { Program, Waiting }

pub data WakeUp {
  time: Int,
  // If it's an early wake-up to catch the radio, the program whose ration it comes out of.
  rider: Program? = none,
}

// Says that a wake-up on battery is some program's doing, so that it comes out of a ration. It's at
// a timer's deadline, or else its rider has a chore that's open by then.
pub spec fn is_answered_for(next: WakeUp, waiting: [Waiting], meter: Meter) -> Bool {
  if next.rider is some(program) {
    any timer in waiting {
      timer.program == program and timer.uses_radio and timer.earliest <= next.time
    }
  } else {
    meter.is_charging or any timer in waiting { timer.latest() == next.time }
  }
}

// On battery, sleeping until the first deadline lets as many windows open as possible.
pub fn next_wake_up(waiting: [Waiting], meter: Meter, rationer: Rationer) -> WakeUp? {
  claim (result is none) == waiting.is_empty()
  claim every timer in waiting { result is some(next) and next.time <= timer.latest() }
  claim if result is some(next) { is_answered_for(next, waiting, meter) }
  claim if result is some(WakeUp { time, rider: some(program) }) {
    time > meter.now and every span: Span {
      if rationer.ration.has_span(span) and span.has(time) {
        rationer.left_for(program, waiting, span) > 0
      }
    }
  }

  if meter.is_charging {
    return WakeUp { time: (try waiting.min_by(timer => timer.earliest)).earliest }
  }

  deadline = (try waiting.min_by(timer => timer.latest())).latest()
  if meter.is_radio_on(meter.now) and not meter.is_radio_on(deadline) {
    if ride(waiting, meter, rationer) is some(early) { return early }
  }

  WakeUp { time: deadline }
}

// Finds a wake-up that spares the radio its next start. That start would come at the first deadline
// of any chore, and serve every chore that's open by then. So all of those have to open while the
// radio is still on, or it would be started for the others anyway.
fn ride(waiting: [Waiting], meter: Meter, rationer: Rationer) -> WakeUp? {
  chores = waiting.filter(timer => timer.uses_radio)
  first_due = try chores.min_by(chore => chore.latest())
  var time = first_due.earliest
  for chore in chores {
    if chore.earliest <= first_due.latest() { time = max(time, chore.earliest) }
  }

  if time <= meter.now or not meter.is_ride_worthwhile(time) { return none }

  // Without this, a program could keep the phone awake with a chain of rides.
  if not rationer.has_spare(first_due.program, waiting, time) { return none }
  WakeUp { time, rider: first_due.program }
}
