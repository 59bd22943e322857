// When timers are due. One that's on standby has to wait until its program has a wake-up to spare.

import ./ration { Rationer }
import ./timers { Time, Waiting }

// Returns the timers that are due at `time`, whether they're accepted or on standby.
pub fn due_at(waiting: [Waiting], rationer: Rationer, time: Int) -> List<Waiting> {
  require time >= 0

  reached = waiting.filter(timer => timer.latest() <= time)
  asking = Set.of(reached.filter(timer => timer.is_on_standby).map(timer => timer.program))
  if asking.is_empty() { return reached }
  sparing = rationer.with_spare(asking, waiting, time)
  reached.filter(timer => not timer.is_on_standby or sparing.has(timer.program))
}

// Returns the first tick after `now` at which a standby timer is due, unless an accepted timer's
// deadline comes before that.
//
// Only two spans need to be tried. Nothing has been counted after the present span, so if a later
// one has nothing to spare, either the ration is 0 or an accepted timer is due by its end.
pub fn first_due(waiting: [Waiting], rationer: Rationer, now: Time) -> Int? {
  latest =
    (try waiting.filter(timer => timer.is_on_standby).min_by(timer => timer.latest())).latest()
  first_due_in_span(waiting, rationer, max(latest, now + 1))
    else first_due_in_span(waiting, rationer, max(latest, rationer.last_tick_of(now) + 1))
}

// Returns the first tick at which a standby timer is due, from `start` to the end of its span.
fn first_due_in_span(waiting: [Waiting], rationer: Rationer, start: Int) -> Int? {
  require 0 <= start <= 3 * timers.max_time

  due = due_at(waiting, rationer, rationer.last_tick_of(start)).filter(timer => timer.is_on_standby)
  max((try due.min_by(timer => timer.latest())).latest(), start)
}
