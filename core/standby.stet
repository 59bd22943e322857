// When timers are due. One that's on standby has to wait until its program has a wake-up to spare.

import ./ration { Rationer }
import ./timers { Time, Waiting, max_time }

// Returns the timers that are due at `time`, whether they're accepted or on standby.
pub fn due_at(waiting: [Waiting], rationer: Rationer, time: Int) -> List<Waiting> {
  require time >= 0

  reached = waiting.filter(timer => timer.latest() <= time)
  asking = Set.of(reached.filter(timer => timer.is_on_standby).map(timer => timer.program))
  if asking.is_empty() { return reached }
  sparing = rationer.with_spare(asking, waiting, time)
  reached.filter(timer => not timer.is_on_standby or sparing.has(timer.program))
}

// Returns the first tick after `now`, and up to `limit`, at which a standby timer is due. Every
// accepted timer's deadline has to be after `limit`.
//
// Only two spans need to be tried. Nothing has been counted after the present span, so if a later
// one has nothing to spare, either the ration is 0 or an accepted timer is due by its end.
pub fn first_due(waiting: [Waiting], rationer: Rationer, now: Time, limit: Int) -> Int? {
  on_standby = waiting.filter(timer => timer.is_on_standby)
  latest = (try on_standby.min_by(timer => timer.latest())).latest()
  next_span = rationer.last_tick_of(now) + 1
  first_due_in_span(waiting, rationer, max(latest, now + 1), limit)
    else first_due_in_span(waiting, rationer, max(latest, next_span), limit)
}

// The same, but it only looks from `start` to the end of its span.
fn first_due_in_span(waiting: [Waiting], rationer: Rationer, start: Int, limit: Int) -> Int? {
  require 0 <= start <= 3 * max_time

  if start > limit { return none }
  due = due_at(waiting, rationer, min(rationer.last_tick_of(start), limit))
  max((try due.min_by(timer => timer.latest())).latest(), start)
}
