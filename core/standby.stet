// When timers are due. One that's on standby has to wait until its program has a wake-up to spare.

import ./ration { Rationer, timers_of }
import ./timers { Program, Time, Waiting, max_time }

pub spec fn is_due(timer: Waiting, waiting: [Waiting], rationer: Rationer, time: Int) -> Bool {
  timer.latest() <= time
    and (not timer.is_on_standby or rationer.can_spare(timer.program, waiting, time))
}

pub spec fn is_any_due(waiting: [Waiting], rationer: Rationer, time: Int) -> Bool {
  any timer in waiting { is_due(timer, waiting, rationer, time) }
}

// Returns the timers that are due at `time`, whether they're accepted or on standby.
pub fn due_at(waiting: [Waiting], rationer: Rationer, time: Int) -> List<Waiting> {
  require time >= 0
  claim every timer in result {
    waiting.has(timer) and is_due(timer, waiting, rationer, time)
  }

  claim every timer in waiting { result.has(timer) == is_due(timer, waiting, rationer, time) }

  reached = waiting.filter(timer => timer.latest() <= time)
  if not reached.any(timer => timer.is_on_standby) { return reached }
  asking = Set.of(reached.filter_map(timer => {
    if timer.is_on_standby { some(timer.program) } else { none }
  }))

  sparing = programs_with_spare(asking, waiting, rationer, time)
  reached.filter(timer => not timer.is_on_standby or sparing.has(timer.program))
}

// Returns those of the programs that have a wake-up to spare at `time`. Their timers are grouped
// first for speed, since there may be a program for each timer.
fn programs_with_spare(
  programs: Set<Program>,
  waiting: [Waiting],
  rationer: Rationer,
  time: Int,
) -> Set<Program> {
  require time >= 0
  claim every program: Program {
    result.has(program) == (programs.has(program) and rationer.can_spare(program, waiting, time))
  }

  accepted = waiting.filter(timer => not timer.is_on_standby and programs.has(timer.program))
  by_program = accepted.group_by(timer => timer.program)
  var sparing = Set<Program>()
  for program in programs {
    invariant every other: Program {
      sparing.has(other)
        == (programs.has(other)
          and not _rest.has(other)
          and rationer.can_spare(other, waiting, time))
    }

    own = by_program.get(program) else []
    proof grouping_keeps_own_timers(waiting, programs, program)
    prove own == timers_of(program, waiting)
    if rationer.has_spare(program, own, time) { sparing.add(program) }
  }

  sparing
}

// Returns the first tick after `now`, and up to `limit`, at which a standby timer is due. Every
// accepted timer's deadline has to be after `limit`.
//
// A timer is never due if its program's ration is 0, and for the others only two spans need to be
// tried. Nothing has been counted after the present span, so if a later one has nothing to spare,
// an accepted timer is due by its end.
pub fn first_due(waiting: [Waiting], rationer: Rationer, now: Time, limit: Int) -> Int? {
  proved require rationer.counted_span <= now
  proved require every timer in waiting { timer.is_on_standby or timer.latest() > limit }
  claim if result is some(time) { now < time <= limit and is_any_due(waiting, rationer, time) }
  claim every tick: Int {
    if now < tick <= limit and is_any_due(waiting, rationer, tick) {
      result is some(time) and time <= tick
    }
  }

  hopeful = waiting.filter(timer => timer.is_on_standby and rationer.ration_of(timer.program) > 0)
  latest = (try hopeful.min_by(timer => timer.latest())).latest()
  next_span = rationer.last_tick_of(now) + 1
  spec later = max(latest, next_span)
  prove every tick: Int {
    if rationer.ration.span_at(later).end <= tick <= limit and is_any_due(waiting, rationer, tick) {
      is_any_due(waiting, rationer, later)
    }
  } by {
    later_spans_have_no_more(waiting, rationer, later, tick)
  }

  first_due_in_span(waiting, rationer, max(latest, now + 1), limit)
    else first_due_in_span(waiting, rationer, max(latest, next_span), limit)
}

// The same, but it only looks from `start` to the end of its span.
fn first_due_in_span(waiting: [Waiting], rationer: Rationer, start: Int, limit: Int) -> Int? {
  require 0 <= start <= 3 * max_time
  claim if result is some(time) {
    start <= time <= limit
      and time < rationer.ration.span_at(start).end
      and is_any_due(waiting, rationer, time)
  }

  claim every tick: Int {
    if start <= tick <= limit
        and tick < rationer.ration.span_at(start).end
        and is_any_due(waiting, rationer, tick) {
      result is some(time) and time <= tick
    }
  }

  if start > limit { return none }
  due = due_at(waiting, rationer, min(rationer.last_tick_of(start), limit))
  max((try due.min_by(timer => timer.latest())).latest(), start)
}

// If nothing is counted or held in a span, no later one has more to spare.
proof fn later_spans_have_no_more(waiting: [Waiting], rationer: Rationer, time: Int, tick: Int) {
  spec span = rationer.ration.span_at(time)

  require time >= 0, rationer.counted_span < span.start, span.end <= tick
  require every timer in waiting { timer.is_on_standby or timer.latest() > tick }
  require any timer in waiting {
    timer.is_on_standby and timer.latest() <= time and rationer.ration_of(timer.program) > 0
  }

  claim if is_any_due(waiting, rationer, tick) { is_any_due(waiting, rationer, time) }

  prove every timer in waiting {
    rationer.left_for(timer.program, waiting, span) == rationer.ration_of(timer.program)
  } by {
    ration.later_timers_hold_nothing(timers_of(timer.program, waiting), span)
  }
}

// With no accepted timers to hold it, the ration is whole again in the next span.
pub proof fn is_due_in_the_end(waiting: [Waiting], rationer: Rationer, now: Time) {
  require rationer.counted_span <= now
  claim if waiting.first_where(timer => rationer.ration_of(timer.program) > 0) is some(first)
      and waiting.all(timer => timer.is_on_standby) {
    is_any_due(waiting, rationer, max(first.latest(), rationer.ration.span_at(now).end))
  }
}

proof fn grouping_keeps_own_timers(waiting: [Waiting], programs: Set<Program>, program: Program) {
  require programs.has(program)
  claim waiting
      .filter(timer => not timer.is_on_standby and programs.has(timer.program))
      .filter(timer => timer.program == program)
    == timers_of(program, waiting)

  if waiting.last() is some(last) {
    rest = waiting[..waiting.size - 1]
    grouping_keeps_own_timers(rest, programs, program)
  }
}
