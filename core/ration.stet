// Limits how often each program wakes the phone. An accepted deadline has to be kept, so a timer is
// only accepted if its program could afford it even with no other wake-up to share.

part ration_holding, ration_spec, ration_proofs

import ./groups { Groups, Slot, held_by_groups }
import ./timers { Program, Time, Waiting, has_due_chore, left_after, max_time }

// Each program may cause `wake_ups` wake-ups on battery in each span of `span` ticks, counting from
// time 0, unless it's given a number of its own. Interrupts count, but are never stopped.
pub data Ration { wake_ups: u32, span: Int }

pub fn Ration.is_valid(self) -> Bool { 1 <= @span <= max_time }

// The wake-ups that have been counted against a program in one span.
data Caused {
  all: Int = 0,
  // This leaves out those that were only counted for an interrupt.
  by_timers: Int = 0,
} where 0 <= by_timers <= all

pub type Rationer {
  pub readonly ration: Ration,
  // The wake-ups in each span, for the programs that have been given a number of their own.
  own_rations: Map<Program, u32> = Map(),
  // The start of the span that `caused` is for.
  pub readonly counted_span: Int = 0,
  caused: Map<Program, Caused> = Map(),
} where ration.is_valid()
  claim @ration.has_span(@span_from(@counted_span))

// Returns how many wake-ups a program may cause in each span.
pub fn Rationer.ration_of(self, program: Program) -> u32 {
  @own_rations.get(program) else @ration.wake_ups
}

// The wake-ups that a program may cause in each span, and how many it has used in `counted_span`.
data Budget { wake_ups: u32, used: Int }

fn Rationer.budget_of(self, program: Program) -> Budget {
  Budget { wake_ups: @ration_of(program), used: @caused.get(program)?.all else 0 }
}

pub fn Rationer.new(ration: Ration) -> Rationer {
  require ration.is_valid()

  Rationer { ration }
}

pub fn Rationer.set_ration(edit self, program: Program, wake_ups: u32) {
  claim every other: Program {
    @ration_of(other) == if other == program { wake_ups } else { (old self).ration_of(other) }
  }

  @own_rations[program] = wake_ups
}

// Counts a wake-up against each of the programs whose timers caused it, and against the one that an
// interrupt was for.
pub fn Rationer.count(edit self, now: Time, programs: Set<Program>, interrupter: Program?) {
  proved require @counted_span <= now
  claim @counted_span <= now
  claim every program: Program {
    every span: Span {
      is_culprit = programs.has(program) or interrupter == program
      if @ration.has_span(span) and now < span.end {
        @counted(program, span)
            == (old self).counted(program, span) + Int(span.has(now) and is_culprit)
          and @counted_for_timers(program, span)
            == (old self).counted_for_timers(program, span)
              + Int(span.has(now) and programs.has(program))
      }
    }
  }

  if @span_of(now) != @counted_span {
    @counted_span = @span_of(now)
    @caused.clear()
  }

  spec before = @caused
  for program in programs {
    invariant every other: Program {
      added = Int(programs.has(other) and not _rest.has(other))
      (@caused.get(other)?.all else 0) == (before.get(other)?.all else 0) + added
        and (@caused.get(other)?.by_timers else 0) == (before.get(other)?.by_timers else 0) + added
    }

    edit caused = @caused.get_or_insert(program, Caused {})
    caused.all += 1
    caused.by_timers += 1
  }

  if interrupter is some(program) and not programs.has(program) {
    @caused.get_or_insert(program, Caused {}).all += 1
  }
}

// Returns whether a timer fits in its program's ration, beside the timers that are waiting.
pub fn Rationer.allows(self, timer: Waiting, waiting: [Waiting]) -> Bool {
  proved require @counted_span <= timer.latest(), not timer.is_on_standby
  claim result == @can_afford(timer, waiting)

  // However many timers there are with one such period, only those that coincide add up.
  claim if @is_spread_out(timer, waiting) { result }

  proof spread_out_timers_fit(self, timer, waiting)
  own = waiting.filter(other => other.is_accepted_for(timer.program)) + [timer]
  prove own == timers_of(timer.program, waiting + [timer])
  first_span = @span_of(timer.latest())
  if timer.period == 0 { return @leaves(0, timer.program, own, first_span) }
  @fits_from(first_span, @budget_of(timer.program), own)
}

// Returns whether a program can be given this ration, beside the timers that are waiting. A lower
// one has to leave room for those that are accepted, since they can't be delayed or dropped.
pub fn Rationer.allows_ration(self, program: Program, wake_ups: u32, waiting: [Waiting]) -> Bool {
  proved require every timer in waiting { timer.is_on_standby or timer.latest() >= @counted_span }
  claim result == @can_give(program, wake_ups, waiting)

  if wake_ups >= @ration_of(program) { return true }
  own = waiting.filter(timer => timer.is_accepted_for(program))
  first = own.min_by(timer => timer.latest()) else return true

  // Interrupts may take a program over any ration, so they're no reason to refuse one.
  used = @caused.get(program)?.by_timers else 0
  @fits_from(@span_of(first.latest()), Budget { wake_ups, used }, own)
}

// Returns whether a program's `own` accepted timers leave it a wake-up to spare at `time`.
pub fn Rationer.has_spare(self, program: Program, own: [Waiting], time: Int) -> Bool {
  require time >= 0

  spec span = @ration.span_at(time)
  claim result == (@ration_of(program) - @counted(program, span) - held_by(own, span) > 0)

  @leaves(1, program, own, @span_of(time))
}

// Returns the first tick, from `time` on, at which `has_spare` is true, if there's one before the
// clock ends. It walks the spans for speed, since asking about each would count every timer again.
pub fn Rationer.first_spare(self, program: Program, own: [Waiting], time: Int) -> Time? {
  require time >= 0
  claim if result is some(tick) { tick >= time }

  budget = @budget_of(program)
  var tick = try Time.of(time)
  by_span = own.group_by(timer => @span_of(timer.latest()))
  earlier = own.filter(timer => timer.latest() < @span_of(tick))
  begun = Groups(@slots_in(earlier, @span_of(tick)))
  var walk = SpanWalk { begun, repeats: @repeats_per_span(earlier) }
  while walk.repeats < budget.wake_ups {
    start = @span_of(tick)
    due = by_span.get(start) else []
    walk.enter(self, due, start)
    if walk.leaves(1, self, budget, due, start) { return tick }

    // If repeats alone fill a span, they fill every later one.
    if due.is_empty() and start != @counted_span { return none }
    tick = try Time.of(start + @ration.span)
  }

  none
}

// Returns the last tick of the span that `time` is in.
pub fn Rationer.last_tick_of(self, time: Int) -> Int {
  require 0 <= time <= 3 * max_time
  claim result == @ration.span_at(time).end - 1

  @span_of(time) + (@ration.span - 1)
}

// Returns the start of the span that `time` is in.
fn Rationer.span_of(self, time: Int) -> Int {
  require time >= 0
  claim @ration.has_span(@span_from(result)) and @span_from(result).has(time)
  claim every span: Span {
    if @ration.has_span(span) {
      span.has(time) == (span.start == result) and (time < span.end) == (result <= span.start)
    }
  }

  time - time % @ration.span
}
