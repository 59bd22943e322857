// Limits how often each program wakes the phone. An accepted deadline has to be kept, so a timer is
// only accepted if its program could afford it even with no other wake-up to share.

part ration_proofs

import ./groups { Groups, Slot, held_by_groups }
import ./timers { Program, Time, Waiting, has_due_chore, left_after, max_time }

// Each program may cause `wake_ups` wake-ups in each span of `span` ticks, counting from time 0,
// unless it's given a number of its own.
pub data Ration { wake_ups: u32, span: Int }

pub fn Ration.is_valid(self) -> Bool { 1 <= @span <= max_time }

// The ticks from `start` until just before `end`.
pub spec data Span { start: Int, end: Int }

pub spec fn Span.has(self, time: Int) -> Bool { @start <= time < @end }

spec fn Span.ticks(self) -> Int { @end - @start }

pub spec fn Ration.has_span(self, span: Span) -> Bool {
  @span > 0 and span.start >= 0 and span.start % @span == 0 and span.end == span.start + @span
}

pub spec fn Ration.span_at(self, time: Int) -> Span {
  opaque

  claim if @span > 0 and time >= 0 { @has_span(result) and result.has(time) }
  claim every span: Span {
    if @has_span(span) and span.has(time) { result == span }
  }

  start = if @span > 0 { time - time % @span } else { 0 }
  Span { start, end: start + @span }
}

// A program's accepted timers. Those on standby hold none of its ration.
pub spec fn timers_of(program: Program, waiting: [Waiting]) -> [Waiting] {
  waiting.filter(timer => timer.is_accepted_for(program))
}

// Says that one of a program's deadlines in a span has come.
pub spec fn has_due_timer(waiting: [Waiting], program: Program, span: Span, now: Int) -> Bool {
  any timer in waiting {
    timer.is_accepted_for(program) and timer.latest() <= now and span.has(timer.latest())
  }
}

// The wake-ups that one program's timers hold in a span. They can't cause more.
pub spec fn held_by(own: [Waiting], span: Span) -> Int {
  opaque

  claim result >= 0

  held_by_groups(slots_held(own, span)) + held_outside_groups(own, span)
}

// The slots of the timers that are in a group, and whose next deadlines aren't after the span.
spec fn slots_held(own: [Waiting], span: Span) -> [Slot] {
  opaque
  own.filter_map(timer => slot_held(timer, span))
}

spec fn slot_held(timer: Waiting, span: Span) -> Slot? {
  if timer.latest() < span.end { slot_of(timer, span.ticks()) } else { none }
}

spec fn slot_of(timer: Waiting, span_ticks: Int) -> Slot? {
  opaque

  claim (result is not none) == is_in_group(timer, span_ticks)

  if not is_in_group(timer, span_ticks) { return none }
  Slot { period: timer.period, offset: timer.latest() / span_ticks * span_ticks % timer.period }
}

spec fn is_in_group(timer: Waiting, span_ticks: Int) -> Bool {
  span_ticks > 0 and timer.period > 0 and timer.period % span_ticks == 0
}

spec fn held_outside_groups(own: [Waiting], span: Span) -> Int {
  own.sum(timer => repeats_held(timer, span))
    + fewest_wake_ups(one_shots(own, span, false))
    + fewest_wake_ups(one_shots(own, span, true))
}

spec fn repeats_held(timer: Waiting, span: Span) -> Int {
  lone_repeats(timer, span.end - max(timer.latest(), span.start), span.ticks())
}

// What a repeating timer that's in no group holds in the last `ticks` of a span.
spec fn lone_repeats(timer: Waiting, ticks: Int, span_ticks: Int) -> Int {
  claim result >= 0

  if is_in_group(timer, span_ticks) { 0 } else { deadlines_in(ticks, timer.period) }
}

// Counts the deadlines in so many ticks, if one comes at the first of them.
spec fn deadlines_in(ticks: Int, period: Int) -> Int {
  claim result >= 0
  decreases max(ticks, 0)

  if period <= 0 or ticks <= 0 { 0 } else { 1 + deadlines_in(ticks - period, period) }
}

spec fn one_shots(own: [Waiting], span: Span, uses_radio: Bool) -> [Waiting] {
  own.filter(timer => {
    timer.period == 0 and timer.uses_radio == uses_radio and span.has(timer.latest())
  })
}

// It takes one wake-up at the first deadline, and more for the timers that open after that.
spec fn fewest_wake_ups(timers: [Waiting]) -> Int {
  claim result >= 0
  decreases timers.size

  if timers.size == 0 {
    0
  } else {
    1 + fewest_wake_ups(opening_after(timers, first_deadline(timers)))
  }
}

// No schedule serves the timers with fewer, so a program is never refused over a wasteful count.
pub proof fn no_schedule_has_fewer(timers: [Waiting], schedule: [Int]) {
  require every timer in timers {
    any time in schedule { timer.earliest <= time <= timer.earliest + timer.width }
  }

  claim fewest_wake_ups(timers) <= schedule.size
  decreases timers.size

  if timers.size > 0 {
    deadline = first_deadline(timers)
    no_schedule_has_fewer(opening_after(timers, deadline), schedule.filter(time => time > deadline))
  }
}

spec fn first_deadline(timers: [Waiting]) -> Int {
  claim every timer in timers { result <= timer.latest() }
  claim timers.size == 0 or any timer in timers { result == timer.latest() }

  if timers.size == 0 { return 0 }
  if timers.size == 1 {
    timers[0].latest()
  } else {
    min(timers[0].latest(), first_deadline(timers[1..]))
  }
}

spec fn opening_after(timers: [Waiting], time: Int) -> [Waiting] {
  timers.filter(timer => timer.earliest > time)
}

// The wake-ups that have been counted against a program in one span.
data Caused {
  all: Int = 0,
  // This leaves out those that were only counted for an interrupt.
  by_timers: Int = 0,
} where 0 <= by_timers <= all

pub type Rationer {
  pub readonly ration: Ration,
  // The wake-ups in each span, for the programs that have been given a number of their own.
  own_rations: Map<Program, u32> = Map(),
  // The start of the span that `caused` is for.
  pub readonly counted_span: Int = 0,
  caused: Map<Program, Caused> = Map(),
} where ration.is_valid()
  claim @ration.has_span(@span_from(@counted_span))

// Returns how many wake-ups a program may cause in each span.
pub fn Rationer.ration_of(self, program: Program) -> u32 {
  @own_rations.get(program) else @ration.wake_ups
}

pub spec fn Rationer.has_own_ration(self, program: Program) -> Bool { @own_rations.has(program) }

// The wake-ups that a program may cause in each span, and how many it has used in `counted_span`.
data Budget { wake_ups: u32, used: Int }

fn Rationer.budget_of(self, program: Program) -> Budget {
  Budget { wake_ups: @ration_of(program), used: @caused.get(program)?.all else 0 }
}

spec fn Rationer.left_of(self, budget: Budget, own: [Waiting], span: Span) -> Int {
  @unused(budget, span) - held_by(own, span)
}

spec fn Rationer.unused(self, budget: Budget, span: Span) -> Int {
  budget.wake_ups - if span.start == @counted_span { budget.used } else { 0 }
}

// The wake-ups that have been counted against a program, in a span that isn't over.
pub spec fn Rationer.counted(self, program: Program, span: Span) -> Int {
  if span.start == @counted_span { @caused.get(program)?.all else 0 } else { 0 }
}

pub spec fn Rationer.counted_for_timers(self, program: Program, span: Span) -> Int {
  if span.start == @counted_span { @caused.get(program)?.by_timers else 0 } else { 0 }
}

pub spec fn Rationer.left_for(self, program: Program, waiting: [Waiting], span: Span) -> Int {
  @ration_of(program) - @counted(program, span) - held_by(timers_of(program, waiting), span)
}

// Says that a program has a wake-up to spare in the span that `time` is in.
pub spec fn Rationer.can_spare(self, program: Program, waiting: [Waiting], time: Int) -> Bool {
  @left_for(program, waiting, @ration.span_at(time)) > 0
}

// Says that a timer overdraws none of the spans that it could be due in.
pub spec fn Rationer.can_afford(self, timer: Waiting, waiting: [Waiting]) -> Bool {
  every span: Span {
    if @ration.has_span(span) and can_be_due_in(timer, span) {
      @left_for(timer.program, waiting + [timer], span) >= 0
    }
  }
}

// Says that a ration is no lower than the program's last, or else has room for what its accepted
// timers hold and its timers have used, in each span from that of its first deadline on.
pub spec fn Rationer.can_give(self, program: Program, wake_ups: u32, waiting: [Waiting]) -> Bool {
  own = timers_of(program, waiting)
  wake_ups >= @ration_of(program) or every span: Span {
    if @ration.has_span(span) and (any timer in own { timer.latest() < span.end }) {
      @counted_for_timers(program, span) + held_by(own, span) <= wake_ups
    }
  }
}

pub spec fn can_be_due_in(timer: Waiting, span: Span) -> Bool {
  if timer.period == 0 { span.has(timer.latest()) } else { timer.latest() < span.end }
}

// Says that the spans of two timers' deadlines are the same, or a whole number of periods apart.
spec fn Ration.coincide(self, a: Waiting, b: Waiting) -> Bool {
  @span > 0 and a.period > 0 and (a.latest() / @span - b.latest() / @span) * @span % a.period == 0
}

// Says that a program's timers all repeat after the same whole number of spans, and that no more of
// them coincide than it has wake-ups left in the spans that the new one can be due in.
spec fn Rationer.is_spread_out(self, timer: Waiting, waiting: [Waiting]) -> Bool {
  opaque
  own = timers_of(timer.program, waiting + [timer])
  is_in_group(timer, @ration.span) and every one in own {
    one.period == timer.period and every span: Span {
      if @ration.has_span(span) and can_be_due_in(timer, span) {
        own.count(other => @ration.coincide(one, other))
          <= @ration_of(timer.program) - @counted(timer.program, span)
      }
    }
  }
}

pub fn Rationer.new(ration: Ration) -> Rationer {
  require ration.is_valid()

  Rationer { ration }
}

pub fn Rationer.set_ration(edit self, program: Program, wake_ups: u32) {
  claim every other: Program {
    @ration_of(other) == if other == program { wake_ups } else { (old self).ration_of(other) }
  }

  @own_rations[program] = wake_ups
}

// Counts a wake-up against each of the programs whose timers caused it, and against the one that an
// interrupt was for.
pub fn Rationer.count(edit self, now: Time, programs: Set<Program>, interrupter: Program?) {
  proved require @counted_span <= now
  claim @counted_span <= now
  claim every program: Program {
    every span: Span {
      is_culprit = programs.has(program) or interrupter == program
      if @ration.has_span(span) and now < span.end {
        @counted(program, span)
            == (old self).counted(program, span) + Int(span.has(now) and is_culprit)
          and @counted_for_timers(program, span)
            == (old self).counted_for_timers(program, span)
              + Int(span.has(now) and programs.has(program))
      }
    }
  }

  if @span_of(now) != @counted_span {
    @counted_span = @span_of(now)
    @caused.clear()
  }

  spec before = @caused
  for program in programs {
    invariant every other: Program {
      added = Int(programs.has(other) and not _rest.has(other))
      (@caused.get(other)?.all else 0) == (before.get(other)?.all else 0) + added
        and (@caused.get(other)?.by_timers else 0) == (before.get(other)?.by_timers else 0) + added
    }

    edit caused = @caused.get_or_insert(program, Caused {})
    caused.all += 1
    caused.by_timers += 1
  }

  if interrupter is some(program) and not programs.has(program) {
    @caused.get_or_insert(program, Caused {}).all += 1
  }
}

// Returns whether a timer fits in its program's ration, beside the timers that are waiting.
pub fn Rationer.allows(self, timer: Waiting, waiting: [Waiting]) -> Bool {
  proved require @counted_span <= timer.latest(), not timer.is_on_standby
  claim result == @can_afford(timer, waiting)

  // However many timers there are with one such period, only those that coincide add up.
  claim if @is_spread_out(timer, waiting) { result }

  proof spread_out_timers_fit(self, timer, waiting)
  own = waiting.filter(other => other.is_accepted_for(timer.program)) + [timer]
  prove own == timers_of(timer.program, waiting + [timer])
  first_span = @span_of(timer.latest())
  if timer.period == 0 { return @leaves(0, timer.program, own, first_span) }
  @fits_from(first_span, @budget_of(timer.program), own)
}

// Returns whether a program can be given this ration, beside the timers that are waiting. A lower
// one has to leave room for those that are accepted, since they can't be delayed or dropped.
pub fn Rationer.allows_ration(self, program: Program, wake_ups: u32, waiting: [Waiting]) -> Bool {
  proved require every timer in waiting { timer.is_on_standby or timer.latest() >= @counted_span }
  claim result == @can_give(program, wake_ups, waiting)

  if wake_ups >= @ration_of(program) { return true }
  own = waiting.filter(timer => timer.is_accepted_for(program))
  first = own.min_by(timer => timer.latest()) else return true

  // Interrupts may take a program over any ration, so they're no reason to refuse one.
  used = @caused.get(program)?.by_timers else 0
  @fits_from(@span_of(first.latest()), Budget { wake_ups, used }, own)
}

// Returns whether a program's own timers fit in a budget, in every span from the one that begins at
// `first_span`. That has to have one of their deadlines.
fn Rationer.fits_from(self, first_span: Int, budget: Budget, own: [Waiting]) -> Bool {
  proved require @counted_span <= first_span
  proved require any timer in own { @span_of(timer.latest()) == first_span }
  claim result == every span: Span {
    if @ration.has_span(span) and span.start >= first_span { @left_of(budget, own, span) >= 0 }
  }

  // They have to fit in each span that has a deadline now, and in all the others, which hold only
  // repeats.
  repeats = own.sum(other => @repeats_in(other, @ration.span))
  prove repeats == most_repeats(own, @ration.span)
  by_span = own.group_by(other => @span_of(other.latest()))
  starts = by_span.keys().sorted()
  prove every other in own { starts.has(@span_of(other.latest())) }
  prove every start in starts { by_span.has(start) and @ration.has_span(@span_from(start)) }
  proof these_spans_decide(self, first_span, budget, own, starts)
  if repeats > budget.wake_ups { return false }

  // The spans are taken in order, so that each needs only its own timers and running totals.
  var earlier_repeats: i128 = 0, begun = Groups()
  for at, start in starts {
    invariant earlier_repeats == most_repeats(@due_in(own, starts[..at]), @ration.span)
    invariant 0 <= earlier_repeats <= repeats
    invariant @are_slots_due_in(begun.slots, own, starts[..at])
    invariant every done in starts[..at] {
      done < first_span or @left_of(budget, own, @span_from(done)) >= 0
    }

    due = by_span.get(start) else panic("each key has a group")
    prove due == own.filter(other => @span_of(other.latest()) == start)
    proof next_span_adds_its_own(self, own, starts, at)
    proof next_span_adds_its_slots(self, own, starts, at, begun.slots)
    begun.add(@slots_in(due, start))
    if start >= first_span {
      room = @room_for_groups(budget, due, start) - earlier_repeats
      if not begun.fit_in(room) { return false }
    }

    prove due.sum(other => @repeats_in(other, @ration.span)) == most_repeats(due, @ration.span)
    earlier_repeats += due.sum(other => @repeats_in(other, @ration.span))
  }

  proof every_span_adds_every_slot(self, own, starts, begun.slots)
  begun.fit_in(budget.wake_ups - repeats)
}

// Returns whether a program can cause a wake-up at `time`, and still afford its waiting timers.
pub fn Rationer.has_spare(self, program: Program, waiting: [Waiting], time: Int) -> Bool {
  require time >= 0
  claim every span: Span {
    if @ration.has_span(span) and span.has(time) {
      result == (@left_for(program, waiting, span) > 0)
    }
  }

  @leaves(1, program, waiting.filter(timer => timer.is_accepted_for(program)), @span_of(time))
}

// Returns those of the programs that have a wake-up to spare at `time`. Unlike asking `has_spare`
// about each, it goes through the waiting timers just once.
pub fn Rationer.with_spare(
  self,
  programs: Set<Program>,
  waiting: [Waiting],
  time: Int,
) -> Set<Program> {
  require time >= 0
  claim every program: Program {
    result.has(program) == (programs.has(program) and @can_spare(program, waiting, time))
  }

  accepted = waiting.filter(timer => not timer.is_on_standby and programs.has(timer.program))
  by_program = accepted.group_by(timer => timer.program)
  start = @span_of(time)
  prove @span_from(start) == @ration.span_at(time)
  var sparing = Set<Program>()
  for program in programs {
    invariant every other: Program {
      sparing.has(other)
        == (programs.has(other) and not _rest.has(other) and @can_spare(other, waiting, time))
    }

    proof grouping_keeps_own_timers(waiting, programs, program)
    if @leaves(1, program, by_program.get(program) else [], start) { sparing.add(program) }
  }

  sparing
}

// Returns the first tick, from `time` on, at which a program's `own` accepted timers would leave it
// a wake-up to spare. It's none if they never do before the clock ends.
pub fn Rationer.first_spare(self, program: Program, own: [Waiting], time: Int) -> Time? {
  require time >= 0
  claim if result is some(tick) { tick >= time }

  budget = @budget_of(program)
  var tick = try Time.of(time)
  by_span = own.group_by(timer => @span_of(timer.latest()))
  earlier = own.filter(timer => timer.latest() < @span_of(tick))
  var earlier_repeats = earlier.sum(timer => @repeats_in(timer, @ration.span))
  var begun = Groups(@slots_in(earlier, @span_of(tick)))
  while earlier_repeats < budget.wake_ups {
    start = @span_of(tick)
    due = by_span.get(start) else []
    begun.add(@slots_in(due, start))
    if begun.fit_in(@room_for_groups(budget, due, start) - earlier_repeats - 1) { return tick }

    // If repeats alone fill a span, they fill every later one.
    if due.is_empty() and start != @counted_span { return none }
    earlier_repeats += due.sum(timer => @repeats_in(timer, @ration.span))
    tick = try Time.of(start + @ration.span)
  }

  none
}

// Returns the last tick of the span that `time` is in.
pub fn Rationer.last_tick_of(self, time: Int) -> Int {
  require 0 <= time <= 3 * max_time
  claim result == @ration.span_at(time).end - 1

  @span_of(time) + (@ration.span - 1)
}

// Returns the start of the span that `time` is in.
fn Rationer.span_of(self, time: Int) -> Int {
  require time >= 0
  claim @ration.has_span(@span_from(result)) and @span_from(result).has(time)
  claim every span: Span {
    if @ration.has_span(span) {
      span.has(time) == (span.start == result) and (time < span.end) == (result <= span.start)
    }
  }

  time - time % @ration.span
}

// Returns whether a program's own timers leave it `spare` wake-ups in the span that begins at
// `start`.
fn Rationer.leaves(self, spare: u32, program: Program, own: [Waiting], start: Int) -> Bool {
  spec span = @span_from(start)
  claim result == (@ration_of(program) - @counted(program, span) - held_by(own, span) >= spare)

  var begun = Groups(@slots_in(own, start))
  begun.fit_in(@room_for_groups(@budget_of(program), own, start) - spare)
}

// Returns the slots that timers hold in the span that begins at `start`.
fn Rationer.slots_in(self, own: [Waiting], start: Int) -> List<Slot> {
  claim result == slots_held(own, @span_from(start))

  end = i128(start) + @ration.span
  own.filter_map(timer => {
    if timer.latest() >= end or not @is_grouped(timer) { return none }
    Slot { period: timer.period, offset: @span_of(timer.latest()) % timer.period }
  })
}

fn Rationer.is_grouped(self, timer: Waiting) -> Bool {
  timer.period > 0 and timer.period % @ration.span == 0
}

// Returns how much of a budget would be left in the span that begins at `start`, once the timers
// that are in no group had caused all that they could.
fn Rationer.room_for_groups(self, budget: Budget, own: [Waiting], start: Int) -> i128 {
  spec span = @span_from(start)
  claim result == @unused(budget, span) - held_outside_groups(own, span)
  claim result > -(1 << 126)  // So a caller can take more from it.

  end = i128(start) + @ration.span
  used = if start == @counted_span { budget.used } else { 0 }
  repeats = own.sum(timer => @repeats_in(timer, end - max(timer.latest(), start)))

  // A wake-up for a local timer doesn't serve a network chore, so the two kinds are counted apart.
  due = own.filter(timer => timer.period == 0 and start <= timer.latest() < end)
  local = wake_ups_for(due.filter(timer => not timer.uses_radio))
  network = wake_ups_for(due.filter(timer => timer.uses_radio))
  prove repeats == own.sum(timer => repeats_held(timer, span))
  proof same_timers_need_the_same(
    due.filter(timer => not timer.uses_radio),
    one_shots(own, span, false),
  )
  proof same_timers_need_the_same(due.filter(timer => timer.uses_radio), one_shots(own, span, true))
  i128(budget.wake_ups) - used - repeats - local - network
}

// Returns the most deadlines that a repeating timer can have in `ticks`. It's 0 for a timer that's
// in a group, or doesn't repeat.
fn Rationer.repeats_in(self, timer: Waiting, ticks: i128) -> i128 {
  claim result == lone_repeats(timer, ticks, @ration.span)

  proof deadlines_by_division(ticks, timer.period)
  if timer.period == 0 or ticks <= 0 or @is_grouped(timer) { return 0 }
  (ticks - 1) / timer.period + 1
}

// Returns the fewest wake-ups that serve all of these windows.
fn wake_ups_for(take timers: List<Waiting>) -> Size {
  claim result == fewest_wake_ups(old timers)

  spec given = timers
  timers.sort_by(timer => timer.latest())
  var count: Size = 0, last_wake_up = -1
  for at, timer in timers {
    invariant every done in timers[..at] { done.earliest <= last_wake_up }
    invariant count + fewest_wake_ups(opening_after(given, last_wake_up)) == fewest_wake_ups(given)

    proof first_deadline_takes_one(given, last_wake_up, timer)
    if timer.earliest > last_wake_up { (count, last_wake_up) = (count + 1, timer.latest()) }
  }

  count
}
