// The terms that claims about rations use. They're written to be plain, and no build runs them.

part of ration

// ---- Spans ----

// The ticks from `start` until just before `end`.
pub spec data Span { start: Int, end: Int }

pub spec fn Span.has(self, time: Int) -> Bool { @start <= time < @end }

spec fn Span.ticks(self) -> Int { @end - @start }

pub spec fn Ration.has_span(self, span: Span) -> Bool {
  @span > 0 and span.start >= 0 and span.start % @span == 0 and span.end == span.start + @span
}

pub spec fn Ration.span_at(self, time: Int) -> Span {
  opaque

  claim if @span > 0 and time >= 0 { @has_span(result) and result.has(time) }
  claim every span: Span {
    if @has_span(span) and span.has(time) { result == span }
  }

  start = if @span > 0 { time - time % @span } else { 0 }
  Span { start, end: start + @span }
}

spec fn Rationer.span_from(self, start: Int) -> Span { Span { start, end: start + @ration.span } }

// ---- What timers hold ----

// A program's accepted timers. Those on standby hold none of its ration.
pub spec fn timers_of(program: Program, waiting: [Waiting]) -> [Waiting] {
  waiting.filter(timer => timer.is_accepted_for(program))
}

// Says that one of a program's deadlines in a span has come.
pub spec fn has_due_timer(waiting: [Waiting], program: Program, span: Span, now: Int) -> Bool {
  any timer in waiting {
    timer.is_accepted_for(program) and timer.latest() <= now and span.has(timer.latest())
  }
}

// The wake-ups that one program's timers hold in a span. They can't cause more.
pub spec fn held_by(own: [Waiting], span: Span) -> Int {
  opaque

  claim result >= 0

  held_by_groups(slots_held(own, span)) + held_outside_groups(own, span)
}

// The slots of the timers that are in a group, and whose next deadlines aren't after the span.
spec fn slots_held(own: [Waiting], span: Span) -> [Slot] {
  opaque
  own.filter_map(timer => slot_held(timer, span))
}

spec fn slot_held(timer: Waiting, span: Span) -> Slot? {
  if timer.latest() < span.end { slot_of(timer, span.ticks()) } else { none }
}

spec fn slot_of(timer: Waiting, span_ticks: Int) -> Slot? {
  opaque

  claim (result is not none) == is_in_group(timer, span_ticks)

  if not is_in_group(timer, span_ticks) { return none }
  Slot { period: timer.period, offset: timer.latest() / span_ticks * span_ticks % timer.period }
}

spec fn is_in_group(timer: Waiting, span_ticks: Int) -> Bool {
  span_ticks > 0 and timer.period > 0 and timer.period % span_ticks == 0
}

spec fn held_outside_groups(own: [Waiting], span: Span) -> Int {
  own.sum(timer => repeats_held(timer, span))
    + fewest_wake_ups(one_shots(own, span, false))
    + fewest_wake_ups(one_shots(own, span, true))
}

spec fn repeats_held(timer: Waiting, span: Span) -> Int {
  lone_repeats(timer, span.end - max(timer.latest(), span.start), span.ticks())
}

// What the repeating timers that are in no group hold in a whole span of so many `ticks`.
spec fn most_repeats(own: [Waiting], ticks: Int) -> Int {
  own.sum(timer => lone_repeats(timer, ticks, ticks))
}

// What a repeating timer that's in no group holds in the last `ticks` of a span.
spec fn lone_repeats(timer: Waiting, ticks: Int, span_ticks: Int) -> Int {
  claim result >= 0

  if is_in_group(timer, span_ticks) { 0 } else { deadlines_in(ticks, timer.period) }
}

// Counts the deadlines in so many ticks, if one comes at the first of them.
spec fn deadlines_in(ticks: Int, period: Int) -> Int {
  claim result >= 0
  decreases max(ticks, 0)

  if period <= 0 or ticks <= 0 { 0 } else { 1 + deadlines_in(ticks - period, period) }
}

spec fn one_shots(own: [Waiting], span: Span, uses_radio: Bool) -> [Waiting] {
  own.filter(timer => {
    timer.period == 0 and timer.uses_radio == uses_radio and span.has(timer.latest())
  })
}

// It takes one wake-up at the first deadline, and more for the timers that open after that.
spec fn fewest_wake_ups(timers: [Waiting]) -> Int {
  claim result >= 0
  decreases timers.size

  if timers.size == 0 {
    0
  } else {
    1 + fewest_wake_ups(opening_after(timers, first_deadline(timers)))
  }
}

spec fn first_deadline(timers: [Waiting]) -> Int {
  claim every timer in timers { result <= timer.latest() }
  claim timers.size == 0 or any timer in timers { result == timer.latest() }

  if timers.size == 0 { return 0 }
  if timers.size == 1 {
    timers[0].latest()
  } else {
    min(timers[0].latest(), first_deadline(timers[1..]))
  }
}

spec fn opening_after(timers: [Waiting], time: Int) -> [Waiting] {
  timers.filter(timer => timer.earliest > time)
}

// ---- What a program has left ----

pub spec fn Rationer.has_own_ration(self, program: Program) -> Bool { @own_rations.has(program) }

spec fn Rationer.left_of(self, budget: Budget, own: [Waiting], span: Span) -> Int {
  @unused(budget, span) - held_by(own, span)
}

spec fn Rationer.unused(self, budget: Budget, span: Span) -> Int {
  budget.wake_ups - if span.start == @counted_span { budget.used } else { 0 }
}

// The wake-ups that have been counted against a program, in a span that isn't over.
pub spec fn Rationer.counted(self, program: Program, span: Span) -> Int {
  if span.start == @counted_span { @caused.get(program)?.all else 0 } else { 0 }
}

pub spec fn Rationer.counted_for_timers(self, program: Program, span: Span) -> Int {
  if span.start == @counted_span { @caused.get(program)?.by_timers else 0 } else { 0 }
}

pub spec fn Rationer.left_for(self, program: Program, waiting: [Waiting], span: Span) -> Int {
  @ration_of(program) - @counted(program, span) - held_by(timers_of(program, waiting), span)
}

// Says that a program has a wake-up to spare in the span that `time` is in.
pub spec fn Rationer.can_spare(self, program: Program, waiting: [Waiting], time: Int) -> Bool {
  @left_for(program, waiting, @ration.span_at(time)) > 0
}

// Says that a timer overdraws none of the spans that it could be due in.
pub spec fn Rationer.can_afford(self, timer: Waiting, waiting: [Waiting]) -> Bool {
  every span: Span {
    if @ration.has_span(span) and can_be_due_in(timer, span) {
      @left_for(timer.program, waiting + [timer], span) >= 0
    }
  }
}

// Says that a ration is no lower than the program's last, or else has room for what its accepted
// timers hold and its timers have used, in each span from that of its first deadline on.
pub spec fn Rationer.can_give(self, program: Program, wake_ups: u32, waiting: [Waiting]) -> Bool {
  own = timers_of(program, waiting)
  wake_ups >= @ration_of(program) or every span: Span {
    if @ration.has_span(span) and (any timer in own { timer.latest() < span.end }) {
      @counted_for_timers(program, span) + held_by(own, span) <= wake_ups
    }
  }
}

pub spec fn can_be_due_in(timer: Waiting, span: Span) -> Bool {
  if timer.period == 0 { span.has(timer.latest()) } else { timer.latest() < span.end }
}

// Says that the spans of two timers' deadlines are the same, or a whole number of periods apart.
spec fn Ration.coincide(self, a: Waiting, b: Waiting) -> Bool {
  @span > 0 and a.period > 0 and (a.latest() / @span - b.latest() / @span) * @span % a.period == 0
}

// Says that a program's timers all repeat after the same whole number of spans, and that no more of
// them coincide than it has wake-ups left in the spans that the new one can be due in.
spec fn Rationer.is_spread_out(self, timer: Waiting, waiting: [Waiting]) -> Bool {
  opaque
  own = timers_of(timer.program, waiting + [timer])
  is_in_group(timer, @ration.span) and every one in own {
    one.period == timer.period and every span: Span {
      if @ration.has_span(span) and can_be_due_in(timer, span) {
        own.count(other => @ration.coincide(one, other))
          <= @ration_of(timer.program) - @counted(timer.program, span)
      }
    }
  }
}
