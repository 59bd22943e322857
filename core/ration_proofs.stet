// Lemmas about the wake-ups that timers hold.

part of ration

spec fn Rationer.span_from(self, start: Int) -> Span { Span { start, end: start + @ration.span } }

proof fn fewer_timers_need_no_more(part: [Waiting], whole: [Waiting]) {
  require every timer in part { whole.has(timer) }
  claim fewest_wake_ups(part) <= fewest_wake_ups(whole)
  decreases whole.size

  if part.size > 0 {
    fewer_timers_need_no_more(
      opening_after(part, first_deadline(part)),
      opening_after(whole, first_deadline(whole)),
    )
  }
}

proof fn same_timers_need_the_same(a: [Waiting], b: [Waiting]) {
  require every timer in a { b.has(timer) }, every timer in b { a.has(timer) }
  claim fewest_wake_ups(a) == fewest_wake_ups(b)

  fewer_timers_need_no_more(a, b)
  fewer_timers_need_no_more(b, a)
}

proof fn next_wake_up(timers: [Waiting], time: Int, first: Waiting) {
  require timers.has(first)
  require if first.earliest > time {
    every timer in timers { timer.earliest <= time or first.latest() <= timer.latest() }
  }

  claim if first.earliest > time {
    fewest_wake_ups(opening_after(timers, time))
      == 1 + fewest_wake_ups(opening_after(timers, first.latest()))
  }

  if first.earliest > time {
    same_timers_need_the_same(
      opening_after(opening_after(timers, time), first.latest()),
      opening_after(timers, first.latest()),
    )
  }
}

proof fn deadlines_by_division(ticks: Int, period: Int) {
  claim if period > 0 and ticks > 0 { deadlines_in(ticks, period) == (ticks - 1) / period + 1 }
  decreases max(ticks, 0)

  if 0 < period < ticks { deadlines_by_division(ticks - period, period) }
}

proof fn fewer_ticks_hold_no_more(fewer: Int, more: Int, period: Int) {
  require fewer <= more
  claim deadlines_in(fewer, period) <= deadlines_in(more, period)
  decreases max(more, 0)

  if period > 0 and fewer > 0 {
    fewer_ticks_hold_no_more(fewer - period, more - period, period)
  }
}

spec fn most_repeats(own: [Waiting], ticks: Int) -> Int {
  own.sum(timer => deadlines_in(ticks, timer.period))
}

// A span that has no timer's next deadline holds only repeats, and all of them if it comes last.
proof fn only_repeats_are_held(own: [Waiting], span: Span) {
  require every timer in own { not span.has(timer.latest()) }
  claim held_by(own, span) <= most_repeats(own, span.end - span.start)
  claim if every timer in own { timer.latest() < span.start } {
    held_by(own, span) == most_repeats(own, span.end - span.start)
  }

  prove one_shots(own, span, false).is_empty() and one_shots(own, span, true).is_empty()
  prove every timer in own {
    repeats_held(timer, span) <= deadlines_in(span.end - span.start, timer.period)
  } by {
    fewer_ticks_hold_no_more(
      span.end - max(timer.latest(), span.start),
      span.end - span.start,
      timer.period,
    )
  }
}
