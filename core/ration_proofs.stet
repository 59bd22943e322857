// Lemmas about the wake-ups that timers hold.

part of ration

spec fn Rationer.span_from(self, start: Int) -> Span { Span { start, end: start + @ration.span } }

proof fn fewer_timers_need_no_more(part: [Waiting], whole: [Waiting]) {
  require every timer in part { whole.has(timer) }
  claim fewest_wake_ups(part) <= fewest_wake_ups(whole)
  decreases whole.size

  if part.size > 0 {
    fewer_timers_need_no_more(
      opening_after(part, first_deadline(part)),
      opening_after(whole, first_deadline(whole)),
    )
  }
}

proof fn same_timers_need_the_same(a: [Waiting], b: [Waiting]) {
  require every timer in a { b.has(timer) }, every timer in b { a.has(timer) }
  claim fewest_wake_ups(a) == fewest_wake_ups(b)

  fewer_timers_need_no_more(a, b)
  fewer_timers_need_no_more(b, a)
}

// Of the timers that open after `time`, the one that's due first costs one wake-up.
proof fn first_deadline_takes_one(timers: [Waiting], time: Int, first: Waiting) {
  require timers.has(first)
  require if first.earliest > time {
    every timer in timers { timer.earliest <= time or first.latest() <= timer.latest() }
  }

  claim if first.earliest > time {
    fewest_wake_ups(opening_after(timers, time))
      == 1 + fewest_wake_ups(opening_after(timers, first.latest()))
  }

  if first.earliest > time {
    same_timers_need_the_same(
      opening_after(opening_after(timers, time), first.latest()),
      opening_after(timers, first.latest()),
    )
  }
}

proof fn deadlines_by_division(ticks: Int, period: Int) {
  claim if period > 0 and ticks > 0 { deadlines_in(ticks, period) == (ticks - 1) / period + 1 }
  decreases max(ticks, 0)

  if 0 < period < ticks { deadlines_by_division(ticks - period, period) }
}

proof fn fewer_ticks_hold_no_more(fewer: Int, more: Int, period: Int) {
  require fewer <= more
  claim deadlines_in(fewer, period) <= deadlines_in(more, period)
  decreases max(more, 0)

  if period > 0 and fewer > 0 {
    fewer_ticks_hold_no_more(fewer - period, more - period, period)
  }
}

spec fn most_repeats(own: [Waiting], ticks: Int) -> Int {
  own.sum(timer => deadlines_in(ticks, timer.period))
}

// A span that has no timer's next deadline holds only repeats, and all of them if it comes last.
proof fn only_repeats_are_held(own: [Waiting], span: Span) {
  require every timer in own { not span.has(timer.latest()) }
  claim held_by(own, span) <= most_repeats(own, span.end - span.start)
  claim if every timer in own { timer.latest() < span.start } {
    held_by(own, span) == most_repeats(own, span.end - span.start)
  }
}

// A repeating timer can be due in endlessly many spans. It's enough to look at those that have a
// deadline now, and at one that's so distant that it holds every repeat.
proof fn these_spans_decide(rationer: Rationer, timer: Waiting, waiting: [Waiting], starts: [Int]) {
  spec ration = rationer.ration
  spec own = timers_of(timer.program, waiting + [timer])
  spec repeats = most_repeats(own, ration.span)

  require timer.period > 0, rationer.counted_span <= timer.latest()
  require every other in own { starts.has(rationer.span_of(other.latest())) }
  require every start in starts { ration.has_span(rationer.span_from(start)) }

  claim rationer.can_afford(timer, waiting)
    == (repeats <= ration.wake_ups and every start in starts {
      start < rationer.span_of(timer.latest())
        or rationer.left_for(timer.program, waiting + [timer], rationer.span_from(start)) >= 0
    })

  prove own.has(timer)
  prove every span: Span {
    if ration.has_span(span) and can_be_due_in(timer, span) and not starts.has(span.start) {
      rationer.counted(timer.program, span) == 0 and held_by(own, span) <= repeats
    }
  } by {
    only_repeats_are_held(own, span)
  }

  distant = rationer.span_from(4 * max_time * ration.span)
  prove ration.has_span(distant) and can_be_due_in(timer, distant) and distant.start >= 4 * max_time

  // That span holds every repeat and nothing else, so all the repeats have to fit.
  only_repeats_are_held(own, distant)
  prove if rationer.can_afford(timer, waiting) { repeats <= ration.wake_ups }
}

// The timers whose next deadlines are in the spans that begin at `starts`.
spec fn Rationer.due_in(self, own: [Waiting], starts: [Int]) -> [Waiting] {
  own.filter(timer => starts.has(@span_of(timer.latest())))
}

// A span holds what its own timers do, and all the repeats of those that are due before it.
proof fn earlier_timers_hold_every_repeat(own: [Waiting], span: Span) {
  require span.start < span.end

  spec due = own.filter(timer => span.has(timer.latest()))
  spec earlier = own.filter(timer => timer.latest() < span.start)
  claim held_by(own, span) == held_by(due, span) + most_repeats(earlier, span.end - span.start)

  same_timers_need_the_same(one_shots(own, span, false), one_shots(due, span, false))
  same_timers_need_the_same(one_shots(own, span, true), one_shots(due, span, true))
}

// So the spans can be taken in order, with a running total of the earlier timers' repeats.
proof fn next_span_adds_its_own(rationer: Rationer, own: [Waiting], starts: [Int], at: Int) {
  require 0 <= at < starts.size
  require every i in 0..starts.size {
    every j in 0..i { starts[j] < starts[i] }
  }

  require every timer in own { starts.has(rationer.span_of(timer.latest())) }
  require rationer.ration.has_span(rationer.span_from(starts[at]))

  spec ticks = rationer.ration.span
  spec span = rationer.span_from(starts[at])
  spec due = own.filter(timer => rationer.span_of(timer.latest()) == starts[at])
  spec earlier = most_repeats(rationer.due_in(own, starts[..at]), ticks)
  claim held_by(own, span) == held_by(due, span) + earlier
  claim most_repeats(rationer.due_in(own, starts[..at + 1]), ticks)
    == earlier + most_repeats(due, ticks)

  prove due == own.filter(timer => span.has(timer.latest()))
  prove rationer.due_in(own, starts[..at]) == own.filter(timer => timer.latest() < span.start)
  earlier_timers_hold_every_repeat(own, span)
}

proof fn firing_releases_repeats(timer: Waiting, now: Time, has_radio: Bool, span: Span) {
  require has_radio or not timer.uses_radio or timer.latest() > now
  claim if timer.remainder(now, has_radio) is some(next) {
    repeats_held(next, span) + Int(timer.latest() <= now and span.has(timer.latest()))
      <= repeats_held(timer, span)
  }

  if timer.remainder(now, has_radio) is some(next) and next != timer {
    ticks = span.end - max(next.latest(), span.start)
    fewer_ticks_hold_no_more(ticks, span.end - max(timer.latest(), span.start), timer.period)
    if span.has(timer.latest()) {
      fewer_ticks_hold_no_more(ticks, span.end - timer.latest() - timer.period, timer.period)
    }
  }
}

proof fn waking_releases_repeats(
  waiting: [Waiting],
  now: Time,
  has_radio: Bool,
  program: Program,
  span: Span,
) {
  require has_radio or not has_due_chore(waiting, now)
  claim timers_of(program, left_after(waiting, now, has_radio))
        .sum(timer => repeats_held(timer, span))
      + Int(any timer in waiting {
        timer.period > 0
          and timer.program == program
          and timer.latest() <= now
          and span.has(timer.latest())
      })
    <= timers_of(program, waiting).sum(timer => repeats_held(timer, span))

  if waiting.last() is some(last) {
    rest = waiting[..waiting.size - 1]
    prove waiting == rest + [last]
    waking_releases_repeats(rest, now, has_radio, program, span)
    firing_releases_repeats(last, now, has_radio, span)
  }
}

proof fn waking_releases_one_shots(
  waiting: [Waiting],
  now: Time,
  has_radio: Bool,
  program: Program,
  span: Span,
  uses_radio: Bool,
) {
  require has_radio or not has_due_chore(waiting, now)

  spec before = one_shots(timers_of(program, waiting), span, uses_radio)
  spec after = one_shots(timers_of(program, left_after(waiting, now, has_radio)), span, uses_radio)
  claim fewest_wake_ups(after) + Int(any timer in before { timer.latest() <= now })
    <= fewest_wake_ups(before)

  prove every timer in after { before.has(timer) }
  if any timer in before { timer.latest() <= now } {
    prove has_radio or not uses_radio
    prove every timer in after { timer.earliest > now }
    fewer_timers_need_no_more(after, opening_after(before, first_deadline(before)))
  } else {
    fewer_timers_need_no_more(after, before)
  }
}

// After a wake-up, a program's timers hold no more than before, and less if one of them was due.
pub proof fn waking_releases(
  waiting: [Waiting],
  now: Time,
  has_radio: Bool,
  program: Program,
  span: Span,
) {
  require has_radio or not has_due_chore(waiting, now)
  claim held_by(timers_of(program, left_after(waiting, now, has_radio)), span)
      + Int(has_due_timer(waiting, program, span, now))
    <= held_by(timers_of(program, waiting), span)

  waking_releases_repeats(waiting, now, has_radio, program, span)
  waking_releases_one_shots(waiting, now, has_radio, program, span, false)
  waking_releases_one_shots(waiting, now, has_radio, program, span, true)
}

pub proof fn other_spans_hold_no_more(
  waiting: [Waiting],
  timer: Waiting,
  program: Program,
  span: Span,
) {
  require timer.program != program or not can_be_due_in(timer, span)
  claim held_by(timers_of(program, waiting + [timer]), span)
    == held_by(timers_of(program, waiting), span)
}

pub proof fn canceling_releases(
  waiting: [Waiting],
  owner: Program,
  id: u64,
  program: Program,
  span: Span,
) {
  spec before = timers_of(program, waiting)
  spec after = timers_of(program, waiting.filter(timer => not timer.is_named(owner, id)))
  claim held_by(after, span) <= held_by(before, span)

  fewer_timers_need_no_more(one_shots(after, span, false), one_shots(before, span, false))
  fewer_timers_need_no_more(one_shots(after, span, true), one_shots(before, span, true))
}
