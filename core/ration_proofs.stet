// Lemmas about the wake-ups that timers hold.

part of ration

// No schedule serves the timers with fewer, so a program is never refused over a wasteful count.
pub proof fn no_schedule_has_fewer(timers: [Waiting], schedule: [Int]) {
  require every timer in timers {
    any time in schedule { timer.earliest <= time <= timer.earliest + timer.width }
  }

  claim fewest_wake_ups(timers) <= schedule.size
  decreases timers.size

  if timers.size > 0 {
    deadline = first_deadline(timers)
    no_schedule_has_fewer(opening_after(timers, deadline), schedule.filter(time => time > deadline))
  }
}

proof fn fewer_timers_need_no_more(part: [Waiting], whole: [Waiting]) {
  require every timer in part { whole.has(timer) }
  claim fewest_wake_ups(part) <= fewest_wake_ups(whole)
  decreases whole.size

  if part.size > 0 {
    fewer_timers_need_no_more(
      opening_after(part, first_deadline(part)),
      opening_after(whole, first_deadline(whole)),
    )
  }
}

proof fn same_timers_need_the_same(a: [Waiting], b: [Waiting]) {
  require every timer in a { b.has(timer) }, every timer in b { a.has(timer) }
  claim fewest_wake_ups(a) == fewest_wake_ups(b)

  fewer_timers_need_no_more(a, b)
  fewer_timers_need_no_more(b, a)
}

// Of the timers that open after `time`, the one that's due first costs one wake-up.
proof fn first_deadline_takes_one(timers: [Waiting], time: Int, first: Waiting) {
  require timers.has(first)
  require if first.earliest > time {
    every timer in timers { timer.earliest <= time or first.latest() <= timer.latest() }
  }

  claim if first.earliest > time {
    fewest_wake_ups(opening_after(timers, time))
      == 1 + fewest_wake_ups(opening_after(timers, first.latest()))
  }

  if first.earliest > time {
    same_timers_need_the_same(
      opening_after(opening_after(timers, time), first.latest()),
      opening_after(timers, first.latest()),
    )
  }
}

proof fn deadlines_by_division(ticks: Int, period: Int) {
  claim if period > 0 and ticks > 0 { deadlines_in(ticks, period) == (ticks - 1) / period + 1 }
  decreases max(ticks, 0)

  if 0 < period < ticks { deadlines_by_division(ticks - period, period) }
}

proof fn fewer_ticks_hold_no_more(fewer: Int, more: Int, period: Int) {
  require fewer <= more
  claim deadlines_in(fewer, period) <= deadlines_in(more, period)
  decreases max(more, 0)

  if period > 0 and fewer > 0 {
    fewer_ticks_hold_no_more(fewer - period, more - period, period)
  }
}

// A span that has no timer's next deadline holds only repeats, and all of them if it comes last.
proof fn only_repeats_are_held(own: [Waiting], span: Span) {
  require every timer in own { not span.has(timer.latest()) }
  claim held_outside_groups(own, span) <= most_repeats(own, span.end - span.start)
  claim if every timer in own { timer.latest() < span.start } {
    held_outside_groups(own, span) == most_repeats(own, span.end - span.start)
  }
}

spec fn slots_of(own: [Waiting], span_ticks: Int) -> [Slot] {
  opaque
  own.filter_map(timer => slot_of(timer, span_ticks))
}

proof fn slots_by_timer(own: [Waiting], span: Span) {
  claim every slot: Slot {
    slots_held(own, span).count_of(slot) == own.count(timer => slot_held(timer, span) == slot)
  }

  claim every slot: Slot {
    slots_of(own, span.ticks()).count_of(slot)
      == own.count(timer => slot_of(timer, span.ticks()) == slot)
  }

  if own.last() is some(last) {
    rest = own[..own.size - 1]
    slots_by_timer(rest, span)
  }
}

proof fn last_span_holds_every_slot(own: [Waiting], span: Span) {
  claim held_by_groups(slots_held(own, span)) <= held_by_groups(slots_of(own, span.ticks()))
  claim if every timer in own { timer.latest() < span.end } {
    slots_held(own, span) == slots_of(own, span.ticks())
  }

  slots_by_timer(own, span)
  groups.emptier_slots_hold_no_more(slots_held(own, span), slots_of(own, span.ticks()))
}

// A repeating timer can be due in endlessly many spans. It's enough to look at those that have a
// deadline now, and at one that's so distant that it holds every repeat.
proof fn these_spans_decide(
  rationer: Rationer,
  first_span: Int,
  budget: Budget,
  own: [Waiting],
  starts: [Int],
) {
  spec ration = rationer.ration
  spec repeats = most_repeats(own, ration.span) + held_by_groups(slots_of(own, ration.span))

  require rationer.counted_span <= first_span
  require any timer in own { rationer.span_of(timer.latest()) == first_span }
  require every other in own { starts.has(rationer.span_of(other.latest())) }
  require every start in starts { ration.has_span(rationer.span_from(start)) }

  spec fits = every span: Span {
    if ration.has_span(span) and span.start >= first_span {
      rationer.left_of(budget, own, span) >= 0
    }
  }

  claim fits
    == (repeats <= budget.wake_ups and every start in starts {
      start < first_span or rationer.left_of(budget, own, rationer.span_from(start)) >= 0
    })

  prove every span: Span {
    if ration.has_span(span) and span.start >= first_span and not starts.has(span.start) {
      span.start != rationer.counted_span and held_by(own, span) <= repeats
    }
  } by {
    only_repeats_are_held(own, span)
    last_span_holds_every_slot(own, span)
  }

  distant = rationer.span_from(4 * max_time * ration.span)
  prove ration.has_span(distant) and distant.start >= 4 * max_time > first_span

  // That span holds every repeat and nothing else, so all the repeats have to fit.
  only_repeats_are_held(own, distant)
  last_span_holds_every_slot(own, distant)
}

// The timers whose next deadlines are in the spans that begin at `starts`.
spec fn Rationer.due_in(self, own: [Waiting], starts: [Int]) -> [Waiting] {
  own.filter(timer => starts.has(@span_of(timer.latest())))
}

// A span holds what its own timers do, and all the repeats of those that are due before it.
proof fn earlier_timers_hold_every_repeat(own: [Waiting], span: Span) {
  require span.start < span.end

  spec due = own.filter(timer => span.has(timer.latest()))
  spec earlier = own.filter(timer => timer.latest() < span.start)
  claim held_outside_groups(own, span)
    == held_outside_groups(due, span) + most_repeats(earlier, span.end - span.start)

  same_timers_need_the_same(one_shots(own, span, false), one_shots(due, span, false))
  same_timers_need_the_same(one_shots(own, span, true), one_shots(due, span, true))
}

// So the spans can be taken in order, with a running total of the earlier timers' repeats.
proof fn next_span_adds_its_own(rationer: Rationer, own: [Waiting], starts: [Int], at: Int) {
  require 0 <= at < starts.size
  require every i in 0..starts.size {
    every j in 0..i { starts[j] < starts[i] }
  }

  require every timer in own { starts.has(rationer.span_of(timer.latest())) }
  require rationer.ration.has_span(rationer.span_from(starts[at]))

  spec ticks = rationer.ration.span
  spec span = rationer.span_from(starts[at])
  spec due = own.filter(timer => rationer.span_of(timer.latest()) == starts[at])
  spec earlier = most_repeats(rationer.due_in(own, starts[..at]), ticks)
  claim held_outside_groups(own, span) == held_outside_groups(due, span) + earlier
  claim most_repeats(rationer.due_in(own, starts[..at + 1]), ticks)
    == earlier + most_repeats(due, ticks)
  claim 0 <= most_repeats(due, ticks) <= most_repeats(own, ticks) - earlier

  prove due == own.filter(timer => span.has(timer.latest()))
  prove rationer.due_in(own, starts[..at]) == own.filter(timer => timer.latest() < span.start)
  earlier_timers_hold_every_repeat(own, span)
}

// Says that these are the slots of the timers that are due in the spans that begin at `starts`.
spec fn Rationer.are_slots_due_in(self, slots: [Slot], own: [Waiting], starts: [Int]) -> Bool {
  opaque
  every slot: Slot {
    slots.count_of(slot)
      == @due_in(own, starts).count(timer => slot_of(timer, @ration.span) == slot)
  }
}

proof fn earlier_timers_hold_their_slots(own: [Waiting], span: Span, ticks: Int, slot: Slot) {
  require ticks == span.ticks() > 0

  spec due = own.filter(timer => span.has(timer.latest()))
  spec earlier = own.filter(timer => timer.latest() < span.start)
  spec begun = own.filter(timer => timer.latest() < span.end)
  spec held = slots_held(own, span).count_of(slot)
  claim held
    == slots_held(due, span).count_of(slot) + earlier.count(timer => slot_of(timer, ticks) == slot)
  claim held == begun.count(timer => slot_of(timer, ticks) == slot)

  slots_by_timer(due, span)
  slots_by_timer(own, span)
  if own.last() is some(last) {
    rest = own[..own.size - 1]
    prove own == rest + [last]
    earlier_timers_hold_their_slots(rest, span, ticks, slot)
    slots_by_timer(rest, span)
    slots_by_timer(rest.filter(timer => span.has(timer.latest())), span)
  }
}

// The same goes for the slots of the earlier timers.
proof fn next_span_adds_its_slots(
  rationer: Rationer,
  own: [Waiting],
  starts: [Int],
  at: Int,
  earlier: [Slot],
) {
  require 0 <= at < starts.size
  require every i in 0..starts.size {
    every j in 0..i { starts[j] < starts[i] }
  }

  require every timer in own { starts.has(rationer.span_of(timer.latest())) }
  require rationer.ration.has_span(rationer.span_from(starts[at]))
  require rationer.are_slots_due_in(earlier, own, starts[..at])

  spec span = rationer.span_from(starts[at])
  spec due = own.filter(timer => rationer.span_of(timer.latest()) == starts[at])
  spec begun = earlier + slots_held(due, span)
  claim rationer.are_slots_due_in(begun, own, starts[..at + 1])
  claim held_by_groups(begun) == held_by_groups(slots_held(own, span))

  prove due == own.filter(timer => span.has(timer.latest()))
  prove rationer.due_in(own, starts[..at]) == own.filter(timer => timer.latest() < span.start)
  prove rationer.due_in(own, starts[..at + 1]) == own.filter(timer => timer.latest() < span.end)
  prove every slot: Slot {
    begun.count_of(slot) == slots_held(own, span).count_of(slot)
      and begun.count_of(slot) == rationer.due_in(own, starts[..at + 1])
        .count(timer => slot_of(timer, rationer.ration.span) == slot)
  } by {
    earlier_timers_hold_their_slots(own, span, rationer.ration.span, slot)
  }

  groups.emptier_slots_hold_no_more(begun, slots_held(own, span))
  groups.emptier_slots_hold_no_more(slots_held(own, span), begun)
}

proof fn every_span_adds_every_slot(
  rationer: Rationer,
  own: [Waiting],
  starts: [Int],
  begun: [Slot],
) {
  require every timer in own { starts.has(rationer.span_of(timer.latest())) }
  require rationer.are_slots_due_in(begun, own, starts)

  spec all = slots_of(own, rationer.ration.span)
  claim held_by_groups(begun) == held_by_groups(all)

  slots_by_timer(own, rationer.span_from(0))
  groups.emptier_slots_hold_no_more(begun, all)
  groups.emptier_slots_hold_no_more(all, begun)
}

// A timer stays in its slot, since it moves on by whole periods.
proof fn firing_keeps_the_slot(timer: Waiting, now: Time, has_radio: Bool, span_ticks: Int) {
  claim if timer.remainder(now, has_radio) is some(next) {
    slot_of(next, span_ticks) == slot_of(timer, span_ticks)
  }

  if timer.remainder(now, has_radio) is some(next)
      and next != timer
      and is_in_group(timer, span_ticks) {
    whole_periods_keep_the_offset(
      timer.latest(),
      (now - timer.earliest) / timer.period + 1,
      timer.period,
      span_ticks,
    )
  }
}

proof fn whole_periods_keep_the_offset(time: Int, periods: Int, period: Int, span_ticks: Int) {
  require time >= 0, periods >= 0, period > 0, span_ticks > 0, period % span_ticks == 0
  claim (time + periods * period) / span_ticks * span_ticks % period
    == time / span_ticks * span_ticks % period

  spans = period / span_ticks
  prove (time + periods * spans * span_ticks) / span_ticks == time / span_ticks + periods * spans
}

proof fn span_decides_the_slot(ration: Ration, timer: Waiting, span: Span) {
  require ration.has_span(span), span.has(timer.latest())
  claim if slot_held(timer, span) is some(slot) {
    slot.period == timer.period and slot.offset == span.start % timer.period
  }
}

proof fn firing_releases_slot(timer: Waiting, now: Time, has_radio: Bool, span: Span, slot: Slot) {
  require has_radio or not timer.uses_radio or timer.latest() > now
  claim if timer.remainder(now, has_radio) is some(next) and slot_held(next, span) == slot {
    slot_held(timer, span) == slot and not (timer.latest() <= now and span.has(timer.latest()))
  }

  firing_keeps_the_slot(timer, now, has_radio, span.ticks())
}

proof fn waking_releases_slot(
  waiting: [Waiting],
  now: Time,
  has_radio: Bool,
  program: Program,
  span: Span,
  slot: Slot,
) {
  require has_radio or not has_due_chore(waiting, now)
  claim timers_of(program, left_after(waiting, now, has_radio))
        .count(timer => slot_held(timer, span) == slot)
      + Int(any timer in waiting {
        slot_held(timer, span) == slot
          and timer.is_accepted_for(program)
          and timer.latest() <= now
          and span.has(timer.latest())
      })
    <= timers_of(program, waiting).count(timer => slot_held(timer, span) == slot)

  if waiting.last() is some(last) {
    rest = waiting[..waiting.size - 1]
    prove waiting == rest + [last]
    waking_releases_slot(rest, now, has_radio, program, span, slot)
    if not last.is_on_standby { firing_releases_slot(last, now, has_radio, span, slot) }
  }
}

// Once a span has begun, the only timers that hold a slot in it are those that are due in it, and
// they coincide. So a group holds less when one of them fires.
proof fn waking_releases_groups(
  ration: Ration,
  waiting: [Waiting],
  now: Time,
  has_radio: Bool,
  program: Program,
  span: Span,
) {
  require ration.has_span(span)
  require has_radio or not has_due_chore(waiting, now)

  spec left = timers_of(program, left_after(waiting, now, has_radio))
  spec before = slots_held(timers_of(program, waiting), span)
  spec after = slots_held(left, span)
  claim held_by_groups(after) + Int(any timer in waiting {
    is_in_group(timer, span.ticks())
      and timer.is_accepted_for(program)
      and timer.latest() <= now
      and span.has(timer.latest())
  }) <= held_by_groups(before)

  slots_by_timer(timers_of(program, waiting), span)
  slots_by_timer(left, span)
  prove every slot: Slot { after.count_of(slot) <= before.count_of(slot) } by {
    waking_releases_slot(waiting, now, has_radio, program, span, slot)
  }

  groups.emptier_slots_hold_no_more(after, before)
  if waiting.first_where(
    timer => is_in_group(timer, span.ticks())
      and timer.is_accepted_for(program)
      and timer.latest() <= now
      and span.has(timer.latest())
  ) is some(due) and slot_held(due, span) is some(last) {
    span_decides_the_slot(ration, due, span)
    waking_releases_slot(waiting, now, has_radio, program, span, last)
    prove every timer in left { timer.latest() > now }
    prove every timer in left {
      if slot_held(timer, span) is some(slot) { slot.period != last.period or slot == last }
    }

    groups.last_slot_releases(after, before, last)
  }
}

proof fn firing_releases_repeats(timer: Waiting, now: Time, has_radio: Bool, span: Span) {
  require has_radio or not timer.uses_radio or timer.latest() > now
  claim if timer.remainder(now, has_radio) is some(next) {
    repeats_held(next, span) + Int(
      not is_in_group(timer, span.ticks()) and timer.latest() <= now and span.has(timer.latest())
    ) <= repeats_held(timer, span)
  }

  if timer.remainder(now, has_radio) is some(next) and next != timer {
    ticks = span.end - max(next.latest(), span.start)
    fewer_ticks_hold_no_more(ticks, span.end - max(timer.latest(), span.start), timer.period)
    if span.has(timer.latest()) {
      fewer_ticks_hold_no_more(ticks, span.end - timer.latest() - timer.period, timer.period)
    }
  }
}

proof fn waking_releases_repeats(
  waiting: [Waiting],
  now: Time,
  has_radio: Bool,
  program: Program,
  span: Span,
) {
  require has_radio or not has_due_chore(waiting, now)
  claim timers_of(program, left_after(waiting, now, has_radio))
        .sum(timer => repeats_held(timer, span))
      + Int(any timer in waiting {
        timer.period > 0
          and not is_in_group(timer, span.ticks())
          and timer.is_accepted_for(program)
          and timer.latest() <= now
          and span.has(timer.latest())
      })
    <= timers_of(program, waiting).sum(timer => repeats_held(timer, span))

  if waiting.last() is some(last) {
    rest = waiting[..waiting.size - 1]
    prove waiting == rest + [last]
    waking_releases_repeats(rest, now, has_radio, program, span)
    if not last.is_on_standby { firing_releases_repeats(last, now, has_radio, span) }
  }
}

proof fn waking_releases_one_shots(
  waiting: [Waiting],
  now: Time,
  has_radio: Bool,
  program: Program,
  span: Span,
  uses_radio: Bool,
) {
  require has_radio or not has_due_chore(waiting, now)

  spec before = one_shots(timers_of(program, waiting), span, uses_radio)
  spec after = one_shots(timers_of(program, left_after(waiting, now, has_radio)), span, uses_radio)
  claim fewest_wake_ups(after) + Int(any timer in before { timer.latest() <= now })
    <= fewest_wake_ups(before)

  prove every timer in after { before.has(timer) }
  if any timer in before { timer.latest() <= now } {
    fewer_timers_need_no_more(after, opening_after(before, first_deadline(before)))
  } else {
    fewer_timers_need_no_more(after, before)
  }
}

// After a wake-up, a program's timers hold no more than before, and less if one of them was due.
pub proof fn waking_releases(
  ration: Ration,
  waiting: [Waiting],
  now: Time,
  has_radio: Bool,
  program: Program,
  span: Span,
) {
  require ration.has_span(span)
  require has_radio or not has_due_chore(waiting, now)
  claim held_by(timers_of(program, left_after(waiting, now, has_radio)), span)
      + Int(has_due_timer(waiting, program, span, now))
    <= held_by(timers_of(program, waiting), span)

  waking_releases_groups(ration, waiting, now, has_radio, program, span)
  waking_releases_repeats(waiting, now, has_radio, program, span)
  waking_releases_one_shots(waiting, now, has_radio, program, span, false)
  waking_releases_one_shots(waiting, now, has_radio, program, span, true)
}

pub proof fn other_spans_hold_no_more(
  waiting: [Waiting],
  timer: Waiting,
  program: Program,
  span: Span,
) {
  require not timer.is_accepted_for(program) or not can_be_due_in(timer, span)
  claim held_by(timers_of(program, waiting + [timer]), span)
    == held_by(timers_of(program, waiting), span)

  prove slots_held(timers_of(program, waiting + [timer]), span)
    == slots_held(timers_of(program, waiting), span)
}

pub proof fn canceling_releases(
  waiting: [Waiting],
  owner: Program,
  id: u64,
  program: Program,
  span: Span,
) {
  spec before = timers_of(program, waiting)
  spec after = timers_of(program, waiting.filter(timer => not timer.is_named(owner, id)))
  claim held_by(after, span) <= held_by(before, span)

  slots_by_timer(before, span)
  slots_by_timer(after, span)
  groups.emptier_slots_hold_no_more(slots_held(after, span), slots_held(before, span))
  fewer_timers_need_no_more(one_shots(after, span, false), one_shots(before, span, false))
  fewer_timers_need_no_more(one_shots(after, span, true), one_shots(before, span, true))
}

proof fn same_slot_coincides(ration: Ration, a: Waiting, b: Waiting) {
  require is_in_group(a, ration.span), a.period == b.period
  claim (slot_of(a, ration.span) == slot_of(b, ration.span)) == ration.coincide(a, b)

  x = a.latest() / ration.span * ration.span
  y = b.latest() / ration.span * ration.span
  same_remainders(x, y, a.period)
}

proof fn same_remainders(a: Int, b: Int, period: Int) {
  require a >= 0, b >= 0, period > 0
  claim (a % period == b % period) == ((a - b) % period == 0)
}

// A program whose timers are all in one group holds no more than coincide with one of them.
proof fn one_group_holds_those_that_coincide(
  ration: Ration,
  own: [Waiting],
  timer: Waiting,
  span: Span,
) {
  require ration.has_span(span), own.has(timer), is_in_group(timer, ration.span)
  require every one in own { one.period == timer.period }
  claim any one in own {
    held_by(own, span) <= own.count(other => ration.coincide(one, other))
  }

  slots = slots_held(own, span)
  prove held_outside_groups(own, span) == 0
  groups.one_group_holds_one_slot(slots, timer.period)
  slots_by_timer(own, span)
  prove every one in own {
    if slot_held(one, span) is some(slot) {
      slots.count_of(slot) <= own.count(other => ration.coincide(one, other))
    }
  } by {
    prove every other in own {
      (slot_of(one, ration.span) == slot_of(other, ration.span)) == ration.coincide(one, other)
    } by {
      same_slot_coincides(ration, one, other)
    }
  }
}

proof fn spread_out_timers_fit(rationer: Rationer, timer: Waiting, waiting: [Waiting]) {
  require not timer.is_on_standby
  claim if rationer.is_spread_out(timer, waiting) { rationer.can_afford(timer, waiting) }

  if rationer.is_spread_out(timer, waiting) {
    own = timers_of(timer.program, waiting + [timer])
    prove every span: Span {
      if rationer.ration.has_span(span) and can_be_due_in(timer, span) {
        rationer.left_for(timer.program, waiting + [timer], span) >= 0
      }
    } by {
      one_group_holds_those_that_coincide(rationer.ration, own, timer, span)
    }
  }
}

// Timers hold nothing in a span that ends before their deadlines.
pub proof fn later_timers_hold_nothing(own: [Waiting], span: Span) {
  require every timer in own { timer.latest() >= span.end }
  claim held_by(own, span) == 0

  prove slots_held(own, span).is_empty()
}
