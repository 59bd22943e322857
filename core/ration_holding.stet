// Works out how much of a ration one program's accepted timers hold, span by span.

part of ration

// Goes through one program's spans in order. Each then needs only the timers whose next deadlines
// are in it, and running totals for those of the earlier spans.
data SpanWalk {
  // The slots of the timers so far that are in groups.
  begun: Groups = Groups(),
  // What the other repeating timers so far hold in each later span.
  repeats: i128 = 0,
  // The same, without those of the span that the walk is in.
  earlier_repeats: u32 = 0,
} where repeats >= 0

// Moves on to the span that begins at `start`, and takes in the timers that are `due` there. A walk
// has to stop once repeats alone are over any ration. It's inline since it runs for every span.
inline fn SpanWalk.enter(edit self, rationer: Rationer, due: [Waiting], start: Int) {
  proved require @repeats <= u32.max_value()
  claim @begun.slots == old @begun.slots + slots_held(due, rationer.span_from(start))
  claim @earlier_repeats == old @repeats
  claim @repeats == old @repeats + most_repeats(due, rationer.ration.span)

  @begun.add(rationer.slots_in(due, start))
  @earlier_repeats = u32(@repeats)
  @repeats += rationer.repeats_per_span(due)
}

// Returns whether the span that was just entered leaves `spare` wake-ups of a budget.
fn SpanWalk.leaves(
  edit self,
  spare: u32,
  rationer: Rationer,
  budget: Budget,
  due: [Waiting],
  start: Int,
) -> Bool {
  @begun.fit_in(rationer.room_for_groups(budget, due, start) - @earlier_repeats - spare)
}

// Returns whether a program's own timers fit in a budget, in every span from the one that begins at
// `first_span`. That has to have one of their deadlines.
fn Rationer.fits_from(self, first_span: Int, budget: Budget, own: [Waiting]) -> Bool {
  proved require @counted_span <= first_span
  proved require any timer in own { @span_of(timer.latest()) == first_span }
  claim result == every span: Span {
    if @ration.has_span(span) and span.start >= first_span { @left_of(budget, own, span) >= 0 }
  }

  // They have to fit in each span that has a deadline now, and in all the others, which hold only
  // repeats.
  repeats = @repeats_per_span(own)
  by_span = own.group_by(other => @span_of(other.latest()))
  starts = by_span.keys().sorted()
  prove every other in own { starts.has(@span_of(other.latest())) }
  prove every start in starts { by_span.has(start) and @ration.has_span(@span_from(start)) }
  proof these_spans_decide(self, first_span, budget, own, starts)
  if repeats > budget.wake_ups { return false }

  var walk = SpanWalk {}
  for at, start in starts {
    invariant walk.repeats == most_repeats(@due_in(own, starts[..at]), @ration.span)
    invariant walk.repeats <= repeats
    invariant @are_slots_due_in(walk.begun.slots, own, starts[..at])
    invariant every done in starts[..at] {
      done < first_span or @left_of(budget, own, @span_from(done)) >= 0
    }

    due = by_span.get(start) else panic("each key has a group")
    prove due == own.filter(other => @span_of(other.latest()) == start)
    proof next_span_adds_its_own(self, own, starts, at)
    proof next_span_adds_its_slots(self, own, starts, at, walk.begun.slots)
    walk.enter(self, due, start)
    if start >= first_span and not walk.leaves(0, self, budget, due, start) { return false }
  }

  proof every_span_adds_every_slot(self, own, starts, walk.begun.slots)
  walk.begun.fit_in(budget.wake_ups - repeats)
}

// Returns whether a program's own timers leave it `spare` wake-ups in the span that begins at
// `start`. For just one span, that's quicker than sorting them into spans for a SpanWalk.
fn Rationer.leaves(self, spare: u32, program: Program, own: [Waiting], start: Int) -> Bool {
  spec span = @span_from(start)
  claim result == (@ration_of(program) - @counted(program, span) - held_by(own, span) >= spare)

  var begun = Groups(@slots_in(own, start))
  begun.fit_in(@room_for_groups(@budget_of(program), own, start) - spare)
}

// Returns the slots that timers hold in the span that begins at `start`.
fn Rationer.slots_in(self, own: [Waiting], start: Int) -> List<Slot> {
  claim result == slots_held(own, @span_from(start))

  end = i128(start) + @ration.span
  own.filter_map(timer => {
    if timer.latest() >= end or not @is_grouped(timer) { return none }
    Slot { period: timer.period, offset: @span_of(timer.latest()) % timer.period }
  })
}

fn Rationer.is_grouped(self, timer: Waiting) -> Bool {
  timer.period > 0 and timer.period % @ration.span == 0
}

// Returns how much of a budget would be left in the span that begins at `start`, once the timers
// that are in no group had caused all that they could.
fn Rationer.room_for_groups(self, budget: Budget, own: [Waiting], start: Int) -> i128 {
  spec span = @span_from(start)
  claim result == @unused(budget, span) - held_outside_groups(own, span)
  claim result > -(1 << 126)  // So a caller can take more from it.

  end = i128(start) + @ration.span
  used = if start == @counted_span { budget.used } else { 0 }
  repeats = own.sum(timer => @repeats_in(timer, end - max(timer.latest(), start)))

  // A wake-up for a local timer doesn't serve a network chore, so the two kinds are counted apart.
  due = own.filter(timer => timer.period == 0 and start <= timer.latest() < end)
  local = wake_ups_needed(due.filter(timer => not timer.uses_radio))
  network = wake_ups_needed(due.filter(timer => timer.uses_radio))
  prove repeats == own.sum(timer => repeats_held(timer, span))
  proof same_timers_need_the_same(
    due.filter(timer => not timer.uses_radio),
    one_shots(own, span, false),
  )
  proof same_timers_need_the_same(due.filter(timer => timer.uses_radio), one_shots(own, span, true))
  i128(budget.wake_ups) - used - repeats - local - network
}

// Returns what the repeating timers that are in no group hold in each span after their own.
fn Rationer.repeats_per_span(self, own: [Waiting]) -> i128 {
  claim result == most_repeats(own, @ration.span)
  claim 0 <= result < 1 << 126  // So a caller can add to it.

  own.sum(timer => @repeats_in(timer, @ration.span))
}

// Returns the most deadlines that a repeating timer can have in `ticks`. It's 0 for a timer that's
// in a group, or doesn't repeat.
fn Rationer.repeats_in(self, timer: Waiting, ticks: i128) -> i128 {
  claim result == lone_repeats(timer, ticks, @ration.span)

  proof deadlines_by_division(ticks, timer.period)
  if timer.period == 0 or ticks <= 0 or @is_grouped(timer) { return 0 }
  (ticks - 1) / timer.period + 1
}

// Returns the fewest wake-ups that serve all of these windows.
fn wake_ups_needed(take timers: List<Waiting>) -> Size {
  claim result == fewest_wake_ups(old timers)

  spec given = timers
  timers.sort_by(timer => timer.latest())
  var count: Size = 0, last_wake_up = -1
  for at, timer in timers {
    invariant every done in timers[..at] { done.earliest <= last_wake_up }
    invariant count + fewest_wake_ups(opening_after(given, last_wake_up)) == fewest_wake_ups(given)

    proof first_deadline_takes_one(given, last_wake_up, timer)
    if timer.earliest > last_wake_up { (count, last_wake_up) = (count + 1, timer.latest()) }
  }

  count
}
