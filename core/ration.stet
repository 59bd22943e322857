// Limits how often each program wakes the phone. An accepted deadline has to be kept, so a timer is
// only accepted if its program could afford it even with no other wake-up to share.

import ./timers { Program, Time, Waiting, max_time }

// Each program may cause `wake_ups` wake-ups in each span of `span` ticks, counting from time 0.
pub data Ration { wake_ups: u32, span: Int }

pub fn Ration.is_valid(self) -> Bool { 1 <= @span <= max_time }

pub type Rationer {
  ration: Ration,
  // The start of the span that `caused` is for.
  counted_span: Int = 0,
  caused: Map<Program, Int> = Map(),
} where ration.is_valid()

pub fn Rationer.new(ration: Ration) -> Rationer {
  require ration.is_valid()

  Rationer { ration }
}

// Counts a wake-up against each of the programs that caused it.
pub fn Rationer.count(edit self, now: Time, programs: Set<Program>) {
  if @span_of(now) != @counted_span {
    @counted_span = @span_of(now)
    @caused.clear()
  }

  for program in programs { @caused.increment(program) }
}

// Returns whether a timer fits in its program's ration, beside the timers that are waiting.
pub fn Rationer.allows(self, timer: Waiting, waiting: [Waiting]) -> Bool {
  own = waiting.filter(other => other.program == timer.program) + [timer]
  first_span = @span_of(timer.latest())
  if timer.period == 0 { return @spare(timer.program, own, first_span) >= 0 }

  // A repeating timer has to fit in each later span that has a deadline now, and in all the others,
  // which hold only repeats.
  repeats = own.sum(other => repeats_in(other, @ration.span))
  spans = Set.of(own.map(other => @span_of(other.latest())))
  repeats <= @ration.wake_ups
    and spans.all(start => start < first_span or @spare(timer.program, own, start) >= 0)
}

// Returns whether a program can cause a wake-up at `time`, and still afford its waiting timers.
pub fn Rationer.has_spare(self, program: Program, waiting: [Waiting], time: Int) -> Bool {
  require time >= 0

  @spare(program, waiting.filter(timer => timer.program == program), @span_of(time)) > 0
}

// Returns the start of the span that `time` is in.
fn Rationer.span_of(self, time: Int) -> Int {
  require time >= 0

  time - time % @ration.span
}

// Returns how many wake-ups a program would have left in the span that begins at `start`, once its
// own timers had caused all that they could.
fn Rationer.spare(self, program: Program, own: [Waiting], start: Int) -> i128 {
  end = i128(start) + @ration.span
  caused = if start == @counted_span { @caused.get(program) else 0 } else { 0 }
  repeats = own.sum(timer => repeats_in(timer, end - max(timer.latest(), start)))

  // A wake-up for a local timer doesn't serve a network chore, so the two kinds are counted apart.
  due = own.filter(timer => timer.period == 0 and start <= timer.latest() < end)
  local = wake_ups_for(due.filter(timer => not timer.uses_radio))
  network = wake_ups_for(due.filter(timer => timer.uses_radio))
  i128(@ration.wake_ups) - caused - repeats - local - network
}

// Returns the most deadlines that a repeating timer can have in `ticks`, and 0 for any other timer.
fn repeats_in(timer: Waiting, ticks: i128) -> i128 {
  if timer.period == 0 or ticks <= 0 { 0 } else { (ticks - 1) / timer.period + 1 }
}

// Returns the fewest wake-ups that serve all of these windows.
fn wake_ups_for(take timers: List<Waiting>) -> Size {
  timers.sort_by(timer => timer.latest())
  var count: Size = 0, last_wake_up = -1
  for timer in timers {
    if timer.earliest > last_wake_up { (count, last_wake_up) = (count + 1, timer.latest()) }
  }

  count
}
