// Timers as programs ask for them, and as they wait to be fired.

// The end of the clock. It's low enough that three times can be added up in 64 bits.
export const max_time = 1 << 61

// A moment or a length of time, in the caller's ticks.
pub type Time = Int where 0 <= it <= max_time

// The number that the caller knows a program by.
pub type Program = u32

// A request to be fired at some time from `earliest` to `latest`, both included. If it's put on
// standby, it may be fired later than that, or never.
pub data Timer {
  program: Program,
  // The program's own number for this timer.
  id: u64,
  earliest: Int,
  latest: Int,
  // The window repeats every `period` ticks until the timer is canceled. 0 means that it doesn't.
  period: Int,
  // It's a network chore, which on battery waits for the radio to be on. An accepted one only
  // starts the radio at its deadline. One on standby does so from its latest time on, once its
  // program has a wake-up to spare.
  uses_radio: Bool,
}

// A timer that has to be fired now.
pub data Firing {
  program: Program,
  id: u64,
  // The window that it's fired for, which may be over if the caller is late or it's on standby.
  earliest: Int,
  latest: Int,
  // How many more of a repeating timer's windows have opened, which this firing stands for too.
  // It's 0 unless the caller woke up later than planned, or the timer is on standby.
  merged: Int,
  uses_radio: Bool,
}

// A timer that's accepted or on standby, with the next window that it hasn't been fired for.
pub type Waiting {
  pub readonly program: Program,
  pub readonly id: u64,
  pub readonly earliest: Int,
  pub readonly width: Time,
  pub readonly period: Time,
  pub readonly uses_radio: Bool,
  // It didn't fit the ration, so it holds none of it, and its latest time is no promise.
  pub readonly is_on_standby: Bool = false,
} where 0 <= earliest <= 2 * max_time, period == 0 or width < period

// A repeating timer's windows can't overlap, or one wake-up would use up two of them.
pub fn Timer.has_overlapping_windows(self) -> Bool {
  require 0 <= @earliest <= @latest

  0 < @period <= @latest - @earliest
}

pub spec fn Waiting.is_first_window_of(self, timer: Timer) -> Bool {
  @program == timer.program
    and @id == timer.id
    and @uses_radio == timer.uses_radio
    and @earliest == timer.earliest
    and @earliest + @width == timer.latest
    and @period == timer.period
}

pub fn Waiting.new(timer: Timer) -> Waiting {
  require 0 <= timer.earliest <= timer.latest <= max_time, 0 <= timer.period <= max_time
  require not timer.has_overlapping_windows()
  claim result.is_first_window_of(timer) and not result.is_on_standby

  Timer { program, id, earliest, latest, period, uses_radio } = timer
  Waiting { program, id, earliest, width: latest - earliest, period, uses_radio }
}

pub fn Waiting.on_standby(self) -> Waiting {
  claim result.is_on_standby
  claim every timer: Timer {
    result.is_first_window_of(timer) == @is_first_window_of(timer)
  }

  Waiting { ..self, is_on_standby: true }
}

pub fn Waiting.latest(self) -> Int { @earliest + @width }

pub fn Waiting.is_named(self, program: Program, id: u64) -> Bool {
  @program == program and @id == id
}

pub fn Waiting.is_accepted_for(self, program: Program) -> Bool {
  @program == program and not @is_on_standby
}

pub fn Waiting.is_open_chore(self, now: Int) -> Bool { @uses_radio and @earliest <= now }

pub fn Waiting.can_fire(self, now: Time, has_radio: Bool) -> Bool {
  @earliest <= now and (has_radio or not @uses_radio)
}

// Returns what to tell the caller at a wake-up, or none if the timer has to go on waiting.
fn Waiting.firing(self, now: Time, has_radio: Bool) -> Firing? {
  claim (result is none) == (now < @earliest or (@uses_radio and not has_radio))
  claim if result is some(firing) {
    firing.program == @program
      and firing.id == @id
      and firing.uses_radio == @uses_radio
      and firing.earliest == @earliest
      and firing.latest == @earliest + @width
  }

  // It only stands for windows that have opened.
  claim if result is some(firing) {
    firing.merged >= 0 and @earliest + firing.merged * @period <= now
  }

  if not @can_fire(now, has_radio) { return none }
  merged = if @period == 0 { 0 } else { (now - @earliest) / @period }
  Firing {
    program: @program,
    id: @id,
    earliest: @earliest,
    latest: @latest(),
    merged,
    uses_radio: @uses_radio,
  }
}

// Returns what's left of the timer after a wake-up.
pub fn Waiting.remainder(self, now: Time, has_radio: Bool) -> Waiting? {
  // A timer that isn't fired stays as it is, and one that doesn't repeat is fired once.
  claim if @firing(now, has_radio) is none { result == self }
  claim if @firing(now, has_radio) is not none { (result is none) == (@period == 0) }

  // A repeat moves on by exactly the windows that were fired, whenever that happened.
  claim if @firing(now, has_radio) is some(firing) and result is some(next) {
    next.earliest == @earliest + (firing.merged + 1) * @period and next.earliest > now
  }

  claim if result is some(next) {
    next.program == @program
      and next.id == @id
      and next.uses_radio == @uses_radio
      and next.width == @width
      and next.period == @period
      and next.is_on_standby == @is_on_standby
  }

  if not @can_fire(now, has_radio) { return self }
  if @period == 0 { return none }
  Waiting { ..self, earliest: now - (now - @earliest) % @period + @period }
}

// Says that a wake-up dealt with each timer once, as `firing` and `remainder` claim, and that it
// made nothing up.
pub spec fn is_served(
  before: [Waiting],
  after: [Waiting],
  fired: [Firing],
  now: Time,
  has_radio: Bool,
) -> Bool {
  fired == before.filter_map(timer => timer.firing(now, has_radio))
    and after == left_after(before, now, has_radio)
}

pub spec fn left_after(waiting: [Waiting], now: Time, has_radio: Bool) -> [Waiting] {
  waiting.filter_map(timer => timer.remainder(now, has_radio))
}

// Says that an accepted chore's deadline has come.
pub spec fn has_due_chore(waiting: [Waiting], now: Time) -> Bool {
  any timer in waiting {
    timer.uses_radio and not timer.is_on_standby and timer.latest() <= now
  }
}

// Fires every timer whose window is open, since the phone is awake anyway. Network chores stay
// behind, unless the radio is there to be used.
pub fn fire_open(edit waiting: List<Waiting>, now: Time, has_radio: Bool) -> List<Firing> {
  proved require has_radio or not has_due_chore(waiting, now)
  claim is_served(old waiting, waiting, result, now, has_radio)
  claim every firing in result { firing.earliest <= now }
  claim every timer in waiting { timer.is_on_standby or timer.latest() > now }
  claim if has_radio {
    every timer in waiting { timer.earliest > now }
  }

  fired = waiting.filter_map(timer => timer.firing(now, has_radio))
  waiting = waiting.filter_map(timer => timer.remainder(now, has_radio))
  fired
}
