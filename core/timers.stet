// Timers as programs ask for them, and as they wait to be fired.

// The end of the clock. It's low enough that three times can be added up in 64 bits.
export const max_time = 1 << 61

// A moment or a length of time, in the caller's ticks.
pub type Time = Int where 0 <= it <= max_time

// The number that the caller knows a program by.
pub type Program = u32

// A request to be fired at some time from `earliest` to `latest`, both included.
pub data Timer {
  program: Program,
  // The program's own number for this timer.
  id: u64,
  earliest: Int,
  latest: Int,
  // The window repeats every `period` ticks until the timer is canceled. 0 means that it doesn't.
  period: Int,
  // A network chore waits for the radio to be on, and only turns it on at its deadline.
  uses_radio: Bool,
}

// A timer that has to be fired now.
pub data Firing {
  program: Program,
  id: u64,
  // The window that it's fired for.
  earliest: Int,
  latest: Int,
  // How many more of a repeating timer's windows have opened, which this firing stands for too.
  // It's 0 unless the caller woke up later than planned.
  merged: Int,
  uses_radio: Bool,
}

// An accepted timer, with the next window that it hasn't been fired for.
pub type Waiting {
  pub readonly program: Program,
  pub readonly id: u64,
  pub readonly earliest: Int,
  pub readonly width: Time,
  pub readonly period: Time,
  pub readonly uses_radio: Bool,
} where 0 <= earliest <= 2 * max_time, period == 0 or width < period

// A repeating timer's windows can't overlap, or one wake-up would use up two of them.
pub fn Timer.has_overlapping_windows(self) -> Bool {
  require 0 <= @earliest <= @latest

  0 < @period <= @latest - @earliest
}

pub fn Waiting.new(timer: Timer) -> Waiting {
  require 0 <= timer.earliest <= timer.latest <= max_time, 0 <= timer.period <= max_time
  require not timer.has_overlapping_windows()

  Timer { program, id, earliest, latest, period, uses_radio } = timer
  Waiting { program, id, earliest, width: latest - earliest, period, uses_radio }
}

pub fn Waiting.latest(self) -> Int { @earliest + @width }

pub fn Waiting.is_named(self, program: Program, id: u64) -> Bool {
  @program == program and @id == id
}

pub fn Waiting.can_fire(self, now: Time, has_radio: Bool) -> Bool {
  @earliest <= now and (has_radio or not @uses_radio)
}

// Returns what to tell the caller when the timer is fired at `now`.
pub fn Waiting.firing(self, now: Time) -> Firing {
  require @earliest <= now

  merged = if @period == 0 { 0 } else { (now - @earliest) / @period }
  Firing {
    program: @program,
    id: @id,
    earliest: @earliest,
    latest: @latest(),
    merged,
    uses_radio: @uses_radio,
  }
}

// Returns what's left of the timer once it's fired at `now`, which is the first of its windows that
// hasn't opened. That's a whole number of periods from the last one, and not from `now`.
pub fn Waiting.after_firing(self, now: Time) -> Waiting? {
  require @earliest <= now

  if @period == 0 { return none }
  Waiting { ..self, earliest: now - (now - @earliest) % @period + @period }
}

// Fires every timer whose window is open, since the phone is awake anyway. Network chores stay
// behind, unless the radio is there to be used or one of them has reached its deadline.
pub fn fire_open(edit waiting: List<Waiting>, now: Time, is_radio_ready: Bool) -> List<Firing> {
  claim every timer in waiting { timer.latest() > now }
  claim if is_radio_ready {
    every timer in waiting { timer.earliest > now }
  }

  has_radio = is_radio_ready or waiting.any(timer => timer.uses_radio and timer.latest() <= now)
  var fired = List<Firing>(), left = List<Waiting>()
  for timer in waiting {
    if timer.can_fire(now, has_radio) {
      fired.push(timer.firing(now))
      if timer.after_firing(now) is some(next) { left.push(next) }
    } else {
      left.push(timer)
    }
  }

  waiting = left
  fired
}
