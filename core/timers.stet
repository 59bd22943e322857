// Timers as programs ask for them, and as they wait to be fired.

// The end of the clock. It's low enough that three times can be added up in 64 bits.
export const max_time = 1 << 61

// A moment or a length of time, in the caller's ticks.
pub type Time = Int where 0 <= it <= max_time

// The number that the caller knows a program by.
pub type Program = u32

// A request to be fired at some time from `earliest` to `latest`, both included.
pub data Timer {
  program: Program,
  // The program's own number for this timer.
  id: u64,
  earliest: Int,
  latest: Int,
}

// A timer that has to be fired now, and the window that it's fired for.
pub data Firing { program: Program, id: u64, earliest: Int, latest: Int }

pub fn Timer.is_named(self, program: Program, id: u64) -> Bool { @program == program and @id == id }

pub fn Timer.firing(self) -> Firing {
  Firing { program: @program, id: @id, earliest: @earliest, latest: @latest }
}
