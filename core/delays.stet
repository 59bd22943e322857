// Keeps track of how much standby has delayed each program's work.

import ./timers { Program, Time, Waiting }

// What has become of one program's standby timers.
pub data Delays {
  program: Program,
  // How many of its timers have been put on standby.
  standby: Int = 0,
  // How many of their firings came after the latest time of the window that they were fired for.
  late: Int = 0,
  // How many are still waiting, with a latest time before the report's time.
  overdue: Int = 0,
  // The most ticks past its latest time of any such firing or overdue timer, or of one as it was
  // canceled, or 0.
  longest_delay: Int = 0,
}

// Its entries leave out the overdue timers, which depend on the time of a report.
pub type DelayLog { by_program: Map<Program, Delays> = Map() }

pub fn DelayLog.new() -> DelayLog { DelayLog {} }

fn DelayLog.entry(edit self, program: Program) -> edit Delays {
  @by_program.get_or_insert(program, Delays { program })
}

pub fn DelayLog.count_standby(edit self, program: Program) { @entry(program).standby += 1 }

// Counts the standby timers that a wake-up is about to fire late.
pub fn DelayLog.count_late(edit self, waiting: [Waiting], now: Time, has_radio: Bool) {
  if @by_program.is_empty() { return }
  for timer in waiting {
    if is_overdue(timer, now) and timer.can_fire(now, has_radio) {
      edit entry = @entry(timer.program)
      entry.late += 1
      entry.longest_delay = max(entry.longest_delay, now - timer.latest())
    }
  }
}

// A standby timer that's given up is neither late nor overdue, but its wait was a delay.
pub fn DelayLog.count_canceled(edit self, timer: Waiting, now: Time) {
  if is_overdue(timer, now) {
    edit entry = @entry(timer.program)
    entry.longest_delay = max(entry.longest_delay, now - timer.latest())
  }
}

// Returns an entry for each program that has ever had a timer on standby, by rising number.
pub fn DelayLog.report(self, waiting: [Waiting], now: Time) -> List<Delays> {
  var log = copy self
  for timer in waiting {
    if is_overdue(timer, now) {
      edit entry = log.entry(timer.program)
      entry.overdue += 1
      entry.longest_delay = max(entry.longest_delay, now - timer.latest())
    }
  }

  log.by_program.values().sorted_by(entry => entry.program)
}

fn is_overdue(timer: Waiting, now: Time) -> Bool { timer.is_on_standby and timer.latest() < now }
