// The wake-ups on battery that have happened, for claims about the ration. No build stores them.

import ./planner { WakeUp }
import ./ration { Rationer, Span, has_due_timer }
import ./standby { is_due }
import ./timers { Program, Waiting }

// One wake-up, with the timers, the plan and the rations as they were when it came.
pub spec data PastWakeUp { time: Int, waiting: List<Waiting>, planned: WakeUp?, rationer: Rationer }

// Says that it met one of the program's deadlines in the span, that it was planned in the span to
// catch the radio for the program, or that one of its standby timers was due as it came in the
// span. So it belongs to the span that it was due in, even if the caller was late.
pub spec fn PastWakeUp.is_for(self, program: Program, span: Span) -> Bool {
  has_due_timer(@waiting, program, span, @time)
    or (is_early_for(@planned, program, span) and @planned is some(early) and early.time <= @time)
    or (span.has(@time) and any timer in @waiting {
      timer.program == program and timer.is_on_standby and is_due(timer, @waiting, @rationer, @time)
    })
}

// Says that none of a program's wake-ups in a span took it over the ration that it had at the time.
pub spec fn stays_within_ration(past: [PastWakeUp], program: Program, span: Span) -> Bool {
  last = past.last() else return true
  stays_within_ration(past[..past.size - 1], program, span)
    and (not last.is_for(program, span)
      or past.count(wake_up => wake_up.is_for(program, span)) <= last.rationer.ration_of(program))
}

pub spec fn is_early_for(planned: WakeUp?, program: Program, span: Span) -> Bool {
  planned is some(next) and next.early_for == program and span.has(next.time)
}
