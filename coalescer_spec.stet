// The terms that the claims in coalescer.stet use. They're written to be plain, and no build runs
// them.

part of coalescer

spec fn Event.uses_radio(self) -> Bool { self is :interrupt(Cause { uses_radio: true, .. }) }

// The wake-ups on battery that a program's timers have caused in a span.
spec fn Phone.past_wake_ups(self, program: Program, span: Span) -> Int {
  @past.count(wake_up => wake_up.is_for(program, span))
}

spec fn Phone.as_woken_at(self, time: Int) -> PastWakeUp {
  PastWakeUp { time, waiting: @waiting, planned: @planned, rationer: @rationer }
}

// Says that the caller is told the planned time, and that some program answers for it.
spec fn Phone.is_rationed(self, plan: Plan) -> Bool {
  plan.wake_at == @planned?.time
    and if @planned is some(next) {
      planner.is_answered_for(next, @waiting, @meter, @rationer)
    } else {
      true
    }
}

// Says that a plan fires nothing before its window opens, and plans no sleep past a deadline or a
// due standby timer, nor one so deep that the phone couldn't be back in time.
spec fn Phone.is_safe(self, plan: Plan) -> Bool {
  (every firing in plan.fire { firing.earliest <= @meter.now })
    and @misses_nothing_due(plan)
    and @strands_no_timer(plan)
    and @can_be_back_in_time(plan)
}

spec fn Phone.misses_nothing_due(self, plan: Plan) -> Bool {
  (every timer in @waiting {
    timer.is_on_standby
      or (plan.wake_at is some(time) and @meter.now < time <= timer.earliest + timer.width)
  })
    and every tick: Int {
      if tick > @meter.now and is_any_due(@waiting, @rationer, tick) {
        plan.wake_at is some(time) and @meter.now < time <= tick
      }
    }
}

// The phone never goes to sleep for good on work that's waiting, unless its program's ration is 0.
spec fn Phone.strands_no_timer(self, plan: Plan) -> Bool {
  plan.wake_at is not none or every timer in @waiting { @rationer.ration_of(timer.program) == 0 }
}

// Says that a call fired just the open timers among `waiting`. On battery, chores are only among
// them within one tail of the radio's last other use, which may be this call's.
spec fn Phone.has_served(
  self,
  before: Phone,
  waiting: [Waiting],
  plan: Plan,
  caller_used_radio: Bool,
) -> Bool {
  now = @meter.now
  has_radio = @meter.is_charging or caller_used_radio or before.has_radio_for(waiting, now)
  is_other_use = caller_used_radio or any timer in waiting {
    timer.uses_radio
      and timer.can_fire(now, has_radio)
      and (@meter.is_charging
        or not timer.is_on_standby
        or is_due(timer, waiting, before.rationer, now))
  }

  is_served(waiting, @waiting, plan.fire, now, has_radio)
    and @meter.other_use_at == if is_other_use { some(now) } else { before.meter.other_use_at }
}

spec fn Phone.has_radio_for(self, waiting: [Waiting], now: Int) -> Bool {
  @meter.follows_other_use(now) or any timer in waiting {
    timer.uses_radio
      and (is_due(timer, waiting, @rationer, now)
        or (not timer.is_on_standby and timer.earliest <= now and @meter.has_radio_at(now)))
  }
}

spec fn Phone.can_be_back_in_time(self, plan: Plan) -> Bool {
  depth = @meter.device.depths.get(plan.depth) else return false
  if plan.wake_at is some(time) { @meter.now + depth.min_sleep <= time } else { true }
}

// Says that no depth that the phone could be back from costs less, with its wake-up. A sleep with
// no planned end is priced as one that's as long as the clock.
spec fn Phone.is_cheapest(self, plan: Plan) -> Bool {
  chosen = @meter.device.depths.get(plan.depth) else return false
  ticks = if plan.wake_at is some(time) { time - @meter.now } else { max_time }
  every other in @meter.device.depths {
    (plan.wake_at is not none and other.min_sleep > ticks)
      or chosen.power * ticks + chosen.wake_energy <= other.power * ticks + other.wake_energy
  }
}

// Says that the total has gone up by what the device spent since the last call, and that the next
// sleep will be counted at the depth that the caller is given.
spec fn Phone.has_counted_energy(self, before: Phone, plan: Plan, caller_used_radio: Bool) -> Bool {
  uses_radio = caller_used_radio or plan.fire.any(firing => firing.uses_radio)
  @meter.has_counted(before.meter, uses_radio) and @meter.depth == plan.depth
}

// Says that a wake-up on battery was counted once against each program that made the phone wake,
// in its own span, and that nothing else was counted.
spec fn Phone.has_counted_wake_up(self, before: Phone, cause: Program?) -> Bool {
  now = @meter.now
  is_counted = now > before.meter.now and not @meter.is_charging
  @rationer.ration == before.rationer.ration
    and @past == (if is_counted { before.past + [before.as_woken_at(now)] } else { before.past })
    and every program: Program {
      every span: Span {
        if @rationer.ration.has_span(span) and now < span.end {
          is_for_timers = before.is_due_for(program, now)
          is_culprit = cause == program or is_for_timers
          @rationer.counted(program, span)
              == before.rationer.counted(program, span)
                + Int(is_counted and span.has(now) and is_culprit)
            and @rationer.counted_for_timers(program, span)
              == before.rationer.counted_for_timers(program, span)
                + Int(is_counted and span.has(now) and is_for_timers)
        }
      }
    }
}

// Says that one of a program's timers is due, or an early wake-up that was planned for it.
spec fn Phone.is_due_for(self, program: Program, now: Int) -> Bool {
  (any timer in @waiting {
    timer.program == program and is_due(timer, @waiting, @rationer, now)
  }) or (@planned is some(next) and next.early_for == program and next.time <= now)
}

spec fn Phone.accepts_timer(self, timer: Timer) -> Bool {
  @accepts_offer(timer) and @can_afford(Waiting.new(timer))
}

spec fn Phone.accepts_offer(self, timer: Timer) -> Bool {
  0 <= timer.earliest <= timer.latest <= max_time
    and timer.latest >= @meter.now
    and (timer.period == 0 or timer.latest - timer.earliest < timer.period <= max_time)
    and (every other in @waiting { other.program != timer.program or other.id != timer.id })
    and @accepts_time(@meter.now)
}

// Only what's left of a timer after the call that sets it has to fit in the ration.
spec fn Phone.can_afford(self, timer: Waiting) -> Bool {
  now = @meter.now
  has_radio = @meter.is_charging or @has_radio_for(@waiting + [timer], now)
  if timer.remainder(now, has_radio) is some(rest) {
    @rationer.can_afford(rest, @waiting)
  } else {
    true
  }
}

spec fn Phone.accepts_time(self, now: Int) -> Bool {
  @meter.now <= now <= max_time and @meter.can_count_to(now)
}
