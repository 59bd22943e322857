// Combines programs' flexible timers into few wake-ups. The caller keeps the clock, reports what
// happens, and follows the Plan that each call returns.

// A panic would end the caller's process.
must only panic explicitly

part coalescer_step, coalescer_spec, coalescer_proofs

import ./core/delays { DelayLog, Delays }
import ./core/device { Device }
import ./core/history { PastWakeUp, is_early_for, stays_within_ration }
import ./core/ledger { Charge }
import ./core/meter { Meter }
import ./core/planner { WakeUp }
import ./core/radio_access { RadioAccess }
import ./core/ration { Ration, Rationer, Span, can_be_due_in, held_by, timers_of }
import ./core/standby { is_any_due, is_due }
import ./core/timers {
  Firing, Program, Time, Timer, Waiting, has_due_chore, is_served, left_after, max_time,
}

// What to do now. It replaces every earlier plan.
pub data Plan {
  // The timers to fire, in the order that they were set or offered.
  fire: List<Firing>,
  // How deeply to sleep, as a position in the device's `depths`.
  depth: Size,
  // When to be awake again, or none if no timer will be due.
  wake_at: Int?,
}

// What became of a timer that was offered.
pub data Offer {
  plan: Plan,
  // If it's false, the timer was accepted.
  is_on_standby: Bool,
}

// The energy that has been taken from the battery, who it's charged to, and whose work was delayed.
pub data Report {
  total: Int,
  // One for each program that has paid anything, by rising program number.
  charges: List<Charge>,
  // One for each program that has ever had a timer on standby, by rising program number.
  delays: List<Delays> = [],
}

// Why a call was refused. A call that's refused changes nothing, so the last plan still stands.
pub table Problem   | message: Str {
  no_shallow_depth  | "the device needs a first depth whose min_sleep is 0"
  bad_span          | "the ration's span has to be from 1 to the end of the clock"
  time_out_of_range | "a time is negative or past the end of the clock"
  clock_went_back   | "the time is before that of an earlier call"
  meter_full        | "the total energy might no longer fit in 64 bits"
  empty_window      | "the timer's latest time is before its earliest"
  windows_overlap   | "the timer's window is so wide that it reaches its next repeat"
  deadline_passed   | "the timer's latest time has passed"
  id_in_use         | "the program already has a timer with this id"
  over_ration       | "the timer could wake the phone more often than its program may"
  no_such_timer     | "the program has no timer with this id"
  ration_held       | "the program's accepted timers need a higher ration than that"
}

// Says in words why a call was refused.
export fn explain(problem: Problem) -> Str { problem.message }

// One phone's timers and energy.
pub type Phone {
  meter: Meter,
  rationer: Rationer,
  waiting: List<Waiting> = [],
  planned: WakeUp? = none,
  delays: DelayLog = DelayLog.new(),
  // Every wake-up on battery so far.
  past: ProofOnly<List<PastWakeUp>> = proof_only([]),
}
  // On battery, no program's timers, accepted or on standby, wake the phone more often than its
  // ration allows. Each wake-up is judged by the ration that `past` says the program had then.
  claim every program: Program {
    every span: Span {
      if @rationer.ration.has_span(span) { stays_within_ration(@past, program, span) }
    }
  }

  // For a program that has no ration of its own, the limit is the one that the phone was made with.
  // Unlike the claim above, this doesn't rely on the rations that `past` records.
  claim every program: Program {
    every span: Span {
      if @rationer.ration.has_span(span) and not @rationer.has_own_ration(program) {
        @past_wake_ups(program, span) <= @rationer.ration.wake_ups
      }
    }
  }

  // Those limits go on holding, since each ration has room for all that's waiting or planned, and
  // no wake-up has gone uncounted.
  claim @has_room_for_all(), @has_counted_past()

  // Every accepted deadline is still ahead, so there's always some time to sleep.
  claim every timer in @waiting { timer.is_on_standby or timer.latest() > @meter.now }
  claim if @meter.is_charging {
    every timer in @waiting { timer.earliest > @meter.now }
  }
  claim @rationer.counted_span <= @meter.now

  // Only `set_ration` changes a program's ration.
  claim every method except [set_ration] {
    every program: Program {
      @rationer.ration_of(program) == (old @rationer).ration_of(program)
        and @rationer.has_own_ration(program) == (old @rationer).has_own_ration(program)
    }
  }

// Starts at time 0, with the phone awake. Until there's a plan, it sleeps at the first depth.
export fn Phone.new(device: Device, ration: Ration) -> Phone fails Problem {
  claim fails == not (device.suits_every_sleep() and ration.is_valid())
  claim if succeeds {
    result.waiting.is_empty() and result.past.is_empty() and result.rationer.ration == ration
  }

  claim if succeeds {
    every program: Program {
      every span: Span { result.rationer.counted(program, span) == 0 }
    }
  }

  claim if succeeds {
    every program: Program {
      not result.rationer.has_own_ration(program)
        and result.rationer.ration_of(program) == ration.wake_ups
    }
  }

  claim if succeeds {
    meter = result.meter
    meter.device == device
      and meter.now == 0
      and meter.depth == 0
      and not meter.is_charging
      and meter.ledger.total == 0
      and meter.radio_used_at() is none
  }

  if not device.suits_every_sleep() { fail :no_shallow_depth }
  if not ration.is_valid() { fail :bad_span }
  Phone { meter: Meter.new(device), rationer: Rationer.new(ration) }
}

// Reports that the phone has woken up, normally at the last plan's `wake_at`.
export fn Phone.wake(edit self, now: Int) -> Plan fails Problem {
  claim if succeeds { @meter.now == now and @is_safe(result) }
  claim if succeeds { @has_served(old self, old @waiting, result, false) }
  claim if succeeds { @has_counted_energy(old self, result, false) }
  claim if succeeds { @has_counted_wake_up(old self, none) }
  claim if succeeds { @is_rationed(result) and @is_cheapest(result) }
  claim if succeeds { @meter.is_charging == old @meter.is_charging }
  claim if fails { identical(self, old self) }
  claim fails == not (old self).accepts_time(now)

  @step(@checked_wake_time(now), :alarm)
}

// Reports a wake-up that wasn't planned, and the program that it's for. If it wakes the phone on
// battery, it counts against that program's ration. One that uses the radio, such as an incoming
// message, lets network chores ride along.
export fn Phone.interrupt(edit self, now: Int, program: Program, uses_radio: Bool) -> Plan
    fails Problem {
  claim if succeeds { @meter.now == now and @is_safe(result) }
  claim if succeeds { @has_served(old self, old @waiting, result, uses_radio) }
  claim if succeeds { @has_counted_energy(old self, result, uses_radio) }
  claim if succeeds { @has_counted_wake_up(old self, program) }
  claim if succeeds { @is_rationed(result) and @is_cheapest(result) }
  claim if succeeds { @meter.is_charging == old @meter.is_charging }
  claim if fails { identical(self, old self) }
  claim fails == not (old self).accepts_time(now)

  @step(@checked_wake_time(now), :interrupt(Cause { program, uses_radio }))
}

// Reports that the charger was plugged in or pulled out, which wakes the phone. On the charger
// there's nothing to save, so each timer fires as soon as its window opens.
export fn Phone.set_charging(edit self, now: Int, is_charging: Bool) -> Plan fails Problem {
  claim if succeeds { @meter.now == now and @is_safe(result) }
  claim if succeeds { @has_served(old self, old @waiting, result, false) }
  claim if succeeds { @has_counted_energy(old self, result, false) }
  claim if succeeds { @has_counted_wake_up(old self, none) }
  claim if succeeds { @is_rationed(result) and @is_cheapest(result) }
  claim if succeeds { @meter.is_charging == is_charging }
  claim if fails { identical(self, old self) }
  claim fails == not (old self).accepts_time(now)

  @step(@checked_wake_time(now), :charging(is_charging))
}

// Accepts or refuses a timer. A program only runs while the phone is awake, so this happens at the
// time of the last wake-up. A timer that's already open may be among those to fire.
export fn Phone.set_timer(edit self, timer: Timer) -> Plan fails Problem {
  claim if succeeds { @meter.now == old @meter.now and @is_safe(result) }
  claim if succeeds {
    @has_served(old self, old @waiting + [Waiting.new(timer)], result, false)
  }

  claim if succeeds { @has_counted_energy(old self, result, false) }
  claim if succeeds { @has_counted_wake_up(old self, none) }
  claim if succeeds { @is_rationed(result) and @is_cheapest(result) }
  claim if succeeds { @meter.is_charging == old @meter.is_charging }
  claim if fails { identical(self, old self) }
  claim fails == not (old self).accepts_timer(timer)

  accepted = @checked_timer(timer)
  if not @is_within_ration(accepted) { fail :over_ration }
  @step(@checked_wake_time(@meter.now), :new_timer(accepted))
}

// Does what `set_timer` does, but puts a timer that doesn't fit the ration on standby. There it can
// ride along with other wake-ups, even after its latest time. From that time on, it also gets a
// wake-up of its own whenever its program has one to spare.
export fn Phone.offer_timer(edit self, timer: Timer) -> Offer fails Problem {
  claim if succeeds { result.is_on_standby == not (old self).accepts_timer(timer) }
  claim if succeeds { @meter.now == old @meter.now and @is_safe(result.plan) }
  claim if succeeds {
    added = if result.is_on_standby { Waiting.new(timer).on_standby() } else { Waiting.new(timer) }
    @has_served(old self, old @waiting + [added], result.plan, false)
  }

  claim if succeeds { @has_counted_energy(old self, result.plan, false) }
  claim if succeeds { @has_counted_wake_up(old self, none) }
  claim if succeeds { @is_rationed(result.plan) and @is_cheapest(result.plan) }
  claim if succeeds { @meter.is_charging == old @meter.is_charging }
  claim if fails { identical(self, old self) }
  claim fails == not (old self).accepts_offer(timer)

  offered = @checked_timer(timer)
  now = @checked_wake_time(@meter.now)
  is_on_standby = not @is_within_ration(offered)
  if is_on_standby { @delays.count_standby(timer.program) }
  plan = @step(now, :new_timer(if is_on_standby { offered.on_standby() } else { offered }))
  Offer { plan, is_on_standby }
}

// Removes a timer and all of its repeats, at the time of the last wake-up.
export fn Phone.cancel(edit self, program: Program, id: u64) -> Plan fails Problem {
  claim if succeeds {
    @meter.now == old @meter.now and @is_safe(result) and result.fire.is_empty()
  }

  claim @waiting == (old @waiting).filter(timer => timer.program != program or timer.id != id)
  claim if succeeds { @has_counted_energy(old self, result, false) }
  claim if succeeds { @has_counted_wake_up(old self, none) }
  claim if succeeds { @is_rationed(result) and @is_cheapest(result) }
  claim if succeeds { @meter.is_charging == old @meter.is_charging }
  claim if fails { identical(self, old self) }
  claim fails == (old @waiting).all(timer => timer.program != program or timer.id != id)

  canceled = @waiting.first_where(timer => timer.is_named(program, id)) else fail :no_such_timer
  @delays.count_canceled(canceled, @meter.now)
  @waiting.retain(timer => not timer.is_named(program, id))
  prove every other: Program {
    every span: Span {
      held_by(timers_of(other, @waiting), span) <= held_by(timers_of(other, old @waiting), span)
    }
  } by {
    ration.canceling_releases(old @waiting, program, id, other, span)
  }

  @plan([])
}

// Gives one program its own number of wake-ups in each span, from the present span on. Like a
// cancel, this happens at the time of the last wake-up, and fires nothing. A lower number is
// refused if it leaves no room for the timers that the program has had accepted.
export fn Phone.set_ration(edit self, program: Program, wake_ups: u32) -> Plan fails Problem {
  claim if succeeds { @rationer.ration_of(program) == wake_ups }
  claim every other: Program {
    if other != program {
      @rationer.ration_of(other) == (old @rationer).ration_of(other)
        and @rationer.has_own_ration(other) == (old @rationer).has_own_ration(other)
    }
  }

  claim if succeeds {
    @meter.now == old @meter.now and @is_safe(result) and result.fire.is_empty()
  }

  claim @waiting == old @waiting and identical(@delays, old @delays)
  claim @meter.has_same_charges(old @meter) and @meter.is_charging == old @meter.is_charging
  claim if succeeds { @has_counted_energy(old self, result, false) }
  claim if succeeds { @has_counted_wake_up(old self, none) }
  claim if succeeds { @is_rationed(result) and @is_cheapest(result) }
  claim if fails { identical(self, old self) }
  claim fails == not (old @rationer).can_give(program, wake_ups, old @waiting)

  if not @rationer.allows_ration(program, wake_ups, @waiting) { fail :ration_held }
  proof new_ration_has_room(self, program, wake_ups)

  // The program may no longer be able to afford an early wake-up that was planned for it.
  @planned = none
  @rationer.set_ration(program, wake_ups)
  @plan([])
}

// Returns the energy that has been spent up to `now`, each program's share, and how standby has
// delayed its work. This isn't a wake-up, so it costs nothing.
export fn Phone.report(self, now: Int) -> Report fails Problem {
  claim if succeeds { result.charges.sum(charge => charge.energy) == result.total }
  claim if succeeds {
    every charge in result.charges { charge.energy >= 0 }
  }

  claim if succeeds { result.total >= @meter.ledger.total }
  claim if succeeds { result.total == @meter.spent_by(now) }
  claim succeeds == (@meter.now <= now <= max_time and @meter.spent_by(now) <= Int.max_value())

  // However full the meter is, what it has counted can be read.
  claim if now == @meter.now { succeeds }

  time = @checked_time(now)
  if not @meter.can_sleep_to(time) { fail :meter_full }
  ledger = @meter.ledger_at(time)
  Report { total: ledger.total, charges: ledger.charges(), delays: @delays.report(@waiting, time) }
}

fn Phone.checked_timer(self, timer: Timer) -> Waiting fails Problem {
  if not (is_time(timer.earliest) and is_time(timer.latest) and is_time(timer.period)) {
    fail :time_out_of_range
  }

  if timer.latest < timer.earliest { fail :empty_window }
  if timer.has_overlapping_windows() { fail :windows_overlap }
  if timer.latest < @meter.now { fail :deadline_passed }
  if @waiting.any(other => other.is_named(timer.program, timer.id)) { fail :id_in_use }
  Waiting.new(timer)
}

fn Phone.checked_time(self, now: Int) -> Time fails Problem {
  time = Time.of(now) else fail :time_out_of_range
  if time < @meter.now { fail :clock_went_back }
  time
}

fn Phone.checked_wake_time(self, now: Int) -> Time fails Problem {
  time = @checked_time(now)
  if not @meter.can_count_to(time) { fail :meter_full }
  time
}

fn is_time(ticks: Int) -> Bool { 0 <= ticks <= max_time }

// A window that fires as it's set needs no wake-up, so only what's left after that is rationed.
fn Phone.is_within_ration(self, timer: Waiting) -> Bool {
  require timer.latest() >= @meter.now, not timer.is_on_standby
  claim result == @can_afford(timer)

  now = @meter.now
  has_radio = timer.is_open_chore(now) and @would_have_radio(timer)
  if timer.remainder(now, has_radio) is some(rest) {
    @rationer.allows(rest, @waiting)
  } else {
    true
  }
}

// Returns whether the call that accepted this open chore would have the radio.
fn Phone.would_have_radio(self, chore: Waiting) -> Bool {
  now = @meter.now

  // Copying the other timers is slow. They only matter if a standby chore among them is due, as it
  // may be if an earlier call at this time left its program a wake-up to spare.
  @has_radio_among([chore])
    or (@waiting.any(other => other.is_on_standby and other.latest() <= now)
      and @has_radio_among(@waiting + [chore]))
}

// Returns whether a call at the time of the last wake-up would have the radio, among these timers.
fn Phone.has_radio_among(self, waiting: [Waiting]) -> Bool {
  due = standby.due_at(waiting, @rationer, @meter.now)
  RadioAccess(waiting, due, @meter, @meter.now, @meter.is_charging, false).has_radio
}
