// Decides whether to wake before any deadline, so that chores can catch the radio while it's on.
// Unlike riding along, that's a wake-up of its own, and comes out of a ration.

import ./device { Radio }
import ./meter { Meter }
import ./planner { WakeUp }
import ./ration { Rationer }
import ./timers { Time, Waiting, max_time }

// Finds a wake-up that spares the radio its next start. That start would come at the first deadline
// of any accepted chore, and serve every one that's open by then. So all of those have to open
// while the radio is still on, or it would be started for the others anyway.
pub fn find(waiting: [Waiting], meter: Meter, rationer: Rationer, deadline: Int) -> WakeUp? {
  require not meter.is_radio_on(deadline)
  proved require every timer in waiting { timer.is_on_standby or timer.latest() > meter.now }

  chores = waiting.filter(timer => timer.uses_radio and not timer.is_on_standby)
  first_due = try chores.min_by(chore => chore.latest())
  var time = first_due.earliest
  for chore in chores {
    if chore.earliest <= first_due.latest() { time = max(time, chore.earliest) }
  }

  if time <= meter.now { return none }
  early = try Time.of(time)
  if not (meter.is_radio_on(early) and beats_waiting(waiting, meter, rationer, early)) {
    return none
  }

  // Without this, a program could keep the phone awake with a chain of early wake-ups.
  own = waiting.filter(timer => timer.is_accepted_for(first_due.program))
  if not rationer.has_spare(first_due.program, own, time) { return none }
  WakeUp { time, early_for: first_due.program }
}

// Returns whether it's better to wake at `time` than to wait.
fn beats_waiting(waiting: [Waiting], meter: Meter, rationer: Rationer, time: Time) -> Bool {
  require time > meter.now
  proved require every timer in waiting { timer.is_on_standby or timer.latest() > meter.now }

  forecast = Forecast { rationer, holders: waiting }
  needs = forecast.needs_of(waiting, meter.now)

  // A standby chore that's due by then will wake the phone and use the radio anyway.
  if needs.any(need => need.due <= time) { return false }

  needs_left = forecast.needs_of(waiting.filter_map(timer => timer.remainder(time, true)), time)
  wake_ups = Outlook(time, needs, needs_left)
  radio_uses = Outlook(time, for_radio(needs), for_radio(needs_left))
  if not saves_energy(wake_ups, radio_uses, meter) { return false }

  // That saving isn't trusted for a repeating chore whose next window would ride along after
  // waiting. Waking early would shift its later firings too, at a cost that isn't known.
  not would_repeat_ride_along(waiting, radio_uses, meter.device.radio)
}

// Returns whether the sleeps and the radio together cost less with the early wake-up than without.
// That counts the sleep after it, which may be too short to go deep, and the radio's next use,
// which a later start might have left it on for.
fn saves_energy(wake_ups: Outlook, radio_uses: Outlook, meter: Meter) -> Bool {
  require wake_ups.early > meter.now

  device = meter.device
  used_at = meter.radio_used_at() else panic("an early wake-up needs the radio to be on")
  for_sleeps = wake_ups.added_cost(meter.now, ticks => device.overhead(ticks))
  for_radio_uses = radio_uses.added_cost(used_at, ticks => device.radio.energy_for(ticks))
  for_sleeps + for_radio_uses < 0
}

// Returns whether waiting would let a local wake-up serve the next window of a chore that the early
// wake-up is for. It has to come in the tail that waiting starts, before the radio's next use.
fn would_repeat_ride_along(waiting: [Waiting], radio_uses: Outlook, radio: Radio) -> Bool {
  Outlook { early, first, next, .. } = radio_uses
  next_use = next else return false
  served = waiting.filter(timer => timer.is_open_chore(early) and not timer.is_on_standby)
  opens = served.filter_map(chore => chore.remainder(early, true)?.earliest).min() else return false
  just_before = Time.of(opens - 1) else return false
  waiting.any(timer => {
    if timer.uses_radio or timer.is_on_standby { return false }
    alarm = timer.remainder(just_before, true)?.latest() else return false
    alarm < next_use and alarm - first <= radio.tail
  })
}

// When the phone would be woken, or the radio used, by waking early and by waiting.
data Outlook {
  // Waking early serves the first needs at `early`, and waiting serves them at `first`.
  early: Time,
  first: Int,
  // When the first need that the early wake-up leaves is due, if it leaves any.
  next: Int?,
  // Waiting comes to `next` too, unless `first` serves all that's due then.
  does_next_come_anyway: Bool,
}
  where first > early,
    if next is some(due) { due > early and (not does_next_come_anyway or due > first) }

// `left` has the needs that there would still be after a wake-up at `early`.
fn Outlook.new(early: Time, needs: [Need], left: [Need]) -> Outlook {
  proved require every need in needs { need.due > early }, every need in left { need.due > early }

  first = soonest(needs) else panic("an early wake-up is for some chore")
  next = soonest(left)
  does_next_come_anyway = left.any(need => need.due == next and need.earliest > first)
  Outlook { early, first, next, does_next_come_anyway }
}

// Returns how much more waking early costs than waiting, as far as `next`. The needs were last
// served at `last`, and `cost_after` gives the cost of serving them so many ticks after the time
// before.
fn Outlook.added_cost(self, last: Int, cost_after: fn(Int) -> i128) -> i128 {
  cost = cost_after(@early - last) - cost_after(@first - last)
  next = @next else return cost
  spared = if @does_next_come_anyway { cost_after(next - @first) } else { 0 }
  cost + cost_after(next - @early) - spared
}

// A timer's window, with the tick when it would be due in place of its latest time.
data Need { earliest: Int, due: Int, uses_radio: Bool } where 0 <= earliest <= due

fn soonest(needs: [Need]) -> Int? { needs.min_by(need => need.due)?.due }

fn for_radio(needs: [Need]) -> List<Need> { needs.filter(need => need.uses_radio) }

// Foretells when timers would be due as the rations stand. So nothing more is counted, and the
// accepted timers among `holders` go on holding their part, even those that would have fired.
data Forecast { rationer: read Rationer, holders: [Waiting] }

// Returns when the accepted timers and the standby chores among `timers` would be due after `now`.
// It may leave out a standby chore that would be due after another.
fn Forecast.needs_of(self, timers: [Waiting], now: Time) -> List<Need> {
  proved require every timer in timers { timer.is_on_standby or timer.latest() > now }
  claim every need in result { need.due > now }

  var needs = timers.filter_map(timer => {
    if timer.is_on_standby { none } else { some(need_at(timer, timer.latest())) }
  })

  var hopeful = timers.filter(timer => {
    timer.is_on_standby and timer.uses_radio and @rationer.ration_of(timer.program) > 0
  })

  // Going through the programs is the slow part, and one that's soon due rules out most of them.
  first = hopeful.min_by(chore => chore.latest()) else return needs
  own = @holders.filter(timer => timer.is_accepted_for(first.program))
  limit = @due_tick(first, own, now) else max_time
  hopeful.retain(chore => chore.latest() <= limit)
  asking = hopeful.group_by(chore => chore.program)
  accepted = @holders.filter(timer => not timer.is_on_standby and asking.has(timer.program))
  by_program = accepted.group_by(timer => timer.program)
  for program, chores in asking {
    oldest = chores.min_by(chore => chore.latest()) else panic("a group has a chore")
    due = @due_tick(oldest, by_program.get(program) else [], now) else continue
    for chore in chores {
      if chore.latest() <= due { needs.push(need_at(chore, due)) }
    }
  }

  needs
}

// Returns when a standby timer would be due after `now`, beside its program's `own` accepted ones.
fn Forecast.due_tick(self, timer: Waiting, own: [Waiting], now: Time) -> Time? {
  @rationer.first_spare(timer.program, own, max(timer.latest(), now + 1))
}

fn need_at(timer: Waiting, due: Int) -> Need {
  require due >= timer.earliest

  Need { earliest: timer.earliest, due, uses_radio: timer.uses_radio }
}
