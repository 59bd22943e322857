// Compares what the phone does with other schedules that it could have followed.

import random
import /coalescer { Phone }
import /core/device { Depth, Device, Radio }
import /core/ration { Ration }
import /core/timers { Timer }

const last_tick = 10

type Tick = Int where 1 <= it <= last_tick
data Window { one_end: Tick, other_end: Tick }

fn Window.earliest(self) -> Int { min(@one_end, @other_end) }
fn Window.latest(self) -> Int { max(@one_end, @other_end) }

// Returns the size of the smallest set of ticks that has one in every window.
fn fewest_ticks(windows: [Window]) -> Int {
  var best = last_tick
  for choice in 0..(1 << last_tick) {
    var ticks = List<Int>()
    for bit in 0..last_tick {
      if ((choice >> bit) & 1) == 1 { ticks.push(bit + 1) }
    }

    if windows.all(window => ticks.any(tick => window.earliest() <= tick <= window.latest())) {
      best = min(best, ticks.size)
    }
  }

  best
}

// Its sleeps and wake-ups cost nothing, and by default nor does its radio.
fn free_phone(limit: Ration, radio: Radio = Radio { start_energy: 0, power: 0, tail: 0 }) -> Phone {
  depth = Depth { power: 0, wake_energy: 0, min_sleep: 0 }
  Phone.new(Device { depths: [depth], radio }, limit)
}

data Outcome { refused: Int = 0, wake_ups: Int = 0, radio_starts: Int = 0 }

// Sets one program's timers, and follows the plans until they've all fired.
fn run(windows: [Window], uses_radio: Bool, allowed: Int) -> Outcome {
  // Only starting the radio costs anything, so the total counts its starts.
  radio = Radio { start_energy: 1, power: 0, tail: 2 }
  var phone = free_phone(Ration { wake_ups: u32(allowed), span: 100 }, radio)

  var outcome = Outcome {}, wake_at: Int? = none
  for id, window in windows {
    (earliest, latest) = (window.earliest(), window.latest())
    timer = Timer { program: 1, id: u64(id), earliest, latest, period: 0, uses_radio }
    plan = phone.set_timer(timer) catch :over_ration {
      outcome.refused += 1
      continue
    }

    wake_at = plan.wake_at
  }

  while wake_at is some(time) {
    outcome.wake_ups += 1
    wake_at = phone.wake(time).wake_at
  }

  Outcome { ..outcome, radio_starts: phone.report(last_tick).total }
}

test "local timers take the fewest wake-ups that they can" (windows: List<Window>) {
  expect run(windows, false, 99) == Outcome { wake_ups: fewest_ticks(windows) }
}

test "chores start the radio no more often than they need to use it" (windows: List<Window>) {
  outcome = run(windows, true, 99)
  expect outcome.refused == 0 and outcome.radio_starts <= fewest_ticks(windows)
}

test "one-shot timers are refused only if they can't fit the ration" (
  windows: List<Window>,
  uses_radio: Bool,
) {
  needed = fewest_ticks(windows)
  outcome = run(windows, uses_radio, needed)
  expect outcome.refused == 0 and outcome.wake_ups <= needed
  if needed > 0 { expect run(windows, uses_radio, needed - 1).refused > 0 }
}

// Sets one program's timers with room to spare, and follows the plans until `end`. Returns the most
// wake-ups that any span had.
fn busiest_span(timers: [Timer], span: Int, end: Int) -> Int {
  var phone = free_phone(Ration { wake_ups: 99, span })
  var plan = phone.wake(0), wake_ups = Map<Int, Int>()
  for timer in timers { plan = phone.set_timer(timer) }
  while plan.wake_at is some(time) and time < end {
    wake_ups.increment(time / span)
    plan = phone.wake(time)
  }

  wake_ups.values().max() else 0
}

test "alarms with one period of whole spans are refused only if they'd exceed the ration" (
  seed: u64,
) {
  var rng = random.new(seed)
  limit = Ration { wake_ups: u32(rng.below(4)), span: 1 + rng.below(10) }
  period = limit.span * (1 + rng.below(7))
  var phone = free_phone(limit), accepted = List<Timer>()
  for id in 0..20 {
    time = 1 + rng.below(3 * period)

    // Two alarms that ring at the same tick share a wake-up, which the ration doesn't allow for.
    if accepted.any(other => (other.latest - time) % period == 0) { continue }
    timer = Timer { ..exactly_at(time, id, rng.below(2) == 0), period }
    if busiest_span(accepted + [timer], limit.span, 5 * period) <= limit.wake_ups {
      _ = phone.set_timer(timer)
      accepted.push(timer)
    } else {
      expect phone.set_timer(timer) fails :over_ration
    }
  }
}

// It has just used the radio, at time 0.
fn phone_with_radio_on(hardware: Device) -> Phone {
  var phone = Phone.new(hardware, Ration { wake_ups: 99, span: 150 })
  _ = phone.interrupt(0, 2, true)
  phone
}

// Sets one more chore and follows the plans. Returns all that the phone has spent by `end`.
fn energy_with(take phone: Phone, chore: Timer, end: Int) -> Int {
  var plan = phone.set_timer(chore)
  while plan.wake_at is some(time) and time <= end { plan = phone.wake(time) }
  phone.report(end).total
}

fn exactly_at(time: Int, id: Int, uses_radio: Bool) -> Timer {
  Timer { program: 1, id: u64(id), earliest: time, latest: time, period: 0, uses_radio }
}

// Its radio's tail is 30 ticks.
fn any_device(edit rng: random.Rng) -> Device {
  var depths = List<Depth>()
  for at in 0..1 + rng.below(4) {
    (power, wake_energy) = (u32(rng.below(20)), u32(rng.below(50)))
    depths.push(Depth { power, wake_energy, min_sleep: u64(rng.below(1 + 30 * at)) })
  }

  (start_energy, power) = (u32(rng.below(200)), u32(rng.below(8)))
  Device { depths, radio: Radio { start_energy, power, tail: 30 } }
}

test "a chore that may go early never costs more than one that has to wait" (seed: u64) {
  var rng = random.new(seed)
  for _ in 0..50 {
    var phone = phone_with_radio_on(any_device(edit rng))
    for id in 0..rng.below(4) {
      _ = phone.set_timer(exactly_at(1 + rng.below(100), id, false))
    }

    // The chore opens while the radio is on, and is due after it's off.
    waits = exactly_at(31 + rng.below(70), 9, true)
    may_go_early = Timer { ..waits, earliest: 1 + rng.below(30) }
    expect energy_with(phone, may_go_early, 200) <= energy_with(phone, waits, 200)
  }
}

// Sets a few local or network timers with exact times, some of which repeat.
fn set_exact_timers(edit phone: Phone, edit rng: random.Rng) {
  for id in 0..rng.below(5) {
    period = if rng.below(4) == 0 { 20 + rng.below(100) } else { 0 }
    _ = phone.set_timer(Timer { ..exactly_at(1 + rng.below(160), id, rng.below(2) == 0), period })
  }
}

fn any_chore(edit rng: random.Rng) -> Timer {
  earliest = 1 + rng.below(45)
  (latest, period) = (earliest + rng.below(100), 150 * rng.below(3))
  Timer { program: 3, id: 0, earliest, latest, period, uses_radio: true }
}

fn expect_no_loss_by_waking_early(take phone: Phone, chore: Timer) {
  // Runs are compared just after a use of the radio, so that none has a tail still to pay for.
  end = 1199
  _ = phone.set_timer(exactly_at(end, 9, true))
  _ = phone.set_ration(chore.program, 2)
  if_it_may_go_early = energy_with(phone, chore, end)

  // A chore has to wait if its deadline holds all of its program's ration.
  _ = phone.set_ration(chore.program, 1)
  expect if_it_may_go_early <= energy_with(phone, chore, end)
}

test "waking early for one chore, among exact timers of both kinds, never costs more" (seed: u64) {
  var rng = random.new(seed)
  for _ in 0..50 {
    var phone = phone_with_radio_on(any_device(edit rng))
    set_exact_timers(edit phone, edit rng)
    expect_no_loss_by_waking_early(phone, any_chore(edit rng))
  }
}

test "waking early never costs more among standby chores that are due at exact times" (seed: u64) {
  var rng = random.new(seed)
  for _ in 0..50 {
    var phone = phone_with_radio_on(any_device(edit rng))
    set_exact_timers(edit phone, edit rng)
    _ = phone.set_ration(4, 0)
    for id in 0..1 + rng.below(3) {
      period = if rng.below(4) == 0 { 20 + rng.below(100) } else { 0 }
      chore = Timer { ..exactly_at(1 + rng.below(160), id, true), program: 4, period }
      expect phone.offer_timer(chore).is_on_standby
    }

    _ = phone.set_ration(4, 99)
    expect_no_loss_by_waking_early(phone, any_chore(edit rng))
  }
}

test "waking early never costs more for a chore whose windows are less than a tail apart" (
  seed: u64,
) {
  var rng = random.new(seed)
  for _ in 0..50 {
    var phone = phone_with_radio_on(any_device(edit rng))
    for id in 0..1 + rng.below(4) {
      timer = exactly_at(130 + rng.below(50), id, rng.below(4) == 0)
      _ = phone.set_timer(Timer { ..timer, period: 150 * rng.below(4) })
    }

    (earliest, latest) = (1 + rng.below(15), 149 - rng.below(15))
    chore = Timer { program: 3, id: 0, earliest, latest, period: 150, uses_radio: true }
    expect_no_loss_by_waking_early(phone, chore)
  }
}
