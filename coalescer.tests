import ./core/device { Depth, Radio }

// ---- Helpers that make timers ----

const day = 86_400
const week = 7 * day

fn once(id: u64, earliest: Int, latest: Int, program: Program = 1) -> Timer {
  Timer { program, id, earliest, latest, period: 0, uses_radio: false }
}

fn chore(id: u64, earliest: Int, latest: Int, program: Program = 1) -> Timer {
  Timer { ..once(id, earliest, latest, program), uses_radio: true }
}

fn Timer.repeating(self, period: Int) -> Timer { Timer { ..self, period } }

// Its id is its time.
fn alarm(time: Int, period: Int = 0) -> Timer { once(u64(time), time, time).repeating(period) }

fn game(program: Program = 4) -> Timer { once(1, 60, 70, program).repeating(60) }

// ---- Helpers that make phones ----

// The second depth pays for itself after 10 ticks, and the third after 100, but needs 200.
fn test_device() -> Device {
  Device {
    depths: [
      Depth { power: 5, wake_energy: 10, min_sleep: 0 },
      Depth { power: 2, wake_energy: 40, min_sleep: 5 },
      Depth { power: 1, wake_energy: 140, min_sleep: 200 },
    ],
    radio: Radio { start_energy: 600, power: 10, tail: 100 },
  }
}

const ample = Ration { wake_ups: 1000, span: 1000 }

fn new_phone() -> Phone { Phone.new(test_device(), ample) }

// Each program may cause two wake-ups in 1,000 ticks.
fn rationed_phone() -> Phone { Phone.new(test_device(), Ration { wake_ups: 2, span: 1000 }) }

// The phone of hosts/c/morning.txt, whose span is an hour in seconds.
fn morning_phone(wake_ups: u32 = 4) -> Phone {
  depths = [
    Depth { power: 30, wake_energy: 50, min_sleep: 0 },
    Depth { power: 8, wake_energy: 300, min_sleep: 2 },
    Depth { power: 2, wake_energy: 1500, min_sleep: 30 },
  ]
  radio = Radio { start_energy: 2000, power: 400, tail: 12 }
  Phone.new(Device { depths, radio }, Ration { wake_ups, span: 3600 })
}

// A message has just used the radio, at time 0.
fn phone_with_radio_on() -> Phone {
  var phone = morning_phone()
  _ = phone.interrupt(0, 6, true)
  phone
}

// Its standby chore is due, since a cancel at time 500 has just left it a wake-up to spare.
fn phone_after_cancel() -> Phone {
  var phone = morning_phone(1)
  _ = phone.set_timer(alarm(3000))
  _ = phone.stand_by(chore(1, 100, 200))
  expect phone.interrupt(500, 2, false).fire == []
  expect phone.cancel(1, 3000) == Plan { fire: [], depth: 0, wake_at: 501 }
  phone
}

// Program 4 has no ration, and a chore on standby that's always open.
fn phone_with_eager_chore() -> Phone {
  var phone = morning_phone(0)
  _ = phone.stand_by(chore(1, 1, 1, program: 4).repeating(1))
  phone
}

// ---- Helpers that call a phone, or read its answers ----

// Offers a timer that has to go on standby, and returns the plan.
fn Phone.stand_by(edit self, timer: Timer) -> Plan {
  offer = @offer_timer(timer)
  expect offer.is_on_standby
  offer.plan
}

// Follows the plans up to `end`, and returns the times at which the phone woke.
fn Phone.sleep_until(edit self, end: Int) -> List<Int> {
  var times = List<Int>()
  while @planned is some(next) and next.time <= end {
    times.push(next.time)
    _ = @wake(next.time)
  }

  times
}

// Returns how many more wake-ups program 1 may book, one tick apart, from `time` on.
fn Phone.room_from(self, time: Int) -> Int {
  var trial = copy self, room = 0
  loop {
    _ = trial.set_timer(once(u64(100 + room), time + room, time + room)) catch :over_ration {
      return room
    }

    room += 1
  }
}

fn Phone.charges(self, now: Int) -> List<(Program, Int)> {
  @report(now).charges.map(charge => (charge.program, charge.energy))
}

fn Plan.ids(self) -> List<u64> { @fire.map(firing => firing.id) }

fn Plan.names(self) -> List<(Program, u64)> { @fire.map(firing => (firing.program, firing.id)) }

// ---- Windows ----

test "timers whose windows overlap share one wake-up" {
  var phone = new_phone()
  expect phone.set_timer(once(1, 10, 50)).wake_at == 50
  expect phone.set_timer(once(2, 30, 40, program: 2)).wake_at == 40
  expect phone.set_timer(once(3, 41, 90)).wake_at == 40

  first = phone.wake(40)
  expect first.ids() == [1, 2] and first.wake_at == 90
  second = phone.wake(90)
  expect second.ids() == [3] and second.wake_at is none
}

test "a window includes its first tick, and not the one before" {
  var phone = new_phone()
  _ = phone.set_timer(once(1, 10, 50))
  expect phone.wake(9).ids() == []
  firing = Firing { program: 1, id: 1, earliest: 10, latest: 50, merged: 0, uses_radio: false }
  expect phone.wake(10).fire == [firing]
  expect phone.wake(10).ids() == []
}

test "a timer that's already open fires as it's set" {
  var phone = new_phone()
  _ = phone.wake(20)
  expect phone.set_timer(once(1, 5, each(20, 99))).ids() == [1]
}

test "a caller that oversleeps still gets the timer" {
  var phone = new_phone()
  _ = phone.set_timer(once(1, 10, 50))
  expect phone.wake(70).ids() == [1]
}

test "canceling removes just that program's timer" {
  var phone = new_phone()
  _ = phone.set_timer(once(7, 10, 20))
  _ = phone.set_timer(once(7, 10, 60, program: 2))
  expect phone.cancel(1, 7).wake_at == 60
  expect phone.cancel(1, 7) fails :no_such_timer
  expect phone.wake(60).fire.map(firing => firing.program) == [2]
}

test "bad times and timers are refused" {
  var phone = new_phone()
  _ = phone.set_timer(once(1, 200, 300))
  _ = phone.wake(100)
  expect phone.wake(99) fails :clock_went_back
  expect phone.wake(each(-1, max_time + 1)) fails :time_out_of_range
  expect phone.set_timer(once(2, -1, 200)) fails :time_out_of_range
  expect phone.set_timer(once(2, 0, max_time + 1)) fails :time_out_of_range
  expect phone.set_timer(once(2, 201, 200)) fails :empty_window
  expect phone.set_timer(once(2, 0, 99)) fails :deadline_passed
  expect phone.set_timer(once(1, 400, 500)) fails :id_in_use
  expect phone.wake(300).ids() == [1]
}

// ---- Repeating timers ----

test "a repeating timer keeps its rhythm wherever in its window it's fired" {
  var phone = new_phone()
  _ = phone.set_timer(once(1, 100, 130).repeating(100))
  for round in 1..=5 {
    earliest = 100 * round
    plan = phone.wake(earliest + [30, 0, 17][round % 3])
    expect plan.fire == [
      Firing { program: 1, id: 1, earliest, latest: earliest + 30, merged: 0, uses_radio: false },
    ]
    expect plan.wake_at == earliest + 130
  }

  expect phone.cancel(1, 1).wake_at is none
}

test "repeats that the caller slept through are merged into one firing" {
  var phone = new_phone()
  _ = phone.set_timer(once(1, 100, 130).repeating(100))
  plan = phone.wake(each(400, 499))
  expect plan.fire
    == [Firing { program: 1, id: 1, earliest: 100, latest: 130, merged: 3, uses_radio: false }]
  expect plan.wake_at == 530
}

test "a repeating timer's windows can touch, but not overlap" {
  var phone = new_phone()
  expect phone.set_timer(once(1, 100, 200).repeating(100)) fails :windows_overlap
  expect phone.set_timer(once(1, 100, 200).repeating(-1)) fails :time_out_of_range
  expect phone.set_timer(once(1, 100, 199).repeating(100)).wake_at == 199
  expect phone.wake(199).wake_at == 299
}

test "a timer can repeat past the end of the clock" {
  var phone = new_phone()
  _ = phone.set_timer(once(1, 1, max_time).repeating(max_time))
  expect phone.wake(max_time).wake_at == 2 * max_time
}

// ---- Depths of sleep ----

test "the phone sleeps at the cheapest depth that it can be back from in time" {
  (ticks, depth) = each((1, 0), (10, 0), (11, 1), (199, 1), (200, 2), (max_time - 1000, 2))
  var phone = new_phone()
  _ = phone.wake(1000)
  expect phone.set_timer(once(1, 1000 + ticks, 1000 + ticks)).depth == depth
}

test "with no timers, the phone sleeps at the depth that draws the least" {
  var phone = new_phone()
  expect phone.wake(1) == Plan { fire: [], depth: 2, wake_at: none }
}

test "with no timers, a tie for the least power goes to the depth that's cheaper to wake from" {
  depths = [
    Depth { power: 30, wake_energy: 50, min_sleep: 0 },
    Depth { power: 2, wake_energy: 9000, min_sleep: 30 },
    Depth { power: 2, wake_energy: 100, min_sleep: 60 },
  ]
  var phone = Phone.new(Device { ..test_device(), depths }, ample)
  expect phone.wake(0).depth == 2
}

test "a device needs a depth for the shortest sleep" {
  slow = Depth { power: 1, wake_energy: 1, min_sleep: 1 }
  expect Phone.new(Device { ..test_device(), depths: [] }, ample) fails :no_shallow_depth
  expect Phone.new(Device { ..test_device(), depths: [slow] }, ample) fails :no_shallow_depth
}

// ---- Chores and the radio ----

test "a network chore doesn't turn the radio on before its deadline" {
  var phone = new_phone()
  expect phone.set_timer(chore(1, 0, 500)).ids() == []
  _ = phone.set_timer(once(2, 50, 50))
  expect phone.wake(50).ids() == [2]
  expect phone.interrupt(499, 9, false).wake_at == 500
  expect phone.wake(500).ids() == [1]
}

test "one chore's deadline takes every open chore along" {
  var phone = new_phone()
  _ = phone.set_timer(chore(1, 10, 900))
  _ = phone.set_timer(chore(2, 10, 50, program: 2))
  _ = phone.set_timer(chore(3, 400, 900))
  expect phone.wake(50).ids() == [1, 2]

  // They share the wake-up, the radio's start and its tail: (40 + 600 + 1000) / 2.
  expect phone.charges(350) == [(0, 400), (1, 820), (2, 820)]
}

test "chores ride along with an incoming message" {
  var phone = new_phone()
  _ = phone.set_timer(chore(1, 10, 900))
  expect phone.interrupt(20, 9, true).ids() == [1]
}

test "chores ride along until the radio's last tick" {
  time = each(10, 110, 111)
  var phone = new_phone()
  _ = phone.interrupt(10, 9, true)
  _ = phone.interrupt(time, 8, false)
  expect phone.set_timer(chore(1, 0, 900)).fire.size == Int(time <= 110)
}

// ---- The charger ----

test "plugging in fires every open chore, and later timers fire as they open" {
  var phone = new_phone()
  _ = phone.set_timer(chore(1, 10, 900))
  _ = phone.set_timer(chore(2, 300, 900))
  plan = phone.set_charging(20, true)
  expect plan.ids() == [1] and plan.wake_at == 300
  expect phone.wake(300).ids() == [2]
}

test "unplugging goes back to waiting for deadlines" {
  var phone = new_phone()
  _ = phone.set_charging(0, true)
  expect phone.set_timer(once(1, 300, 900)).wake_at == 300
  expect phone.set_charging(20, false).wake_at == 900
}

test "only energy from the battery is counted" {
  var phone = new_phone()
  _ = phone.interrupt(0, 9, true)
  _ = phone.set_charging(30, true)
  _ = phone.interrupt(500, 8, true)
  expect phone.charges(550) == [(0, 30), (9, 600 + 300)]

  // Unplugging is a wake-up on battery, and 40 ticks of the radio's tail are left.
  _ = phone.set_charging(560, false)
  expect phone.charges(660) == [(0, 30 + 140 + 100), (8, 400), (9, 600 + 300)]
}

// ---- Charges ----

test "the system pays for sleep, and the programs that are served share the wake-up" {
  var phone = new_phone()
  _ = phone.set_timer(once(1, 10, 50))
  _ = phone.set_timer(once(2, 10, 50))
  _ = phone.set_timer(once(1, 10, 60, program: 2))
  _ = phone.set_timer(once(1, 70, 80, program: 3))
  _ = phone.wake(50)
  expect phone.charges(50) == [(0, 100), (1, 20), (2, 20)]
  expect phone.report(50).total == 140
}

test "an unplanned wake-up fires what's open, and costs what the planned depth does" {
  var phone = new_phone()
  expect phone.set_timer(once(1, 10, 500)).depth == 2
  expect phone.interrupt(20, 9, false).ids() == [1]
  expect phone.charges(20) == [(0, 20), (1, 70), (9, 70)]
}

test "calls at one time are one wake-up" {
  var phone = new_phone()
  _ = phone.interrupt(4, 1, false)
  _ = phone.interrupt(4, 2, false)
  _ = phone.set_timer(once(1, 0, 4, program: 3))
  expect phone.charges(4) == [(0, 20), (1, 10)]
}

test "a report includes the sleep so far, and doesn't end it" {
  var phone = new_phone()
  _ = phone.set_timer(once(1, 50, 50))
  expect phone.charges(30) == [(0, 60)]
  _ = phone.wake(40)
  expect phone.charges(40) == [(0, 120)]
  expect phone.report(39) fails :clock_went_back
}

test "a chore that finds the radio on doesn't pay to start it, and takes over the tail" {
  var phone = new_phone()
  _ = phone.interrupt(0, 9, true)
  _ = phone.set_timer(chore(1, 30, 30))
  _ = phone.wake(30)
  expect phone.charges(1000) == [(0, 60 + 970), (1, 40 + 1000), (9, 600 + 300)]
}

test "programs that use the radio at one time share its tail" {
  var phone = new_phone()
  _ = phone.interrupt(0, 9, true)
  _ = phone.set_timer(chore(1, 0, 30))
  expect phone.charges(100) == [(0, 100), (1, 500), (9, 600 + 500)]
}

// ---- A full meter ----

test "energy that can't be counted is refused" {
  var phone = new_phone()
  expect phone.wake(max_time) fails :meter_full
  expect phone.report(max_time) fails :meter_full
  expect phone.report(0) == Report { total: 0, charges: [] }
}

test "a wake-up is accepted if its dearest cost just fits in the total" {
  depths = [Depth { power: 4, wake_energy: 1, min_sleep: 0 }]
  radio = Radio { start_energy: each(2, 3), power: 0, tail: 0 }
  var phone = Phone.new(Device { depths, radio }, ample)

  // The sleep leaves room for 3 more units.
  if radio.start_energy == 2 {
    _ = phone.interrupt(max_time - 1, 1, true)
    expect phone.report(max_time - 1).total == Int.max_value()
  } else {
    expect phone.interrupt(max_time - 1, 1, true) fails :meter_full
  }
}

test "the charges can still be read once the meter is full" {
  depths = [Depth { power: 4, wake_energy: 1, min_sleep: 0 }]
  radio = Radio { start_energy: 2, power: 0, tail: 0 }
  var phone = Phone.new(Device { depths, radio }, ample)
  _ = phone.interrupt(max_time - 1, 1, true)
  expect phone.charges(max_time - 1) == [(0, Int.max_value() - 3), (1, 3)]
  expect phone.report(max_time) fails :meter_full
}

// ---- Rations ----

test "a ration needs a span" {
  ration = Ration { wake_ups: 1, span: each(-1, 0, max_time + 1) }
  expect Phone.new(test_device(), ration) fails :bad_span
}

test "a program that has used its ration waits for the next span" {
  var phone = rationed_phone()
  for time in [10, 20] {
    _ = phone.set_timer(once(1, time, time))
    _ = phone.wake(time)
  }

  expect phone.set_timer(once(1, 30, 999)) fails :over_ration
  expect phone.set_timer(once(1, 30, 999, program: 2)).wake_at == 999

  // With a later deadline it's accepted, and can still ride along before then.
  _ = phone.set_timer(once(1, 30, 1000))
  expect phone.wake(999).fire.size == 2
}

test "wake-ups can't be booked ahead beyond the ration" {
  var phone = rationed_phone()
  _ = phone.set_timer(once(1, 5000, 5010))
  _ = phone.set_timer(once(2, 5990, 5999))
  expect phone.set_timer(once(3, 5011, 5989)) fails :over_ration
  expect phone.set_timer(chore(3, 5000, 5010)) fails :over_ration

  // These can share a wake-up that's already booked.
  for id in 3..50 { _ = phone.set_timer(once(u64(id), 5010, 5500)) }
  _ = phone.cancel(1, 2)
  _ = phone.set_timer(chore(2, 5000, 5010))
}

test "a repeating timer has to fit in every span to come" {
  var phone = rationed_phone()
  expect phone.set_timer(once(1, 999, 999).repeating(499)) fails :over_ration
  _ = phone.set_timer(once(1, 9000, 9000))
  expect phone.set_timer(once(2, 100, 100).repeating(500)) fails :over_ration
  _ = phone.set_timer(once(2, 100, 100).repeating(1000))
  expect phone.set_timer(once(3, 9500, 9500)) fails :over_ration
  _ = phone.set_timer(once(3, 8500, 8500))
}

test "each span starts with a whole ration" {
  var phone = rationed_phone()
  for time in [998, 999] { _ = phone.interrupt(time, 1, false) }
  _ = phone.interrupt(1000, 9, false)
  expect phone.room_from(1500) == 2
  _ = phone.interrupt(1001, 1, false)
  expect phone.room_from(1500) == 1
}

test "riding along, firing at once and waking on the charger use no ration" {
  var phone = rationed_phone()
  for time in 1..10 {
    _ = phone.set_timer(once(1, time, 900))
    expect phone.interrupt(time, 9, false).ids() == [1]
    expect phone.set_timer(chore(1, 0, time, program: 9)).ids() == [1]
  }

  _ = phone.set_charging(10, true)
  for time in 11..20 {
    _ = phone.set_timer(once(1, time, time))
    expect phone.wake(time).ids() == [1]
  }
}

test "unplanned wake-ups use up their program's ration" {
  var phone = rationed_phone()
  _ = phone.set_timer(once(1, 500, 500))
  for time in 1..=5 { _ = phone.interrupt(time, 1, false) }
  expect phone.set_timer(once(2, 600, 600)) fails :over_ration
  _ = phone.set_timer(once(2, 1000, 1000).repeating(500))
  expect phone.wake(500).ids() == [1]
}

test "a deadline uses the ration as the charger is pulled out, but not as it's plugged in" {
  (is_charging, room) = each((false, 1), (true, 2))
  var phone = rationed_phone()
  _ = phone.set_charging(0, not is_charging)
  _ = phone.set_timer(once(1, 500, 500))
  expect phone.set_charging(500, is_charging).ids() == [1]
  expect phone.room_from(600) == room
}

test "an interrupt uses no ration if the phone is already awake" {
  (first, room) = each((1, 1), (9, 2))
  var phone = rationed_phone()
  _ = phone.interrupt(10, Program(first), false)
  _ = phone.interrupt(10, 1, false)
  expect phone.room_from(600) == room
}

test "a late wake-up uses the ration of the span that it comes in" {
  var phone = rationed_phone()
  _ = phone.set_timer(once(1, 999, 999))
  expect phone.wake(1000).ids() == [1]
  expect phone.room_from(1500) == 1
}

test "a late wake-up doesn't cost the next span the deadlines that it has accepted" {
  var phone = rationed_phone()
  for id, time in [999, 1500, 1600] { _ = phone.set_timer(once(u64(id), time, time)) }
  expect phone.wake(1000).wake_at == 1500
  expect phone.wake(1500).wake_at == 1600
  expect phone.wake(1600).ids() == [2]
}

// ---- Groups of repeating timers ----

test "an alarm for each day of the week is accepted, and rings" {
  var phone = morning_phone()
  times = List.filled_by(7, days => 25_200 + days * day)
  for time in times { expect phone.set_timer(alarm(time, week)).wake_at == 25_200 }
  for time in times {
    plan = phone.wake(time)
    expect plan.ids() == [u64(time)] and plan.wake_at == time + day
  }

  expect phone.charges(week) == [(0, 1_209_600), (1, 10_500)]
  expect phone.report(week).total == 1_220_100
}

test "daily reminders that are hours apart leave room for a one-shot timer" {
  var phone = morning_phone()
  for time in [25_200, 43_200, 64_800, 79_200] { _ = phone.set_timer(alarm(time, day)) }
  expect phone.set_timer(alarm(100_000)).wake_at == 25_200
}

test "daily timers add up if their deadlines are in the same hour of the day" {
  var phone = morning_phone()
  for time in [25_200, 25_800, 26_400, 27_000] { _ = phone.set_timer(alarm(time, day)) }
  expect phone.set_timer(alarm(28_799, day)) fails :over_ration
  expect phone.set_timer(alarm(115_199, day)) fails :over_ration
  _ = phone.set_timer(once(1, 28_000, 28_800).repeating(day))
}

test "a group holds its largest set of timers that coincide, until one of those is canceled" {
  var phone = morning_phone()
  for time in [25_200, 25_800, 26_400, 27_000, 43_200] { _ = phone.set_timer(alarm(time, day)) }
  expect phone.set_timer(alarm(112_000)) fails :over_ration
  _ = phone.cancel(1, 25_200)
  _ = phone.set_timer(alarm(112_000))
}

test "groups add up, even if they could never meet" {
  var phone = morning_phone(1)
  for time in [25_200, 43_200] { _ = phone.set_timer(alarm(time, day)) }
  expect phone.set_timer(alarm(64_800, week)) fails :over_ration
}

test "timers whose period isn't a whole number of spans each hold their own" {
  var phone = morning_phone(1)
  _ = phone.set_timer(alarm(100, 9000))
  expect phone.set_timer(alarm(3700, 9000)) fails :over_ration
}

// ---- Standby ----

test "a standby timer rides along after its latest time, and pays its share" {
  var phone = morning_phone(1)
  expect not phone.offer_timer(once(1, 100, 100)).is_on_standby
  _ = phone.stand_by(once(2, 200, 300))
  expect phone.set_timer(once(1, 1000, 1000, program: 2)).wake_at == 100
  expect phone.wake(100).wake_at == 1000
  expect phone.wake(1000).names() == [(1, 2), (2, 1)]
  expect phone.charges(1000) == [(0, 2600), (1, 1050), (2, 750)]
  expect phone.report(1000).delays
    == [Delays { program: 1, standby: 1, late: 1, overdue: 0, longest_delay: 700 }]
}

test "with no ration, standby chores wait for the radio or the charger" {
  var phone = morning_phone(0)
  _ = phone.stand_by(chore(1, 100, 200))
  expect phone.stand_by(chore(2, 2000, 2100)) == Plan { fire: [], depth: 2, wake_at: none }
  expect phone.interrupt(900, 2, true).ids() == [1]
  expect phone.set_charging(1000, true).wake_at == 2000
  expect phone.wake(2000).ids() == [2]
  expect phone.report(2000).delays
    == [Delays { program: 1, standby: 2, late: 1, overdue: 0, longest_delay: 700 }]
}

test "a standby timer's id is in use until it's canceled, and other refusals still apply" {
  var phone = morning_phone(0)
  _ = phone.stand_by(once(1, 100, 200))
  expect phone.offer_timer(once(1, 100, 200)) fails :id_in_use
  expect phone.set_timer(once(1, 100, 200)) fails :id_in_use
  expect phone.offer_timer(once(2, 300, 299)) fails :empty_window
  _ = phone.cancel(1, 1)
  _ = phone.stand_by(once(1, 100, 200))
}

test "an offer that's refused puts nothing on standby" {
  depths = [Depth { power: 4, wake_energy: 1, min_sleep: 0 }]
  radio = Radio { start_energy: 2, power: 0, tail: 0 }
  var phone = Phone.new(Device { depths, radio }, Ration { wake_ups: 0, span: 10 })
  _ = phone.interrupt(max_time - 1, 1, true)
  before = copy phone
  expect phone.offer_timer(once(1, -1, max_time)) fails :time_out_of_range
  expect phone.offer_timer(once(1, 0, max_time).repeating(5)) fails :windows_overlap
  expect phone.offer_timer(once(1, 0, 5)) fails :deadline_passed
  expect phone.offer_timer(once(1, max_time, max_time)) fails :meter_full
  expect is_unchanged(phone, before)
}

test "a standby timer holds none of the ration" {
  var phone = rationed_phone()
  _ = phone.stand_by(once(1, 500, 500).repeating(10))
  expect phone.room_from(100) == 2
}

test "a repeating standby timer uses up each span's ration, and keeps its rhythm" {
  var phone = morning_phone()
  var plan = phone.stand_by(once(1, 60, 70, program: 4).repeating(60))
  for time in [70, 130, 190, 250] {
    expect plan.wake_at == time
    plan = phone.wake(time)
    expect plan.ids() == [1]
  }

  expect plan.depth == 2 and plan.wake_at == 3600
  expect phone.report(3599).delays
    == [Delays { program: 4, standby: 1, late: 0, overdue: 1, longest_delay: 3289 }]
  plan = phone.wake(3600)
  expect plan.fire
    == [Firing { program: 4, id: 1, earliest: 300, latest: 310, merged: 55, uses_radio: false }]
  expect plan.wake_at == 3670
}

test "a standby chore starts the radio once its program has a wake-up to spare, and uses that up" {
  var phone = morning_phone(1)
  for time in [3000, 5000] { _ = phone.set_timer(alarm(time)) }
  expect phone.stand_by(chore(1, 100, 200)).wake_at == 3000
  for (time, id, next) in [(3000, 3000, 5000), (5000, 5000, 7200)] {
    plan = phone.wake(time)
    expect plan.ids() == [u64(id)] and plan.wake_at == next
  }

  expect phone.wake(7200).ids() == [1]
  expect phone.set_timer(alarm(9000)) fails :over_ration
  expect phone.charges(7212).has((1, 11_300))
}

test "a wake-up counts against each program whose standby timer is due" {
  var phone = morning_phone(1)
  for program in [Program(1), 2] {
    _ = phone.stand_by(once(1, 100, 100, program).repeating(1000))
  }

  plan = phone.wake(100)
  expect plan.names() == [(1, 1), (2, 1)] and plan.wake_at == 3600
  expect phone.wake(3600).fire.map(firing => (firing.program, firing.latest, firing.merged))
    == [(1, 1100, 2), (2, 1100, 2)]
}

test "a late caller finds a standby timer due only if the span that it wakes in has room" {
  var phone = morning_phone(1)
  _ = phone.set_timer(alarm(5000))
  expect phone.stand_by(chore(1, 100, 200).repeating(1000)).wake_at == 200
  expect phone.wake(3600) == Plan { fire: [], depth: 2, wake_at: 5000 }
}

test "a standby timer can be due past the end of the clock" {
  var phone = Phone.new(test_device(), Ration { wake_ups: 1, span: max_time })
  _ = phone.set_timer(once(1, max_time, max_time))
  expect phone.stand_by(once(2, 1, max_time).repeating(max_time)).wake_at == max_time
  expect phone.wake(max_time).wake_at == 2 * max_time
}

test "a cancel that leaves a standby timer due fires nothing, and plans the next tick" {
  var phone = phone_after_cancel()
  expect phone.wake(501).ids() == [1]
}

test "a timer that's set again takes back the wake-up that its cancel left to spare" {
  var phone = phone_after_cancel()
  expect phone.set_timer(alarm(3100)) == Plan { fire: [], depth: 2, wake_at: 3100 }
}

test "a chore needs no ration if it fires at once, with the radio that a standby chore starts" {
  var phone = phone_after_cancel()
  expect phone.set_timer(chore(7, 501, 600, program: 2)) fails :over_ration
  expect phone.set_timer(chore(7, 500, 600, program: 2)).names() == [(1, 1), (2, 7)]
}

// ---- Standby chores that ride along ----

test "a standby chore can't keep the radio on by riding along with a music player" {
  var phone = phone_with_eager_chore()
  _ = phone.set_ration(2, 360)
  _ = phone.set_timer(once(1, 10, 10, program: 2).repeating(10))
  expect phone.interrupt(5, 6, true).names() == [(4, 1)]
  expect phone.wake(10).names() == [(4, 1), (2, 1)]
  expect phone.sleep_until(3600).size == 359
  expect phone.report(3600).delays
    == [Delays { program: 4, standby: 1, late: 2, overdue: 1, longest_delay: 3589 }]
  expect phone.charges(3600) == [(0, 108_000), (2, 17_975), (4, 6850), (6, 2025)]
}

test "an accepted chore can use the tail of a standby chore's ride, and lets it ride again" {
  var phone = phone_with_eager_chore()
  _ = phone.set_ration(2, 1)
  _ = phone.set_timer(chore(1, 20, 3000, program: 2))
  expect phone.interrupt(5, 6, true).names() == [(4, 1)]
  expect phone.interrupt(17, 6, false).names() == [(4, 1)]
  expect phone.interrupt(18, 6, false).names() == []
  expect phone.interrupt(25, 6, false).names() == [(4, 1), (2, 1)]
  expect phone.interrupt(37, 6, false).names() == [(4, 1)]
  expect phone.interrupt(38, 6, false).names() == []
  expect phone.charges(100) == [(0, 200), (2, 2900), (4, 16_550), (6, 9150)]
}

test "a standby chore's own firing lets it ride for one tail, if it was due or on the charger" {
  var phone = phone_with_eager_chore()
  if each(false, true) {
    _ = phone.set_ration(4, 1)
    expect phone.wake(5).ids() == [1]
  } else {
    expect phone.set_charging(5, true).ids() == [1]
    _ = phone.set_charging(5, false)
  }

  expect phone.interrupt(17, 6, false).ids() == [1]
  expect phone.interrupt(18, 6, false).ids() == []
}

// ---- Delays ----

test "a standby timer is overdue from the tick after its latest time, until it's canceled" {
  var phone = morning_phone(0)
  _ = phone.stand_by(once(1, 100, 200))
  on_time = Delays { program: 1, standby: 1, late: 0, overdue: 0, longest_delay: 0 }
  expect phone.report(200).delays == [on_time]
  expect phone.report(201).delays == [Delays { ..on_time, overdue: 1, longest_delay: 1 }]
  _ = phone.cancel(1, 1)
  expect phone.report(201).delays == [on_time]
}

test "an accepted timer that the caller is late for isn't counted among the delays" {
  var phone = morning_phone(1)
  _ = phone.set_timer(alarm(100))
  _ = phone.stand_by(once(1, 200, 300))
  expect phone.report(300).delays == [Delays { program: 1, standby: 1 }]
  expect phone.wake(300).ids() == [100, 1]
  expect phone.report(300).delays == [Delays { program: 1, standby: 1 }]
}

test "canceling an overdue standby timer keeps its delay in the report" {
  (time, longest_delay) = each((80_000, 79_800), (201, 1), (200, 0), (150, 0))
  var phone = morning_phone(0)
  _ = phone.stand_by(chore(1, 100, 200))
  _ = phone.interrupt(time, 1, false)
  _ = phone.cancel(1, 1)
  expect phone.report(day).delays
    == [Delays { program: 1, standby: 1, late: 0, overdue: 0, longest_delay }]
}

// ---- A program's own ration ----

test "a higher ration lets one program set a timer that others can't" {
  var phone = morning_phone()
  _ = phone.set_ration(4, 59)
  expect phone.set_timer(game()) fails :over_ration
  _ = phone.set_ration(4, 60)
  expect phone.set_timer(game()).wake_at == 70
  expect phone.set_timer(game(program: 5)) fails :over_ration
}

test "a program can have a ration when the phone's is 0" {
  program = Program(each(5, 0))
  var phone = morning_phone(0)
  _ = phone.set_ration(program, 1)
  _ = phone.set_timer(once(1, 3300, 3300, program))
  expect phone.set_timer(once(2, 3400, 3400, program)) fails :over_ration
  expect phone.set_timer(once(3, 3600, 3600, program)).wake_at == 3300
  expect phone.set_timer(once(1, 3300, 3300, program: 6)) fails :over_ration
  expect phone.wake(3300).wake_at == 3600
  expect phone.wake(3600).ids() == [3]
}

test "a higher ration applies in the present span, where what's been counted still counts" {
  var phone = morning_phone(1)
  _ = phone.stand_by(game())
  expect phone.wake(70).wake_at == 3600
  expect phone.set_ration(4, 3) == Plan { fire: [], depth: 1, wake_at: 130 }
  for (time, next) in [(130, 190), (190, 3600)] {
    plan = phone.wake(time)
    expect plan.ids() == [1] and plan.wake_at == next
  }

  expect phone.wake(3600).fire.map(firing => firing.merged) == [56]
  expect phone.report(3600).delays
    == [Delays { program: 4, standby: 1, late: 1, overdue: 0, longest_delay: 3350 }]
}

test "a ration that leaves a standby timer due fires nothing, costs nothing and plans the next tick" {
  var phone = morning_phone(0)
  _ = phone.stand_by(chore(1, 100, 200))
  _ = phone.interrupt(500, 0, false)
  before = phone.report(500)
  expect phone.set_ration(1, 1) == Plan { fire: [], depth: 0, wake_at: 501 }
  expect phone.report(500) == before
  expect phone.wake(501).ids() == [1]
}

test "a standby timer stays on standby, however high the ration goes" {
  var phone = morning_phone()
  _ = phone.stand_by(game())
  _ = phone.set_ration(4, u32.max_value())
  expect phone.wake(70).wake_at == 130
  expect phone.set_ration(4, 0).wake_at is none
}

test "a standby timer whose ration is 0 doesn't hide another program's, many spans later" {
  var phone = morning_phone(0)
  _ = phone.stand_by(once(1, 100, 200))
  _ = phone.stand_by(once(1, week, week, program: 2))
  expect phone.set_ration(2, 1).wake_at == week
}

// ---- Lowering a ration ----

test "a lower ration slows a standby timer down" {
  var phone = morning_phone()
  _ = phone.set_ration(4, 1)
  expect phone.stand_by(game()).wake_at == 70
  first = phone.wake(70)
  expect first.ids() == [1] and first.wake_at == 3600
  second = phone.wake(3600)
  expect second.fire
    == [Firing { program: 4, id: 1, earliest: 120, latest: 130, merged: 58, uses_radio: false }]
  expect second.wake_at == 7200
}

test "a ration can be lowered and raised again around an accepted timer" {
  var phone = morning_phone()
  _ = phone.set_timer(alarm(1000))
  expect phone.set_ration(1, 2) == Plan { fire: [], depth: 2, wake_at: 1000 }
  _ = phone.set_timer(alarm(2000))
  expect phone.set_timer(alarm(3000)) fails :over_ration
  _ = phone.set_ration(1, 4)
  _ = phone.set_timer(alarm(3000))
}

test "a ration can't go below what accepted timers hold in any span, until they're canceled" {
  timers: List<Timer> = each(
    [alarm(1000), alarm(2000)],
    [alarm(100), alarm(week), alarm(week + 1)],
    [alarm(100), alarm(3599, 1800)],
    [alarm(100, day), alarm(week + 200, day)],
    [alarm(100, day), alarm(week + 7200)],
  )
  var phone = morning_phone()
  for timer in timers { _ = phone.set_timer(timer) }
  before = copy phone
  expect phone.set_ration(1, 1) fails :ration_held
  expect is_unchanged(phone, before)
  _ = phone.set_ration(1, 2)
  _ = phone.cancel(1, timers[timers.size - 1].id)
  _ = phone.set_ration(1, 1)
}

test "timers that share a wake-up, or never coincide, need a ration of only 1" {
  timers: List<Timer> =
    each([once(1, 100, 200), once(2, 150, 300)], [alarm(25_200, day), alarm(43_200, day)])
  var phone = morning_phone()
  for timer in timers { _ = phone.set_timer(timer) }
  _ = phone.set_ration(1, 1)
  expect phone.set_ration(1, 0) fails :ration_held
}

test "a lower ration needs room for the timers that have fired in this span, if more are due in it" {
  var phone = morning_phone()
  for time in [100, 200, 300, 3600] { _ = phone.set_timer(alarm(time)) }
  for time in [100, 200] { _ = phone.wake(time) }
  expect phone.set_ration(1, 2) fails :ration_held
  _ = phone.set_ration(1, 3)
  _ = phone.wake(300)
  expect phone.set_ration(1, 1).wake_at == 3600
  expect phone.set_timer(alarm(400)) fails :over_ration
}

test "a program can be reined in after its standby timer has used more than the new ration" {
  var phone = morning_phone()
  _ = phone.stand_by(game())
  for time in [70, 130] { _ = phone.wake(time) }
  expect phone.set_ration(4, 1).wake_at == 3600
  expect phone.wake(3600).wake_at == 7200
}

test "a ration that's no lower is given even if a late caller has overdrawn the span" {
  var phone = morning_phone(1)
  for time in [3599, 5000] { _ = phone.set_timer(alarm(time)) }
  _ = phone.wake(3600)
  expect phone.set_ration(1, 1).wake_at == 5000
}

test "interrupts don't get a lower ration refused, but still count against it" {
  var phone = morning_phone()
  _ = phone.set_timer(alarm(1000))
  for time in 1..=2 { _ = phone.interrupt(time, 1, false) }
  expect phone.set_ration(1, 1).wake_at == 1000
  _ = phone.set_ration(1, 3)
  expect phone.room_from(2000) == 0
  _ = phone.set_ration(1, 4)
  expect phone.room_from(2000) == 1
}

test "an interrupt that meets a deadline is that timer's wake-up too" {
  var phone = morning_phone()
  for time in [100, 200] { _ = phone.set_timer(alarm(time)) }
  _ = phone.interrupt(100, 1, false)
  expect phone.set_ration(1, 1) fails :ration_held
  expect phone.room_from(2000) == 2
}

// ---- Early wake-ups ----

test "the phone wakes early if the next chores can all catch the radio" {
  var phone = new_phone()
  _ = phone.interrupt(0, 9, true)
  expect phone.set_timer(chore(1, 40, 500)).wake_at == 40
  expect phone.set_timer(chore(2, 100, 900, program: 2)).wake_at == 100
  expect phone.set_timer(chore(3, 501, 900)).wake_at == 100
  expect phone.wake(100).ids() == [1, 2]
}

test "the phone doesn't wake early if the radio would have to be started anyway" {
  var phone = new_phone()
  _ = phone.interrupt(0, 9, true)
  _ = phone.set_timer(chore(1, 40, 500))
  expect phone.set_timer(chore(2, each(101, 500), 900)).wake_at == 500
}

test "the phone doesn't wake early if a deadline comes while the radio is on" {
  var phone = new_phone()
  _ = phone.interrupt(0, 9, true)
  _ = phone.set_timer(chore(1, 40, 500))
  expect phone.set_timer(once(2, 90, 90)).wake_at == 90
  expect phone.wake(90).ids() == [1, 2]
}

test "the phone doesn't wake early if that would cost as much as it saves" {
  // Sleeps of 40 and 460 ticks cost 80 more than one of 500, and the tails overlap by 60 ticks.
  (start_energy, wake_at) = each((20, 500), (21, 40))
  radio = Radio { start_energy: u32(start_energy), power: 1, tail: 100 }
  var phone = Phone.new(Device { ..test_device(), radio }, ample)
  _ = phone.interrupt(0, 9, true)
  _ = phone.set_timer(once(2, 500, 500))
  expect phone.set_timer(chore(1, 40, 500)).wake_at == wake_at
}

test "the phone wakes early in place of a dearer wake-up, however little the radio saves" {
  radio = Radio { start_energy: 1, power: 0, tail: 100 }
  var phone = Phone.new(Device { ..test_device(), radio }, ample)
  _ = phone.interrupt(0, 9, true)
  expect phone.set_timer(chore(1, 40, 500)).wake_at == 40
}

test "the phone doesn't wake early if the rest of the sleep would be too short to go deep" {
  depths = [
    Depth { power: 30, wake_energy: 50, min_sleep: 0 },
    Depth { power: 2, wake_energy: 1500, min_sleep: 30_000 },
  ]
  radio = Radio { start_energy: 2000, power: 400, tail: 12_000 }
  var phone = Phone.new(Device { depths, radio }, ample)
  _ = phone.interrupt(0, 9, true)
  _ = phone.set_timer(once(1, 40_000, 40_000))

  // Waking at 11,000 would spare the radio 402,000, and add 1,118,600 to the sleep.
  expect phone.set_timer(chore(2, 11_000, 40_000)).wake_at == 40_000
}

test "the phone doesn't wake early for a chore whose deadline would start the radio for the next" {
  var phone = phone_with_radio_on()
  _ = phone.set_timer(chore(1, 12, 73))
  _ = phone.set_timer(chore(1, 75, 75, program: 2))
  if each(false, true) {
    _ = phone.set_timer(once(1, 40, 40, program: 3))
    expect phone.sleep_until(3600) == [40, 73, 75] and phone.report(3600).total == 22_744
  } else {
    expect phone.sleep_until(3600) == [73, 75] and phone.report(3600).total == 22_444
    expect phone.charges(3600).has((1, 3100))
  }
}

test "an early wake-up that pays is kept, though another chore follows" {
  (earliest, next, total) = each((12, 86, 26_716), (2, 85, 22_504))
  var phone = phone_with_radio_on()
  _ = phone.set_timer(chore(1, earliest, 73))
  _ = phone.set_timer(chore(1, next, next, program: 2))
  expect phone.sleep_until(3600) == [earliest, next] and phone.report(3600).total == total
}

test "the phone doesn't wake early if waiting is just as cheap, counting the radio's next use" {
  // The sleeps cost the same either way. Waiting starts the radio once, as waking early does, and
  // keeps it on for `next - 500` ticks in place of 40.
  (next, wake_at) = each((540, 500), (541, 40))
  depths = [Depth { power: 1, wake_energy: 10, min_sleep: 0 }]
  var phone = Phone.new(Device { ..test_device(), depths }, ample)
  _ = phone.interrupt(0, 9, true)
  _ = phone.set_timer(chore(1, 40, 500))
  expect phone.set_timer(chore(2, next, next)).wake_at == wake_at
}

test "a day of repeating chores costs no more if one of them is flexible" {
  var phone = morning_phone()
  _ = phone.set_timer(chore(1, 0, 0, program: 2).repeating(1800))
  _ = phone.set_timer(chore(1, each(12, 1799), 1799).repeating(1800))
  expect phone.sleep_until(day - 1).size == 95 and phone.report(day - 1).total == 595_664
}

test "a repeating chore waits if a local wake-up would then serve its next window too" {
  // Waiting leaves the radio on until 70, and the next window opens at 64.
  (time, wake_at) = each((63, 4), (64, 58), (70, 58), (71, 4))
  var phone = phone_with_radio_on()
  _ = phone.set_ration(1, 100)
  _ = phone.set_timer(once(1, time, time, program: 2))
  expect phone.set_timer(chore(1, 4, 58).repeating(60)).wake_at == wake_at
}

test "a repeating chore among exact timers costs no more than if it never went early" {
  var phone = morning_phone(1000)
  _ = phone.interrupt(0, 6, true)
  _ = phone.set_timer(chore(1, 4, 58).repeating(60))
  _ = phone.set_timer(once(1, 42, 42, program: 2).repeating(120))
  _ = phone.set_timer(chore(2, 52, 52, program: 2).repeating(180))
  _ = phone.set_timer(once(3, 70, 70, program: 2).repeating(60))
  _ = phone.sleep_until(36_000)
  expect phone.report(36_000).total <= 4_361_500
}

// ---- Early wake-ups and the ration ----

test "a chain of early wake-ups ends with the program's ration" {
  var phone = rationed_phone()
  _ = phone.interrupt(0, 9, true)
  for time in [10, 20] {
    expect phone.set_timer(chore(1, time, 5000)).wake_at == time
    expect phone.wake(time).ids() == [1]
  }

  expect phone.set_timer(chore(1, 30, 5000)).wake_at == 5000
}

test "an early wake-up only uses the ration once its time has come" {
  (time, room) = each((39, 2), (40, 1), (41, 1))
  var phone = rationed_phone()
  _ = phone.interrupt(0, 9, true)
  expect phone.set_timer(chore(1, 40, 5000)).wake_at == 40
  _ = phone.interrupt(time, 9, false)
  expect phone.room_from(600) == room
}

test "an early wake-up in the next span doesn't need one to spare in this span" {
  (earliest, wake_at) = each((999, 5000), (1000, 1000))
  var phone = rationed_phone()
  for time in [980, 990] { _ = phone.interrupt(time, 1, true) }
  expect phone.set_timer(chore(1, earliest, 5000)).wake_at == wake_at
}

test "an early wake-up in the next span needs one to spare in that span" {
  (earliest, wake_at) = each((999, 999), (1000, 1500))
  var phone = rationed_phone()
  _ = phone.set_timer(once(2, 1500, 1500))
  _ = phone.set_timer(once(3, 1600, 1600))
  _ = phone.interrupt(990, 9, true)
  expect phone.set_timer(chore(1, earliest, 5000)).wake_at == wake_at
}

test "an early wake-up for the radio comes and goes with the ration" {
  var phone = morning_phone(1)
  _ = phone.set_timer(chore(1, 10, 50))
  expect phone.interrupt(5, 2, true).wake_at == 50
  expect phone.set_ration(1, 2) == Plan { fire: [], depth: 0, wake_at: 10 }
  expect phone.set_ration(1, 1).wake_at == 50
  _ = phone.set_ration(1, 2)
  expect phone.wake(10).ids() == [1]
}

// ---- Early wake-ups and standby ----

test "a standby chore gets no early wake-up for the radio" {
  (wake_ups, is_on_standby, wake_at) = each((4, true, 50), (100, false, 10))
  var phone = morning_phone(u32(wake_ups))
  expect phone.offer_timer(chore(1, 10, 50).repeating(60)).is_on_standby == is_on_standby
  expect phone.interrupt(5, 2, true).wake_at == wake_at
}

test "a standby timer that's due sooner takes the place of an early wake-up, which isn't counted" {
  (due_at, room) = each((39, 2), (40, 1))
  var phone = rationed_phone()
  _ = phone.interrupt(0, 9, true)
  expect phone.set_timer(chore(1, 40, 5000)).wake_at == 40
  expect phone.stand_by(once(1, due_at, due_at, program: 2).repeating(100)).wake_at == due_at
  expect phone.wake(40).names() == [(1, 1), (2, 1)]
  expect phone.room_from(600) == room
}

test "the phone doesn't wake early if a standby chore is about to start the radio anyway" {
  var phone = phone_with_radio_on()
  _ = phone.set_timer(chore(1, 12, 3000))
  expect phone.stand_by(chore(1, 60, 60, program: 2).repeating(60)).wake_at == 60
  expect phone.wake(60).names() == [(1, 1), (2, 1)]
  expect phone.sleep_until(3599) == [120, 180, 240]
  expect phone.charges(3599).has((1, 3550)) and phone.report(3599).total == 43_838
}

test "the phone wakes early in spite of a standby chore that's never due" {
  var phone = phone_with_radio_on()
  _ = phone.set_timer(chore(1, 12, 3000))
  _ = phone.set_ration(2, 0)
  _ = phone.stand_by(chore(1, 60, 60, program: 2).repeating(60))
  expect phone.sleep_until(3599) == [12] and phone.report(3599).total == 19_170
}

test "a standby chore needs the radio when it would be due, unless the early wake-up serves it" {
  (earliest, latest, wake_at) = each(
    (12, 60, 12),  // It rides along.
    (13, 13, 12),  // Waking early keeps the radio on for it.
    (13, 60, 60),
    (13, 500, 73),  // It would ride along at the deadline.
    (75, 75, 73),
    (86, 86, 12),
  )
  var phone = phone_with_radio_on()
  _ = phone.set_timer(chore(1, 12, 73))
  expect phone.stand_by(chore(1, earliest, latest, program: 2).repeating(600)).wake_at == wake_at
}

test "a standby chore doesn't need the radio in the spans that its program has booked" {
  // The chore is due at 10,800 unless the last alarm repeats, which leaves it nothing for good.
  (period, wake_at) = each((0, 3000), (3600, 12))
  var phone = phone_with_radio_on()
  _ = phone.set_ration(2, 1)
  for time in [3000, 5000] { _ = phone.set_timer(Timer { ..alarm(time), program: 2 }) }
  _ = phone.set_timer(Timer { ..alarm(9000, period), program: 2 })
  _ = phone.stand_by(chore(1, 60, 60, program: 2))
  expect phone.set_timer(chore(1, 12, 20_000)).wake_at == wake_at
}

test "a standby chore that's due at the same tick makes an early wake-up needless" {
  var phone = rationed_phone()
  _ = phone.interrupt(0, 9, true)
  _ = phone.set_timer(chore(1, 40, 5000))
  expect phone.stand_by(chore(1, 40, 40, program: 2).repeating(300)).wake_at == 40
  expect phone.wake(40).names() == [(1, 1), (2, 1)] and phone.room_from(600) == 2
}

test "a standby chore that the clock ends too soon for doesn't need the radio" {
  (span, wake_at) = each((max_time / 2, max_time / 2 - 1), (max_time, 12))
  var phone = Phone.new(test_device(), Ration { wake_ups: 1, span })
  _ = phone.set_ration(1, 2)
  _ = phone.interrupt(0, 9, true)
  _ = phone.set_timer(once(1, max_time, max_time, program: 2))
  _ = phone.set_timer(once(2, span - 1, span - 1, program: 2))
  _ = phone.stand_by(chore(3, 500, 500, program: 2))
  expect phone.set_timer(chore(1, 12, max_time)).wake_at == wake_at
}
