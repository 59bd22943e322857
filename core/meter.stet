// Follows the state of the hardware, and charges programs for the energy that it uses.

import ./device { Device }
import ./ledger { Ledger }
import ./timers { Program, Time }

// The radio's latest use. Its users pay for the tail, until another use takes over.
type RadioUse { time: Time, users: Set<Program> }

pub type Meter {
  pub readonly device: Device,
  // The time of the last wake-up. The ledger is complete up to here.
  pub readonly now: Time = 0,
  // The depth that the phone sleeps at from `now` on.
  pub readonly depth: Size = 0,
  // While it's true, the battery gives nothing, so nothing is counted.
  pub readonly is_charging: Bool = false,
  radio_use: RadioUse? = none,
  // The time of the radio's last other use. That's any use but a ride on battery by standby chores
  // that aren't due.
  pub readonly other_use_at: Time? = none,
  pub readonly ledger: Ledger = Ledger.new(),
} where device.suits_every_sleep(), depth < device.depths.size
  // Those rides never keep the radio on for more than two tails after that.
  claim if @radio_use is some(last) {
    @other_use_at is some(time) and last.time + @device.radio.tail <= time + 2 * @device.radio.tail
  }
  claim if @other_use_at is some(time) { @radio_use is some(last) and time <= last.time <= @now }

pub fn Meter.radio_used_at(self) -> Int? { @radio_use?.time }

pub spec fn Meter.has_radio_at(self, tick: Int) -> Bool {
  @radio_used_at() is some(time) and tick <= time + @device.radio.tail
}

// What the battery gives during the tick that ends at `tick`, if the phone is still asleep then.
spec fn Meter.power_at(self, tick: Int) -> Int {
  if @is_charging { return 0 }
  Int(@device.depths[@depth].power) + if @has_radio_at(tick) { @device.radio.power } else { 0 }
}

// All that the battery will have given by `time`, if nothing wakes the phone before then.
pub spec fn Meter.spent_by(self, time: Int) -> Int {
  @ledger.total + range_list(@now + 1, time + 1).sum(tick => @power_at(tick))
}

// Says that the total has gone up by just what the device spent on one sleep and on the call that
// ended it, and that the radio's tail runs from its latest use.
pub spec fn Meter.has_counted(self, before: Meter, uses_radio: Bool) -> Bool {
  device = before.device
  waking: Int = if @now > before.now { device.depths[before.depth].wake_energy } else { 0 }
  starts_radio = uses_radio and not before.has_radio_at(@now)
  starting: Int = if starts_radio { device.radio.start_energy } else { 0 }

  @ledger.total == before.spent_by(@now) + (if @is_charging { 0 } else { waking + starting })
    and (if uses_radio {
      @radio_used_at() == @now
    } else {
      @radio_used_at() == before.radio_used_at() and @other_use_at == before.other_use_at
    })
    and @device == device
}

// Says that everyone has been charged the same, and that the same programs pay for the radio's
// tail.
pub spec fn Meter.has_same_charges(self, before: Meter) -> Bool {
  identical(@ledger, before.ledger) and identical(@radio_use, before.radio_use)
}

// The code's products are the same as adding up the ticks one by one.
proof fn ticks_add_up(meter: Meter, until: Time) {
  require meter.now <= until
  claim meter.spent_by(until)
    == meter.ledger.total + meter.sleep_energy(until) + meter.tail_energy(until)
  decreases until

  if until > meter.now { ticks_add_up(meter, until - 1) }
}

pub fn Meter.new(device: Device) -> Meter {
  require device.suits_every_sleep()

  Meter { device }
}

// Returns whether the total would still fit in an Int after the dearest wake-up at `time`.
pub fn Meter.can_count_to(self, time: Time) -> Bool {
  require @now <= time
  claim result
    == (@spent_by(time) + @device.depths[@depth].wake_energy + @device.radio.start_energy
      <= Int.max_value())

  proof ticks_add_up(self, time)
  wake_energy = i128(@device.depths[@depth].wake_energy) + @device.radio.start_energy
  @ledger.has_room_for(@sleep_energy(time) + @tail_energy(time) + wake_energy)
}

// Returns whether the total would still fit in an Int after sleeping until `time`.
pub fn Meter.can_sleep_to(self, time: Time) -> Bool {
  require @now <= time
  claim result == (@spent_by(time) <= Int.max_value())

  proof ticks_add_up(self, time)
  @ledger.has_room_for(@sleep_energy(time) + @tail_energy(time))
}

pub fn Meter.is_radio_on(self, time: Int) -> Bool {
  @radio_use is some(last) and i128(time) - last.time <= @device.radio.tail
}

// Returns whether `time` is within one tail of the radio's last other use, so that any chore may
// ride along.
pub fn Meter.follows_other_use(self, time: Int) -> Bool {
  claim result == (@other_use_at is some(last) and time <= last + @device.radio.tail)

  @other_use_at is some(last) and i128(time) - last <= @device.radio.tail
}

fn Meter.sleep_energy(self, until: Time) -> i128 {
  if @is_charging { return 0 }
  i128(@device.depths[@depth].power) * (until - @now)
}

fn Meter.tail_energy(self, until: Time) -> i128 {
  if @is_charging { return 0 }
  last = @radio_use else return 0
  ticks_on = min(i128(until), i128(last.time) + @device.radio.tail) - @now
  @device.radio.power * max(ticks_on, 0)
}

// Charges for the time that has passed since the last wake-up.
fn Meter.pass_time(edit self, until: Time) {
  require @now <= until, @can_sleep_to(until)
  claim @ledger.total == (old self).spent_by(until)

  proof ticks_add_up(self, until)
  @ledger.share(Int(@sleep_energy(until)), Set())
  if @radio_use is some(last) { @ledger.share(Int(@tail_energy(until)), last.users) }
  @now = until
}

// Charges for a sleep, and for the wake-up that ends it. Calls at one time are one wake-up.
// `is_charging` holds from this wake-up on.
pub fn Meter.wake(edit self, time: Time, is_charging: Bool, users: Set<Program>) {
  require @now <= time, @can_count_to(time)
  claim @now == time and @is_charging == is_charging and @has_counted(old self, false)

  was_asleep = time > @now
  @pass_time(time)
  @is_charging = is_charging
  if was_asleep and not is_charging { @ledger.share(@device.depths[@depth].wake_energy, users) }
}

// Charges for turning the radio on if it's off, and starts its tail again.
pub fn Meter.use_radio(edit self, users: Set<Program>, is_other_use: Bool) {
  require @ledger.has_room_for(@device.radio.start_energy)
  proved require is_other_use or @follows_other_use(@now)
  claim @has_counted(old self, true)
  claim if is_other_use { @other_use_at == @now } else { @other_use_at == old @other_use_at }

  if not @is_charging and not @is_radio_on(@now) {
    @ledger.share(@device.radio.start_energy, users)
  }

  if is_other_use { @other_use_at = @now }
  if edit @radio_use is some(last) and last.time == @now {
    last.users.add_all(users)
  } else {
    @radio_use = RadioUse { time: @now, users }
  }
}

// Chooses the depth for a sleep that's planned to end at `wake_at`.
pub fn Meter.sleep(edit self, wake_at: Int?) {
  require (wake_at else @now) >= @now

  @depth = if wake_at is some(time) { @device.depth_for(time - @now) } else { @device.deepest() }
}

// Returns the ledger as it will be at `time`, if nothing wakes the phone before then.
pub fn Meter.ledger_at(self, time: Time) -> Ledger {
  require @now <= time, @can_sleep_to(time)

  var later = copy self
  later.pass_time(time)
  later.ledger
}
