// What a phone's hardware costs to run. Energy is in the caller's units, and a power is units for
// each tick.

// One of the depths that the phone can sleep at.
pub data Depth {
  // The units of energy that it draws in each tick.
  power: u32,
  // What one wake-up from this depth costs, including the work that's done while awake.
  wake_energy: u32,
  // The shortest sleep that leaves time to go down to this depth and come back.
  min_sleep: u64,
}

// What the radio costs to use.
pub data Radio {
  // What it costs to use the radio when it's off.
  start_energy: u32,
  // What it draws in each tick that it's on, on top of the sleep.
  power: u32,
  // How long it stays on after each use. It's still on at the last of those ticks.
  tail: u64,
}

// Returns what the radio spends from one use until another that's `ticks` later, and to start for
// it.
pub fn Radio.energy_for(self, ticks: Int) -> i128 {
  if ticks <= @tail { i128(@power) * ticks } else { i128(@power) * @tail + @start_energy }
}

// What a phone costs to run, in units of energy that the caller chooses.
pub data Device {
  // The first must have a `min_sleep` of 0, so that there's a depth for every sleep.
  depths: List<Depth>,
  radio: Radio,
}

pub fn Device.suits_every_sleep(self) -> Bool { @depths.size > 0 and @depths[0].min_sleep == 0 }

// Returns what it costs to sleep for `ticks` and then wake up.
pub fn Depth.energy_for(self, ticks: Int) -> i128 { i128(@power) * ticks + @wake_energy }

// Returns the position of the cheapest depth that the phone can be back from in `ticks`. A tie goes
// to the one that's listed first.
pub fn Device.depth_for(self, ticks: Int) -> Size {
  require @suits_every_sleep(), ticks >= 0
  claim result < @depths.size and @depths[result].min_sleep <= ticks
  claim every depth in @depths {
    depth.min_sleep > ticks or @depths[result].energy_for(ticks) <= depth.energy_for(ticks)
  }

  var best: Size = 0
  for at, depth in @depths {
    is_cheaper = depth.energy_for(ticks) < @depths[best].energy_for(ticks)
    if depth.min_sleep <= ticks and is_cheaper { best = at }
  }

  best
}

// Returns the position of the depth for a sleep with no end in sight. Power matters most, and
// then the wake-up that will end it some time.
pub fn Device.deepest(self) -> Size {
  require @suits_every_sleep()

  @depths.find_min_by(depth => (depth.power, depth.wake_energy)) else panic("a device has a depth")
}

// Returns how much more it costs to sleep for `ticks` and wake up than to stay at the deepest.
pub fn Device.overhead(self, ticks: Int) -> i128 {
  require @suits_every_sleep(), ticks >= 0

  @depths[@depth_for(ticks)].energy_for(ticks) - i128(@depths[@deepest()].power) * ticks
}
