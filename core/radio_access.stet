// Decides whether a call has the radio, so that the chores that are open can fire.

import ./meter { Meter }
import ./timers { Time, Waiting }

pub data RadioAccess {
  has_radio: Bool,
  // The call uses the radio for more than a ride on battery by standby chores that aren't due.
  is_other_use: Bool,
}

// Judges a call at `now`, before it fires anything. `due` has those of the `waiting` timers that
// are due, and `is_charging` holds from this call on.
pub fn RadioAccess.new(
  waiting: [Waiting],
  due: [Waiting],
  meter: Meter,
  now: Time,
  is_charging: Bool,
  caller_uses_radio: Bool,
) -> RadioAccess {
  // An interrupt or a chore that's due starts the radio if it has to. Any other open chore uses it
  // on the charger, and an accepted one also does while it's on.
  is_other_use = caller_uses_radio
    or due.any(timer => timer.uses_radio)
    or if is_charging {
      waiting.any(timer => timer.is_open_chore(now))
    } else {
      meter.is_radio_on(now)
        and waiting.any(timer => timer.is_open_chore(now) and not timer.is_on_standby)
    }

  // That leaves standby chores on battery, which only ride within one tail of such a use.
  has_radio = is_charging or is_other_use or meter.follows_other_use(now)
  RadioAccess { has_radio, is_other_use }
}
