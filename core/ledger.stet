// What each program has been charged, and the total that those charges add up to.

import ./timers { Program }

// The phone itself, which pays for sleep and for wake-ups that serve no program.
export const system: Program = 0

// One program's share of the energy that has been spent.
pub data Charge { program: Program, energy: Int }

pub type Ledger {
  pub readonly total: Int = 0,
  charged: Map<Program, Int> = Map(),
  // How many times each program has paid a unit that couldn't be divided.
  odd_units: Map<Program, Int> = Map(),
} where total >= 0
  // The charges add up exactly to the total.
  claim @total == @charged.values().sum()
  claim every _, energy in @charged { energy >= 0 }

pub fn Ledger.new() -> Ledger {
  claim result.total == 0

  Ledger {}
}

pub fn Ledger.has_room_for(self, energy: i128) -> Bool { energy <= Int.max_value() - @total }

// Divides `energy` equally among the payers, or charges it to the system if there are none. The
// units that are left over go to those who have paid the fewest such units, so that they take
// turns.
pub fn Ledger.share(edit self, energy: Int, payers: Set<Program>) {
  require energy >= 0, @has_room_for(energy)
  claim @total == old @total + energy

  if energy == 0 { return }
  var order = payers.keys()
  if order.is_empty() { order.push(system) }
  order.sort_by(program => (@odd_units.get(program) else 0, program))

  share = energy / order.size
  left_over = energy % order.size
  for at, program in order {
    invariant @total == old @total + at * share + min(at, left_over)

    pays_odd_unit = at < left_over
    if pays_odd_unit { @odd_units.increment(program) }
    @charge(program, share + Int(pays_odd_unit))
  }
}

fn Ledger.charge(edit self, program: Program, energy: Int) {
  require energy >= 0, @has_room_for(energy)

  if energy == 0 { return }
  @charged.get_or_insert(program, 0) += energy
  @total += energy
}

// Returns a charge for each program that has paid anything, by rising program number.
pub fn Ledger.charges(self) -> List<Charge> {
  claim result.sum(charge => charge.energy) == @total

  var charges = @charged.map((program, energy) => Charge { program, energy })
  charges.sort_by(charge => charge.program)
  charges
}
