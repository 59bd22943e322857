// A plain model of who pays for what, for the referee. It calls nothing of the library's.

pub data Bill {
  // What each of programs 0 to 3 has to pay, and how many odd units it has been given.
  owed: [Int; 4] = [0; 4],
  odd_units: [Int; 4] = [0; 4],
}

pub fn Bill.split(edit self, energy: Int, payers: Set<u32>) {
  if payers.is_empty() {
    @owed[0] += energy
    return
  }

  for payer in payers { @owed[payer] += energy / payers.size }

  var unpicked = payers.keys()
  for _ in 0..energy % payers.size {
    picked = unpicked.min_by(payer => (@odd_units[payer], payer)) else panic("no payer is left")
    @owed[picked] += 1
    @odd_units[picked] += 1
    unpicked.retain(payer => payer != picked)
  }
}
