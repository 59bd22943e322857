fn Ledger.energies(self) -> List<Int> { @charges().map(charge => charge.energy) }

test "programs take turns to pay the units that can't be divided" {
  var ledger = Ledger.new()
  payers = Set<Program>.of([3, 1, 2])
  ledger.share(10, payers)
  expect ledger.energies() == [4, 3, 3]
  ledger.share(10, payers)
  expect ledger.energies() == [7, 7, 6]
  ledger.share(1, payers)
  expect ledger.energies() == [7, 7, 7]
}

test "energy with no payer is charged to the system" {
  var ledger = Ledger.new()
  ledger.share(5, Set())
  expect ledger.charges() == [Charge { program: system, energy: 5 }]
}

test "a program whose share is nothing gets no charge" {
  var ledger = Ledger.new()
  ledger.share(1, Set<Program>.of([1, 2]))
  expect ledger.charges() == [Charge { program: 1, energy: 1 }]
}

test "programs that always share are never more than a unit apart" (amounts: List<u32>) {
  var ledger = Ledger.new()
  payers = Set<Program>.of([1, 2, 3, 4, 5])
  ledger.share(5, payers)
  for amount in amounts {
    ledger.share(amount, payers)
    energies = ledger.energies().sorted()
    expect energies.size == 5 and energies[4] - energies[0] <= 1
  }

  expect ledger.energies().sum() == 5 + amounts.sum(amount => Int(amount))
}

test "the total can reach the largest Int" {
  var ledger = Ledger.new()
  ledger.share(Int.max_value(), Set<Program>.of([1, 2]))
  expect ledger.energies() == [1 << 62, (1 << 62) - 1]
  expect ledger.has_room_for(0) and not ledger.has_room_for(1)
}
