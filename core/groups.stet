// A program's timers form a group if they have the same period, and that's a whole number of spans.
// Each is always due in the same span of the period, which is its slot. No span has the deadlines
// of two slots, so a group holds as many wake-ups as its fullest slot has timers.

part groups_proofs

// The span that begins `offset` ticks into each period.
pub data Slot { period: Int, offset: Int }

// The wake-ups that groups hold, given the slot of each of their timers.
pub spec fn held_by_groups(slots: [Slot]) -> Int {
  opaque

  claim result >= 0
  decreases slots.size

  first = slots.first() else return 0
  fullest(slots, first.period) + held_by_groups(other_groups(slots, first.period))
}

spec fn other_groups(slots: [Slot], period: Int) -> [Slot] {
  slots.filter(slot => slot.period != period)
}

// The most timers that any one slot of a period has.
pub spec fn fullest(slots: [Slot], period: Int) -> Int {
  claim result >= 0
  claim every slot: Slot { slot.period != period or slots.count_of(slot) <= result }
  claim result == 0
    or any slot in slots { slot.period == period and slots.count_of(slot) == result }

  last = slots.last() else return 0
  before = fullest(slots[..slots.size - 1], period)
  if last.period == period { max(before, slots.count_of(last)) } else { before }
}

// One program's groups, which more timers can be added to. Each timer is tallied at most once.
pub type Groups {
  // The slot of each timer.
  pub readonly slots: List<Slot> = [],
  // The other fields are for this many of `slots`.
  tallied: Size = 0,
  timers_by_slot: Map<Slot, Int> = Map(),
  held_by_period: Map<Int, Int> = Map(),
  held: Int = 0,
} where tallied <= slots.size
  claim every slot: Slot {
    (@timers_by_slot.get(slot) else 0) == @slots[..@tallied].count_of(slot)
  }
  claim every period: Int {
    (@held_by_period.get(period) else 0) == fullest(@slots[..@tallied], period)
  }
  claim @held == held_by_groups(@slots[..@tallied])

pub fn Groups.new(take slots: List<Slot> = []) -> Groups { Groups { slots } }

pub fn Groups.add(edit self, slots: [Slot]) { @slots.extend(slots) }

// Returns whether the groups hold no more than `room` wake-ups.
pub fn Groups.fit_in(edit self, room: i128) -> Bool {
  claim result == (held_by_groups(@slots) <= room)
  claim @slots == old @slots

  // Tallying is the slow part, and isn't needed if there's a wake-up for every timer.
  proof each_holds_at_most_one(@slots)
  if @slots.size <= room { return true }
  while @tallied < @slots.size { @tally_next() }
  @held <= room
}

fn Groups.tally_next(edit self) {
  require @tallied < @slots.size

  slot = @slots[@tallied]
  prove @slots[..@tallied + 1] == @slots[..@tallied] + [slot]
  proof one_more(@slots[..@tallied], slot)
  edit timers = @timers_by_slot.get_or_insert(slot, 0)
  edit most = @held_by_period.get_or_insert(slot.period, 0)
  if timers == most {
    most += 1
    @held += 1
  }

  timers += 1
  @tallied += 1
}
