// Lemmas about the wake-ups that groups hold.

part of groups

proof fn other_groups_are_as_full(slots: [Slot], gone: Int, period: Int) {
  claim fullest(other_groups(slots, gone), period)
    == if period == gone { 0 } else { fullest(slots, period) }

  prove every slot: Slot {
    other_groups(slots, gone).count_of(slot)
      == if slot.period == gone { 0 } else { slots.count_of(slot) }
  }
}

proof fn either_group_can_go_first(slots: [Slot], a: Int, b: Int) {
  claim other_groups(other_groups(slots, a), b) == other_groups(other_groups(slots, b), a)

  if slots.last() is some(last) {
    rest = slots[..slots.size - 1]
    either_group_can_go_first(rest, a, b)
  }
}

// The groups can be added up in any order.
proof fn any_group_can_be_first(slots: [Slot], period: Int) {
  claim held_by_groups(slots)
    == fullest(slots, period) + held_by_groups(other_groups(slots, period))
  decreases slots.size

  if slots.first() is some(first) and first.period != period {
    rest = other_groups(slots, period)
    any_group_can_be_first(other_groups(slots, first.period), period)
    other_groups_are_as_full(slots, first.period, period)
    prove rest.first() == first
    either_group_can_go_first(slots, period, first.period)
  }
}

proof fn each_holds_at_most_one(slots: [Slot]) {
  claim held_by_groups(slots) <= slots.size

  if slots.last() is some(last) {
    rest = slots[..slots.size - 1]
    each_holds_at_most_one(rest)
    one_more(rest, last)
  }
}

// A timer only adds to what its group holds if it joins one of the fullest slots.
proof fn one_more(slots: [Slot], slot: Slot) {
  spec added = Int(slots.count_of(slot) == fullest(slots, slot.period))
  claim held_by_groups(slots + [slot]) == held_by_groups(slots) + added
  claim every period: Int {
    fullest(slots + [slot], period)
      == fullest(slots, period) + if period == slot.period { added } else { 0 }
  }

  any_group_can_be_first(slots, slot.period)
  any_group_can_be_first(slots + [slot], slot.period)
}

pub spec fn is_within(part: [Slot], whole: [Slot]) -> Bool {
  every slot: Slot { part.count_of(slot) <= whole.count_of(slot) }
}

pub proof fn emptier_slots_hold_no_more(part: [Slot], whole: [Slot]) {
  require is_within(part, whole)
  claim held_by_groups(part) <= held_by_groups(whole)
  decreases part.size

  if part.first() is some(first) {
    any_group_can_be_first(whole, first.period)
    emptier_slots_hold_no_more(other_groups(part, first.period), other_groups(whole, first.period))
  }
}

// If a group is left with just one slot, and that has lost a timer, it holds less.
pub proof fn last_slot_releases(part: [Slot], whole: [Slot], last: Slot) {
  require is_within(part, whole), part.count_of(last) < whole.count_of(last)
  require every slot in part { slot.period != last.period or slot == last }
  claim held_by_groups(part) < held_by_groups(whole)

  any_group_can_be_first(part, last.period)
  emptier_slots_hold_no_more(other_groups(part, last.period), other_groups(whole, last.period))
}

pub proof fn one_group_holds_one_slot(slots: [Slot], period: Int) {
  require every slot in slots { slot.period == period }
  claim held_by_groups(slots) == fullest(slots, period)
}
