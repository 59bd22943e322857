// Compares all that a build stores. A Phone has no `==`, since it has a field that only proofs
// read.
pub fn is_unchanged(phone: Phone, before: Phone) -> Bool {
  Phone { meter, rationer, waiting, planned, delays, past: _ } = phone
  meter == before.meter
    and rationer == before.rationer
    and waiting == before.waiting
    and planned == before.planned
    and delays == before.delays
}
