// Overlocks: which should be on, which staff last saw, and what to do about the difference.
import time { Date }
import ./tenancy { Rental }

// What staff last saw on a unit's door. A unit with no report has no overlock.
pub data LockReport { is_fitted: Bool, seen_at: Moment, by: Text }

pub type Action = add | remove

// `rental` is the one that occupies the unit, if any does.
pub fn should_be_fitted(rental: Rental?, today: Date) -> Bool {
  rental is some(occupant) and occupant.is_under(:overlock, today)
}

// No order to fit a lock is ever stored, so a payment has none to find and cancel.
pub fn action_for(rental: Rental?, is_fitted: Bool, today: Date) -> Action? {
  spec is_earned = rental is some(occupant)
    and not occupant.is_ended
    and occupant.account.has_earned(:overlock, today)
  claim (result == some(Action.add)) == (is_earned and not is_fitted)
  claim (result == some(Action.remove)) == (is_fitted and not is_earned)

  // A paid-up unit is never given a lock, and never left with one.
  claim if rental is some(occupant) and not occupant.account.is_in_arrears(today) {
    if is_fitted { result is some(:remove) } else { result is none }
  }

  match (should_be_fitted(rental, today), is_fitted) {
    (true, false) => :add
    (false, true) => :remove
    (true, true) | (false, false) => none
  }
}

// Whether a lock on this unit would keep out a tenant whose code lets them walk up to it.
pub fn keeps_tenant_out(rental: Rental?, today: Date) -> Bool {
  rental is some(occupant) and not occupant.is_under(:lockout, today)
}
