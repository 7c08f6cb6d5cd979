// Proves that what a tenant reads doesn't depend on anyone else's rows. Each proof asks the same
// thing of two states that agree on the caller's own rows. Nothing calls this code.
import time { Date }
import zone { LocalTime }
import server/http { SignedIn }
import ./code_routes
import ./entry_routes
import ./paging { PageWanted }
import ./rental_routes
import ./state { State }
import ./tenancy { Rental }
import ./tenant_routes

// A refusal can give something away too.
type Outcome<T, E> = replied(T) | refused(E)

fn outcome<T, E>(reply: fn() -> T fails E) -> Outcome<T, E> {
  :replied(reply() catch refusal { return :refused(refusal) })
}

spec fn own_rental(state: State, tenant: Str, id: Str) -> Rental? {
  if state.rentals.row(id) is some(rental) and rental.tenant == tenant { rental } else { none }
}

// The caller is a tenant or a keypad, and the two states have the same site and the same rows of
// theirs. Any other tenant, rental, code, entry or lock report may differ, or be in only one.
spec fn look_alike(one: State, other: State, caller: SignedIn<Text>) -> Bool {
  caller.role < 2
    and identical((one.hours, one.points, one.units), (other.hours, other.points, other.units))
    and one.tenants.row(caller.id) == other.tenants.row(caller.id)
    and (every id: Text {
      own_rental(one, caller.id, id) == own_rental(other, caller.id, id)
    })
    and every key: (Text, Text) {
      key.0 != caller.id or one.codes.row(key) == other.codes.row(key)
    }
}

pub fn tenant_is_private(
  one: State,
  other: State,
  caller: SignedIn<Text>,
  id: Str,
  today: Date,
) -> ProofOnly<Bool> fails nothing {
  proved require look_alike(one, other, caller)
  claim result

  rentals = (one.rentals_of(caller.id), other.rentals_of(caller.id))
  proof same_members_sorted(rentals.0, rentals.1, (a, b) => a.0 < b.0)

  first = outcome(() => tenant_routes.tenant_reply(one, caller, id, today))
  second = outcome(() => tenant_routes.tenant_reply(other, caller, id, today))
  proof_only(identical(first, second))
}

pub fn rental_is_private(
  one: State,
  other: State,
  caller: SignedIn<Text>,
  id: Str,
  today: Date,
) -> ProofOnly<Bool> fails nothing {
  proved require look_alike(one, other, caller)
  claim result

  first = outcome(() => rental_routes.rental_reply(one, caller, id, today))
  second = outcome(() => rental_routes.rental_reply(other, caller, id, today))
  proof_only(identical(first, second))
}

pub fn codes_are_private(
  one: State,
  other: State,
  caller: SignedIn<Text>,
  id: Str,
  now: LocalTime,
) -> ProofOnly<Bool> fails nothing {
  proved require look_alike(one, other, caller)
  claim result

  rentals = (one.rentals_of(caller.id), other.rentals_of(caller.id))
  proof same_members_sorted(rentals.0, rentals.1, (a, b) => a.0 < b.0)
  lent = (one.lent_by(caller.id), other.lent_by(caller.id))
  proof same_members_sorted(lent.0, lent.1, (a, b) => a.0 < b.0)
  holdings = (one.holdings(caller.id), other.holdings(caller.id))
  prove identical(holdings.0, holdings.1)

  first = outcome(() => code_routes.codes_reply(one, caller, id, now))
  second = outcome(() => code_routes.codes_reply(other, caller, id, now))
  proof_only(identical(first, second))
}

// Someone else's journal is refused just as one that doesn't exist is. For the caller's own, a
// proof can't tell which rows are on a page, so `entries_reply` claims only that they are that
// rental's.
pub fn journal_is_private(
  one: State,
  other: State,
  caller: SignedIn<Text>,
  id: Str,
  wanted: PageWanted,
) -> ProofOnly<Bool> fails nothing {
  proved require look_alike(one, other, caller) and own_rental(one, caller.id, id) is none
  claim result

  first = outcome(() => entry_routes.entries_reply(one, caller, id, wanted))
  second = outcome(() => entry_routes.entries_reply(other, caller, id, wanted))
  proof_only(first is :refused(_) and identical(first, second))
}
