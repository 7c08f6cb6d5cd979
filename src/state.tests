// These break each of `State.rules` on purpose. The routes never do, so nothing else would notice
// if a rule were weakened.
import ./codes { Loan }
import ./rent { Rate, Rent }
import ./samples { charge, date, payment }

const loan = Loan { helper: "Hal", rentals: ["r1"], last_day: none }
const posting = Posting { reference: "check-1", entry: payment(100), by: "sam", at: Moment.epoch() }

fn rent_from(first_due: Date, months_posted: Int) -> Rent {
  var rent = Rent(Rate { cents: 100, from: first_due })
  for _ in 0..months_posted { rent.mark_posted() }
  rent
}

// Ann has a code and a rental, which has one entry. She also has a revoked code and an ended
// rental, whose rent was posted twice.
fn with_ann() -> State {
  var state = State {}
  state.tenants.put("ann", Tenant { name: "Ann", token_hash: "t1" })
  state.codes.put(("ann", "c0"), Code { pin_hash: "p0", loan, is_revoked: true })
  state.codes.put(("ann", "c1"), Code { pin_hash: "p1", loan: none })
  rent = rent_from(date(3, 1), months_posted: 2)
  state.rentals.put("r0", Rental {
    tenant: "ann",
    unit: "u3",
    is_ended: true,
    account: Account(),
    rent,
  })

  state.rentals.put("r1", Rental { tenant: "ann", unit: "u2", account: Account() })
  state.journal.put(("r1", 0), posting)
  state.past_policies.put(0, PastPolicy { policy: default_policy, last_day: date(2, 28) })
  state
}

// Returns whether the rules let this caller make the edit.
fn is_allowed(user: Str, role: Role, make_edit: fn(edit State)) -> Bool {
  before = with_ann()
  var after = copy before, tx = saved_state.fake_tx(user, Moment.epoch(), role.rank)
  make_edit(edit after)
  saved_state.run_rules(before, after, edit tx)
  tx.broken_rule is none
}

fn pay(edit state: State) {
  _ = state.rentals.update("r1", rental => {
    rental.account.post("check-2", payment(100), default_policy, date(3, 1))
  })
}

fn journal_payment(edit state: State) {
  state.journal.put(("r1", 1), Posting { ..posting, reference: "check-2" })
}

fn enter(edit state: State, id: Text, row: Posting) {
  _ = state.rentals.update(id, rental => {
    rental.account.post(row.reference, row.entry, default_policy, date(3, 1))
  })

  state.journal.put((id, state.journal.count_under(id)), row)
}

fn revoke_code(edit state: State) {
  _ = state.codes.update(("ann", "c1"), code => { code.is_revoked = true })
}

fn replace_code(edit state: State) {
  revoke_code(edit state)
  state.codes.put(("ann", "c2"), Code { pin_hash: "p2", loan: none })
}

fn keep_policy(edit state: State) {
  state.past_policies.put(1, PastPolicy { policy: state.policy, last_day: date(3, 1) })
}

test "only the owner changes the site" {
  role = each(Role.all)
  is_owner = role is :owner
  expect is_allowed("x", role, state => state.points.put("front", Point { kind: :gate }))
    == is_owner
  expect is_allowed("x", role, state => state.units.put("u2", Unit {
    route: ["front"],
    walk_order: 0,
  })) == is_owner

  expect is_allowed("x", role, state => keep_policy(edit state)) == is_owner
  expect is_allowed("x", role, state => {
    keep_policy(edit state)
    state.policy.min_overdue_cents = 1
  }) == is_owner

  expect is_allowed("x", role, state => { state.late_fee.cents = 1 }) == is_owner
  expect is_allowed("x", role, state => { state.hours.extended = default_hours.opening })
    == is_owner
}

test "a policy that has been in use is kept" {
  expect not is_allowed("olga", :owner, state => { state.policy.min_overdue_cents = 1 })
  expect not is_allowed("olga", :owner, state => state.past_policies.remove(0))
  expect not is_allowed("olga", :owner, state => {
    state.policy.min_overdue_cents = 1
    keep_policy(edit state)
  })
}

test "only staff change the records" {
  role = each(Role.all)
  is_staff = role is :staff | :owner
  report = LockReport { is_fitted: false, seen_at: Moment.epoch(), by: "ann" }
  expect is_allowed("ann", role, state => state.lock_reports.put("u2", report)) == is_staff
  expect is_allowed("ann", role, state => journal_payment(edit state)) == is_staff
  expect is_allowed("ann", role, state => state.tenants.put("ann", Tenant {
    name: "Ann",
    token_hash: "t2",
  })) == is_staff

  expect is_allowed("ann", role, state => {
    _ = state.rentals.update("r1", rental => { rental.is_ended = true })
  }) == is_staff
}

test "billing may charge a current rental, and change no other record" {
  rent = Posting {
    ..posting,
    reference: "auto/rent/2027-03",
    entry: charge(100, due: date(3, 1)),
    by: "billing",
  }

  expect is_allowed("", :tenant, state => enter(edit state, "r1", rent))
  expect not is_allowed("ann", :tenant, state => enter(edit state, "r1", rent))
  expect not is_allowed("", :keypad, state => enter(edit state, "r1", rent))
  expect not is_allowed("", :tenant, state => enter(edit state, "r0", rent))
  for other in [Posting { ..rent, by: "sam" }, Posting { ..rent, entry: payment(100) }] {
    expect not is_allowed("", :tenant, state => enter(edit state, "r1", other))
  }

  expect not is_allowed("", :tenant, state => {
    _ = state.rentals.update("r1", rental => { rental.is_ended = true })
  })

  expect not is_allowed("", :tenant, state => {
    state.rentals.put("r2", Rental { tenant: "ann", unit: "u3", account: Account() })
  })

  expect not is_allowed("", :tenant, state => {
    state.lock_reports.put("u2", LockReport { is_fitted: false, seen_at: Moment.epoch(), by: "" })
  })
}

test "the journal only grows" {
  expect not is_allowed("olga", :owner, state => state.journal.remove(("r1", 0)))
  expect not is_allowed("olga", :owner, state => state.journal.put(("r1", 0), Posting {
    ..posting,
    by: "olga",
  }))
}

test "an account changes only with an entry in its journal" {
  expect not is_allowed("sam", :staff, state => pay(edit state))
  expect not is_allowed("sam", :staff, state => state.rentals.remove("r1"))
  expect is_allowed("sam", :staff, state => {
    pay(edit state)
    journal_payment(edit state)
  })
}

test "a tenant changes only their own codes" {
  expect is_allowed("ann", :tenant, state => replace_code(edit state))
  expect is_allowed("sam", :staff, state => replace_code(edit state))
  expect not is_allowed("bo", :tenant, state => replace_code(edit state))
}

test "every tenant has a code of their own" {
  expect not is_allowed("sam", :staff, state => revoke_code(edit state))
  expect not is_allowed("sam", :staff, state => state.tenants.put("bo", Tenant {
    name: "Bo",
    token_hash: "t2",
  }))
}

test "a code changes only by being revoked" {
  changed = each(
    Code { pin_hash: "p0", loan },
    Code { pin_hash: "p9", loan, is_revoked: true },
    Code { pin_hash: "p0", loan: none, is_revoked: true },
  )

  expect not is_allowed("olga", :owner, state => state.codes.put(("ann", "c0"), changed))
  expect not is_allowed("olga", :owner, state => state.codes.remove(("ann", "c0")))
}

test "a rental begins with an empty account, keeps its tenant and unit, and ends for good" {
  var rental = Rental { tenant: "ann", unit: "u3", account: Account() }
  expect is_allowed("sam", :staff, state => state.rentals.put("r2", rental))
  expect not is_allowed("sam", :staff, state => state.rentals.put("r0", Rental {
    ..rental,
    rent: rent_from(date(3, 1), months_posted: 2),
  }))

  expect not is_allowed("sam", :staff, state => state.rentals.put("r1", rental))

  handed_on = Rental { tenant: "bo", unit: "u2", account: Account() }
  expect not is_allowed("sam", :staff, state => state.rentals.put("r1", handed_on))

  rental.account.post("check-2", payment(100), default_policy, date(3, 1))
  expect not is_allowed("sam", :staff, state => state.rentals.put("r2", rental))
}

test "a rent that has begun keeps its first due date, and a month that was posted stays so" {
  (rent, is_kept) = each<(Rent?, Bool)>(
    (rent_from(date(3, 1), months_posted: 3), true),
    (rent_from(date(3, 1), months_posted: 1), false),
    (rent_from(date(3, 2), months_posted: 2), false),
    (none, false),
  )

  expect is_allowed("sam", :staff, state => {
    _ = state.rentals.update("r0", rental => { rental.rent = rent })
  }) == is_kept
}
