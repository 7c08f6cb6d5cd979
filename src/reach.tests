import ./account { Account }
import ./policy { default_policy, Step }
import ./samples { charge, date, notice }

// A rental whose first `steps` steps are in force on 1 March.
fn holding(unit: Str, route: Route, steps: Int) -> Holding {
  var account = Account()
  if steps > 0 {
    account.post("rent", charge(10_000, due: date(1, 1)), default_policy, date(3, 1))
  }

  for step in Step.all.first_items(steps) {
    account.post(step.name, notice(step, delivered: date(1, 29)), default_policy, date(3, 1))
  }

  Holding { id: unit, rental: Rental { tenant: "ann", unit, account }, route }
}

fn u2(steps: Int) -> Holding { holding("u2", ["front", "main", "f2"], steps) }
fn u3(steps: Int) -> Holding { holding("u3", ["front", "main", "f3"], steps) }
fn yard(steps: Int) -> Holding { holding("yard", ["front"], steps) }

fn opened(holdings: [Holding], period: Period, loan: Loan? = none) -> Text {
  open_points(holdings, loan, period, date(3, 1)).keys().sorted().join(" ")
}

test "a tenant who is under no step comes in whenever the site isn't closed" {
  expect opened([u2(0), u3(0)], each(Period.opening, :extended)) == "f2 f3 front main"
  expect opened([u2(0), u3(0)], :closed) == ""
  expect opened([], :opening) == ""
}

test "a curfew on one unit ends extended hours for them all" {
  expect opened([u2(1), u3(0)], :opening) == "f2 f3 front main"
  expect opened([u2(each(1, 2, 3)), u3(0)], :extended) == ""
}

test "a lockout closes only what leads to no other unit" {
  steps = each(2, 3)
  expect opened([u2(steps), u3(0)], :opening) == "f3 front main"
  expect opened([u2(steps), yard(0)], :opening) == "front"
  expect opened([u2(0), yard(steps)], :opening) == "f2 front main"
  expect opened([u2(steps)], :opening) == ""
}

test "a rental that has ended opens nothing, and its debt closes nothing" {
  var left = u2(each(0, 3))
  left.rental.is_ended = true
  expect opened([left, yard(0)], each(Period.opening, :extended)) == "front"
}

test "a helper reaches only what was lent, and is under the tenant's steps" {
  loan = Loan { helper: "Hal", rentals: ["u2"], last_day: none }
  expect opened([u2(0), u3(0)], :extended, loan) == "f2 front main"
  expect opened([u2(0), u3(1)], :extended, loan) == ""
  expect opened([u2(0), u3(3)], :opening, loan) == "f2 front main"
  expect opened([u2(2), u3(0)], :opening, loan) == ""
}
