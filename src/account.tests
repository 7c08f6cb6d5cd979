import ./samples { bounce, charge, day, dispute, payment, ruling }

// March's rent of $100 is due on day 1.
fn with_rent_due() -> Account {
  var account = Account()
  account.post("march", charge(10_000, due: 1))
  account
}

test "a charge is overdue from the day after it's due" {
  account = with_rent_due()
  expect account.balance() == 10_000
  expect account.overdue(day(1)) == 0
  expect account.overdue(day(2)) == 10_000
}

test "payments go to the oldest charge, in whatever order the charges were posted" {
  var account = with_rent_due()
  account.post("february", charge(10_000, due: -27))
  account.post("check-1", payment(10_500))
  expect account.overdue(day(1)) == 0
  expect account.overdue(day(2)) == 9_500
}

test "an overpayment is a credit toward the next charge" {
  var account = with_rent_due()
  account.post("check-1", payment(15_000))
  expect account.balance() == -5_000 and account.overdue(day(2)) == 0
  account.post("april", charge(10_000, due: 32))
  expect account.overdue(day(33)) == 5_000
}

test "a payment can bounce once" {
  var account = with_rent_due()
  account.post("check-1", payment(10_000))
  account.post("return-1", bounce("check-1"))
  expect account.post("return-2", bounce("check-1")) fails :already_bounced
  expect account.post("return-3", bounce("march")) fails :unknown_payment
  expect account.overdue(day(2)) == 10_000
}

test "a disputed amount isn't overdue, and a ruling waives it or brings it back" {
  var account = with_rent_due()
  account.post("dispute-1", dispute("march", 3_000))
  expect account.overdue(day(2)) == 7_000
  expect account.balance() == 10_000 and account.disputed() == 3_000
  account.post("ruling-1", ruling("march", waived: 1_000))
  expect account.overdue(day(2)) == 9_000
  expect account.balance() == 9_000 and account.disputed() == 0
}

test "no more is disputed or waived than was charged" {
  var account = with_rent_due()
  expect account.post("a", dispute("april", 1)) fails :unknown_charge
  expect account.post("b", dispute("march", 10_001)) fails :more_than_charged
  expect account.post("c", ruling("march", waived: 0)) fails :not_disputed
  account.post("d", dispute("march", 6_000))
  expect account.post("e", dispute("march", 1)) fails :already_disputed
  expect account.post("f", ruling("march", waived: 6_001)) fails :more_than_disputed
  account.post("g", ruling("march", waived: 6_000))
  expect account.post("h", dispute("march", 4_001)) fails :more_than_charged
}
