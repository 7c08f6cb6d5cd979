import ./samples { bounce, charge, day, payment }

// March's rent of $100 is due on day 1.
fn with_rent_due() -> Account {
  var account = Account()
  account.post("march", charge(10_000, due: 1))
  account
}

test "a charge is overdue from the day after it's due" {
  account = with_rent_due()
  expect account.balance() == 10_000
  expect account.overdue(day(1)) == 0
  expect account.overdue(day(2)) == 10_000
}

test "payments go to the oldest charge, in whatever order the charges were posted" {
  var account = with_rent_due()
  account.post("february", charge(10_000, due: -27))
  account.post("check-1", payment(10_500))
  expect account.overdue(day(1)) == 0
  expect account.overdue(day(2)) == 9_500
}

test "an overpayment is a credit toward the next charge" {
  var account = with_rent_due()
  account.post("check-1", payment(15_000))
  expect account.balance() == -5_000 and account.overdue(day(2)) == 0
  account.post("april", charge(10_000, due: 32))
  expect account.overdue(day(33)) == 5_000
}

test "a payment can bounce once" {
  var account = with_rent_due()
  account.post("check-1", payment(10_000))
  account.post("return-1", bounce("check-1"))
  expect account.post("return-2", bounce("check-1")) fails :already_bounced
  expect account.post("return-3", bounce("march")) fails :unknown_payment
  expect account.overdue(day(2)) == 10_000
}
