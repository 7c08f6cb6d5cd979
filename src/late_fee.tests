// When a rent draws its late fee, through the server.
import server/scenarios { kill, start, wait }
import ./samples { bounce, date, dispute, payment, ruling }
import ./scene {
  bill_nightly_until, notices_due, set_late_fee, TestRental, with_rent_and_fee, with_rental_on,
}

test "unpaid rent draws a fee on its fifth day, which isn't charged again once it's waived"
    with scenarios {
  with_rent_and_fee((_, rental) => {
    bill_nightly_until(date(1, 5))
    expect rental.billed_fees() == []
    bill_nightly_until(date(1, 6))
    expect rental.billed_fees() == ["auto/late/2027-01 2000 2027-01-06"]
    expect rental.owed() == (12_000, 10_000) and notices_due() == "u2 curfew 3"

    bill_nightly_until(date(1, 8))
    rental.record("dispute-1", dispute("auto/late/2027-01", 2_000))
    rental.record("ruling-1", ruling("auto/late/2027-01", waived: 2_000))
    kill()
    start([])
    bill_nightly_until(date(1, 31))
    expect rental.owed() == (10_000, 10_000)
  })
}

test "a rent draws its fee only if more than the fee is unpaid" with scenarios {
  (cents, count) = each((8_000, 0), (7_999, 1))
  with_rent_and_fee((_, rental) => {
    bill_nightly_until(date(1, 5))
    rental.record("check-1", payment(cents))
    bill_nightly_until(date(1, 8))
    expect rental.billed_fees().size == count
  })
}

test "waiving a rent leaves its fee" with scenarios {
  with_rent_and_fee((_, rental) => {
    bill_nightly_until(date(1, 6))
    rental.record("dispute-1", dispute("auto/rent/2027-01", 10_000))
    rental.record("ruling-1", ruling("auto/rent/2027-01", waived: 10_000))
    bill_nightly_until(date(1, 7))
    expect rental.owed() == (2_000, 2_000)
  })
}

test "an unpaid fee draws no other, but a bounce does at the next midnight" with scenarios {
  with_rent_and_fee((_, rental) => {
    bill_nightly_until(date(1, 10))
    rental.record("check-1", payment(10_000))
    bill_nightly_until(date(2, 1))
    rental.record("check-2", payment(10_000))
    bill_nightly_until(date(2, 10))
    rental.record("return-2", bounce("check-2"))
    wait(5m)
    expect rental.set_rent(10_000, date(2, 10)).status() == 200
    expect rental.billed_fees() == ["auto/late/2027-01 2000 2027-01-06"]

    bill_nightly_until(date(2, 11))
    expect rental.billed_fees()[1..] == ["auto/late/2027-02 2000 2027-02-11"]
    expect rental.owed() == (14_000, 12_000)
  })
}

test "a disputed rent draws its fee after the ruling, on the terms that it was posted with"
    with scenarios {
  with_rent_and_fee((_, rental) => {
    bill_nightly_until(date(1, 3))
    rental.record("dispute-1", dispute("auto/rent/2027-01", 10_000))
    bill_nightly_until(date(1, 10))
    expect set_late_fee(3_000, days: 5).status() == 200
    bill_nightly_until(date(1, 15))
    rental.record("ruling-1", ruling("auto/rent/2027-01", waived: 0))
    bill_nightly_until(date(2, 6))
    expect rental.billed_fees()
      == ["auto/late/2027-01 2000 2027-01-16", "auto/late/2027-02 3000 2027-02-06"]
    expect rental.owed().0 == 25_000
  })
}

test "a rent draws the fee that it was posted with, though that has since been set to 0"
    with scenarios {
  with_rental_on(date(1, 1), (_, rental) => {
    expect set_late_fee(9_000, days: 5).status() == 200
    expect rental.set_rent(10_000, date(1, 1)).status() == 200
    expect set_late_fee(0, days: 5).status() == 200
    bill_nightly_until(date(1, 6))
    expect rental.owed().0 == 19_000
    bill_nightly_until(date(2, 6))
    expect rental.owed().0 == 29_000
  })
}

fn pay_on(rental: TestRental, on: Date, cents: Int = 10_000) {
  bill_nightly_until(on)
  rental.record("check-{on}", payment(cents))
}

// January's and February's rents are paid late, and their fees aren't paid.
fn with_two_late_rents(scene: fn(TestRental)) {
  with_rent_and_fee((_, rental) => {
    for month in 1..=2 { pay_on(rental, date(month, 10)) }
    scene(rental)
  })
}

test "two late rents draw two fees, though those are never paid" with scenarios {
  with_two_late_rents(rental => {
    for month in 3..=12 { pay_on(rental, date(month, 1)) }
    bill_nightly_until(date(12, 10))
    expect rental.billed_fees()
      == ["auto/late/2027-01 2000 2027-01-06", "auto/late/2027-02 2000 2027-02-06"]
    expect rental.owed().0 == 4_000
  })
}

test "money goes to a rent before older debt just if it's paid between its posting and its fee day"
    with scenarios {
  (cents, on, is_drawn) = each(
    (8_000, date(3, 5), false),
    (7_999, date(3, 5), true),
    (10_000, date(3, 6), true),
    (10_000, date(2, 28), true),
  )

  with_two_late_rents(rental => {
    pay_on(rental, on, cents)
    kill()
    start([])
    bill_nightly_until(date(3, 7))
    expect rental.billed_fees()[2..]
      == if is_drawn { ["auto/late/2027-03 2000 2027-03-06"] } else { [] }
  })
}

test "a rent that was paid in time draws its fee once that payment bounces" with scenarios {
  with_two_late_rents(rental => {
    pay_on(rental, date(3, 1))
    bill_nightly_until(date(3, 10))
    rental.record("return-1", bounce("check-2027-03-01"))
    bill_nightly_until(date(3, 11))
    expect rental.billed_fees()[2..] == ["auto/late/2027-03 2000 2027-03-11"]
      and rental.owed().0 == 16_000
  })
}

test "a tenant who stays a month behind draws one fee, and is still overdue" with scenarios {
  with_rent_and_fee((_, rental) => {
    for month in 2..=3 { pay_on(rental, date(month, 1)) }
    bill_nightly_until(date(3, 6))
    expect rental.billed_fees() == ["auto/late/2027-01 2000 2027-01-06"]
    expect rental.owed().1 == 12_000 and notices_due() == "u2 curfew 3"
  })
}

test "a tenant who is late every month draws a fee every month" with scenarios {
  with_rent_and_fee((_, rental) => {
    for month in 1..=6 { pay_on(rental, date(month, 10), 12_000) }
    expect rental.billed_fees().size == 6 and rental.owed().0 == 0
  })
}
