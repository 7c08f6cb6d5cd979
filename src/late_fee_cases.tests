// The owner's cases of billing with a late fee.
import time { Date }
import server/scenarios { kill, send_sigterm, start, wait }
import ./samples { bounce, date, dispute, payment, ruling }
import ./scene {
  bill_nightly_until, conflict, jump_clock_to, notices_due, set_late_fee, staff, TestRental,
  with_rent_and_fee,
}

fn fees(rental: TestRental) -> List<Text> {
  rental.billed().filter(line => line.starts_with("auto/late/"))
}

test "unpaid rent draws a fee on its fifth day, which isn't charged again once it's waived"
    with scenarios {
  with_rent_and_fee((_, rental) => {
    bill_nightly_until(date(1, 5))
    expect fees(rental) == []
    bill_nightly_until(date(1, 6))
    expect fees(rental) == ["auto/late/2027-01 2000 2027-01-06"]
    expect rental.owed() == (12_000, 10_000) and notices_due() == "u2 curfew 3"

    bill_nightly_until(date(1, 8))
    rental.record("dispute-1", dispute("auto/late/2027-01", 2_000))
    rental.record("ruling-1", ruling("auto/late/2027-01", waived: 2_000))
    kill()
    start([])
    bill_nightly_until(date(1, 31))
    expect rental.owed() == (10_000, 10_000)
  })
}

test "a rent draws its fee only if more than the fee is unpaid" with scenarios {
  (cents, count) = each((8_000, 0), (7_999, 1))
  with_rent_and_fee((_, rental) => {
    bill_nightly_until(date(1, 5))
    rental.record("check-1", payment(cents))
    bill_nightly_until(date(1, 8))
    expect fees(rental).size == count
  })
}

test "waiving a rent leaves its fee" with scenarios {
  with_rent_and_fee((_, rental) => {
    bill_nightly_until(date(1, 6))
    rental.record("dispute-1", dispute("auto/rent/2027-01", 10_000))
    rental.record("ruling-1", ruling("auto/rent/2027-01", waived: 10_000))
    bill_nightly_until(date(1, 7))
    expect rental.owed() == (2_000, 2_000)
  })
}

test "an unpaid fee draws no other, but a bounce does at the next midnight" with scenarios {
  with_rent_and_fee((_, rental) => {
    bill_nightly_until(date(1, 10))
    rental.record("check-1", payment(10_000))
    bill_nightly_until(date(2, 1))
    rental.record("check-2", payment(10_000))
    bill_nightly_until(date(2, 10))
    rental.record("return-2", bounce("check-2"))
    wait(5m)
    expect rental.set_rent(10_000, date(2, 10)).status() == 200
    expect fees(rental) == ["auto/late/2027-01 2000 2027-01-06"]

    bill_nightly_until(date(2, 11))
    expect fees(rental)[1..] == ["auto/late/2027-02 2000 2027-02-11"]
    expect rental.owed() == (14_000, 12_000)
  })
}

test "a disputed rent draws its fee after the ruling, on the terms that it was posted with"
    with scenarios {
  with_rent_and_fee((_, rental) => {
    bill_nightly_until(date(1, 3))
    rental.record("dispute-1", dispute("auto/rent/2027-01", 10_000))
    bill_nightly_until(date(1, 10))
    expect set_late_fee(3_000, days: 5).status() == 200
    bill_nightly_until(date(1, 15))
    rental.record("ruling-1", ruling("auto/rent/2027-01", waived: 0))
    bill_nightly_until(date(2, 6))
    expect fees(rental)
      == ["auto/late/2027-01 2000 2027-01-16", "auto/late/2027-02 3000 2027-02-06"]
    expect rental.owed().0 == 25_000
  })
}

test "rents that were missed while the service was stopped get their days from the start"
    with scenarios {
  with_rent_and_fee((_, rental) => {
    rental.record("check-1", payment(10_000))
    bill_nightly_until(date(1, 20))
    send_sigterm()
    jump_clock_to(date(3, 10))
    start([])
    first = staff().get(rental.path)
    expect first.int_at("overdue_cents") == 20_000 and first.int_at("balance_cents") == 20_000
    expect first.json_at("notices") == "[]" and first.json_at("steps") == "[]"
    expect rental.billed()[1..]
      == ["auto/rent/2027-02 10000 2027-02-01", "auto/rent/2027-03 10000 2027-03-01"]

    bill_nightly_until(date(3, 14))
    expect fees(rental) == []
    bill_nightly_until(date(3, 15))
    expect fees(rental).size == 2 and rental.owed().0 == 24_000
  })
}

test "a raise is refused from 29 days before its first rent" with scenarios {
  (today, status) = each((date(3, 2), 200), (date(3, 3), 409))
  with_rent_and_fee((_, rental) => {
    rental.record("check-1", payment(60_000))
    bill_nightly_until(today)
    expect rental.set_rent(12_000, date(4, 1)).status() == status
  })
}

test "a raise applies from the first rent on or after its from" with scenarios {
  with_rent_and_fee((ann, rental) => {
    rental.record("check-1", payment(60_000))
    bill_nightly_until(date(3, 3))
    expect conflict(rental.set_rent(12_000, date(4, 1))) == "short_notice"
    expect conflict(rental.set_rent(9_000, date(3, 2))) == "backdated_rent"
    expect rental.set_rent(12_000, date(4, 2)).json_at("next_rent")
      == `{"cents":10000,"due_on":"2027-04-01"}`
    bill_nightly_until(date(5, 1))
    expect rental.billed()[4..] == ["auto/rent/2027-05 12000 2027-05-01"]
    expect rental.owed() == (-8_000, 0)

    expect ann.client.put("{rental.path}/rent", `{"cents":1,"from":"2027-06-01"}`).status() == 403
    expect conflict(rental.send("auto/rent/2027-06", payment(100))) == "reserved_reference"
  })
}

test "an ended rental owes the rent that was due by its last day, and no fee" with scenarios {
  (last_day, balance) = each((date(1, 31), 0), (date(2, 1), 10_000))
  with_rent_and_fee((_, rental) => {
    rental.record("check-1", payment(10_000))
    bill_nightly_until(last_day)
    expect rental.end().status() == 200
    bill_nightly_until(date(3, 10))
    expect rental.owed().0 == balance and staff().get(rental.path).json_at("next_rent") == "null"
    expect conflict(rental.set_rent(10_000, date(4, 1))) == "rental_ended"
  })
}

fn pay_on(rental: TestRental, on: Date, cents: Int = 10_000) {
  bill_nightly_until(on)
  rental.record("check-{on}", payment(cents))
}

// January's and February's rents are paid late, and their fees aren't paid.
fn with_two_late_rents(scene: fn(TestRental)) {
  with_rent_and_fee((_, rental) => {
    for month in 1..=2 { pay_on(rental, date(month, 10)) }
    scene(rental)
  })
}

test "two late rents draw two fees, though those are never paid" with scenarios {
  with_two_late_rents(rental => {
    for month in 3..=12 { pay_on(rental, date(month, 1)) }
    bill_nightly_until(date(12, 10))
    expect fees(rental)
      == ["auto/late/2027-01 2000 2027-01-06", "auto/late/2027-02 2000 2027-02-06"]
    expect rental.owed().0 == 4_000
  })
}

test "money goes to a rent before older debt just if it's paid between its posting and its fee day"
    with scenarios {
  (cents, on, is_drawn) = each(
    (8_000, date(3, 5), false),
    (7_999, date(3, 5), true),
    (10_000, date(3, 6), true),
    (10_000, date(2, 28), true),
  )

  with_two_late_rents(rental => {
    pay_on(rental, on, cents)
    kill()
    start([])
    bill_nightly_until(date(3, 7))
    expect fees(rental)[2..] == if is_drawn { ["auto/late/2027-03 2000 2027-03-06"] } else { [] }
  })
}

test "a rent that was paid in time draws its fee once that payment bounces" with scenarios {
  with_two_late_rents(rental => {
    pay_on(rental, date(3, 1))
    bill_nightly_until(date(3, 10))
    rental.record("return-1", bounce("check-2027-03-01"))
    bill_nightly_until(date(3, 11))
    expect fees(rental)[2..] == ["auto/late/2027-03 2000 2027-03-11"] and rental.owed().0 == 16_000
  })
}

test "a tenant who stays a month behind draws one fee, and is still overdue" with scenarios {
  with_rent_and_fee((_, rental) => {
    for month in 2..=3 { pay_on(rental, date(month, 1)) }
    bill_nightly_until(date(3, 6))
    expect fees(rental) == ["auto/late/2027-01 2000 2027-01-06"]
    expect rental.owed().1 == 12_000 and notices_due() == "u2 curfew 3"
  })
}

test "a tenant who is late every month draws a fee every month" with scenarios {
  with_rent_and_fee((_, rental) => {
    for month in 1..=6 { pay_on(rental, date(month, 10), 12_000) }
    expect fees(rental).size == 6 and rental.owed().0 == 0
  })
}
