// Moving a due day, through the server.
import tasks
import server/scenarios { move_clock, start, wait }
import ./samples { date, payment }
import ./scene {
  bill_nightly_until, conflict, jump_clock_to, new_tenant, next_rent, notices_due, staff,
  TestRental, with_rent_and_fee, with_rental_on,
}

test "a moved rent is posted on its new day, and its fee is counted from then" with scenarios {
  with_rent_and_fee((_, rental) => {
    rental.record("check-1", payment(10_000))
    bill_nightly_until(date(1, 10))
    reply = rental.move_due_day(15)
    expect next_rent(reply) == "10000 2027-02-15" and reply.body == staff().get(rental.path).body
    bill_nightly_until(date(1, 12))
    start([])

    bill_nightly_until(date(2, 14))
    expect rental.owed() == (0, 0)
    bill_nightly_until(date(2, 15))
    expect rental.billed()[1..] == ["auto/rent/2027-02 10000 2027-02-15"]
    bill_nightly_until(date(2, 20))
    expect rental.billed()[2..] == ["auto/late/2027-02 2000 2027-02-20"]
    expect rental.owed().0 == 12_000
  })
}

test "a rent that has been posted keeps its due date and its fee day" with scenarios {
  with_rent_and_fee((_, rental) => {
    bill_nightly_until(date(1, 3))
    expect rental.move_due_day(15).status() == 200
    bill_nightly_until(date(1, 6))
    expect rental.billed()
      == ["auto/rent/2027-01 10000 2027-01-01", "auto/late/2027-01 2000 2027-01-06"]
    expect rental.owed() == (12_000, 10_000) and notices_due() == "u2 curfew 3"
  })
}

test "moving to the end of the month and back skips no month" with scenarios {
  with_rent_and_fee((_, rental) => {
    rental.record("check-1", payment(60_000))
    bill_nightly_until(date(1, 10))
    expect rental.move_due_day(31).status() == 200
    bill_nightly_until(date(3, 1))
    before = staff().get(rental.path).body
    reply = rental.move_due_day(31)
    expect reply.status() == 200 and reply.body == before

    bill_nightly_until(date(4, 30))
    expect next_rent(rental.move_due_day(1)) == "10000 2027-05-01"
    bill_nightly_until(date(5, 1))
    expect rental.billed() == [
      "auto/rent/2027-01 10000 2027-01-01",
      "auto/rent/2027-02 10000 2027-02-28",
      "auto/rent/2027-03 10000 2027-03-31",
      "auto/rent/2027-04 10000 2027-04-30",
      "auto/rent/2027-05 10000 2027-05-01",
    ]

    expect rental.owed().0 == -10_000
  })
}

test "a move to today posts the rent at once, and one to yesterday is refused" with scenarios {
  with_rental_on(date(1, 20), (_, rental) => {
    expect rental.set_rent(10_000, date(1, 20)).status() == 200
    bill_nightly_until(date(2, 10))
    expect conflict(rental.move_due_day(9)) == "backdated_rent"
    expect next_rent(staff().get(rental.path)) == "10000 2027-02-20"

    expect next_rent(rental.move_due_day(10)) == "10000 2027-03-10"
    expect rental.billed()[1..] == ["auto/rent/2027-02 10000 2027-02-10"]
    expect rental.owed() == (20_000, 10_000)
    bill_nightly_until(date(2, 20))
    expect rental.owed().0 == 20_000
  })
}

test "new amounts go by the moved dates" with scenarios {
  with_rent_and_fee((_, rental) => {
    rental.record("check-1", payment(60_000))
    bill_nightly_until(date(1, 2))
    expect rental.set_rent(9_000, date(3, 10)).status() == 200
    bill_nightly_until(date(1, 10))
    expect rental.move_due_day(15).status() == 200

    bill_nightly_until(date(3, 16))
    expect rental.billed()[1..]
      == ["auto/rent/2027-02 10000 2027-02-15", "auto/rent/2027-03 9000 2027-03-15"]
    expect next_rent(rental.set_rent(8_000, date(3, 20))) == "8000 2027-04-15"
    expect rental.owed().0 == -31_000
  })
}

test "a due day is moved only between a rental's first rent and its end" with scenarios {
  with_rental_on(date(1, 1), (_, no_terms) => {
    not_begun = new_tenant("bo").rent("u3")
    expect not_begun.set_rent(10_000, date(1, 2)).status() == 200
    for rental in [no_terms, not_begun] {
      expect conflict(rental.move_due_day(15)) == "rent_not_begun"
      expect rental.end().status() == 200
      expect conflict(rental.move_due_day(15)) == "rental_ended"
    }
  })
}

test "a move needs a day of the month, staff and a current rental" with scenarios {
  with_rent_and_fee((ann, rental) => {
    path = "{rental.path}/due-day"
    for day in ["0", "32", "1.5", "-1", `"15"`, "null"] {
      expect staff().put(path, "\{\"day\":{day}}").status() == 400
    }

    expect staff().put(path, `{}`).status() == 400
    expect ann.client.put(path, `{"day":15}`).status() == 403
    expect TestRental("none").move_due_day(15).status() == 404
    expect rental.end().status() == 200
    expect conflict(rental.move_due_day(1)) == "rental_ended"
  })
}

// The request comes at midnight, before billing has noticed.
test "a move first posts what is due under the old day" with scenarios {
  with_rental_on(date(1, 1), (_, rental) => {
    expect rental.set_rent(10_000, date(1, 2)).status() == 200
    move_clock(12h)
    expect next_rent(rental.move_due_day(15)) == "10000 2027-02-15"
    expect rental.billed() == ["auto/rent/2027-01 10000 2027-01-02"]
  })
}

test "a move doesn't cut short a raise's notice, even after a restart" with scenarios {
  with_rental_on(date(1, 20), (_, rental) => {
    expect rental.set_rent(10_000, date(1, 20)).status() == 200
    expect rental.set_rent(12_000, date(2, 1)).status() == 200
    bill_nightly_until(date(2, 10))
    start([])
    expect conflict(rental.move_due_day(9)) == "backdated_rent"
    for day in [10, 18] { expect conflict(rental.move_due_day(day)) == "short_notice" }
    expect next_rent(staff().get(rental.path)) == "12000 2027-02-20"
    expect next_rent(rental.move_due_day(19)) == "12000 2027-02-19"
  })
}

test "whatever fails, moves that race with billing and each other charge each month once"
    with scenarios {
  set_time_limit(120s)
  with_rental_on(date(1, 20), (_, rental) => {
    expect rental.set_rent(10_000, date(1, 20)).status() == 200
    simulate(() => {
      jump_clock_to(date(2, 20))
      _ = tasks.all(() => rental.move_due_day(25), () => rental.move_due_day(1), () => wait(2s))
    })

    wait(61s)
    expect next_rent(rental.move_due_day(15)) == "10000 2027-03-15"
    expect rental.billed()
      == ["auto/rent/2027-01 10000 2027-01-20", "auto/rent/2027-02 10000 2027-02-20"]
    expect rental.owed().0 == 20_000
  })
}
