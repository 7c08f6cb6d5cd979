// Setting the rent, and billing it each month, through the server.
import tasks
import server/scenarios { kill, move_clock, send_sigterm, set_disk_fault, start, wait }
import ./samples { charge, date, payment }
import ./scene {
  bill_nightly_until, conflict, jump_clock_to, new_tenant, next_rent, opened_by, staff, TestRental,
  with_rent_and_fee, with_rental_on,
}

test "the rent can be replaced until it begins, and is then billed once a month" with scenarios {
  with_rental_on(date(1, 10), (ann, rental) => {
    expect ann.client.get(rental.path).json_at("next_rent") == "null"
    expect rental.set_rent(1_000, date(1, 15)).status() == 200
    reply = rental.set_rent(10_000, date(1, 31))
    expect reply.status() == 200 and reply.int_at("balance_cents") == 0
    expect reply.json_at("next_rent") == `{"cents":10000,"due_on":"2027-01-31"}`
    expect ann.client.get(ann.path).json_at("rentals.0") == reply.body

    bill_nightly_until(date(3, 31))
    for restarts in 0..=2 {
      if restarts > 0 { start([]) }
      expect rental.billed() == [
        "auto/rent/2027-01 10000 2027-01-31",
        "auto/rent/2027-02 10000 2027-02-28",
        "auto/rent/2027-03 10000 2027-03-31",
      ]

      expect rental.owed() == (30_000, 20_000)
      expect staff().get(rental.path).text_at("next_rent.due_on") == "2027-04-30"
    }
  })
}

test "rent from today is posted at once, and just once" with scenarios {
  with_rental_on(date(1, 10), (_, rental) => {
    move_clock(11h)  // It's already tomorrow in UTC.
    for _ in 0..2 {
      expect rental.set_rent(10_000, date(1, 10)).int_at("balance_cents") == 10_000
    }

    expect rental.billed() == ["auto/rent/2027-01 10000 2027-01-10"]
    expect conflict(rental.send("auto/rent/2027-01", payment(1))) == "reserved_reference"
    expect conflict(rental.set_rent(9_000, date(1, 9))) == "backdated_rent"
  })
}

test "first terms bill a month that staff have charged by hand, at any amount" with scenarios {
  with_rental_on(date(1, 1), (_, rental) => {
    rental.record("january", charge(10_000, due: date(1, 1)))
    bill_nightly_until(date(1, 9))
    expect next_rent(rental.set_rent(15_000, date(1, 9))) == "15000 2027-02-09"
    expect rental.owed() == (25_000, 10_000)
  })
}

test "the rent has a charge's limits, and needs a rental" with scenarios {
  with_rental_on(date(1, 1), (_, rental) => {
    for cents in [0, 1_000_000_001] { expect rental.set_rent(cents, date(1, 1)).status() == 400 }
    expect staff().put("{rental.path}/rent", `{"cents":1}`).status() == 400
    expect rental.set_rent(1_000_000_000, date(1, 1)).status() == 200
    expect TestRental("none").set_rent(1, date(1, 1)).status() == 404
  })
}

test "a raise is refused from 29 days before its first rent" with scenarios {
  (today, status) = each((date(3, 2), 200), (date(3, 3), 409))
  with_rent_and_fee((_, rental) => {
    rental.record("check-1", payment(60_000))
    bill_nightly_until(today)
    expect rental.set_rent(12_000, date(4, 1)).status() == status
  })
}

test "a raise applies from the first rent on or after its from" with scenarios {
  with_rent_and_fee((ann, rental) => {
    rental.record("check-1", payment(60_000))
    bill_nightly_until(date(3, 3))
    expect conflict(rental.set_rent(12_000, date(4, 1))) == "short_notice"
    expect conflict(rental.set_rent(9_000, date(3, 2))) == "backdated_rent"
    expect rental.set_rent(12_000, date(4, 2)).json_at("next_rent")
      == `{"cents":10000,"due_on":"2027-04-01"}`
    bill_nightly_until(date(5, 1))
    expect rental.billed()[4..] == ["auto/rent/2027-05 12000 2027-05-01"]
    expect rental.owed() == (-8_000, 0)

    expect ann.client.put("{rental.path}/rent", `{"cents":1,"from":"2027-06-01"}`).status() == 403
    expect conflict(rental.send("auto/rent/2027-06", payment(100))) == "reserved_reference"
  })
}

test "ending a rental stops its rent" with scenarios {
  with_rental_on(date(1, 1), (_, rental) => {
    expect rental.set_rent(10_000, date(1, 1)).status() == 200
    expect rental.end().json_at("next_rent") == "null"
    move_clock(24h * 31)
    expect rental.end().int_at("balance_cents") == 10_000
    expect conflict(rental.set_rent(10_000, date(1, 1))) == "rental_ended"
  })
}

test "an ended rental owes the rent that was due by its last day, and no fee" with scenarios {
  (last_day, balance) = each((date(1, 31), 0), (date(2, 1), 10_000))
  with_rent_and_fee((_, rental) => {
    rental.record("check-1", payment(10_000))
    bill_nightly_until(last_day)
    expect rental.end().status() == 200
    bill_nightly_until(date(3, 10))
    expect rental.owed().0 == balance and staff().get(rental.path).json_at("next_rent") == "null"
    expect conflict(rental.set_rent(10_000, date(4, 1))) == "rental_ended"
  })
}

// Each request comes at midnight, before billing has noticed.
test "setting the rent or ending the rental first posts what is due under the old terms"
    with scenarios {
  is_ending = each(true, false)
  with_rental_on(date(1, 1), (_, rental) => {
    expect rental.set_rent(10_000, date(1, 2)).status() == 200
    move_clock(12h)
    reply = if is_ending { rental.end() } else { rental.set_rent(9_000, date(1, 2)) }
    expect reply.int_at("balance_cents") == 10_000
    expect rental.billed() == ["auto/rent/2027-01 10000 2027-01-02"]
  })
}

test "rent is posted within a minute after the facility's midnight, and not before" with scenarios {
  // The clocks go forward on 14 March, and back on 7 November.
  (eve, due_on, midnight) = each((date(3, 14), date(3, 15), 5h), (date(11, 7), date(11, 8), 6h))

  with_rental_on(eve, (_, rental) => {
    expect rental.set_rent(10_000, due_on).status() == 200
    move_clock(due_on.start_of_day() + midnight - 10s - Clock.now())
    wait(9s)
    expect rental.owed() == (0, 0)
    wait(60s)
    expect rental.owed() == (10_000, 0)
  })
}

test "rents that were missed while the service was stopped get their days from the start"
    with scenarios {
  with_rent_and_fee((_, rental) => {
    rental.record("check-1", payment(10_000))
    bill_nightly_until(date(1, 20))
    send_sigterm()
    jump_clock_to(date(3, 10))
    start([])
    first = staff().get(rental.path)
    expect first.int_at("overdue_cents") == 20_000 and first.int_at("balance_cents") == 20_000
    expect first.json_at("notices") == "[]" and first.json_at("steps") == "[]"
    expect rental.billed()[1..]
      == ["auto/rent/2027-02 10000 2027-02-01", "auto/rent/2027-03 10000 2027-03-01"]

    bill_nightly_until(date(3, 14))
    expect rental.billed_fees() == []
    bill_nightly_until(date(3, 15))
    expect rental.billed_fees().size == 2 and rental.owed().0 == 24_000
  })
}

test "on a full disk the gates still open, and billing catches up once there is room"
    with scenarios {
  with_rental_on(date(1, 1), (ann, rental) => {
    expect rental.set_rent(10_000, date(1, 1)).status() == 200
    kill()
    jump_clock_to(date(2, 1))
    set_disk_fault(:full)
    start([])
    wait(5m)
    expect opened_by(ann.pin) == "front main f2" and rental.owed() == (10_000, 10_000)

    set_disk_fault(:ok)
    wait(61s)
    expect rental.owed() == (20_000, 10_000)
  })
}

test "whatever fails, and whatever staff do at midnight, each month is charged once"
    with scenarios {
  set_time_limit(120s)
  with_rental_on(date(1, 1), (_, first) => {
    rentals = [first, new_tenant("bo").rent("u3")]
    for rental in rentals { expect rental.set_rent(10_000, date(1, 1)).status() == 200 }
    simulate(() => {
      jump_clock_to(date(3, 1))
      wait(1s)
      _ = tasks.all(
        () => first.set_rent(10_000, date(3, 1)),
        () => first.send("check-1", payment(1)),
        () => start([]),
      )
    })

    wait(61s)
    for rental in rentals {
      expect rental.billed() == [
        "auto/rent/2027-01 10000 2027-01-01",
        "auto/rent/2027-02 10000 2027-02-01",
        "auto/rent/2027-03 10000 2027-03-01",
      ]
    }

    expect first.send("check-1", payment(1)).int_at("balance_cents") == 29_999
  })
}
