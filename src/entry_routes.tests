import json
import tasks
import server/scenarios { move_clock }
import ./samples { bounce, charge, date, dispute, payment, ruling }
import ./scene {
  bill_nightly_until, build_site, conflict, jump_clock_to, new_tenant, owner, staff, TestRental,
  with_rent_and_no_fee, with_rental_on, with_server,
}

// Ann owes $100 for u2, due on the scene's first day.
fn rental_with_rent_due() -> TestRental {
  build_site()
  rental = new_tenant("ann").rent("u2")
  rental.record("march", charge(10_000, due: date(3, 1)))
  rental
}

test "a charge becomes overdue at the facility's midnight" with scenarios {
  with_server(() => {
    rental = rental_with_rent_due()
    move_clock(20h + 58m)  // It's 23:58 in Chicago, and already tomorrow in UTC.
    expect staff().get(rental.path).int_at("overdue_cents") == 0
    move_clock(3m)
    expect staff().get(rental.path).int_at("overdue_cents") == 10_000
  })
}

test "an entry that is sent again a month later counts once" with scenarios {
  with_server(() => {
    rental = rental_with_rent_due()
    rental.record("check-1", payment(4_000))
    move_clock(24h * 30)
    expect rental.send("check-1", payment(4_000)).status() == 200
    expect conflict(rental.send("check-1", payment(5_000))) == "reference_taken"
    expect staff().get(rental.path).int_at("balance_cents") == 6_000
  })
}

test "a payment that is sent again after it bounced is refused, and counts under a new reference"
    with scenarios {
  with_rental_on(date(1, 1), (ann, rental) => {
    rental.record("january", charge(10_000, due: date(1, 1)))
    rental.record("february", charge(10_000, due: date(2, 1)))
    jump_clock_to(date(1, 2))
    rental.record("check-7", payment(10_000))
    expect rental.send("check-7", payment(10_000)).status() == 200
    jump_clock_to(date(1, 5))
    rental.record("return-7", bounce("check-7"))

    jump_clock_to(date(1, 8))
    journal = staff().get("{rental.path}/entries").body
    refusal = rental.send("check-7", payment(10_000))
    expect conflict(refusal) == "payment_bounced" and refusal.contains("new reference")
    expect conflict(rental.send("check-7", payment(9_999))) == "reference_taken"
    expect staff().get("{rental.path}/entries").body == journal
    expect staff().get(rental.path).int_at("overdue_cents") == 10_000
    expect ann.client.put("{rental.path}/entries/check-7", json.encode(payment(10_000))).status()
      == 403
    expect rental.send("return-7", bounce("check-7")).status() == 200

    rental.record("check-7b", payment(10_000))
    expect staff().get(rental.path).int_at("overdue_cents") == 0
  })
}

test "an idempotency key doesn't hide that a payment has bounced" with scenarios {
  with_server(() => {
    rental = rental_with_rent_due()
    sender = staff().with_header("idempotency-key", "check-7")
    (path, body) = ("{rental.path}/entries/check-7", json.encode(payment(10_000)))
    for _ in 0..2 { expect sender.put(path, body).status() == 201 }
    rental.record("return-7", bounce("check-7"))
    expect conflict(sender.put(path, body)) == "payment_bounced"
  })
}

test "a reference may be used again on another rental, and moves only that account" with scenarios {
  with_server(() => {
    rentals = [rental_with_rent_due(), new_tenant("bo").rent("u3")]
    for rental in rentals { rental.record("check-1", payment(4_000)) }
    expect rentals.map(rental => staff().get(rental.path).int_at("balance_cents"))
      == [6_000, -4_000]
  })
}

test "a payment can have a reference with slashes" with scenarios {
  with_server(() => {
    rental = rental_with_rent_due()
    rental.record("RCPT/2027/14", payment(10_000))
    expect rental.send("return-1", bounce("RCPT/2027/14")).int_at("balance_cents") == 10_000
  })
}

test "nobody can send a new entry under auto/" with scenarios {
  with_server(() => {
    rental = rental_with_rent_due()
    for reference in ["auto/rent/2027-06", "auto/late/2027-06", "auto/"] {
      for entry in [payment(100), charge(100, due: date(3, 1)), dispute("march", 100)] {
        expect conflict(rental.send(reference, entry)) == "reserved_reference"
      }
    }

    expect conflict(owner().put("{rental.path}/entries/auto%2F1", json.encode(payment(1))))
      == "reserved_reference"
    for reference in ["auto", "autopay/1", "check/auto/1"] { rental.record(reference, payment(1)) }
    expect staff().get(rental.path).int_at("balance_cents") == 9_997
  })
}

// The entry is new the first time and a repeat the second, and the journal has it under this name.
fn expect_recorded_as_spelled(rental: TestRental, reference: Str) {
  rental.record(reference, payment(1))
  expect rental.send(reference, payment(1)).status() == 200
  journal = staff().get("{rental.path}/entries?limit=200")
  expect journal.text_at("items.{journal.int_at("items.size") - 1}.reference") == reference
}

test "a reference may have any printable character, anywhere" with scenarios {
  with_server(() => {
    rental = rental_with_rent_due()
    for byte in 32..127 {
      mark = Char(u8(byte))
      expect_recorded_as_spelled(rental, "{mark}{mark}a{mark}b{mark}")
    }

    for reference in ["/", "%2F", "a/b", "a%2Fb", "a//b", "№ 14/é"] {
      expect_recorded_as_spelled(rental, reference)
    }

    expect_recorded_as_spelled(rental, "/".repeat(100))
    for reference in ["/".repeat(101), ".", "a/./b", "a/../b", "a\nb"] {
      expect rental.send(reference, payment(1)).status() == 400
    }
  })
}

test "an entry that is sent three times at once counts once" with scenarios {
  with_server(() => {
    rental = rental_with_rent_due()
    statuses = simulate(only: [], () => {
      tasks.map_index(3, _ => rental.send("check-1", payment(4_000)).status())
    })

    expect statuses.sorted() == [200, 200, 201]
    expect staff().get(rental.path).int_at("balance_cents") == 6_000
  })
}

test "the journal has each entry that was accepted, in order" with scenarios {
  with_server(() => {
    rental = rental_with_rent_due()
    expect conflict(rental.send("return-1", bounce("check-1"))) == "unknown_payment"
    rental.record("check-1", payment(10_000))
    rental.record("return-1", bounce("check-1"))

    // Sending a bounced payment again doesn't bring it back.
    expect conflict(rental.send("check-1", payment(10_000))) == "payment_bounced"
    expect staff().get(rental.path).int_at("balance_cents") == 10_000
    journal = staff().get("{rental.path}/entries")
    expect journal.int_at("items.size") == 3 and journal.text_at("items.2.by") == "sam"
    expect journal.json_at("items.2.entry") == `{"type":"bounce","payment":"check-1"}`
  })
}

test "a rental shows what is disputed until it's ruled on" with scenarios {
  with_server(() => {
    rental = rental_with_rent_due()
    expect rental.send("dispute-1", dispute("march", 2_500)).int_at("disputed_cents") == 2_500
    ruled = rental.send("ruling-1", ruling("march", waived: 2_000))
    expect ruled.int_at("disputed_cents") == 0 and ruled.int_at("balance_cents") == 8_000
  })
}

test "a settled dispute that is sent again under its reference does nothing" with scenarios {
  with_rent_and_no_fee((_, rental) => {
    all_of_it = dispute("auto/rent/2027-01", 10_000)
    bill_nightly_until(date(1, 2))
    rental.record("dispute-1", all_of_it)
    bill_nightly_until(date(1, 3))
    rental.record("ruling-1", ruling("auto/rent/2027-01", waived: 0))

    bill_nightly_until(date(1, 4))
    expect rental.send("dispute-1", all_of_it).status() == 200
    seen = staff().get(rental.path)
    expect seen.int_at("disputed_cents") == 0 and seen.int_at("overdue_cents") == 10_000
  })
}

test "an amount has to be whole cents, from 1 to the limit" with scenarios {
  with_server(() => {
    path = "{rental_with_rent_due().path}/entries/check-1"
    for cents in ["0", "-5", "1.5", "1000000001"] {
      expect staff().put(path, `{"type":"payment","cents":` + cents + "}").status() == 400
    }
  })
}

test "of two bounces of one payment at once, only one counts" with scenarios {
  with_server(() => {
    rental = rental_with_rent_due()
    rental.record("check-1", payment(10_000))
    statuses = simulate(only: [], () => {
      tasks.map_index(2, i => rental.send("return-{i}", bounce("check-1")).status())
    })

    expect statuses.sorted() == [201, 409]
    expect staff().get(rental.path).int_at("balance_cents") == 10_000
  })
}

test "whatever fails, an acknowledged payment is kept and a retry doesn't count twice"
    with scenarios {
  with_server(() => {
    rental = rental_with_rent_due()
    replies = simulate(() => tasks.map_index(3, i => rental.send("check-{i}", payment(1_000))))
    retries = tasks.map_index(3, i => rental.send("check-{i}", payment(1_000)))
    for i, retry in retries {
      expect retry.status() == 200 or (retry.status() == 201 and replies[i].end is not :status(201))
    }

    expect staff().get(rental.path).int_at("balance_cents") == 7_000
  })
}
