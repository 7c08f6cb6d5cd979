// When a payment or a dispute ends a notice, through the server and under the default policy.
import json
import time { Date }
import server/scenarios { kill, start }
import ./policy { default_policy, Policy, Step }
import ./samples { bounce, charge, date, dispute, notice, payment, ruling }
import ./scene {
  bill_nightly_until, conflict, jump_clock_to, notices_due, opened_by, owner, report, staff,
  TestRental, TestTenant, walking_list, with_rent_and_fee, with_rent_and_no_fee, with_rental_on,
}

// Staff post these by hand, so there is no billing to wait for.
fn with_two_rents(scene: fn(TestTenant, TestRental)) {
  with_rental_on(date(1, 1), (ann, rental) => {
    rental.record("january", charge(10_000, due: date(1, 1)))
    rental.record("february", charge(10_000, due: date(2, 1)))
    scene(ann, rental)
  })
}

fn deliver(rental: TestRental, step: Step, on: Date) {
  jump_clock_to(on)
  rental.record(step.name, notice(step, delivered: on))
}

// The overlock's last waiting day is 7 February.
fn with_usual_notices(scene: fn(TestRental)) {
  with_two_rents((_, rental) => {
    deliver(rental, :curfew, on: date(1, 6))
    deliver(rental, :lockout, on: date(1, 11))
    deliver(rental, :overlock, on: date(1, 28))
    scene(rental)
  })
}

test "paying the noticed rent ends the notices whose steps haven't begun" with scenarios {
  with_two_rents((ann, rental) => {
    jump_clock_to(date(1, 28))
    rental.record_all_notices(delivered: date(1, 28))
    jump_clock_to(date(2, 2))
    rental.record("check-1", payment(10_000))
    expect rental.standing() == (1, 1, 10_000)

    jump_clock_to(date(2, 8))
    expect opened_by(ann.pin) == "front main f2" and walking_list() == "" and notices_due() == ""
    jump_clock_to(date(2, 11))
    expect notices_due() == "u2 lockout 5"
  })
}

test "on its last waiting day, a payment that leaves under the minimum ends a notice"
    with scenarios {
  (cents, steps, walk) = each((9_001, 2, ""), (9_000, 3, "add u2"))
  with_usual_notices(rental => {
    jump_clock_to(date(2, 7))
    rental.record("check-1", payment(cents))
    jump_clock_to(date(2, 8))
    expect rental.standing() == (steps, steps, 20_000 - cents) and walking_list() == walk
  })
}

test "a bounce doesn't bring back a notice that was paid in time" with scenarios {
  with_usual_notices(rental => {
    jump_clock_to(date(2, 3))
    rental.record("check-1", payment(10_000))
    jump_clock_to(date(2, 5))
    rental.record("return-1", bounce("check-1"))
    expect rental.standing() == (2, 2, 20_000)
    expect conflict(rental.send("again", notice(:overlock, delivered: date(1, 28))))
      == "spent_notice"

    rental.record("anew", notice(:overlock, delivered: date(2, 5)))
    jump_clock_to(date(2, 15))
    expect walking_list() == ""
    jump_clock_to(date(2, 16))
    expect walking_list() == "add u2"
  })
}

test "a notice keeps the minimum that it was recorded with" with scenarios {
  with_usual_notices(rental => {
    jump_clock_to(date(2, 1))
    raised = Policy { ..default_policy, min_overdue_cents: 5_000 }
    expect owner().put("/policy", json.encode(raised)).status() == 200
    kill()
    start([])

    jump_clock_to(date(2, 3))
    rental.record("check-1", payment(6_000))
    expect rental.standing() == (3, 2, 14_000)
    rental.record("check-2", payment(3_001))
    expect rental.standing() == (2, 2, 10_999)
  })
}

test "disputing a cent of rent that was paid too late lifts no step" with scenarios {
  with_usual_notices(rental => {
    jump_clock_to(date(2, 8))
    rental.record("check-1", payment(10_000))
    expect rental.standing() == (3, 3, 10_000)
    jump_clock_to(date(2, 9))
    rental.record("dispute-1", dispute("january", 1))
    expect rental.standing() == (3, 3, 9_999)
    rental.record("check-2", payment(9_999))
    expect rental.standing() == (0, 0, 0)
  })
}

test "disputing the fee that made the notices count ends every step" with scenarios {
  with_rental_on(date(1, 1), (_, rental) => {
    rental.record("fee", charge(5_000, due: date(1, 10)))
    rental.record("february", charge(10_000, due: date(2, 1)))
    jump_clock_to(date(2, 2))
    rental.record_all_notices(delivered: date(2, 2))
    jump_clock_to(date(2, 13))
    expect rental.standing() == (3, 3, 15_000)
    expect report("u2", is_fitted: true).status() == 200

    rental.record("dispute-1", dispute("fee", 5_000))
    expect rental.standing() == (0, 0, 10_000) and notices_due() == "u2 curfew 3"
    expect staff().get("/walking-list").json_at("stops")
      == `[{"unit":"u2","action":"remove","is_urgent":true}]`
  })
}

test "a dispute that was rejected doesn't count toward the next" with scenarios {
  (cents, steps) = each((9_000, 3), (9_001, 0))
  with_usual_notices(rental => {
    jump_clock_to(date(2, 10))
    rental.record("dispute-1", dispute("january", 5_000))
    jump_clock_to(date(2, 11))
    rental.record("ruling-1", ruling("january", waived: 0))
    expect rental.standing() == (3, 3, 20_000)
    kill()
    start([])

    jump_clock_to(date(2, 12))
    rental.record("dispute-2", dispute("january", cents))
    expect rental.standing() == (steps, steps, 20_000 - cents)
  })
}

test "paying what the notices named ends them, though a charge has been backdated since"
    with scenarios {
  with_rental_on(date(1, 1), (_, rental) => {
    rental.record("january", charge(10_000, due: date(1, 1)))
    deliver(rental, :curfew, on: date(1, 11))
    deliver(rental, :lockout, on: date(1, 11))
    jump_clock_to(date(1, 12))
    rental.record("fee", charge(2_000, due: date(1, 6)))
    rental.record("check-1", payment(10_000))
    expect rental.standing() == (0, 0, 2_000)
    jump_clock_to(date(1, 17))
    expect rental.standing() == (0, 0, 2_000)
  })
}

test "disputing anew what was in dispute before the notices lifts no step" with scenarios {
  with_rental_on(date(1, 1), (_, rental) => {
    for reference in ["january", "damage"] {
      rental.record(reference, charge(10_000, due: date(1, 1)))
    }

    jump_clock_to(date(1, 2))
    rental.record("dispute-1", dispute("damage", 10_000))
    jump_clock_to(date(1, 21))
    rental.record_all_notices(delivered: date(1, 21))
    kill()
    start([])

    jump_clock_to(date(2, 2))
    rental.record("ruling-1", ruling("damage", waived: 0))
    rental.record("dispute-2", dispute("damage", 10_000))
    expect rental.standing() == (3, 3, 10_000)
  })
}

test "paying the noticed sum ends the notices, though an older dispute was rejected since"
    with scenarios {
  (cents, steps, walk) = each((10_000, 0, ""), (9_001, 0, ""), (9_000, 3, "add u2"))
  with_rent_and_no_fee((_, rental) => {
    bill_nightly_until(date(1, 2))
    rental.record("dispute-1", dispute("auto/rent/2027-01", 10_000))
    bill_nightly_until(date(2, 21))
    rental.record_all_notices(delivered: date(2, 21))
    bill_nightly_until(date(2, 22))
    rental.record("ruling-1", ruling("auto/rent/2027-01", waived: 0))
    bill_nightly_until(date(2, 23))
    rental.record("check-1", payment(cents))
    expect rental.standing() == (steps, 0, 20_000 - cents)
    expect notices_due() == if steps == 0 { "u2 curfew 3" } else { "" }

    bill_nightly_until(date(3, 4))
    expect rental.standing() == (steps, steps, 30_000 - cents) and walking_list() == walk
  })
}

test "paying the noticed sum ends the waiting notices, though an older check has bounced since"
    with scenarios {
  is_recorded_late = each(false, true)
  with_rent_and_no_fee((_, rental) => {
    rental.record("check-1", payment(10_000))
    bill_nightly_until(date(2, 21))
    if not is_recorded_late { rental.record_all_notices(delivered: date(2, 21)) }
    bill_nightly_until(date(2, 22))
    rental.record("return-1", bounce("check-1"))
    bill_nightly_until(date(2, 23))
    if is_recorded_late { rental.record_all_notices(delivered: date(2, 21)) }
    kill()
    start([])

    bill_nightly_until(date(2, 25))
    rental.record("check-2", payment(10_000))
    expect rental.standing() == (1, 1, 10_000)
    bill_nightly_until(date(3, 4))
    expect rental.standing() == (1, 1, 20_000) and notices_due() == "u2 lockout 5"
  })
}

test "a payment toward a notice doesn't count once it has bounced" with scenarios {
  with_rent_and_no_fee((_, rental) => {
    rental.record("check-1", payment(10_000))
    bill_nightly_until(date(2, 21))
    rental.record_all_notices(delivered: date(2, 21))
    bill_nightly_until(date(2, 22))
    rental.record("check-2", payment(5_000))
    bill_nightly_until(date(2, 23))
    rental.record("return-2", bounce("check-2"))
    bill_nightly_until(date(2, 24))
    rental.record("check-3", payment(5_000))
    bill_nightly_until(date(3, 4))
    expect rental.standing() == (3, 3, 15_000)
  })
}

test "disputing a rent ends the notices that would stand on its fee alone" with scenarios {
  with_rent_and_fee((_, rental) => {
    bill_nightly_until(date(1, 26))
    rental.record_all_notices(delivered: date(1, 26))
    kill()
    start([])

    bill_nightly_until(date(1, 28))
    rental.record("dispute-1", dispute("auto/rent/2027-01", 10_000))
    expect rental.standing() == (0, 0, 2_000)
    rental.record("ruling-1", ruling("auto/rent/2027-01", waived: 10_000))
    expect rental.standing() == (0, 0, 2_000) and notices_due() == "u2 curfew 3"

    bill_nightly_until(date(2, 6))
    expect rental.standing() == (0, 0, 12_000)
      and walking_list() == ""
      and rental.owed().0 == 14_000
  })
}

test "a fee comes off a notice's debt once its rent is no more than the fee" with scenarios {
  (cents, steps) = each((8_000, 0), (7_999, 3))
  with_rent_and_fee((_, rental) => {
    bill_nightly_until(date(1, 2))
    rental.record("check-1", payment(1_500))
    bill_nightly_until(date(1, 26))
    rental.record_all_notices(delivered: date(1, 26))
    bill_nightly_until(date(2, 7))
    rental.record("dispute-1", dispute("auto/rent/2027-01", cents))
    expect rental.standing() == (steps, steps, 22_500 - cents)
  })
}

test "a fee stays in a notice's debt if its rent was already in dispute" with scenarios {
  with_rent_and_fee((_, rental) => {
    bill_nightly_until(date(1, 7))
    rental.record("dispute-1", dispute("auto/rent/2027-01", 10_000))
    bill_nightly_until(date(1, 26))
    rental.record_all_notices(delivered: date(1, 26))
    bill_nightly_until(date(1, 28))
    rental.record("dispute-2", dispute("auto/late/2027-01", 1))
    expect rental.standing() == (3, 0, 1_999)
  })
}

test "a fee whose rent is disputed away is still part of what meets a notice in time"
    with scenarios {
  (cents, steps) = each((3_001, 0), (3_000, 3), (2_000, 3))
  with_rent_and_fee((_, rental) => {
    bill_nightly_until(date(1, 26))
    rental.record_all_notices(delivered: date(1, 26))
    bill_nightly_until(date(1, 27))
    rental.record("dispute-1", dispute("auto/rent/2027-01", 8_000))
    bill_nightly_until(date(1, 28))
    rental.record("check-1", payment(cents))
    expect rental.standing() == (steps, 0, 4_000 - cents)

    bill_nightly_until(date(2, 6))
    expect rental.standing() == (steps, steps, 14_000 - cents)
  })
}
