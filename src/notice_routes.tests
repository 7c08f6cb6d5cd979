import json
import server/scenarios { kill, move_clock, start }
import ./policy { DaysOverdue, default_policy, Policy, Step, StepRule, WaitingDays }
import ./samples { bounce, charge, date, notice, payment, withdrawal }
import ./scene {
  bill_nightly_until, build_site, conflict, new_tenant, notices_due, opened_by, owner, staff,
  walking_list, with_rent_and_no_fee, with_server,
}

test "a notice is due once the debt is old enough, until it's delivered" with scenarios {
  with_server(() => {
    build_site()
    rental = new_tenant("ann").rent("u2")
    rental.record("rent", charge(10_000, due: date(2, 25)))
    expect staff().get("/notices-due").int_at("notices.size") == 0

    move_clock(24h)
    due = staff().get("/notices-due")
    expect due.text_at("notices.0.rental") == rental.id
      and due.text_at("notices.0.step") == "curfew"
    rental.record("notice-1", notice(:curfew, delivered: date(3, 2)))
    expect staff().get("/notices-due").int_at("notices.size") == 0
  })
}

test "a notice that is due says who owes what, and the rental then shows its dates" with scenarios {
  with_server(() => {
    build_site()
    ann = new_tenant("ann")
    rental = ann.rent("u2")
    rental.record("february", charge(10_000, due: date(2, 1)))
    rental.record("march", charge(7_000, due: date(3, 1)))
    due = staff().get("/notices-due")
    expect due.text_at("notices.0.tenant") == ann.id and due.text_at("notices.0.unit") == "u2"
    expect due.int_at("notices.0.overdue_cents") == 10_000

    rental.record("notice-1", notice(:curfew, delivered: date(2, 27)))
    seen = ann.client.get(rental.path)
    expect seen.text_at("tenant") == ann.id
    expect seen.json_at("notices")
      == `[{"step":"curfew","delivered_on":"2027-02-27","last_waiting_day":"2027-03-02"}]`
  })
}

test "a change of policy doesn't cut short a wait that has begun" with scenarios {
  with_server(() => {
    build_site()
    rental = new_tenant("ann").rent("u2")
    rental.record("rent", charge(10_000, due: date(1, 29)))
    rental.record("notice-1", notice(:curfew, delivered: date(3, 1)))
    harsher = Policy { ..default_policy, curfew: StepRule { days_overdue: 1, waiting_days: 0 } }
    expect owner().put("/policy", json.encode(harsher)).status() == 200

    move_clock(24h * 3)
    waiting = staff().get(rental.path)
    expect waiting.json_at("steps") == "[]"
    expect waiting.text_at("notices.0.last_waiting_day") == "2027-03-04"
    move_clock(24h)
    expect staff().get(rental.path).json_at("steps") == `["curfew"]`
  })
}

// The same rule for each step.
fn set_policy(days_overdue: DaysOverdue, waiting_days: WaitingDays) {
  rule = StepRule { days_overdue, waiting_days }
  policy = Policy { ..default_policy, curfew: rule, lockout: rule, overlock: rule }
  expect owner().put("/policy", json.encode(policy)).status() == 200
}

test "a change of policy doesn't cut short the wait of a notice that is recorded late"
    with scenarios {
  with_server(() => {
    build_site()
    set_policy(days_overdue: 5, waiting_days: 30)
    ann = new_tenant("ann")
    rental = ann.rent("u2")
    rental.record("rent", charge(10_000, due: date(1, 29)))
    expect staff().get("/notices-due").int_at("notices.0.waiting_days") == 30

    // The notices reach Ann on 1 March, and the receipts for them reach staff on the 6th.
    move_clock(24h * 4 + 6h)
    set_policy(days_overdue: 5, waiting_days: 3)
    move_clock(24h)
    rental.record_all_notices(delivered: date(3, 1))

    expect opened_by(ann.pin) == "front main f2" and walking_list() == ""
    expect staff().get(rental.path).text_at("notices.2.last_waiting_day") == "2027-03-31"
    move_clock(24h * 26)
    expect opened_by(ann.pin) == "" and walking_list() == "add u2"
  })
}

test "a harsher policy is for notices from the facility's next day, as the list of them says"
    with scenarios {
  with_server(() => {
    build_site()
    ann = new_tenant("ann")
    (older, newer) = (ann.rent("u2"), ann.rent("u3"))
    older.record("rent", charge(10_000, due: date(1, 29)))
    newer.record("rent", charge(10_000, due: date(2, 28)))
    move_clock(18h)  // It's 21:00 in Chicago, and already tomorrow in UTC.
    set_policy(days_overdue: 1, waiting_days: 0)
    expect notices_due() == "u2 curfew 3"
    expect older.send("curfew", notice(:curfew, delivered: date(3, 1)))
        .text_at("notices.0.last_waiting_day")
      == "2027-03-04"

    move_clock(4h)
    expect notices_due() == "u2 lockout 0, u3 curfew 0"
    expect conflict(newer.send("curfew", notice(:curfew, delivered: date(3, 1))))
      == "not_overdue_enough"
    newer.record("curfew", notice(:curfew, delivered: date(3, 2)))
  })
}

test "an old account is brought in under the policy that was set before any entry" with scenarios {
  with_server(() => {
    build_site()
    rental = new_tenant("ann").rent("u2")
    set_policy(days_overdue: 1, waiting_days: 1)
    rental.record("rent", charge(10_000, due: date(2, 26)))
    rental.record_all_notices(delivered: date(2, 27))

    expect walking_list() == "add u2"
  })
}

test "a rental that has ended is under no step, and takes no notice" with scenarios {
  with_server(() => {
    build_site()
    rental = new_tenant("ann").rent("u2")
    rental.record("rent", charge(10_000, due: date(1, 29)))
    rental.record("notice-1", notice(:curfew, delivered: date(2, 8)))
    expect rental.end().json_at("steps") == "[]"
    expect staff().get("/notices-due").int_at("notices.size") == 0
    expect conflict(rental.send("notice-2", notice(:lockout, delivered: date(3, 1))))
      == "rental_ended"
  })
}

test "a bounce lets in no notice from a day when nothing was overdue" with scenarios {
  with_server(() => {
    build_site()
    ann = new_tenant("ann")
    rental = ann.rent("u2")
    rental.record("march", charge(10_000, due: date(3, 1)))
    rental.record("april", charge(10_000, due: date(4, 1)))
    move_clock(24h * 20 + 6h)
    rental.record("check-1", payment(10_000))
    move_clock(24h * 13)
    rental.record("return-1", bounce("check-1"))
    kill()
    start([])

    refusals =
      Step.all.map(step => conflict(rental.send(step.name, notice(step, delivered: date(3, 23)))))
    expect refusals == ["spent_notice", "out_of_order", "out_of_order"]
    expect opened_by(ann.pin) == "front main f2" and walking_list() == ""
    expect staff().get("/notices-due").text_at("notices.0.step") == "curfew"
    rental.record("notice-1", notice(:curfew, delivered: date(4, 3)))
  })
}

test "a withdrawn notice can be recorded again with its first date, but only under a new reference"
    with scenarios {
  with_rent_and_no_fee((_, rental) => {
    curfew = notice(:curfew, delivered: date(1, 11))
    bill_nightly_until(date(1, 11))
    rental.record("notice-1", curfew)
    bill_nightly_until(date(1, 12))
    rental.record("mistake", withdrawal(:curfew))

    expect rental.send("notice-1", curfew).status() == 200
    expect staff().get(rental.path).json_at("notices") == "[]"
    rental.record("notice-2", curfew)
    expect staff().get(rental.path).text_at("notices.0.last_waiting_day") == "2027-01-14"
  })
}
