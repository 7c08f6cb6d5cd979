import tasks
import time { Date }
import server/scenarios { move_clock }
import ./samples { charge, date, payment, withdrawal }
import ./scene {
  build_site, conflict, new_tenant, owner, report, staff, TestRental, walking_list, with_server,
}

// The unit has had all of its notices. With the default policy, its overlock is due 11 days after
// they were `delivered`.
fn in_arrears(unit: Str, delivered: Date = date(2, 8)) -> TestRental {
  rental = new_tenant("tenant-of-{unit}").rent(unit)
  rental.record("rent", charge(10_000, due: date(1, 1)))
  rental.record_all_notices(delivered)
  rental
}

test "an overlock is listed from the day after its wait until it's reported" with scenarios {
  with_server(() => {
    build_site()
    _ = in_arrears("u2", delivered: date(3, 1))
    move_clock(24h * 10)
    expect walking_list() == ""
    move_clock(24h)
    expect walking_list() == "add u2"
    expect report("u2", is_fitted: true).json_at("action") == "null"
    expect walking_list() == ""

    // Someone has cut it off.
    expect report("u2", is_fitted: false).text_at("action") == "add"
    expect walking_list() == "add u2"
  })
}

test "the list is in walking order, and has a lock that is found on an empty unit" with scenarios {
  with_server(() => {
    build_site()
    _ = (in_arrears("u2"), in_arrears("yard"))
    expect report("u3", is_fitted: true).status() == 200
    expect report("nowhere", is_fitted: true).status() == 404
    expect walking_list() == "add yard, remove u3, add u2"
    expect not staff().get("/walking-list").contains("true")
  })
}

test "units that share a place in the walk are each listed once" with scenarios {
  with_server(() => {
    build_site()
    for unit in ["yard", "u3", "u2"] {
      expect owner().put("/units/{unit}", `{"route":["front"],"walk_order":-1}`).status() == 200
      expect report(unit, is_fitted: true).status() == 200
    }

    expect walking_list() == "remove u2, remove u3, remove yard"
  })
}

test "payment in full cancels an overlock, or asks for it to come off" with scenarios {
  with_server(() => {
    build_site()
    rentals = [in_arrears("u2"), in_arrears("u3")]
    expect report("u2", is_fitted: true).status() == 200
    for rental in rentals { rental.record("check-1", payment(10_000)) }
    expect staff().get("/walking-list").json_at("stops")
      == `[{"unit":"u2","action":"remove","is_urgent":true}]`
    expect staff().get("/units/u3/overlock").json_at("should_be_fitted") == "false"
  })
}

test "a lock that is fitted just as the tenant pays is listed for removal" with scenarios {
  with_server(() => {
    build_site()
    rental = in_arrears("u2")
    _ = simulate(only: [], () => {
      tasks.all(
        () => rental.record("check-1", payment(10_000)),
        () => report("u2", is_fitted: true),
      )
    })

    expect walking_list() == "remove u2"
  })
}

test "a withdrawn notice takes its overlock off" with scenarios {
  with_server(() => {
    build_site()
    rental = in_arrears("u2")
    expect report("u2", is_fitted: true).status() == 200
    rental.record("mistake", withdrawal(:overlock))
    expect staff().get("/walking-list").json_at("stops")
      == `[{"unit":"u2","action":"remove","is_urgent":false}]`
  })
}

test "a report that arrives late doesn't replace a newer one" with scenarios {
  with_server(() => {
    build_site()
    path = "/units/u2/overlock"
    expect staff().put(path, `{"is_fitted":true,"seen_at":"2027-03-01T08:00:00Z"}`).status() == 200
    expect conflict(staff().put(path, `{"is_fitted":false,"seen_at":"2027-03-01T07:00:00Z"}`))
      == "stale_report"
    expect staff().put(path, `{"is_fitted":false,"seen_at":"2030-01-01T00:00:00Z"}`).status() == 400
    expect walking_list() == "remove u2"
    expect staff().get(path).json_at("last_report")
      == `{"is_fitted":true,"seen_at":"2027-03-01T08:00:00.000Z","by":"sam"}`
  })
}

test "nobody moves in behind the last tenant's overlock" with scenarios {
  with_server(() => {
    build_site()
    rental = in_arrears("u2")
    expect report("u2", is_fitted: true).status() == 200
    expect rental.end().status() == 200
    expect walking_list() == "remove u2"
    bo = new_tenant("bo")
    expect conflict(bo.try_to_rent("u2")) == "unit_overlocked"
    expect report("u2", is_fitted: false).status() == 200
    expect bo.try_to_rent("u2").status() == 201
    expect walking_list() == ""
  })
}
