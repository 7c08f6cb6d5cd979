import server/scenarios { move_clock }
import ./samples { charge, date, notice }
import ./scene {
  build_site, conflict, new_tenant, opened_by, report, staff, walking_list, with_server,
}

// The proofs take the date as given. At 21:00 in Chicago it's already tomorrow in UTC, when each of
// these would come out the other way.
test "every route goes by the facility's date" with scenarios {
  with_server(() => {
    build_site()
    move_clock(18h)
    ann = new_tenant("ann")
    (u2, u3, yard) = (ann.rent("u2"), ann.rent("u3"), ann.rent("yard"))

    // Today is the last waiting day for u2's lockout, and for u3's overlock.
    for (rental, delivered) in [(u2, date(2, 24)), (u3, date(2, 19))] {
      rental.record("rent", charge(10_000, due: date(1, 1)))
      rental.record_all_notices(delivered)
    }

    expect opened_by(ann.pin) == "front main f2"
    expect ann.client.get("{ann.path}/codes").json_at("codes.0.opens_now.floors") == `["f2"]`
    expect ann.client.get(ann.path).json_at("rentals.0.steps") == `["curfew"]`
    expect ann.client.get(u2.path).json_at("steps") == `["curfew"]`
    expect ann.lend([u2.id], last_day: date(3, 1)).status() == 201
    expect walking_list() == ""
    expect staff().get("/units/u3/overlock").json_at("action") == "null"
    expect report("u3", is_fitted: false).json_at("action") == "null"

    yard.record("rent", charge(10_000, due: date(2, 25)))
    expect staff().get("/notices-due").int_at("notices.size") == 0
    expect conflict(yard.send("early", notice(:curfew, delivered: date(3, 2))))
      == "not_yet_delivered"
  })
}
