import json
import server/scenarios { move_clock }
import ./samples { date }
import ./scene {
  bill_nightly_until, build_site, conflict, new_tenant, opened_by, staff, with_rental_on,
  with_server,
}

test "a helper's code opens the lent unit's route until it's taken back" with scenarios {
  with_server(() => {
    build_site()
    move_clock(3h)
    ann = new_tenant("ann")
    (lent, _) = (ann.rent("u2"), ann.rent("u3"))
    code = ann.lend([lent.id])
    expect opened_by(code.text_at("pin")) == "front main f2"
    expect ann.client.delete("{ann.path}/helpers/{code.text_at("id")}").status() == 204
    expect opened_by(code.text_at("pin")) == ""
    expect opened_by(ann.pin) == "front main f2 f3"
  })
}

test "a helper's code works through its last day" with scenarios {
  with_server(() => {
    build_site()
    ann = new_tenant("ann")
    rental = ann.rent("yard")
    expect ann.lend([rental.id], last_day: date(2, 28)).status() == 400
    pin = ann.lend([rental.id], last_day: date(3, 1)).text_at("pin")
    move_clock(18h)
    expect opened_by(pin) == "front"
    move_clock(24h)
    expect opened_by(pin) == ""
  })
}

test "a loan ends with its rental, even if the tenant takes the same unit again" with scenarios {
  with_server(() => {
    build_site()
    move_clock(3h)
    ann = new_tenant("ann")
    rental = ann.rent("u2")
    pin = ann.lend([rental.id]).text_at("pin")
    expect rental.end().status() == 200
    _ = ann.rent("u2")
    expect opened_by(pin) == ""
    expect conflict(ann.lend([rental.id])) == "rental_ended"
  })
}

test "a tenant can't lend another's unit, or revoke their own code" with scenarios {
  with_server(() => {
    build_site()
    (ann, bo) = (new_tenant("ann"), new_tenant("bo"))
    expect bo.lend([bo.rent("u3").id, ann.rent("u2").id]).status() == 404
    own = ann.client.post("{ann.path}/code", "").text_at("id")
    expect ann.client.delete("{ann.path}/helpers/{own}").status() == 404
  })
}

test "a tenant has at most 50 helpers at a time" with scenarios {
  with_server(() => {
    build_site()
    ann = new_tenant("ann")
    rental = ann.rent("u2")
    ids = List.filled_by(50, _ => ann.lend([rental.id]).text_at("id"))
    expect conflict(ann.lend([rental.id])) == "too_many_helpers"
    expect ann.client.delete("{ann.path}/helpers/{ids[0]}").status() == 204
    expect ann.lend([rental.id]).status() == 201
  })
}

test "expired codes count toward the 50 until they're taken back" with scenarios {
  with_rental_on(date(1, 1), (ann, rental) => {
    codes = List.filled_by(50, _ => ann.lend([rental.id], last_day: date(1, 1)))
    bill_nightly_until(date(1, 2))
    for code in codes { expect opened_by(code.text_at("pin")) == "" }
    expect conflict(ann.lend([rental.id])) == "too_many_helpers"
    expect ann.client.delete("{ann.path}/helpers/{codes[0].text_at("id")}").status() == 204
    expect ann.lend([rental.id]).status() == 201
  })
}

test "a last day in the query is ignored, and a new token leaves every code" with scenarios {
  with_rental_on(date(1, 1), (ann, rental) => {
    body = json.object().put("helper", "Hal").put("rentals", [rental.id]).finish()
    lent = ann.client.post("{ann.path}/helpers?last_day=2027-01-01", body)
    expect lent.status() == 201
    bill_nightly_until(date(1, 2))
    expect opened_by(lent.text_at("pin")) == "front main f2"

    expect staff().post("{ann.path}/token", "").status() == 200
    for pin in [ann.pin, lent.text_at("pin")] { expect opened_by(pin) == "front main f2" }
  })
}
