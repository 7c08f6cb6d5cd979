import server/scenarios { count_writes_containing, move_clock }
import ./access { Role }
import ./samples { charge, date, notice, payment }
import ./scene { build_site, keypad, new_tenant, opened_by, owner, with_server }

test "a code opens the way to its tenant's unit, from when the site opens" with scenarios {
  with_server(() => {
    build_site()
    ann = new_tenant("ann")
    rental = ann.rent("u2")
    expect opened_by(ann.pin) == ""
    move_clock(3h)
    expect opened_by(ann.pin) == "front main f2"
    expect opened_by(each("", "1234")) == ""
    expect rental.end().status() == 200
    expect opened_by(ann.pin) == ""
  })
}

test "every digit of a code counts" with scenarios {
  with_server(() => {
    build_site()
    ann = new_tenant("ann")
    _ = ann.rent("yard")
    move_clock(3h)
    expect opened_by(ann.pin) == "front"
    expect opened_by("{ann.pin}0") == "" and opened_by("0{ann.pin}") == ""
    for at in 0..8 {
      other = if ann.pin[at] == '0' { "1" } else { "0" }
      expect opened_by("{ann.pin[..at]}{other}{ann.pin[at + 1..]}") == ""
    }
  })
}

// The claims take the hash as given, and a change to it would void every stored code.
expect codes.hash_pin("00000000")
  == "7e071fd9b023ed8f18458a73613a0834f6220bd5cc50357ba3493c6040a9ea8c"

test "opening hours follow the facility's clocks when they go forward" with scenarios {
  with_server(() => {
    build_site()
    ann = new_tenant("ann")
    _ = ann.rent("yard")
    move_clock(24h * 12 + 2h)  // 05:00 on Saturday, March 13
    expect opened_by(ann.pin) == ""
    move_clock(24h)  // 06:00 on Sunday
    expect opened_by(ann.pin) == "front"
  })
}

test "access narrows notice by notice, and payment in full restores it at once" with scenarios {
  with_server(() => {
    build_site()
    hours = `{"opening":[{"days":["mon","sun"],"from":"06:00","until":"22:00"}],`
      + `"extended":[{"days":["mon","thu","fri"],"from":"00:00","until":"00:00"}]}`
    expect owner().put("/hours", hours).status() == 200
    ann = new_tenant("ann")
    (late, _) = (ann.rent("u2"), ann.rent("u3"))
    late.record("rent", charge(10_000, due: date(1, 29)))
    late.record("notice-1", notice(:curfew, delivered: date(3, 1)))
    late.record("notice-2", notice(:lockout, delivered: date(3, 1)))

    move_clock(24h * 3)  // 03:00 on Thursday, the curfew's last waiting day
    expect opened_by(ann.pin) == "front main f2 f3"
    move_clock(24h)
    expect opened_by(ann.pin) == ""
    move_clock(24h * 2 + 3h)  // 06:00 on Sunday, the lockout's first day
    expect opened_by(ann.pin) == "front main f3"
    late.record("check-1", payment(10_000))
    expect opened_by(ann.pin) == "front main f2 f3"
  })
}

test "a new code ends the old one, and neither is written to disk" with scenarios {
  with_server(() => {
    build_site()
    ann = new_tenant("ann")
    _ = ann.rent("yard")
    move_clock(3h)
    client = ann.client.with_header("idempotency-key", "k")
    pin = client.post("{ann.path}/code", "").text_at("pin")
    expect opened_by(ann.pin) == "" and opened_by(pin) == "front"
    expect count_writes_containing(pin) == 0 and count_writes_containing(ann.pin) == 0
  })
}

test "a tenant can't try codes, and a keypad can do nothing else" with scenarios {
  with_server(() => {
    build_site()
    ann = new_tenant("ann")
    expect ann.client.post("/points/front/check", `{"pin":"1"}`).status() == 403
    expect keypad().post("/points/side/check", `{"pin":"1"}`).status() == 404
    expect keypad().get(ann.path).status() == 404
    expect keypad().post("{ann.path}/code", "").status() == 404
    expect keypad().get("/tenants").status() == 403
  })
}

test "a tenant sees the gates, doors and floors that each code opens" with scenarios {
  with_server(() => {
    build_site()
    ann = new_tenant("ann")
    (_, _, yard) = (ann.rent("u3"), ann.rent("u2"), ann.rent("yard"))
    helper = ann.lend([yard.id])
    at_night = ann.client.get("{ann.path}/codes")
    expect at_night.json_at("codes.0.opens_now") == `{"gates":[],"doors":[],"floors":[]}`
    expect at_night.json_at("codes.0.opens_in_opening_hours")
      == `{"gates":["front"],"doors":["main"],"floors":["f2","f3"]}`

    move_clock(3h)
    by_day = ann.client.get("{ann.path}/codes")
    expect by_day.text_at("codes.1.loan.helper") == "ann's helper"
    expect by_day.json_at("codes.1.opens_now") == `{"gates":["front"],"doors":[],"floors":[]}`
    expect ann.client.delete("{ann.path}/helpers/{helper.text_at("id")}").status() == 204
    expect ann.client.get("{ann.path}/codes").int_at("codes.size") == 1
  })
}

test "a tenant who has made too many codes can still get one from staff" {
  var state = State {}
  var as_tenant = saved_state.fake_tx("ann", Moment.epoch(), Role.tenant.rank)

  // Two fake transactions at the same moment would make the same ids.
  var as_staff = saved_state.fake_tx("sam", Moment.epoch() + 1h, Role.staff.rank)
  for _ in 0..1_000 { _ = issue(edit state, edit as_tenant, "ann", loan: none) }
  expect issue(edit state, edit as_tenant, "ann", loan: none) fails error.Error { status: 409, .. }
  expect issue(edit state, edit as_staff, "ann", loan: none).pin.size == 8
}

// The claims ask only that a code be new, which a counter would meet.
test "each of a code's eight digits takes every value" {
  var state = State {}, tx = saved_state.fake_tx("sam", Moment.epoch(), Role.staff.rank)
  pins = List.filled_by(400, _ => issue(edit state, edit tx, "ann", loan: none).pin)
  expect pins.all(pin => pin.size == 8) and not pins.is_sorted()
  for at in 0..8 {
    expect Set.of(pins.map(pin => pin[at])) == Set.of("0123456789".bytes)
  }
}
