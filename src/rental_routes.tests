import tasks
import server/scenarios
import ./samples { date, payment }
import ./scene {
  bill_nightly_until, build_site, conflict, new_tenant, notices_due, opened_by, staff,
  with_rent_and_no_fee, with_server,
}

test "a unit is free again once its rental has ended" with scenarios {
  with_server(() => {
    build_site()
    (ann, bo) = (new_tenant("ann"), new_tenant("bo"))
    rental = ann.rent("u2")
    expect conflict(bo.try_to_rent("u2")) == "unit_taken"
    expect rental.end().json_at("is_ended") == "true"
    expect bo.try_to_rent("u2").status() == 201
    expect bo.try_to_rent("nowhere").status() == 404
  })
}

test "a tenant sees their own rentals and nobody else's" with scenarios {
  with_server(() => {
    build_site()
    (ann, bo) = (new_tenant("ann"), new_tenant("bo"))
    rental = ann.rent("u2")
    expect ann.client.get(rental.path).text_at("unit") == "u2"
    expect ann.client.get(ann.path).text_at("rentals.0.id") == rental.id
    expect bo.client.get(rental.path).status() == 404
    expect bo.client.get(bo.path).int_at("rentals.size") == 0
  })
}

test "of two tenants who move into one unit at once, only one gets it" with scenarios {
  with_server(() => {
    build_site()
    tenants = [new_tenant("ann"), new_tenant("bo")]
    statuses =
      simulate(only: [], () => tasks.map_index(2, i => tenants[i].try_to_rent("u2").status()))
    expect statuses.sorted() == [201, 409]
  })
}

test "a rental isn't ended by a request that names a day" with scenarios {
  plain_body = each("", "\{}")
  with_rent_and_no_fee((ann, rental) => {
    rental.record("check-1", payment(60_000))
    bill_nightly_until(date(1, 10))
    expect staff().post("{rental.path}/end", `{"on":"2027-06-30"}`).status() == 400
    expect staff().post("{rental.path}/end?on=2027-06-30", "").status() == 400
    expect staff().post("{ann.path}/code", `{"pin":"12345678"}`).status() == 400
    expect staff().get(rental.path).json_at("is_ended") == "false"
    expect opened_by(ann.pin) == "front main f2"

    reply = staff().post("{rental.path}/end", plain_body)
    expect reply.status() == 200 and reply.json_at("is_ended") == "true"
  })
}

test "a credit stays on an ended rental, though the tenant takes the same unit again"
    with scenarios {
  with_rent_and_no_fee((ann, former) => {
    former.record("check-1", payment(60_000))
    bill_nightly_until(date(1, 10))
    expect former.end().status() == 200
    rental = ann.rent("u2")
    expect rental.set_rent(10_000, date(1, 10)).status() == 200

    bill_nightly_until(date(1, 15))
    expect rental.owed() == (10_000, 10_000) and notices_due() == "u2 curfew 3"
    expect former.owed() == (-50_000, 0)
  })
}
