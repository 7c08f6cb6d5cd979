import json
import server/access_test { Customer }
import server/request_search
import server/scenarios
import ./policy { default_policy, Policy }
import ./samples { bounce, charge, date, dispute, notice, payment, ruling, withdrawal }
import ./scene { new_tenant, build_site, owner, staff, with_server, with_token }

fn with_site(scene: fn()) {
  with_server(() => {
    build_site()
    scene()
  })
}

fn set_up_customer(name: Str) -> Customer {
  policy = Policy { ..default_policy, min_overdue_cents: 5 }
  expect owner().put("/policy", json.encode(policy)).status() == 200
  var tenant = new_tenant(name)
  tenant.client = with_token(name, staff().post("{tenant.path}/token", "").text_at("token"))
  expect tenant.client.post("{tenant.path}/code", "").status() == 201
  expect owner().put("/units/{name}", `{"route":["front"]}`).status() == 200
  former = tenant.rent(name)
  former.record("{name}-deposit", payment(10))
  expect former.end().status() == 200
  rental = tenant.rent(name)
  rental.record("{name}-rent", charge(10_000, due: date(1, 1)))
  rental.record("{name}-check", payment(10))
  rental.record("{name}-return", bounce("{name}-check"))
  rental.record("{name}-dispute", dispute("{name}-rent", 10))
  rental.record("{name}-ruling", ruling("{name}-rent", waived: 0))
  rental.record("{name}-notice-1", notice(:curfew, delivered: date(3, 1)))
  rental.record("{name}-notice-2", notice(:lockout, delivered: date(3, 1)))
  rental.record("{name}-withdrawal", withdrawal(:lockout))
  expect rental.set_rent(10_000, date(3, 1)).status() == 200
  expect rental.move_due_day(15).status() == 200
  lent = tenant.lend([rental.id]).text_at("id")
  expect tenant.client.delete("{tenant.path}/helpers/{lent}").status() == 204
  expect tenant.lend([rental.id]).status() == 201
  Customer {
    people: [tenant.client],
    staff: [owner(), staff()],
    staff_only: [
      "/points/*", "/units/*", "/tenants", "/tenants/:tenant/token", "/rentals", "/notices-due",
      "/walking-list", "/rentals/:rental/end", "/rentals/:rental/entries/:reference*",
      "/rentals/:rental/rent", "/rentals/:rental/due-day",
    ],
    refused: [
      (staff(), "PUT /* except /rentals/* /units/:unit/overlock"),
      (tenant.client, "PUT /*"),
    ],
  }
}

// This finds each route by itself, including any that is added later.
test "each route keeps tenants apart" with scenarios {
  set_time_limit(5m)
  access_test.run(with_site, set_up_customer, [
    :shared("/policy"),
    :shared("/late-fee"),
    :shared("/hours"),
  ])
}

test "no sequence of requests breaks a rule or gets a 500" (seed: request_search.Seed)
    with scenarios {
  set_time_limit(5m)
  request_search.run(with_site, seed, set_up_customer)
}
