// These cover what privacy.stet leaves out: signing in, the pages of a journal, and the writes.
import server/scenarios { anonymous }
import server/two_worlds
import ./samples { charge, date, payment }
import ./scene { build_site, new_tenant, report, TestTenant, with_server }

// Bo has a rental, a journal and a helper of his own, where something of Ann's could show.
fn neighbor() -> TestTenant {
  build_site()
  bo = new_tenant("bo")
  rental = bo.rent("u3")
  rental.record("rent", charge(5_000, due: date(3, 1)))
  rental.record("check-1", payment(5_000))
  expect bo.lend([rental.id]).status() == 201
  bo
}

// The test makes up a body for each write, so it can't find these requests by itself.
fn try_writes_with_no_body(bo: TestTenant, ann: TestTenant) {
  lent = bo.client.get("{bo.path}/codes").text_at("codes.1.id")
  for tenant in [ann, bo] {
    _ = bo.client.delete("{tenant.path}/helpers/{lent}")
    _ = bo.client.post("{tenant.path}/code", "")
  }
}

test "a neighbor can't tell that Ann is behind, has had notices and is overlocked" with scenarios {
  set_time_limit(120s)
  two_worlds.run(with_server, worlds => {
    (bo, ann) = (neighbor(), new_tenant("ann"))
    rental = ann.rent("u2")
    _ = worlds.secretly(owner: ann.client, outsiders: [bo.client, anonymous()], () => {
      rental.record("rent", charge(10_000, due: date(1, 1)))
      rental.record_all_notices(delivered: date(2, 8))
      report("u2", is_fitted: true)
    })

    _ = bo.lend([rental.id])
    try_writes_with_no_body(bo, ann)
    worlds.also_get(["/rentals/:rental/entries?limit=1"])
  })
}

test "a neighbor can't tell that Ann has lent a code" with scenarios {
  set_time_limit(120s)
  two_worlds.run(with_server, worlds => {
    (bo, ann) = (neighbor(), new_tenant("ann"))
    rental = ann.rent("u2")
    code = worlds.secretly(owner: ann.client, outsiders: [bo.client], () => ann.lend([rental.id]))
    for tenant in [ann, bo] {
      _ = bo.client.delete("{tenant.path}/helpers/{code.text_at("id")}")
    }

    try_writes_with_no_body(bo, ann)
  })
}

test "a neighbor can't tell that Ann has rented a unit and left it" with scenarios {
  set_time_limit(120s)
  two_worlds.run(with_server, worlds => {
    (bo, ann) = (neighbor(), new_tenant("ann"))
    rental =
      worlds.secretly(owner: ann.client, outsiders: [bo.client], () => { ann.rent("u2").end() })

    _ = bo.lend([rental.text_at("id")])
    try_writes_with_no_body(bo, ann)
  })
}
