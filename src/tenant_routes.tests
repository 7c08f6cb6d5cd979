import tasks
import server/scenarios { wait }
import ./scene { build_site, new_tenant, TestTenant, staff, with_server, with_token }

test "a tenant sees their own record and nobody else's" with scenarios {
  with_server(() => {
    (ann, bo) = (new_tenant("ann"), new_tenant("bo"))
    expect ann.client.get(ann.path).text_at("name") == "ann"
    expect staff().get(ann.path).text_at("name") == "ann"
    expect bo.client.get(ann.path).status() == 404
    expect bo.client.get("/tenants").status() == 403
    expect staff().get("/tenants").int_at("items.size") == 2
  })
}

test "a new token ends the old one" with scenarios {
  with_server(() => {
    ann = new_tenant("ann")
    token = staff().post("{ann.path}/token", "").text_at("token")
    expect ann.client.get(ann.path).status() == 401
    expect with_token("ann", token).get(ann.path).status() == 200
  })
}

test "a request that began with the old token makes no code once it's replaced" with scenarios {
  // The server library turns away the slower one before the route sees it.
  (delay, refusal) = each((2s, "401 token_replaced"), (10s, "503 unavailable"))
  with_server(() => {
    build_site()
    ann = new_tenant("ann")
    rental = ann.rent("u2")
    thief = TestTenant { ..ann, client: ann.client.with_slow_body(delay) }
    (lent, _) = tasks.all(
      () => thief.lend([rental.id]),
      () => {
        wait(delay / 2)
        staff().post("{ann.path}/token", "")
      },
    )

    expect "{lent.status()} {lent.text_at("error")}" == refusal
    expect staff().get("{ann.path}/codes").int_at("codes.size") == 1
  })
}
