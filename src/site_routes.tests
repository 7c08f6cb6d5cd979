import json
import server/scenarios { anonymous }
import ./policy { default_policy, StepRule }
import ./scene { build_site, conflict, keypad, new_tenant, owner, set_late_fee, staff, with_server }

test "only the owner adds an access point" with scenarios {
  with_server(() => {
    expect owner().put("/points/front", `{"kind":"gate"}`).status() == 200
    expect staff().put("/points/front", `{"kind":"gate"}`).status() == 403
    expect anonymous().put("/points/front", `{"kind":"gate"}`).status() == 401
  })
}

test "an access point needs a plain name and a known kind" with scenarios {
  with_server(() => {
    expect owner().put("/points/Front", `{"kind":"gate"}`).status() == 404
    expect owner().put("/points/front", `{"kind":"hatch"}`).status() == 400
  })
}

test "a unit's route has only access points that exist, and at least one" with scenarios {
  with_server(() => {
    build_site()
    expect conflict(owner().put("/units/u2", `{"route":["front","mian"]}`)) == "unknown_point"
    expect owner().put("/units/u2", `{"route":[]}`).status() == 400
    expect staff().get("/units").json_at("items.0.route") == `["front","main","f2"]`
  })
}

test "the site is listed in pages" with scenarios {
  with_server(() => {
    build_site()
    expect staff().get("/points").json_at("items.0") == `{"point":"f2","kind":"floor"}`
    first = staff().get("/units?limit=2")
    expect first.int_at("items.size") == 2
    second = staff().get("/units?limit=2&from={first.text_at("next")}")
    expect second.text_at("items.0.unit") == "yard" and second.json_at("next") == "null"
  })
}

test "the owner sets the policy, and tenants can read it" with scenarios {
  with_server(() => {
    rule = StepRule { days_overdue: 30, waiting_days: 14 }
    body = json.encode(Policy { ..default_policy, overlock: rule })
    expect staff().put("/policy", body).status() == 403
    expect owner().put("/policy", body).status() == 200
    expect owner().put("/policy", body.replace(":14", ":-1")).status() == 400
    expect new_tenant("ann").client.get("/policy").body == body
  })
}

test "the owner sets the late fee, and whoever may read the policy can read it" with scenarios {
  with_server(() => {
    expect staff().get("/late-fee").body == `{"cents":0,"days_overdue":5}`
    body = `{"cents":2000,"days_overdue":7}`
    expect staff().put("/late-fee", body).status() == 403
    expect owner().put("/late-fee", body).status() == 200
    for reader in [new_tenant("ann").client, keypad()] {
      expect reader.get("/late-fee").body == body
    }

    expect anonymous().get("/late-fee").status() == 401
  })
}

test "the late fee has a charge's limit, and its days have the policy's" with scenarios {
  with_server(() => {
    for (cents, days) in [(-1, 5), (1_000_000_001, 5), (2_000, 0), (2_000, 3_651)] {
      expect set_late_fee(cents, days).status() == 400
    }

    for (cents, days) in [(0, 1), (1_000_000_000, 3_650)] {
      expect set_late_fee(cents, days).status() == 200
    }
  })
}

test "the owner sets the hours, and can't leave the facility with none" with scenarios {
  with_server(() => {
    body = `{"opening":[{"days":["sat"],"from":"08:30","until":"12:00"}]}`
    expect staff().put("/hours", body).status() == 403
    expect owner().put("/hours", body).status() == 200
    expect owner().put("/hours", `{"opening":[]}`).status() == 400
    expect owner().put("/hours", body.replace(`"sat"`, "")).status() == 400
    expect new_tenant("ann").client.get("/hours").text_at("opening.0.from") == "08:30:00"
  })
}
