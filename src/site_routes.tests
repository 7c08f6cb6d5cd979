import server/scenarios { anonymous }
import ./scene { owner, staff, with_server }

test "only the owner adds an access point" with scenarios {
  with_server(() => {
    expect owner().put("/points/front", `{"kind":"gate"}`).status() == 200
    expect staff().put("/points/front", `{"kind":"gate"}`).status() == 403
    expect anonymous().put("/points/front", `{"kind":"gate"}`).status() == 401
  })
}

test "an access point needs a plain name and a known kind" with scenarios {
  with_server(() => {
    expect owner().put("/points/Front", `{"kind":"gate"}`).status() == 404
    expect owner().put("/points/front", `{"kind":"hatch"}`).status() == 400
  })
}
