import server/scenarios
import ./scene { new_tenant, staff, with_server, with_token }

test "a tenant sees their own record and nobody else's" with scenarios {
  with_server(() => {
    (ann, bo) = (new_tenant("ann"), new_tenant("bo"))
    expect ann.client.get(ann.path).text_at("name") == "ann"
    expect staff().get(ann.path).text_at("name") == "ann"
    expect bo.client.get(ann.path).status() == 404
    expect bo.client.get("/tenants").status() == 403
    expect staff().get("/tenants").int_at("items.size") == 2
  })
}

test "a new token ends the old one" with scenarios {
  with_server(() => {
    ann = new_tenant("ann")
    token = staff().post("{ann.path}/token", "").text_at("token")
    expect ann.client.get(ann.path).status() == 401
    expect with_token("ann", token).get(ann.path).status() == 200
  })
}
