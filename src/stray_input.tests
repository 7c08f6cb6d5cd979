import server/scenarios { BodyType, served_routes, stored_rows }
import ./scene { build_site, new_tenant, owner, with_server }

// Calls `scene` with the method of each route that writes, including any that is added later, and a
// path to rows that exist.
fn for_each_write(scene: fn(Str, Str)) {
  with_server(() => {
    build_site()
    ann = new_tenant("ann")
    rental = ann.rent("u2")
    names = [
      (":tenant", ann.id),
      (":rental", rental.id),
      (":code", ann.lend([rental.id]).text_at("id")),
      (":unit", "u2"),
      (":point", "front"),
      (":reference*", "check-1"),
    ]

    writes = served_routes().filter(((method, _)) => method is not "GET" | "HEAD")
    expect writes.has(("POST", "/rentals/:rental/end"))
    for (method, pattern) in writes {
      var path = copy pattern
      for (name, id) in names { path = path.replace(name, id) }
      scene(method, path)
    }
  })
}

test "no route acts on a request that it doesn't understand" with scenarios {
  (query, body) = each(
    ("", `{"on":"2027-06-30"}`),
    ("", `{"on":null}`),
    ("", `{}{}`),
    ("", `[]`),
    ("", `null`),
    ("", `on=2027-06-30`),
    ("", ` `),
    ("?on=2027-06-30", ""),
    ("?on=2027-06-30", `{}`),
    ("?later", ""),
  )

  for_each_write((method, path) => {
    before = stored_rows()
    status = owner().call(method, path + query, body).status()
    expect "{method} {path} {status}" == "{method} {path} 400"
    expect stored_rows() == before
  })
}

test "a route that takes no input accepts an empty object, however it's spaced or labeled"
    with scenarios {
  (body, label) = (each("", "\{}", " \{ }\n"), each(BodyType.json, BodyType.form))
  with_server(() => {
    build_site()
    ann = new_tenant("ann")
    rental = ann.rent("u2")
    helper = "{ann.path}/helpers/{ann.lend([rental.id]).text_at("id")}"
    expect ann.client.call("DELETE", helper, body, label).status() == 204
    expect ann.client.post("{ann.path}/code", body, label).status() == 201
    expect owner().post("{ann.path}/token", body, label).status() == 200
    expect owner().post("{rental.path}/end", body, label).status() == 200
  })
}
