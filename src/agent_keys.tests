import server/scenarios { as_user, count_writes_containing, wait }
import ./scene { add_host, log_in, new_engineer, with_server }

with scenarios

test "a key is shown once, isn't stored, and can be revoked" {
  with_server(() => {
    lead = log_in("lead")
    expect lead.post("/hosts/db1/keys", "\{}").status() == 404
    for host in ["db1", "db2"] { _ = add_host(lead, host) }

    made = lead.post("/hosts/db1/keys", `{"label":"first"}`)
    (id, key) = (made.text_at("id"), made.text_at("key"))
    listed = lead.get("/hosts/db1/keys")
    expect listed.text_at("keys.0.label") == "first" and not listed.contains(key)
    expect count_writes_containing(key) == 0

    expect lead.delete("/hosts/db2/keys/{id}").status() == 404
    expect lead.delete("/hosts/db1/keys/{id}").status() == 204
    expect lead.get("/hosts/db1/keys").int_at("keys.size") == 0
  })
}

test "neither an engineer, an agent nor an old session alone can make a key" {
  with_server(() => {
    lead = log_in("lead")
    _ = add_host(lead, "db1")
    key = lead.post("/hosts/db1/keys", "\{}").text_at("key")
    agent = as_user("db1").with_header("authorization", "Bearer {key}")
    expect agent.post("/hosts/db1/keys", "\{}").status() == 401
    expect new_engineer(lead, "ann").post("/hosts/db1/keys", "\{}").status() == 403

    wait(11m)
    expect lead.post("/hosts/db1/keys", "\{}").status() == 403
    expect lead.post("/hosts/db1/keys", `{"password":"lead password"}`).status() == 201
  })
}
