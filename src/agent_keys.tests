import tasks
import server/scenarios { TestClient, as_user, count_writes_containing, power_loss, start, wait }
import ./scene {
  Agent, add_host, id_of, log_in, new_engineer, new_lead, report_body, send_invitation, this_second,
  with_server,
}

with scenarios

test "a key is shown once, isn't stored, and can be revoked" {
  with_server(() => {
    lead = log_in("lead")
    expect lead.post("/hosts/db1/keys", "\{}").status() == 404
    for host in ["db1", "db2"] { _ = add_host(lead, host) }

    made = lead.post("/hosts/db1/keys", `{"label":"first"}`)
    (id, key) = (made.text_at("id"), made.text_at("key"))
    listed = lead.get("/hosts/db1/keys")
    expect listed.text_at("keys.0.label") == "first" and not listed.contains(key)
    expect count_writes_containing(key) == 0

    expect lead.delete("/hosts/db2/keys/{id}").status() == 404
    expect lead.delete("/hosts/db1/keys/{id}").status() == 204
    expect lead.get("/hosts/db1/keys").int_at("keys.size") == 0
  })
}

test "neither an engineer, an agent nor an old session alone can make a key" {
  with_server(() => {
    lead = log_in("lead")
    _ = add_host(lead, "db1")
    key = lead.post("/hosts/db1/keys", "\{}").text_at("key")
    agent = as_user("db1").with_header("authorization", "Bearer {key}")
    expect agent.post("/hosts/db1/keys", "\{}").status() == 401
    expect new_engineer(lead, "ann").post("/hosts/db1/keys", "\{}").status() == 403

    wait(11m)
    expect lead.post("/hosts/db1/keys", "\{}").status() == 403
    expect lead.post("/hosts/db1/keys", `{"password":"lead password"}`).status() == 201
  })
}

type Maker = bob | cy | lead
type Host = db1 | db10

type Step =
  | make(Maker, Host)
  | revoke_oldest(Host)
  | remove(Maker)
  | invite(Maker)
  | add_again(Host)
  | restart

data Made { id: Text, maker: Maker, host: Host, agent: Agent }

fn make_key(person: TestClient, maker: Maker, host: Host) -> Made? {
  reply = person.post("/hosts/{host}/keys", "\{}")
  if reply.status() == 401 { return none }
  agent = Agent(as_user("agent").with_login(reply, token_at: "key"))
  Made { id: reply.text_at("id"), maker, host, agent }
}

// Each lead begins with a key for each host.
test "just the working keys whose makers were removed are shown as orphaned" (steps: List<Step>) {
  set_time_limit(120s)
  with_server(() => {
    people = [new_lead("bob"), new_lead("cy"), log_in("lead")]
    ids = Maker.all.map(maker => id_of(maker.name))
    lead = people[2]
    var working = List<Made>(), removed = List<Maker>()
    for host in Host.all {
      _ = add_host(lead, host.name)
      working.extend(Maker.all.filter_map(maker => make_key(people[Int(maker)], maker, host)))
    }

    for step in steps.first_items(10) {
      match step {
        :make(maker, host) => if make_key(people[Int(maker)], maker, host) is some(key) {
          working.push(key)
        }
        :revoke_oldest(host) => if working.find_where(key => key.host == host) is some(at) {
          expect lead.delete("/hosts/{host}/keys/{working.remove(at).id}").status() == 204
        }
        :remove(maker) => if lead.delete("/people/{ids[Int(maker)]}").status() == 204 {
          removed.push(maker)
        }
        :invite(maker) => _ = send_invitation(lead, maker.name)
        :add_again(host) => {
          expect lead.delete("/hosts/{host}").status() == 204
          expect add_host(lead, host.name).int_at("orphaned_keys") == 0
          working.retain(key => key.host != host)
        }
        :restart => {
          power_loss()
          start([])
        }
      }

      hosts = lead.get("/hosts")
      for h, host in Host.all {
        keys = working.filter(key => key.host == host)
        shown = lead.get("/hosts/{host}/keys")
        expect hosts.int_at("hosts.{h}.orphaned_keys") == keys.count(key => removed.has(key.maker))
        expect shown.int_at("keys.size") == keys.size
        for k, key in keys {
          expect shown.text_at("keys.{k}.id") == key.id
          expect shown.json_at("keys.{k}.orphaned") == "{removed.has(key.maker)}"
        }
      }
    }

    for key in working {
      expect key.agent.send(report_body(this_second(), [])).status() == 200
    }
  })
}

test "a key that's made just as its maker is removed is either refused or shown as orphaned" {
  with_server(() => {
    (lead, bob) = (log_in("lead"), new_lead("bob"))
    _ = add_host(lead, "db1")
    path = "/people/{id_of("bob")}"
    (made, removal) = simulate(only: [], () => {
      tasks.all(() => bob.post("/hosts/db1/keys", "\{}"), () => lead.delete(path))
    })

    expect removal.status() == 204 and made.status() is 201 | 401
    keys = if made.status() == 201 { 1 } else { 0 }
    expect lead.get("/hosts/db1/keys").int_at("keys.size") == keys
    expect lead.get("/hosts").int_at("hosts.0.orphaned_keys") == keys
  })
}
