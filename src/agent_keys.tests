// Agents' keys: who makes them, what they can do, and when they're revoked or orphaned.
import tasks
import server/scenarios {
  TestClient, anonymous, as_user, count_writes_containing, kill, power_loss, start, wait,
}
import ./scene {
  Agent, add_host, id_of, log_in, new_agent, new_engineer, new_lead, report_body, send_invitation,
  storm, this_second, with_server,
}

with scenarios

test "a key is shown once, isn't stored, and can be revoked" {
  with_server(() => {
    lead = log_in("lead")
    expect lead.post("/hosts/db1/keys", "\{}").status() == 404
    for host in ["db1", "db2"] { _ = add_host(lead, host) }

    made = lead.post("/hosts/db1/keys", `{"label":"first"}`)
    (id, key) = (made.text_at("id"), made.text_at("key"))
    listed = lead.get("/hosts/db1/keys")
    expect listed.text_at("keys.0.label") == "first" and not listed.contains(key)
    expect count_writes_containing(key) == 0

    expect lead.delete("/hosts/db2/keys/{id}").status() == 404
    expect lead.delete("/hosts/db1/keys/{id}").status() == 204
    expect lead.get("/hosts/db1/keys").int_at("keys.size") == 0
  })
}

test "neither an engineer, an agent nor an old session alone can make a key" {
  with_server(() => {
    lead = log_in("lead")
    _ = add_host(lead, "db1")
    key = lead.post("/hosts/db1/keys", "\{}").text_at("key")
    agent = as_user("db1").with_header("authorization", "Bearer {key}")
    expect agent.post("/hosts/db1/keys", "\{}").status() == 401
    expect new_engineer(lead, "ann").post("/hosts/db1/keys", "\{}").status() == 403

    wait(11m)
    expect lead.post("/hosts/db1/keys", "\{}").status() == 403
    expect lead.post("/hosts/db1/keys", `{"password":"lead password"}`).status() == 201
  })
}

test "a key reports for its own host, until it's revoked" {
  with_server(() => {
    lead = log_in("lead")
    var first = new_agent(lead, "db1"), second = new_agent(lead, "db10")
    expect second.tick([("disk", storm)]) == "disk"
    expect first.tick([("disk", 0)]) == ""

    id = lead.get("/hosts/db1/keys").text_at("keys.0.id")
    expect lead.delete("/hosts/db1/keys/{id}").status() == 204
    for sender in [first, Agent(lead), Agent(anonymous())] {
      expect sender.send(report_body(this_second(), [])).status() == 401
    }
  })
}

test "a host's keys work side by side, and outlast the lead who made them" {
  with_server(() => {
    (lead, other) = (log_in("lead"), new_lead("max"))
    var first = new_agent(other, "db1")
    var second =
      Agent(as_user("spare").with_login(other.post("/hosts/db1/keys", "\{}"), token_at: "key"))
    expect lead.delete("/people/{id_of("max")}").status() == 204
    expect first.tick([("disk", storm)]) == "disk"

    // Revoking one leaves the other, which reports for the same lines.
    id = lead.get("/hosts/db1/keys").text_at("keys.0.id")
    expect lead.delete("/hosts/db1/keys/{id}").status() == 204
    expect first.send(report_body(this_second(), [])).status() == 401
    expect second.tick([]) == "disk"
  })
}

fn orphans_in(lead: TestClient, host: Str) -> List<Text> {
  keys = lead.get("/hosts/{host}/keys")
  List.filled_by(keys.int_at("keys.size"), i => keys.json_at("keys.{i}.orphaned"))
}

test "a removed lead's keys are shown as orphaned, until they're revoked" {
  with_server(() => {
    (lead, other) = (log_in("lead"), new_lead("max"))
    _ = new_agent(lead, "db1")
    expect add_host(lead, "db5").int_at("orphaned_keys") == 0
    made = [lead, other, other].map(maker => maker.post("/hosts/db5/keys", "\{}"))
    expect orphans_in(lead, "db5") == ["false", "false", "false"]

    expect lead.delete("/people/{id_of("max")}").status() == 204
    hosts = lead.get("/hosts")
    expect hosts.int_at("hosts.0.orphaned_keys") == 0 and hosts.int_at("hosts.1.orphaned_keys") == 2
    expect orphans_in(lead, "db5") == ["false", "true", "true"]

    var agent = Agent(as_user("db5").with_login(made[1], token_at: "key"))
    expect agent.tick([("disk", storm)]) == "disk"
    expect lead.delete("/hosts/db5/keys/{made[1].text_at("id")}").status() == 204
    expect lead.get("/hosts").int_at("hosts.1.orphaned_keys") == 1

    // Someone who comes back under the same address doesn't adopt the key.
    engineer = new_engineer(lead, "max")
    expect engineer.get("/hosts").int_at("hosts.1.orphaned_keys") == 1
    kill()
    start([])
    expect lead.get("/hosts").int_at("hosts.1.orphaned_keys") == 1
    expect orphans_in(lead, "db5") == ["false", "true"]
  })
}

type Maker = bob | cy | lead
type Host = db1 | db10

type Step =
  | make(Maker, Host)
  | revoke_oldest(Host)
  | remove(Maker)
  | invite(Maker)
  | add_again(Host)
  | restart

data Made { id: Text, maker: Maker, host: Host, agent: Agent }

fn make_key(person: TestClient, maker: Maker, host: Host) -> Made? {
  reply = person.post("/hosts/{host}/keys", "\{}")
  if reply.status() == 401 { return none }
  agent = Agent(as_user("agent").with_login(reply, token_at: "key"))
  Made { id: reply.text_at("id"), maker, host, agent }
}

// Each lead begins with a key for each host.
test "just the working keys whose makers were removed are shown as orphaned" (steps: List<Step>) {
  set_time_limit(120s)
  with_server(() => {
    people = [new_lead("bob"), new_lead("cy"), log_in("lead")]
    ids = Maker.all.map(maker => id_of(maker.name))
    lead = people[2]
    var working = List<Made>(), removed = List<Maker>()
    for host in Host.all {
      _ = add_host(lead, host.name)
      working.extend(Maker.all.filter_map(maker => make_key(people[Int(maker)], maker, host)))
    }

    for step in steps.first_items(10) {
      match step {
        :make(maker, host) => if make_key(people[Int(maker)], maker, host) is some(key) {
          working.push(key)
        }
        :revoke_oldest(host) => if working.find_where(key => key.host == host) is some(at) {
          expect lead.delete("/hosts/{host}/keys/{working.remove(at).id}").status() == 204
        }
        :remove(maker) => if lead.delete("/people/{ids[Int(maker)]}").status() == 204 {
          removed.push(maker)
        }
        :invite(maker) => _ = send_invitation(lead, maker.name)
        :add_again(host) => {
          expect lead.delete("/hosts/{host}").status() == 204
          expect add_host(lead, host.name).int_at("orphaned_keys") == 0
          working.retain(key => key.host != host)
        }
        :restart => {
          power_loss()
          start([])
        }
      }

      hosts = lead.get("/hosts")
      for h, host in Host.all {
        keys = working.filter(key => key.host == host)
        shown = lead.get("/hosts/{host}/keys")
        expect hosts.int_at("hosts.{h}.orphaned_keys") == keys.count(key => removed.has(key.maker))
        expect shown.int_at("keys.size") == keys.size
        for k, key in keys {
          expect shown.text_at("keys.{k}.id") == key.id
          expect shown.json_at("keys.{k}.orphaned") == "{removed.has(key.maker)}"
        }
      }
    }

    for key in working {
      expect key.agent.send(report_body(this_second(), [])).status() == 200
    }
  })
}

test "a key that's made just as its maker is removed is either refused or shown as orphaned" {
  with_server(() => {
    (lead, bob) = (log_in("lead"), new_lead("bob"))
    _ = add_host(lead, "db1")
    path = "/people/{id_of("bob")}"
    (made, removal) = simulate(only: [], () => {
      tasks.all(() => bob.post("/hosts/db1/keys", "\{}"), () => lead.delete(path))
    })

    expect removal.status() == 204 and made.status() is 201 | 401
    keys = if made.status() == 201 { 1 } else { 0 }
    expect lead.get("/hosts/db1/keys").int_at("keys.size") == keys
    expect lead.get("/hosts").int_at("hosts.0.orphaned_keys") == keys
  })
}
