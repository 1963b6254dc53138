// Tests that find every route by themselves, including any that's added later.
import json
import server/access_test { Customer }
import server/request_search
import server/scenarios { TestClient, anonymous, checkpoint, power_loss, start, wait }
import server/two_worlds
import ./policy { first_policy, Policy }
import ./scene {
  give_order, id_of, log_in, mailed_code, new_agent, new_engineer, report_body, send_invitation,
  storm, this_second, try_login, with_server,
}

with scenarios

// Everyone works on the same fleet, so a "customer" here is just a host and some people.
fn set_up(name: Str) -> Customer {
  lead = log_in("lead")
  engineer = new_engineer(lead, name)
  leaver = new_engineer(lead, "{name}-leaver")
  var agent = new_agent(lead, name)
  _ = agent.tick([("{name}-disk", storm), ("{name}-nic", storm), ("{name}-usb", 0)])
  _ = engineer.post("/hosts/{name}/lines/{name}-nic/release", "")
  _ = engineer.put("/hosts/{name}/lines/{name}-nic/policy", json.encode(first_policy))
  _ = give_order(engineer, "/hosts/{name}/lines/{name}-nic", "mask")
  _ = give_order(engineer, "/hosts/{name}/lines/{name}-gpu", "watch", 60)
  _ = anonymous().post("/forgot", json.object().put("name", "nobody@example.com").finish())
  code = mailed_code("{name}-new", () => { _ = send_invitation(lead, "{name}-new") })
  _ = anonymous().get("/reset?code={code}")
  _ = lead.delete("/people/{id_of("{name}-leaver")}")

  Customer {
    people: [lead, engineer, agent.client],
    refused: [
      (engineer, "/people/*"),
      (engineer, "POST /hosts"),
      (engineer, "DELETE /hosts/:host"),
      (engineer, "/hosts/:host/keys/*"),
      (engineer, "/reports"),
      (agent.client, "/* except /reports /login /forgot /reset /healthz"),
      (leaver, "/* except /login /forgot /reset /healthz"),
    ],
  }
}

test "each route refuses those who may not use it" {
  set_time_limit(5m)
  access_test.run(with_server, set_up, [:shared("/*")])
}

test "no sequence of requests breaks a rule, panics or gets a 500" (seed: request_search.Seed) {
  request_search.run(with_server, seed, set_up)
}

test "neither a stranger nor another host's agent can tell that a line is quarantined" {
  two_worlds.run(with_server, worlds => {
    lead = log_in("lead")
    db = new_agent(lead, "db1")
    var web = new_agent(lead, "web1")
    second = this_second()
    _ = worlds.secretly_either(
      owner: lead,
      outsiders: [web.client, anonymous()],
      () => db.send(report_body(second, [("disk", storm)])),
      () => db.send(report_body(second, [("disk", 0)])),
    )
    _ = web.tick([("disk", 0), ("nic", storm)])
    worlds.also_get(["/hosts/db1/lines/disk"])
  })
}

test "neither a stranger nor an agent can tell who has been invited" {
  two_worlds.run(with_server, worlds => {
    lead = log_in("lead")
    var agent = new_agent(lead, "db1")
    _ = worlds.secretly(
      owner: lead,
      outsiders: [agent.client, anonymous()],
      () => send_invitation(lead, "ann"),
    )
    _ = anonymous().post("/forgot", `{"name":"ann@example.com"}`)
    _ = try_login("ann", "a guessed password")
    _ = agent.tick([("disk", storm)])
    for outsider in [agent.client, anonymous()] {
      _ = outsider.post("/hosts/db1/lines/disk/release", "")
    }
  })
}

type Few = Int where 1 <= it <= 6
type Step = report(Few, Few) | pause(Few) | release | tune(Few, Few, Few) | restart

// The search above can't sign in as an agent, so this mixes reports with everything else. Each run
// begins with a storm. The test knows nothing of buckets, and only watches what the agent is told.
test "a line is never unmasked early, and the board agrees with the agent" (steps: List<Step>) {
  set_time_limit(120s)
  with_server(() => {
    lead = log_in("lead")
    var agent = new_agent(lead, "db1")
    var rules = Policy {
      ..first_policy,
      base_hold_seconds: 2,
      quiet_threshold: 3,
      quiet_seconds: 2,
    }

    _ = lead.put("/policy", json.encode(rules))
    expect agent.tick([("disk", storm)]) == "disk"

    var counts = Map<Int, Int>(), until = held_until(lead)
    for step in steps.first_items(12) {
      match step {
        :report(count, times) => for _ in 0..times {
          is_masked = agent.tick([("disk", count)]) == "disk"
          counts[this_second()] = count
          if until is some(end) and not is_masked {
            expect checkpoint().at >= end.ms()
            for ago in 0..rules.quiet_seconds {
              expect counts.get(this_second() - ago) is some(past) and past < rules.quiet_threshold
            }
          }

          next = held_until(lead)
          expect is_masked == (next is not none)
          if until is not none and is_masked { expect next == until }
          until = next
        }
        :pause(seconds) => wait(Duration.from_seconds(seconds))
        :release => {
          status = lead.post("/hosts/db1/lines/disk/release", "").status()
          expect status == if until is none { 409 } else { 200 }
          until = none
        }
        :tune(rate, quiet_threshold, quiet_seconds) => {
          rules = Policy { ..rules, rate, capacity: 2, quiet_threshold, quiet_seconds }
          expect lead.put("/policy", json.encode(rules)).status() == 200
        }
        :restart => {
          power_loss()
          start([])
        }
      }
    }
  })
}

fn held_until(person: TestClient) -> Moment? {
  shown = person.get("/board")
  if shown.int_at("lines.size") == 0 { return none }
  json.decode<Moment>(shown.json_at("lines.0.hold.until"))
}
