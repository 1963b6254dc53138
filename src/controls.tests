import tasks
import server/scenarios { TestClient }
import ./scene { log_in, new_agent, new_engineer, seconds_to_release, storm, tick, with_server }

with scenarios

fn release_disk(client: TestClient) -> Int {
  client.post("/hosts/db1/lines/disk/release", "").status()
}

test "a release by hand works at once, is recorded, and doesn't forgive the offense" {
  with_server(() => {
    lead = log_in("lead")
    (ann, agent) = (new_engineer(lead, "ann"), new_agent(lead, "db1"))
    expect release_disk(ann) == 404
    _ = tick(agent, [("disk", storm), ("nic", storm)])
    live = lead.stream("/board/events")
    _ = live.next(2s)

    expect release_disk(agent) == 401
    expect release_disk(ann) == 200
    expect live.read_for(2s).size == 1
    expect lead.get("/hosts/db1/lines/disk").text_at("last_release.by") == "ann@example.com"

    // Its bucket is full again, so it takes a whole storm to be held a second time.
    expect tick(agent, [("disk", storm - 1)]) == "nic"
    expect tick(agent, [("disk", storm)]) == "disk,nic"
    expect seconds_to_release(agent) == 61
    expect lead.get("/hosts/db1/lines/disk").json_at("last_release.by") == "null"
  })
}

test "when two people release a line at once, one of them does it" {
  with_server(() => {
    lead = log_in("lead")
    people = [new_engineer(lead, "ann"), log_in("lead")]
    _ = tick(new_agent(lead, "db1"), [("disk", storm)])
    statuses = simulate(only: [], () => tasks.map_index(2, i => release_disk(people[i])))
    expect statuses.sorted() == [200, 409]
  })
}
