// What a monitor is told while reports are refused.
import server/scenarios { anonymous, checkpoint, set_disk_fault, wait }
import ./scene { Agent, log_in, mask_in, with_server }

with scenarios

fn health() -> Int { anonymous().get("/healthz").status() }

test "the service is unhealthy for ten seconds after it couldn't save a report" {
  with_server(() => {
    lead = log_in("lead")
    var agent = Agent(lead, "db4")
    set_disk_fault(:full)
    expect agent.send(`{"nic":900000}`).status() == 507
    refused_at = checkpoint().at
    wait(2s)
    expect health() == 503 and lead.get("/board").status() == 200

    set_disk_fault(:ok)
    retry = agent.client.post("/reports", agent.last_body)
    expect retry.json_at("counted") == "true" and mask_in(retry) == "nic"
    for (after_ms, status) in [(5000, 503), (9900, 503), (11_000, 200), (12_000, 200)] {
      wait(Duration.from_ms(refused_at + after_ms - checkpoint().at))
      expect health() == status
    }
  })
}
