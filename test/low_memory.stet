// Fills the built server's memory with storming lines, which a simulated one never runs out of.
// Once it fails a report, a monitor has to hear of it.
import exec
import json
import tasks
import web
import ./desk { anonymous, check, log_in, new_agent, start }

fn status_of(client: web.Client, path: Url, request: web.Request) -> Int {
  :response(response) = client.send(path, request) else panic("the server didn't answer")
  response.status
}

fn main() {
  server = start([exec.EnvVar { name: "STET_MEMORY", value: "100M" }])
  lead = log_in()
  agents = List.filled_by(300, i => new_agent(lead, "db{i}"))
  counts = Map.of(List.filled_by(3000, i => i), i => (i.zero_pad(128), 900_000))
  check(status_of(anonymous(), "/healthz", web.Request {}) == 200, "it began unhealthy")

  for agent in agents {
    body = json.object().put("second", Clock.now().seconds()).put("counts", counts).finish()
    status = status_of(agent, "/reports", web.Request { method: "POST", body: :json(body) })
    if status == 200 { continue }

    check(status >= 500, "a good report was blamed on its sender")
    _ = tasks.sleep(1s)
    check(status_of(anonymous(), "/healthz", web.Request {}) == 503, "it still looks healthy")
    _ = exec.stop(server, :kill, 0s)
    return
  }

  panic("the memory never ran out")
}
