import server/scenarios { anonymous, kill, start }
import ./scene { add_host, log_in, with_server }

with scenarios

test "a lead adds a host once, and it survives a crash" {
  with_server(() => {
    lead = log_in("lead")
    expect add_host(anonymous(), "db1").status() == 401
    expect add_host(lead, "DB 1").status() == 400
    expect add_host(lead, "db1").status() == 201

    kill()
    start([])
    expect add_host(lead, "db1").status() == 409
  })
}
