// What a monitor is told while reports are refused.
import tasks
import server/scenarios {
  DiskFault, Reply, anonymous, checkpoint, kill, move_clock, set_disk_fault, start, wait, write,
}
import ./scene {
  Agent, add_host, log_in, loud, mask_in, new_agent, raw_body, report_body, storm, this_second,
  with_server,
}

with scenarios

fn health() -> Int { anonymous().get("/healthz").status() }

test "the service is unhealthy for ten seconds after it couldn't save a report" {
  with_server(() => {
    lead = log_in("lead")
    agent = new_agent(lead, "db4")
    body = report_body(this_second(), [("nic", loud)])
    set_disk_fault(:full)
    expect agent.send(body).status() == 507
    refused_at = checkpoint().at
    wait(2s)
    expect health() == 503 and lead.get("/board").status() == 200

    set_disk_fault(:ok)
    retry = agent.send(body)
    expect retry.json_at("counted") == "true" and mask_in(retry) == "nic"
    for (after_ms, status) in [(5000, 503), (9900, 503), (11_000, 200), (12_000, 200)] {
      wait(Duration.from_ms(refused_at + after_ms - checkpoint().at))
      expect health() == status
    }
  })
}

type Mistake = bad_count | unknown_field | not_json | too_large | wrong_clock | no_key
type Pause = Int where 1 <= it <= 12

type Step =
  | report(Disk)
  | mistake(Mistake, Disk)
  | add_host(Disk)
  | pause(Pause)
  | step_clock(is_back: Bool)
  | restart

table Disk | fault: DiskFault {
  working  | :ok
  full     | :full
  failing  | :error
}

fn send_mistake(agent: Agent, mistake: Mistake) -> Reply {
  match mistake {
    :bad_count => agent.send(raw_body(`{"nic":-1}`))
    :unknown_field => agent.send(raw_body(`{},"version":1`))
    :not_json => agent.send(raw_body(`{"nic":`))
    :too_large => agent.send(raw_body("\{}{" ".repeat(2_000_000)}"))
    :wrong_clock => agent.send(report_body(this_second() + 3600, []))
    :no_key => Agent(anonymous()).send(report_body(this_second(), []))
  }
}

fn on_disk(disk: Disk, call: fn() -> Reply) -> Reply {
  set_disk_fault(disk.fault, optional: true)
  reply = call()
  set_disk_fault(:ok)
  reply
}

// Each step is followed by the second that the check may lag. The test goes by what agents are
// told.
test "the service is unhealthy just when it has lately failed a report" (steps: List<Step>) {
  with_server(() => {
    lead = log_in("lead")
    agent = new_agent(lead, "db1")
    var since_failure: Duration? = none
    for index, step in steps.first_items(12) {
      var pause = 1s
      match step {
        :report(disk) => {
          body = report_body(this_second(), [("nic", storm)])
          status = on_disk(disk, () => agent.send(body)).status()
          if status != 200 { since_failure = 0s }
        }
        :mistake(mistake, disk) => {
          status = on_disk(disk, () => send_mistake(agent, mistake)).status()

          // While syncs are failing, the store may refuse a report before its clock is looked at.
          if mistake is :wrong_clock and disk is :failing and status == 503 {
            since_failure = 0s
          } else {
            expect status is 400..=499
          }
        }
        :add_host(disk) => _ = on_disk(disk, () => add_host(lead, "web{index}"))
        :pause(seconds) => pause = Duration.from_seconds(seconds)
        :step_clock(is_back) => move_clock(if is_back { -1h } else { 1h })
        :restart => {
          kill()
          start([])
          since_failure = none
        }
      }

      wait(pause)
      since_failure = since_failure.map(time => time + pause)
      if since_failure == some(10s) { continue }  // Either answer is right for this second.
      expect health() == if since_failure is some(time) and time < 10s { 503 } else { 200 }
    }
  })
}

test "every monitor hears of it when several agents' reports can't be saved at once" {
  with_server(() => {
    lead = log_in("lead")
    agents = ["db1", "db2", "db3"].map(host => new_agent(lead, host))
    body = report_body(this_second(), [("nic", storm)])
    set_disk_fault(each(DiskFault.full, :error))
    replies = simulate(only: [], () => tasks.map(agents, agent => agent.send(body)))
    expect replies.all(reply => reply.status() >= 500)

    wait(1s)
    expect tasks.map_index(8, _ => health()).all(status => status == 503)
  })
}

test "/healthz can't tell that the service's clock is wrong" {
  with_server(() => {
    agent = new_agent(log_in("lead"), "db1")
    body = report_body(this_second(), [("nic", storm)])
    move_clock(each(-1h, 1h))
    expect agent.send(body).text_at("error") == "clock_skew"
    wait(1s)
    expect anonymous().get("/healthz").status() == 200
  })
}

test "a wrong clock doesn't prolong the trouble that a full disk began" {
  with_server(() => {
    agent = new_agent(log_in("lead"), "db1")
    set_disk_fault(:full)
    expect agent.send(report_body(this_second(), [("nic", loud)])).status() == 507
    for _ in 0..11 {
      wait(1s)
      expect send_mistake(agent, :wrong_clock).status() == 400
    }

    expect health() == 200
  })
}

test "a stranger can't make the service look unhealthy with HTTP that it doesn't support" {
  with_server(() => {
    (rest, status) =
      each(("HTTP/3.0\r\ncontent-length: 0", 505), ("HTTP/1.1\r\ntransfer-encoding: gzip", 501))

    replies = write("stranger", "POST /reports {rest}\r\nhost: 127.0.0.1\r\n\r\n", 2s)
    expect replies[0].status() == status
    wait(1s)
    expect health() == 200
  })
}
