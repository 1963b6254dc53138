// Runs the real server beside a plain model of SPEC.md and NOTES.md, which shares no code with it.
// After each step, they have to agree on all that agents and engineers are told.
import json { Json }
import server/scenarios { TestClient, power_loss, start, wait }
import ./scene {
  Agent, give_order, log_in, mask_in, new_agent, next_second, report_body, this_second, with_server,
}

with scenarios

// One name begins with the other, both hosts have the same lines, and db10's clock is slow.
table Machine | lag: Int {
  db1         | 0
  db10        | 2
}

type Wire = disk | nic
type Kind = mask | watch
type Few = Int where 1 <= it <= 5
type Raised = Int where 0 <= it <= 12

data Numbers is Json {
  rate: Few,
  capacity: Few,
  base_hold_seconds: Few,
  max_hold_seconds: Few,
  quiet_threshold: Few,
  quiet_seconds: Few,
}

type Step =
  | report(Machine, Raised?, Raised?)
  | swap(Machine, Wire, Raised?, Raised?)
  | calm(Machine, Few)
  | misname(Machine, Few)
  | repeat(Machine)
  | pause(Few)
  | release(Machine, Wire)
  | tune_fleet(Numbers)
  | tune_line(Machine, Wire, Numbers)
  | untune_line(Machine, Wire)
  | order(Machine, Wire, Kind, Few?)
  | lift(Machine, Wire)
  | replace_host(Machine)
  | restart

type Steps = List<Step> where it.size <= 20

// Times are whole seconds by the service's clock.
data Held { since: Int, until: Int, quiet_counts: List<Int> = [] }
data Freed { at: Int, by: Text? }
data Told { kind: Kind, at: Int, until: Int?, storms: Int = 0 }
data Skipped { at: Int, count: Int, line: Text }

data ModelLine {
  level: Int,
  offenses: Int = 0,
  held: Held? = none,
  freed: Freed? = none,
  own: Numbers? = none,
  told: Told? = none,
  swapped_at: Int? = none,
}

data ModelHost {
  agent: Agent,
  last_second: Int? = none,
  skipped: Skipped? = none,
  lines: Map<Wire, ModelLine> = Map(),
}

fn ModelLine.count_second(edit self, numbers: Numbers, count: Int, missed: Int, second: Int) {
  @level = min(@level, numbers.capacity)
  for _ in 0..missed { @level = min(@level + numbers.rate, numbers.capacity) }
  @level = (@level + numbers.rate - count).clamp(0, numbers.capacity)

  // An order is given later in its second than any report arrives.
  if @told?.until is some(until) and this_second() > until { @told = none }
  if edit @told is some(told) and @level == 0 { told.storms += 1 }

  if edit @held is some(held) {
    if missed > 0 or held.quiet_counts.any(past => past >= numbers.quiet_threshold) {
      held.quiet_counts.clear()
    }

    held.quiet_counts.push(count)
    if count >= numbers.quiet_threshold { held.quiet_counts.clear() }

    // A hold ends partway through a second, so only a later second is past it.
    if second > held.until and held.quiet_counts.size >= numbers.quiet_seconds {
      @free(numbers, none)
    }
  } else if @level == 0 and @told?.kind != some(:watch) {
    var seconds = Int(numbers.base_hold_seconds)
    for _ in 0..@offenses { seconds *= 2 }
    now = this_second()
    @held = Held { since: now, until: now + min(seconds, numbers.max_hold_seconds) }
    @offenses += 1
  }
}

fn ModelLine.free(edit self, numbers: Numbers, take by: Text?) {
  @held = none
  @level = numbers.capacity
  @freed = Freed { at: this_second(), by }
}

fn ModelLine.is_masked(self) -> Bool {
  if @told is some(told) { told.kind is :mask } else { @held is not none }
}

fn ModelLine.is_on_board(self) -> Bool {
  @held is not none or (@told is some(told) and (told.kind is :mask or told.storms > 0))
}

fn ModelHost.mask(self) -> Text {
  Wire.all.filter(wire => @lines.get(wire)?.is_masked() == true).map(wire => wire.name).join(",")
}

// The report also names each of `unusable`.
fn ModelHost.report(
  edit self,
  machine: Machine,
  fleet: Numbers,
  counts: Map<Wire, Int>,
  unusable: List<Text> = [],
  swapped: Wire? = none,
) {
  next_second()
  second = this_second() - machine.lag
  named = counts.map((wire, n) => (Text(wire.name), n)) + unusable.map(name => (name, 99))
  replaced: List<Text> = if swapped is some(wire) { [wire.name] } else { [] }
  reply = @agent.send(report_body(second, named, replaced))

  expect reply.json_at("ignored") == json.encode(unusable)
  if unusable.first() is some(line) {
    @skipped = Skipped { at: this_second(), count: unusable.size, line }
  }

  // It's like a new line, but for its policy and what NOTES.md says that no report may end.
  if swapped is some(wire) and @lines.get(wire) is some(was) {
    @lines[wire] = ModelLine {
      level: (was.own else fleet).capacity,
      held: was.held,
      own: was.own,
      told: was.told,
      swapped_at: this_second(),
    }
  }

  for wire, _ in counts {
    _ = @lines.get_or_insert(wire, ModelLine { level: fleet.capacity })
  }

  missed = if @last_second is some(last) { second - last - 1 } else { 0 }
  for wire in @lines.keys() {
    edit line = @lines[wire]
    line.count_second(line.own else fleet, counts.get(wire) else 0, missed, second)
  }

  @last_second = second
  expect reply.json_at("counted") == "true" and mask_in(reply) == @mask()
  expect reply.int_at("last_second") == second
}

data ShownHold is Json { since: Moment, until: Moment, quiet_for_seconds: Int }
data ShownRelease is Json { at: Moment, by: Text? }

data ShownOrder is Json {
  action: Text,
  reason: Text,
  by: Text,
  at: Moment,
  until: Moment?,
  storm_seconds: Int,
}

data Shown is Json {
  host: Text,
  line: Text,
  level: Int,
  capacity: Int,
  offenses: Int,
  hold: ShownHold?,
  last_release: ShownRelease?,
  own_policy: Numbers?,
  order: ShownOrder?,
  replaced_at: Moment?,
}

data ShownIgnored is Json { at: Moment, count: Int, line: Text }

fn skipped_at(person: TestClient) -> List<Skipped?> {
  listed = person.get("/hosts")
  Machine.all.map(machine => {
    shown = json.decode_strict<ShownIgnored?>(listed.json_at("hosts.{Int(machine)}.last_ignored"))
    shown.map(last => Skipped { at: last.at.seconds(), count: last.count, line: last.line })
  })
}

fn shown_at(person: TestClient, path: Str) -> List<Shown> {
  json.decode_strict<List<Shown>>(person.get(path).json_at("lines"))
}

fn expect_same(shown: Shown, line: ModelLine, fleet: Numbers) {
  capacity = (line.own else fleet).capacity
  expect shown.capacity == capacity and shown.level == min(line.level, capacity)
  expect shown.offenses == line.offenses and shown.own_policy == line.own
  expect shown.replaced_at?.seconds() == line.swapped_at
  expect shown.hold.map(
    hold => (hold.since.seconds(), hold.until.seconds(), hold.quiet_for_seconds)
  ) == line.held.map(held => (held.since, held.until, held.quiet_counts.size))
  expect shown.last_release.map(release => Freed { at: release.at.seconds(), by: release.by })
    == line.freed
  expect shown.order.map(order => {
    (order.action, order.at.seconds(), order.until?.seconds(), order.storm_seconds)
  }) == line.told.map(told => ("{told.kind}", told.at, told.until, told.storms))
}

fn expect_agreement(person: TestClient, hosts: [ModelHost], fleet: Numbers) {
  var board = List<Shown>(), orders = List<Shown>()
  for machine in Machine.all {
    lines = hosts[Int(machine)].lines
    wires = Wire.all.filter(wire => lines.has(wire))
    listed = shown_at(person, "/hosts/{machine.name}/lines")
    expect listed.map(shown => "{shown.host}/{shown.line}")
      == wires.map(wire => "{machine.name}/{wire.name}")
    for index, wire in wires {
      expect_same(listed[index], lines[wire], fleet)
      if lines[wire].is_on_board() { board.push(listed[index]) }
      if lines[wire].told is not none { orders.push(listed[index]) }
    }
  }

  expect shown_at(person, "/board") == board and shown_at(person, "/orders") == orders
  expect skipped_at(person) == hosts.map(host => host.skipped)
}

fn counts_of(disk: Raised?, nic: Raised?) -> Map<Wire, Int> {
  var counts = Map<Wire, Int>()
  if disk is some(count) { counts[:disk] = count }
  if nic is some(count) { counts[:nic] = count }
  counts
}

fn path_of(machine: Machine, wire: Wire) -> Text { "/hosts/{machine.name}/lines/{wire.name}" }

// Each run begins with a storm on both hosts, and ends with enough calm to release every line.
const opening: List<Step> = [:report(:db1, 12, 4), :report(:db10, none, 12)]
const ending: List<Step> = [:calm(:db1, 5), :calm(:db1, 3), :calm(:db10, 5), :calm(:db10, 3)]

test "the server follows a plain model" (first_numbers: Numbers, steps: Steps) {
  set_time_limit(120s)
  with_server(() => {
    lead = log_in("lead")
    var hosts = Machine.all.map(machine => ModelHost { agent: new_agent(lead, machine.name) })
    var fleet = first_numbers
    _ = lead.put("/policy", json.encode(fleet))

    for step in opening + steps + ending {
      match step {
        :report(machine, disk, nic) => {
          hosts[Int(machine)].report(machine, fleet, counts_of(disk, nic))
        }
        :swap(machine, wire, disk, nic) => {
          hosts[Int(machine)].report(machine, fleet, counts_of(disk, nic), swapped: wire)
        }
        :calm(machine, seconds) => for _ in 0..seconds {
          hosts[Int(machine)].report(machine, fleet, Map())
        }
        :misname(machine, count) => {
          unusable = List.filled_by(count, i => "gpu/{count - i}")
          hosts[Int(machine)].report(machine, fleet, Map(), unusable)
        }
        :repeat(machine) => if hosts[Int(machine)].last_second is some(last) {
          host = hosts[Int(machine)]
          if this_second() - last < 60 {
            body = report_body(last, [("disk", 99), ("usb", 99), ("a/b", 99)], ["disk", "nic"])
            reply = host.agent.send(body)
            expect reply.json_at("counted") == "false" and mask_in(reply) == host.mask()
            expect reply.int_at("last_second") == last
          }
        }
        :pause(seconds) => wait(Duration.from_seconds(seconds))
        :release(machine, wire) => {
          next_second()
          status = lead.post("{path_of(machine, wire)}/release", "").status()
          if edit hosts[Int(machine)].lines.get(wire) is some(line) {
            expect status == if line.held is none { 409 } else { 200 }
            if line.held is not none { line.free(line.own else fleet, "lead@example.com") }
          } else {
            expect status == 404
          }
        }
        :tune_fleet(numbers) => {
          expect lead.put("/policy", json.encode(numbers)).status() == 200
          fleet = numbers
        }
        :tune_line(machine, wire, numbers) => {
          reply = lead.put("{path_of(machine, wire)}/policy", json.encode(numbers))
          expect reply.status() == 200 and reply.body == lead.get(path_of(machine, wire)).body
          new = ModelLine { level: numbers.capacity }
          hosts[Int(machine)].lines.get_or_insert(wire, new).own = numbers
        }
        :untune_line(machine, wire) => {
          status = lead.delete("{path_of(machine, wire)}/policy").status()
          expect status == if hosts[Int(machine)].lines.has(wire) { 204 } else { 404 }
          if edit hosts[Int(machine)].lines.get(wire) is some(line) { line.own = none }
        }
        :order(machine, wire, kind, seconds) => {
          next_second()
          wait(400ms)
          reply = give_order(lead, path_of(machine, wire), kind.name, seconds)
          expect reply.status() == 200 and reply.body == lead.get(path_of(machine, wire)).body
          new = ModelLine { level: fleet.capacity }
          edit line = hosts[Int(machine)].lines.get_or_insert(wire, new)
          if kind is :watch and line.held is not none {
            line.free(line.own else fleet, "lead@example.com")
          }

          line.told = Told { kind, at: this_second(), until: seconds.map(n => this_second() + n) }
        }
        :lift(machine, wire) => {
          status = lead.delete("{path_of(machine, wire)}/order").status()
          expect status == if hosts[Int(machine)].lines.has(wire) { 204 } else { 404 }
          if edit hosts[Int(machine)].lines.get(wire) is some(line) { line.told = none }
        }
        :replace_host(machine) => {
          expect lead.delete("/hosts/{machine.name}").status() == 204
          hosts[Int(machine)] = ModelHost { agent: new_agent(lead, machine.name) }
        }
        :restart => {
          power_loss()
          start([])
        }
      }

      expect_agreement(lead, hosts, fleet)
    }

    // Only an order with no end keeps a line on the board now.
    expect shown_at(lead, "/board").all(shown => {
      shown.hold is none and shown.order is some(order) and order.until is none
    })
  })
}
