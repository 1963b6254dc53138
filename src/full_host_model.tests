// Runs a host that's nearly full beside a plain model of which lines it keeps. Its other lines are
// never spare, so six lines compete for its last four places.
import json { Json }
import server/scenarios { TestClient }
import ./policy { first_policy, Policy }
import ./scene { give_order, log_in, mask_in, new_agent, report_body, this_second, with_server }

with scenarios

const places = 4

// These are in byte order, which isn't a dictionary's or a number's.
table Wire | label: Str {
  upper    | "Z"
  short    | "a"
  spaced   | "a b"
  ten      | "a10"
  two      | "a2"
  last     | "b"
}

// The rate is 1, so a line that spends is full again a second later.
table Load | count: Int {
  idle     | 0
  steady   | 1
  spending | 2
  storming | 5000
}

type Kind = mask | watch
type Capacity = Int where 999 <= it <= 1001
type Counts = List<(Wire, Load)> where it.size <= 4
type Swaps = List<Wire> where it.size <= 3

type Step =
  | report(Counts, Swaps, has_unusable: Bool)
  | repeat(Wire)
  | release(Wire)
  | tune(Wire)
  | untune(Wire)
  | order(Wire, Kind)
  | lift(Wire)
  | resize_fleet(Capacity)

fn with_capacity(capacity: Capacity) -> Policy {
  Policy { ..first_policy, rate: 1, capacity, base_hold_seconds: 3600 }
}

// A line's own policy has a capacity of 1,000.
data Kept {
  level: Int,
  offenses: Int = 0,
  is_held: Bool = false,
  is_tuned: Bool = false,
  told: Kind? = none,
}

data Model { capacity: Int = 1000, lines: Map<Wire, Kept> = Map() }

fn Kept.capacity(self, fleet: Int) -> Int {
  if @is_tuned { 1000 } else { fleet }
}

fn Model.spares(self) -> List<Wire> {
  Wire.all.filter(wire => {
    @lines.get(wire) is some(line)
      and line.offenses == 0
      and not line.is_held
      and not line.is_tuned
      and line.told is none
      and min(line.level, @capacity) == @capacity
  })
}

// Returns whether the host now has the line.
fn Model.admit(edit self, wire: Wire, level: Int, edit spares: List<Wire>) -> Bool {
  if @lines.has(wire) { return true }
  if @lines.size == places {
    if spares.is_empty() { return false }
    _ = @lines.swap_remove(spares.remove(0))
  }

  @lines[wire] = Kept { level }
  true
}

// Returns the lines that are ignored.
fn Model.report(edit self, counts: Map<Wire, Load>, swaps: Swaps) -> List<Text> {
  var spares = @spares().filter(wire => not counts.has(wire) and not swaps.has(wire))
  for wire in swaps {
    edit line = @lines.get(wire) else continue
    line.offenses = 0
    line.level = line.capacity(@capacity)
  }

  var ignored = List<Text>()
  for wire, _ in counts {
    if not @admit(wire, @capacity, edit spares) { ignored.push(wire.label) }
  }

  for wire in @lines.keys() {
    edit line = @lines[wire]
    capacity = line.capacity(@capacity)
    count = counts.get(wire)?.count else 0
    line.level = (min(line.level, capacity) + 1 - count).clamp(0, capacity)
    if line.level == 0 and not line.is_held and line.told != some(:watch) {
      line.is_held = true
      line.offenses += 1
    }
  }

  ignored
}

fn Model.mask(self) -> Text {
  masked = Wire.all.filter(wire => {
    @lines.get(wire) is some(line) and (line.is_held or line.told == some(:mask))
  })

  masked.map(wire => wire.label).join(",")
}

data Shown is Json { line: Text, level: Int, offenses: Int, own_policy: Policy? }

fn expect_agreement(person: TestClient, model: Model) {
  listed = json.decode<List<Shown>>(person.get("/hosts/db1/lines?limit=6").json_at("lines"))
  expect listed.filter(shown => not shown.line.starts_with("~")) == Wire.all.filter_map(wire => {
    line = try model.lines.get(wire)
    Shown {
      line: wire.label,
      level: min(line.level, line.capacity(model.capacity)),
      offenses: line.offenses,
      own_policy: if line.is_tuned { with_capacity(1000) } else { none },
    }
  })
}

fn path_of(wire: Wire) -> Text { "/hosts/db1/lines/{wire.label.percent_encode()}" }

// This leaves one place, and the next report has two new lines.
const opening: List<Step> = [
  :report([(:two, :idle), (:ten, :idle), (:spaced, :idle)], [], false),
  :report([(:last, :idle), (:upper, :idle)], [], false),
]

// Filling the host is slow, so there are few runs, and each has to be a long one.
test "a nearly full host keeps the lines that a plain model does" (steps: [Step; 16]) {
  set_time_limit(5m)
  with_server(() => {
    lead = log_in("lead")
    agent = new_agent(lead, "db1")
    _ = lead.put("/policy", json.encode(with_capacity(1000)))
    var model = Model {}, second = this_second()
    others = List.filled_by(10_000 - places, i => "~{i}")
    _ = agent.send(report_body(second, others.map(name => (name, 500))))

    for step in opening + copy steps[..] {
      match step {
        :report(loads, swaps, has_unusable) => {
          second += 1
          counts = Map.of_pairs(loads)
          var named = counts.map((wire, load) => (Text(wire.label), load.count))
          var ignored = model.report(counts, swaps)
          if has_unusable {
            named.insert(0, ("a/b", 5000))
            ignored.insert(0, "a/b")
          }

          replaced: List<Text> = swaps.map(wire => wire.label)
          reply = agent.send(report_body(second, named, replaced))
          expect reply.json_at("ignored") == json.encode(ignored) and mask_in(reply) == model.mask()
        }
        :repeat(wire) => {
          reply = agent.send(report_body(second, [(wire.label, 5000)]))
          expect reply.json_at("ignored") == "[]" and mask_in(reply) == model.mask()
        }
        :release(wire) => {
          _ = lead.post("{path_of(wire)}/release", "")
          if edit model.lines.get(wire) is some(line) and line.is_held {
            line.is_held = false
            line.level = line.capacity(model.capacity)
          }
        }
        :tune(wire) => {
          var spares = model.spares()
          is_kept = model.admit(wire, 1000, edit spares)
          if is_kept { model.lines[wire].is_tuned = true }
          reply = lead.put("{path_of(wire)}/policy", json.encode(with_capacity(1000)))
          expect reply.status() == if is_kept { 200 } else { 409 }
        }
        :untune(wire) => {
          _ = lead.delete("{path_of(wire)}/policy")
          if edit model.lines.get(wire) is some(line) { line.is_tuned = false }
        }
        :order(wire, kind) => {
          var spares = model.spares()
          is_kept = model.admit(wire, model.capacity, edit spares)
          if edit model.lines.get(wire) is some(line) {
            line.told = kind
            if kind is :watch and line.is_held {
              line.is_held = false
              line.level = line.capacity(model.capacity)
            }
          }

          expect give_order(lead, path_of(wire), kind.name).status()
            == if is_kept { 200 } else { 409 }
        }
        :lift(wire) => {
          _ = lead.delete("{path_of(wire)}/order")
          if edit model.lines.get(wire) is some(line) { line.told = none }
        }
        :resize_fleet(capacity) => {
          _ = lead.put("/policy", json.encode(with_capacity(capacity)))
          model.capacity = capacity
        }
      }

      expect_agreement(lead, model)
    }
  })
}
