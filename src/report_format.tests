// The ways in which agents write their reports, and which of those are refused as malformed.
import json
import server/scenarios { anonymous, wait }
import ./bucket { Count }
import ./policy { first_policy, Policy }
import ./scene {
  listed, log_in, mask_in, new_agent, next_second, raw_body, this_second, with_server,
}

with scenarios

test "a count may have a point or an exponent" {
  with_server(() => {
    lead = log_in("lead")
    agent = new_agent(lead, "db1")
    reply = agent.send(raw_body(`{"a":2.9E5,"b":1e+05,"c":2900000e-1,"nic":1.0E7}`))
    expect reply.json_at("counted") == "true" and mask_in(reply) == "nic"
    for (line, level) in [("a", 10_000), ("b", 200_000), ("c", 10_000)] {
      expect lead.get("/hosts/db1/lines/{line}").int_at("level") == level
    }

    next_second()
    expect mask_in(agent.send(raw_body(`{"big":9.223372036854775807e18}`))) == "big,nic"
  })
}

test "a second may have .0 after its digits, and no more" {
  with_server(() => {
    lead = log_in("lead")
    agent = new_agent(lead, "db5")
    first = this_second() - 30
    counted = agent.send("\{\"second\":{first}.0,\"counts\":\{\"a\":1}}")
    expect counted.json_at("counted") == "true"
    refused = agent.send("\{\"second\":{first + 1}.00,\"counts\":\{\"b\":1}}")
    expect refused.status() == 400 and listed(lead, "/hosts/db5/lines") == "a"
  })
}

test "half of a surrogate pair in a name is read as U+FFFD" {
  with_server(() => {
    lead = log_in("lead")
    agent = new_agent(lead, "db3")
    reply = agent.send(raw_body(`{"eth\udcff":1,"nic":900000},"replaced":["x\ud83d"]`))
    expect reply.json_at("counted") == "true" and mask_in(reply) == "nic"
    expect reply.json_at("ignored") == "[\"eth\u{fffd}\"]"
    expect listed(lead, "/hosts/db3/lines") == "nic"
    hosts = lead.get("/hosts")
    expect hosts.int_at("hosts.0.last_ignored.count") == 1
    expect hosts.text_at("hosts.0.last_ignored.line") == "eth\u{fffd}"

    expect agent.send(raw_body(`{"eth\udcff":1,"eth\udcfe":1}`)).status() == 400
  })
}

test "a count may be in quotes only if it's too large for JavaScript" {
  with_server(() => {
    agent = new_agent(log_in("lead"), "db1")
    expect mask_in(agent.send(raw_body(`{"a":"9007199254740992","b":"9223372036854775807"}`)))
      == "a,b"
    for count in ["9007199254740991", "9223372036854775808", "9.223372036854775807e18"] {
      expect agent.send(raw_body("\{\"c\":\"{count}\"}")).status() == 400
    }
  })
}

test "a malformed report is refused whole, and the service stays healthy" {
  with_server(() => {
    lead = log_in("lead")
    agent = new_agent(lead, "db2")
    for count in ["15e-1", "-1e3", "9.223372036854775808e18", "1e999999999", `"900000"`, "NaN"] {
      expect agent.send(raw_body("\{\"a\":{count},\"nic\":900000}")).status() == 400
    }

    for counts in [
      `{"nic":900000,}`,
      `{/**/}`,
      `{"a":null}`,
      `[["a",1]]`,
      `null`,
      `{},"counts":{}`,
    ] {
      expect agent.send(raw_body(counts)).status() == 400
    }

    unknown = agent.send(raw_body(`{"nic":900000},"version":"1.2"`))
    expect unknown.status() == 400 and unknown.text_at("error") == "unknown_name"
    expect unknown.text_at("message") == "version: isn't a known field"
    expect agent.send(raw_body("\{},\"{"x".repeat(100_000)}\":1")).body.size < 1000
    expect agent.send(raw_body(`{"a":-1}`)).text_at("field") == "counts.a"
    expect agent.send(raw_body(`{"a":1,"a":1}`)).text_at("field") == "counts.a"
    expect agent.send(raw_body(`{},"replaced":["a",7]`)).text_at("field") == "replaced[1]"

    second = this_second()
    bodies = [
      "\{\"second\":{second}}",
      "\{\"counts\":\{}}",
      "\{\"second\":{second}e0,\"counts\":\{}}",
      "\{\"second\":\"{second}\",\"counts\":\{}}",
      "\u{feff}\{\"second\":{second},\"counts\":\{}}",
    ]

    for body in bodies { expect agent.send(body).status() == 400 }
    not_utf8 = concat(["\{\"second\":{second},\"counts\":\{\"a", [u8(0xff)], "\":1}}"])
    expect agent.client.call_with_bytes("POST", "/reports", not_utf8).status() == 400

    expect listed(lead, "/hosts/db2/lines") == ""
    expect lead.get("/hosts").json_at("hosts.0.last_report") == "null"
    wait(1s)
    expect anonymous().get("/healthz").status() == 200
  })
}

test "a bad report is refused, and the largest count isn't" {
  with_server(() => {
    var agent = new_agent(log_in("lead"), "db1")
    for counts in [`{"a":-1}`, `{"a":1.5}`, `{"a":1,"a":2}`] {
      expect agent.send("\{\"second\":{this_second()},\"counts\":{counts}}").status() == 400
    }

    expect agent.tick([("a", Int.max_value())]) == "a"
  })
}

test "`replaced` may be null or empty, and otherwise has to be a list of strings" {
  with_server(() => {
    lead = log_in("lead")
    var agent = new_agent(lead, "db6")
    x = "/hosts/db6/lines/x"
    _ = agent.tick([("x", 290_000)])
    next_second()
    for bad in [`"x"`, `["x",7]`, `["x",null]`, `[["x"]]`, `{"x":1}`, `{}`, `""`, `0`, `false`] {
      expect agent.send(raw_body("\{},\"replaced\":{bad}")).status() == 400
    }

    expect lead.get(x).int_at("level") == 10_000
    nothing = each("null", "[]")
    expect agent.send(raw_body("\{},\"replaced\":{nothing}")).json_at("counted") == "true"
    expect lead.get(x).int_at("level") == 60_000 and lead.get(x).json_at("replaced_at") == "null"
  })
}

type Exponent = Int where -25 <= it <= 25
type Padding = Int where 0 <= it <= 3

// One of the ways to write a number. `zeros` go after its last digit, and before its exponent's
// first.
data Spelling { exponent: Exponent, zeros: Padding, is_upper: Bool, has_plus: Bool }

// Writes the number that has these digits, of which the last `places` are after the point.
fn Spelling.write(self, digits: Str, places: Int = 0) -> Text {
  point = places + @exponent
  padded = "{"0".repeat(max(point, 0))}{digits}{"0".repeat(max(-point, 0))}"
  cut = padded.size - max(point, 0)
  whole = padded[..cut]
  var text = Text(whole[min(whole.skip(0, "0"), cut - 1)..])
  fraction = padded[cut..] + "0".repeat(@zeros)
  if not fraction.is_empty() { text.add(".{fraction}") }
  if @exponent == 0 and not @has_plus { return text }

  sign = if @exponent < 0 { "-" } else if @has_plus { "+" } else { "" }
  "{text}{if @is_upper { "E" } else { "e" }}{sign}{"0".repeat(@zeros)}{@exponent.abs()}"
}

expect Spelling { exponent: 5, zeros: 0, is_upper: true, has_plus: false }.write("29")
  == "0.00029E5"

expect Spelling { exponent: -2, zeros: 1, is_upper: false, has_plus: true }.write("15", 1)
  == "150.0e-02"

const widest = Policy { ..first_policy, rate: 1, capacity: 1_000_000_000 }

test "a count gives the same result however it's written" (drawn: List<(Count, Spelling)>) {
  with_server(() => {
    lead = log_in("lead")
    expect lead.put("/policy", json.encode(widest)).status() == 200
    agent = new_agent(lead, "db1")
    counts = drawn.first_items(20)
    fields = List.filled_by(counts.size, i => "\"l{i}\":{counts[i].1.write("{counts[i].0}")}")
    reply = agent.send(raw_body("\{{fields.join(",")}}"))
    expect reply.json_at("counted") == "true"

    for i, (count, _) in counts {
      level = (widest.capacity + widest.rate - count).clamp(0, widest.capacity)
      expect lead.get("/hosts/db1/lines/l{i}").int_at("level") == level
      expect mask_in(reply).split(',').has("l{i}") == (level == 0)
    }
  })
}

test "a number that's no count is refused however it's written" (count: Count, way: Spelling) {
  with_server(() => {
    agent = new_agent(log_in("lead"), "db1")
    numbers = [
      way.write("{count}5", places: 1),
      way.write("{count}{"0".repeat(29)}1", places: 30),
      way.write("{i128(count) + i128(Int.max_value()) + 1}"),
      "-{way.write("{i128(count) + 1}")}",
    ]

    for number in numbers {
      expect agent.send(raw_body("\{\"a\":{number}}")).status() == 400
    }
  })
}

// The pieces of a name, as they're written, and as they're read unless two make a pair.
table Piece      | written: Str | meant: Str {
  letter         | "a"          | "a"
  escaped_letter | `\u0061`     | "a"
  backslash      | `\\`         | `\`
  lookalike      | "udc00"      | "udc00"
  high           | `\uD83D`     | "\u{fffd}"
  low            | `\udd25`     | "\u{fffd}"
  replacement    | "\u{fffd}"   | "\u{fffd}"
}

fn written(name: [Piece]) -> Text { "\"{name.map(piece => piece.written).join("")}\"" }

fn meant(name: [Piece]) -> Text {
  match name {
    [] => ""
    [:high, :low, ..] => "🔥" + meant(name[2..])
    [piece, ..] => piece.meant + meant(name[1..])
  }
}

test "a storm is masked however other names are written, unless two are the same" (
  drawn: List<List<Piece>>,
) {
  with_server(() => {
    agent = new_agent(log_in("lead"), "db1")
    names = drawn.first_items(4).map(name => copy name.first_items(6))
    counts = names.map(name => "{written(name)}:1,").join("")
    replaced = names.map(name => written(name)).join(",")
    reply = agent.send(raw_body("\{{counts}\"nic\":900000},\"replaced\":[{replaced}]"))

    read_as = names.map(name => meant(name))
    if Set.of(read_as).size < names.size {
      expect reply.status() == 400
    } else {
      unusable = read_as.filter(name => name == "" or not name.is_ascii() or name.has('\\'))
      expect mask_in(reply) == "nic" and reply.json_at("ignored") == json.encode(unusable)
    }
  })
}
