// What a report says, and how it's read from JSON.
import error
import json
import ./bucket { Count }
import ./quiet { Second }

// A line that's left out raised no interrupts. Any name is read, so that one which can't be used
// doesn't leave the host's other lines unguarded.
pub data Report {
  second: Second,
  counts: Map<Text, Count>,
  replaced: List<Text>? = none,  // the lines whose devices have been swapped
}

// The lines that the report counts or replaces. It can't forget any of them as a spare one.
pub fn Report.names(self) -> Set<Text> {
  claim every name: Text { result.has(name) == (@counts.has(name) or @replaces(name)) }

  var names = Set<Text>()
  for name, _ in @counts { names.add(name) }
  if @replaced is some(replaced) { names.extend(replaced) }
  names
}

pub spec fn Report.replaces(self, name: Str) -> Bool {
  @replaced is some(names) and names.has(name)
}

// A route's usual reader would refuse a count with an exponent, or a name with half of a surrogate
// pair, and leave the report's storms unmasked. This parser reads such a half as U+FFFD.
pub fn read_report(body: [u8]) -> Report {
  // Repeats are refused below, where the sender can be told which name it was.
  doc = json.parse_with(body, json.Options { from_request: true, allow_duplicates: true })
  var fields = Set<Text>()
  for field in doc.root().entries() {
    if field.name is not "second" | "counts" | "replaced" {
      unknown = field.value.error("isn't a known field")
      fail unknown.copy_path_to(
        error.bad_request(unknown.reason_as_sentence(), code: "unknown_name")
      )
    }

    if not fields.add(field.name) { fail field.value.error("appears twice") }
  }

  second = doc.at("second").decode<Second>()
  var counts = Map<Text, Count>()
  for line in doc.at("counts").entries() {
    if counts.has(line.name) { fail line.value.error("appears twice") }
    counts[line.name] = read_count(line.value)
  }

  Report { second, counts, replaced: doc.at("replaced").opt_list(name => name.text()) }
}

// A number goes by its exact value. An integer of 2^53 or more may also be in quotes, but `decimal`
// would take other strings too.
fn read_count(count: json.Node) -> Count {
  if count.value() is not :number(_) { return count.decode<Count>() }
  count.decimal(0, Int.max_value(), places: 0)
}
