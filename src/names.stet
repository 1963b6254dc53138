// What hosts are called. A name has to work as one segment of a path.

// Only lower case is allowed, so that one machine can't be added under two spellings.
pub type HostName = Text
  where is_host_name(it), "must be 1 to 253 lower-case letters, digits, dots, dashes or underscores"

fn is_host_name(name: Str) -> Bool {
  is_segment(name) and name.bytes.all(b => b is 'a'..='z' | '0'..='9' | '.' | '-' | '_')
}

fn is_segment(name: Str) -> Bool { 1 <= name.size <= 253 and name != "." and name != ".." }

expect is_host_name("db-7.rack_2")
expect ["", ".", "..", "DB7", "a/b", "a b"].all(name => not is_host_name(name))
