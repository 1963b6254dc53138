// What hosts and lines are called. A name has to work as one segment of a path.

// Only lower case is allowed, so that one machine can't be added under two spellings.
pub type HostName = Text
  where is_host_name(it), "must be 1 to 253 lower-case letters, digits, dots, dashes or underscores"

// Kernels use all sorts of punctuation, as in "mlx5_comp0@pci:0000:3b:00.0" or "PCIe PME".
pub type LineName = Text
  where is_line_name(it),
    "must be 1 to 128 printable ASCII characters, without slashes or a . or .. segment"

pub fn is_line_name(name: Str) -> Bool {
  is_segment(name)
    and name.size <= 128
    and name.bytes.all(b => b is ' '..='~' and b != '/' and b != '\\')
}

fn is_host_name(name: Str) -> Bool {
  is_segment(name) and name.bytes.all(b => b is 'a'..='z' | '0'..='9' | '.' | '-' | '_')
}

// The server refuses a path with a segment of . or .., even beside a semicolon.
fn is_segment(name: Str) -> Bool {
  1 <= name.size <= 253 and name.split(';').all(part => part != "." and part != "..")
}

expect is_host_name("db-7.rack_2")
expect ["", ".", "..", "DB7", "a/b", "a b"].all(name => not is_host_name(name))
expect is_line_name("ahci[0000:00:17.0]") and is_line_name("PCIe PME") and is_line_name("a.;...")
expect ["", "..", "a/b", "a\\b", "a\nb", "é"].all(name => not is_line_name(name))
expect is_host_name("a".repeat(253)) and not is_host_name("a".repeat(254))
expect is_line_name("a".repeat(128)) and not is_line_name("a".repeat(129))
