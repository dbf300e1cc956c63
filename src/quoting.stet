// Puts a dump's bytes, such as a message or a ring's name, between quotes in a line of the report.
must only panic explicitly

const plain = ascii_set_where(c => c is ' '..='~' and c != '"' and c != '\\')

const hex_digits = "0123456789abcdef"

spec fn escaped(byte: u8) -> [u8] {
  if 0x20 <= byte < 0x7f and byte != '"' and byte != '\\' { return [byte] }
  ['\\', 'x', hex_digits[Int(byte) / 16], hex_digits[Int(byte) % 16]]
}

pub spec fn quoted(bytes: [u8]) -> [u8] { ['"'] + bytes.flat_map(byte => escaped(byte)) + ['"'] }

// Escapes all but printable ASCII, so that a dump can't forge a line or control the terminal.
pub fn add_quoted(edit line: Text, bytes: [u8]) {
  claim line.bytes == (old line).bytes + quoted(bytes)

  line.push('"')
  var rest = bytes
  loop {
    invariant line.bytes + rest.flat_map(byte => escaped(byte))
      == (old line).bytes + ['"'] + bytes.flat_map(byte => escaped(byte))

    run = rest.span(plain)
    prove every n in 0..run.size + 1 { rest[..n].flat_map(byte => escaped(byte)) == rest[..n] }
    line.add(run)
    if run.size == rest.size { break }
    byte = Int(rest[run.size])
    line.add("\\x")
    line.add(hex_digits[byte / 16..=byte / 16])
    line.add(hex_digits[byte % 16..=byte % 16])
    rest = rest[run.size + 1..]
  }

  line.push('"')
}
