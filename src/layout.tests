fn sample() -> Header {
  Header { id: 7, capacity: 512, name: "disk".bytes, head: 40, tail: 8 }
}

test "each field is where LAYOUT.md puts it" {
  bytes = sample().encode()
  expect bytes.size == 44
  expect bytes[..16] == concat(["TRCRING1", [7, 0, 0, 0, 0, 2, 0, 0]])
  expect bytes[16..32] == concat(["disk", [u8(0); 12]])
  expect bytes[36..] == [40, 0, 0, 0, 8, 0, 0, 0]
}

test "a header reads back, whatever its pointers hold" (id: u32, head: u32, tail: u32) {
  header = Header { id, capacity: max_capacity, name: "sixteen-byte-tag".bytes, head, tail }
  expect parse_header(header.encode()) == :header(header)
}

test "a flipped bit in the fixed fields is marked as damage, or leaves no header at all" {
  for bit in 0..36 * 8 {
    var bytes = sample().encode()
    bytes[bit / 8] ^= u8(1) << (bit % 8)
    capacity = bytes.load_le32(12)
    is_header = bit >= 8 * 8 and 256 <= capacity <= 256 << 20 and capacity % 4 == 0
    match parse_header(bytes) {
      :header(header) => expect is_header and header.is_damaged
      :illegal_capacity(id, is_damaged) => expect not is_header and id == 7 and is_damaged
      :no_header => expect bit < 8 * 8
    }
  }
}

test "a header that's cut short is refused" {
  for size in 0..header_size { expect parse_header(sample().encode()[..size]) is :no_header }
}

test "an impossible capacity is refused, even with the right checksum" {
  var bytes = sample().encode()
  bytes.store_le32(12, each(0, 252, 258, (256 << 20) + 4))
  bytes.store_le32(32, crc.crc32c(0, bytes[..32]))
  expect parse_header(bytes) == :illegal_capacity(7, false)
}
