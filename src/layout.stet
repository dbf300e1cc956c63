// The header that marks a ring in a dump. LAYOUT.md describes its fields.
must not panic

import crc

pub const magic = "TRCRING1"
pub const header_size = 44
pub const min_capacity = 256
pub const max_capacity = 256 << 20

const name_size = 16
pub const checksum_at = 32

pub type Capacity = Int
  where min_capacity <= it <= max_capacity and it % 4 == 0,
    "must be a multiple of 4, from 256 to 268435456"

pub type Name = List<u8> where it.size <= name_size

// The pointers are as they were found, so they may hold any value.
pub data Header { id: u32, capacity: Capacity, name: Name, head: u32 = 0, tail: u32 = 0 }

// Reads the header at the start of `bytes`. Returns none if it's damaged or cut short.
pub fn parse_header(bytes: [u8]) -> Header? {
  if bytes.size < header_size or not bytes.starts_with(magic) { return none }
  if bytes.load_le32(checksum_at) != crc.crc32c(0, bytes[..checksum_at]) { return none }

  name = bytes[16..16 + name_size]
  Header {
    id: bytes.load_le32(8),
    capacity: try Capacity.of(bytes.load_le32(12)),
    name: name[..name.find_or_end(0)],
    head: bytes.load_le32(36),
    tail: bytes.load_le32(40),
  }
}

pub fn Header.encode(self) -> List<u8> {
  var bytes = copy magic.bytes
  bytes.put_le32(@id)
  bytes.put_le32(u32(@capacity))
  bytes.extend(@name)
  bytes.grow_to(checksum_at, 0)
  bytes.put_le32(crc.crc32c(0, bytes))
  bytes.put_le32(@head)
  bytes.put_le32(@tail)
  bytes
}
