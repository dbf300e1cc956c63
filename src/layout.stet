// The header that marks a ring in a dump. LAYOUT.md describes its fields.
must not panic

import crc

pub const magic = "TRCRING1"
pub const header_size = 44
pub const min_capacity = 256
pub const max_capacity = 256 << 20

const name_size = 16
pub const checksum_at = 32

pub type Capacity = Int
  where min_capacity <= it <= max_capacity and it % 4 == 0,
    "must be a multiple of 4, from 256 to 268435456"

pub type Name = List<u8> where it.size <= name_size

// The pointers are as they were found, so they may hold any value.
pub data Header {
  id: u32,
  capacity: Capacity,
  name: Name,
  head: u32 = 0,
  tail: u32 = 0,
  is_damaged: Bool = false,  // It was found with a checksum that doesn't match.
}

pub type Parsed =
  | header(Header)
  | illegal_capacity(id: u32, is_damaged: Bool)
  | no_header  // The bytes are too few, or don't begin with the magic.

// Reads the header at the start of `bytes` as it stands.
pub fn parse_header(bytes: [u8]) -> Parsed {
  // The name and the checksum decide neither whether it's parsed, nor where records are looked for.
  claim (result is :header(_))
    == (bytes.size >= 44
      and bytes.starts_with(magic)
      and Capacity.of(bytes.load_le32(12)) is not none)
  claim if result is :header(header) {
    header.id == bytes.load_le32(8)
      and header.capacity == bytes.load_le32(12)
      and header.head == bytes.load_le32(36)
      and header.tail == bytes.load_le32(40)
      and header.is_damaged == (bytes.load_le32(32) != crc.crc32c_of(0, bytes[..32]))
  }

  if bytes.size < header_size or not bytes.starts_with(magic) { return :no_header }

  id = bytes.load_le32(8)
  is_damaged = bytes.load_le32(checksum_at) != crc.crc32c(0, bytes[..checksum_at])
  capacity = Capacity.of(bytes.load_le32(12)) else return :illegal_capacity(id, is_damaged)
  name = bytes[16..16 + name_size]
  :header(Header {
    id,
    capacity,
    name: name[..name.find_or_end(0)],
    head: bytes.load_le32(36),
    tail: bytes.load_le32(40),
    is_damaged,
  })
}

pub fn Header.encode(self) -> List<u8> {
  var bytes = copy magic.bytes
  bytes.put_le32(@id)
  bytes.put_le32(u32(@capacity))
  bytes.extend(@name)
  bytes.grow_to(checksum_at, 0)
  bytes.put_le32(crc.crc32c(0, bytes))
  bytes.put_le32(@head)
  bytes.put_le32(@tail)
  bytes
}
