// Finds the records in a ring's data area by their marks alone, without using the pointers.
must only panic explicitly

import crc
import ./layout { Capacity, Header }
import ./marks

pub const prefix_size = 24  // The fields that come before the message.
pub const min_length = 28
pub const max_length = 1024

// A record that begins before this offset vouches for a damaged header.
const early_end = 4096

// The bytes of a data area that it takes to find such a record, which begins at a multiple of 4.
pub const early_size = early_end - 4 + prefix_size

pub type Offset = Int where 0 <= it < layout.max_capacity
pub type Length = u16 where min_length <= it <= max_length
pub type Micros = Int where 0 <= it < 1 << 56

pub type State =
  | committed
  | unfinished  // The writer never set the commit mark.
  | corrupt     // The commit mark doesn't match the bytes.
  | cut_off     // The dump ends inside the record.

// A record whose begin mark matches, so these fields can be trusted in every state.
pub data Record {
  offset: Offset,
  length: Length,
  thread: u16,
  session: u32,
  sequence: u32,
  micros: Micros,
  lap: u8,
  state: State,
}

// `area` is shorter than the capacity if the dump ends inside the ring.
pub data Ring { header: Header, area: [u8] } where area.size <= header.capacity

pub fn Ring.is_cut_off(self) -> Bool { @area.size < @header.capacity }

// The bytes that a record of this length takes, with its padding.
pub fn padded_size(length: Length) -> Int { (Int(length) + 3) / 4 * 4 }

pub fn Record.size(self) -> Int { padded_size(@length) }

// The rest of a record that isn't committed may still hold others, so it's searched too.
fn Record.vouched_end(self) -> Int {
  claim result == marks.vouched_end(self)

  @offset + if @state is :committed { @size() } else { prefix_size }
}

// The most bytes that a record can take in a ring of this capacity.
pub fn largest_size(capacity: Capacity) -> Int { min(max_length, capacity / 16 * 4) }

// `prefix` is the start of a record. The place of the mark itself is ignored.
pub fn begin_mark(ring_id: u32, offset: Offset, prefix: [u8]) -> u32 {
  require prefix.size >= prefix_size
  claim result
    == crc.crc32c_of(0, ring_id.le_bytes() + u32(offset).le_bytes() + prefix[4..prefix_size])

  var covered = [u8(0); prefix_size + 4]
  covered.store_le32(0, ring_id)
  covered.store_le32(4, u32(offset))
  covered[8..].copy_from(prefix[4..prefix_size])
  crc.crc32c(0, covered)
}

pub fn commit_mark(covered: [u8]) -> u32 {
  // A mark that was never written can't match by chance.
  claim result != 0

  crc.crc32c(0, covered) | 1
}

// Judges a record of `size` bytes, given as many of them as the dump holds.
fn state_of(bytes: [u8], size: Int) -> State {
  require size >= min_length
  claim result == marks.state_in(bytes, size)
  claim (result is :committed)
    == (bytes.size >= size and bytes.load_le32(size - 4) == (crc.crc32c(0, bytes[..size - 4]) | 1))

  // A record whose commit mark is still zero is never taken as complete, whatever else it holds.
  claim if bytes.size >= size and bytes.load_le32(size - 4) == 0 { result is :unfinished }

  if bytes.size < size { return :cut_off }
  mark = bytes.load_le32(size - 4)
  if mark == commit_mark(bytes[..size - 4]) { return :committed }
  if mark == 0 { :unfinished } else { :corrupt }
}

// Reads the record that begins at `offset`, if one does. `bytes` are the ring's from there on.
fn parse_record(ring_id: u32, capacity: Capacity, offset: Offset, bytes: [u8]) -> Record? {
  proved require offset < capacity
  claim (result is not none) == marks.is_begun(ring_id, capacity, offset, bytes)
  claim if result is some(record) { record.offset == offset and marks.spells(bytes, record) }

  if bytes.size < prefix_size { return none }
  length = try Length.of(bytes.load_le16(4))
  if length > largest_size(capacity) { return none }
  if bytes.load_le32(0) != begin_mark(ring_id, offset, bytes) { return none }

  Record {
    offset,
    length,
    thread: bytes.load_le16(6),
    session: bytes.load_le32(8),
    sequence: bytes.load_le32(12),
    micros: Int(bytes.load_le64(16) % (1 << 56)),
    lap: bytes[23],
    state: state_of(bytes, padded_size(length)),
  }
}

// Returns `size` bytes from `offset`, rejoined across the wrap, or fewer if the dump ends first.
fn Ring.rejoin(self, offset: Offset, size: Int) -> List<u8> {
  require offset <= @area.size, 0 <= size <= early_size
  claim result == marks.bytes_from(self, offset)[..min(size, marks.bytes_from(self, offset).size)]

  var bytes = copy @area[offset..].first_items(size)
  if @area.size == @header.capacity { bytes.extend(@area.first_items(size - bytes.size)) }
  bytes
}

pub fn Ring.has_early_record(self) -> Bool {
  claim result == any at in 0..4096 { marks.has_begin_mark(self, at) }

  has_early_record_of(@header.id, @header.capacity, @rejoin(0, early_size))
}

// The same, given only an id and the first bytes of a data area, and supposing a capacity.
pub fn has_early_record_of(ring_id: u32, capacity: Capacity, start: [u8]) -> Bool {
  claim result == any at in 0..min(4096, start.size) {
    at % 4 == 0 and marks.is_begun(ring_id, capacity, at, start[at..])
  }

  for offset in 0..min(early_end, min(capacity, start.size)) by 4 {
    if parse_record(ring_id, capacity, offset, start[offset..]) is not none { return true }
  }

  false
}

// The answer is the same if only the start of the ring has been read.
pub proof fn early_size_is_enough(ring: Ring, size: Size) {
  require early_size <= size <= ring.area.size
  claim Ring { ..ring, area: ring.area[..size] }.has_early_record() == ring.has_early_record()
}

// Returns every record, in order of offset.
pub fn Ring.survey(self) -> List<Record> {
  // Nothing is made up, and no record is called committed unless both of its marks match.
  claim every record in result { marks.is_in(self, record) }
  claim every i in 0..result.size {
    every j in 0..i { marks.vouched_end(result[j]) <= result[i].offset }
  }

  // No record is part of another, even of one that wraps.
  claim every inner in result {
    every outer in result {
      marks.vouched_end(outer) < marks.vouched_end(inner) + @header.capacity
    }
  }

  // Nothing is missed, unless it lies in the bytes of a record that was found.
  claim every at in 0..@area.size {
    if marks.has_begin_mark(self, at) {
      any record in result { marks.vouches_for(record, at, @header.capacity) }
    }
  }

  // Records that begin in the last stretch may wrap, so they're read from a rejoined copy of it.
  seam_at = max(@area.size - max_length, 0) / 4 * 4
  seam = @rejoin(seam_at, max_length * 2)

  var found = List<Record>(), offset = 0
  while offset < @area.size {
    invariant offset >= 0 and offset % 4 == 0
    invariant every record in found {
      marks.is_in(self, record) and marks.vouched_end(record) <= offset
    }

    invariant every at in 0..offset {
      if marks.has_begin_mark(self, at) {
        any record in found { record.offset <= at < marks.vouched_end(record) }
      }
    }

    bytes = if offset < seam_at { @area[offset..] } else { seam[offset - seam_at..] }
    proof marks.enough_is_read(self, offset, bytes)
    record = parse_record(@header.id, @header.capacity, offset, bytes) else {
      offset += 4
      continue
    }

    offset = record.vouched_end()
    found.push(record)
  }

  // The search began at 0, which may have been inside the last record.
  last = found.last() else return found
  wrapped = last.vouched_end() - @header.capacity
  found.remove_range(0, found.partition_point(record => record.vouched_end() <= wrapped))
  found
}

// The bytes that lie where the record's message belongs, as far as the dump holds them.
pub fn Ring.message(self, record: Record) -> List<u8> {
  claim if marks.is_in(self, record) { result == marks.message_of(self, record) }

  offset = (record.offset + prefix_size) % @header.capacity
  if offset > @area.size { return [] }
  @rejoin(offset, Int(record.length) - min_length)
}

// A record that isn't committed always matches, since its bytes may not be what its thread meant.
pub fn Ring.matches(self, record: Record, text: [u8]) -> Bool {
  claim if marks.is_in(self, record) { result == marks.matches(self, record, text) }

  text.is_empty() or record.state is not :committed or @message(record).contains(text)
}
