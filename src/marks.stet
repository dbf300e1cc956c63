// What a ring's bytes mean, for claims to use. It's written from LAYOUT.md, and calls none of the
// reader's code.
import crc
import ./records { Record, Ring, State }

// The ring's bytes from `offset` on. They go round the wrap unless the dump has cut the ring off.
pub spec fn bytes_from(ring: Ring, offset: Int) -> [u8] {
  if not (0 <= offset <= ring.area.size) { return [] }
  ring.area[offset..] + if ring.area.size == ring.header.capacity { ring.area } else { [] }
}

pub spec fn padded(length: Int) -> Int { length + (4 - length % 4) % 4 }

// Whether `bytes`, at this offset of this ring, begin with a legal length and a matching begin
// mark.
pub spec fn is_begun(ring_id: u32, capacity: Int, offset: Int, bytes: [u8]) -> Bool {
  0 <= offset < capacity
    and offset <= 0xffff_ffff
    and bytes.size >= 24
    and 28 <= bytes.load_le16(4) <= 1024
    and 4 * padded(bytes.load_le16(4)) <= capacity
    and bytes.load_le32(0)
      == crc.crc32c_of(0, ring_id.le_bytes() + u32(offset).le_bytes() + bytes[4..24])
}

// The state of a record that takes `size` bytes.
pub spec fn state_in(bytes: [u8], size: Int) -> State {
  if size < 4 or bytes.size < size { return :cut_off }
  mark = bytes.load_le32(size - 4)
  if mark == (crc.crc32c_of(0, bytes[..size - 4]) | 1) { return :committed }
  if mark == 0 { :unfinished } else { :corrupt }
}

pub spec fn spells(bytes: [u8], record: Record) -> Bool {
  bytes.size >= 24
    and record.length == bytes.load_le16(4)
    and record.thread == bytes.load_le16(6)
    and record.session == bytes.load_le32(8)
    and record.sequence == bytes.load_le32(12)
    and record.micros + (Int(bytes[23]) << 56) == bytes.load_le64(16)
    and record.lap == bytes[23]
    and record.state == state_in(bytes, padded(record.length))
}

pub spec fn has_begin_mark(ring: Ring, offset: Int) -> Bool {
  offset % 4 == 0
    and is_begun(ring.header.id, ring.header.capacity, offset, bytes_from(ring, offset))
}

// Whether the record is really there: its begin mark matches, its fields are the ring's bytes, and
// it's committed exactly if it's all there and its commit mark matches too.
pub spec fn is_in(ring: Ring, record: Record) -> Bool {
  has_begin_mark(ring, record.offset) and spells(bytes_from(ring, record.offset), record)
}

pub spec fn are_in(ring: Ring, found: [Record]) -> Bool {
  every record in found { is_in(ring, record) }
}

pub spec fn fits(record: Record, capacity: Int) -> Bool {
  record.offset < capacity and 4 * padded(record.length) <= capacity
}

pub spec fn all_fit(found: [Record], capacity: Int) -> Bool {
  every record in found { fits(record, capacity) }
}

// The offset just past a record.
pub spec fn end_of(record: Record, capacity: Int) -> Int {
  end = record.offset + padded(record.length)
  if end < capacity { end } else { end - capacity }
}

// The bytes from the start of a record to the end of the newest, if that's at most one turn.
pub spec fn depth(record: Record, newest: Record, capacity: Int) -> Int {
  bytes = end_of(newest, capacity) - record.offset
  if bytes > 0 { bytes } else { bytes + capacity }
}

// Whether the writer's count of its wraps puts a record less than a lap before the newest.
pub spec fn is_in_lap_of(record: Record, newest: Record) -> Bool {
  newest.lap -% record.lap == if record.offset <= newest.offset { 0 } else { 1 }
}

// Whether the records `from..to` were all in the ring at one time, in this order: they're of one
// session and one lap, and each ends before the next begins.
pub spec fn is_one_lap(found: [Record], from: Int, to: Int, capacity: Int) -> Bool {
  if not (0 <= from < to <= found.size) { return false }
  newest = found[to - 1]
  (every i in from..to {
    found[i].session == newest.session and is_in_lap_of(found[i], newest)
  })
    and every i in from + 1..to {
      depth(found[i - 1], newest, capacity) - padded(found[i - 1].length)
        >= depth(found[i], newest, capacity)
    }
}

// Whether the records that are missing between these two could have filled just the bytes between.
pub spec fn is_gap_possible(older: Record, newer: Record, capacity: Int) -> Bool {
  missing = Int(newer.sequence -% older.sequence -% 1)
  end = end_of(older, capacity)
  bytes = newer.offset - end + if newer.offset < end { capacity } else { 0 }
  28 * missing <= bytes <= min(1024, capacity / 16 * 4) * missing
}

// Where the bytes end that a record's marks vouch for. No other record is looked for in them.
pub spec fn vouched_end(record: Record) -> Int {
  record.offset + if record.state is :committed { padded(record.length) } else { 24 }
}

pub spec fn vouches_for(record: Record, at: Int, capacity: Int) -> Bool {
  record.offset <= at < vouched_end(record) or at + capacity < vouched_end(record)
}

// A record's bytes run from its begin mark through the place of its commit mark, in every state.
pub spec fn has_byte(record: Record, at: Int, capacity: Int) -> Bool {
  end = record.offset + padded(record.length)
  record.offset <= at < end or at + capacity < end
}

pub spec fn share_a_byte(a: Record, b: Record, capacity: Int) -> Bool {
  any at in 0..capacity { has_byte(a, at, capacity) and has_byte(b, at, capacity) }
}

pub spec fn overlaps_another_session(record: Record, found: [Record], capacity: Int) -> Bool {
  any other in found {
    other.session != record.session and share_a_byte(record, other, capacity)
  }
}

// Whether another session's #0 begins exactly where the record ends.
pub spec fn is_followed(record: Record, found: [Record], capacity: Int) -> Bool {
  any other in found {
    other.session != record.session
      and other.sequence == 0
      and other.offset == end_of(record, capacity)
  }
}

// Whether nothing shows that the session of this newest record was replaced: no other follows it,
// and one of its records shares no byte with another session's.
pub spec fn may_be_current(newest: Record, found: [Record], capacity: Int) -> Bool {
  not is_followed(newest, found, capacity) and any record in found {
    record.session == newest.session and not overlaps_another_session(record, found, capacity)
  }
}

// Whether these are the ring's records, each once. Any other begin mark lies inside one of them.
pub spec fn is_survey(ring: Ring, found: [Record]) -> Bool {
  are_in(ring, found)
    and found.all_distinct(record => record.offset)
    and every at in 0..ring.area.size {
      if has_begin_mark(ring, at) {
        any record in found { vouches_for(record, at, ring.header.capacity) }
      }
    }
}

// The message of a record, or as much of its place as the dump holds.
pub spec fn message_of(ring: Ring, record: Record) -> [u8] {
  bytes = bytes_from(ring, record.offset)
  bytes[min(24, bytes.size)..min(Int(record.length) - 4, bytes.size)]
}

// Whether --match has to show the record: it isn't committed, or the text is in its message.
pub spec fn matches(ring: Ring, record: Record, text: [u8]) -> Bool {
  state_in(bytes_from(ring, record.offset), padded(record.length)) is not :committed
    or message_of(ring, record).contains(text)
}

// A record can be judged from the ring's next 1,024 bytes.
pub proof fn enough_is_read(ring: Ring, offset: Int, bytes: [u8]) {
  require bytes.is_prefix_of(bytes_from(ring, offset))
  require bytes.size >= min(1024, bytes_from(ring, offset).size)
  claim is_begun(ring.header.id, ring.header.capacity, offset, bytes)
    == is_begun(ring.header.id, ring.header.capacity, offset, bytes_from(ring, offset))
  claim every record: Record {
    if spells(bytes, record) { spells(bytes_from(ring, offset), record) }
  }
}
