// Finds the records that share a byte with a record of another session, as an old one does when it
// shows through a message that was never written.
must only panic explicitly

import bitset { BitSet }
import ./layout { Capacity }
import ./marks
import ./records { Record }

pub spec fn is_overlapped(offset: Int, found: [Record], capacity: Int) -> Bool {
  any record in found {
    record.offset == offset and marks.overlaps_another_session(record, found, capacity)
  }
}

pub spec fn are_exactly(offsets: BitSet, found: [Record], capacity: Int) -> Bool {
  every record in found {
    offsets.has(record.offset) == marks.overlaps_another_session(record, found, capacity)
  }
}

// The offsets that were found in a survey still hold once it's been rearranged.
pub proof fn order_is_ignored(offsets: BitSet, surveyed: [Record], found: [Record], capacity: Int) {
  require is_permutation(found, surveyed), found.all_distinct(record => record.offset)
  require every at: Int { offsets.has(at) == is_overlapped(at, surveyed, capacity) }
  claim are_exactly(offsets, found, capacity)
}

// Returns the offsets of those records.
pub fn between_sessions(surveyed: [Record], capacity: Capacity) -> BitSet {
  proved require marks.all_fit(surveyed, capacity)
  proved require surveyed.sorted((a, b) => a.offset < b.offset)
  claim every at: Int { result.has(at) == is_overlapped(at, surveyed, capacity) }

  // If two records share a byte, one of them begins inside the other.
  prove every a in surveyed {
    every b in surveyed {
      if marks.share_a_byte(a, b, capacity) {
        marks.has_byte(a, b.offset, capacity) or marks.has_byte(b, a.offset, capacity)
      }
    }
  }

  var offsets = BitSet()
  for i, record in surveyed {
    invariant every at: Int {
      if offsets.has(at) { is_overlapped(at, surveyed, capacity) }
    }

    invariant every outer in surveyed[..i] {
      every inner in surveyed {
        if inner.session != outer.session and marks.has_byte(outer, inner.offset, capacity) {
          offsets.has(outer.offset) and offsets.has(inner.offset)
        }
      }
    }

    prove every inner in surveyed {
      if inner.session != record.session and marks.has_byte(record, inner.offset, capacity) {
        marks.share_a_byte(record, inner, capacity)
          and marks.share_a_byte(inner, record, capacity)
          and is_overlapped(record.offset, surveyed, capacity)
          and is_overlapped(inner.offset, surveyed, capacity)
      }
    }

    end = record.offset + record.size()
    add_overlaps(edit offsets, record, surveyed[i + 1..], end)
    add_overlaps(edit offsets, record, surveyed, end - capacity)
  }

  offsets
}

// Pairs a record with each of `others` that begins before `end`. Records begin at least 24 bytes
// apart, so there are few.
fn add_overlaps(edit offsets: BitSet, record: Record, others: [Record], end: Int) {
  proved require others.sorted((a, b) => a.offset < b.offset)
  claim every at: Int {
    offsets.has(at) == ((old offsets).has(at) or is_paired(at, record, others, end))
  }

  for other in others {
    if other.offset >= end { break }
    if other.session == record.session { continue }
    offsets.add(record.offset)
    offsets.add(other.offset)
  }
}

spec fn is_paired(at: Int, record: Record, others: [Record], end: Int) -> Bool {
  any other in others {
    other.offset < end
      and other.session != record.session
      and (at == record.offset or at == other.offset)
  }
}
