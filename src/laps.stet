// Puts records in the order they were written, and finds each session's last lap of the ring.
must only panic explicitly

import ./layout { Capacity }
import ./marks
import ./records { Record }

// The records `from..to` of an ordered list, which can all have been in the ring at one time.
// They span `size` bytes, with any gaps between them.
pub data Lap { from: Size, to: Size, size: Size } where from < to

// What lies between two records of a lap. Both numbers are 0 if one follows the other directly.
pub data Gap { bytes: Int, missing: u32 }

// How far a writer moves to get from one offset to another.
pub fn distance(from: Int, to: Int, capacity: Capacity) -> Int {
  require 0 <= from < capacity, 0 <= to < capacity
  claim 0 <= result < capacity
  claim from + result == to or from + result == to + capacity

  if from <= to { to - from } else { to + capacity - from }
}

// The offset just past a record.
pub fn end_of(record: Record, capacity: Capacity) -> Int {
  claim if marks.fits(record, capacity) { result == marks.end_of(record, capacity) }

  (record.offset + record.size()) % capacity
}

pub fn gap_between(older: Record, newer: Record, capacity: Capacity) -> Gap {
  proved require newer.offset < capacity

  Gap {
    bytes: distance(end_of(older, capacity), newer.offset, capacity),
    missing: newer.sequence -% older.sequence -% 1,
  }
}

// How many records the gaps between two places in a lap have lost in all. It goes by the sequence
// numbers, which wrap, since visiting the gaps would take a pass over the lap.
pub fn lost_between(lap: [Record], older: Int, newer: Int) -> u32 {
  proved require 0 <= older < lap.size and 0 <= newer < lap.size

  lap[newer].sequence -% lap[older].sequence -% u32.wrap(newer - older)
}

// Whether the missing records could have filled exactly these bytes.
fn Gap.is_possible(self, capacity: Capacity) -> Bool {
  Int(@missing) * records.min_length <= @bytes <= Int(@missing) * records.largest_size(capacity)
}

// Whether less than a lap separates two records, by the writer's own count of its wraps.
fn is_within_a_lap(older: Record, newer: Record) -> Bool {
  newer.lap -% older.lap == if older.offset < newer.offset { 0 } else { 1 }
}

// The bytes between two records, if they can be neighbors in one lap. Whether the ring has room for
// the rest of that lap too is up to the caller.
fn space_in_lap(older: Record, newer: Record, capacity: Capacity) -> Int? {
  proved require newer.offset < capacity

  if newer.session != older.session { return none }
  gap = gap_between(older, newer, capacity)
  if gap.is_possible(capacity) and is_within_a_lap(older, newer) { gap.bytes } else { none }
}

// Whether the laps are separate stretches of a list of `size` records, from first to last.
pub spec fn are_in_order(laps: [Lap], size: Int) -> Bool {
  every i in 0..laps.size {
    laps[i].to <= size and every j in 0..i { laps[j].to <= laps[i].from }
  }
}

// How many records were written after this one, if the newest has that sequence number.
pub spec fn age(record: Record, newest: u32) -> Int { newest -% record.sequence }

// Whether all of a session's records are less than half of the sequence numbers behind `newest`.
pub spec fn are_behind(found: [Record], session: u32, newest: u32) -> Bool {
  every record in found {
    if record.session == session { age(record, newest) < 1 << 31 }
  }
}

// Whether each session's records are together.
pub spec fn is_grouped(found: [Record]) -> Bool {
  found.sorted((a, b) => group_of(a) < group_of(b))
}

pub spec fn group_of(record: Record) -> Int { Int(i32.wrap(record.session)) }

// Whether a session's records among the first `count` run from the oldest to the newest.
pub spec fn is_oldest_first(found: [Record], count: Int, session: u32, newest: u32) -> Bool {
  every i in 1..min(count, found.size) {
    if found[i - 1].session == session and found[i].session == session {
      age(found[i - 1], newest) >= age(found[i], newest)
    }
  }
}

// Whether the writer went straight from one record to the other.
pub spec fn is_next(older: Record, newer: Record, capacity: Int) -> Bool {
  newer.session == older.session
    and newer.sequence == older.sequence +% 1
    and newer.offset == marks.end_of(older, capacity)
    and marks.is_in_lap_of(older, newer)
}

// Whether a lap ends with its session's last record, and goes back past every record that was
// written directly before one of its own, as long as the ring has room.
pub spec fn is_last_lap(found: [Record], lap: Lap, capacity: Int) -> Bool {
  is_lap(found, lap.from, lap.to, capacity)
    and lap.size == marks.depth(found[lap.from], found[lap.to - 1], capacity)
    and (lap.to == found.size or found[lap.to].session != found[lap.from].session)
    and (lap.from == 0
      or not is_next(found[lap.from - 1], found[lap.from], capacity)
      or lap.size + marks.padded(found[lap.from - 1].length) > capacity)
    and every i in lap.from + 1..lap.to { has_room(found[i - 1], found[i], capacity) }
}

// Whether the records `from..to` are of one lap, and each gap is the size of what it may have lost.
pub spec fn is_lap(found: [Record], from: Int, to: Int, capacity: Int) -> Bool {
  marks.is_one_lap(found, from, to, capacity)
    and every i in from + 1..to { marks.is_gap_possible(found[i - 1], found[i], capacity) }
}

// Whether the record before `to` is the last of its session.
pub spec fn ends_session(found: [Record], to: Int) -> Bool {
  0 < to <= found.size and (to == found.size or found[to].session != found[to - 1].session)
}

// Whether the records are grouped by session, and these are the last laps of all the sessions.
pub spec fn are_last_laps(found: [Record], last_laps: [Lap], capacity: Int) -> Bool {
  marks.all_fit(found, capacity)
    and is_grouped(found)
    and are_in_order(last_laps, found.size)
    and (every lap in last_laps { is_last_lap(found, lap, capacity) })
    and every record in found {
      any lap in last_laps { found[lap.from].session == record.session }
    }
}

// A session's records all lie between the end of the lap before and the end of its own.
pub proof fn session_lies_between(found: [Record], last_laps: [Lap], i: Size, capacity: Int) {
  require are_last_laps(found, last_laps, capacity), i < last_laps.size
  claim every at, record in found {
    if record.session == found[last_laps[i].to - 1].session {
      at < last_laps[i].to and (i == 0 or last_laps[i - 1].to <= at)
    }
  }

  prove ends_session(found, last_laps[i].to)
  prove if i > 0 { ends_session(found, last_laps[i - 1].to) }
  prove if i > 0 {
    group_of(found[last_laps[i - 1].to - 1]) < group_of(found[last_laps[i - 1].to])
  }
}

pub proof fn each_session_has_a_lap(found: [Record], last_laps: [Lap], capacity: Int) {
  require are_last_laps(found, last_laps, capacity)
  claim every at in 0..found.size {
    if ends_session(found, at + 1) {
      any lap in last_laps {
        lap.to == at + 1 and found[lap.from].session == found[at].session
      }
    }
  }

  prove every to in 1..found.size {
    if ends_session(found, to) {
      every later in to..found.size { group_of(found[to - 1]) < group_of(found[later]) }
    }
  }
}

// Whether the ring could hold the records that are missing between these two.
pub spec fn has_room(older: Record, newer: Record, capacity: Int) -> Bool {
  28 * Int(newer.sequence -% older.sequence -% 1) < capacity
}

// Groups the records by session, each from oldest to newest, and returns every session's last lap.
pub fn arrange(edit found: [Record], capacity: Capacity) -> List<Lap> {
  proved require marks.all_fit(found, capacity)
  claim is_permutation(found, old found) and is_grouped(found)
  claim every lap in result { is_last_lap(found, lap, capacity) }
  claim every record in found {
    any lap in result { found[lap.from].session == record.session }
  }

  claim every session: u32 {
    every newest: u32 {
      if are_behind(old found, session, newest) {
        is_oldest_first(found, found.size, session, newest)
      }
    }
  }

  claim are_in_order(result, found.size) and result.is_empty() == found.is_empty()

  found.sort_by_int(record => (Int(i32.wrap(record.session)) << 32) + Int(record.sequence))

  var laps = List<Lap>(), from = 0
  while from < found.size {
    invariant 0 <= from <= found.size and is_permutation(found, old found)
    invariant are_in_order(laps, from) and laps.is_empty() == (from == 0)
    invariant marks.all_fit(found, capacity)
    invariant is_grouped(found)
    invariant from == 0 or from == found.size or group_of(found[from - 1]) < group_of(found[from])
    invariant every i in from..found.size {
      every j in from..i {
        if found[j].session == found[i].session { found[j].sequence <= found[i].sequence }
      }
    }

    invariant every lap in laps { is_last_lap(found, lap, capacity) }
    invariant every i in 0..from {
      any lap in laps { found[lap.from].session == found[i].session }
    }

    invariant every session: u32 {
      every newest: u32 {
        if are_behind(old found, session, newest) { is_oldest_first(found, from, session, newest) }
      }
    }

    session = found[from].session
    size = found[from..].find_where(record => record.session != session) else (found.size - from)
    spec earlier = copy found
    unwrap_sequence(edit found[from..from + size])
    spec group = found[from..from + size]
    prove every record in group { record.session == session and (old found).has(record) }
    prove every i in 0..from { found[i] == earlier[i] and found[i].session != session }
    prove every newest: u32 {
      if are_behind(old found, session, newest) {
        every i in from + 1..from + size { age(found[i - 1], newest) >= age(found[i], newest) }
      }
    } by {
      prove every record in earlier[from..from + size] { age(record, newest) < 1 << 31 }
      prove every record in group { age(record, newest) < 1 << 31 }
      prove every i in 1..size { age(group[i - 1], newest) >= age(group[i], newest) }
    }

    laps.push(last_lap(found, from, from + size, capacity))
    from += size
  }

  laps
}

// Sequence numbers go round a circle, so the oldest record is the one after the widest jump.
fn unwrap_sequence(edit sorted: [Record]) {
  proved require sorted.size > 0 and sorted.sorted((a, b) => a.sequence < b.sequence)
  claim is_permutation(sorted, old sorted)
  claim every newest: u32 {
    if every record in sorted { age(record, newest) < 1 << 31 } {
      every i in 1..sorted.size { age(sorted[i - 1], newest) >= age(sorted[i], newest) }
    }
  }

  var oldest = 0, widest = sorted[0].sequence -% sorted[sorted.size - 1].sequence
  for i in 1..sorted.size {
    invariant 0 <= oldest < i
    invariant widest
      == sorted[oldest].sequence
        -% sorted[if oldest == 0 { sorted.size - 1 } else { oldest - 1 }].sequence
    invariant widest >= sorted[0].sequence -% sorted[sorted.size - 1].sequence
    invariant every j in 1..i { widest >= sorted[j].sequence - sorted[j - 1].sequence }

    jump = sorted[i].sequence - sorted[i - 1].sequence
    if jump > widest { (oldest, widest) = (i, jump) }
  }

  prove every newest: u32 {
    if every record in sorted { age(record, newest) < 1 << 31 } {
      (every i in 1..sorted.size {
        i == oldest or age(sorted[i - 1], newest) >= age(sorted[i], newest)
      }) and (oldest == 0 or age(sorted[sorted.size - 1], newest) >= age(sorted[0], newest))
    }
  }

  if oldest == 0 { return }
  sorted[..oldest].reverse()
  sorted[oldest..].reverse()
  sorted.reverse()
  prove sorted == (old sorted)[oldest..] + (old sorted)[..oldest]
}

// Walks back from a session's newest record for as long as the lengths agree with the sequence
// numbers and the records fit in the ring together.
fn last_lap(ordered: [Record], from: Size, to: Size, capacity: Capacity) -> Lap {
  require from < to <= ordered.size
  proved require marks.all_fit(ordered, capacity)
  proved require every i in from..to { ordered[i].session == ordered[from].session }
  claim from <= result.from and result.to == to
  claim is_lap(ordered, result.from, to, capacity)
  claim result.size == marks.depth(ordered[result.from], ordered[to - 1], capacity)
  claim every i in result.from + 1..to { has_room(ordered[i - 1], ordered[i], capacity) }
  claim result.from == from
    or not is_next(ordered[result.from - 1], ordered[result.from], capacity)
    or result.size + marks.padded(ordered[result.from - 1].length) > capacity

  // Neighbors in a lap have consecutive numbers if they touch, and otherwise have room between
  // them for every record that's missing. They're never a lap or more apart.
  claim every i in result.from + 1..to {
    gap_between(ordered[i - 1], ordered[i], capacity).is_possible(capacity)
      and is_within_a_lap(ordered[i - 1], ordered[i])
  }

  var oldest = to - 1, size = ordered[oldest].size()
  while oldest > from {
    invariant from <= oldest < to and is_lap(ordered, oldest, to, capacity)
    invariant size == marks.depth(ordered[oldest], ordered[to - 1], capacity)

    older = ordered[oldest - 1]
    space = space_in_lap(older, ordered[oldest], capacity) else break
    if size + space + older.size() > capacity { break }
    size += space + older.size()
    oldest -= 1
  }

  Lap { from: oldest, to, size }
}

// Walks on from a record as `last_lap` walks back, and returns where the lap that it begins ends.
// It goes the other way because the tail gives a lap's start, where a session gives only its end.
pub fn end_of_lap(ordered: [Record], from: Size, capacity: Capacity) -> Size {
  proved require from < ordered.size and marks.all_fit(ordered, capacity)
  claim from < result <= ordered.size
  claim every to in from + 1..=ordered.size {
    is_lap(ordered, from, to, capacity) == (to <= result)
  }

  var to = from + 1, size = ordered[from].size()
  while to < ordered.size {
    invariant from < to <= ordered.size and is_lap(ordered, from, to, capacity)
    invariant size == marks.depth(ordered[from], ordered[to - 1], capacity)

    proof when_a_lap_grows(ordered, from, to, capacity)
    (older, newer) = (ordered[to - 1], ordered[to])
    space = space_in_lap(older, newer, capacity) else break
    if size + space + newer.size() > capacity { break }
    prove marks.depth(older, newer, capacity) == older.size() + space + newer.size()
    size += space + newer.size()
    to += 1
  }

  proof has_one_end(ordered, from, to, capacity)
  to
}

// Whether a lap can take the next record depends only on its last one, and on the room that's left.
proof fn when_a_lap_grows(found: [Record], from: Size, to: Size, capacity: Capacity) {
  require marks.all_fit(found, capacity), is_lap(found, from, to, capacity), to < found.size
  claim is_lap(found, from, to + 1, capacity)
    == (found[to].session == found[to - 1].session
      and marks.is_gap_possible(found[to - 1], found[to], capacity)
      and marks.is_in_lap_of(found[to - 1], found[to])
      and marks.depth(found[from], found[to - 1], capacity)
          + marks.depth(found[to - 1], found[to], capacity)
          - marks.padded(found[to - 1].length)
        <= capacity
      and marks.depth(found[to - 1], found[to], capacity)
        >= marks.padded(found[to - 1].length) + marks.padded(found[to].length))

  depths_fall(found, from, to, capacity)
  if is_lap(found, from, to + 1, capacity) { depths_fall(found, from, to + 1, capacity) }
}

// Each record of a lap ends before any later one begins.
proof fn depths_fall(found: [Record], from: Size, to: Size, capacity: Capacity) {
  require marks.all_fit(found, capacity), marks.is_one_lap(found, from, to, capacity)
  claim every i in from..to {
    every j in i + 1..to {
      marks.depth(found[i], found[to - 1], capacity) - marks.padded(found[i].length)
        >= marks.depth(found[j], found[to - 1], capacity)
    }
  }
}

// A lap that can't take the next record can't take any later ones.
proof fn has_one_end(found: [Record], from: Size, to: Size, capacity: Capacity) {
  require marks.all_fit(found, capacity), is_lap(found, from, to, capacity)
  require not is_lap(found, from, to + 1, capacity)
  claim every end in from + 1..=found.size { is_lap(found, from, end, capacity) == (end <= to) }

  part_is_a_lap(found, from, to, capacity)
  prove every end in to + 1..=found.size {
    if is_lap(found, from, end, capacity) { is_lap(found, from, to + 1, capacity) }
  } by {
    part_is_a_lap(found, from, end, capacity)
  }
}

// No lap runs past the end of a last lap, and one that begins inside it runs just that far.
pub proof fn ends_with_its_session(found: [Record], lap: Lap, from: Size, capacity: Capacity) {
  require marks.all_fit(found, capacity), is_last_lap(found, lap, capacity), from < lap.to
  claim every to in from + 1..=found.size {
    if is_lap(found, from, to, capacity) {
      to <= lap.to and (from < lap.from or to == lap.to or is_lap(found, from, to + 1, capacity))
    }
  }

  part_is_a_lap(found, lap.from, lap.to, capacity)
}

// Any stretch of a lap is a lap too.
pub proof fn part_is_a_lap(found: [Record], from: Size, to: Size, capacity: Capacity) {
  require marks.all_fit(found, capacity), is_lap(found, from, to, capacity)
  claim every first in from..to {
    every end in first + 1..=to { is_lap(found, first, end, capacity) }
  }

  depths_fall(found, from, to, capacity)
}

// For each lap, whether another session's first record lies just where it ends.
pub fn are_followed(ordered: [Record], last_laps: [Lap], capacity: Capacity) -> List<Bool> {
  proved require are_in_order(last_laps, ordered.size)
  claim result.size == last_laps.size
  claim every i, lap in last_laps {
    if result[i] and marks.all_fit(ordered, capacity) {
      marks.is_followed(ordered[lap.to - 1], ordered, capacity)
    }
  }

  var first_records = Map<Int, u32>()
  for record in ordered {
    invariant every offset, session in first_records {
      any first in ordered {
        first.sequence == 0 and first.offset == offset and first.session == session
      }
    }

    if record.sequence == 0 { first_records[record.offset] = record.session }
  }

  last_laps.map(lap => {
    newest = ordered[lap.to - 1]
    first_records.get(end_of(newest, capacity)) is some(session) and session != newest.session
  })
}
