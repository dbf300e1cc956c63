// A reading is one way to read a ring: a timeline, and the witnesses that vote for its start.
must only panic explicitly

import ./laps
import ./layout { Header }
import ./marks
import ./records { Record }

pub data Votes { tail: Bool, head: Bool, records: Bool }

pub fn Votes.count(self) -> Int {
  claim result == [@tail, @head, @records].count(vote => vote)

  Int(@tail) + Int(@head) + Int(@records)
}

pub fn Votes.has_both_pointers(self) -> Bool { @tail and @head }

// Its timeline is the records `from..to`.
pub data Reading { from: Size, to: Size, votes: Votes } where from < to

// The rest of this file is for claims, and never runs.

// Readings are in the order of their starts, and none ends before an earlier one. They may overlap.
pub spec fn are_in_order(readings: [Reading], size: Int) -> Bool {
  (every reading in readings { reading.to <= size }) and every i in 0..readings.size {
    every j in 0..i { comes_before(readings[j], readings[i]) }
  }
}

pub spec fn comes_before(first: Reading, second: Reading) -> Bool {
  first.from < second.from and first.to <= second.to
}

pub spec fn is_in_a_reading(readings: [Reading], index: Int) -> Bool {
  any reading in readings { reading.from <= index < reading.to }
}

// Whether the pointers are as a writer would have left them while it held the records `from..to`,
// and perhaps a reservation. The records on either side of them don't belong in that lap.
pub spec fn is_between_pointers(header: Header, ordered: [Record], from: Int, to: Int) -> Bool {
  capacity = header.capacity
  if not laps.is_lap(ordered, from, to, capacity) { return false }
  newest = ordered[to - 1]
  end = marks.end_of(newest, capacity)
  reserved = Int(header.head) - end + if header.head < end { capacity } else { 0 }
  header.tail == ordered[from].offset
    and header.head < capacity
    and header.head % 4 == 0
    and (reserved == 0 or 28 <= reserved <= min(1024, capacity / 16 * 4))
    and marks.depth(ordered[from], newest, capacity) + reserved <= capacity
    and not laps.is_lap(ordered, from, to + 1, capacity)
    and not (laps.is_lap(ordered, from - 1, to, capacity)
      and marks.depth(ordered[from - 1], newest, capacity) + reserved <= capacity)
}

pub spec fn has_both_votes(readings: [Reading], from: Int, to: Int) -> Bool {
  any reading in readings {
    reading.from == from and reading.to == to and reading.votes.tail and reading.votes.head
  }
}
