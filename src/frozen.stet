// Recognizes a ring that's just as its writers would have left it. Old records can line up with a
// pointer by chance, and mustn't be put to a vote against a reading that accounts for the ring.
must only panic explicitly

import ./laps { Lap }
import ./layout { Header }
import ./marks
import ./readings { Reading }
import ./records { Record }
import ./reservations { is_restarting, reserved_after }
import ./voting

// The candidates on which the ring is undamaged.
pub fn fitting_readings(
  header: Header,
  ordered: [Record],
  last_laps: [Lap],
  candidates: [Reading],
) -> List<Reading> {
  proved require laps.are_in_order(last_laps, ordered.size)
  proved require readings.are_in_order(candidates, ordered.size)
  claim readings.are_in_order(result, ordered.size)
  claim every reading in result { candidates.has(reading) }
  claim every lap in last_laps {
    if is_at_rest(header, ordered, lap)
        and voting.are_candidates(header, ordered, last_laps, candidates) {
      result.size == 1 and result[0].from == lap.from and result[0].to == lap.to
    }
  }

  is_followed = laps.are_followed(ordered, last_laps, header.capacity)

  // A head at the end of what may be the newest session needs no reservation to explain it.
  var is_head_taken = false
  for i, lap in last_laps {
    if not is_followed[i] and reserved_after(header, ordered[lap.to - 1]) == 0 {
      is_head_taken = true
    }
  }

  var discarded = Set<Int>()
  for i, lap in last_laps {
    invariant every earlier in last_laps[..i] {
      not (is_at_rest(header, ordered, earlier)
        and voting.are_candidates(header, ordered, last_laps, candidates))
    }

    reserved = reserved_after(header, ordered[lap.to - 1]) else continue
    if not is_whole(header, ordered, lap, reserved) { continue }
    is_contested = reserved > 0 and is_head_taken
    if is_followed[i] and is_contested { continue }
    if both_pointers_fit(candidates, lap) is some(reading) { return [reading] }
    if is_followed[i] or is_contested { continue }
    if looks_discarded(header, ordered, lap) { _ = discarded.add(lap.from) }
  }

  candidates.filter(reading => discarded.has(reading.from))
}

// Whether a new session's first write may just have discarded this lap. Unlike `check_tail`, this
// also asks that the lap is whole, since the answer can make it a timeline without a vote.
pub fn looks_discarded(header: Header, ordered: [Record], lap: Lap) -> Bool {
  proved require lap.to <= ordered.size

  newest = ordered[lap.to - 1]
  is_restarting(header, newest)
    and reserved_after(header, newest) is some(reserved)
    and is_whole(header, ordered, lap, reserved)
}

pub fn discarded_laps(header: Header, ordered: [Record], last_laps: [Lap]) -> List<Lap> {
  proved require laps.are_in_order(last_laps, ordered.size)
  claim every lap in result { last_laps.has(lap) and looks_discarded(header, ordered, lap) }

  last_laps.filter(lap => looks_discarded(header, ordered, lap))
}

// The head's reading of a lap that the tail is in too. They differ while a writer is between moving
// one and the other, and it has overwritten nothing yet.
fn both_pointers_fit(candidates: [Reading], lap: Lap) -> Reading? {
  if not candidates.any(reading => reading.to == lap.to and reading.votes.tail) { return none }
  candidates.first_where(reading => reading.to == lap.to and reading.votes.head)
}

// A writer only gives up a record to make room. So the current lap goes back to its session's first
// record, or else leaves less than a record's space unused, beyond what's reserved.
fn is_whole(header: Header, ordered: [Record], lap: Lap, reserved: Size) -> Bool {
  proved require lap.to <= ordered.size

  ordered[lap.from].sequence == 0
    or header.capacity - lap.size - reserved < records.largest_size(header.capacity)
}

// The rest of this file is for claims, and never runs.

// Whether the pointers are at the two ends of a whole lap, and the tail is at no other record.
pub spec fn is_at_rest(header: Header, ordered: [Record], lap: Lap) -> Bool {
  lap.to <= ordered.size
    and marks.fits(ordered[lap.to - 1], header.capacity)
    and ordered[lap.to - 1].offset % 4 == 0
    and header.head == marks.end_of(ordered[lap.to - 1], header.capacity)
    and (every i, record in ordered { (record.offset == header.tail) == (i == lap.from) })
    and (ordered[lap.from].sequence == 0
      or header.capacity - lap.size < min(1024, header.capacity / 16 * 4))
}
