// Splits a timeline by thread, chooses the records that each block shows, and says how far a
// thread's last record can be trusted.
must only panic explicitly

import ./laps
import ./layout { Capacity }
import ./marks
import ./records { Micros, Record, Ring }

pub type RecordCount = Int where it >= 1, "must be 1 or more"

// A block shows its thread's `last` records that match `text`. No thread is ruled out by `only` if
// that's empty.
pub data Selection { last: RecordCount, only: Set<u16> = Set(), text: List<u8> = [] }

// One thread's part in a timeline.
pub data Block {
  thread: u16,
  places: List<Int>,    // Where its records are in the timeline, oldest first.
  silence: Micros,      // From its last record to the timeline's greatest time.
  may_have_more: Bool,  // Whether it may have written another record after those.
} where places.size > 0

pub fn Block.last_place(self) -> Int { @places[@places.size - 1] }

// Whether the sequence numbers skip any record after this place.
pub spec fn has_gap_after(timeline: [Record], place: Int) -> Bool {
  any at in 1..timeline.size {
    at > place and timeline[at].sequence != timeline[at - 1].sequence +% 1
  }
}

// Whether the block has exactly its thread's records, in the timeline's order.
pub spec fn Block.is_of(self, timeline: [Record]) -> Bool {
  are_places_of(@thread, @places, timeline)
}

pub spec fn are_places_of(thread: u16, places: [Int], timeline: [Record]) -> Bool {
  (every at in places { 0 <= at < timeline.size and timeline[at].thread == thread })
    and (every at, record in timeline { record.thread != thread or places.has(at) })
    and every i in 0..places.size {
      every j in 0..i { places[j] < places[i] }
    }
}

// Returns a block for each thread, in the order of their last records. `is_end_in_doubt` says that
// records may have been written after the timeline's last.
pub fn blocks(timeline: [Record], capacity: Capacity, is_end_in_doubt: Bool) -> List<Block> {
  proved require marks.all_fit(timeline, capacity)
  claim never panics
  claim terminates

  // Each thread has one block, with exactly its records, and they're in order.
  claim every block in result { block.is_of(timeline) }
  claim every record in timeline {
    any block in result { block.thread == record.thread }
  }

  claim every i in 1..result.size { result[i - 1].last_place() < result[i].last_place() }

  claim every block in result {
    block.may_have_more == (is_end_in_doubt or has_gap_after(timeline, block.last_place()))
  }

  latest = timeline.max_by(record => record.micros) else return []
  unbroken = unbroken_from(timeline, capacity)
  by_thread = places_by_thread(timeline)

  var all = List<Block>()
  for at, record in timeline {
    invariant every block in all { block.last_place() < at }
    invariant every thread, own in by_thread {
      if own.last() is some(last) and last < at {
        any block in all { block.thread == thread }
      }
    }

    places = by_thread.get(record.thread) else panic("every record is in a group")
    if places.last() != at { continue }
    all.push(Block {
      thread: record.thread,
      places,
      silence: latest.micros - record.micros,
      may_have_more: is_end_in_doubt or at < unbroken,
    })
  }

  all
}

fn places_by_thread(timeline: [Record]) -> Map<u16, List<Int>> {
  claim every record in timeline { result.has(record.thread) }
  claim every thread, places in result { are_places_of(thread, places, timeline) }

  var by_thread = Map<u16, List<Int>>()
  for at, record in timeline {
    invariant every done in timeline[..at] { by_thread.has(done.thread) }
    invariant every thread, places in by_thread { are_places_of(thread, places, timeline[..at]) }

    by_thread.get_or_insert(record.thread, []).push(at)
  }

  by_thread
}

// The place of the record that follows the last gap, or 0 if there's no gap.
fn unbroken_from(timeline: [Record], capacity: Capacity) -> Int {
  proved require marks.all_fit(timeline, capacity)
  claim every place in 0..timeline.size { (place < result) == has_gap_after(timeline, place) }

  for at in reverse 1..timeline.size {
    if laps.gap_between(timeline[at - 1], timeline[at], capacity).missing > 0 { return at }
  }

  0
}

// The places of a thread's last matching records, oldest first. If there are any, its very last
// record is shown too, matching or not, so that no other can be taken for its last.
pub fn places_to_show(
  ring: Ring,
  timeline: [Record],
  block: Block,
  selection: Selection,
) -> List<Int> {
  proved require marks.are_in(ring, timeline)
  proved require block.is_of(timeline)
  claim result.is_empty()
    == every at in block.places { not marks.matches(ring, timeline[at], selection.text) }
  claim result.is_empty() or result.last() == block.last_place()
  claim every at in result { block.places.has(at) }

  var shown = List<Int>()
  for at in reverse block.places {
    if shown.size == selection.last { break }
    if ring.matches(timeline[at], selection.text) { shown.push(at) }
  }

  shown.reverse()
  if shown.last() is some(at) and at != block.last_place() { shown.push(block.last_place()) }
  shown
}
