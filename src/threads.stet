// Splits a timeline by thread, and says how far each thread's last record can be trusted.
must only panic explicitly

import ./laps
import ./layout { Capacity }
import ./marks
import ./records { Micros, Record }

// One thread's part in a timeline.
pub data Block {
  thread: u16,
  places: List<Int>,    // Where its records are in the timeline, oldest first.
  silence: Micros,      // From its last record to the timeline's greatest time.
  may_have_more: Bool,  // Whether it may have written another record after those.
} where places.size > 0

pub fn Block.last_place(self) -> Int { @places[@places.size - 1] }

// Returns a block for each thread, in the order of their last records. `is_end_in_doubt` says that
// records may have been written after the timeline's last.
pub fn blocks(timeline: [Record], capacity: Capacity, is_end_in_doubt: Bool) -> List<Block> {
  proved require marks.all_fit(timeline, capacity)

  latest = timeline.max_by(record => record.micros) else return []
  unbroken = unbroken_from(timeline, capacity)
  by_thread = List.filled_by(timeline.size, at => at).group_by(at => timeline[at].thread)

  var all = List<Block>()
  for at, record in timeline {
    places = by_thread.get(record.thread) else panic("every record is in a group")
    if places.last() != at { continue }
    all.push(Block {
      thread: record.thread,
      places,
      silence: latest.micros - record.micros,
      may_have_more: is_end_in_doubt or at < unbroken,
    })
  }

  all
}

// The place of the record that follows the last gap, or 0 if there's no gap.
fn unbroken_from(timeline: [Record], capacity: Capacity) -> Int {
  proved require marks.all_fit(timeline, capacity)

  for at in reverse 1..timeline.size {
    if laps.gap_between(timeline[at - 1], timeline[at], capacity).missing > 0 { return at }
  }

  0
}

// How many records the gaps between two places have lost in all. It goes by the sequence numbers,
// which wrap, since visiting the gaps would take a pass over the timeline for each thread.
pub fn lost_between(timeline: [Record], older: Int, newer: Int) -> u32 {
  proved require 0 <= older < timeline.size and 0 <= newer < timeline.size

  timeline[newer].sequence -% timeline[older].sequence -% u32.wrap(newer - older)
}
