// Says what a head or a tail points to, measured against a recovered timeline.
must only panic explicitly

import ./laps { distance, end_of }
import ./layout { Capacity, Header }
import ./marks
import ./records { Record }
import ./recovery { Votes, is_position, released_count }

// The numbers are sequence numbers, apart from that of `reserving`, which is in bytes.
pub type Verdict =
  | confirmed
  | reserving(Int)  // The head is past space that a writer had taken, and not yet written.
  | may_be_moving   // A writer that holds the lock could have just put it there.
  | impossible      // It's outside the ring, or not a multiple of 4.
  | at_record(u32)
  | inside_record(u32)
  | at_no_record

// Whether a writer could ever leave a pointer there.
pub spec fn is_legal(pointer: u32, capacity: Int) -> Bool {
  pointer < capacity and pointer % 4 == 0
}

pub fn check_tail(header: Header, timeline: [Record], votes: Votes) -> Verdict {
  require not timeline.is_empty()
  proved require marks.all_fit(timeline, header.capacity)
  claim if is_legal(header.tail, header.capacity) { result is not :impossible }

  if votes.tail { return :confirmed }

  // A new session's first write moves the tail to the end of the last one.
  end = end_of(timeline[timeline.size - 1], header.capacity)
  is_restarting = header.tail == end and (header.head == end or is_past_a_record(header, end))
  if is_restarting or released_count(header, timeline) is not none { return :may_be_moving }
  locate(header.tail, timeline, header.capacity)
}

pub fn check_head(header: Header, timeline: [Record], votes: Votes) -> Verdict {
  require not timeline.is_empty()
  proved require marks.all_fit(timeline, header.capacity)
  proved require not votes.head or header.head < header.capacity
  claim if is_legal(header.head, header.capacity) { result is not :impossible }

  end = end_of(timeline[timeline.size - 1], header.capacity)
  if header.head == end { return :confirmed }
  if votes.head {
    return :reserving(distance(end, header.head, header.capacity))
  }

  if is_past_a_record(header, end) { return :may_be_moving }
  locate(header.head, timeline, header.capacity)
}

// Whether one record could fill the space from `end` to the head.
fn is_past_a_record(header: Header, end: Int) -> Bool {
  proved require 0 <= end < header.capacity

  if not is_position(header.head, header.capacity) { return false }
  size = distance(end, header.head, header.capacity)
  records.min_length <= size <= records.largest_size(header.capacity)
}

// Both pointers of a ring that was never written to are 0.
pub fn check_unused(pointer: u32, capacity: Capacity) -> Verdict {
  claim if is_legal(pointer, capacity) { result is not :impossible }

  if pointer == 0 { :confirmed } else { locate(pointer, [], capacity) }
}

fn locate(pointer: u32, timeline: [Record], capacity: Capacity) -> Verdict {
  proved require marks.all_fit(timeline, capacity)

  if not is_position(pointer, capacity) { return :impossible }
  for record in timeline {
    depth = distance(record.offset, pointer, capacity)
    if depth == 0 { return :at_record(record.sequence) }
    if depth < record.size() { return :inside_record(record.sequence) }
  }

  :at_no_record
}
