// Says what a head or a tail points to, measured against a recovered timeline.
must only panic explicitly

import ./laps { distance, end_of }
import ./layout { Capacity, Header }
import ./marks
import ./readings { Votes }
import ./records { Record }
import ./reservations { is_position, is_restarting, released_count, reserved_after }

// The numbers are sequence numbers, apart from that of `reserving`, which is in bytes.
pub type Verdict =
  | confirmed
  | reserving(Int)  // The head is past space that a writer had taken, and not yet written.
  | may_be_moving   // A writer that holds the lock could have just put it there.
  | impossible      // It's outside the ring, or not a multiple of 4.
  | at_record(u32)
  | inside_record(u32)
  | at_no_record

// Whether a writer could ever leave a pointer there.
pub spec fn is_legal(pointer: u32, capacity: Int) -> Bool {
  pointer < capacity and pointer % 4 == 0
}

pub fn check_tail(header: Header, timeline: [Record], votes: Votes) -> Verdict {
  require not timeline.is_empty()
  proved require marks.all_fit(timeline, header.capacity)
  claim if is_legal(header.tail, header.capacity) { result is not :impossible }
  claim (result is :confirmed) == votes.tail

  if votes.tail { return :confirmed }

  // This only excuses the tail, and chooses no timeline. So it holds even if the lap isn't whole.
  if is_restarting(header, timeline[timeline.size - 1]) { return :may_be_moving }
  if released_count(header, timeline) is not none { return :may_be_moving }
  locate(header.tail, timeline, header.capacity)
}

// The head's vote isn't enough, as the tail's is, since it may be past a record that's lost.
pub fn is_head_confirmed(header: Header, newest: Record) -> Bool {
  header.head == end_of(newest, header.capacity)
}

pub fn check_head(header: Header, timeline: [Record], votes: Votes) -> Verdict {
  require not timeline.is_empty()
  proved require marks.all_fit(timeline, header.capacity)
  proved require not votes.head or header.head < header.capacity
  claim if is_legal(header.head, header.capacity) { result is not :impossible }

  newest = timeline[timeline.size - 1]
  if is_head_confirmed(header, newest) { return :confirmed }
  if votes.head {
    return :reserving(distance(end_of(newest, header.capacity), header.head, header.capacity))
  }

  // A reservation that the tail doesn't agree with gets no vote, but it may be a new session's.
  if reserved_after(header, newest) is not none { return :may_be_moving }
  locate(header.head, timeline, header.capacity)
}

// Both pointers of a ring that was never written to are 0.
pub fn check_unused(pointer: u32, capacity: Capacity) -> Verdict {
  claim if is_legal(pointer, capacity) { result is not :impossible }

  if pointer == 0 { :confirmed } else { locate(pointer, [], capacity) }
}

fn locate(pointer: u32, timeline: [Record], capacity: Capacity) -> Verdict {
  proved require marks.all_fit(timeline, capacity)

  if not is_position(pointer, capacity) { return :impossible }
  for record in timeline {
    depth = distance(record.offset, pointer, capacity)
    if depth == 0 { return :at_record(record.sequence) }
    if depth < record.size() { return :inside_record(record.sequence) }
  }

  :at_no_record
}
