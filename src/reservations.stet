// Works out where a writer could have left the pointers, by steps 1 and 2 of LAYOUT.md.
must only panic explicitly

import ./laps { distance, end_of }
import ./layout { Capacity, Header }
import ./marks
import ./records { Record }

pub fn is_position(pointer: u32, capacity: Capacity) -> Bool {
  pointer < capacity and pointer % 4 == 0
}

// The bytes from a record's end to the head, if that's none at all or the size of one record. A
// writer reserves one record's space at a time.
pub fn reserved_after(header: Header, newest: Record) -> Size? {
  capacity = header.capacity
  if not is_position(header.head, capacity) { return none }
  size = distance(end_of(newest, capacity), header.head, capacity)
  is_record_size = records.min_length <= size <= records.largest_size(capacity)
  if size == 0 or is_record_size { size } else { none }
}

// Whether the pointers are as a new session's first write would leave them after this record. It
// moves the tail to the record's end, and then reserves.
pub fn is_restarting(header: Header, newest: Record) -> Bool {
  header.tail == end_of(newest, header.capacity) and reserved_after(header, newest) is not none
}

// Whether the head is where a writer would have left it, if `start` is the oldest record it holds.
// This asks more than `reserved_after`, since the head is to vote for one start in the lap: the
// writer first moves the tail just clear of its reservation, so the tail has to agree.
pub fn head_supports(header: Header, lap: [Record], start: Size) -> Bool {
  proved require start < lap.size and marks.all_fit(lap, header.capacity)

  reserved = reserved_after(header, lap[lap.size - 1]) else return false
  if reserved == 0 { return start == 0 }
  header.tail == lap[start].offset
    and reserved <= room_before(lap, start, header.capacity)
    and (start == 0 or room_before(lap, start - 1, header.capacity) < reserved)
}

// How many of a lap's records the tail has passed, if a writer could have moved it there to make
// room for one more record. A tail that's further on than that can only be wrong.
pub fn released_count(header: Header, lap: [Record]) -> Size? {
  proved require marks.all_fit(lap, header.capacity)

  count = try lap.find_where(record => record.offset == header.tail)
  if count == 0 { return none }
  room = room_before(lap, count - 1, header.capacity)
  if room < records.largest_size(header.capacity) { count } else { none }
}

// The bytes from the end of a lap's newest record to the start of the one at `index`.
fn room_before(lap: [Record], index: Size, capacity: Capacity) -> Int {
  proved require index < lap.size and lap[index].offset < capacity

  distance(end_of(lap[lap.size - 1], capacity), lap[index].offset, capacity)
}
