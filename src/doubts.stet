// Says what makes a ring doubtful. That decides the last line's count and the exit code, whichever
// of the ring's lines are shown.
must only panic explicitly

import ./laps
import ./layout { Header }
import ./pointers
import ./readings { Reading }
import ./records { Ring }
import ./recovery { Recovery }

// Each of these doubts has a line with a ? in the full report. Leftovers are no doubt, since an
// undamaged ring has them after a restart.
pub fn is_doubtful(ring: Ring, recovered: Recovery) -> Bool {
  proved require recovered.is_of(ring)

  if ring.header.is_damaged or ring.is_cut_off() { return true }

  // Any further reading makes a tie, which puts the first one's end in doubt.
  reading = recovered.readings.first() else return not looks_unused(ring.header)
  timeline = recovered.timeline(reading)
  is_end_in_doubt(ring, recovered, reading)
    or not reading.votes.tail
    or laps.lost_between(timeline, 0, timeline.size - 1) > 0
    or timeline.any(record => record.state is not :committed)
}

// Whether records may have been written after the last of this reading.
pub fn is_end_in_doubt(ring: Ring, recovered: Recovery, reading: Reading) -> Bool {
  proved require recovered.readings.has(reading)

  recovered.readings.size > 1
    or not recovered.disputed.is_empty()
    or not pointers.is_head_confirmed(ring.header, recovered.records[reading.to - 1])
}

fn looks_unused(header: Header) -> Bool {
  pointers.check_unused(header.tail, header.capacity) is :confirmed
    and pointers.check_unused(header.head, header.capacity) is :confirmed
}
