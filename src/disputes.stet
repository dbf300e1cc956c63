// Decides which sessions are disputed: they have no timeline, but may be the current one.
must only panic explicitly

import bitset { BitSet }
import ./frozen
import ./laps { Lap }
import ./layout { Capacity, Header }
import ./marks
import ./overlaps
import ./readings { Reading, are_in_order }
import ./records { Record }
import ./voting { are_candidates }

// Returns them in the order of their records. Every reason for a dispute is here, as it is in rule
// 13 of NOTES.md.
pub fn disputed_sessions(
  header: Header,
  ordered: [Record],
  last_laps: [Lap],
  candidates: [Reading],
  chosen: [Reading],
  overlapped: BitSet,
) -> Set<u32> {
  proved require are_in_order(candidates, ordered.size), are_in_order(chosen, ordered.size)
  proved require laps.are_last_laps(ordered, last_laps, header.capacity)
  proved require are_candidates(header, ordered, last_laps, candidates)
  proved require chosen.is_empty() == ordered.is_empty()
  proved require overlaps.are_exactly(overlapped, ordered, header.capacity)
  claim if has_one_showing_through(ordered, chosen, header.capacity) {
    every record in ordered {
      is_shown_or_disputed(record.session, ordered, chosen, result)
    }
  }

  claim every at, newest in ordered {
    if laps.ends_session(ordered, at + 1)
        and marks.may_be_current(newest, ordered, header.capacity) {
      is_shown_or_disputed(newest.session, ordered, chosen, result)
    }
  }

  // However the readings were chosen, no session with as many votes goes unmentioned.
  claim every other in candidates {
    if any reading in chosen { reading.votes.count() <= other.votes.count() } {
      is_shown_or_disputed(ordered[other.from].session, ordered, chosen, result)
    }
  }

  proof laps.each_session_has_a_lap(ordered, last_laps, header.capacity)
  weakest = chosen.min_by(reading => reading.votes.count()) else return Set()
  shown = sessions_of(ordered, chosen)

  // If a timeline may be an old session that shows through, any other could be the current one.
  if may_show_through(ordered, chosen, overlapped) {
    return sessions_of(ordered, candidates).difference(shown)
  }

  favored = sessions_of(ordered, candidates.filter(reading => reading.votes.records))
  are_records_overruled = not favored.has_any(shown)
  discarded = frozen.discarded_laps(header, ordered, last_laps)
  unreplaced = unreplaced_sessions(ordered, last_laps, overlapped, header.capacity)

  disputed = candidates.filter(other => {
    // It has as many votes as a timeline.
    other.votes.count() >= weakest.votes.count()
      // The records favor it and no timeline. If every session seems to be followed by another,
      // they favor none, and leave them all in the running.
      or (are_records_overruled and (other.votes.records or favored.is_empty()))
      // A new session may just have discarded it, and the vote wasn't unanimous.
      or (weakest.votes.count() < 3 and discarded.any(lap => lap.from == other.from))
      // Nothing shows that it was replaced, and all three votes may come from before it began.
      or unreplaced.has(ordered[other.from].session)
  })

  prove every other in candidates {
    if any reading in chosen { reading.votes.count() <= other.votes.count() } {
      disputed.has(other)
    }
  }

  sessions_of(ordered, disputed).difference(shown)
}

// Whether a timeline may be only what a later session has left of an old one.
fn may_show_through(ordered: [Record], chosen: [Reading], overlapped: BitSet) -> Bool {
  proved require are_in_order(chosen, ordered.size)

  if chosen.any(reading => reading.votes.has_both_pointers()) { return false }
  chosen.any(reading => {
    ordered[reading.from..reading.to].all(record => overlapped.has(record.offset))
  })
}

// The sessions that no other follows, and that have a record which overlaps no other session's.
fn unreplaced_sessions(
  ordered: [Record],
  last_laps: [Lap],
  overlapped: BitSet,
  capacity: Capacity,
) -> Set<u32> {
  proved require laps.are_last_laps(ordered, last_laps, capacity)
  proved require overlaps.are_exactly(overlapped, ordered, capacity)
  claim every lap in last_laps {
    if marks.may_be_current(ordered[lap.to - 1], ordered, capacity) {
      result.has(ordered[lap.to - 1].session)
    }
  }

  is_followed = laps.are_followed(ordered, last_laps, capacity)
  var sessions = Set<u32>(), from = 0
  for i, lap in last_laps {
    invariant from == if i == 0 { 0 } else { last_laps[i - 1].to }
    invariant every done in last_laps[..i] {
      if marks.may_be_current(ordered[done.to - 1], ordered, capacity) {
        sessions.has(ordered[done.to - 1].session)
      }
    }

    // These include the records that are too old for the lap.
    own = ordered[from..lap.to]
    proof laps.session_lies_between(ordered, last_laps, i, capacity)
    if not is_followed[i] and own.any(record => not overlapped.has(record.offset)) {
      _ = sessions.add(ordered[lap.to - 1].session)
    }

    from = lap.to
  }

  sessions
}

fn sessions_of(ordered: [Record], readings: [Reading]) -> Set<u32> {
  proved require every reading in readings { reading.to <= ordered.size }
  claim every session: u32 {
    result.has(session) == any reading in readings { ordered[reading.from].session == session }
  }

  Set.of(readings.map(reading => ordered[reading.from].session))
}

// The rest of this file is for claims, and never runs.

// Whether the session has a timeline or is disputed, and not both.
pub spec fn is_shown_or_disputed(
  session: u32,
  ordered: [Record],
  readings: [Reading],
  disputed: Set<u32>,
) -> Bool {
  disputed.has(session) != any reading in readings { ordered[reading.from].session == session }
}

pub spec fn has_one_showing_through(ordered: [Record], readings: [Reading], capacity: Int) -> Bool {
  (every reading in readings { not (reading.votes.tail and reading.votes.head) })
    and any reading in readings {
      every record in ordered[reading.from..reading.to] {
        marks.overlaps_another_session(record, ordered, capacity)
      }
    }
}
