// Decides where a ring's timeline starts. Unless the ring is just as its writers would have left
// it, the tail, the head and the records each have one vote. Either way, a start that both pointers
// support is kept.
must only panic explicitly

import bitset { BitSet }
import ./choice
import ./frozen
import ./laps { Lap }
import ./layout { Capacity, Header }
import ./marks
import ./overlaps
import ./readings { Reading, are_in_order, has_both_votes, is_between_pointers, is_in_a_reading }
import ./records { Record, Ring }
import ./undamaged
import ./voting { are_candidates }

// `records` has every record that was found, by session and then from oldest to newest. There's
// no reading if there are no records, and more than one if the evidence is tied.
pub type Recovery {
  pub readonly records: List<Record>,
  pub readonly readings: List<Reading>,

  // The sessions that have no reading, but may be the current one.
  pub readonly rivals: Set<u32>,
}
  claim are_in_order(@readings, @records.size)
  claim @readings.is_empty() == @records.is_empty()

pub fn recover(ring: Ring) -> Recovery {
  claim never panics
  claim terminates

  // Whatever the pointers hold, no record is lost, repeated or made up.
  claim is_permutation(result.records, ring.survey())
  claim result.is_of(ring)

  // Whatever the damage, a timeline never mixes sessions or laps.
  claim every reading in result.readings {
    marks.is_one_lap(result.records, reading.from, reading.to, ring.header.capacity)
  }

  // An undamaged ring yields exactly its records, in order, and there's no tie.
  claim every account: undamaged.Account {
    if account.describes(ring) {
      result.readings.size == 1
        and result.records[result.readings[0].from..result.readings[0].to] == account.held
    }
  }

  // A lap that lies between the pointers is a timeline, whatever comes before or after it.
  claim every from in 0..result.records.size {
    every to in from + 1..=result.records.size {
      if is_between_pointers(ring.header, result.records, from, to) {
        has_both_votes(result.readings, from, to)
      }
    }
  }

  // If a timeline may be an old session that shows through, and none has both pointers, each
  // session is either a timeline or a rival.
  claim if has_one_showing_through(result.records, result.readings, ring.header.capacity) {
    every record in result.records {
      is_shown_or_disputed(record.session, result.records, result.readings, result.rivals)
    }
  }

  // Whatever the votes, so is a session that nothing shows to have been replaced.
  claim every at, newest in result.records {
    if laps.ends_session(result.records, at + 1)
        and marks.may_be_current(newest, result.records, ring.header.capacity) {
      is_shown_or_disputed(newest.session, result.records, result.readings, result.rivals)
    }
  }

  var found = ring.survey()
  overlapped = overlaps.between_sessions(found, ring.header.capacity)
  last_laps = laps.arrange(edit found, ring.header.capacity)
  candidates = voting.count_votes(ring.header, found, last_laps)
  winners = choice.choose(ring.header, found, last_laps, candidates)
  readings = choice.with_earlier_lap(ring.header, found, last_laps, winners)

  prove marks.is_survey(ring, found)
  prove every account: undamaged.Account {
    if account.describes(ring) {
      readings.size == 1 and found[readings[0].from..readings[0].to] == account.held
    }
  } by {
    undamaged.has_its_lap(ring, account, ring.survey(), found, last_laps)
  }

  proof overlaps.order_is_ignored(overlapped, ring.survey(), found, ring.header.capacity)
  rivals = disputed_sessions(ring.header, found, last_laps, candidates, readings, overlapped)
  Recovery { records: found, readings, rivals }
}

// The sessions that have no reading but may be the current one, in the order of their records.
fn disputed_sessions(
  header: Header,
  ordered: [Record],
  last_laps: [Lap],
  candidates: [Reading],
  chosen: [Reading],
  overlapped: BitSet,
) -> Set<u32> {
  proved require are_in_order(candidates, ordered.size), are_in_order(chosen, ordered.size)
  proved require laps.are_last_laps(ordered, last_laps, header.capacity)
  proved require are_candidates(header, ordered, last_laps, candidates)
  proved require chosen.is_empty() == ordered.is_empty()
  proved require overlaps.are_exactly(overlapped, ordered, header.capacity)
  claim if has_one_showing_through(ordered, chosen, header.capacity) {
    every record in ordered {
      is_shown_or_disputed(record.session, ordered, chosen, result)
    }
  }

  claim every at, newest in ordered {
    if laps.ends_session(ordered, at + 1)
        and marks.may_be_current(newest, ordered, header.capacity) {
      is_shown_or_disputed(newest.session, ordered, chosen, result)
    }
  }

  proof laps.each_session_has_a_lap(ordered, last_laps, header.capacity)
  if may_show_through(ordered, chosen, overlapped) {
    return sessions_of(ordered, candidates).difference(sessions_of(ordered, chosen))
  }

  discarded = frozen.discarded_laps(header, ordered, last_laps)
  unreplaced = unreplaced_sessions(ordered, last_laps, overlapped, header.capacity)
  rivals_of(ordered, candidates, chosen, discarded, unreplaced)
}

// The sessions that no other follows, and that have a record which overlaps no other session's.
fn unreplaced_sessions(
  ordered: [Record],
  last_laps: [Lap],
  overlapped: BitSet,
  capacity: Capacity,
) -> Set<u32> {
  proved require laps.are_last_laps(ordered, last_laps, capacity)
  proved require overlaps.are_exactly(overlapped, ordered, capacity)
  claim every lap in last_laps {
    if marks.may_be_current(ordered[lap.to - 1], ordered, capacity) {
      result.has(ordered[lap.to - 1].session)
    }
  }

  is_followed = laps.are_followed(ordered, last_laps, capacity)
  var sessions = Set<u32>(), from = 0
  for i, lap in last_laps {
    invariant from == if i == 0 { 0 } else { last_laps[i - 1].to }
    invariant every done in last_laps[..i] {
      if marks.may_be_current(ordered[done.to - 1], ordered, capacity) {
        sessions.has(ordered[done.to - 1].session)
      }
    }

    // These include the records that are too old for the lap.
    own = ordered[from..lap.to]
    proof laps.session_lies_between(ordered, last_laps, i, capacity)
    if not is_followed[i] and own.any(record => not overlapped.has(record.offset)) {
      _ = sessions.add(ordered[lap.to - 1].session)
    }

    from = lap.to
  }

  sessions
}

// Whether a timeline may be only what a later session has left of an old one.
fn may_show_through(ordered: [Record], chosen: [Reading], overlapped: BitSet) -> Bool {
  proved require are_in_order(chosen, ordered.size)

  if chosen.any(reading => reading.votes.has_both_pointers()) { return false }
  chosen.any(reading => {
    ordered[reading.from..reading.to].all(record => overlapped.has(record.offset))
  })
}

// A session without a reading is a rival if it has as many votes as one, if the records favor it
// and none that was chosen, or if it may just have been discarded and the vote wasn't unanimous.
// One that's `unreplaced` always is, since all three votes may come from before it began.
fn rivals_of(
  ordered: [Record],
  candidates: [Reading],
  chosen: [Reading],
  discarded: [Lap],
  unreplaced: Set<u32>,
) -> Set<u32> {
  proved require are_in_order(candidates, ordered.size), are_in_order(chosen, ordered.size)

  // However the readings were chosen, no session with as many votes goes unmentioned.
  claim every other in candidates {
    if any reading in chosen { reading.votes.count() <= other.votes.count() } {
      result.has(ordered[other.from].session)
        or any reading in chosen { ordered[reading.from].session == ordered[other.from].session }
    }
  }

  claim every other in candidates {
    if not chosen.is_empty() and unreplaced.has(ordered[other.from].session) {
      is_shown_or_disputed(ordered[other.from].session, ordered, chosen, result)
    }
  }

  weakest = chosen.min_by(reading => reading.votes.count()) else return Set()
  shown = sessions_of(ordered, chosen)
  favored = sessions_of(ordered, candidates.filter(reading => reading.votes.records))
  are_records_overruled = not favored.has_any(shown)

  // If every session seems to be followed by another, the records leave them all in the running.
  rivals = candidates.filter(other => {
    other.votes.count() >= weakest.votes.count()
      or (are_records_overruled and (other.votes.records or favored.is_empty()))
      or (weakest.votes.count() < 3 and discarded.any(lap => lap.from == other.from))
      or unreplaced.has(ordered[other.from].session)
  })

  sessions_of(ordered, rivals).difference(shown)
}

fn sessions_of(ordered: [Record], readings: [Reading]) -> Set<u32> {
  proved require every reading in readings { reading.to <= ordered.size }
  claim every session: u32 {
    result.has(session) == any reading in readings { ordered[reading.from].session == session }
  }

  Set.of(readings.map(reading => ordered[reading.from].session))
}

// Whether this could be what was recovered from the ring.
pub spec fn Recovery.is_of(self, ring: Ring) -> Bool {
  marks.are_in(ring, @records) and every reading in @readings {
    not reading.votes.head or ring.header.head < ring.header.capacity
  }
}

// Whether the session has a timeline or is a rival, and not both.
pub spec fn is_shown_or_disputed(
  session: u32,
  ordered: [Record],
  readings: [Reading],
  rivals: Set<u32>,
) -> Bool {
  rivals.has(session) != any reading in readings { ordered[reading.from].session == session }
}

pub spec fn has_one_showing_through(ordered: [Record], readings: [Reading], capacity: Int) -> Bool {
  (every reading in readings { not (reading.votes.tail and reading.votes.head) })
    and any reading in readings {
      every record in ordered[reading.from..reading.to] {
        marks.overlaps_another_session(record, ordered, capacity)
      }
    }
}

pub fn Recovery.timeline(self, reading: Reading) -> [Record] {
  proved require reading.to <= @records.size

  @records[reading.from..reading.to]
}

// Those of the first `count` records that are in no reading, in order.
pub spec fn outside(records: [Record], readings: [Reading], count: Int) -> [Record] {
  claim every i in 0..min(count, records.size) {
    is_in_a_reading(readings, i) or result.has(records[i])
  }

  claim every record in result { records.has(record) }

  if count <= 0 { return [] }
  earlier = outside(records, readings, count - 1)
  if count > records.size or is_in_a_reading(readings, count - 1) { return earlier }
  earlier + [records[count - 1]]
}

// The records that are in no reading.
pub fn Recovery.leftovers(self) -> List<Record> {
  claim result == outside(@records, @readings, @records.size)
  claim every i, record in @records { is_in_a_reading(@readings, i) or result.has(record) }

  var leftovers = List<Record>(), next = 0
  for done, reading in @readings {
    invariant next == if done == 0 { 0 } else { @readings[done - 1].to }

    // Every record before `next` has been dealt with.
    invariant leftovers == outside(@records, @readings, next)

    prove every i in next..reading.to + 1 {
      outside(@records, @readings, i) == leftovers + @records[next..max(next, min(i, reading.from))]
    }

    // Readings are in order, and may overlap.
    if next < reading.from { leftovers.extend(@records[next..reading.from]) }
    next = reading.to
  }

  prove every i in next..@records.size + 1 {
    outside(@records, @readings, i) == leftovers + @records[next..i]
  }

  leftovers.extend(@records[next..])
  leftovers
}
