// Recovers one ring. It finds the records, sorts them into laps, counts the votes on where the
// timeline starts, chooses the readings to show, and names the other sessions that may be current.
must only panic explicitly

import ./choice
import ./disputes { has_one_showing_through, is_shown_or_disputed }
import ./laps
import ./marks
import ./overlaps
import ./readings { Reading, are_in_order, has_both_votes, is_between_pointers, is_in_a_reading }
import ./records { Record, Ring }
import ./undamaged
import ./voting

// `records` has every record that was found, by session and then from oldest to newest. There's
// no reading if there are no records, and more than one if the evidence is tied.
pub type Recovery {
  pub readonly records: List<Record>,
  pub readonly readings: List<Reading>,

  // The sessions that have no reading, but may be the current one.
  pub readonly disputed: Set<u32>,
}
  claim are_in_order(@readings, @records.size)
  claim @readings.is_empty() == @records.is_empty()

pub fn recover(ring: Ring) -> Recovery {
  claim never panics
  claim terminates

  // Whatever the pointers hold, no record is lost, repeated or made up.
  claim is_permutation(result.records, ring.survey())
  claim result.is_of(ring)

  // Whatever the damage, a timeline never mixes sessions or laps.
  claim every reading in result.readings {
    marks.is_one_lap(result.records, reading.from, reading.to, ring.header.capacity)
  }

  // An undamaged ring yields exactly its records, in order, and there's no tie.
  claim every account: undamaged.Account {
    if account.describes(ring) {
      result.readings.size == 1
        and result.records[result.readings[0].from..result.readings[0].to] == account.held
    }
  }

  // A lap that lies between the pointers is a timeline, whatever comes before or after it.
  claim every from in 0..result.records.size {
    every to in from + 1..=result.records.size {
      if is_between_pointers(ring.header, result.records, from, to) {
        has_both_votes(result.readings, from, to)
      }
    }
  }

  // If a timeline may be an old session that shows through, and none has both pointers, each
  // session is either a timeline or disputed.
  claim if has_one_showing_through(result.records, result.readings, ring.header.capacity) {
    every record in result.records {
      is_shown_or_disputed(record.session, result.records, result.readings, result.disputed)
    }
  }

  // Whatever the votes, so is a session that nothing shows to have been replaced.
  claim every at, newest in result.records {
    if laps.ends_session(result.records, at + 1)
        and marks.may_be_current(newest, result.records, ring.header.capacity) {
      is_shown_or_disputed(newest.session, result.records, result.readings, result.disputed)
    }
  }

  var found = ring.survey()
  overlapped = overlaps.between_sessions(found, ring.header.capacity)
  last_laps = laps.arrange(edit found, ring.header.capacity)
  candidates = voting.count_votes(ring.header, found, last_laps)
  winners = choice.choose(ring.header, found, last_laps, candidates)
  readings = choice.with_earlier_lap(ring.header, found, last_laps, winners)

  prove marks.is_survey(ring, found)
  prove every account: undamaged.Account {
    if account.describes(ring) {
      readings.size == 1 and found[readings[0].from..readings[0].to] == account.held
    }
  } by {
    undamaged.has_its_lap(ring, account, ring.survey(), found, last_laps)
  }

  proof overlaps.order_is_ignored(overlapped, ring.survey(), found, ring.header.capacity)
  disputed =
    disputes.disputed_sessions(ring.header, found, last_laps, candidates, readings, overlapped)
  Recovery { records: found, readings, disputed }
}

pub fn Recovery.timeline(self, reading: Reading) -> [Record] {
  proved require reading.to <= @records.size

  @records[reading.from..reading.to]
}

// The records that are in no reading.
pub fn Recovery.leftovers(self) -> List<Record> {
  claim result == outside(@records, @readings, @records.size)
  claim every i, record in @records { is_in_a_reading(@readings, i) or result.has(record) }

  var leftovers = List<Record>(), next = 0
  for done, reading in @readings {
    invariant next == if done == 0 { 0 } else { @readings[done - 1].to }

    // Every record before `next` has been dealt with.
    invariant leftovers == outside(@records, @readings, next)

    prove every i in next..reading.to + 1 {
      outside(@records, @readings, i) == leftovers + @records[next..max(next, min(i, reading.from))]
    }

    // Readings are in order, and may overlap.
    if next < reading.from { leftovers.extend(@records[next..reading.from]) }
    next = reading.to
  }

  prove every i in next..@records.size + 1 {
    outside(@records, @readings, i) == leftovers + @records[next..i]
  }

  leftovers.extend(@records[next..])
  leftovers
}

// The rest of this file is for claims, and never runs.

// Whether this could be what was recovered from the ring.
pub spec fn Recovery.is_of(self, ring: Ring) -> Bool {
  marks.are_in(ring, @records) and every reading in @readings {
    not reading.votes.head or ring.header.head < ring.header.capacity
  }
}

// Those of the first `count` records that are in no reading, in order.
pub spec fn outside(records: [Record], readings: [Reading], count: Int) -> [Record] {
  claim every i in 0..min(count, records.size) {
    is_in_a_reading(readings, i) or result.has(records[i])
  }

  claim every record in result { records.has(record) }

  if count <= 0 { return [] }
  earlier = outside(records, readings, count - 1)
  if count > records.size or is_in_a_reading(readings, count - 1) { return earlier }
  earlier + [records[count - 1]]
}
