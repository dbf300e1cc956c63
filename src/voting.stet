// Lists the readings that a ring could have, and which of the tail, the head and the records vote
// for each.
must only panic explicitly

import ./laps { Lap, distance }
import ./layout { Capacity, Header }
import ./marks
import ./readings { Reading, Votes, are_in_order, has_both_votes, is_between_pointers }
import ./records { Record }
import ./reservations { head_supports, released_count }

// Returns the candidates, each with its votes. A timeline may start at the oldest record of any
// last lap, or a little later if the tail says so.
pub fn count_votes(header: Header, ordered: [Record], last_laps: [Lap]) -> List<Reading> {
  proved require laps.are_in_order(last_laps, ordered.size)
  proved require marks.all_fit(ordered, header.capacity)
  proved require ordered.all_distinct(record => record.offset)
  proved require every lap in last_laps { laps.is_lap(ordered, lap.from, lap.to, header.capacity) }
  claim are_in_order(result, ordered.size) and result.is_empty() == last_laps.is_empty()
  claim every reading in result { not reading.votes.head or header.head < header.capacity }
  claim are_candidates(header, ordered, last_laps, result)
  claim every lap in last_laps { has_start_of_pointers(header, ordered, lap, result) }

  could_be_current = vote_of_records(ordered, last_laps, header.capacity)
  var candidates = List<Reading>()
  for i, lap in last_laps {
    invariant are_in_order(candidates, if i == 0 { 0 } else { last_laps[i - 1].to })

    // Each lap that's done has its readings, and there are no others.
    invariant every reading in candidates { is_candidate(header, ordered, last_laps, reading) }
    invariant every done in last_laps[..i] {
      any reading in candidates { is_from_oldest(header, ordered, done, reading) }
    }

    invariant every done in last_laps[..i] {
      has_start_of_pointers(header, ordered, done, candidates)
    }

    lap_records = ordered[lap.from..lap.to]
    votes = Votes {
      tail: header.tail == lap_records[0].offset,
      head: head_supports(header, lap_records, 0),
      records: could_be_current[i],
    }

    candidates.push(Reading { from: lap.from, to: lap.to, votes })
    if released_count(header, lap_records) is some(released) {
      later = Votes {
        tail: true,
        head: head_supports(header, lap_records, released),
        records: false,
      }

      candidates.push(Reading { from: lap.from + released, to: lap.to, votes: later })
    }
  }

  candidates
}

// For each lap, whether the records alone allow it to be the current one. They don't if another
// session begins just where it ends, or if it only shows through a hole in the widest that's left.
fn vote_of_records(ordered: [Record], last_laps: [Lap], capacity: Capacity) -> List<Bool> {
  proved require laps.are_in_order(last_laps, ordered.size)

  var votes = laps.are_followed(ordered, last_laps, capacity).map(is_followed => not is_followed)
  var widest: Lap? = none, width = 0
  for i, lap in last_laps {
    if not votes[i] or lap.size < width { continue }

    // Laps are in the order of their random session numbers, which mustn't settle a tie.
    widest = if lap.size > width { lap } else { none }
    width = lap.size
  }

  outer = widest else return votes
  for i, lap in last_laps {
    depth = distance(ordered[outer.from].offset, ordered[lap.to - 1].offset, capacity)
    if lap.size < outer.size and depth < outer.size { votes[i] = false }
  }

  votes
}

// The rest of this file is for claims, and never runs.

// Whether each lap has a reading from its oldest record, any other starts at the tail, and a
// pointer at one end of a lap has voted for it.
pub spec fn are_candidates(
  header: Header,
  ordered: [Record],
  last_laps: [Lap],
  candidates: [Reading],
) -> Bool {
  (every reading in candidates { is_candidate(header, ordered, last_laps, reading) })
    and every lap in last_laps {
      any reading in candidates { is_from_oldest(header, ordered, lap, reading) }
    }
}

pub spec fn is_candidate(
  header: Header,
  ordered: [Record],
  last_laps: [Lap],
  reading: Reading,
) -> Bool {
  reading.to <= ordered.size
    and reading.votes.tail == (ordered[reading.from].offset == header.tail)
    and any lap in last_laps {
      reading.to == lap.to
        and (reading.from == lap.from or (reading.from > lap.from and reading.votes.tail))
    }
}

pub spec fn is_from_oldest(header: Header, ordered: [Record], lap: Lap, reading: Reading) -> Bool {
  reading.from == lap.from
    and reading.to == lap.to
    and lap.to <= ordered.size
    and if header.head % 4 == 0
        and header.head == marks.end_of(ordered[lap.to - 1], header.capacity) {
          reading.votes.head
        }
}

// Whether any stretch of the lap that lies between the pointers is a reading with both votes.
pub spec fn has_start_of_pointers(
  header: Header,
  ordered: [Record],
  lap: Lap,
  readings: [Reading],
) -> Bool {
  every from in lap.from..lap.to {
    if is_between_pointers(header, ordered, from, lap.to) { has_both_votes(readings, from, lap.to) }
  }
}
