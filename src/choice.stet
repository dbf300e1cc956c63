// Chooses the readings that are shown. Unless the ring is just as its writers would have left it,
// the candidates with the most votes win. Either way, a start that both pointers support is kept.
must only panic explicitly

import ./frozen
import ./laps { Lap }
import ./layout { Header }
import ./marks
import ./readings {
  Reading, Votes, are_in_order, comes_before, has_both_votes, is_between_pointers,
}
import ./records { Record }
import ./reservations { head_supports }
import ./voting { are_candidates, has_start_of_pointers, is_candidate }

// The winners among the candidates. There are several if the evidence is tied.
pub fn choose(
  header: Header,
  ordered: [Record],
  last_laps: [Lap],
  candidates: [Reading],
) -> List<Reading> {
  proved require laps.are_in_order(last_laps, ordered.size), are_in_order(candidates, ordered.size)
  proved require are_candidates(header, ordered, last_laps, candidates)
  proved require ordered.all_distinct(record => record.offset)
  claim are_in_order(result, ordered.size) and result.is_empty() == candidates.is_empty()
  claim every reading in result { candidates.has(reading) }
  claim every lap in last_laps {
    if frozen.is_at_rest(header, ordered, lap) {
      result.size == 1 and result[0].from == lap.from and result[0].to == lap.to
    }
  }

  // A start that both pointers support is kept, whatever else is.
  claim every reading in candidates {
    if reading.votes.tail and reading.votes.head { result.has(reading) }
  }

  // Unless the ring is taken as undamaged, every start with the most votes is kept. Any other
  // that's kept is of a lap that a new session may just have discarded.
  claim if frozen.fitting_readings(header, ordered, last_laps, candidates).is_empty() {
    every reading in candidates {
      if candidates.all(other => other.votes.count() <= reading.votes.count()) {
        result.has(reading)
      } else {
        not result.has(reading) or any lap in last_laps {
          lap.from == reading.from and frozen.looks_discarded(header, ordered, lap)
        }
      }
    }
  }

  fitting = frozen.fitting_readings(header, ordered, last_laps, candidates)
  if not fitting.is_empty() {
    starts = Set.of(best_supported(fitting).map(reading => reading.from))
    return candidates.filter(
      reading => starts.has(reading.from) or reading.votes.has_both_pointers()
    )
  }

  // Only one start has the tail's vote, so one that has the head's too can't be outvoted.
  best = best_supported(candidates)
  most_votes = best.first()?.votes.count() else return []
  if most_votes >= 2 { return best }

  // Sessions can seem to follow one another all round the ring, so the last one may look old. One
  // witness isn't enough to rule out that the ring is undamaged, and has just discarded it.
  discarded = frozen.discarded_laps(header, ordered, last_laps)
  candidates.filter(reading => {
    reading.votes.count() == most_votes or discarded.any(lap => lap.from == reading.from)
  })
}

fn best_supported(readings: [Reading]) -> List<Reading> {
  // A reading is kept exactly when no other has more votes.
  claim every kept in result { readings.has(kept) }
  claim every reading in readings {
    result.has(reading) == readings.all(other => other.votes.count() <= reading.votes.count())
  }

  // A tie is never settled by dropping one side, and something is always left.
  claim every kept in result {
    every other in readings {
      if other.votes.count() == kept.votes.count() { result.has(other) }
    }
  }

  claim result.is_empty() == readings.is_empty()
  claim every size: Size {
    if are_in_order(readings, size) { are_in_order(result, size) }
  }

  best = readings.max_by(reading => reading.votes.count()) else return []
  readings.filter(reading => reading.votes.count() == best.votes.count())
}

// A very old page can seem newer than the current lap, which then isn't its session's last, and
// has no part in the vote. If both pointers support such a lap, it's shown beside the winners.
pub fn with_earlier_lap(
  header: Header,
  ordered: [Record],
  last_laps: [Lap],
  winners: [Reading],
) -> List<Reading> {
  proved require laps.are_last_laps(ordered, last_laps, header.capacity)
  proved require ordered.all_distinct(record => record.offset)
  proved require are_in_order(winners, ordered.size) and winners.is_empty() == ordered.is_empty()
  proved require every reading in winners { is_candidate(header, ordered, last_laps, reading) }
  proved require every reading in winners {
    not reading.votes.head or header.head < header.capacity
  }

  proved require every lap in last_laps { has_start_of_pointers(header, ordered, lap, winners) }
  claim are_in_order(result, ordered.size) and result.is_empty() == ordered.is_empty()
  claim every reading in result {
    marks.is_one_lap(ordered, reading.from, reading.to, header.capacity)
      and (not reading.votes.head or header.head < header.capacity)
  }

  claim every lap in last_laps {
    if ordered[lap.from].offset == header.tail { result == winners }
  }

  claim every from in 0..ordered.size {
    every to in from + 1..=ordered.size {
      if is_between_pointers(header, ordered, from, to) { has_both_votes(result, from, to) }
    }
  }

  from = ordered.find_where(record => record.offset == header.tail) else return winners
  prove every start in 0..ordered.size {
    every to in start + 1..=ordered.size {
      if is_between_pointers(header, ordered, start, to) { start == from }
    }
  }

  // The vote has already dealt with a start that's in a last lap.
  if last_laps.first_where(lap => lap.from <= from < lap.to) is some(lap) {
    proof laps.ends_with_its_session(ordered, lap, from, header.capacity)
    return winners
  }

  earlier = reading_from_tail(header, ordered, from) else return winners
  prove every lap in last_laps {
    if from < lap.to { earlier.to <= lap.to }
  }

  prove every reading in winners {
    if reading.from < from {
      comes_before(reading, earlier)
    } else {
      comes_before(earlier, reading)
    }
  }

  at = winners.partition_point(reading => reading.from < from)
  winners[..at] + [earlier] + winners[at..]
}

// The reading that starts at the tail's record, if the head supports it too.
fn reading_from_tail(header: Header, ordered: [Record], from: Size) -> Reading? {
  proved require from < ordered.size and marks.all_fit(ordered, header.capacity)
  claim if result is some(reading) {
    reading.from == from
      and laps.is_lap(ordered, from, reading.to, header.capacity)
      and reading.votes.tail
      and reading.votes.head
      and header.head < header.capacity
  }

  claim every to in from + 1..=ordered.size {
    if is_between_pointers(header, ordered, from, to) { result?.to == to }
  }

  to = laps.end_of_lap(ordered, from, header.capacity)

  // If the lap could go further back, the head has to explain why the tail has given that up.
  has_older = from > 0 and laps.end_of_lap(ordered, from - 1, header.capacity) >= to
  oldest = if has_older { from - 1 } else { from }
  if not head_supports(header, ordered[oldest..to], from - oldest) { return none }
  Reading { from, to, votes: Votes { tail: true, head: true, records: false } }
}
