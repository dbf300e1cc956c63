// Says what it is for a ring to be undamaged, and proves that it then yields exactly its records.
// None of this runs.
import ./frozen
import ./laps { Lap, age }
import ./marks { depth, padded }
import ./records { Record, Ring }

// What a ring's writers have left in it. They're holding the records from the tail to the head,
// committed or not, and the leftovers are the older ones whose first 24 bytes have survived.
pub data Account { held: List<Record>, leftovers: List<Record> }

// Whether the ring is undamaged, no thread holds its lock, and this is what it contains.
pub spec fn Account.describes(self, ring: Ring) -> Bool {
  capacity = ring.header.capacity
  is_unbroken(@held, capacity)
    and marks.are_in(ring, @held)
    and marks.are_in(ring, @leftovers)
    and ring.header.tail == @held[0].offset
    and ring.header.head == marks.end_of(@held[@held.size - 1], capacity)
    and (every leftover in @leftovers { is_older(leftover, @held, capacity) })
    and every at in 0..capacity {
      if marks.has_begin_mark(ring, at) {
        (any record in @held { record.offset == at })
          or (any record in @leftovers { record.offset == at })
      }
    }
}

// Each record was written directly after the one before it, they fit in the ring together, and none
// was given up until a record needed its space.
pub spec fn is_unbroken(held: [Record], capacity: Int) -> Bool {
  if held.size == 0 { return false }
  size = held.sum(record => padded(record.length))
  size <= capacity
    and (held[0].sequence == 0 or capacity - size < min(1024, capacity / 16 * 4))
    and every i in 1..held.size { laps.is_next(held[i - 1], held[i], capacity) }
}

// No held record has been written over bytes that this one's marks still match. If it's of the same
// session, it has an earlier number and the head has passed over it since.
pub spec fn is_older(leftover: Record, held: [Record], capacity: Int) -> Bool {
  if held.size == 0 { return false }
  (oldest, newest) = (held[0], held[held.size - 1])
  (every record in held { not marks.vouches_for(leftover, record.offset, capacity) })
    and if leftover.session == newest.session {
      held.size <= age(leftover, newest.sequence) < 1 << 31
        and (depth(leftover, newest, capacity) <= depth(oldest, newest, capacity)
          or not marks.is_in_lap_of(leftover, newest)
          or not laps.has_room(leftover, oldest, capacity))
    }
}

// The held records are one lap, with consecutive numbers and no space between them.
proof fn held_is_a_lap(held: [Record], capacity: Int) {
  require is_unbroken(held, capacity), marks.all_fit(held, capacity), capacity <= 1 << 28
  claim every i, record in held {
    record.session == held[held.size - 1].session
      and age(record, held[held.size - 1].sequence) == held.size - 1 - i
      and depth(record, held[held.size - 1], capacity)
        == held[i..].sum(later => padded(later.length))
  }

  claim held.size < 1 << 28

  spec newest = held[held.size - 1]
  prove held.sum(record => padded(record.length)) >= 28 * held.size
  prove every i in 0..held.size { held[i..].sum(record => padded(record.length)) <= capacity }
  prove every back in 0..held.size {
    held[held.size - 1 - back].session == newest.session
      and age(held[held.size - 1 - back], newest.sequence) == back
      and depth(held[held.size - 1 - back], newest, capacity)
        == held[held.size - 1 - back..].sum(later => padded(later.length))
  }
}

proof fn held_are_apart(held: [Record], capacity: Int) {
  require is_unbroken(held, capacity), marks.all_fit(held, capacity), capacity <= 1 << 28
  claim every a in held {
    every b in held {
      a.offset == b.offset or not marks.vouches_for(a, b.offset, capacity)
    }
  }

  held_is_a_lap(held, capacity)
  spec newest = held[held.size - 1]
  prove every i in 1..held.size {
    depth(held[i - 1], newest, capacity)
      == padded(held[i - 1].length) + depth(held[i], newest, capacity)
  }

  prove every i in 0..held.size {
    every j in i + 1..held.size {
      depth(held[i], newest, capacity) - padded(held[i].length) >= depth(held[j], newest, capacity)
    }
  }
}

// A survey finds every held record, and nothing else but leftovers.
proof fn survey_is_exact(ring: Ring, account: Account, found: [Record]) {
  require account.describes(ring), marks.is_survey(ring, found)
  claim every record in account.held { found.has(record) }
  claim every record in found { account.held.has(record) or account.leftovers.has(record) }

  held_is_a_lap(account.held, ring.header.capacity)
  prove every record in found { account.held.has(record) or account.leftovers.has(record) }
  held_are_apart(account.held, ring.header.capacity)

  // The only record of the survey that can cover a held one's begin mark is that one.
  prove every record in account.held {
    every cover in found {
      if marks.vouches_for(cover, record.offset, ring.header.capacity) { cover == record }
    }
  }

  // Some record does cover it, since a survey misses no begin mark.
  prove every record in account.held {
    any cover in found {
      marks.vouches_for(cover, record.offset, ring.header.capacity)
    }
  } by {
    prove marks.has_begin_mark(ring, record.offset) and record.offset < ring.area.size
  }
}

// Once they're in order, the held records are the last of their session.
proof fn held_come_last(held: [Record], found: [Record], to: Int) {
  require held.size > 0, 0 < to <= found.size
  require laps.is_grouped(found), found.all_distinct(record => record.offset)
  require laps.is_oldest_first(found, found.size, held[0].session, held[held.size - 1].sequence)
  require found[to - 1].session == held[0].session
  require to == found.size or found[to].session != held[0].session
  require every i, record in held {
    found.has(record)
      and record.session == held[0].session
      and age(record, held[held.size - 1].sequence) == held.size - 1 - i
  }

  require every record in found {
    if record.session == held[0].session {
      held.has(record) or age(record, held[held.size - 1].sequence) >= held.size
    }
  }

  claim to >= held.size and found[to - held.size..to] == held

  spec session = held[0].session
  spec newest = held[held.size - 1].sequence
  prove every i in to..found.size { found[i].session != session }
  prove every j in 0..to {
    if found[j].session == session {
      every i in j..to {
        found[i].session == session and age(found[j], newest) >= age(found[i], newest)
      }
    }
  }

  prove every back in 0..held.size {
    back < to and found[to - 1 - back] == held[held.size - 1 - back]
  }
}

// The last lap of their session is exactly the held records.
proof fn lap_is_exact(ring: Ring, account: Account, found: [Record], lap: Lap) {
  require account.describes(ring), marks.is_survey(ring, found)
  require laps.is_grouped(found), laps.is_last_lap(found, lap, ring.header.capacity)
  require found[lap.from].session == account.held[0].session
  require laps.is_oldest_first(
    found,
    found.size,
    account.held[0].session,
    account.held[account.held.size - 1].sequence,
  )
  claim found[lap.from..lap.to] == account.held
  claim lap.size == account.held.sum(record => padded(record.length))

  held_is_a_lap(account.held, ring.header.capacity)
  survey_is_exact(ring, account, found)
  held_come_last(account.held, found, lap.to)
  spec first = lap.to - account.held.size

  // The lap can't start later than the oldest held record, since the one before it would fit.
  prove if lap.from > first {
    laps.is_next(found[lap.from - 1], found[lap.from], ring.header.capacity)
  }

  prove if lap.from > first {
    lap.size + padded(found[lap.from - 1].length)
      == account.held[lap.from - 1 - first..].sum(record => padded(record.length))
  }

  // Nor earlier, since that would take in a leftover.
  prove if lap.from < first { not account.held.has(found[first - 1]) }
  prove if lap.from < first {
    is_older(found[first - 1], account.held, ring.header.capacity)
  }
}

// So the pointers are at the two ends of one of the laps that were found.
pub proof fn has_its_lap(
  ring: Ring,
  account: Account,
  surveyed: [Record],
  found: [Record],
  last_laps: [Lap],
) {
  require account.describes(ring), marks.is_survey(ring, found), is_permutation(found, surveyed)
  require laps.is_grouped(found)
  require every lap in last_laps { laps.is_last_lap(found, lap, ring.header.capacity) }
  require every record in found {
    any lap in last_laps { found[lap.from].session == record.session }
  }

  require every session: u32 {
    every newest: u32 {
      if laps.are_behind(surveyed, session, newest) {
        laps.is_oldest_first(found, found.size, session, newest)
      }
    }
  }

  claim any lap in last_laps {
    frozen.is_at_rest(ring.header, found, lap) and found[lap.from..lap.to] == account.held
  }

  held_is_a_lap(account.held, ring.header.capacity)
  survey_is_exact(ring, account, found)
  spec session = account.held[0].session
  spec newest = account.held[account.held.size - 1].sequence
  prove laps.are_behind(found, session, newest)
  prove laps.are_behind(surveyed, session, newest)
  prove found.has(account.held[0])
  prove every lap in last_laps {
    if found[lap.from].session == session {
      frozen.is_at_rest(ring.header, found, lap) and found[lap.from..lap.to] == account.held
    }
  } by {
    lap_is_exact(ring, account, found, lap)
    prove found[lap.from] == account.held[0]
      and found[lap.to - 1] == account.held[account.held.size - 1]
  }
}
