// Runs several threads against one ring, freezes it, and compares what's recovered with a plain
// account of what they wrote. The account comes from LAYOUT.md, and uses none of the reader's code.
import random
import ./records { Record, State }
import ./recovery { recover }
import ./samples { empty_ring }
import ./writer { Event, Slot, Writer }

data Written {
  session: u32,
  sequence: u32,
  offset: Int,
  size: Int,
  event: Event,
  is_committed: Bool,
}

// `log` has every record that was ever begun, in order.
data History { writer: Writer, log: List<Written> }

type Words = Int where 64 <= it <= 400

// With `same_size`, records of different laps and sessions line up, which invites coincidences.
data Workload { seed: u32, words: Words, steps: u8, same_size: Bool, restarts: Bool }

fn run(load: Workload) -> History {
  var rng = random.new(load.seed), writer = empty_ring(load.words * 4)
  var log = List<Written>(), open = List<(Int, Slot)>()
  for step in 0..Int(load.steps) {
    if load.restarts and rng.below(12) == 0 { writer.restart(u32(rng.below(1 << 24) * 256 + step)) }
    size = if load.same_size { 4 } else { rng.below(writer.max_message_size() + 1) }
    event = Event {
      thread: u16(rng.below(4)),
      micros: rng.below(1 << 56),
      message: rng.bytes(size),
    }

    slot = writer.reserve(event)
    writer.begin(slot)
    writer.fill(slot, rng.below(size + 1))
    open.push((log.size, slot))
    log.push(Written {
      session: writer.session,
      sequence: slot.sequence,
      offset: slot.offset,
      size: 28 + size.round_up(4),
      event,
      is_committed: false,
    })

    // Threads finish in any order. One that has been overtaken never does, as that would be damage.
    open.retain(((index, _)) => log[index..].sum(entry => entry.size) <= writer.area.size)
    while not open.is_empty() and rng.below(3) > 0 {
      (index, finished) = open.swap_remove(rng.below(open.size))
      writer.commit(finished)
      log[index].is_committed = true
    }
  }

  History { writer, log }
}

// The newest records of the last session, as many as fit in the ring.
fn History.held(self) -> List<Written> {
  var held = @log.filter(entry => entry.session == @writer.session)
  while held.sum(entry => entry.size) > @writer.area.size { _ = held.remove(0) }
  held
}

fn Written.matches(self, record: Record) -> Bool {
  (record.session, record.sequence, record.offset) == (@session, @sequence, @offset)
}

fn expect_exactly(writer: Writer, held: [Written]) {
  ring = writer.ring()
  found = recover(ring)
  expect found.readings.size == min(held.size, 1)
  for reading in found.readings {
    timeline = found.timeline(reading)
    expect timeline.size == held.size
    for i, record in timeline {
      expect held[i].matches(record)
      expect record.state == if held[i].is_committed { State.committed } else { State.unfinished }
      expect (record.thread, record.micros) == (held[i].event.thread, held[i].event.micros)
      if held[i].is_committed { expect ring.message(record) == held[i].event.message }
    }
  }
}

test "an undamaged ring yields exactly what it holds, in order" (load: Workload) {
  history = run(load)
  expect_exactly(history.writer, history.held())
}

test "so does one that's frozen just after a reservation" (load: Workload, size: u8) {
  var history = run(load)
  message = List.filled(Int(size) % (history.writer.max_message_size() + 1), u8(0))
  var held = history.held()
  while held.sum(entry => entry.size) + 28 + message.size.round_up(4) > load.words * 4 {
    _ = held.remove(0)
  }

  _ = history.writer.reserve(samples.event(message))
  expect_exactly(history.writer, held)
}

test "whatever the pointers hold, no intact record is lost" (load: Workload, head: u16, tail: u16) {
  var history = run(load)
  history.writer.header.head = u32(Int(head) % (load.words + 2) * 4)
  history.writer.header.tail = u32(Int(tail) % (load.words + 2) * 4)
  found = recover(history.writer.ring())
  leftovers = found.leftovers()
  for written in history.held() {
    is_in_timeline =
      found.readings.any(reading => found.timeline(reading).any(r => written.matches(r)))
    expect leftovers.count(record => written.matches(record)) == if is_in_timeline { 0 } else { 1 }
  }
}

test "with no usable pointers, one session's timeline is still exact" (load: Workload) {
  var history = run(Workload { ..load, restarts: false })
  (history.writer.header.head, history.writer.header.tail) = (0xffff_ffff, 0xffff_ffff)
  expect_exactly(history.writer, history.held())
}

// A stale patch holds what the ring held some steps earlier. Sizes are in 256ths of the ring.
type Harm = flip(u16) | zeros(u16, u8) | stale(u16, u8, u8)

fn damage(edit writer: Writer, load: Workload, harm: Harm) {
  capacity = writer.area.size
  match harm {
    :flip(bit) => writer.area[Int(bit) / 8 % capacity] ^= u8(1) << (Int(bit) % 8)
    :zeros(at, size) => writer.store(at, List.filled(capacity * size / 256, u8(0)))
    :stale(at, size, steps) => {
      age = min(steps % 32, load.steps)
      earlier = run(Workload { ..load, steps: load.steps - age }).writer.area
      writer.store(at, earlier[Int(at) % capacity..].first_items(capacity * size / 256))
    }
  }
}

test "after any damage, what's called committed was, and a timeline is one lap in order" (
  load: Workload,
  harms: [Harm; 3],
) {
  var history = run(load)
  for harm in harms { damage(edit history.writer, load, harm) }
  ring = history.writer.ring()
  found = recover(ring)
  for record in found.records {
    written =
      history.log.first_where(entry => entry.matches(record)) else panic("it was never written")
    if record.state is :committed {
      expect written.is_committed and ring.message(record) == written.event.message
    }
  }

  for reading in found.readings {
    timeline = found.timeline(reading)
    positions =
      timeline.filter_map(record => history.log.find_where(entry => entry.matches(record)))
    expect positions.is_sorted() and timeline.all(record => record.session == timeline[0].session)
    expect history.log[positions[0]..=positions[positions.size - 1]].sum(entry => entry.size)
      <= ring.area.size
  }
}
