// Runs several threads against one ring, freezes it, and compares what's recovered with a plain
// account of what they wrote. The account comes from LAYOUT.md, and uses none of the reader's code.
import random { Rng }
import ./pointers
import ./readings { Votes }
import ./records { Record, Ring, State }
import ./recovery { recover }
import ./report { report_on }
import ./samples { empty_ring }
import ./undamaged { Account }
import ./writer { Event, Slot, Writer }

data Written {
  session: u32,
  sequence: u32,
  offset: Int,
  size: Int,
  bytes: List<u8>,  // As they are once it's committed.
  event: Event,
  state: State,
}

fn Written.new(writer: Writer, slot: Slot) -> Written {
  Written {
    session: writer.session,
    sequence: slot.sequence,
    offset: slot.offset,
    size: 28 + slot.event.message.size.round_up(4),
    bytes: slot.bytes,
    event: slot.event,
    state: :unfinished,
  }
}

// `log` has every record that was ever begun, in order.
data History { writer: Writer, log: List<Written> }

type Words = Int where 64 <= it <= 400

// With one or two sizes, records of different laps and sessions line up, which invites
// coincidences.
type Sizes = one | two | any_size

// With `stalls`, many threads never write their messages, so older records show through them.
data Workload { seed: u32, words: Words, steps: u8, sizes: Sizes, restarts: Bool, stalls: Bool }

fn random_event(edit rng: Rng, sizes: Sizes, writer: Writer) -> Event {
  size = match sizes {
    :one => 4
    :two => if rng.chance(0.5) { 4 } else { 36 }
    :any_size => rng.below(writer.max_message_size() + 1)
  }

  Event { thread: u16(rng.below(4)), micros: rng.below(1 << 56), message: rng.bytes(size) }
}

fn run(load: Workload) -> History {
  var rng = random.new(load.seed), writer = empty_ring(load.words * 4)
  var log = List<Written>(), open = List<(Int, Slot)>()
  for step in 0..Int(load.steps) {
    if load.restarts and rng.below(12) == 0 { writer.restart(u32(rng.below(1 << 24) * 256 + step)) }
    event = random_event(edit rng, load.sizes, writer)
    size = event.message.size
    slot = writer.reserve(event)
    writer.begin(slot)
    if not (load.stalls and rng.chance(0.5)) {
      writer.fill(slot, rng.below(size + 1))
      open.push((log.size, slot))
    }

    log.push(Written(writer, slot))

    // Threads finish in any order. One that has been overtaken never does, as that would be damage.
    open.retain(((index, _)) => log[index..].sum(entry => entry.size) <= writer.area.size)
    while not open.is_empty() and rng.below(3) > 0 {
      (index, finished) = open.swap_remove(rng.below(open.size))
      writer.commit(finished)
      log[index].state = :committed
    }
  }

  History { writer, log }
}

// The newest records of the last session, as many as fit in the ring.
fn History.held(self) -> List<Written> {
  var held = @log.filter(entry => entry.session == @writer.session)
  while held.sum(entry => entry.size) > @writer.area.size { _ = held.remove(0) }
  held
}

fn Written.matches(self, record: Record) -> Bool {
  (record.session, record.sequence, record.offset) == (@session, @sequence, @offset)
}

fn expect_no_pointer_at_a_record(writer: Writer, timeline: [Record], votes: Votes) {
  tail = pointers.check_tail(writer.header, timeline, votes)
  head = pointers.check_head(writer.header, timeline, votes)
  for verdict in [tail, head] { expect verdict is not :at_record(_) | :inside_record(_) }
}

fn expect_exactly(writer: Writer, held: [Written]) {
  ring = writer.ring()
  recovered = recover(ring)

  // Until a new session has a record, both pointers may happen to fit an earlier session or lap.
  is_restarting = held.any(entry => entry.session != writer.session)
  readings = recovered.readings.filter(reading => {
    timeline = recovered.timeline(reading)
    is_before_last =
      is_restarting and not timeline.any(record => held.any(entry => entry.matches(record)))
    not (is_before_last and reading.votes.head and has_both_pointers(writer, timeline))
  })

  expect readings.size == min(held.size, 1)
  for reading in readings {
    timeline = recovered.timeline(reading)
    expect timeline.size == held.size
    expect_no_pointer_at_a_record(writer, timeline, reading.votes)
    for i, record in timeline {
      expect held[i].matches(record)
      expect record.state == held[i].state
      expect (record.thread, record.micros) == (held[i].event.thread, held[i].event.micros)
      if held[i].state is :committed { expect ring.message(record) == held[i].event.message }
    }
  }
}

test "an undamaged ring yields exactly what it holds, in order" (load: Workload) {
  history = run(load)
  expect_exactly(history.writer, history.held())
}

// The record as the ring now has it, though later ones may have overwritten all but its start.
fn Written.record_in(self, writer: Writer) -> Record {
  bytes = List.filled_by(@size, at => writer.area[(@offset + at) % writer.area.size])
  Record {
    offset: @offset,
    length: u16(28 + @event.message.size),
    thread: @event.thread,
    session: @session,
    sequence: @sequence,
    micros: @event.micros,
    lap: @bytes[23],
    state: if bytes == @bytes {
      :committed
    } else if bytes.ends_with([0; 4]) {
      :unfinished
    } else {
      :corrupt
    },
  }
}

// The proof in undamaged.stet would say nothing of a ring that didn't meet its definition.
fn account_of(load: Workload) -> (Writer, Account) {
  tested claim load.steps == 0 or result.1.describes(result.0.ring())

  history = run(load)
  held = history.held()
  older = history.log[..history.log.size - held.size].filter(entry => entry.is_in(history.writer))
  account = Account {
    held: held.map(entry => entry.record_in(history.writer)),
    leftovers: older.map(entry => entry.record_in(history.writer)),
  }

  (history.writer, account)
}

test "every ring that the writers leave is undamaged, as the proof defines it" (load: Workload) {
  (writer, account) = account_of(load)
  expect recover(writer.ring()).leftovers().sorted_by(record => record.offset)
    == account.leftovers.sorted_by(record => record.offset)
}

// How far the thread that holds the lock has got. The first 24 bytes may go in from either end.
type Progress = tail_moved | head_moved | mark_cleared | wrote_first(Size) | wrote_last(Size)

fn every_progress() -> List<Progress> {
  var all: List<Progress> = [:tail_moved, :head_moved, :mark_cleared]
  for count in 1..24 { all.extend([:wrote_first(count), :wrote_last(count)]) }
  all
}

fn freeze(edit writer: Writer, event: Event, progress: Progress) -> Written {
  slot = writer.reserve(event)
  if progress is :tail_moved { writer.header.head = u32(slot.offset) }
  if progress is not :tail_moved | :head_moved {
    writer.store(slot.offset + slot.bytes.size - 4, [0; 4])
  }

  if progress is :wrote_first(count) { writer.store(slot.offset, slot.bytes[..count]) }
  if progress is :wrote_last(count) {
    writer.store(slot.offset + 24 - count, slot.bytes[24 - count..24])
  }

  Written(writer, slot)
}

fn Written.end(self, writer: Writer) -> Int { (@offset + @size) % writer.area.size }

// Whether the ring has the record's first 24 bytes, by which it can be found.
fn Written.is_in(self, writer: Writer) -> Bool {
  var at = 0
  while at < 24 and writer.area[(@offset + at) % writer.area.size] == @bytes[at] { at += 1 }
  at == 24
}

// Whether a record of an earlier session is still there although the head has since passed over it,
// as it can be in a message that was never written.
fn History.has_old_session_showing(self, writer: Writer) -> Bool {
  var since = 0
  for entry in reverse @log {
    since += entry.size
    if since > writer.area.size and entry.session != @writer.session and entry.is_in(writer) {
      return true
    }
  }

  false
}

// The records of earlier sessions that can still be found.
fn History.remains(self, frozen: Writer) -> List<Written> {
  @log.filter(entry => entry.session != @writer.session and entry.is_in(frozen))
}

// Whether an earlier session began just where the last one ends, and so seems to follow it.
fn History.seems_followed(self, frozen: Writer) -> Bool {
  @remains(frozen).any(entry => entry.sequence == 0 and entry.offset == @writer.header.head)
}

// Whether old records line up so that a ring that's frozen in a reservation fits another history
// too, in which an earlier session is the newest.
fn History.fits_another_history(self, frozen: Writer) -> Bool {
  frozen.header.head != @writer.header.head
    and @seems_followed(frozen)
    and @has_old_session_showing(frozen)
    and @remains(frozen).any(entry => entry.end(frozen) == frozen.header.head)
}

// The same for a new session's first reservation, when no record belongs with either pointer.
fn History.fits_another_restart(self, frozen: Writer) -> Bool {
  (tail, head) = (frozen.header.tail, frozen.header.head)
  is_lined_up = @remains(frozen)
    .any(entry => entry.offset == tail or entry.end(frozen) == tail or entry.end(frozen) == head)

  @seems_followed(frozen) or (is_lined_up and @has_old_session_showing(frozen))
}

// Whether clearing the commit mark of `next` has destroyed an old session's first or last record,
// so that one session no longer seems to follow another.
fn History.has_lost_a_link(self, frozen: Writer, next: Written) -> Bool {
  @remains(@writer).any(entry => {
    is_last = @log.all(other => other.session != entry.session or other.sequence <= entry.sequence)
    (entry.sequence == 0 or is_last) and entry.offset != next.offset and not entry.is_in(frozen)
  })
}

fn expect_all_found(writer: Writer, held: [Written]) {
  found = recover(writer.ring()).records
  for entry in held {
    expect found.any(record => entry.matches(record) and record.state == entry.state)
  }
}

// The current session may lose to another, but the reader of the report has to hear of it.
fn expect_shown_or_disputed(writer: Writer, session: u32) {
  expect report_on(writer.ring(), :summary).lines().any(line => {
    (line.starts_with("  start: ") or line.starts_with("? disputed: "))
      and line.contains("session {session.hex(8)}")
  })
}

// Whether the tail is at the first record, and the head is at most a reservation past the last.
fn has_both_pointers(writer: Writer, timeline: [Record]) -> Bool {
  newest = timeline[timeline.size - 1]
  reserved = (Int(writer.header.head) - newest.offset - newest.size()).floor_mod(writer.area.size)
  writer.header.tail == timeline[0].offset
    and (reserved == 0 or 28 <= reserved <= 28 + writer.max_message_size())
}

fn is_timeline_of(timeline: [Record], held: [Written]) -> Bool {
  timeline.size == held.size and held[0].matches(timeline[0])
}

// The true timeline may only give way to one that rule 1 demands of the same bytes.
fn expect_among_readings(writer: Writer, held: [Written]) {
  recovered = recover(writer.ring())
  expect recovered.readings.any(reading => {
    timeline = recovered.timeline(reading)
    is_timeline_of(timeline, held) or has_both_pointers(writer, timeline)
  })
}

fn expect_shown(writer: Writer, held: [Written]) {
  recovered = recover(writer.ring())
  expect recovered.readings.any(reading => is_timeline_of(recovered.timeline(reading), held))
}

fn expect_exact_when_frozen(history: History, event: Event) {
  for progress in every_progress() {
    var frozen = copy history.writer, held = history.held()
    next = freeze(edit frozen, event, progress)
    while progress is not :tail_moved
        and held.sum(entry => entry.size) + next.size > frozen.area.size {
      _ = held.remove(0)
    }

    // The bytes that are still to be written may be right already.
    if next.is_in(frozen) { held.push(next) }
    if history.fits_another_history(frozen) and not next.is_in(frozen) {
      expect_all_found(frozen, held)
      expect_shown(frozen, held)
    } else {
      expect_exactly(frozen, held)
    }
  }
}

test "an undamaged ring that's frozen at any point of steps 1 to 4 yields what it holds" (
  load: Workload,
  seed: u32,
) {
  history = run(load)
  var rng = random.new(seed)
  expect_exact_when_frozen(history, random_event(edit rng, load.sizes, history.writer))
}

// Small rings with two sizes and many stalls are where old sessions most often line up.
fn crowded_history(seed: u32, steps: Int) -> History {
  run(Workload { seed, words: 64, steps: u8(steps), sizes: :two, restarts: true, stalls: true })
}

test "whatever else lines up, what a reservation has spared is a timeline" (seed: u32) {
  for steps in 1..30 {
    history = crowded_history(seed, steps)
    for size in [4, 36] {
      var frozen = copy history.writer
      _ = frozen.reserve(samples.event(List.filled(size, u8(0))))
      expect_shown(frozen, history.held().last_items(frozen.held.size - 1))
    }
  }
}

test "a reservation ends just where an old session's record does, which once made a tie" {
  load = Workload {
    seed: 6,
    words: 199,
    steps: 120,
    sizes: :any_size,
    restarts: true,
    stalls: true,
  }

  expect_exact_when_frozen(run(load), samples.event([0; 85]))
}

// What has become of a record that a new session may have begun to overwrite.
fn Written.as_left(self, before: Writer, after: Writer) -> Written? {
  if not @is_in(after) { return none }
  bytes = List.filled_by(@size, at => after.area[(@offset + at) % after.area.size])
  if bytes == List.filled_by(@size, at => before.area[(@offset + at) % before.area.size]) {
    return self
  }

  Written { ..self, state: if bytes.ends_with([0; 4]) { :unfinished } else { :corrupt } }
}

fn expect_last_session(history: History, event: Event) {
  for progress in every_progress() {
    var frozen = copy history.writer
    frozen.restart(0xffff_ffff)  // No session of `run` ends in ff.
    first = freeze(edit frozen, event, progress)
    held = history.held().filter_map(entry => entry.as_left(history.writer, frozen))
    if first.is_in(frozen) {
      expect_exactly(frozen, [first])
    } else if history.fits_another_restart(frozen) {
      expect_all_found(frozen, held)
      is_showing = history.has_old_session_showing(frozen)
      if not (is_showing and recover(frozen.ring()).readings[0].votes.count() == 3) {
        expect_shown_or_disputed(frozen, history.writer.session)
      }

      if not is_showing and not history.has_lost_a_link(frozen, first) {
        expect_among_readings(frozen, held)
      }
    } else {
      expect_exactly(frozen, held)
    }
  }
}

test "until a new session has a record, the ring yields what's left of the last one" (
  load: Workload,
  seed: u32,
) {
  history = run(load)
  var rng = random.new(seed)
  expect_last_session(history, random_event(edit rng, load.sizes, history.writer))
}

test "the last session is shown in a new one's first write, even if the pointers fit an old lap" {
  for steps in 1..30 {
    load = Workload {
      seed: 1,
      words: 64,
      steps: u8(steps),
      sizes: :two,
      restarts: false,
      stalls: true,
    }

    for seed in 0..10 {
      expect_last_session(run(Workload { ..load, seed: u32(seed) }), samples.event([0; 4]))
    }
  }
}

test "whatever the pointers hold, no intact record is lost" (load: Workload, head: u16, tail: u16) {
  var history = run(load)
  history.writer.header.head = u32(Int(head) % (load.words + 2) * 4)
  history.writer.header.tail = u32(Int(tail) % (load.words + 2) * 4)
  recovered = recover(history.writer.ring())
  leftovers = recovered.leftovers()
  for written in history.held() {
    is_in_timeline =
      recovered.readings.any(reading => recovered.timeline(reading).any(r => written.matches(r)))
    expect leftovers.count(record => written.matches(record)) == if is_in_timeline { 0 } else { 1 }
  }
}

test "no pointers make the current session a mere leftover, unless an old one shows through" (
  load: Workload,
) {
  history = run(Workload { ..load, restarts: true })
  if history.has_old_session_showing(history.writer) { return }
  var writer = copy history.writer
  positions = history.log.last_items(12).map(entry => u32(entry.end(writer)))
  for tail in positions {
    for head in positions {
      (writer.header.tail, writer.header.head) = (tail, head)
      expect_shown_or_disputed(writer, writer.session)
    }
  }
}

test "no lost record makes the current session a mere leftover, unless an old one shows through" (
  load: Workload,
) {
  history = run(Workload { ..load, restarts: true })
  held = history.held()
  if held.size < 2 or history.has_old_session_showing(history.writer) { return }
  for lost in held {
    var writer = copy history.writer
    writer.store(lost.offset, List.filled(lost.size, u8(0xff)))
    expect_shown_or_disputed(writer, writer.session)
  }
}

test "with no usable pointers, one session's timeline is still exact" (load: Workload) {
  var history = run(Workload { ..load, restarts: false })
  (history.writer.header.head, history.writer.header.tail) = (0xffff_ffff, 0xffff_ffff)
  expect_exactly(history.writer, history.held())
}

// A stale patch holds what the ring held some steps earlier. Sizes are in 256ths of the ring.
type Harm = flip(u16) | zeros(u16, u8) | stale(u16, u8, u8)

fn damage(edit writer: Writer, load: Workload, harm: Harm) {
  capacity = writer.area.size
  match harm {
    :flip(bit) => writer.area[Int(bit) / 8 % capacity] ^= u8(1) << (Int(bit) % 8)
    :zeros(at, size) => writer.store(at, List.filled(capacity * size / 256, u8(0)))
    :stale(at, size, steps) => {
      age = min(steps % 32, load.steps)
      earlier = run(Workload { ..load, steps: load.steps - age }).writer.area
      writer.store(at, earlier[Int(at) % capacity..].first_items(capacity * size / 256))
    }
  }
}

test "whatever befalls the records, a correct pointer is confirmed, or its line allows for a loss" (
  load: Workload,
  harms: [Harm; 3],
  unwritten: u8,
  cut: u8?,
) {
  var writer = run(load).writer, rng = random.new(load.seed)
  for _ in 0..Int(unwritten % 4) {
    _ = writer.reserve(random_event(edit rng, load.sizes, writer))
  }

  for harm in harms {
    damage(edit writer, load, harm)
    ring = Ring { header: writer.header, area: writer.area[..writer.area.size - Int(cut else 0)] }
    for line in report_on(ring, :summary).lines() {
      if not line.starts_with("? tail ") and not line.starts_with("? head ") { continue }
      expect line.ends_with(" lost") and not line.contains(": wrong")
    }
  }
}

// A stretch of the ring as the same session had it `age` * 65,536 records earlier. So it's never
// very near a multiple of 2^32 records old, which rule 9 excepts. Places are in 256ths of the ring.
data Page { age: u16, lap: u8, at: u8, size: u8 } where age > 0

fn put_back(edit writer: Writer, page: Page, edit rng: Rng, sizes: Sizes) {
  capacity = writer.area.size
  var early = Writer(writer.header, writer.session)
  (early.next_sequence, early.lap) = (0 -% (u32(page.age) << 16), page.lap)
  for _ in 0..capacity / 28 { early.write(random_event(edit rng, sizes, early)) }
  at = capacity * page.at / 256
  writer.store(at, early.area[at..].first_items(capacity * page.size / 512))
}

test "however old a stale page is, what's left between two correct pointers is a timeline" (
  load: Workload,
  pages: [Page; 3],
  is_reserving: Bool,
) {
  history = run(load)
  var writer = copy history.writer, held = history.held(), rng = random.new(load.seed)
  if is_reserving {
    _ = writer.reserve(random_event(edit rng, load.sizes, writer))
    held = held.last_items(writer.held.size - 1)
  }

  for page in pages {
    put_back(edit writer, page, edit rng, load.sizes)
    left = held.filter(entry => entry.is_in(writer))
    if left.is_empty() or left.first() != held.first() or left.last() != held.last() { return }
    recovered = recover(writer.ring())
    own = recovered.readings.first_where(
      reading => recovered.records[reading.from].session == writer.session
    )
    expect own is some(reading)
      and is_timeline_of(recovered.timeline(reading), left)
      and reading.votes.tail
      and reading.votes.head
  }
}

test "after any damage, what's called committed was, and a timeline is one lap in order" (
  load: Workload,
  harms: [Harm; 3],
) {
  var history = run(load)
  for harm in harms { damage(edit history.writer, load, harm) }
  ring = history.writer.ring()
  recovered = recover(ring)
  for record in recovered.records {
    written =
      history.log.first_where(entry => entry.matches(record)) else panic("it was never written")
    if record.state is :committed {
      expect written.state is :committed and ring.message(record) == written.event.message
    }
  }

  for reading in recovered.readings {
    timeline = recovered.timeline(reading)
    positions =
      timeline.filter_map(record => history.log.find_where(entry => entry.matches(record)))
    expect positions.is_sorted() and timeline.all(record => record.session == timeline[0].session)
    expect history.log[positions[0]..=positions[positions.size - 1]].sum(entry => entry.size)
      <= ring.area.size
  }
}
