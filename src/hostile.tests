// Rings that no writer would make. Random damage can't produce a valid mark, so these are forged.
import ./records { Record, Ring }
import ./recovery
import ./report { report_on }
import ./samples { empty_ring, event, tie_of_sessions, write_unfinished }
import ./writer { Writer }

type Few = u8 where it < 4

data Forgery { word: u8, size: u8, session: Few, sequence: i8, lap: Few, is_committed: Bool }

fn forge(edit writer: Writer, forgery: Forgery) {
  writer.restart(forgery.session)
  writer.header.head = u32(Int(forgery.word) * 4 % writer.area.size)
  writer.next_sequence = u32.wrap(forgery.sequence)
  writer.lap = forgery.lap
  slot = writer.reserve(event(List.filled(Int(forgery.size) % 37, u8('x'))))
  writer.begin(slot)
  if forgery.is_committed { writer.commit(slot) }
}

test "every record is in the report, and none looks complete unless it's committed" (
  forgeries: List<Forgery>,
  head: u8,
  tail: u8,
  cut_at: u8?,
) {
  var writer = empty_ring()
  for forgery in forgeries { forge(edit writer, forgery) }
  (writer.header.head, writer.header.tail) = (head, tail)
  size = cut_at.map(at => Int(at)) else 256
  ring = Ring { header: writer.header, area: writer.area[..size] }

  report = report_on(ring)
  for record in ring.survey() {
    mentions = report.lines().filter(line => line.contains("   0x{record.offset.hex(8)}  #"))
    expect not mentions.is_empty()
    for line in mentions {
      expect line.contains("raw bytes") == (record.state is not :committed)
      if record.state is not :committed { expect not line.starts_with(" ") }
    }
  }
}

fn bytes_of(record: Record) -> Set<Int> {
  Set.of(List.filled_by(Int(record.length).round_up(4), at => (record.offset + at) % 256))
}

fn is_overlapped(record: Record, all: [Record]) -> Bool {
  all.any(other => other.session != record.session and bytes_of(other).has_any(bytes_of(record)))
}

fn expect_shown_or_disputed_once(ring: Ring, session: u32) {
  report = report_on(ring)
  lines = report.lines().filter(line => line.contains("session {session.hex(8)}"))
  is_shown = lines.any(line => line.starts_with("  start: "))
  expect lines.count(line => line.starts_with("? disputed: ")) == if is_shown { 0 } else { 1 }
}

test "a session that isn't followed and has a record to itself is shown or disputed" (
  forgeries: [Forgery; 8],
) {
  var writer = empty_ring()
  for forgery in forgeries {
    forge(edit writer, forgery)  // This leaves both pointers at the forgery.
    all = writer.ring().survey()
    for _, own in all.group_by(record => record.session) {
      newest = own.max_by(record => i32.wrap(record.sequence)) else panic("a group has a record")
      is_followed = all.any(other => {
        other.session != newest.session
          and other.sequence == 0
          and other.offset == (newest.offset + newest.size()) % 256
      })

      has_one_newest = own.count(record => record.sequence == newest.sequence) == 1
      if has_one_newest and not is_followed and not own.all(record => is_overlapped(record, all)) {
        expect_shown_or_disputed_once(writer.ring(), newest.session)
      }
    }
  }
}

test "if each record of a timeline overlaps another session, every session is shown or disputed" (
  forgeries: [Forgery; 8],
  head: u8,
  tail: u8,
) {
  var writer = empty_ring()
  for forgery in forgeries {
    forge(edit writer, forgery)
    (writer.header.head, writer.header.tail) = (head / 4 * 4, tail / 4 * 4)
    recovered = recovery.recover(writer.ring())
    if recovered.readings.any(reading => reading.votes.tail and reading.votes.head) { continue }
    overlapped = recovered.records.filter(record => is_overlapped(record, recovered.records))
    timelines = recovered.readings.map(reading => recovered.timeline(reading))
    if not timelines.any(timeline => timeline.all(record => overlapped.has(record))) { continue }
    for record in recovered.records { expect_shown_or_disputed_once(writer.ring(), record.session) }
  }
}

data Place { session: Few, is_first: Bool }

// Fills the ring with records of one size, and returns where the readings start and which sessions
// are disputed. Their numbers in the ring are scrambled by `mask`.
fn outcome(places: [Place; 8], tail: u8, head: u8, mask: u32) -> (Set<Int>, Set<u32>) {
  var writer = empty_ring()
  for i, place in places {
    writer.restart(u32(place.session) ^ mask)
    is_first = place.is_first and places[..i].all(other => other.session != place.session)
    writer.next_sequence = if is_first { 0 } else { u32(i + 1) }
    writer.write(event("word".bytes))
  }

  (writer.header.tail, writer.header.head) = (u32(tail % 16) * 32, u32(head % 16) * 32)
  recovered = recovery.recover(writer.ring())
  starts = recovered.readings.map(reading => Int(recovered.records[reading.from].offset))
  (Set.of(starts), Set.of(recovered.disputed.map(session => session ^ mask)))
}

test "sessions' numbers are random, so they decide nothing" (
  places: [Place; 8],
  tail: u8,
  head: u8,
) {
  for mask in 1..4 {
    expect outcome(places, tail, head, u32(mask)) == outcome(places, tail, head, 0)
  }
}

// Comparing every session with every other would run out of time.
test "a ring in which 30,000 sessions are tied" {
  writer = tie_of_sessions(30_000, thread: 3)
  expect report_on(writer.ring()).cut('\n').0.contains("supports 30000 starting points equally")
}

// So would comparing every record with every other.
test "a ring in which each of 30,000 records overlaps the next, which is of another session" {
  var writer = empty_ring(30_000 * 28)
  for i in 0..30_000 {
    writer.restart(u32(i))
    (writer.next_sequence, writer.header.head) = (1, u32(i * 28))
    write_unfinished(edit writer, event([0; 28]), 0)
  }

  (writer.header.head, writer.header.tail) = (1, 0)
  expect recovery.recover(writer.ring()).disputed.size == 29_999
}
