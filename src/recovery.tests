import ./frozen
import ./samples { empty_ring, event, ring_after, write_records, write_unfinished }
import ./writer { Writer }

// The sequence numbers in each reading.
fn readings_of(writer: Writer) -> List<List<u32>> {
  recovered = recover(writer.ring())
  recovered.readings.map(reading => recovered.timeline(reading).map(record => record.sequence))
}

fn leftovers_of(writer: Writer) -> List<u32> {
  recover(writer.ring()).leftovers().map(record => record.sequence)
}

// Records 6 to 9 of one session are at offsets 240, 24, 64 and 104, and 0 and 1 of the next are at
// 144 and 184.
fn restarted() -> Writer {
  var writer = ring_after(10)
  writer.restart(0xb)
  write_records(edit writer, 2)
  writer
}

test "an empty ring has no reading" { expect readings_of(empty_ring()) == [] }

test "an undamaged ring has every vote" {
  recovered = recover(ring_after(each(1, 7, 10), capacity: each(256, 280)).ring())
  expect recovered.readings.map(reading => reading.votes.count()) == [3]
}

test "one wrong pointer never moves the start" {
  writer = if each(true, false) { restarted() } else { ring_after(10) }
  for pointer in 0..300 {
    var wrong_tail = copy writer, wrong_head = copy writer
    wrong_tail.header.tail = u32(pointer)
    wrong_head.header.head = u32(pointer)
    expect readings_of(wrong_tail) == readings_of(writer)
    expect readings_of(wrong_head) == readings_of(writer)
  }
}

test "the records alone find the start when both pointers are garbage" {
  var plain = ring_after(10), two_sessions = restarted()
  (plain.header.head, plain.header.tail) = (0xffff_ffff, 0xffff_ffff)
  two_sessions.header = plain.header
  expect readings_of(plain) == [[4, 5, 6, 7, 8, 9]]
  expect readings_of(two_sessions) == [[0, 1]] and leftovers_of(two_sessions) == [6, 7, 8, 9]
}

test "stale pointers that agree with each other don't hide newer records" {
  var writer = ring_after(13, capacity: 400)
  writer.header = ring_after(each(2, 9, 10, 11), capacity: 400).header
  expect readings_of(writer) == [[3, 4, 5, 6, 7, 8, 9, 10, 11, 12]]
}

test "records that were given up for a reservation are leftovers" {
  var writer = ring_after(10)
  _ = writer.reserve(event([0; 30]))
  expect readings_of(writer) == [[6, 7, 8, 9]] and leftovers_of(writer) == [4, 5]
}

test "a tie: the tail has given up a record, and there's no head to confirm it" {
  var writer = ring_after(10)
  _ = writer.reserve(event([]))
  writer.header.head = 0xffff_ffff
  expect readings_of(writer) == [[4, 5, 6, 7, 8, 9], [5, 6, 7, 8, 9]]
  expect leftovers_of(writer) == []
}

test "a tie: the record that joins two sessions is gone, and so are the pointers" {
  var writer = restarted()
  writer.store(144, [0xff; 40])
  expect readings_of(writer) == [[1]]
  (writer.header.head, writer.header.tail) = (0xffff_ffff, 0xffff_ffff)
  expect readings_of(writer) == [[6, 7, 8, 9], [1]]
}

test "a tie: each of two sessions begins where the other ends" {
  var writer = ring_after(4, capacity: 280)
  writer.restart(0xb)
  write_records(edit writer, 3)
  expect readings_of(writer) == [[0, 1, 2]]

  // The tail now speaks for the second session, and the head for the first.
  writer.header.tail = 160
  writer.header.head = 160
  expect readings_of(writer) == [[0, 1, 2, 3], [0, 1, 2]]
}

test "an earlier session that shows through a hole makes no tie" {
  var writer = ring_after(10, capacity: 400)
  earlier = copy writer.area[80..160]
  writer.restart(each(0x9, 0xb))
  write_records(edit writer, 10)
  writer.store(80, earlier)
  (writer.header.head, writer.header.tail) = (0xffff_ffff, 0xffff_ffff)
  expect readings_of(writer) == [[0, 1, 4, 5, 6, 7, 8, 9]] and leftovers_of(writer) == [2, 3]
}

test "an undamaged ring has no tie, even if an old record shows through and ends at the head" {
  var writer = empty_ring()
  for size in [4, 36] { writer.write(event(List.filled(size, u8('a')))) }

  // The second of those, from 32 to 96, shows through an unfinished record on each of two laps.
  writer.restart(0xb)
  for lap in 0..2 {
    for size in [12, 12, 12, 16] { writer.write(event(List.filled(size, u8('b')))) }
    write_unfinished(edit writer, event([0; 32]), 0)
    if lap == 1 { writer.restart(0xc) }
    writer.write(event("last".bytes))
  }

  expect writer.ring().survey().any(record => record.session == 0xa) and writer.header.head == 96
  expect readings_of(writer) == [[0]]
}

test "a tie: a short session lies where the old tail would allow a reservation" {
  var writer = ring_after(2)
  writer.restart(0xb)
  write_records(edit writer, 1)
  writer.header.tail = 0
  expect readings_of(writer) == [[0, 1], [0]]
}

test "a tail that has moved before the head makes no tie, though another session seems to follow" {
  var writer = ring_after(1, capacity: 280)
  writer.restart(0xb)
  write_records(edit writer, 6)
  expect readings_of(writer) == [[0, 1, 2, 3, 4, 5]]

  _ = writer.reserve(event([0; 30]))
  writer.header.head = 0
  expect readings_of(writer) == [[0, 1, 2, 3, 4, 5]]
}

test "a first reservation only brings back the session before last if both pointers support it" {
  var writer = ring_after(2, capacity: 280)
  writer.restart(0xb)
  write_records(edit writer, 6)
  writer.restart(0xc)
  size = each(0, 12)
  _ = writer.reserve(event(List.filled(size, u8(0))))

  // The tail is now at the first session's #1, and the head may be at the end of it.
  if size == 0 {
    expect readings_of(writer) == [[0, 1, 2, 3, 4, 5]] and leftovers_of(writer) == [1]
  } else {
    expect readings_of(writer) == [[1], [0, 1, 2, 3, 4, 5]] and leftovers_of(writer) == []
  }
}

test "a short session that has lost its first record isn't taken for a reservation" {
  var writer = ring_after(2, capacity: 400)
  writer.restart(0xb)
  write_records(edit writer, 2)
  writer.store(80, [0xff; 40])
  expect readings_of(writer) == [[1]]
}

test "a tie: a lap begins at the end of a wider one, and not inside it" {
  var writer = ring_after(3)
  writer.restart(0xb)
  writer.next_sequence = 5
  write_records(edit writer, 1)
  (writer.header.head, writer.header.tail) = (0xffff_ffff, 0xffff_ffff)
  expect readings_of(writer) == [[0, 1, 2], [5]]
}

// The readings that account for the whole ring, by the numbers of their first records.
fn fitting_starts(writer: Writer) -> List<u32> {
  var found = writer.ring().survey()
  last_laps = laps.arrange(edit found, writer.header.capacity)
  candidates = voting.count_votes(writer.header, found, last_laps)
  frozen.fitting_readings(writer.header, found, last_laps, candidates)
    .map(reading => found[reading.from].sequence)
}

test "a ring isn't undamaged if the tail has given up more than any record could have needed" {
  unused = each(60, 64)
  var writer = empty_ring()
  for size in [unused, 48, 48, 48, 112 - unused] {
    writer.write(event(List.filled(size - 28, u8('x'))))
  }

  writer.store(0, [0xff; 24])
  writer.header.tail = u32(unused)
  expect fitting_starts(writer) == if unused < 64 { [1] } else { [] }
}

test "a session isn't in a hole of the one that it follows, though that shows on both sides" {
  var writer = ring_after(10, capacity: 400)
  writer.restart(0xb)
  write_unfinished(edit writer, event([0; 72]), 0)
  write_records(edit writer, 1)
  (writer.header.head, writer.header.tail) = (0xffff_ffff, 0xffff_ffff)
  expect readings_of(writer) == [[0, 1]] and leftovers_of(writer) == [1, 4, 5, 6, 7, 8, 9]
}

test "a message that spells a record just after the wrap doesn't take over the timeline" {
  var phantom = empty_ring()
  phantom.next_sequence = 500
  phantom.write(event([]))

  var writer = ring_after(5)
  writer.write(event("fill".bytes))
  writer.write(event(phantom.area[..28]))
  expect writer.area[..28] == phantom.area[..28]
  expect readings_of(writer) == [[1, 2, 3, 4, 5, 6]] and leftovers_of(writer) == []
}

// Three records of one session and four of the next fill the ring, so each ends where the other
// begins.
fn two_sessions_all_round() -> Writer {
  var writer = ring_after(3, capacity: 280)
  writer.restart(0xb)
  write_records(edit writer, 4)
  writer
}

test "a tie: a third session's first reservation looks like stale pointers of the first" {
  var writer = two_sessions_all_round()
  writer.restart(0xc)
  _ = writer.reserve(event([0; 12]))
  expect writer.header == ring_after(1, capacity: 280).header
  expect readings_of(writer) == [[0, 1, 2], [0, 1, 2, 3]]
}

test "of two laps that are equally wide, neither is the widest for having a lower session number" {
  var writer = ring_after(10, capacity: 400)
  earlier = copy writer.area[80..120]
  for session in each([1, 2], [2, 1]) {
    writer.restart(u32(session))
    write_records(edit writer, 5)
    writer.store(writer.held[0].offset, [0; 40])
  }

  writer.store(80, earlier)
  (writer.header.head, writer.header.tail) = (0xffff_ffff, 0xffff_ffff)
  expect readings_of(writer).sorted() == [[1, 2, 3, 4], [1, 3, 4], [2]]
}

test "a tie: the pointers' lap shares records with a newer one, which its start can't be in" {
  earlier = ring_after(18, capacity: 400)
  var writer = ring_after(20, capacity: 400)
  writer.header = earlier.header
  writer.store(320, earlier.area[320..360])
  expect readings_of(writer)
    == [[8, 10, 11, 12, 13, 14, 15, 16, 17], [10, 11, 12, 13, 14, 15, 16, 17, 19]]
  expect leftovers_of(writer) == []
}

test "an earlier lap is a timeline only if both pointers support it, and it can give up records" {
  var writer = ring_after(10, capacity: 400), early = empty_ring(400)
  early.next_sequence = 0x7000_0000
  write_records(edit early, 10)
  writer.store(120, early.area[120..200])
  for (tail, head, lap) in [
    (0, 0, [u32(0), 1, 2, 5, 6, 7, 8, 9][..]),
    (40, 40, [u32(1), 2, 5, 6, 7, 8, 9][..]),
    (80, 44, [u32(2), 5, 6, 7, 8, 9][..]),
    (80, 40, []),
    (40, 0, []),
    (0, 360, []),
    (1, 0, []),
  ] {
    (writer.header.tail, writer.header.head) = (u32(tail), u32(head))
    expect readings_of(writer).join([]) == lap + [0x7000_0003, 0x7000_0004]
  }
}
