import ./samples { empty_ring, event, ring_after, write_records, write_unfinished }
import ./writer { Writer }

// The sequence numbers in each lap.
fn laps_of(writer: Writer) -> List<List<u32>> {
  var found = writer.ring().survey()
  laps = arrange(edit found, writer.header.capacity)
  laps.map(lap => found[lap.from..lap.to].map(record => record.sequence))
}

test "a lap runs from the oldest record to the newest, across the wrap" {
  expect laps_of(empty_ring()) == []
  expect laps_of(ring_after(3)) == [[0, 1, 2]]
  expect laps_of(ring_after(10)) == [[4, 5, 6, 7, 8, 9]]
}

test "a lap may fill the ring exactly" {
  expect laps_of(ring_after(11, capacity: 280)) == [[4, 5, 6, 7, 8, 9, 10]]
}

test "sequence numbers may wrap" {
  var writer = empty_ring()
  writer.next_sequence = 0xffff_fffe
  write_records(edit writer, 4)
  expect laps_of(writer) == [[0xffff_fffe, 0xffff_ffff, 0, 1]]
}

test "a lap goes on past records that were destroyed" {
  var writer = ring_after(10)
  writer.store(6 * 40, [0xff; 80])
  expect laps_of(writer) == [[4, 5, 8, 9]]
}

test "records from the lap before aren't in it, even in a gap with room for the missing ones" {
  var writer = ring_after(20, capacity: 400)
  writer.store(40, ring_after(10, capacity: 400).area[40..360])
  expect laps_of(writer) == [[10, 19]]
}

test "an old record isn't in the lap, even before a gap with room for a lap of short records" {
  var writer = empty_ring(1024), earlier = List<u8>()
  for i in 0..16 {
    if i == 8 { earlier = copy writer.area }
    writer.write(event([0; 100]))
  }

  // Record 0 stands where 8 should, and the 384 bytes after it could have held the 11 missing.
  writer.store(0, earlier[..128])
  writer.store(128, [0xff; 384])
  expect laps_of(writer) == [[12, 13, 14, 15]]
}

test "the lap count may wrap" {
  var writer = empty_ring()
  writer.lap = 255
  write_records(edit writer, 10)
  expect laps_of(writer) == [[4, 5, 6, 7, 8, 9]]
}

test "an old record that shows through an unfinished one isn't in the lap" {
  var writer = ring_after(25, capacity: 1000)
  write_unfinished(edit writer, event([0; 100]), 0)
  expect writer.ring().survey().any(record => record.sequence == 1 and record.state is :committed)
  expect laps_of(writer) == [List.filled_by(22, i => u32(i + 4))]
}

test "a record isn't in the lap if the gap after it is too small or too large" {
  var too_small = ring_after(2), too_large = ring_after(2)
  too_small.next_sequence = 3
  too_large.header.head += 4
  write_records(edit too_small, 1)
  write_records(edit too_large, 1)
  expect laps_of(too_small) == [[3]] and laps_of(too_large) == [[2]]
}

test "each session has a lap of its own" {
  var writer = ring_after(10)
  writer.restart(0xb)
  write_records(edit writer, 2)
  expect laps_of(writer) == [[6, 7, 8, 9], [0, 1]]
}
