import ./samples { empty_ring, event, ring_after }
import ./writer { Writer }

fn states(writer: Writer) -> List<(u32, State)> {
  writer.ring().survey().map(record => (record.sequence, record.state))
}

test "a record's bytes are as LAYOUT.md gives them" {
  var writer = ring_after(1)
  writer.lap = 9
  writer.write(event("hi".bytes))
  fields = concat([[30, 0], [3, 0], [0xa, 0, 0, 0], [1, 0, 0, 0], [0xdc, 5, 0, 0, 0, 0, 0], [9]])
  begin = crc.crc32c(0, concat([[7, 0, 0, 0], [40, 0, 0, 0], fields]))
  covered = concat([begin.le_bytes(), fields, "hi", [0, 0]])
  expect writer.area[40..72] == concat([covered, (crc.crc32c(0, covered) | 1).le_bytes()])
  expect (writer.header.tail, writer.header.head) == (0, 72)
}

test "a record is rejoined wherever the wrap cuts it" {
  capacity = each(256, 4096)
  for offset in capacity - 64..capacity by 4 {
    var writer = empty_ring(capacity)
    writer.header.head = u32(offset)
    writer.write(event("a message that crosses the wrap".bytes))
    expect states(writer) == [(0, :committed)]
    ring = writer.ring()
    expect ring.message(ring.survey()[0]) == "a message that crosses the wrap".bytes
  }
}

test "any part of a message matches wherever the wrap cuts it, and its neighbors don't" {
  message = "over the wrap".bytes
  for offset in 256 - 48..256 by 4 {
    var writer = empty_ring()
    writer.header.head = u32(offset)
    writer.write(event(message))
    ring = writer.ring()
    record = ring.survey()[0]
    for from in 0..message.size {
      for to in from..=message.size { expect ring.matches(record, message[from..to]) }
    }

    // The lap before it and the padding after it are both zeros.
    expect not ring.matches(record, [0])
  }
}

test "the shortest and longest records are found at every offset" {
  message = List.filled(each(0, 996), u8('x'))
  for offset in 0..4096 by 4 {
    var writer = empty_ring(4096)
    writer.header.head = u32(offset)
    writer.write(event(message))
    ring = writer.ring()
    expect ring.survey().map(record => (record.state, ring.message(record)))
      == [(:committed, message)]
  }
}

test "a record is unfinished until its commit mark is written" {
  var writer = ring_after(each(0..14))
  slot = writer.reserve(event("twelve bytes".bytes))
  writer.begin(slot)
  for size in 0..=12 {
    writer.fill(slot, size)
    expect states(writer).has((slot.sequence, :unfinished))
  }

  writer.commit(slot)
  expect states(writer).has((slot.sequence, :committed))
}

test "a record with any one bit flipped isn't committed" {
  for bit in 0..40 * 8 {
    var writer = ring_after(1)
    writer.area[bit / 8] ^= u8(1) << (bit % 8)
    expect states(writer) == if bit < 24 * 8 { [] } else { [(0, :corrupt)] }
  }
}

test "a copy of a record isn't one, at another offset or in another ring" {
  var moved = empty_ring(), other = ring_after(1)
  moved.store(80, other.area[..40])
  other.header.id = 8
  expect states(moved) == [] and states(other) == []
}

test "a record that the end of the dump cuts isn't committed" {
  writer = ring_after(7)  // Record 6 wraps, from offset 240 to 24.
  for size in 0..256 {
    ring = Ring { header: writer.header, area: writer.area[..size] }
    found = ring.survey()
    expect found.count(record => record.state is :committed) == max(min(size, 240) / 40 - 1, 0)
    for record in found {
      expect (record.state is :cut_off) == (record.offset + 40 > size)
      expect ring.message(record).size == min(size - record.offset - 24, 12)
    }
  }
}

test "a record that a committed message spells isn't one, wherever the wrap falls" {
  (before, kept) = (each(0, 4, 8), each(24, 28))
  for offset in 0..256 by 4 {
    var phantom = empty_ring(), writer = empty_ring()
    phantom.header.head = u32((offset + 24 + before) % 256)
    phantom.next_sequence = 500
    writer.header.head = u32(offset)
    writer.write(event(List.filled(before, u8(0)) + phantom.reserve(event([])).bytes[..kept]))
    writer.write(event([]))
    expect states(writer).sorted_by(state => state.0) == [(0, :committed), (1, :committed)]
  }
}
