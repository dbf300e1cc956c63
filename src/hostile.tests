// Rings that no writer would make. Random damage can't produce a valid mark, so these are forged.
import ./records { Ring }
import ./recovery
import ./report
import ./samples { empty_ring, event }
import ./writer { Writer }

type Few = u8 where it < 4

data Forgery { word: u8, size: u8, session: Few, sequence: i8, lap: Few, is_committed: Bool }

fn forge(edit writer: Writer, forgery: Forgery) {
  writer.restart(forgery.session)
  writer.header.head = u32(Int(forgery.word) * 4 % writer.area.size)
  writer.next_sequence = u32.wrap(forgery.sequence)
  writer.lap = forgery.lap
  slot = writer.reserve(event(List.filled(Int(forgery.size) % 37, u8('x'))))
  writer.begin(slot)
  if forgery.is_committed { writer.commit(slot) }
}

fn report_lines(ring: Ring) -> List<Text> {
  var text = List<u8>()
  _ = report.write_ring(ring, recovery.recover(ring), :full, piece => text.extend(piece))
  text.utf8_lossy().lines().map(line => "{line}")
}

test "every record is in the report, and none looks complete unless it's committed" (
  forgeries: List<Forgery>,
  head: u8,
  tail: u8,
  cut_at: u8?,
) {
  var writer = empty_ring()
  for forgery in forgeries { forge(edit writer, forgery) }
  (writer.header.head, writer.header.tail) = (head, tail)
  size = cut_at.map(at => Int(at)) else 256
  ring = Ring { header: writer.header, area: writer.area[..size] }

  lines = report_lines(ring)
  for record in ring.survey() {
    mentions = lines.filter(line => line.contains("   0x{record.offset.hex(8)}  #"))
    expect not mentions.is_empty()
    for line in mentions {
      expect line.contains("raw bytes") == (record.state is not :committed)
      if record.state is not :committed { expect not line.starts_with(" ") }
    }
  }
}

// Comparing every session with every other would run out of time.
test "a ring in which each of 30,000 sessions is a rival" {
  var writer = empty_ring(30_000 * 28)
  for session in 0..30_000 {
    writer.restart(u32(session))
    writer.next_sequence = 1
    writer.write(event([]))
  }

  (writer.header.head, writer.header.tail) = (1, 1)
  expect report_lines(writer.ring())[0].contains("supports 30000 starting points equally")
}
