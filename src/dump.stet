// Finds the rings in a dump, reading it once from start to end and holding one ring at a time.
import io
import ./layout { Header, header_size, magic }
import ./records { Ring }
import ./report { Detail }

pub data Totals { rings: Int = 0, doubtful: Int = 0, unreadable: Int = 0 }

pub fn Totals.is_clean(self) -> Bool { @rings > 0 and @doubtful == 0 and @unreadable == 0 }

// Passes the report on the whole dump to `add`.
pub fn scan(take input: io.Reader, detail: Detail, add: fn([u8]) fails io.Error) -> Totals {
  var totals = Totals {}
  while skip_to_magic(edit input) {
    at = input.position()
    _ = input.fill(header_size)
    if layout.parse_header(input.buffered()) is some(header) {
      _ = input.fill(header_size + header.capacity)
      ring = Ring { header, area: input.buffered()[header_size..].first_items(header.capacity) }
      totals.rings += 1
      add(title(totals.rings, at, header))
      if report.write_ring(ring, detail, add) { totals.doubtful += 1 }
      add("\n")
    } else {
      totals.unreadable += 1
      add("? not read: the ring header at 0x{at.hex(8)} is damaged or cut off\n\n")
    }

    // The search goes on inside the ring, since its memory may have been reused for another.
    input.skip(magic.size)
  }

  add("{input.position()} bytes scanned: {totals.rings.with_noun("ring", "rings")}, ")
  add("{totals.doubtful} with doubtful parts, {totals.unreadable} more not read\n")
  totals
}

// Returns false if the input ends first.
fn skip_to_magic(edit input: io.Reader) -> Bool {
  while input.fill(magic.size) >= magic.size {
    if input.buffered().find_bytes(magic) is some(at) {
      input.skip(at)
      return true
    }

    // The last few bytes may begin a match that the next read completes.
    input.skip(input.buffered().size - (magic.size - 1))
  }

  input.skip(input.buffered().size)
  false
}

fn title(number: Int, at: Int, header: Header) -> Text {
  var line = "ring {number} "
  report.add_quoted(edit line, header.name)
  line + " at 0x{at.hex(8)}, {header.capacity} bytes\n"
}
