// Finds the rings in a dump, reading it once from start to end and holding one ring at a time.
must only panic explicitly

import io
import ./doubts
import ./layout { Header, header_size, magic }
import ./quoting { add_quoted }
import ./records { Offset, Record, Ring }
import ./recovery
import ./report { Detail }

// The counts cover the whole dump, whichever rings are shown.
pub data Totals {
  rings: Int = 0,
  doubtful: Int = 0,
  not_read: Int = 0,      // The headers that were only listed, for either reason.
  is_name_missing: Bool,  // A name was asked for, and no ring that was read has it.
}

pub fn Totals.is_clean(self) -> Bool {
  @rings > 0 and @doubtful == 0 and @not_read == 0 and not @is_name_missing
}

// A ring's memory may have been reused for others, so the search goes on inside it. Each ring costs
// its whole capacity to read, so without this limit a pile of headers would take quadratic time.
const max_overlap = 16

// A ring that the search is still inside. Its header's checksum vouches for the bytes before
// `checked_end`, and `quoted` has the places where one of its committed messages holds the magic.
// All positions are in the dump.
type Enclosing { number: Int, checked_end: Int, end: Int, quoted: Set<Int> }

// Whether one of the ring's checksums shows that the magic here is just part of its name or a
// message.
fn Enclosing.vouches_for(self, at: Int) -> Bool { at < @checked_end or @quoted.has(at) }

type Scanner { detail: Detail, name: List<u8>?, totals: Totals, enclosing: List<Enclosing> = [] }

// Passes the report on the whole dump to `add`. Given a name, it leaves out the rings that can't
// have it.
pub fn scan(
  take input: io.Reader,
  detail: Detail,
  name: List<u8>?,
  add: fn([u8]) fails io.Error,
) -> Totals {
  var scanner = Scanner { detail, name, totals: Totals { is_name_missing: name is not none } }
  while skip_to_magic(edit input) {
    scanner.visit(edit input, add)
    input.skip(magic.size)
  }

  totals = scanner.totals
  if totals.is_name_missing and name is some(missing) {
    var line = "? no ring is named "
    add_quoted(edit line, missing)
    add("{line}\n")
  }

  add("{input.position()} bytes scanned: {totals.rings.with_noun("ring", "rings")}, ")
  add("{totals.doubtful} with doubtful parts, {totals.not_read} more not read\n")
  totals
}

// What a TRCRING1 in the dump turns out to be.
type Sighting =
  | ring(Header)
  | quoted      // It's part of another ring's name, or of a committed message.
  | plain_text  // Nothing but the magic suggests a ring, as in the tracer's own text.
  | unreadable  // It may be a header, but it's cut off or too damaged to go by.
  | too_deep    // It would be read, if it didn't lie inside so many rings.

// Decides about the magic at the input's position, and leaves that where it is.
fn identify(edit input: io.Reader, enclosing: [Enclosing]) -> Sighting {
  at = input.position()
  if enclosing.any(outer => outer.vouches_for(at)) { return :quoted }

  _ = input.fill(header_size)
  match layout.parse_header(input.buffered()) {
    :no_header => :unreadable
    :illegal_capacity(id, is_damaged) => {
      if is_damaged and not has_record_of_id(edit input, id) { :plain_text } else { :unreadable }
    }
    :header(header) => {
      if header.is_damaged and not has_early_record(edit input, header) { return :unreadable }
      if enclosing.size >= max_overlap { :too_deep } else { :ring(header) }
    }
  }
}

fn has_early_record(edit input: io.Reader, header: Header) -> Bool {
  require input.buffered().size >= header_size

  // Filling its whole capacity would let a stray magic cost as much memory as the largest ring.
  _ = input.fill(header_size + min(header.capacity, records.early_size))
  buffered_ring(input, header).has_early_record()
}

// The same for a header that gives no size. The largest rules out the fewest records.
fn has_record_of_id(edit input: io.Reader, id: u32) -> Bool {
  require input.buffered().size >= header_size

  _ = input.fill(header_size + records.early_size)
  records.has_early_record_of(id, layout.max_capacity, input.buffered()[header_size..])
}

// Reports on what begins with the magic at the input's position, and leaves that where it is.
fn Scanner.visit(edit self, edit input: io.Reader, add: fn([u8]) fails io.Error) {
  at = input.position()
  @enclosing.retain(outer => outer.end > at)
  match identify(edit input, @enclosing) {
    :quoted => {}
    :plain_text => add("skipped: the {magic} at 0x{at.hex(8)} looks like plain text\n\n")
    :unreadable => @pass_over(at, "is damaged or cut off", add)
    :too_deep => @pass_over(at, "lies inside {max_overlap} other rings", add)
    :ring(header) => {
      _ = input.fill(header_size + header.capacity)
      if @name == header.name { @totals.is_name_missing = false }

      // A ring that isn't shown is still read, for its doubts and for the headers that it quotes.
      is_shown = may_be_named(header, @name)
      @read_ring(at, buffered_ring(input, header), piece => if is_shown { add(piece) })
    }
  }
}

fn may_be_named(header: Header, name: List<u8>?) -> Bool {
  name is none or name == header.name or header.is_damaged
}

// As much of the ring at the input's position as has been read.
fn buffered_ring(input: io.Reader, header: Header) -> Ring {
  require input.buffered().size >= header_size

  Ring { header, area: input.buffered()[header_size..].first_items(header.capacity) }
}

fn Scanner.pass_over(edit self, at: Int, reason: Str, add: fn([u8]) fails io.Error) {
  @totals.not_read += 1
  add("? not read: the ring header at 0x{at.hex(8)} {reason}\n\n")
}

fn Scanner.read_ring(edit self, at: Int, ring: Ring, add: fn([u8]) fails io.Error) {
  @totals.rings += 1
  add(heading(@totals.rings, at, ring.header))
  if @enclosing.last() is some(outer) { add("  lies inside ring {outer.number}\n") }

  recovered = recovery.recover(ring)
  report.write_ring(ring, recovered, @detail, add)
  if doubts.is_doubtful(ring, recovered) { @totals.doubtful += 1 }
  add("\n")

  area_at = at + header_size
  @enclosing.push(Enclosing {
    number: @totals.rings,
    checked_end: if ring.header.is_damaged { at } else { at + layout.checksum_at },
    end: area_at + ring.header.capacity,
    quoted: Set.of(quoted_magic(ring, recovered.records).map(offset => area_at + offset)),
  })
}

// The offsets in a ring at which a committed message holds the magic.
fn quoted_magic(ring: Ring, found: [Record]) -> List<Offset> {
  var offsets = List<Offset>()
  if not ring.area.contains(magic) { return offsets }
  for record in found {
    if record.state is not :committed { continue }
    for at in ring.message(record).find_all_bytes(magic) {
      offsets.push((record.offset + records.prefix_size + at) % ring.header.capacity)
    }
  }

  offsets
}

// Returns false if the input ends first.
fn skip_to_magic(edit input: io.Reader) -> Bool {
  while input.fill(magic.size) >= magic.size {
    if input.buffered().find_bytes(magic) is some(at) {
      input.skip(at)
      return true
    }

    // The last few bytes may begin a match that the next read completes.
    input.skip(input.buffered().size - (magic.size - 1))
  }

  input.skip(input.buffered().size)
  false
}

const damage_warning = "? damaged header: the name and the size may be wrong\n"

// A ring's title, and any warning about what that says.
fn heading(number: Int, at: Int, header: Header) -> Text {
  claim result.bytes.ends_with(damage_warning) == header.is_damaged

  var text = "ring {number} "
  add_quoted(edit text, header.name)
  text.add(" at 0x{at.hex(8)}, {header.capacity} bytes\n")
  if header.is_damaged { text.add(damage_warning) }
  text
}
