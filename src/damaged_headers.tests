// Tests when a header that fails its checksum is read, and what the report then says.
import server/scenarios { CommandResult, run_command }
import ./layout { Header }
import ./main { with_tool }
import ./practice { Damage }
import ./samples {
  empty_ring, event, misnamed, net_ring, opened_then, ring_after, send_part, with_byte,
  write_events, write_message, write_unfinished, zeros,
}
import ./writer { Event, Writer }

const warning = "? damaged header: the name and the size may be wrong\n"

test "a ring with a flipped bit in its name is read, with a warning" with scenarios {
  stdout = """
    ring 1 "nat" at 0x00000000, 256 bytes
    ? damaged header: the name and the size may be wrong
      start: #0 of session 0000000a, supported by the tail, the head and the records
      tail 0x00000000: confirmed
      head 0x00000040: confirmed
      timeline: 2 committed
        0x00000000  #0  0.000516s  thread 1  "open"
        0x00000020  #1  0.002168s  thread 2  "send"

    300 bytes scanned: 1 ring, 1 with doubtful parts, 0 more not read

    """
  with_tool(() => {
    expect run_command("scan -", input: misnamed(opened_then(2168, "send", thread: 2)))
      == CommandResult { exit_code: 1, stdout }
  })
}

test "a summary warns of a damaged checksum, and a ring with two doubts counts once"
    with scenarios {
  var writer = net_ring()
  write_message(edit writer, 516, "open")
  write_unfinished(edit writer, Event { thread: 2, micros: 2168, message: "send".bytes }, 2)
  stdout = """
    ring 1 "net" at 0x00000000, 256 bytes
    ? damaged header: the name and the size may be wrong
      start: #0 of session 0000000a, supported by the tail, the head and the records
      tail 0x00000000: confirmed
      head 0x00000040: confirmed
      timeline: 1 committed, 1 unfinished
    ?   0x00000020  #1  0.002168s  thread 2  UNFINISHED, raw bytes "se\\x00\\x00"

    300 bytes scanned: 1 ring, 1 with doubtful parts, 0 more not read

    """
  with_tool(() => {
    expect run_command("scan --summary -", input: with_byte(writer.image(), 33, 0x16))
      == CommandResult { exit_code: 1, stdout }
  })
}

test "a wrong capacity is taken as it stands" with scenarios {
  var writer = net_ring()
  write_message(edit writer, 516, "open")
  for i, micros in [2150, 3190, 4438, 4946] { send_part(edit writer, micros, i + 1) }
  image = concat([with_byte(writer.image(), 12, 32), ".".repeat(32)])
  stdout = """
    ring 1 "net" at 0x00000000, 288 bytes
    ? damaged header: the name and the size may be wrong
      start: #1 of session 0000000a, supported by the tail, the head and the records
      tail 0x00000020: confirmed
    ? head 0x00000020: 32 bytes were reserved for a record that is unwritten or lost
      timeline: 3 committed, 1 corrupt
        0x00000020  #1  0.002150s  thread 1  "send part 1........................."
        0x00000060  #2  0.003190s  thread 1  "send part 2........................."
        0x000000a0  #3  0.004438s  thread 1  "send part 3........................."
    ?   0x000000e0  #4  0.004946s  thread 1  CORRUPT, raw bytes "send par{".".repeat(28)}"

    332 bytes scanned: 1 ring, 1 with doubtful parts, 0 more not read

    """
  with_tool(() => {
    expect run_command("scan -", input: image) == CommandResult { exit_code: 1, stdout }
  })
}

test "a size that's too large makes leftovers of the records before the wrap" with scenarios {
  var writer = net_ring(8192)
  for i in 0..256 + 113 {
    write_events(edit writer, [(if i < 256 { 1 } else { 2 }, i, "tick")])
  }

  image = with_byte(writer.image(), 14, 1) + zeros(65536)
  with_tool(() => {
    result = run_command("threads -", input: image)
    expect result.exit_code == 1 and result.stdout.contains(" 73728 bytes\n{warning}")
    expect result.stdout.contains("not in the current lap: 143 committed\n")
    expect result.stdout.contains("thread 2: 113 committed")
    expect not result.stdout.contains("thread 1")
  })
}

test "a header is listed if its id is damaged, or if it has a record but an illegal capacity"
    with scenarios {
  image = opened_then(2168, "send", thread: 2).image()
  stdout = """
    ? not read: the ring header at 0x00000000 is damaged or cut off

    ? not read: the ring header at 0x0000012c is damaged or cut off

    600 bytes scanned: 0 rings, 0 with doubtful parts, 2 more not read

    """
  with_tool(() => {
    expect run_command("scan -", input: with_byte(image, 8, 0x44) + with_byte(image, 12, 1))
      == CommandResult { exit_code: 1, stdout }
  })
}

fn lone_record_at(offset: u32, capacity: layout.Capacity) -> Writer {
  var writer = Writer(Header { id: 0x16, capacity, name: "net".bytes, head: offset }, 0xa)
  writer.next_sequence = 99
  write_message(edit writer, 613, "last")
  writer.header.tail = 0
  writer
}

test "a damaged header needs a record that begins in the first 4,096 bytes" with scenarios {
  image = misnamed(lone_record_at(4092, 4352)) + misnamed(lone_record_at(4096, 4352))
  stdout = """
    ring 1 "nat" at 0x00000000, 4352 bytes
    ? damaged header: the name and the size may be wrong
      start: #99 of session 0000000a, supported by the head and the records
    ? tail 0x00000000: unconfirmed: it is wrong, or records at that end of the timeline are lost
      head 0x0000101c: confirmed
      timeline: 1 committed
        0x00000ffc  #99  0.000613s  thread 1  "last"

    ? not read: the ring header at 0x0000112c is damaged or cut off

    8792 bytes scanned: 1 ring, 1 with doubtful parts, 1 more not read

    """
  with_tool(() => {
    expect run_command("scan -", input: image) == CommandResult { exit_code: 1, stdout }
  })
}

fn after_title(report: Str) -> Str { report.cut('\n').1 else panic("a report has a last line") }

// Bytes 16 to 35 of a header are its name and its checksum.
type NameOrChecksumBit = Int where 16 * 8 <= it < 36 * 8

// A CRC-32C notices any three flipped bits.
type FlippedBits = List<NameOrChecksumBit> where 1 <= it.size <= 3

test "damage to a name or a checksum adds a warning, and changes no record" (
  bits: FlippedBits,
  seed: u64,
  damage: Damage,
  is_large: Bool,
  is_summary: Bool,
  cut: u8,
) with scenarios {
  whole = practice.make(seed, if is_large { 5000 } else { 1024 }, damage).image
  intact = whole[..whole.size - cut]
  var damaged = copy intact
  for bit in Set.of(bits) { damaged[bit / 8] ^= u8(1) << (bit % 8) }
  command = if is_summary { "scan --summary -" } else { "scan -" }
  with_tool(() => {
    plain = run_command(command, input: intact).stdout
    result = run_command(command, input: damaged)
    expect result.exit_code == 1 and not plain.contains(warning)
    expect after_title(result.stdout)
      == warning + after_title(plain).replace("0 with doubtful", "1 with doubtful")
  })
}

test "the record that vouches for a header may wrap, or be cut off after 24 bytes" with scenarios {
  capacity = each(256, 4096, 4100, 4112, 4116, 4120)
  with_tool(() => {
    for offset in [0, 4, 236, 252, 4072, 4076, 4092, 4096, 4112] {
      if offset >= capacity { continue }
      image = misnamed(lone_record_at(u32(offset), capacity))
      needed = min(44 + offset + 24, image.size)
      for size in [needed - 1, needed, image.size] {
        report = run_command("scan -", input: image[..size]).stdout
        is_read = offset < 4096 and size >= needed
        expect (report.contains(warning), report.contains("? not read")) == (is_read, not is_read)
      }
    }
  })
}

test "the magic in a damaged name isn't ignored, but in a committed message it is" with scenarios {
  var writer = empty_ring()
  writer.header.name = "netTRCRING1".bytes
  writer.write(event("TRCRING1".bytes))
  with_tool(() => {
    report = run_command("scan -", input: misnamed(writer)).stdout
    expect report.contains("skipped: the TRCRING1 at 0x00000013 looks like plain text\n")
    expect report.count("skipped: ") == 1
    expect report.ends_with("1 ring, 1 with doubtful parts, 0 more not read\n")
  })
}

test "a ring that has overwritten another's name is found, and warns before all else"
    with scenarios {
  var image = ring_after(20, capacity: 1000).image()
  image[16..316].copy_from(misnamed(opened_then(2168, "send", thread: 2)))
  with_tool(() => {
    report = run_command("scan -", input: image).stdout
    expect report.contains("at 0x00000010, 256 bytes\n{warning}  lies inside ring 1\n")
    expect report.ends_with("2 rings, 2 with doubtful parts, 0 more not read\n")
  })
}

test "a pile of damaged headers is read no deeper than any other" with scenarios {
  vouched = misnamed(ring_after(1, capacity: 4096))[..84]
  pile = vouched.repeat(20) + with_byte(vouched, 8, 0x44)
  with_tool(() => {
    report = run_command("scan -", input: pile).stdout
    expect report.count(warning) == 16 and report.count("lies inside 16 other rings") == 4
    expect report.ends_with("16 rings, 16 with doubtful parts, 5 more not read\n")
  })
}
