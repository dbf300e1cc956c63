// Tests which TRCRING1 is skipped as plain text, and which is listed as not read.
import crc
import server/scenarios { CommandResult, run_command }
import ./layout
import ./main { with_tool }
import ./practice { Damage }
import ./samples { event, net_ring, opened_then, ring_after, write_unfinished, zeros }

test "the tracer's own text is skipped, and leaves a dump clean" with scenarios {
  var strings =
    ["usage", "TRCRING1", "out of memory", "cannot start tracing"].join("\0").into_bytes()
  strings.grow_to(64, 0)
  stdout = """
    skipped: the TRCRING1 at 0x00000006 looks like plain text

    ring 1 "net" at 0x00000040, 256 bytes
      start: #0 of session 0000000a, supported by the tail, the head and the records
      tail 0x00000000: confirmed
      head 0x00000040: confirmed
      timeline: 2 committed
        0x00000000  #0  0.000516s  thread 1  "open"
        0x00000020  #1  0.001143s  thread 1  "send"

    364 bytes scanned: 1 ring, 0 with doubtful parts, 0 more not read

    """
  with_tool(() => {
    expect run_command("scan -", input: strings + opened_then(1143, "send").image())
      == CommandResult { stdout }
  })
}

test "the tracer's own text is listed if what follows it spells a legal capacity" with scenarios {
  strings = concat(["TRCRING1\0off\0`\0\0", zeros(28)])
  with_tool(() => {
    result = run_command("scan -", input: strings + ring_after(1).image())
    expect result.exit_code == 1
    expect result.stdout.starts_with("? not read: the ring header at 0x00000000 is damaged")
  })
}

test "a header isn't plain text if its checksum matches, or the dump cuts it off" with scenarios {
  var too_small = net_ring().header.encode()
  too_small.store_le32(12, 64)
  too_small.store_le32(32, crc.crc32c(0, too_small[..32]))
  image = concat(["TRCRING1", zeros(56), too_small, zeros(20), "TRCRING1\0bye\0"])
  stdout = """
    skipped: the TRCRING1 at 0x00000000 looks like plain text

    ? not read: the ring header at 0x00000040 is damaged or cut off

    ? not read: the ring header at 0x00000080 is damaged or cut off

    141 bytes scanned: 0 rings, 0 with doubtful parts, 2 more not read

    """
  with_tool(() => {
    expect run_command("scan -", input: image) == CommandResult { exit_code: 1, stdout }
  })
}

type Printable = u8 where ' ' <= it <= '~'

test "text after a TRCRING1 adds a line, and changes neither the counts nor the exit code" (
  text: [Printable; 36],
  size: u8,
  seed: u64,
  damage: Damage,
) with scenarios {
  // The rest of its 44 bytes may be the start of a real ring.
  before = concat(["TRCRING1", text[..8 + Int(size) % 29].map(byte => u8(byte))])
  image = practice.make(seed, 256, damage).image
  command = each("scan -", "threads -", "scan --ring other -")
  with_tool(() => {
    without = run_command(command, input: zeros(before.size) + image)
    stdout = "skipped: the TRCRING1 at 0x00000000 looks like plain text\n\n" + without.stdout
    expect run_command(command, input: before + image) == CommandResult { ..without, stdout }
  })
}

test "a header with an illegal capacity is skipped just if no record begins in 4,096 bytes" (
  capacity: u32,
) with scenarios {
  illegal = if layout.Capacity.of(capacity) is none { capacity } else { capacity + 1 }
  with_tool(() => {
    for offset in [0, 4, 3068, 4092, 4096] {
      var writer = net_ring(8192)
      writer.header.head = u32(offset)
      write_unfinished(edit writer, event([0; 996]), 0)
      var image = writer.image()
      image.store_le32(12, illegal)
      for size in [43, 44, 44 + offset + 23, 44 + offset + 24, image.size] {
        result = run_command("scan -", input: image[..size])
        is_listed = size < 44 or (offset < 4096 and size >= 44 + offset + 24)
        expect result.exit_code == 1
        expect result.stdout.starts_with(if is_listed { "? not read: " } else { "skipped: " })
        expect result.stdout.ends_with(" {Int(is_listed)} more not read\n")
      }
    }
  })
}
