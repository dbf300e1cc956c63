// Tests finding the rings in a dump, even where one lies inside another or is quoted by it.
import server/scenarios { CommandResult, run_command, write_file }
import ./layout { Header }
import ./main { with_tool }
import ./samples {
  empty_ring, event, net_ring, opened_then, ring_after, write_events, write_message,
  write_unfinished, zeros,
}
import ./writer { Writer }

test "a ring is found when its header straddles two reads" with scenarios {
  with_tool(() => {
    for at in 4096 - 48..=4096 {
      write_file("dump", zeros(at) + ring_after(9).image())
      result = run_command("scan dump")
      expect result.exit_code == 0 and result.stdout.starts_with("ring 1 \"test\" at 0x{at.hex(8)}")
    }
  })
}

test "a dump that ends anywhere inside a ring is doubtful" with scenarios {
  image = ring_after(9).image()
  with_tool(() => {
    for size in 0..image.size {
      result = run_command("scan -", input: image[..size])
      expect result.exit_code == 1 and result.stdout.contains("{size} bytes scanned")
    }
  })
}

test "a ring that the dump cuts off is read as far as it goes" with scenarios {
  image = opened_then(1130, "send part 1", thread: 2).image()
  stdout = """
    ring 1 "net" at 0x00000000, 256 bytes
    ? cut off: the dump ends after 60 of the ring's bytes
      start: #0 of session 0000000a, supported by the tail, the head and the records
      tail 0x00000000: confirmed
      head 0x00000048: confirmed
      timeline: 1 committed, 1 cut off
        0x00000000  #0  0.000516s  thread 1  "open"
    ?   0x00000020  #1  0.001130s  thread 2  CUT OFF, raw bytes "send"

    104 bytes scanned: 1 ring, 1 with doubtful parts, 0 more not read

    """
  with_tool(() => {
    expect run_command("scan -", input: image[..104]) == CommandResult { exit_code: 1, stdout }
  })
}

test "a ring header in a committed message isn't a ring, even after the wrap" with scenarios {
  var writer = empty_ring(1024)
  writer.header.head = each(0, 1000)
  writer.write(event(ring_after(1).image()[..100]))
  with_tool(() => {
    result = run_command("scan -", input: writer.image())
    expect result.exit_code == 0 and result.stdout.contains("scanned: 1 ring,")
  })
}

test "the magic isn't a ring, wherever it is in a ring's own name" with scenarios {
  var writer = ring_after(1)
  writer.header.name = concat(["x".repeat(each(0..=8)), "TRCRING1"])
  with_tool(() => {
    result = run_command("scan -", input: writer.image())
    expect result.stdout.ends_with("1 ring, 0 with doubtful parts, 0 more not read\n")
    expect result.exit_code == 0
  })
}

test "a ring that has overwritten another's pointers is found" with scenarios {
  with_tool(() => {
    image = empty_ring().image()[..36] + ring_after(1).image()
    expect run_command("scan -", input: image).stdout.contains("ring 2 \"test\" at 0x00000024")
  })
}

// Only a commit mark shows that these bytes are a message. They may be a ring that took its memory.
test "a ring header in a message that isn't committed is reported" with scenarios {
  var writer = empty_ring(2048)
  offset = each(0, 2024)
  writer.header.head = u32(offset)
  inner = ring_after(1).image()
  write_unfinished(edit writer, event(inner), inner.size)
  state = each("UNFINISHED", "CORRUPT", "CUT OFF")
  if state == "CORRUPT" { writer.store(offset + 24 + inner.size, [2, 0, 0, 0]) }

  if state == "CUT OFF" and offset > 0 { return }  // The dump would end before the record.

  inner_at = 44 + (offset + 24) % 2048
  image = writer.image()
  with_tool(() => {
    size = if state == "CUT OFF" { inner_at + 300 } else { image.size }
    report = run_command("scan -", input: image[..size]).stdout
    expect report.contains("thread 3  {state}, raw bytes \"TRCRING1")
    expect report.contains("at 0x{inner_at.hex(8)}, 256 bytes\n  lies inside ring 1\n")
    expect report.contains("thread 3  \"message 0000\"\n")
    expect report.ends_with("2 rings, 1 with doubtful parts, 0 more not read\n")
  })
}

test "a quoted header hides no other, in the same ring or the next" with scenarios {
  inner = ring_after(1).image()
  var writer = empty_ring(2048)
  writer.write(event(inner[..44] + inner[..44]))
  writer.store(1000, inner)
  with_tool(() => {
    report = run_command("scan -", input: writer.image() + zeros(24) + inner).stdout
    titles = report.lines().filter(line => line.starts_with("ring "))
    expect titles.map(title => title.cut_text(" at ").1 else "")
      == ["0x00000000, 2048 bytes", "0x00000414, 256 bytes", "0x00000844, 256 bytes"]
    expect report.count("lies inside") == 1
  })
}

test "a ring in the memory of an earlier one is found, and so are both rings' records"
    with scenarios {
  var outer = ring_after(25, capacity: 1000)
  outer.store(100, ring_after(2).image())
  with_tool(() => {
    report = run_command("scan -", input: outer.image()).stdout
    expect report.contains("timeline: 17 committed\n") and report.contains("#2 to #9 are lost")
    expect report.contains("ring 2 \"test\" at 0x00000090, 256 bytes\n  lies inside ring 1\n")
    expect report.contains("timeline: 2 committed\n")
  })
}

test "a ring in another's free space is no doubt, and a quoted magic gets no line" with scenarios {
  var outer = Writer(Header { id: 6, capacity: 1024, name: "net".bytes }, 0xa)
  var inner = Writer(Header { id: 2, capacity: 256, name: "db".bytes }, 0xa)
  write_events(edit outer, [(1, 636, "saw TRCRING1"), (2, 2104, "say \"a\\b\"\n")])
  write_message(edit inner, 529, "open")
  outer.store(256, inner.image())
  stdout = """
    ring 1 "net" at 0x00000000, 1024 bytes
      start: #0 of session 0000000a, supported by the tail, the head and the records
      tail 0x00000000: confirmed
      head 0x00000050: confirmed
      timeline: 2 committed
        0x00000000  #0  0.000636s  thread 1  "saw TRCRING1"
        0x00000028  #1  0.002104s  thread 2  "say \\x22a\\x5cb\\x22\\x0a"

    ring 2 "db" at 0x0000012c, 256 bytes
      lies inside ring 1
      start: #0 of session 0000000a, supported by the tail, the head and the records
      tail 0x00000000: confirmed
      head 0x00000020: confirmed
      timeline: 1 committed
        0x00000000  #0  0.000529s  thread 1  "open"

    1068 bytes scanned: 2 rings, 0 with doubtful parts, 0 more not read

    """
  with_tool(() => {
    expect run_command("scan -", input: outer.image()) == CommandResult { stdout }
  })
}

test "a ring that begins just where another ends isn't inside it" with scenarios {
  with_tool(() => {
    result = run_command("scan -", input: ring_after(1).image() + ring_after(2).image())
    expect result.exit_code == 0 and not result.stdout.contains("lies inside")
  })
}

test "a header of which the dump holds only the magic is listed" with scenarios {
  with_tool(() => {
    report = run_command("scan -", input: concat([zeros(each(0, 5)), "TRCRING1"])).stdout
    expect report.ends_with("0 rings, 0 with doubtful parts, 1 more not read\n")
  })
}

test "a pile of headers is read only so deep, and the rest are listed" with scenarios {
  header = empty_ring(4096).header.encode()
  pile = List.filled(20, header).join([]) + zeros(4096) + ring_after(1).image()
  with_tool(() => {
    report = run_command("scan -", input: pile).stdout
    expect report.count("lies inside 16 other rings") == 4 and report.contains("message 0000")
    expect report.ends_with("17 rings, 0 with doubtful parts, 4 more not read\n")
  })
}

test "each ring of a pile names the innermost that it lies inside" with scenarios {
  pile = net_ring(1024).header.encode().repeat(17) + zeros(1024)
  var stdout = ""
  for i in 0..16 {
    stdout.add("ring {i + 1} \"net\" at 0x{(i * 44).hex(8)}, 1024 bytes\n")
    if i > 0 { stdout.add("  lies inside ring {i}\n") }
    stdout.add("  tail 0x00000000: confirmed\n  head 0x00000000: confirmed\n  no records\n\n")
  }

  stdout.add("? not read: the ring header at 0x000002c0 lies inside 16 other rings\n\n")
  stdout.add("1772 bytes scanned: 16 rings, 0 with doubtful parts, 1 more not read\n")
  with_tool(() => {
    expect run_command("scan -", input: pile) == CommandResult { exit_code: 1, stdout }
  })
}
