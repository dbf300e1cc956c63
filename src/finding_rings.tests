// Tests finding the rings in a dump, even where one lies inside another or is quoted by it.
import server/scenarios { run_command, write_file }
import ./main { with_tool }
import ./samples { empty_ring, event, ring_after, write_unfinished, zeros }

test "a ring is found when its header straddles two reads" with scenarios {
  with_tool(() => {
    for at in 4096 - 48..=4096 {
      write_file("dump", zeros(at) + ring_after(9).image())
      result = run_command("scan dump")
      expect result.exit_code == 0 and result.stdout.starts_with("ring 1 \"test\" at 0x{at.hex(8)}")
    }
  })
}

test "a dump that ends anywhere inside a ring is doubtful" with scenarios {
  image = ring_after(9).image()
  with_tool(() => {
    for size in 0..image.size {
      result = run_command("scan -", input: image[..size])
      expect result.exit_code == 1 and result.stdout.contains("{size} bytes scanned")
    }
  })
}

test "a ring header in a committed message isn't a ring, even after the wrap" with scenarios {
  var writer = empty_ring(1024)
  writer.header.head = each(0, 1000)
  writer.write(event(ring_after(1).image()[..100]))
  with_tool(() => {
    result = run_command("scan -", input: writer.image())
    expect result.exit_code == 0 and result.stdout.contains("scanned: 1 ring,")
  })
}

test "the magic isn't a ring, wherever it is in a ring's own name" with scenarios {
  var writer = ring_after(1)
  writer.header.name = concat(["x".repeat(each(0..=8)), "TRCRING1"])
  with_tool(() => {
    result = run_command("scan -", input: writer.image())
    expect result.stdout.ends_with("1 ring, 0 with doubtful parts, 0 more not read\n")
    expect result.exit_code == 0
  })
}

test "a ring that has overwritten another's pointers is found" with scenarios {
  with_tool(() => {
    image = empty_ring().image()[..36] + ring_after(1).image()
    expect run_command("scan -", input: image).stdout.contains("ring 2 \"test\" at 0x00000024")
  })
}

// Only a commit mark shows that these bytes are a message. They may be a ring that took its memory.
test "a ring header in a message that isn't committed is reported" with scenarios {
  var writer = empty_ring(2048)
  offset = each(0, 2024)
  writer.header.head = u32(offset)
  inner = ring_after(1).image()
  write_unfinished(edit writer, event(inner), inner.size)
  state = each("UNFINISHED", "CORRUPT", "CUT OFF")
  if state == "CORRUPT" { writer.store(offset + 24 + inner.size, [2, 0, 0, 0]) }

  if state == "CUT OFF" and offset > 0 { return }  // The dump would end before the record.

  inner_at = 44 + (offset + 24) % 2048
  image = writer.image()
  with_tool(() => {
    size = if state == "CUT OFF" { inner_at + 300 } else { image.size }
    report = run_command("scan -", input: image[..size]).stdout
    expect report.contains("thread 3  {state}, raw bytes \"TRCRING1")
    expect report.contains("at 0x{inner_at.hex(8)}, 256 bytes\n  lies inside ring 1\n")
    expect report.contains("thread 3  \"message 0000\"\n")
    expect report.ends_with("2 rings, 1 with doubtful parts, 0 more not read\n")
  })
}

test "a quoted header hides no other, in the same ring or the next" with scenarios {
  inner = ring_after(1).image()
  var writer = empty_ring(2048)
  writer.write(event(inner[..44] + inner[..44]))
  writer.store(1000, inner)
  with_tool(() => {
    report = run_command("scan -", input: writer.image() + zeros(24) + inner).stdout
    titles = report.lines().filter(line => line.starts_with("ring "))
    expect titles.map(title => title.cut_text(" at ").1 else "")
      == ["0x00000000, 2048 bytes", "0x00000414, 256 bytes", "0x00000844, 256 bytes"]
    expect report.count("lies inside") == 1
  })
}

test "a ring in the memory of an earlier one is found, and so are both rings' records"
    with scenarios {
  var outer = ring_after(25, capacity: 1000)
  outer.store(100, ring_after(2).image())
  with_tool(() => {
    report = run_command("scan -", input: outer.image()).stdout
    expect report.contains("timeline: 17 committed\n") and report.contains("#2 to #9 are lost")
    expect report.contains("ring 2 \"test\" at 0x00000090, 256 bytes\n  lies inside ring 1\n")
    expect report.contains("timeline: 2 committed\n")
  })
}

test "a ring that begins just where another ends isn't inside it" with scenarios {
  with_tool(() => {
    result = run_command("scan -", input: ring_after(1).image() + ring_after(2).image())
    expect result.exit_code == 0 and not result.stdout.contains("lies inside")
  })
}

test "a header of which the dump holds only the magic is listed" with scenarios {
  with_tool(() => {
    report = run_command("scan -", input: concat([zeros(each(0, 5)), "TRCRING1"])).stdout
    expect report.ends_with("0 rings, 0 with doubtful parts, 1 more not read\n")
  })
}

test "a pile of headers is read only so deep, and the rest are listed" with scenarios {
  header = empty_ring(4096).header.encode()
  pile = List.filled(20, header).join([]) + zeros(4096) + ring_after(1).image()
  with_tool(() => {
    report = run_command("scan -", input: pile).stdout
    expect report.count("lies inside 16 other rings") == 4 and report.contains("message 0000")
    expect report.ends_with("17 rings, 0 with doubtful parts, 4 more not read\n")
  })
}
