// These tests run the real main on a simulated machine.
import server/scenarios { CommandResult, run_command, write_file }
import ./samples { empty_ring, event, ring_after }

fn with_tool(scene: fn()) { scenarios.run(main, autostart: false, scene) }

fn zeros(size: Size) -> List<u8> { List.filled(size, u8(0)) }

test "a clean dump, from a file or a pipe" with scenarios {
  image = concat(["odd", ring_after(1).image(), zeros(10)])
  stdout = """
    ring 1 "test" at 0x00000003, 256 bytes
      start: #0 of session 0000000a, supported by the tail, the head and the records
      tail 0x00000000: confirmed
      head 0x00000028: confirmed
      timeline: 1 committed
        0x00000000  #0  0.001500s  thread 3  "message 0000"

    313 bytes scanned: 1 ring, 0 with doubtful parts, 0 more not read

    """
  with_tool(() => {
    write_file("dump", image)
    expect run_command("scan dump") == CommandResult { stdout }
    expect run_command("scan -", input: image) == CommandResult { stdout }
    expect not run_command("scan dump --summary").stdout.contains("message")
  })
}

test "doubts, a damaged header or no rings at all give exit code 1" with scenarios {
  var wrong_tail = ring_after(3), damaged = ring_after(3).image()
  wrong_tail.header.tail = 4
  damaged[13] = 9
  with_tool(() => {
    doubtful = run_command("scan -", input: ring_after(9).image() + wrong_tail.image())
    expect doubtful.exit_code == 1
    expect doubtful.stdout.ends_with("2 rings, 1 with doubtful parts, 0 more not read\n")

    unreadable = run_command("scan -", input: damaged + ring_after(9).image())
    expect unreadable.exit_code == 1
    expect unreadable.stdout.starts_with("? not read: the ring header at 0x00000000 is damaged")
    expect unreadable.stdout.ends_with("1 ring, 0 with doubtful parts, 1 more not read\n")

    stdout = "0 bytes scanned: 0 rings, 0 with doubtful parts, 0 more not read\n"
    expect run_command("scan -") == CommandResult { exit_code: 1, stdout }
  })
}

test "a ring is found when its header straddles two reads" with scenarios {
  with_tool(() => {
    for at in 4096 - 48..=4096 {
      write_file("dump", zeros(at) + ring_after(9).image())
      result = run_command("scan dump")
      expect result.exit_code == 0 and result.stdout.starts_with("ring 1 \"test\" at 0x{at.hex(8)}")
    }
  })
}

test "a dump that ends anywhere inside a ring is doubtful" with scenarios {
  image = ring_after(9).image()
  with_tool(() => {
    for size in 0..image.size {
      result = run_command("scan -", input: image[..size])
      expect result.exit_code == 1 and result.stdout.contains("{size} bytes scanned")
    }
  })
}

test "a ring header in a committed message isn't a ring, even after the wrap" with scenarios {
  var writer = empty_ring(1024)
  writer.header.head = each(0, 1000)
  writer.write(event(ring_after(1).image()[..100]))
  with_tool(() => {
    result = run_command("scan -", input: writer.image())
    expect result.exit_code == 0 and result.stdout.contains("scanned: 1 ring,")
  })
}

test "a ring in the memory of an earlier one is found, and so are both rings' records"
    with scenarios {
  var outer = ring_after(25, capacity: 1000)
  outer.store(100, ring_after(2).image())
  with_tool(() => {
    report = run_command("scan -", input: outer.image()).stdout
    expect report.contains("timeline: 17 committed\n") and report.contains("#2 to #9 are lost")
    expect report.contains("ring 2 \"test\" at 0x00000090, 256 bytes\n  lies inside ring 1\n")
    expect report.contains("timeline: 2 committed\n")
  })
}

test "a pile of headers is read only so deep, and the rest are listed" with scenarios {
  header = empty_ring(4096).header.encode()
  pile = List.filled(20, header).join([]) + zeros(4096) + ring_after(1).image()
  with_tool(() => {
    report = run_command("scan -", input: pile).stdout
    expect report.count("lies inside 16 other rings") == 4 and report.contains("message 0000")
    expect report.ends_with("17 rings, 0 with doubtful parts, 4 more not read\n")
  })
}

test "a dump that can't be read, or a wrong command line, gives exit code 2" with scenarios {
  with_tool(() => {
    expect run_command("scan x")
      == CommandResult { exit_code: 2, stderr: "ringread: \"x\": no such file or folder\n" }
    expect run_command("scan").exit_code == 2
    expect run_command("--help").stdout.contains("usage")
  })
}
