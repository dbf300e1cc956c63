// Tests which rings --ring shows.
import system
import server/scenarios { CommandResult, run_command }
import ./main { with_tool }
import ./samples { empty_ring, event, misnamed, net_ring, opened_then, ring_after }

test "--ring says if no ring has exactly that name" with scenarios {
  name = each("Net", "ne", "network", "", "-n", "longer than any ring name")
  stdout = """
    ? no ring is named "{name}"
    300 bytes scanned: 1 ring, 0 with doubtful parts, 0 more not read

    """
  with_tool(() => {
    expect run_command("scan --ring '{name}' -", input: opened_then(1143, "send").image())
      == CommandResult { exit_code: 1, stdout }
  })
}

test "--ring takes any bytes, and quotes them as a title does" with scenarios {
  name: List<u8> = ['"', 0xff, '\n', 0xc3, 0xa9]
  command = "scan --ring '{system.decode_file_name(name)}' -"
  quoted = `"\x22\xff\x0a\xc3\xa9"`
  with_tool(() => {
    found = run_command(command, input: opened_then(1143, "send", name).image())
    expect found.exit_code == 0 and found.stdout.starts_with("ring 1 {quoted} at ")
    expect run_command(command).stdout.starts_with("? no ring is named {quoted}\n0 bytes")
  })
}

test "--ring leaves out the undamaged rings of other names, and changes nothing else"
    with scenarios {
  // The doubtful first ring quotes a header, and has the second inside it.
  var outer = empty_ring(1024)
  outer.write(event(net_ring().header.encode()))
  outer.store(500, opened_then(2168, "send", thread: 2).image())
  outer.header.tail = 4
  image = concat([
    outer.image(),
    "TRCRING1",
    misnamed(opened_then(2168, "send", thread: 2)),
    net_ring().image(),
  ])
  with_tool(() => {
    command = each("scan -", "scan --summary -", "threads -")
    whole = run_command(command, input: image).stdout
    [first, inner, unread, damaged, last, totals] =
      whole.split_text("\n\n").list() else panic("the report has a part for each header")

    for (name, parts) in [
      ("test", [first, unread, damaged, totals].join("\n\n")),
      ("net", [inner, unread, damaged, last, totals].join("\n\n")),
      ("nat", [unread, damaged, totals].join("\n\n")),
      ("disk", [unread, damaged, "? no ring is named \"disk\"\n"].join("\n\n") + totals),
    ] {
      expect run_command("{command} --ring {name}", input: image)
        == CommandResult { exit_code: 1, stdout: parts }
    }
  })
}

test "a ring that --ring leaves out still decides the exit code" with scenarios {
  var other = ring_after(3)
  (tail, exit_code) = each((0, 0), (4, 1))
  other.header.tail = u32(tail)
  with_tool(() => {
    result = run_command(
      "scan --ring net -",
      input: other.image() + opened_then(2168, "send", thread: 2).image(),
    )
    expect result.exit_code == exit_code and result.stdout.starts_with("ring 2 \"net\"")
  })
}
