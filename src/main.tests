// Tests the command line and the exit codes. Other files use `with_tool` too, which runs the real
// main on a simulated machine.
import server/scenarios { CommandResult, run_command, write_file }
import ./samples { net_ring, ring_after, write_events, write_message, zeros }

pub fn with_tool(scene: fn()) { scenarios.run(main, autostart: false, scene) }

test "a clean dump, from a file or a pipe" with scenarios {
  image = concat(["odd", ring_after(1).image(), zeros(10)])
  stdout = """
    ring 1 "test" at 0x00000003, 256 bytes
      start: #0 of session 0000000a, supported by the tail, the head and the records
      tail 0x00000000: confirmed
      head 0x00000028: confirmed
      timeline: 1 committed
        0x00000000  #0  0.001500s  thread 3  "message 0000"

    313 bytes scanned: 1 ring, 0 with doubtful parts, 0 more not read

    """
  with_tool(() => {
    write_file("dump", image)
    expect run_command("scan dump") == CommandResult { stdout }
    expect run_command("scan -", input: image) == CommandResult { stdout }
    expect not run_command("scan dump --summary").stdout.contains("message")
  })
}

test "doubts, a damaged header or no rings at all give exit code 1" with scenarios {
  var wrong_tail = ring_after(3), damaged = ring_after(3).image()
  wrong_tail.header.tail = 4
  damaged[9] = 9
  with_tool(() => {
    doubtful = run_command("scan -", input: ring_after(9).image() + wrong_tail.image())
    expect doubtful.exit_code == 1
    expect doubtful.stdout.ends_with("2 rings, 1 with doubtful parts, 0 more not read\n")

    unreadable = run_command("scan -", input: damaged + ring_after(9).image())
    expect unreadable.exit_code == 1
    expect unreadable.stdout.starts_with("? not read: the ring header at 0x00000000 is damaged")
    expect unreadable.stdout.ends_with("1 ring, 0 with doubtful parts, 1 more not read\n")

    stdout = "0 bytes scanned: 0 rings, 0 with doubtful parts, 0 more not read\n"
    expect run_command("scan -") == CommandResult { exit_code: 1, stdout }
  })
}

test "a session isn't passed over because the dump's first part is from before it" with scenarios {
  var writer = net_ring(512)
  write_events(edit writer, [(1, 545, "boot"), (1, 1124, "idle")])
  first_part = copy writer.image()[..44 + 128]
  writer.restart(0xb)
  write_events(edit writer, [(1, 500, "boot"), (1, 1000, "open"), (1, 2120, "read")])
  write_events(edit writer, [(1, 3100, "lock"), (1, 4183, "wait"), (1, 5123, "oops")])
  stdout = """
    ring 1 "net" at 0x00000000, 512 bytes
    ? disputed: session 0000000b, among the leftovers, may be the current one
      start: #0 of session 0000000a, supported by the tail, the head and the records
      tail 0x00000000: confirmed
      head 0x00000040: confirmed
      timeline: 2 committed
        0x00000000  #0  0.000545s  thread 1  "boot"
        0x00000020  #1  0.001124s  thread 1  "idle"
    ~ leftovers of session 0000000b, not in the current lap: 4 committed
    ~   0x00000080  #2  0.002120s  thread 1  "read"
    ~   0x000000a0  #3  0.003100s  thread 1  "lock"
    ~   0x000000c0  #4  0.004183s  thread 1  "wait"
    ~   0x000000e0  #5  0.005123s  thread 1  "oops"

    556 bytes scanned: 1 ring, 1 with doubtful parts, 0 more not read

    """
  with_tool(() => {
    expect run_command("scan -", input: first_part + writer.image()[first_part.size..])
      == CommandResult { exit_code: 1, stdout }
  })
}

test "a session is disputed if the pointers are stale and its first record has a flipped bit"
    with scenarios {
  var writer = net_ring(512)
  write_events(edit writer, [(1, 545, "boot"), (2, 2155, "idle")])
  stale = copy writer.header
  writer.restart(0xb)
  write_events(edit writer, [(1, 601, "boot"), (1, 1358, "lock"), (1, 2145, "oops")])
  writer.header = stale
  writer.area[64] ^= 1
  stdout = """
    ring 1 "net" at 0x00000000, 512 bytes
    ? disputed: session 0000000b, among the leftovers, may be the current one
      start: #0 of session 0000000a, supported by the tail, the head and the records
      tail 0x00000000: confirmed
      head 0x00000040: confirmed
      timeline: 2 committed
      thread 1: 1 committed, silent for 0.001610s
        0x00000000  #0  0.000545s  thread 1  "boot"
    ?   this may not be its last record
      thread 2: 1 committed, silent for 0.000000s
        0x00000020  #1  0.002155s  thread 2  "idle"
    ?   this may not be its last record
    ~ leftovers of session 0000000b, not in the current lap: 2 committed

    556 bytes scanned: 1 ring, 1 with doubtful parts, 0 more not read

    """
  with_tool(() => {
    expect run_command("threads -", input: writer.image()) == CommandResult { exit_code: 1, stdout }
  })
}

test "two restarts leave a clean report, whose block ends with its last record" with scenarios {
  var writer = net_ring(512)
  write_message(edit writer, 545, "boot")
  writer.restart(0xb)
  write_events(edit writer, [(1, 1026, "boot"), (1, 2135, "lock")])
  writer.restart(0xc)
  write_events(edit writer, [(2, 1069, "boot"), (1, 2171, "take lock"), (2, 3189, "poll")])
  write_events(edit writer, [(1, 3840, "idle"), (2, 5145, "poll")])
  stdout = """
    ring 1 "net" at 0x00000000, 512 bytes
      start: #0 of session 0000000c, supported by the tail, the head and the records
      tail 0x00000060: confirmed
      head 0x00000108: confirmed
      timeline: 5 committed
      thread 1: 2 committed, silent for 0.001305s
        0x00000080  #1  0.002171s  thread 1  "take lock"
        0x000000c8  #3  0.003840s  thread 1  "idle"
    ~ leftovers of session 0000000a, not in the current lap: 1 committed
    ~ leftovers of session 0000000b, not in the current lap: 2 committed

    556 bytes scanned: 1 ring, 0 with doubtful parts, 0 more not read

    """
  with_tool(() => {
    expect run_command("threads --match lock --last 1 -", input: writer.image())
      == CommandResult { stdout }
  })
}

test "a dump that can't be read, or a wrong command line, gives exit code 2" with scenarios {
  with_tool(() => {
    expect run_command("scan x")
      == CommandResult { exit_code: 2, stderr: "ringread: \"x\": no such file or folder\n" }
    expect run_command("scan").exit_code == 2
    expect run_command("--help").stdout.contains("usage")
  })
}
