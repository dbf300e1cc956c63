// Tests the threads command, with its options --last and --thread.
import server/scenarios { CommandResult, run_command, write_file }
import ./main { with_tool }
import ./samples {
  lose_records, misnamed, net_ring, opened_then, write_events, write_message, write_unfinished,
}
import ./writer { Event, Writer }

test "threads shows each thread's last three records, in the timeline's order" with scenarios {
  var writer = net_ring(320)
  write_events(edit writer, [
    (1, 1142, "boot"),
    (7, 1899, "boot"),
    (1, 3081, "poll"),
    (7, 3623, "lock a"),
    (1, 5167, "poll"),
    (7, 5964, "wait b"),
    (1, 7271, "poll"),
    (2, 7771, "send"),
    (1, 2_101_254, "poll"),
    (2, 2_097_713, "sent"),
  ])

  stdout = """
    ring 1 "net" at 0x00000000, 320 bytes
      start: #1 of session 0000000a, supported by the tail, the head and the records
      tail 0x00000020: confirmed
      head 0x00000008: confirmed
      timeline: 9 committed
      thread 7: 3 committed, silent for 2.095290s
        0x00000020  #1  0.001899s  thread 7  "boot"
        0x00000060  #3  0.003623s  thread 7  "lock a"
        0x000000a4  #5  0.005964s  thread 7  "wait b"
      thread 1: 4 committed, silent for 0.000000s
        0x00000084  #4  0.005167s  thread 1  "poll"
        0x000000c8  #6  0.007271s  thread 1  "poll"
        0x00000108  #8  2.101254s  thread 1  "poll"
      thread 2: 2 committed, silent for 0.003541s
        0x000000e8  #7  0.007771s  thread 2  "send"
        0x00000128  #9  2.097713s  thread 2  "sent"  (wraps)

    364 bytes scanned: 1 ring, 0 with doubtful parts, 0 more not read

    """
  with_tool(() => {
    write_file("dump", writer.image())
    expect run_command("threads dump") == CommandResult { stdout }
    expect run_command("threads -", input: writer.image()) == CommandResult { stdout }
  })
}

// Thread 1's first record is corrupt, and thread 2's last is unfinished.
fn corrupt_and_unfinished() -> Writer {
  var writer = net_ring(512)
  write_events(edit writer, [(1, 589, "open"), (2, 2155, "open"), (3, 2686, "open")])
  write_unfinished(edit writer, Event { thread: 2, micros: 3343, message: "free all".bytes }, 4)
  write_events(edit writer, [
    (3, 4154, "read"),
    (1, 4725, "read"),
    (3, 5391, "shut"),
    (1, 5952, "shut"),
  ])
  writer.area[24] = 'X'
  writer
}

test "a heading is marked for a record that isn't committed, even one that --last leaves out"
    with scenarios {
  stdout = """
    ring 1 "net" at 0x00000000, 512 bytes
      start: #0 of session 0000000a, supported by the tail, the head and the records
      tail 0x00000000: confirmed
      head 0x00000104: confirmed
      timeline: 6 committed, 1 unfinished, 1 corrupt
    ? thread 2: 1 committed, 1 unfinished, silent for 0.002609s
        0x00000020  #1  0.002155s  thread 2  "open"
    ?   0x00000060  #3  0.003343s  thread 2  UNFINISHED, raw bytes "free\\x00\\x00\\x00\\x00"
      thread 3: 3 committed, silent for 0.000561s
        0x00000084  #4  0.004154s  thread 3  "read"
        0x000000c4  #6  0.005391s  thread 3  "shut"
    ? thread 1: 2 committed, 1 corrupt, silent for 0.000000s
        0x000000a4  #5  0.004725s  thread 1  "read"
        0x000000e4  #7  0.005952s  thread 1  "shut"

    556 bytes scanned: 1 ring, 1 with doubtful parts, 0 more not read

    """
  with_tool(() => {
    expect run_command("threads --last 2 -", input: corrupt_and_unfinished().image())
      == CommandResult { exit_code: 1, stdout }
  })
}

test "a ring is still doubtful if --thread leaves out all of its doubts" with scenarios {
  with_tool(() => {
    result = run_command("threads --thread 3 -", input: corrupt_and_unfinished().image())
    expect result.exit_code == 1 and not result.stdout.contains("?")
    expect result.stdout.ends_with("1 ring, 1 with doubtful parts, 0 more not read\n")
  })
}

test "only the counts and the exit code show another thread's unfinished record" with scenarios {
  var writer = net_ring()
  write_message(edit writer, 516, "open")
  write_unfinished(edit writer, Event { thread: 2, micros: 2109, message: "lock".bytes }, 0)
  write_message(edit writer, 3116, "send")
  stdout = """
    ring 1 "net" at 0x00000000, 256 bytes
      start: #0 of session 0000000a, supported by the tail, the head and the records
      tail 0x00000000: confirmed
      head 0x00000060: confirmed
      timeline: 2 committed, 1 unfinished
      thread 1: 2 committed, silent for 0.000000s
        0x00000000  #0  0.000516s  thread 1  "open"
        0x00000040  #2  0.003116s  thread 1  "send"

    300 bytes scanned: 1 ring, 1 with doubtful parts, 0 more not read

    """
  with_tool(() => {
    expect run_command("threads --thread 1 -", input: writer.image())
      == CommandResult { exit_code: 1, stdout }
  })
}

test "--thread keeps blocks in their order, and lists each absent thread once" with scenarios {
  var writer = net_ring(512)
  write_events(edit writer, [(9, 637, "old"), (2, 2078, "old")])
  writer.restart(0xb)
  write_events(edit writer, [(5, 1149, "open"), (2, 2067, "open"), (1, 2588, "poll")])
  write_events(edit writer, [(2, 4189, "read"), (1, 4720, "poll")])
  lose_records(edit writer, 1)
  stdout = """
    ring 1 "net" at 0x00000000, 512 bytes
      start: #0 of session 0000000b, supported by the tail, the head and the records
      tail 0x00000040: confirmed
    ? head 0x00000100: 32 bytes were reserved for a record that is unwritten or lost
      timeline: 5 committed
      thread 5: 1 committed, silent for 0.003571s
        0x00000040  #0  0.001149s  thread 5  "open"
    ?   this may not be its last record
      thread 2: 2 committed, silent for 0.000531s
        0x00000060  #1  0.002067s  thread 2  "open"
        0x000000a0  #3  0.004189s  thread 2  "read"
    ?   this may not be its last record
      thread 0: no record in this timeline
      thread 9: no record in this timeline
    ~ leftovers of session 0000000a, not in the current lap: 2 committed

    556 bytes scanned: 1 ring, 1 with doubtful parts, 0 more not read

    """
  command = "threads --thread 9 --thread 2 --thread 5 --thread 0 --thread 9 -"
  with_tool(() => {
    expect run_command(command, input: writer.image()) == CommandResult { exit_code: 1, stdout }
    expect run_command(command, input: net_ring().image())
      == run_command("scan --summary -", input: net_ring().image())
  })
}

test "threads takes --last and --ring together" with scenarios {
  image = concat([
    opened_then(1282, "ping", "network").image(),
    opened_then(1143, "send").image(),
    misnamed(opened_then(1029, "recv")),
    opened_then(1075, "shut").image(),
  ])

  common = """
      start: #0 of session 0000000a, supported by the tail, the head and the records
      tail 0x00000000: confirmed
      head 0x00000040: confirmed
      timeline: 2 committed
      thread 1: 2 committed, silent for 0.000000s
    """
  stdout = """
    ring 2 "net" at 0x0000012c, 256 bytes
    {common}
        0x00000020  #1  0.001143s  thread 1  "send"

    ring 3 "nat" at 0x00000258, 256 bytes
    ? damaged header: the name and the size may be wrong
    {common}
        0x00000020  #1  0.001029s  thread 1  "recv"

    ring 4 "net" at 0x00000384, 256 bytes
    {common}
        0x00000020  #1  0.001075s  thread 1  "shut"

    1200 bytes scanned: 4 rings, 1 with doubtful parts, 0 more not read

    """
  with_tool(() => {
    expect run_command("threads --last 1 --ring net -", input: image)
      == CommandResult { exit_code: 1, stdout }
  })
}

test "a count or a thread that's out of range is an error that names its option" with scenarios {
  image = opened_then(2168, "send", thread: 2).image()
  with_tool(() => {
    for (option, valid, invalid) in [
      ("--last", ["1", "{Int.max_value()}"], ["0", "-1", "1.5", "x", "''"]),
      ("--thread", ["0", "65535"], ["65536", "-1", "1,2", "x", "''"]),
    ] {
      for value in valid {
        expect run_command("threads {option} {value} -", input: image).exit_code == 0
      }

      for value in invalid {
        result = run_command("threads {option} {value} -", input: image)
        expect result.exit_code == 2 and result.stdout == "" and result.stderr.contains(option)
      }
    }
  })
}
