// Tests --match, in scan and in threads.
import system
import server/scenarios { CommandResult, run_command }
import ./main { with_tool }
import ./samples {
  event, lose_records, net_ring, ring_after, write_events, write_message, write_unfinished,
}
import ./writer { Event }

test "--match shows the records whose own message has the text, in the same case" with scenarios {
  var writer = net_ring(512)
  write_events(edit writer, [
    (1, 1053, "open req 7"),
    (2, 1556, "open req 8"),
    (1, 3072, "Req 7 slow"),
    (2, 3587, "req 70"),
    (3, 5224, "req"),
    (3, 6186, " 7"),
    (1, 7271, "req 7"),
    (2, 8192, "done"),
  ])

  stdout = """
    ring 1 "net" at 0x00000000, 512 bytes
      start: #0 of session 0000000a, supported by the tail, the head and the records
      tail 0x00000000: confirmed
      head 0x00000120: confirmed
      timeline: 8 committed
        0x00000000  #0  0.001053s  thread 1  "open req 7"
        0x00000078  #3  0.003587s  thread 2  "req 70"
        0x000000dc  #6  0.007271s  thread 1  "req 7"

    556 bytes scanned: 1 ring, 0 with doubtful parts, 0 more not read

    """
  with_tool(() => {
    expect run_command("scan --match 'req 7' -", input: writer.image()) == CommandResult { stdout }
  })
}

test "--match finds a text that runs across the wrap, and keeps the gaps" with scenarios {
  var writer = net_ring(320)
  write_message(edit writer, 1000, "soon overwritten")
  write_events(edit writer, [(1, 2063, "idle"), (2, 3163, "idle"), (2, 4212, "disk full")])
  _ = writer.reserve(event("disk full".bytes))
  write_events(edit writer, [(3, 5492, "disk ok"), (1, 6232, "poll"), (2, 6976, "tick")])
  write_events(edit writer, [(3, 8262, "now disk full"), (1, 9289, "poll")])
  stdout = """
    ring 1 "net" at 0x00000000, 320 bytes
      start: #1 of session 0000000a, supported by the tail, the head and the records
      tail 0x0000002c: confirmed
      head 0x0000002c: confirmed
      timeline: 8 committed
        0x0000006c  #3  0.004212s  thread 2  "disk full"
    ?   gap of 40 bytes: #4 is lost
        0x00000120  #8  0.008262s  thread 3  "now disk full"  (wraps)

    364 bytes scanned: 1 ring, 1 with doubtful parts, 0 more not read

    """
  with_tool(() => {
    expect run_command("scan --match 'disk full' -", input: writer.image())
      == CommandResult { exit_code: 1, stdout }
  })
}

test "--match keeps an unfinished record, picks among leftovers and leaves a summary alone"
    with scenarios {
  var writer = net_ring(512)
  for i, micros in [1036, 1538, 3148, 4396] {
    write_message(edit writer, micros, "abcd"[i..=i].repeat(36))
  }

  write_events(edit writer, [(1, 4913, "job 4 old"), (2, 6214, "job 5 old")])
  writer.restart(0xb)
  write_events(edit writer, [(1, 580, "boot"), (2, 2170, "job 4 new")])
  write_unfinished(edit writer, Event { thread: 3, micros: 3181, message: "job 4 end".bytes }, 3)
  write_events(edit writer, [(2, 4137, "job 5 new"), (1, 4937, "poll")])
  stdout = """
    ring 1 "net" at 0x00000000, 512 bytes
      start: #0 of session 0000000b, supported by the tail, the head and the records
      tail 0x00000150: confirmed
      head 0x00000008: confirmed
      timeline: 4 committed, 1 unfinished
        0x00000170  #1  0.002170s  thread 2  "job 4 new"
    ?   0x00000198  #2  0.003181s  thread 3  UNFINISHED, raw bytes "job{`\x00`.repeat(6)}"
    ~ leftovers of session 0000000a, not in the current lap: 5 committed
    ~   0x00000100  #4  0.004913s  thread 1  "job 4 old"

    556 bytes scanned: 1 ring, 1 with doubtful parts, 0 more not read

    """
  with_tool(() => {
    expect run_command("scan --match 'job 4' -", input: writer.image())
      == CommandResult { exit_code: 1, stdout }
    expect run_command("scan --match 'job 4' --summary -", input: writer.image())
      == run_command("scan --summary -", input: writer.image())
  })
}

test "--match doesn't search the escapes, and combines with --ring" with scenarios {
  var writer = net_ring(), other = net_ring()
  write_events(edit writer, [(1, 582, "a\"b"), (1, 1086, "fox22"), (2, 1621, "x2")])
  other.header.name = "db".bytes
  write_message(edit other, 624, "box22")
  stdout = """
    ring 1 "net" at 0x00000000, 256 bytes
      start: #0 of session 0000000a, supported by the tail, the head and the records
      tail 0x00000000: confirmed
      head 0x00000064: confirmed
      timeline: 3 committed
        0x00000020  #1  0.001086s  thread 1  "fox22"

    600 bytes scanned: 2 rings, 0 with doubtful parts, 0 more not read

    """
  with_tool(() => {
    expect run_command("scan --match x22 --ring net -", input: writer.image() + other.image())
      == CommandResult { stdout }
  })
}

test "an empty text matches every record, even an empty one" with scenarios {
  var writer = net_ring()
  write_events(edit writer, [(1, 1108, ""), (2, 1621, "ok")])
  stdout = """
    ring 1 "net" at 0x00000000, 256 bytes
      start: #0 of session 0000000a, supported by the tail, the head and the records
      tail 0x00000000: confirmed
      head 0x0000003c: confirmed
      timeline: 2 committed
        0x00000000  #0  0.001108s  thread 1  ""
        0x0000001c  #1  0.001621s  thread 2  "ok"

    300 bytes scanned: 1 ring, 0 with doubtful parts, 0 more not read

    """
  with_tool(() => {
    expect run_command("scan --match '' -", input: writer.image()) == CommandResult { stdout }
  })
}

test "--match takes any bytes or a dash, and its last value counts" with scenarios {
  text = each("-".bytes, "--".bytes, "--help".bytes, "--ring".bytes, [0xff, '\n', 0xc3, 0xa9])
  var writer = ring_after(1)
  writer.write(Event { thread: 1, micros: 0, message: concat(["<", text, ">"]) })
  with_tool(() => {
    options = "--match message --match '{system.decode_file_name(text)}'"
    result = run_command("{each("scan", "threads")} {options} -", input: writer.image())
    expect result.exit_code == 0 and result.stdout.count("    0x") == 1
    expect result.stdout.contains("    0x00000028  #1  ")
  })
}

test "a line's other columns aren't searched, and matching nothing is no doubt" with scenarios {
  text = each("thread", "#0", "0x0", "\"", "x".repeat(2000))
  image = ring_after(9).image()
  with_tool(() => {
    expect run_command("{each("scan", "threads")} --match '{text}' -", input: image)
      == CommandResult { stdout: run_command("scan --summary -", input: image).stdout }
  })
}

test "a block shows its last three matching records, and a thread with none has no block"
    with scenarios {
  var writer = net_ring(512)
  write_events(edit writer, [
    (7, 1138, "lock a"),
    (7, 2065, "unlock a"),
    (1, 3092, "poll"),
    (7, 3597, "lock a"),
    (2, 5120, "lock b"),
    (7, 6267, "read"),
    (2, 7225, "send"),
    (7, 8231, "lock b"),
    (2, 9314, "lock a"),
    (1, 10093, "poll"),
  ])

  stdout = """
    ring 1 "net" at 0x00000000, 512 bytes
      start: #0 of session 0000000a, supported by the tail, the head and the records
      tail 0x00000000: confirmed
      head 0x00000158: confirmed
      timeline: 10 committed
      thread 7: 5 committed, silent for 0.001862s
        0x00000024  #1  0.002065s  thread 7  "unlock a"
        0x00000068  #3  0.003597s  thread 7  "lock a"
        0x000000f0  #7  0.008231s  thread 7  "lock b"
      thread 2: 3 committed, silent for 0.000779s
        0x0000008c  #4  0.005120s  thread 2  "lock b"
        0x00000114  #8  0.009314s  thread 2  "lock a"

    556 bytes scanned: 1 ring, 0 with doubtful parts, 0 more not read

    """
  with_tool(() => {
    expect run_command("threads --match lock -", input: writer.image()) == CommandResult { stdout }
  })
}

test "with --match and --thread, only a thread with no record at all is said to have none"
    with scenarios {
  var writer = net_ring(512)
  write_events(edit writer, [(2, 584, "lock a"), (2, 2057, "lock b"), (1, 3092, "poll")])
  lose_records(edit writer, 1)
  write_events(edit writer, [(2, 5159, "send"), (4, 5957, "lock c"), (2, 6711, "lock d")])
  write_message(edit writer, 7535, "poll")
  write_unfinished(edit writer, Event { thread: 3, micros: 8316, message: "lock e".bytes }, 2)
  stdout = """
    ring 1 "net" at 0x00000000, 512 bytes
      start: #0 of session 0000000a, supported by the tail, the head and the records
      tail 0x00000000: confirmed
      head 0x00000134: confirmed
      timeline: 7 committed, 1 unfinished
    ?   gap of 32 bytes: #3 is lost
      thread 2: 4 committed, silent for 0.001605s
        0x00000024  #1  0.002057s  thread 2  "lock b"
    ?   1 lost record may be this thread's
        0x000000cc  #6  0.006711s  thread 2  "lock d"
    ? thread 3: 1 unfinished, silent for 0.000000s
    ?   0x00000110  #8  0.008316s  thread 3  UNFINISHED, raw bytes "lo\\x00\\x00\\x00\\x00"
      thread 9: no record in this timeline

    556 bytes scanned: 1 ring, 1 with doubtful parts, 0 more not read

    """
  command = "threads --match lock --last 2 --thread 1 --thread 2 --thread 3 --thread 9 -"
  with_tool(() => {
    expect run_command(command, input: writer.image()) == CommandResult { exit_code: 1, stdout }
  })
}
