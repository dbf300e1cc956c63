// Tests which sessions are disputed. hostile.tests and model.tests try that on generated rings.
import server/scenarios { CommandResult, run_command }
import ./main { with_tool }
import ./report { report_on }
import ./samples {
  event, net_ring, ring_after, send_part, write_events, write_message, write_records,
  write_unfinished,
}
import ./writer { Event, Writer }

test "pointers from before a restart don't pass off the later session as old" {
  var writer = ring_after(2)
  stale = copy writer.header
  writer.restart(0xb)
  write_records(edit writer, 2)
  expect not report_on(writer.ring()).contains("?")

  writer.header = stale
  expect report_on(writer.ring())
    .starts_with("? disputed: session 0000000b, among the leftovers, may be the current one\n")
}

test "stale pointers don't pass off a later session as old when it has just filled the ring" {
  var writer = ring_after(3, capacity: 280)
  stale = copy writer.header
  writer.restart(0xb)
  write_records(edit writer, 4)
  writer.header = stale
  first_line = copy report_on(writer.ring()).cut('\n').0
  expect first_line.starts_with("? disputed") and first_line.contains("session 0000000b")
}

test "a session with as many votes as the timeline isn't passed over in silence" {
  var writer = ring_after(2)
  writer.restart(0xb)
  write_records(edit writer, 3)
  writer.restart(0xc)
  for _ in 0..2 { writer.write(event([])) }

  // Without its first record, the third session looks like a reservation after the second.
  writer.store(200, [0xff; 28])
  first_line = copy report_on(writer.ring()).cut('\n').0
  expect first_line.starts_with("? disputed") and first_line.contains("session 0000000c")
}

test "if each session seems to follow the other, the one that loses is disputed" with scenarios {
  var writer = net_ring()
  write_events(edit writer, [(1, 616, "boot"), (1, 1376, "open"), (1, 3123, "read")])
  write_message(edit writer, 4100, "shut")
  writer.restart(0xb)
  write_events(edit writer, [(1, 1059, "boot"), (1, 2088, "lock"), (1, 2886, "wait")])
  write_message(edit writer, 3679, "oops")
  writer.header.tail = 1
  stdout = """
    ring 1 "net" at 0x00000000, 256 bytes
    ? disputed: session 0000000a, among the leftovers, may be the current one
      start: #0 of session 0000000b, supported by the head alone
    ? tail 0x00000001: wrong: no record can begin there
      head 0x00000000: confirmed
      timeline: 4 committed
        0x00000080  #0  0.001059s  thread 1  "boot"
        0x000000a0  #1  0.002088s  thread 1  "lock"
        0x000000c0  #2  0.002886s  thread 1  "wait"
        0x000000e0  #3  0.003679s  thread 1  "oops"
    ~ leftovers of session 0000000a, not in the current lap: 4 committed
    ~   0x00000000  #0  0.000616s  thread 1  "boot"
    ~   0x00000020  #1  0.001376s  thread 1  "open"
    ~   0x00000040  #2  0.003123s  thread 1  "read"
    ~   0x00000060  #3  0.004100s  thread 1  "shut"

    300 bytes scanned: 1 ring, 1 with doubtful parts, 0 more not read

    """
  with_tool(() => {
    expect run_command("scan -", input: writer.image()) == CommandResult { exit_code: 1, stdout }
  })
}

test "a session isn't passed over because the dump's first part is from before it" with scenarios {
  var writer = net_ring(512)
  write_events(edit writer, [(1, 545, "boot"), (1, 1124, "idle")])
  first_part = copy writer.image()[..44 + 128]
  writer.restart(0xb)
  write_events(edit writer, [(1, 500, "boot"), (1, 1000, "open"), (1, 2120, "read")])
  write_events(edit writer, [(1, 3100, "lock"), (1, 4183, "wait"), (1, 5123, "oops")])
  stdout = """
    ring 1 "net" at 0x00000000, 512 bytes
    ? disputed: session 0000000b, among the leftovers, may be the current one
      start: #0 of session 0000000a, supported by the tail, the head and the records
      tail 0x00000000: confirmed
      head 0x00000040: confirmed
      timeline: 2 committed
        0x00000000  #0  0.000545s  thread 1  "boot"
        0x00000020  #1  0.001124s  thread 1  "idle"
    ~ leftovers of session 0000000b, not in the current lap: 4 committed
    ~   0x00000080  #2  0.002120s  thread 1  "read"
    ~   0x000000a0  #3  0.003100s  thread 1  "lock"
    ~   0x000000c0  #4  0.004183s  thread 1  "wait"
    ~   0x000000e0  #5  0.005123s  thread 1  "oops"

    556 bytes scanned: 1 ring, 1 with doubtful parts, 0 more not read

    """
  with_tool(() => {
    expect run_command("scan -", input: first_part + writer.image()[first_part.size..])
      == CommandResult { exit_code: 1, stdout }
  })
}

test "a session is disputed if the pointers are stale and its first record has a flipped bit"
    with scenarios {
  var writer = net_ring(512)
  write_events(edit writer, [(1, 545, "boot"), (2, 2155, "idle")])
  stale = copy writer.header
  writer.restart(0xb)
  write_events(edit writer, [(1, 601, "boot"), (1, 1358, "lock"), (1, 2145, "oops")])
  writer.header = stale
  writer.area[64] ^= 1
  stdout = """
    ring 1 "net" at 0x00000000, 512 bytes
    ? disputed: session 0000000b, among the leftovers, may be the current one
      start: #0 of session 0000000a, supported by the tail, the head and the records
      tail 0x00000000: confirmed
      head 0x00000040: confirmed
      timeline: 2 committed
      thread 1: 1 committed, silent for 0.001610s
        0x00000000  #0  0.000545s  thread 1  "boot"
    ?   this may not be its last record
      thread 2: 1 committed, silent for 0.000000s
        0x00000020  #1  0.002155s  thread 2  "idle"
    ?   this may not be its last record
    ~ leftovers of session 0000000b, not in the current lap: 2 committed

    556 bytes scanned: 1 ring, 1 with doubtful parts, 0 more not read

    """
  with_tool(() => {
    expect run_command("threads -", input: writer.image()) == CommandResult { exit_code: 1, stdout }
  })
}

test "two restarts leave a clean report, whose block ends with its last record" with scenarios {
  var writer = net_ring(512)
  write_message(edit writer, 545, "boot")
  writer.restart(0xb)
  write_events(edit writer, [(1, 1026, "boot"), (1, 2135, "lock")])
  writer.restart(0xc)
  write_events(edit writer, [(2, 1069, "boot"), (1, 2171, "take lock"), (2, 3189, "poll")])
  write_events(edit writer, [(1, 3840, "idle"), (2, 5145, "poll")])
  stdout = """
    ring 1 "net" at 0x00000000, 512 bytes
      start: #0 of session 0000000c, supported by the tail, the head and the records
      tail 0x00000060: confirmed
      head 0x00000108: confirmed
      timeline: 5 committed
      thread 1: 2 committed, silent for 0.001305s
        0x00000080  #1  0.002171s  thread 1  "take lock"
        0x000000c8  #3  0.003840s  thread 1  "idle"
    ~ leftovers of session 0000000a, not in the current lap: 1 committed
    ~ leftovers of session 0000000b, not in the current lap: 2 committed

    556 bytes scanned: 1 ring, 0 with doubtful parts, 0 more not read

    """
  with_tool(() => {
    expect run_command("threads --match lock --last 1 -", input: writer.image())
      == CommandResult { stdout }
  })
}

// The only record of session a shows through the message of session b's #3, which wrapped and was
// never written. Session b now holds #4 to #7, from offset 32 to the end.
fn old_session_showing() -> Writer {
  var writer = net_ring()
  write_message(edit writer, 1054, "from".pad_end(36, '.'))
  writer.restart(0xb)
  for _ in 0..4 { write_unfinished(edit writer, event([0; 28]), 0) }
  write_message(edit writer, 6191, "poll")
  for i, micros in [6778, 8242, 9072] { send_part(edit writer, micros, i + 2) }
  writer
}

const old_session_line =
  `?   0x00000000  #0  0.001054s  thread 1  CORRUPT, raw bytes "from\x00\x00\x00\x00`
    + `TD&K \x00\x01\x00\x0b\x00\x00\x00\x04\x00\x00\x00/\x18\x00\x00\x00\x00\x00\x01poll"`

test "a start that both pointers support is shown beside an old session that looks undamaged" {
  var writer = old_session_showing()
  _ = writer.reserve(event([0; 36]))
  expect report_on(writer.ring()) == """
    ? AMBIGUOUS: the evidence supports 2 starting points equally. Each is shown.
    ? reading 1 of 2
      start: #0 of session 0000000a, supported by the head and the records
    ? tail 0x00000040: unconfirmed: a writer had just moved it, or it is wrong, or records are lost
      head 0x00000040: confirmed
      timeline: 1 corrupt
    {old_session_line}
    ? reading 2 of 2
      start: #5 of session 0000000b, supported by the tail and the head
      tail 0x00000040: confirmed
    ? head 0x00000040: 64 bytes were reserved for a record that is unwritten or lost
      timeline: 3 committed
        0x00000040  #5  0.006778s  thread 1  "send part 2........................."
        0x00000080  #6  0.008242s  thread 1  "send part 3........................."
        0x000000c0  #7  0.009072s  thread 1  "send part 4........................."
    ~ leftovers of session 0000000b, not in the current lap: 1 committed
    ~   0x00000020  #4  0.006191s  thread 1  "poll"
    """
}

test "an old session that only shows through doesn't win undisputed" {
  var writer = old_session_showing()
  (writer.header.head, writer.header.tail) = (0x7f7f_7f7f, 0x7f7f_7f7f)
  expect report_on(writer.ring()) == """
    ? disputed: session 0000000b, among the leftovers, may be the current one
      start: #0 of session 0000000a, supported by the records alone
    ? tail 0x7f7f7f7f: wrong: no record can begin there
    ? head 0x7f7f7f7f: wrong: no record can begin there
      timeline: 1 corrupt
    {old_session_line}
    ~ leftovers of session 0000000b, not in the current lap: 4 committed
    ~   0x00000020  #4  0.006191s  thread 1  "poll"
    ~   0x00000040  #5  0.006778s  thread 1  "send part 2........................."
    ~   0x00000080  #6  0.008242s  thread 1  "send part 3........................."
    ~   0x000000c0  #7  0.009072s  thread 1  "send part 4........................."
    """
}

test "an old session that only shows through wins undisputed if both pointers support it" {
  var writer = old_session_showing()
  (writer.header.tail, writer.header.head) = (0, 64)
  expect report_on(writer.ring())
    .starts_with("  start: #0 of session 0000000a, supported by the tail, the head and the records")
}

test "a timeline isn't disputed if one of its records has its bytes to itself" {
  var writer = net_ring()
  for i, micros in [1000, 2000, 3000, 4000, 4106, 5225, 5894, 6452, 8309, 9238] {
    write_message(edit writer, micros, "old{i}")
  }

  writer.store(124, [0x0d, 0x07, 'b', 0])  // This replaces the commit mark of old3, which shows.
  writer.restart(0xb)
  write_message(edit writer, 636, "open")
  write_unfinished(edit writer, Event { thread: 2, micros: 1372, message: [0; 36] }, 0)
  (writer.header.head, writer.header.tail) = (0x7f7f_7f7f, 0x7f7f_7f7f)
  raw = `old3\x0d\x07b\x002+\x1eT \x00\x01\x00\x0a\x00\x00\x00\x04\x00\x00\x00`
    + `\x0a\x10\x00\x00\x00\x00\x00\x00old4`
  expect report_on(writer.ring()) == """
      start: #0 of session 0000000b, supported by the records alone
    ? tail 0x7f7f7f7f: wrong: no record can begin there
    ? head 0x7f7f7f7f: wrong: no record can begin there
      timeline: 1 committed, 1 unfinished
        0x00000040  #0  0.000636s  thread 1  "open"
    ?   0x00000060  #1  0.001372s  thread 2  UNFINISHED, raw bytes "{raw}"
    ~ leftovers of session 0000000a, not in the current lap: 5 committed, 1 unfinished
    ~   0x00000080  #4  0.004106s  thread 1  UNFINISHED, raw bytes "old4"
    ~   0x000000a0  #5  0.005225s  thread 1  "old5"
    ~   0x000000c0  #6  0.005894s  thread 1  "old6"
    ~   0x000000e0  #7  0.006452s  thread 1  "old7"
    ~   0x00000000  #8  0.008309s  thread 1  "old8"
    ~   0x00000020  #9  0.009238s  thread 1  "old9"
    """
}
