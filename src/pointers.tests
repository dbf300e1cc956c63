import server/scenarios { CommandResult, run_command }
import ./main { with_tool }
import ./recovery
import ./samples { event, net_ring, opened_then, ring_after, write_message, zeros }
import ./writer { Writer }

// The verdicts on the tail and the head.
fn verdicts(writer: Writer) -> (Verdict, Verdict) {
  recovered = recovery.recover(writer.ring())
  reading = recovered.readings[0]
  timeline = recovered.timeline(reading)
  tail = check_tail(writer.header, timeline, reading.votes)
  (tail, check_head(writer.header, timeline, reading.votes))
}

// Records 4 to 9 run from offset 160, across the wrap, to 144.
fn with_pointers(tail: u32, head: u32) -> Writer {
  var writer = ring_after(10)
  (writer.header.tail, writer.header.head) = (tail, head)
  writer
}

test "right pointers are confirmed" {
  expect verdicts(with_pointers(160, 144)) == (:confirmed, :confirmed)
}

test "a wrong pointer is placed among the records" {
  expect verdicts(with_pointers(24, 144)) == (:at_record(7), :confirmed)
  expect verdicts(with_pointers(160, 104)) == (:confirmed, :at_record(9))
  expect verdicts(with_pointers(0, 140)) == (:inside_record(6), :inside_record(9))
  expect verdicts(with_pointers(144, 156)) == (:at_no_record, :at_no_record)
  expect verdicts(with_pointers(256, 145)) == (:impossible, :impossible)
}

test "a head may be past a reservation" {
  var writer = ring_after(10)
  _ = writer.reserve(event([0; 30]))
  expect verdicts(writer) == (:confirmed, :reserving(60))
}

test "a pointer is only excused within one record's reach" {
  expect verdicts(with_pointers(each(200, 240), 144)) == (:may_be_moving, :confirmed)
  expect verdicts(with_pointers(144, each(172, 208))) == (:may_be_moving, :may_be_moving)
  expect verdicts(with_pointers(144, 168)) == (:at_no_record, :inside_record(4))
  expect verdicts(with_pointers(144, 212)) == (:at_no_record, :inside_record(5))
}

test "an unused ring's pointers are 0" {
  expect check_unused(0, 256) == :confirmed
  expect check_unused(40, 256) == :at_no_record and check_unused(256, 256) == :impossible
}

test "a ring with no records is doubtful unless both pointers are 0" with scenarios {
  var other = net_ring()
  other.header = Header { ..other.header, name: "db".bytes, head: 64, tail: 0x7f7f_7f7f }
  stdout = """
    ring 1 "net" at 0x00000000, 256 bytes
      tail 0x00000000: confirmed
      head 0x00000000: confirmed
      no records

    ring 2 "db" at 0x0000012c, 256 bytes
    ? tail 0x7f7f7f7f: wrong: no record can begin there
    ? head 0x00000040: unconfirmed: it is wrong, or records at that end of the timeline are lost
      no records

    600 bytes scanned: 2 rings, 1 with doubtful parts, 0 more not read

    """
  with_tool(() => {
    expect run_command("scan -", input: net_ring().image() + other.image())
      == CommandResult { exit_code: 1, stdout }
  })
}

test "a ring that's zeroed from its pointers on looks unused" with scenarios {
  image = ring_after(9).image()[..36] + zeros(8 + 256)
  with_tool(() => {
    result = run_command("scan -", input: image)
    expect result.exit_code == 0 and result.stdout.contains(": confirmed\n  no records\n")
  })
}

test "the head only votes past a reservation of a size that a record could have" with scenarios {
  var image = List<u8>()
  for reserved in [24, 28, 64, 68] {
    var writer = net_ring()
    write_message(edit writer, 516, "open")
    writer.header.head += u32(reserved)
    image.extend(writer.image())
  }

  stdout = """
    ring 1 "net" at 0x00000000, 256 bytes
      start: #0 of session 0000000a, supported by the tail and the records
      tail 0x00000000: confirmed
    ? head 0x00000038: unconfirmed: it is wrong, or records at that end of the timeline are lost
      timeline: 1 committed

    ring 2 "net" at 0x0000012c, 256 bytes
      start: #0 of session 0000000a, supported by the tail, the head and the records
      tail 0x00000000: confirmed
    ? head 0x0000003c: 28 bytes were reserved for a record that is unwritten or lost
      timeline: 1 committed

    ring 3 "net" at 0x00000258, 256 bytes
      start: #0 of session 0000000a, supported by the tail, the head and the records
      tail 0x00000000: confirmed
    ? head 0x00000060: 64 bytes were reserved for a record that is unwritten or lost
      timeline: 1 committed

    ring 4 "net" at 0x00000384, 256 bytes
      start: #0 of session 0000000a, supported by the tail and the records
      tail 0x00000000: confirmed
    ? head 0x00000064: unconfirmed: it is wrong, or records at that end of the timeline are lost
      timeline: 1 committed

    1200 bytes scanned: 4 rings, 4 with doubtful parts, 0 more not read

    """
  with_tool(() => {
    expect run_command("scan --summary -", input: image) == CommandResult { exit_code: 1, stdout }
  })
}

test "a new session's first write leaves the pointers that it has moved unconfirmed"
    with scenarios {
  var tail_moved = opened_then(1075, "shut"), head_moved = opened_then(1075, "shut")
  tail_moved.header.tail = 64
  (head_moved.header.tail, head_moved.header.head) = (64, 96)
  stdout = """
    ring 1 "net" at 0x00000000, 256 bytes
      start: #0 of session 0000000a, supported by the head and the records
    ? tail 0x00000040: unconfirmed: a writer had just moved it, or it is wrong, or records are lost
      head 0x00000040: confirmed
      timeline: 2 committed
        0x00000000  #0  0.000516s  thread 1  "open"
        0x00000020  #1  0.001075s  thread 1  "shut"

    ring 2 "net" at 0x0000012c, 256 bytes
      start: #0 of session 0000000a, supported by the records alone
    ? tail 0x00000040: unconfirmed: a writer had just moved it, or it is wrong, or records are lost
    ? head 0x00000060: unconfirmed: a writer had just moved it, or it is wrong, or records are lost
      timeline: 2 committed
        0x00000000  #0  0.000516s  thread 1  "open"
        0x00000020  #1  0.001075s  thread 1  "shut"

    600 bytes scanned: 2 rings, 2 with doubtful parts, 0 more not read

    """
  with_tool(() => {
    expect run_command("scan -", input: tail_moved.image() + head_moved.image())
      == CommandResult { exit_code: 1, stdout }
  })
}
