import ./samples {
  empty_ring, event, lose_records, net_ring, ring_after, write_events, write_message, write_records,
  write_unfinished,
}
import ./writer { Writer }

// The report on a ring, without its last newline. Unless --thread leaves some out, it has to have a
// line with a ? just if the ring is doubtful.
pub fn report_on(ring: Ring, detail: Detail = :full) -> Text {
  var bytes = List<u8>()
  recovered = recovery.recover(ring)
  write_ring(ring, recovered, detail, piece => bytes.extend(piece))
  text = bytes.into_text() else panic("a report is text")
  if not (detail is :threads(selection) and not selection.only.is_empty()) {
    expect doubts.is_doubtful(ring, recovered) == text.lines().any(line => line.starts_with("?"))
  }

  text.trim_suffix("\n")
}

test "an undamaged ring" {
  expect report_on(ring_after(7).ring()) == """
      start: #1 of session 0000000a, supported by the tail, the head and the records
      tail 0x00000028: confirmed
      head 0x00000018: confirmed
      timeline: 6 committed
        0x00000028  #1  0.001500s  thread 3  "message 0001"
        0x00000050  #2  0.001500s  thread 3  "message 0002"
        0x00000078  #3  0.001500s  thread 3  "message 0003"
        0x000000a0  #4  0.001500s  thread 3  "message 0004"
        0x000000c8  #5  0.001500s  thread 3  "message 0005"
        0x000000f0  #6  0.001500s  thread 3  "message 0006"  (wraps)
    """
}

test "an empty ring, and one whose records are all gone" {
  expect report_on(empty_ring().ring())
    == "  tail 0x00000000: confirmed\n  head 0x00000000: confirmed\n  no records"

  var writer = ring_after(2)
  writer.store(0, [0; 80])
  expect report_on(writer.ring()).contains("\n? head 0x00000050: unconfirmed: ")
}

fn damaged_ring() -> Writer {
  var writer = ring_after(5)
  write_unfinished(edit writer, event("open".bytes), 2)
  writer.store(40, [0xff; 80])
  writer.area[120 + 24] = 'M'
  writer.header.tail = 164
  writer
}

test "each doubtful part is marked" {
  expect report_on(damaged_ring().ring()) == """
      start: #0 of session 0000000a, supported by the head and the records
    ? tail 0x000000a4: unconfirmed: it points inside #4, so it is wrong, or records are lost
      head 0x000000e8: confirmed
      timeline: 2 committed, 1 unfinished, 1 corrupt
        0x00000000  #0  0.001500s  thread 3  "message 0000"
    ?   gap of 80 bytes: #1 to #2 are lost
    ?   0x00000078  #3  0.001500s  thread 3  CORRUPT, raw bytes "Message 0003"
        0x000000a0  #4  0.001500s  thread 3  "message 0004"
    ?   0x000000c8  #5  0.001500s  thread 3  UNFINISHED, raw bytes "op\\x00\\x00"
    """
}

test "a summary leaves out the committed records and nothing else" {
  writer = damaged_ring()
  full = report_on(writer.ring())
  expect report_on(writer.ring(), :summary).lines()
    == full.lines().filter(line => not line.starts_with("    0x"))
}

test "a reservation, and the leftover that it displaced" {
  var writer = ring_after(6)
  _ = writer.reserve(event([]))
  text = report_on(writer.ring())
  expect text.contains("\n? head 0x0000000c: 28 bytes were reserved for a record that is unwritten")
  expect text.ends_with("""
    ~ leftovers of session 0000000a, not in the current lap: 1 committed
    ~   0x00000000  #0  0.001500s  thread 3  "message 0000"
    """)
}

test "a ring that the dump cuts off" {
  writer = ring_after(2)
  text = report_on(Ring { header: writer.header, area: writer.area[..68] })
  expect text.starts_with("? cut off: the dump ends after 68 of the ring's bytes\n")
  expect text.ends_with("\n?   0x00000028  #1  0.001500s  thread 3  CUT OFF, raw bytes \"mess\"")
}

test "a tie is announced, and both readings are shown" {
  var writer = ring_after(1)
  writer.restart(0xb)
  write_records(edit writer, 2)
  writer.store(40, [0; 40])
  writer.header.tail = 0
  expect report_on(writer.ring()) == """
    ? AMBIGUOUS: the evidence supports 2 starting points equally. Each is shown.
    ? reading 1 of 2
      start: #0 of session 0000000a, supported by the tail and the records
      tail 0x00000000: confirmed
    ? head 0x00000078: unconfirmed: it is wrong, or records at that end of the timeline are lost
      timeline: 1 committed
        0x00000000  #0  0.001500s  thread 3  "message 0000"
    ? reading 2 of 2
      start: #1 of session 0000000b, supported by the head and the records
    ? tail 0x00000000: unconfirmed: it is wrong, or records at that end of the timeline are lost
      head 0x00000078: confirmed
      timeline: 1 committed
        0x00000050  #1  0.001500s  thread 3  "message 0001"
    """
}

test "a summary only counts the leftovers" {
  var writer = ring_after(2)
  writer.restart(0xb)
  write_records(edit writer, 1)
  expect report_on(writer.ring(), :summary)
    .ends_with("1 committed\n~ leftovers of session 0000000a, not in the current lap: 2 committed")
}

test "a record that ends just at the end of the ring doesn't wrap" {
  expect not report_on(ring_after(7, capacity: 280).ring()).contains("(wraps)")
}

test "a start may have one witness, or none" {
  // Each of two sessions begins where the other ends, so the records favor neither.
  var writer = ring_after(4, capacity: 280)
  writer.restart(0xb)
  write_records(edit writer, 3)
  writer.header.tail = 1
  expect report_on(writer.ring()).starts_with("""
    ? disputed: session 0000000a, among the leftovers, may be the current one
      start: #0 of session 0000000b, supported by the head alone

    """)

  writer.header.head = 1
  text = report_on(writer.ring())
  expect text.starts_with("? AMBIGUOUS") and text.count("by nothing but its being the oldest") == 2
}

test "a tail that has moved before the head isn't called wrong" {
  var writer = ring_after(10)
  writer.header.head = u32(writer.reserve(event([])).offset)
  expect report_on(writer.ring()).contains("\n? tail 0x000000c8: unconfirmed: ")
}

test "the head of a new session's first reservation isn't called wrong" {
  var writer = ring_after(10)
  writer.restart(0xb)
  _ = writer.reserve(event([]))
  expect report_on(writer.ring()).contains("\n? head 0x000000ac: unconfirmed: ")
}

const by_thread: Detail = :threads(Selection { last: 3 })

test "a block says what the gaps among its records lost, and warns of a gap after them" {
  var writer = net_ring(512)
  write_events(edit writer, [(1, 635, "poll"), (2, 2164, "lock")])
  lose_records(edit writer, 1)
  write_events(edit writer, [(1, 4197, "poll")])
  lose_records(edit writer, 2)
  write_events(edit writer, [(1, 7290, "poll"), (2, 8039, "wait")])
  lose_records(edit writer, 1)
  write_events(edit writer, [(1, 10298, "poll"), (3, 11293, "send")])
  expect report_on(writer.ring(), by_thread) == """
      start: #0 of session 0000000a, supported by the tail, the head and the records
      tail 0x00000000: confirmed
      head 0x00000160: confirmed
      timeline: 7 committed
    ?   gap of 32 bytes: #2 is lost
    ?   gap of 64 bytes: #4 to #5 are lost
    ?   gap of 32 bytes: #8 is lost
      thread 2: 2 committed, silent for 0.003254s
        0x00000020  #1  0.002164s  thread 2  "lock"
    ?   3 lost records may be this thread's
        0x000000e0  #7  0.008039s  thread 2  "wait"
    ?   this may not be its last record
      thread 1: 4 committed, silent for 0.000995s
        0x00000060  #3  0.004197s  thread 1  "poll"
    ?   2 lost records may be this thread's
        0x000000c0  #6  0.007290s  thread 1  "poll"
    ?   1 lost record may be this thread's
        0x00000120  #9  0.010298s  thread 1  "poll"
      thread 3: 1 committed, silent for 0.000000s
        0x00000140  #10  0.011293s  thread 3  "send"
    """
}

test "each reading of a tie has its own blocks, which all warn" {
  var writer = net_ring()
  write_events(edit writer, [(1, 516, "open"), (2, 2151, "read")])
  lose_records(edit writer, 1)
  writer.restart(0xb)
  write_events(edit writer, [(2, 587, "boot"), (1, 1109, "poll")])
  writer.header.head = 64
  expect report_on(writer.ring(), by_thread) == """
    ? AMBIGUOUS: the evidence supports 2 starting points equally. Each is shown.
    ? reading 1 of 2
      start: #0 of session 0000000a, supported by the head and the records
    ? tail 0x00000060: unconfirmed: it is wrong, or records at that end of the timeline are lost
      head 0x00000040: confirmed
      timeline: 2 committed
      thread 1: 1 committed, silent for 0.001635s
        0x00000000  #0  0.000516s  thread 1  "open"
    ?   this may not be its last record
      thread 2: 1 committed, silent for 0.000000s
        0x00000020  #1  0.002151s  thread 2  "read"
    ?   this may not be its last record
    ? reading 2 of 2
      start: #0 of session 0000000b, supported by the tail and the records
      tail 0x00000060: confirmed
    ? head 0x00000040: unconfirmed: it is wrong, or records at that end of the timeline are lost
      timeline: 2 committed
      thread 2: 1 committed, silent for 0.000522s
        0x00000060  #0  0.000587s  thread 2  "boot"
    ?   this may not be its last record
      thread 1: 1 committed, silent for 0.000000s
        0x00000080  #1  0.001109s  thread 1  "poll"
    ?   this may not be its last record
    """
}

test "a block of a disputed ring warns, though the head is confirmed" {
  var writer = ring_after(2)
  stale = copy writer.header
  writer.restart(0xb)
  write_records(edit writer, 2)
  writer.header = stale
  text = report_on(writer.ring(), by_thread)
  expect text.starts_with("? disputed") and text.contains("\n  head 0x00000050: confirmed\n")
  expect text.contains("\"message 0001\"\n?   this may not be its last record\n~ leftovers")
}

test "a block ends with its thread's last record, even if that doesn't match" {
  var writer = net_ring(512)
  write_events(edit writer, [(1, 1000, "lock a"), (1, 2000, "lock b"), (2, 3000, "lock a")])
  lose_records(edit writer, 1)
  write_events(edit writer, [(1, 5000, "read"), (1, 6000, "exit")])
  expect report_on(writer.ring(), :threads(Selection { last: 1, text: "lock".bytes })) == """
      start: #0 of session 0000000a, supported by the tail, the head and the records
      tail 0x00000000: confirmed
      head 0x000000cc: confirmed
      timeline: 5 committed
    ?   gap of 32 bytes: #3 is lost
      thread 2: 1 committed, silent for 0.003000s
        0x00000048  #2  0.003000s  thread 2  "lock a"
    ?   this may not be its last record
      thread 1: 4 committed, silent for 0.000000s
        0x00000024  #1  0.002000s  thread 1  "lock b"
    ?   1 lost record may be this thread's
        0x000000ac  #5  0.006000s  thread 1  "exit"
    """
}

test "a wrong tail alone gives a block no warning" {
  var writer = ring_after(2)
  writer.header.tail = 4
  expect report_on(writer.ring(), by_thread).ends_with("thread 3  \"message 0001\"")
}

test "a long gap is counted in plain digits, across the wrap of the sequence numbers" {
  var writer = empty_ring(65536)
  writer.next_sequence = 0xffff_fff0
  write_records(edit writer, 1)
  lose_records(edit writer, 1234)
  write_records(edit writer, 1)
  expect report_on(writer.ring(), by_thread)
    .contains("\n?   1234 lost records may be this thread's\n")
}

test "a page that's old enough to seem newer doesn't hide the start that both pointers support" {
  var early = net_ring(), writer = net_ring()
  (early.next_sequence, early.header.head) = (0x7000_0003, 96)
  write_events(edit early, [(1, 1_879_050_623, "old!"), (1, 1_879_052_314, "old!")])
  (writer.next_sequence, writer.lap) = (256, 32)
  for micros in [1150, 2054, 2572, 3000, 4000, 4430, 4932, 5485] {
    write_message(edit writer, (1 << 32) + micros, "tick")
  }

  writer.store(96, early.area[96..160])
  expect report_on(writer.ring()) == """
    ? AMBIGUOUS: the evidence supports 2 starting points equally. Each is shown.
    ? reading 1 of 2
      start: #256 of session 0000000a, supported by the tail and the head
      tail 0x00000000: confirmed
      head 0x00000000: confirmed
      timeline: 6 committed
        0x00000000  #256  4294.968446s  thread 1  "tick"
        0x00000020  #257  4294.969350s  thread 1  "tick"
        0x00000040  #258  4294.969868s  thread 1  "tick"
    ?   gap of 64 bytes: #259 to #260 are lost
        0x000000a0  #261  4294.971726s  thread 1  "tick"
        0x000000c0  #262  4294.972228s  thread 1  "tick"
        0x000000e0  #263  4294.972781s  thread 1  "tick"
    ? reading 2 of 2
      start: #1879048195 of session 0000000a, supported by the records alone
    ? tail 0x00000000: unconfirmed: it is wrong, or records at that end of the timeline are lost
    ? head 0x00000000: unconfirmed: it is wrong, or records at that end of the timeline are lost
      timeline: 2 committed
        0x00000060  #1879048195  1879.050623s  thread 1  "old!"
        0x00000080  #1879048196  1879.052314s  thread 1  "old!"
    """
}

test "a full ring's head isn't called wrong when the newest records are lost" {
  var writer = net_ring()
  for micros in [500, 1000, 1798, 2393, 4156, 5170, 5688] {
    write_message(edit writer, micros, "tick")
  }

  lose_records(edit writer, 3)
  writer.store(0, [0; 64])
  expect report_on(writer.ring()) == """
      start: #2 of session 0000000a, supported by the tail and the records
      tail 0x00000040: confirmed
    ? head 0x00000040: unconfirmed: it points to #2, so it is wrong, or records are lost
      timeline: 5 committed
        0x00000040  #2  0.001798s  thread 1  "tick"
        0x00000060  #3  0.002393s  thread 1  "tick"
        0x00000080  #4  0.004156s  thread 1  "tick"
        0x000000a0  #5  0.005170s  thread 1  "tick"
        0x000000c0  #6  0.005688s  thread 1  "tick"
    """
}

test "neither pointer is called wrong when the records that they've passed are still there" {
  var writer = net_ring(512)
  for _ in 0..18 { write_message(edit writer, 1000, "tick") }
  for _ in 0..2 { _ = writer.reserve(event([0; 80])) }
  expect report_on(writer.ring(), :summary) == """
      start: #2 of session 0000000a, supported by the records alone
    ? tail 0x00000120: unconfirmed: it points to #9, so it is wrong, or records are lost
    ? head 0x00000118: unconfirmed: it points inside #8, so it is wrong, or records are lost
      timeline: 16 committed
    """
}
