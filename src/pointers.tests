import ./samples { event, ring_after }
import ./writer { Writer }

// The verdicts on the tail and the head.
fn verdicts(writer: Writer) -> (Verdict, Verdict) {
  found = recovery.recover(writer.ring())
  reading = found.readings[0]
  timeline = found.timeline(reading)
  tail = check_tail(writer.header, timeline, reading.votes)
  (tail, check_head(writer.header, timeline, reading.votes))
}

// Records 4 to 9 run from offset 160, across the wrap, to 144.
fn with_pointers(tail: u32, head: u32) -> Writer {
  var writer = ring_after(10)
  (writer.header.tail, writer.header.head) = (tail, head)
  writer
}

test "right pointers are confirmed" {
  expect verdicts(with_pointers(160, 144)) == (:confirmed, :confirmed)
}

test "a wrong pointer is placed among the records" {
  expect verdicts(with_pointers(24, 144)) == (:at_record(7), :confirmed)
  expect verdicts(with_pointers(160, 104)) == (:confirmed, :at_record(9))
  expect verdicts(with_pointers(0, 140)) == (:inside_record(6), :inside_record(9))
  expect verdicts(with_pointers(144, 156)) == (:at_no_record, :at_no_record)
  expect verdicts(with_pointers(256, 145)) == (:impossible, :impossible)
}

test "a head may be past a reservation" {
  var writer = ring_after(10)
  _ = writer.reserve(event([0; 30]))
  expect verdicts(writer) == (:confirmed, :reserving(60))
}

test "a pointer is only excused within one record's reach" {
  expect verdicts(with_pointers(each(200, 240), 144)) == (:may_be_moving, :confirmed)
  expect verdicts(with_pointers(144, each(172, 208))) == (:may_be_moving, :may_be_moving)
  expect verdicts(with_pointers(144, 168)) == (:at_no_record, :inside_record(4))
  expect verdicts(with_pointers(144, 212)) == (:at_no_record, :inside_record(5))
}

test "an unused ring's pointers are 0" {
  expect check_unused(0, 256) == :confirmed
  expect check_unused(40, 256) == :at_no_record and check_unused(256, 256) == :impossible
}
