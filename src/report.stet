// Writes the report on one ring. Every doubtful line has a ? in its first column.
must only panic explicitly

import ./doubts
import ./laps { Gap }
import ./marks
import ./pointers { Verdict }
import ./quoting { add_quoted, quoted }
import ./readings { Reading, Votes }
import ./records { Micros, Record, Ring, State }
import ./recovery { Recovery }
import ./threads { Block, Selection }

pub type Detail =
  | full
  | matching(text: List<u8>)  // The full report, without the records that don't match.
  | summary
  | threads(Selection)

// Passes on the report a line or so at a time.
pub fn write_ring<E>(ring: Ring, recovered: Recovery, detail: Detail, add: fn([u8]) fails E) {
  proved require recovered.is_of(ring)

  write_lines(ring, recovered, detail, line => {
    add(line)
    add("\n")
  })
}

// A full report owes every record a line, and one with --match owes it to those that match.
spec fn is_owed(ring: Ring, detail: Detail, record: Record) -> Bool {
  detail is :full or (detail is :matching(text) and marks.matches(ring, record, text))
}

spec fn owed_were_printed(ring: Ring, detail: Detail, group: [Record]) -> Bool {
  every record in group {
    if is_owed(ring, detail, record) {
      any print_record(record: printed) returned _ { printed == record }
    }
  }
}

fn write_lines<E>(ring: Ring, recovered: Recovery, detail: Detail, print: fn(Str) fails E) {
  proved require recovered.is_of(ring)

  // No record that's owed a line goes without, and any report shows every side of a tie.
  claim if succeeds { owed_were_printed(ring, detail, recovered.records) }

  claim if succeeds {
    every reading in recovered.readings {
      any write_reading(timeline: shown) returned _ {
        shown == recovered.records[reading.from..reading.to]
      }
    }
  }

  claim if succeeds { (announce_tie returned _) == (recovered.readings.size > 1) }

  // Every side of a tie has its own blocks too.
  claim if succeeds and detail is :threads(_) {
    every reading in recovered.readings {
      any write_threads(reading: shown) returned _ { shown == reading }
    }
  }

  header = ring.header
  if ring.is_cut_off() {
    print("? cut off: the dump ends after {ring.area.size} of the ring's bytes")
  }

  if recovered.readings.is_empty() {
    print(pointer_line("tail", header.tail, pointers.check_unused(header.tail, header.capacity)))
    print(pointer_line("head", header.head, pointers.check_unused(header.head, header.capacity)))
    print("  no records")
  }

  for session in recovered.disputed {
    print("? disputed: session {session.hex(8)}, among the leftovers, may be the current one")
  }

  count = recovered.readings.size
  if count > 1 { announce_tie(count, print) }
  for i, reading in recovered.readings {
    invariant every at, record in recovered.records {
      if readings.is_in_a_reading(recovered.readings[..i], at) and is_owed(ring, detail, record) {
        any print_record(record: printed) returned _ { printed == record }
      }
    }

    if count > 1 { print("? reading {i + 1} of {count}") }
    write_reading(ring, recovered.timeline(reading), reading.votes, detail, print)
    if detail is :threads(selection) { write_threads(ring, recovered, reading, selection, print) }
  }

  write_leftovers(ring, recovered.leftovers(), detail, print)
}

fn announce_tie<E>(count: Int, print: fn(Str) fails E) {
  print("? AMBIGUOUS: the evidence supports {count} starting points equally. Each is shown.")
}

fn write_reading<E>(
  ring: Ring,
  timeline: [Record],
  votes: Votes,
  detail: Detail,
  print: fn(Str) fails E,
) {
  proved require marks.are_in(ring, timeline)
  proved require not votes.head or ring.header.head < ring.header.capacity

  // A full report prints exactly the timeline's records, in order.
  claim before print_record(record: printed) {
    detail is not :full or timeline.get(print_record.calls.size) == printed
  }

  claim if succeeds and detail is :full { print_record.calls.size == timeline.size }
  claim if succeeds { owed_were_printed(ring, detail, timeline) }

  // With --match, it prints exactly those that match, in order.
  claim before print_record(record: printed) {
    if detail is :matching(text) {
      timeline.filter(record => marks.matches(ring, record, text)).get(print_record.calls.size)
        == printed
    }
  }

  header = ring.header
  start = timeline[0]
  print(
    "  start: #{start.sequence} of session {start.session.hex(8)}, supported by {supporters(votes)}"
  )
  print(pointer_line("tail", header.tail, pointers.check_tail(header, timeline, votes)))
  print(pointer_line("head", header.head, pointers.check_head(header, timeline, votes)))
  print("  timeline: {tally(timeline)}")

  var line = ""
  for i, record in timeline {
    invariant if detail is :matching(text) {
      print_record.calls.size == timeline[..i].count(done => marks.matches(ring, done, text))
    }

    if i > 0 {
      gap = laps.gap_between(timeline[i - 1], record, header.capacity)
      if gap.missing > 0 { print(gap_line(gap, record)) }
    }

    prove if detail is :matching(text) {
      timeline.filter(one => marks.matches(ring, one, text))
        == timeline[..i].filter(one => marks.matches(ring, one, text))
          + timeline[i..].filter(one => marks.matches(ring, one, text))
    }

    if detail.lists(ring, record) {
      // This record is the first match of those that are left.
      prove if detail is :matching(text) {
        timeline[i..].filter(one => marks.matches(ring, one, text)).get(0) == record
      }

      print_record(edit line, mark_of(record), ring, record, print)
    }
  }
}

// Whether a record has a line in its timeline. A thread's block is another matter.
fn Detail.lists(self, ring: Ring, record: Record) -> Bool {
  match self {
    :full => true
    :matching(text) => ring.matches(record, text)
    :summary => record.state is not :committed
    :threads(_) => false
  }
}

fn write_threads<E>(
  ring: Ring,
  recovered: Recovery,
  reading: Reading,
  selection: Selection,
  print: fn(Str) fails E,
) {
  proved require recovered.is_of(ring) and recovered.readings.has(reading)

  // Every thread that's wanted and has a matching record has a block. An empty text rules none out.
  claim if succeeds {
    every record in recovered.records[reading.from..reading.to] {
      if (selection.only.is_empty() or selection.only.has(record.thread))
          and (selection.text.is_empty() or marks.matches(ring, record, selection.text)) {
        any write_block(block: written) returned _ { written.thread == record.thread }
      }
    }
  }

  // A block has all of its thread's records, and warns exactly if one of these is so.
  claim before write_block(timeline: shown, block: written) {
    shown == recovered.records[reading.from..reading.to]
      and written.is_of(shown)
      and written.may_have_more
        == (threads.has_gap_after(shown, written.last_place())
          or ring.header.head
            != marks.end_of(recovered.records[reading.to - 1], ring.header.capacity)
          or recovered.disputed.size > 0
          or recovered.readings.size > 1)
  }

  timeline = recovered.timeline(reading)
  is_end_in_doubt = doubts.is_end_in_doubt(ring, recovered, reading)
  var absent = copy selection.only
  blocks = threads.blocks(timeline, ring.header.capacity, is_end_in_doubt)

  // Each record is in its thread's block, so a thread that has a matching one isn't passed over.
  prove every record in timeline {
    any block in blocks {
      block.thread == record.thread and any at in block.places { timeline[at] == record }
    }
  }

  // An empty text is in every message.
  prove every record in timeline {
    if selection.text.is_empty() { marks.matches(ring, record, selection.text) }
  }

  for i, block in blocks {
    invariant every done in blocks[..i] {
      if (selection.only.is_empty() or selection.only.has(done.thread))
          and any at in done.places { marks.matches(ring, timeline[at], selection.text) } {
        any write_block(block: written) returned _ { written.thread == done.thread }
      }
    }

    if not selection.only.is_empty() and not selection.only.has(block.thread) { continue }
    _ = absent.swap_remove(block.thread)
    shown = threads.places_to_show(ring, timeline, block, selection)
    if not shown.is_empty() { write_block(ring, timeline, block, shown, print) }
  }

  for thread in absent.keys().sorted() { print("  thread {thread}: no record in this timeline") }
}

fn write_block<E>(
  ring: Ring,
  timeline: [Record],
  block: Block,
  shown: [Int],
  print: fn(Str) fails E,
) {
  proved require marks.are_in(ring, timeline)
  proved require block.is_of(timeline)
  proved require shown.last() == block.last_place() and every at in shown { block.places.has(at) }

  // The last record that's printed is the thread's last in the timeline.
  claim if succeeds {
    every at, record in timeline {
      if record.thread == block.thread
          and every later in at + 1..timeline.size { timeline[later].thread != block.thread } {
        last print_record(record: printed) returned _ and printed == record
      }
    }
  }

  claim if succeeds { (warn_of_more returned _) == block.may_have_more }

  states = block.places.map(at => timeline[at].state)
  mark = if states.all(state => state is :committed) { ' ' } else { '?' }
  var line = "{mark} thread {block.thread}: {tally_by(states, state => state)}, silent for "
  add_seconds(edit line, block.silence)
  print(line)

  for i, at in shown {
    invariant if i > 0 {
      last print_record(record: printed) returned _ and printed == timeline[shown[i - 1]]
    }

    if i > 0 {
      lost = laps.lost_between(timeline, shown[i - 1], at)
      noun = if lost == 1 { "record" } else { "records" }
      if lost > 0 { print("?   {lost} lost {noun} may be this thread's") }
    }

    print_record(edit line, mark_of(timeline[at]), ring, timeline[at], print)
  }

  if block.may_have_more { warn_of_more(print) }
}

fn warn_of_more<E>(print: fn(Str) fails E) { print("?   this may not be its last record") }

// An undamaged ring may have leftovers, so they don't count as doubt, and have a mark of their own.
fn write_leftovers<E>(ring: Ring, leftovers: [Record], detail: Detail, print: fn(Str) fails E) {
  proved require marks.are_in(ring, leftovers)
  claim if succeeds { owed_were_printed(ring, detail, leftovers) }
  claim before print_record(record: printed) { is_owed(ring, detail, printed) }

  var line = ""
  groups = leftovers.chunks_by(record => record.session)
  for i, group in groups {
    invariant owed_were_printed(ring, detail, groups[..i].flat_map(done => done))

    print(
      "~ leftovers of session {group[0].session.hex(8)}, not in the current lap: {tally(group)}"
    )
    if detail is :summary | :threads(_) { continue }
    for at, record in group {
      invariant owed_were_printed(ring, detail, group[..at])

      if detail.lists(ring, record) { print_record(edit line, '~', ring, record, print) }
    }
  }
}

fn supporters(votes: Votes) -> Str {
  match (votes.tail, votes.head, votes.records) {
    (true, true, true) => "the tail, the head and the records"
    (true, true, false) => "the tail and the head"
    (true, false, true) => "the tail and the records"
    (false, true, true) => "the head and the records"
    (true, false, false) => "the tail alone"
    (false, true, false) => "the head alone"
    (false, false, true) => "the records alone"
    (false, false, false) => "nothing but its being the oldest of its lap"
  }
}

fn pointer_line(name: Str, pointer: u32, verdict: Verdict) -> Text {
  mark = if verdict is :confirmed { ' ' } else { '?' }
  "{mark} {name} 0x{pointer.hex(8)}: {finding(verdict)}"
}

const wrong_or_lost = "so it is wrong, or records are lost"

fn finding(verdict: Verdict) -> Text {
  // Any place that a writer could have left a pointer may be right, if records are lost.
  claim result.bytes.starts_with("wrong") == (verdict is :impossible)

  match verdict {
    :confirmed => "confirmed"
    :reserving(size) => "{size} bytes were reserved for a record that is unwritten or lost"
    :may_be_moving => "unconfirmed: a writer had just moved it, or it is wrong, or records are lost"
    :impossible => "wrong: no record can begin there"
    :at_record(sequence) => "unconfirmed: it points to #{sequence}, {wrong_or_lost}"
    :inside_record(sequence) => "unconfirmed: it points inside #{sequence}, {wrong_or_lost}"
    :at_no_record => "unconfirmed: it is wrong, or records at that end of the timeline are lost"
  }
}

fn gap_line(gap: Gap, next: Record) -> Text {
  last = next.sequence -% 1
  first = next.sequence -% gap.missing
  lost = if gap.missing == 1 { "#{last} is" } else { "#{first} to #{last} are" }
  "?   gap of {gap.bytes} bytes: {lost} lost"
}

fn tally(group: [Record]) -> Text { tally_by(group, record => record.state) }

fn tally_by<T>(group: [T], state_of: fn(T) -> State) -> Text {
  var counts = [0; State.all.size]
  for item in group { counts[Int(state_of(item))] += 1 }
  State.all
    .filter_map(state => {
      count = counts[Int(state)]
      if count > 0 { "{count} {state.name.replace("_", " ")}" } else { none }
    })
    .join(", ")
}

// The first column of a record's line, if it's in a timeline.
fn mark_of(record: Record) -> Char {
  if record.state is :committed { ' ' } else { '?' }
}

table warning(state: State) -> Str {
  :committed  => ""
  :unfinished => "UNFINISHED, raw bytes "
  :corrupt    => "CORRUPT, raw bytes "
  :cut_off    => "CUT OFF, raw bytes "
}

// How a record's line ends. Unless both marks match the ring's bytes, a warning comes before them.
spec fn ending(ring: Ring, record: Record) -> [u8] {
  bytes = marks.bytes_from(ring, record.offset)
  size = marks.padded(record.length)
  label = if marks.state_in(bytes, size) is :committed { "  ".bytes } else { ", raw bytes ".bytes }
  label
    + quoted(marks.message_of(ring, record))
    + if record.offset + size > ring.header.capacity { "  (wraps)".bytes } else { [] }
}

fn print_record<E>(
  edit line: Text,
  mark: Char,
  ring: Ring,
  record: Record,
  print: fn(Str) fails E,
) {
  proved require marks.is_in(ring, record)
  proved require mark != ' ' or record.state is :committed

  format_record(edit line, mark, ring, record)
  print(line)
}

// Replaces `line`, whose memory is reused from one record to the next.
fn format_record(edit line: Text, mark: Char, ring: Ring, record: Record) {
  proved require marks.is_in(ring, record)
  claim line.bytes.ends_with(ending(ring, record))

  line.clear()
  line.add("{mark}   0x{record.offset.hex(8)}  #{record.sequence}  ")
  add_seconds(edit line, record.micros)
  line.add("  thread {record.thread}  {warning(record.state)}")
  add_quoted(edit line, ring.message(record))
  if record.offset + record.size() > ring.header.capacity { line.add("  (wraps)") }
}

fn add_seconds(edit line: Text, micros: Micros) {
  line.add("{micros / 1_000_000}.{(micros % 1_000_000).zero_pad(6)}s")
}
