// Compares the report by thread, and scan's with --match, with slow models that know only the text
// of scan's full report.
import ./report { Detail, report_on }
import ./samples { empty_ring, tie_of_sessions }
import ./writer { Event, Writer }

// A record's line, and how many records the timeline had lost before it.
data Row { line: Text, thread: Int, micros: Int, state: Text, lost: Int }

fn number_in(word: Str) -> Int {
  word.trim_chars(ascii_set("#s")).replace(".", "").to_int() else panic("expected a number")
}

fn parse_row(line: Str, lost: Int) -> Row {
  words = line[1..].words().list()
  state = match words[5] {
    "UNFINISHED," => "unfinished"
    "CORRUPT," => "corrupt"
    "CUT" => "cut off"
    else => "committed"
  }

  Row { line, thread: number_in(words[4]), micros: number_in(words[2]), state, lost }
}

// Undoes the escapes in a record's line, and tries the text at each byte of the message.
fn line_matches(line: Str, text: [u8]) -> Bool {
  [columns, quoted, _] = line.split('"').list() else panic("a record's line has two quotes")
  message = quoted.replace("%", "%25").replace("\\x", "%").bytes.percent_decode()
    else panic("an escape has two digits")

  for at in 0..=message.size {
    if message[at..].starts_with(text) { return true }
  }

  columns.ends_with("raw bytes ")
}

fn lost_in(gap_line: Str) -> Int {
  ends = gap_line.words().filter(word => word.starts_with("#")).map(word => number_in(word))
  (ends[ends.size - 1] - ends[0]).floor_mod(1 << 32) + 1
}

fn model_heading(own: [Row], latest: Int) -> Text {
  var counts = List<Text>()
  for state in ["committed", "unfinished", "corrupt", "cut off"] {
    count = own.count(row => row.state == state)
    if count > 0 { counts.push("{count} {state}") }
  }

  mark = if own.any(row => row.state != "committed") { "?" } else { " " }
  digits = (latest - own[own.size - 1].micros).zero_pad(7)
  silence = "{digits[..digits.size - 6]}.{digits.last_bytes(6)}s"
  "{mark} thread {own[0].thread}: {counts.join(", ")}, silent for {silence}"
}

// What takes the place of a timeline's lines for records and gaps.
fn model_timeline(lines: [Text], selection: Selection, always_warns: Bool) -> List<Text> {
  var out = List<Text>(), rows = List<Row>(), lost = 0, latest = 0
  for line in lines {
    if line.starts_with("?   gap") {
      out.push(line)
      lost += lost_in(line)
    } else {
      rows.push(parse_row(line, lost))
      latest = max(latest, rows[rows.size - 1].micros)
    }
  }

  for at, last in rows {
    if rows[at + 1..].any(row => row.thread == last.thread) { continue }
    if selection.only.size > 0 and not selection.only.has(u16(last.thread)) { continue }
    own = rows.filter(row => row.thread == last.thread)
    var shown =
      copy own.filter(row => line_matches(row.line, selection.text)).last_items(selection.last)
    if shown.is_empty() { continue }
    shown.push_unique(last)
    out.push(model_heading(own, latest))
    for i, row in shown {
      out.push(row.line)
      next = shown.get(i + 1) else break
      match next.lost - row.lost {
        0 => {}
        1 => out.push("?   1 lost record may be this thread's")
        else => out.push("?   {next.lost - row.lost} lost records may be this thread's")
      }
    }

    if always_warns or lost > last.lost { out.push("?   this may not be its last record") }
  }

  absent = selection.only.keys().filter(thread => rows.all(row => row.thread != thread))
  out + absent.sorted().map(thread => "  thread {thread}: no record in this timeline")
}

fn is_record_or_gap(line: Str) -> Bool { line.starts_with("    ") or line.starts_with("?   ") }

fn model(full: [Text], selection: Selection) -> List<Text> {
  is_contested = full.any(line => line.starts_with("? disputed") or line.starts_with("? AMBIGUOUS"))
  var out = List<Text>()
  for lines in full.chunks_by(line => is_record_or_gap(line)) {
    if is_record_or_gap(lines[0]) {
      is_head_confirmed = out[out.size - 2].ends_with(": confirmed")
      out.append(model_timeline(lines, selection, is_contested or not is_head_confirmed))
    } else {
      out.append(lines.filter(line => not line.starts_with("~   ")))
    }
  }

  out
}

fn lines_of(ring: Ring, detail: Detail) -> List<Text> {
  report_on(ring, detail).lines().map(line => "{line}")
}

// `report_on` also checks that each report without --thread has a ? just if the ring is doubtful.
fn check(ring: Ring, selection: Selection) {
  full = lines_of(ring, :full)
  expect lines_of(ring, :threads(selection)) == model(full, selection)

  matching = full.filter(
    line => line[1..].strip_prefix("   0x") is none or line_matches(line, selection.text)
  )
  expect lines_of(ring, :matching(selection.text)) == matching

  everyone = Selection { ..selection, only: Set() }
  expect lines_of(ring, :threads(everyone)) == model(full, everyone)
}

type Thread = u16 where it < 4
type Count = Int where 1 <= it <= 5
type Mishap = unfinished | corrupt | lost | restart

// There are few letters, so that a text often matches. One is escaped, and one looks like padding.
table Letter | byte: u8 {
  plain      | 'x'
  digit      | '2'
  quote      | '"'
  zero       | 0
}

data Step { thread: Thread, micros: Micros, message: [Letter; 7], mishap: Mishap? }

fn take_step(edit writer: Writer, step: Step) {
  if step.mishap == :restart { writer.restart(writer.session + 1) }
  message = step.message.map(letter => letter.byte)
  slot = writer.reserve(Event { thread: step.thread, micros: step.micros, message })
  if step.mishap == :lost { return }
  writer.begin(slot)
  if step.mishap == :unfinished { return }
  writer.commit(slot)
  if step.mishap == :corrupt { writer.store(slot.offset + 24, "M") }
}

test "the reports match the models, and a ring is doubtful just if scan says so" (
  steps: [Step; 20],
  last: Count,
  only: List<Thread>,
  letters: [Letter; 3],
  head: u8?,
  tail: u8?,
  cut: u8?,
) {
  text = letters[..each(0..=3)].map(letter => letter.byte)
  selection = Selection { last, only: Set.of(only), text }
  var writer = empty_ring(512)
  writer.next_sequence = 0xffff_fffc
  for step in steps {
    take_step(edit writer, step)
    check(writer.ring(), selection)

    header = layout.Header {
      ..writer.header,
      head: head.map(word => u32(word) * 4) else writer.header.head,
      tail: tail.map(word => u32(word) * 4) else writer.header.tail,
    }

    check(Ring { header, area: writer.area[..512 - Int(cut else 0)] }, selection)
  }
}

// A table of all 65,536 threads for each reading would run out of time.
test "a tie of 30,000 readings has a block for each" {
  writer = tie_of_sessions(30_000, thread: 65535)
  lines = lines_of(writer.ring(), :threads(Selection { last: 3 }))
  expect lines.count(line => line.starts_with("  thread 65535: 1 committed")) == 30_000
}
