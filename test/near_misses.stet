// Searches the largest ring through the built program. It's full of the longest messages, which
// nearly have the text at every byte, and only the oldest really has it.
import exec
import io
import /src/layout { Header, max_capacity }
import /src/records { max_length, min_length }
import /src/writer { Event, Writer }

const message_size = max_length - min_length

fn ring_with(text: Str) -> Writer {
  var ring = Writer(Header { id: 7, capacity: max_capacity, name: "long".bytes }, 0xa)
  ring.write(Event { thread: 1, micros: 0, message: text.pad_start(message_size, 'a').bytes })
  miss = Event { thread: 1, micros: 0, message: "a".repeat(message_size).bytes }
  for _ in 1..max_capacity / max_length { ring.write(miss) }
  ring
}

// Whether the program found no doubt, and showed just the records with these numbers.
fn shows(outcome: exec.RunResult, expected: Str) -> Bool {
  lines = outcome.unchecked_output.utf8_lossy().lines()
  shown = lines.filter(line => line.starts_with("    0x")).filter_map(line => line.words().get(1))
  outcome.status is :exited(0) and shown.join(" ") == expected
}

fn main() -> u8 {
  text = "a".repeat(400) + "b" + "a".repeat(100)
  io.save("dump", ring_with(text).image(), durable: false)
  program = Env.get("PROGRAM") else panic("PROGRAM names the built program")

  scan = exec.run("{program} scan --match {exec.any_argument(text)} dump", timeout: 1m)
  if not shows(scan, "#0") { return io.report(1, "scan is wrong: {scan.status}") }

  // A block has its thread's last record too.
  threads = exec.run("{program} threads --match {exec.any_argument(text)} dump", timeout: 1m)
  if not shows(threads, "#0 #262143") { return io.report(1, "threads is wrong: {threads.status}") }

  0
}
