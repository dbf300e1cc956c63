// Runs the largest ring, full of the smallest records of all 65,536 threads, through the built
// program. The threads take turns, and a record is lost before each round.
import exec
import io
import /src/layout { Header, max_capacity }
import /src/records
import /src/writer { Event, Writer }

const thread_count = 65536
const rounds = max_capacity / records.min_length / thread_count + 1

fn crowded_ring() -> Writer {
  var ring = Writer(Header { id: 7, capacity: max_capacity, name: "crowd".bytes }, 0xa)
  for round in 0..rounds {
    ring.store(ring.reserve(Event { thread: 0, micros: round, message: [] }).offset, [0; 28])
    for thread in 0..thread_count {
      ring.write(Event { thread: u16(thread), micros: round, message: [] })
    }
  }

  ring
}

fn main() -> u8 {
  io.save("dump", crowded_ring().image(), durable: false)
  program = Env.get("PROGRAM") else panic("PROGRAM names the built program")
  outcome = exec.run("{program} threads dump", timeout: 2m)
  lines = outcome.unchecked_output.utf8_lossy().lines()

  blocks = lines.count(line => line.starts_with("  thread "))
  shown = lines.count(line => line.starts_with("    0x"))
  losses = lines.count(line => line == "?   1 lost record may be this thread's")
  if outcome.status is :exited(1)
      and (blocks, shown, losses) == (thread_count, 3 * thread_count, 2 * thread_count) {
    return 0
  }

  io.report(1, "{outcome.status}: {blocks} blocks, {shown} records and {losses} losses")
}
