// The command line. It exits with 0 if all is well, 1 if a scan has doubts or finds no ring, and 2
// if it couldn't do its job.
import cli
import io
import system
import ./dump
import ./exercise { Plan }
import ./layout { Capacity }
import ./practice { Damage }
import ./report { Detail }
import ./threads { RecordCount, Selection }

// Recovers trace records from the rings in a memory dump.
type Command =
  | scan(dump: cli.FileOrDash, Scan)        // print each ring's timeline. DUMP may be - for a pipe
  | threads(dump: cli.FileOrDash, Threads)  // print what each thread did last. DUMP may be - too
  | generate(dump: cli.File, Generate)      // make a new practice dump, and print its answer key

data Scan {
  summary: Bool,       // leave out the committed records, and only count the leftovers
  ring: cli.AnyText?,  // show only the rings with this name, and those with a damaged header
  text: cli.AnyText?,  // show only the records that contain TEXT, and those that aren't committed
}

data Threads {
  last: RecordCount = 3,  // show each thread's last N records
  thread: List<u16>,  // show only these threads
  ring: cli.AnyText?,  // show only the rings with this name, and those with a damaged header
  text: cli.AnyText?,  // show the last N that contain TEXT or aren't committed, and the very last
}

data Generate {
  damage: List<Damage>,       // give the rings these kinds of damage in turn, and not random ones
  rings: Size?,               // make N rings (default: one for each --damage, or else 3)
  capacity: Capacity = 1024,  // give each ring N bytes for records
  gap: Size = 4096,           // put N bytes of other memory around each ring
  seed: u64?,                 // make the same dump as an earlier run with this seed
}

Command is cli.Cli
Generate is cli.Cli { damage as "--damage" }

Scan is cli.Cli {
  summary as "-s --summary", ring as "--ring NAME", text as "--match TEXT"
}

Threads is cli.Cli {
  thread as "--thread T", ring as "--ring NAME", text as "--match TEXT"
}

fn bytes_of(given: cli.AnyText) -> List<u8> { system.raw_name_bytes(given.text()) }

fn Scan.detail(self) -> Detail {
  if @summary { return :summary }
  if @text is some(text) { :matching(bytes_of(text)) } else { :full }
}

fn Threads.detail(self) -> Detail {
  :threads(Selection { last: @last, only: Set.of(@thread), text: @text.map(bytes_of) else [] })
}

fn scan(file: cli.FileOrDash, detail: Detail, ring: cli.AnyText?) -> u8 {
  // A scan never changes a file.
  claim never uses files except [files.read]

  name = ring.map(bytes_of)
  var is_clean = false
  io.with_stdout(add => {
    input = io.reader_or_stdin(file.path())
    is_clean = dump.scan(input, detail, name, add).is_clean()
  })

  if is_clean { 0 } else { 1 }
}

fn generate(path: Path, options: Generate) -> u8 {
  // It only adds to a file that it has just made, so it can't destroy a real dump.
  claim never uses files except [io.create_new, io.File.add]

  plan = Plan {
    seed: options.seed else u64(Random.below(1_000_000_000)),
    rings: options.rings else if options.damage.is_empty() { 3 } else { options.damage.size },
    capacity: options.capacity,
    gap: options.gap,
    damages: options.damage,
  }

  var file = io.create_new(path, replacing: none)
  key = exercise.write_dump(plan, piece => file.add(piece)) catch e {
    return io.report(2, "ringread: the practice dump is incomplete: {e}")
  }

  io.write_stdout(key)
  0
}

fn main() -> u8 {
  command = cli.read<Command>("ringread") catch e { return cli.report(e) }
  match command {
    :scan(file, options) => scan(file, options.detail(), options.ring)
    :threads(file, options) => scan(file, options.detail(), options.ring)
    :generate(file, options) => generate(file.path(), options)
  } catch e {
    io.report(2, "ringread: {e}")
  }
}
