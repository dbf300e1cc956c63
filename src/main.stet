// The command line. It exits with 0 if all is well, 1 if a scan has doubts or finds no ring, and 2
// if it couldn't do its job.
import cli
import io
import ./dump

// Recovers trace records from the rings in a memory dump.
type Command =
  | scan(dump: cli.FileOrDash, Scan)  // print each ring's timeline. DUMP may be - for a pipe

data Scan {
  summary: Bool,  // leave out the committed records and the leftovers
}

Command is cli.Cli
Scan is cli.Cli { summary as "-s --summary" }

fn scan(file: cli.FileOrDash, options: Scan) -> u8 {
  var is_clean = false
  io.with_stdout(add => {
    input = io.reader_or_stdin(file.path())
    is_clean = dump.scan(input, if options.summary { :summary } else { :full }, add).is_clean()
  })

  if is_clean { 0 } else { 1 }
}

fn main() -> u8 {
  command = cli.read<Command>("ringread") catch e { return cli.report(e) }
  match command {
    :scan(file, options) => scan(file, options)
  } catch e {
    io.report(2, "ringread: {e}")
  }
}
