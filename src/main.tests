// Tests the command line and the exit codes. Other files use `with_tool` too, which runs the real
// main on a simulated machine.
import server/scenarios { CommandResult, run_command, write_file }
import ./samples { ring_after, zeros }

pub fn with_tool(scene: fn()) { scenarios.run(main, autostart: false, scene) }

test "a clean dump, from a file or a pipe" with scenarios {
  image = concat(["odd", ring_after(1).image(), zeros(10)])
  stdout = """
    ring 1 "test" at 0x00000003, 256 bytes
      start: #0 of session 0000000a, supported by the tail, the head and the records
      tail 0x00000000: confirmed
      head 0x00000028: confirmed
      timeline: 1 committed
        0x00000000  #0  0.001500s  thread 3  "message 0000"

    313 bytes scanned: 1 ring, 0 with doubtful parts, 0 more not read

    """
  with_tool(() => {
    write_file("dump", image)
    expect run_command("scan dump") == CommandResult { stdout }
    expect run_command("scan -", input: image) == CommandResult { stdout }
    expect not run_command("scan dump --summary").stdout.contains("message")
  })
}

test "doubts, a damaged header or no rings at all give exit code 1" with scenarios {
  var wrong_tail = ring_after(3), damaged = ring_after(3).image()
  wrong_tail.header.tail = 4
  damaged[9] = 9
  with_tool(() => {
    doubtful = run_command("scan -", input: ring_after(9).image() + wrong_tail.image())
    expect doubtful.exit_code == 1
    expect doubtful.stdout.ends_with("2 rings, 1 with doubtful parts, 0 more not read\n")

    unreadable = run_command("scan -", input: damaged + ring_after(9).image())
    expect unreadable.exit_code == 1
    expect unreadable.stdout.starts_with("? not read: the ring header at 0x00000000 is damaged")
    expect unreadable.stdout.ends_with("1 ring, 0 with doubtful parts, 1 more not read\n")

    stdout = "0 bytes scanned: 0 rings, 0 with doubtful parts, 0 more not read\n"
    expect run_command("scan -") == CommandResult { exit_code: 1, stdout }
  })
}

test "a dump that can't be read, or a wrong command line, gives exit code 2" with scenarios {
  with_tool(() => {
    expect run_command("scan x")
      == CommandResult { exit_code: 2, stderr: "ringread: \"x\": no such file or folder\n" }
    expect run_command("scan").exit_code == 2
    expect run_command("--help").stdout.contains("usage")
  })
}
