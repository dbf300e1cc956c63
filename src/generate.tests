// Tests the generate command.
import tasks
import server/scenarios { read_file, read_file_bytes, run_command, write_file }
import ./main { with_tool }

// The rings' positions and starts, as an answer key or a report gives them.
fn findings(text: Str) -> Set<Text> {
  var found = Set<Text>(), position = ""
  for line in text.lines() {
    if line.starts_with("ring ") { position = line.cut_text(" at ").1?.first_bytes(10) else "" }
    if line.starts_with("  start: ") { _ = found.add("{position} {line.cut(',').0}") }
  }

  found
}

test "a scan of a practice dump agrees with its answer key" (seed: u32, gap: u8) with scenarios {
  with_tool(() => {
    key = run_command("generate dump --rings 4 --capacity 256 --seed {seed} --gap {gap}").stdout
    expect findings(key).size >= 4
    expect findings(run_command("scan dump").stdout) == findings(key)
  })
}

test "damage is given in turn, and the printed seed makes the same dump again" with scenarios {
  with_tool(() => {
    options = "--damage wrong-tail --damage tie --rings 3"
    key = run_command("generate a {options}").stdout
    expect key.count("wrong-tail: ") == 2 and key.count("tie: ") == 1
    expect run_command("generate b {options} --{key.lines()[0]}").stdout == key
    expect read_file_bytes("a") == read_file_bytes("b")
  })
}

test "a practice dump never replaces a file" with scenarios {
  with_tool(() => {
    write_file("real", "precious")
    result = run_command("generate real")
    expect result.exit_code == 2 and result.stdout == "" and read_file("real") == "precious"

    exit_codes = tasks.map([1, 2], seed => run_command("generate new --seed {seed}").exit_code)
    expect exit_codes.sorted() == [0, 2]
  })
}

test "if the disk fills up, generate says so and prints no answer key" with scenarios {
  with_tool(() => {
    write_file("real", "precious")
    scenarios.main_host().edit_disk(disk => disk.free_bytes = each(0, 5000))
    result = run_command("generate dump --damage tie --damage restart")
    expect result.exit_code == 2 and result.stdout == ""
    expect result.stderr.starts_with("ringread: the practice dump is incomplete: ")
    expect read_file_bytes("dump") is not none and read_file("real") == "precious"
  })
}

test "an impossible plan is refused before any file is made" with scenarios {
  with_tool(() => {
    for option in ["--capacity 252", "--capacity 258", "--rings -1", "--gap -1", "--damage fire"] {
      expect run_command("generate dump {option}").exit_code == 2 and read_file("dump") is none
    }
  })
}
