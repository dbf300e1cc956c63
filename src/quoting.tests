test "a message can't forge a line or control the terminal" (message: List<u8>) {
  var line = ""
  add_quoted(edit line, message)
  expect line.bytes.all(byte => 0x20 <= byte < 0x7f) and line.count("\"") == 2
  expect line.replace("%", "%25").replace("\\x", "%").bytes.percent_decode()
    == concat(["\"", message, "\""])
}
