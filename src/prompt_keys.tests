// Otherwise the session would go on, with the lines that were typed ahead only partly read.
test "a line that's taken for a quit when it's typed ahead is one to the editor too" {
  expect is_sure_to_end_session("quit\n")
  for code in 0..256 {
    key = [u8(code)]
    for keys in [concat([key, "quit\n"]), concat(["quit", key, "\n"])] {
      if is_sure_to_end_session(keys) { expect command.parse(keys.utf8_lossy()) == :quit }
    }
  }
}
