// A session whose commands come from a pipe or a file. It handles no signals and prints no export
// at the end, since whatever sent the commands still has them.
import io
import ./session
import ./startup { Options }

// Returns the exit code, which is 1 if any line was refused, so that a script can tell.
pub fn run(options: Options) -> u8 {
  var editor = startup.open_editor(options)
  Console.print(editor.heading_and_lists())
  var input = io.stdin(), exit_code: u8 = 0
  while input.read_line() is some(line) {
    match session.answer(edit editor, line.utf8_lossy(), reply => Console.print(reply)) {
      :done => {}
      :refused => exit_code = 1
      :quit => break
    }
  }

  exit_code
}
