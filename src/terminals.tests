// Helpers for the tests that type at the editor on a simulated terminal.
import extra/tui
import server/scenarios { HostProcess, becomes_true, start_command }
import ./main { january }

pub const up_arrow = "\u{1b}[A"
pub const shift_tab = "\u{1b}[Z"
pub const control_c = "\u{3}"
pub const control_d = "\u{4}"
pub const control_r = "\u{12}"
pub const backspace = "\u{7f}"

// The kinds of terminal. Only the first has the prompt, and the last stands for `| tee -i log`.
pub type Setup = prompt | dumb | piped_output

pub fn start_at(setup: Setup) -> HostProcess {
  term = if setup is :dumb { "dumb" } else { "xterm" }
  start_command(
    "TERM={term} {january}",
    has_piped_output: setup is :piped_output,
    has_terminal: true,
  )
}

// What a terminal with this many rows would show now.
pub fn screen(editor: HostProcess, rows: tui.Dimension = 24) -> Text {
  var pane = tui.Pane.new(80, rows, 0)
  _ = pane.push(editor.terminal_output().bytes)
  pane.frame(0).text()
}

// The replies, as they're left on the screen or in the pipe.
pub fn replies(editor: HostProcess, setup: Setup) -> List<Text> {
  shown = if setup is :piped_output { editor.stdout() } else { screen(editor, rows: 100) }
  shown.trim_end().lines().map(row => Text(row.trim_end()))
}

// Types the keys, and waits for the screen to show the text.
pub fn press(editor: HostProcess, keys: Str, expected: Str) {
  editor.type_text(keys)
  expect becomes_true(1s, () => screen(editor).contains(expected))
}
