// Reads lines at a terminal that can't have the prompt, and so does its own echoing and editing.
//
// When a key sends a signal, the terminal throws away every line that hasn't been read. So here no
// key does. Ctrl-C, Ctrl-\ and Ctrl-Z come as bytes, in their places among the lines.
import exec { Exec, TerminalModes }
import io
import net
import terminal

const control_c: u8 = 0x03
const control_z: u8 = 0x1a
const control_backslash: u8 = 0x1c

// `job` is the editor's process group, and `found` has the settings to put back.
pub unique type Keyboard {
  input: io.Reader,
  device: net.ConnId?,
  job: Int? = none,
  found: TerminalModes? = none,
}

// Call `release` when you're done. In the background, this waits to be brought to the foreground.
pub fn Keyboard.new() -> Keyboard {
  :ok(device) = Exec.standard_stream(:input)
    else return Keyboard { input: io.stdin(), device: none }

  // A job in the background is stopped by this call, and would otherwise see the shell's settings.
  _ = Exec.control_line(device, :finish_sending)
  var keyboard = Keyboard { input: io.stdin(), device, job: foreground_job(device) }
  keyboard.hold()
  keyboard
}

fn foreground_job(device: net.ConnId) -> Int? {
  if Exec.foreground(device) is :ok(job) { job } else { none }
}

// The terminal's settings are only the editor's to change while it's in the foreground.
fn Keyboard.own_device(self) -> net.ConnId? {
  device = try @device
  if foreground_job(device) == @job { device } else { none }
}

fn Keyboard.modes(self) -> TerminalModes? {
  if Exec.modes(try @own_device()) is :ok(modes) { modes } else { none }
}

fn Keyboard.set_modes(self, modes: TerminalModes) {
  if @own_device() is some(device) { _ = Exec.set_modes(device, modes) }
}

fn Keyboard.hold(edit self) {
  found = @modes() else return
  if not found.has(:isig) { return }

  // A terminal has room for two more keys that end a line, and so are passed on at once.
  var modes = copy found
  modes.set([:isig], false)
  modes.set_character(:eol, control_c)
  modes.set_character(:eol2, control_z)
  @set_modes(modes)
  @found = found
}

pub fn Keyboard.release(edit self) {
  if @found.take() is some(found) { @set_modes(found) }
}

fn Keyboard.suspend(edit self) {
  @release()
  _ = Terminal.set_input_mode(:stopped)
  @hold()
}

// Leaves behind whatever has been typed on the cursor's row.
pub fn start_new_row() {
  terminal.take_over_output(() => Console.print("")) catch _ {}
}

// Whether Ctrl-D came after the last key that was read, given that this key doesn't end a line.
// Nothing else makes a terminal in line mode pass on part of one.
fn Keyboard.was_sent_by_control_d(self) -> Bool {
  @input.buffered().is_empty() and @modes() is some(modes) and modes.has(:icanon)
}

// Returns none at the end of the input. Each of the three keys drops the line that was being typed.
pub fn Keyboard.read_line(edit self) -> Text? {
  var line = List<u8>()
  while @input.fill(1) > 0 {
    key = @input.buffered()[0]
    @input.skip(1)
    match key {
      '\n' => {
        // If the editor has been in the background, the shell has put its own settings back.
        @hold()
        return decoded(line)
      }
      line_keys.control_c | line_keys.control_z => {
        line.clear()
        start_new_row()
        if key == control_z { @suspend() }
      }
      line_keys.control_backslash if @was_sent_by_control_d() => {
        start_new_row()
        return none
      }
      line_keys.control_backslash => line.clear()
      else => line.push(key)
    }
  }

  if line.is_empty() { none } else { decoded(line) }
}

// What's pasted from a file may begin with its byte-order mark.
fn decoded(line: [u8]) -> Text { line.utf8_lossy().trim_prefix("\u{feff}") }
