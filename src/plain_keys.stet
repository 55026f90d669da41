// Reads the lines of a plain session. The terminal stays in line mode, so it echoes and edits them.
//
// When a key sends a signal, the terminal throws away every line that hasn't been read. So here no
// key does. Ctrl-C, Ctrl-\ and Ctrl-Z come as bytes, in their places among the lines.
import exec { Exec, TerminalModes }
import io
import net
import terminal

const control_c: u8 = 0x03
const control_z: u8 = 0x1a
const control_backslash: u8 = 0x1c

// The settings that the terminal had, which are put back when this is dropped.
unique type Held { device: Device, found: TerminalModes } cleanup device.set_modes(found)

// `job` is the editor's process group.
type Device { id: net.ConnId, job: Int? }

// Hands over whole lines, and keeps the terminal's signal keys off meanwhile. Unlike the prompt's
// KeyQueue, it never adds or changes a key.
pub unique type LineReader { input: io.Reader, device: Device?, held: Held? = none }

// In the background, this waits to be brought to the foreground.
pub fn LineReader.new() -> LineReader {
  var reader = LineReader { input: io.stdin(), device: open_device() }
  reader.hold()
  reader
}

fn open_device() -> Device? {
  :ok(id) = Exec.standard_stream(:input) else return none

  // This call stops a job that's in the background, which would otherwise see the shell's settings.
  _ = Exec.control_line(id, :finish_sending)
  Device { id, job: foreground_job(id) }
}

fn foreground_job(id: net.ConnId) -> Int? {
  if Exec.foreground(id) is :ok(job) { job } else { none }
}

// The terminal's settings are only the editor's to use while it's in the foreground.
fn Device.is_ours(self) -> Bool { foreground_job(@id) == @job }

fn Device.modes(self) -> TerminalModes? {
  if @is_ours() and Exec.modes(@id) is :ok(modes) { modes } else { none }
}

fn Device.set_modes(self, modes: TerminalModes) {
  if @is_ours() { _ = Exec.set_modes(@id, modes) }
}

fn LineReader.hold(edit self) {
  device = @device else return
  found = device.modes() else return
  if not found.has(:isig) { return }

  // A terminal has room for only two more keys that end a line, and so are passed on at once. That
  // leaves Ctrl-\ as an ordinary key, which comes with the rest of its line.
  var modes = copy found
  modes.set([:isig], false)
  modes.set_character(:eol, control_c)
  modes.set_character(:eol2, control_z)
  @held = Held { device, found }
  device.set_modes(modes)
}

pub fn LineReader.release(edit self) { @held = none }

fn LineReader.suspend(edit self) {
  @release()
  _ = Terminal.set_input_mode(:stopped)
  @hold()
}

// Leaves behind whatever has been typed on the cursor's row.
pub fn start_new_row() {
  terminal.take_over_output(() => Console.print("")) catch _ {}
}

// Whether Ctrl-D came straight after the Ctrl-\ that was just read. Nothing else makes a terminal
// in line mode pass on part of a line.
//
// Ctrl-\ drops the line, so a Ctrl-D after it should end the input, as on any empty line. But the
// terminal still has that line, so it just passes it on. Ctrl-C and Ctrl-Z don't need this, since
// they end the line for the terminal too (see `hold`).
fn LineReader.was_sent_by_control_d(self) -> Bool {
  @input.buffered().is_empty() and @device?.modes() is some(modes) and modes.has(:icanon)
}

// Returns none at the end of the input. Each of the three keys drops the line that was being typed.
pub fn LineReader.read_line(edit self) -> Text? {
  var line = List<u8>()
  while @input.fill(1) > 0 {
    key = @input.buffered()[0]
    @input.skip(1)
    match key {
      '\n' => {
        // If the editor has been in the background, the shell has put its own settings back.
        @hold()
        return decoded(line)
      }
      plain_keys.control_c | plain_keys.control_z => {
        line.clear()
        start_new_row()
        if key == control_z { @suspend() }
      }
      plain_keys.control_backslash if @was_sent_by_control_d() => {
        start_new_row()
        return none
      }
      plain_keys.control_backslash => line.clear()
      else => line.push(key)
    }
  }

  if line.is_empty() { none } else { decoded(line) }
}

// What's pasted from a file may begin with its byte-order mark.
fn decoded(line: [u8]) -> Text { line.utf8_lossy().trim_prefix("\u{feff}") }
