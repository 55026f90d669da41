// Stands between the terminal and the prompt, to change what the prompt makes of some keys.
import screen_io { ScreenIo }
import tasks
import ./command { Verb }

// Esc, in the form that can't be taken for the start of another key.
const close_list = "\u{1b}[27u"
const shift_tab = "\u{1b}[Z"
const control_d = "\u{4}"

// More than a terminal keeps for a program that isn't reading.
const max_typed_ahead = 65_536

// How long a read is given to fetch what's there already. `Stdin.read` would wait for a key, so
// it's stopped after a time that's too short to notice.
const poll_time = 1ms

// The keys that have been taken from the terminal, and that the prompt hasn't read yet. If those
// that were typed ahead end the session, what was typed after them is left for the shell.
pub type KeyQueue { bytes: List<u8> = [], is_after_tab: Bool = false, ends_session: Bool = false }

// The session's one KeyQueue. It's a port so that `Screen` and the code that completes a name can
// both reach it from inside the prompt's read.
pub shared port SessionKeys = KeyQueue { note_tab, is_after_tab, ends_session, is_empty, add, next }

fn KeyQueue.note_tab(edit self) { @is_after_tab = true }
fn KeyQueue.is_after_tab(self) -> Bool { @is_after_tab }
fn KeyQueue.ends_session(self) -> Bool { @ends_session }
fn KeyQueue.is_empty(self) -> Bool { @bytes.is_empty() }
fn KeyQueue.add(edit self, typed: [u8]) { @bytes.extend(typed) }

// While its list is open, the prompt takes Tab and other keys to pick from it. So the list is
// closed before the key after a Tab, whatever that is, and every Tab is a first one.
fn KeyQueue.next(edit self, max_bytes: Size) -> List<u8> {
  if @is_after_tab {
    // Shift-Tab wouldn't open the list again.
    if @bytes.strip_prefix(shift_tab) is some(rest) { @bytes = concat(["\t", rest]) }
    @bytes = concat([close_list, @bytes])
    @is_after_tab = false
  }

  first = copy @bytes.first_items(max_bytes)
  @bytes.remove_range(0, first.size)
  first
}

// Returns what has been typed already, and doesn't wait for more. In line mode that's a line at a
// time, and Ctrl-D is the end of the input.
fn already_typed(max_bytes: Size) -> List<u8> {
  (typed, _) = tasks.race(() => Stdin.read(max_bytes), () => tasks.sleep(poll_time))
  match typed {
    :ok(bytes) => bytes
    :closed => copy control_d.bytes
    else => []  // If the terminal has failed, the prompt's own read finds that.
  }
}

// Whether a line that was typed ahead is Ctrl-D or a plain `quit`. `command.parse` can't be asked,
// since these are keys that the prompt has yet to edit, and it would take Ctrl-K for a space. Any
// other way to type `quit` still ends the session, but the lines after it don't reach the shell.
fn is_sure_to_end_session(keys: [u8]) -> Bool {
  keys == control_d.bytes or keys.trim() == Verb.quit.name.bytes
}

// Reads the whole lines that were typed ahead. Call it before the keys are made raw, while Ctrl-D
// can still be told from Ctrl-Space.
pub fn typed_ahead() -> KeyQueue {
  var queue = KeyQueue {}
  while not queue.ends_session {
    line = already_typed(max_typed_ahead)
    if line.is_empty() { break }
    queue.add(line)
    queue.ends_session = is_sure_to_end_session(line)
  }

  queue
}

// Call this as soon as the keys are raw. A Ctrl-D that's left from line mode then reads as a NUL.
pub fn recover_control_d() {
  if not SessionKeys.ends_session() {
    SessionKeys.add(already_typed(max_typed_ahead).replace("\0", control_d))
  }
}

// The prompt's terminal. Call `SessionKeys.note_tab` whenever the prompt asks for completions.
pub data Screen {}

pub Screen is ScreenIo {
  // Left alone, the prompt would put the terminal back in line mode after each line. A Ctrl-D
  // that's typed in that mode is lost when the keys become raw again.
  fn hold(self) {}
  fn release(self) {}

  fn read(self, max_bytes: Size) -> ScreenIo.read {
    if SessionKeys.is_empty() {
      typed = ScreenIo.read(max_bytes)
      :bytes(bytes) = typed else return typed
      SessionKeys.add(bytes)

      // The prompt asks for a byte at a time, so after an Esc, fetch enough to tell Shift-Tab by.
      if SessionKeys.is_after_tab() and bytes == shift_tab.bytes[..1] {
        SessionKeys.add(already_typed(shift_tab.size - bytes.size))
      }
    }

    :bytes(SessionKeys.next(max_bytes))
  }

  fn suspend(self) -> ScreenIo.suspend {
    outcome = ScreenIo.suspend()
    recover_control_d()
    outcome
  }

  forward size, palette, is_full_screen, draw, write, wait_for_resize
}
