// Stands between the terminal and the prompt, to change what the prompt makes of some keys.
import screen_io { ScreenIo }
import tasks

// Esc, in the form that can't be taken for the start of another key.
const close_list = "\u{1b}[27u"
const shift_tab = "\u{1b}[Z"
const control_d = "\u{4}"

// More than a terminal keeps for a program that isn't reading.
const max_typed_ahead = 65_536

// `bytes` have been typed, and the prompt hasn't read them yet. If they end the session, what was
// typed after them is left for the shell.
pub type Unread { bytes: List<u8> = [], is_after_tab: Bool = false, ends_session: Bool = false }

pub shared port Keys = Unread { note_tab, is_after_tab, ends_session, is_empty, add, next }

fn Unread.note_tab(edit self) { @is_after_tab = true }
fn Unread.is_after_tab(self) -> Bool { @is_after_tab }
fn Unread.ends_session(self) -> Bool { @ends_session }
fn Unread.is_empty(self) -> Bool { @bytes.is_empty() }
fn Unread.add(edit self, typed: [u8]) { @bytes.extend(typed) }

// While its list is open, the prompt takes Tab and other keys to pick from it. So the list is
// closed before the key after a Tab, whatever that is, and every Tab is a first one.
fn Unread.next(edit self, max_bytes: Size) -> List<u8> {
  if @is_after_tab {
    // Shift-Tab wouldn't open the list again.
    if @bytes.strip_prefix(shift_tab) is some(rest) { @bytes = concat(["\t", rest]) }
    @bytes = concat([close_list, @bytes])
    @is_after_tab = false
  }

  first = copy @bytes.first_items(max_bytes)
  @bytes.remove_range(0, first.size)
  first
}

// Returns what has been typed already, and doesn't wait for more. In line mode that's a line at a
// time, and Ctrl-D is the end of the input.
fn waiting(max_bytes: Size) -> List<u8> {
  (typed, _) = tasks.race(() => Stdin.read(max_bytes), () => tasks.sleep(1ms))
  match typed {
    :ok(bytes) => bytes
    :closed => copy control_d.bytes
    else => []  // If the terminal has failed, the prompt's own read finds that.
  }
}

// Reads the whole lines that were typed ahead. Call it before the keys are made raw, while Ctrl-D
// can still be told from Ctrl-Space.
pub fn typed_ahead() -> Unread {
  var unread = Unread {}
  while not unread.ends_session {
    line = waiting(max_typed_ahead)
    if line.is_empty() { break }
    unread.add(line)
    unread.ends_session = line == control_d.bytes or line.trim() == "quit".bytes
  }

  unread
}

// Call this as soon as the keys are raw. A Ctrl-D that's left from line mode then reads as a NUL.
pub fn recover_control_d() {
  if not Keys.ends_session() { Keys.add(waiting(max_typed_ahead).replace("\0", control_d)) }
}

// The prompt's terminal. Call `Keys.note_tab` whenever the prompt asks for completions.
pub data Screen {}

pub Screen is ScreenIo {
  // Left alone, the prompt would put the terminal back in line mode after each line. A Ctrl-D
  // that's typed in that mode is lost when the keys become raw again.
  fn hold(self) {}
  fn release(self) {}

  fn read(self, max_bytes: Size) -> ScreenIo.read {
    if Keys.is_empty() {
      typed = ScreenIo.read(max_bytes)
      :bytes(bytes) = typed else return typed
      Keys.add(bytes)

      // The prompt asks for a byte at a time, which is too little to tell Shift-Tab by.
      if Keys.is_after_tab() and bytes == shift_tab.bytes[..1] { Keys.add(waiting(2)) }
    }

    :bytes(Keys.next(max_bytes))
  }

  fn suspend(self) -> ScreenIo.suspend {
    outcome = ScreenIo.suspend()
    recover_control_d()
    outcome
  }

  forward size, palette, is_full_screen, draw, write, wait_for_resize
}
