// nightseq SITE CATALOG: reads the site's files, and then commands from a prompt or a pipe.
import cli
import io
import printf
import screen_io
import sockets
import system
import tasks
import terminal
import extra/prompt
import ./catalog
import ./completion
import ./editor { Editor }
import ./line_keys { Keyboard }
import ./night
import ./prompt_keys { Keys }
import ./sequence { Sequence }
import ./site

// The prompt makes the terminal raw, which garbles what another program prints there, such as tee.
// So it's only used when the replies go straight to the terminal.
claim before prompt.Input.read(_, _, _, _) { Terminal.is_terminal(:output) returned true }
claim before terminal.prompt(_) { Terminal.is_terminal(:output) returned true }

// How long the editor has after SIGTERM or SIGHUP, which is enough to finish a `plan`.
const grace = 10s

// Edits one night's sequence of exposures. Type help in the editor for its commands.
data Options {
  site: cli.File,
  catalog: cli.File,
  date: night.Evening?,  // the date on which the night begins (default: tonight)
}

Options is cli.Cli {
  site as "SITE", catalog as "CATALOG", date as "--date YYYY-MM-DD"
}

data CannotStart { reason: Text }

fn read_file<T: Owned, E: Shown>(file: cli.File, parse: fn(Str) -> T fails E) -> T {
  text = io.read_text(file.path()) catch e { fail CannotStart { reason: e.unquoted() } }
  parse(text) catch e { fail CannotStart { reason: "{file.text()}: {e}" } }
}

fn open(options: Options) -> Editor {
  observatory = read_file(options.site, text => site.parse(text))
  targets = read_file(options.catalog, text => catalog.parse(text))

  (place, twilight, clocks) =
    (observatory.place(), observatory.twilight_degrees, observatory.clocks())
  evening = options.date
    else night.tonight(place, twilight, clocks, Clock.now())
    else fail CannotStart { reason: "the computer's clock is wrong, so give a --date" }
  dark = night.find(place, twilight, clocks, evening) else fail CannotStart {
    reason: "the Sun isn't {twilight}° down at any time in the night of {evening}",
  }

  sequence = Sequence(dark, observatory.readout_seconds, []) catch _ {
    panic("an empty sequence fits any night")
  }

  Editor(observatory, targets, sequence)
}

type Outcome = done | refused | quit

fn run_line<E>(edit editor: Editor, line: Str, print: fn(Str) fails E) -> Outcome {
  reply = editor.run(line) catch refused {
    print("Refused: {printf.replace_control_chars(refused.reason)}")
    return :refused
  }

  match reply {
    :text(text) => print(text)
    :nothing => {}
    :quit => return :quit
  }

  :done
}

// Exits with 1 if any line was refused, so that a script can tell.
fn run_piped(options: Options) -> u8 {
  var editor = open(options)
  Console.print(editor.overview())
  var input = io.stdin(), exit_code: u8 = 0
  while input.read_line() is some(line) {
    match run_line(edit editor, line.utf8_lossy(), reply => Console.print(reply)) {
      :done => {}
      :refused => exit_code = 1
      :quit => break
    }
  }

  exit_code
}

fn greeting(editor: Editor) -> Text {
  hint = if Terminal.is_terminal(:output) { " Tab completes a target's name." } else { "" }
  "{editor.overview()}\nType help for the commands.{hint}"
}

// What was typed is kept nowhere else, so it's printed for the observer to copy.
fn leave<E>(edit editor: Editor, print: fn(Str) fails E) {
  if not editor.is_empty() { _ = run_line(edit editor, "export", print) }
}

// Runs `f`, which no key's signal can end. SIGTERM and SIGHUP cancel it, and end the editor once it
// has returned. They go no further, since `terminal.prompt` would allow less time.
fn until_stopped<E>(f: fn() fails E) {
  sockets.ignore_signals([:int, :quit, :term, :hup], () => {
    (_, received) = sockets.until_signal([:term, :hup], grace, f)
    if received is some(signal) { Signals.exit_with_signal(signal) }
  })
}

// On a raw terminal, a line feed doesn't return to the left edge.
fn print_raw(reply: Str) { Console.print(reply.replace("\n", "\r\n") + "\r") }

fn run_prompt(edit editor: Editor) {
  var input = prompt.Input.new("> ", [])
  loop {
    typed = input.read(complete: before => {
      Keys.note_tab()
      completion.complete(editor.catalog, editor.site.filters, before)
    }) catch screen_io.Interrupted(_) {
      return
    }

    match typed {
      :text(text) => for line in text.lines() {
        if not tasks.yield_now() or run_line(edit editor, line, print_raw) is :quit { return }
      }
      :interrupted => {}
      :eof => return
    }
  }
}

fn run_prompt_session(options: Options) {
  screen_io.ScreenIo.hold()
  prompt_keys.recover_control_d()
  var editor = open(options)
  print_raw(greeting(editor))
  with screen_io.ScreenIo = prompt_keys.Screen {} { run_prompt(edit editor) }
  screen_io.ScreenIo.release()
  leave(edit editor, reply => Console.print(reply))
}

fn run_with_prompt(options: Options) {
  with Keys = prompt_keys.typed_ahead() {
    terminal.prompt(screen => with screen_io.ScreenIo = screen {
      // This has to be the inner one, or `terminal.prompt` would get the signals first.
      until_stopped(() => run_prompt_session(options))
    })
  }
}

// If a program that's reading the replies ends, such as tee, they go to the terminal, so that the
// sequence isn't lost with the log.
fn print_or_show(edit has_warned: Bool, reply: Str) {
  as_cleanup(() => io.write_stdout("{reply}\n")) catch lost {
    if Terminal.is_terminal(:output) { fail lost }
    terminal.take_over_output(() => {
      if not has_warned {
        Console.print("The output has stopped, so replies are only shown here.")
      }

      has_warned = true
      Console.print(reply)
    }) catch _ {
      fail lost
    }
  }
}

fn run_typed_lines(edit editor: Editor, edit keyboard: Keyboard, edit has_warned: Bool) {
  while tasks.yield_now() and keyboard.read_line() is some(line) {
    if run_line(edit editor, line, reply => print_or_show(edit has_warned, reply)) is :quit {
      return
    }
  }
}

fn run_plain_session(options: Options, edit keyboard: Keyboard) {
  var editor = open(options)
  Console.print(greeting(editor))

  // Even if the terminal has hung up, the export may reach a log.
  var has_warned = false, failure: io.Error? = none
  run_typed_lines(edit editor, edit keyboard, edit has_warned) catch e { failure = e }
  if tasks.is_canceled() {
    // This comes first, since the signal ends the editor in the middle of a print that's stuck.
    keyboard.release()
    line_keys.start_new_row()
  }

  leave(edit editor, reply => print_or_show(edit has_warned, reply))
  if failure is some(e) and not tasks.is_canceled() { fail e }
}

fn run_without_prompt(options: Options) {
  var keyboard = Keyboard()
  until_stopped(() => run_plain_session(options, edit keyboard))
}

// At a terminal, the keys are taken before the files are read, since that can take seconds.
fn run_session(options: Options) -> u8 {
  if not Terminal.is_terminal(:input) { return run_piped(options) }

  // `terminal.prompt` would refuse a dumb terminal, but only after the first lines had been read.
  is_dumb = Env.get("TERM") is some(term) and term == "dumb"
  if Terminal.is_terminal(:output) and not is_dumb {
    run_with_prompt(options)
  } else {
    run_without_prompt(options)
  }

  0
}

fn give_up(reason: Str) -> u8 { io.report(2, "nightseq: {system.unquoted_line(reason)}") }

fn main() -> u8 {
  options = cli.read<Options>("nightseq") catch e { return cli.report(e) }
  run_session(options) catch e {
    match e {
      CannotStart(cannot) => give_up(cannot.reason)
      else => give_up("{e}")
    }
  }
}
