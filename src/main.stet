// nightseq SITE CATALOG: reads the site's files, and then commands from a prompt or a pipe.
import cli
import io
import screen_io
import system
import tasks
import terminal
import extra/prompt
import ./completion
import ./editor { Editor }
import ./line_keys { Keyboard }
import ./prompt_keys { Keys }
import ./session
import ./signals
import ./startup { CannotStart, Options }

// The prompt makes the terminal raw, which garbles what another program prints there, such as tee.
// So it's only used when the replies go straight to the terminal.
claim before prompt.Input.read(_, _, _, _) { Terminal.is_terminal(:output) returned true }
claim before terminal.prompt(_) { Terminal.is_terminal(:output) returned true }

// Exits with 1 if any line was refused, so that a script can tell.
fn run_piped(options: Options) -> u8 {
  var editor = startup.open_editor(options)
  Console.print(editor.overview())
  var input = io.stdin(), exit_code: u8 = 0
  while input.read_line() is some(line) {
    match session.answer(edit editor, line.utf8_lossy(), reply => Console.print(reply)) {
      :done => {}
      :refused => exit_code = 1
      :quit => break
    }
  }

  exit_code
}

// On a raw terminal, a line feed doesn't return to the left edge.
fn print_raw(reply: Str) { Console.print(reply.replace("\n", "\r\n") + "\r") }

fn run_prompt(edit editor: Editor) {
  var input = prompt.Input.new("> ", [])
  loop {
    typed = input.read(complete: before => {
      Keys.note_tab()
      completion.complete(editor.catalog, editor.site.filters, before)
    }) catch screen_io.Interrupted(_) {
      return
    }

    match typed {
      :text(text) => for line in text.lines() {
        if not tasks.yield_now() or session.answer(edit editor, line, print_raw) is :quit { return }
      }
      :interrupted => {}
      :eof => return
    }
  }
}

fn run_prompt_session(options: Options) {
  screen_io.ScreenIo.hold()
  prompt_keys.recover_control_d()
  var editor = startup.open_editor(options)
  print_raw(session.greeting(editor))
  with screen_io.ScreenIo = prompt_keys.Screen {} { run_prompt(edit editor) }
  screen_io.ScreenIo.release()
  if session.parting_export(editor) is some(export) { Console.print(export) }
}

fn run_with_prompt(options: Options) {
  with Keys = prompt_keys.typed_ahead() {
    terminal.prompt(screen => with screen_io.ScreenIo = screen {
      // This has to be the inner one, or `terminal.prompt` would get the signals first.
      signals.until_stopped(() => run_prompt_session(options))
    })
  }
}

// If a program that's reading the replies ends, such as tee, they go to the terminal, so that the
// sequence isn't lost with the log.
fn print_or_show(edit has_warned: Bool, reply: Str) {
  as_cleanup(() => io.write_stdout("{reply}\n")) catch lost {
    if Terminal.is_terminal(:output) { fail lost }
    terminal.take_over_output(() => {
      if not has_warned {
        Console.print("The output has stopped, so replies are only shown here.")
      }

      has_warned = true
      Console.print(reply)
    }) catch _ {
      fail lost
    }
  }
}

fn run_typed_lines(edit editor: Editor, edit keyboard: Keyboard, edit has_warned: Bool) {
  while tasks.yield_now() and keyboard.read_line() is some(line) {
    if session.answer(edit editor, line, reply => print_or_show(edit has_warned, reply)) is :quit {
      return
    }
  }
}

fn run_plain_session(options: Options, edit keyboard: Keyboard) {
  var editor = startup.open_editor(options)
  Console.print(session.greeting(editor))

  // Even if the terminal has hung up, the export may reach a log.
  var has_warned = false, failure: io.Error? = none
  run_typed_lines(edit editor, edit keyboard, edit has_warned) catch e { failure = e }
  if tasks.is_canceled() {
    // This comes first, since the signal ends the editor in the middle of a print that's stuck.
    keyboard.release()
    line_keys.start_new_row()
  }

  if session.parting_export(editor) is some(export) { print_or_show(edit has_warned, export) }
  if failure is some(e) and not tasks.is_canceled() { fail e }
}

fn run_without_prompt(options: Options) {
  var keyboard = Keyboard()
  signals.until_stopped(() => run_plain_session(options, edit keyboard))
}

// At a terminal, the keys are taken before the files are read, since that can take seconds.
fn run_session(options: Options) -> u8 {
  if not Terminal.is_terminal(:input) { return run_piped(options) }

  // `terminal.prompt` would refuse a dumb terminal, but only after the first lines had been read.
  is_dumb = Env.get("TERM") is some(term) and term == "dumb"
  if Terminal.is_terminal(:output) and not is_dumb {
    run_with_prompt(options)
  } else {
    run_without_prompt(options)
  }

  0
}

fn give_up(reason: Str) -> u8 { io.report(2, "nightseq: {system.unquoted_line(reason)}") }

fn main() -> u8 {
  options = cli.read<Options>("nightseq") catch e { return cli.report(e) }
  run_session(options) catch e {
    match e {
      CannotStart(cannot) => give_up(cannot.reason)
      else => give_up("{e}")
    }
  }
}
