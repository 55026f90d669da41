// A session at a terminal that has the prompt, with its Tab and history.
import screen_io { ScreenIo }
import tasks
import terminal
import extra/prompt
import ./completion
import ./editor { Editor }
import ./prompt_keys { SessionKeys }
import ./session
import ./signals
import ./startup { Options }

// On a raw terminal, a line feed doesn't return to the left edge.
fn print_raw(reply: Str) { Console.print(reply.replace("\n", "\r\n") + "\r") }

// Returns when the observer leaves, or a signal stops the editor.
fn answer_lines(edit editor: Editor) {
  var input = prompt.Input.new("> ", [])
  loop {
    typed = input.read(complete: before => {
      SessionKeys.note_tab()
      completion.complete(editor.catalog, editor.site.filters, before)
    }) catch screen_io.Interrupted(_) {
      return
    }

    match typed {
      :text(text) => for line in text.lines() {
        if not tasks.yield_now() or session.answer(edit editor, line, print_raw) is :quit { return }
      }
      :interrupted => {}
      :eof => return
    }
  }
}

// The keys are taken before the files are read, since that can take seconds.
fn edit_night(options: Options) {
  ScreenIo.hold()
  prompt_keys.recover_control_d()
  var editor = startup.open_editor(options)
  print_raw(session.greeting(editor))
  with ScreenIo = prompt_keys.Screen {} { answer_lines(edit editor) }
  ScreenIo.release()
  if session.parting_export(editor) is some(export) { Console.print(export) }
}

pub fn run(options: Options) {
  with SessionKeys = prompt_keys.typed_ahead() {
    terminal.prompt(screen => with ScreenIo = screen {
      // This has to be the inner one, or `terminal.prompt` would get the signals first.
      signals.until_stopped(() => edit_night(options))
    })
  }
}
