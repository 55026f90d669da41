// A session at a terminal that can't have the prompt, because it's dumb or the replies go through
// another program, such as tee. It reads plain lines, with no Tab or history.
import io
import tasks
import terminal
import ./editor { Editor }
import ./plain_keys { LineReader }
import ./session
import ./signals
import ./startup { Options }

// Where the replies go. If a program that's reading them ends, such as tee, they go to the
// terminal, so that the sequence isn't lost with the log. The observer is told so once.
type Output { has_warned: Bool = false }

fn Output.print(edit self, reply: Str) {
  as_cleanup(() => io.write_stdout("{reply}\n")) catch lost {
    if Terminal.is_terminal(:output) { fail lost }
    terminal.take_over_output(() => {
      if not @has_warned {
        Console.print("The output has stopped, so replies are only shown here.")
      }

      @has_warned = true
      Console.print(reply)
    }) catch _ {
      fail lost
    }
  }
}

// Returns when the observer leaves, or a signal stops the editor.
fn answer_lines(edit editor: Editor, edit reader: LineReader, edit output: Output) {
  while tasks.yield_now() and reader.read_line() is some(line) {
    if session.answer(edit editor, line, reply => output.print(reply)) is :quit { return }
  }
}

fn edit_night(options: Options, edit reader: LineReader) {
  var editor = startup.open_editor(options)
  Console.print(session.greeting(editor))

  // Even if the terminal has hung up, the export may reach a log.
  var output = Output {}, failure: io.Error? = none
  answer_lines(edit editor, edit reader, edit output) catch e { failure = e }
  if tasks.is_canceled() {
    // This comes first, since the signal ends the editor in the middle of a print that's stuck.
    reader.release()
    plain_keys.start_new_row()
  }

  if session.parting_export(editor) is some(export) { output.print(export) }
  if failure is some(e) and not tasks.is_canceled() { fail e }
}

// The keys are taken before the files are read, since that can take seconds.
pub fn run(options: Options) {
  var reader = LineReader()
  signals.until_stopped(() => edit_night(options, edit reader))
}
