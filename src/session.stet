// What the kinds of session share. Each has its own way to read a line and to print a reply.
import printf
import ./editor { Editor }

pub type Outcome = done | refused | quit

// Runs one line, and prints the reply or the refusal.
pub fn answer<E>(edit editor: Editor, line: Str, print: fn(Str) fails E) -> Outcome {
  reply = editor.run(line) catch refused {
    print("Refused: {printf.replace_control_chars(refused.reason)}")
    return :refused
  }

  match reply {
    :text(text) => print(text)
    :nothing => {}
    :quit => return :quit
  }

  :done
}

// What a session at a terminal prints first.
pub fn greeting(editor: Editor) -> Text {
  hint = if Terminal.is_terminal(:output) { " Tab completes a target's name." } else { "" }
  "{editor.heading_and_lists()}\nType help for the commands.{hint}"
}

// What a session at a terminal prints last, unless both lists are empty. They're kept nowhere else,
// so they're exported for the observer to copy.
pub fn parting_export(editor: Editor) -> Text? {
  if editor.is_empty() { none } else { editor.export() }
}
