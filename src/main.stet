// nightseq SITE CATALOG: chooses one of three kinds of session, by where its input and output are.
import cli
import io
import system
import terminal
import extra/prompt
import ./piped_session
import ./plain_session
import ./prompt_session
import ./startup { CannotStart, Options }

// The prompt makes the terminal raw, which garbles what another program prints there, such as tee.
// So it's only used when the replies go straight to the terminal.
claim before prompt.Input.read(_, _, _, _) { Terminal.is_terminal(:output) returned true }
claim before terminal.prompt(_) { Terminal.is_terminal(:output) returned true }

// Runs the kind of session that suits the input and output, and returns its exit code.
fn run_chosen_session(options: Options) -> u8 {
  if not Terminal.is_terminal(:input) { return piped_session.run(options) }

  // `terminal.prompt` would refuse a dumb terminal, but only after the first lines had been read.
  is_dumb = Env.get("TERM") is some(term) and term == "dumb"
  if Terminal.is_terminal(:output) and not is_dumb {
    prompt_session.run(options)
  } else {
    plain_session.run(options)
  }

  0
}

fn give_up(reason: Str) -> u8 { io.report(2, "nightseq: {system.unquoted_line(reason)}") }

fn main() -> u8 {
  options = cli.read<Options>("nightseq") catch e { return cli.report(e) }
  run_chosen_session(options) catch e {
    match e {
      CannotStart(cannot) => give_up(cannot.reason)
      else => give_up("{e}")
    }
  }
}
