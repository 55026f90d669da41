// Typing commands at each kind of terminal.
import server/scenarios
import ./main { at_kitt_peak, heading }
import ./terminals { Setup, control_c, control_d, control_r, press, screen, start_at, up_arrow }

test "at a terminal, Tab completes a target and Up recalls a command" with scenarios {
  at_kitt_peak(() => {
    editor = start_at(:prompt)
    press(editor, "", ">")
    press(editor, "add andgal\t", "> add Andromeda Galaxy")
    press(editor, "V 1 60\r", "1  19:04:32  19:05:32  Andromeda Galaxy")
    press(editor, "{up_arrow}\r", "2  19:05:52  19:06:52  Andromeda Galaxy")

    // Ctrl-C drops the line, and keeps the sequence.
    press(editor, "delete 1{control_c}", "^C")
    press(editor, "add M33 V 1 60\r", "3  19:07:12  19:08:12  M33")
    press(editor, "delete 9\r", "Refused")

    // So does a refusal.
    press(editor, "add M1 V 1 60\r", "4  19:08:32  19:09:32  M1")
    editor.type_text(control_d)
    expect editor.wait_for_exit(1s) == 0
  })
}

test "Ctrl-R finds an earlier command, and Enter runs it again" with scenarios {
  at_kitt_peak(() => {
    editor = start_at(:prompt)
    press(editor, "add M31 V 1 60\r", "1  19:04:32  19:05:32  M31")
    press(editor, "add M33 V 1 60\r", "2  19:05:52  19:06:52  M33")
    press(
      editor,
      "{control_r}M31\r",
      "3  19:07:12  19:08:12  M31     V           1     60s    1.042",
    )
  })
}

test "each line of a paste is a command" with scenarios {
  at_kitt_peak(() => {
    editor = start_at(:prompt)
    press(editor, "", ">")
    press(editor, "\u{1b}[200~add M31 V 1 60\radd M33 V 1 60\u{1b}[201~\r", "2  19:05:52")
    editor.type_text("quit\r")
    expect editor.wait_for_exit(1s) == 0
  })
}

test "a dumb terminal gets plain lines" with scenarios {
  at_kitt_peak(() => {
    editor = start_at(:dumb)
    press(editor, "add M31 V 1 60\r", "1  19:04:32  19:05:32  M31")
    editor.type_text("quit\r")
    expect editor.wait_for_exit(1s) == 0
  })
}

test "with its output piped, the editor draws nothing and prints plain replies" with scenarios {
  at_kitt_peak(() => {
    editor = start_at(:piped_output)
    editor.type_text("add ngc7331 V 3 10m\rdelete 2\rquit\r")
    expect editor.wait_for_exit(1s) == 0
    expect editor.terminal_output() == ""
    expect editor.stdout() == heading + """
      The sequence is empty.
      Type help for the commands.
      #  Start     End       Target    Filter  Count  Length  Airmass  Limit
      1  19:04:32  19:35:12  NGC 7331  V           3    600s    1.427  2.000
      10h 25m 58s left before twilight.
      Refused: the sequence has no number 2.
      # {heading}add NGC 7331 V 3 600 under 2.000

      """
  })
}

// Once the editor has taken the keys, Ctrl-C comes as a byte. But `kill` can still send its signal.
test "SIGINT keeps the sequence at a terminal" with scenarios {
  at_kitt_peak(() => {
    editor = start_at(each(:prompt, :dumb))
    press(editor, "add M31 V 1 60\r", "1  19:04:32  19:05:32  M31")
    editor.signal(:int)
    expect editor.wait_for_exit(10s) is none
    press(editor, "add M33 V 1 60\r", "2  19:05:52  19:06:52  M33")
  })
}

type Keystrokes = add | refused | find | control_c | interrupt

test "at any terminal, the sequence lasts until the observer quits" with scenarios {
  at_kitt_peak(() => {
    (setup, session) = (each(Setup.prompt, :dumb), [each(Keystrokes.all), each(Keystrokes.all)])
    editor = start_at(setup)
    press(editor, "add M31 V 1 60\r", "left before twilight")
    for keys in session {
      match keys {
        :add => editor.type_text("add M31 V 1 60\r")
        :refused => editor.type_text("delete 99\r")
        :find => editor.type_text("find vega\r")
        :control_c => editor.type_text("delete 1{control_c}")
        :interrupt => editor.signal(:int)
      }

      expect editor.wait_for_exit(6s) is none
    }

    press(editor, "add M33 V 1 60\r", "M33     V")
    rows = screen(editor).lines()
    last_row = rows.last_where(row => row.contains("M33     V")) else panic("it was shown")
    expect last_row.starts_with("{session.count(keys => keys is :add) + 2}  ")
    editor.type_text("quit\r")
    expect editor.wait_for_exit(1s) == 0
  })
}
