// How a session at a terminal ends, and the export that it then prints.
import server/scenarios { HostProcess, becomes_true, run_command }
import ./main { at_kitt_peak, heading, january }
import ./terminals { Setup, control_d, press, replies, screen, start_at }

// Leaves by quit or by Ctrl-D, and returns the exit code and the lines that are printed meanwhile.
fn leave_by(editor: HostProcess, keys: Str, setup: Setup) -> (Int?, List<Text>) {
  expect editor.wait_for_exit(1s) is none
  rows_before = screen(editor).trim_end().lines().size

  // A real terminal that isn't raw turns this key into the end of input, but the fake one doesn't.
  if keys == control_d and setup is :dumb { editor.close_input() } else { editor.type_text(keys) }
  exit_code = editor.wait_for_exit(1s)
  (exit_code, screen(editor).trim_end().lines()[rows_before..].map(row => Text(row.trim_end())))
}

type Ending = quit | end_of_input | term | hup

// What's typed last, which the editor may be in the middle of when it's told to stop.
table LastKeys | text: Str {
  nothing      | ""
  half_a_line  | "add M3"
  list         | "add M3\t"
  many_lines   | "add M33 V 1 60\radd M45 V 1 60\radd M81 V 1 60\r"
}

test "leaving any terminal prints the sequence as export would" with scenarios {
  at_kitt_peak(() => {
    (setup, keys) = (each(Setup.prompt, :dumb), each("quit\r", control_d))
    editor = start_at(setup)
    press(editor, "add ngc7331 V 3 10m\r", "left before twilight")
    press(editor, "insert 1 M31 R 18 300\r", "Refused")
    if each(false, true) { press(editor, "export\r", "under 2.000\n") }

    (exit_code, printed) = leave_by(editor, keys, setup)
    expect printed == ["# {heading.trim_end()}", "add NGC 7331 V 3 600 under 2.000"]
    expect exit_code == 0
  })
}

test "Tab completes a wanted target, and leaving prints what's waiting" with scenarios {
  at_kitt_peak(() => {
    editor = start_at(:prompt)
    press(editor, "", ">")
    press(editor, "want orineb\t", "> want Orion Nebula")
    press(editor, "Ha 2 5m under 1.5\r", "Waiting:")
    expect leave_by(editor, control_d, :prompt)
      == (0, ["# {heading.trim_end()}", "want Orion Nebula Ha 2 300 under 1.500"])
  })
}

test "leaving prints the gap with the sequence" with scenarios {
  at_kitt_peak(() => {
    editor = start_at(:prompt)
    press(editor, "add M31 V 4 600\r", "19:45:32")
    press(editor, "readout 5\r", "19:44:47")
    expect leave_by(editor, control_d, :prompt)
      == (0, ["# {heading.trim_end()}", "readout 5", "add M31 V 4 600 under 2.000"])
  })
}

test "leaving with an empty sequence prints nothing" with scenarios {
  at_kitt_peak(() => {
    (setup, keys) = (each(Setup.prompt, :dumb), each("quit\r", control_d))
    editor = start_at(setup)
    press(editor, "add M31 V 1 60\r", "left before twilight")
    editor.type_text("delete 1\r")
    expect leave_by(editor, keys, setup) == (0, [])
  })
}

test "what's printed on leaving makes the same sequence in a new editor" with scenarios {
  at_kitt_peak(() => {
    editor = start_at(:prompt)
    press(editor, "add crabnebula Ha 2 5m under 1.75\r", "Crab Nebula")
    press(editor, "insert 1 m31 V 3 90\r", "M31")
    (_, printed) = leave_by(editor, control_d, :prompt)

    again = run_command(january, input: printed.join("\n"))
    expect again.exit_code == 0
    expect screen(editor).contains(again.stdout.trim_end().lines().last_items(4).join("\n"))
  })
}

test "however a session at a terminal ends, it prints all that was accepted" with scenarios {
  at_kitt_peak(() => {
    (setup, ending) = (each(Setup.all), each(Ending.all))
    editor = start_at(setup)
    editor.type_text("add M31 V 1 60\rwant M51 V 6 600\r")
    expect becomes_true(1s, () => editor.stdout().contains("Waiting:"))

    // These are what Ctrl-C and Ctrl-\ would usually send, and neither ends it.
    editor.signal(:int)
    editor.signal(:quit)
    expect editor.wait_for_exit(1m) is none

    if ending is :term | :hup { editor.type_text(each(LastKeys.all).text) }
    if each(false, true) { expect editor.wait_for_exit(1s) is none }
    match ending {
      :quit => editor.type_text("quit\r")
      :end_of_input => editor.close_input()
      :term => editor.signal(:term)
      :hup => editor.signal(:hup)
    }

    expect editor.wait_for_exit(1s) == match ending {
      :quit | :end_of_input => 0
      :term => 143
      :hup => 129
    }

    // Each accepted `add` was answered with a table.
    rows = replies(editor, setup)
    added = ["M31", "M33", "M45", "M81"][..rows.count(row => row.ends_with("before twilight."))]
    exported = ["# {heading.trim_end()}"]
      + added.map(name => "add {name} V 1 60 under 2.000")
      + ["want M51 V 6 600 under 2.000"]
    expect rows.last_items(exported.size) == exported
  })
}

test "a signal prints no export if both lists are empty" with scenarios {
  at_kitt_peak(() => {
    editor = start_at(each(Setup.all))
    expect becomes_true(1s, () => editor.stdout().contains("Type help"))
    editor.signal(:term)
    expect editor.wait_for_exit(1s) == 143 and not editor.stdout().contains("# Kitt Peak")
  })
}
