// Commands that come from a pipe, on a simulated machine.
import unix
import server/scenarios { CommandResult, becomes_true, run_command, start_command }
import ./fixtures { site_json }
import ./main { at_kitt_peak, heading, january }

test "piped commands are answered in order, up to quit" with scenarios {
  at_kitt_peak(() => {
    input = "# Before it sets.\nadd ngc7331 V 3 10m\n\ndelete 1\nquit\nhelp\n"
    expect run_command(january, input: input) == CommandResult {
      stdout: heading + """
        The sequence is empty.
        #  Start     End       Target    Filter  Count  Length  Airmass  Limit
        1  19:04:32  19:35:12  NGC 7331  V           3    600s    1.427  2.000
        10h 25m 58s left before twilight.
        The sequence is empty.

        """,
    }
  })
}

test "a refused line doesn't stop the others, and sets the exit code" with scenarios {
  at_kitt_peak(() => {
    result = run_command(january, input: concat(["\u{1b}[2J", [0xff], "\nadd M31 V 1 60"]))
    expect result.exit_code == 1
    expect result.stdout.contains("Refused: there's no command") and not result.stdout.has('\u{1b}')
    expect result.stdout.contains("19:04:32  19:05:32  M31")
  })
}

test "a refused want, unwant or plan sets the exit code" with scenarios {
  at_kitt_peak(() => {
    input = each(
      "plan",
      "unwant 1",
      "want M15 V 1 60",
      "want M31 V 24 600",
      "want M31 X 1 60",
      "want Whirl V 1 60",
    )

    result = run_command(january, input: input)
    expect result.exit_code == 1
    expect result.stdout.starts_with("{heading}The sequence is empty.\nRefused: ")
  })
}

test "a badly typed readout is refused with the reason, and leaves the gap alone" with scenarios {
  at_kitt_peak(() => {
    words = each("", "5 10", "-1", "2.5", "5s", "fast", "86401")
    reason = if words is "" | "5 10" {
      "expected readout SECONDS"
    } else {
      "'{words}' isn't a number of seconds from 0 to 86400, in plain digits."
    }

    result = run_command(january, input: "readout {words}\nhelp\n")
    expect result.exit_code == 1 and result.stdout.contains("\nRefused: {reason}\n")
    expect result.stdout.contains("each readout takes 20s.")
  })
}

test "readout leaves the site's file alone, so a new editor starts with its gap" with scenarios {
  at_kitt_peak(() => {
    expect run_command(january, input: "readout 5\n").exit_code == 0
    expect scenarios.read_file("site.json") == site_json
    expect run_command(january, input: "help\n").stdout.contains("each readout takes 20s.")
  })
}

test "piped commands may have a byte-order mark and carriage returns" with scenarios {
  at_kitt_peak(() => {
    result = run_command(january, input: "\u{feff}add M31 V 1 60\r\nadd M33 V 1 60\r\nexport\r\n")
    expect result.exit_code == 0
    expect result.stdout.ends_with(
      "\n# {heading}add M31 V 1 60 under 2.000\nadd M33 V 1 60 under 2.000\n"
    )
  })
}

test "export gives a new gap even if both lists are empty" with scenarios {
  at_kitt_peak(() => {
    result = run_command(january, input: "readout 5\nexport\n")
    expect result.exit_code == 0 and result.stdout.ends_with("\n# {heading}readout 5\n")
  })
}

test "a move may stay put, but a command has no capitals or comment after it" with scenarios {
  at_kitt_peak(() => {
    input = "add M31 V 4 600\nmove 1 1\nADD M33 V 1 60\nadd M33 V 1 60 # note\nexport\n"
    listing = """
      #  Start     End       Target  Filter  Count  Length  Airmass  Limit
      1  19:04:32  19:45:32  M31     V           4    600s    1.085  2.000
      10h 15m 38s left before twilight.
      """
    expect run_command(january, input: input) == CommandResult {
      exit_code: 1,
      stdout: heading + """
        The sequence is empty.
        {listing}
        {listing}
        Refused: there's no command 'ADD'. Type help for a list.
        Refused: '#' isn't a count from 1 to 86400.
        # {heading}add M31 V 4 600 under 2.000

        """,
    }
  })
}

test "quit doesn't hide an earlier refusal from a script" with scenarios {
  at_kitt_peak(() => {
    expect run_command(january, input: "delete 1\nquit\n").exit_code == 1
  })
}

test "piped commands print nothing more as they end" with scenarios {
  at_kitt_peak(() => {
    result = run_command(january, input: "add ngc7331 V 3 10m\n{each("quit\n", "")}")
    expect result.exit_code == 0 and result.stdout.ends_with("10h 25m 58s left before twilight.\n")
  })
}

test "Ctrl-C still stops piped commands" with scenarios {
  at_kitt_peak(() => {
    editor = start_command(january)
    expect becomes_true(1s, () => editor.stdout().contains("empty"))
    editor.signal(:int)
    expect editor.wait_for_exit(1s) == 130
  })
}

test "a signal stops piped commands with no export" with scenarios {
  at_kitt_peak(() => {
    editor = start_command(january)
    editor.type_text("add M31 V 1 60\n")
    expect becomes_true(1s, () => editor.stdout().contains("before twilight."))
    signal: unix.SignalKind = each(:term, :hup, :quit)
    editor.signal(signal)
    expect editor.wait_for_exit(1s) == 128 + signal.number
    expect editor.stdout().ends_with("before twilight.\n")
  })
}
