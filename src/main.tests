// These tests run the real main on a simulated machine.
import time
import unix
import extra/tui
import server/scenarios { CommandResult, HostProcess, becomes_true, run_command, start_command }
import ./fixtures { catalog_csv, catalog_of, series, siding_spring_json, site_json }

const january = "site.json catalog.csv --date 2027-01-07"
const heading = "Kitt Peak, night of 2027-01-07: dusk 19:04:32, morning twilight 06:01:10\n"

fn at_kitt_peak(scene: fn()) {
  files: List<(Str, [u8])> = [("site.json", site_json.bytes), ("catalog.csv", catalog_csv.bytes)]
  scenarios.run(main, autostart: false, files: files, scene)
}

test "piped commands are answered in order, up to quit" with scenarios {
  at_kitt_peak(() => {
    input = "# Before it sets.\nadd ngc7331 V 3 10m\n\ndelete 1\nquit\nhelp\n"
    expect run_command(january, input: input) == CommandResult {
      stdout: heading + """
        The sequence is empty.
        #  Start     End       Target    Filter  Count  Length  Airmass  Limit
        1  19:04:32  19:35:12  NGC 7331  V           3    600s    1.427  2.000
        10h 25m 58s left before twilight.
        The sequence is empty.

        """,
    }
  })
}

test "a refused line doesn't stop the others, and sets the exit code" with scenarios {
  at_kitt_peak(() => {
    result = run_command(january, input: concat(["\u{1b}[2J", [0xff], "\nadd M31 V 1 60"]))
    expect result.exit_code == 1
    expect result.stdout.contains("Refused: there's no command") and not result.stdout.has('\u{1b}')
    expect result.stdout.contains("19:04:32  19:05:32  M31")
  })
}

test "a refused want, unwant or plan sets the exit code" with scenarios {
  at_kitt_peak(() => {
    input = each(
      "plan",
      "unwant 1",
      "want M15 V 1 60",
      "want M31 V 24 600",
      "want M31 X 1 60",
      "want Whirl V 1 60",
    )

    result = run_command(january, input: input)
    expect result.exit_code == 1
    expect result.stdout.starts_with("{heading}The sequence is empty.\nRefused: ")
  })
}

test "a badly typed readout is refused with the reason, and leaves the gap alone" with scenarios {
  at_kitt_peak(() => {
    words = each("", "5 10", "-1", "2.5", "5s", "fast", "86401")
    reason = if words is "" | "5 10" {
      "expected readout SECONDS"
    } else {
      "'{words}' isn't a number of seconds from 0 to 86400, in plain digits."
    }

    result = run_command(january, input: "readout {words}\nhelp\n")
    expect result.exit_code == 1 and result.stdout.contains("\nRefused: {reason}\n")
    expect result.stdout.contains("each readout takes 20s.")
  })
}

test "readout leaves the site's file alone, so a new editor starts with its gap" with scenarios {
  at_kitt_peak(() => {
    expect run_command(january, input: "readout 5\n").exit_code == 0
    expect scenarios.read_file("site.json") == site_json
    expect run_command(january, input: "help\n").stdout.contains("each readout takes 20s.")
  })
}

test "quit doesn't hide an earlier refusal from a script" with scenarios {
  at_kitt_peak(() => {
    expect run_command(january, input: "delete 1\nquit\n").exit_code == 1
  })
}

// The formulas in test/reference.py give these airmasses too, and these times to within 2 s.
test "each of the site's settings reaches the night, the exposures and find" with scenarios {
  at_kitt_peak(() => {
    scenarios.write_file("site.json", siding_spring_json)
    input = """
      add M42 g 3 60
      add M42 r 1 6h
      add M42 r 1 6h under 2.1
      add M42 V 1 60
      find m42
      """
    expect run_command(january, input: input) == CommandResult {
      exit_code: 1,
      stdout: """
        Siding Spring, night of 2027-01-07: dusk 21:13:23, morning twilight 05:06:45
        The sequence is empty.
        #  Start     End       Target  Filter  Count  Length  Airmass  Limit
        1  21:13:23  21:16:37  M42     g           3     60s    1.340  1.500
        7h 50m 08s left before twilight.
        Refused: M42, as number 2, would be at airmass 1.500 at 02:26:11. It has to stay under 1.500.
        #  Start     End       Target  Filter  Count  Length  Airmass  Limit
        1  21:13:23  21:16:37  M42     g           3     60s    1.340  1.500
        2  21:16:44  03:16:44  M42     r           1  21600s    1.911  2.100
        1h 50m 01s left before twilight.
        Refused: 'V' isn't one of the filters: g r
        Target  Under airmass 1.500
        M42     21:13:23 to 02:26:10

        """,
    }
  })
}

// Returns the date of the night that's planned without --date, when the computer's clock says
// `now`.
fn planned_at(now: Str) -> Text {
  scenarios.move_clock((time.parse(now) else panic("that's a time")) - Clock.now())
  (_, rest) = run_command("site.json catalog.csv").stdout.cut_text("night of ")
  (rest else "").cut(':').0
}

test "without a date, a night is planned until its morning twilight" with scenarios {
  at_kitt_peak(() => {
    expect planned_at("2027-01-07T12:00:00-07:00") == "2027-01-07"
    expect planned_at("2027-01-07T23:59:00-07:00") == "2027-01-07"
    expect planned_at("2027-01-08T06:01:00-07:00") == "2027-01-07"
    expect planned_at("2027-01-08T06:01:20-07:00") == "2027-01-08"
  })
}

test "tonight goes by the site's own clocks and twilight" with scenarios {
  at_kitt_peak(() => {
    // The Sun is 18° down until 04:30, and 12° down until 05:06.
    scenarios.write_file("site.json", siding_spring_json)
    expect planned_at("2027-01-08T05:06:00+11:00") == "2027-01-07"
    expect planned_at("2027-01-08T05:07:00+11:00") == "2027-01-08"
  })
}

test "a clock that's far out asks for a date" with scenarios {
  at_kitt_peak(() => {
    scenarios.move_clock(24h * 365 * 200)
    expect_no_start("site.json catalog.csv", "the computer's clock is wrong, so give a --date")
  })
}

fn expect_no_start(arguments: Str, reason: Str) {
  expect run_command(arguments) == CommandResult { exit_code: 2, stderr: "nightseq: {reason}\n" }
}

test "the editor doesn't start without a site, a catalog and a night" with scenarios {
  at_kitt_peak(() => {
    expect_no_start("x catalog.csv", "x: no such file or folder")

    scenarios.write_file("bad.csv", "name,ra,dec\nM1,5.5,22:00\n")
    expect_no_start(
      "site.json bad.csv",
      "bad.csv: line 2: ra must be hours, minutes and seconds, such as 05:35:17.3",
    )

    scenarios.write_file("bare.csv", "M1,05:34,22:00\n")
    expect_no_start(
      "site.json bare.csv",
      "bare.csv: expected the headings name,ra,dec and then at least one target",
    )

    scenarios.write_file("north.json", site_json.replace("31.9583", "60"))
    expect_no_start(
      "north.json catalog.csv --date 2027-06-21",
      "the Sun isn't 18° down at any time in the night of 2027-06-21",
    )

    far = run_command("site.json catalog.csv --date 9999-12-31")
    expect far.exit_code == 2 and far.stderr.contains("must be in the years 1900 to 2199")
  })
}

test "the editor doesn't start with a position that's marked for another equinox" with scenarios {
  at_kitt_peak(() => {
    scenarios.write_file(
      "catalog.csv",
      """
        name,ra,dec,{each("equinox", "Equinox")}
        M31,00:42:44,+41:16:09,J2000
        M42,05:32:49,-05:25:16,{each("B1950", "1950", "J2027.0")}
        """,
    )
    result = run_command(january)
    expect result.exit_code == 2 and result.stdout == ""
    expect result.stderr.contains("line 3: positions must be for J2000")
  })
}

test "positions that are marked J2000, or not at all, are used" with scenarios {
  at_kitt_peak(() => {
    scenarios.write_file(
      "catalog.csv",
      """
        name,ra,dec,equinox,epoch
        M31,00:42:44,+41:16:09,j2000,2016.0
        M33,01:33:51,+30:39:37,,1950
        M42,05:35:17,-05:23:28, 2000.0 ,
        """,
    )
    printed = run_command(january, input: "add M31 V 1 1740\nadd M42 V 1 60\n").stdout
    expect printed.contains("1  19:04:32  19:33:32  M31")
    expect printed.contains("Refused: M42, as number 2, would be at airmass 2.020 at 19:33:52.")
  })
}

// The kinds of terminal. Only the first has the prompt, and the last stands for `| tee -i log`.
type Setup = prompt | dumb | piped_output

fn start_at(setup: Setup) -> HostProcess {
  term = if setup is :dumb { "dumb" } else { "xterm" }
  start_command(
    "TERM={term} {january}",
    has_piped_output: setup is :piped_output,
    has_terminal: true,
  )
}

// What a terminal with this many rows would show now.
fn screen(editor: HostProcess, rows: tui.Dimension = 24) -> Text {
  var pane = tui.Pane.new(80, rows, 0)
  _ = pane.push(editor.terminal_output().bytes)
  pane.frame(0).text()
}

// Types the keys, and waits for the screen to show the text.
fn press(editor: HostProcess, keys: Str, expected: Str) {
  editor.type_text(keys)
  expect becomes_true(1s, () => screen(editor).contains(expected))
}

const up_arrow = "\u{1b}[A"
const shift_tab = "\u{1b}[Z"
const control_c = "\u{3}"
const control_d = "\u{4}"

test "at a terminal, Tab completes a target and Up recalls a command" with scenarios {
  at_kitt_peak(() => {
    editor = start_at(:prompt)
    press(editor, "", ">")
    press(editor, "add andgal\t", "> add Andromeda Galaxy")
    press(editor, "V 1 60\r", "1  19:04:32  19:05:32  Andromeda Galaxy")
    press(editor, "{up_arrow}\r", "2  19:05:52  19:06:52  Andromeda Galaxy")

    // Ctrl-C drops the line, and keeps the sequence.
    press(editor, "delete 1{control_c}", "^C")
    press(editor, "add M33 V 1 60\r", "3  19:07:12  19:08:12  M33")
    press(editor, "delete 9\r", "Refused")

    // So does a refusal.
    press(editor, "add M1 V 1 60\r", "4  19:08:32  19:09:32  M1")
    editor.type_text(control_d)
    expect editor.wait_for_exit(1s) == 0
  })
}

test "at a terminal, Tab leaves one of the site's filters in place" with scenarios {
  at_kitt_peak(() => {
    editor = start_at(:prompt)
    press(editor, "", ">")
    press(editor, "add Crab Nebula R\t 1 60\r", "Crab Nebula  R")
  })
}

fn write_catalog(names: [Text]) { scenarios.write_file("catalog.csv", catalog_of(names)) }

// Types the text and Tab at a new editor. Returns the line that this leaves, and the rows below it.
fn after_tab(typed: Str, tabs: Str = "\t") -> (Text, Text) {
  editor = start_at(:prompt)
  press(editor, "", ">")
  press(editor, typed, "> {typed}".trim_end())
  editor.type_text(tabs)
  expect editor.wait_for_exit(1s) is none
  below = screen(editor).lines()[4..].join("\n")

  // A mark at the cursor shows whether the line ends with a space.
  press(editor, "|", "|")
  line = Text(screen(editor).lines()[3].trim_end().trim_prefix("> ").trim_suffix("|"))
  editor.signal(:kill)
  (line, below)
}

test "at a terminal, Tab completes readout" with scenarios {
  at_kitt_peak(() => { expect after_tab("rea").0 == "readout " })
}

test "Tab fills in only what all of a thousand matches share" with scenarios {
  at_kitt_peak(() => {
    write_catalog(series("TOI-", 1000, 5999))
    for typed in ["add TOI-2", "insert 1 TOI-2", "find TOI-2"] {
      (line, listed) = after_tab(typed)
      expect line == typed
      expect listed.words().first() == "TOI-2000" and listed.count("TOI-") == 20
    }

    expect after_tab("add TOI").0 == "add TOI-"
    expect after_tab("add TOI-2345").0 == "add TOI-2345 "
  })
}

test "Tab doesn't rule out a match that ranks below thousands of others" with scenarios {
  at_kitt_peak(() => {
    write_catalog(["North America Nebula"] + series("NGC ", 1, 7840))
    expect after_tab("add N").0 == "add N"
    expect after_tab("add ng").0 == "add NGC "
  })
}

test "the catalog's last row counts in what Tab fills in" with scenarios {
  at_kitt_peak(() => {
    write_catalog(series("HD ", 100_000, 100_099))
    expect after_tab("add hd").0 == "add HD 1000"
    write_catalog(series("HD ", 100_000, 100_099) + ["HD 200000"])
    expect after_tab("add hd").0 == "add HD "
  })
}

test "Tab doesn't turn a target and its filter into another target" with scenarios {
  at_kitt_peak(() => {
    write_catalog(["Vega", "Vega Variable"])
    expect after_tab("add Vega V").0 == "add Vega V"
  })
}

test "more Tabs and Shift-Tab pick nothing from the list" with scenarios {
  at_kitt_peak(() => {
    rows = series("TOI-", 1000, 5999).map(name => "{name},02:00:00,+60:00:00\n")
    scenarios.write_file("catalog.csv", "name,ra,dec\n" + rows.join(""))
    editor = start_at(:prompt)
    press(editor, "", ">")
    press(editor, "add TOI-2", "> add TOI-2")
    for key in ["\t", "\t", "\t", "\t", "\t", shift_tab] {
      editor.type_text(key)
      expect editor.wait_for_exit(1s) is none
      expect screen(editor).lines()[3].trim_end() == "> add TOI-2"
      expect screen(editor).lines()[4..].join("\n").count("TOI-") == 20
    }

    press(editor, "345 V 1 60\r", "1  19:04:32  19:05:32  TOI-2345")
  })
}

test "a name can be finished after two Tabs, however fast they come" with scenarios {
  at_kitt_peak(() => {
    editor = start_at(:prompt)
    press(editor, "", ">")
    pause = each(0s, 1s)
    for keys in ["add ngc 2", "\t", "\t", "53 V 1 60\r"] {
      editor.type_text(keys)
      if pause > 0s { expect editor.wait_for_exit(pause) is none }
    }

    press(editor, "", "NGC 253  V           1     60s    1.933")
  })
}

test "a second Tab leaves a whole name, or an empty line, as it is" with scenarios {
  at_kitt_peak(() => {
    expect after_tab("add orineb", each("\t", "\t\t")).0 == "add Orion Nebula "
    expect after_tab("", "\t\t").0 == ""
  })
}

// Keys that type nothing, as terminals send them. Esc is in the form that begins no other key.
table Idle  | bytes: Str {
  tab       | "\t"
  coded_tab | "\u{1b}[9u"
  shift_tab | shift_tab
  alt_tab   | "\u{1b}\t"
  escape    | "\u{1b}[27u"
  up        | up_arrow
  down      | "\u{1b}[B"
  right     | "\u{1b}[C"
  f5        | "\u{1b}[15~"
  quit      | "\u{1c}"
}

table Begun | text: Str {
  nothing   | ""
  verb      | "in"
  no_name   | "want "
  shared    | "add TOI"
  many      | "add TOI-2"
  two       | "insert 1 ngc 2"
  single    | "find orineb"
}

// Types the text again before each run of keys, and returns the lines that they leave.
fn lines_after(typed: Str, runs: [Text]) -> List<Text> {
  editor = start_at(:prompt)
  press(editor, "", ">")

  // A mark shows where each line ends, and Ctrl-C leaves it on the screen.
  editor.type_text(runs.map(keys => "{typed}{keys}|{control_c}").join("") + control_d)
  expect editor.wait_for_exit(1m) == 0
  shown = screen(editor, rows: 200)
  lines = shown.lines().filter(row => row.has('|')).map(row => Text(row.cut('|').0[2..]))
  expect lines.size == runs.size
  lines
}

test "no run of keys fills in more than first Tabs would" with scenarios {
  at_kitt_peak(() => {
    write_catalog(series("TOI-", 1990, 2020) + ["NGC 253", "NGC 2403", "Orion Nebula"])
    typed = each(Begun.all).text

    // Each of these is what a new editor's first Tab makes of the one before.
    var line = Text(typed), allowed = List<Text>()
    for _ in 0..3 {
      line = after_tab(line).0
      allowed.push(line)
    }

    runs = Idle.all.flat_map(first => Idle.all.map(second => "\t{first.bytes}{second.bytes}"))
    for filled in lines_after(typed, runs) { expect allowed.has(filled) }
  })
}

test "each line of a paste is a command" with scenarios {
  at_kitt_peak(() => {
    editor = start_at(:prompt)
    press(editor, "", ">")
    press(editor, "\u{1b}[200~add M31 V 1 60\radd M33 V 1 60\u{1b}[201~\r", "2  19:05:52")
    editor.type_text("quit\r")
    expect editor.wait_for_exit(1s) == 0
  })
}

test "a dumb terminal gets plain lines" with scenarios {
  at_kitt_peak(() => {
    editor = start_at(:dumb)
    press(editor, "add M31 V 1 60\r", "1  19:04:32  19:05:32  M31")
    editor.type_text("quit\r")
    expect editor.wait_for_exit(1s) == 0
  })
}

// Once the editor has taken the keys, Ctrl-C comes as a byte. But `kill` can still send its signal.
test "SIGINT keeps the sequence at a terminal" with scenarios {
  at_kitt_peak(() => {
    editor = start_at(each(:prompt, :dumb))
    press(editor, "add M31 V 1 60\r", "1  19:04:32  19:05:32  M31")
    editor.signal(:int)
    expect editor.wait_for_exit(10s) is none
    press(editor, "add M33 V 1 60\r", "2  19:05:52  19:06:52  M33")
  })
}

type Keystrokes = add | refused | find | control_c | interrupt

test "at any terminal, the sequence lasts until the observer quits" with scenarios {
  at_kitt_peak(() => {
    (setup, session) = (each(Setup.prompt, :dumb), [each(Keystrokes.all), each(Keystrokes.all)])
    editor = start_at(setup)
    press(editor, "add M31 V 1 60\r", "left before twilight")
    for keys in session {
      match keys {
        :add => editor.type_text("add M31 V 1 60\r")
        :refused => editor.type_text("delete 99\r")
        :find => editor.type_text("find vega\r")
        :control_c => editor.type_text("delete 1{control_c}")
        :interrupt => editor.signal(:int)
      }

      expect editor.wait_for_exit(6s) is none
    }

    press(editor, "add M33 V 1 60\r", "M33     V")
    rows = screen(editor).lines()
    last_row = rows.last_where(row => row.contains("M33     V")) else panic("it was shown")
    expect last_row.starts_with("{session.count(keys => keys is :add) + 2}  ")
    editor.type_text("quit\r")
    expect editor.wait_for_exit(1s) == 0
  })
}

test "Ctrl-C still stops piped commands" with scenarios {
  at_kitt_peak(() => {
    editor = start_command(january)
    expect becomes_true(1s, () => editor.stdout().contains("empty"))
    editor.signal(:int)
    expect editor.wait_for_exit(1s) == 130
  })
}

// Leaves by quit or by Ctrl-D, and returns the exit code and the lines that are printed meanwhile.
fn leave_by(editor: HostProcess, keys: Str, setup: Setup) -> (Int?, List<Text>) {
  expect editor.wait_for_exit(1s) is none
  rows_before = screen(editor).trim_end().lines().size

  // A real terminal that isn't raw turns this key into the end of input, but the fake one doesn't.
  if keys == control_d and setup is :dumb { editor.close_input() } else { editor.type_text(keys) }
  exit_code = editor.wait_for_exit(1s)
  (exit_code, screen(editor).trim_end().lines()[rows_before..].map(row => Text(row.trim_end())))
}

test "leaving any terminal prints the sequence as export would" with scenarios {
  at_kitt_peak(() => {
    (setup, keys) = (each(Setup.prompt, :dumb), each("quit\r", control_d))
    editor = start_at(setup)
    press(editor, "add ngc7331 V 3 10m\r", "left before twilight")
    press(editor, "insert 1 M31 R 18 300\r", "Refused")
    if each(false, true) { press(editor, "export\r", "under 2.000\n") }

    (exit_code, printed) = leave_by(editor, keys, setup)
    expect printed == ["# {heading.trim_end()}", "add NGC 7331 V 3 600 under 2.000"]
    expect exit_code == 0
  })
}

type Ending = quit | end_of_input | term | hup

// What's typed last, which the editor may be in the middle of when it's told to stop.
table LastKeys | text: Str {
  nothing      | ""
  half_a_line  | "add M3"
  list         | "add M3\t"
  many_lines   | "add M33 V 1 60\radd M45 V 1 60\radd M81 V 1 60\r"
}

// The replies, as they're left on the screen or in the pipe.
fn replies(editor: HostProcess, setup: Setup) -> List<Text> {
  shown = if setup is :piped_output { editor.stdout() } else { screen(editor, rows: 100) }
  shown.trim_end().lines().map(row => Text(row.trim_end()))
}

test "however a session at a terminal ends, it prints all that was accepted" with scenarios {
  at_kitt_peak(() => {
    (setup, ending) = (each(Setup.all), each(Ending.all))
    editor = start_at(setup)
    editor.type_text("add M31 V 1 60\rwant M51 V 6 600\r")
    expect becomes_true(1s, () => editor.stdout().contains("Waiting:"))

    // These are what Ctrl-C and Ctrl-\ would usually send, and neither ends it.
    editor.signal(:int)
    editor.signal(:quit)
    expect editor.wait_for_exit(1m) is none

    if ending is :term | :hup { editor.type_text(each(LastKeys.all).text) }
    if each(false, true) { expect editor.wait_for_exit(1s) is none }
    match ending {
      :quit => editor.type_text("quit\r")
      :end_of_input => editor.close_input()
      :term => editor.signal(:term)
      :hup => editor.signal(:hup)
    }

    expect editor.wait_for_exit(1s) == match ending {
      :quit | :end_of_input => 0
      :term => 143
      :hup => 129
    }

    // Each accepted `add` was answered with a table.
    rows = replies(editor, setup)
    added = ["M31", "M33", "M45", "M81"][..rows.count(row => row.ends_with("before twilight."))]
    exported = ["# {heading.trim_end()}"]
      + added.map(name => "add {name} V 1 60 under 2.000")
      + ["want M51 V 6 600 under 2.000"]
    expect rows.last_items(exported.size) == exported
  })
}

test "a signal prints no export if both lists are empty" with scenarios {
  at_kitt_peak(() => {
    editor = start_at(each(Setup.all))
    expect becomes_true(1s, () => editor.stdout().contains("Type help"))
    editor.signal(:term)
    expect editor.wait_for_exit(1s) == 143 and not editor.stdout().contains("# Kitt Peak")
  })
}

test "a signal stops piped commands with no export" with scenarios {
  at_kitt_peak(() => {
    editor = start_command(january)
    editor.type_text("add M31 V 1 60\n")
    expect becomes_true(1s, () => editor.stdout().contains("before twilight."))
    signal: unix.SignalKind = each(:term, :hup, :quit)
    editor.signal(signal)
    expect editor.wait_for_exit(1s) == 128 + signal.number
    expect editor.stdout().ends_with("before twilight.\n")
  })
}

test "Tab completes a wanted target, and leaving prints what's waiting" with scenarios {
  at_kitt_peak(() => {
    editor = start_at(:prompt)
    press(editor, "", ">")
    press(editor, "want orineb\t", "> want Orion Nebula")
    press(editor, "Ha 2 5m under 1.5\r", "Waiting:")
    expect leave_by(editor, control_d, :prompt)
      == (0, ["# {heading.trim_end()}", "want Orion Nebula Ha 2 300 under 1.500"])
  })
}

test "leaving with an empty sequence prints nothing" with scenarios {
  at_kitt_peak(() => {
    (setup, keys) = (each(Setup.prompt, :dumb), each("quit\r", control_d))
    editor = start_at(setup)
    press(editor, "add M31 V 1 60\r", "left before twilight")
    editor.type_text("delete 1\r")
    expect leave_by(editor, keys, setup) == (0, [])
  })
}

test "piped commands print nothing more as they end" with scenarios {
  at_kitt_peak(() => {
    result = run_command(january, input: "add ngc7331 V 3 10m\n{each("quit\n", "")}")
    expect result.exit_code == 0 and result.stdout.ends_with("10h 25m 58s left before twilight.\n")
  })
}

test "what's printed on leaving makes the same sequence in a new editor" with scenarios {
  at_kitt_peak(() => {
    editor = start_at(:prompt)
    press(editor, "add crabnebula Ha 2 5m under 1.75\r", "Crab Nebula")
    press(editor, "insert 1 m31 V 3 90\r", "M31")
    (_, printed) = leave_by(editor, control_d, :prompt)

    again = run_command(january, input: printed.join("\n"))
    expect again.exit_code == 0
    expect screen(editor).contains(again.stdout.trim_end().lines().last_items(4).join("\n"))
  })
}

test "leaving prints the gap with the sequence" with scenarios {
  at_kitt_peak(() => {
    editor = start_at(:prompt)
    press(editor, "add M31 V 4 600\r", "19:45:32")
    press(editor, "readout 5\r", "19:44:47")
    expect leave_by(editor, control_d, :prompt)
      == (0, ["# {heading.trim_end()}", "readout 5", "add M31 V 4 600 under 2.000"])
  })
}

test "with its output piped, the editor draws nothing and prints plain replies" with scenarios {
  at_kitt_peak(() => {
    editor = start_at(:piped_output)
    editor.type_text("add ngc7331 V 3 10m\rdelete 2\rquit\r")
    expect editor.wait_for_exit(1s) == 0
    expect editor.terminal_output() == ""
    expect editor.stdout() == heading + """
      The sequence is empty.
      Type help for the commands.
      #  Start     End       Target    Filter  Count  Length  Airmass  Limit
      1  19:04:32  19:35:12  NGC 7331  V           3    600s    1.427  2.000
      10h 25m 58s left before twilight.
      Refused: the sequence has no number 2.
      # {heading}add NGC 7331 V 3 600 under 2.000

      """
  })
}
