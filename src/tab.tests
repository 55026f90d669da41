// What Tab does to the line at the prompt. What it's offered is tested in completion.tests.
import server/scenarios
import ./fixtures { catalog_of, series }
import ./main { at_kitt_peak }
import ./terminals { backspace, control_c, control_d, press, screen, shift_tab, start_at, up_arrow }

fn write_catalog(names: [Text]) { scenarios.write_file("catalog.csv", catalog_of(names)) }

// Types the text and Tab at a new editor. Returns the line that this leaves, and the rows below it.
fn after_tab(typed: Str, tabs: Str = "\t") -> (Text, Text) {
  editor = start_at(:prompt)
  press(editor, "", ">")
  press(editor, typed, "> {typed}".trim_end())
  editor.type_text(tabs)
  expect editor.wait_for_exit(1s) is none
  below = screen(editor).lines()[4..].join("\n")

  // A mark at the cursor shows whether the line ends with a space.
  press(editor, "|", "|")
  line = Text(screen(editor).lines()[3].trim_end().trim_prefix("> ").trim_suffix("|"))
  editor.signal(:kill)
  (line, below)
}

// Types the text again before each run of keys, and returns the lines that they leave.
fn lines_after(typed: Str, runs: [Text]) -> List<Text> {
  editor = start_at(:prompt)
  press(editor, "", ">")

  // A mark shows where each line ends, and Ctrl-C leaves it on the screen.
  editor.type_text(runs.map(keys => "{typed}{keys}|{control_c}").join("") + control_d)
  expect editor.wait_for_exit(1m) == 0
  shown = screen(editor, rows: 200)
  lines = shown.lines().filter(row => row.has('|')).map(row => Text(row.cut('|').0[2..]))
  expect lines.size == runs.size
  lines
}

// Keys that type nothing, as terminals send them. Esc is in the form that begins no other key.
table Idle  | bytes: Str {
  tab       | "\t"
  coded_tab | "\u{1b}[9u"
  shift_tab | shift_tab
  alt_tab   | "\u{1b}\t"
  escape    | "\u{1b}[27u"
  up        | up_arrow
  down      | "\u{1b}[B"
  right     | "\u{1b}[C"
  f5        | "\u{1b}[15~"
  quit      | "\u{1c}"
}

table Begun | text: Str {
  nothing   | ""
  verb      | "in"
  no_name   | "want "
  shared    | "add TOI"
  many      | "add TOI-2"
  two       | "insert 1 ngc 2"
  single    | "find orineb"
}

test "at a terminal, Tab leaves one of the site's filters in place" with scenarios {
  at_kitt_peak(() => {
    editor = start_at(:prompt)
    press(editor, "", ">")
    press(editor, "add Crab Nebula R\t 1 60\r", "Crab Nebula  R")
  })
}

test "at a terminal, Tab completes readout" with scenarios {
  at_kitt_peak(() => { expect after_tab("rea").0 == "readout " })
}

test "Tab fills in only what all of a thousand matches share" with scenarios {
  at_kitt_peak(() => {
    write_catalog(series("TOI-", 1000, 5999))
    for typed in ["add TOI-2", "insert 1 TOI-2", "find TOI-2"] {
      (line, listed) = after_tab(typed)
      expect line == typed
      expect listed.words().first() == "TOI-2000" and listed.count("TOI-") == 20
    }

    expect after_tab("add TOI").0 == "add TOI-"
    expect after_tab("add TOI-2345").0 == "add TOI-2345 "
  })
}

test "Tab doesn't rule out a match that ranks below thousands of others" with scenarios {
  at_kitt_peak(() => {
    write_catalog(["North America Nebula"] + series("NGC ", 1, 7840))
    expect after_tab("add N").0 == "add N"
    expect after_tab("add ng").0 == "add NGC "
  })
}

test "the catalog's last row counts in what Tab fills in" with scenarios {
  at_kitt_peak(() => {
    write_catalog(series("HD ", 100_000, 100_099))
    expect after_tab("add hd").0 == "add HD 1000"
    write_catalog(series("HD ", 100_000, 100_099) + ["HD 200000"])
    expect after_tab("add hd").0 == "add HD "
  })
}

test "Tab doesn't turn a target and its filter into another target" with scenarios {
  at_kitt_peak(() => {
    write_catalog(["Vega", "Vega Variable"])
    expect after_tab("add Vega V").0 == "add Vega V"
  })
}

test "more Tabs and Shift-Tab pick nothing from the list" with scenarios {
  at_kitt_peak(() => {
    rows = series("TOI-", 1000, 5999).map(name => "{name},02:00:00,+60:00:00\n")
    scenarios.write_file("catalog.csv", "name,ra,dec\n" + rows.join(""))
    editor = start_at(:prompt)
    press(editor, "", ">")
    press(editor, "add TOI-2", "> add TOI-2")
    for key in ["\t", "\t", "\t", "\t", "\t", shift_tab] {
      editor.type_text(key)
      expect editor.wait_for_exit(1s) is none
      expect screen(editor).lines()[3].trim_end() == "> add TOI-2"
      expect screen(editor).lines()[4..].join("\n").count("TOI-") == 20
    }

    press(editor, "345 V 1 60\r", "1  19:04:32  19:05:32  TOI-2345")
  })
}

test "a name can be finished after two Tabs, however fast they come" with scenarios {
  at_kitt_peak(() => {
    editor = start_at(:prompt)
    press(editor, "", ">")
    pause = each(0s, 1s)
    for keys in ["add ngc 2", "\t", "\t", "53 V 1 60\r"] {
      editor.type_text(keys)
      if pause > 0s { expect editor.wait_for_exit(pause) is none }
    }

    press(editor, "", "NGC 253  V           1     60s    1.933")
  })
}

test "Enter and Backspace act on the line as it was typed, and not on Tab's list" with scenarios {
  at_kitt_peak(() => {
    editor = start_at(:prompt)
    press(editor, "", ">")
    press(editor, "find m8\t", "M82")
    expect screen(editor).lines()[4..].join("\n").words().list() == ["M81", "M82"]
    press(
      editor,
      "\r",
      """
        > find m8
        Target  Under airmass 2.000
        M81     21:18:42 to 06:01:09
        M82     21:17:37 to 06:01:09
        """,
    )

    press(editor, "add m8\t{backspace}31 V 1 60\r", "1  19:04:32  19:05:32  M31")
  })
}

test "a second Tab leaves a whole name, or an empty line, as it is" with scenarios {
  at_kitt_peak(() => {
    expect after_tab("add orineb", each("\t", "\t\t")).0 == "add Orion Nebula "
    expect after_tab("", "\t\t").0 == ""
  })
}

test "no run of keys fills in more than first Tabs would" with scenarios {
  at_kitt_peak(() => {
    write_catalog(series("TOI-", 1990, 2020) + ["NGC 253", "NGC 2403", "Orion Nebula"])
    typed = each(Begun.all).text

    // Each of these is what a new editor's first Tab makes of the one before.
    var line = Text(typed), allowed = List<Text>()
    for _ in 0..3 {
      line = after_tab(line).0
      allowed.push(line)
    }

    runs = Idle.all.flat_map(first => Idle.all.map(second => "\t{first.bytes}{second.bytes}"))
    for filled in lines_after(typed, runs) { expect allowed.has(filled) }
  })
}
