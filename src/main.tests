// These tests run the real main on a simulated machine.
import server/scenarios { CommandResult, run_command }
import ./fixtures { catalog_csv, site_json }

const january = "site.json catalog.csv --date 2027-01-07"
const heading = "Kitt Peak, night of 2027-01-07: dusk 19:04:32, morning twilight 06:01:10\n"

fn at_kitt_peak(scene: fn()) {
  files: List<(Str, [u8])> = [("site.json", site_json.bytes), ("catalog.csv", catalog_csv.bytes)]
  scenarios.run(main, autostart: false, files: files, scene)
}

test "piped commands are answered in order, up to quit" with scenarios {
  at_kitt_peak(() => {
    input = "# Before it sets.\nadd ngc7331 V 3 10m\n\ndelete 1\nquit\nhelp\n"
    expect run_command(january, input: input) == CommandResult {
      stdout: heading + """
        The sequence is empty.
        #  Start     End       Target    Filter  Count  Length  Airmass  Limit
        1  19:04:32  19:35:12  NGC 7331  V           3    600s    1.427  2.000
        10h 25m 58s left before twilight.
        The sequence is empty.

        """,
    }
  })
}

test "a refused line doesn't stop the others, and sets the exit code" with scenarios {
  at_kitt_peak(() => {
    result = run_command(january, input: concat(["\u{1b}[2J", [0xff], "\nadd M31 V 1 60"]))
    expect result.exit_code == 1
    expect result.stdout.contains("Refused: there's no command") and not result.stdout.has('\u{1b}')
    expect result.stdout.contains("19:04:32  19:05:32  M31")
  })
}

fn expect_no_start(arguments: Str, reason: Str) {
  expect run_command(arguments) == CommandResult { exit_code: 2, stderr: "nightseq: {reason}\n" }
}

test "the editor doesn't start without a site, a catalog and a night" with scenarios {
  at_kitt_peak(() => {
    expect_no_start("x catalog.csv", "x: no such file or folder")

    scenarios.write_file("bad.csv", "name,ra,dec\nM1,5.5,22:00\n")
    expect_no_start(
      "site.json bad.csv",
      "bad.csv: line 2: ra must be hours, minutes and seconds, such as 05:35:17.3",
    )

    scenarios.write_file("north.json", site_json.replace("31.9583", "60"))
    expect_no_start(
      "north.json catalog.csv --date 2027-06-21",
      "the Sun isn't 18° down at any time in the night of 2027-06-21",
    )

    far = run_command("site.json catalog.csv --date 9999-12-31")
    expect far.exit_code == 2 and far.stderr.contains("must be in the years 1900 to 2199")
  })
}
