// How the editor starts. These tests run the real main on a simulated machine, as do those that
// import `at_kitt_peak`.
import time
import server/scenarios { CommandResult, run_command }
import ./fixtures { catalog_csv, siding_spring_json, site_json }

pub const january = "site.json catalog.csv --date 2027-01-07"
pub const heading = "Kitt Peak, night of 2027-01-07: dusk 19:04:32, morning twilight 06:01:10\n"

pub fn at_kitt_peak(scene: fn()) {
  files: List<(Str, [u8])> = [("site.json", site_json.bytes), ("catalog.csv", catalog_csv.bytes)]
  scenarios.run(main, autostart: false, files: files, scene)
}

// Returns the date of the night that's planned without --date, when the computer's clock says
// `now`.
fn planned_at(now: Str) -> Text {
  scenarios.move_clock((time.parse(now) else panic("that's a time")) - Clock.now())
  (_, rest) = run_command("site.json catalog.csv").stdout.cut_text("night of ")
  (rest else "").cut(':').0
}

fn expect_no_start(arguments: Str, reason: Str) {
  expect run_command(arguments) == CommandResult { exit_code: 2, stderr: "nightseq: {reason}\n" }
}

// The formulas in test/reference.py give these airmasses too, and these times to within 2 s.
test "each of the site's settings reaches the night, the exposures and find" with scenarios {
  at_kitt_peak(() => {
    scenarios.write_file("site.json", siding_spring_json)
    input = """
      add M42 g 3 60
      add M42 r 1 6h
      add M42 r 1 6h under 2.1
      add M42 V 1 60
      find m42
      """
    expect run_command(january, input: input) == CommandResult {
      exit_code: 1,
      stdout: """
        Siding Spring, night of 2027-01-07: dusk 21:13:23, morning twilight 05:06:45
        The sequence is empty.
        #  Start     End       Target  Filter  Count  Length  Airmass  Limit
        1  21:13:23  21:16:37  M42     g           3     60s    1.340  1.500
        7h 50m 08s left before twilight.
        Refused: M42, as number 2, would be at airmass 1.500 at 02:26:11. It has to stay under 1.500.
        #  Start     End       Target  Filter  Count  Length  Airmass  Limit
        1  21:13:23  21:16:37  M42     g           3     60s    1.340  1.500
        2  21:16:44  03:16:44  M42     r           1  21600s    1.911  2.100
        1h 50m 01s left before twilight.
        Refused: 'V' isn't one of the filters: g r
        Target  Under airmass 1.500
        M42     21:13:23 to 02:26:10

        """,
    }
  })
}

test "without a date, a night is planned until its morning twilight" with scenarios {
  at_kitt_peak(() => {
    expect planned_at("2027-01-07T12:00:00-07:00") == "2027-01-07"
    expect planned_at("2027-01-07T23:59:00-07:00") == "2027-01-07"
    expect planned_at("2027-01-08T06:01:00-07:00") == "2027-01-07"
    expect planned_at("2027-01-08T06:01:20-07:00") == "2027-01-08"
  })
}

test "tonight goes by the site's own clocks and twilight" with scenarios {
  at_kitt_peak(() => {
    // The Sun is 18° down until 04:30, and 12° down until 05:06.
    scenarios.write_file("site.json", siding_spring_json)
    expect planned_at("2027-01-08T05:06:00+11:00") == "2027-01-07"
    expect planned_at("2027-01-08T05:07:00+11:00") == "2027-01-08"
  })
}

test "a clock that's far out asks for a date" with scenarios {
  at_kitt_peak(() => {
    scenarios.move_clock(24h * 365 * 200)
    expect_no_start("site.json catalog.csv", "the computer's clock is wrong, so give a --date")
  })
}

test "the editor doesn't start without a site, a catalog and a night" with scenarios {
  at_kitt_peak(() => {
    expect_no_start("x catalog.csv", "x: no such file or folder")

    scenarios.write_file("bad.csv", "name,ra,dec\nM1,5.5,22:00\n")
    expect_no_start(
      "site.json bad.csv",
      "bad.csv: line 2: ra must be hours, minutes and seconds, such as 05:35:17.3",
    )

    scenarios.write_file("bare.csv", "M1,05:34,22:00\n")
    expect_no_start(
      "site.json bare.csv",
      "bare.csv: expected the headings name,ra,dec and then at least one target",
    )

    scenarios.write_file("north.json", site_json.replace("31.9583", "60"))
    expect_no_start(
      "north.json catalog.csv --date 2027-06-21",
      "the Sun isn't 18° down at any time in the night of 2027-06-21",
    )

    far = run_command("site.json catalog.csv --date 9999-12-31")
    expect far.exit_code == 2 and far.stderr.contains("must be in the years 1900 to 2199")
  })
}

test "the editor doesn't start with a position that's marked for another equinox" with scenarios {
  at_kitt_peak(() => {
    scenarios.write_file(
      "catalog.csv",
      """
        name,ra,dec,{each("equinox", "Equinox")}
        M31,00:42:44,+41:16:09,J2000
        M42,05:32:49,-05:25:16,{each("B1950", "1950", "J2027.0")}
        """,
    )
    result = run_command(january)
    expect result.exit_code == 2 and result.stdout == ""
    expect result.stderr.contains("line 3: positions must be for J2000")
  })
}

test "positions that are marked J2000, or not at all, are used" with scenarios {
  at_kitt_peak(() => {
    scenarios.write_file(
      "catalog.csv",
      """
        name,ra,dec,equinox,epoch
        M31,00:42:44,+41:16:09,j2000,2016.0
        M33,01:33:51,+30:39:37,,1950
        M42,05:35:17,-05:23:28, 2000.0 ,
        """,
    )
    printed = run_command(january, input: "add M31 V 1 1740\nadd M42 V 1 60\n").stdout
    expect printed.contains("1  19:04:32  19:33:32  M31")
    expect printed.contains("Refused: M42, as number 2, would be at airmass 2.020 at 19:33:52.")
  })
}
