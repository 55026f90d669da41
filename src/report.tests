import ./fixtures { kitt_peak, night_of, targets }
import ./site

fn frames(name: Str, count: sequence.Count, length: sequence.Length) -> Exposure {
  target = targets().lookup(name) else panic("it's in the example catalog")
  Exposure { target, filter: "V", count, length, limit: 2.0 }
}

// Lays the exposures out, and returns the listing or the refusal.
fn printed(observatory: site.Site, date: Str, exposures: [Exposure]) -> Text {
  dark = night_of(observatory, date)
  report = Report(dark, observatory.clocks())
  report.listing(Sequence(dark, 20, exposures) catch refusal { return report.refusal(refusal) })
}

fn in_january(exposures: [Exposure]) -> Text { printed(kitt_peak(), "2027-01-07", exposures) }

test "a sequence is listed with its times and worst airmasses" {
  expect in_january([]) == "The sequence is empty."
  expect in_january([frames("NGC 7331", 3, 600), frames("M31", 12, 300)]) == """
    #  Start     End       Target    Filter  Count  Length  Airmass  Limit
    1  19:04:32  19:35:12  NGC 7331  V           3    600s    1.427  2.000
    2  19:35:32  20:39:12  M31       V          12    300s    1.190  2.000
    9h 21m 58s left before twilight.
    """
}

test "a refusal says which exposure breaks, and when" {
  expect in_january([frames("M1", 1, 60), frames("M31", 5, 3600)])
    == "M31, as number 2, would be at airmass 2.000 at 23:05:50. It has to stay under 2.000."
  expect in_january([frames("M51", 1, 60)])
    == "M51, as number 1, would be below the horizon at 19:04:32. It has to stay under 2.000."
  expect in_january([frames("Polaris", 11, 3600)])
    == "Polaris, as number 1, would run into twilight at 06:01:10. "
      + "The sequence would be 0h 06m 43s too long."
}

test "times name their zone on a night when the clocks go back" {
  denver = site.Site { ..kitt_peak(), time_zone: "America/Denver" }
  expect printed(denver, "2027-11-06", [frames("Polaris", 1, 20_000), frames("M1", 1, 3600)]) == """
    #  Start         End           Target   Filter  Count  Length  Airmass  Limit
    1  19:55:49 MDT  01:29:09 MDT  Polaris  V           1  20000s    1.885  2.000
    2  01:29:29 MDT  01:29:29 MST  M1       V           1   3600s    1.209  2.000
    3h 55m 07s left before twilight.
    """
}

test "times name their zone on a night when the clocks go forward" {
  denver = site.Site { ..kitt_peak(), time_zone: "America/Denver" }
  heading = Report(night_of(denver, "2027-03-13"), denver.clocks()).heading("Here")
  expect heading.contains(" MST, morning twilight ") and heading.ends_with(" MDT")
}

test "a target that dips beneath the pole is listed with both of its windows" {
  // M81 sinks to 11° two hours after dusk. test/reference.py's formulas agree to within a second.
  report = Report(night_of(kitt_peak(), "2027-10-07"), kitt_peak().clocks())
  expect report.visibility([frames("M81", 1, 1).target], 5.0)
    == "Target  Under airmass 5.000\nM81     19:24:44 to 20:16:07, 22:19:37 to 05:03:46"
}
