const example: Str = embed "../example/site.json"

fn complaint(from: Str, to: Str) -> Text {
  _ = parse(example.replace(from, to)) catch e { return "{e}" }
  "it was accepted"
}

test "the example is read, with astronomical twilight" {
  site = parse(example)
  expect site.place() == sky.Place { latitude: 31.9583, longitude: -111.5967 }
  expect site.readout_seconds == 20 and site.airmass_limit == 2.0 and site.twilight_degrees == 18.0
  expect site.clocks().format("%z", Moment.epoch()) == "-0700"
}

test "a bad setting is refused by name" {
  expect complaint("31.9583", "91") == `"latitude": must be from -90 to 90`
  expect complaint("-111.5967", "248.4") == `"longitude": must be from -180 to 180`
  expect complaint("31.9583", `"NaN"`).starts_with(`"latitude": `)
  expect complaint("America/", "") == `"time_zone": must be a time zone, such as America/Phoenix`
  expect complaint("Ha", "H alpha") == `"filters[5]": must be one word`
  expect complaint("20", "-1") == `"readout_seconds": must be from 0 to 86400`
  expect complaint("2.0", "1") == `"airmass_limit": must be above 1`
}

test "a name or a filter can't control the terminal, and a filter has to be typable" {
  expect complaint("Kitt ", `\u001b[2J`) == `"name": can't have control characters`
  expect complaint("Ha", each(`\u001b[2J`, "")) == `"filters[5]": must be one word`
  expect complaint(`"U", "B", "V", "R", "I", "Ha"`, "") == `"filters": can't be empty`
}

test "twilight is from 0 to 18 degrees" {
  expect complaint("\{", "\{\"twilight_degrees\": {each(0, 18)},") == "it was accepted"
  expect complaint("\{", "\{\"twilight_degrees\": {each(-0.1, 18.1)},")
    == `"twilight_degrees": must be from 0 to 18`
}

test "a misspelled setting isn't ignored" {
  expect complaint("\{", `{"twilight": 12,`).ends_with("Did you mean twilight_degrees?")
}
