import ./fixtures { catalog_with }

fn Catalog.found(self, typed: Str) -> List<Text> { @search(typed, 3).map(target => target.name) }

test "positions are read in each way of writing them" {
  (ra, dec) = each(("05:37:30", "-00:30:00"), (" 5 37 30.0", "-0 30 0 "), ("05:37.5", "-00:30"))
  catalog = parse("dec,type,name,ra\r\n{dec},star, HD   1 ,{ra}\r\n\r\n")
  target = catalog.lookup("HD 1") else panic("it's there")
  expect target.name == "HD 1"
  expect (target.j2000.right_ascension - 84.375).abs() < 1e-9
  expect target.j2000.declination == -0.5
}

expect declination("+90:00:00") == 90.0
expect declination("12:45") == 12.75

test "a position that's out of range or could be misread is refused" {
  bad = each(
    "",
    "5.59",
    "12:60",
    "12:00:60",
    "12.5:30",
    "1:2:3:4",
    "12:-5",
    "12:",
    "1:1e1",
    "+-1:0",
  )
  expect right_ascension(bad) is none and declination(bad) is none
  expect right_ascension("24:00") is none and right_ascension("-01:00") is none
  expect declination("-90:00:01") is none
}

test "a bad row is reported with its line" {
  expect catalog_with(["M1", "M2", "M1"]) fails BadRow { line: 4, problem: :repeated_name }
  expect catalog_with([each(" ", "M\u{1b}1")]) fails BadRow { line: 2, problem: :bad_name }
  expect parse("name,ra,dec\nM1,83.6,22:01") fails BadRow { line: 2, problem: :bad_ra }
  expect parse("name,ra,dec\nM1,05:34,north") fails BadRow { line: 2, problem: :bad_dec }
  expect parse("name,ra\nM1,05:34") fails csv.RecordError { .. }
}

test "a whole name is found whatever its case and spaces" {
  expect catalog_with(["NGC 89", "NGC 891"]).lookup(each("ngc891", "NGC 891", "Ngc 8 91"))?.name
    == "NGC 891"
}

test "a partial name isn't taken for a target, even if only one matches" {
  expect catalog_with(["M31"]).lookup(each("M3", "")) is none
}

test "names that differ only in case have to be typed exactly" {
  catalog = catalog_with(["mu Cep", "MU Cep"])
  expect catalog.lookup("mu Cep")?.name == "mu Cep" and catalog.lookup("MU Cep")?.name == "MU Cep"
  expect catalog.lookup("mu cep") is none
}

test "a search ranks partial and abbreviated names" {
  catalog = catalog_with(["M31", "M13", "M3", "Orion Nebula", "Owl Nebula", "NGC 7331"])
  expect catalog.found("m3") == ["M3", "M31", "M13"]
  expect catalog.found("ORINEB") == ["Orion Nebula"]
  expect catalog.found("n 7331") == ["NGC 7331"]
  expect catalog.found("vega").is_empty()
}

// `plain` is the piece without its case or spaces.
table Piece | text: Str | plain: Str {
  lower     | "m"       | "m"
  upper     | "M"       | "m"
  spaced    | "M 3"     | "m3"
  joined    | "M3"      | "m3"
  digit     | "1"       | "1"
  signed    | "+1"      | "+1"
  accented  | "É"       | "é"
  unmarked  | "e"       | "e"
}

type Spelling = List<Piece> where 1 <= it.size <= 2

fn written(spelling: Spelling) -> Text { spelling.map(piece => piece.text).join("") }
fn plain(spelling: Spelling) -> Text { spelling.map(piece => piece.plain).join("") }

// The claims of `lookup` share `key` with its code, so this is what checks `key`.
test "only case and spaces are ignored in a name" {
  var spellings = List<Spelling>()
  for first in Piece.all {
    spellings.push([first])
    for second in Piece.all { spellings.push([first, second]) }
  }

  for listed in spellings {
    catalog = catalog_with([written(listed)])
    for typed in spellings {
      expect (catalog.lookup(written(typed)) is not none) == (plain(typed) == plain(listed))
    }
  }
}

test "long names that differ only at the end aren't confused" {
  catalog = catalog_with(["2MASS J05351646-0523230"])
  expect catalog.lookup("2mass j05351646-0523230") is not none
  expect catalog.lookup(each("2MASS J05351646-0523231", "2MASS J05351646+0523230")) is none
}

test "names that differ only in spaces have to be typed exactly" {
  catalog = catalog_with(["Sh2 11", "Sh 211"])
  expect catalog.lookup("Sh2 11")?.name == "Sh2 11" and catalog.lookup("Sh 211")?.name == "Sh 211"
  expect catalog.lookup(each("Sh211", "sh2 11")) is none
}

test "a name whose number repeats part of its prefix is found first" {
  var text = "name,ra,dec\n"
  for number in 1..=500 { text.add("BD+40 {number},01:00,+40:00\n") }
  expect parse(text).found("BD+40 40") == ["BD+40 40", "BD+40 400", "BD+40 401"]
}

test "a search takes its words in any order, but prefers the one that was typed" {
  expect catalog_with(["Orion Nebula"]).found("neb ori") == ["Orion Nebula"]
  expect catalog_with(["3C 1", "3C 345"]).found("3c 3") == ["3C 345", "3C 1"]
}

test "a file with no targets isn't taken for a catalog" {
  expect parse(each("M31,00:42:44,+41:16:09\n", "", "name,ra,dec\n")) fails NoTargets {}
}

table Column | heading: Str     | is_equinox: Bool {
  plain      | "equinox"        | true
  capitals   | "EQUINOX"        | true
  spaced     | " Equinox\u{a0}" | true
  quoted     | "\"equinox \""   | true
  epoch      | "epoch"          | false
  longer     | "equinox note"   | false
}

table Mark  | cell: Str        | is_allowed: Bool {
  blank     | ""               | true
  spaces    | " \t"            | true
  julian    | "J2000"          | true
  lower     | "\u{a0}j2000.0 " | true
  year      | "2000"           | true
  decimal   | " 2000.0"        | true
  besselian | "B2000"          | false
  earlier   | "1950"           | false
  later     | "J2000.5"        | false
  longer    | "2000.00"        | false
  split     | "J 2000"         | false
  doubled   | "JJ2000"         | false
  letter    | "J"              | false
  frame     | "ICRS"           | false
}

// Two more columns stand on either side of the usual three, and one of three rows has marks.
test "a catalog is read just when every equinox in it is J2000 or blank" {
  (first, last, line) = (each(Column.all), each(Column.all), each(2..=4))
  if first == last { return }

  for left in Mark.all {
    for right in Mark.all {
      var text = "{first.heading},name,ra,dec,{last.heading}\n"
      for at in 2..=4 {
        (before, after) = if at == line { (left.cell, right.cell) } else { ("", "") }
        text.add("{before},M{at},01:00,+02:00,{after}\n")
      }

      if (first.is_equinox and not left.is_allowed) or (last.is_equinox and not right.is_allowed) {
        expect parse(text) fails BadRow { line: blamed, .. } and blamed == line
      } else {
        expect parse(text).names == ["M2", "M3", "M4"]
      }
    }
  }
}
