// The site's targets, read from CSV, and the search of their names.
import csv
import unicode
import extra/fuzzy
import ./sequence { Target }
import ./sky

// `keys` has each target's name without its case or spaces.
pub type Catalog { targets: List<Target>, names: List<Text>, keys: List<Text> }
  claim not @targets.is_empty()
  claim @names.size == @targets.size and @keys.size == @targets.size
  claim every i, target in @targets { @names[i] == target.name and @keys[i] == key(target.name) }
  // A target's exact name never finds another one.
  claim has_distinct_names(@targets)

spec fn has_distinct_names(targets: [Target]) -> Bool {
  every i in 0..targets.size {
    every j in 0..i { targets[j].name != targets[i].name }
  }
}

pub table Problem | message: LogLine {
  bad_name        | "a name can't be blank or have control characters"
  repeated_name   | "an earlier line has the same name"
  bad_ra          | "ra must be hours, minutes and seconds, such as 05:35:17.3"
  bad_dec         | "dec must be degrees, minutes and seconds, such as -05:23:28"
  bad_equinox     | "positions must be for J2000, so equinox must be J2000 or blank"
}

pub data BadRow { line: Int, problem: Problem }

pub BadRow is Shown {
  fn text(self) -> LogLine { "line {@line}: {@problem.message}" }
}

pub data NoTargets {}

pub NoTargets is Shown {
  fn text(self) -> LogLine {
    "expected the headings name,ra,dec and then at least one target"
  }
}

data Row { name: Text, ra: Text, dec: Text }
Row is csv.Csv

fn key(name: Str) -> Text { unicode.name_key(unicode.words(name).join("")) }

// Reads "05:35:17.3", "05 35 17.3" or "05:35.3". A plain number is refused, since a right ascension
// of 5.59 could be in hours or in degrees.
fn sexagesimal(text: Str) -> F64? {
  fields = if text.has(':') { text.split(':').list() } else { text.words().list() }
  if not 2 <= fields.size <= 3 { return none }

  var total = 0.0
  for i, field in fields {
    may_have_fraction = i == fields.size - 1
    if not field.bytes.all(b => b.is_digit() or (b == '.' and may_have_fraction)) { return none }
    number = try field.to_float()
    if i > 0 and number >= 60.0 { return none }
    total += number / 60.0.powi(i)
  }

  total
}

fn right_ascension(text: Str) -> F64? {
  hours = try sexagesimal(text)
  if hours < 24.0 { hours * 15.0 } else { none }
}

// The sign is read apart from the degrees, so that -00:30 is south of the equator.
fn declination(text: Str) -> F64? {
  is_south = text.starts_with("-")
  degrees = try sexagesimal(if is_south { text[1..] } else { text.trim_prefix("+") })
  if degrees > 90.0 { none } else if is_south { -degrees } else { degrees }
}

fn Row.target(self, line: Int) -> Target {
  name = unicode.words(@name).join(" ")
  if name.is_empty() or name.char_list().any(c => c.is_unsafe_to_print()) {
    fail BadRow { line, problem: :bad_name }
  }

  j2000 = sky.Position {
    right_ascension: right_ascension(@ra.trim()) else fail BadRow { line, problem: :bad_ra },
    declination: declination(@dec.trim()) else fail BadRow { line, problem: :bad_dec },
  }

  Target { name, j2000 }
}

fn folded(cell: Str) -> Text { unicode.trim(cell).lower_ascii() }

fn is_j2000(equinox: Str) -> Bool {
  folded(equinox) is "" | "j2000" | "j2000.0" | "2000" | "2000.0"
}

// Reads the columns name, ra and dec, checks any that's headed equinox, and ignores the others.
pub fn parse(text: Str) -> Catalog {
  var targets = List<Target>(), seen = Set<Text>()
  var reader = csv.named_reader(text, ',')
  var equinox_columns = List<Size>()
  for column, heading in reader.names {
    if folded(heading) == "equinox" { equinox_columns.push(column) }
  }

  while reader.next() {
    invariant has_distinct_names(targets)
    invariant every listed in targets { seen.has(listed.name) }

    if not equinox_columns.all(column => is_j2000(reader.row[column])) {
      fail BadRow { line: reader.line, problem: :bad_equinox }
    }

    target = reader.decode<Row>().target(reader.line)
    if not seen.add(target.name) { fail BadRow { line: reader.line, problem: :repeated_name } }
    targets.push(target)
  }

  if targets.is_empty() { fail NoTargets {} }

  names = targets.map(target => target.name)
  keys = targets.map(target => key(target.name))
  Catalog { targets, names, keys }
}

// Finds a target by its whole name. Case and spaces only count where they tell two targets apart,
// as in mu Cep and MU Cep. A partial name isn't enough, or M3 could be taken for M31.
pub fn Catalog.lookup(self, name: Str) -> Target? {
  claim if result is some(target) { key(target.name) == key(name) }
  claim if result is some(target) {
    any listed in @targets { identical(target, listed) }
  }

  claim if @targets.any(target => target.name == name) {
    result is some(target) and target.name == name
  } else {
    (result is not none) == (@targets.count(target => key(target.name) == key(name)) == 1)
  }

  // It never guesses: any other target that could have been meant is ruled out by an exact name.
  claim if result is some(target) and target.name != name {
    every other in @targets {
      if key(other.name) == key(name) { identical(other, target) }
    }
  }

  if @names.find_where(other => other == name) is some(exact) { return @targets[exact] }

  wanted = key(name)
  if @keys.count(other => other == wanted) > 1 { return none }
  @targets[try @keys.find(wanted)]
}

// Returns the targets whose names have each typed word's letters in order, with the best match
// first.
pub fn Catalog.search(self, typed: Str, max_results: Size = Size.largest()) -> List<Target> {
  // However many others match, a whole name's own target isn't crowded out.
  claim if max_results > 0 and @lookup(typed) is some(named) {
    result.size > 0 and identical(result[0], named)
  }

  var found = List<Target>(), seen = Set<Text>()
  if @lookup(typed) is some(named) {
    seen.add(named.name)
    found.push(named)
  }

  // A capital letter would make the search match case.
  lowered = unicode.lower(typed)

  // Two words can match the same letters, so that "3C 3" fits 3C 1 as well as it fits 3C 33. So the
  // names that have all the letters in order come before the rest.
  for query in [unicode.words(lowered).join(""), lowered] {
    for i in fuzzy.query(query).best_match_indexes(@names, max_results) {
      if seen.add(@names[i]) { found.push(@targets[i]) }
    }
  }

  found.truncate(max_results)
  found
}
