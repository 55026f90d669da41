import text_search
import ./catalog
import ./fixtures { catalog_with, kitt_peak, numbered, series, targets }

// Returns the whole line that each candidate would make.
fn completed(typed: Str) -> List<Text> {
  found = complete(targets(), kitt_peak().filters, typed)
  found.candidates.map(candidate => "{typed[..found.start]}{candidate}")
}

test "the first word completes to a command" {
  expect completed(" in") == [" insert "]
  expect completed("w") == ["want "] and completed("un") == ["unwant "]
  expect completed("p") == ["plan "] and completed("rea") == ["readout "]
  expect completed("").size == Verb.all.size
}

test "a target completes from a partial or abbreviated name, best first" {
  expect completed("add m8") == ["add M81 ", "add M82 "]
  expect completed("insert  12 ori neb") == ["insert  12 Orion Nebula "]
  expect completed("want orineb") == ["want Orion Nebula "]
  expect completed("show\nfind whirl") == ["show\nfind Whirlpool Galaxy "]
}

test "the 20 best matches are offered" {
  expect complete(numbered(21), [], "add hd").candidates.size == 20
}

test "nothing is offered where no target belongs" {
  expect completed("unwant 1").is_empty() and completed("readout 1").is_empty()
  expect completed(each("insert 1", "delete 1", "move 1 ", "look m", "add M31 V 3")).is_empty()
}

test "any text can be completed" (verb: Verb?, typed: Text) {
  line = if verb is some(known) { "{known.name} {typed}" } else { typed }
  expect completed(line).all(whole => whole.ends_with(" "))
}

test "a filter isn't taken for part of the name before it" {
  expect completed(each("add Vega V", "insert 1 crab nebula R ")).is_empty()
}

test "once a line has its target and filter, Tab loses nothing that was typed" {
  (verb, rest) = (each("add", "insert 2", "want"), each("", " ", " 1", " 3 1"))
  for target in targets().search("", 100) {
    for filter in kitt_peak().filters {
      typed = "{verb} {target.name} {filter}{rest}"
      expect completed(typed).all(whole => whole.starts_with(typed))
    }
  }
}

test "a name that goes on like a filter is still completed" {
  both = catalog.parse("name,ra,dec\nM31,00:42,+41:16\nM31 V1,00:41,+41:10\n")
  expect complete(both, ["V"], "add m31 V").candidates == ["M31 V1 "]
  expect complete(both, ["V"], "add m31 V ").candidates.is_empty()
  expect completed("find Vega V") == ["find Vega "]
}

test "past a filter, another match is listed only if it would be ruled out" {
  nova = catalog_with(["M31", "M31 Nova", "M31 V10", "M31 V11", "M31 V2"])
  expect complete(nova, ["V"], "add M31 V").candidates == ["M31 V2 ", "M31 V10 ", "M31 V11 "]
  vega = catalog_with(["Vega", "Vega Variable"])
  expect complete(vega, ["V"], "add Vega V").candidates == ["Vega Variable ", "Vega "]
}

// Few letters, so that names often match the same text and begin alike.
table Stem | text: Str {
  initial  | "N"
  spaced   | "NG "
  word     | "North "
  lower    | "ng"
  inside   | "A NG "
  filtered | "NG V"
  accented | "Nög"
  greek    | "ΝΑΣΑ"
  sigma    | "ΝΑΣΤ"
}

type Members = Int where 0 <= it <= 30
type Families = List<(Stem, Members)> where 1 <= it.size <= 4

// Each family is its stem alone, or its stem with numbers from 100 up.
fn names_of(families: Families) -> List<Text> {
  Set.of(families.flat_map(((stem, members)) => {
    if members == 0 { [Text(stem.text.trim())] } else { series(stem.text, 100, 99 + members) }
  })).keys()
}

// A slow model of matching: the name has each typed word's letters in order.
fn is_match(name: Str, typed: Str) -> Bool {
  text_search.fold(typed).words().all(word => {
    var wanted = Deque<Char>()
    for letter in word.chars { wanted.push_back(letter) }
    for letter in text_search.fold(name).chars {
      if wanted.first() == letter { _ = wanted.pop_front() }
    }

    wanted.is_empty()
  })
}

// The prompt fills in the only candidate, or what they all share if that's more than was typed.
fn filled_in(candidates: [Text], typed: Str) -> Text? {
  var shared = try candidates.first()
  for candidate in candidates { shared = Text(shared.common_prefix(candidate)) }
  if candidates.size == 1 or shared.size > typed.size { shared } else { none }
}

test "in any catalog, Tab rules out no target that matched" (families: Families) {
  names = names_of(families)
  listed = catalog_with(names)
  for verb in ["add", "insert 1", "find"] {
    for typed in ["", "n", "N", "ng", "NG 1", "g 10", "NG V", "ng V1", "no", "Ν", "1"] {
      matches = names.filter(name => is_match(name, typed))
      candidates = complete(listed, ["V"], "{verb} {typed}").candidates
      expect candidates.size <= 20 and candidates.all(name => matches.has(name.trim_end()))

      if filled_in(candidates, typed) is some(filled) {
        expect matches.all(name => "{name} ".starts_with(filled))
        still_found = listed.search(filled, names.size).map(target => target.name)
        expect matches.all(name => still_found.has(name))
      }

      // It fills in no less than it may, and lists the best first. A V may be a filter.
      if verb == "find" or not typed.has('V') {
        expect filled_in(candidates, typed) == filled_in(matches.map(name => "{name} "), typed)
        expect candidates.size == min(matches.size, 20)
        expect candidates.first_items(19) == listed.search(typed, 19).map(best => "{best.name} ")
      }
    }
  }
}
