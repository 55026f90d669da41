import ./catalog
import ./fixtures { kitt_peak, numbered, targets }

// Returns the whole line that each candidate would make.
fn completed(typed: Str) -> List<Text> {
  found = complete(targets(), kitt_peak().filters, typed)
  found.candidates.map(candidate => "{typed[..found.start]}{candidate}")
}

test "the first word completes to a command" {
  expect completed(" in") == [" insert "]
  expect completed("").size == Verb.all.size
}

test "a target completes from a partial or abbreviated name, best first" {
  expect completed("add m8") == ["add M81 ", "add M82 "]
  expect completed("insert  12 ori neb") == ["insert  12 Orion Nebula "]
  expect completed("show\nfind whirl") == ["show\nfind Whirlpool Galaxy "]
}

test "the 20 best matches are offered" {
  expect complete(numbered(21), [], "add hd").candidates.size == 20
}

test "nothing is offered where no target belongs" {
  expect completed(each("insert 1", "delete 1", "move 1 ", "look m", "add M31 V 3")).is_empty()
}

test "any text can be completed" (verb: Verb?, typed: Text) {
  line = if verb is some(known) { "{known.name} {typed}" } else { typed }
  expect completed(line).all(whole => whole.ends_with(" "))
}

test "a filter isn't taken for part of the name before it" {
  expect completed(each("add Vega V", "insert 1 crab nebula R ")).is_empty()
}

test "once a line has its target and filter, Tab loses nothing that was typed" {
  (verb, rest) = (each("add", "insert 2"), each("", " ", " 1", " 3 1"))
  for target in targets().search("", 100) {
    for filter in kitt_peak().filters {
      typed = "{verb} {target.name} {filter}{rest}"
      expect completed(typed).all(whole => whole.starts_with(typed))
    }
  }
}

test "a name that goes on like a filter is still completed" {
  both = catalog.parse("name,ra,dec\nM31,00:42,+41:16\nM31 V1,00:41,+41:10\n")
  expect complete(both, ["V"], "add m31 V").candidates == ["M31 V1 "]
  expect complete(both, ["V"], "add m31 V ").candidates.is_empty()
  expect completed("find Vega V") == ["find Vega "]
}
