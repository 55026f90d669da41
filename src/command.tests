fn wish(target: Str, length: Length, limit: airmass.Limit? = none) -> Request {
  Request { target, filter: "V", count: 3, length, limit }
}

test "each command is read, with numbers turned into indexes" {
  expect parse("add M31 V 3 120") == :add(wish("M31", 120))
  expect parse("  insert 2 NGC   891 V 3 1m30s under 1.5 ") == :insert(1, wish("NGC 891", 90, 1.5))
  expect parse("insert 1 61 Cyg V 3 5s") == :insert(0, wish("61 Cyg", 5))
  expect parse("move 3 1") == :move(2, 0)
  expect parse("delete 1") == :delete(0)
  expect parse("want NGC 891 V 3 1m30s under 1.5") == :want(wish("NGC 891", 90, 1.5))
  expect parse("unwant 2") == :unwant(1)
  expect parse("plan") == :plan
  expect parse("find ori neb") == :find("ori neb")
  expect parse("show") == :show and parse("help") == :help and parse("quit") == :quit
}

test "blank lines and comments are skipped" { expect parse(each("", " \t", "# add")) is none }

test "a command with the wrong words is refused" {
  expect parse("remove 1") fails Mistake.unknown_verb("remove")
  expect parse(each("add", "add M31 3 120", "add V 3 120 under 2")) fails Mistake.usage(:add)
  expect parse(each("insert", "insert 1")) fails Mistake.usage(:insert)
  expect parse(each("delete", "delete 1 2")) fails Mistake.usage(:delete)
  expect parse(each("want", "want M31 3 120")) fails Mistake.usage(:want)
  expect parse(each("unwant", "unwant 1 2")) fails Mistake.usage(:unwant)
  expect parse(each("move 1", "move 1 2 3")) fails Mistake.usage(:move)
}

test "a command that takes no words is refused with one" {
  verb = each(Verb.plan, :show, :export, :help, :quit)
  expect parse("{verb.name} 1") fails Mistake.usage(_)
}

test "a number that's out of range is refused" {
  bad = each("0", "-1", "x", "0.5", "99999999999999999999")
  expect parse("delete {bad}") fails Mistake.bad_number(_)
  expect parse("add M31 V {bad} 60") fails Mistake.bad_count(_)
  expect parse("add M31 V 1 {bad}") fails Mistake.bad_length(_)
  expect parse("add M31 V 1 60 under {bad}") fails Mistake.bad_limit(_)
}

test "a length or a limit is never rounded" {
  expect parse("add M31 V 1 {each("1.5s", "25h", "-2m")}") fails Mistake.bad_length(_)
  expect parse("add M31 V 1 60 under {each("1", "1.9999")}") fails Mistake.bad_limit(_)
}

test "any exposure reads back as it was typed" (
  count: Count,
  length: Length,
  limit: airmass.Limit,
) {
  expect parse("add Down under 2 Ha {count} {length} under {limit}")
    == :add(Request { target: "Down under 2", filter: "Ha", count, length, limit })
}

type Number = Int where 1 <= it <= 86_400

// The claims of `Editor.run` start from what `parse` returns, so they'd miss a slip here.
test "any exposure's number is read as the index before it" (first: Number, second: Number) {
  expect parse("move {first} {second}") == :move(first - 1, second - 1)
  expect parse("delete {first}") == :delete(first - 1)
  expect parse("unwant {first}") == :unwant(first - 1)
  expect parse("insert {first} {second} Cyg V 3 5") == :insert(first - 1, wish("{second} Cyg", 5))
}

test "any length can be typed in hours, minutes and seconds" (length: Length) {
  typed = "{length / 3600}h{length / 60 % 60}m{length % 60}s"
  expect parse("add M31 V 3 {typed}") == :add(wish("M31", length))
}

test "any gap is read as it was typed" (seconds: Gap) {
  expect parse("readout {seconds}") == :readout(seconds)
}

test "a gap is one word of plain digits, from 0 to 86400" {
  expect parse("readout 0") == :readout(0) and parse(" readout  86400 ") == :readout(86_400)
  expect parse(each("readout", "readout 5 10")) fails Mistake.usage(:readout)
  for bad in [
    "-1", "-0", "+5", "2.5", "5.0", "5s", "1e1", "1_0", "٥", "86401", "99999999999999999999",
  ] {
    expect parse("readout {bad}") fails Mistake.bad_gap(_)
  }
}
