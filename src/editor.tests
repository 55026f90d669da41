import time
import ./airmass
import ./fixtures { catalog_with, kitt_peak, night_of, numbered, targets }

fn empty_editor(observatory: Site, listed: Catalog) -> Editor {
  Editor(observatory, listed, Sequence(night_of(observatory), observatory.readout_seconds, []))
}

fn editor_after(lines: [Str]) -> Editor {
  var editor = empty_editor(kitt_peak(), targets())
  for line in lines { _ = editor.run(line) }
  editor
}

fn Editor.summary(self) -> List<Text> {
  @sequence.exposures().map(it => "{it.target.name} {it.filter} {it.count} {it.length} {it.limit}")
}

fn Editor.reply(edit self, line: Str) -> Text {
  reply = @run(line) catch refused { return refused.reason }
  if reply is :text(text) { text } else { "" }
}

test "exposures are added, inserted, moved and deleted" {
  var editor =
    editor_after(["add m31 V 3 2m", "add M33 R 1 60 under 1.2", "insert 1 ngc891 B 2 30"])
  expect editor.summary() == ["NGC 891 B 2 30 2.000", "M31 V 3 120 2.000", "M33 R 1 60 1.200"]
  _ = editor.run("move 1 3")
  _ = editor.run("delete 2")
  expect editor.summary() == ["M31 V 3 120 2.000", "NGC 891 B 2 30 2.000"]
}

test "each kind of refusal is explained, and changes nothing" {
  var editor = editor_after(["add NGC 7331 V 1 1h"])
  before = editor.heading_and_lists()
  for (line, reason) in [
    ("add orion V 1 60", "the catalog has no 'orion'. Did you mean Orion Nebula?"),
    ("add M8 V 1 60", "the catalog has no 'M8'. Did you mean M81 or M82?"),
    ("add Sirius V 1 60", "the catalog has no 'Sirius'."),
    ("add M31 v 1 60", "'v' isn't one of the filters: U B V R I Ha"),
    ("add M31 V 0 60", "'0' isn't a count from 1 to 86400."),
    ("add M31 V 1 1.5s", "'1.5s' isn't a length in whole seconds up to a day, such as 90 or 5m."),
    ("add M31 V 1 60 under 1", "'1' isn't an airmass above 1, with up to three decimals."),
    ("delete 0", "'0' isn't an exposure's number."),
    ("move 1", "expected move N M"),
    ("insert 3 M31 V 1 60", "the sequence has no number 3."),
    ("insert 1 M31 V 1 1h", "NGC 7331, as number 2, would be at airmass 2.000"),
  ] {
    expect editor.reply(line).starts_with(reason)
    expect editor.heading_and_lists() == before
  }
}

test "show prints the night and the sequence as it is now" {
  var editor = editor_after(["add M31 V 1 60", "add NGC 7331 V 3 10m", "delete 1"])
  expect editor.reply("show") == """
    Kitt Peak, night of 2027-01-07: dusk 19:04:32, morning twilight 06:01:10
    #  Start     End       Target    Filter  Count  Length  Airmass  Limit
    1  19:04:32  19:35:12  NGC 7331  V           3    600s    1.427  2.000
    10h 25m 58s left before twilight.
    """
}

test "help lists every command, and the site's filters" {
  var editor = editor_after([])
  help = editor.reply("help")
  expect Verb.all.all(verb => help.contains(verb.usage())) and help.ends_with("U B V R I Ha")
}

test "help gives the site's own readout and limit" {
  observatory = Site { ..kitt_peak(), readout_seconds: 7, airmass_limit: 1.5 }
  var editor = empty_editor(observatory, targets())
  expect editor.reply("help").contains("takes 7s.\nThe usual airmass limit is 1.500.")
}

test "find says when each match is well placed" {
  var editor = editor_after([])
  expect editor.reply("find m31") == "Target  Under airmass 2.000\nM31     19:04:32 to 23:05:49"
  expect editor.reply("find vega").ends_with("Vega    not tonight")
  expect editor.reply("find sirius") == "Nothing in the catalog matches."

  everything = editor.reply("find").lines()
  expect everything.size == 22 and everything[21].starts_with("There are more.")
}

test "find says that there are more only if it leaves some out" {
  size = each(20, 21)
  var editor = empty_editor(kitt_peak(), numbered(size))
  lines = editor.reply("find hd").lines()
  expect lines.count(line => line.starts_with("HD ")) == 20
  expect lines.any(line => line.starts_with("There are more.")) == (size == 21)
}

test "exported commands make the same sequence again" {
  var editor = editor_after(["add crabnebula Ha 2 5m under 1.75", "insert 1 m31 V 3 90"])
  lines = editor.reply("export")
  expect lines.lines()[1..]
    == ["add M31 V 3 90 under 2.000", "add Crab Nebula Ha 2 300 under 1.750"]
  expect editor_after(lines.lines()).sequence.slots == editor.sequence.slots
}

// Names that could be taken for each other, or for another part of a command.
const awkward_names: List<Text> = [
  "mu Cep", "MU Cep", "Sh2 11", "Sh 211", "M31", "M31 V", "Down under 2", "# 7", "É 1 60",
]

type Position = Int where 1 <= it <= 4
type Few = Int where 1 <= it <= 90

type Step =
  | insert(at: Position, name: u8, filter: u8, count: Few, length: Few, limit: airmass.Limit?)
  | move(from: Position, to: Position)
  | delete(at: Position)
  | want(name: u8, filter: u8, count: Few, length: Few, limit: airmass.Limit?)
  | unwant(at: Position)
  | plan
  | readout(Gap)

type Steps = List<Step> where it.size <= 12

fn Step.line(self, site: Site) -> Text {
  match self {
    :insert(at, name, filter, count, length, limit) =>
      "insert {at} {awkward_names[Int(name) % awkward_names.size]} "
        + "{site.filters[Int(filter) % site.filters.size]} {count} {length}"
        + (limit.map(airmass => " under {airmass}") else "")
    :move(from, to) => "move {from} {to}"
    :delete(at) => "delete {at}"
    :want(name, filter, count, length, limit) =>
      Step.insert(1, name, filter, count, length, limit).line(site).replace("insert 1", "want")
    :unwant(at) => "unwant {at}"
    :plan => "plan"
    :readout(gap) => "readout {gap}"
  }
}

test "whatever commands made the two lists, their export makes them again" (steps: Steps) {
  observatory = Site { ..kitt_peak(), filters: ["V", "v", "under", "60"] }
  var fresh = empty_editor(observatory, catalog_with(awkward_names))
  var editor = copy fresh
  _ = editor.run("add MU Cep under 1 60")
  _ = editor.run("want mu Cep 60 1 60")
  for step in steps { _ = editor.reply(step.line(observatory)) }

  for line in editor.reply("export").lines() { _ = fresh.run(line) }
  expect fresh.sequence.slots == editor.sequence.slots and fresh.waiting == editor.waiting
  expect fresh.sequence.gap == editor.sequence.gap
}

test "an overrun counts the exposures after the first one that reaches twilight" {
  var editor = editor_after(["add Polaris V 1 10h", "add Polaris R 1 50m"])
  expect editor.reply("insert 1 M31 V 1 1h").ends_with(" 0h 54m 03s too long.")
}

// The claims end before the printing, so this is what checks the figure.
test "cutting the overrun that's printed is just enough, wherever the exposure goes" {
  var editor = editor_after(["add Polaris V 2 4h", "add Polaris R 3 20m", "add Polaris I 1 30m"])
  (insert, length) = ("insert {each(1..=4)} Polaris B 1", each(5400, 9000, 30_000))
  words = editor.reply("{insert} {length}").words().list()
  overrun = time.parse_duration(words.last_items(5)[..3].join("")) else panic("it's too long")
  expect editor.reply("{insert} {length - overrun.seconds() + 1}").ends_with("00m 01s too long.")
  expect editor.reply("{insert} {length - overrun.seconds()}").ends_with("left before twilight.")
}

test "want and unwant reply with the waiting list, and leave the sequence alone" {
  var editor = editor_after(["add M33 V 1 60", "want m31 V 23 10m"])
  expect editor.reply("want Vega V 1 60 under 20") == """
    Waiting:
    #  Target  Filter  Count  Length   Limit  Can start
    1  M31     V          23    600s   2.000  19:04:32 to 19:08:29
    2  Vega    V           1     60s  20.000  19:04:32 to 19:34:23, 04:12:13 to 06:00:09
    """
  expect editor.reply("unwant 1").lines()[2].starts_with("1  Vega ")
  expect editor.reply("unwant 1") == "Nothing is waiting."
  expect editor.summary() == ["M33 V 1 60 2.000"]
}

test "a refused want or unwant is explained, and changes neither list" {
  var editor = editor_after(["add M33 V 1 60", "want M51 V 6 600"])
  before = copy editor
  for (line, reason) in [
    ("unwant 2", "the waiting list has no number 2."),
    ("unwant 0", "'0' isn't an exposure's number."),
    ("want M15 V 1 60", "there's no time tonight at which M15 could start, stay under 2.000 and "),
    ("want M31 V 24 600", "there's no time tonight at which M31 "),
    ("want Polaris V 11 1h", "there's no time tonight at which Polaris "),
    ("want M31 X 1 60", "'X' isn't one of the filters"),
    ("want Whirl V 1 60", "the catalog has no 'Whirl'. Did you mean Whirlpool Galaxy?"),
  ] {
    expect editor.reply(line).starts_with(reason)
    expect editor.waiting == before.waiting and editor.sequence.slots == before.sequence.slots
  }
}

test "16 exposures can wait, repeats included, and no more" {
  var editor = editor_after([])
  for _ in 0..16 { _ = editor.run("want M31 V 1 60") }
  expect editor.reply("want M33 V 1 60") == "the waiting list is full, with 16 exposures."
  expect editor.reply("unwant 16").lines().size == 17
  expect editor.reply("want M33 V 1 60").lines()[17].starts_with("16  M33 ")
}

test "an edit of the sequence neither changes nor prints the waiting list" {
  var editor = editor_after(["want M51 V 6 600"])
  before = copy editor.waiting
  for line in ["add M31 V 1 60", "insert 1 M33 V 1 60", "move 1 2", "delete 1"] {
    expect editor.reply(line).ends_with("left before twilight.") and editor.waiting == before
  }
}

test "show and export give what's waiting after the sequence" {
  var editor = editor_after(["want M51 V 6 10m", "want m42 Ha 1 60 under 1.5"])
  expect editor.reply("show") == """
    Kitt Peak, night of 2027-01-07: dusk 19:04:32, morning twilight 06:01:10
    The sequence is empty.
    {editor.waiting_list()}
    """

  _ = editor.run("add M31 V 4 600")
  expect editor.reply("export").lines()[1..] == [
    "add M31 V 4 600 under 2.000",
    "want M51 V 6 600 under 2.000",
    "want M42 Ha 1 60 under 1.500",
  ]
}

test "plan puts a night's list in the order with the lowest airmasses" {
  var editor = editor_after([
    "want M51 V 6 10m",
    "want M42 Ha 9 600",
    "want M81 R 12 600",
    "want ngc7331 V 3 600",
    "want M44 B 6 600",
    "want M31 R 9 600",
    "want M45 V 6 600",
  ])

  expect editor.reply("plan") == """
    #  Start     End       Target    Filter  Count  Length  Airmass  Limit
    1  19:04:32  19:35:12  NGC 7331  V           3    600s    1.427  2.000
    2  19:35:32  21:08:12  M31       R           9    600s    1.273  2.000
    3  21:08:32  22:10:12  M45       V           6    600s    1.041  2.000
    4  22:10:32  23:43:12  M42       Ha          9    600s    1.290  2.000
    5  23:43:32  01:47:12  M81       R          12    600s    1.471  2.000
    6  01:47:32  02:49:12  M44       B           6    600s    1.044  2.000
    7  02:49:32  03:51:12  M51       V           6    600s    1.463  2.000
    2h 09m 58s left before twilight.
    Nothing is waiting.
    """
}

test "plan places a higher exposure even where two lower ones would have fitted" {
  var editor =
    editor_after(["want NGC 253 V 1 900", "want NGC 253 R 1 400", "want NGC 253 B 1 400"])
  reply = editor.reply("plan").lines()
  expect editor.summary() == ["NGC 253 V 1 900 2.000"]
  expect reply[1].starts_with("1  19:04:32  19:19:32  NGC 253  V ")
  expect reply[3..] == [
    "Waiting:",
    "#  Target   Filter  Count  Length  Limit  Can start",
    "1  NGC 253  R           1    400s  2.000  19:04:32 to 19:16:08",
    "2  NGC 253  B           1    400s  2.000  19:04:32 to 19:16:08",
  ]

  before = editor.heading_and_lists()
  expect editor.reply("plan").starts_with("nothing that's waiting can be placed.")
  expect editor.heading_and_lists() == before
}

test "plan fills the time until a target rises, and leaves the rest waiting" {
  var editor = editor_after(["want M42 V 3 300"])
  expect editor.reply("plan").starts_with("nothing that's waiting can be placed.")
  for line in ["want M51 V 6 600", "want M31 V 4 600"] { _ = editor.run(line) }

  both = """
    #  Start     End       Target  Filter  Count  Length  Airmass  Limit
    1  19:04:32  19:45:32  M31     V           4    600s    1.085  2.000
    2  19:45:52  20:01:32  M42     V           3    300s    1.893  2.000
    9h 59m 38s left before twilight.
    Waiting:
    #  Target  Filter  Count  Length  Limit  Can start
    1  M51     V           6    600s  2.000  01:31:38 to 04:59:29
    """
  heading = "Kitt Peak, night of 2027-01-07: dusk 19:04:32, morning twilight 06:01:10"
  expect editor.reply("plan") == both
  expect editor.reply("show") == "{heading}\n{both}"
  expect editor.reply("export") == """
    # {heading}
    add M31 V 4 600 under 2.000
    add M42 V 3 300 under 2.000
    want M51 V 6 600 under 2.000
    """
}

test "plan keeps the order of the exposures that were already in the sequence" {
  var editor = editor_after([
    "add M33 V 3 600",
    "add NGC 7331 V 3 600",
    "want M31 R 18 300",
    "want NGC 253 V 1 600",
    "want NGC 7331 R 6 600",
  ])

  [_, first, second, third, fourth, _, _, _, left] =
    editor.reply("plan").lines() else panic("four are planned, and one waits")
  expect first.starts_with("1  19:04:32  19:14:32  NGC 253   V ")
  expect second.starts_with("2  19:14:52  19:45:32  M33       V ")
  expect third.starts_with("3  19:45:52  20:16:32  NGC 7331  V ")
  expect fourth.starts_with("4  20:16:52  21:52:32  M31       R ")
  expect left == "1  NGC 7331  R           6    600s  2.000  19:04:32 to 19:46:39"
}

test "a tie keeps the lists' order, and a deleted exposure doesn't wait again" {
  var editor = editor_after(["add M31 B 1 60", "want M31 V 1 60", "want M31 R 1 60", "plan"])
  expect editor.sequence.slots.sum(slot => slot.worst.units) == 3123
  expect editor.sequence.exposures().map(exposure => exposure.filter) == ["B", "V", "R"]
  _ = editor.run("delete 2")
  expect editor.sequence.exposures().map(exposure => exposure.filter) == ["B", "R"]
  expect editor.reply("plan").starts_with("nothing is waiting.")
}

test "a higher exposure is placed however high its airmass is" {
  // Both have to start at dusk, and Vega has almost set by its end.
  var editor = editor_after(["want Vega V 1 2900 under 99999999", "want NGC 253 V 1 900", "plan"])
  expect editor.summary() == ["Vega V 1 2900 99999999.000"]
  expect editor.sequence.slots[0].worst > 100
}

test "readout lays the sequence out again, and the same gap again changes nothing" {
  var editor = editor_after(["add M31 V 4 600", "add M45 B 20 30"])
  for _ in 0..2 {
    expect editor.reply("readout 5") == """
      #  Start     End       Target  Filter  Count  Length  Airmass  Limit
      1  19:04:32  19:44:47  M31     V           4    600s    1.084  2.000
      2  19:44:52  19:56:27  M45     B          20     30s    1.060  2.000
      10h 04m 43s left before twilight.
      """
  }
}

test "the gap can be made longer, or nothing, and then be put back" {
  var editor = editor_after(["add M31 V 4 600"])
  at_first = editor.reply("add M45 B 20 30")
  expect editor.reply("readout 45").lines()[1..3] == [
    "1  19:04:32  19:46:47  M31     V           4    600s    1.087  2.000",
    "2  19:47:32  20:11:47  M45     B          20     30s    1.056  2.000",
  ]

  gapless = editor.reply("readout 0")
  expect gapless.contains("19:04:32  19:44:32  M31") and gapless.contains("19:44:32  19:54:32  M45")
  expect editor.reply("readout 20") == at_first and at_first.contains("20:02:12  M45")
}

test "a gap that's given first applies to later exposures, and help gives it" {
  var editor = editor_after([])
  expect editor.reply("readout 8") == "The sequence is empty."
  expect editor.reply("add M31 V 3 60").contains("19:04:32  19:07:48  M31")
  expect editor.reply("help").contains("each readout takes 8s.")
}

test "readout and show give the waiting list's start times for the new gap" {
  var editor = editor_after(["add M31 V 4 600"])
  expect editor.reply("want M51 V 6 600").ends_with("01:31:38 to 04:59:29")

  both = """
    #  Start     End       Target  Filter  Count  Length  Airmass  Limit
    1  19:04:32  19:44:47  M31     V           4    600s    1.084  2.000
    10h 16m 23s left before twilight.
    Waiting:
    #  Target  Filter  Count  Length  Limit  Can start
    1  M51     V           6    600s  2.000  01:31:38 to 05:00:44
    """
  heading = "Kitt Peak, night of 2027-01-07: dusk 19:04:32, morning twilight 06:01:10"
  expect editor.reply("readout 5") == both
  expect editor.reply("show") == "{heading}\n{both}"
}

test "want and plan go by the new gap, and readout doesn't plan" {
  var editor = editor_after([])
  expect editor.reply("want NGC 253 V 30 30").starts_with("there's no time tonight")
  _ = editor.run("readout 5")
  expect editor.reply("want NGC 253 V 30 30").ends_with("19:04:32 to 19:05:23")
  expect editor.reply("readout 5").starts_with("The sequence is empty.\nWaiting:")
  expect editor.reply("plan").lines()[1]
    == "1  19:04:32  19:21:57  NGC 253  V          30     30s    1.996  2.000"
}

test "a gap that would break the sequence is refused, and changes nothing" {
  (first, second, gap, reason) = each(
    ("M31 V 1 60", "NGC 253 V 20 30", 30, "NGC 253, as number 2, would be at airmass 2.000 at "),
    ("M31 V 4 600", "Polaris V 10 1h", 120, "Polaris, as number 2, would run into twilight at "),
    ("M31 V 4 600", "M42 V 3 300", 86_400, "M31, as number 1, would run into twilight at "),
    // M42 wouldn't have risen yet.
    ("M31 V 100 5", "M42 V 3 300", 5, "M42, as number 2, would be at airmass 2."),
  )

  var editor = editor_after(["add {first}", "add {second}", "want M51 V 6 600"])
  before = editor.heading_and_lists()
  expect editor.reply("readout {gap}").starts_with(reason)
  expect editor.heading_and_lists() == before
    and editor.reply("help").contains("each readout takes 20s.")
}

test "export gives the gap first, unless it's the site's" {
  var editor = editor_after(["add M31 V 4 600", "readout 5", "want M51 V 6 600"])
  lists: List<Str> = ["add M31 V 4 600 under 2.000", "want M51 V 6 600 under 2.000"]
  expect editor.reply("export").lines()[1..] == ["readout 5"] + lists
  _ = editor.run("readout 20")
  expect editor.reply("export").lines()[1..] == lists
}

test "what only fits with the new gap is made again by its export" {
  var editor = editor_after(["readout 5", "add NGC 253 V 30 30", "want NGC 253 R 30 30"])
  expect editor_after(editor.reply("export").lines()).heading_and_lists()
    == editor.heading_and_lists()
}

test "an exposure that a longer gap leaves no time for keeps its place on the waiting list" {
  var editor = editor_after(["readout 5", "want NGC 253 V 30 30", "want M31 V 4 600"])
  before = editor.heading_and_lists()
  expect editor.reply("readout 20").lines()[3..] == [
    "1  NGC 253  V          30     30s  2.000  not tonight",
    "2  M31      V           4    600s  2.000  19:04:32 to 22:24:49",
  ]

  var planned = copy editor
  expect planned.reply("plan").ends_with("\n1  NGC 253  V          30     30s  2.000  not tonight")
  expect planned.reply("plan").starts_with("nothing that's waiting can be placed.")

  _ = editor.run("readout 5")
  expect editor.heading_and_lists() == before
}

test "an exposure that has no time to start is made again by the export" {
  // M42 hasn't risen with no gap, so the gap can't be lowered once the sequence is there.
  gap = each(20, 25)
  var editor = editor_after([
    "readout 5",
    "want M51 V 6 600",
    "want NGC 253 V 30 30",
    "readout {gap}",
    "add M31 V 100 5",
    "add M42 V 3 300",
  ])

  lines = editor.reply("export").lines()
  expect lines[1..] == [
    "# The waiting list comes first, since some of it needs a shorter readout.",
    "readout 0",
    "want M51 V 6 600 under 2.000",
    "want NGC 253 V 30 30 under 2.000",
    "readout {gap}",
    "add M31 V 100 5 under 2.000",
    "add M42 V 3 300 under 2.000",
  ]
  expect editor_after(lines).heading_and_lists() == editor.heading_and_lists()
}

// The steps above seldom leave an exposure with no time to start, and this often does.
test "whatever the gap is changed to, both lists last, and their export makes them again" (
  gap: Gap,
  count: Few,
) {
  var editor = editor_after(["readout 0", "add M31 V 1 60", "want NGC 253 V {count} 10"])
  before = copy editor
  _ = editor.run("readout {gap}")
  expect editor.summary() == before.summary() and editor.waiting == before.waiting
  expect editor_after(editor.reply("export").lines()).heading_and_lists()
    == editor.heading_and_lists()
}
