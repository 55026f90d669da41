// What the editor prints, with times by the site's clocks.
import unicode
import zone
import ./airmass { Window }
import ./night { Night }
import ./sequence { Exposure, Gap, Refusal, Sequence, Target }

pub type Report { pub readonly night: Night, clocks: zone.Zone }

pub fn Report.new(night: Night, take clocks: zone.Zone) -> Report { Report { night, clocks } }

// On a night when the clocks change, a time alone could mean either of two moments.
fn Report.time(self, second: Int) -> Text {
  dusk_offset = @clocks.offset_at(@night.dusk).seconds
  clocks_change = dusk_offset != @clocks.offset_at(@night.moment(@night.dawn)).seconds
  @clocks.format(if clocks_change { "%H:%M:%S %Z" } else { "%H:%M:%S" }, @night.moment(second))
}

fn span(seconds: Int) -> Text {
  "{seconds / 3600}h {(seconds / 60 % 60).zero_pad(2)}m {(seconds % 60).zero_pad(2)}s"
}

pub fn Report.heading(self, site_name: Str) -> Text {
  "{site_name}, night of {@night.evening}: dusk {@time(0)}, morning twilight {@time(@night.dawn)}"
}

table Column | title: Str  | align: unicode.Align {
  number     | "#"         | :right
  start      | "Start"     | :left
  end        | "End"       | :left
  target     | "Target"    | :left
  filter     | "Filter"    | :left
  count      | "Count"     | :right
  length     | "Length"    | :right
  worst      | "Airmass"   | :right
  limit      | "Limit"     | :right
  can_start  | "Can start" | :left
}

const sequence_columns: List<Column> = [
  :number,
  :start,
  :end,
  :target,
  :filter,
  :count,
  :length,
  :worst,
  :limit,
]

const waiting_columns: List<Column> = [
  :number,
  :target,
  :filter,
  :count,
  :length,
  :limit,
  :can_start,
]

// The cells that an exposure has in either list.
data Cells { number: Text, target: Text, filter: Text, count: Text, length: Text, limit: Text }

// This is inlined because every edit prints every row again.
inline fn Cells.new(index: Size, exposure: Exposure) -> Cells {
  Cells {
    number: "{index + 1}",
    target: exposure.target.name,
    filter: exposure.filter,
    count: "{exposure.count}",
    length: "{exposure.length}s",
    limit: "{exposure.limit}",
  }
}

// Lines the rows up under their columns' titles.
fn tabulate(columns: [Column], take rows: List<List<Text>>) -> Text {
  rows.insert(0, columns.map(column => Text(column.title)))
  unicode.format_table(rows, columns.map(column => column.align))
}

pub fn Report.listing(self, sequence: Sequence) -> Text {
  last = sequence.slots.last() else return "The sequence is empty."

  var rows = List<List<Text>>()
  for index, slot in sequence.slots {
    Cells { number, target, filter, count, length, limit } = Cells(index, slot.exposure)
    (start, end, worst) = (@time(slot.start), @time(slot.end), "{slot.worst}")
    rows.push([number, start, end, target, filter, count, length, worst, limit])
  }

  tabulate(sequence_columns, rows) + "{span(@night.dawn - last.end)} left before twilight."
}

fn Report.stretches(self, windows: [Window]) -> Text {
  if windows.is_empty() { return "not tonight" }
  windows.map(window => "{@time(window.first)} to {@time(window.last)}").join(", ")
}

pub fn Report.waiting_list(self, waiting: [Exposure], gap: Gap) -> Text {
  if waiting.is_empty() { return "Nothing is waiting." }

  var rows = List<List<Text>>()
  for index, exposure in waiting {
    Cells { number, target, filter, count, length, limit } = Cells(index, exposure)
    can_start = @stretches(exposure.start_times(@night, gap))
    rows.push([number, target, filter, count, length, limit, can_start])
  }

  "Waiting:\n" + tabulate(waiting_columns, rows).trim_end()
}

// Lists the times at which each target is under the limit.
pub fn Report.visibility(self, targets: [Target], limit: airmass.Limit) -> Text {
  var rows: List<List<Text>> = [["Target", "Under airmass {limit}"]]
  for target in targets {
    times = airmass.windows(limit, @night.track(target.j2000), @night.dawn)
    rows.push([target.name, @stretches(times)])
  }

  unicode.format_table(rows, []).trim_end()
}

fn label(index: Size, exposure: Exposure) -> Text {
  "{exposure.target.name}, as number {index + 1},"
}

fn Report.how_low(self, exposure: Exposure, second: Int) -> Text {
  match airmass.at(@night.track(exposure.target.j2000), second) {
    some(reached) => "at airmass {reached} at {@time(second)}"
    none => "below the horizon at {@time(second)}"
  }
}

pub fn Report.refusal(self, refusal: Refusal) -> Text {
  match refusal {
    :no_such_index(index) => "the sequence has no number {index + 1}."
    :past_twilight(index, exposure, end) =>
      "{label(index, exposure)} would run into twilight at {@time(@night.dawn)}. "
        + "The sequence would be {span(end - @night.dawn + 1)} too long."
    :too_low(index, exposure, second) =>
      "{label(index, exposure)} would be {@how_low(exposure, second)}. "
        + "It has to stay under {exposure.limit}."
  }
}
