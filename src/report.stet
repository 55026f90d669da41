// What the editor prints, with times by the site's clocks.
import unicode
import zone
import ./airmass { Window }
import ./night { Night }
import ./sequence { Exposure, Gap, Refusal, Sequence, Target }

pub type Report { pub readonly night: Night, clocks: zone.Zone }

pub fn Report.new(night: Night, take clocks: zone.Zone) -> Report { Report { night, clocks } }

// On a night when the clocks change, a time alone could mean either of two moments.
fn Report.time(self, second: Int) -> Text {
  dusk_offset = @clocks.offset_at(@night.dusk).seconds
  clocks_change = dusk_offset != @clocks.offset_at(@night.moment(@night.dawn)).seconds
  @clocks.format(if clocks_change { "%H:%M:%S %Z" } else { "%H:%M:%S" }, @night.moment(second))
}

fn span(seconds: Int) -> Text {
  "{seconds / 3600}h {(seconds / 60 % 60).zero_pad(2)}m {(seconds % 60).zero_pad(2)}s"
}

pub fn Report.heading(self, site_name: Str) -> Text {
  "{site_name}, night of {@night.evening}: dusk {@time(0)}, morning twilight {@time(@night.dawn)}"
}

table Column | title: Str | align: unicode.Align {
  number     | "#"        | :right
  start      | "Start"    | :left
  end        | "End"      | :left
  target     | "Target"   | :left
  filter     | "Filter"   | :left
  count      | "Count"    | :right
  length     | "Length"   | :right
  worst      | "Airmass"  | :right
  limit      | "Limit"    | :right
}

pub fn Report.listing(self, sequence: Sequence) -> Text {
  last = sequence.slots.last() else return "The sequence is empty."
  var rows: List<List<Text>> = [Column.all.map(column => Text(column.title))]
  for index, slot in sequence.slots {
    exposure = slot.exposure
    rows.push([
      "{index + 1}",
      @time(slot.start),
      @time(slot.end),
      exposure.target.name,
      exposure.filter,
      "{exposure.count}",
      "{exposure.length}s",
      "{slot.worst}",
      "{exposure.limit}",
    ])
  }

  unicode.format_table(rows, Column.all.map(column => column.align))
    + "{span(@night.dawn - last.end)} left before twilight."
}

fn Report.stretches(self, windows: [Window]) -> Text {
  if windows.is_empty() { return "not tonight" }
  windows.map(window => "{@time(window.first)} to {@time(window.last)}").join(", ")
}

const waiting_columns: List<Column> = [:number, :target, :filter, :count, :length, :limit]

pub fn Report.waiting_list(self, waiting: [Exposure], gap: Gap) -> Text {
  if waiting.is_empty() { return "Nothing is waiting." }

  var rows: List<List<Text>> = [waiting_columns.map(column => Text(column.title)) + ["Can start"]]
  for index, exposure in waiting {
    rows.push([
      "{index + 1}",
      exposure.target.name,
      exposure.filter,
      "{exposure.count}",
      "{exposure.length}s",
      "{exposure.limit}",
      @stretches(exposure.start_times(@night, gap)),
    ])
  }

  "Waiting:\n" + unicode.format_table(rows, waiting_columns.map(column => column.align)).trim_end()
}

// Lists the times at which each target is under the limit.
pub fn Report.visibility(self, targets: [Target], limit: airmass.Limit) -> Text {
  var rows: List<List<Text>> = [["Target", "Under airmass {limit}"]]
  for target in targets {
    times = airmass.windows(limit, @night.track(target.j2000), @night.dawn)
    rows.push([target.name, @stretches(times)])
  }

  unicode.format_table(rows, []).trim_end()
}

fn label(index: Size, exposure: Exposure) -> Text {
  "{exposure.target.name}, as number {index + 1},"
}

fn Report.how_low(self, exposure: Exposure, second: Int) -> Text {
  match airmass.at(@night.track(exposure.target.j2000), second) {
    some(reached) => "at airmass {reached} at {@time(second)}"
    none => "below the horizon at {@time(second)}"
  }
}

pub fn Report.refusal(self, refusal: Refusal) -> Text {
  match refusal {
    :no_such_index(index) => "the sequence has no number {index + 1}."
    :past_twilight(index, exposure, end) =>
      "{label(index, exposure)} would run into twilight at {@time(@night.dawn)}. "
        + "The sequence would be {span(end - @night.dawn + 1)} too long."
    :too_low(index, exposure, second) =>
      "{label(index, exposure)} would be {@how_low(exposure, second)}. "
        + "It has to stay under {exposure.limit}."
  }
}
