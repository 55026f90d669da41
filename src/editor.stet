// Carries out the observer's commands on one night's sequence and waiting list.
import unicode
import ./catalog { Catalog }
import ./command { Command, Request, Verb }
import ./plan
import ./report { Report }
import ./search { max_waiting }
import ./sequence { Edit, Exposure, Gap, Sequence, edited, fits }
import ./site { Site }
import ./sky

const max_suggestions = 3
const max_found = 20

pub type Editor {
  pub readonly site: Site,
  pub readonly catalog: Catalog,
  pub readonly sequence: Sequence,
  pub readonly waiting: List<Exposure>,  // The most important is first.
  report: Report,
}
  claim @waiting.size <= max_waiting
  // Whatever the gap has been changed to, `want` would take each again after `readout 0`.
  claim every exposure in @waiting { exposure.can_start(@sequence.night, 0) }
  claim is_for_site(@sequence, @site)
  // Times are printed for the night that was planned.
  claim identical(@report.night, @sequence.night)

// Whether the sequence was laid out by this site's place and twilight.
pub spec fn is_for_site(sequence: Sequence, site: Site) -> Bool {
  identical(sequence.night.place.latitude, site.latitude)
    and identical(sequence.night.place.longitude, site.longitude)
    and sequence.night.is_dark(site.twilight_degrees)
}

pub type Reply = text(Text) | nothing | quit
pub data Refused { reason: Text }

pub fn Editor.new(take site: Site, take catalog: Catalog, take sequence: Sequence) -> Editor {
  proved require is_for_site(sequence, site) and sequence.gap == site.readout_seconds
  claim result.sequence.gap == result.site.readout_seconds

  report = Report(sequence.night, site.clocks())
  Editor { site, catalog, sequence, waiting: [], report }
}

pub fn Editor.heading_and_lists(self) -> Text {
  "{@report.heading(@site.name)}\n{@sequence_and_anything_waiting()}"
}

pub fn Editor.is_empty(self) -> Bool { @sequence.slots.is_empty() and @waiting.is_empty() }

fn Editor.waiting_list(self) -> Text { @report.waiting_list(@waiting, @sequence.gap) }

// This has a line for the waiting list even if it's empty.
fn Editor.sequence_and_waiting_list(self) -> Text {
  "{@report.listing(@sequence)}\n{@waiting_list()}"
}

fn Editor.sequence_and_anything_waiting(self) -> Text {
  if @waiting.is_empty() { @report.listing(@sequence) } else { @sequence_and_waiting_list() }
}

fn Editor.help(self) -> Text {
  unicode.format_table(Verb.all.map(verb => [verb.usage(), Text(verb.purpose)]), [])
    + "A LENGTH is one frame's, such as 90 or 5m, and each readout takes {@sequence.gap}s.\n"
    + "The usual airmass limit is {@site.airmass_limit}. Filters: {@site.filters.join(" ")}"
}

fn Editor.unknown_target(self, name: Str) -> Refused {
  near = @catalog.search(name, max_suggestions).map(target => target.name)
  hint = if near.is_empty() { "" } else { " Did you mean {near.join(" or ")}?" }
  Refused { reason: "the catalog has no '{name}'.{hint}" }
}

// The exposure that was asked for, or none if the site has no such target or filter.
spec fn Editor.requested(self, request: Request) -> Exposure? {
  Request { target, filter, count, length, limit } = request
  if not @site.filters.any(known => known == filter) { return none }
  Exposure {
    target: try @catalog.lookup(target),
    filter,
    count,
    length,
    limit: limit else @site.airmass_limit,
  }
}

fn Editor.exposure(self, request: Request) -> Exposure {
  claim succeeds == (@requested(request) is not none)
  claim if succeeds {
    @requested(request) is some(exposure) and identical(result, exposure)
  }

  if not @site.filters.any(filter => filter == request.filter) {
    fail Refused {
      reason: "'{request.filter}' isn't one of the filters: {@site.filters.join(" ")}",
    }
  }

  Exposure {
    target: @catalog.lookup(request.target) else fail @unknown_target(request.target),
    filter: request.filter,
    count: request.count,
    length: request.length,
    limit: request.limit else @site.airmass_limit,
  }
}

fn Editor.find(self, typed: Str) -> Text {
  // One more than is shown tells whether there are others.
  found = @catalog.search(typed, max_found + 1)
  if found.is_empty() { return "Nothing in the catalog matches." }

  listing = @report.visibility(found.first_items(max_found), @site.airmass_limit)
  if found.size > max_found { "{listing}\nThere are more. Type more of the name." } else { listing }
}

// This goes by the gap that's in force, and not by what else is planned.
fn Editor.has_no_time_to_start(self, exposure: Exposure) -> Bool {
  claim result != exposure.can_start(@sequence.night, @sequence.gap)

  exposure.start_times(@sequence.night, @sequence.gap).is_empty()
}

// The waiting list that `want` leaves, or none if it's refused. The 16 is README.md's limit. It's
// written out so that a slip in `max_waiting` would break the claims that use this.
spec fn Editor.with_wanted(self, request: Request) -> [Exposure]? {
  exposure = try @requested(request)
  can_start = exposure.can_start(@sequence.night, @sequence.gap)
  if can_start and @waiting.size < 16 { @waiting + [exposure] } else { none }
}

// Replies with the waiting list.
fn Editor.want(edit self, request: Request) -> Text {
  claim identical(self, Editor { ..old self, waiting: @waiting })
  claim if (old self).with_wanted(request) is some(longer) {
    succeeds and identical(@waiting, longer) and result == @waiting_list()
  } else {
    fails and identical(self, old self)
  }

  exposure = @exposure(request)
  if @waiting.size >= max_waiting {
    fail Refused { reason: "the waiting list is full, with {max_waiting} exposures." }
  }

  if @has_no_time_to_start(exposure) {
    fail Refused {
      reason: "there's no time tonight at which {exposure.target.name} could start, "
        + "stay under {exposure.limit} and end before twilight.",
    }
  }

  proof sequence.can_start_with_no_gap(exposure, @sequence.night, @sequence.gap)
  @waiting.push(exposure)
  @waiting_list()
}

// Replies with the waiting list.
fn Editor.unwant(edit self, at: Size) -> Text {
  if at >= @waiting.size {
    fail Refused { reason: "the waiting list has no number {at + 1}." }
  }

  _ = @waiting.remove(at)
  @waiting_list()
}

// Replies with both lists.
fn Editor.plan(edit self) -> Text {
  made = plan.make(@sequence, @waiting) catch refusal { fail Refused { reason: refusal.message() } }
  @sequence = made.sequence
  @waiting = made.waiting
  @sequence_and_waiting_list()
}

// Even a shorter gap can be refused, since it pulls exposures to before their targets rise.
fn Editor.readout(edit self, gap: Gap) -> Text {
  @sequence = Sequence(@sequence.night, gap, @sequence.exposures()) catch refusal {
    fail Refused { reason: @report.refusal(refusal) }
  }

  @sequence_and_anything_waiting()
}

// Typed into a new editor, these lines make both lists again, with the same gap.
pub fn Editor.export(self) -> Text {
  set_gap = "readout {@sequence.gap}"
  adds = @sequence.exposures().map(exposure => command.line_for(:add, exposure))
  wants = @waiting.map(exposure => command.line_for(:want, exposure))

  lines = if @waiting.any(exposure => @has_no_time_to_start(exposure)) {
    // `want` would refuse such an exposure with this gap, but never with none. The sequence comes
    // last, since it may not be valid with none.
    why = "# The waiting list comes first, since some of it needs a shorter readout."
    [why, "readout 0"] + wants + [set_gap] + adds
  } else if @sequence.gap != @site.readout_seconds {
    [set_gap] + adds + wants
  } else {
    adds + wants
  }

  (["# {@report.heading(@site.name)}"] + lines).join("\n")
}

spec fn only_reads(wanted: Command) -> Bool { wanted is :show | :export | :find(_) | :help | :quit }

// The edit that was typed. It's none if the command isn't one, or names an unknown target or
// filter.
spec fn Editor.typed_edit(self, wanted: Command) -> Edit? {
  match wanted {
    :add(request) => :insert(@sequence.slots.size, try @requested(request))
    :insert(at, request) => :insert(at, try @requested(request))
    :move(from, to) => :move(from, to)
    :delete(at) => :delete(at)
    :want(_) | :unwant(_) | :plan | :readout(_) | :show | :export | :find(_) | :help | :quit => none
  }
}

// The waiting list that was asked for. It's none unless the command is a `want` or an `unwant` that
// can be carried out.
spec fn Editor.typed_waiting(self, wanted: Command) -> [Exposure]? {
  match wanted {
    :want(request) => @with_wanted(request)
    :unwant(at) if at < @waiting.size => @waiting.without(at)
    else => none
  }
}

// Runs one typed line, or fails with Refused.
pub fn Editor.run(edit self, line: Str) -> Reply {
  claim if fails { identical(self, old self) }
  claim identical(self, Editor { ..old self, sequence: @sequence, waiting: @waiting })
  claim identical(@sequence.night, old @sequence.night)
  claim @sequence.gap
    == if succeeds and command.parse(line) returns some(:readout(gap)) {
      gap
    } else {
      old @sequence.gap
    }

  claim if command.parse(line) fails _ { fails }
  claim if command.parse(line) returns none { succeeds and identical(self, old self) }
  claim if command.parse(line) returns some(wanted) {
    if only_reads(wanted) {
      succeeds and identical(self, old self)
    } else if (old self).typed_waiting(wanted) is some(waiting) {
      succeeds and identical(@waiting, waiting) and identical(@sequence, old @sequence)
    } else if wanted is :plan and plan.make(old @sequence, old @waiting) returns made {
      succeeds and identical(@sequence, made.sequence) and identical(@waiting, made.waiting)
    } else if wanted is :readout(gap) and fits(old @sequence.exposures(), @sequence.night, gap) {
      succeeds
        and identical(@sequence.exposures(), old @sequence.exposures())
        and identical(@waiting, old @waiting)
    } else if (old self).typed_edit(wanted) is some(change) and (old @sequence).allows(change) {
      succeeds
        and identical(@sequence.exposures(), edited(old @sequence.exposures(), change))
        and identical(@waiting, old @waiting)
    } else {
      fails
    }
  }

  // The tables that answer a change are of the lists as they now are.
  claim if command.parse(line) returns some(wanted) {
    if succeeds and not only_reads(wanted) {
      match wanted {
        :want(_) | :unwant(_) => result == :text(@waiting_list())
        :plan => result == :text(@sequence_and_waiting_list())
        :readout(_) => result == :text(@sequence_and_anything_waiting())
        else => result == :text(@report.listing(@sequence))
      }
    }
  }

  parsed = command.parse(line) catch mistake { fail Refused { reason: mistake.message() } }
  wanted = parsed else return :nothing
  change: Edit = match wanted {
    :add(request) => :insert(@sequence.slots.size, @exposure(request))
    :insert(at, request) => :insert(at, @exposure(request))
    :move(from, to) => :move(from, to)
    :delete(at) => :delete(at)
    :want(request) => return :text(@want(request))
    :unwant(at) => return :text(@unwant(at))
    :plan => return :text(@plan())
    :readout(gap) => return :text(@readout(gap))
    :show => return :text(@heading_and_lists())
    :export => return :text(@export())
    :find(typed) => return :text(@find(typed))
    :help => return :text(@help())
    :quit => return :quit
  }

  @sequence.apply(change) catch refusal { fail Refused { reason: @report.refusal(refusal) } }
  :text(@report.listing(@sequence))
}

// The shutter is never open in the site's twilight, whichever exposure and second it is.
pub proof fn never_in_twilight(editor: Editor, index: Size, second: Size) {
  require index < editor.sequence.slots.size
  require editor.sequence.slots[index].start <= second <= editor.sequence.slots[index].end
  claim sky.is_sun_below(
    editor.site.place(),
    editor.sequence.night.moment(second),
    editor.site.twilight_degrees,
  )
}
