// What Tab offers: a command's name, or the catalog's best matches for a target's.
import unicode
import extra/term_ui { Completions }
import ./catalog { Catalog }
import ./command { Verb }

const max_candidates = 20
const blank = ascii_set(" \t")

// Returns where the word after the one at `start` begins, or none if that one isn't finished.
fn next_word(text: Str, start: Size) -> Size? {
  length = try text[start..].find_in(blank)
  text.skip(start + length, blank)
}

// A name can have spaces, so it runs from here to the cursor.
fn target_start(text: Str, verb: Verb, operands_start: Size) -> Size? {
  match verb {
    :add | :want | :find => operands_start
    :insert => next_word(text, operands_start)
    :move | :delete | :unwant | :plan | :readout | :show | :export | :help | :quit => none
  }
}

// Whether the text has a whole name, and then a filter.
fn reaches_filter(catalog: Catalog, filters: [Text], typed: Str) -> Bool {
  words = unicode.words(typed)
  for i in 1..words.size {
    if filters.has(words[i]) and catalog.lookup(words[..i].join(" ")) is not none { return true }
  }

  false
}

spec fn all_begin(names: [Text], beginning: Str) -> Bool {
  every name in names { name.starts_with(beginning) }
}

fn shared_size(a: Str, b: Str) -> Size { a.bytes.common_prefix(b.bytes).size }

// Returns the first few names that are offered. The prompt fills in whatever those share beyond
// what was typed, so if that would rule out a match, the list ends with the match that shares the
// least.
fn shortlist(offered: [Text], matches: [Text], typed: Str) -> List<Text> {
  // The 20 is README.md's limit. It's written out so that a slip in `max_candidates` would break
  // this claim.
  claim result.size <= 20 and result.first() == offered.first()

  // Nothing that the prompt could fill in rules out a match.
  claim every beginning: Text {
    if not result.is_empty() and beginning.size > typed.size and all_begin(result, beginning) {
      all_begin(matches, beginning)
    }
  }

  var listed = copy offered.first_items(max_candidates)
  best = offered.first() else return listed
  odd_one = matches.min_by(name => shared_size(best, name)) else return listed
  certain = max(shared_size(best, odd_one), typed.size)
  if listed.all(name => shared_size(best, name) > certain) {
    listed.truncate(max_candidates - 1)
    listed.push(odd_one)
  }

  listed
}

pub fn complete(catalog: Catalog, filters: [Text], before_cursor: Str) -> Completions {
  // A paste can have several lines, each of which is a command.
  line_start = if before_cursor.find_last('\n') is some(at) { at + 1 } else { 0 }
  verb_start = before_cursor.skip(line_start, blank)
  operands_start = next_word(before_cursor, verb_start) else {
    verbs = Verb.all.filter(verb => verb.name.starts_with(before_cursor[verb_start..]))
    return Completions { start: verb_start, candidates: verbs.map(verb => "{verb.name} ") }
  }

  nothing = term_ui.no_completions(before_cursor)
  verb = Verb.from_name(before_cursor[verb_start..operands_start].trim()) else return nothing
  start = target_start(before_cursor, verb, operands_start) else return nothing
  typed = before_cursor[start..]
  matches = catalog.search(typed).map(target => "{target.name} ")

  // "M31 V" may still be the start of M31 V1, but no other name may replace the filter.
  has_filter = verb is not :find and reaches_filter(catalog, filters, typed)
  offered = matches.filter(name => {
    not has_filter or unicode.lower(name).starts_with(unicode.lower(typed))
  })

  Completions { start, candidates: shortlist(offered, matches, typed) }
}
