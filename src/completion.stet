// What Tab offers: a command's name, or the catalog's best matches for a target's.
import unicode
import extra/term_ui { Completions }
import ./catalog { Catalog }
import ./command { Verb }

const max_candidates = 20
const blank = ascii_set(" \t")

// Returns where the word after the one at `start` begins, or none if that one isn't finished.
fn next_word(text: Str, start: Size) -> Size? {
  length = try text[start..].find_in(blank)
  text.skip(start + length, blank)
}

// A name can have spaces, so it runs from here to the cursor.
fn target_start(text: Str, verb: Verb, operands_start: Size) -> Size? {
  match verb {
    :add | :find => operands_start
    :insert => next_word(text, operands_start)
    :move | :delete | :show | :export | :help | :quit => none
  }
}

// Whether the text has a whole name, and then a filter.
fn reaches_filter(catalog: Catalog, filters: [Text], typed: Str) -> Bool {
  words = unicode.words(typed)
  for i in 1..words.size {
    if filters.has(words[i]) and catalog.lookup(words[..i].join(" ")) is not none { return true }
  }

  false
}

pub fn complete(catalog: Catalog, filters: [Text], before_cursor: Str) -> Completions {
  // A paste can have several lines, each of which is a command.
  line_start = if before_cursor.find_last('\n') is some(at) { at + 1 } else { 0 }
  verb_start = before_cursor.skip(line_start, blank)
  operands_start = next_word(before_cursor, verb_start) else {
    verbs = Verb.all.filter(verb => verb.name.starts_with(before_cursor[verb_start..]))
    return Completions { start: verb_start, candidates: verbs.map(verb => "{verb.name} ") }
  }

  nothing = term_ui.no_completions(before_cursor)
  verb = Verb.from_name(before_cursor[verb_start..operands_start].trim()) else return nothing
  start = target_start(before_cursor, verb, operands_start) else return nothing
  typed = before_cursor[start..]
  var candidates = catalog.search(typed, max_candidates).map(target => "{target.name} ")

  // "M31 V" may still be the start of M31 V1, but no other name may replace the filter.
  if verb is not :find and reaches_filter(catalog, filters, typed) {
    candidates.retain(name => unicode.lower(name).starts_with(unicode.lower(typed)))
  }

  Completions { start, candidates }
}
