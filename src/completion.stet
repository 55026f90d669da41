// What Tab offers: a command's name, or the catalog's best matches for a target's.
import extra/term_ui { Completions }
import ./catalog { Catalog }
import ./command { Verb }

const max_candidates = 20
const blank = ascii_set(" \t")

// Returns where the word after the one at `start` begins, or none if that one isn't finished.
fn next_word(text: Str, start: Size) -> Size? {
  length = try text[start..].find_in(blank)
  text.skip(start + length, blank)
}

// A name can have spaces, so it runs from here to the cursor.
fn target_start(text: Str, verb: Verb, operands_start: Size) -> Size? {
  match verb {
    :add | :find => operands_start
    :insert => next_word(text, operands_start)
    :move | :delete | :show | :export | :help | :quit => none
  }
}

pub fn complete(catalog: Catalog, before_cursor: Str) -> Completions {
  // A paste can have several lines, each of which is a command.
  line_start = if before_cursor.find_last('\n') is some(at) { at + 1 } else { 0 }
  verb_start = before_cursor.skip(line_start, blank)
  operands_start = next_word(before_cursor, verb_start) else {
    verbs = Verb.all.filter(verb => verb.name.starts_with(before_cursor[verb_start..]))
    return Completions { start: verb_start, candidates: verbs.map(verb => "{verb.name} ") }
  }

  nothing = term_ui.no_completions(before_cursor)
  verb = Verb.from_name(before_cursor[verb_start..operands_start].trim()) else return nothing
  start = target_start(before_cursor, verb, operands_start) else return nothing
  found = catalog.search(before_cursor[start..], max_candidates)
  Completions { start, candidates: found.map(target => "{target.name} ") }
}
