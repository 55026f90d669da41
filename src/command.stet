// The editor's commands, read from a typed line.
import time
import unicode
import ./airmass { Airmass }
import ./sequence { Count, Exposure, Gap, Length }

const exposure_usage = "TARGET FILTER COUNT LENGTH [under AIRMASS]"

pub table Verb | operands: Str        | purpose: Str {
  add          | exposure_usage       | "add an exposure at the end"
  insert       | "N {exposure_usage}" | "insert one before number N"
  move         | "N M"                | "make number N number M"
  delete       | "N"                  | "delete number N"
  want         | exposure_usage       | "put an exposure on the waiting list"
  unwant       | "N"                  | "take number N off the waiting list"
  plan         | ""                   | "fit what's waiting into the sequence"
  readout      | "SECONDS"            | "set the readout gap for the whole night"
  show         | ""                   | "print the sequence and what's waiting"
  export       | ""                   | "print them as add and want commands"
  find         | "[NAME]"             | "say when targets are up"
  help         | ""                   | "list the commands"
  quit         | ""                   | "leave the editor"
}

pub fn Verb.usage(self) -> Text { "{@name} {@operands}".trim_end() }

// An exposure as it was typed. Its target and filter haven't been looked up.
pub data Request { target: Text, filter: Text, count: Count, length: Length, limit: airmass.Limit? }

// The observer counts exposures from 1, and these are indexes from 0.
pub type Command =
  | add(Request)
  | insert(at: Size, Request)
  | move(from: Size, to: Size)
  | delete(at: Size)
  | want(Request)
  | unwant(at: Size)
  | plan
  | readout(Gap)
  | show
  | export
  | find(Text)
  | help
  | quit

pub type Mistake =
  | unknown_verb(Text)
  | usage(Verb)
  | bad_number(Text)
  | bad_count(Text)
  | bad_length(Text)
  | bad_limit(Text)
  | bad_gap(Text)

pub fn Mistake.message(self) -> Text {
  match self {
    :unknown_verb(word) => "there's no command '{word}'. Type help for a list."
    :usage(verb) => "expected {verb.usage()}"
    :bad_number(word) => "'{word}' isn't an exposure's number."
    :bad_count(word) => "'{word}' isn't a count from 1 to 86400."
    :bad_length(word) => "'{word}' isn't a length in whole seconds up to a day, such as 90 or 5m."
    :bad_limit(word) => "'{word}' isn't an airmass above 1, with up to three decimals."
    :bad_gap(word) => "'{word}' isn't a number of seconds from 0 to 86400, in plain digits."
  }
}

fn index(word: Str) -> Size {
  number = word.parse_digits(10) else fail Mistake.bad_number(word)
  Size.of(number - 1) else fail Mistake.bad_number(word)
}

fn count(word: Str) -> Count? { Count.of(try word.parse_digits(10)) }

fn length(word: Str) -> Length? {
  if word.parse_digits(10) is some(seconds) { return Length.of(seconds) }
  duration = try time.parse_duration(word)
  if duration != Duration.from_seconds(duration.seconds()) { return none }
  Length.of(duration.seconds())
}

fn limit(word: Str) -> airmass.Limit? { airmass.Limit.of(try Airmass.read(word)) }

fn gap(word: Str) -> Gap? { Gap.of(try word.parse_digits(10)) }

// This reads from the right, so that a target's name can have spaces without needing quotes.
fn request(verb: Verb, words: [Str]) -> Request {
  has_limit = words.size >= 2 and words[words.size - 2] == "under"
  end = if has_limit { words.size - 2 } else { words.size }
  if end < 4 { fail Mistake.usage(verb) }

  (count_word, length_word, last) = (words[end - 2], words[end - 1], words[words.size - 1])
  Request {
    target: words[..end - 3].join(" "),
    filter: words[end - 3],
    count: count(count_word) else fail Mistake.bad_count(count_word),
    length: length(length_word) else fail Mistake.bad_length(length_word),
    limit: if has_limit { limit(last) else fail Mistake.bad_limit(last) } else { none },
  }
}

// Returns none for a blank line, or a comment that begins with #.
pub fn parse(line: Str) -> Command? {
  words = unicode.words(line)
  first = try words.first()
  if first.starts_with("#") { return none }

  verb = Verb.from_name(first) else fail Mistake.unknown_verb(first)
  operands = words[1..]
  match (verb, operands) {
    (:add, _) => :add(request(verb, operands))
    (:insert, [at, ..]) => :insert(index(at), request(verb, operands[1..]))
    (:move, [from, to]) => :move(index(from), index(to))
    (:delete, [at]) => :delete(index(at))
    (:want, _) => :want(request(verb, operands))
    (:unwant, [at]) => :unwant(index(at))
    (:plan, []) => :plan
    (:readout, [seconds]) => :readout(gap(seconds) else fail Mistake.bad_gap(seconds))
    (:show, []) => :show
    (:export, []) => :export
    (:find, _) => :find(operands.join(" "))
    (:help, []) => :help
    (:quit, []) => :quit
    else => fail Mistake.usage(verb)
  }
}

// Returns the `add` or `want` line for this exposure.
pub fn line_for(verb: Verb, exposure: Exposure) -> Text {
  "{verb.name} {exposure.target.name} {exposure.filter} {exposure.count} {exposure.length} "
    + "under {exposure.limit}"
}
