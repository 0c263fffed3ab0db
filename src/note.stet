// Writes and reads the note that begins each comment in a printed shortlist, such as
// "2 of 3 families (1 only silences), 412 follows lost". Its counts are private, and no reason.
import unicode
import ./domain { Domain }
import ./listing { reason_separator }

pub data Support { voices: Int, family_count: Int, only_silencing: Int }
pub data Note { support: Support, lost: Int, covered_by: Domain? }

// The writer and the reader share these words. Shortlists that were printed earlier have them too.
data Phrase { one: Str, many: Str }

const families = Phrase { one: "family", many: "families" }
const silences = Phrase { one: "only silences", many: "only silence" }
const follows_lost = Phrase { one: "follow lost", many: "follows lost" }
const covered = " (already covered by "

fn counted(count: Int, phrase: Phrase) -> Text { count.with_noun(phrase.one, phrase.many) }

// As in "2 of 3 families (1 only silences)". The details say this too.
pub fn Support.in_words(self) -> Text {
  count = "{@voices} of {counted(@family_count, families)}"
  if @only_silencing == 0 { count } else { "{count} ({counted(@only_silencing, silences)})" }
}

// Returns a line's whole comment, which `reason_in` reads.
pub fn Note.before(self, reasons: Str) -> Text {
  var text = "{@support.in_words()}, {counted(@lost, follows_lost)}"
  if @covered_by is some(wider) { text.add("{covered}{wider.name})") }
  if not reasons.is_empty() { text.add(": {reasons}") }
  text
}

// Returns the reason in a plain line's comment, which is all of it unless it begins with a note.
pub fn reason_in(comment: Str) -> Text {
  reasons = after_note(unicode.trim(comment)) else return comment

  // Its reasons may in turn quote the comments of an earlier shortlist.
  reasons.split_text(reason_separator).filter_map(without_notes).join(reason_separator)
}

// Returns none if the reason has nothing but notes.
fn without_notes(reason: Str) -> Str? {
  var rest = reason
  while after_note(rest) is some(after) {
    if after.is_empty() { return none }
    rest = after
  }

  rest
}

// Returns what follows a note and its ": ", or none if the text doesn't begin with one.
fn after_note(text: Str) -> Str? {
  var rest = try (try after_number(text)).strip_prefix(" of ")
  rest = try after_count(rest, families)
  rest = after_silences(rest) else rest
  rest = try after_count(try rest.strip_prefix(", "), follows_lost)
  rest = after_cover(rest) else rest
  if rest is "" | ":" { "" } else { rest.strip_prefix(": ") }
}

fn after_silences(text: Str) -> Str? {
  rest = try after_count(try text.strip_prefix(" ("), silences)
  rest.strip_prefix(")")
}

fn after_cover(text: Str) -> Str? {
  (name, rest) = (try text.strip_prefix(covered)).cut(')')
  if Domain.parse(name) is none { none } else { rest }
}

// Either form of the phrase will do, whatever the number.
fn after_count(text: Str, phrase: Phrase) -> Str? {
  rest = try (try after_number(text)).strip_prefix(" ")
  rest.strip_prefix(phrase.one) else rest.strip_prefix(phrase.many)
}

const number_bytes = ascii_set("0123456789,")

fn after_number(text: Str) -> Str? {
  if (try text.get(0)).is_digit() { text[text.skip(0, number_bytes)..] } else { none }
}
