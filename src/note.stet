// Reads past the note that begins each comment in a printed shortlist, such as
// "2 of 3 families (1 only silences), 412 follows lost". Its counts are private, and no reason.
import unicode
import ./domain { Domain }
import ./listing { reason_separator }

// Returns the reason in a plain line's comment, which is all of it unless it begins with a note.
pub fn reason_in(comment: Str) -> Text {
  reasons = after_note(unicode.trim(comment)) else return comment

  // Its reasons may in turn quote the comments of an earlier shortlist.
  reasons.split_text(reason_separator).filter_map(without_notes).join(reason_separator)
}

// Returns none if the reason has nothing but notes.
fn without_notes(reason: Str) -> Str? {
  var rest = reason
  while after_note(rest) is some(after) {
    if after.is_empty() { return none }
    rest = after
  }

  rest
}

// Returns what follows a note and its ": ", or none if the text doesn't begin with one.
fn after_note(text: Str) -> Str? {
  var rest = try after_count(text, [" of "])
  rest = try after_count(rest, [" family", " families"])
  rest = after_silences(rest) else rest
  rest = try after_count(try rest.strip_prefix(", "), [" follow lost", " follows lost"])
  rest = after_cover(rest) else rest
  if rest is "" | ":" { "" } else { rest.strip_prefix(": ") }
}

fn after_silences(text: Str) -> Str? {
  after_count(try text.strip_prefix(" ("), [" only silences)", " only silence)"])
}

fn after_cover(text: Str) -> Str? {
  (name, rest) = (try text.strip_prefix(" (already covered by ")).cut(')')
  if Domain.parse(name) is none { none } else { rest }
}

const number_bytes = ascii_set("0123456789,")

// Passes over a number, and then one of the phrases.
fn after_count(text: Str, phrases: [Str]) -> Str? {
  if not (try text.get(0)).is_digit() { return none }
  rest = text[text.skip(0, number_bytes)..]
  rest.strip_prefix(try phrases.first_where(phrase => rest.starts_with(phrase)))
}
