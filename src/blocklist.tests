import csv
import ./samples { blocked_by, named, skips_of }

const mastodon_export = """
  #domain,#severity,#reject_media,#reject_reports,#public_comment,#obfuscate
  Bad.Example,suspend,false,false,"spam, and
  more spam",false
  loud.example,silence,true,false,,false
  fine.example,noop,true,false,large files,false
  hi**en.example,suspend,false,false,threats,true
  odd.example,frown,false,false,,false
  tk,suspend,false,false,,false
  """

test "Mastodon's export is read, and each row that isn't a block is reported" {
  list = Blocklist.parse("a.csv", mastodon_export)
  expect blocked_by(list) == ["bad.example", "loud.example", "tk"]
  reason = Printable.of("spam, and more spam")
  expect list.blocks[named("bad.example")].keys() == [Listing { reason, untidied: reason }]
  expect list.blocks[named("loud.example")].keys()
    == [Listing { reason: Printable.of(""), is_silence: true }]
  expect skips_of(list) == [(5, :no_action), (6, :partly_hidden), (7, :unknown_severity)]
}

test "other CSV needs only a domain column, wherever it is" {
  list =
    Blocklist.parse("a.csv", "\u{feff}\r\nReason,\"Domain\",comment\r\nspam, bad.example,bots\r\n")
  expect list.blocks[named("bad.example")].keys()
    == [Listing { reason: Printable.of("bots; spam") }]
}

test "a severity is read in any case, and limit is a silence" {
  (severity, is_silence) =
    each(("limit", true), (" Silence ", true), ("SUSPEND", false), ("", false))
  list = Blocklist.parse("a.csv", "domain,severity\nbad.example,{severity}")
  expect list.blocks[named("bad.example")].map(each => each.is_silence) == [is_silence]
}

test "reasons come from four columns, and a private comment isn't one" {
  text = "domain,reasons,private_comment,reason,comment,public_comment\nbad.example,4,x,3,\" \",1"
  expect Blocklist.parse("a.csv", text).blocks[named("bad.example")].keys()[0].reason.text
    == "1; 3; 4"
}

test "a reason's wording is kept too, less the spaces around it" {
  (text, wording) = each(
    ("bad.example #  a  b\u{a0}c \u{3000}\r\n", "a  b\u{a0}c"),
    ("bad.example # a b c ", "a b c"),
    ("domain,reason\nbad.example,\"\n a  b\r\nc\t\"", "a  b c"),
  )
  [listing] = Blocklist.parse("a", text).blocks[named("bad.example")].keys() else panic("one row")
  expect listing.reason.text == "a b c" and listing.wording().text == wording
}

test "each reason column keeps its own wording" {
  list = Blocklist.parse("a.csv", "domain,reason,comment\nbad.example, c  d , a  b ")
  expect list.blocks[named("bad.example")].map(each => each.wording().text) == ["a  b; c  d"]
}

test "a shortlist's note is dropped from a plain line's reason, and not from one in CSV" {
  comment = "1 of 2 families (1 only silences), 7 follows lost: a  b"
  plain = Blocklist.parse("a.txt", "bad.example # {comment}").blocks[named("bad.example")]
  expect plain.map(each => (each.wording().text, each.is_silence)) == [("a  b", false)]
  list = Blocklist.parse("a.csv", "domain,reason\nbad.example,\"{comment}\"")
  expect list.blocks[named("bad.example")].map(each => each.wording().text) == [comment]
}

const plain_text = """
  # Columns: reason, domain
  Social

  bad.example  # spam, #bots
  *.wild.example
  .tk
  https://odd.example/about
  BAD.example. # threats
  bad.example # threats
  """

test "plain text has a domain on each line, and perhaps a reason" {
  list = Blocklist.parse("a.txt", plain_text)
  expect blocked_by(list) == ["bad.example", "wild.example", "tk"]
  expect list.blocks[named("bad.example")].map(each => each.reason.text)
    == ["spam, #bots", "threats"]
  expect skips_of(list) == [(2, :bare_word), (7, :not_a_domain)]
}

test "a file with no blocks is refused" {
  text = each("", "# nothing yet\n", "domain,reason\n", "<html>Not found</html>", `[{"a":1}]`)
  expect Blocklist.parse("a", text) fails NoBlocks {}
}

test "broken CSV is refused, with its line" {
  text = "domain,reason\na.example,spam\nb.example,spam,bots\n"
  expect Blocklist.parse("a.csv", text) fails csv.ParseError { line: 3, .. }
}

test "a stranger's CSV keeps no control characters or line breaks" (noise: Text) {
  hostile = "\x1b[2J\n\r\u{9b}\u{202e}{noise}"
  var writer = csv.Writer.for_programs(',')
  writer.write_row(["domain", "reason"])
  writer.write_row(["bad.example", hostile])
  writer.write_row([hostile, ""])
  list = Blocklist.parse(hostile, writer.take_text())
  for text in [
    list.name,
    list.blocks[named("bad.example")].keys()[0].reason,
    list.blocks[named("bad.example")].keys()[0].wording(),
    list.skipped[0].text,
  ] {
    expect not text.text.char_list().any(char => char.is_unsafe_to_print() or char == '\n')
  }
}

test "a stranger's plain text keeps no control characters, in a reason or a skipped row" (
  noise: Text,
) {
  hostile = "\x1b]0;title\x07\x00\x08\t\x7f\u{9b}\u{202e}{noise}"
  list = Blocklist.parse(hostile, "bad.example # {hostile}\n{hostile}")
  expect list.blocks[named("bad.example")].keys()[0].reason.text.contains("]0;title")
  expect list.skipped.any(row => row.text.text.contains("]0;title"))
  reasons = list.blocks.values()
    .flat_map(listings => listings.keys())
    .flat_map(listing => [listing.reason, listing.wording()])
  for each in reasons + list.skipped.map(row => row.text) + [list.name] {
    expect not each.text.char_list().any(char => char.is_unsafe_to_print())
  }
}
