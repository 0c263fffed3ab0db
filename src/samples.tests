// Helpers for the tests of several modules.
import ./blocklist { Blocklist }
import ./catalog { Catalog }
import ./domain { Domain }
import ./families { Families, Threshold }
import ./follows { Follows }
import ./own_blocks { OwnBlocks }
import ./shortlist { Shortlist }
import ./shortlist_text
import ./verdict { SkipCause }

pub fn named(name: Str) -> Domain { Domain.parse(name) else panic("{name} isn't a domain") }

pub fn blocked_by(list: Blocklist) -> List<Text> { list.blocks.map((blocked, _) => blocked.name) }

pub fn skips_of(list: Blocklist) -> List<(Size, SkipCause)> {
  list.skipped.map(row => (row.line, row.cause))
}

// With so few labels, generated names often nest, and `b` and `ab` end in the same letter.
pub type Label = a | b | ab
pub type Labels = List<Label> where 1 <= it.size <= 3

// A name in the follows can't be one word.
pub type ServerLabels = List<Label> where 2 <= it.size <= 3

pub fn spelled(labels: [Label]) -> Text { labels.map(label => Text(label.name)).join(".") }

// The rule for covering, in terms of whole labels, as a check on the program's own.
pub fn is_under(server: [Label], block: [Label]) -> Bool { server.last_items(block.size) == block }

// The first two lists are one family, so there are three voices.
const small_lists = [
  ("alder.txt", "bad.example # spam\nspam.test # spam\nads.test\nbots.test\nrude.test"),
  ("birch.txt", "bad.example # spam\nspam.test # spam\nads.test\nbots.test\nrude.test\nloud.test"),
  ("cedar.csv", "domain,severity,comment\nbad.example,,threats\nloud.test,silence,\nh**d.test,,"),
  ("dogwood.txt", "eu.bad.example # bots"),
]

const small_follows = "bad.example,5\neu.bad.example,2\nnotbad.example,40\nloud.test,1\nok.org,1000"

// An empty text stands for no file.
pub fn own_blocks_of(text: Str) -> OwnBlocks {
  if text.is_empty() { return OwnBlocks.empty() }
  OwnBlocks { list: Blocklist.parse(own_blocks.label, text) }
}

pub fn catalog_of(
  lists: [(Str, Str)],
  follow_counts: Str,
  similarity: Threshold = 80,
  ours: Str = "",
) -> Catalog {
  parsed = lists.map(((name, text)) => Blocklist.parse(name, text))
  Catalog.new(Families.of(parsed, similarity), Follows.parse(follow_counts), own_blocks_of(ours))
}

pub fn small_catalog() -> Catalog { catalog_of(small_lists, small_follows) }

const list_a = """
  domain,severity
  bad.example,suspend
  eu.bad.example,suspend
  spam.test,suspend
  loud.test,silence
  big.social,suspend
  tk,suspend
  solo.example,suspend
  """

const list_b = """
  domain,severity
  bad.example,suspend
  notbad.example,suspend
  loud.test,silence
  big.social,suspend
  tk,suspend
  """

pub const own_rows = """
  domain,severity
  bad.example,suspend
  loud.test,silence
  spam.test,silence
  h*d.example,suspend
  mine.example,suspend
  """

// Three families, which agree on seven domains.
pub fn trial_catalog(
  ours: Str = "",
  follow_counts: Str = "big.social,40\ngood.example,10",
) -> Catalog {
  lists: List<(Str, Str)> = [
    ("A", list_a),
    ("copy", list_a),
    ("B", list_b),
    ("C", "bad.example\nnotbad.example\nspam.test"),
  ]
  catalog_of(lists, follow_counts, ours: ours)
}

pub const silencing_lists = [
  ("a", "domain,severity\nbad.example,silence\np.test,suspend"),
  ("b", "domain,severity\nbad.example,silence\neu.bad.example,suspend"),
]

// A and C are one family, with B between them. Both block eu.bad.example, and its ending too.
pub const nested_lists = [
  ("A", "bad.example # one\neu.bad.example # two"),
  ("B", "eu.bad.example # three\nz.example"),
  ("C", "bad.example # four\neu.bad.example # one"),
]

// What --csv prints for five domains whose reasons have odd spacing.
pub const exported = """
  #domain,#severity,#reject_media,#reject_reports,#public_comment,#obfuscate
  xn--mller-kva.de,suspend,false,false,差別,false
  bad.example,suspend,false,false,"Spam.  Lots of it,  daily",false
  eu.bad.example,suspend,false,false,"Spam.  Lots of it,  daily; raids",false
  loud.test,suspend,false,false,"the ""bots""",false
  tk,suspend,false,false,,false

  """

// Presses Space on each of the names in turn.
pub fn shortlist_of(catalog: Catalog, toggled: [Text]) -> Shortlist {
  var shortlist = Shortlist.new()
  for name in toggled { shortlist.toggle(named(name), catalog.follows) }
  shortlist
}

// Returns that shortlist in its plain form.
pub fn printed_for(catalog: Catalog, toggled: [Text]) -> Text {
  shortlist_text.report(shortlist_of(catalog, toggled), catalog)
}
