// The shortlist as the CSV that Mastodon imports.
import csv
import parallel
import ./catalog { Catalog }
import ./domain { Domain }
import ./families { Families }
import ./printable { Printable }
import ./shortlist { Shortlist }

const header: List<Text> = [
  "#domain", "#severity", "#reject_media", "#reject_reports", "#public_comment", "#obfuscate",
]

pub fn report(bookmarked: Shortlist, known: Catalog) -> Text {
  if bookmarked.bookmarks.is_empty() { return "" }
  names = shortlist.names_of(bookmarked.sorted(known), known)
  comments = parallel.map(names, name => public_comment(known.families, name))
  var text = ""
  csv.add_exact_row(edit text, header, ',', line_ending: :lf)
  for at, name in names {
    csv.add_exact_row(
      edit text,
      [name.name, "suspend", "false", "false", comments[at].text, "false"],
      ',',
      line_ending: :lf,
    )
  }

  text
}

fn public_comment(families: Families, name: Domain) -> Printable {
  Printable.as_written(families.reasons_for(name).map(each => each.wording().text).join("; "))
}
