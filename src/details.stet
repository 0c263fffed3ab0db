// The panel about the selected domain: its support, its cost and the reasons given.
import extra/term_ui as ui
import extra/tui { Run, Style }
import ./catalog { Catalog, Entry }
import ./domain { Domain }
import ./reasons { Mention, mentions_of }
import ./shortlist { Shortlist }

const done_already = Style { color: :green }

pub fn show(catalog: Catalog, shortlist: Shortlist, entry: Entry) {
  name = entry.domain.name
  ui.panel("{name} (Tab to scroll)", height: :percent(40), () => {
    ui.text(summary(catalog, entry), style: Style { bold: true })
    match catalog.ours.standing(entry.domain) {
      :unblocked => {}
      :silenced(row) => ui.text("Already silenced here, by {row.name}.", style: done_already)
      :suspended(row) => ui.text("Already suspended here, by {row.name}.", style: done_already)
    }

    if shortlist.wider_bookmark(entry.domain) is some(wider) {
      ui.text("Already covered by your bookmark of {wider.name}.", style: done_already)
    }

    // It's named after the domain, so that each one starts at the top.
    ui.scroll("reasons for {name}", () => {
      for family, mentions in mentions_of(catalog.families, entry.domain) {
        if not mentions.is_empty() { family_reasons(catalog, family, mentions, entry.domain) }
      }
    })
  })
}

fn summary(catalog: Catalog, entry: Entry) -> Text {
  support = catalog.support_of(entry).in_words()
  follows = catalog.follows.total.with_noun("follow", "follows")
  "Blocked by {support}. A block would cut {entry.lost.with_commas()} of {follows}."
}

// Lists that say the same thing share a line, however they spaced it.
fn family_reasons(catalog: Catalog, family: Int, mentions: [Mention], server: Domain) {
  ui.row(gap: 2, () => {
    ui.label("Family {family + 1}", style: Style { color: :cyan })
    ui.column(width: :fill, () => {
      for _, alike in mentions.group_by(as_shown) {
        var lists = alike.map(mention => mention.list)
        lists.dedup()
        names = lists.map(list => catalog.families.lists[list].name.text).join(", ")
        reason = alike[0].listing.reason.text
        ui.styled_text([
          Run { text: "{names}{qualifiers(alike[0], server)}: ", style: Style { dim: true } },
          Run {
            text: if reason.is_empty() { "no reason given" } else { reason },
            style: Style { italic: reason.is_empty() },
          },
        ])
      }
    })
  })
}

fn as_shown(mention: Mention) -> (Str, Str, Bool) {
  (mention.block.name, mention.listing.reason.text, mention.listing.is_silence)
}

fn qualifiers(mention: Mention, server: Domain) -> Text {
  var text = ""
  if mention.block != server { text.add(" (via {mention.block.name})") }
  if mention.listing.is_silence { text.add(" (silence only)") }
  text
}
