// One published blocklist, read from CSV or from plain text.
import ./domain { Domain }
import ./hidden { HiddenName }
import ./listing { Listing }
import ./list_rows { NoBlocks, Row, rows_of }
import ./printable { Printable }
import ./verdict { SkipCause, is_spelling_of }

pub data SkippedRow { line: Size, text: Printable, cause: SkipCause }

// The text in here is a stranger's, so all that can be shown has to be a Printable or a Domain.
pub data Blocklist {
  name: Printable,
  blocks: Map<Domain, Set<Listing>> = Map(),
  skipped: List<SkippedRow> = [],
  // The names in the rows that were skipped as partly hidden. They're only for comparing lists.
  hidden: Set<HiddenName> = Set(),
}

pub fn Blocklist.parse(name: Str, contents: Str) -> Blocklist {
  // No row is dropped in silence.
  claim if succeeds {
    rows_of(contents) returns rows and every row in rows { result.accounts_for(row) }
  }

  // Nor is any domain blocked that no row names.
  claim if succeeds {
    rows_of(contents) returns rows and every blocked, _ in result.blocks {
      any row in rows { is_spelling_of(row.name, blocked) }
    }
  }

  list = Blocklist.of(name, rows_of(contents))
  if list.blocks.is_empty() { fail NoBlocks {} }
  list
}

// Whether a row with this very name does more than silence it.
pub fn Blocklist.has_suspension(self, name: Domain) -> Bool {
  @blocks.get(name) is some(listings) and listings.any(each => not each.is_silence)
}

spec fn Blocklist.accounts_for(self, row: Row) -> Bool {
  match row.verdict {
    :block(blocked) => @blocks.get(blocked) is some(listings) and listings.has(row.listing)
    :skip(cause) => any skipped in @skipped { skipped.line == row.line and skipped.cause == cause }
  }
}

fn Blocklist.of(name: Str, rows: [Row]) -> Blocklist {
  claim every row in rows { result.accounts_for(row) }
  claim result.skipped.size == rows.count(row => row.verdict is :skip(_))

  // Nor is a block made up.
  claim every blocked, _ in result.blocks {
    any row in rows { row.verdict == :block(blocked) }
  }

  var list = Blocklist { name: Printable.of(name) }
  for row in rows {
    match row.verdict {
      :block(blocked) => list.blocks.get_or_insert(blocked, Set()).add(row.listing)
      :skip(cause) =>
        list.skipped.push(SkippedRow { line: row.line, text: Printable.of(row.name), cause })
    }

    if row.hidden_name() is some(hiding) { list.hidden.add(hiding) }
  }

  list
}
