// What the moderator's own server already blocks. It's kept apart from the lists, and is no voice.
import ./blocklist { Blocklist }
import ./domain { Domain, covers }
import ./printable { Printable }

// What her server does to a domain, and her widest row that does it.
pub type Standing = unblocked | silenced(by_row: Domain) | suspended(by_row: Domain)

pub data OwnBlocks { list: Blocklist }

// Screen 4 shows this in place of the file's name.
pub const label = "(ours)"

pub fn OwnBlocks.empty() -> OwnBlocks {
  OwnBlocks { list: Blocklist { name: Printable.of(label) } }
}

pub fn OwnBlocks.standing(self, server: Domain) -> Standing {
  claim (result is :suspended(_)) == @suspends(server)
  claim (result is :unblocked) == not @blocks(server)
  claim if result is :suspended(widest) {
    covers(widest, server) and @list.has_suspension(widest) and every row, _ in @list.blocks {
      if covers(row, server) and @list.has_suspension(row) { row.name.size >= widest.name.size }
    }
  }

  claim if result is :silenced(widest) {
    covers(widest, server) and @list.blocks.has(widest) and every row, _ in @list.blocks {
      if covers(row, server) { row.name.size >= widest.name.size }
    }
  }

  covering = server.covering_blocks()
  if covering.last_where(row => @list.has_suspension(row)) is some(row) { return :suspended(row) }
  if covering.last_where(row => @list.blocks.has(row)) is some(row) { return :silenced(row) }
  :unblocked
}

pub spec fn OwnBlocks.blocks(self, server: Domain) -> Bool {
  any row, _ in @list.blocks { covers(row, server) }
}

pub spec fn OwnBlocks.suspends(self, server: Domain) -> Bool {
  any row, listings in @list.blocks {
    covers(row, server) and any listing in listings { not listing.is_silence }
  }
}
