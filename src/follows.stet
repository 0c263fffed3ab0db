// Local follows by remote server, and how many of them a block would cut.
import csv
import ./domain { Domain, covers }

pub data Row { server: Domain, count: Size }

pub type Follows {
  pub readonly rows: List<Row> = [],
  pub readonly total: Int = 0,
  // The cost of every block that would cut anything, so that a whole screen can be sorted by it.
  lost_by_block: Map<Domain, Int> = Map(),
}
  claim @total == @rows.sum(row => row.count)
  claim every block: Domain { (@lost_by_block.get(block) else 0) == cut_by(@rows, block) }

pub spec fn cut_by(rows: [Row], block: Domain) -> Int {
  rows.sum(row => if covers(block, row.server) { row.count } else { 0 })
}

// Each row is counted once or not at all, however many of the blocks cover it.
pub spec fn cut_by_any(rows: [Row], blocks: Set<Domain>) -> Int {
  rows.sum(row => if is_cut(row, blocks) { row.count } else { 0 })
}

spec fn is_cut(row: Row, blocks: Set<Domain>) -> Bool {
  any block in blocks { covers(block, row.server) }
}

pub fn Follows.new() -> Follows { Follows {} }

// Returns false, and changes nothing, if the total would be too large for an Int.
pub fn Follows.add(edit self, row: Row) -> Bool {
  claim result == (old @total + row.count <= Int.max_value())
  claim @rows == if result { old @rows + [row] } else { old @rows }

  @total = @total.checked_add(row.count) else return false
  blocks = row.server.covering_blocks()
  for at, block in blocks {
    invariant every other: Domain {
      (@lost_by_block.get(other) else 0)
        == cut_by(@rows, other) + if blocks[..at].has(other) { row.count } else { 0 }
    }

    @lost_by_block.get_or_insert(block, 0) += row.count
  }

  @rows.push(row)
  true
}

pub fn Follows.lost_to(self, block: Domain) -> Int {
  claim result == cut_by(@rows, block)

  @lost_by_block.get(block) else 0
}

pub fn Follows.lost_to_all(self, blocks: Set<Domain>) -> Int {
  claim result == cut_by_any(@rows, blocks)
  claim 0 <= result <= @total

  @rows.sum(row => if row.server.covering_blocks().any(block => blocks.has(block)) {
    row.count
  } else {
    0
  })
}

// The harm that must never happen: a second block inside the first makes the loss look larger.
pub proof fn overlap_costs_nothing(
  follows: Follows,
  without: Set<Domain>,
  both: Set<Domain>,
  outer: Domain,
  inner: Domain,
) {
  require without.has(outer), covers(outer, inner)
  require every block: Domain { both.has(block) == (without.has(block) or block == inner) }
  claim follows.lost_to_all(both) == follows.lost_to_all(without)

  prove every row in follows.rows { is_cut(row, both) == is_cut(row, without) }
}

pub table Fault | message: LogLine {
  wrong_cells   | "expected a domain and a count, with a comma between them"
  bad_domain    | "that isn't a domain name"
  bad_count     | "the count has to be a whole number from 0 up"
  one_word      | "a server's name has a dot in it, and this is one word"
  too_many      | "there are too many follows to add up"
}

pub data BadRow { line: Size, fault: Fault }

pub BadRow is Shown {
  fn text(self) -> LogLine {
    hint: LogLine = if @line == 1 { " (if this is a header, write it as domain,count)" } else { "" }
    "line {@line}: {@fault.message}{hint}"
  }
}

// The file is probably an export that failed. A server with no follows can give just the header.
pub data NoRows {}

pub NoRows is Shown {
  fn text(self) -> LogLine {
    "no follows found: if there are none, write just the header domain,count"
  }
}

// Reads rows of `domain,count`, with or without a header. One bad row fails the whole file, since
// leaving it out would make a block look cheaper than it is.
pub fn Follows.parse(text: Str) -> Follows {
  // Each record after any header is a row, with its own domain and count.
  spec records = csv.table_of(csv.without_bom(text, true), ',')
  claim if succeeds { is_reading_of(result.rows, records) }

  // A failed export, or a row of totals, mustn't make blocks look cheap.
  claim if succeeds { records.size > 0 }
  claim if succeeds {
    every row in result.rows { row.server.name.has('.') }
  }

  var follows = Follows.new(), reader = csv.reader(text, ','), is_first = true
  spec var done = 0
  while reader.next() {
    invariant 0 <= done <= records.size and is_first == (done == 0)
    invariant csv.table_of(reader.remaining(), ',') == records[done..]
    invariant is_reading_of(follows.rows, records[..done])

    spec done += 1
    line = reader.line
    [name, number] = reader.row else fail BadRow { line, fault: :wrong_cells }
    if replace(edit is_first, false) and is_header(name, number) { continue }
    server = Domain.parse(name.trim()) else fail BadRow { line, fault: :bad_domain }
    count = parse_count(number.trim()) else fail BadRow { line, fault: :bad_count }
    if not server.name.has('.') { fail BadRow { line, fault: :one_word } }
    if not follows.add(Row { server, count }) { fail BadRow { line, fault: :too_many } }
  }

  if is_first { fail NoRows {} }
  follows
}

spec fn is_reading_of(rows: [Row], records: [List<List<u8>>]) -> Bool {
  headers = records.size - rows.size
  (headers == 0 or (headers == 1 and spells_header(records[0])))
    and every at, row in rows { spells_row(records[headers + at], row) }
}

spec fn spells_header(cells: [List<u8>]) -> Bool {
  cells.size == 2 and is_utf8(cells[0]) and is_utf8(cells[1]) and is_header(cells[0], cells[1])
}

spec fn spells_row(cells: [List<u8>], row: Row) -> Bool {
  cells.size == 2
    and is_utf8(cells[0].trim())
    and Domain.parse(cells[0].trim()) == row.server
    and cells[1].trim().parse_digits(10) == row.count
}

// A header is known by its first cell, since a bad row such as `localhost,many` has the same shape.
const server_words = ["domain", "host", "hostname", "instance", "name", "remote", "server"]

fn is_header(first: Str, second: Str) -> Bool {
  spaced = first.trim().trim_prefix("#").replace("_", " ").lower_ascii()
  not spaced.is_blank()
    and spaced.words().all(word => server_words.has(word))
    and not is_count(second.trim())
}

// Even one that's too large, so that its row is refused and not passed over.
fn is_count(text: Str) -> Bool {
  not text.is_empty() and text.bytes.all(byte => byte.is_digit())
}

fn parse_count(text: Str) -> Size? { Size.of(try text.parse_digits(10)) }
