import ./samples { Labels, ServerLabels, is_under, named, spelled }

const sample =
  "domain,follows\r\nbad.example,5\r\neu.bad.example, 2\r\nnotbad.example,40\r\nBAD.example.,1\r\n"

test "a block cuts its subdomains' follows, and not a look-alike's" {
  follows = Follows.parse(sample)
  expect follows.total == 48
  expect follows.lost_to(named("bad.example")) == 8
  expect follows.lost_to(named("eu.bad.example")) == 2
  expect follows.lost_to(named("example")) == 48
  expect follows.lost_to(named("ad.example")) == 0
}

test "overlapping blocks count each follow once" {
  blocks = Set.of([named("bad.example"), named("eu.bad.example")])
  expect Follows.parse(sample).lost_to_all(blocks) == 8
}

test "the header is optional, and so are the rows, but not both" {
  expect Follows.parse("\u{feff}bad.example,5").total == 5
  expect Follows.parse("instance,count\n").rows.is_empty()
  expect Follows.parse("") fails NoRows {}
}

test "a name of one word is refused wherever it is, however it's written" {
  name = each("total", "localhost", " Total. ", "合計", "ｓｕｍ。")
  expect Follows.parse("{name},5\na.example,1") fails BadRow { line: 1, fault: :one_word }
  expect Follows.parse("a.example,1\n{name},5") fails BadRow { line: 2, fault: :one_word }
}

test "a header is known by its words" {
  first = each("domain", "#Domain", "instance", "Remote server", " host_name")
  second = each("count", "follows", "Followers", " local follows", "follow_count")
  expect Follows.parse("{first},{second}\nbad.example,5").total == 5
}

test "after a word for a server, any heading but a count makes a header" (
  heading: Text,
  count: u32,
  rows: List<(ServerLabels, u8)>,
) {
  first = each("domain", "#Host", "Remote instance", " server_name", "hostname")
  second = each(heading, "{count}", " {count} ", "{count}{heading}", "-{count}")
  var writer = csv.Writer.for_programs(',')
  writer.write_row([first, second])
  for (server, n) in rows { writer.write_row([spelled(server), "{n}"]) }
  text = writer.take_text()
  digits = second.trim().bytes
  if not digits.is_empty() and digits.all(byte => byte is '0'..='9') {
    expect Follows.parse(text) fails BadRow { line: 1, .. }
  } else {
    expect Follows.parse(text).rows.map(row => (row.server.name, Int(row.count)))
      == rows.map(((server, n)) => (spelled(server), Int(n)))
  }
}

test "a bad first row isn't taken for a header" {
  row = each("localhost,many", "localhost,", "localhost,count", "server,99999999999999999999")
  expect Follows.parse("{row}\na.example,1") fails BadRow { line: 1, fault: :bad_count }
  unnamed = each("bad example,", "bad server,follows", ",count", ",", "müller。de x,count")
  expect Follows.parse("{unnamed}\na.example,1") fails BadRow { line: 1, fault: :bad_domain }
}

test "a bad row fails the file, and says where it is" {
  expect Follows.parse("a.example,1\n\nb.example") fails BadRow { line: 3, fault: :wrong_cells }
  expect Follows.parse("a.example,1,200") fails BadRow { line: 1, fault: :wrong_cells }
  expect Follows.parse("a example,1") fails BadRow { line: 1, fault: :bad_domain }
  expect Follows.parse("a.example,1\ndomain,count") fails BadRow { line: 2, fault: :bad_count }
  count = each("", "many", "-1", "1.5", "99999999999999999999")
  expect Follows.parse("a.example,{count}") fails BadRow { line: 1, fault: :bad_count }
}

fn fault_in(text: Str) -> Fault? {
  _ = Follows.parse(text) catch BadRow(bad) { return bad.fault }
  none
}

test "a row that isn't a header is judged alike at the top of the file and further down" {
  name = each("a.example", "localhost", "my-server", "bad example", "", "192.0.2.1")
  count = each("5", "many", "", " ", "-", "n/a", "5 follows")
  expect fault_in("{name},{count}\nb.example,1") == fault_in("b.example,1\n{name},{count}")
}

test "a bare carriage return is refused, and doesn't hide a row" {
  text = each("a.example,1\rb.example,2\r", "domain,count\ra.example,1\nb.example,2")
  expect Follows.parse(text) fails csv.ParseError { kind: :bare_cr, .. }
}

test "a total that's too large is refused" {
  text = "a.example,{1 << 56}\n".repeat(128)
  expect Follows.parse(text) fails BadRow { line: 128, fault: :too_many }
}

test "losses agree with a count by whole labels" (
  rows: List<(ServerLabels, u8)>,
  blocks: List<Labels>,
) {
  lines = rows.map(((server, count)) => "\n{spelled(server)},{count}")
  follows = Follows.parse("domain,count{lines.join("")}")
  lost = rows.filter(((server, _)) => blocks.any(block => is_under(server, block)))
  expect follows.lost_to_all(Set.of(blocks.map(block => named(spelled(block)))))
    == lost.sum(((_, count)) => Int(count))
}
