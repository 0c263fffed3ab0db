import ./blocklist { Blocklist }
import ./samples { blocked_by, skips_of }

test "a heading isn't a block of a whole ending, however its dots are written" {
  heading = each("Social.", "Social.\u{200b}", "Ｓocial。")
  list = Blocklist.parse("a.txt", "{heading}\nmüller。de")
  expect blocked_by(list) == ["xn--mller-kva.de"] and skips_of(list) == [(1, :bare_word)]
}

// Each is a list whose last row has {} for its name.
table Layout     | text: Str                                         | gives_severity: Bool {
  plain          | "first.example\n\{}"                              | false
  commented      | "first.example\n\{} # suspend"                    | false
  one_column     | "domain\nfirst.example\n\"\{}\""                  | false
  no_severities  | "domain,reason\nfirst.example,\n\{},suspend"      | false
  other_heading  | "domain,action\nfirst.example,\n\{},suspend"      | false
  empty_severity | "domain,severity\nfirst.example,suspend\n\{},"    | false
  blank_severity | "severity,domain\nsuspend,first.example\n , \{} " | false
  suspension     | "#domain,#severity\nfirst.example,\n\{},suspend"  | true
  silence        | "domain,severity\nfirst.example,\n\{},Silence"    | true
  limit          | "severity,domain\n,first.example\nlimit,\{}"      | true
}

fn Layout.with_row(self, name: Str) -> Blocklist {
  Blocklist.parse("a", @text.replace("\{}", name))
}

test "in any layout, a word blocks an ending only with a mark before it or a severity beside it" {
  layout = each(Layout.all)
  mark = each("", "*.", ".")
  (word, ending) =
    each(("tk", "tk"), ("Social.", "social"), ("Ｓocial。", "social"), ("рф", "xn--p1ai"))
  list = layout.with_row("{mark}{word}")
  if layout.gives_severity or not mark.is_empty() {
    expect blocked_by(list) == ["first.example", ending] and list.skipped.is_empty()
  } else {
    expect blocked_by(list) == ["first.example"]
    expect skips_of(list) == [(layout.text.lines().size, :bare_word)]
  }
}

// Labels that code might be tempted to drop or tidy, each as it's written and as it's stored.
table Part | written: Str | stored: Str {
  www      | "www"        | "www"
  capitals | "WWW2"       | "www2"
  mobile   | "m"          | "m"
  software | "mastodon"   | "mastodon"
  social   | "social"     | "social"
  company  | "co"         | "co"
  country  | "uk"         | "uk"
  scheme   | "http"       | "http"
  signs    | "_a--0-"     | "_a--0-"
  umlaut   | "Müller"     | "xn--mller-kva"
  sharp_s  | "faß"        | "xn--fa-hia"
  encoded  | "xn--p1ai"   | "xn--p1ai"
}

type Parts = List<Part> where 2 <= it.size <= 8

fn expect_blocks_only(written: Str, stored: Str) {
  for layout in Layout.all {
    for row in [Text(written), "*.{written}", ".{written}", "{written}."] {
      list = layout.with_row(row)
      expect blocked_by(list) == ["first.example", stored] and list.skipped.is_empty()
    }
  }
}

test "a row blocks just the name that it gives, whatever it begins or ends with" {
  part = each(Part.all)
  other = each(Part.software, :umlaut)
  expect_blocks_only("{part.written}.{other.written}.test", "{part.stored}.{other.stored}.test")
  expect_blocks_only("eu.{other.written}.{part.written}", "eu.{other.stored}.{part.stored}")
}

// Generated text leans toward the strings in the code, so it finds a label that gets special care.
test "a row blocks just the name that it gives, with any labels and any number of them" (
  parts: Parts,
  noise: Text,
  place: u8,
) {
  var written = parts.map(part => Text(part.written)), stored = parts.map(part => Text(part.stored))
  letters = noise.bytes.filter(byte => byte is 'a'..='z' | '0'..='9' | '-' | '_').first_items(63)
  if not letters.is_empty() {
    label = letters.utf8() else panic("it's ASCII")
    written.insert(place % parts.size, label)
    stored.insert(place % parts.size, label)
  }

  expect_blocks_only(written.join("."), stored.join("."))
}

test "a hidden name is never a block, wherever its * is" {
  (layout, name) = (each(Layout.all), each("www.bad.example", "eu.müller.de").char_list())
  for star in 0..name.size {
    var row = ""
    for at, char in name {
      row.push_char(if at == star { '*' } else { char })
    }

    list = layout.with_row(row)
    expect blocked_by(list) == ["first.example"] and list.skipped[0].cause is :partly_hidden
  }
}

test "a name that's blacked out or garbled is reported, and a Catalan one is blocked" {
  list = Blocklist.parse("a.txt", "b█d.example\nb●d.example\nm\u{fffd}ller.de\ncol·legi.cat")
  expect blocked_by(list) == ["xn--collegi-xma.cat"]
  expect skips_of(list) == [(1, :not_a_domain), (2, :not_a_domain), (3, :not_a_domain)]
}
