fn spelling(text: Str) -> Text? { Domain.parse(text)?.name }

test spelling {
  "bad.example"          => "bad.example"
  "Bad.EXAMPLE."         => "bad.example"
  "example"              => "example"
  "my_host.4-x.example"  => "my_host.4-x.example"
  ""                     => none
  "."                    => none
  "bad..example"         => none
  "bad.example.."        => none
  "b*d.example"          => none
  "bad example"          => none
  "https://bad.example/" => none
  "bad.example:443"      => none
  "192.0.2.1"            => none
}

test "an international name has the same spelling however it's written" {
  written = each("müller.de", "MÜLLER.de.", "mu\u{308}ller。de", "XN--MLLER-KVA.de")
  expect spelling(written) == "xn--mller-kva.de"
  expect spelling("\u{200b}ｂａｄ.example") == "bad.example"
  expect spelling("😀.example") == "xn--e28h.example"
}

// A browser keeps the joiners in these, as xn--mgba3gch31f060k.com and xn--10cl1a0b660p.com.
test "a name with a joiner has to be written in Punycode" {
  expect spelling(each("نامه\u{200c}ای.com", "ශ්\u{200d}රී.com")) is none
  expect spelling("xn--mgba3gch31f060k.com") == "xn--mgba3gch31f060k.com"
}

test "capitals and variant letters are read as a browser reads them" {
  (written, spelled) = each(
    ("ᏣᎳᎩ.example", "xn--f9dt7l.example"),
    ("İstanbul.com", "xn--istanbul-o0e.com"),
    ("ꮳꮃꭹ.example", "xn--f9dt7l.example"),
    ("faß.de", "xn--fa-hia.de"),
    ("FAẞ.de", "xn--fa-hia.de"),
    ("οδός.gr", "xn--pxavk3b.gr"),
    ("ΟΔΌΣ.gr", "xn--pxavn9a.gr"),
    ("ᾠδή.gr", "xn--jxalo924z.gr"),
    ("\u{1c80}ода.ru", "xn--80adg3b.ru"),
    ("J\u{30c}.example", "xn--ska.example"),
    ("soft\u{ad}ware.example", "software.example"),
  )
  expect spelling(written) == spelled
}

test "an international name is refused for the same faults as any other" {
  expect spelling(each("mü*ler.de", "mü ler.de", "mü..de", "m•ller.de", "m\u{9b}.de")) is none
  expect spelling("ü".repeat(each(60, 100_000))) is none
}

// Each is the first and last code of a run of Unicode's signs that has no letter, digit or emoji.
table Signs     | first: u32 | last: u32 {
  dot_and_comma | 0xb6       | 0xb8
  bullets       | 0x2020     | 0x2023
  arrows        | 0x21ab     | 0x21ff
  mathematics   | 0x2200     | 0x22ff
  boxes         | 0x2500     | 0x25a9
  circles       | 0x25c1     | 0x25fa
  stars         | 0x2729     | 0x2732
  braille       | 0x2800     | 0x28ff
  hebrew_quotes | 0x5f3      | 0x5f4
  kana_bullet   | 0x30fb     | 0x30fb
  replacements  | 0xfffc     | 0xfffd
}

test "no sign that hides a letter or marks a row becomes part of a name" {
  signs = each(Signs.all)
  for code in signs.first..=signs.last {
    sign = Char.of(code) else panic("that's a character")
    expect spelling("b{sign}d.example") is none and spelling("{sign}bad.example") is none
  }
}

// IDNA allows these eight signs (RFC 5892, section 2.6). The spellings come from Python's idna.
test "every sign that a real name can have is accepted in its place" {
  (written, spelled) = each(
    ("col·legi.cat", "xn--collegi-xma.cat"),
    ("ア・イ.jp", "xn--ccke4x.jp"),
    ("\u{5d2}\u{5f3}\u{5d9}\u{5e8}\u{5e3}.il", "xn--6dbo4at7c.il"),
    ("\u{5e6}\u{5d4}\u{5f4}\u{5dc}.il", "xn--8dbq2a9c.il"),
    ("\u{375}α.gr", "xn--wva4j.gr"),
    ("བོད་ཡིག.example", "xn--nbd4itbt1dwfyc.example"),
    ("\u{6fd}\u{6fe}.pk", "xn--qmbc.pk"),
  )
  expect spelling(written) == spelled
}

test "a name may have the letters, marks and digits of other scripts, and emoji" {
  label = each(
    "пример",
    "हिन्दी",
    "ไทย",
    "\u{628}\u{661}",
    "한국",
    "〇",
    "コーヒー",
    "i❤\u{fe0f}u",
    "👍🏽",
    "☃",
  )
  expect spelling("{label}.example") is not none
}

test "a label has at most 63 bytes, and a name 253" {
  expect spelling("a".repeat(63)) is not none and spelling("a".repeat(64)) is none
  expect spelling("a.".repeat(126) + "a") is not none
  expect spelling("a.".repeat(126) + "aa") is none
}

test "a server is covered by its own name and by each of its endings" {
  server = Domain.parse("eu.notbad.example") else panic("that's a domain")
  names = server.covering_blocks().map(block => block.name)
  expect names == ["eu.notbad.example", "notbad.example", "example"]
}
