fn spelling(text: Str) -> Text? { Domain.parse(text)?.name }

test spelling {
  "bad.example"          => "bad.example"
  "Bad.EXAMPLE."         => "bad.example"
  "example"              => "example"
  "my_host.4-x.example"  => "my_host.4-x.example"
  ""                     => none
  "."                    => none
  "bad..example"         => none
  "bad.example.."        => none
  "b*d.example"          => none
  "bad example"          => none
  "https://bad.example/" => none
  "bad.example:443"      => none
  "192.0.2.1"            => none
}

test "an international name has the same spelling however it's written" {
  written = each("müller.de", "MÜLLER.de.", "mu\u{308}ller。de", "XN--MLLER-KVA.de")
  expect spelling(written) == "xn--mller-kva.de"
  expect spelling("\u{200b}ｂａｄ.example") == "bad.example"
  expect spelling("😀.example") == "xn--e28h.example"
}

test "an international name is refused for the same faults as any other" {
  expect spelling(each("mü*ler.de", "mü ler.de", "mü..de", "m•ller.de", "m\u{9b}.de")) is none
  expect spelling("ü".repeat(each(60, 100_000))) is none
}

test "a label has at most 63 bytes, and a name 253" {
  expect spelling("a".repeat(63)) is not none and spelling("a".repeat(64)) is none
  expect spelling("a.".repeat(126) + "a") is not none
  expect spelling("a.".repeat(126) + "aa") is none
}

test "a server is covered by its own name and by each of its endings" {
  server = Domain.parse("eu.notbad.example") else panic("that's a domain")
  names = server.covering_blocks().map(block => block.name)
  expect names == ["eu.notbad.example", "notbad.example", "example"]
}
