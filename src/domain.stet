// Domain names, and which names a block covers.
import unicode
import ./punycode

// These limits come from the DNS.
const max_name_bytes = 253
const max_label_bytes = 63

const name_bytes = ascii_set("abcdefghijklmnopqrstuvwxyz0123456789-_.")

// A server's name or a domain ending, in its one spelling: lower-case ASCII, with no final dot.
pub type Domain { pub readonly name: Text }
  // So a name is safe to print, and is one word that can't start a comment.
  claim every byte in @name.bytes { is_name_byte(byte) }

pub spec fn is_name_byte(byte: u8) -> Bool { byte is 'a'..='z' | '0'..='9' | '-' | '_' | '.' }

// Accepts capitals, a final dot and international names. Returns none for anything that isn't a
// domain name, such as a URL or an IP address.
pub fn Domain.parse(text: Str) -> Domain? {
  // It's the name that was given, and no other. International names are only tested.
  claim if text.is_ascii() and result is some(parsed) {
    text.lower_ascii() == parsed.name or text.lower_ascii() == parsed.name + "."
  }

  bare = try normalized(text)
  if bare.size > max_name_bytes or not bare.bytes.all(b => name_bytes.has(b)) { return none }
  if not bare.split('.').all(label => 1 <= label.size <= max_label_bytes) { return none }
  if bare.split('.').last() is some(ending) and ending.bytes.all(b => b.is_digit()) { return none }
  Domain { name: bare }
}

// Spells a name as a Domain does, without checking that it's one.
pub fn normalized(text: Str) -> Text? {
  name = if text.is_ascii() { text.lower_ascii() } else { try ascii_spelling(text) }
  Text(name.trim_suffix("."))
}

// A server stores international names in Punycode, so a list's müller.de has to match
// xn--mller-kva.de among the follows. The spelling is a browser's (UTS 46).
fn ascii_spelling(text: Str) -> Text? {
  var folded = ""
  for char in text.chars {
    match char {
      // A browser keeps a joiner between some letters, and refuses it between others.
      '\u{200c}' | '\u{200d}' => return none
      // Folding would make these ss and σ, which are other domains.
      'ß' | 'ẞ' => folded.add("ß")
      'ς' => folded.add("ς")
      _ if Int(char) < 128 => folded.push_char(char.lower_ascii())
      _ if unicode.is_default_ignorable(char) => {}
      else => folded.add(unicode.fold_full(unicode.nfkc("{char}")))
    }
  }

  name = unicode.nfkc(folded).replace("。", ".")
  if name.char_count() > max_name_bytes + 1 { return none }
  if not name.split('.').all(has_only_name_characters) { return none }
  name.split('.').map(punycode.to_ascii).join(".")
}

// Rules out signs such as the • or █ in a name that's partly hidden. `parse` checks ASCII.
fn has_only_name_characters(label: Str) -> Bool {
  chars = label.replace("l·l", "ll").char_list()
  scripts = chars.filter(unicode.is_letter).map(unicode.script)

  // IDNA allows a few signs, such as the Catalan dot above, in their own languages (RFC 5892).
  chars.all(char => match char {
    '\u{375}' => scripts.has(:greek)
    '\u{5f3}' | '\u{5f4}' => scripts.has(:hebrew)
    '\u{30fb}' => scripts.any(script => script is :hiragana | :katakana | :han)
    '\u{6fd}' | '\u{6fe}' | '\u{f0b}' => true
    else => Int(char) < 128 or unicode.category(char).label[0] is 'L' | 'M' | 'N' or is_emoji(char)
  })
}

const emoji_ranges: List<Int> = unicode.property_ranges("Emoji") else panic("Unicode has emoji")

fn is_emoji(char: Char) -> Bool {
  emoji_ranges.chunks(2).any(range => range[0] <= Int(char) <= range[1])
}

// The rule for what a block covers: the same name, or one that ends in a dot and then that name.
pub spec fn covers(block: Domain, server: Domain) -> Bool {
  start = server.name.size - block.name.size
  start >= 0
    and server.name.bytes[start..] == block.name.bytes
    and (start == 0 or server.name.bytes[start - 1] == '.')
}

// Returns every block that covers this domain, from the domain itself out to its last ending.
pub fn Domain.covering_blocks(self) -> List<Domain> {
  claim every block: Domain { result.has(block) == covers(block, self) }
  claim every i in 0..result.size {
    every j in 0..i { result[j].name.size > result[i].name.size }
  }

  var blocks: List<Domain> = [self]
  for at, byte in @name.bytes {
    invariant every block: Domain {
      blocks.has(block) == (covers(block, self) and @name.size - block.name.size <= at)
    }

    if byte == '.' { blocks.push(Domain { name: @name[at + 1..] }) }
  }

  blocks
}

// The harm that must never happen: blocking bad.example reaches notbad.example, or one of its
// subdomains.
pub proof fn same_letters_are_not_enough(block: Domain, server: Domain, front: Str) {
  require server.name == front + block.name, front.size > 0, front[front.size - 1] != '.'
  claim not server.covering_blocks().has(block)
}

// Nor can a server escape a block by moving to a subdomain, however deep.
pub proof fn subdomains_never_escape(block: Domain, server: Domain, front: Str) {
  require server.name == front + "." + block.name
  claim server.covering_blocks().has(block)
}
