// Which domain a row blocks, or why it's skipped.
import ./domain { Domain }

pub type Verdict = block(Domain) | skip(SkipCause)

pub table SkipCause | message: Str {
  partly_hidden     | "the name is partly hidden"
  not_a_domain      | "not a domain name"
  bare_word         | "a bare word (an ending needs *.)"
  no_action         | "its severity is noop"
  unknown_severity  | "its severity is unknown"
}

// The text is that domain's whole name, with at most a *. or a . before it.
pub spec fn is_spelling_of(text: Str, blocked: Domain) -> Bool {
  Domain.parse(text) == blocked
    or (text.strip_prefix("*.") is some(rest) and Domain.parse(rest) == blocked)
    or (text.strip_prefix(".") is some(after) and Domain.parse(after) == blocked)
}

// The harm that must never happen: a partly hidden name counts as a block.
pub proof fn hidden_name_is_no_block(text: Str, star: Size, blocked: Domain) {
  require text.is_ascii(), star < text.size, text[star] == '*'
  require star > 0 or not text.starts_with("*.")
  claim not is_spelling_of(text, blocked)
}

// Every block covers subdomains, so *.bad.example and .bad.example are read as bad.example.
pub fn unmarked(name: Str) -> Str { name.strip_prefix("*.") else name.trim_prefix(".") }

// `severity` is in lower case, and is empty if the row gives none.
pub fn verdict_on(name: Str, severity: Str) -> Verdict {
  if severity == "noop" { return :skip(:no_action) }
  if severity is not "" | "suspend" | "silence" | "limit" { return :skip(:unknown_severity) }
  bare = unmarked(name)
  blocked =
    Domain.parse(bare) else return :skip(if bare.has('*') { :partly_hidden } else { :not_a_domain })

  // A heading such as "Social" mustn't become a block of every server under .social.
  is_marked = bare.size < name.size
  if blocked.name.has('.') or is_marked or not severity.is_empty() {
    :block(blocked)
  } else {
    :skip(:bare_word)
  }
}
