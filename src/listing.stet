// What one row of a list says about a domain.
import unicode
import ./printable { Printable }

// This goes between reasons wherever several are given as one text.
pub const reason_separator = "; "

// A silence hides a server's posts without suspending it.
pub data Listing {
  reason: Printable,
  // The reason as it was written. Most need no tidying, and those aren't stored twice.
  untidied: Printable? = none,
  is_silence: Bool = false,
}

pub fn Listing.of(text: Str, is_silence: Bool) -> Listing {
  written = unicode.trim(text)
  reason = Printable.of(written)
  if reason.text == written { return Listing { reason, is_silence } }
  Listing { reason, untidied: Printable.as_written(written), is_silence }
}

// The reason in its list's own words and spacing, for quoting.
pub fn Listing.wording(self) -> read Printable { @untidied else @reason }
