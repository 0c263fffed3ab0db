# Notes

## Rules that must always hold
1. Lists in one family count as a single voice, in the count of silences too.
2. Near-identical lists are always in one family, and lists that no chain of near-identical ones
   links are never in one.
3. Blocking a domain covers its subdomains, and never an unrelated name that merely ends in the
   same letters.
4. Overlapping blocks count each lost follow once, and no lost follow goes uncounted.
5. The shortlist that's printed has exactly the domains that I bookmarked, as CSV too.
6. No file that I name, and no row of one, is dropped without my being told.
7. A stranger's list can't send commands to my terminal, or add a line to my shortlist.
8. A partly hidden name never counts as a block.
9. A row blocks exactly the domain that it names, or I'm told that it was skipped.
10. My own blocks are never a voice. The families, every support and every count of follows are the
    same with `--ours` as without.
11. Screen 5 has every candidate once, and nothing else.
12. `a` never adds to the follows lost, and neither `a` nor `u` removes a bookmark that I made with
    Space.
13. Given back as a list, the CSV blocks exactly the domains that I bookmarked, and no row is skipped.
14. When I load a printed shortlist as a list, none of its counts reaches the CSV.

## Other rules
These are the ones that SPEC.md and README.md don't give.

### Names
- Capitals and a final dot don't matter in a name. A URL, an IP address or a name with a port isn't
  a domain name.
- An international name is shown in Punycode, and is spelled by UTS 46, in which `ß` and `ς` are kept
  and `İ` isn't a capital `i`. It may have the few signs that IDNA allows, as in `col·legi.cat`.
  Invisible characters other than the two joiners are dropped, even direction marks, which a browser
  would refuse.
- `*.bad.example` and `.bad.example` are read as a block of bad.example itself. A whole ending has to
  be written that way, as `*.tk` or `.tk`, so that a heading isn't taken for a block. A bare `tk` is
  skipped, unless it's in a CSV row that gives a severity.
- A hidden name is matched only if screen 4 calls it partly hidden, so not if its severity is `noop`.
  It's spelled as any name is, less a leading `*.` or `.`, so `xn--ml**r-kva.de` and `mü**er.de` fit
  müller.de. With no dot, as in `t*`, it can fit a whole ending that a list blocks.

### Lists
- A list's header is the first line that can be one, even a comment such as `#Columns,domain`. A line
  can be one if it names a `domain` column. But it can't if it begins with `#` and a space, has a word
  like `bad.example`, or is a lone `domain` or `#domain` with a `#` further down. Nor can it in a list
  of domains whose commas are all in comments. Only blank lines and comments, which may be indented,
  can come before it. With no header, the list is plain text.
- A line of plain text, or one above a header, ends at any of Unicode's line breaks, such as a bare
  carriage return. In CSV, a bare carriage return outside quotes is malformed.
- One or two byte-order marks at the start of a list are dropped, and so is one before its header.
- A row whose `severity` is `silence` or `limit` is a silence. One with an unknown severity is skipped.
- Reasons come from the columns `public_comment`, `comment`, `reason` and `reasons`. A row with several
  gives them as one reason, each without the spaces around it, joined by `; `.
- A shortlist's note is dropped only if it's followed by `: `, a final `:` or nothing, so it stays in
  `2 of 3 families, 7 follows lost in May`. On a line that begins with a note, a note at the start of
  any of its reasons is dropped too.

### The follows and my own blocks
- The first row of the follows is a header if its second cell is anything but digits, and its first
  is made of the words domain, host, hostname, instance, name, remote and server. Any other header,
  such as `site,fans`, is refused as a bad row, with a hint.
- Follow counts for the same domain add up.
- My own blocks may be given as a list too. They add nothing to the tree, and play no part in matching
  hidden names. Their skipped rows come last on screen 4.

### The screens
- Servers that are followed and on no list are in the tree too, to show where a block's cost is.
- Reasons come by family, then by list, and then from the narrowest block.
- In a stranger's text, a run of spaces or line breaks is shown as one space, and any other control
  character as �.
- A domain that's too long for its column is cut, but keeps its ›.
- A list goes by its file's name, or by its path if two have the same name. On screens 3 and 4, the
  selected row's is shown in full below the table if it's over 20 columns, as far as the screen
  has room.
- Candidates come by highest support, then fewest follows lost, then name. By follows lost, it's most
  first, then highest support, then name. Screens 1 and 5 each keep their own order.
- A change of order or minimum selects the first candidate. A `+` or `-` at its limit changes
  nothing, not even the selection.

### Bookmarks and printing
- Any entry can be bookmarked, even a whole ending. A bookmark that a wider one covers is still
  printed, with a note. So is one that I already suspend, and nothing says that I do.
- `a` passes over a candidate that has any follows, even if my bookmarks already cut them all.
- With `--csv`, the spaces dropped around a reason are any of Unicode's, and CR LF inside one is a
  single line break. A comment is quoted if it has a comma or a quote, or begins with a byte-order
  mark.

### Exit codes
- The program doesn't start, and exits with 1, if a file can't be read or isn't UTF-8, CSV is
  malformed, a list has no blocks, a list is the follows file or an exact copy of it, or the
  follows are empty or have a bad row. A wrong option exits with 2, and Ctrl-C with 130.
