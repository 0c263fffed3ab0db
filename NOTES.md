# Notes

## Rules that must always hold
1. Lists in one family count as a single voice, in the count of silences too.
2. Near-identical lists are always in one family, and lists that no chain of near-identical ones
   links are never in one.
3. Blocking a domain covers its subdomains, and never an unrelated name that merely ends in the
   same letters.
4. Overlapping blocks count each lost follow once, and no lost follow goes uncounted.
5. The shortlist that's printed has exactly the domains that I bookmarked, as CSV too.
6. No file that I name, and no row of one, is dropped without my being told.
7. A stranger's list can't send commands to my terminal, or add a line to my shortlist.
8. A partly hidden name never counts as a block.
9. A row blocks exactly the domain that it names, or I'm told that it was skipped.
10. My own blocks are never a voice. The families, every support and every count of follows are the
    same with `--ours` as without.
11. Screen 5 has every candidate once, and nothing else.
12. `a` never adds to the follows lost, and neither `a` nor `u` removes a bookmark that I made with
    Space.
13. Given back as a list, the CSV blocks exactly the domains that I bookmarked, and no row is skipped.
14. When I load a printed shortlist as a list, none of its counts reaches the CSV.

## Other rules
- Near-identical means sharing at least 80% of the domains that either list names. A copy that drops
  or adds more than that allows is a family of its own.
- A chain of copies is one family, and any of its lists speaks for it.
- Stray quotes in valid CSV, a severity under another heading, an older export of the follows given
  as a list, and emoji in a name get no warning.
- Capitals and a final dot don't matter in a name, and an international name is shown in Punycode.
  Its spelling is a browser's (UTS 46, in which `ß` and `ς` are kept), so `İ` isn't a capital `i`.
- A name with the joiner U+200C or U+200D isn't a domain name, wherever that is. Other invisible
  characters are dropped, even direction marks, which a browser would refuse.
- In a stranger's text, a run of spaces or line breaks is shown as one space, and any other control
  character as �.
- An international name may have letters, digits, emoji and the few signs that IDNA allows, as in
  `col·legi.cat`. With any other sign, as in `b█d.example`, it isn't a domain name.
- A URL, an IP address or a name with a port isn't a domain name.
- `*.bad.example` and `.bad.example` are read as a block of bad.example itself.
- A whole ending has to be written as `*.tk` or `.tk`, so that a heading isn't taken for a block. A
  bare `tk` will do only in a CSV row that gives a severity. Otherwise it's skipped and reported.
- A line can be a list's header if it names a `domain` column. But it can't if it begins with `#` and
  a space, has a word like `bad.example`, or is a lone `domain` or `#domain` with a `#` further down.
  Nor can it in a list of domains whose commas are all in comments.
- The header is the first line that can be one, even a comment such as `#Columns,domain`. Only blank
  lines and those that begin with `#`, after any spaces, may come before it. With no header, the
  list is plain text.
- A line of plain text, or one above a header, ends at any of Unicode's line breaks, such as a bare
  carriage return. In CSV, a bare carriage return outside quotes is malformed.
- Reasons come from the columns `public_comment`, `comment`, `reason` and `reasons`.
- A shortlist's note is dropped only from plain text, and only if it's followed by `: `, a final `:`
  or nothing. So it stays in `2 of 3 families, 7 follows lost in May`, and in any cell of CSV.
- On a line that begins with a note, a note at the start of any of its reasons is dropped too.
- A row whose `severity` is `silence` or `limit` is a silence. "Follows lost" is still the cost of a
  full block, and the table's Support column doesn't mark silences.
- A row whose `severity` is `noop`, or is unknown, is skipped.
- Lists are compared by their names, and not by their reasons or severities.
- A hidden name is matched only if screen 4 calls it partly hidden, so not if its severity is `noop`.
  Capitals and a final dot don't matter in it, and a leading `*.` or `.` isn't part of it. With no
  dot, as in `t*`, it can fit a whole ending that a list blocks.
- Hidden names are matched in Punycode. So `xn--ml**r-kva.de` and `mü**er.de` fit müller.de, and
  `m*ller.de` doesn't.
- The first row of the follows is a header if its second cell is anything but digits, and its first
  is made of the words domain, host, hostname, instance, name, remote and server. Any other header,
  such as `site,fans`, is refused as a bad row, with a hint.
- Follow counts for the same domain add up.
- Servers that are followed and on no list are in the tree too, to show where a block's cost is.
- Any entry can be bookmarked, even a whole ending. A bookmark that a wider one covers is still
  printed, with a note.
- My own blocks are read, or refused, as a list is, and may be given as a list too. Their skipped
  rows come last on screen 4, under `(ours)`. They add nothing to the tree, and play no part in
  matching hidden names.
- The details name my widest row that suspends a domain, or if none does, my widest that silences it.
- Candidates come by highest support, then fewest follows lost, then name. By follows lost, it's most
  first, then highest support, then name. Screens 1 and 5 each keep their own order.
- A change of order or minimum selects the first candidate. A `+` or `-` at its limit changes
  nothing, not even the selection.
- `a` passes over a candidate that has any follows, even if my bookmarks already cut them all. It
  may bookmark a wider domain that covers one whose bookmark I've removed.
- The printed shortlist has a bookmark even if I already suspend it, and doesn't say that I do.
- With `--csv`, each tab or line break inside a reason becomes one space, and CR LF is one break. Any
  other control character, or mark that changes the direction of text, becomes �. The rest is kept.
- With `--csv`, the spaces dropped around a reason are any of Unicode's. A row with several reason
  columns gives them as one reason, each without the spaces around it, joined by `; `.
- With `--csv`, a comment is quoted if it has a comma or a quote, or begins with a byte-order mark.
- Bookmarks aren't kept between runs, and an empty shortlist prints nothing.
- A list goes by its file's name, or by its path if two have the same name. On screens 3 and 4, the
  selected row's is shown in full below the table if it's over 20 columns, as far as the screen
  has room.
- A domain that's too long for its column is cut, but keeps its ›.
- Giving `--follows` or `--ours` twice is a wrong option. Of several `--similarity`, the last counts.
- The program doesn't start, and exits with 1, if a file can't be read or isn't UTF-8, CSV is
  malformed, a list has no blocks, a list is the follows file or an exact copy of it, or the
  follows are empty or have a bad row. A wrong option exits with 2, and Ctrl-C with 130.
