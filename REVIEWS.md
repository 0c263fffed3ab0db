# Reviews

## 2027-01-08, at 04fd8cb
Two bugs turned up, both on uncommon input, and one small fault in drawing. Below, a slash separates
a file's lines.

### What I tried
All of it was on the built program, in a terminal.
- 400 random sets of lists, follows, own blocks and keys on screen 5, with copies, hidden names,
  silences and look-alike names. Both kinds of shortlist agreed with a separate model in Python, and
  each CSV loaded again with no row skipped.
- Odd files: headings, comments, byte-order marks, tabs, HTML, files cut short or joined, the same
  list three times, links, a list replaced during a run, and a file name with a terminal command.
- About 130,000 characters in names, compared with Python's `idna` package (IDNA2008 with UTS 46).
- Terminals down to 1×1, Tab and then other keys, removing the last bookmark, pasting, Ctrl-Z and
  `fg`, SIGTERM, SIGHUP and a full disk.
- 1,000 lists of 500, 200,000 hidden or international names, names of 120 labels, a 2 MB reason and
  70,000 reasons for a domain. The slowest to load, at 10 s, was 300 lists of 5,000 with 200,000 rows
  of follows.

### Bugs
1. **Given `--follows` twice, it drops the first file without a word.**
   - Input: `--follows f1 --follows f2 list`, where f1 is `big.social,40`, f2 is `other.example,3`
     and the list is `big.social # spam`. Press 5, `a` and `q`.
   - Right: refuse the second option and exit with 2, or count both files, so that big.social loses
     40 follows and `a` passes over it. Many commands let the last option win, but rule 6 in NOTES.md
     says that no row of my files is dropped without my being told.
   - Seen: `a` bookmarks big.social, and the program prints `1 domain, which would cut 0 of 3 follows`
     and exits with 0. It does the same if f1 doesn't exist. `--ours o1 --ours o2` drops o1 likewise,
     so a domain that o1 suspends is a candidate, and `a` bookmarks it.
2. **Some international names are read as a different domain.**
   - Input: a list with the Persian name `نامه‌ای.com`, which has U+200C after its fourth letter, and
     the follows `xn--mgba3gch31f060k.com,40`. Press 5, Space and `q`.
   - Right: a block of xn--mgba3gch31f060k.com that loses 40 follows, or a skipped row (rule 9). That's
     its spelling under IDNA2008, which the program follows for `faß.de` and `col·legi.cat`. The older
     IDNA2003 does drop U+200C, but it also reads `faß.de` as fass.de.
   - Seen: it prints `xn--mgba3gch31f.com  # 1 of 1 family, 0 follows lost`, and no row is skipped. `a`
     bookmarks that other domain too, and `--csv` suspends it. With the two spellings swapped between
     the files, the right domain is blocked but loses 0 of its 40 follows.
   - Likewise the Sinhala `ශ්‍රී.com`, with U+200D, becomes xn--10cl1a0b.com and not
     xn--10cl1a0b660p.com. The Cherokee `ᏣᎳᎩ.example` becomes xn--tz9ata7l.example and not
     xn--f9dt7l.example. `İstanbul.com` becomes istanbul.com and not xn--istanbul-o0e.com, though its
     writer may have meant that.
3. **A long name loses the › that says it can be opened.**
   - Input: the list `activitypub-troll.cf` / `a.activitypub-troll.cf`, at 80 columns. Press Right.
   - Right: the row is marked ›, as README.md says.
   - Seen: `activitypub-troll.c…`, with no mark. Right still opens it.

### For the owner to decide
I saw each of these. They may be deliberate, but could hurt. First, those that no page warns of:
- **`--csv` can publish my own follow counts.** Bookmarks aren't kept, so I might load an earlier
  shortlist as a list. Its notes then become the public comment, as in
  `1 of 3 families (1 only silences), 412 follows lost: spam`. It counts as a list's voice too, and as
  one that suspends.
- **Hidden names can join unrelated lists.** Two lists that share x.example, and each hide 20 different
  names that fit nothing, are one family. README.md warns only that they can split one.
- **A file that's cut short can block another domain.** A last line of `mastodon.so` is a block, and a
  last row of `b.example,` under `#domain,#severity` is a suspension.

And those that README.md or NOTES.md gives:
- **`a` can block a domain whose bookmark I removed.** With the lists `host.example` /
  `good.host.example` and `good.host.example` / `z.example`, press 5, Space twice, `-` and `a`. It
  bookmarks host.example, and the printed shortlist doesn't mention good.host.example.
- **Stray quotes now get published.** The rows between them are lost with no warning, and `--csv` puts
  them in a public comment: `spam b.example,suspend,x c.example,suspend,bots`.
- **A severity under another heading is ignored.** With `domain,action` / `a.example,noop`, `a`
  bookmarks a.example. A heading of `# severity`, with a space, does the same.
- **`*.com` blocks all of .com,** even if it was x.com with a letter hidden. Any .com server with no
  follows that one other family suspends then has a support of 2, and `a` bookmarks it.
- **An older export of the follows, given as a list,** supports a block of every server in it.
- **Emoji are part of a name.** `✅bad.example` gives bad.example no support, and the partly hidden
  `b⬛d.example` counts as a block of xn--bd-6y0a.example, despite rule 8.
- **A copy of 7 of a list's 10 names is a second voice,** which is enough for `a`. A chain of five
  copies is one voice, though its ends share only 6 of 14 names.
- **With `--csv`,** a reason of `=1+1` stays a formula, and the direction marks in a Hebrew reason are
  published as �.
- **A new server's export, with just its header, is refused as `--ours`.**

## 2027-01-08, a second look, at fc6500e
I found no new bug in a count or in either shortlist, and one small fault in drawing. The code hasn't
changed since the review above, so its three bugs are still open. A slash separates a file's lines.

### What I tried
All of it was on the built program, in a terminal, and mostly where the review above didn't look.
- 3,000 random keys, clicks, drags, wheel turns and resizes over all five screens. The highlighted row
  was always the one in the details, the printed summary matched the screen's, and nothing panicked.
- About 133,000 characters, each inside a reason and at both its ends, with `--csv`. Only those that
  NOTES.md names were changed. Loaded again, the 266,300 rows printed the same, with none skipped.
- Wide, combining and invisible text in the details, scrolling to the end of 70,000 reasons, other
  terminals' key codes, `NO_COLOR` and `TERM=dumb`.
- Files from pipes, the program piped into itself, no terminal, a closed output, a file name that
  isn't UTF-8, and bad values for the options.
- Some 40 odd lists and follows: repeated or blank headings, bullets, one format inside the other, line
  numbers after a cell of several lines, and counts with signs, commas or 19 digits.
- The time for each key. 2,000 overlapping lists of about 500 load in 14 s, take under 0.1 s a key,
  and print 30,000 rows in 2 s. 100,000 names with 80% of their letters hidden load in under 1 s.

### Bugs
1. **Small: screen 4 can't tell apart two lists that have the same file name.**
   - Input: `Downloads/blocklists/alder/domain_blocks.csv` is `domain` / `a.example` / `b*d.example`,
     and `Downloads/blocklists/birch/domain_blocks.csv` is `domain` / `c.example` / `w*rse.example`.
     Give both by those paths, and press 4.
   - Right: each skipped row shows which list it's from. NOTES.md says that such a list goes by its
     path, and a line number is of no use without its file.
   - Seen: both rows are line 3 of `Downloads/blocklist…`, even at 200 columns with most of the row
     empty. No key shows the rest.

### For the owner to decide
I saw each of these, and the review above has none of them. Those that can end in an unwanted block
come first.
- **A copy that has only the names turns a silence into a suspension.** With just `domain,severity` /
  `a.example,silence`, `a` adds nothing. Add its plain copy, `a.example`, and there's still one family,
  but Suspend is 1, `a` bookmarks it and `--csv` suspends it. No list said `suspend`.
- **A `noop` row is never an exception, even in my own blocks.** With `a.example,noop` in `--ours`,
  a.example is still a candidate, and `a` bookmarks it. With `host.example,suspend` /
  `good.host.example,noop`, a list supports blocking good.host.example, and as `--ours` the details call
  it `Already suspended here`. The row is reported as skipped. I recall that Mastodon obeys the
  narrowest row, but couldn't check.
- **`a` bookmarks a public ending of two words.** If two families list `*.co.uk` and I follow nobody
  there, it suspends all of co.uk, though it would pass over `*.uk`.
- **A copy that drops only redundant subdomains is a second voice.** `bad.example` / `www.bad.example`
  and `bad.example` block the very same servers, but give `2 of 2 families`, which is enough for `a`.
- **A comment above a CSV header can turn a reason into a block.** `# Exported today` /
  `domain,reason` / `bad.example,"raided` / `good.example` / `in May"` is read as plain text. Three
  lines are reported as skipped, and the one block is good.example.
- **`--ours ours-*` makes my second file a voice,** since the shell's other matches are taken as lists.
- **Some marks become part of a name, with no row skipped.** `-bad.example`, `_bad.example_` and
  `bad.example¹` (read as bad.example1) give bad.example no support. Each loses 0 follows, so `a`
  bookmarks it. So it does `b__d.example`, which may be a partly hidden name (rule 8).
- **`--csv` publishes what a list may have kept back.** A row with `#obfuscate` true comes out false.
  A `comment` beside a `public_comment` is published too, as in `spam; reported by Ann`.
- **It won't start unless standard input is the terminal, and blames the terminal.**
  `cat list | tmp/main -f follows /dev/stdin`, or any run with `< /dev/null`, exits with 1 and
  `can't use the terminal: the path or the operation is invalid`. `<(cat list)` works.
