# Shared Blocklist Reader

Browses the server blocklists that other communities publish, in a full-screen terminal. Lists that
copy one another count as one voice, and each domain shows its independent support, the reasons
given and the local follows that a block would cut. Your bookmarks print as a shortlist when you
quit. It only reads the files that you name.

Build it, and try it on the made-up lists in demo/:

    stet build
    tmp/main --follows demo/follows.csv demo/lists/* > shortlist.txt

Press Down, Right, Space and q, and shortlist.txt holds this:

    # Shortlist: 1 domain, which would cut 4 of 773 follows.
    trollpit.example  # 3 of 3 families, 4 follows lost: harassment; brigaded our users in March; admin joins in the harassment

| Key | What it does |
|-|-|
| Up, Down, Page Up, Page Down, Home, End | Move |
| Right or Enter, Left or Backspace | Open an ending (marked ›), and go back |
| Space | Add or remove a bookmark (★). What a bookmark covers is marked ☆ |
| s | Sort by support, by follows lost or by name |
| Tab | Move between the table and the reasons, to scroll them |
| 1, 2, 3, 4, 5 | Show the domains, the shortlist, the families, the skipped rows or the candidates |
| +, - | On screen 5, raise or lower the minimum support |
| a, u | On screen 5, bookmark in bulk, and undo that |
| q | Quit and print the shortlist. Ctrl-C quits without printing |

**Support** is the number of families that block a domain, by its own name or by one of its endings.
A silence counts as support, but the details and the printed shortlist say how many of those families
do no more, as in `2 of 3 families (1 only silences)`. A family only silences a domain if every row
of its lists that covers the domain is a silence.

**Best inside** is the highest support among a domain's subdomains. Two lists are near-identical,
and so in one family, if they share 80% of the domains that either names. `--similarity 90` changes
that.

When lists are compared, **a partly hidden name** such as `al**a.example` is read as the one name
that it fits, among all that the lists block. Each `*` stands for one character other than a dot. The
row is still skipped: it gives no support or reason, and isn't counted under Domains.

## Candidates
Give your own server's blocks with `--ours FILE`. They're never a voice. You suspend a domain if one
of your rows covers it and isn't a silence, and only silence it if all those that cover it are. The
details say which, by your widest such row.

Screen 5 is one table of the **candidates**: the domains that some list blocks by that very name,
whose support reaches the minimum, and that you don't suspend. The minimum starts at 2, or at 1 with
one family. **Suspend** is the support less the families that only silence. If you only silence a
domain, its Suspend has to reach the minimum too. Right or Enter goes to a candidate in the tree.

`a` bookmarks every candidate whose Suspend reaches the minimum and that loses no follows. It leaves
out one-word endings, domains whose bookmarks you've removed with Space, and those that a bookmark
covers, even one that it has just added. `u` removes what the latest `a` that added any did, except
where you've since pressed Space. It goes back no further.

## CSV for your server
With `--csv`, `q` prints the shortlist as the CSV that Mastodon imports, or nothing if it's empty:

    #domain,#severity,#reject_media,#reject_reports,#public_comment,#obfuscate
    trollpit.example,suspend,false,false,harassment; brigaded our users in March; admin joins in the harassment,false

**The severity is always `suspend`,** even if the lists only silence the domain, since that's the
block whose cost you were shown. A whole ending is written as `tk`.

The public comment has the usual shortlist's reasons, each as its list wrote it, less the spaces
around it. Of several that show as one, it has the first. **The exception is what's unsafe to
print:** a tab or a line break becomes a space, and any other control character or direction mark
becomes �. A reason that begins with `=` is kept too, so a spreadsheet would run it as a formula.

## The files
- **A list** is CSV with a `domain` column, as Mastodon exports it, or plain text with lines such as
  `bad.example # reason`. A printed shortlist is a list too, in either form. Rows that can't be
  used, such as the partly hidden `b*d.example`, are counted on every screen and shown on screen 4.
- **Your own blocks** are optional, and are read as a list is. Screen 4 calls them `(ours)`.
- **The follows** are rows of `domain,count`, with or without a header such as that or
  `instance,connections`. If you have none, give the header alone, since an empty file is refused.
  So is a row whose name is one word, such as `total` or `localhost`.

## Limits
- **A copy that has drifted is a second voice.** If it drops or adds more than 80% allows, it's a
  family of its own, since overlap can't tell it from an independent list of the same notorious
  servers. So is a long list that took in a short one whole.
- **A chain of copies is one family,** even if its ends have drifted apart, and any one of its lists
  speaks for it.
- **A hidden name that fits no name, or several, is left out** of the comparison, so a copy with many
  of those can still be a second voice. Loading another list can add a second fit, and so change the
  families. The one name that fits may also not be the one that was hidden. International names are
  matched in Punycode, so a `*` doesn't stand for a letter such as ü. A leading `*.` is never taken
  for a hidden letter.
- **A shortlist of a million domains** takes about 1 GB, and a little over a second to print on four
  cores. It takes about twice as long if every list also blocks the ending that most are under.
- **Some odd files get no warning.** A stray pair of quotes in valid CSV takes the rows between them
  into one reason. A severity under another heading, such as `action`, is ignored, so its silences
  and `noop` rows are suspensions. An older export of the follows is read as a list if it's given as
  one. An emoji is read as part of a name, as in `✅bad.example`.

## What's proved
Each proof is about calls that return, and stops where its entry says.

- **What a block covers.** It covers its own name and its subdomains at any depth, and nothing else.
  Blocking bad.example never reaches notbad.example or eu.notbad.example. Reading an ASCII name
  changes only its capitals and a final dot. Which names are accepted, and how international ones
  are spelled, is only tested.
- **Families.** Two lists that share enough of their domains are in one family, whichever is given
  first, and lists are in one family only if a chain of such pairs links them. A list is compared
  by the names that it blocks, and by each name that's the only fit for one of its hidden names. So
  lists with the same names and hidden names are always one family. So are a list that hides nothing
  and a copy that hides any number of its names, if each has just one fit. A list that shares no name
  with the others, hidden or not, is always its own. Taking a hidden name from its row is only
  tested.
- **Support.** In "2 of 3 families", the 3 counts each family once, with every list in exactly one,
  and the 2 counts those of them that have a list which covers the domain. "1 only silences" counts
  those of the 2, each once, in which no list has a row that suspends it. Reading a row's severity
  and putting these numbers into words are only tested.
- **Follows lost.** The follows lost to a block, or to all the bookmarks together, are exactly the
  follows that they cover, each counted once.
- **The tree.** Every domain that's listed or followed has one entry, under endings that cover it,
  and no level leaves out one of its entries. An entry's support, Suspend and follows lost are the
  numbers above, whatever your own blocks are. That an entry is under its nearest ending and on no
  other level is only tested, and so are "Best inside", the count of names listed inside and the
  order.
- **Your own blocks.** Whether you suspend a domain or only silence it, and by which widest row,
  follow the rule above. That loading keeps your file out of the lists, and that it adds nothing to
  the tree, are only tested.
- **The candidates.** The table that's made for a minimum has every candidate once, and nothing else.
  Its order, and where the minimum starts and stops, are only tested.
- **Bookmarking in bulk.** `a` cuts no more follows, and removes no bookmark. It adds only those of
  the candidates that it's given whose Suspend reaches the minimum, that lose no follows and that
  aren't one word. Each of those is covered afterward, unless you've pressed Space on it. Neither `a`
  nor `u` changes a domain that you've pressed Space on, and `u` leaves the total right. That `a` adds
  nothing that's already covered, and which bookmarks it remembers for `u`, are only tested.
- **No row of a list is dropped in silence.** Each line of plain text that has something before its
  `#` makes a row, and CSV makes as many rows as it has records after the header. Each row becomes a
  block with its reason, or is kept as skipped with its line. Telling the formats apart, splitting
  plain text into lines, picking out a row's reason and choosing between a block and a skip are only
  tested. A quoted CSV cell may span lines, and those lines aren't rows.
- **Nor is a row of the follows.** If the file is accepted, every record after any header is counted
  under its own domain, with its own count. The file isn't empty, and no name in it is one word.
  Which first row is a header, and that a good file is accepted, are only tested.
- **A row blocks just the domain that it names.** Every block of a list is some row's whole name,
  less any `*.` or `.` before it, so `www.bad.example` never blocks bad.example. A partly hidden
  ASCII name is never a block. A row's name is all that its line has before any `#`, or one whole
  cell of its record, less the spaces around it. That the file's text reaches these readers
  unchanged, which column is the domain's, and international names are only tested.
- **A stranger's text is safe to print.** A list's name, its domains, its reasons and its skipped
  rows hold no control character, line break or mark that changes the direction of text. That the
  rest of a reason is kept, and that error messages are safe too, is only tested.
- **The shortlist.** Adding or removing a bookmark changes no other and leaves the total right, and
  moving between levels or sorting changes none. The text to be printed has one comment, then one
  line for each bookmark with just that name before its `#`, and nothing else. It has no unsafe
  character. What the comments say is only tested.
- **The CSV.** The text to be printed is valid CSV, with a header, then a row that suspends each
  bookmark by just its name, and nothing else. Each comment reads back unchanged, and is safe to
  print, as above. The text has one line feed for each row and the header, and no other ASCII
  control character. Which reasons a comment has, their wording, the `false` cells, the last four
  headings, and that this program loads the CSV with no row skipped are only tested.

## What's only tested
Besides the jobs named above, that's loading the files, collecting the reasons, the keys, drawing the
screens and writing the shortlist out. So no proof says that a number is drawn in the right cell, or
that Space bookmarks the row that you see.

- Generated files and keys go through the screens and through the real `main`, and the results are
  compared with a plain model that uses none of the program's code (src/model.tests). One test
  visits and bookmarks every name in the tree.
- Lists with terminal commands in their reasons, rows and file names go through every screen.
- test/large.py runs 40 lists of 20,000 domains, which load in under 3 s and take about 230 MB.
  test/candidates.py bookmarks in bulk from 60 such lists that hardly overlap, and times the keys.
  test/export.py prints nearly a million rows of CSV, and loads them again as a list.
  test/growth.py times lists with 300,000 domains, reasons, columns, skipped rows or hidden names.
  test/hidden.py times large lists that hide a quarter of their names, in several ways.

## What's checked as it runs
Any index or sum that the compiler couldn't prove safe is checked, and so are a few lookups that only
a bug could fail, such as finding a bookmark in the tree. Such a failure is a panic.
