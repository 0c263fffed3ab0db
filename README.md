# Shared Blocklist Reader

Browses the server blocklists that other communities publish, in a full-screen terminal. Lists that
copy one another count as one voice, and each domain shows its independent support, the reasons
given and the local follows that a block would cut. Your bookmarks print as a shortlist when you
quit. It only reads the files that you name. The screens are made for 80 columns or more.

Build it, and try it on the made-up lists in demo/:

    stet build
    tmp/main --follows demo/follows.csv demo/lists/* > shortlist.txt

Press Down, Right, Space and q, and shortlist.txt holds this:

    # Shortlist: 1 domain, which would cut 4 of 773 follows.
    trollpit.example  # 3 of 3 families, 4 follows lost: harassment; brigaded our users in March; admin joins in the harassment

| Key | What it does |
|-|-|
| Up, Down, Page Up, Page Down, Home, End | Move |
| Right or Enter, Left or Backspace | Open an ending (marked ›), and go back |
| Space | Add or remove a bookmark (★). What a bookmark covers is marked ☆ |
| s | Sort by support, by follows lost or by name |
| Tab | Move between the table and the reasons, to scroll them |
| 1, 2, 3, 4, 5 | Show the domains, the shortlist, the families, the skipped rows or the candidates |
| +, - | On screen 5, raise or lower the minimum support |
| a, u | On screen 5, bookmark in bulk, and undo that |
| q | Quit and print the shortlist. Ctrl-C quits without printing |

**Support** is the number of families that block a domain, by its own name or by one of its endings.
A silence counts as support, but the details and the printed shortlist say how many of those families
do no more, as in `2 of 3 families (1 only silences)`. A family only silences a domain if every row
of its lists that covers the domain is a silence.

**Best inside** is the highest support among a domain's subdomains. Two lists are near-identical,
and so in one family, if they share 80% of the domains that either names. `--similarity 90` changes
that.

When lists are compared, **a partly hidden name** such as `al**a.example` is read as the one name
that it fits, among all that the lists block. Each `*` stands for one character other than a dot. The
row is still skipped: it gives no support or reason, and isn't counted under Domains.

## Candidates
Give your own server's blocks with `--ours FILE`. They're never a voice. You suspend a domain if one
of your rows covers it and isn't a silence, and only silence it if all those that cover it are. The
details say which, by your widest such row.

Screen 5 is one table of the **candidates**: the domains that some list blocks by that very name,
whose support reaches the minimum, and that you don't suspend. The minimum starts at 2, or at 1 with
one family. **Suspend** is the support less the families that only silence. If you only silence a
domain, its Suspend has to reach the minimum too. Right or Enter goes to a candidate in the tree.

`a` bookmarks every candidate whose Suspend reaches the minimum and that loses no follows. It leaves
out one-word endings, domains whose bookmarks you've removed with Space, and those that a bookmark
covers, even one that it has just added. `u` removes what the latest `a` that added any did, except
where you've since pressed Space. It goes back no further.

## CSV for your server
With `--csv`, `q` prints the shortlist as the CSV that Mastodon imports, or nothing if it's empty:

    #domain,#severity,#reject_media,#reject_reports,#public_comment,#obfuscate
    trollpit.example,suspend,false,false,harassment; brigaded our users in March; admin joins in the harassment,false

**The severity is always `suspend`,** even if the lists only silence the domain, since that's the
block whose cost you were shown. A whole ending is written as `tk`.

The public comment has the usual shortlist's reasons, each as its list wrote it, less the spaces
around it. Of several that show as one, it has the first. **The exception is what's unsafe to
print:** a tab or a line break becomes a space, and any other control character or direction mark
becomes �. A reason that begins with `=` is kept too, so a spreadsheet would run it as a formula.

## The files
- **A list** is CSV with a `domain` column, as Mastodon exports it, or plain text with lines such as
  `bad.example # reason`. Rows that can't be used, such as the partly hidden `b*d.example`, are
  counted on every screen and shown on screen 4. Blank lines and lines that begin with `#` may come
  above a CSV header.
- **A printed shortlist** is a list too, in either form. **It's still a voice, and one that
  suspends** every domain on it, even those that its lists only silenced. So it can add to the
  support of the very lists that it came from. The note that begins a plain line's comment, such as
  `3 of 3 families, 4 follows lost`, isn't part of the reason, so `--csv` doesn't publish your
  counts. But a reason in CSV is kept whole, even if it has such a note.
- **Your own blocks** are optional, and are read as a list is. Screen 4 calls them `(ours)`.
- **The follows** are rows of `domain,count`, with or without a header such as that or
  `instance,connections`. If you have none, give the header alone, since an empty file is refused.
  So is a comment, or a row whose name is one word, such as `total` or `localhost`.

## Limits
- **A copy that has drifted is a second voice.** If it drops or adds more than 80% allows, it's a
  family of its own, since overlap can't tell it from an independent list of the same notorious
  servers. So is a long list that took in a short one whole.
- **A chain of copies is one family,** even if its ends have drifted apart, and any one of its lists
  speaks for it.
- **A hidden name that fits no name, or several, is left out** of the comparison, so a copy with many
  of those can still be a second voice. Loading another list can add a second fit, and so change the
  families. The one name that fits may also not be the one that was hidden. International names are
  matched in Punycode, so a `*` doesn't stand for a letter such as ü. A leading `*.` is never taken
  for a hidden letter.
- **Some international names have to be written in Punycode,** as in `xn--mgba3gch31f060k.com`:
  those with an invisible joiner (U+200C or U+200D), as some Persian, Sinhala, Indic and emoji names
  have, and those with a sign such as € that isn't a letter, a digit or an emoji. Otherwise a list's
  row is skipped, and the follows are refused. Other names are spelled as a browser spells them.
- **A heading with a dot inside a word,** such as `ref.no`, looks like a domain, and so rules a CSV
  header out. The list is then read as plain text, so rename that column.
- **A shortlist of a million domains** takes about 1 GB, and a little over a second to print on four
  cores. It takes about twice as long if every list also blocks the ending that most are under.
- **Some odd files get no warning.** A stray pair of quotes in valid CSV takes the rows between them
  into one reason. A severity under another heading, such as `action`, is ignored, so its silences
  and `noop` rows are suspensions. An older export of the follows is read as a list if it's given as
  one. An emoji is read as part of a name, as in `✅bad.example`.

## What's proved
The proofs say that an answer is right, and not that the program always gives one. They all leave out
these jobs, which are only tested:

- **Loading:** reading the options and files, handing each file whole to the right reader, and
  passing on all the rows that it finds.
- **International names:** their spelling in Punycode. A misspelled one counts as another domain, so
  its support and follows lost would be wrong too.
- **The keys and screens:** that a key does its job on the row or table that you see, and that a
  number is drawn in the right cell.
- **Reasons and words:** collecting a domain's reasons, keeping a loaded shortlist's counts out of
  them, putting numbers into words, and writing the finished shortlist out.

Each rule below is proved, apart from what it calls only tested.

- **What a block covers.** It covers its own name and its subdomains at any depth, and nothing else.
  Blocking bad.example never reaches notbad.example or eu.notbad.example. Reading an ASCII name
  changes only its capitals and a final dot. Which names are accepted is only tested.
- **Families.** Two lists that share enough of their domains are in one family, whichever is given
  first. Lists are in one family only if a chain of such pairs links them. A hidden name counts in
  this only if it fits just one name that the lists block. So a copy of a list that hides nothing
  stays in its family however many names it hides, if each has just one fit. A list that shares no
  name with the others, hidden or not, is always a family of its own. Taking a hidden name from its
  row is only tested.
- **Support.** In "2 of 3 families", the 3 counts each family once, and every list is in exactly one.
  The 2 counts the families with a list that covers the domain. "1 only silences" counts those of the
  2 in which no row suspends it. Reading a row's severity is only tested.
- **Follows lost.** The follows lost to a block, or to all the bookmarks together, are exactly the
  follows that they cover, each counted once.
- **The tree.** Every domain that's listed or followed has one entry, which you can reach through
  endings that cover it. Its support, Suspend and follows lost are the numbers above, whatever your
  own blocks are. That it shows only under its nearest ending is only tested, and so are "Best
  inside", the count of names listed inside and the order.
- **Your own blocks.** Whether you suspend a domain or only silence it, and by which widest row,
  follow the rule under Candidates. That your file is kept out of the lists and the tree is only
  tested.
- **The candidates.** For any minimum, the table has every candidate once, and nothing else. Its
  order, and where the minimum starts and stops, are only tested.
- **Bookmarking in bulk.** `a` cuts no more follows, and removes no bookmark. What it adds has a
  Suspend that reaches the minimum, loses no follows and isn't one word. Every such candidate is
  covered afterward, unless you've pressed Space on it. `u` leaves the total of follows lost right.
  Three things are only tested: that `a` keeps to screen 5's candidates and minimum, that it adds
  nothing that's already covered, and which bookmarks `u` removes.
- **Space has the last word on a bookmark.** Once you've pressed Space on a domain, neither `a` nor
  `u` adds or removes its bookmark. But `a` can still block it, by bookmarking a wider domain.
- **No row of a list is dropped in silence.** Each row becomes a block with its reason, or is kept as
  skipped. A row is a line of plain text with something before its `#`, or a CSV record after the
  header. Lines inside a quoted cell aren't rows, so a stray pair of quotes can still hide some.
  Only blank lines and comments come above the line that's taken for a header. Which line that is,
  and that the CSV is read from there, are only tested. So are splitting plain text into lines,
  numbering CSV's lines, picking out a reason and choosing between a block and a skip.
- **Nor is a row of the follows.** If the file is accepted, every row after any header is counted
  under its own domain, with its own count. An empty file, or one with a one-word name, is never
  accepted. Which first row is a header, and that a good file is accepted, are only tested.
- **A row blocks just the domain that it names.** Every block is some row's whole name, less any `*.`
  or `.` before it, so `www.bad.example` never blocks bad.example. An ASCII name with a `*` anywhere
  else is never a block. The name is all that a line has before any `#`, or one whole CSV cell, less
  the spaces around it. That it's the cell in the `domain` column is only tested.
- **A stranger's text is safe to print.** A list's name, its domains, its reasons and its skipped
  rows hold no control character, line break or mark that changes the direction of text. That the
  rest of a reason is kept, and that error messages are safe too, is only tested.
- **The shortlist.** Adding or removing a bookmark changes no other, and leaves the total of follows
  lost right. Moving between levels or sorting changes none. The shortlist has one opening comment,
  then a line for each bookmark with just that name before its `#`, and nothing else. It's safe to
  print. What its comments say, their numbers included, is only tested.
- **The CSV.** It's valid CSV, with a header, then a row that suspends each bookmark by just its
  name, and nothing else. No reason can spill out of its cell, add a line or send a command to your
  terminal. That a comment quotes the lists in their own words is only tested. So are the `false`
  cells, the last four headings, and that this program loads the CSV with no row skipped. An import
  into Mastodon hasn't been tried.

## What's only tested
These tests cover the jobs named above.

- Generated files and keys go through the screens and through the real `main`, and the results are
  compared with a plain model that uses none of the program's code (src/model.tests). One test
  visits and bookmarks every name in the tree.
- Generated shortlists are printed and loaded again, and their CSV has to have just the model's
  reasons.
- test/names.py compares names that have each character of Unicode with the UTS 46 table in
  Python's `idna` package. It's skipped without a recent one, and leaves out characters that Python
  doesn't know.
- Lists with terminal commands in their reasons, rows and file names go through every screen.
- test/large.py runs 40 lists of 20,000 domains, which load in under 3 s and take about 230 MB.
  test/candidates.py bookmarks in bulk from 60 such lists that hardly overlap, and times the keys.
  test/export.py prints nearly a million rows of CSV, and loads them again as a list.
  test/growth.py times lists with 300,000 domains, reasons, notes, comments, columns, skipped rows or
  hidden names.
  test/hidden.py times large lists that hide a quarter of their names, in several ways.

## What's checked as it runs
Any index or sum that the compiler couldn't prove safe is checked, and so are a few lookups that only
a bug could fail, such as finding a bookmark in the tree. Such a failure is a panic.
