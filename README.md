# Shared Blocklist Reader

This program helps the moderator of a small social server decide which domains to block. You give it
the blocklists that other communities publish, and the number of your users' follows on each remote
server. For each domain, it shows who blocks it, why, and how many follows a block would cut. You
bookmark domains in a full-screen terminal, and they're printed as a shortlist when you quit. It
only reads the files that you name, and it blocks nothing itself.

Many lists copy one another, so a domain can look widely blocked when only one community has judged
it. The program therefore groups near-identical lists into a **family**. Each family is one
**voice**: it counts once for a domain, however many of its lists block it. A domain's **support**
is the number of families that block it, by its own name or by one of its endings, since a block of
`bad.example` also covers `eu.bad.example`.

A block either **suspends** a server, which cuts it off, or **silences** it, which hides its posts.

## From lists to a CSV for your server
The folder demo/ has five made-up lists, a server's follows and that server's own blocks. Build the
program, and load them in a terminal of 80 columns or more:

    stet build
    tmp/main --follows demo/follows.csv --ours demo/ours.csv --csv demo/lists/* > shortlist.csv

Three of the lists are copies, so the five make three families.

1. Press `5` to see the candidates. These are the four domains that two or more families block and
   that you don't suspend yet. doxx.invalid isn't there, since demo/ours.csv suspends it.
2. Press `a` to bookmark those that would cut no follows. They are coinblast.test and
   edgelord.invalid, and each gets a ★.
3. Press Down to select trollpit.example. The details below the table give each family's reasons,
   and say that a block would cut 4 of your 773 follows. Press Space to bookmark it too.
4. Press `q` to quit.

Now shortlist.csv holds the CSV that Mastodon imports:

    #domain,#severity,#reject_media,#reject_reports,#public_comment,#obfuscate
    trollpit.example,suspend,false,false,harassment; brigaded our users in March; admin joins in the harassment,false
    edgelord.invalid,suspend,false,false,hate speech; throwaway domains,false
    coinblast.test,suspend,false,false,crypto spam; scam links,false

Without `--csv`, the same keys print a plain list, with the evidence in its comments:

    # Shortlist: 3 domains, which would cut 4 of 773 follows.
    trollpit.example  # 3 of 3 families, 4 follows lost: harassment; brigaded our users in March; admin joins in the harassment
    edgelord.invalid  # 2 of 3 families, 0 follows lost: hate speech; throwaway domains
    coinblast.test    # 2 of 3 families, 0 follows lost: crypto spam; scam links

## Options
Name one or more lists, along with these options.

| Option | What it does |
|-|-|
| `--follows FILE` or `-f FILE` | Gives your users' follows, by remote server. This one is required. |
| `--ours FILE` | Gives your own server's blocks. They're never a voice. |
| `--similarity PERCENT` | Sets how much two lists have to share to be near-identical, from 1 to 100. The default is 80. |
| `--csv` | Prints the shortlist as CSV. |
| `--help` or `-h` | Lists the options. |

Giving `--follows` or `--ours` twice is an error. Of several `--similarity`, each has to be valid,
and the last counts.

## Screens and keys
Screen 1 is a tree that leads from endings, such as `example`, down to single servers. Screen 2 is
your shortlist, 3 has the families, 4 has the rows that were skipped, and 5 has the candidates.

| Key | What it does |
|-|-|
| 1, 2, 3, 4, 5 | Shows that screen. |
| Up, Down, Page Up, Page Down, Home, End | Moves through the table. |
| Right or Enter | Opens an ending (marked ›). On screens 2 and 5, it goes to the domain in the tree. |
| Left or Backspace | Goes back up the tree. |
| Space | Adds or removes a bookmark (★). What a bookmark covers is marked ☆. |
| s | Sorts by support, by follows lost or by name. |
| Tab | Moves between the table and the reasons, to scroll them. |
| +, - | On screen 5, raises or lowers the minimum support. |
| a, u | On screen 5, bookmarks in bulk, and undoes that. |
| q | Quits and prints the shortlist, or nothing if it's empty. Ctrl-C quits without printing. |

### Families
Two lists are near-identical, and so in one family, if they share at least 80% of the domains that
either names. Their reasons and severities play no part in that.

When lists are compared, **a partly hidden name** such as `al**a.example` is read as the one name
that it fits, among all that the lists block. Each `*` stands for one character other than a dot.
The row is still skipped: it gives no support or reason, and screen 3 doesn't count it under
Domains.

### The numbers
- **Support** includes silences, but the details and the plain shortlist say how many of those
  families do no more, as in `2 of 3 families (1 only silences)`. A family only silences a domain if
  every row of its lists that covers the domain is a silence.
- **Suspend** is the support less the families that only silence.
- **Best inside** is the highest support among a domain's subdomains.
- **Follows lost** is what a suspension would cut, even where the lists only silence the domain.

### The candidates
A **candidate** is a domain that some list blocks by that very name, whose support reaches the
minimum, and that you don't suspend. The minimum starts at 2, or at 1 with one family. If you only
silence a domain, its Suspend has to reach the minimum too.

You suspend a domain if one of your own rows covers it and isn't a silence, and you only silence it
if all those that cover it are. The details say which, and name your widest such row.

`a` bookmarks every candidate whose Suspend reaches the minimum and that loses no follows. It leaves
out one-word endings, domains whose bookmarks you've removed with Space, and those that a bookmark
covers, even one that it has just added. `u` removes what the latest `a` that added any did, except
where you've since pressed Space. It goes back no further.

### The CSV
**The severity is always `suspend`,** even if the lists only silence the domain, since that's the
block whose cost you were shown. A whole ending is written as `tk`.

The public comment has the plain shortlist's reasons, each as its list wrote it, less the spaces
around it. Of several that show as one, it has the first. The exception is what's unsafe to print: a
tab or a line break becomes a space, and any other control character or direction mark becomes �.

## The files
- **A list** is CSV with a `domain` column, as Mastodon exports it, or plain text with lines such as
  `bad.example # reason`. Blank lines and lines that begin with `#` may come above a CSV header.
  Rows that can't be used, such as the partly hidden `b*d.example`, are counted on every screen and
  shown on screen 4.
- **A printed shortlist** is a list too, in either form. The note that begins a plain line's
  comment, such as `3 of 3 families, 4 follows lost`, isn't part of the reason, so `--csv` doesn't
  publish your counts.
- **Your own blocks** are read, or refused, as a list is. Screen 4 calls them `(ours)`.
- **The follows** are rows of `domain,count`, with or without a header such as that or
  `instance,connections`. If you have none, give the header alone, since an empty file is refused.
  So is a comment, or a row whose name is one word, such as `total` or `localhost`.

NOTES.md has the finer rules, and the exit codes.

## Limits
### Telling copies from independent lists
- **A copy that has drifted is a second voice.** If it drops or adds more than 80% allows, it's a
  family of its own, since overlap can't tell it from an independent list of the same notorious
  servers. So is a long list that took in a short one whole. That's enough support for `a`.
- **A copy can be a second voice by dropping redundant subdomains,** such as `www.bad.example`
  beside `bad.example`, though it blocks the very same servers.
- **A chain of copies is one family,** even if its ends have drifted apart, and any one of its lists
  speaks for it.
- **A hidden name that fits no name, or several, is left out** of the comparison, so a copy with
  many of those can still be a second voice. Unrelated lists that hide most of their names, and
  share the rest, can likewise become one family. Loading another list can add a second fit, and so
  change the families. The one name that fits may also not be the one that was hidden.
- **A printed shortlist that you load is a voice, and one that suspends** every domain on it, even
  those that its lists only silenced. So it can add to the support of the very lists that it came
  from.

### Severities
- **A copy that has only the names turns a silence into a suspension,** since a row with no severity
  suspends, and any list speaks for its family.
- **A `noop` row is skipped, and is never an exception,** even in your own blocks. Its domain can
  still be a candidate, and a block of a wider domain still covers it.
- **A severity under another heading is ignored,** with no warning. Under `action`, or `# severity`
  with a space, silences and `noop` rows are suspensions.

### Names
- **Some international names have to be written in Punycode,** as in `xn--mgba3gch31f060k.com`:
  those with an invisible joiner (U+200C or U+200D), as some Persian, Sinhala, Indic and emoji names
  have, and those with a sign such as € that isn't a letter, a digit or an emoji. Otherwise a list's
  row is skipped, and the follows are refused. Other names are spelled as a browser spells them.
- **Hidden names are matched in Punycode,** so a `*` doesn't stand for a letter such as ü.
- **A leading `*.` is never taken for a hidden letter.** So `*.com` supports a block of every server
  under .com, even if it was x.com with its letter hidden.
- **Emoji and some marks become part of a name,** with no warning. `✅bad.example`, `-bad.example`,
  `_bad.example_` and `bad.example¹` give bad.example no support. `b⬛d.example` and `b__d.example`
  are blocks, and not partly hidden names. Such names lose no follows, so `a` can bookmark them.

### Reading files
- **A file that was cut short can block another domain,** as a last line of `mastodon.so` does. A
  last row that has lost its severity is a suspension.
- **A stray pair of quotes in valid CSV takes the rows between them into one reason,** with no
  warning, and `--csv` publishes that reason.
- **A heading with a dot inside a word,** such as `ref.no`, looks like a domain, and so rules a CSV
  header out. The list is then read as plain text, so rename that column.
- **An older export of the follows is read as a list** if it's given as one, and then supports a
  block of every server in it.
- **`--ours` takes one file.** With `--ours ours-*`, the shell's other matches are lists, and so
  voices.
- **Your own blocks are refused if they have just a header,** as a new server's export does. Leave
  `--ours` out instead.

### Bookmarks
- **Bookmarks aren't kept between runs.**
- **`a` can block a domain whose bookmark you've removed,** by bookmarking a wider one. The
  shortlist doesn't mention that.
- **`a` can bookmark a public ending of two words,** such as co.uk, if you follow nobody under it.

### What the CSV publishes
- **It can publish what a list kept back.** `#obfuscate` always comes out false, and a list's
  `comment` is published along with its `public_comment`.
- **A reason that was loaded from CSV is kept whole,** even if it has a shortlist's note with its
  counts.
- **A reason that begins with `=` is kept too,** so a spreadsheet would run it as a formula.
- **The direction marks in a Hebrew or Arabic reason are published as �.**

### Running it
- **Standard input has to be the terminal.** Otherwise the program exits with 1, and says that it
  can't use the terminal. To load a list from a pipe, write `<(command)`.
- **A shortlist of a million domains** takes about 1 GB, and a little over a second to print on four
  cores. It takes about twice as long if every list also blocks the ending that most are under.

## What's proved
These rules are proved for every input. The proofs say that an answer is right, and not that the
program always gives one. They also leave out loading, international spelling, the keys, the screens
and the wording of reasons. "What's only tested" lists those jobs, and the rest of each subject
below.

- **What a block covers.** It covers its own name and its subdomains at any depth, and nothing else.
  Blocking bad.example never reaches notbad.example or eu.notbad.example. Reading an ASCII name
  changes only its capitals and a final dot.
- **Families.** Two lists that share enough of their domains are in one family, whichever is given
  first. Lists are in one family only if a chain of such pairs links them. A hidden name counts in
  this only if it fits just one name that the lists block. So a copy of a list that hides nothing
  stays in its family however many names it hides, if each has just one fit. A list that shares no
  name with the others, hidden or not, is always a family of its own.
- **Support.** In "2 of 3 families", the 3 counts each family once, and every list is in exactly
  one. The 2 counts the families with a list that covers the domain. "1 only silences" counts those
  of the 2 in which no row suspends it.
- **Follows lost.** The follows lost to a block, or to all the bookmarks together, are exactly the
  follows that they cover, each counted once.
- **The tree.** Every domain that's listed or followed has one entry, which you can reach through
  endings that cover it. Its support, Suspend and follows lost are the numbers above, whatever your
  own blocks are.
- **Your own blocks.** Whether you suspend a domain or only silence it, and by which widest row,
  follow the rule under "The candidates".
- **The candidates.** For any minimum, the table has every candidate once, and nothing else.
- **Bookmarking in bulk.** `a` cuts no more follows, and removes no bookmark. What it adds has a
  Suspend that reaches the minimum, loses no follows and isn't one word. Every such candidate is
  covered afterward, unless you've pressed Space on it. `u` leaves the total of follows lost right.
- **Space.** Once you've pressed Space on a domain, neither `a` nor `u` adds or removes its
  bookmark.
- **A list's rows.** Each row becomes a block with its reason, or is kept as skipped. A row is a
  line of plain text with something before its `#`, or a CSV record after the header, so a line
  inside a quoted cell isn't one. Only blank lines and comments come above the line that's taken for
  a header.
- **A row's name.** Every block is some row's whole name, less any `*.` or `.` before it, so
  `www.bad.example` never blocks bad.example. An ASCII name with a `*` anywhere else is never a
  block. The name is all that a line has before any `#`, or one whole CSV cell, less the spaces
  around it.
- **The follows' rows.** If the file is accepted, every row after any header is counted under its
  own domain, with its own count. An empty file, or one with a one-word name, is never accepted.
- **A stranger's text.** A list's name, its domains, its reasons and its skipped rows hold no
  control character, line break or mark that changes the direction of text.
- **The shortlist.** Adding or removing a bookmark changes no other, and leaves the total of follows
  lost right. Moving between levels or sorting changes none. The plain shortlist has one opening
  comment, then a line for each bookmark with just that name before its `#`, and nothing else. It's
  safe to print.
- **The CSV.** It's valid CSV, with a header, then a row that suspends each bookmark by just its
  name, and nothing else. No reason can spill out of its cell, add a line or send a command to your
  terminal.

## What's only tested
Every proof above leaves out these jobs:

- **Loading:** reading the options and files, handing each file whole to the right reader, and
  passing on all the rows that it finds.
- **International names:** their spelling in Punycode. A misspelled one counts as another domain, so
  its support and follows lost would be wrong too.
- **The keys and screens:** that a key does its job on the row or table that you see, and that a
  number is drawn in the right cell.
- **Reasons and words:** collecting a domain's reasons, keeping a loaded shortlist's counts out of
  them, putting numbers into words, and writing the finished shortlist out.

These parts of each subject are only tested too:

| Subject | What's only tested |
|-|-|
| What a block covers | Which names are accepted. |
| Families | Taking a hidden name from its row. |
| Support | Reading a row's severity. |
| The tree | That an entry shows only under its nearest ending, Best inside, the count of names listed inside, and the order. |
| Your own blocks | That your file is kept out of the lists and the tree. |
| The candidates | Their order, and where the minimum starts and stops. |
| Bookmarking in bulk | That `a` keeps to screen 5's candidates and minimum, that it adds nothing that's already covered, and which bookmarks `u` removes. |
| A list's rows | Splitting the file into lines, which line is the header, that the CSV is read from there, numbering its lines, picking out a reason, and choosing between a block and a skip. |
| A row's name | That in CSV it's the cell in the `domain` column. |
| The follows' rows | Which first row is a header, and that a good file is accepted. |
| A stranger's text | That the rest of a reason is kept, and that error messages are safe to print too. |
| The shortlist | What its comments say, their numbers included. |
| The CSV | That a comment quotes the lists in their own words, the `false` cells, the last four headings, and that this program loads it with no row skipped. |

An import into Mastodon hasn't been tried.

### How it's tested
`stet test --thorough --scripts` runs the tests, and `stet prove --thorough` checks the proofs.

- Generated files and keys go through the screens and through the real `main`, and the results are
  compared with a plain model that uses none of the program's code (src/model.tests). One test
  visits and bookmarks every name in the tree.
- Generated shortlists are printed and loaded again, and their CSV has to have just the model's
  reasons.
- Lists with terminal commands in their reasons, rows and file names go through every screen.
- test/names.py compares names that have each character of Unicode with the UTS 46 table in
  Python's `idna` package. It's skipped without a recent one, and leaves out characters that Python
  doesn't know.
- test/demo.py runs the example at the top of this page.
- test/large.py runs 40 lists of 20,000 domains, which load in under 3 s and take about 230 MB.
  test/candidates.py bookmarks in bulk from 60 such lists that hardly overlap, and times the keys.
  test/export.py prints nearly a million rows of CSV, and loads them again as a list. test/growth.py
  times lists with 300,000 domains, reasons, notes, comments, columns, skipped rows or hidden names.
  test/hidden.py times large lists that hide a quarter of their names, in several ways.

## What's checked as it runs
Any index or sum that the compiler couldn't prove safe is checked, and so are a few lookups that
only a bug could fail, such as finding a bookmark in the tree. Such a failure is a panic.
