# Shared Blocklist Reader

Browses the server blocklists that other communities publish, in a full-screen terminal. Lists that
copy one another count as one voice, and each domain shows its independent support, the reasons
given and the local follows that a block would cut. Your bookmarks print as a shortlist when you
quit. It only reads the files that you name.

Build it, and try it on the made-up lists in demo/:

    stet build
    tmp/main --follows demo/follows.csv demo/lists/* > shortlist.txt

Press Down, Right, Space and q, and shortlist.txt holds this:

    # Shortlist: 1 domain, which would cut 4 of 773 follows.
    trollpit.example  # 3 of 3 families, 4 follows lost: harassment; brigaded our users in March; admin joins in the harassment

| Key | What it does |
|-|-|
| Up, Down, Page Up, Page Down, Home, End | Move |
| Right or Enter, Left or Backspace | Open an ending (marked ›), and go back |
| Space | Add or remove a bookmark (★). What a bookmark covers is marked ☆ |
| s | Sort by support, by follows lost or by name |
| Tab | Move between the table and the reasons, to scroll them |
| 1, 2, 3, 4 | Show the domains, the shortlist, the families or the skipped rows |
| q | Quit and print the shortlist. Ctrl-C quits without printing |

**Support** is the number of families that block a domain, by its own name or by one of its endings.
**Best inside** is the highest support among its subdomains. Two lists are near-identical, and so in
one family, if they share 80% of the domains that either names. `--similarity 90` changes that.

## The files
- **A list** is CSV with a `domain` column, as Mastodon exports it, or plain text with lines such as
  `bad.example # reason`. A printed shortlist is such a list too. Rows that can't be used, such as
  the partly hidden `b*d.example`, are counted on every screen and shown on screen 4.
- **The follows** are rows of `domain,count`, with or without that header.

## What's proved
- A block covers its own name and its subdomains at any depth, and nothing else. Blocking
  bad.example never reaches notbad.example.
- Lists that are alike enough are in one family, and lists are in one family only if a chain of such
  pairs links them. Measuring how alike two lists are is only tested.
- The voices against a domain are exactly the families that have a list which covers it, each once.
- The follows lost to a block, or to all the bookmarks together, are exactly the follows that they
  cover, each counted once.
- Adding or removing a bookmark changes no other, and leaves the shortlist's total right.

## What's only tested
Reading the files and normalizing names, the tree and its order, collecting the reasons, removing
control characters from other people's text, and getting the proved numbers onto the screen and into
the printed shortlist. The tree's numbers are compared with a plain count on generated lists.
test/large.py runs 40 lists of 20,000 domains, which load in about 1.5 s and take about 180 MB.
