# Notes

## Open questions
- **How alike is "near-identical"?** The spec gives no number. Two lists are near-identical if they
  share at least 80% of the domains that either names. A short list that was copied whole into a
  much longer one isn't near-identical to it, so those are two voices.
- **Does a chain of copies make one family?** Here it does: if A is near B and B is near C, all
  three are one family, even if A and C have drifted apart. Otherwise two near-identical lists
  could count twice.
- **What if a family's lists disagree?** The family supports a block if any of its lists does.
- **Is a silence a block?** Mastodon's lists can silence a server without cutting its follows. Such
  a row counts as support, and is marked. "Follows lost" is always the cost of a full block.

## Rules that must always hold
1. Lists in one family count as a single voice.
2. Near-identical lists are always in one family, and lists that no chain of near-identical ones
   links are never in one.
3. Blocking a domain covers its subdomains, and never an unrelated name that merely ends in the
   same letters.
4. Overlapping blocks count each lost follow once, and no lost follow goes uncounted.
5. The shortlist that's printed has exactly the domains that I bookmarked.
6. Nothing in my files is dropped without my being told.
7. A stranger's list can't send commands to my terminal, or add a line to my shortlist.
