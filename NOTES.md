# Notes

## Open questions about the spec
- **Does case matter?** Visitors won't type capitals, so it doesn't. Titles are matched by a key:
  the title with its case folded, in Unicode's composed form (NFC). Accents do count. Two titles
  with the same key are the same book.
- **What is text order?** The order of the keys' code points, so "apple" comes before "Banana". It
  isn't any one language's dictionary order.
- **What is a character?** One Unicode code point of a key. An accent that has no composed form is a
  character of its own.
- **How short is a shortlist, how few are the reserves, and how many titles are enough?** 10, 4 and
  32, unless others are chosen when the catalog is created.
- **When have the reserves run out?** When a place on the shortlist falls empty and no reserve is
  left to take it.
- **Is no answer better than one that a power cut could take back?** Yes. If a crash cut a commit
  short, or the power failed soon after one was done, a visitor who may only read the catalog can't
  tell whether that commit is on the disk. Their commands exit with 3 until someone who may write
  runs any command, even a suggestion. So run one when the computer starts. A second sync in each
  commit would spare the visitors after a finished commit, and double a loan's wait for the disk.
- **Is a slot of the journal that can't be read a damaged one?** No. A read that fails may work the
  next time, so the command exits with 3, even if the other copies are sound. A bad sector there
  stops the catalog. The alternative is to pass over one such slot, and save a new journal.
- **Do forged files have to be reported as damaged?** No. One that's wrong but has the right
  checksums can only come from a bug or a forger, and may end the command with a panic (exit 101).

## Rules that must always hold
1. The suggestions for a prefix are the top matches of a full scan: most loans first, with ties in
   text order.
2. A withdrawn book never appears after its commit.
3. A prefix has a shortlist only while it covers enough titles.
4. No stored prefix ends in the middle of a character.
5. A commit happens whole or not at all, and one that was reported as done survives a crash or a
   power cut.
6. Commands that run at the same time act as if one ran after the other, so no loan is lost.
7. A damaged page is reported, and never used for an answer. An old copy of a page counts as
   damaged.

## Other rules
- A title is trimmed, can't be blank, and can't have control characters. A prefix isn't trimmed, and
  an empty one matches every title. Both have to be UTF-8.
- A title is shown as it was spelled when it was added. To respell it, withdraw it and add it again.
- A withdrawn book's count is forgotten. Adding a title that's there already is refused.
- Counts go from 0 to 2^63 - 1, and a loan past that is refused.
- Prefixes that cover just the same titles share one shortlist, stored at the longest of them.
- A catalog's settings can't be changed after `create`.
- Blank lines in a batch are skipped.
- If a commit reaches the journal but can't be copied into the pages, as on a full disk, the command
  warns and exits with 0, since the commit counts. Suggestions go on working, and the next change
  has to finish the copy first.
- To back a catalog up, copy its whole folder while no change is running. The latest commits are
  usually only in `pages.journal`. A catalog that has lost that file or `pages` is reported as
  damaged, and `create` won't replace it. To start again, remove the whole folder.
- The journal syncs two copies of each commit before it's reported as done. If one is damaged, the
  other is used and the journal is mended, with no report. Damage to both, between a crash and the
  next command, looks like a commit that the crash tore, and loses it.
- The first command after a crash may have to save the journal again, even if it only reads. That
  works on a full disk too, and for someone who may write the files but not their folder, unless the
  catalog is still in an earlier format.
- `pages` never gives back space that a commit has used. A withdrawn book's is used again, for a
  title of about the same length. It can grow to 1 TB, and a busy prefix can be up to 4 GB long.
- The journal stays about as large as the pages that the largest batch rewrote. What a failed batch
  added to the files is cut off or used again by later changes.
- A change to a catalog in an earlier format checks all of it before upgrading it, and so is refused
  as damaged if any part is. `apply` with no input upgrades it too. Until then, only `check` is sure
  to notice an old copy of one of its pages.
- Putting back an old copy of the whole journal is like restoring a backup: if `pages` hasn't
  changed since, the catalog goes back to that commit with no report. Otherwise it's reported as
  damaged, unless that journal has an unfinished copy or is in the second format. Such a one can't
  be told from a crash, and the next change may cut off or overwrite the newer pages. So only ever
  restore both files together.
