# Notes

## Open questions about the spec
There are none.

## Rules that must always hold
1. The suggestions for a prefix are the top matches of a full scan: most loans first, with ties in
   text order. Likewise, what `find` prints is the top of `scan --words`, with no book twice and no
   place left empty while a match remains, indexed or not, and however a batch is ordered.
2. After its commit, a withdrawn book or an old count never appears, under its title or under any of
   its words.
3. A prefix has a shortlist only while it covers enough titles, and a word prefix only while it
   matches that many different books.
4. No stored prefix, of titles or of words, ends in the middle of a character.
5. A commit happens whole or not at all, and one that was reported as done survives a crash or a
   power cut. In an indexed catalog, a change and its word lists are one commit.
6. Commands that run at the same time act as if one ran after the other, so no loan is lost.
7. A damaged page is reported, and never used for an answer. An old copy of a page counts as
   damaged, in a catalog that began in today's format or from its upgrade on.
8. `halve` halves every book's count exactly once, rounding down, or changes nothing. It never adds,
   loses or respells a book. Books whose counts become equal go in text order, even if that changes
   a suggestion.
9. A batch whose last line is unfinished changes nothing.
10. Finishing an interrupted commit never destroys books in a catalog that `check` reports as
    damaged. In any format, a change or a `create` that finds one checks the whole catalog first,
    and on damage exits with 4 and leaves `pages` as it was.
11. A new journal, whether from an upgrade or after a crash, changes nobody's right to read or write
    the catalog's files, whoever makes it and with whatever umask. It gets the owner, group, mode
    and access list of the one before, or of `pages` if there was none. An upgrade that can't keep
    everyone's rights exits with 3 and changes nothing. So a colleague can't upgrade a catalog
    that's shared through its group, unless root owns it or everyone may write it.

## Other rules

### Titles and counts
- A title is trimmed, can't be blank, and can't have control characters. A prefix isn't trimmed, and
  an empty one matches every title. Both have to be UTF-8.
- Titles are matched by a key: the title with its case folded, in Unicode's composed form (NFC).
  Accents count in a key. Two titles with the same key are the same book, so the second is refused.
- Text order is the order of the keys' code points, so "apple" comes before "Banana". It isn't any
  one language's dictionary order.
- A character is one Unicode code point. An accent that has no composed form is a character of its
  own.
- A title is shown as it was spelled when it was added. To respell it, withdraw it and add it again.
  A withdrawn book's count is forgotten.
- Counts go from 0 to 2^63 - 1, and a loan past that is refused.

### Words
- To get the words of a title or of typed text, take its key, decompose it (NFD), drop the accents
  U+0300 to U+036F and the apostrophes ' and ’, and compose it again (NFC). A word is then a longest
  run of letters, marks and numbers (Unicode's L, M and N).
- Typed words match neighboring words of a title, in order, starting at any word. All but the last
  have to be whole, and so does the last if a separator follows it. Typed text with no words matches
  every title, even one that has none.
- `index` can't be undone. On an indexed catalog it changes nothing, and exits with 0.

### Shortlists
- A catalog's settings can't be changed after `create`.
- Prefixes that cover just the same titles share one shortlist, stored at the longest of them. The
  same goes for a word prefix whose every match goes on in the same way, as "hobb" does to
  "hobbit ". So a word prefix may have several words, may end with the space that makes its last
  word whole, and may be empty. Two word prefixes that match the same books through different words
  each have a list. One of over 256 bytes has none.
- The reserves have run out when a place on the shortlist falls empty and no reserve is left to take
  it. `halve` doesn't top them up.
- `check --prefixes` prints the title lists and then the word lists, each in text order, in lines
  such as `"the " lists 2 of 3` and `words "ho" lists 2 of 3`. Its last line counts only the title
  lists.

### Batches
- A batch gives the books, the suggestions and the refusal that its lines would give one at a time.
  If it needs very many refills, it may leave a list with more or fewer reserves than they would,
  which only `check --prefixes` shows.
- Blank lines in a batch are skipped, but need their newlines too. A line may end with CR LF, and a
  byte-order mark at the start is ignored. Of several bad lines, the first is reported. A missing
  newline is bad input, with exit code 2.

### Crashes and failing disks
- No answer is better than one that a power cut could take back. So if a crash cut a commit short,
  or the power failed soon after one was done, the next command saves the journal again, even if it
  only reads.
- On a full disk, without the right to write the folder, or if a new journal would change anyone's
  rights, that command mends the journal in place, unless the catalog is still in an earlier format.
  A crash may leave `.pages.journal.draft`, which is never read.
- If the disk fails as a commit is synced, someone who can't give a new journal the same owner and
  group gets exit code 5 rather than 3.
- If a commit reaches the journal but can't be copied into the pages, as on a full disk, the command
  warns and exits with 0, since the commit counts. Suggestions go on working, and the next change
  has to finish the copy first.

### Damage
- The journal syncs two copies of each commit before it's reported as done. If one is damaged, the
  other is used and the journal is mended, with no report. Damage to both, between a crash and the
  next command, looks like a commit that the crash tore, and loses it.
- A slot of the journal that can't be read isn't a damaged one, as the read may work the next time.
  The command exits with 3, even if the other copies are sound.
- A catalog that has lost `pages.journal` or `pages` is reported as damaged, and `create` won't
  replace it. To start again, remove the whole folder.
- A file that's wrong but has the right checksums can only come from a bug or a forger, and may end
  the command with a panic (exit 101).

### The files
- The right to change a catalog in today's format is the right to write its files.
- Any change upgrades a catalog in an earlier format, even `apply` with no input. It checks all of
  the catalog first, and so is refused as damaged if `check` would report it.
- `pages` never gives back space that a commit has used. A withdrawn book's is used again, for a
  title of about the same length. `halve` never makes it larger, apart from an upgrade. It can grow
  to 1 TB, and a prefix that has a shortlist can be up to 4 GB long.
- A version from before `index` reports an indexed catalog as damaged.
- The journal stays about as large as the pages that the largest batch rewrote. What a failed batch
  added to the files is cut off or used again by later changes.
