# Notes

## Open questions about the spec
- **May a colleague upgrade a catalog that's shared through its group?** No, unless root owns it or
  everyone may write it. The new journal would be the colleague's, and the program can't tell
  whether the owner is in the group, so the owner could be locked out. The change exits with 3
  until the owner or root has made one.

## Rules that must always hold
1. The suggestions for a prefix are the top matches of a full scan: most loans first, with ties in
   text order. Likewise, what `find` prints is the top of `scan --words`, with no book twice and no
   place left empty while a match remains, indexed or not, and however a batch is ordered.
2. After its commit, a withdrawn book or an old count never appears, under its title or under any of
   its words.
3. A prefix has a shortlist only while it covers enough titles, and a word prefix only while it
   matches that many different books.
4. No stored prefix, of titles or of words, ends in the middle of a character.
5. A commit happens whole or not at all, and one that was reported as done survives a crash or a
   power cut. In an indexed catalog, a change and its word lists are one commit.
6. Commands that run at the same time act as if one ran after the other, so no loan is lost.
7. A damaged page is reported, and never used for an answer. An old copy of a page counts as
   damaged, in a catalog that began in today's format or from its upgrade on.
8. `halve` halves every book's count exactly once, rounding down, or changes nothing. Books whose
   counts become equal go in text order, even if that changes a suggestion.
9. `halve` never adds, loses or respells a book.
10. A batch whose last line is unfinished changes nothing.
11. Finishing an interrupted commit never destroys books in a catalog that `check` reports as
    damaged.
12. An upgrade changes nobody's right to read or write the catalog's files, whoever runs it and with
    whatever umask. If that can't be arranged, the change exits with 3 and changes nothing.

## Other rules
- Titles are matched by a key: the title with its case folded, in Unicode's composed form (NFC).
  Accents count in a key. Two titles with the same key are the same book.
- Text order is the order of the keys' code points, so "apple" comes before "Banana". It isn't any
  one language's dictionary order.
- A character is one Unicode code point. An accent that has no composed form is a character of its
  own.
- To get the words of a title or of typed text, take its key, decompose it (NFD), drop the accents
  U+0300 to U+036F and the apostrophes ' and ’, and compose it again (NFC). A word is then a longest
  run of letters, marks and numbers (Unicode's L, M and N).
- Typed words match neighboring words of a title, in order, starting at any word. All but the last
  have to be whole, and so does the last if a separator follows it. Typed text with no words matches
  every title, even one that has none. Words don't identify a book or order ties.
- `check --prefixes` prints the word lists after the title lists, in text order.
- The last line of `check` doesn't count the word lists, so it reads the same before and after
  `index`.
- Where every match of a word prefix goes on in the same way, as "hobb" does to "hobbit ", only the
  longer one has a list, and a line in `check --prefixes`. So a word prefix may have several words,
  may end with the space that makes its last word whole, and may be empty. Two word prefixes that
  match the same books through different words each have a list. One of over 256 bytes has none.
- `index` can't be undone. On an indexed catalog it changes nothing, and exits with 0.
- `halve` leaves each shortlist as long as it was, so it doesn't top up the reserves.
- The reserves have run out when a place on the shortlist falls empty and no reserve is left to take
  it.
- A batch gives the books, the suggestions and the refusal that its lines would give one at a time.
  If it needs very many refills, it may leave a list with more or fewer reserves than they would,
  which only `check --prefixes` shows.
- No answer is better than one that a power cut could take back. If a crash cut a commit short, or
  the power failed soon after one was done, the commands of a visitor who may only read exit with 3
  until someone who may write runs any command.
- A slot of the journal that can't be read isn't a damaged one, as the read may work the next time.
  The command exits with 3, even if the other copies are sound.
- A file that's wrong but has the right checksums can only come from a bug or a forger, and may end
  the command with a panic (exit 101).
- A title is trimmed, can't be blank, and can't have control characters. A prefix isn't trimmed, and
  an empty one matches every title. Both have to be UTF-8.
- A title is shown as it was spelled when it was added. To respell it, withdraw it and add it again.
- A withdrawn book's count is forgotten. Adding a title that's there already is refused.
- Counts go from 0 to 2^63 - 1, and a loan past that is refused.
- Title prefixes that cover just the same titles share one shortlist, stored at the longest of them.
- A catalog's settings can't be changed after `create`.
- Blank lines in a batch are skipped, but need their newlines too. A line may end with CR LF, and a
  byte-order mark at the start is ignored. Of several bad lines, the first is reported.
- If a commit reaches the journal but can't be copied into the pages, as on a full disk, the command
  warns and exits with 0, since the commit counts. Suggestions go on working, and the next change
  has to finish the copy first.
- A catalog that has lost `pages.journal` or `pages` is reported as damaged, and `create` won't
  replace it. To start again, remove the whole folder.
- The journal syncs two copies of each commit before it's reported as done. If one is damaged, the
  other is used and the journal is mended, with no report. Damage to both, between a crash and the
  next command, looks like a commit that the crash tore, and loses it.
- The first command after a crash may have to save the journal again, even if it only reads. That
  works on a full disk too, and for someone who may write the files but not their folder, unless the
  catalog is still in an earlier format.
- The right to change a catalog is the right to write its files. In the first format a change needed
  the folder too, and after an upgrade it doesn't.
- A journal that's saved again keeps everyone's rights too. Someone who couldn't give a new one the
  same owner and group mends it in place after a crash, and gets exit code 5 rather than 3 if the
  disk fails as a commit is synced. A crash may leave `.pages.journal.draft`, which is never read.
- `pages` never gives back space that a commit has used. A withdrawn book's is used again, for a
  title of about the same length. It can grow to 1 TB, and a busy prefix can be up to 4 GB long.
- The journal stays about as large as the pages that the largest batch rewrote. What a failed batch
  added to the files is cut off or used again by later changes.
- A change to a catalog in an earlier format checks all of it before upgrading it, and so is refused
  as damaged if `check` would report it. `apply` with no input upgrades it too.
- A change that finds a commit unfinished, in any format, checks the whole catalog first. If that
  finds damage, it exits with 4 and leaves `pages` as it was. So does `create`. A commit that lacks
  only its copies within the journal is finished by any command, even `check`.
