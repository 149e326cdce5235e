# Reviews

## 2027-01-09, again, at b0f86fb

Two small bugs, both in catalogs that an earlier version wrote. In a catalog that began in today's
format, no wrong answer, lost data or panic turned up. The code hasn't changed since the review
below, so its bug and its five questions still stand.

### What was tried
- 400 catalogs that were written by one or two of four earlier versions (8503482, ffc09c1, 41c6869
  and fc3a4f2) and then by this one, with kills and disk errors on the way, against a Python model.
- After each of those steps, a visitor who may only read. Some writers couldn't write the folder.
  Both were the same user, held to the files' modes, and not a second account.
- 25,061 power cuts, made by replaying the built program's own writes, and losing or tearing those
  that weren't synced. Some followed a kill or a failed sync, or fell in an upgrade.
- Every assigned character of Unicode 14 in a title, and 100,000 mixes of accents and odd letters.
- 60 years of turnover and halving, in which `pages` levelled off. A catalog of 2.3 GB, whose ledger
  has three levels, and one of 20,000 prefixes nested in each other.
- Signals, limits on file size and open files, failing reads, full or closed standard streams, odd
  paths and line endings, and three writers who were killed at random beside two readers.

Not tried: a power cut on a real disk, or a network folder.

### Bug 1: `check` passes an old copy of a page in an earlier format, and the upgrade keeps it
Here `old` is the program as built at ffc09c1, which writes the second format. The `dd` stands for a
write that the disk lost.

    ./old c create
    seq 0 2999 | awk '{print "add\tBook " $1 "\t" $1}' | ./old c apply
    cp c/pages before
    seq 0 1999 | awk '{print "loan\tBook " $1}' | ./old c apply
    dd if=before of=c/pages bs=4096 skip=4 seek=4 count=1 conv=notrunc
    ./titles c check; ./titles c apply < /dev/null; ./titles c suggest "Book 1599"

**Right:** `check` and `apply` exit with 4. Rule 7 counts an old copy as damage. NOTES.md says that
in an earlier format `check` "is sure to notice" one, and that a change is refused "if any part is"
damaged. Book 1599 has 1600 loans.

**Seen:** `check` prints "ok: 3,000 titles, 30 shortlists", the upgrade exits with 0, and `suggest`
prints 1599 loans. 333 books have lost a loan, and `check` still says ok. The first format (8503482)
does the same with page 8, for 31 books. In today's format, `check` reported every such page.

### Bug 2: an upgrade from the first format can lock out the visitors or the librarian
Here `old` is the program as built at 8503482. Everyone may read the catalog at first.

    ./old c create && ./old c add Dune
    (umask 077; ./titles c loan Dune)
    ls -l c

**Right:** whoever could read or change the catalog before the loan still can, as when `old` makes
that loan. README.md says only that the first change upgrades it.

**Seen:** the loan exits with 0 and no warning. `pages` is still `-rw-r--r--`, but `pages.journal` is
`-rw-------`, so a visitor's `suggest` exits with 3, "access is denied". With the usual umask of 022,
if root or a colleague makes that first change, the journal is theirs, and the librarian's loans exit
with 3. Nothing is lost, but it lasts until someone runs `chmod` or `chown`. An upgrade from the
second format keeps the owner and the mode.

### For the owner to decide
Each of these was seen, and may be deliberate.
1. **Visitors who may only read can be shut out with no restart.** Ctrl-C during a loan's sync does
   it. So does a failure of the journal's write after that sync, though the loan then exits with 0
   and no warning. They get exit code 3 until a writer runs any command, and README.md's command at
   startup doesn't cover this.
2. **A librarian who may write the files but not their folder can't change a second-format catalog.**
   A loan exits with 3, where the earlier version made it. NOTES.md gives this only after a crash.
3. **A batch that's cut off in its last line is still applied.** `withdraw<tab>Dune Messiah`, cut
   after "Dune", withdraws Dune and exits with 0. Should a last line need its newline?
4. **Huge reserves make adds slow.** With `--reserves 100000`, 100,000 adds to a catalog that had one
   book took 10 s, against 0.2 s by default. With 1,000,000 and an index, 176,000 adds were stopped
   after 100 s. README.md doesn't name this case, but SPEC.md asks only for a few reserves.
5. **A folder written as `books/.` is refused,** with exit code 3. `.` and `books/./` work.

## 2027-01-09, at 2f88b91

One bug, of speed. No wrong answer, lost data or panic turned up outside the gaps that NOTES.md names.

### What was tried
- 926 random catalogs of 50 steps each, compared after every step with the rules written out in
  Python. They had every command, many settings, ties, counts around 2^18 and 2^63, letters that
  fold or compose oddly, titles with no words, and titles around 256 bytes and a page long.
- 1,509 runs of `loan`, `apply`, `index`, `halve` and an upgrade, each with a kill, a disk error or a
  full disk at one file operation. Each commit was whole or absent, as its exit code said.
- 120 catalogs that the first version wrote, read and then upgraded, some with a kill on the way.
- Files cut short or missing, a folder or its files reached through links, a folder replaced while a
  command waited, one catalog inside another, four writers at once, and `scan` piped into `apply`.
- Up to 500,000 titles that all tie, share long starts or have thousands of first letters, a 30 MB
  title, the largest settings, and arguments that look like options.

Not tried: a real power cut, or a visitor who may only read.

### Bug: a batch that lowers or withdraws books from the top down can take minutes
With the default settings, load 500,000 titles in a script with 3,000 characters, as Chinese has.
Then reset every count, in the order that `scan` prints them:

    python3 -c 'import random as r; r.seed(1)
    for t in sorted({"".join(chr(0x4e00+r.randrange(3000)) for _ in range(4)) for _ in range(500000)}):
      print("add", t, r.randint(1,300), sep="\t")' > adds
    ./titles c create && ./titles c apply < adds
    ./titles c scan | awk -F'\t' '{print "correct\t" $2 "\t0"}' > reset
    time ./titles c apply < reset

**Right:** a few seconds. README.md gives 2.2 s for 1,000,000 changes, or 12 s indexed, and doesn't
list this among the slow cases. The same lines in reverse (`tac reset`) give the same `scan` in
0.4 s, or 1 s indexed.

**Seen:** 59 s, or 119 s indexed. A `suggest` that was started meanwhile waited for all of it. The
answers were right. It takes a large catalog, but other inputs show it too:

| Titles | Settings, all indexed | Batch | Time | In reverse |
|-|-|-|-|-|
| 100,000, Chinese | default | the reset | 34 s | 0.3 s |
| 500,000, Chinese, all tied | default | withdraw all but one, in text order | 102 s | not timed |
| 500,000, a to z | default | the reset | 14 s | 4 s |
| 500,000, a to z | `--places 100 --reserves 0` | the reset | 125 s | 8 s |

### For the owner to decide
Each of these was seen. All but the last are named in NOTES.md or README.md, and may be deliberate.
1. **Restoring only the journal can destroy newer books.** Kill an `apply` of 2,000 adds at its
   fourth sync, copy `pages.journal`, add 2,000 more books, and put that copy back. `check` exits
   with 4, but a `loan` exits with 0 and cuts `pages` from 44 pages to 30. After that, putting the
   right journal back doesn't help. Should a change refuse such a catalog?
2. **An old journal can undo commits with no report.** Copy `pages.journal`, make 100 loans, an add
   and a withdrawal, and put the copy back. All are undone, the withdrawn book is listed again, and
   `check` says ok. The latest loan is lost as quietly if a power cut leaves only two copies of it in
   the journal and both are damaged (tried by editing the file). Only NOTES.md says how to back up
   and restore. Should README.md?
3. **`halve` can change the suggestions,** though its ticket says that it doesn't. With one place,
   "Zorba" (1 loan) gives way to "Abacus", which was never borrowed. This is NOTES.md's open question.
4. **Two slow cases hold up every visitor.** `halve` took 14 s on 500,000 titles with
   `--places 500000 --threshold 400000`. With a threshold of 2 and an index, adding a second title
   with the same first 100,000 words took 28 s. Neither is likely in a reading room.
5. **Steady searching can keep a loan waiting.** On 500,000 titles with no index, three visitors who
   ran `find` without a pause held off a `loan` until they stopped, 25 s later. With two it took 0.4 s.
