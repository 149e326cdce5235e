# Reviews

## 2027-01-09, at 2f88b91

One bug, of speed. No wrong answer, lost data or panic turned up outside the gaps that NOTES.md names.

### What was tried
- 926 random catalogs of 50 steps each, compared after every step with the rules written out in
  Python. They had every command, many settings, ties, counts around 2^18 and 2^63, letters that
  fold or compose oddly, titles with no words, and titles around 256 bytes and a page long.
- 1,509 runs of `loan`, `apply`, `index`, `halve` and an upgrade, each with a kill, a disk error or a
  full disk at one file operation. Each commit was whole or absent, as its exit code said.
- 120 catalogs that the first version wrote, read and then upgraded, some with a kill on the way.
- Files cut short or missing, a folder or its files reached through links, a folder replaced while a
  command waited, one catalog inside another, four writers at once, and `scan` piped into `apply`.
- Up to 500,000 titles that all tie, share long starts or have thousands of first letters, a 30 MB
  title, the largest settings, and arguments that look like options.

Not tried: a real power cut, or a visitor who may only read.

### Bug: a batch that lowers or withdraws books from the top down can take minutes
With the default settings, load 500,000 titles in a script with 3,000 characters, as Chinese has.
Then reset every count, in the order that `scan` prints them:

    python3 -c 'import random as r; r.seed(1)
    for t in sorted({"".join(chr(0x4e00+r.randrange(3000)) for _ in range(4)) for _ in range(500000)}):
      print("add", t, r.randint(1,300), sep="\t")' > adds
    ./titles c create && ./titles c apply < adds
    ./titles c scan | awk -F'\t' '{print "correct\t" $2 "\t0"}' > reset
    time ./titles c apply < reset

**Right:** a few seconds. README.md gives 2.2 s for 1,000,000 changes, or 12 s indexed, and doesn't
list this among the slow cases. The same lines in reverse (`tac reset`) give the same `scan` in
0.4 s, or 1 s indexed.

**Seen:** 59 s, or 119 s indexed. A `suggest` that was started meanwhile waited for all of it. The
answers were right. It takes a large catalog, but other inputs show it too:

| Titles | Settings, all indexed | Batch | Time | In reverse |
|-|-|-|-|-|
| 100,000, Chinese | default | the reset | 34 s | 0.3 s |
| 500,000, Chinese, all tied | default | withdraw all but one, in text order | 102 s | not timed |
| 500,000, a to z | default | the reset | 14 s | 4 s |
| 500,000, a to z | `--places 100 --reserves 0` | the reset | 125 s | 8 s |

### For the owner to decide
Each of these was seen. All but the last are named in NOTES.md or README.md, and may be deliberate.
1. **Restoring only the journal can destroy newer books.** Kill an `apply` of 2,000 adds at its
   fourth sync, copy `pages.journal`, add 2,000 more books, and put that copy back. `check` exits
   with 4, but a `loan` exits with 0 and cuts `pages` from 44 pages to 30. After that, putting the
   right journal back doesn't help. Should a change refuse such a catalog?
2. **An old journal can undo commits with no report.** Copy `pages.journal`, make 100 loans, an add
   and a withdrawal, and put the copy back. All are undone, the withdrawn book is listed again, and
   `check` says ok. The latest loan is lost as quietly if a power cut leaves only two copies of it in
   the journal and both are damaged (tried by editing the file). Only NOTES.md says how to back up
   and restore. Should README.md?
3. **`halve` can change the suggestions,** though its ticket says that it doesn't. With one place,
   "Zorba" (1 loan) gives way to "Abacus", which was never borrowed. This is NOTES.md's open question.
4. **Two slow cases hold up every visitor.** `halve` took 14 s on 500,000 titles with
   `--places 500000 --threshold 400000`. With a threshold of 2 and an index, adding a second title
   with the same first 100,000 words took 28 s. Neither is likely in a reading room.
5. **Steady searching can keep a loan waiting.** On 500,000 titles with no index, three visitors who
   ran `find` without a pause held off a `loan` until they stopped, 25 s later. With two it took 0.4 s.
