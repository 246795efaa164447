# Reviews

## 2027-01-06, at 880395e
Two bugs, both narrow. I saw no readable row lost, no panic and no hang.

### What I tried
- README.md's examples, odd ids, reasons, text and file names, closed output, `list` piped into `load` and `delete`, and 180 commands at once through a name, a symbolic link and a hard link.
- About 16,000 repairs of random tables, against a model of my own. The damage was the 15 kinds, stale pages, bytes put in, cut out or zeroed, and one table joined to another. Half had a backup. Each that wrote anything was stopped at a random page, and most then had pages torn or ruined while the journal waited. About 11,000 were followed by `accept-all`. The model agreed every time.
- A million rows, of the sample's size and of the largest: loaded, shifted, zeroed, doubled, restored and accepted, with `accept-all` killed before and during its writes. Nothing took over 18 s.

### Bugs
**1. A crafted row can go straight into the table.**

    ./tablefix create k.db --sample 3
    ./tablefix put k.db 79657418409115648 ABAda Oslo 'forged 190ltWUzz'
    printf y | dd of=k.db bs=1 seek=651 conv=notrunc              # a byte of that row
    dd if=/dev/zero of=k.db bs=512 seek=2 count=1 conv=notrunc    # the name index
    ./tablefix repair k.db
    ./tablefix get k.db 16706

Right: nobody put row 16706, so it's at most in review. Rule 2's one exception is README.md's limit, which says that "the made-up row turns up for review".

Seen: the plan says `recover rows 1-3, 16706`, `get` prints `16706 Ada Oslo forged 190`, and `review` prints nothing. Also, if the table has a real row `16706 Ada Oslo real`, then damage to that one byte of the crafted note is enough to take the real row out of the table, as a `conflict`. It takes someone who crafts a row on purpose.

**2. The plan gives up on a row that's still in the file.**

    ./tablefix create h.db --sample 8
    ./tablefix damage h.db stale-copy
    ./tablefix repair h.db                      # sets a version of row 1 aside
    ./tablefix put h.db 1 Bruno '?' 'order 1'   # the user puts that version
    ./tablefix damage h.db wipe --seed 2
    ./tablefix repair h.db
    ./tablefix review h.db

Right: it gives up on rows 2-8. README.md calls a row lost if it "can't be read anywhere", and row 1 is whole in the review list.

Seen: `give up on rows 1-8: only index entries are left`, though `review` then prints that very row, and `accept-all` brings it back. No data is lost, but the report is the only record of what was, and it's wrong.

### For the owner to decide
Each of these follows the rules as they're written, and could hurt a user. I saw them all.
1. **Rows lost from the review list are called deleted.** Run `create old --sample 8`, `head -c 512 old > t`, `repair t --backup old` and `damage t wipe`. A second `repair t --backup old` says "8 deleted" and leaves an empty, healthy file, which takes nothing more from a backup. Nobody deleted a row. With or without a backup, the report never says that rows in review were lost.
2. **An old page can pass for healthy.** `load` new notes for rows 1 and 20 of a 20-row sample, and put the old page 1 back, as a lost write would. `check` says healthy, and `get` gives row 1's old note and row 20's new one. An old leaf of the review list passes too. Rule 6 promises more than the format can see, and README.md now says so.
3. **An old row beats a backup that has the right one.** In that sample, `put t 2 Chen Quito moved`, take a backup, and put the old page 1 back. `repair --backup` keeps "Accra", though the city index and the backup both say "Quito". It counts "1 changed", and sets nothing aside.
4. **`accept-all` undoes a `delete`.** After `damage stale-copy`, `repair` and `delete t 1`, it puts row 1 back, in the version that lost the vote. It prints only a count, and keeps no record of which rows it took.
5. **`accept-all` can take one side of a tie.** If damage destroys one of two `conflict` versions in review, it takes the other, which in my run was the false one. And if two versions were in review as `outvoted` and `unconfirmed` before they tied, the plan says "set aside as conflict" of both, but they keep their reasons, and `accept-all t unconfirmed` picks one.
6. **Restoring a copy doesn't undo an interrupted change.** Kill `accept-all` once its journal is saved, and `cp` the file from just before over it. `list` shows every row accepted, with no warning.
7. **Another table is taken as a backup.** With the header lost, its rows are set aside as `untraced`, and `accept-all` puts them in.
8. **A renamed file leaves its journal behind, unnoticed.** A forced repair of 200 shifted rows, stopped after 15 pages and run again under a new name, left 11 good rows in review. NOTES.md says that rows can be lost this way too, which I didn't see.
9. **`--force` with a waiting journal wipes a text file** that has replaced the table, and the refusal before it suggests `--force`.
10. **`accept-all t -x`** exits with 2 as an unknown option, without the word "reason" that the ticket asks for.

## 2027-01-06, at a7f9d4c
A second review of the same code, which looked where the first didn't. One new bug. I saw no panic and no hang.

### What I tried
- Over 16,000 repairs of pages that were wrong under a right checksum: altered stamps, counts, links and dividers, and old or other pages in their place. The tables were of odd and largest rows, and each was used and repaired up to five times over, with `load`, `delete`, `find`, `accept` and `discard` checked against a model. No readable row was lost or made up, and `repair` always printed what `plan` had.
- Most of those again, interrupted, with a page that the journal doesn't write then overwritten, shortened, cut off or lengthened. Only lengthening broke rule 7.
- A file size limit hit in the middle of a change, a damaged journal, a journal given as FILE, a report sent into its own table or journal, closed input, `..` through a link, the longest file names, and `load` with CR LF, a byte-order mark and input cut short.
- Half a million rows with one name and with sparse, falling or scattered ids, and a table with 200 MB of junk after it. Nothing took over 7 s.

### Bugs
**1. A waiting journal is refused if new damage makes the file longer, and following the advice loses a row.**

    ./tablefix create t.db --sample 25
    ./tablefix damage t.db conflict --seed 2
    ./tablefix repair t.db --stop-after 2       # its pages are 0-3, 5, 8, 10 and 12
    { head -c 6656 t.db; printf x; tail -c 512 t.db; } > new    # one byte put into page 13, the last
    cat new > t.db
    ./tablefix repair t.db

Right: it finishes the journal and mends the rest, leaving 24 rows, and both versions of row 1 in review. That's what happens if the first repair finishes before the same damage, so rule 7 asks for it, and neither of its exceptions applies. README.md also says "If other pages are damaged while it waits, it's still finished".

Seen: it exits with 2, even with `--force`, saying that the journal "is another file's, or this one was damaged since", and to copy both and move it away. Once it's moved, `repair` says `give up on row 1`, and nothing is in review. `echo >> t.db` in place of that damage does the same, though it spoils no page of the table.

### For the owner to decide
Each of these follows the rules as they're written, and could hurt a user. I saw them all.
1. **One bad byte in a journal costs rows that are whole in it.** Run `create t --sample 60`, `damage t conflict` and `repair t --stop-after 6`, and overwrite byte 300 of the journal. It's refused, and once it's moved away, `repair` gives up on row 37. `plan --force` on the moved journal prints both versions, but nothing tells the user that.
2. **"Give up on" can name a tiny share of what's lost.** Cut a 1000-row sample to 50,000 bytes. The plan gives up on 11 rows, though 631 are gone. It reports the wrong size, but never says that other rows may have gone along with their index entries.
3. **An old header does more harm than none.** `create` a table, `load` 100 rows, and put the old header back, as one lost write would. The three trees still agree on every row, but `repair` empties the table, and sets all 100 aside as `unconfirmed`. With the header wiped, it keeps all 100.
4. **A journal can be taken for a table,** as in a loop over `t.db*`. `repair t.db.journal` may suggest `--force`. And in 2 of about 15,000 journals, a saved page happened to lie at its own offset, which passes for a table. I gave one to `repair`, which rewrote it unforced, and its table's `repair` then refused it as damaged.
5. **`load` takes a last line that's cut short.** On a sample, `list t | head -c 9 | load t` exits with 0, and row 1 now has the city "L" and no note.
