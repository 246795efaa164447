# Notes

## Rules that must always hold
1. A healthy file is left unchanged, byte for byte, whatever rows a backup has. Checking and planning never change any file, and nor does reading a backup.
2. A repair never loses a row that can still be read, and never makes one up. Each ends up in the table or in the review list. README.md's limits have the one exception, for crafted rows.
3. When two of the file's readable rows conflict and the evidence can't settle it, both are kept for review. Neither is passed off as the right one, by a repair or, while its rival is still in review, by `accept-all`. README.md's limits have the one exception, for ties that an earlier release didn't mark.
4. After a repair, every page has exactly one owner or is free, and the indexes match the rows.
5. Every change, even a repair with a backup or an `accept-all`, is seen whole or not at all. Wherever it's interrupted, running it again ends with the same file as if it hadn't been, and once a repair's journal is saved, that's so with or without `--backup`. If bytes are added to the table's end while the journal waits, or a page that it doesn't write becomes unreadable, `repair` ends with the same file as if the change had finished first. There are three exceptions:
   - The journal may be refused, on one of the grounds below.
   - Added bytes that lie in a page that the change writes or cuts off are lost.
   - `damage` is finished from its journal like any change, but running it again does more damage.
6. No damage makes the tool crash or hang, and a damaged file never answers a query.
7. A journal is never applied to a file with an undamaged page that its change couldn't have left, even with `--force`.
8. A version that a whole witness denies stays only if the row tree or both indexes vouch for it.
9. A backup only adds to what a repair would keep or set aside without it. Its row goes in the table only if an index vouches for it, and no version of its id can be read in the file. Its row is left out as deleted only if the review list is whole.
10. `accept-all` never changes or removes a row that's in the table, and adds none that wasn't in review.
11. If a healthy file's pages are wiped or cut off, the plan names each id that's gone, or says that others may have been lost.

## The grounds for refusing a journal
A waiting journal that's damaged, isn't a plain file, or doesn't fit its file stops every command until someone moves it away. It doesn't fit if:
- The file has more pages than the change could have left, and doesn't look like a table.
- The file has an undamaged page that the change couldn't have left, as when a backup has replaced it. A mix of a page's old bytes, its new bytes and zeros counts as one only if it has an entry that's in neither the old page nor the new.

If any page is missing or garbled, it also doesn't fit if:
- It's from before `--force` was added, the damage is to the pages that it doesn't write, and any of those can still be read. It has one fingerprint for them all, so it can't tell new damage from a restored backup.
- The file is a later version's.
- The damage is to the pages that it doesn't write, and the file looks like a table and has a whole entry, but no page starts with its old or new checksum.
- A page that it writes is garbled, and a whole entry that the change didn't know of has a byte in the pages that it writes.
- The file doesn't look like a table. This is the only ground that `--force` waives.

## Other rules
### Journals
- While a journal is waiting, readers see the file as if the change were finished, and `check` exits with 1. A command that writes finishes it first, even on a file that it then refuses, and even if the change has left the file not looking like a table.
- Finishing a journal doesn't bring back pages that were cut off. Those before a page that it writes become zeros, and the rest stay missing.
- Finishing a journal keeps any pages that the file has outgrown the change by, for `repair` to mend, so an interrupted `damage truncate` then cuts nothing off. If the change itself adds pages, the extra ones are first saved in its journal, and then count among the pages that it writes.
- The journal goes beside the file that a symbolic link leads to, and only its owner can read it. A file whose name is too long to take `.journal` is refused.
- `--stop-after` counts from a change's first page, even when it's finishing an interrupted one.

### Repairs
- A file looks like a table if it has the header's magic word, or one undamaged page in its right place. If it doesn't, a later version's header gets it refused at any offset.
- `repair` writes nothing if it can't print its plan. It needs permission to write even a healthy file.
- A repair never shrinks a file, and grows it only if there's no free page. It wipes the pages that it frees, as a delete does.
- A page records its tree and level, or that it's free. If two links of one tree both agree with that, the page goes to the parent whose range holds its keys.
- A row can be read if its bytes are whole, at any offset in the file, unless they lie inside another whole entry, or in a readable branch whose links all stay within the file.
- An index entry in a page that its index doesn't link to counts as a yes only if that index is broken. Otherwise it may be an old copy, and counts for neither side.
- If the row tree links to a ruined page that has a version of a row, it says yes to that row's versions in every ruined page, since bytes may have slid from one to another.

### Backups
- A backup is read as `list` reads it, so its review list is ignored. One that `list` would refuse stops `plan` or `repair` before anything else, even with `--force`, so a waiting journal stays unfinished.
- A backup is read once, before the command waits for FILE, and isn't kept locked. A file that's given as its own backup still has its journal finished.
- A backup's rows don't count as the readable row that `--force` needs.
- A backup's row has no vote on the file's own versions, but the three witnesses are asked about it. A *trace* of its id is an index entry with no row, or a version that this repair or an earlier one sets aside. The row gets the first fate that fits:

| Fate | When |
|-|-|
| same | That very row is kept or is in review |
| changed | Another version of its id is kept |
| restored | Both indexes say yes, or one does and no witness says no. Also, its id has no version in review, and no trace gives it another name or city |
| deleted | Its id has no trace, a witness says no, and the review list is whole |
| set aside | Otherwise, as `backup` if its id has a trace, and else as `untraced` |

### The review list
- Rows in review stay through later repairs, and don't make a file unhealthy.
- A repair lists a version once. It keeps the reason that it has, unless it ties or any old page of the list calls it a `conflict`, which makes it one.
- An id's `backup` versions are numbered after its others, and `untraced` ones last.
- If an id has several versions in review, `accept-all` takes one only if REASON singles it out and none of them is a `conflict`. The others stay in review. It takes a `conflict` whose rival has been lost only if REASON is `conflict`.
- `accept-all` refuses an unknown REASON before it touches the file. Having nothing to accept isn't a failure.
- `accept-all` prints how many rows it accepted and how many are left, and doesn't count those that it accepts by finishing a waiting journal. If it can't print that line, it fails, but its change has been made.

### Any command
- If `load` is given an id more than once, the last row counts.
- Text has to be UTF-8, can't have ASCII control characters, and `find` matches it byte for byte.
- Commands on one file wait for each other. Other programs don't, so a change is refused if its file has been changed, moved or replaced since it was read. That isn't noticed once the change has started to write.
