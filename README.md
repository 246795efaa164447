# tablefix

A small paged storage engine, with a checker for files that no longer open. It builds tables and damages them on purpose. It then cross-examines a file's trees, indexes and free list, prints a repair plan, and carries that out under a journal.

`stet build -o tablefix` builds it.

    ./tablefix create orders.db --sample 60
    ./tablefix damage orders.db freed-page
    ./tablefix damage orders.db conflict
    ./tablefix plan orders.db                     # prints the findings and the plan
    ./tablefix repair orders.db --stop-after 2    # interrupts itself after two pages
    ./tablefix repair orders.db                   # finishes from the journal
    ./tablefix review orders.db                   # shows both versions of row 37
    ./tablefix accept orders.db 37 2
    ./tablefix check orders.db

| Command | What it does |
|-|-|
| `create FILE [--sample N]` | Makes a table |
| `put FILE ID NAME CITY [NOTE]`, `delete FILE ID` | Adds or replaces a row, or deletes one |
| `load FILE` | Puts all the rows on standard input, or none. It reads what `list` prints |
| `get FILE ID`, `find FILE name\|city VALUE`, `list FILE` | Prints rows, with tabs between the fields |
| `damage FILE KIND [--seed N]` | Does one of 15 kinds of damage, which `damage --help` lists |
| `pages FILE` | Prints each page's owner and links |
| `check FILE [--force]`, `plan FILE [--force] [--backup OLD]` | Prints what's wrong. `plan` adds what a repair would do |
| `repair FILE [--stop-after N] [--force] [--backup OLD]` | Prints the plan, and carries it out |
| `review FILE` | Prints the rows that were set aside: id, version, reason, name, city and note |
| `accept FILE ID VERSION`, `discard FILE ID` | Drops a row's versions from the review list. `accept` puts the chosen one in the table, in place of any that's there |
| `accept-all FILE [REASON]` | Fills the table's gaps from the review list, in one change |

It exits with 1 if `check` or `plan` finds work to do, or the row isn't there, with 2 if the command fails or is refused, and with 3 if `--stop-after` stopped it.

A file that doesn't look like a table is refused, as one is if its first bytes have moved. `--force` says "this is my table", and waives that test alone. The file is then repaired by the usual rules, if it has a readable row and isn't a later version's. Everything else in it is wiped, so don't force an archive that holds a table. `--force` also finishes a waiting journal whose file no longer looks like a table, as after a power cut that garbled every page. It can't tell such a file from a text file that's no longer than the table was. Where `--force` would help, the refusal says so.

## Filling in lost rows from a backup
`--backup OLD` brings back rows that the damage destroyed, and keeps the changes that survived it.

    ./tablefix create shop.db --sample 20
    cp shop.db old.db                          # the backup
    ./tablefix put shop.db 2 Chen Quito moved  # the table goes on changing
    ./tablefix put shop.db 12 Freya Accra paid
    ./tablefix delete shop.db 20
    ./tablefix damage shop.db wipe --seed 9    # rows 1 to 9 are gone
    ./tablefix plan shop.db --backup old.db    # read the totals first
    ./tablefix repair shop.db --backup old.db
    ./tablefix review shop.db                  # shows the backup's row 2, with its old city
    ./tablefix accept shop.db 2 1              # or discard it, and put it as it should be
    ./tablefix check shop.db

The plan starts:

    backup: 9 same, 1 changed, 8 restored, 1 deleted, 1 set aside
    restore rows 1, 3-9 from the backup
    set aside as backup: row 2 "Chen" "Accra" "order 2" (row tree: unsure, name index: yes, city index: no)

OLD is read as `list` reads it, so its review list is ignored, and neither it nor its journal is changed, unless it's also named as FILE (NOTES.md). If `list` would refuse it, the command exits with 2 before it does anything else. A healthy file takes nothing from a backup. One journal covers the repair and the backup's rows, so once that's saved, `repair` finishes both, with or without the option.

- A restored row's note may be out of date, and so may a name or city whose index was unsure.
- Nothing shows that OLD is this table's backup, so read the plan's totals first.
- A repair without the backup erases the traces, so give it the first time.
- A deleted row can come back, if a broken index still has an old copy of its entry.
- Earlier releases take a file with `backup` or `untraced` rows in review to be damaged, and their `repair` drops those rows.

## Accepting the rows in review in one go
`accept-all` moves rows from the review list into the table. With a REASON, which is `conflict`, `outvoted`, `unconfirmed`, `backup` or `untraced`, it takes only those that were set aside for it.

    ./tablefix create monday.db --sample 20
    head -c 512 monday.db > today.db               # every row is lost
    ./tablefix repair today.db --backup monday.db  # sets all 20 aside, as untraced
    ./tablefix put today.db 2 Zoe Quito paid
    ./tablefix accept-all today.db untraced        # prints "19 accepted, 1 left in review"
    ./tablefix review today.db                     # shows the backup's row 2

A row stays in review, with its reason, for `accept` or `discard` to settle, if:
- its id is in the table, since that row may be newer
- another version of its id was asked for too, as they all are if there's no REASON
- its id has several versions, and any of them is a `conflict`
- it's a `conflict` whose rival has been lost, and REASON isn't `conflict`.

Having nothing to accept isn't a failure. The command weighs no evidence, so it can bring back a row that's out of date or was deleted, even since the repair: `delete` leaves an id's versions in review. `discard` those first.

## The file
A row has an id from 0 to 2^63 - 1, a name and a city of up to 40 bytes, and a note of up to 64. A file is made of 512-byte pages: a header, a free list and four B+trees, for the rows, the name index, the city index and the review list. src/page.stet gives the format. While a change is under way there's also a FILE.journal, which has to stay with the file. If other pages are damaged while it waits, or bytes are added to the table's end, it's still finished, and the same `repair` then mends them.

Every command reads and checks the whole file, which suits small tables. A million rows (150 MB) take about 1.5 s to check, and 4 s and 1.4 GB of memory to repair. With a backup as large, a repair takes up to half as long again, and 1.6 GB. Accepting a million rows takes about 4 s and 0.8 GB.

## Limits
- It repairs only its own format: one table to a file, with fixed columns and two indexes.
- Someone who can put rows can craft a part of one, or the end of one and the start of the next, to read as a further row. Once that page is damaged, the made-up row turns up for review.
- A journal can only judge a file by its pages. A backup or another table is taken for its own if each undamaged page is one that the change could have left.
- A journal from before `--force` was added is still finished, but not after more damage to the table's own pages (NOTES.md). Those releases can't read today's journals.
- Earlier releases didn't mark a tie between versions that were all in review already. Nothing in such a file shows that they tied, so `accept-all` can take one, if REASON singles it out.

## How it decides
**A page that's claimed twice** goes to the claim that agrees with the page's own stamp: its tree and level, or "free". Within a tree, it goes to the parent whose range holds its keys.

**A row** is looked for in every page, even an orphaned or ruined one, since each has its own checksum. It's found even if damage has moved it across the edge of a page. Three witnesses are asked about each version of it: the row tree and the two indexes. A witness with a broken link or an unreadable page can say yes, but never no. A version stays if it has more yeses than any other, at least one, and no fewer than its noes. If it has as many noes as yeses, the row tree has to say yes. The rest are set aside as `conflict` (a tie), `outvoted` or `unconfirmed`. A version that's in review already keeps its reason, unless it ties, which makes it a `conflict`.

A row that can't be read anywhere is lost, unless a backup has it. The report gives what the indexes knew of it, and the repair then erases that, so keep a copy of a file that matters. If an older copy of the row survives, that may be recovered in its place, or set aside if a whole index contradicts it. Otherwise the plan says `give up on row 15`, or `only the review list still has row 15` if any version of it is in review.

A witness or the review list is *whole* if the header can be read, and it has no broken link or unreadable page. If none of the three witnesses is whole, or the review list isn't, the plan says `other rows may have been lost without a trace`. It can't tell whether any were. Nor does a plan without that step show that none were, since old pages can hide a loss: a witness that has gone back to an earlier state may look whole, and know nothing of later rows.

**A backup's row** has no vote on the file's own versions. The three witnesses are asked about it too. A *trace* of its id is an entry with no row, or a version that this repair or an earlier one sets aside. It gets the first fate that fits:

| Fate | When | What's done |
|-|-|-|
| same | That very row is kept or is in review | Nothing |
| changed | Another version of its id is kept | Nothing |
| restored | Both indexes say yes, or one does and no witness says no. Also, its id has no version in review, and no trace gives it another name or city | It goes in the table |
| deleted | Its id has no trace, a witness says no, and the review list is whole | It's left out |
| set aside | Otherwise | It goes in review, as `backup` if its id has a trace, and else as `untraced` |

An id's `backup` versions are numbered after its others, and `untraced` ones last.

## What's proved
The numbers are those of the rules in NOTES.md. The proofs rest on these parts, which are only tested:
- reading and writing the bytes of one page or one entry, and telling whether a page is undamaged
- the B+trees, and so the answers to queries, and what a change does to the rows
- following every link in a file, to find which pages a tree owns and whether it's whole
- finding keys out of order, and indexes that don't match the rows.

**Leaving a file alone (1).** `check`, `plan`, `pages` and the queries write nothing. `repair` starts no change to a file that it has found healthy. That a sound file is found healthy is only tested.

**Finding the rows (2).** Every entry of a readable leaf is found. So is every whole entry that starts anywhere in an unreadable page, unless it lies inside another whole one. Nothing is found that isn't there, though crafted bytes can read as a row (see Limits). Each of the row tree's rows that's found is chosen either to stay or to be set aside, and no other row is. Leaving out an entry that lies inside another is only tested, as is choosing which readable branches to search too.

**Choosing between them (3, 8).** Each witness answers as src/evidence.stet says, and a version is chosen to stay exactly when "How it decides" says so. If the best two tie, no row with their id stays. A version that a whole witness denies stays only if the row tree or both indexes say yes. The reason that a row is set aside with is only tested, and so is whether a tie is marked as a `conflict`.

**Using a backup (9).** A backup's row is chosen to be restored exactly when the table of fates says so. That's only if an index says yes, and no version of its id can be read in the file. No row is added that isn't the backup's, none is called deleted unless the review list was found whole, and the totals add up to its number of rows. Reading a backup writes nothing, and succeeds only if it's found healthy. Until then no report is printed, and FILE isn't opened to write. It's only tested that the plan is given the rows that were read, and otherwise which of the other four fates a row gets.

**Accepting in one go (3, 5, 10).** `accept-all` puts a row only if it was read from the review list, and a lookup of its id in the table finds nothing. It removes entries from the review list alone. It starts at most one change, and prints its line only after that's written. With an unknown reason, it doesn't open the file to write.

Two of its steps are proved, but it's only tested that the command uses them rightly, and so that it obeys your REASON and leaves a tie alone:
- Given a reason, it puts no row that has another. Given none, it puts no `conflict`.
- Given an id's versions, it picks one exactly if that alone was asked for, and either it has no rival or none of them is a `conflict`. A `conflict` is asked for only by name.

It's also only tested that every gap that can be filled is, that the other rows stay in review, and that the two numbers are right.

**Owning pages (4).** A file is called healthy only if all of its pages are readable, each has an owner, and no link that was followed was turned down. A repair's allocator is told which pages stay. It hands out none of those, and no page twice, and lists each of the rest as spare exactly once.

**Being interrupted (5, 7).**
- `repair` starts no change but the plan that it made for this file and any backup, checked and printed. It doesn't succeed on a damaged file without writing that. The plan's wording is only tested.
- No page of an existing file is written until a journal has been saved that records that very change. Exactly its pages are then written, each in its place, and the journal is removed only after they're synced.
- A change starts only if the file is still in its place, and still holds what the change was made from.
- A writer finishes any waiting journal before it starts a change, and only if that journal fits the file. Readers see the file as if it were finished, with any pages that it has outgrown the change by. Where pages have been cut off, or the last one is short, what they see is only tested.
- A journal fits the file that its own interruption leaves, and finishing it gives the intended pages. A page that was being written may be *torn*: any mix of its old bytes, its new bytes and zeros. It may even be missing or garbled, unless the file then looks like another (NOTES.md). The one torn page that's refused is an undamaged one, with an entry that neither the old page nor the new one had.
- It still fits if pages that it doesn't write become unreadable or are cut off, or if any number of unreadable pages are added. For that, the pages that it writes have to be wholly old or new, the file has to look like a table of this version, and one page has to start with its old checksum.
- Forced or not, it never fits a file with an undamaged page that the change couldn't have left. A page that it writes has to be old, new or torn, and any other has to have its old checksum and 64-bit fingerprint.

The last three are about pages in memory, and today's journals. These are only tested: what a disk keeps after a crash, recognizing a torn page, earlier releases' journals, and the other grounds for refusing another file. So is ending with the very same file, when a command is run again or when damage comes or bytes are added while a journal waits.

**Saying what's lost (11).** This is only tested: which ids the plan gives up on or finds only in review, and when it says that others may have been lost.

**Forcing.** A file is diagnosed exactly if it isn't a later version's, and either looks like a table or is forced and has a readable row. Only `repair --force` opens a file to write as forced. Recognizing a table or a later version, that forcing changes nothing else, and when a refusal names `--force` are only tested.

**Refusing a damaged file (6).** A command prints, succeeds, says that a row is missing, or starts a change only after it has found its file healthy. Only `create`, `damage`, `pages`, `check`, `plan` and `repair` are let off. A command that writes finishes any waiting journal first, even on a file that it then refuses. "Healthy" means that the pages agree with each other, so an old copy of a page isn't noticed if it differs only in a note, or in the review list. That no damage makes the tool crash or hang is only tested.

**Checked on every repair, before it writes (2, 4, 9).** Building the new pages isn't proved, so the repaired file is diagnosed again, and has to be healthy. Its table has to hold exactly the rows that were to be kept or restored. The table and the review list together have to hold exactly the rows that were found before, and those that the backup adds.

**How it's tested.** Repairs are tried on the 15 kinds of damage, on lost and torn writes, on wild links, and on bytes that were put in, taken out or overwritten anywhere. An audit and a referee that share no code with the program then say, from the bytes alone, whether the result is sound, which side each row belongs on, and what reason it has in review. Pages that are malformed under a right checksum get just the audit. The referee also works out the fate of each of a backup's rows, and the result has to be that of a repair without the backup, with just those rows added. Where pages are wiped or cut off, the plan has to account for each row that the file had before. A repair, a forced one, one with a backup, one that follows new damage or added bytes, a put and an `accept-all` are tried with a kill, a power cut and a failing disk at each file operation. A repair, with or without a backup, a put and an `accept-all` are also tried beside other commands.
