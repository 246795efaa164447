# tablefix

tablefix repairs a table file that no longer opens. It finds what's wrong, prints a plan, and rebuilds the file from the rows that can still be read. When it can't tell whether a row is right, it sets the row aside for you to review. It can also make tables and damage them on purpose, so that you can practice.

## Repairing a damaged file
Build the tool, and make a damaged table to try it on:

    stet build -o tablefix
    ./tablefix create orders.db --sample 60
    ./tablefix damage orders.db conflict

Keep a copy, since a repair erases what's left of any row that it can't save. Then ask for the plan, which changes nothing:

    cp orders.db orders.copy
    ./tablefix plan orders.db

It says what's wrong, and then what a repair would do. Here it starts:

    conflict: row 37 has 2 versions
    plan:
      set aside as conflict: row 37 "Chen" "Accra" "?" (row tree: yes, name index: yes, city index: yes)
      set aside as conflict: row 37 "Chen" "Accra" "order 37" (row tree: yes, name index: yes, city index: yes)

The file has two different rows with the id 37, which are called *versions*, and the evidence in brackets is the same for each. So both will go to the *review list*, which is a part of the file that holds doubtful rows outside the table. Carry out the plan, look at that list, and choose the second version:

    ./tablefix repair orders.db
    ./tablefix review orders.db
    ./tablefix accept orders.db 37 2
    ./tablefix check orders.db

The last command prints `healthy: 60 rows, 0 set aside, 23 pages, 3 free`. A *healthy* file is one whose parts all agree. A repair leaves such a file unchanged.

### If a repair is interrupted
Run it again. Every change is first saved in a *journal*, a file named FILE.journal, and the next command that writes finishes the change from there. Keep the journal with its table. You can try this with `repair --stop-after 2`.

### If the file isn't recognized
A file that doesn't look like a table is refused, as one is if its first bytes have moved. `--force` says "this is my table", and waives that test alone, both for a repair and for finishing a journal. The file still has to have a readable row or a waiting journal, and can't be from a later version of the format. The refusal tells you when `--force` would help.

### If you have a backup
`--backup OLD` brings back rows that the damage destroyed, and keeps the changes that survived it. Give it to the first repair, which erases the evidence that it needs.

    ./tablefix create shop.db --sample 20
    cp shop.db old.db                          # the backup
    ./tablefix put shop.db 2 Chen Quito moved  # the table goes on changing
    ./tablefix delete shop.db 20
    ./tablefix damage shop.db wipe --seed 9    # rows 1 to 9 are gone
    ./tablefix plan shop.db --backup old.db
    ./tablefix repair shop.db --backup old.db

The plan counts what becomes of the backup's rows:

    backup: 10 same, 0 changed, 8 restored, 1 deleted, 1 set aside

A row is *same* if the file still has it, and *changed* if the file keeps another version. It's *restored* to the table if the damaged file shows that it belongs there, and left out as *deleted* if the file shows that it doesn't. The rest are set aside, as the backup's row 2 is here, with its old city.

### Settling the review list
`accept` puts one version in the table, in place of any that's there, and drops its rivals. `discard` drops them all. Each version is listed with the reason that it was set aside:

| Reason | What it means |
|-|-|
| `conflict` | Another version had just as much evidence. This is called a *tie* |
| `outvoted` | Another version had more |
| `unconfirmed` | There was too little evidence that it belongs in the table |
| `backup` | It's from the backup, and the file had some trace of its id |
| `untraced` | It's from the backup, and the file couldn't say whether it was deleted |

`accept-all` accepts many rows in one change, or just those with the REASON that you give. It only fills gaps in the table, and it never chooses between versions for you. For example, `./tablefix accept-all shop.db backup` accepts row 2 above.

## Commands
| Command | What it does |
|-|-|
| `check FILE [--force]` | Prints what's wrong |
| `plan FILE [--force] [--backup OLD]` | Prints that, and what a repair would do |
| `repair FILE [--force] [--backup OLD] [--stop-after N]` | Prints the plan, and carries it out |
| `review FILE` | Prints each row in review: its id, version number, reason, name, city and note |
| `accept FILE ID VERSION`, `discard FILE ID`, `accept-all FILE [REASON]` | Settles rows in review |
| `create FILE [--sample N]` | Makes a table |
| `put FILE ID NAME CITY [NOTE]`, `delete FILE ID` | Adds or replaces a row, or deletes one |
| `get FILE ID`, `find FILE name\|city VALUE`, `list FILE` | Prints rows, with tabs between the fields |
| `load FILE` | Puts all the rows on standard input, or none. It reads what `list` prints |
| `damage FILE KIND [--seed N]` | Does one of the 15 kinds of damage that `damage --help` lists |
| `pages FILE` | Prints how the file is laid out |

The tool exits with 1 if `check` or `plan` finds work to do, or if a row isn't there. It exits with 2 if the command fails or is refused, and with 3 if `--stop-after` stopped it.

## How it decides
A file is made of 512-byte *pages*. The first is the *header*, which links to a list of free pages and to four trees of pages. The *row tree* holds the table, two *indexes* list its ids by name and by city, and the fourth tree is the review list. Each row or listing is an *entry* in a *leaf*, which is a page at the bottom of its tree. An entry has its own checksum, so it can be read even in a ruined page. src/page.stet gives the format.

If two links lead to one page, it goes to the one that agrees with the page's own record of where it belongs.

The row tree and the two indexes are the three *witnesses*. Each is asked whether it has each version of a row. A tree is *whole* if the header can be read, and the tree has no broken link or unreadable page. Only a whole witness can say no. A version stays in the table if it has more yeses than any other, at least one, and no fewer than its noes. If it has as many noes as yeses, the row tree has to say yes. The other versions are set aside.

A row that can't be read anywhere is lost, unless a backup has it. If an index remembers it, the plan says `give up on row 15`, or `only the review list still has row 15`. If no witness is whole, or the review list isn't, the plan warns that `other rows may have been lost without a trace`.

NOTES.md has the finer rules.

## Limits
**Format and size**
- It repairs only its own format, with one table to a file. A row has an id from 0 to 2^63 - 1, a name and a city of up to 40 bytes, and a note of up to 64.
- Every command reads the whole file. A million rows (150 MB) take about 1.5 s to check, and 4 s and 1.4 GB of memory to repair. With a backup as large, a repair takes up to half as long again, and 1.6 GB. Accepting a million rows takes about 4 s and 0.8 GB.

**Wrong or missing rows**
- Someone who can put rows can craft them so that a part reads as a further row. Once that page is damaged, the made-up row can turn up in review, go straight into the table, or tie with a real row.
- An old copy of a page, as a lost write leaves, can pass for healthy if it differs only in a note or in the review list. Old pages can also hide a loss, so a plan with no warning doesn't show that nothing was lost.
- An old header can send every newer row to review.
- An old version of a row can be kept in place of a lost one, even if the backup has the right one.

**Backups**
- Nothing shows that OLD is this table's backup, so read the plan's totals first.
- A restored row's note may be out of date, and so may its name or city if that index was damaged. A deleted row can come back, if a broken index has an old entry for it.

**Journals**
- A damaged journal is refused, but it may hold whole rows. `plan FILE.journal --force` shows them.
- A journal can be taken for a table, so never `repair` one.
- A renamed file leaves its journal behind, and a second hard link doesn't find it. A repair without the journal can lose rows.
- Restoring a copy from just before an interrupted change doesn't undo that change. A journal takes any file for its own if each undamaged page is one that the change could have left.
- Bytes that are added to the table while a journal waits are lost if they lie in a page that the change writes or cuts off. If they put a whole new entry in a page that it writes, the journal is refused.

**Commands**
- `--force` wipes everything in the file but its rows, so don't force an archive that holds a table. With a journal waiting, it can't tell a garbled table from a text file that's no longer than the table was.
- `accept-all` weighs no evidence, so it can bring back a row that's out of date or was deleted. `delete` leaves an id's versions in review, so `discard` those first.
- `load` takes a last line that's cut short.

**Earlier releases**
- They didn't mark a tie between versions that were all in review already, so `accept-all` can take one of those if REASON singles it out.
- A journal from before `--force` was added is still finished, but not after more damage to the pages that it doesn't write. Those releases can't read today's journals.
- Those that don't know the reasons `backup` and `untraced` take a file with such rows in review to be damaged, and their `repair` drops the rows.

## What's proved, and what's only tested
`stet prove` shows that the proved statements hold for every input, and `stet test --scripts` runs the tests. The numbers below are those of the rules in NOTES.md.

The proofs rest on four parts that are only tested:
- reading and writing one page or entry, and telling whether a page is undamaged
- searching and changing the trees, and so the answers to queries
- following a file's links, to find which pages a tree owns and whether it's whole
- finding entries that are out of order, and indexes that don't match the rows.

**Leaving a file alone (1).** It's proved that `check`, `plan`, `pages` and the queries write nothing, and that `repair` starts no change to a file that it has found healthy. That an undamaged file is found healthy is only tested.

**Finding the rows (2).** It's proved that every entry of a readable leaf is found, and so is every whole entry that starts in an unreadable page, unless it lies inside another. Nothing is found that isn't in the file's bytes. Each of the row tree's rows that's found is chosen to stay or to be set aside, and no other row is. Leaving out an entry that lies inside another is only tested, as is choosing which other pages to search.

**Choosing between versions (3, 8).** It's proved that a version is chosen to stay exactly when "How it decides" says so, and that none stays if the best two tie. One that a whole witness denies stays only if the row tree or both indexes say yes. The reason that a row is set aside with is only tested.

**Owning pages (4).** It's proved that a file is called healthy only if every page is readable and has an owner, and no link that was followed was turned down. Once a repair has said which pages stay, none of those is handed out again, no page is handed out twice, and each of the rest is listed as spare once.

**Building the repaired file (2, 4, 9).** This isn't proved, but it's checked on every repair, before anything is written. The new file has to be healthy, and its table has to hold exactly the rows that were to be kept or restored. With its review list, it has to hold exactly the rows that were found and those that the backup adds.

**Being interrupted (5, 7).** These are proved:
- `repair` starts no change but the plan that it checked and printed, and doesn't succeed on a damaged file without writing that.
- A change starts only if the file is still in its place and unchanged. No page is written until the journal is saved, and the journal is removed only once all of its pages are written and synced.
- A writer first finishes any waiting journal, and only if that fits the file. Readers see the file as if it were finished, though that's only tested if pages have been cut off or the last one is short.
- A journal fits the file that its own interruption leaves, and finishing it gives the intended pages. A page may be *torn*, which means any mix of its old bytes, its new bytes and zeros, unless that makes an undamaged page with a new entry. It may even be missing or garbled, unless the file then looks like another.
- It still fits if other pages are ruined or cut off, or unreadable ones are added. For that, each page that it writes has to be wholly old or new, the file has to look like a table of this version, and one page has to start with its old checksum.
- Even if forced, it never fits a file with an undamaged page that the change couldn't have left. A page that it doesn't write is known by its checksum and a 64-bit fingerprint.

The last three are about pages in memory, and today's journals. What a disk keeps after a crash is only tested. So are recognizing a torn page, earlier releases' journals, the other grounds for refusing a journal, keeping added bytes, and ending with the very same file.

**Refusing a damaged file (6).** It's proved that a command answers or starts a change only after it has found its file healthy, apart from `create`, `damage`, `pages`, `check`, `plan` and `repair`. A file is diagnosed exactly if it isn't a later version's, and either looks like a table or is forced and has a readable row. Only `repair --force` opens a file to write as forced. Recognizing a table or a later version is only tested, as is that no damage makes the tool crash or hang.

**Using a backup (9).** It's proved that a row is chosen to be restored exactly when NOTES.md says so, and so only if an index says yes and no version of its id can be read in the file. No row is added that isn't the backup's, none is called deleted unless the review list was found whole, and the totals count every row. A backup is only read, and has to be found healthy before a report is printed or FILE is opened to write. It's only tested that the plan is given the rows that were read, and otherwise which total a row counts toward.

**Accepting in one go (3, 5, 10).** It's proved that `accept-all` puts a row only if it was in review and a lookup doesn't find its id, and that it removes entries from the review list alone. It starts at most one change, and reports it only once it's written. Its steps that obey a reason and leave a tie alone are proved, but it's only tested that the command uses them rightly, fills every gap that it can, and counts correctly.

**Saying what's lost (11).** This is only tested, as is all of the plan's wording.

**How it's tested.** Repairs are tried on the 15 kinds of damage, on lost and torn writes, on wild links, and on bytes that were put in, taken out or overwritten anywhere. Two judges that share no code with the program then read the bytes: an *audit* says whether the result is sound, and a *referee* says where each row belongs and why. Repairs, `put` and `accept-all` are also tried with a kill, a power cut and a failing disk at each file operation, and beside other commands.
