# tablefix

A small paged storage engine, with a checker for files that no longer open. It builds tables and damages them on purpose. It then cross-examines a file's trees, indexes and free list, prints a repair plan, and carries that out under a journal.

`stet build -o tablefix` builds it.

    ./tablefix create orders.db --sample 60
    ./tablefix damage orders.db freed-page
    ./tablefix damage orders.db conflict
    ./tablefix plan orders.db                     # prints the findings and the plan
    ./tablefix repair orders.db --stop-after 2    # interrupts itself after two pages
    ./tablefix repair orders.db                   # finishes from the journal
    ./tablefix review orders.db                   # shows both versions of row 37
    ./tablefix accept orders.db 37 2
    ./tablefix check orders.db

| Command | What it does |
|-|-|
| `create FILE [--sample N]` | Makes a table |
| `put FILE ID NAME CITY [NOTE]`, `delete FILE ID` | Adds or replaces a row, or deletes one |
| `load FILE` | Puts all the rows on standard input, or none. It reads what `list` prints |
| `get FILE ID`, `find FILE name\|city VALUE`, `list FILE` | Prints rows, with tabs between the fields |
| `damage FILE KIND [--seed N]` | Does one of 15 kinds of damage, which `damage --help` lists |
| `pages FILE` | Prints each page's owner and links |
| `check FILE`, `plan FILE` | Prints what's wrong. `plan` adds what a repair would do |
| `repair FILE [--stop-after N]` | Prints the plan, and carries it out |
| `review FILE` | Prints the rows that were set aside: id, version, reason, name, city and note |
| `accept FILE ID VERSION`, `discard FILE ID` | Drops a row's versions from the review list. `accept` puts the chosen one in the table, in place of any that's there |

It exits with 1 if `check` or `plan` finds work to do, or the row isn't there, with 2 if the command fails or is refused, and with 3 if `--stop-after` stopped it.

## The file
A row has an id from 0 to 2^63 - 1, a name and a city of up to 40 bytes, and a note of up to 64. A file is made of 512-byte pages: a header, a free list and four B+trees, for the rows, the name index, the city index and the review list. src/page.stet gives the format. While a change is under way there's also a FILE.journal, which has to stay with the file.

Every command reads and checks the whole file, which suits small tables. A million rows (150 MB) take about 1.5 s to check, and 4 s and 1.4 GB of memory to repair.

## How it decides
**A page that's claimed twice** goes to the claim that agrees with the page's own stamp: its tree and level, or "free". Within a tree, it goes to the parent whose range holds its keys.

**A row** is looked for in every page, even an orphaned or ruined one, since each has its own checksum. It's found even if damage has moved it across the edge of a page. Three witnesses are asked about each version of it: the row tree and the two indexes. A witness with a broken link or an unreadable page can say yes, but never no. A version stays if it has more yeses than any other, at least one, and no fewer than its noes. The rest are set aside as `conflict` (a tie), `outvoted` or `unconfirmed`.

A row that can't be read anywhere is lost. The report gives what the indexes knew of it, and the repair then erases that, so keep a copy of a file that matters.

## What's proved
- `check` and `plan` write nothing, and `repair` starts no change to a file that it has found healthy.
- Given what the witnesses say, a version stays exactly when the rule above says so. Each version is kept or set aside, and if the best two tie, none is chosen.
- The allocator that a repair uses never hands out a page that has an owner, and lists every other page as spare exactly once.
- A new change writes no page until a journal has been saved, and the journal is removed only after all its writes have been made and synced.
- Applying a change's pages again gives the intended file, whatever an interruption left in those pages. This is about the pages in memory. Reading them back from the journal is only tested.

**Checked on every repair, before it writes:** the repaired file is diagnosed again, and has to be healthy, with exactly one owner for each page that isn't free. It also has to hold exactly the rows that could be read before, in the table or the review list.

**Only tested:** the page format, the B+trees, finding the damage and gathering the testimony. Repairs of random damage, and of lost and torn writes, are judged by a separate audit of the file's bytes. A repair and a put are tried with a kill, a power cut and a failing disk at each file operation, and beside other commands.
