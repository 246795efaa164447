# Notes

## Open questions about the spec
- **Whose files?** The spec names no format, and has the tool build its own tables. So it repairs only its own format: one table to a file, with fixed columns and two indexes.
- **What happens to the loser when the evidence does settle a conflict?** The spec doesn't say. It's set aside too, marked `outvoted`, since a vote can be wrong and a deleted row can't be brought back.
- **Where do doubtful rows go?** Into a review list inside the table file, so that one journal covers both the repair and the rows that it sets aside.

## Rules that must always hold
1. A healthy file is left unchanged, byte for byte. Checking and planning never change any file.
2. A repair never loses a row that can still be read, and never makes one up. Each ends up in the table or in the review list.
3. When two readable rows conflict and the evidence can't settle it, both are kept for review, and neither is passed off as the right one.
4. After a repair, every page has exactly one owner or is free, and the indexes match the rows.
5. Wherever a repair or any other change is interrupted, running it again ends with the same file as if it hadn't been.
6. No damage makes the tool crash or hang, and a damaged file never answers a query.
