# Notes

## Open questions
None.

## Rules that must always hold
1. Each line wants its quantity times one plus its own waste factor. The lines of one material and unit are bought together, as one entry, whose quantity needed is the exact sum of what they want, rounded up once.
2. I'm never short: the packs for an entry cover the quantity needed.
3. I never buy a spare pack: take any one away, and the quantity is no longer covered.
4. I only get packs of the material that I asked for, in its kind of unit. An area never turns into lengths.
5. No other mix of the catalog's packs covers the quantity for less money. If an entry has at most 100 products, and needs at most 500 m2, 500 m or 5,000,000 pieces, I'm never refused for too many mixes.
6. I see one whole catalog: the latest import, with every correction since that was answered before I asked. An import that fails changes nothing.
7. No other estimator can see or change my jobs.
8. The shares of an entry add up to its cost, and the rooms add up to the total, to the cent. No share is a whole cent or more from its exact proportion.
9. Splitting a line between rooms, at the same waste, or reordering lines, never changes which packs I buy.
10. Only staff can change a price.
11. A correction changes that product's price, and no other product or field. One that's refused changes nothing.
12. Extra spaces between a name's words never change what I buy.
13. Once a token has been replaced, it can change nothing.

## Other rules
- Pieces are rounded up to a whole one. Areas and lengths are rounded up to 0.0001, the precision of a pack's size, so rounding never buys a pack that the exact fraction wouldn't.
- Names of materials and of rooms match whatever their case, whatever spaces are around them, and whether an accent is typed with its letter or after it. Inside a name, any run of white space matches one space, so Oak board may have a tab, a line break or a no-break space, but isn't Oakboard. A zero-width space isn't white space. Names are saved and shown as written. Accents count, so Étai isn't Etai. The Turkish İ and ı don't match i and I. That goes for takeoffs and searches alike.
- A line's room is saved and shown as written. If it's left out or null, the line has no room, and is shown without one. Having no room counts as one more room.
- A room can't have two lines with the same material and unit, which gets `repeated_material`. The same material in another unit is a separate entry.
- A job that was stored when spaces still counted may have a repeat, or an entry whose sum is over the limit. It opens and gets its list, with those lines bought together, but can't be saved again as it is.
- Saving gets `too_large` at the earliest line that takes its entry's sum over the limit. If a job has a repeat as well, the earlier fault is named, and on one line that's the repeat.
- Entries and rooms come in the order of their first lines, and are spelled as on those, even if their quantity is 0. In rooms.csv, each row has its own line's spelling.
- An entry's cost is shared in proportion to what its lines want, before any rounding. Each share is rounded down to a cent. The cents left over go one each to the lines that lost most by that, the earlier line first in a tie.
- If one entry can't be bought, the whole shopping list is refused, and so is rooms.csv. The 422 is for the first such entry, and names its first line whose quantity isn't 0.
- A waste factor is a fraction in quotes, or "0". It may be over 1. A decimal or a percentage is refused.
- A takeoff may have part of a piece, but a pack may not.
- A line whose quantity is 0 costs 0.00. An entry with only such lines buys nothing, and needs no product.
- Lengths and areas are simply added up. Offcuts are the waste factor's job, and there's no cutting plan.
- A shopping list isn't stored. It uses the catalog of the moment, and its JSON gives that catalog's version.
- If several mixes tie for the lowest price, any may be chosen, but the same job and catalog always get the same one, whatever the order of the catalog's rows.
- The planner never settles for a dearer mix. It searches under a ceiling on an entry's cost, which it raises until a mix fits. Within rule 5's limit, a slow search gives way to a table of every amount's price, and the entry takes up to about a second. So it does for more products, if the quantity is smaller in proportion. Otherwise, after 5 million tries under one ceiling it refuses the whole list with `too_many_mixes`, which takes many sizes at almost exactly one price per unit. A list that takes over a minute in all gets 504.
- Prices are in one currency, which isn't named. A price may be 0.
- In a search, only `material` matches as it does in a takeoff. For other fields `=` is exact, so `unit = "M2"` finds nothing, and `contains` and `starts_with` only ignore the case of A to Z.
- Each page of a search comes from one catalog. If there's an import between two pages, the second comes from the new one. The same goes for a correction, so a search that's sorted by price may show that product twice or miss it.
- One bad row or a repeated SKU refuses a whole import, and so does a file with no products. Extra columns are ignored, even if they share a name, but a product's own can't be repeated.
- README.md's rule on ditto marks covers the header too, and counts a tab or a no-break space as a space. A stray quote that's followed by text, as in `"Premium`, looks like any cell of several lines, so it still takes in the rows up to a later quote.
- A correction lasts until that product is corrected again, or until the next import, whose file has the last word on every price. No history is kept.
- A correction's SKU isn't trimmed or matched as a name is, so any other spelling gets 404, and so does a blank one. Its price may be in quotes.
- Corrections and imports that are sent at once take turns, and the last wins. A correction ignores an `idempotency-key`, as an import does, so a retry sets the price again.
- A correction that changes a price gives the catalog a new version and ETag, and one that doesn't leaves them alone. A version always means the same products at the same prices, but after corrections the same prices may come under another version.
- A name or a SKU can't have a NUL character. That gets 400, which doesn't say which line has it.
- `GET /healthz` doesn't ask the database, so it gives 200 while that's down and other routes give 503.
- The compressed catalog is kept in memory. After a correction, a restart or another server's import, a server compresses it once, when it's first asked. While corrections come faster than it can be compressed, the fetches that are waiting share the next copy, so each waits for two compressions at most, and for any import that's being saved. That copy may lack a correction that was answered after the fetch was sent. A catalog of under 1 KB is sent as it is.
- Staff have their own jobs, and can't see anyone else's. If a job is saved twice at once, one whole version wins.
- Staff may issue a token for any account but the admin's, and so could act as its owner. That ends the owner's own token.
- A write whose token is replaced while it's under way is either saved before the replacement is answered, or gets 401. A request that changes nothing may still be answered, such as a read, or a repeat under an `idempotency-key`. If two staff replace each other's tokens at once, one of them gets 401.
- The number of jobs isn't private. They're numbered from one counter, so the gaps in my ids count the jobs that others have added.
- An estimator's use isn't limited. They can save any number of jobs, and many long searches at once can hold up everyone's.
- In either CSV, a cell that a spreadsheet would run as a formula or change as a number, such as 007, has a ' before it. If a list has a SKU that reads as an English date, such as MAR12, so does each of its SKUs that has a digit. SKUs are marked only where that's needed, and a material or a room with such a name isn't marked.
- Limits: 200,000 products, 1,000 columns and 32 MiB for a catalog, 1,000 lines and 5 MiB for a job, 200 characters for a name, a room or a SKU, 100,000,000 for a pack size or an entry's sum with its waste, 1,000,000,000 for each part of a fraction, 10,000,000 for a price, and under 10,000,000,000,000 for a total.
