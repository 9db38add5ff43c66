# Notes

## Rules that must always hold
1. Each line wants its quantity times one plus its own waste factor. The lines of one material and unit are bought together, as one entry, whose quantity needed is the exact sum of what they want, rounded up once. So splitting a line between rooms at the same waste, or reordering lines, never changes which packs I buy.
2. I'm never short: the packs for an entry cover the quantity needed.
3. I never buy a spare pack: take any one away, and the quantity is no longer covered.
4. I only get packs of the material that I asked for, in its kind of unit. An area never turns into lengths.
5. No other mix of the catalog's packs covers the quantity for less money. If an entry has at most 100 products, and needs at most 500 m2, 500 m or 5,000,000 pieces, I'm never refused for too many mixes.
6. The shares of an entry add up to its cost, and the rooms add up to the total, to the cent. No share is a whole cent or more from its exact proportion.
7. Extra spaces in a name never change what I buy. Those around a material or a room don't count, and any run of white space inside it matches one space. So Oak board may have a tab, a line break or a no-break space, but isn't Oakboard. A zero-width space isn't white space.
8. I see one whole catalog: the latest import, with every correction since that was answered before I asked. An import that fails changes nothing.
9. Only staff can change a price. A correction changes that product's price, and no other product or field, and one that's refused changes nothing.
10. No other estimator can see or change my jobs.
11. Once a token has been replaced, it can change nothing.

## Other rules

### Names
- Materials and rooms match whatever their case, and whether an accent is typed with its letter or after it. Accents count, so Étai isn't Etai, and the Turkish İ and ı don't match i and I. Names are saved and shown as written.
- A name or a SKU can't have a NUL character. That gets 400, which doesn't say which line has it.

### Jobs
- A waste factor is a fraction in quotes, or "0". It may be over 1. A decimal or a percentage is refused.
- A line whose room is left out or null has no room, and is shown without one. Having no room counts as one more room.
- Saving gets `repeated_material` if a room has two lines with the same material and unit, and `too_large` at the line that takes its entry's sum over the limit. The earliest fault is named, and on one line that's the repeat. A job that was stored when spaces inside a name still counted may have either fault. It opens and gets its list, with those lines bought together, but can't be saved again as it is.
- If a job is saved twice at once, one whole version wins.

### Shopping lists
- A shopping list isn't stored. It uses the catalog of the moment, and its JSON gives that catalog's version.
- A takeoff may have part of a piece, but the pieces needed are rounded up to a whole one. Areas and lengths are rounded up to 0.0001, the precision of a pack's size, so rounding never buys a pack that the exact fraction wouldn't.
- Lengths and areas are simply added up. Offcuts are the waste factor's job, and there's no cutting plan.
- An entry whose lines all have quantity 0 buys nothing, and needs no product.
- An entry or a room is spelled as on its first line, and takes that line's place in the order, even if its quantity is 0. In rooms.csv, each row has its own line's spelling.
- Each line's share of its entry's cost is rounded down to a cent. The cents left over go one each to the lines that lost most by that, the earlier line first in a tie.
- If several mixes tie for the lowest price, any may be chosen, but the same job and catalog always get the same one.
- Within rule 5's limit, an entry takes up to about a second. One with more products isn't refused either, if its quantity is smaller in proportion. Any other gets `too_many_mixes` once the search has made 5 million tries under one ceiling on its cost, which takes many sizes at almost exactly one price per unit. A list that takes over a minute in all gets 504.
- If one entry can't be bought, the whole list is refused, and so are both CSVs.
- In either CSV, a cell that a spreadsheet would run as a formula or change as a number, such as 007, has a ' before it. If a list has a SKU that reads as an English date, such as MAR12, so does each of its SKUs that has a digit. Other lists' SKUs aren't marked for that, and nor is a material or a room that reads as a date.

### Imports and corrections
- Prices are in one currency, which isn't named. A price may be 0.
- A pack can't have part of a piece. A point is always a decimal point, so a pack of `1.000` pieces is one piece, and `"1,000"` is refused.
- One bad row or a repeated SKU refuses a whole import, and so does a file that has no products or isn't UTF-8. Extra columns are ignored, even if they share a name, but a product's own can't be repeated.
- A file that was cut short before it was sent may still import, even with its last price cut from 85.00 to 8. The reply's count of products is the only sign.
- README.md's rule on ditto marks covers the header too, and counts a tab or a no-break space as a space. A stray quote that's followed by text, as in `"Premium`, looks like any cell of several lines, so it still takes in the rows up to a later quote.
- A correction's SKU isn't trimmed or matched as a name is, so any other spelling gets 404, and so does a blank one. Its price may be in quotes.
- Imports and corrections are saved one at a time, the last wins, and no history is kept. Both ignore an `idempotency-key`, so a late retry undoes a newer correction.
- A correction gives the catalog a new version and ETag just if it changes a price. A version always means the same products at the same prices, but after corrections the same prices may come under another version.

### Searching and fetching the catalog
- In a search, only `material` matches as it does in a takeoff, so `material contains " board"` finds Cardboard. For other fields `=` is exact, so `unit = "M2"` finds nothing, and `contains` and `starts_with` only ignore the case of A to Z.
- Each page of a search comes from the catalog of the moment. So after an import the next page comes from the new one, and after a correction a search that's sorted by price may show that product twice or miss it. If a page's sort values are very long, and an import then drops its last product, the next page gets a 400 that says to start again.
- Each server keeps the compressed catalog in memory. After a correction, a restart or another server's import, it compresses it once, when it's first asked. Fetches that are waiting share the next copy, so each waits for two compressions at most, and for any import that's being saved. That copy may lack a correction that was answered after the fetch was sent. A catalog of under 1 KB is sent as it is.

### Accounts
- A write whose token is replaced while it's under way is either saved before the replacement is answered, or gets 401. A request that changes nothing may still be answered, such as a read, or a repeat under an `idempotency-key`. If two staff replace each other's tokens at once, one of them gets 401.
- Staff have jobs of their own. The number of jobs isn't private: they're numbered from one counter, so the gaps in my ids count the jobs that others have added.
- An estimator's use isn't limited. They can save any number of jobs, and many long searches at once can hold up everyone's.

### The service
- `If-Match` is ignored, so a client can't keep an old copy of a job or the catalog from overwriting a newer one.
- A server that hangs during an import holds up the other servers' imports, corrections and fetches of the catalog. Searches still work, and the catalog stays whole.
- `GET /healthz` doesn't ask the database, so it gives 200 while that's down and other routes give 503.
- Limits: 200,000 products, 1,000 columns and 32 MiB for a catalog, 1,000 lines and 5 MiB for a job, 100 characters for an account's name and 200 for any other name, a room or a SKU, 100,000,000 for a pack size or an entry's sum with its waste, 1,000,000,000 for each part of a fraction, 10,000,000 for a price, and under 10,000,000,000,000 for a total.
