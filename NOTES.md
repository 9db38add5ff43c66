# Notes

## Open questions
- **What is the quantity needed rounded up to?** The spec doesn't say. Pieces are rounded up to a whole one. Areas and lengths are rounded up to 0.0001, the precision of a pack's size, so rounding never buys a pack that the exact fraction wouldn't. Rounding to whole meters would.
- **What if the catalog can't supply one of a job's materials?** The whole shopping list is refused, and the reply names the line. A list that left the material out would be a short order.
- **What if the cheapest mix can't be found in time?** The whole shopping list is refused with `too_many_mixes`. That's rare, but 40 large sizes at exactly one price per unit can do it. The other way would be to send the best mix so far, marked as maybe not the cheapest.
- **Should every SKU in the CSV have a ' before it?** That would keep any spreadsheet from changing one, but Excel shows the mark. So only lists that plainly need it are marked, and a spreadsheet in another language could still take a SKU such as OKT12 for a date.
- **Should one estimator's use be limited?** It isn't. They can save any number of jobs, and 60 very long searches at once can hold up everyone's searches for 10 s.
- **Is it private how many jobs there are?** Jobs are numbered from one counter, so the gaps in my ids count the jobs that others have added, though not whose they are or what's in them. Hiding that would take random ids, which would change the API.
- **May staff act as an estimator?** Staff's own token reaches nobody else's jobs. But staff hand out tokens, so they could make a new one for an estimator, or for other staff, and use it. That ends the owner's own token. They can't do so for the admin.

## Rules that must always hold
1. The quantity needed is my takeoff times one plus my waste factor, worked out exactly and rounded up.
2. I'm never short: the packs for a material cover the quantity needed.
3. I never buy a spare pack: take any one away, and the quantity is no longer covered.
4. I only get packs of the material that I asked for, in its kind of unit. An area never turns into lengths.
5. No other mix of the catalog's packs covers the quantity for less money.
6. I see one whole catalog, the latest. An import that fails changes nothing.
7. No other estimator can see or change my jobs.

## Other rules
- Materials' names match whatever their case, whatever spaces are around them, and whether an accent is typed with its letter or after it. Accents count, so Étai isn't Etai. The Turkish İ and ı don't match i and I. That goes for takeoffs and searches alike.
- A takeoff can't have two lines with the same material and unit, since rounding them up apart could buy a spare pack. The same material in another unit is a separate line.
- A waste factor is a fraction in quotes, or "0". It may be over 1. A decimal or a percentage is refused.
- A takeoff may have part of a piece, but a pack may not.
- A line whose quantity is 0 buys nothing, and needs no product.
- Lengths and areas are simply added up. Offcuts are the waste factor's job, and there's no cutting plan.
- A shopping list isn't stored. It uses the catalog of the moment, and its JSON gives that catalog's version.
- If several mixes tie for the lowest price, any may be chosen, but the same job and catalog always get the same one, whatever the order of the catalog's rows.
- The planner never settles for a dearer mix. It searches under a ceiling on a line's cost, which it raises until a mix fits. After 5 million tries under one ceiling it refuses with `too_many_mixes`, which takes many sizes at almost exactly one price per unit. A list that takes over a minute in all gets 504.
- Prices are in one currency, which isn't named. A price may be 0.
- In a search, only `material` matches as it does in a takeoff. For other fields `=` is exact, so `unit = "M2"` finds nothing, and `contains` and `starts_with` only ignore the case of A to Z.
- Each page of a search comes from one catalog. If there's an import between two pages, the second comes from the new one.
- One bad row or a repeated SKU refuses a whole import, and so does a file with no products. Extra columns are ignored, even if they share a name, but a product's own can't be repeated.
- A name can't have a NUL character. That gets 400, which doesn't say which line has it.
- `GET /healthz` doesn't ask the database, so it gives 200 while that's down and other routes give 503.
- The compressed catalog is kept in memory. A server that has restarted, or didn't make the import, compresses it once, when it's first asked. A catalog of under 1 KB is sent as it is.
- Staff have their own jobs, and can't see anyone else's. If a job is saved twice at once, one whole version wins.
- In the CSV, a cell that a spreadsheet would run as a formula or change as a number, such as 007, has a ' before it. If a list has a SKU that reads as an English date, such as MAR12, so does each of its SKUs that has a digit.
- Limits: 200,000 products, 1,000 columns and 32 MiB for a catalog, 1,000 lines for a job, 200 characters for a name or a SKU, 100,000,000 for a pack size or a quantity with its waste, 1,000,000,000 for each part of a fraction, 10,000,000 for a price, and under 10,000,000,000,000 for a total.
