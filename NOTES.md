# Notes

## Open questions
- **What is the quantity needed rounded up to?** The spec doesn't say. Pieces are rounded up to a whole one. Areas and lengths are rounded up to 0.0001, the precision of a pack's size, so rounding never buys a pack that the exact fraction wouldn't. Rounding to whole meters would.
- **What if the catalog can't supply one of a job's materials?** The whole shopping list is refused, and the reply names the line. A list that left the material out would be a short order.

## Rules that must always hold
1. The quantity needed is my takeoff times one plus my waste factor, worked out exactly and rounded up.
2. I'm never short: the packs for a material cover the quantity needed.
3. I never buy a spare pack: take any one away, and the quantity is no longer covered.
4. I only get packs of the material that I asked for, in its kind of unit. An area never turns into lengths.
5. No other mix of the catalog's packs covers the quantity for less money.
6. I see one whole catalog, the latest. An import that fails changes nothing.
7. No other estimator can see or change my jobs.
