# Reviews

## 2027-01-07, at 7dcf87d
I found one bug, in the planner, and none in correcting a price.

### Bug: an ordinary job gets no shopping list, from nine sheet sizes and their pallets
Import this catalog. The supplier charges 149.85 a square meter, and takes 5% off a pallet of 100 sheets.

```csv
sku,name,material,unit,pack_size,price
S1,Sheet,Panel,m2,0.8788,131.69
P1,Pallet,Panel,m2,87.88,12510.55
S2,Sheet,Panel,m2,0.9065,135.84
P2,Pallet,Panel,m2,90.65,12904.80
S3,Sheet,Panel,m2,0.9782,146.58
P3,Pallet,Panel,m2,97.82,13925.10
S4,Sheet,Panel,m2,1.1234,168.34
P4,Pallet,Panel,m2,112.34,15992.30
S5,Sheet,Panel,m2,1.3311,199.47
P5,Pallet,Panel,m2,133.11,18949.65
S6,Sheet,Panel,m2,1.6704,250.31
P6,Pallet,Panel,m2,167.04,23779.45
S7,Sheet,Panel,m2,1.683,252.20
P7,Pallet,Panel,m2,168.3,23959.00
S8,Sheet,Panel,m2,1.7063,255.69
P8,Pallet,Panel,m2,170.63,24290.55
S9,Sheet,Panel,m2,3.5624,533.83
P9,Pallet,Panel,m2,356.24,50713.85
```

Save this job, and ask for its shopping list:

    {"name": "Hall", "takeoff": [{"material": "Panel", "unit": "m2", "quantity": 150, "waste": "1/10"}]}

**The right answer** costs 23,728.30, as with one P5, one S2, 23 S3, two S7 and three S8, which cover exactly the 165 that's needed. A plain table of the lowest price for each quantity finds that in 0.04 s. SPEC.md says that each quantity becomes the cheapest mix that covers it. NOTES.md allows a refusal for "many sizes", but README.md at this commit says "the search finishes for suppliers who charge by the unit, with up to 50 sizes and discounts for bundles and pallets". This is such a supplier, with nine.

**The program** gives 422 `too_many_mixes` after 1.4 s, for the list and for both CSVs. The quantities 147 to 150 are all refused, while 140 to 146 and 151 to 160 are planned.

It isn't just this catalog. I drew suppliers with 15, 30 or 50 sizes, at 39.95 to 149.85 a square meter, with 5% off pallets. Of 13,968 jobs of 20 to 200 square meters, 55 were refused.

### For the owner to decide
README.md or NOTES.md allows each of these, or is silent. I saw each happen.
- **Staff can get at anyone's jobs.** A member of staff issued a token for an estimator's account, and read her job with it. Her own token then got 401. No route lists the accounts either, so you can't ask who is staff.
- **One estimator can hold up everyone.** With 200,000 products, 64 searches at once, each of 100 `contains` terms, all got 504. Meanwhile another caller's `GET /jobs` took 8.6 s.
- **A run of corrections slows page loads.** With 200,000 products, about 18 corrections and 10 fetches of the catalog a second, for 30 s, held the slowest fetch for 19 s. With 50,000 products it was 0.2 s.
- **A late retry undoes a newer correction.** Setting 90.00 with an `idempotency-key`, then 95.00, and then repeating the first request leaves 90.00.
- **A file that was cut short before it was sent can be imported.** The ticket's catalog, cut after the 8 of 85.00, became two products, with B-10 at 8.00. The reply's count of products is the only sign.
- **A search that's sorted by price can miss a product or show it twice,** if it's corrected between two pages. Both happened, with no sign in the reply.
- **One SKU like MAR12 changes the others in the CSV,** so B-10 is written `'B-10`. A room called May 2 isn't marked, though a spreadsheet may read it as a date.
- **`GET /healthz` gives 200 while the database is down,** so a load balancer wouldn't notice.

### What else I tried, and found right
All of it was on the built program, with two servers on one database.
- Corrections: about 40 odd prices, SKUs and bodies, an estimator and a stranger, and each of 500 products with awkward SKUs. Also 200 callers at once, corrections during imports of 200,000 products, and ETags across servers.
- Imports: a byte-order mark, each line ending, stray quotes, repeated columns, the same file twice over, a dropped connection, and a server killed partway while a correction was sent to the other.
- Plans: 900 lines of 300 materials, after 200 corrections, against exact fractions and a plain search, with both CSVs adding up to the total. Also 200,000 products of one material, and 1,000 lines with the longest names.
- Searches: 18 filters, and paging through 13 sort orders with many ties and odd text.
- Jobs: another estimator's and staff's attempts to reach one, 20 repeats of one request at once, and 40 saves of one job from 20 callers.

## 2027-01-07, second review, at 114450e
I looked where the review above didn't, and found no new bug. Its bug is still open, and has a second symptom.

### More on the open bug: a list can time out, though each of its materials can be planned
Import the 18 products above 40 times over, as the materials M0 to M39, each with its own SKUs. Save a job with a line for each material, of 146 m2 with waste 1/10, and ask for its shopping list.

**The right answer** costs 922,758.80, which is 23,068.97 for each. A plain table, worked out afresh for each material, takes 1.6 s in all.

**The program** plans one such line in 2.3 s and 20 in 41 s. With 40 it gives 504 after a minute. So a fix should be timed on this job too, as well as ending the 422.

I built this from a quantity that's known to be slow. Of about 10,000 random jobs of one material, none was refused, and the slowest took about 2 s.

### For the owner to decide
README.md or NOTES.md allows each of these, or is silent. I saw each happen.
- **Ditto marks can drop a product from an import.** In CSV, two lone `"` cells enclose all that's between them. So this file gets 200 with two products, and a job of 28 m2 buys two B-5 for 92.00, and not one B-10 for 85.00. The reply's count is the only sign.

  ```csv
  sku,name,material,unit,pack_size,price,note
  B-1,Plasterboard sheet,Board,m2,2.88,9.50,In stock
  B-5,Plasterboard pack,Board,m2,14.4,46.00,"
  B-10,Plasterboard bundle,Board,m2,28.8,85.00,"
  ```
- **A token that was just replaced can win its account back.** A member of staff began `POST /accounts/:id/token` for their own account, and held back the body's last byte. The admin replaced their token, and a second later they finished the request. They got a new token, with which they changed a price, and the admin's replacement got 401. After a wait of 3 s it fails. An import that was begun before the replacement went through too.
- **A server that hangs during an import holds up the others.** I paused one partway. On the other, a correction got 503 after 30 s, and an import and a `GET /catalog` each waited five minutes. That server had yet to compress an earlier correction. Searches still worked, and the catalog stayed whole.
- **Spaces inside a material's name count.** Bundles of `Oak board` that were written with two spaces, or a no-break space, were passed over, so 10 m2 cost 100.00 and not 50.00. Spaces around a search's text are dropped, so `material contains " board"` finds Cardboard.
- **A pack size of `1.000` pieces is read as one,** though some suppliers write a thousand that way. `"1,000"` is refused.
- **`If-Match` is ignored** on `PUT /catalog` and `PUT /jobs/:id`. So a client can't keep an old copy from overwriting a newer one.

### What else I tried, and found right
All of it was on the built program and Postgres, with two servers where that mattered.
- Plans: timber in meters and feet, fixings, bricks, carpet rolls, prices with a fee or ending in .99, and pallets of standard sheets. I checked 1,200 of the last against a plain table. A list that's abandoned or times out stops using the CPU, and four slow ones didn't hold up another estimator's.
- Jobs: about 50 odd quantities, fractions, bodies and ids, 32 estimators saving at once, and 200 races of replacing, deleting and planning one job. Also one `idempotency-key` from two callers, after a delete, and on the largest job.
- Imports: 18 ways to write a number, cells of several lines, other encodings and separators, eight imports at once, and SIGTERM or cut database connections partway.
- The catalog: 200,000 products with names that nearly fill the 32 MiB, 200 fetches at once, and 11 sets of headers for compression and caching. A server's memory peaked at 2.1 GB, with 30 of the largest lists at once.
- Searches: 60 odd filters, and paging by 200-character names from seven ranges of Unicode. If a page's sort values are very long, and an import then drops its last product, the next page gets a 400 that says to start again. NOTES.md doesn't mention that.
- Downloads: 35 names that look like formulas, numbers or dates, in both CSVs. I read the files, but had no spreadsheet to open them in.
