# Pack Size Purchase Planner

This HTTP service tells an estimator what to buy for a building job. The estimator saves a *takeoff*, whose lines say how much of each material a room has, and what fraction to add for waste. Materials only come in packs, so the planner finds the cheapest mix of packs that covers the job, and works out what each room costs. Staff import the supplier's catalog and correct its prices, and estimators can search it.

## Running it
You need a database on Postgres 14 or later, in which the program creates its own tables. Put its address in DATABASE_URL, and then build the program, start it and wait until it answers:

    export DATABASE_URL=postgres://planner@localhost/planner
    export ADMIN_TOKEN=$(openssl rand -hex 16)
    stet build
    tmp/main &
    curl --retry 10 --retry-connrefused 127.0.0.1:8080/healthz

It listens on 127.0.0.1:8080, unless you set HOST or PORT. Behind a proxy, list its names in HOSTS. Several copies can share a database. Stop any older build before you upgrade. It won't start again on a database that this one has used.

## A first job
Import a catalog, add an estimator, and get their token:

    curl 127.0.0.1:8080/catalog -X PUT --oauth2-bearer $ADMIN_TOKEN -H 'content-type: text/csv' --data-binary \
    'sku,name,material,unit,pack_size,price
    B-1,Plasterboard sheet,Board,m2,2.88,9.50
    B-10,Plasterboard bundle,Board,m2,28.8,85.00
    T-24,Trim 2.4 m,Trim,m,2.4,6.00
    T-36,Trim 3.6 m,Trim,m,3.6,8.40'

    curl 127.0.0.1:8080/accounts --oauth2-bearer $ADMIN_TOKEN --json '{"name": "Ann", "role": "estimator"}'
    TOKEN=$(curl -s 127.0.0.1:8080/accounts/2/token -X POST --oauth2-bearer $ADMIN_TOKEN | cut -d '"' -f 4)

Search it, save a job, and download the list:

    curl -G 127.0.0.1:8080/products --oauth2-bearer $TOKEN -d sort=-price \
      --data-urlencode 'filter=material = "trim" and unit = "m" and price < 10'

    curl 127.0.0.1:8080/jobs --oauth2-bearer $TOKEN --json '{"name": "Loft", "takeoff": [
      {"room": "Bedroom", "material": "Board", "unit": "m2", "quantity": 30, "waste": "1/10"},
      {"room": "Stairs", "material": "Board", "unit": "m2", "quantity": 12.5, "waste": "1/4"},
      {"room": "Bedroom", "material": "Trim", "unit": "m", "quantity": 12, "waste": "1/10"}]}'

    curl 127.0.0.1:8080/jobs/1/shopping-list.csv --oauth2-bearer $TOKEN

The lines of one material and unit are bought together, as one *entry*. With waste, this job needs 48.625 square meters of board for its two rooms, and 13.2 meters of trim:

```csv
material,sku,name,unit,pack_size,packs,price,cost
Board,B-10,Plasterboard bundle,m2,28.8,1,85.00,85.00
Board,B-1,Plasterboard sheet,m2,2.88,7,9.50,66.50
Trim,T-36,Trim 3.6 m,m,3.6,3,8.40,25.20
Trim,T-24,Trim 2.4 m,m,2.4,1,6.00,6.00
```

A second sheet shares those costs among the lines, in proportion to each one's quantity with its waste. The ' keeps a spreadsheet from reading a fraction as a date.

    curl 127.0.0.1:8080/jobs/1/rooms.csv --oauth2-bearer $TOKEN

```csv
room,material,unit,quantity,waste,cost
"Bedroom","Board","m2","30","'1/10","102.82"
"Stairs","Board","m2","12.5","'1/4","48.68"
"Bedroom","Trim","m","12","'1/10","31.20"
```

## Correcting a price
Between imports, staff can change one product's price. The SKU has to be exactly as a search shows it.

    curl 127.0.0.1:8080/products -X PATCH --oauth2-bearer $ADMIN_TOKEN --json '{"sku": "B-10", "price": 90.00}'

```json
{"sku":"B-10","name":"Plasterboard bundle","material":"Board","unit":"m2","pack_size":28.8000,"price":90.00}
```

Searches, the catalog and every job's costs then use the new price, so the loft's board goes from 151.50 to 156.50. A correction lasts until that product is corrected again, or until the next import.

## Routes
Every route but `GET /healthz` needs a bearer token.

| Route | What it does |
|-|-|
| `POST /accounts` | Staff add an account, whose role is `estimator` or `staff`. |
| `POST /accounts/:id/token` | Staff give an account a new token, which ends its last one. Account 1 is the admin's, whose only token is ADMIN_TOKEN, so that gets 409. |
| `PUT /catalog` | Staff replace the whole catalog from CSV. |
| `GET /catalog` | You get the whole catalog as JSON, with an ETag. It's gzipped if your client accepts that. |
| `GET /products?filter=&sort=` | You search on `material`, `unit`, `price`, `pack_size`, `name` and `sku`. |
| `PATCH /products` | Staff correct the `price` of one `sku`. An unknown SKU gets 404, and a price that an import would refuse gets 400. |
| `POST /jobs`, `GET /jobs` | You add a job, or list your own. |
| `GET`, `PUT`, `DELETE /jobs/:id` | You see, replace or delete one of them. |
| `GET /jobs/:id/shopping-list` | You get the job's entries in `materials`, the cost of each of its `rooms`, and the `total`. |
| `GET /jobs/:id/shopping-list.csv` | You get the same purchases, for a spreadsheet. |
| `GET /jobs/:id/rooms.csv` | You get each line with its room and its cost, for a spreadsheet. |

- A unit is `m2`, `m` or `piece`. Quantities and pack sizes have up to four decimal places, and prices have two.
- An import gets 400 if a quoted cell runs over several lines and its opening quote is followed, spaces aside, by a comma or the end of the line. That's how a ditto mark (a lone `"`) looks, which would swallow the rows up to the next one. It goes for any column, and the error names the line where the cell begins. Other cells may have several lines.
- A line's `room` is optional. Lines may share a material and unit if their rooms differ.
- An entry has its `material` and `unit`, its `lines` with each one's `cost`, the quantity `needed`, the `purchases`, what they've `covered` and their `cost`. If it has just one line, that's also its `takeoff`. In `rooms`, the lines without a room come under null.
- A filter has `=`, `!=`, `<`, `<=`, `>`, `>=`, `in (…)`, `contains`, `starts_with`, `and`, `or` and `not`. A sort is like `material,-price`.
- Searches and the list of jobs come in pages of up to 100. Pass `limit` for fewer, and a page's `next` as `after`.
- An error is JSON with an `error`, and where they apply a `code` and a `field`. A shopping list that can't be made gets 422, with a line as its `field`, and the code `no_product`, `too_many_mixes` or `too_costly`.
- An entry never gets `too_many_mixes` if it has at most 100 products and needs at most 500 m2, 500 m or 5,000,000 pieces, with its waste.

NOTES.md has the limits and the finer rules.

## What's proved and what's tested
`stet prove` checks the proofs, which hold for every input. `stet test --scripts` runs the tests, which try a sample.

### You buy enough, at the lowest price
It's proved that each entry needs the exact sum of its lines with their waste, rounded up once, even if they're reordered or one is split at the same waste. Its packs are of its own material and unit, they cover that need, and none of them is spare. No other mix costs less, and a tie between different SKUs doesn't depend on their order in the catalog.

It's only tested that the right job and products are loaded, that the step for rounding each unit is right, and that split lines buy the same packs.

### The costs add up
It's proved that an entry costs what its packs do, that its lines' shares add up to that, and that the entries and the rooms each add up to the total. No share is a whole cent from its exact proportion, a line of quantity 0 costs 0.00, and the odd cents go to the lines that would lose most by rounding down. Every line is counted once, and entries and rooms come in the order of their first lines.

### A refusal is true
It's proved that a 422 is for the first entry that can't be bought, at its first line whose quantity isn't 0. For `no_product`, nothing is sold in its material and unit. For `too_costly`, every mix would take the total over its limit. For `too_many_mixes`, it's over the limit given above, and has several products. Covering it with one of them alone would also cost over 50,000.00 divided by their number.

It's only tested that larger entries get a list too, for suppliers with up to 50 sizes and discounts for bulk. Some others like them may be refused. The check for repeated lines and oversized entries as a job is saved is proved, but the line and code that it names are only tested.

### You see one whole catalog
It's proved that only staff can change products, by an import or a correction, and each in one transaction. A correction saves the product that it found with just its price changed. A shopping list reads its job and its prices at one moment. A fetch gets the version that's in the database, or a copy that its server has marked as read after the fetch arrived.

It's only tested that such a copy has every earlier correction, that a changed price gives a new version, and that a refused import or correction changes nothing. Those tests include races, restarts and faults. Searches, compression and the rule on ditto marks are only tested too.

### Your jobs are your own
It's proved that a request reaches only the jobs of the account whose token it has. But staff can issue a token for any account except the admin's, and so get at its jobs. It's also proved that no write succeeds without checking that its token is still the account's. The admin's token can't be replaced, and so needs no such check.

Signing in, and who counts as staff, are only tested. So is the rule that a token can't be replaced between that check and the commit.

### Where the proofs stop
- The proofs about a list begin with a takeoff and some products, and end with a plan. Reading and writing fractions, JSON and CSV are only tested, as is opening an older build's data. The limits on sizes, prices and names are checked as the program runs.
- A proof sees which SQL statements are sent, but not what they do. It trusts that the server library adds the owner's condition, and that Postgres keeps a transaction whole. It's only tested that each statement finds and changes the right rows.
- Two names are the same if they have the same words, going by Stet's `unicode.name_key` and `unicode.words`. Which spellings and spaces those join is only tested.
- The proofs don't cover a call that overflows, or runs out of time or memory. That request gets an error, and not a wrong list. The largest sizes and prices are tested.
- Speed is only measured, by the scripts in test/ and by slow/fetches.py, which is run by hand. On four cores, importing 200,000 products takes about 5 s, and planning 1,000 lines from them takes about 2 s. A correction takes a few milliseconds, and the next fetch about half a second, or twice that during a run of corrections.
