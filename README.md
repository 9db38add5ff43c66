# Pack Size Purchase Planner

An HTTP service on Postgres that turns a building job's takeoff into the cheapest packs that cover it. Staff import a supplier's catalog, and correct its prices. Estimators search it, save jobs room by room, and download their shopping lists and what each room costs.

## Running it
`stet build` writes the program to tmp/main. It needs Postgres 14 or later, and creates its own tables.

    export DATABASE_URL=postgres://planner@localhost/planner
    export ADMIN_TOKEN=$(openssl rand -hex 16)
    tmp/main &

It listens on 127.0.0.1:8080, unless you set HOST or PORT. Behind a proxy, list its names in HOSTS. Several copies can share a database. An older build won't start on one that this has used, and you should stop any that's running before you upgrade.

## A first job
Import a catalog, add an estimator, and get their token:

    curl 127.0.0.1:8080/catalog -X PUT --oauth2-bearer $ADMIN_TOKEN -H 'content-type: text/csv' --data-binary \
    'sku,name,material,unit,pack_size,price
    B-1,Plasterboard sheet,Board,m2,2.88,9.50
    B-10,Plasterboard bundle,Board,m2,28.8,85.00
    T-24,Trim 2.4 m,Trim,m,2.4,6.00
    T-36,Trim 3.6 m,Trim,m,3.6,8.40'

    curl 127.0.0.1:8080/accounts --oauth2-bearer $ADMIN_TOKEN --json '{"name": "Ann", "role": "estimator"}'
    TOKEN=$(curl -s 127.0.0.1:8080/accounts/2/token -X POST --oauth2-bearer $ADMIN_TOKEN | cut -d '"' -f 4)

Search it, save a job, and download the list:

    curl -G 127.0.0.1:8080/products --oauth2-bearer $TOKEN -d sort=-price \
      --data-urlencode 'filter=material = "trim" and unit = "m" and price < 10'

    curl 127.0.0.1:8080/jobs --oauth2-bearer $TOKEN --json '{"name": "Loft", "takeoff": [
      {"room": "Bedroom", "material": "Board", "unit": "m2", "quantity": 30, "waste": "1/10"},
      {"room": "Stairs", "material": "Board", "unit": "m2", "quantity": 12.5, "waste": "1/4"},
      {"room": "Bedroom", "material": "Trim", "unit": "m", "quantity": 12, "waste": "1/10"}]}'

    curl 127.0.0.1:8080/jobs/1/shopping-list.csv --oauth2-bearer $TOKEN

The two rooms' board is bought together. That needs 48.625 square meters of it, and 13.2 meters of trim:

```csv
material,sku,name,unit,pack_size,packs,price,cost
Board,B-10,Plasterboard bundle,m2,28.8,1,85.00,85.00
Board,B-1,Plasterboard sheet,m2,2.88,7,9.50,66.50
Trim,T-36,Trim 3.6 m,m,3.6,3,8.40,25.20
Trim,T-24,Trim 2.4 m,m,2.4,1,6.00,6.00
```

`/jobs/1/rooms.csv` shares those costs among the lines, in proportion to each one's quantity with its waste. The ' keeps a spreadsheet from reading a fraction as a date.

```csv
room,material,unit,quantity,waste,cost
"Bedroom","Board","m2","30","'1/10","102.82"
"Stairs","Board","m2","12.5","'1/4","48.68"
"Bedroom","Trim","m","12","'1/10","31.20"
```

## Correcting a price
Between imports, staff can change one product's price. The SKU has to be exactly as a search shows it.

    curl 127.0.0.1:8080/products -X PATCH --oauth2-bearer $ADMIN_TOKEN --json '{"sku": "B-10", "price": 90.00}'

```json
{"sku":"B-10","name":"Plasterboard bundle","material":"Board","unit":"m2","pack_size":28.8000,"price":90.00}
```

Searches, the catalog and every job's costs then use the new price, so the loft's board goes from 151.50 to 156.50. A correction lasts until that product is corrected again, or until the next import.

## Routes
All but `GET /healthz` need a bearer token.

| Route | Does |
|-|-|
| `POST /accounts` | Staff add an account, whose role is `estimator` or `staff` |
| `POST /accounts/:id/token` | Staff give it a new token, which ends its last one, even for a write that has already begun. Account 1 is the admin's, whose only token is ADMIN_TOKEN, so that gets 409 |
| `PUT /catalog` | Staff replace the whole catalog from CSV |
| `GET /catalog` | The whole catalog as JSON, gzipped if the client accepts that, with an ETag |
| `GET /products?filter=&sort=` | Searches on `material`, `unit`, `price`, `pack_size`, `name` and `sku` |
| `PATCH /products` | Staff correct the `price` of one `sku`. An unknown SKU gets 404, and a price that an import would refuse gets 400 |
| `POST /jobs`, `GET /jobs` | Adds a job, or lists your own |
| `GET`, `PUT`, `DELETE /jobs/:id` | Shows, replaces or deletes one |
| `GET /jobs/:id/shopping-list` | An entry in `materials` for each material and unit, then the cost of each of the `rooms`, and the `total` |
| `GET /jobs/:id/shopping-list.csv` | The same purchases, for a spreadsheet |
| `GET /jobs/:id/rooms.csv` | Each line with its room and its cost, for a spreadsheet |

- A unit is `m2`, `m` or `piece`. Quantities and pack sizes have up to four decimal places, and prices two.
- An import gets 400 if a quoted cell runs over several lines and its opening quote is followed, spaces aside, by a comma or the end of the line. That's how a ditto mark (a lone `"`) looks, which would swallow the rows up to the next one. It goes for any column, and the error names the line where the cell begins. Other cells may have several lines.
- A line's `room` is optional. Lines may share a material and unit if their rooms differ.
- An entry has its `material` and `unit`, its `lines` with each one's `cost`, the quantity `needed`, the `purchases`, what they've `covered` and their `cost`. If it has just one line, that's also its `takeoff`. In `rooms`, the lines without a room come under null.
- A filter has `=`, `!=`, `<`, `<=`, `>`, `>=`, `in (…)`, `contains`, `starts_with`, `and`, `or` and `not`. A sort is like `material,-price`.
- Searches and the list of jobs come in pages of up to 100. Pass `limit` for fewer, and a page's `next` as `after`.
- An error is JSON with an `error`, and where they apply a `code` and a `field`. A shopping list that can't be made gets 422, with the line as its `field`, and the code `no_product`, `too_many_mixes` or `too_costly`.
- An entry never gets `too_many_mixes` if it has at most 100 products and needs at most 500 m2, 500 m or 5,000,000 pieces, with its waste.

NOTES.md has the limits and the finer rules.

## What's proved and what's tested
**Proved,** of every plan that's made from a takeoff and a list of products (src/plan.stet):
- There's one entry for each material and unit, in the order of their first lines, and it has just their lines.
- Its quantity needed is the exact sum of each line's quantity times one plus its waste factor, rounded up once to the unit's next step.
- The packs cover that quantity, and wouldn't if any one were taken away.
- Each product bought is one of those given, at its own size and price, and is of the entry's material and unit.
- No other mix of those products holds the entry's lines and their waste for less money.
- An entry's cost is that of its packs, and the total is the sum of the entries.
- The shares of an entry add up to its cost, and none is a whole cent or more from its exact proportion. Those that are rounded up are the ones that would lose most by rounding down, the earlier first in a tie. A line of quantity 0 costs 0.00.
- The lines that go into rooms.csv are the takeoff's, in order, each at its share.
- Each room is listed once, in order of first appearance and as first spelled, and costs what its lines do. The rooms add up to the total.

**Proved,** of every refusal. It's for an entry whose earlier entries could all be bought, it names that entry's first line whose quantity isn't 0, and:
- For `no_product`, no product is of its material and unit.
- For `too_costly`, every mix of its products would take the total over its limit.
- For `too_many_mixes`, it has over 100 products, or needs over 500 m2, 500 m or 5,000,000 pieces. It also has several products, and covering it with one of them alone would cost over 50,000.00 divided by their number.

**Also proved:**
- A material's mix doesn't depend on the order of the products, even in a tie, as long as their SKUs differ.
- Reordering an entry's lines, or splitting one at the same waste, doesn't change its quantity needed. That the same packs are then bought is only tested.
- A takeoff's lines are checked as a job is saved. The check fails exactly when a line repeats a room, material and unit, or takes its entry's sum over the limit. Which line and code it gives is only tested.
- A request reaches only the jobs of the account whose token it has, even if that's staff. But staff can issue a token for any account except the admin's, and so get at its jobs.
- A request can't write an account or a job, and an import or a correction can't succeed, until it has read its account's token from the database and found it to be the one that it was sent with. The admin's token isn't stored, and so isn't read. That the token then can't be replaced until the write commits is only tested.
- Only an import or a correction writes the catalog, each in one transaction. A server doesn't keep an imported catalog until that has committed.
- Only a caller who is signed in as staff can change products. Which accounts count as staff is only tested.
- A correction saves the product that it found, with just the price changed, and replies with that once it has committed. It's only tested that it finds the right product, that it changes nothing else in the products, and that a refusal changes nothing.
- `GET /catalog` gives the version that it has just read from the database, or else a copy that its server has marked as read after the request arrived. When it loads the products, it reads them and the version at one moment. It's only tested that such a copy has every correction answered before the request, and that the products it sends are that version's.
- A shopping list reads its job, its products and the catalog's version at one moment, and its entries, lines, rooms and total are the plan made from those.

**Where the proofs stop:**
- The claims on a plan don't cover a call that overflows or runs out of time or memory. That request gets an error, and not a wrong list.
- Two materials, or two rooms, are the same if they have the same words, going by Stet's `unicode.name_key` and `unicode.words`. Which spellings and spaces those join is only tested.
- A proof sees which statements are sent, but not what they do. So it trusts that the server library adds the owner's condition and that Postgres keeps a transaction whole. That each statement reads or writes the right rows is only tested, and so is signing in.

**Checked at run time:** the limits on sizes, prices and names, and that no pack has part of a piece.

**Only tested:**
- The size of each unit's step, reading fractions and CSV, loading a job and its products, and writing the JSON and the CSV. Costs are compared with a plain search at real sizes, both in the planner and from an import through to a shopping list.
- That a job from before rooms still opens, and buys the same packs. A stored catalog and job also follow the rule on spaces in names, even if the job then has a repeat.
- That ditto marks never drop a row from an import.
- Names beyond ASCII or with extra spaces, in takeoffs and searches.
- That larger entries are planned too, for a sample of suppliers who charge by the unit, with up to 50 sizes and discounts for bundles and pallets. Some others like them may be refused.
- That the largest sizes and prices don't overflow the search or the table that it falls back on, and how long they take.
- That an account has just one working token, and that each kind of write changes nothing once its token's replacement has been answered. That's tried in races, and across two real servers (test/tokens.py).
- Catalog searches, compressing once, imports that race or fail partway, and reads during an import.
- That a changed price gives the catalog a new version, so that no server or client keeps a stale copy. Corrections are compared with a plain model, among imports and restarts, and are tried in races and under faults.
- That no reply to another estimator or to staff depends on what's in my jobs, and that they can't change them.
- The largest catalog with the largest job, on two real servers (test/largest.py). On four cores, importing 200,000 products takes about 5 s, and planning 1,000 lines from them about 2 s.
- Corrections to 200,000 products on two real servers, many at once and during an import (test/corrections.py). One takes a few milliseconds unless it waits for an import, and each server's next `GET /catalog` about half a second.
- That during a run of corrections, a fetch takes at most three times as long as that one. With 200,000 products, 18 corrections and ten fetches a second, the slowest takes about twice as long (slow/fetches.py, which is run by hand).
- Entries, shares and rooms on real servers, against Python's fractions (test/rooms.py). One material in 1,000 rooms, with the longest names and 1,000 different denominators, takes under a second to save or to plan.
