# Saved Home Searches

An HTTP service that runs matching in reverse. Buyers save searches, agents add and revise listings,
and each change puts one entry in the inbox of each buyer whose results the home has entered or left.
An agent can ask how many more buyers a price cut would reach. NOTES.md has the finer rules.

## Running it

It needs Postgres 14 or later. `stet build` writes the program to tmp/main, and then:

    export ADMIN_TOKEN=$(openssl rand -hex 16)
    kit/bin/with-database tmp/main &

That serves http://127.0.0.1:8080 on a development database. For your own, set DATABASE_URL and run
the program by itself. It makes its tables, and any number of copies can share them. HOST and PORT
say where it listens, and HOSTS lists the names that it answers to.

    api() { curl -s "127.0.0.1:8080$2" -H "Authorization: Bearer $1" "${@:3}"; echo; }

    api $ADMIN_TOKEN /accounts --json '{"name": "Ann", "role": "buyer"}'    # {"id":2}
    api $ADMIN_TOKEN /accounts --json '{"name": "Al", "role": "agent"}'     # {"id":3}
    BUYER=$(api $ADMIN_TOKEN /accounts/2/token -X POST | cut -d'"' -f4)
    AGENT=$(api $ADMIN_TOKEN /accounts/3/token -X POST | cut -d'"' -f4)

    api $BUYER /searches --json '{"name": "London", "max_price": 450000,
      "min_bedrooms": 2, "min_bathrooms": 1, "features": ["garden"],
      "area": [{"lat": 51.4, "lng": -0.3}, {"lat": 51.4, "lng": 0.1}, {"lat": 51.6, "lng": -0.1}]}'
    api $AGENT /listings --json '{"address": "1 Elm Street", "price": 480000,
      "bedrooms": 3, "bathrooms": 1, "features": ["garden", "garage"],
      "location": {"lat": 51.5, "lng": -0.1}}'

    api $AGENT '/listings/1/reach?price=450000'
    # {"from_price":480000,"to_price":450000,"more_buyers":1}
    api $AGENT /listings/1 -X PATCH --json '{"price": 450000}'
    api $BUYER /inbox
    # {"items":[{"number":2,"movement":"entered","at":"…","listing_id":1,"home":{…}}],"has_more":false}
    api $BUYER '/inbox?through=2' -X DELETE

## Routes

| Who | Route | What it does |
|-|-|-|
| Admin | `POST /accounts` | Adds a `buyer`, an `agent` or an `admin` |
| Admin | `POST /accounts/:id/token` | Gives the account a new token, which ends its last one |
| Buyer | `POST /searches`, `GET /searches` | Saves a search, or lists their own. It needs a `name`, a `max_price` and an `area` |
| Buyer | `GET`, `PATCH`, `DELETE /searches/:id` | Shows, changes or deletes one |
| Buyer | `GET /results` | The homes that fit any of their searches now, or just the one in `?search_id=` |
| Buyer | `GET /inbox?after=NUMBER` | The entries after that one, oldest first. A `movement` is `entered` or `left` |
| Buyer | `DELETE /inbox?through=NUMBER` | Clears that entry and the earlier ones |
| Agent | `POST /listings`, `GET /listings` | Adds a listing, or lists their own |
| Agent | `GET`, `PATCH /listings/:id` | Shows or revises one. Its `status` is `for_sale`, `withdrawn` or `sold` |
| Agent | `GET /listings/:id/reach?price=` | How many more buyers that price would reach. Both prices are rounded up to a multiple of 5,000, to hide budgets |
| Anyone | `GET /healthz` | Whether the server is up |

A list has up to 100 `items`, or `?limit=`. While it has a `next`, pass that as `?after=` for more. A
PATCH changes only the fields that it sends. A write that's retried with the same `Idempotency-Key`
header is done once, except that asking for a token always makes a new one.

## What's proved

These hold for the functions in src/matching.stet, src/price_cut.stet and src/area.stet, whatever
searches they're given.

- A home fits a search just when it's for sale, within the price limit, has the rooms and every
  required feature, and passes the area test.
- A change has one piece of news for a buyer at most: `entered` if the home now fits one of their
  searches and fitted none, `left` if it's the other way round, and otherwise nothing.
- No home enters the results of a buyer who can't afford it, or while it's off the market. Changing
  only the address tells nobody anything, and a price cut loses nobody.
- The buyers who are counted for a cut are just those who'd be told of it, at the rounded prices.
  They're the same wherever each budget is within its band of 5,000.
- The area test accepts no point outside the box that the area is looked up by.

## What's only tested

- That the area test is right. It's compared with pictures and with a second formula for triangles.
- Everything in SQL: finding the searches that might fit, adding up their batches, saving entries and
  listing results. The whole server is compared with a plain model of the spec.
- That no entry is lost, repeated or out of order through crashes, retries and races, including
  between two real copies. The database also refuses a second entry for one buyer and one change.
- That each person reaches only their own data, and that replies show an agent nothing else of a
  buyer. How long a reply takes isn't hidden.

The ranges of all inputs are checked as each request is read.

## Size

Measured by hand on four cores, with 200,000 searches and 300,000 listings: a change that about 150
searches cover takes 7 ms, and one that enters 100,000 buyers' results takes 3 s. Changes to listings
and searches take turns, so that made about 120 a second, and more copies don't raise it. The server
peaked at 180 MB.
