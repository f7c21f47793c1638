# Saved Home Searches

This is an HTTP service that tells home buyers when a listing starts or stops fitting what they want.
Buyers save searches, each with a price limit, room counts, features and an area on the map. Agents add
and revise listings. Each change puts one entry in the inbox of every buyer whose results the home has
entered or left.

A buyer can also watch a home, dismiss it, or read its price history. An agent can ask how many more
buyers a price cut would reach. NOTES.md has the finer rules.

## Trying it

You need Stet, Postgres 14 or later, openssl, and curl 7.82 or later. Run `stet build` in this folder,
which writes the program to tmp/main. Then paste the rest of this section's commands into bash. The
comments show what each one prints.

First start the server on a new, empty database, and wait until it answers.

    export ADMIN_TOKEN=$(openssl rand -hex 16)
    DATA=$(mktemp -d) kit/bin/with-database tmp/main > tmp/main.log 2>&1 &
    SERVER=$!
    curl -fs -o /dev/null --retry 60 --retry-delay 1 --retry-connrefused 127.0.0.1:8080/healthz
    api() { curl -sS "127.0.0.1:8080$2" -H "Authorization: Bearer $1" "${@:3}"; echo; }

Nobody can sign up. An admin adds each account, and gives it a token.

    api $ADMIN_TOKEN /accounts --json '{"name": "Ann", "role": "buyer"}'
    # {"id":2}
    api $ADMIN_TOKEN /accounts --json '{"name": "Al", "role": "agent"}'
    # {"id":3}
    BUYER=$(api $ADMIN_TOKEN /accounts/2/token -X POST | cut -d'"' -f4)
    AGENT=$(api $ADMIN_TOKEN /accounts/3/token -X POST | cut -d'"' -f4)

Ann saves a search, and Al lists a home that's over her limit.

    api $BUYER /searches --json '{"name": "London", "max_price": 450000,
      "min_bedrooms": 2, "min_bathrooms": 1, "features": ["garden"],
      "area": [{"lat": 51.4, "lng": -0.3}, {"lat": 51.4, "lng": 0.1}, {"lat": 51.6, "lng": -0.1}]}'
    # {"id":1,"name":"London",…}
    api $AGENT /listings --json '{"address": "1 Elm Street", "price": 480000,
      "bedrooms": 3, "bathrooms": 1, "features": ["garden", "garage"],
      "location": {"lat": 51.5, "lng": -0.1}}'
    # {"id":1,"address":"1 Elm Street",…,"status":"for_sale"}

Al asks how many more buyers a cut would reach. The count is withheld, because Ann is the only buyer who
is looking. He cuts the price anyway, so she gets an entry in her inbox, which she reads and clears.

    api $AGENT '/listings/1/reach?price=450000'
    # {"from_price":480000,"to_price":450000,"more_buyers":null}
    api $AGENT /listings/1 -X PATCH --json '{"price": 450000}'
    # {"id":1,"address":"1 Elm Street","price":450000,…}
    api $BUYER /inbox
    # {"items":[{"number":2,"movement":"entered","at":"…","listing_id":1,"home":{…}}],"has_more":false}
    api $BUYER '/inbox?through=2' -X DELETE

Ann likes the home, so she watches it, and is alerted to the next cut.

    api $BUYER /marks/1 -X PUT --json '{"mark": "watched"}'
    # {"listing_id":1,"mark":"watched","home":{…}}
    api $AGENT /listings/1 -X PATCH --json '{"price": 445000}'
    # {"id":1,"address":"1 Elm Street","price":445000,…}
    api $BUYER /alerts
    # {"items":[{"number":3,"kind":"price_cut","at":"…","listing_id":1,"old_price":450000,"home":{…}}],…}
    api $BUYER '/alerts?through=3' -X DELETE

Before she makes an offer, she reads its price history, which goes back to before she watched it.

    api $BUYER /homes/1/prices
    # {"items":[{"number":1,…,"price":480000},{…,"price":450000},{…,"price":445000}],"has_more":false}

When you've finished, stop the server, which stops its database too. Its log is in tmp/main.log.

    kill $SERVER

## Running it

To use a database of your own, run the program by itself with these settings in its environment. It makes
its tables, and any number of copies can share them.

| Setting | What it's for |
|-|-|
| DATABASE_URL | It's the address of the Postgres database |
| ADMIN_TOKEN | It's the first admin's token. Unless it has 16 bytes or more, the program exits with status 2 |
| HOST, PORT | They say where the server listens, which is 127.0.0.1:8080 if they aren't set |
| HOSTS | It lists the names that the server answers to |

## Routes

| Who | Route | What it does |
|-|-|-|
| Admin | `POST /accounts` | Adds a `buyer` or an `agent`. ADMIN_TOKEN can also add an `admin` |
| Admin | `POST /accounts/:id/token` | Gives the account a new token, which ends its last one |
| Buyer | `POST /searches`, `GET /searches` | Saves a search, or lists their own. It needs a `name`, a `max_price` and an `area` |
| Buyer | `GET`, `PATCH`, `DELETE /searches/:id` | Shows, changes or deletes one |
| Buyer | `GET /results` | Lists the homes that fit any of their searches now, or just the one in `?search_id=` |
| Buyer | `GET /inbox?after=NUMBER` | Lists the entries after that one, oldest first. A `movement` is `entered` or `left` |
| Buyer | `DELETE /inbox?through=NUMBER` | Clears that entry and the earlier ones |
| Buyer | `PUT`, `DELETE /marks/:listing_id` | Sets their `mark` on a home to `watched` or `dismissed`, or removes it |
| Buyer | `GET /marks` | Lists their marks by listing id, or just those of the kind in `?mark=` |
| Buyer | `GET /alerts?after=NUMBER`, `DELETE /alerts?through=NUMBER` | Work as for the inbox, but list changes to the homes that they watch |
| Buyer | `GET /homes/:listing_id/prices?after=NUMBER` | Lists the home's first price and each new one, oldest first, in pages like the inbox's |
| Agent | `POST /listings`, `GET /listings` | Adds a listing, or lists their own |
| Agent | `GET`, `PATCH /listings/:id` | Shows or revises one. Its `status` is `for_sale`, `withdrawn` or `sold` |
| Agent | `GET /listings/:id/reach?price=` | Says how many more buyers that price would reach, or `null` if fewer than five are looking |
| Anyone | `GET /healthz` | Says whether the server is up |

A listing is never deleted. Marking it `withdrawn` or `sold` takes it out of everyone's results, and it
can be put back.

A list has up to 100 `items`, or `?limit=`. While it has a `next`, pass that as `?after=` for more. An
inbox, alerts and a history say `has_more` instead, and go on from their last item's `number`.

A PATCH changes only the fields that it sends. A write that's retried within a day with the same
`Idempotency-Key` header is done once, except that asking for a token always makes a new one.

## Admins

Only ADMIN_TOKEN itself may add an admin, or issue a token for another admin's account. Any other admin's
token gets 403 for those, even one that was issued for account 1, which is ADMIN_TOKEN's. Every admin may
issue tokens for buyers, agents and themself. So replacing an admin's token ends their access as an admin,
though not any buyer's or agent's token that they've kept.

No route lists the admins. If ADMIN_TOKEN has leaked, change it, find their accounts with `select id, name
from account where role = 'admin'`, and use the new ADMIN_TOKEN to replace each one's token.

## Watching and dismissing

A dismissed home is out of that buyer's results, gives them no entry or alert, and doesn't count them
for a cut. A watched home gives them an alert for each of these changes, whether or not it fits a search:

| `kind` | The change |
|-|-|
| `price_cut`, `price_rise` | It's for sale before and after, and the price fell or rose |
| `off_market` | It was for sale, and is now sold or withdrawn |
| `back_on_market` | It was sold or withdrawn, and is now for sale |

`old_price` is the last price at which it was for sale before the change. While a home is off the
market, a mark shows it as it was last taken off, and only a buyer who has a mark on it can set one.

## Price history

A buyer may read the history of any home that they could mark: one that's for sale, or that they have a
mark on. Any other gets 404. A history has only prices at which the home was for sale. An item has
the `number` and `at` of the change that put the home on sale at that price, as any entry or alert from
that change does.

A price that's set as the home is sold or withdrawn, or drafted while it's off the market, only appears
if the home is later put on the market at that price, and it dates from then. Entries, alerts and marks
do show the price that it was taken off at.

## Asking about a cut

Both prices are rounded up to a multiple of 5,000, and `more_buyers` is how many buyers a cut between
those two would reach.

`null` means that the count is withheld, and not that the cut would reach nobody. It's the answer to
every question about a home that's for sale and has an audience of under five, even of nobody. The
audience is the buyers who have a search that the home fits in everything but price, and haven't
dismissed it. Each counts once, whatever their budget. The agent isn't told its size. A home that's
off the market counts 0.

**This doesn't hide every budget.** "Known limits" says what an agent can still learn.

## Upgrading

A new version brings an older version's database up to date as it starts, and keeps all of its data.
Every listing has its whole price history, whichever version saved it.

1. Stop every older copy of the server. Nothing else will, and one that's left running keeps to its older
   rules. For example, a change that it saves may ignore marks, so that watchers miss their alerts.
2. Start the new version. It may take a few seconds longer, once, to check the rows that are there.
3. If any admin has had a token of their own, use ADMIN_TOKEN to replace the token of every admin's
   account, including account 1. "Admins" says how to find them. Older versions let any admin add another
   or issue their token, and those tokens keep working until they're replaced.

Older versions also accepted a blank name or address. One that's saved still shows, and stays through any
edit that doesn't send that field.

## What's proved

The proofs cover what the program decides, and not what Postgres finds or saves. So they share two gaps:

- They assume that the database finds the searches that might fit a home, says rightly who has
  dismissed it, and keeps both still while a change or a question is worked out. That's only tested.
  `database_has` in src/audience/assumptions.stet has the exact assumption.
- They say what a request does if it succeeds. It may still fail, panic or run out of time.

**Areas** (src/area.stet, src/area_meaning.stet)

- A home is in an area just when it's on the outline or enclosed by it, however tangled that is.
  Enclosed means that a straight walk to it from far away crosses the outline more often one way than
  the other.
- The rectangle that's used to look an area up leaves out none of the area.
- Turning a location into the numbers that are stored, and back, doesn't move it.

**Matching** (src/matching.stet, src/results.stet)

- A home fits a search just when it's for sale, is within the price limit, has the rooms and every
  required feature, and is in the area.
- A change calls for one inbox entry for a buyer at most: `entered` if the home now fits one of their
  searches and fitted none, `left` if it's the other way round, and otherwise none.
- A buyer who has dismissed a home is due no entry for it, and is in neither its audience nor its count.
- No home enters the results of a buyer who can't afford it, or while it's off the market. Changing
  only the address calls for no entry, and a price cut alone never calls for a `left`.
- Each home on a page of results fits one of the searches that were read for that page. It's only
  tested that those are the buyer's own, that no home is missing, and that dismissed homes are left out.

**Telling buyers of a change** (src/publishing.stet, src/audience/announcing.stet, src/watching.stet, src/main.stet)

- No route can add or revise a listing without working out, once, whom to tell. That a revision is the
  one that the agent asked for is only tested.
- The entries that are worked out are those that testing every saved search would give, although only
  some searches are read. Saving the entries is only tested.
- For a change of one of the four kinds above, the database is asked once to alert the home's watchers,
  with that kind and the entries' number. For any other change it isn't. Finding the watchers and the
  old price, and saving the alerts, is only tested.

**The count for a cut** (src/price_cut.stet, src/audience/counting.stet, src/listings.stet)

- The reply has both prices, rounded up to multiples of 5,000. Its count is `null` just when the home
  is for sale and its audience is under five. Otherwise it's the number of buyers whose results the home
  would enter by a cut between those two prices. No other route can ask for this count.
- A buyer is only counted wrongly for the real cut if they have a budget that the rounding passed
  over. So the count is exact if neither price was rounded.
- The reply is the same wherever each budget is in its band of 5,000. With an audience of under five,
  it's the same whatever the budgets are, and the lookup by budget isn't run. No proof covers how long
  a reply takes.
- An agent's valid question is only refused if the listing can't be found, the price is a rise, or
  the database fails.

**Price history** (src/prices.stet)

- A home's prices are only read once the database has said that this buyer could mark it. That its
  answer is right, and everything about what a history holds, is only tested.

## What's checked as it runs

The ranges of all inputs are checked as each request is read. Whoever writes to it, the database
refuses to commit any of these:

- A listing that differs from its last announced change, or has none. This doesn't check the entries.
- The deletion of a listing.
- A search whose box leaves out a corner of its area.
- A second entry, or a second alert, for one buyer and one change.
- A second mark for one buyer and one listing, or a new one on a home that's off the market.

## What's only tested

Everything in SQL is only tested, including what the proofs assume, and so is reading and writing JSON.
The whole server is compared with a plain model of the spec, and tried with homes on the corners of
street-sized areas around the world. These are tested too, and not proved:

- No entry or alert is lost, repeated or out of order through crashes, retries and races, including
  between two real copies. A mark applies to just the changes that are saved after it.
- No route shows a buyer an edit to a home that stays off the market.
- A price history has only prices at which the home was for sale, is in order, has no price twice in a
  row, ends at the price of a home that's for sale, and agrees with entries and alerts, however it's
  paged. Reading it changes nothing, and shows nothing of another buyer.
- Marks, alerts, inboxes and price histories don't read through other homes' edits.
- A page of results among 300,000 homes is quick, whether its areas are crowded, sparse or empty.
- Each person reaches only their own data, and an agent's replies, apart from counts, show nothing of a
  buyer.
- An agent's requests make the same trips to the database wherever a budget is in its band. With an
  audience of under five, asking about a cut makes the same trips whatever the budgets are.
- An admin whose token is replaced is left with no other admin's token.
- No route saves anything for a token that has been replaced, even if the request was on its way.
- Few of one account's waiting writes go ahead of another's. For floods that use every connection, that's
  tested on one core.
- A name or an address that's blank, too long or has a NUL is refused, and any other is kept as it was sent.
- An outline with too few corners, or too many, or an edge that's too long, is refused.

To check all of this, run `stet prove --thorough` and `stet test --thorough --scripts`. The scripts need
Python 3, psql, openssl and curl.

## Size

On four cores, with 200,000 searches and 300,000 listings, most requests take a few milliseconds, and the
server needs about 180 MB. Keep Postgres's statistics fresh after a bulk load.

- **Writes take turns.** The service saves about 120 changes to listings, searches and marks a second,
  and more copies don't raise that.
- **A change takes longer the more buyers it tells,** and other writes wait for it. It takes about 2 s
  for each 100,000 buyers or watchers. A request has 30 s, so a home that well over a million buyers want
  can't be listed or marked sold. If their areas all have 200 corners, 800,000 are already too many.
- **Some reads are slow.** A page of results that has to pass most of the listings takes up to 0.5 s, as
  when nothing in a city is within budget. A history takes up to 2 s if its own home has a million edits,
  and asking about a cut takes up to 6 s where a million searches cover the home.

## Known limits

The owner has accepted these, and the need to stop older copies by hand ("Upgrading").

- Bands are 5,000 wide, so a cut inside one counts 0, whoever it would reach, as 305,000 to 301,000 does.
- With an audience of five or more, counts show which bands hold budgets, though not whose. An agent
  who compares counts across edits or over time may still single one out.
- Replies aren't padded and inboxes don't lag, so the time that an edit takes may show a buyer's band,
  however few are looking. Saving an entry takes about 0.06 ms, so very many timed edits might show the
  budget itself.
- Beyond the limits in NOTES.md, there's no quota and no expiry. Marks and listings have no limit, every
  edit is kept for good, and entries and alerts stay until they're cleared. A flood of costly `/results`
  can slow others by a few seconds. An admin can stop an account that misbehaves by replacing its token.
- A home that hundreds of thousands of buyers want holds up other writes, and may be too slow to change
  at all ("Size").
