# Saved Home Searches

An HTTP service that runs matching in reverse. Buyers save searches, agents add and revise listings,
and each change puts one entry in the inbox of each buyer whose results the home has entered or left.
A buyer can also watch a home, dismiss it, or read its price history. An agent can ask how many more
buyers a price cut would reach. NOTES.md has the finer rules.

## Running it

It needs Postgres 14 or later. `stet build` writes the program to tmp/main, and then:

    export ADMIN_TOKEN=$(openssl rand -hex 16)
    kit/bin/with-database tmp/main &

That serves http://127.0.0.1:8080 on a development database. For your own, set DATABASE_URL and run
the program by itself. It makes its tables, and any number of copies can share them. HOST and PORT
say where it listens, and HOSTS lists the names that it answers to.

    api() { curl -s "127.0.0.1:8080$2" -H "Authorization: Bearer $1" "${@:3}"; echo; }

    api $ADMIN_TOKEN /accounts --json '{"name": "Ann", "role": "buyer"}'    # {"id":2}
    api $ADMIN_TOKEN /accounts --json '{"name": "Al", "role": "agent"}'     # {"id":3}
    BUYER=$(api $ADMIN_TOKEN /accounts/2/token -X POST | cut -d'"' -f4)
    AGENT=$(api $ADMIN_TOKEN /accounts/3/token -X POST | cut -d'"' -f4)

    api $BUYER /searches --json '{"name": "London", "max_price": 450000,
      "min_bedrooms": 2, "min_bathrooms": 1, "features": ["garden"],
      "area": [{"lat": 51.4, "lng": -0.3}, {"lat": 51.4, "lng": 0.1}, {"lat": 51.6, "lng": -0.1}]}'
    api $AGENT /listings --json '{"address": "1 Elm Street", "price": 480000,
      "bedrooms": 3, "bathrooms": 1, "features": ["garden", "garage"],
      "location": {"lat": 51.5, "lng": -0.1}}'

    api $AGENT '/listings/1/reach?price=450000'
    # {"from_price":480000,"to_price":450000,"more_buyers":null}
    api $AGENT /listings/1 -X PATCH --json '{"price": 450000}'
    api $BUYER /inbox
    # {"items":[{"number":2,"movement":"entered","at":"…","listing_id":1,"home":{…}}],"has_more":false}
    api $BUYER '/inbox?through=2' -X DELETE

The count is `null` there because Ann is the only buyer looking, as "Asking about a cut" explains.

Ann likes the home, so she watches it, and is alerted to the next cut:

    api $BUYER /marks/1 -X PUT --json '{"mark": "watched"}'
    # {"listing_id":1,"mark":"watched","home":{…}}
    api $AGENT /listings/1 -X PATCH --json '{"price": 445000}'
    api $BUYER /alerts
    # {"items":[{"number":3,"kind":"price_cut","at":"…","listing_id":1,"old_price":450000,"home":{…}}],…}
    api $BUYER '/alerts?through=3' -X DELETE

Before she makes an offer, she reads its price history, which goes back to before she watched it:

    api $BUYER /homes/1/prices
    # {"items":[{"number":1,"at":"…","price":480000},{"number":2,"at":"…","price":450000},
    #   {"number":3,"at":"…","price":445000}],"has_more":false}

## Routes

| Who | Route | What it does |
|-|-|-|
| Admin | `POST /accounts` | Adds a `buyer` or an `agent`. ADMIN_TOKEN can also add an `admin` |
| Admin | `POST /accounts/:id/token` | Gives the account a new token, which ends its last one |
| Buyer | `POST /searches`, `GET /searches` | Saves a search, or lists their own. It needs a `name`, a `max_price` and an `area` |
| Buyer | `GET`, `PATCH`, `DELETE /searches/:id` | Shows, changes or deletes one |
| Buyer | `GET /results` | The homes that fit any of their searches now, or just the one in `?search_id=` |
| Buyer | `GET /inbox?after=NUMBER` | The entries after that one, oldest first. A `movement` is `entered` or `left` |
| Buyer | `DELETE /inbox?through=NUMBER` | Clears that entry and the earlier ones |
| Buyer | `PUT`, `DELETE /marks/:listing_id` | Sets their `mark` on a home to `watched` or `dismissed`, or removes it |
| Buyer | `GET /marks` | Their marks by listing id, or just those of the kind in `?mark=` |
| Buyer | `GET /alerts?after=NUMBER`, `DELETE /alerts?through=NUMBER` | As for the inbox, but of changes to the homes that they watch |
| Buyer | `GET /homes/:listing_id/prices?after=NUMBER` | The home's first price and each new one, oldest first, in pages like the inbox's |
| Agent | `POST /listings`, `GET /listings` | Adds a listing, or lists their own |
| Agent | `GET`, `PATCH /listings/:id` | Shows or revises one. Its `status` is `for_sale`, `withdrawn` or `sold` |
| Agent | `GET /listings/:id/reach?price=` | How many more buyers that price would reach, or `null` if fewer than five are looking |
| Anyone | `GET /healthz` | Whether the server is up |

A list has up to 100 `items`, or `?limit=`. While it has a `next`, pass that as `?after=` for more. A
PATCH changes only the fields that it sends. A write that's retried within a day with the same
`Idempotency-Key` header is done once, except that asking for a token always makes a new one.

## Admins

Only ADMIN_TOKEN itself may add an admin, or issue a token for another admin's account. Any other admin's
token gets 403 for those, even one that was issued for account 1, which is ADMIN_TOKEN's. Every admin may
issue tokens for buyers, agents and themself. So replacing an admin's token ends their access as an admin,
though not any buyer's or agent's token that they've kept.

No route lists the admins. If ADMIN_TOKEN has leaked, change it, find their accounts with `select id, name
from account where role = 'admin'`, and use the new ADMIN_TOKEN to replace each one's token.

## Watching and dismissing

A dismissed home is out of that buyer's results, gives them no entry or alert, and doesn't count them
for a cut. A watched home gives them an alert for each of these changes, whether or not it fits a search:

| `kind` | The change |
|-|-|
| `price_cut`, `price_rise` | It's for sale before and after, and the price fell or rose |
| `off_market` | It was for sale, and is now sold or withdrawn |
| `back_on_market` | It was sold or withdrawn, and is now for sale |

`old_price` is the last price at which it was for sale before the change. While a home is off the
market, a mark shows it as it was taken off, and only a buyer who has a mark on it can set one.

## Price history

A buyer may read the history of any home that they could mark: one that's for sale, or that they have a
mark on. Any other gets 404. A history has only prices at which the home was for sale. An item has
the `number` and `at` of the change that put the home on sale at that price, as any entry or alert from
that change does.

A price that's set as the home is sold or withdrawn, or drafted while it's off the market, only appears
if the home is later put on the market at that price, and it dates from then. Entries, alerts and marks
do show the price that it was taken off at.

## Asking about a cut

Both prices are rounded up to a multiple of 5,000, and `more_buyers` is how many buyers a cut between
those two would reach.

`null` means that the count is withheld, and not that the cut would reach nobody. It's the answer to
every question about a home that's for sale and has an audience of under five, even of nobody. The
audience is the buyers who have a search that the home fits in everything but price, and haven't
dismissed it. Each counts once, whatever their budget. The agent isn't told its size. A home that's
off the market counts 0.

**This doesn't hide every budget.** "Known limits" says what an agent can still learn.

## Upgrading

A new version brings an older version's database up to date as it starts, and keeps all of its data.
Every listing has its whole price history, whichever version saved it.

1. Stop every older copy of the server. Nothing else will, and one that's left running keeps to its older
   rules. For example, a change that it saves may ignore marks, so that watchers miss their alerts.
2. Start the new version. It may take a few seconds longer, once, to check the rows that are there.
3. If any admin has had a token of their own, use ADMIN_TOKEN to replace the token of every admin's
   account, including account 1. "Admins" says how to find them. Older versions let any admin add another
   or issue their token, and those tokens keep working until they're replaced.

Older versions also accepted a blank name or address. One that's saved still shows, and stays through any
edit that doesn't send that field.

## What's proved

The proofs cover what the program decides, and not what Postgres finds or saves. So they share two gaps:

- They assume that the database finds the searches that might fit a home, says rightly who has
  dismissed it, and keeps both still while a change or a question is worked out. That's only tested.
  `database_has` in src/audience/assumptions.stet has the exact assumption.
- They say what a request does if it succeeds. It may still fail, panic or run out of time.

**Areas** (src/area.stet, src/area_meaning.stet)

- A home is in an area just when it's on the outline or enclosed by it, however tangled that is.
  Enclosed means that a straight walk to it from far away crosses the outline more often one way than
  the other.
- The rectangle that's used to look an area up leaves out none of the area.
- Turning a location into the numbers that are stored, and back, doesn't move it.

**Matching** (src/matching.stet, src/results.stet)

- A home fits a search just when it's for sale, is within the price limit, has the rooms and every
  required feature, and is in the area.
- A change calls for one inbox entry for a buyer at most: `entered` if the home now fits one of their
  searches and fitted none, `left` if it's the other way round, and otherwise none.
- A buyer who has dismissed a home is due no entry for it, and is in neither its audience nor its count.
- No home enters the results of a buyer who can't afford it, or while it's off the market. Changing
  only the address calls for no entry, and a price cut alone never calls for a `left`.
- Each home on a page of results fits one of the searches that were read for that page. It's only
  tested that those are the buyer's own, that no home is missing, and that dismissed homes are left out.

**Telling buyers of a change** (src/publishing.stet, src/audience/announcing.stet, src/watching.stet, src/main.stet)

- No route can add or revise a listing without working out, once, whom to tell. That a revision is the
  one that the agent asked for is only tested.
- The entries that are worked out are those that testing every saved search would give, although only
  some searches are read. Saving the entries is only tested.
- For a change of one of the four kinds above, the database is asked once to alert the home's watchers,
  with that kind and the entries' number. For any other change it isn't. Finding the watchers and the
  old price, and saving the alerts, is only tested.

**The count for a cut** (src/price_cut.stet, src/audience/counting.stet, src/listings.stet)

- The reply has both prices, rounded up to multiples of 5,000. Its count is `null` just when the home
  is for sale and its audience is under five. Otherwise it's the number of buyers whose results the home
  would enter by a cut between those two prices. No other route can ask for this count.
- A buyer is only counted wrongly for the real cut if they have a budget that the rounding passed
  over. So the count is exact if neither price was rounded.
- The reply is the same wherever each budget is in its band of 5,000. With an audience of under five,
  it's the same whatever the budgets are, and the lookup by budget isn't run. No proof covers how long
  a reply takes.
- An agent's valid question is only refused if the listing can't be found, the price is a rise, or
  the database fails.

**Price history** (src/prices.stet)

- A home's prices are only read once the database has said that this buyer could mark it. That its
  answer is right, and everything about what a history holds, is only tested.

## What's checked as it runs

The ranges of all inputs are checked as each request is read. Whoever writes to it, the database
refuses to commit any of these:

- A listing that differs from its last announced change, or has none. This doesn't check the entries.
- The deletion of a listing.
- A search whose box leaves out a corner of its area.
- A second entry, or a second alert, for one buyer and one change.
- A second mark for one buyer and one listing, or a new one on a home that's off the market.

## What's only tested

- Everything in SQL, including what those proofs assume, and reading and writing JSON. The whole
  server is compared with a plain model of the spec, and tried with homes on the corners of
  street-sized areas around the world.
- That no entry or alert is lost, repeated or out of order through crashes, retries and races,
  including between two real copies, and that a mark applies to just the changes saved after it.
- That no route shows a buyer an edit to a home that stays off the market.
- That a price history has only prices at which the home was for sale, is in order, has no price twice
  in a row, ends at the price of a home that's for sale, and agrees with entries and alerts, however
  it's paged. That reading it changes nothing, and shows nothing of another buyer.
- That marks, alerts, inboxes and price histories don't read through other homes' edits.
- That a page of results among 300,000 homes is quick, whether its areas are crowded, sparse or empty.
- That each person reaches only their own data, and that an agent's other replies show nothing of a
  buyer.
- That an agent's requests make the same trips to the database wherever a budget is in its band, and
  that with an audience of under five, asking about a cut makes the same trips whatever the budgets.
- That an admin whose token is replaced is left with no other admin's token.
- That no route saves anything for a token that has been replaced, even if the request was on its way.
- That few of one account's waiting writes go ahead of another's. For floods that use every
  connection, that's tested on one core.
- That a name or an address that's blank or has a NUL is refused, and any other is kept as it was sent.
- That an outline with too few corners, or too many, or an edge that's too long, is refused.

## Size

Measured by hand on four cores, with 200,000 searches and 300,000 listings: a change that about 150
searches cover takes 7 ms, and one that enters 100,000 buyers' results takes 2 s. Changes to listings,
searches and marks take turns, so that made about 120 a second, and more copies don't raise it. The
server peaked at 180 MB. Adding the database's checks to that many rows took 4 s, once, at startup.

Asking about a cut takes 5 ms where 150 searches cover the home. Where a million do, it takes 1 s to
find that five are looking, and up to 6 s in all.

Alerting 100,000 watchers adds about 2 s to a change. For a buyer with 100,000 marks, a page of them
takes 3 to 20 ms, and a page of results that has to pass them all takes 0.3 s.

A page of marks, alerts, entries or prices takes about 2 ms among 3 million changes, even if a few other
homes have nearly all of them. A history has to pass its own home's edits that add no item, apart from
drafts, so for a home with a million of those it takes up to 1.7 s.

A change that enters a million buyers' results takes 21 s, and other changes wait for it. A request has
30 s, so a home that many more than that want can't be listed or marked sold. If their areas all have
200 corners, 800,000 buyers are already too many.

Among 300,000 listings, a page of results takes 2 ms in a crowded city, and about 20 ms for 50 searches
of areas with few homes or none. One that has to pass most of the listings takes 0.1 to 0.2 s, as when
nothing in a city is within budget. That's 0.5 s for 50 searches if one elsewhere has a higher budget.
Keep Postgres's statistics fresh after a bulk load.

## Known limits

The owner has accepted these, and the need to stop older copies by hand ("Upgrading").

- Bands are 5,000 wide, so a cut inside one counts 0, whoever it would reach, as 305,000 to 301,000 does.
- With an audience of five or more, counts show which bands hold budgets, though not whose. An agent
  who compares counts across edits or over time may still single one out.
- Replies aren't padded and inboxes don't lag, so the time that an edit takes may show a buyer's band,
  however few are looking. Saving an entry takes about 0.06 ms, so very many timed edits might show the
  budget itself.
- Beyond the limits in NOTES.md, there's no quota and no expiry. Marks and listings have no limit, every
  edit is kept for good, and entries and alerts stay until they're cleared. A flood of costly `/results`
  can slow others by a few seconds. An admin can stop an account that misbehaves by replacing its token.
- A home that hundreds of thousands of buyers want holds up other writes, and may be too slow to change
  at all ("Size").
