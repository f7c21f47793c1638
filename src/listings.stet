// Agents add listings, revise them, and ask what a price cut would do.
import error
import format { Flat }
import json { Json }
import sql { Row }
import server/db { Page, Tx }
import server/http { Created }
import server/owned
import server/row
import server/row_ids { Id }
import server/verbs { Verbs }
import ./access { Agent, Listings }
import ./audience
import ./matching { Home, Price }
import ./price_cut { Cut }

pub fn add_routes(edit router: http.Router<Text>) {
  router.read("GET /listings", list_listings)
  router.read("GET /listings/:id", show_listing)
  router.change("POST /listings", add_listing)
  router.change("PATCH /listings/:id", revise_listing)

  // Where very many buyers are looking, a count takes a second or so. With a time limit of their
  // own, several can run at once, and not be stopped for their CPU time.
  router.with(http.Options { time_limit: 30s }, slow => {
    slow.query("GET /listings/:id/reach", show_reach)
  })
}

pub data Listing is Json, Row { id: Id<Listings>, home: Flat<Home> }

fn list_listings(agent: Agent, paging: owned.Wanted<100>) -> Page<Listing> {
  db.page<Listing>(access.own_listings(agent), "id", paging.page())
}

fn show_listing(agent: Agent, id: Id<Listings>) -> Listing {
  error.found(db.find<Listing>(access.own_listings(agent), id))
}

fn add_listing(agent: Agent, edit tx: Tx, home: Home) -> Created<Listing> {
  turn = access.take_turn(edit tx)
  at = home.location.degrees()
  listing = row.required(tx.execute_one<Listing>("""
    insert into {access.listings_to_change(agent, turn)}
      (address, price, bedrooms, bathrooms, features, lat, lng, status)
    values ({home.address}, {home.price}, {home.bedrooms}, {home.bathrooms},
      {home.features}::text[], {at.lat}, {at.lng}, {home.status})
    returning *
    """))

  audience.announce(edit tx, turn, listing.id.value, none, home)
  Created(listing)
}

fn revise_listing(agent: Agent, edit tx: Tx, id: Id<Listings>, patch: http.Patch<Home>) -> Listing {
  turn = access.take_turn(edit tx)
  listings = access.listings_to_change(agent, turn)
  before = error.found(tx.find<Listing>(listings, id))
  after = Listing { id, home: Flat(patch.applied_to(before.home.value)) }
  tx.save(listings, before, after)
  audience.announce(edit tx, turn, id.value, before.home.value, after.home.value)
  after
}

data Proposal is http.Query { price: Price }
data Reach is Json { from_price: Price, to_price: Price, more_buyers: Int }

fn show_reach(agent: Agent, edit tx: Tx, id: Id<Listings>, proposal: Proposal) -> Reach {
  home = error.found(tx.find<Listing>(access.own_listings(agent), id)).home.value
  if proposal.price > home.price {
    fail error.bad_request("That's more than the listing's price.", code: "not_a_cut")
  }

  cut = Cut(home, proposal.price)
  Reach {
    from_price: cut.before.price,
    to_price: cut.after.price,
    more_buyers: audience.count_buyers_gained(edit tx, cut),
  }
}
