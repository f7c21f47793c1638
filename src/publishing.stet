// The two ways to write a listing, each of which announces what it wrote. A claim in main.stet
// rules out any other, so a route can't change a listing and tell nobody.
import error
import format { Flat }
import json { Json }
import sql { Row }
import server/db { Tx }
import server/row
import server/row_ids { Id }
import ./access { Agent, Listings }
import ./audience
import ./matching { Home }

pub data Listing is Json, Row { id: Id<Listings>, home: Flat<Home> }

pub fn add(edit tx: Tx, agent: Agent, home: Home) -> Listing {
  claim audience.announce.calls.size <= 1
  claim if succeeds {
    any audience.announce(_, _, id, before, after) returned _ {
      id == result.id.value and before is none and identical(after, home)
    }
  }

  turn = access.take_turn(edit tx, agent.identity)
  at = home.location.degrees()
  listing = row.required(tx.execute_one<Listing>("""
    insert into {access.listings_to_change(agent, turn)}
      (address, price, bedrooms, bathrooms, features, lat, lng, status)
    values ({home.address}, {home.price}, {home.bedrooms}, {home.bathrooms},
      {home.features}::text[], {at.lat}, {at.lng}, {home.status})
    returning *
    """))

  audience.announce(edit tx, turn, listing.id.value, none, home)
  listing
}

// `revised` is given the home as it stands once it's this transaction's turn.
pub fn revise(
  edit tx: Tx,
  agent: Agent,
  id: Id<Listings>,
  revised: pure fn(Home) -> Home fails error.Error,
) -> Listing {
  claim audience.announce.calls.size <= 1
  claim if succeeds {
    any find_to_change(_, _, _, found_id) returned found {
      any audience.announce(_, _, announced_id, before, after) returned _ {
        found_id == id
          and announced_id == id.value
          and identical(before, some(found.home.value))
          and identical(after, result.home.value)
      }
    }
  }

  turn = access.take_turn(edit tx, agent.identity)
  before = find_to_change(edit tx, agent, turn, id)
  after = Listing { id, home: Flat(revised(before.home.value)) }
  tx.save(access.listings_to_change(agent, turn), before, after)
  audience.announce(edit tx, turn, id.value, before.home.value, after.home.value)
  after
}

// This takes the turn so that it can't be called too early, and find a listing that then changes.
fn find_to_change(edit tx: Tx, agent: Agent, _turn: access.Turn, id: Id<Listings>) -> Listing {
  error.found(tx.find<Listing>(access.own_listings(agent), id))
}
