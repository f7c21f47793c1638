// Agents add listings, revise them, and ask what a price cut would do.
import error
import json
import server/db { Page, Tx }
import server/http { Created }
import server/owned
import server/row_ids { Id }
import server/verbs { Verbs }
import ./access { Agent, Identity, Listings }
import ./audience
import ./free_text
import ./matching { Home, Price, SavedSearch }
import ./price_cut { Cut, Reach }
import ./publishing { Listing }

pub fn add_routes(edit router: http.Router<Identity>) {
  router.read("GET /listings", list_listings)
  router.read("GET /listings/:id", show_listing)
  router.change("POST /listings", add_listing)
  router.change("PATCH /listings/:id", revise_listing)

  // Where very many buyers are looking, a count takes a second or so. With a time limit of their
  // own, several can run at once, and not be stopped for their CPU time.
  router.with(http.Options { time_limit: 30s }, slow => {
    slow.query("GET /listings/:id/reach", show_reach)
  })
}

fn list_listings(agent: Agent, paging: owned.Wanted<100>) -> Page<Listing> {
  db.page<Listing>(access.own_listings(agent), "id", paging.page())
}

fn show_listing(agent: Agent, id: Id<Listings>) -> Listing {
  error.found(db.find<Listing>(access.own_listings(agent), id))
}

fn add_listing(agent: Agent, edit tx: Tx, home: Home) -> Created<Listing> {
  free_text.validate("address", home.address)
  Created(publishing.add(edit tx, agent, home))
}

fn revise_listing(
  agent: Agent,
  edit tx: Tx,
  id: Id<Listings>,
  body: http.Later<json.Doc>,
  patch: http.Patch<Home>,
) -> Listing {
  publishing.revise(edit tx, agent, id, home => {
    revised = patch.applied_to(home)
    free_text.validate_if_sent("address", body)
    revised
  })
}

data Proposal is http.Query { price: Price }

fn show_reach(agent: Agent, edit tx: Tx, id: Id<Listings>, proposal: Proposal) -> Reach {
  claim every table: List<SavedSearch> {
    if succeeds and audience.database_has(table, id.value) {
      any find_own_home(_, _, found_id) returned home {
        found_id == id and price_cut.is_reply(result, table, home, proposal.price)
      }
    }
  }

  // Nothing in a search decides whether the agent is refused.
  claim fails
    == (find_own_home failed _
      or any find_own_home(_, _, _) returned home { proposal.price > home.price }
      or audience.has_lookup_failed())

  home = find_own_home(edit tx, agent, id)
  if proposal.price > home.price {
    fail error.bad_request("That's more than the listing's price.", code: "not_a_cut")
  }

  cut = Cut(home, proposal.price)
  prove every table: List<SavedSearch> {
    matching.audience_of(table, cut.before) == matching.audience_of(table, home)
  }

  Reach {
    from_price: cut.before.price,
    to_price: cut.after.price,
    more_buyers: audience.count_buyers_gained(edit tx, id.value, cut),
  }
}

fn find_own_home(edit tx: Tx, agent: Agent, id: Id<Listings>) -> Home {
  error.found(tx.find<Listing>(access.own_listings(agent), id)).home.value
}
