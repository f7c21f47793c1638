// Who is calling, and which rows they may reach. A statement takes each table from one of these
// functions, and the library adds the owner's condition, so a handler can't forget it.

import error
import json { Json }
import keys
import sql { Row }
import server/auth
import server/db { Tx }
import server/http { SignedIn, Staff }
import server/rate
import server/row_ids
import server/tables
import server/verbs

// ## Callers

// The library knows a role by its number, and takes the last for its staff.
pub type Role = buyer | agent | admin
pub Role is Json
pub Role is Row

// The first migration adds this account.
const admin_id: Str = "1"

// Who signed in, and with which stored token. ADMIN_TOKEN isn't one of those.
pub type Identity { account: Text, token_hash: [u8; 32]? }

fn Identity.is_admin_token(self) -> Bool { @token_hash is none }

data TokenOwner is Row { id: Int, role: Role }

// The first admin's token is a setting. Every other is stored, as its hash.
pub fn sign_in(request: http.SignInRequest, admin_token: keys.Key) -> auth.SignIn<Identity> {
  proof = auth.verify_key("ADMIN_TOKEN", request.bearer(), admin_token) catch e {
    return auth.key_unavailable(e)
  }

  if proof is not none {
    return auth.by_proof_lookup_with_id(
      proof,
      _ => :found(Identity { account: admin_id, token_hash: none }, Int(Role.admin)),
      identity => identity.account,
    )
  }

  auth.by_hash_with_id(
    request.bearer(),
    hash => {
      owner = Accounts.whole().find_by_token<TokenOwner>("token_hash", hash) else return :unknown
      :found(Identity { account: "{owner.id}", token_hash: hash }, Int(owner.role))
    },
    identity => identity.account,
  )
}

// A token may be replaced after its request has signed in. This fails if it has been, and otherwise
// makes a replacement wait for the transaction. No table is given out for writing without it.
fn hold_token(edit tx: Tx, identity: Identity) {
  hash = identity.token_hash else return
  accounts = Accounts.whole().shared()
  if tx.one<Int>("select id from {accounts} where token_hash = {hash} for share") is none {
    fail error.new(401, code: "token_replaced")
  }
}

// Roles aren't ranks: an admin is neither a buyer nor an agent.
fn owner_in_role(caller: SignedIn<Identity>, role: Role) -> auth.Owner {
  if caller.role != Int(role) { fail error.forbidden() }
  caller.owner()
}

// This bounds how much work one runaway client can ask for.
const requests = rate.Rate { name: "requests", n: 50, per: 1s, burst: 1000 }

pub check Agent { pub readonly identity: Identity, owner: auth.Owner }

pub Agent is verbs.Caller<Identity> {
  checks = ["agent"]

  fn enter(by: SignedIn<Identity>, _request: http.Request) { rate.enforce(requests, by.id.account) }

  fn admit(take by: SignedIn<Identity>, _given: (), edit _tx: verbs.NoDatabase) -> Agent {
    Agent { identity: by.id, owner: owner_in_role(by, :agent) }
  }
}

pub check Buyer { pub readonly identity: Identity, owner: auth.Owner }

pub Buyer is verbs.Caller<Identity> {
  checks = ["buyer"]

  fn enter(by: SignedIn<Identity>, _request: http.Request) { rate.enforce(requests, by.id.account) }

  fn admit(take by: SignedIn<Identity>, _given: (), edit _tx: verbs.NoDatabase) -> Buyer {
    Buyer { identity: by.id, owner: owner_in_role(by, :buyer) }
  }
}

// ## Turns

// Changes to listings, searches and marks take turns, across all copies of the server. Otherwise a
// buyer could save a search while a new listing was being matched, and find that home in neither
// their first results nor their inbox. None of those tables can be written without a Turn.
pub check Turn {}

// Waits for the turn, which lasts until the transaction ends.
pub fn take_turn(edit tx: Tx, identity: Identity) -> Turn {
  // An account's own writes queue first, so each account has one place in the queue for the turn.
  tx.execute("select pg_advisory_xact_lock(hashtext('account'), hashtext({identity.account}))")
  tx.execute("select pg_advisory_xact_lock(hashtext('listings and searches'))")

  // This comes after the wait, or replacing a token would wait for all that's queued under it.
  hold_token(edit tx, identity)
  Turn {}
}

// ## Accounts

pub type Accounts {}

Accounts is tables.OfMember {
  name = "account"
  member_column = "id"
}

// Only ADMIN_TOKEN may write another admin's account. Otherwise an admin could get a second admin's
// token, which would outlast their own. Any other token's write to one fails with 403.
pub fn accounts_to_change(
  edit tx: Tx,
  admin: Staff<Identity>,
) -> sql.Writable<Accounts, sql.Everyone> {
  hold_token(edit tx, admin.id)
  accounts = Accounts.whole().for_staff(admin)
  if admin.id.is_admin_token() { return accounts }
  accounts.restrict_to("true", after_write: "role <> 'admin' or id::text = {admin.id.account}")
}

// This refuses a new admin before the insert, which would use up an id.
pub fn accounts_to_add(
  edit tx: Tx,
  admin: Staff<Identity>,
  role: Role,
) -> sql.Writable<Accounts, sql.Everyone> {
  accounts = accounts_to_change(edit tx, admin)
  if role is :admin and not admin.id.is_admin_token() { fail error.forbidden() }
  accounts
}

// ## Listings

pub type Listings {}

Listings is tables.OfMember {
  name = "listing"
  member_column = "agent_id"
}

pub Listings is row_ids.Table {
  Key = Int
  fn column() -> row_ids.Column { Listings.whole().ids_in("id") }
}

pub fn own_listings(agent: Agent) -> sql.Rows<Listings> { Listings.readable(agent.owner) }

pub fn listings_to_change(agent: Agent, _turn: Turn) -> sql.Writable<Listings> {
  Listings.writable(agent.owner)
}

// Every agent's.
pub fn listings_for_sale(_buyer: Buyer) -> sql.Rows<Listings> {
  Listings.whole().shared().read_only().where("status = 'for_sale'")
}

// ## Searches

pub type Searches {}

Searches is tables.OfMember {
  name = "search"
  member_column = "buyer_id"
}

pub Searches is row_ids.Table {
  Key = Int
  fn column() -> row_ids.Column { Searches.whole().ids_in("id") }
}

pub fn own_searches(buyer: Buyer) -> sql.Rows<Searches> { Searches.readable(buyer.owner) }

pub fn searches_to_change(buyer: Buyer, _turn: Turn) -> sql.Writable<Searches> {
  Searches.writable(buyer.owner)
}

// Every buyer's. package.stet lets only audience.stet call this.
pub fn all_searches() -> sql.Rows<Searches> { Searches.whole().shared().read_only() }

// ## Marks

pub type Marks {}

Marks is tables.OfMember {
  name = "mark"
  member_column = "buyer_id"
  may_cross = ["listing_id"]
}

pub fn own_marks(buyer: Buyer) -> sql.Rows<Marks> { Marks.readable(buyer.owner) }

pub fn marks_to_change(buyer: Buyer, _turn: Turn) -> sql.Writable<Marks> {
  tables.any_owner_references<Marks>()  // A buyer's mark is on an agent's listing.
  Marks.writable(buyer.owner)
}

// Every buyer's. package.stet lets only audience.stet call this.
pub fn all_marks() -> sql.Rows<Marks> { Marks.whole().shared().read_only() }

// ## Changes

// Every change to a listing, whether or not anyone was told. Its entries and alerts share this
// one copy. It may be an agent's draft, so package.stet says who may read these.
//
// The obvious statements on this table can time out. src/changes.stet has those that don't.
pub type Changes {}

Changes is tables.Shared { name = "change" }

pub fn changes() -> sql.Rows<Changes> { Changes.rows().read_only() }
pub fn changes_to_add(_turn: Turn) -> sql.Writable<Changes, sql.Everyone> { Changes.rows() }

// The changes that left a home for sale, which any buyer could have seen.
pub fn offers() -> sql.Rows<Changes> { Changes.rows().read_only().where("status = 'for_sale'") }

// ## Inboxes

pub type InboxEntries {}

InboxEntries is tables.OfMember {
  name = "inbox_entry"
  member_column = "buyer_id"
}

pub fn own_inbox(buyer: Buyer) -> sql.Rows<InboxEntries> { InboxEntries.readable(buyer.owner) }

pub fn inbox_to_clear(edit tx: Tx, buyer: Buyer) -> sql.Writable<InboxEntries> {
  hold_token(edit tx, buyer.identity)
  InboxEntries.writable(buyer.owner)
}

// Every buyer's. package.stet lets only audience.stet call this.
pub fn all_inboxes(_turn: Turn) -> sql.Writable<InboxEntries, sql.Everyone> {
  InboxEntries.whole().shared()
}

// ## Alerts

pub type Alerts {}

Alerts is tables.OfMember {
  name = "alert"
  member_column = "buyer_id"
}

pub fn own_alerts(buyer: Buyer) -> sql.Rows<Alerts> { Alerts.readable(buyer.owner) }

pub fn alerts_to_clear(edit tx: Tx, buyer: Buyer) -> sql.Writable<Alerts> {
  hold_token(edit tx, buyer.identity)
  Alerts.writable(buyer.owner)
}

// Every buyer's. package.stet lets only audience.stet call this.
pub fn all_alerts(_turn: Turn) -> sql.Writable<Alerts, sql.Everyone> { Alerts.whole().shared() }
