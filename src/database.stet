// The tables.
import server/db
import server/db_rules
import server/idempotency_sql

pub type Migrations {}

// At startup the server runs any of these that it hasn't run before. To change a table, add a step
// at the end, and never edit one that has run.
pub Migrations is db.Schema {
  steps = [
    db.app_id("9fec73ca76d0d5a7"),
    idempotency_sql.create_table,
    db.step(
      "create_account",
      """
        create table account (
          id bigserial primary key,
          name text not null,
          role text not null check (role in ('buyer', 'agent', 'admin')),
          token_hash bytea unique);
        insert into account (name, role) values ('admin', 'admin')
        """,
    ),
    db.step(
      "create_listing",
      """
        create table listing (
          id bigserial primary key,
          agent_id bigint not null references account,
          address text not null,
          price bigint not null,
          bedrooms int not null,
          bathrooms int not null,
          features text[] not null,
          lat double precision not null,
          lng double precision not null,
          status text not null);
        create index listing_by_agent on listing (agent_id, id)
        """,
    ),
    db.step(
      "create_search",
      """
        create table search (
          id bigserial primary key,
          buyer_id bigint not null references account,
          name text not null,
          max_price bigint not null,
          min_bedrooms int not null,
          min_bathrooms int not null,
          features text[] not null,
          area text not null,
          bounds box not null);
        create index search_by_buyer on search (buyer_id, id);
        create index search_by_bounds on search using gist (bounds)
        """,
    ),
    db.step(
      "create_inbox",
      """
        create table change (
          id bigserial primary key,
          at timestamptz not null default now(),
          listing_id bigint not null references listing,
          address text not null,
          price bigint not null,
          bedrooms int not null,
          bathrooms int not null,
          features text[] not null,
          lat double precision not null,
          lng double precision not null,
          status text not null);
        create table inbox_entry (
          buyer_id bigint not null references account,
          change_id bigint not null references change,
          movement text not null,
          constraint one_entry_per_change primary key (buyer_id, change_id))
        """,
    ),
    db.step(
      "index_listing_by_location",
      """
        create index listing_by_location on listing using gist (point(lng, lat))
        where status = 'for_sale'
        """,
    ),
    db.step(
      "index_change_by_listing",
      "create index concurrently if not exists change_by_listing on change (listing_id, id)",
    ),
    // Only `audience.announce` adds a change, so a write that told nobody can't be committed.
    // Features are a set, and the two rows may have them in different orders.
    db_rules.always(
      "listing_is_as_announced",
      "listing",
      """
        (select (address, price, bedrooms, bathrooms, lat, lng, status)
            = (listing.address, listing.price, listing.bedrooms, listing.bathrooms,
              listing.lat, listing.lng, listing.status)
            and features @> listing.features and features <@ listing.features
          from change where change.listing_id = listing.id order by change.id desc limit 1)
        """,
    ),
    db_rules.on_delete("listing_is_never_deleted", "listing", "false"),
    // A search whose area had outgrown its box would silently miss homes.
    db_rules.always(
      "bounds_cover_area",
      "search",
      """
        not exists (select 1 from json_array_elements(search.area::json) corner
          where not point((corner ->> 'lng')::float8, (corner ->> 'lat')::float8) <@ search.bounds)
        """,
    ),
    db.step(
      "create_mark",
      """
        create table mark (
          buyer_id bigint not null references account,
          listing_id bigint not null references listing,
          mark text not null check (mark in ('watched', 'dismissed')),
          constraint one_mark_per_listing primary key (buyer_id, listing_id))
        """,
    ),
    // A buyer who could mark any other home would learn of a draft.
    db_rules.on_insert(
      "new_mark_is_for_sale",
      "mark",
      "(select status = 'for_sale' from listing where listing.id = new.listing_id)",
    ),
    // This finds when a home was last for sale, however many drafts there have been since.
    db.step(
      "index_change_for_sale",
      """
        create index concurrently if not exists change_for_sale on change (listing_id, id)
        where status = 'for_sale'
        """,
    ),
    db.step(
      "create_alert",
      """
        create table alert (
          buyer_id bigint not null references account,
          change_id bigint not null references change,
          kind text not null,
          old_price bigint not null,
          constraint one_alert_per_change primary key (buyer_id, change_id));
        create index watchers_by_listing on mark (listing_id) where mark = 'watched'
        """,
    ),
  ]
}
