"""Loads many rows straight into the database, and measures requests among them."""
import os
import subprocess
import time

from support.service import call

CITY = [{"lat": 51.4, "lng": -0.3}, {"lat": 51.4, "lng": 0.1}, {"lat": 51.6, "lng": -0.1}]
COLUMNS = "address, price, bedrooms, bathrooms, features, lat, lng, status"


def sql(statements):
    command = ["psql", "-XAtq", "-v", "ON_ERROR_STOP=1", os.environ["DATABASE_URL"]]
    done = subprocess.run(command, input=statements, text=True, stdout=subprocess.PIPE, check=True)
    return done.stdout.strip()


def load(inserts):
    """Skips the database's rules, which would take most of the time, and refreshes statistics."""
    sql(f"""
        alter table listing disable trigger user; alter table change disable trigger user;
        {inserts};
        alter table listing enable trigger user; alter table change enable trigger user;
        set client_min_messages = error; vacuum analyze""")


def add_homes(count, lat="51.5", lng="-0.1"):
    """They're the first agent's, for sale at 480,000. `lat` and `lng` are SQL, of the nth home."""
    load(f"""
        select setseed(0);
        with added as (
          insert into listing (agent_id, {COLUMNS})
          select (select min(id) from account where role = 'agent'), 'x', 480000, 3, 1, '{{}}',
            round(({lat})::numeric, 6), round(({lng})::numeric, 6), 'for_sale'
          from generate_series(1, {count}) n returning *)
        insert into change (listing_id, {COLUMNS}) select id, {COLUMNS} from added order by id""")


def add_unchanged_edits(count, listing_ids):
    """Edits each of a range of listings in turn."""
    load(f"""
        insert into change (listing_id, {COLUMNS})
        select id, {COLUMNS} from generate_series(0, {count - 1}) n
          join listing on id = {listing_ids.start} + n % {len(listing_ids)}
        order by n""")


def timed(token, method, path, body=None):
    """Returns the reply and its seconds. That's the best of a few, as scripts run side by side."""
    best = float("inf")
    for _ in range(5):
        start = time.monotonic()
        reply = call(token, method, path, body)
        best = min(best, time.monotonic() - start)
    return reply, best


def promptly(token, method, path, body=None):
    reply, seconds = timed(token, method, path, body)
    assert seconds < 0.1, f"{method} {path} took {seconds:.2f} s"
    return reply
