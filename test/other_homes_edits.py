#!/usr/bin/env python3
"""However often other homes are edited, a request about mine doesn't read their changes.

Postgres chooses a plan by how the changes are spread, and chooses again once it has seen a statement
a few times. So this tries several spreads with both kinds of plan. It counts the rows that are read,
which shows a bad plan long before the clock would.
"""
import os
import time

from support.large import CITY, add_homes, add_unchanged_edits, load, sql
from support.service import account, call, running

EDITS = 100_000
MAX_ROWS_READ = EDITS // 10

# Homes 1 to 100 are the buyer's. This is how many others there are, how many of those are edited,
# and whether another buyer is told of each edit.
SPREADS = [(1, 1, False), (20, 20, False), (420, 20, True), (2000, 2000, True)]

# Postgres samples as small a share of these edits as it usually would of 3 million.
STATISTICS_TARGET = 3


def running_in(schema, plan_cache_mode="auto"):
    url = os.environ["DATABASE_URL"]
    options = f"schema={schema}&options=-c%20plan_cache_mode%3D{plan_cache_mode}"
    return running(DATABASE_URL=url + ("&" if "?" in url else "?") + options)


def set_up(schema, others, edited, is_another_told):
    """The buyer's homes change before, between and after the other homes' edits, or not at all."""
    sql(f"create schema {schema}")
    os.environ["PGOPTIONS"] = f"-c search_path={schema} -c default_statistics_target={STATISTICS_TARGET}"
    with running_in(schema):
        agent, buyer, _account_4 = account("agent"), account("buyer"), account("buyer")
        add_homes(100)
        add_homes(others, lat="40")
        call(buyer, "POST", "/searches", {"name": "x", "max_price": 475_000, "area": CITY})
        for listing in range(1, 101):
            call(buyer, "PUT", f"/marks/{listing}", {"mark": "watched"})

        def revise(listings, patch):
            for listing in listings:
                call(agent, "PATCH", f"/listings/{listing}", patch)

        busy = range(101, 101 + edited)
        revise(range(1, 21), {"price": 470_000})
        revise(range(11, 21), {"status": "withdrawn"})
        add_unchanged_edits(EDITS // 2, busy)
        revise(range(1, 16), {"price": 490_000})
        add_unchanged_edits(EDITS // 2, busy)
        if is_another_told:
            edits = "from change where listing_id > 100"
            load(f"""
                insert into inbox_entry select 4, id, 'entered' {edits};
                insert into alert select 4, id, 'price_cut', 490000 {edits}""")
        revise(range(1, 13), {"status": "for_sale", "price": 460_000})
    return agent, buyer


def requests(agent, buyer):
    homes = [1, 11, 14, 18, 100]
    afters = [f"?after={after}" for after in (0, EDITS // 4, EDITS * 2)]
    return {
        "marks": [(buyer, "GET", f"/marks{query}") for query in ("", "?mark=watched", "?limit=1")],
        "setting a mark": [(buyer, "PUT", f"/marks/{home}", {"mark": "watched"}) for home in homes],
        "alerts": [(buyer, "GET", f"/alerts{after}") for after in afters],
        "inbox": [(buyer, "GET", f"/inbox{after}") for after in afters],
        "histories": [
            (buyer, "GET", f"/homes/{home}/prices{after}") for home in homes for after in afters
        ],
    }


def changes_read():
    # A session reports what it read as it ends.
    while sql("""
        select count(*) from pg_stat_activity
        where datname = current_database() and usename = user and pid <> pg_backend_pid()""") != "0":
        time.sleep(0.02)
    return int(sql("""
        select seq_tup_read + (select sum(idx_tup_read) from pg_stat_user_indexes where relid = t.relid)
        from pg_stat_user_tables t where relid = 'change'::regclass"""))


faults = []
for others, edited, is_another_told in SPREADS:
    schema = f"edits_to_{edited}_of_{others}"
    agent, buyer = set_up(schema, others, edited, is_another_told)
    for quiet_home, plan in [(50, "custom"), (51, "generic")]:
        # Alerting a watcher looks up the price that the home had before all of those edits.
        cut = [(agent, "PATCH", f"/listings/{quiet_home}", {"price": 1})]
        for name, group in {**requests(agent, buyer), "a cut": cut}.items():
            before = changes_read()
            with running_in(schema, f"force_{plan}_plan"):
                for request in group:
                    call(*request)
            rows = changes_read() - before
            assert rows > 0, "Postgres isn't counting"
            if rows > MAX_ROWS_READ:
                faults.append(f"{name}: {rows} rows, with {schema} and a {plan} plan")

assert not faults, "\n" + "\n".join(faults)
