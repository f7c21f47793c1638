#!/usr/bin/env python3
"""Two copies of the server reprice the same listings at once, while buyers follow their inboxes.

Each buyer rebuilds their results from the inbox alone. A lost, repeated or reordered entry shows as
a home that enters twice, leaves without having entered, or is wrong at the end. There are several
agents, since one account's writes would wait for each other even without the turn.

Another buyer watches every home, so each alert has to start from the price that the last one left.
One more follows each home's price history, which has to agree with those alerts.
"""
import random
import time
from concurrent.futures import ThreadPoolExecutor

from support.service import PORT, account, call, running

AREA = [{"lat": 0, "lng": 0}, {"lat": 0, "lng": 2}, {"lat": 2, "lng": 0}]
HOME = {"address": "x", "price": 9, "bedrooms": 1, "bathrooms": 1, "location": {"lat": 1, "lng": 1}}


def reprice(listings, seed):
    rng = random.Random(seed)
    for _ in range(60):
        agent, listing = rng.choice(listings)
        call(agent, "PATCH", f"/listings/{listing}", {"price": rng.randint(1, 5)}, PORT + seed % 2)


def collect(buyer, path, writers):
    """Yields each item of an inbox or of alerts as it comes, and clears it on the other copy."""
    after = 0
    while True:
        was_finished = all(writer.done() for writer in writers)
        page = call(buyer, "GET", f"{path}?after={after}")
        for item in page["items"]:
            yield item
            after = item["number"]
        call(buyer, "DELETE", f"{path}?through={after}", port=PORT + 1)
        if was_finished and not page["has_more"]:
            return
        time.sleep(0.02)


def follow(buyer, writers):
    homes, count = set(), 0
    for entry in collect(buyer, "/inbox", writers):
        assert (entry["listing_id"] in homes) == (entry["movement"] == "left"), entry
        homes ^= {entry["listing_id"]}
        count += 1

    assert count > 20, "too little happened to show anything"
    assert homes == {home["id"] for home in call(buyer, "GET", "/results")["items"]}
    assert call(buyer, "GET", "/inbox")["items"] == []


def watch(buyer, writers):
    prices, alerts = {}, []
    for alert in collect(buyer, "/alerts", writers):
        before, price = prices.get(alert["listing_id"], HOME["price"]), alert["home"]["price"]
        assert alert["old_price"] == before != price, alert
        assert alert["kind"] == ("price_cut" if price < before else "price_rise"), alert
        prices[alert["listing_id"]] = price
        alerts.append(alert)

    assert len(alerts) > 20, "too little happened to show anything"
    marks = call(buyer, "GET", "/marks")["items"]
    assert prices == {mark["listing_id"]: mark["home"]["price"] for mark in marks}
    return alerts


def follow_prices(buyer, listings, writers):
    histories = {listing: [] for _, listing in listings}
    while True:
        is_complete = all(writer.done() for writer in writers)
        for listing, history in histories.items():
            after = history[-1]["number"] if history else 0
            page = call(buyer, "GET", f"/homes/{listing}/prices?after={after}", port=PORT + 1)
            history += page["items"]
            is_complete = is_complete and not page["has_more"]
        if is_complete:
            return histories
        time.sleep(0.1)


with running(PORT), running(PORT + 1), ThreadPoolExecutor(12) as pool:
    agents, buyers = [account("agent") for _ in range(5)], [account("buyer") for _ in range(3)]
    for budget, buyer in enumerate(buyers, start=2):
        for max_price in (1, budget):
            call(buyer, "POST", "/searches", {"name": "x", "max_price": max_price, "area": AREA})
    listings = [(agent, call(agent, "POST", "/listings", HOME)["id"]) for agent in agents]
    watcher, reader = account("buyer"), account("buyer")
    for _, listing in listings:
        call(watcher, "PUT", f"/marks/{listing}", {"mark": "watched"})

    writers = [pool.submit(reprice, listings, seed) for seed in range(8)]
    followers = [pool.submit(follow, buyer, writers) for buyer in buyers]
    watching = pool.submit(watch, watcher, writers)
    histories = follow_prices(reader, listings, writers)
    for task in writers + followers:
        task.result()

    for listing, history in histories.items():
        assert history[0]["price"] == HOME["price"]
        assert history[1:] == [
            {"number": alert["number"], "at": alert["at"], "price": alert["home"]["price"]}
            for alert in watching.result()
            if alert["listing_id"] == listing
        ]
