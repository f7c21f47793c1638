#!/usr/bin/env python3
"""Sends each route the largest searches and listings that the limits allow."""
import math

from support.service import account, call, running

TOP_PRICE = 10**12
FEATURES = [f"{n:040}" for n in range(100)]
CIRCLE = [
    {"lat": -45 + math.sin(n * math.tau / 200), "lng": -170 + math.cos(n * math.tau / 200)}
    for n in range(200)
]
SEARCH = {"name": "🏠" * 100, "max_price": TOP_PRICE - 5000, "features": FEATURES, "area": CIRCLE}
HOME = {
    "address": "🏠" * 300,
    "price": 1,
    "bedrooms": 1000,
    "bathrooms": 1000,
    "features": FEATURES,
    "location": {"lat": -45, "lng": -170},
}
# In the circle's bounds but not in the circle, so every search has to be tested in full.
NEAR_MISS = dict(HOME, location={"lat": -44.01, "lng": -169.01})

with running():
    agent, buyers = account("agent"), [account("buyer") for _ in range(12)]
    for home in [NEAR_MISS] * 500 + [HOME] * 101:
        call(agent, "POST", "/listings", home)
    for buyer in buyers:
        for _ in range(50):
            search = call(buyer, "POST", "/searches", SEARCH)
    call(buyer, "PATCH", f"/searches/{search['id']}", dict(SEARCH, area=CIRCLE[::-1]))

    assert len(call(buyer, "GET", "/searches")["items"]) == 50
    assert len(call(agent, "GET", "/listings")["items"]) == 100
    assert [home["id"] for home in call(buyer, "GET", "/results")["items"]] == list(range(501, 601))

    listing = call(agent, "POST", "/listings", dict(HOME, price=TOP_PRICE))["id"]
    assert call(agent, "GET", f"/listings/{listing}/reach?price=1")["more_buyers"] == len(buyers)
    assert call(agent, "GET", "/listings/1/reach?price=1")["more_buyers"] is None  # a near miss
    call(agent, "PATCH", f"/listings/{listing}", HOME)
    for buyer in buyers:
        assert [entry["listing_id"] for entry in call(buyer, "GET", "/inbox")["items"]] == [listing]

    for listing in range(501, 602):
        call(buyer, "PUT", f"/marks/{listing}", {"mark": "watched"})
        call(buyers[0], "PUT", f"/marks/{listing}", {"mark": "dismissed"})
        call(agent, "PATCH", f"/listings/{listing}", {"price": 2})
    for path in ["/marks", "/alerts"]:
        items = call(buyer, "GET", path)["items"]
        assert [item["listing_id"] for item in items] == list(range(501, 601))
    assert [home["id"] for home in call(buyers[0], "GET", "/results")["items"]] == [602]

    prices = [TOP_PRICE - cut for cut in range(101)]
    for price in prices:
        call(agent, "PATCH", "/listings/1", {"price": price})
    first = call(buyer, "GET", "/homes/1/prices")
    rest = call(buyer, "GET", f"/homes/1/prices?after={first['items'][-1]['number']}")
    assert len(first["items"]) == 100 and first["has_more"] and not rest["has_more"]
    assert [item["price"] for item in first["items"] + rest["items"]] == [1] + prices
    assert call(buyer, "GET", f"/homes/1/prices?after={2**63 - 1}")["items"] == []
