#!/usr/bin/env python3
"""Among 300,000 homes, a third of them in one city, a page of results is quick."""
from support.large import CITY, add_homes, promptly, sql
from support.service import account, call, running


def triangle(lat, lng, height=0.2):
    corners = [(lat, lng), (lat, lng + 2 * height), (lat + height, lng + height)]
    return [{"lat": lat, "lng": lng} for lat, lng in corners]


def buyer_with(searches):
    buyer = account("buyer")
    for search in searches:
        call(buyer, "POST", "/searches", {"name": "x", "max_price": 500_000, **search})
    return buyer


with running():
    account("agent")
    in_city, _ = buyer_with([{"area": CITY}]), buyer_with([{"area": CITY}])
    at_sea = buyer_with([{"area": triangle(40, -0.3)}] * 50)
    add_homes(
        300_000,
        lat="case when n % 3 = 0 then 51.4 + random() * 0.2 else 52 + random() * 4 end",
        lng="case when n % 3 = 0 then -0.3 + random() * 0.4 else -4 + random() * 4 end",
    )

    assert promptly(at_sea, "GET", "/results") == {"items": []}

    first_in_city = sql("""
        select id from listing where point(lng, lat) <@ polygon '(-0.3,51.4),(0.1,51.4),(-0.1,51.6)'
        order by id limit 100""")
    page = promptly(in_city, "GET", "/results")
    assert [str(home["id"]) for home in page["items"]] == first_in_city.split()
