#!/usr/bin/env python3
"""Among 300,000 homes, a third of them in one city, a page of results is quick and right."""
from support.large import CITY, add_homes, sql, timed
from support.service import account, call, running


def triangle(lat, lng, height=0.2):
    corners = [(lat, lng), (lat, lng + 2 * height), (lat + height, lng + height)]
    return [{"lat": lat, "lng": lng} for lat, lng in corners]


def buyer_with(searches):
    buyer = account("buyer")
    for search in searches:
        call(buyer, "POST", "/searches", {"name": "x", "max_price": 500_000, **search})
    return buyer


def first_page_for(searches):
    """Tests each home in turn, with none of the server's statements."""
    polygons = {",".join(f"({at['lng']},{at['lat']})" for at in one["area"]) for one in searches}
    inside = " or ".join(f"point(lng, lat) <@ polygon '{polygon}'" for polygon in polygons)
    boxes = " or ".join(f"point(lng, lat) <@ box(polygon '{polygon}')" for polygon in polygons)
    ids = sql(f"select id from listing where ({boxes}) and ({inside}) order by id limit 100")
    return [int(id) for id in ids.split()]


def fifty(area, **terms):
    return [{"area": area(i), **terms} for i in range(50)]


SEARCHES = {
    "a city": [{"area": CITY}],
    "a city, 50 times": fifty(lambda i: triangle(51.4, -0.3 + i / 1000)),
    "an area with no homes": fifty(lambda i: triangle(40, -0.3)),
    "empty areas on every side": fifty(lambda i: triangle(30 + i % 2 * 30, -6 + i / 5)),
    "a village": fifty(lambda i: triangle(53, -2 + i / 1000, 0.05)),
    "scattered villages": fifty(lambda i: triangle(52 + i / 13, -3.9 + i / 14, 0.02)),
    "a town": [{"area": triangle(53, -2, 0.5)}],
    "a city and 49 empty areas": fifty(lambda i: triangle(40, i) if i else CITY),
}

# These have to pass every home in the city.
HOPELESS = [{"max_price": 400_000}, {"min_bedrooms": 4}, {"min_bathrooms": 2}]

with running():
    account("agent")
    buyers = {name: buyer_with(searches) for name, searches in SEARCHES.items()}
    hopeless = [buyer_with(fifty(lambda i: CITY, **terms)) for terms in HOPELESS]
    add_homes(
        300_000,
        lat="case when n % 3 = 0 then 51.4 + random() * 0.2 else 52 + random() * 4 end",
        lng="case when n % 3 = 0 then -0.3 + random() * 0.4 else -4 + random() * 4 end",
    )

    faults = []
    for name, buyer in buyers.items():
        page, seconds = timed(buyer, "GET", "/results")
        ids = first_page_for(SEARCHES[name])
        assert [home["id"] for home in page["items"]] == ids, name
        assert ("next" in page) == (len(ids) == 100), name
        if seconds >= 0.1:
            faults.append(f"{name}: {seconds:.2f} s")

    for terms, buyer in zip(HOPELESS, hopeless):
        page, seconds = timed(buyer, "GET", "/results")
        assert page == {"items": []}, terms
        if seconds >= 0.5:
            faults.append(f"a city with {terms}: {seconds:.2f} s")

    assert not faults, "\n" + "\n".join(faults)
