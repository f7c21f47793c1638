const square: Area = [
  Point { lat: 0, lng: 0 },
  Point { lat: 0, lng: 10 },
  Point { lat: 10, lng: 10 },
  Point { lat: 10, lng: 0 },
]

fn features(names: [Feature]) -> Set<Feature> { Set.of(names) }

fn cottage() -> Home {
  Home {
    address: "1 Elm Street",
    price: 400_000,
    bedrooms: 3,
    bathrooms: 2,
    features: features(["garden", "garage"]),
    location: Point { lat: 5, lng: 5 },
  }
}

fn at_price(price: Price) -> Home { Home { ..cottage(), price } }

fn up_to(max_price: Price) -> Criteria {
  Criteria {
    max_price,
    min_bedrooms: 3,
    min_bathrooms: 2,
    features: features(["garden"]),
    area: json.AsText(square),
  }
}

fn search(buyer_id: Int, max_price: Price) -> SavedSearch {
  SavedSearch { id: 0, buyer_id, has_dismissed: false, wanted: up_to(max_price) }
}

// Each search is in a batch of its own.
fn news(searches: [SavedSearch], before: Home?, after: Home) -> Map<Int, Movement> {
  var tally = Tally(before, after)
  for batch in searches.chunks(1) { tally.add(batch) }
  tally.news()
}

test "a home fits at each limit, and not one past it" {
  expect fits(cottage(), up_to(400_000))
  for miss in [
    at_price(400_001),
    Home { ..cottage(), bedrooms: 2 },
    Home { ..cottage(), bathrooms: 1 },
    Home { ..cottage(), features: features(["garage"]) },
    Home { ..cottage(), location: Point { lat: 5, lng: 11 } },
    Home { ..cottage(), status: :withdrawn },
    Home { ..cottage(), status: :sold },
  ] {
    expect not fits(miss, up_to(400_000))
  }
}

test "a buyer is told once, and only when their last search stops fitting or their first starts" {
  searches = [search(1, 400_000), search(2, 300_000), search(1, 500_000)]
  expect news(searches, none, cottage()) == Map.of_pairs([(1, Movement.entered)])
  expect news(searches, cottage(), at_price(450_000)).is_empty()
  expect news(searches, at_price(450_000), cottage()).is_empty()
  expect news(searches, cottage(), at_price(300_000)) == Map.of_pairs([(2, Movement.entered)])
  expect news(searches, cottage(), at_price(500_001)) == Map.of_pairs([(1, Movement.left)])
}

expect news([], none, cottage()).is_empty()

expect is_feature("sea_view")
expect not is_feature(each("", "Garden", "sea view", "a".repeat(41)))
