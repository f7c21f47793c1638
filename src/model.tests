// Compares the whole server with a plain model of SPEC.md, which calls none of the server's code.
// The world is small, so that searches and listings often meet, and meet at their limits.
import json
import server/scenarios { TestClient }
import ./helpers { agent, buyer, inbox_of, onlookers, results_of, revise, with_rows }

with scenarios

type Small = Int where 0 <= it <= 2
type Who = Int where 0 <= it <= 1

// An area is the triangle from (x, 0) that reaches two degrees east and two north.
data Wish { buyer: Who, budget: Small, bedrooms: Who, bathrooms: Who, needs_pool: Bool, x: Who }

data House {
  price: Small,
  bedrooms: Who = 1,
  bathrooms: Who = 1,
  has_pool: Bool = true,
  x: Small = 1,
  y: Small = 0,
  is_for_sale: Bool = true,
}

fn dollars(level: Int) -> Int { 100_000 + level * 50_000 }

fn suits(house: House, wish: Wish) -> Bool {
  house.is_for_sale and house.price <= wish.budget and suits_but_for_price(house, wish)
}

fn suits_but_for_price(house: House, wish: Wish) -> Bool {
  house.bedrooms >= wish.bedrooms
    and house.bathrooms >= wish.bathrooms
    and (house.has_pool or not wish.needs_pool)
    and house.x >= wish.x
    and house.x - wish.x + house.y <= 2
}

fn point(x: Int, y: Int) -> Text { "\{\"lng\":{x},\"lat\":{y}}" }

fn features(has_pool: Bool) -> List<Text> {
  if has_pool { ["pool"] } else { [] }
}

fn Wish.body(self) -> Text {
  """
    \{"name":"x","max_price":{dollars(@budget)},"min_bedrooms":{@bedrooms},
    "min_bathrooms":{@bathrooms},"features":{json.encode(features(@needs_pool))},
    "area":[{point(@x, 0)},{point(@x + 2, 0)},{point(@x, 2)}]}
    """
}

fn House.body(self) -> Text {
  status = if @is_for_sale { "for_sale" } else { "sold" }
  """
    \{"address":"x","price":{dollars(@price)},"bedrooms":{@bedrooms},"bathrooms":{@bathrooms},
    "features":{json.encode(features(@has_pool))},"location":{point(@x, @y)},"status":"{status}"}
    """
}

type Model {
  onlookers: Int,
  wishes: Map<Int, Wish> = Map(),
  houses: Map<Int, House> = Map(),
  inboxes: List<List<Text>> = [[], []],
}

fn Model.wants(self, who: Int, house: House) -> Bool {
  @wishes.any((_, wish) => wish.buyer == who and suits(house, wish))
}

fn Model.audience(self, house: House) -> Int {
  @onlookers + [0, 1].count(who => {
    @wishes.any((_, wish) => wish.buyer == who and suits_but_for_price(house, wish))
  })
}

fn Model.set_house(edit self, id: Int, house: House) {
  for who in 0..2 {
    was_in = @houses.get(id) is some(before) and @wants(who, before)
    if @wants(who, house) and not was_in { @inboxes[who].push("entered {id}") }
    if was_in and not @wants(who, house) { @inboxes[who].push("left {id}") }
  }

  @houses[id] = house
}

fn Model.expect_same(self, buyers: [TestClient], al: TestClient) {
  for who, client in buyers {
    expect inbox_of(client) == @inboxes[who]
    expect results_of(client) == @houses.keys().filter(id => @wants(who, @houses[id]))
  }

  for id, house in @houses {
    cheapest = House { ..house, price: 0 }
    gained = [0, 1].count(who => @wants(who, cheapest) and not @wants(who, house))
    count = if house.is_for_sale and @audience(house) < 5 { "null" } else { "{gained}" }
    expect al.get("/listings/{id}/reach?price={dollars(0)}").json_at("more_buyers") == count
  }
}

// Most houses that are drawn whole suit nobody, so `reprice` also puts back one that suits many.
type Action =
  | save(Wish)
  | change_oldest(Wish)
  | delete_oldest
  | list(House)
  | rewrite(Who, House)
  | reprice(Who, Small)

type Wishes = List<Wish> where it.size <= 4
type Actions = List<Action> where it.size <= 10

test "the server agrees with a plain model" (wishes: Wishes, actions: Actions) {
  set_time_limit(5m)

  // With three, a count takes both of the other buyers. With four, it takes either.
  var model = Model { onlookers: each(3, 4) }
  with_rows([onlookers(model.onlookers)], () => {
    (buyers, al) = ([buyer("ann"), buyer("bo")], agent("al"))
    opening: List<Action> = [:list(House { price: 0 }), :list(House { price: 2 })]
    for action in wishes.map(wish => Action.save(wish)) + opening + actions {
      match action {
        :save(wish) => {
          model.wishes[buyers[wish.buyer].post("/searches", wish.body()).int_at("id")] = wish
        }
        :change_oldest(wish) => if model.wishes.keys().min() is some(id) {
          is_theirs = model.wishes[id].buyer == wish.buyer
          status = buyers[wish.buyer].patch("/searches/{id}", wish.body()).status()
          expect status == if is_theirs { 200 } else { 404 }
          if is_theirs { model.wishes[id] = wish }
        }
        :delete_oldest => if model.wishes.keys().min() is some(id) {
          expect buyers[model.wishes[id].buyer].delete("/searches/{id}").status() == 204
          _ = model.wishes.swap_remove(id)
        }
        :list(house) => model.set_house(al.post("/listings", house.body()).int_at("id"), house)
        :rewrite(which, house) => {
          revise(al, which + 1, house.body())
          model.set_house(which + 1, house)
        }
        :reprice(which, price) => {
          revise(al, which + 1, House { price }.body())
          model.set_house(which + 1, House { price })
        }
      }

      model.expect_same(buyers, al)
    }
  })
}
