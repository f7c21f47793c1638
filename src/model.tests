// Compares the whole server with a plain model of SPEC.md, which calls none of the server's code.
// The world is small, so that searches and listings often meet, and meet at their limits.
import json
import server/scenarios { TestClient }
import ./helpers {
  agent, alerts_of, buyer, inbox_of, marks_of, onlookers, prices_of, results_of, revise, with_rows,
}

with scenarios

type Small = Int where 0 <= it <= 2
type Who = Int where 0 <= it <= 1

// An area is the triangle from (x, 0) that reaches two degrees east and two north.
data Wish { buyer: Who, budget: Small, bedrooms: Who, bathrooms: Who, needs_pool: Bool, x: Who }

data House {
  price: Small,
  bedrooms: Who = 1,
  bathrooms: Who = 1,
  has_pool: Bool = true,
  x: Small = 1,
  y: Small = 0,
  is_for_sale: Bool = true,
}

fn dollars(level: Int) -> Int { 100_000 + level * 50_000 }

fn suits(house: House, wish: Wish) -> Bool {
  house.is_for_sale and house.price <= wish.budget and suits_but_for_price(house, wish)
}

fn suits_but_for_price(house: House, wish: Wish) -> Bool {
  house.bedrooms >= wish.bedrooms
    and house.bathrooms >= wish.bathrooms
    and (house.has_pool or not wish.needs_pool)
    and house.x >= wish.x
    and house.x - wish.x + house.y <= 2
}

fn point(x: Int, y: Int) -> Text { "\{\"lng\":{x},\"lat\":{y}}" }

fn features(has_pool: Bool) -> List<Text> {
  if has_pool { ["pool"] } else { [] }
}

fn Wish.body(self) -> Text {
  """
    \{"name":"x","max_price":{dollars(@budget)},"min_bedrooms":{@bedrooms},
    "min_bathrooms":{@bathrooms},"features":{json.encode(features(@needs_pool))},
    "area":[{point(@x, 0)},{point(@x + 2, 0)},{point(@x, 2)}]}
    """
}

fn House.status(self) -> Text {
  if @is_for_sale { "for_sale" } else { "sold" }
}

fn House.body(self) -> Text {
  """
    \{"address":"x","price":{dollars(@price)},"bedrooms":{@bedrooms},"bathrooms":{@bathrooms},
    "features":{json.encode(features(@has_pool))},"location":{point(@x, @y)},"status":"{@status()}"}
    """
}

type Mark = watched | dismissed

data PastPrice { number: Int, price: Int }

type Model {
  onlookers: Int,
  wishes: Map<Int, Wish> = Map(),
  houses: Map<Int, House> = Map(),
  inboxes: List<List<Text>> = [[], []],
  alerts: List<List<Text>> = [[], []],
  marks: Map<(Int, Int), Mark> = Map(),  // by buyer and house
  shown: Map<Int, House> = Map(),        // what a mark shows of each house
  last_asking_prices: Map<Int, Int> = Map(),
  change_count: Int = 0,
  histories: Map<Int, List<PastPrice>> = Map(),
}

fn Model.has_dismissed(self, who: Int, id: Int) -> Bool { @marks.get((who, id)) == :dismissed }

fn Model.wants(self, who: Int, id: Int, house: House) -> Bool {
  not @has_dismissed(who, id) and @wishes.any((_, wish) => wish.buyer == who and suits(house, wish))
}

fn Model.audience(self, id: Int, house: House) -> Int {
  @onlookers + [0, 1].count(who => {
    not @has_dismissed(who, id)
      and @wishes.any((_, wish) => wish.buyer == who and suits_but_for_price(house, wish))
  })
}

fn alert_kind(before: House, after: House) -> Text? {
  if before.is_for_sale != after.is_for_sale {
    return if after.is_for_sale { "back_on_market" } else { "off_market" }
  }

  if not after.is_for_sale or after.price == before.price { return none }
  if after.price < before.price { "price_cut" } else { "price_rise" }
}

fn Model.set_house(edit self, id: Int, house: House) {
  for who in 0..2 {
    was_in = @houses.get(id) is some(before) and @wants(who, id, before)
    if @wants(who, id, house) and not was_in { @inboxes[who].push("entered {id}") }
    if was_in and not @wants(who, id, house) { @inboxes[who].push("left {id}") }
    if @marks.get((who, id)) == :watched and alert_kind(@houses[id], house) is some(kind) {
      @alerts[who].push("{kind} {id} {@last_asking_prices[id]} {dollars(house.price)}")
    }
  }

  was_for_sale = @houses.get(id) is some(before) and before.is_for_sale
  @change_count += 1
  if house.is_for_sale and @last_asking_prices.get(id) != dollars(house.price) {
    past = PastPrice { number: @change_count, price: dollars(house.price) }
    @histories.get_or_insert(id, []).push(past)
  }

  if house.is_for_sale or was_for_sale { @shown[id] = house }
  if house.is_for_sale { @last_asking_prices[id] = dollars(house.price) }
  @houses[id] = house
}

fn Model.marks_shown(self, who: Int) -> List<Text> {
  @houses.keys().filter_map(id => {
    mark = try @marks.get((who, id))
    "{mark.name} {id} {@shown[id].status()} {dollars(@shown[id].price)}"
  })
}

fn Model.expect_same(self, buyers: [TestClient], al: TestClient) {
  for who, client in buyers {
    expect inbox_of(client) == @inboxes[who]
    expect alerts_of(client) == @alerts[who]
    expect marks_of(client) == @marks_shown(who)
    expect results_of(client) == @houses.keys().filter(id => @wants(who, id, @houses[id]))
    for id, house in @houses {
      if house.is_for_sale or @marks.has((who, id)) {
        expect prices_of(client, id) == @histories[id].map(past => past.price)
      } else {
        expect client.get("/homes/{id}/prices").status() == 404
      }
    }
  }

  for id, house in @houses {
    cheapest = House { ..house, price: 0 }
    gained = [0, 1].count(who => @wants(who, id, cheapest) and not @wants(who, id, house))
    count = if house.is_for_sale and @audience(id, house) < 5 { "null" } else { "{gained}" }
    expect al.get("/listings/{id}/reach?price={dollars(0)}").json_at("more_buyers") == count
  }
}

// Most houses that are drawn whole suit nobody, so `reprice` also puts back one that suits many.
type Action =
  | save(Wish)
  | change_oldest(Wish)
  | delete_oldest
  | list(House)
  | rewrite(Who, House)
  | reprice(Who, Small)
  | mark(Marking)

// With no mark, it's a removal.
data Marking { buyer: Who, which: Who, mark: Mark? }

type Wishes = List<Wish> where it.size <= 4
type Markings = List<Marking> where it.size <= 3
type Actions = List<Action> where it.size <= 10

test "the server agrees with a plain model" (wishes: Wishes, markings: Markings, actions: Actions) {
  set_time_limit(5m)

  // With three, a count takes both of the other buyers. With four, it takes either.
  var model = Model { onlookers: each(3, 4) }
  with_rows([onlookers(model.onlookers)], () => {
    (buyers, al) = ([buyer("ann"), buyer("bo")], agent("al"))
    opening: List<Action> = [:list(House { price: 0 }), :list(House { price: 2 })]
    marking = markings.map(one => Action.mark(one))
    for action in wishes.map(wish => Action.save(wish)) + opening + marking + actions {
      match action {
        :save(wish) => {
          model.wishes[buyers[wish.buyer].post("/searches", wish.body()).int_at("id")] = wish
        }
        :change_oldest(wish) => if model.wishes.keys().min() is some(id) {
          is_theirs = model.wishes[id].buyer == wish.buyer
          status = buyers[wish.buyer].patch("/searches/{id}", wish.body()).status()
          expect status == if is_theirs { 200 } else { 404 }
          if is_theirs { model.wishes[id] = wish }
        }
        :delete_oldest => if model.wishes.keys().min() is some(id) {
          expect buyers[model.wishes[id].buyer].delete("/searches/{id}").status() == 204
          _ = model.wishes.swap_remove(id)
        }
        :list(house) => model.set_house(al.post("/listings", house.body()).int_at("id"), house)
        :rewrite(which, house) => {
          revise(al, which + 1, house.body())
          model.set_house(which + 1, house)
        }
        :reprice(which, price) => {
          revise(al, which + 1, House { price }.body())
          model.set_house(which + 1, House { price })
        }
        :mark(one) => {
          (client, id) = (buyers[one.buyer], one.which + 1)
          key: (Int, Int) = (one.buyer, id)
          if one.mark is some(mark) {
            may_mark = model.houses[id].is_for_sale or model.marks.has(key)
            status = client.put("/marks/{id}", "\{\"mark\":\"{mark.name}\"}").status()
            expect status == if may_mark { 200 } else { 404 }
            if may_mark { model.marks[key] = mark }
          } else {
            had_mark = model.marks.swap_remove(key) is not none
            expect client.delete("/marks/{id}").status() == if had_mark { 204 } else { 404 }
          }
        }
      }

      model.expect_same(buyers, al)
    }
  })
}

data Edit { price: Small, is_for_sale: Bool }
type Edits = List<Edit> where it.size <= 10

test "every page of a history agrees with the model" (edits: Edits, last_price: Small) {
  set_time_limit(5m)
  var model = Model { onlookers: 0 }
  helpers.with_server(() => {
    (ann, al) = (buyer("ann"), agent("al"))
    houses = edits.map(one => House { price: one.price, is_for_sale: one.is_for_sale })
      + [House { price: last_price }]
    for index, house in houses {
      if index == 0 {
        expect al.post("/listings", house.body()).int_at("id") == 1
      } else {
        revise(al, 1, house.body())
      }

      model.set_house(1, house)
    }

    for after in -1..=model.change_count + 1 {
      rest = model.histories[1].filter(past => past.number > after)
      reply = ann.get("/homes/1/prices?limit=2&after={after}")
      page = helpers.map_items(reply, item => {
        PastPrice { number: reply.int_at("{item}.number"), price: reply.int_at("{item}.price") }
      })

      // Whatever the model says, each item is a change that offered the home at that price.
      for item in page {
        offer = houses[item.number - 1]
        expect offer.is_for_sale and dollars(offer.price) == item.price
      }

      expect page == rest.first_items(2) and reply.json_at("has_more") == "{rest.size > 2}"
    }
  })
}
