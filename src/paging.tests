// What the lists that come in pages have in common.
import server/scenarios { Reply }
import ./helpers {
  agent, buyer_up_to, ints_in, list_home, revise, save_search, set_mark, with_one_home, with_server,
}

with scenarios

test "a bad limit or a bad place to start is refused with its field, and a negative one isn't bad" {
  with_one_home((ann, _, _) => {
    for path in ["/inbox", "/alerts", "/results"] {
      for (query, field) in [("limit=0", "limit"), ("limit=101", "limit"), ("after=x", "after")] {
        reply = ann.get("{path}?{query}")
        expect reply.status() == 400 and reply.text_at("field") == field
      }

      reply = ann.get("{path}?after=-1")
      expect reply.status() == 200 and reply.body == ann.get(path).body
    }
  })
}

fn numbers_in(page: Reply) -> Text { "{ints_in(page, "number")} {page.json_at("has_more")}" }

test "entries, alerts and prices are paged by their changes' numbers" {
  with_server(() => {
    (ann, al) = (buyer_up_to("ann", 500_000), agent("al"))
    set_mark(ann, list_home(al, 510_000), "watched")
    for patch in [`{"price":490000}`, `{}`, `{"price":520000}`] { revise(al, 1, patch) }

    for (path, first_page) in [
      ("/inbox", "[2, 4] false"),
      ("/alerts", "[2, 4] false"),
      ("/homes/1/prices", "[1, 2] true"),
    ] {
      expect numbers_in(ann.get("{path}?limit=2")) == first_page
      expect numbers_in(ann.get("{path}?limit=1&after=3")) == "[4] false"
    }
  })
}

test "results and listings have a next until their last page" {
  with_server(() => {
    (ann, al) = (buyer_up_to("ann", 500_000), agent("al"))
    cheap = save_search(ann, 400_000)
    for price in [390_000, 480_000, 400_000, 480_000] { _ = list_home(al, price) }

    first = ann.get("/results?search_id={cheap}&limit=1")
    last = ann.get("/results?search_id={cheap}&limit=1&after={first.text_at("next")}")
    expect ints_in(first, "id") == [1] and ints_in(last, "id") == [3]
    expect not last.body.contains(`"next"`)

    first_own = al.get("/listings?limit=3")
    last_own = al.get("/listings?limit=3&after={first_own.text_at("next")}")
    expect ints_in(first_own, "id") == [1, 2, 3] and ints_in(last_own, "id") == [4]
    expect not last_own.body.contains(`"next"`)
  })
}
