import sql
import server/scenarios
import ./helpers {
  agent, buyer, inbox_of, list_home, results_of, revise, search_up_to, with_server,
}

with scenarios

// The database refuses a listing that has no change, so this adds those in the same statement.
fn announced(insert_listings: Sql) -> Sql {
  """
    with added as ({insert_listings} returning *)
    insert into change (listing_id, address, price, bedrooms, bathrooms, features, lat, lng, status)
    select id, address, price, bedrooms, bathrooms, features, lat, lng, status from added
    """
}

test "a new search shows the homes that already fit, and leaves the inbox empty" {
  with_server(() => {
    (ann, al, bea) = (buyer("ann"), agent("al"), agent("bea"))
    _ = (list_home(al, 300_000), list_home(bea, 400_000), list_home(al, 400_001))
    revise(al, list_home(al, 300_000), `{"status":"withdrawn"}`)
    revise(al, list_home(al, 300_000), `{"location":{"lat":51.9,"lng":0.9}}`)
    expect results_of(ann).is_empty()

    (cheap, _) = (search_up_to(ann, 300_000), search_up_to(ann, 400_000))
    expect results_of(ann) == [1, 2]
    expect results_of(ann, "?search_id={cheap}") == [1]
    expect inbox_of(ann).is_empty()
    expect buyer("bo").get("/results?search_id={cheap}").status() == 404
  })
}

test "a page of results reaches past whole batches of homes that don't fit" {
  // Only every 501st has a garden.
  homes: Sql = """
    insert into listing (agent_id, address, price, bedrooms, bathrooms, features, lat, lng, status)
    select 1, 'x', 1, 3, 2, array[case when n % 501 = 0 then 'garden' else 'yard' end],
      51.5, 0, 'for_sale'
    from generate_series(1, 1600) n
    """

  helpers.with_rows([announced(homes)], () => {
    ann = buyer("ann")
    _ = search_up_to(ann, 1)
    expect results_of(ann, "?limit=2") == [501, 1002]
    next = ann.get("/results?limit=2").text_at("next")
    expect results_of(ann, "?limit=2&after={next}") == [1503]
    expect not ann.get("/results?limit=3").body.contains(`"next":"`)
  })
}

test "a page that ends early says where to go on" {
  homes: Sql = """
    insert into listing (agent_id, address, price, bedrooms, bathrooms, features, lat, lng, status)
    select 1, 'x', 1, 3, 2, array[case when n in (10000, 10001) then 'garden' else 'yard' end],
      51.5, 0, 'for_sale'
    from generate_series(1, 10001) n
    """

  helpers.with_rows([announced(homes)], () => {
    ann = buyer("ann")
    _ = search_up_to(ann, 1)
    expect results_of(ann) == [10_000]
    expect results_of(ann, "?after={ann.get("/results").text_at("next")}") == [10_001]
  })
}
