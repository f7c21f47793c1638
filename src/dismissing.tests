// A home that a buyer has dismissed isn't shown to them, announced to them or counted for them.
import server/scenarios
import ./helpers {
  agent, alerts_of, buyer_up_to, inbox_of, list_home, more_buyers, results_of, revise, set_mark,
  with_one_home, with_server,
}

with scenarios

test "a dismissed home is out of the results and the inbox, until the mark is removed" {
  with_one_home((ann, _, al) => {
    set_mark(ann, 1, "dismissed")
    expect results_of(ann).is_empty() and results_of(ann, "?search_id=1").is_empty()
    for patch in [`{"status":"withdrawn"}`, `{"status":"for_sale"}`, `{"price":470000}`] {
      revise(al, 1, patch)
    }

    expect inbox_of(ann) == ["entered 1"] and alerts_of(ann).is_empty()

    expect ann.delete("/marks/1").status() == 204
    expect results_of(ann) == [1] and inbox_of(ann) == ["entered 1"]
    expect ann.delete("/marks/1").status() == 404

    revise(al, 1, `{"status":"sold"}`)
    expect inbox_of(ann) == ["entered 1", "left 1"] and alerts_of(ann).is_empty()
  })
}

test "a dismissal is of one home, by one buyer" {
  with_one_home((ann, bo, al) => {
    set_mark(bo, 1, "dismissed")
    revise(al, 1, `{"price":450000}`)
    _ = list_home(al, 450_000)
    expect results_of(ann) == [1, 2] and results_of(bo, "?limit=1") == [2]

    revise(al, 1, `{"status":"sold"}`)
    expect inbox_of(ann) == ["entered 1", "entered 2", "left 1"] and inbox_of(bo) == ["entered 2"]
  })
}

test "a buyer who has dismissed a home is in neither its audience nor its count" {
  with_server(() => {
    limits = [450_000, 460_000, 470_000, 500_000, 100_000, 100_000]
    (buyers, al) = (List.filled_by(6, i => buyer_up_to("buyer{i}", limits[i])), agent("al"))
    (id, twin) = (list_home(al, 480_000), list_home(al, 480_000))
    expect more_buyers(al, id, 450_000) == 3

    for (who, mark, count) in [
      (0, "watched", some(3)),
      (1, "dismissed", some(2)),
      (4, "dismissed", none),
    ] {
      set_mark(buyers[who], id, mark)
      expect more_buyers(al, id, 450_000) == count
    }

    expect more_buyers(al, twin, 450_000) == 3
    expect buyers[4].delete("/marks/{id}").status() == 204
    expect more_buyers(al, id, 450_000) == 2

    for client in buyers { expect client.delete("/inbox?through=99").status() == 204 }
    revise(al, id, `{"price":450000}`)
    expect buyers.map(client => inbox_of(client).join(","))
      == ["entered 1", "", "entered 1", "", "", ""]
  })
}
