// The database finds areas and homes by boxes of floats. These scenes put homes on the very edge of
// a small area's box, where one that had lost a digit would miss them.
import server/scenarios { TestClient }
import ./helpers { agent, buyer, inbox_of, onlookers, results_of, revise, search_up_to, with_rows }

with scenarios

// In millionths of a degree, so a side is from 11 cm to 330 m.
type Side = Int where 1 <= it <= 3000
type South = Int where -89_999_999 <= it <= 89_996_999
type West = Int where -179_999_999 <= it <= 179_996_999

data Block { south: South, west: West, height: Side, width: Side }

// This uses no floats, so it can't share a mistake with the server.
fn decimal(millionths: Int) -> Text {
  sign = if millionths < 0 { "-" } else { "" }
  "{sign}{millionths.abs() / 1_000_000}.{(millionths.abs() % 1_000_000).zero_pad(6)}"
}

fn Block.point(self, north: Int, east: Int) -> Text {
  "\{\"lat\":{decimal(@south + north)},\"lng\":{decimal(@west + east)}}"
}

fn Block.corners(self) -> List<Text> {
  [@point(0, 0), @point(0, @width), @point(@height, @width), @point(@height, 0)]
}

// One step past each corner.
fn Block.near_misses(self) -> List<Text> {
  [@point(-1, 0), @point(0, @width + 1), @point(@height + 1, @width), @point(@height, -1)]
}

fn list_at(client: TestClient, location: Str) -> Int {
  body =
    "\{\"address\":\"x\",\"price\":405000,\"bedrooms\":3,\"bathrooms\":2,\"location\":{location}}"
  client.post("/listings", body).int_at("id")
}

fn expect_exact_edges(block: Block) {
  with_rows([onlookers(3)], () => {
    (ann, bo, al) = (buyer("ann"), buyer("bo"), agent("al"))

    // Ann draws the block in a new search, and Bo redraws an old one.
    area = block.corners().join(",")
    search = "\{\"name\":\"x\",\"max_price\":400000,\"features\":[],\"area\":[{area}]}"
    expect ann.post("/searches", search).status() == 201
    expect bo.patch("/searches/{search_up_to(bo, 1)}", search).status() == 200

    for index, corner in block.corners() {
      id = list_at(al, corner)
      expect helpers.more_buyers(al, id, 400_000) == 2
      revise(al, id, `{"price":400000}`)
      expect results_of(ann) == [id] and results_of(bo) == [id]

      revise(al, id, "\{\"location\":{block.near_misses()[index]}}")
      expect results_of(ann).is_empty() and results_of(bo).is_empty()
    }

    entries = [1, 2, 3, 4].flat_map(id => ["entered {id}", "left {id}"])
    expect inbox_of(ann) == entries and inbox_of(bo) == entries
  })
}

test "a home on the corner of a street's block is in it, and one a step further isn't" {
  expect_exact_edges(
    each(
      Block { south: 51_507_351, west: -127_758, height: 431, width: 977 },
      Block { south: -33_868_821, west: 151_209_297, height: 1, width: 1 },
      Block { south: -3, west: -7, height: 5, width: 11 },
      Block { south: 89_996_999, west: 179_996_999, height: 3000, width: 3000 },
      Block { south: -89_999_999, west: -179_999_999, height: 2, width: 2 },
    )
  )
}

test "a block's edges are exact anywhere in the world" (block: Block) {
  set_time_limit(2m)
  expect_exact_edges(block)
}
