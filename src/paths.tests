// A street from junction 1 to 3 that's two-way as far as 2.
fn length_of(road: Road) -> Metres? {
  match (road.from, road.to) {
    (1, 2) | (2, 1) => 100
    (2, 3) => 30
    else => none
  }
}

test "a path's length counts each road once in each direction" {
  expect follow([1, 2, 3], length_of).metres() == 130
  expect follow([1, 2, 1, 2, 3], length_of).metres() == 230
}

test "a path can't go against a one-way road, jump or stand still" {
  expect follow([3, 2, 1], length_of) fails MissingRoad { road: Road { from: 3, to: 2 } }
  expect follow([2, 1, 3], length_of) fails MissingRoad { road: Road { from: 1, to: 3 } }
  expect follow([1, 1], length_of) fails MissingRoad { road: Road { from: 1, to: 1 } }
}
