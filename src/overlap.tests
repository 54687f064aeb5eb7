import ./paths { Junctions }
import ./samples { path, route }

// Returns the metres each way, and whether they pass a threshold of 25%.
fn against(proposed: Junctions, theirs: List<Junctions>) -> (Int, Int, Bool) {
  [found] = measure_all(path(proposed), "us", theirs.map(each => route("them", each)), 25)
    else panic("one association has one overlap")
  (found.same_direction_metres, found.opposite_direction_metres, found.passes_threshold)
}

test "travel in the opposite direction is measured, and never counts" {
  expect against([1, 2, 3], [[3, 2, 1]]) == (0, 200, false)
  expect against([1, 2, 3], [[1, 2, 3, 2, 1]]) == (200, 200, true)
  expect against([1, 2, 3, 4, 5, 6], [[6, 5, 4, 3, 1, 2]]) == (100, 300, false)
}

test "crossing at a junction isn't overlap" {
  expect against([1, 2, 3], [[8, 2, 9]]) == (0, 0, false)
}

test "reaching the threshold exactly passes it" {
  expect against([1, 2, 3, 4, 5], [[1, 2, 11, 12, 13, 14]]) == (100, 0, true)
  expect against([1, 2, 3, 4, 5, 6], [[1, 2, 11, 12, 13, 14]]) == (100, 0, false)
}

test "an association's routes count together, and each road counts once" {
  first: Junctions = [1, 2, 11, 12, 13, 14]
  second: Junctions = [5, 6, 11, 12, 13, 14]
  expect against([1, 2, 3, 4, 5, 6], [first, second]) == (200, 0, true)
  expect against([1, 2, 3, 4, 5, 6], [first, first]) == (100, 0, false)
}

test "a long route can't swallow a short one unheard" {
  expect against([1, 2, 3, 4, 5, 6, 7, 8, 9], [[4, 5]]) == (100, 0, true)
}

test "the applicant has no overlap with itself" {
  expect measure_all(path([1, 2]), "us", [route("us", [1, 2])], 25).is_empty()
}
