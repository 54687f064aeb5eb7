// How much road a proposed path shares with each association, and so who may object to it.
import json { Json }
import ./paths { Path }
import ./routes { Route }
import ./streets { Road }

pub type Percent = Int where 1 <= it <= 100

// Both lengths are of the proposed path. A road that the association travels both ways is in both.
pub data Overlap {
  association: Text,
  same_direction_metres: Int,
  opposite_direction_metres: Int,
  passes_threshold: Bool,
}

pub Overlap is Json

// Returns the associations that may object to a proposed path.
pub fn affected(proposed: Path, applicant: Str, routes: [Route], threshold: Percent) -> List<Text> {
  measure_all(proposed, applicant, routes, threshold)
    .filter(overlap => overlap.passes_threshold)
    .map(overlap => overlap.association)
}

// Returns the overlap of each association that has a route, apart from the applicant.
pub fn measure_all(
  proposed: Path,
  applicant: Str,
  routes: [Route],
  threshold: Percent,
) -> List<Overlap> {
  var overlaps = List<Overlap>(), seen = Set<Text>()
  for route in routes {
    if route.association != applicant and seen.add(route.association) {
      theirs = paths_held(routes, route.association)
      overlaps.push(measure(proposed, route.association, theirs, threshold))
    }
  }

  overlaps
}

// A path that a trial has set aside still counts, or a reversal could put an association back on a
// road that was given away without its being heard.
fn paths_held(routes: [Route], association: Str) -> List<Frozen<Path>> {
  routes
    .filter(route => route.association == association)
    .flat_map(route => route.services_held())
    .map(service => service.path)
}

// An association passes the threshold if its paths together cover that share of the proposed one,
// or the proposed one covers that share of any of theirs.
fn measure(
  proposed: Path,
  association: Str,
  theirs: [Frozen<Path>],
  threshold: Percent,
) -> Overlap {
  var their_roads = Set<Road>()
  for path in theirs { their_roads.extend(path.roads()) }
  proposed_roads = Set.of(proposed.roads())

  same = metres_on(proposed, road => their_roads.has(road))
  is_one_covered = theirs.any(path => {
    is_share_of(path, metres_on(path, road => proposed_roads.has(road)), threshold)
  })

  Overlap {
    association,
    same_direction_metres: same,
    opposite_direction_metres: metres_on(proposed, road => their_roads.has(road.reversed())),
    passes_threshold: is_share_of(proposed, same, threshold) or is_one_covered,
  }
}

fn metres_on(path: Path, counts: fn(Road) -> Bool) -> Int {
  path.legs.sum(leg => if counts(leg.road) { Int(leg.metres) } else { 0 })
}

fn is_share_of(path: Path, metres: Int, share: Percent) -> Bool {
  metres * 100 >= path.metres() * share
}
