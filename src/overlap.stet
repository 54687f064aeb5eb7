// How much road a proposed path shares with each association, and so who may object to it.
import json { Json }
import ./paths { Leg, Path }
import ./routes { Route }
import ./streets { Road }

pub type Percent = Int where 1 <= it <= 100

// Both lengths are of the proposed path. A road that the association travels both ways is in both.
pub data Overlap {
  association: Text,
  same_direction_metres: Int,
  opposite_direction_metres: Int,
  passes_threshold: Bool,
}

pub Overlap is Json

// Returns the associations that may object to a proposed path.
pub fn affected(proposed: Path, applicant: Str, routes: [Route], threshold: Percent) -> List<Text> {
  claim every association: Text {
    result.has(association) == is_affected(association, proposed, applicant, routes, threshold)
  }

  measure_all(proposed, applicant, routes, threshold)
    .filter(overlap => overlap.passes_threshold)
    .map(overlap => overlap.association)
}

// Returns the overlap of each association that has a route, apart from the applicant.
pub fn measure_all(
  proposed: Path,
  applicant: Str,
  routes: [Route],
  threshold: Percent,
) -> List<Overlap> {
  claim every overlap in result { is_right(overlap, proposed, applicant, routes, threshold) }
  claim every route in routes {
    route.association == applicant
      or result.any(overlap => overlap.association == route.association)
  }

  proposed_roads = Set.of(proposed.roads())
  var overlaps = List<Overlap>(), seen = Set<Text>()
  for route in routes {
    invariant every id in seen { overlaps.any(overlap => overlap.association == id) }

    if route.association != applicant and seen.add(route.association) {
      theirs = paths_held(routes, route.association)
      overlaps.push(measure(proposed, proposed_roads, route.association, theirs, threshold))
    }
  }

  overlaps
}

// A path that has none of these roads can't affect the association.
pub fn roads_held(routes: [Route], association: Str) -> Set<Road> {
  roads_of(paths_held(routes, association))
}

// A path that a trial has set aside still counts, or a reversal could put an association back on a
// road that was given away without its being heard.
fn paths_held(routes: [Route], association: Str) -> List<Frozen<Path>> {
  claim result == held_by(association, routes)

  routes.filter(route => route.association == association).flat_map(route => route.paths_held())
}

// An association passes the threshold if its paths together cover that share of the proposed one,
// or the proposed one covers that share of any of theirs.
fn measure(
  proposed: Path,
  proposed_roads: Set<Road>,
  association: Str,
  theirs: [Frozen<Path>],
  threshold: Percent,
) -> Overlap {
  proved require are_roads_of(proposed_roads, proposed)
  claim result.association == association
  claim result.same_direction_metres == metres_along(proposed, theirs)
  claim result.opposite_direction_metres == metres_against(proposed, theirs)
  claim result.passes_threshold == passes(proposed, theirs, threshold)

  their_roads = roads_of(theirs)
  same = proposed.legs.sum(leg => counted(leg, their_roads.has(leg.road)))
  opposite = proposed.legs.sum(leg => counted(leg, their_roads.has(leg.road.reversed())))
  Overlap {
    association,
    same_direction_metres: same,
    opposite_direction_metres: opposite,
    passes_threshold: is_share_of(proposed, same, threshold)
      or covers_one(proposed, proposed_roads, theirs, threshold),
  }
}

fn roads_of(paths: [Frozen<Path>]) -> Set<Road> {
  claim every road: Road { result.has(road) == paths.any(path => path.travels(road)) }

  var roads = Set<Road>()
  roads.reserve(paths.sum(path => path.legs.size))
  for path in paths { roads.extend(path.roads()) }

  roads
}

fn covers_one(proposed: Path, roads: Set<Road>, theirs: [Frozen<Path>], share: Percent) -> Bool {
  proved require are_roads_of(roads, proposed)
  claim result == theirs.any(path => is_covered(path, proposed, share))

  for done, path in theirs {
    invariant not theirs[..done].any(each => is_covered(each, proposed, share))

    shared = path.legs.sum(leg => counted(leg, roads.has(leg.road)))
    prove shared == metres_within(path, proposed)
    if is_share_of(path, shared, share) { return true }
  }

  false
}

fn counted(leg: Leg, counts: Bool) -> Int {
  if counts { leg.metres } else { 0 }
}

fn is_share_of(path: Path, metres: Int, share: Percent) -> Bool {
  metres * 100 >= path.metres() * share
}

// The rest of this file states the rule, for the claims here and in hearing.stet.
pub spec fn is_affected(
  association: Text,
  proposed: Path,
  applicant: Str,
  routes: [Route],
  threshold: Int,
) -> Bool {
  association != applicant
    and routes.any(route => route.association == association)
    and passes(proposed, held_by(association, routes), threshold)
}

spec fn is_right(
  overlap: Overlap,
  proposed: Path,
  applicant: Str,
  routes: [Route],
  threshold: Int,
) -> Bool {
  theirs = held_by(overlap.association, routes)
  overlap.association != applicant
    and routes.any(route => route.association == overlap.association)
    and overlap.same_direction_metres == metres_along(proposed, theirs)
    and overlap.opposite_direction_metres == metres_against(proposed, theirs)
    and overlap.passes_threshold == passes(proposed, theirs, threshold)
}

spec fn are_roads_of(roads: Set<Road>, path: Path) -> Bool {
  every road: Road { roads.has(road) == path.travels(road) }
}

spec fn held_by(association: Text, routes: [Route]) -> [Frozen<Path>] {
  routes.filter(route => route.association == association).flat_map(route => held_for(route))
}

spec fn held_for(route: Route) -> [Frozen<Path>] {
  if route.tenure is :on_trial(some(former)) {
    [route.service.path, former.path]
  } else {
    [route.service.path]
  }
}

spec fn passes(proposed: Path, theirs: [Frozen<Path>], threshold: Int) -> Bool {
  100 * metres_along(proposed, theirs) >= threshold * length(proposed)
    or theirs.any(path => is_covered(path, proposed, threshold))
}

spec fn is_covered(path: Path, proposed: Path, threshold: Int) -> Bool {
  100 * metres_within(path, proposed) >= threshold * length(path)
}

spec fn metres_along(path: Path, others: [Frozen<Path>]) -> Int {
  path.legs.sum(leg => if others.any(other => other.travels(leg.road)) {
    Int(leg.metres)
  } else {
    0
  })
}

spec fn metres_against(path: Path, others: [Frozen<Path>]) -> Int {
  path.legs.sum(leg => {
    back = Road { from: leg.road.to, to: leg.road.from }
    if others.any(other => other.travels(back)) { Int(leg.metres) } else { 0 }
  })
}

spec fn metres_within(path: Path, other: Path) -> Int {
  path.legs.sum(leg => if other.travels(leg.road) { Int(leg.metres) } else { 0 })
}

spec fn length(path: Path) -> Int { path.legs.sum(leg => Int(leg.metres)) }

// Whether an association is affected depends only on its own routes, and more of them never take
// its say away.
pub proof fn own_routes_decide(
  association: Text,
  proposed: Path,
  applicant: Str,
  fewer: [Route],
  more: [Route],
  threshold: Int,
) {
  require every route in fewer { route.association != association or more.has(route) }
  require is_affected(association, proposed, applicant, fewer, threshold)
  claim is_affected(association, proposed, applicant, more, threshold)

  (few, many) = (held_by(association, fewer), held_by(association, more))
  prove every path in few { many.has(path) }
  prove metres_along(proposed, few) <= metres_along(proposed, many)
}

// The harm: an association that never goes the proposal's way along a road gains no say by it,
// however much of the proposed path it travels in the other direction.
pub proof fn opposite_travel_never_counts(
  proposed: Path,
  theirs: [Frozen<Path>],
  threshold: Percent,
) {
  require every path in theirs {
    every leg in path.legs { not proposed.travels(leg.road) }
  }

  claim not passes(proposed, theirs, threshold)

  prove metres_along(proposed, theirs) == 0
}

// The same harm, in terms of the junctions that people send: whatever legs `paths.follow` makes of
// them, it takes a step from one junction to the next that both paths make in the same order.
pub proof fn overlap_takes_a_shared_step(
  proposed: Path,
  theirs: [Frozen<Path>],
  threshold: Percent,
) {
  require proposed.has_each_road_once(), every path in theirs { path.has_each_road_once() }
  require every path in theirs {
    every i in 1..path.junctions.size {
      every j in 1..proposed.junctions.size {
        path.junctions[i - 1] != proposed.junctions[j - 1]
          or path.junctions[i] != proposed.junctions[j]
      }
    }
  }

  claim not passes(proposed, theirs, threshold)

  opposite_travel_never_counts(proposed, theirs, threshold)
}
