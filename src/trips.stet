// The trips between stops that take one ride today, and wouldn't after a change.
import bitset { BitSet }
import graph { Graph }
import json { Json }
import ./coverage { Change }
import ./routes { Service }
import ./streets { Junction }

// The destinations that can no longer be reached from one stop in a single ride.
pub data BrokenTrips { from: Junction, need_transfer: List<Junction>, impossible: List<Junction> }
pub BrokenTrips is Json

// Only a trip that the old route carried can lose its direct ride, so those are all that's tried.
pub fn broken_by(change: Change) -> List<BrokenTrips> {
  before = change.before else return []
  ends = Set.of(before.path.junctions).filter(at => change.stops.has(at)).keys()

  // The old route's stops are numbered first, so that a set of them is a short BitSet.
  var numbers = Map<Junction, Size>()
  for at in ends + change.stops.keys() { _ = numbers.get_or_insert(at, numbers.size) }

  itineraries = change.services_after().map(service => Itinerary.of(service, numbers))
  was_direct = direct_destinations([Itinerary.of(before, numbers)], ends.size)
  is_direct = direct_destinations(itineraries, ends.size)
  is_possible = all_destinations(itineraries, ends.size, numbers.size)

  var broken = List<BrokenTrips>()
  for start, from in ends {
    lost = was_direct[start].list().filter(end => end != start and not is_direct[start].has(end))
    if lost.is_empty() { continue }
    broken.push(BrokenTrips {
      from,
      need_transfer: lost.filter(end => is_possible[start].has(end)).map(end => ends[end]),
      impossible: lost.filter(end => not is_possible[start].has(end)).map(end => ends[end]),
    })
  }

  broken
}

// The numbers of the stops that a route calls at, in order. A loop's come twice, since passengers
// stay on through its terminal.
type Itinerary { calls: List<Size> }

fn Itinerary.of(service: Service, numbers: Map<Junction, Size>) -> Itinerary {
  calls = service.path.junctions.filter_map(at => numbers.get(at))
  Itinerary { calls: if service.path.is_loop() { calls + calls } else { calls } }
}

// For each of the first `count` stops, returns those among them that one ride reaches.
fn direct_destinations(itineraries: [Itinerary], count: Size) -> List<BitSet> {
  var destinations = List.filled(count, BitSet.new())
  for itinerary in itineraries {
    var ahead = BitSet.new()
    for _, stop in reverse itinerary.calls {
      if stop >= count { continue }
      destinations[stop].add_all(ahead)
      ahead.add(stop)
    }
  }

  destinations
}

// The same with any number of transfers, which may be made at any of the `stop_count` stops.
fn all_destinations(itineraries: [Itinerary], count: Size, stop_count: Size) -> List<BitSet> {
  var next_stops = List.filled(stop_count, List<Int>())
  for itinerary in itineraries {
    for i in 1..itinerary.calls.size { next_stops[itinerary.calls[i - 1]].push(itinerary.calls[i]) }
  }

  hops = Graph.of_lists(next_stops)
  components = hops.strongly_connected_components()

  // Each pass follows 64 destinations, as the bits of one word.
  var words = List.filled(count, List<u64>())
  for first in 0..count by 64 {
    var bits = List.filled(stop_count, u64(0))
    for stop in first..min(first + 64, count) { bits[stop] = u64(1) << (stop - first) }
    reached = hops.gather_bits(components, bits)
    for stop in 0..count { words[stop].push(reached[stop]) }
  }

  words.map(each => BitSet.of_words(each))
}
