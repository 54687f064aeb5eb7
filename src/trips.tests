import ./samples { service, stops }

test "a trip needs a transfer if other routes still join its ends" {
  change = Change {
    stops: stops([1, 2, 3, 4]),
    others: [service([2, 3])],
    before: service([1, 2, 3, 4]),
    after: service([1, 2]),
  }

  expect broken_by(change) == [
    BrokenTrips { from: 1, need_transfer: [3], impossible: [4] },
    BrokenTrips { from: 2, need_transfer: [], impossible: [4] },
    BrokenTrips { from: 3, need_transfer: [], impossible: [4] },
  ]
}

test "nobody transfers where there's no stop" {
  change = Change {
    stops: stops([1, 3]),
    others: [service([2, 3])],
    before: service([1, 2, 3]),
    after: service([1, 2]),
  }

  expect broken_by(change) == [BrokenTrips { from: 1, need_transfer: [], impossible: [3] }]
}

test "a loop carries passengers through its terminal" {
  change = Change {
    stops: stops([2, 3]),
    others: [],
    before: service([1, 2, 3, 1]),
    after: service([1, 2, 3]),
  }

  expect broken_by(change) == [BrokenTrips { from: 3, need_transfer: [], impossible: [2] }]
}

test "cutting a route of 200 stops in two breaks every trip across the cut" {
  all = List.filled_by(200, i => Junction(i))
  change = Change {
    stops: stops(all),
    others: [service(copy all[99..150])],
    before: service(all),
    after: service(copy all[..100]),
  }

  broken = broken_by(change)
  expect broken[0] == BrokenTrips { from: 0, need_transfer: all[100..150], impossible: all[150..] }
  expect broken.sum(trips => trips.need_transfer.size) == 99 * 50
}

// With so few junctions, generated routes often meet.
type Place = Int where 0 <= it <= 6
type Line = List<Place> where 2 <= it.size <= 7

fn service_on(line: Line) -> Service { service(line.map(at => Junction(at))) }

fn carries(line: Line, from: Place, to: Place) -> Bool {
  boards = line.find(from) else return false
  line[boards + 1..].has(to) or (line.first() == line.last() and line.has(to))
}

fn connects(lines: List<Line>, places: List<Place>, from: Place, to: Place) -> Bool {
  var reached: List<Place> = [from]
  for _ in places {
    for next in places {
      if reached.any(at => lines.any(line => carries(line, at, next))) { reached.push_unique(next) }
    }
  }

  reached.has(to)
}

test "broken trips agree with trying every pair of stops" (
  before: Line,
  after: List<Line>,
  plain_junction: Place,
) {
  places = List.filled_by(7, i => Place(i)).filter(at => at != plain_junction)
  broken = broken_by(Change {
    stops: stops(places.map(at => Junction(at))),
    others: after.map(service_on),
    before: service_on(before),
    after: none,
  })

  for from in places {
    for to in places {
      is_broken =
        from != to and carries(before, from, to) and not after.any(line => carries(line, from, to))
      is_possible = connects(after, places, from, to)
      listed = broken.filter(trips => trips.from == from)
      expect listed.any(trips => trips.need_transfer.has(to)) == (is_broken and is_possible)
      expect listed.any(trips => trips.impossible.has(to)) == (is_broken and not is_possible)
    }
  }
}
