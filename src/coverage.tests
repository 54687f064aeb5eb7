import ./samples { service, stops }

test "a stop is unserved only if it loses its last route, pick-up or ride either way" {
  change = Change {
    stops: stops([1, 2, 3, 4, 6, 7, 8, 9]),  // 5 is a plain junction, and 9 never had service.
    others: [service([7, 2, 8])],
    before: service([1, 2, 3, 4, 5, 4, 3]),
    after: service([1, 6]),
  }

  expect change.unserved_stops() == [3, 4]
  expect Change { ..change, after: none }.unserved_stops() == [1, 3, 4]
  expect Change { ..change, before: none }.unserved_stops() == []
  expect Change { ..change, others: [service([7, 2])] }.unserved_stops() == [2, 3, 4]
  expect Change { ..change, after: service([3, 4, 1]) }.unserved_stops() == [1, 3]
  expect Change { ..change, after: service([1, 4, 3]) }.unserved_stops() == [3]
}

test "a stop that has no ride is still unserved if it loses its last route or pick-up" {
  change = Change { stops: stops([1]), others: [], before: service([1, 2]), after: none }
  expect change.unserved_stops() == [1]
  expect Change { ..change, after: service([2, 1]) }.unserved_stops() == [1]
  expect Change { ..change, after: service([1, 3]) }.unserved_stops() == []
  expect Change { ..change, before: service([2, 1]) }.unserved_stops() == [1]
}

test "a neighborhood loses all service when no trip could start at any of its stops" {
  var places = stops([1, 2, 3, 4, 5])
  for (at, name) in [(1, "Quiapo"), (2, "Tondo"), (3, "TONDO"), (4, "Paco"), (5, "paco")] {
    places[at].neighborhood = name
  }

  change = Change {
    stops: places,
    others: [],
    before: service([1, 2, 3, 4]),
    after: service([1, 5, 1]),
  }

  expect change.neighborhood_losses() == [
    NeighborhoodLoss { name: "Tondo", unserved_stops: [2, 3], loses_all_service: true },
    NeighborhoodLoss { name: "Paco", unserved_stops: [4], loses_all_service: false },
  ]

  only_arrives = Change { ..change, after: service([1, 5]) }
  expect only_arrives.neighborhood_losses().map(loss => loss.loses_all_service) == [true, true]

  leads_nowhere = Change { ..change, after: service([1, 5, 9]) }
  expect leads_nowhere.neighborhood_losses().map(loss => loss.loses_all_service) == [true, true]
}

test "a stop is crowded above its capacity, and a route's old vehicles don't count" {
  change = Change {
    stops: stops([1, 2, 3, 4]),
    others: [service([1, 9], 10), service([2, 9], 11)],
    before: service([1, 4], 7),
    after: service([1, 2, 3, 2, 1], 15),
  }

  loads = change.stop_loads()
  expect loads.map(load => (Int(load.junction), load.vehicles_before, load.vehicles_after))
    == [(1, 17, 25), (2, 11, 26), (3, 0, 15), (4, 7, 0)]
  expect loads.map(load => load.is_crowded) == [false, true, false, false]
}
