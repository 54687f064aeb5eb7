// Plain values for the tests that need no server. Here a road joins any two junctions.
import ./hearing { Application, Proposal }
import ./paths { Junctions, Path }
import ./routes { Route, Service, Vehicles }
import ./streets { Junction, Stop }

// Every road is 100 metres long.
pub fn path(junctions: Junctions) -> Path { paths.follow(junctions, _ => 100) }

pub fn service(junctions: Junctions, vehicles: Vehicles = 10) -> Service {
  Service { path: Frozen.of(path(junctions)), vehicles }
}

pub fn route(association: Str, junctions: Junctions) -> Route {
  Route { association, name: "Route", service: service(junctions) }
}

// Each has room for 25 vehicles.
pub fn stops(junctions: List<Junction>) -> Map<Junction, Stop> {
  Map.of(junctions, at => (at, Stop { name: "Stop {at}", neighborhood: "Tondo", capacity: 25 }))
}

pub fn proposal(junctions: Junctions) -> Proposal {
  Proposal { service: service(junctions), reason: "Demand" }
}

pub fn application(applicant: Str, route_id: Str, junctions: Junctions) -> Application {
  Application { applicant, route: route_id, title: "A change", proposal: proposal(junctions) }
}

pub fn on_day(day: Int) -> Moment { Moment.epoch() + day * 24h }
