// The jeepney routes on the federation's register.
import ./names { Name }
import ./paths { Path }

pub type Vehicles = Int where 1 <= it <= 10_000

// What runs on a route, or is proposed to. The path is shared, since every assessment lists them
// all.
pub data Service { path: Frozen<Path>, vehicles: Vehicles }

// A route on trial remembers the service that a reversal would bring back. A new route has none.
pub type Tenure = settled | on_trial(former: Service?)

pub data Route { association: Text, name: Name, service: Service, tenure: Tenure = :settled }

// The path that the route runs now, and any that it may go back to.
pub fn Route.paths_held(self) -> List<Frozen<Path>> {
  if @tenure is :on_trial(some(former)) { [@service.path, former.path] } else { [@service.path] }
}

// Returns a route on trial as it was before, or none if it was new.
pub fn Route.reversed(self) -> Route? {
  :on_trial(former) = @tenure else panic("only a route on trial is reversed")
  Route { ..self, service: try former, tenure: :settled }
}
