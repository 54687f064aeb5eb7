// The jeepney routes on the federation's register.
import ./names { Name }
import ./paths { Path }

pub type Vehicles = Int where 1 <= it <= 10_000

// What runs on a route, or is proposed to. The path is shared, since every assessment lists them
// all.
pub data Service { path: Frozen<Path>, vehicles: Vehicles }

pub data Route { association: Text, name: Name, service: Service }
