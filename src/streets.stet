// The street network, which is junctions joined by one-way roads.
import ./names { Name }

// The federation numbers its junctions. Fifteen digits is what any JSON reader keeps exact.
pub type Junction = Int where 0 <= it <= 999_999_999_999_999

pub type Metres = Int where 1 <= it <= 100_000

// One direction of a stretch of street. A two-way street is two roads.
pub data Road { from: Junction, to: Junction }
pub Road is Ordered

pub fn Road.reversed(self) -> Road { Road { from: @to, to: @from } }

pub type Capacity = Int where 1 <= it <= 1_000_000

// A stop is known by its junction, and every route through that junction calls at it. `capacity` is
// how many vehicles those routes can have between them before the stop is crowded.
pub data Stop { name: Name, neighborhood: Name, capacity: Capacity }
