// The clerk says who sits on the panel, and who speaks for each association.
import error
import json { Json }
import server/http { Request, Response, SignedIn, Staff }
import server/verbs { Verbs }
import /src/state { Seat, database }

pub fn add_routes(edit router: http.Router<Text>) {
  router.read("GET /seats", list)
  router.write("PUT /seats/:id", give)
  router.write("DELETE /seats/:id", take_away)
}

type Role = panel | representative

data SeatView is Json { member: Text, name: Text?, role: Role, association: Text? }
data SeatList is Json { seats: List<SeatView> }

fn view(member: Str, name: Text?, seat: Seat) -> SeatView {
  match seat {
    :panel => SeatView { member, name, role: :panel, association: none }
    :representative(association) => SeatView { member, name, role: :representative, association }
  }
}

fn list(_: SignedIn<Text>, request: Request) -> SeatList {
  seats = database.read(request, state => state.seats.all().to_list())
  members = database.members()
  SeatList { seats: seats.map(((id, seat)) => view(id, members.get(id)?.name, seat)) }
}

data NewSeat is Json { role: Role, association: Text? }

fn NewSeat.seat(self) -> Seat {
  match (@role, @association) {
    (:panel, none) => :panel
    (:representative, some(association)) => :representative(association)
    else => fail error.bad_request("a representative needs an association, and a panelist has none")
  }
}

fn give(clerk: Staff<Text>, request: Request, id: Str, new: NewSeat) -> Response {
  seat = new.seat()
  database.write(request, clerk, (state, tx) => {
    member = error.found(tx.members.get(id))
    if seat is :representative(association) { state.check_association(association) }
    state.seats.put(id, seat)
    http.json_of(200, view(id, member.name, seat))
  })
}

fn take_away(clerk: Staff<Text>, request: Request, id: Str) -> Response {
  database.write(request, clerk, (state, _) => {
    if not state.seats.has(id) { fail error.not_found() }
    state.seats.remove(id)
    http.empty(204)
  })
}
