// Starts the built server on data that the first release saved, in first_release/.
//
// It has README.md's example, with the street 2-4 and Sampaloc's route 1-2-4-2-1. The member tondo
// filed a case, and Sampaloc's ana objected. Then tondo revised it, and Sampaloc's ben consented.
import io
import json { Json }
import ./harness { Member, Saved, enter, start, stop }
import ./requests { consent, renewal, seat, seat_on_panel, striking_off }

const saved_files: [(Str, [u8])] = embed "first_release/"

data Cases is Json { cases: List<Saved> }
data Route { id: Text, association: Text }
data Routes is Json { routes: List<Route> }
data Answer { stance: Text }
data Notice { association: Text, served_at: Text, closes_at: Text, answer: Answer }
data Revision is Json { notices: List<Notice> }

fn notice_of(reader: Member, case: Str, revision: Int) -> Notice {
  reader.api.get_json<Revision>("/cases/{case}/revisions/{revision}").notices[0]
}

fn main() {
  io.make_folders("data")
  for (name, bytes) in saved_files { io.save("data/{name}", bytes) }
  server = start()
  panel = enter("/login", "panel")
  case = panel.api.get_json<Cases>("/cases").cases[0].id

  for (number, stance) in [(1, "object"), (2, "consent")] {
    notice = notice_of(panel, case, number)
    if notice.served_at != "2027-01-09T05:44:13.994Z"
        or notice.closes_at != "2027-01-24T05:44:13.994Z"
        or notice.answer.stance != stance {
      panic("a notice doesn't read as it did")
    }
  }

  // Ben is still a party once his answer has been replaced, and so is Ana, whose answer stands.
  sampaloc = notice_of(panel, case, 2).association
  panel.send(renewal(case, sampaloc, 2))
  (clerk, newcomer) = (enter("/login", "clerk"), enter("/join", "carlo"))
  seat(clerk, newcomer, sampaloc)
  newcomer.send(consent(case, 2))
  for name in ["ana", "ben"] {
    party = enter("/login", name)
    seat_on_panel(clerk, party)
    if party.try_send(renewal(case, sampaloc, 2)).status != 403 {
      panic("a party whom the record names wasn't refused")
    }
  }

  // Sampaloc's route can be struck off, while Tondo's has its case.
  for route in clerk.api.get_json<Routes>("/routes").routes {
    status = clerk.try_send(striking_off(route.id)).status
    if status != if route.association == sampaloc { 204 } else { 409 } {
      panic("striking off a saved route got {status}")
    }
  }

  if clerk.api.get_json<Routes>("/routes").routes.size != 1 { panic("just Tondo's should be left") }

  stop(server)
}
