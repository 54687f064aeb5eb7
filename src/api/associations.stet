// The drivers' associations that make up the federation.
import error
import json { Json }
import server/http { Created, Reply, Request, Response, SignedIn, Staff }
import server/verbs { Verbs }
import /src/names { Name }
import /src/state { Association, database }

pub fn add_routes(edit router: http.Router<Text>) {
  router.read("GET /associations", list)
  router.write("POST /associations", create)
}

data AssociationView is Json { id: Text, name: Text }
data AssociationList is Json { associations: List<AssociationView> }

fn list(_: SignedIn<Text>, request: Request) -> AssociationList {
  rows = database.read(request, state => state.associations.all().to_list())
  AssociationList { associations: rows.map(((id, row)) => AssociationView { id, name: row.name }) }
}

data NewAssociation is Json { name: Name }

fn create(clerk: Staff<Text>, request: Request, new: NewAssociation) -> Response {
  database.write(request, clerk, (state, tx) => {
    (id, association) = (tx.new_id(), Association { name: new.name })
    if state.associations.has_conflict(id, association) {
      fail error.conflict("another association has that name", code: "name_taken")
    }

    state.associations.insert(id, association)
    Created(AssociationView { id, name: new.name }).respond()
  })
}
