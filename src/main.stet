// The hearing service of a federation of jeepney associations. NOTES.md lists the rules that must
// always hold, and README.md says what checks each of them.

import cores
import settings
import system
import server/auth
import server/config
import server/http
import server/members
import server/saved_state
import ./api/accounts
import ./api/associations
import ./api/seats
import ./api/network
import ./api/routes
import ./api/impact
import ./api/cases
import ./api/association_lists
import ./api/answers
import ./api/complaints
import ./api/rulings
import ./state { clerk_role, database }
import ./terms

fn add_routes(edit router: http.Router<Text>) {
  accounts.add_routes(edit router)
  associations.add_routes(edit router)
  seats.add_routes(edit router)
  network.add_routes(edit router)
  router.health("/healthz", () => true)

  // These can measure a path against the whole register, or send megabytes. That takes a fraction
  // of a second when it's full, and a slow machine mustn't turn a ruling or a report away for it.
  // Only the work inside `database.read` may run past this limit, and encoding a response can't.
  router.with(http.Options { cpu: 5s }, group => {
    association_lists.add_routes(edit group)
    answers.add_routes(edit group)
    complaints.add_routes(edit group)
    routes.add_routes(edit group)
    cases.add_routes(edit group)
    rulings.add_routes(edit group)

    // Even that work may pass the limit only while its core is idle, unless its route is `slow`.
    // So this lets a report finish on a busy server too, behind other work. With `:cut` it can
    // lose its turn to another caller, so that one member's reports can't crowd out the rest.
    group.with(http.Options { slow: :cut }, reports => impact.add_routes(edit reports))
  })
}

fn sign_in(request: http.SignInRequest) -> auth.SignIn<Text> {
  members.identify_caller(request, database.members())
}

// Creates a clerk if the operator has set a new name. The same change makes every earlier clerk an
// ordinary member, so a crash can't leave both in office.
fn add_clerk() {
  members.add_admin_from_env_with(
    "CLERK_NAME",
    "CLERK_PASSWORD",
    database,
    clerk_role,
    (draft, clerk) => {
      for member in draft.tx.members.list().items {
        if member.role >= clerk_role and member.id != clerk.id {
          members.set_role(edit draft.tx, member.id, 0, members.allowed_by_app(), database)
        }
      }
    },
  )
}

pub fn main() {
  system.private_file_modes()  // so that this machine's other users can't read what it saves
  host = settings.host("HOST") else "127.0.0.1"
  port = settings.port("PORT") else 8080
  hearing_terms = terms.from_settings()
  http_config = http.Config { max_body: 65_536, logged_params: ["id"], staff_role: clerk_role }

  // Check the settings first, since opening the data may upgrade it, and that can't be undone.
  http_config.validate(host)
  with saved_state.Store = database.open(), settings.Given = settings.give(hearing_terms) {
    add_clerk()
    cores.each(config.core_count(port), _ => {
      http.serve(
        host,
        port,
        http_config,
        sign_in,
        http.coded_errors,
        add_routes,
        store: database.upkeep(),
      )
    })
  }
}
