// An HTTP service that compares measured tunnel cross-sections with the design, and prices the
// excess excavation. NOTES.md lists the rules that must always hold, and README.md what checks
// each.
//
// - plane, outline, region, areas and assessment judge one section.
// - pricing and coverage work out volumes and amounts, and which survey each length is paid by.
//   billing works out a certificate's sums.
// - state has the stored data and its rules, and access says who may do what. layout finds the
//   design, surveying makes and stores surveys, and omissions finds what one may not leave out.
//   statement lists what's paid, and certification what's still to be billed.
// - invariants, books and worth say what's always true of the stored data, and changes what's true
//   of each change to it.
// - paging, queries and ranges are shared by the routes, which are the rest.

import cores
import settings
import system
import server/auth
import server/config
import server/http
import server/members
import server/private_rows
import server/saved_state
import server/saved_state_disk
import ./access
import ./accounts
import ./certificate_routes
import ./design_routes
import ./queries
import ./section_routes
import ./state { admin_role, database }
import ./statement_routes
import ./survey_routes
import ./tunnel_routes

// A tunnel's rows can only be read for a member of its team, and by the rules. That takes this
// claim and those in src/access.stet.
claim never uses private_rows.read_as except [access.viewer, access.writer, state.State.rules]

fn add_routes(edit router: http.Router<Text>) {
  accounts.add_routes(edit router)
  tunnel_routes.add_routes(edit router)
  design_routes.add_routes(edit router)
  section_routes.add_routes(edit router)
  survey_routes.add_routes(edit router)
  statement_routes.add_routes(edit router)
  certificate_routes.add_routes(edit router)
  router.health("/healthz", () => true)
}

fn sign_in(request: http.SignInRequest) -> auth.SignIn<Text> {
  members.identify_caller(request, database.members())
}

// HOSTS lists the names that the server answers to, and DATA is the folder for its data.
fn main() {
  system.private_file_modes()  // so that this machine's other users can't read what it saves
  host = settings.host("HOST") else "127.0.0.1"
  port = settings.port("PORT") else 8080
  http_config = http.Config { max_body: 65_536, staff_role: admin_role }

  // Check the settings first, since opening the data may upgrade it, and that can't be undone.
  http_config.validate(host)
  with saved_state.Store = saved_state_disk.open(database) {
    members.add_admin_from_env("ADMIN_NAME", "ADMIN_PASSWORD", database, admin_role)
    cores.each(config.core_count(port), _ => {
      http.serve(
        host,
        port,
        http_config,
        sign_in,
        http.coded_errors,
        add_routes,
        store: database.upkeep(),
        order: queries.RefusedFirst {},
      )
    })
  }
}
