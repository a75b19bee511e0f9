// A help desk service where an employee lets a technician act within part of their settings, and
// can then inspect and undo what was done. NOTES.md lists what must never happen.

import cores
import settings
import system
import server/auth
import server/config
import server/http
import server/members
import server/private_rows
import server/saved_state
import ./access { Role }
import ./loans
import ./routes/account_routes
import ./routes/loan_routes
import ./routes/receipt_routes
import ./routes/secret_routes
import ./routes/session_routes
import ./routes/setting_routes
import ./routes/ticket_routes
import ./state { database }
import ./upgrades

// These are the only ways to look inside an employee's rows. The first three have claims about who
// they let in, and the rules show nothing to anyone.
claim never uses private_rows.read_as except [
  access.owner_for,
  access.owner_in,
  loans.borrow,
  state.State.rules,
]

// A technician's Reader opens settings only in the three calls that add to the receipt.
claim never uses private_rows.Private.read except [
  access.Owner.entry,
  access.Owner.secrets,
  access.Owner.settings,
  loans.Loan.move,
  loans.Loan.read,
  loans.Loan.replace,
  state.State.rules,
]

fn add_routes(edit router: http.Router<Text>) {
  account_routes.add_routes(edit router)
  loan_routes.add_routes(edit router)
  receipt_routes.add_routes(edit router)
  secret_routes.add_routes(edit router)
  session_routes.add_routes(edit router)
  setting_routes.add_routes(edit router)
  ticket_routes.add_routes(edit router)
  router.health("/healthz", () => true)
}

fn sign_in(request: http.SignInRequest) -> auth.SignIn<Text> {
  members.identify_caller(request, database.members())
}

// HOSTS lists the names that the server answers to, and DATA is the folder for its data.
pub fn main() {
  system.private_file_modes()  // so that this machine's other users can't read what it saves
  host = settings.host("HOST") else "127.0.0.1"
  port = settings.port("PORT") else 8080
  head_admin = access.HeadAdmin { name: settings.text("ADMIN_NAME").map(name => "{name}") }

  http_config = http.Config {
    staff_role: Role.technician.rank,
    max_body: 65_536,
    logged_params: ["id"],  // The log shows each write's :id, so it mustn't be a secret.
  }

  // Check the settings first, since opening the data may upgrade it, and that can't be undone.
  http_config.validate(host)
  with saved_state.Store = database.open(), settings.Given = settings.give(head_admin) {
    members.add_admin_from_env("ADMIN_NAME", "ADMIN_PASSWORD", database, Role.admin.rank)
    upgrades.reserve_departures()
    cores.each(config.core_count(port), _ => {
      http.serve(
        host,
        port,
        http_config,
        sign_in,
        http.coded_errors,
        add_routes,
        store: database.upkeep(),
      )
    })
  }
}
