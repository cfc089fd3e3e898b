// Schools for a Growing Town: a planning game that a building committee plays over HTTP.
// NOTES.md lists the rules that must always hold.

import cores
import settings
import system
import server/auth
import server/config
import server/http
import server/members
import server/saved_state
import ./access { SignUpPolicy }
import ./accounts
import ./games
import ./map_page
import ./plans
import ./privacy
import ./repairs
import ./reports
import ./state { database, State }
import ./towns
import ./trials
import ./years

fn add_routes(edit router: http.Router<Text>) {
  accounts.add_routes(edit router)
  games.add_routes(edit router)
  towns.add_routes(edit router)
  map_page.add_routes(edit router)
  plans.add_routes(edit router)
  trials.add_routes(edit router)
  years.add_routes(edit router)
  reports.add_routes(edit router)
  repairs.add_background_task(edit router)
  router.health("/healthz", () => true)
}

fn sign_in(request: http.SignInRequest) -> auth.SignIn<Text> {
  members.identify_caller(request, database.members())
}

// HOSTS lists the names that the server answers to, and DATA is the folder for its data. If
// SIGNUP_CODE is set, signing up needs it.
fn main() {
  system.private_file_modes()  // so that this machine's other users can't read what it saves
  host = settings.host("HOST") else "127.0.0.1"
  port = settings.port("PORT") else 8080
  sign_up = SignUpPolicy { code: settings.secret("SIGNUP_CODE") }

  http_config = http.Config {
    max_body: 65_536,
    logged_params: ["id"],  // The log shows each write's :id, so it mustn't be a secret.
  }

  // Check the settings first, since opening the data may upgrade it, and that can't be undone.
  http_config.validate(host)
  with saved_state.Store = database.open(), settings.Given = settings.give(sign_up) {
    repairs.forget_people_without_seats()
    cores.each(config.core_count(port), _ => {
      http.serve(
        host,
        port,
        http_config,
        sign_in,
        http.coded_errors,
        add_routes,
        store: database.upkeep(),
      )
    })
  }
}
