// A video archive that traces finished programs back to the recordings that they were cut from.
// NOTES.md lists the rules that must always hold, and README.md says what checks each of them.

import cores
import settings
import system
import server/auth
import server/config
import server/http
import server/members
import server/saved_state
import ./access { Role }
import ./accounts
import ./catalog
import ./checking
import ./curation
import ./dubs
import ./frame_lists
import ./parts
import ./passages
import ./playback
import ./preservation
import ./pulls
import ./reports
import ./state { database }
import ./uploads
import ./videos

// For routes that compare a file with the whole archive. The time limit includes a download.
const comparing = http.Options { memory: 2 << 30, cpu: 60s, time_limit: 48h }

fn add_routes(edit router: http.Router<Text>) {
  // Every route needs a sign-in, but for these two.
  claim before http.Router.adds(_, route, _) {
    route.entry is :credential | :staff
      or route.text == "POST /login"
      or route.text == "GET /healthz"
  }

  accounts.add_routes(edit router)
  catalog.add_routes(edit router)
  uploads.add_routes(edit router)
  frame_lists.add_routes(edit router)
  dubs.add_routes(edit router)
  checking.add_routes(edit router)
  playback.add_routes(edit router)
  curation.add_routes(edit router)

  router.with(comparing, group => {
    reports.add_routes(edit group)
    passages.add_routes(edit group)
    pulls.add_routes(edit group)
    preservation.add_routes(edit group)
  })

  router.health("/healthz", () => true)
}

fn sign_in(request: http.SignInRequest) -> auth.SignIn<Text> {
  members.identify_caller(request, database.members())
}

fn main() {
  system.private_file_modes()  // so that this machine's other users can't read what it saves
  host = settings.host("HOST") else "127.0.0.1"
  port = settings.port("PORT") else 8080
  http_config = http.Config {
    max_body: 65_536,
    staff_role: Role.admin.level,
    logged_params: ["id"],
  }

  // Check the settings first, since opening the data may upgrade it, and that can't be undone.
  http_config.validate(host)
  with saved_state.Store = database.open() {
    members.add_admin_from_env("ADMIN_NAME", "ADMIN_PASSWORD", database, role: Role.admin.level)
    videos.prepare()
    parts.settle_leftovers()
    cores.each(config.core_count(port), _ => {
      http.serve(
        host,
        port,
        http_config,
        sign_in,
        http.coded_errors,
        add_routes,
        store: database.upkeep(),
      )
    })
  }
}
