// Starts the real server on a simulated network, disk and clock, for the scenes in src/scenes/.
import json
import server/http { Request, Response, Staff }
import server/private_rows { Private }
import server/scenarios { anonymous, start }
import server/verbs { Verbs }
import ./its90
import ./resistance { Ohms }
import ./state { Reading }

const admin_settings: [Str] = ["ADMIN_NAME=admin", "ADMIN_PASSWORD=admin password"]

pub fn with_server(scene: fn()) { scenarios.run(main, settings: admin_settings, scene) }

test "anyone may ask whether the server is ready" with scenarios {
  with_server(() => {
    reply = anonymous().get("/healthz")
    expect reply.status() == 200 and reply.body == "ok"
  })
}

pub type Release = current | earlier

// The same, for a scene that goes back to an earlier release. It begins on the current one.
pub fn with_releases(scene: fn()) { scenarios.run(either_main, settings: admin_settings, scene) }

pub fn start_release(release: Release) { start(["RELEASE={release.name}"]) }

pub fn start_with_admin(name: Str, release: Release = :current) {
  start(["ADMIN_NAME={name}", "ADMIN_PASSWORD={name} password", "RELEASE={release.name}"])
}

fn either_main() -> u8 {
  if Env.get("RELEASE") != Release.earlier.name { return main() }
  earlier_main() catch _ { return 1 }
  0
}

// This stands for any earlier release, by leaving the data that one of them could. Its one route
// saves a reading without checking its ratio or its divisor, and it dismisses no admin.
fn earlier_main() {
  with saved_state.Store = database.open() {
    members.add_admin_from_env("ADMIN_NAME", "ADMIN_PASSWORD", database, role: Role.admin.level)
    http.serve(
      "127.0.0.1",
      8090,
      http.Config { staff_role: Role.technician.level },
      sign_in,
      http.coded_errors,
      router => router.write("POST /thermometers/:id/readings", record_unchecked),
      store: database.upkeep(),
    )
  }
}

data Unchecked is json.Json {
  point: its90.Point,
  ratio: its90.Ratio,
  ohms: Ohms?,
  water_ohms: Ohms?,
}

fn record_unchecked(caller: Staff<Text>, request: Request, id: Str, sent: Unchecked) -> Response {
  database.write(request, caller, (state, tx) => {
    reading = Reading {
      point: sent.point,
      ratio: sent.ratio,
      ohms: sent.ohms,
      water_ohms: sent.water_ohms,
      recorded_by: tx.user_id,
      recorded_at: tx.now,
    }

    state.readings.insert((id, state.revision(id) + 1), Private(id, reading))
    http.empty(201)
  })
}
