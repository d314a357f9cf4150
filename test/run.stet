// Runs the built server on real sockets and files: a thermometer that's measured at every point,
// the largest certificate, a kill, the largest run and table, and the limits on certificates.
import exec
import json { Json }
import settings
import unix
import web

data Login is Json { name: Text, password: Text }
data Session is Json { token: Text }
data Saved is Json { id: Text }
data Reading is Json { point: Text, ratio: F64 }
data Temperature is Json { revision: Int, kelvin: F64 }
data Item is Json { kelvin: F64 }
data Run is Json { items: List<Item> }
data Row is Json { kelvin: F64, ratio: F64, ohms: F64 }
data Table is Json { rows: List<Row> }

const largest_certificate = 100 << 20
const longest_run = 10_000
const longest_table = 10_000
const largest_total = 1 << 30
const admin = Login { name: "admin", password: "a long password" }

// Each point's name, a thermometer's ratio there, and its temperature.
const points: List<(Text, F64, F64)> = [
  ("hydrogen", 0.00139983, 13.8033),
  ("hydrogen_17k", 0.00250598, 17.035),
  ("hydrogen_20k", 0.00444447, 20.27),
  ("neon", 0.00865797, 24.5561),
  ("oxygen", 0.09190878, 54.3584),
  ("argon", 0.21602442, 83.8058),
  ("mercury", 0.84417484, 234.3156),
  ("water", 1.0, 273.16),
  ("gallium", 1.11811408, 302.9146),
  ("indium", 1.60967379, 429.7485),
  ("tin", 1.89261019, 505.078),
  ("zinc", 2.56858783, 692.677),
  ("aluminum", 3.37550964, 933.473),
  ("silver", 4.28573038, 1234.93),
]

// Starts the server, and waits until it says that it's ready.
fn start() -> exec.Child {
  program = settings.program("PROGRAM") else panic("PROGRAM isn't set")
  options = exec.Start {
    output: :pipe,
    error: :inherit,
    env: [
      exec.Variable { name: "ADMIN_NAME", value: admin.name },
      exec.Variable { name: "ADMIN_PASSWORD", value: admin.password },
    ],
    overrides: exec.any_environment(),
  }

  :started(server) = exec.start(program, options) else panic("the server didn't start")
  if Exec.stream(server, :output)?.next() is none { panic("the server didn't start") }
  server
}

// The run goes round the fixed points, with enough digits in each to fill most of its 1 MiB.
fn try_longest_run(api: web.Client, id: Str) {
  // Dividing by a power of two gives each point's ratio back exactly.
  _ = api.post("/thermometers/{id}/readings", :json(`{"point":"water","ohms":32}`))
  ohms = List.filled_by(longest_run, i => (points[i % points.size].1 * 32.0).to_fixed(99))
  body = "\{\"ohms\":[{ohms.join(",")}]}".pad_end(1 << 20)
  run = api.post_json<Run>("/thermometers/{id}/temperatures", body)
  if run.items != List.filled_by(longest_run, i => Item { kelvin: points[i % points.size].2 }) {
    panic("the run didn't give each point's temperature")
  }
}

// This subrange has the most terms, and so takes longest. The table begins at the hydrogen point.
fn try_longest_table(api: web.Client, id: Str) {
  Table { rows } = api.get_json<Table>(
    "/thermometers/{id}/table?subrange=hydrogen_water&from_celsius=-259.3467&to_celsius=-9.35&step=0.025"
  )

  (_, ratio, kelvin) = points[0]
  if rows.size != longest_table or rows[0] != Row { kelvin, ratio, ohms: ratio * 32.0 } {
    panic("the table didn't have its rows")
  }

  ratios = json.object().put("ratios", rows.map(row => row.ratio)).put("subrange", "hydrogen_water")
  run = api.post_json<Run>("/thermometers/{id}/temperatures", ratios.finish())
  if run.items != rows.map(row => Item { kelvin: row.kelvin }) {
    panic("the table's ratios didn't convert back to its temperatures")
  }
}

// Fails the script unless an attempt to attach these bytes gets this status.
fn attach(api: web.Client, id: Str, bytes: [u8], status: Int) {
  request = web.Request { method: "POST", body: :bytes("application/pdf", bytes) }
  :response(response) = api.send("/thermometers/{id}/certificates?name=more.pdf", request)
    else panic("{bytes.size} bytes got no response")
  if response.status != status {
    panic("{bytes.size} bytes got {response.status}, not {status}")
  }
}

// The thermometer has just this one certificate, which is `scan`.
fn try_limits(api: web.Client, id: Str, certificate: Str, scan: [u8]) {
  attach(api, id, List.filled(largest_certificate + 1, u8(0)), 413)

  var room = largest_total - scan.size
  while room >= scan.size {
    attach(api, id, scan, 201)
    room -= scan.size
  }

  attach(api, id, scan[..room + 1], 403)
  attach(api, id, scan[..room], 201)
  attach(api, id, scan[..1], 403)

  // Each thermometer has its own total, and removing a certificate makes room.
  attach(api, api.post_json<Saved>("/thermometers", `{"serial":"S-2"}`).id, scan[..1], 201)
  _ = api.request("/thermometers/{id}/certificates/{certificate}", web.Request { method: "DELETE" })
  attach(api, id, scan, 201)
  attach(api, id, scan[..1], 403)
}

fn main() {
  url = settings.url("URL") else panic("URL isn't set")
  var api = web.Client { site: web.site(url), timeout: 2m }, server = start()
  api.auth =
    web.bearer_from_secret(copy api.post_json<Session>("/login", json.encode(admin)).token, url)

  id = api.post_json<Saved>("/thermometers", `{"serial":"S-1"}`).id
  for (point, ratio, _) in points {
    _ = api.post("/thermometers/{id}/readings", :json(json.encode(Reading { point, ratio })))
  }

  scan = List.filled_by(largest_certificate, i => u8(i % 251))
  attached =
    api.post("/thermometers/{id}/certificates?name=scan.pdf", :bytes("application/pdf", scan))
  certificate = json.decode<Saved>(attached.body).id

  _ = exec.stop(server, :kill, 0s)
  server = start()

  for (point, ratio, kelvin) in points {
    found = api.get_json<Temperature>("/thermometers/{id}/temperature?ratio={ratio.to_fixed(8)}")
    if found != Temperature { revision: points.size, kelvin } {
      panic("{point} gave {found.kelvin}")
    }
  }

  try_longest_run(api, id)
  try_longest_table(api, id)

  download = api.request("/thermometers/{id}/certificates/{certificate}", web.Request {
    max_body: largest_certificate,
  })

  if download.body != scan { panic("the certificate has changed") }

  try_limits(api, id, certificate, scan)

  // On Windows, :term is a kill.
  stopped = exec.stop(server, :term, 10s)
  if stopped is not :exited(0) and Process.system() is not :windows {
    panic("the server didn't stop cleanly")
  }
}
