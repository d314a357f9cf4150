// What the scenes in this folder share: people, thermometers, requests and ways to read a reply.
// src/main.tests starts their server.
import json
import server/scenarios { Reply, TestClient, anonymous, as_user }
import ../its90 { Point, Ratio }
import ../model { Model }

// People

pub data Person { id: Text, token: Text, client: TestClient }

pub fn enter(path: Str, name: Str) -> Person {
  reply = anonymous().post(path, "name={name}&password={name}+password", :form)
  Person {
    id: reply.text_at("id"),
    token: reply.text_at("token"),
    client: as_user(name).with_login(reply),
  }
}

pub fn sign_up(name: Str) -> Person { enter("/join", name) }

pub fn log_in(name: Str) -> TestClient { enter("/login", name).client }

pub fn set_role(client: TestClient, id: Str, role: Str) -> Reply {
  client.put("/members/{id}/role", json.object().put("role", role).finish())
}

// Signs up a new member, and makes them a technician.
pub fn appoint(admin: TestClient, name: Str) -> Person {
  person = sign_up(name)
  expect set_role(admin, person.id, "technician").status() == 204
  person
}

// Thermometers and their readings

pub fn details(serial: Str, customer: Str) -> Text {
  json.object().put("serial", serial).put("customer", customer).finish()
}

// Returns the new thermometer's path.
pub fn register(staff: TestClient, customer: Person, serial: Str = "S-1") -> Text {
  id = staff.post("/thermometers", details(serial, customer.id)).text_at("id")
  "/thermometers/{id}"
}

pub fn record(staff: TestClient, path: Str, point: Str, ratio: Str) -> Reply {
  staff.post("{path}/readings", "\{\"point\":\"{point}\",\"ratio\":{ratio}}")
}

// `more` is any other members of the body, each after a comma.
pub fn record_ohms(staff: TestClient, path: Str, point: Str, ohms: Str, more: Str = "") -> Reply {
  staff.post("{path}/readings", "\{\"point\":\"{point}\",\"ohms\":{ohms}{more}}")
}

pub fn record_ratios(staff: TestClient, path: Str, ratios: Map<Point, Ratio>) {
  for point, ratio in ratios {
    expect record(staff, path, point.name, "{ratio}").status() == 201
  }
}

// Each of these is plausible, but hydrogen's is above neon's, so `neon_water` is inconsistent.
pub fn record_out_of_order(staff: TestClient, path: Str) {
  for (point, ratio) in [
    ("hydrogen", "0.014"),
    ("neon", "0.00866"),
    ("oxygen", "0.09191"),
    ("argon", "0.21602"),
    ("mercury", "0.84417"),
  ] {
    expect record(staff, path, point, ratio).status() == 201
  }
}

// Registers a thermometer with a fit from water to zinc, and returns its path.
pub fn zinc_thermometer(staff: TestClient, customer: Person) -> Text {
  path = register(staff, customer)
  for (point, ratio) in [("water", "1"), ("tin", "1.8926"), ("zinc", "2.5686")] {
    expect record(staff, path, point, ratio).status() == 201
  }

  path
}

// This is `zinc_thermometer`, recorded in ohms.
pub fn ohms_thermometer(staff: TestClient, customer: Person) -> Text {
  path = register(staff, customer)
  for (point, ohms) in [("water", "25.5"), ("tin", "48.2613"), ("zinc", "65.4993")] {
    expect record_ohms(staff, path, point, ohms).status() == 201
  }

  path
}

// Registers a made-up thermometer, measured at its subrange's points, and returns its path.
pub fn model_thermometer(staff: TestClient, thermometer: Model) -> Text {
  path = register(staff, sign_up("ann"))
  record_ratios(staff, path, thermometer.ratios())
  path
}

// Other requests

pub fn run(client: TestClient, path: Str, body: Str) -> Reply {
  client.post("{path}/temperatures", body)
}

pub fn table_query(from: Str, to: Str, step: Str, subrange: Str = "water_zinc") -> Text {
  "subrange={subrange}&from_celsius={from}&to_celsius={to}&step={step}"
}

pub fn get_table(
  client: TestClient,
  path: Str,
  from: Str,
  to: Str,
  step: Str,
  subrange: Str = "water_zinc",
) -> Reply {
  client.get("{path}/table?{table_query(from, to, step, subrange)}")
}

pub const scan: [u8] = ['%', 'P', 'D', 'F', 0, 255, 13, 10, 200]

pub fn attach(staff: TestClient, path: Str, name: Str = "scan.pdf", bytes: [u8] = scan) -> Reply {
  staff.with_header("content-type", "application/pdf")
    .call_with_bytes("POST", "{path}/certificates?name={name}", bytes)
}

// Reading replies

pub fn is_refused(reply: Reply, status: Int, code: Str) -> Bool {
  reply.status() == status and reply.text_at("error") == code
}

// An empty name, as in `?=1`, leaves the reply no field to give.
pub fn refuses_name(reply: Reply, name: Str) -> Bool {
  is_refused(reply, 400, "unknown_name")
    and json.parse(reply.body).at("field").opt_text() == if name == "" { none } else { some(name) }
}

pub fn number_at(reply: Reply, path: Str) -> F64 {
  reply.json_at(path).to_float() else panic("{path} isn't a number")
}

pub fn names_at(reply: Reply, path: Str) -> List<Text> {
  json.decode<Map<Text, json.RawJson>>(reply.json_at(path)).keys()
}

// Returns a reading's ratio to nine decimals, its ohms, and what they were divided by.
pub fn shown(reply: Reply, at: Str = "") -> Text {
  ratio = number_at(reply, "{at}ratio").to_fixed(9)
  "{ratio} {reply.json_at("{at}ohms")} {reply.json_at("{at}water_ohms")}"
}

// Returns the revision, the subrange and the temperature.
pub fn converted(client: TestClient, path: Str, ratio: Str) -> Text {
  reply = client.get("{path}/temperature?ratio={ratio}")
  "{reply.int_at("revision")} {reply.text_at("subrange")} {reply.json_at("kelvin")}"
}

// Returns the temperature, and what the ohms were divided by.
pub fn converted_ohms(client: TestClient, path: Str, query: Str) -> Text {
  reply = client.get("{path}/temperature?ohms={query}")
  "{reply.json_at("kelvin")} {reply.json_at("water_ohms")}"
}

// Returns each item's error, or else its temperature and subrange.
pub fn items_of(reply: Reply) -> List<Text> {
  json.parse(reply.body).at("items").list(f: item => {
    item.at("error").opt_text() else "{item.at("kelvin").json()} {item.at("subrange").text()}"
  })
}

// Returns one field of each row, to this many decimals.
pub fn column(reply: Reply, name: Str, places: Int) -> Text {
  json.parse(reply.body).at("rows").list(f: row => row.at(name).float().to_fixed(places)).join(" ")
}

// Returns the revision, the ratio and the ohms.
pub fn at_100_celsius(client: TestClient, path: Str) -> Text {
  reply = get_table(client, path, "100", "100", "1")
  "{reply.int_at("revision")} {column(reply, "ratio", 7)} {column(reply, "ohms", 5)}"
}

// Returns the points that a subrange lacks.
pub fn missing_from(client: TestClient, path: Str, subrange: Str = "water_zinc") -> Text {
  fit = json.parse(client.get("{path}/fits").json_at("subranges.{subrange}"))
  if fit.at("status").text() != "incomplete" { return "" }
  fit.at("missing").list(f: point => point.text()).join(" ")
}

// Samples

// This is README.md's table. The claims take the code's word for a subrange's ends and points.
pub const subrange_table: List<(Text, Text, Text, Text)> = [
  ("water_gallium", "273.16000", "302.91460", "water gallium"),
  ("mercury_gallium", "234.31560", "302.91460", "mercury water gallium"),
  ("water_indium", "273.16000", "429.74850", "water indium"),
  ("argon_water", "83.80580", "273.16000", "argon mercury water"),
  ("oxygen_water", "54.35840", "273.16000", "oxygen argon mercury water"),
  ("water_tin", "273.16000", "505.07800", "water indium tin"),
  ("neon_water", "24.55610", "273.16000", "hydrogen neon oxygen argon mercury water"),
  (
    "hydrogen_water",
    "13.80330",
    "273.16000",
    "hydrogen hydrogen_17k hydrogen_20k neon oxygen argon mercury water",
  ),
  ("water_zinc", "273.16000", "692.67700", "water tin zinc"),
  ("water_aluminum", "273.16000", "933.47300", "water tin zinc aluminum"),
  ("water_silver", "273.16000", "1234.93000", "water tin zinc aluminum silver"),
]

// A generated history has few thermometers, certificates and points, so its steps often name the
// same one.
pub type Which = first | second

pub type Varied = mercury | gallium
