// A thermometer's fits, and that they follow its latest readings.
import json
import tasks
import server/scenarios { Reply, TestClient, kill, power_loss, start }
import ../main { with_server }
import ../model { Model }
import ../subranges { Subrange }
import ./helpers {
  Varied, Which, is_refused, log_in, model_thermometer, names_at, number_at, record,
  record_out_of_order, register, sign_up, subrange_table,
}

test "a new thermometer lacks every point of every subrange" with scenarios {
  with_server(() => {
    staff = log_in("admin")
    fits = staff.get("{register(staff, sign_up("ann"))}/fits")
    expect fits.int_at("revision") == 0
    expect names_at(fits, "subranges") == subrange_table.map(row => copy row.0)
    for (name, lowest, highest, points) in subrange_table {
      expect fits.json_at("subranges.{name}.lowest_kelvin") == lowest
      expect fits.json_at("subranges.{name}.highest_kelvin") == highest
      expect json.decode<List<Text>>(fits.json_at("subranges.{name}.missing")).join(" ") == points
    }
  })
}

// What `a` has to be in the subrange from water to gallium, to 1e-7.
fn gallium_coefficient(ratio: F64) -> F64 { (ratio - 1.11813889) / (ratio - 1.0) }

fn has_gallium_fit(fits: Reply, ratio: F64) -> Bool {
  a = number_at(fits, "subranges.water_gallium.coefficients.a")
  (a - gallium_coefficient(ratio)).abs() < 1e-7
}

test "a subrange is fitted once all of its points are measured" with scenarios {
  with_server(() => {
    (staff, ann) = (log_in("admin"), sign_up("ann"))
    path = register(staff, ann)
    _ = record(staff, path, "gallium", "1.11812")
    before = ann.client.get("{path}/fits")
    expect before.json_at("subranges.water_gallium")
      == `{"status":"incomplete","lowest_kelvin":273.16000,"highest_kelvin":302.91460,"missing":["water"]}`

    _ = record(staff, path, "water", "1")
    record_out_of_order(staff, path)
    after = ann.client.get("{path}/fits")
    expect after.text_at("subranges.water_gallium.status") == "fitted"
      and has_gallium_fit(after, 1.11812)
    expect after.json_at("subranges.water_gallium.points.1")
      == `{"point":"gallium","ratio":1.11812}`
    expect after.text_at("subranges.neon_water.status") == "inconsistent"
    expect after.json_at("subranges.water_zinc.missing") == `["tin","zinc"]`
    expect number_at(after, "tolerance_kelvin") == 0.000_005
    expect after.header("cache-control") == "no-store"
  })
}

test "each subrange sends a made-up thermometer's coefficients and temperatures" with scenarios {
  subrange = each(Subrange.all)
  with_server(() => {
    (staff, thermometer) = (log_in("admin"), Model { subrange })
    path = model_thermometer(staff, thermometer)

    (fits, at) = (staff.get("{path}/fits"), "subranges.{subrange.name}.coefficients")
    wanted = model.typical_coefficients(subrange)
    expect names_at(fits, at) == wanted.map(((name, _)) => copy name)
    for (name, value) in wanted {
      expect (number_at(fits, "{at}.{name}") - value).abs() <= value.abs() * 1e-6
    }

    for sevenths in 0..=7 {
      kelvin = model.partway(subrange, sevenths, 7)
      found =
        staff.get("{path}/temperature?subrange={subrange.name}&ratio={thermometer.ratio(kelvin)}")
      expect found.text_at("subrange") == subrange.name and found.json_at("kelvin") == "{kelvin}"
    }
  })
}

test "fits are the same each time they're looked at, until there's a new reading" with scenarios {
  with_server(() => {
    (staff, ann) = (log_in("admin"), sign_up("ann"))
    (path, other) = (register(staff, ann), register(staff, ann))
    for (thermometer, ratio) in [(path, "1.11812"), (other, "1.11809")] {
      _ = record(staff, thermometer, "water", "1")
      _ = record(staff, thermometer, "gallium", ratio)
    }

    first = staff.get("{path}/fits")
    expect ann.client.get("{path}/fits").body == first.body
    expect has_gallium_fit(staff.get("{other}/fits"), 1.11809)

    for i, ratio in [1.11811, 1.11811, 1.11812] {
      _ = record(staff, path, "gallium", "{ratio}")
      fits = ann.client.get("{path}/fits")
      expect fits.int_at("revision") == 3 + i and has_gallium_fit(fits, ratio)
    }

    last = staff.get("{path}/fits")
    kill()
    start([])
    expect staff.get("{path}/fits").body == last.body
  })
}

test "technicians who record at the same time never see a fit from before their own reading"
    with scenarios {
  with_server(() => {
    staff = log_in("admin")
    path = register(staff, sign_up("ann"))
    _ = record(staff, path, "water", "1")
    seen = simulate(only: [], () => tasks.map_index(3, i => {
      _ = staff.get("{path}/fits")
      revision = record(staff, path, "gallium", "1.1181{i}").int_at("revision")
      (revision, staff.get("{path}/fits"))
    }))

    history = staff.get("{path}/readings")
    for (recorded, fits) in seen {
      revision = fits.int_at("revision")
      expect revision >= recorded
      expect has_gallium_fit(fits, number_at(history, "items.{revision - 1}.ratio"))
    }
  })
}

// With few points and ratios, a history often goes back to an earlier one, whose fit was cached.
type Nudge = Int where 0 <= it <= 2

type Step = measure(Which, Varied, Nudge) | withdraw(Which, Varied) | restart

type Steps = List<Step> where it.size <= 20

// What a thermometer's history comes to. Its first reading is at the water point.
data Latest { path: Text, revision: Int = 1, ratios: Map<Varied, Text> = Map() }

fn expect_latest(client: TestClient, latest: Latest) {
  fits = client.get("{latest.path}/fits")
  expect fits.int_at("revision") == latest.revision

  conversion = "{latest.path}/temperature?subrange=mercury_gallium&ratio="
  missing = Varied.all.filter(point => not latest.ratios.has(point)).map(point => point.name)
  if not missing.is_empty() {
    expect fits.json_at("subranges.mercury_gallium.missing") == json.encode(missing)
    expect is_refused(client.get("{conversion}1"), 422, "incomplete")
    return
  }

  (mercury, gallium) = (latest.ratios[:mercury], latest.ratios[:gallium])
  expect fits.json_at("subranges.mercury_gallium.points.0.ratio") == mercury
  expect fits.json_at("subranges.mercury_gallium.points.2.ratio") == gallium
  expect client.get("{conversion}{mercury}").json_at("kelvin") == "234.31560"
  expect client.get("{conversion}{gallium}").json_at("kelvin") == "302.91460"
}

test "after any history, fits and conversions rest on the latest readings" (steps: Steps)
    with scenarios {
  set_time_limit(2m)
  with_server(() => {
    (staff, ann) = (log_in("admin"), sign_up("ann"))
    var model = Which.all.map(_ => Latest { path: register(staff, ann) })
    for latest in model { _ = record(staff, latest.path, "water", "1") }

    // Starting with a fit makes it likely that there's one to go stale.
    start_fitted: List<Step> = [:measure(:first, :mercury, 0), :measure(:first, :gallium, 0)]
    for step in start_fitted + steps {
      match step {
        :measure(which, point, nudge) => {
          edit latest = model[Int(which)]
          ratio = if point is :mercury { "0.8441{nudge + 6}" } else { "1.1181{nudge + 1}" }
          expect record(staff, latest.path, point.name, ratio).status() == 201
          latest.ratios[point] = ratio
          latest.revision += 1
        }
        :withdraw(which, point) => {
          edit latest = model[Int(which)]
          expect staff.delete("{latest.path}/points/{point.name}").status() == 200
          _ = latest.ratios.swap_remove(point)
          latest.revision += 1
        }
        :restart => {
          power_loss()
          start([])
        }
      }

      for latest in model { expect_latest(ann.client, latest) }
    }
  })
}

test "a long history buries no point, and is listed in full" with scenarios {
  with_server(() => {
    staff = log_in("admin")
    path = register(staff, sign_up("ann"))
    _ = record(staff, path, "water", "1")
    _ = record(staff, path, "mercury", "0.84417")
    for revision in 3..=300 { _ = record(staff, path, "gallium", "1.118{revision}1") }

    ratios = Map.of_pairs([(Varied.mercury, Text("0.84417")), (Varied.gallium, Text("1.1183001"))])
    expect_latest(staff, Latest { path, revision: 300, ratios })

    first = staff.get("{path}/readings?limit=200")
    rest = staff.get("{path}/readings?limit=200&from={first.text_at("next")}")
    for i in 0..200 { expect first.int_at("items.{i}.revision") == i + 1 }
    for i in 0..100 { expect rest.int_at("items.{i}.revision") == i + 201 }
    expect rest.int_at("items.size") == 100 and rest.json_at("next") == "null"
  })
}
