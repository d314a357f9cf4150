// The two 0.1% rules: which fresh water resistance is accepted, and which points still count.
import tasks
import server/scenarios { TestClient, kill, start }
import ../its90
import ../main { with_server }
import ../model
import ./helpers {
  at_100_celsius, converted, converted_ohms, get_table, is_refused, items_of, log_in, missing_from,
  ohms_thermometer, record, record_ohms, record_ratios, register, run, sign_up, subrange_table,
  zinc_thermometer,
}

test "a new water resistance has to be near the last, and changes no other reading" with scenarios {
  with_server(() => {
    staff = log_in("admin")
    path = ohms_thermometer(staff, sign_up("ann"))
    (readings, fits) = (staff.get("{path}/readings"), staff.get("{path}/fits"))
    for ohms in ["25.05", "25.5256", "25.4744"] {
      slip = record_ohms(staff, path, "water", ohms)
      expect is_refused(slip, 422, "implausible")
      expect slip.text_at("message")
        == "a plausible water resistance is within 0.1% of the present 25.5 ohms"
    }

    expect staff.get("{path}/fits").body == fits.body
    expect record_ohms(staff, path, "water", "25.5012").int_at("revision") == 4
    expect staff.get("{path}/readings").json_at("items.1") == readings.json_at("items.1")
    after = staff.get("{path}/fits")
    expect after.json_at("subranges") == fits.json_at("subranges")
    expect after.json_at("water_ohms") == "25.5012"

    withdrawn = staff.delete("{path}/points/water")
    expect withdrawn.json_at("ohms") == "null" and withdrawn.json_at("water_ohms") == "null"
    expect is_refused(record_ohms(staff, path, "tin", "48.2613"), 422, "no_water_resistance")
    expect record_ohms(staff, path, "water", "25.05").int_at("revision") == 6
    expect record(staff, path, "water", "1").status() == 201
    expect staff.get("{path}/fits").json_at("water_ohms") == "null"
  })
}

test "readings recorded at once are each checked against the water reading before them"
    with scenarios {
  with_server(() => {
    staff = log_in("admin")
    path = ohms_thermometer(staff, sign_up("ann"))

    // Each water reading is near 25.5, but they aren't near each other.
    sent = [("water", "25.52"), ("water", "25.48"), ("tin", "48.2613")]
    replies = simulate(only: [], () => {
      tasks.map_index(3, i => record_ohms(staff, path, sent[i].0, sent[i].1))
    })

    expect replies.map(reply => reply.status()).sorted() == [201, 201, 422]
    water = replies[if replies[0].status() == 201 { 0 } else { 1 }]
    expect replies[2].json_at("water_ohms")
      == if water.int_at("revision") == 4 { water.json_at("ohms") } else { "25.5" }
  })
}

test "after water with a ratio of 1, the last known water resistance checks and doesn't divide"
    with scenarios {
  with_server(() => {
    staff = log_in("admin")
    path = ohms_thermometer(staff, sign_up("ann"))
    expect record(staff, path, "water", "1").status() == 201
    slip = "{path}/temperature?ohms=38.25&water_ohms=25.05"
    for reply in [
      staff.get(slip),
      run(staff, path, `{"ohms":[38.25],"water_ohms":25.05}`),
      record_ohms(staff, path, "tin", "47.41", `,"water_ohms":25.05`),
      record_ohms(staff, path, "water", "255"),
    ] {
      expect is_refused(reply, 422, "implausible")
      expect reply.text_at("message")
        == "a plausible water resistance is within 0.1% of the last known 25.5 ohms"
    }

    expect converted_ohms(staff, path, "38.25&water_ohms=25.5") == "401.02002 25.5"
    expect is_refused(staff.get("{path}/temperature?ohms=38.25"), 422, "no_water_resistance")
    expect staff.get("{path}/fits").json_at("water_ohms") == "null"
    rows = get_table(staff, path, "100", "100", "1")
    expect rows.json_at("water_ohms") == "null" and rows.json_at("rows.0.ohms") == "null"

    // A withdrawal leaves nothing to check against.
    expect staff.delete("{path}/points/water").status() == 200
    expect record(staff, path, "water", "1").status() == 201
    expect staff.get(slip).json_at("celsius") == "134.90553"
  })
}

// Withdraws the water point, and records it again.
fn correct_water(staff: TestClient, path: Str, ohms: Str) {
  expect staff.delete("{path}/points/water").status() == 200
  expect record_ohms(staff, path, "water", ohms).status() == 201
}

test "points that were divided by a mistyped water resistance are missing once it's corrected"
    with scenarios {
  with_server(() => {
    staff = log_in("admin")
    path = register(staff, sign_up("ann"))
    for (point, ohms) in [("water", "25.55"), ("tin", "48.2613"), ("zinc", "65.4993")] {
      expect record_ohms(staff, path, point, ohms).status() == 201
    }

    correct_water(staff, path, "25.5")
    for (query, values) in [
      ("ohms=38.25", `"ohms":[38.25]`),
      ("ratio=1.5", `"ratios":[1.5]`),
      ("ohms=38.25&water_ohms=25.525", `"ohms":[38.25],"water_ohms":25.525`),
    ] {
      url = "{path}/temperature?{query}"
      expect is_refused(staff.get(url), 422, "no_subrange")
      expect is_refused(staff.get("{url}&subrange=water_zinc"), 422, "incomplete")
      expect items_of(run(staff, path, "\{{values}}")) == ["no_subrange"]
      expect items_of(run(staff, path, "\{{values},\"subrange\":\"water_zinc\"}")) == ["incomplete"]
    }

    expect is_refused(get_table(staff, path, "100", "100", "1"), 422, "incomplete")
    expect missing_from(staff, path) == "tin zinc"

    _ = record_ohms(staff, path, "tin", "48.2613")
    expect missing_from(staff, path) == "zinc"
    _ = record_ohms(staff, path, "zinc", "65.4993")
    found = staff.get("{path}/temperature?ohms=38.25")
    expect found.json_at("celsius") == "127.87002" and found.int_at("revision") == 7
    listed = staff.get("{path}/readings")
    expect listed.int_at("items.size") == 7 and listed.json_at("items.1.water_ohms") == "25.55"
  })
}

test "a mistyped water resistance gives no table until it's corrected" with scenarios {
  with_server(() => {
    (staff, ann) = (log_in("admin"), sign_up("ann"))
    path = ohms_thermometer(staff, ann)
    correct_water(staff, path, "255")
    expect is_refused(get_table(staff, path, "100", "100", "1"), 422, "incomplete")
    correct_water(staff, path, "25.5")
    expect at_100_celsius(staff, path) == "7 1.3926803 35.51335"

    // Points that were recorded as ratios have no divisor to differ.
    by_ratios = zinc_thermometer(staff, ann)
    correct_water(staff, by_ratios, "255")
    expect converted(staff, by_ratios, "1.5") == "5 water_zinc 401.02002"
  })
}

test "points count until the water resistance has drifted more than 0.1% from their divisor"
    with scenarios {
  with_server(() => {
    (staff, ann) = (log_in("admin"), sign_up("ann"))
    var path = ""
    for ohms in ["25.4745", "25.5255", "25.52"] {
      path = ohms_thermometer(staff, ann)
      expect record_ohms(staff, path, "water", ohms).status() == 201
      expect converted(staff, path, "1.5") == "4 water_zinc 401.02002"
    }

    expect record_ohms(staff, path, "water", "25.54").status() == 201
    expect missing_from(staff, path) == "tin zinc"
    expect record(staff, path, "water", "1").status() == 201
    expect missing_from(staff, path) == "tin zinc"
    kill()
    start([])
    expect missing_from(staff, path) == "tin zinc"
  })
}

test "a point that has stopped counting counts again once the water resistance comes back"
    with scenarios {
  with_server(() => {
    staff = log_in("admin")
    path = ohms_thermometer(staff, sign_up("ann"))
    expect record_ohms(staff, path, "gallium", "28.5346", `,"water_ohms":25.52`).status() == 201
    expect converted(staff, path, "1.1") == "4 water_gallium 298.33105"

    expect record_ohms(staff, path, "water", "25.48").status() == 201
    expect converted(staff, path, "1.1") == "5 water_zinc 298.33466"
    by_gallium = staff.get("{path}/temperature?ratio=1.1&subrange=water_gallium")
    expect is_refused(by_gallium, 422, "incomplete")

    expect record_ohms(staff, path, "water", "25.5").status() == 201
    expect converted(staff, path, "1.1") == "6 water_gallium 298.33105"
  })
}

test "each point stops counting while its own divisor is far from the last known water"
    with scenarios {
  point = each(its90.Point.all.filter(point => point is not :water))
  with_server(() => {
    staff = log_in("admin")
    path = register(staff, sign_up("ann"))
    ratios = model.all_ratios()
    record_ratios(staff, path, ratios)
    ohms = "{ratios[point] * 25.55}"
    expect record_ohms(staff, path, point.name, ohms, `,"water_ohms":25.55`).status() == 201

    for (water, counts) in [("25.5", false), ("25.55", true), ("25.6", false)] {
      correct_water(staff, path, water)
      for (subrange, _, _, points) in subrange_table {
        is_missing = not counts and points.words().has(point.name)
        expect missing_from(staff, path, subrange) == if is_missing { point.name } else { "" }
      }
    }
  })
}
