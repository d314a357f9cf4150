// The table for a certificate.
import tasks
import server/scenarios { anonymous }
import ../main { with_server }
import ../model { Model }
import ../subranges { Subrange }
import ./helpers {
  at_100_celsius, column, get_table, is_refused, items_of, log_in, model_thermometer, number_at,
  ohms_thermometer, record, record_ohms, record_out_of_order, record_ratios, refuses_name, register,
  run, sign_up, table_query,
}

test "a table gives the ratio and the ohms at each step that doesn't pass its end" with scenarios {
  with_server(() => {
    (staff, ann) = (log_in("admin"), sign_up("ann"))
    path = ohms_thermometer(staff, ann)
    reply = get_table(staff, path, "100", "400", "100")
    expect reply.body.starts_with(
      `{"serial":"S-1","revision":3,"subrange":"water_zinc","water_ohms":25.5,"rows":[`
        + `{"celsius":100.00000,"kelvin":373.15000,"ratio":`
    )
    expect column(reply, "ratio", 7) == "1.3926803 1.7734894 2.1425953 2.5001347"
    expect column(reply, "ohms", 5) == "35.51335 45.22398 54.63618 63.75344"
    expect get_table(ann.client, path, "100", "400", "100").body == reply.body

    tenths = get_table(staff, path, "20", "20.3", "0.1")
    expect column(tenths, "celsius", 5) == "20.00000 20.10000 20.20000 20.30000"
    expect column(tenths, "ratio", 7) == "1.0794681 1.0798644 1.0802607 1.0806570"
    expect column(get_table(staff, path, "100", "200", "30"), "celsius", 0) == "100 130 160 190"
    expect staff.get("{path}/fits").int_at("revision") == 3
  })
}

test "a table's row at one of its points has exactly the ratio that was recorded" with scenarios {
  with_server(() => {
    staff = log_in("admin")
    path = ohms_thermometer(staff, sign_up("ann"))
    readings = staff.get("{path}/readings")
    tin = get_table(staff, path, "231.928", "231.928", "1")
    expect tin.int_at("rows.size") == 1
    expect tin.json_at("rows.0.ratio") == readings.json_at("items.1.ratio")

    ends = get_table(staff, path, "0.01", "419.527", "419.517")
    expect ends.int_at("rows.size") == 2
    expect ends.json_at("rows.0") == `{"celsius":0.01000,"kelvin":273.16000,"ratio":1,"ohms":25.5}`
    expect ends.json_at("rows.1.ratio") == readings.json_at("items.2.ratio")
  })
}

test "the ohms of a table's row at zinc convert back, and a ratio past zinc's doesn't"
    with scenarios {
  readings = each<List<(Text, Text)>>(
    [("water", "25.5"), ("tin", "48.2613"), ("zinc", "65.4993"), ("water", "25.501")],
    [("water", "25.6059"), ("tin", "48.4617"), ("zinc", "65.7713"), ("water", "25.6063")],
  )

  with_server(() => {
    staff = log_in("admin")
    path = register(staff, sign_up("ann"))
    recorded = readings.map(((point, ohms)) => record_ohms(staff, path, point, ohms))
    zinc = get_table(staff, path, "419.527", "419.527", "1")
    ohms = zinc.json_at("rows.0.ohms")
    alone = staff.get("{path}/temperature?ohms={ohms}")
    expect alone.status() == 200 and alone.json_at("celsius") == "419.52700"
    expect items_of(run(staff, path, "\{\"ohms\":[{ohms}]}")) == ["692.67700 water_zinc"]

    expect zinc.json_at("rows.0.ratio") == recorded[2].json_at("ratio")
    for ratio in [2.5686000001, number_at(zinc, "rows.0.ratio").nextafter(9.0)] {
      expect is_refused(staff.get("{path}/temperature?ratio={ratio}"), 422, "no_subrange")
    }
  })
}

test "a table follows the latest readings" with scenarios {
  with_server(() => {
    staff = log_in("admin")
    path = ohms_thermometer(staff, sign_up("ann"))
    expect at_100_celsius(staff, path) == "3 1.3926803 35.51335"
    _ = record_ohms(staff, path, "water", "25.5012")
    expect at_100_celsius(staff, path) == "4 1.3926803 35.51502"
    _ = record(staff, path, "tin", "1.8927")
    expect at_100_celsius(staff, path) == "5 1.3927568 35.51697"
    _ = staff.delete("{path}/points/tin")
    expect is_refused(get_table(staff, path, "100", "100", "1"), 422, "incomplete")
  })
}

test "a table has no ohms if the thermometer has no water resistance" with scenarios {
  with_server(() => {
    staff = log_in("admin")
    path = register(staff, sign_up("ann"))
    for (point, ratio) in [("water", "1"), ("argon", "0.21595"), ("mercury", "0.84417")] {
      expect record(staff, path, point, ratio).status() == 201
    }

    reply = get_table(staff, path, "-180", "-20", "80", "argon_water")
    expect column(reply, "ratio", 7) == "0.2565132 0.5946067 0.9199605"
    expect reply.json_at("water_ohms") == "null"
    for i in 0..3 { expect reply.json_at("rows.{i}.ohms") == "null" }
  })
}

test "a table by a subrange that isn't fitted is refused as a conversion is" with scenarios {
  with_server(() => {
    (staff, ann, bo) = (log_in("admin"), sign_up("ann"), sign_up("bo"))
    path = ohms_thermometer(staff, ann)
    record_out_of_order(staff, path)

    // The rows are outside `neon_water` too.
    for (subrange, code) in [("water_tin", "incomplete"), ("neon_water", "inconsistent")] {
      reply = get_table(ann.client, path, "100", "200", "100", subrange)
      expect is_refused(reply, 422, code)
      expect reply.body == ann.client.get("{path}/temperature?ratio=1.5&subrange={subrange}").body
    }

    for subrange in ["water_zinc", "water_tin", "argon_water"] {
      expect get_table(bo.client, path, "100", "200", "100", subrange).status() == 404
      expect get_table(anonymous(), path, "100", "200", "100", subrange).status() == 401
    }
  })
}

// The largest number that has five decimals and can be read.
const largest = "92233720368547.75807"

test "a table is refused if any row is outside its subrange, and only then" with scenarios {
  with_server(() => {
    staff = log_in("admin")
    path = ohms_thermometer(staff, sign_up("ann"))
    for (from, to, step) in [
      ("0", "400", "100"),
      ("100", "500", "100"),
      ("0.00999", "0.01", "0.00001"),
      ("419.527", "419.52701", "0.00001"),
      ("-300", "100", "400"),
      (largest, largest, "1"),
      ("-{largest}", largest, largest),
      ("100", largest, "90000000000000"),
    ] {
      reply = get_table(staff, path, from, to, step)
      expect is_refused(reply, 422, "out_of_range")
      expect reply.text_at("message")
        == "that subrange's rows have to be from 0.01000 to 419.52700 Celsius"
    }

    expect get_table(staff, path, "100", "499.99999", "100").int_at("rows.size") == 4
    expect get_table(staff, path, "100", largest, largest).int_at("rows.size") == 1
  })
}

test "a table is refused if its ohms would be too large or too small for a number" with scenarios {
  (water_ohms, celsius) = each(("1e308", "400"), ("5e-324", "-180"))
  with_server(() => {
    staff = log_in("admin")
    path = register(staff, sign_up("ann"))
    record_ratios(staff, path, model.all_ratios())
    expect record_ohms(staff, path, "water", water_ohms).status() == 201
    subrange = if celsius == "400" { "water_zinc" } else { "argon_water" }
    expect is_refused(get_table(staff, path, celsius, celsius, "1", subrange), 422, "implausible")
  })
}

test "a table may have 10,000 rows, and no more" with scenarios {
  with_server(() => {
    staff = log_in("admin")
    path = ohms_thermometer(staff, sign_up("ann"))
    for to in ["400.96", "400.99999"] {
      longest = get_table(staff, path, "1", to, "0.04")
      expect longest.int_at("rows.size") == 10_000
      expect longest.json_at("rows.9999.celsius") == "400.96000"
      expect number_at(longest, "rows.9999.ratio").to_fixed(7) == "2.5035110"
    }

    expect is_refused(get_table(staff, path, "1", "401", "0.04"), 400, "bad_request")
  })
}

test "a table needs its four values and no other name, before any 422" with scenarios {
  with_server(() => {
    (staff, ann) = (log_in("admin"), sign_up("ann"))
    path = if each(true, false) { ohms_thermometer(staff, ann) } else { register(staff, ann) }
    good = table_query("100", "400", "100")
    var queries: List<Text> = [
      table_query("100", "400", "0"),
      table_query("100", "400", "-100"),
      table_query("100", "400", "100.000001"),
      table_query("400", "100", "100"),
      table_query("100.00001", "100", "100"),
      table_query("-1000", "1000", "0.1"),
      table_query("-{largest}", largest, "0.00001"),
    ]

    for pair in good.split('&') {
      (name, _) = pair.cut('=')
      queries.push(good.replace(pair, ""))
      for value in ["", "%20", "zinc", "NaN", "inf", "100.000001", "1,5", "9".repeat(30)] {
        queries.push(good.replace(pair, "{name}={value}"))
      }
    }

    for query in queries {
      expect is_refused(staff.get("{path}/table?{query}"), 400, "bad_request")
    }

    expect refuses_name(staff.get("{path}/table?{good}&water_ohms=25.5"), "water_ohms")
    expect refuses_name(staff.get("{path}/table?{good.replace("step", "stepp")}"), "stepp")
  })
}

test "a table's number may be written with five decimals, and not with a sixth zero"
    with scenarios {
  with_server(() => {
    staff = log_in("admin")
    path = ohms_thermometer(staff, sign_up("ann"))
    expect column(get_table(staff, path, "100.00000", "100", "1"), "ohms", 5) == "35.51335"
    refused = get_table(staff, path, "100.000000", "100", "1")
    expect is_refused(refused, 400, "bad_request") and refused.text_at("field") == "from_celsius"
  })
}

// A table's start and step are in thousandths of its subrange, so some rows fall outside.
type Start = Int where -100 <= it <= 1_000

type Stride = Int where 1 <= it <= 200

type RowCount = Int where 1 <= it <= 8

test "each row of a table is the made-up thermometer's, and converts back to its temperature" (
  subrange: Subrange,
  first: Start,
  stride: Stride,
  count: RowCount,
  has_slack: Bool,
) with scenarios {
  set_time_limit(2m)
  with_server(() => {
    (staff, thermometer) = (log_in("admin"), Model { subrange })
    path = model_thermometer(staff, thermometer)
    expect record_ohms(staff, path, "water", "25.5").status() == 201

    (low, high) = (subrange.lowest.kelvin, subrange.highest.kelvin)
    step = model.partway(subrange, stride, 1000) - low
    from = model.partway(subrange, first, 1000)
    kelvins = List.filled_by(count, i => from + step * i)
    last = kelvins[count - 1]
    to = if has_slack { last + step - 0.00001 } else { last }
    reply = get_table(staff, path, "{from - 273.15}", "{to - 273.15}", "{step}", subrange.name)
    if from < low or last > high {
      expect is_refused(reply, 422, "out_of_range")
      return
    }

    expect reply.text_at("subrange") == subrange.name and reply.int_at("rows.size") == count
    for i, kelvin in kelvins {
      ratio = number_at(reply, "rows.{i}.ratio")
      expect (ratio / thermometer.ratio(kelvin) - 1.0).abs() < 1e-12
      ohms = number_at(reply, "rows.{i}.ohms")
      expect (ohms / (ratio * 25.5) - 1.0).abs() <= 8e-16
      expect ohms == ratio * 25.5 or kelvin == low or kelvin == high
      expect reply.json_at("rows.{i}.kelvin") == "{kelvin}"

      for value in ["ratio={ratio}", "ohms={ohms}"] {
        back = staff.get("{path}/temperature?subrange={subrange.name}&{value}")
        for field in ["kelvin", "celsius"] {
          expect reply.json_at("rows.{i}.{field}") == back.json_at(field)
        }
      }
    }
  })
}

test "a table that races new readings is wholly from the revision that it gives" with scenarios {
  with_server(() => {
    (staff, ann) = (log_in("admin"), sign_up("ann"))
    path = ohms_thermometer(staff, ann)
    seen = simulate(only: [], () => tasks.map_index(2, i => {
      if i == 0 {
        expect record_ohms(staff, path, "water", "25.5012").status() == 201
        expect record(staff, path, "tin", "1.8927").status() == 201
      }

      at_100_celsius(ann.client, path)
    }))

    expect seen[0] == "5 1.3927568 35.51697"
    expect seen[1] is "3 1.3926803 35.51335" | "4 1.3926803 35.51502" | "5 1.3927568 35.51697"
  })
}
