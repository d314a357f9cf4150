// Converting one ratio to a temperature.
import server/scenarios
import ../its90 { Kelvin }
import ../main { with_server }
import ../model { Model }
import ./helpers {
  is_refused, log_in, model_thermometer, record, record_out_of_order, sign_up, zinc_thermometer,
}

test "a ratio is converted by the latest readings" with scenarios {
  with_server(() => {
    (staff, ann) = (log_in("admin"), sign_up("ann"))
    path = zinc_thermometer(staff, ann)
    expect ann.client.get("{path}/temperature?ratio=1.8926").body
      == `{"serial":"S-1","revision":3,"subrange":"water_zinc","kelvin":505.07800,"celsius":231.92800}`
    expect staff.get("{path}/temperature?ratio=1&subrange=water_zinc").json_at("celsius")
      == "0.01000"
    expect staff.get("{path}/temperature?ratio=2.5686").json_at("kelvin") == "692.67700"

    _ = record(staff, path, "zinc", "2.5685")
    expect staff.get("{path}/temperature?ratio=2.5685").json_at("kelvin") == "692.67700"
    expect is_refused(staff.get("{path}/temperature?ratio=2.5686"), 422, "no_subrange")
  })
}

test "a Celsius temperature keeps its sign and its digits below zero" with scenarios {
  with_server(() => {
    (staff, thermometer) = (log_in("admin"), Model { subrange: :hydrogen_water })
    path = model_thermometer(staff, thermometer)
    cases: List<(Kelvin, Text)> = [
      (273.15001, "0.00001"),
      (273.15, "0.00000"),
      (273.14999, "-0.00001"),
      (272.65, "-0.50000"),
      (234.3156, "-38.83440"),
      (83.8058, "-189.34420"),
      (13.8033, "-259.34670"),
    ]

    for (kelvin, celsius) in cases {
      found = staff.get("{path}/temperature?ratio={thermometer.ratio(kelvin)}")
      expect found.json_at("celsius") == celsius
    }
  })
}

test "a refused conversion says why" with scenarios {
  with_server(() => {
    staff = log_in("admin")
    path = zinc_thermometer(staff, sign_up("ann"))
    url = "{path}/temperature"
    expect is_refused(staff.get("{url}?ratio=0.99999&subrange=water_zinc"), 422, "out_of_range")
    expect is_refused(staff.get("{url}?ratio=2.56861&subrange=water_zinc"), 422, "out_of_range")

    incomplete = staff.get("{url}?ratio=1.5&subrange=water_silver")
    expect is_refused(incomplete, 422, "incomplete")
    expect incomplete.text_at("message") == "that subrange has no reading at aluminum or silver"

    record_out_of_order(staff, path)
    expect is_refused(staff.get("{url}?ratio=0.5&subrange=neon_water"), 422, "inconsistent")

    for query in [
      "", "ratio=0", "ratio=NaN", "ratio=inf", "ratio=1.5&subrange=", "ratio=1.5&subrange=zinc",
    ] {
      expect staff.get("{url}?{query}").status() == 400
    }
  })
}
