// Readings and conversions that are sent in ohms, and what they're divided by.
import tasks
import server/scenarios { TestClient, anonymous, power_loss, start }
import ../main { with_server }
import ./helpers {
  converted, converted_ohms, is_refused, log_in, number_at, ohms_thermometer, record, record_ohms,
  refuses_name, register, run, shown, sign_up,
}

test "ohms are divided by the water resistance, and fitted like any ratio" with scenarios {
  with_server(() => {
    (staff, ann) = (log_in("admin"), sign_up("ann"))
    path = ohms_thermometer(staff, ann)
    power_loss()
    start([])

    listed = ann.client.get("{path}/readings")
    expect shown(listed, "items.0.") == "1.000000000 25.5 null"
    expect shown(listed, "items.1.") == "1.892600000 48.2613 25.5"
    fits = ann.client.get("{path}/fits")
    expect fits.json_at("water_ohms") == "25.5"
    expect fits.text_at("subranges.water_zinc.status") == "fitted"

    expect is_refused(record_ohms(staff, path, "tin", "1.8926"), 422, "implausible")
    expect converted(staff, path, "1.5") == "3 water_zinc 401.02002"
    expect shown(record(staff, path, "gallium", "1.11812")) == "1.118120000 null null"
  })
}

test "a reading's own water_ohms are checked, and divide that reading alone" with scenarios {
  with_server(() => {
    staff = log_in("admin")
    path = ohms_thermometer(staff, sign_up("ann"))

    // The ratio would be plausible.
    slip = record_ohms(staff, path, "gallium", "28.5123", `,"water_ohms":25.5256`)
    expect is_refused(slip, 422, "implausible") and slip.text_at("message").contains(" 25.5 ")

    gallium = record_ohms(staff, path, "gallium", "28.5123", `,"water_ohms":25.5002`)
    expect gallium.int_at("revision") == 4 and shown(gallium) == "1.118120642 28.5123 25.5002"
    expect number_at(gallium, "ratio") == F64(28.5123) / F64(25.5002)
    expect staff.get("{path}/fits").json_at("water_ohms") == "25.5"
  })
}

test "a reading has ohms or a ratio, and any other refusal comes before a 422" with scenarios {
  with_server(() => {
    (staff, ann) = (log_in("admin"), sign_up("ann"))
    (path, unmeasured) = (ohms_thermometer(staff, ann), register(staff, ann))
    for body in [
      `{"point":"tin","ohms":48.2613,"ratio":1.8926}`,
      `{"point":"tin"}`,
      `{"point":"tin","water_ohms":25.5}`,
      `{"point":"tin","ohms":-1}`,
      `{"point":"tin","ohms":1e999}`,
      `{"point":"tin","ohms":48.2613,"ratio":null}`,
      `{"point":"tin","ohms":48.2613,"water_ohms":0}`,
      `{"point":"tin","ohms":48.2613,"water_ohms":null}`,
      `{"point":"tin","ohms":48.2613,"water_ohm":25.5}`,
      `{"point":"tin","ratio":1.8926,"water_ohms":25.05}`,
      `{"point":"tin","ohms":1e300,"water_ohms":1e-300}`,
      `{"point":"tin","ohms":1e-300,"water_ohms":1e300}`,
      `{"point":"water","ohms":25.5,"water_ohms":25.5}`,
      `{"point":"water","ohms":25.05,"ratio":1}`,
    ] {
      for each in [path, unmeasured] { expect staff.post("{each}/readings", body).status() == 400 }
    }

    expect record_ohms(staff, path, "tin", "5e-324").status() == 400
    expect record_ohms(anonymous(), path, "water", "25.05").status() == 401
    expect record_ohms(ann.client, path, "water", "25.05").status() == 403
    expect record_ohms(staff, "/thermometers/none", "tin", "48.2613").status() == 404
    expect staff.get("{path}/fits").int_at("revision") == 3
  })
}

test "ohms are converted as their ratio is, by the latest water resistance" with scenarios {
  with_server(() => {
    (staff, ann) = (log_in("admin"), sign_up("ann"))
    path = ohms_thermometer(staff, ann)
    url = "{path}/temperature"
    by_ratio =
      `{"serial":"S-1","revision":3,"subrange":"water_zinc","kelvin":401.02002,"celsius":127.87002}`
    expect ann.client.get("{url}?ratio=1.5").body == by_ratio
    expect ann.client.get("{url}?ohms=38.25").body
      == by_ratio.trim_suffix("}") + `,"ratio":1.5,"water_ohms":25.5}`
    expect converted_ohms(ann.client, path, "48.2613") == "505.07800 25.5"
    expect is_refused(ann.client.get("{url}?ohms=65.4994"), 422, "no_subrange")
    expect is_refused(ann.client.get("{url}?ohms=38.25&subrange=water_tin"), 422, "incomplete")

    _ = record_ohms(staff, path, "water", "25.5012")
    expect converted_ohms(ann.client, path, "38.25") == "401.00161 25.5012"
    _ = staff.delete("{path}/points/water")
    expect is_refused(ann.client.get("{url}?ohms=38.25"), 422, "no_water_resistance")
  })
}

test "a conversion's own water_ohms are checked, and divide that conversion alone" with scenarios {
  with_server(() => {
    staff = log_in("admin")
    path = ohms_thermometer(staff, sign_up("ann"))
    for (fresh, kelvin) in [
      ("25.5002", "401.01695"),
      ("25.5254", "400.63074"),
      ("25.4746", "401.41011"),
    ] {
      expect converted_ohms(staff, path, "38.25&water_ohms={fresh}") == "{kelvin} {fresh}"
    }

    for edge in ["25.5255", "25.4745"] {
      expect staff.get("{path}/temperature?ohms=38.25&water_ohms={edge}").status() == 200
    }

    for slip in ["25.5256", "25.4744", "25.05"] {
      reply = staff.get("{path}/temperature?ohms=38.25&water_ohms={slip}")
      expect is_refused(reply, 422, "implausible") and reply.text_at("message").contains(" 25.5 ")
    }

    expect record_ohms(staff, path, "gallium", "28.5123", `,"water_ohms":25.5002`).status() == 201
    expect converted_ohms(staff, path, "38.25") == "401.02002 25.5"
  })
}

test "a conversion has ohms or a ratio, and any other refusal comes before a 422" with scenarios {
  with_server(() => {
    (staff, ann, bo) = (log_in("admin"), sign_up("ann"), sign_up("bo"))
    path = if each(true, false) { ohms_thermometer(staff, ann) } else { register(staff, ann) }
    for query in [
      "ohms=38.25&ratio=1.5",
      "ohms=38.25&ratio=",
      "ratio=1.5&water_ohms=25.5",
      "water_ohms=25.05",
      "ohms=0",
      "ohms=inf",
      "ohms=38.25&water_ohms=",
      "ohms=38.25&water_ohms=-25.5",
      "ohms=1e300&water_ohms=1e-300",
      "ohms=1e-300&water_ohms=1e300",
    ] {
      expect is_refused(ann.client.get("{path}/temperature?{query}"), 400, "bad_request")
    }

    expect refuses_name(staff.get("{path}/temperature?ohms=38.25&water_ohm=25.5"), "water_ohm")

    // The access test finds no request with `water_ohms` or `subrange`, as neither works alone.
    for query in ["ohms=38.25", "ohms=38.25&water_ohms=25.05", "ratio=1.5&subrange=water_tin"] {
      expect bo.client.get("{path}/temperature?{query}").status() == 404
      expect anonymous().get("{path}/temperature?{query}").status() == 401
    }
  })
}

test "a conversion that isn't one measurement says which field is wrong" with scenarios {
  with_server(() => {
    staff = log_in("admin")
    path = ohms_thermometer(staff, sign_up("ann"))
    for (query, field, message) in [
      ("ohms=38.25&ratio=1.5", "ohms", "ohms: can't be sent with a ratio"),
      ("", "ratio", "ratio: is needed, unless ohms are sent"),
      ("ratio=1.5&water_ohms=25.5", "water_ohms", "water_ohms: can only be sent with ohms"),
    ] {
      reply = staff.get("{path}/temperature?{query}")
      expect is_refused(reply, 400, "bad_request")
      expect reply.text_at("field") == field and reply.text_at("message") == message
    }
  })
}

// Returns the replies to a conversion and a run.
fn ask_in_ohms(client: TestClient, path: Str) -> List<Text> {
  [client.get("{path}/temperature?ohms=38.25").body, run(client, path, `{"ohms":[30,60]}`).body]
}

test "while readings are recorded, a reply's divisor and fits are those of its revision"
    with scenarios {
  with_server(() => {
    (staff, ann) = (log_in("admin"), sign_up("ann"))
    (path, twin) = (ohms_thermometer(staff, ann), ohms_thermometer(staff, ann))
    changes = [("water", "25.51"), ("tin", "48.29"), ("water", "25.52")]

    // The twin gets the same readings in peace, and shows each revision's replies.
    var expected = ask_in_ohms(staff, twin)
    for (point, ohms) in changes {
      expect record_ohms(staff, twin, point, ohms).status() == 201
      expected.append(ask_in_ohms(staff, twin))
    }

    seen = simulate(only: [], () => tasks.map_index(3, i => {
      var bodies = List<Text>()
      for (point, ohms) in changes {
        if i == 0 { expect record_ohms(staff, path, point, ohms).status() == 201 }
        bodies.append(ask_in_ohms(ann.client, path))
      }

      bodies
    }))

    for bodies in seen { expect bodies.all(body => expected.has(body)) }
  })
}

// This is much shorter than the last, so that the simulation tries many more orders.
test "a reply that races a new water reading is wholly from before it, or from after"
    with scenarios {
  is_run = each(false, true)
  with_server(() => {
    staff = log_in("admin")
    path = ohms_thermometer(staff, sign_up("ann"))
    before = ask_in_ohms(staff, path)
    replies = simulate(only: [], () => tasks.map_index(2, i => {
      if i == 0 { return record_ohms(staff, path, "water", "25.51") }
      if is_run { return run(staff, path, `{"ohms":[30,60]}`) }
      staff.get("{path}/temperature?ohms=38.25")
    }))

    expect replies[0].status() == 201
    expect (before + ask_in_ohms(staff, path)).has(replies[1].body)
  })
}
