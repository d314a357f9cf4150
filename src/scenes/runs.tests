// Converting a whole run of values.
import json
import server/scenarios { anonymous }
import ../its90
import ../main { with_server }
import ../model
import ../subranges { Subrange }
import ./helpers {
  is_refused, items_of, log_in, names_at, number_at, ohms_thermometer, record_ohms, record_ratios,
  refuses_name, register, run, sign_up,
}

test "a run gives an item for each value, and a bad one spoils no other" with scenarios {
  with_server(() => {
    (staff, ann) = (log_in("admin"), sign_up("ann"))
    path = ohms_thermometer(staff, ann)
    reply = run(ann.client, path, `{"ohms":[38.25,0,25.5,65.4994,30,9.9e37,65.4993]}`)
    expect reply.int_at("revision") == 3 and reply.json_at("water_ohms") == "25.5"
    expect items_of(reply) == [
      "401.02002 water_zinc",
      "bad_request",
      "273.16000 water_zinc",
      "no_subrange",
      "317.71736 water_zinc",
      "no_subrange",
      "692.67700 water_zinc",
    ]

    // The last is above 0, but its quotient isn't.
    odd = run(ann.client, path, `{"ohms":[-38.25,-0,1e999,-1e999,1e-999,5e-324]}`)
    expect items_of(odd) == List.filled(6, Text("bad_request"))

    expect run(staff, path, `{"ratios":[1.5,3]}`).body
      == `{"serial":"S-1","revision":3,"water_ohms":null,"items":[`
        + `{"ratio":1.5,"subrange":"water_zinc","kelvin":401.02002,"celsius":127.87002},`
        + `{"error":"no_subrange"}]}`
  })
}

test "each value of a run has its own subrange, unless the run names one" with scenarios {
  with_server(() => {
    staff = log_in("admin")
    path = ohms_thermometer(staff, sign_up("ann"))
    _ = record_ohms(staff, path, "gallium", "28.5123", `,"water_ohms":25.5002`)
    for (more, first, second) in [
      ("", "298.33240 water_gallium", "401.02002 water_zinc"),
      (`,"subrange":"water_zinc"`, "298.33466 water_zinc", "401.02002 water_zinc"),
      (`,"subrange":"water_gallium"`, "298.33240 water_gallium", "out_of_range"),
      (`,"subrange":"water_tin"`, "incomplete", "incomplete"),
    ] {
      reply = run(staff, path, "\{\"ohms\":[28.05,38.25]{more}}")
      expect reply.status() == 200 and items_of(reply) == [first, second]
    }
  })
}

test "a run's own water_ohms are checked, after who is asking, and aren't saved" with scenarios {
  with_server(() => {
    (staff, ann, bo) = (log_in("admin"), sign_up("ann"), sign_up("bo"))
    (path, unmeasured) = (ohms_thermometer(staff, ann), register(staff, ann))
    fresh = run(ann.client, path, `{"ohms":[38.25],"water_ohms":25.5002}`)
    expect fresh.json_at("water_ohms") == "25.5002" and items_of(fresh) == ["401.01695 water_zinc"]
    expect run(ann.client, path, `{"ohms":[38.25]}`).json_at("water_ohms") == "25.5"
    expect staff.get("{path}/fits").int_at("revision") == 3

    // The divisor refuses a run even if none of its values gets as far as being divided.
    for values in ["[38.25,0,25.5,65.4994,30,9.9e37,65.4993]", "[0]"] {
      (plain, slip) = ("\{\"ohms\":{values}}", "\{\"ohms\":{values},\"water_ohms\":25.05}")
      refused = run(ann.client, path, slip)
      expect is_refused(refused, 422, "implausible") and refused.contains(" 25.5 ")
      expect is_refused(run(ann.client, unmeasured, plain), 422, "no_water_resistance")
      for body in [plain, slip] {
        for hers in [path, unmeasured] { expect run(bo.client, hers, body).status() == 404 }
        expect run(anonymous(), path, body).status() == 401
      }
    }
  })
}

fn run_of(count: Int, ohms: Str) -> Text { "\{\"ohms\":[{ohms}{",{ohms}".repeat(count - 1)}]}" }

test "a run may have 10,000 values and 1 MiB, and no more" with scenarios {
  with_server(() => {
    staff = log_in("admin")
    path = ohms_thermometer(staff, sign_up("ann"))
    longest = run_of(10_000, "38.250000001").pad_end(1 << 20)
    expect items_of(run(staff, path, longest)) == List.filled(10_000, Text("401.02002 water_zinc"))
    expect run(staff, path, "{longest} ").status() == 413
    expect run(staff, path, run_of(10_001, "38.250000001")).status() == 400
  })
}

test "a run has one list of numbers, and no unknown name" with scenarios {
  with_server(() => {
    (staff, ann) = (log_in("admin"), sign_up("ann"))
    path = if each(true, false) { ohms_thermometer(staff, ann) } else { register(staff, ann) }
    for body in [
      `{}`,
      `{"ohms":[]}`,
      `{"ratios":[]}`,
      `{"ohms":38.25}`,
      `{"ohms":[38.25,null]}`,
      `{"ohms":[38.25,"38.25"]}`,
      `{"ohms":[38.25,"NaN"]}`,
      `{"ohms":[38.25,true]}`,
      `{"ohms":[[38.25]]}`,
      `{"ohms":[38.25],"ratios":[1.5]}`,
      `{"ohms":[38.25],"ratios":null}`,
      `{"ratios":[1.5],"water_ohms":25.5}`,
      `{"ohms":[38.25],"water_ohms":0}`,
      `{"ohms":[38.25],"water_ohms":null}`,
      `{"ohms":[38.25],"water_ohms":25.05,"subrange":"zinc"}`,
      `{"ohms":[38.25],"subrange":null}`,
    ] {
      expect is_refused(run(staff, path, body), 400, "bad_request")
    }

    expect refuses_name(run(staff, path, `{"ohms":[38.25],"water_ohm":25.5}`), "water_ohm")
    for name in ["subrange", "water_ohms", "limit"] {
      reply = staff.post("{path}/temperatures?{name}=water_tin", `{"ohms":[38.25]}`)
      expect refuses_name(reply, name)
    }
  })
}

// Most values are somewhere on the scale, and the rest are any number at all.
type Thousandths = Int where 0 <= it <= 4_400

type Finite = F64 where it.is_finite()

type RunValue = on_scale(Thousandths) | stray(Finite)

type RunValues = List<RunValue> where 1 <= it.size <= 12

type Units = ratios | ohms | ohms_by_fresh_water

test "each value of a run gets what it gets alone" (
  values: RunValues,
  units: Units,
  subrange: Subrange?,
  withdrawn: its90.Point,
) with scenarios {
  set_time_limit(2m)
  with_server(() => {
    staff = log_in("admin")
    path = register(staff, sign_up("ann"))
    record_ratios(staff, path, model.all_ratios())
    _ = staff.delete("{path}/points/{withdrawn.name}")
    _ = record_ohms(staff, path, "water", "25.5")

    (list, name, scale) = if units is :ratios {
      ("ratios", "ratio", 1.0)
    } else {
      ("ohms", "ohms", 25.5)
    }

    numbers = values.map(value => match value {
      :on_scale(thousandths) => F64(thousandths) / 1000.0 * scale
      :stray(number) => F64(number)
    })

    var body = json.object().put(list, numbers), more = ""
    if units is :ohms_by_fresh_water {
      body = body.put("water_ohms", F64(25.51))
      more.add("&water_ohms=25.51")
    }

    if subrange is some(named) {
      body = body.put("subrange", named.name)
      more.add("&subrange={named.name}")
    }

    reply = run(staff, path, body.finish())
    expect reply.int_at("items.size") == numbers.size
    for i, number in numbers {
      alone = staff.get("{path}/temperature?{name}={json.encode(number).percent_encode()}{more}")
      if alone.status() != 200 {
        expect reply.json_at("items.{i}") == "\{\"error\":{alone.json_at("error")}}"
        continue
      }

      expect names_at(reply, "items.{i}") == ["ratio", "subrange", "kelvin", "celsius"]
      expect reply.int_at("revision") == alone.int_at("revision")
      expect number_at(reply, "items.{i}.ratio")
        == if units is :ratios { number } else { number_at(alone, "ratio") }
      for field in ["subrange", "kelvin", "celsius"] {
        expect reply.json_at("items.{i}.{field}") == alone.json_at(field)
      }
    }
  })
}
