// The bound on a reading's ratio.
import server/scenarios { anonymous }
import ../main { with_server }
import ./helpers { converted, is_refused, log_in, record, register, sign_up, zinc_thermometer }

test "a mistyped ratio is refused, and changes nothing" with scenarios {
  with_server(() => {
    staff = log_in("admin")
    path = zinc_thermometer(staff, sign_up("ann"))
    for (point, ratio) in [
      ("gallium", "11.1812"),
      ("tin", "48.2613"),  // ohms
      ("tin", "1.8296"),
      ("tin", "1.6097"),  // indium's
    ] {
      expect is_refused(record(staff, path, point, ratio), 422, "implausible")
    }

    expect staff.get("{path}/readings").int_at("items.size") == 3
    expect converted(staff, path, "1.5") == "3 water_zinc 401.02002"
    expect record(staff, path, "gallium", "1.11812").int_at("revision") == 4
    expect converted(staff, path, "1.1") == "4 water_gallium 298.33254"
  })
}

type TableRatio = Decimal(5)

// This is README.md's table, which was worked out apart from the code.
const plausible_table: List<(Text, TableRatio?, TableRatio)> = [
  ("hydrogen", none, 0.03115),
  ("hydrogen_17k", none, 0.03222),
  ("hydrogen_20k", none, 0.03410),
  ("neon", none, 0.03819),
  ("oxygen", 0.06447, 0.11896),
  ("argon", 0.19234, 0.23938),
  ("mercury", 0.83947, 0.84881),
  ("gallium", 1.11460, 1.12168),
  ("indium", 1.59151, 1.62809),
  ("tin", 1.86602, 1.91958),
  ("zinc", 2.52185, 2.61598),
  ("aluminum", 3.30473, 3.44728),
  ("silver", 4.18783, 4.38501),
]

test "each point takes the ends of its range, and refuses a ratio past them by naming it"
    with scenarios {
  with_server(() => {
    staff = log_in("admin")
    path = register(staff, sign_up("ann"))
    for (point, lowest, highest) in plausible_table {
      var outside: List<TableRatio> = [highest + 0.00001]
      var range: Text = "above 0 and up to {highest}"
      if lowest is some(low) {
        outside.push(low - 0.00001)
        range = "from {low} to {highest}"
      }

      for ratio in [lowest else 0.00001, highest] {
        expect record(staff, path, point, "{ratio}").status() == 201
      }

      for ratio in outside {
        reply = record(staff, path, point, "{ratio}")
        expect is_refused(reply, 422, "implausible")
        expect reply.text_at("message") == "a plausible ratio at {point} is {range}"
      }
    }

    for ratio in ["0.0001", "0.0311"] {
      expect record(staff, path, "hydrogen", ratio).status() == 201
    }

    expect is_refused(record(staff, path, "hydrogen", "0.0312"), 422, "implausible")
    expect staff.get("{path}/fits").int_at("revision") == 2 * plausible_table.size + 2
  })
}

test "any other refusal of a reading comes before that it's implausible" with scenarios {
  with_server(() => {
    (staff, ann) = (log_in("admin"), sign_up("ann"))
    path = register(staff, ann)
    expect record(anonymous(), path, "tin", "48.2613").status() == 401
    expect record(ann.client, path, "tin", "48.2613").status() == 403
    expect record(staff, "/thermometers/none", "tin", "48.2613").status() == 404
    expect record(staff, path, "water", "1.1").status() == 400
    expect record(staff, path, "tin", "-1").status() == 400

    once = staff.with_header("idempotency-key", "k")
    expect record(once, path, "tin", "1.8926").status() == 201
    expect is_refused(record(once, path, "tin", "48.2613"), 409, "key_reused")
  })
}

test "an industrial sensor is fitted, and so is a slip inside the bound" with scenarios {
  with_server(() => {
    staff = log_in("admin")
    path = register(staff, sign_up("ann"))
    for (point, ratio) in [("water", "1"), ("tin", "1.875307"), ("zinc", "2.537897")] {
      expect record(staff, path, point, ratio).status() == 201
    }

    expect converted(staff, path, "1.5") == "3 water_zinc 403.58205"

    slipped = zinc_thermometer(staff, sign_up("bo"))
    expect record(staff, slipped, "tin", "1.8962").status() == 201
    expect staff.get("{slipped}/fits").text_at("subranges.water_zinc.status") == "fitted"
  })
}
