// Recording, listing and withdrawing a thermometer's readings.
import tasks
import server/scenarios { Reply, TestClient }
import ../main { with_server }
import ./helpers {
  enter, is_refused, log_in, ohms_thermometer, record, record_ohms, register, sign_up,
  zinc_thermometer,
}

test "readings are listed in the order they were recorded, with who recorded them" with scenarios {
  with_server(() => {
    (admin, ann) = (enter("/login", "admin"), sign_up("ann"))
    (path, other) = (register(admin.client, ann), register(admin.client, ann))
    expect record(admin.client, path, "tin", "1.89261").int_at("revision") == 1
    expect record(admin.client, other, "zinc", "2.5686").int_at("revision") == 1
    expect record(admin.client, path, "tin", "1.8926234567891").int_at("revision") == 2

    listed = ann.client.get("{path}/readings")
    expect listed.int_at("items.size") == 2 and listed.json_at("items.0.ratio") == "1.89261"
    expect listed.json_at("items.1.ratio") == "1.8926234567891"
    expect listed.text_at("items.1.recorded_by") == admin.id
  })
}

test "a page has 50 readings unless it asks for 1 to 200, and an odd cursor gets the first"
    with scenarios {
  with_server(() => {
    staff = log_in("admin")
    path = ohms_thermometer(staff, sign_up("ann"))
    for _ in 0..48 {
      expect record_ohms(staff, path, "tin", "48.2613").status() == 201
    }

    first = staff.get("{path}/readings")
    expect first.int_at("items.size") == 50
    for i in 0..50 { expect first.int_at("items.{i}.revision") == i + 1 }
    rest = staff.get("{path}/readings?from={first.text_at("next")}")
    expect rest.int_at("items.size") == 1 and rest.int_at("items.0.revision") == 51

    for limit in [0, 201] {
      expect staff.get("{path}/readings?limit={limit}").status() == 400
    }

    expect staff.get("{path}/readings?from=nonsense").body == first.body
  })
}

test "a reading needs staff, a thermometer, a fixed point and a possible ratio" with scenarios {
  with_server(() => {
    (staff, ann) = (log_in("admin"), sign_up("ann"))
    path = register(staff, ann)
    expect record(ann.client, path, "tin", "1.8926").status() == 403
    expect record(staff, "/thermometers/none", "tin", "1.8926").status() == 404
    expect record(staff, path, "lead", "2.2").status() == 400
    expect record(staff, path, "water", "25.5").status() == 400
    for ratio in ["0", "-1.8926", "1e999", "null", `"1.8926"`] {
      expect record(staff, path, "tin", ratio).status() == 400
    }

    expect staff.get("{path}/readings").int_at("items.size") == 0
  })
}

test "a withdrawn point counts as unmeasured until its next reading" with scenarios {
  with_server(() => {
    (staff, ann) = (log_in("admin"), sign_up("ann"))
    path = zinc_thermometer(staff, ann)
    conversion = "{path}/temperature?ratio=1.5&subrange=water_zinc"
    expect ann.client.delete("{path}/points/tin").status() == 403
    expect staff.delete("{path}/points/lead").status() == 404
    expect ann.client.get(conversion).status() == 200

    expect staff.delete("{path}/points/tin").int_at("revision") == 4
    expect is_refused(ann.client.get(conversion), 422, "incomplete")
    history = ann.client.get("{path}/readings")
    expect history.json_at("items.1.ratio") == "1.8926"
      and history.json_at("items.3.ratio") == "null"

    _ = record(staff, path, "tin", "1.8927")
    expect ann.client.get(conversion).int_at("revision") == 5
  })
}

test "withdrawing a point that was never measured only makes a new revision" with scenarios {
  with_server(() => {
    staff = log_in("admin")
    path = ohms_thermometer(staff, sign_up("ann"))
    withdrawn = staff.delete("{path}/points/silver")
    expect withdrawn.status() == 200 and withdrawn.int_at("revision") == 4
    expect withdrawn.json_at("ratio") == "null"

    found = staff.get("{path}/temperature?ohms=38.25")
    expect found.json_at("celsius") == "127.87002" and found.int_at("revision") == 4
  })
}

fn record_once(staff: TestClient, path: Str, i: Int) -> Reply {
  record(staff.with_header("idempotency-key", "key-{i}"), path, "tin", "1.89{i + 1}")
}

// This runs many times, with a crash, a power loss or a disk fault at each write in turn.
test "whatever fails, an acknowledged reading is kept and a retry doesn't record it twice"
    with scenarios {
  with_server(() => {
    staff = log_in("admin")
    path = register(staff, sign_up("ann"))
    replies = simulate(() => tasks.map_index(3, i => record_once(staff, path, i)))

    saved = staff.get("{path}/readings")
    for i, reply in replies {
      if reply.end is :status(201) {
        expect saved.json_at("items.{reply.int_at("revision") - 1}.ratio") == "1.89{i + 1}"
      }
    }

    retries = tasks.map_index(3, i => record_once(staff, path, i))
    expect retries.map(reply => reply.int_at("revision")).sorted() == [1, 2, 3]
    expect staff.get("{path}/readings").int_at("items.size") == 3
  })
}
