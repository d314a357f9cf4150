// Registering thermometers, correcting them and giving them to another customer.
import json
import tasks
import server/scenarios { anonymous }
import ../main { with_server }
import ./helpers {
  Which, attach, details, is_refused, log_in, record, register, set_role, sign_up, table_query,
  zinc_thermometer,
}

test "staff register a thermometer for a customer or for the lab" with scenarios {
  with_server(() => {
    (staff, ann) = (log_in("admin"), sign_up("ann"))
    hers = staff.post("/thermometers", details("S-1", ann.id))
    expect hers.status() == 201 and hers.text_at("serial") == "S-1"
    expect hers.text_at("customer") == ann.id
    expect staff.post("/thermometers", `{"serial":"S-2"}`).json_at("customer") == "null"

    expect ann.client.post("/thermometers", details("S-3", ann.id)).status() == 403
    expect staff.post("/thermometers", details(" ", ann.id)).status() == 400
    for nobody in ["", "ann"] {
      expect is_refused(
        staff.post("/thermometers", details("S-3", nobody)),
        422,
        "unknown_customer",
      )
    }
  })
}

test "a customer sees only their own thermometers, and staff see them all" with scenarios {
  with_server(() => {
    (staff, ann, bo) = (log_in("admin"), sign_up("ann"), sign_up("bo"))
    path = register(staff, ann)
    _ = register(staff, ann, "S-2")
    _ = staff.post("/thermometers", `{"serial":"the lab's"}`)

    expect ann.client.get(path).text_at("serial") == "S-1"
    expect staff.get(path).text_at("serial") == "S-1"
    expect bo.client.get(path).status() == 404 and anonymous().get(path).status() == 401
    expect staff.get("/thermometers").int_at("items.size") == 3
    expect bo.client.get("/thermometers").int_at("items.size") == 0

    first = ann.client.get("/thermometers?limit=1")
    second = ann.client.get("/thermometers?limit=1&from={first.text_at("next")}")
    expect first.text_at("items.0.serial") == "S-1" and second.text_at("items.0.serial") == "S-2"
    expect second.json_at("next") == "null"
  })
}

// "é" takes two bytes, and the limits count bytes.
test "a serial may have 200 bytes, and no more" with scenarios {
  with_server(() => {
    (staff, ann) = (log_in("admin"), sign_up("ann"))
    longest = "é".repeat(100)
    path = register(staff, ann, longest)
    expect staff.post("/thermometers", details("{longest}x", ann.id)).status() == 400
    expect staff.put(path, details("{longest}x", ann.id)).status() == 400

    expect staff.get("/thermometers").int_at("items.size") == 1
    expect ann.client.get("{path}/fits").text_at("serial") == longest
  })
}

test "a thermometer that's given to another customer takes its records with it" with scenarios {
  with_server(() => {
    (staff, ann, bo) = (log_in("admin"), sign_up("ann"), sign_up("bo"))
    path = zinc_thermometer(staff, ann)
    file = "/certificates/{attach(staff, path).text_at("id")}"
    rows = "/table?{table_query("100", "400", "100")}"
    parts = ["", "/readings", "/fits", "/temperature?ratio=1.5", rows, "/certificates", file]
    for part in parts { expect ann.client.get("{path}{part}").status() == 200 }

    expect bo.client.put(path, details("S-2", bo.id)).status() == 403
    expect staff.put("/thermometers/none", details("S-2", bo.id)).status() == 404
    expect staff.put(path, details("S-2", bo.id)).status() == 200
    for part in parts {
      expect ann.client.get("{path}{part}").status() == 404
      expect bo.client.get("{path}{part}").status() == 200
    }

    expect ann.client.get("/thermometers").int_at("items.size") == 0
    expect bo.client.get("{path}/fits").text_at("serial") == "S-2"
  })
}

test "correcting a serial keeps the customer, and a null makes it the lab's own" with scenarios {
  with_server(() => {
    (staff, ann) = (log_in("admin"), sign_up("ann"))
    path = register(staff, ann)
    corrected = staff.put(path, `{"serial":"S-2"}`)
    expect ann.client.get(path).status() == 200
    expect corrected.text_at("serial") == "S-2" and corrected.text_at("customer") == ann.id

    expect staff.put(path, `{"customer":null}`).status() == 400
    expect staff.put("/thermometers/none", `{"serial":"S-2"}`).status() == 404

    expect staff.put(path, `{"serial":"S-2","customer":null}`).json_at("customer") == "null"
    expect ann.client.get(path).status() == 404
    expect staff.put(path, `{"serial":"S-3"}`).json_at("customer") == "null"
    expect ann.client.get(path).status() == 404 and staff.get(path).text_at("serial") == "S-3"
  })
}

// What a PUT says about the customer.
type Naming = left_out | null | ann | bo | nobody

type Write =
  | put(Which, Naming)
  | add_thermometer
  | add_reading(Which)
  | withdraw_point(Which)
  | add_and_remove_certificate(Which)
  | appoint_and_dismiss_ann

type Writes = List<Write> where it.size <= 12

test "after any writes, a thermometer's customer is the last that was given for it" (writes: Writes)
    with scenarios {
  set_time_limit(2m)
  with_server(() => {
    (staff, ann, bo) = (log_in("admin"), sign_up("ann"), sign_up("bo"))
    paths = Which.all.map(_ => register(staff, ann))
    var customers = Which.all.map(_ => json.quote(ann.id))
    for i, write in writes {
      reply = match write {
        :put(which, naming) => {
          given: Text? = match naming {
            :left_out => none
            :null => "null"
            :ann => json.quote(ann.id)
            :bo => json.quote(bo.id)
            :nobody => `""`
          }

          var body: Text = "\"serial\":\"S-{i}\""
          if given is some(customer) {
            body.add(",\"customer\":{customer}")
            if naming is not :nobody { customers[Int(which)] = customer }
          }

          staff.put(paths[Int(which)], "\{{body}}")
        }
        :add_thermometer => staff.post("/thermometers", details("S-1", bo.id))
        :add_reading(which) => record(staff, paths[Int(which)], "tin", "1.8926")
        :withdraw_point(which) => staff.delete("{paths[Int(which)]}/points/tin")
        :add_and_remove_certificate(which) => {
          path = paths[Int(which)]
          staff.delete("{path}/certificates/{attach(staff, path).text_at("id")}")
        }
        :appoint_and_dismiss_ann => {
          _ = set_role(staff, ann.id, "technician")
          set_role(staff, ann.id, "customer")
        }
      }

      expect if write is :put(_, :nobody) { reply.status() == 422 } else { reply.status() < 300 }
      expect paths.map(path => staff.get(path).json_at("customer")) == customers
    }
  })
}

test "a serial that's corrected during a change of customer doesn't undo it" with scenarios {
  with_server(() => {
    (staff, ann, bo) = (log_in("admin"), sign_up("ann"), sign_up("bo"))
    path = register(staff, ann)
    bodies: List<Text> = [`{"serial":"S-2"}`, details("S-3", bo.id), `{"serial":"S-4"}`]
    replies = simulate(only: [], () => tasks.map_index(3, i => staff.put(path, bodies[i])))
    expect replies.all(reply => reply.status() == 200)
    expect staff.get(path).json_at("customer") == json.quote(bo.id)
  })
}
