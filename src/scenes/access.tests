// Searches of every route, for one that mixes customers up or breaks a rule.
import json
import server/access_test { Customer }
import server/request_search
import server/scenarios { Reply, TestClient, anonymous }
import server/two_worlds
import ../main { with_server }
import ../model
import ./helpers {
  attach, details, get_table, log_in, ohms_thermometer, record, record_ohms, record_ratios,
  register, run, sign_up, table_query,
}

// The next two tests find each route by themselves. If they can't make a request to one work,
// send it one here.
fn set_up_customer(name: Str) -> Customer {
  (staff, person) = (log_in("admin"), sign_up(name))
  path = register(staff, person, "{name}'s")
  record_ratios(staff, path, model.all_ratios())
  expect record_ohms(staff, path, "water", "25.5").status() == 201
  expect record_ohms(staff, path, "tin", "48.2613", `,"water_ohms":25.5`).status() == 201
  for value in ["ohms=28.05&water_ohms=25.5", "ratio=1.1"] {
    expect person.client.get("{path}/temperature?{value}&subrange=water_gallium").status() == 200
  }

  for body in [
    `{"ohms":[28.05],"water_ohms":25.5,"subrange":"water_gallium"}`,
    `{"ratios":[1.1]}`,
  ] {
    expect run(person.client, path, body).status() == 200
  }

  expect get_table(person.client, path, "100", "400", "100").status() == 200
  expect attach(staff, path, "{name}.pdf", "{name}'s scan").status() == 201
  password = "{name} password"
  change = json.object().put("old_password", password).put("new_password", password).finish()
  expect person.client.put("/password", change).status() == 200
  spare = log_in(name)
  Customer {
    people: [log_in(name)],
    staff: [staff],
    staff_only: [
      "POST /thermometers",
      "PUT /thermometers/:id",
      "DELETE /thermometers/*",
      "POST /thermometers/:id/readings",
      "POST /thermometers/:id/certificates",
      "/members/*",
    ],
    leavers: [(spare, spare.new_request("POST", "/logout", ""))],
  }
}

test "each route keeps customers apart" with scenarios {
  set_time_limit(5m)
  access_test.run(with_server, set_up_customer)
}

test "no sequence of requests breaks a rule" (seed: request_search.Seed) with scenarios {
  set_time_limit(5m)
  request_search.run(with_server, seed, set_up_customer)
}

// This tries every word of the scene in every input, so it has a smaller set-up of its own.
test "nobody else can tell that Ann has a thermometer" with scenarios {
  set_time_limit(3m)
  two_worlds.run(with_server, worlds => {
    (staff, ann, bo) = (log_in("admin"), sign_up("ann"), sign_up("bo"))
    bos = ohms_thermometer(staff, bo)
    expect bo.client.get("{bos}/temperature?ohms=38.25").status() == 200
    expect run(bo.client, bos, `{"ohms":[38.25]}`).status() == 200
    _ = worlds.secretly(
      owner: ann.client,
      outsiders: [bo.client, anonymous()],
      () => staff.post("/thermometers", details("secret", ann.id)),
    )

    _ = register(staff, bo)  // If ids were counted, this one's would show it.
  })
}

// Returns the reply to the certificate.
fn fit_and_attach(staff: TestClient, path: Str) -> Reply {
  _ = record_ohms(staff, path, "water", "25.5")
  _ = record(staff, path, "gallium", "1.11812")
  expect staff.get("{path}/temperature?ratio=1.1").status() == 200
  attach(staff, path)
}

// Ann has a thermometer in both worlds, and Bo knows its id. Bo's own is measured and given a
// certificate afterward, with the same ratio and the same bytes, so a shared cache entry, file or
// counter would show in what he's sent.
test "nobody else can tell that Ann's thermometer has a fit or a certificate" with scenarios {
  set_time_limit(5m)
  two_worlds.run(with_server, worlds => {
    (staff, ann, bo) = (log_in("admin"), sign_up("ann"), sign_up("bo"))
    (anns, bos) = (register(staff, ann), register(staff, bo))

    // A server's first upload takes longer than the rest, and an id shows when it was made.
    _ = attach(staff, bos, bytes: "an earlier scan")
    _ = worlds.secretly(owner: ann.client, outsiders: [bo.client, anonymous()], () => {
      fit_and_attach(staff, anns)
    })

    _ = fit_and_attach(staff, bos)
    for path in [anns, bos] {
      _ = run(bo.client, path, `{"ohms":[28.05],"water_ohms":25.5}`)
    }

    for query in ["ratio=1.1", "ohms=28.05", "ohms=28.05&water_ohms=25.05"] {
      worlds.also_get(["{anns}/temperature?{query}", "{bos}/temperature?{query}"])
    }

    layout = table_query("10", "20", "5", "water_gallium")
    worlds.also_get(["{anns}/table?{layout}", "{bos}/table?{layout}"])
  })
}
