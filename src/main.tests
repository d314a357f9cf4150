// These tests run the real server on a simulated network, disk and clock.
import json
import server/scenarios { Reply, TestClient, anonymous, as_user }

fn with_server(scene: fn()) {
  scenarios.run(main, settings: ["ADMIN_NAME=admin", "ADMIN_PASSWORD=admin password"], scene)
}

data Person { id: Text, client: TestClient }

fn enter(path: Str, name: Str) -> Person {
  reply = anonymous().post(path, "name={name}&password={name}+password", :form)
  Person { id: reply.text_at("id"), client: as_user(name).with_login(reply) }
}

fn sign_up(name: Str) -> Person { enter("/join", name) }

fn log_in(name: Str) -> TestClient { enter("/login", name).client }

fn details(serial: Str, customer: Str) -> Text {
  json.object().put("serial", serial).put("customer", customer).finish()
}

fn is_refused(reply: Reply, status: Int, code: Str) -> Bool {
  reply.status() == status and reply.text_at("error") == code
}

test "staff register a thermometer for a customer or for the lab" with scenarios {
  with_server(() => {
    (staff, ann) = (log_in("admin"), sign_up("ann"))
    hers = staff.post("/thermometers", details("S-1", ann.id))
    expect hers.status() == 201 and hers.text_at("serial") == "S-1"
    expect hers.text_at("customer") == ann.id
    expect staff.post("/thermometers", `{"serial":"S-2"}`).json_at("customer") == "null"

    expect ann.client.post("/thermometers", details("S-3", ann.id)).status() == 403
    expect staff.post("/thermometers", details(" ", ann.id)).status() == 400
    for nobody in ["", "ann"] {
      expect is_refused(
        staff.post("/thermometers", details("S-3", nobody)),
        422,
        "unknown_customer",
      )
    }
  })
}
