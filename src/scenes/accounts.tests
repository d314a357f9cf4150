// Passwords, roles, and replacing an admin.
import server/scenarios { TestClient, anonymous, as_user, power_loss, start }
import ../main { start_with_admin, with_releases, with_server }
import ../roles { Role }
import ./helpers { Person, appoint, details, enter, log_in, record, register, set_role, sign_up }

test "a new password ends the old sessions" with scenarios {
  with_server(() => {
    ann = sign_up("ann").client
    reply = ann.put("/password", `{"old_password":"ann password","new_password":"a better one"}`)
    expect ann.get("/thermometers").status() == 401
    expect as_user("ann").with_login(reply).get("/thermometers").status() == 200
    expect anonymous().post("/login", "name=ann&password=a+better+one", :form).status() == 200
  })
}

test "only an admin appoints and dismisses technicians" with scenarios {
  with_server(() => {
    (admin, ann, tess) = (log_in("admin"), sign_up("ann"), sign_up("tess"))
    path = register(admin, ann)
    expect set_role(tess.client, tess.id, "technician").status() == 403
    expect set_role(admin, tess.id, "admin").status() == 400
    expect set_role(admin, "nobody", "technician").status() == 404

    expect set_role(admin, tess.id, "technician").status() == 204
    expect tess.client.get(path).status() == 200
    expect tess.client.post("/thermometers", details("S-2", ann.id)).status() == 201
    expect set_role(tess.client, ann.id, "technician").status() == 403

    expect set_role(admin, tess.id, "customer").status() == 204
    expect tess.client.get(path).status() == 404
  })
}

// Finds a member's role from what they may do, and changes nothing.
fn role_of(client: TestClient) -> Role {
  may_record = client.delete("/thermometers/none/points/tin").status()
  may_appoint = set_role(client, "nobody", "customer").status()
  match (may_record, may_appoint) {
    (403, 403) => :customer
    (404, 403) => :technician
    (404, 404) => :admin
    else => panic("no role gets {may_record} and {may_appoint}")
  }
}

test "an admin who is replaced becomes a customer, until they're appointed again" with scenarios {
  with_server(() => {
    admin = enter("/login", "admin")
    tess = appoint(admin.client, "tess")
    path = "/thermometers/{admin.client.post("/thermometers", `{"serial":"S-1"}`).text_at("id")}"

    start_with_admin("rita")
    for replaced in [admin.client, log_in("admin")] {
      expect record(replaced, path, "tin", "1.8926").status() == 403
      expect set_role(replaced, tess.id, "customer").status() == 403
      expect replaced.get(path).status() == 404
    }

    expect role_of(tess.client) is :technician
    expect set_role(log_in("rita"), admin.id, "technician").status() == 204
    expect role_of(admin.client) is :technician
  })
}

test "a start that adds nobody changes no role, and no password" with scenarios {
  with_server(() => {
    admin = log_in("admin")
    (tess, ann) = (appoint(admin, "tess"), sign_up("ann"))
    start_with_admin("rita")
    clients = [log_in("rita"), admin, tess.client, ann.client]
    for (name, password) in [
      ("admin", "admin password"),
      ("ann", "ann password"),
      ("", ""),
      ("rita", "a better one"),
      ("tom", "short"),
    ] {
      start(["ADMIN_NAME={name}", "ADMIN_PASSWORD={password}"])
      expect clients.map(client => role_of(client)) == [:admin, :customer, :technician, :customer]
    }

    expect anonymous().post("/login", "name=rita&password=a+better+one", :form).status() == 401
    expect role_of(log_in("rita")) is :admin
  })
}

// Leaves the earlier admins as they are, and goes back to this release.
fn add_admin_by_earlier_release(name: Str) {
  start_with_admin(name, release: :earlier)
  start_with_admin(name)
}

type Name = admin | rita | tom | una

type RoleStep = start_with(Name) | start_earlier_release_with(Name) | join(Name) | appoint(Name)

type RoleSteps = List<RoleStep> where it.size <= 8

data Holder { person: Person, role: Role }

test "after any starts, no admin from before the latest is staff, unless appointed again" (
  steps: RoleSteps,
) with scenarios {
  set_time_limit(2m)
  with_releases(() => {
    var model = Map<Name, Holder>(), latest = Name.admin
    model[:admin] = Holder { person: enter("/login", "admin"), role: :admin }
    for step in steps {
      match step {
        :start_with(name) | :start_earlier_release_with(name) => {
          is_current = step is :start_with(_)
          if is_current {
            start_with_admin(name.name)
          } else {
            add_admin_by_earlier_release(name.name)
          }

          if not model.has(name) {
            for other in model.keys() {
              if is_current and model[other].role is :admin { model[other].role = :customer }
            }

            model[name] = Holder { person: enter("/login", name.name), role: :admin }
            latest = name
          }
        }
        :join(name) => if not model.has(name) {
          model[name] = Holder { person: sign_up(name.name), role: :customer }
        }
        :appoint(name) => if model.has(name) and model[name].role is not :admin {
          admin = model[latest].person.client
          expect set_role(admin, model[name].person.id, "technician").status() == 204
          model[name].role = :technician
        }
      }

      for _, holder in model { expect role_of(holder.person.client) == holder.role }
    }
  })
}

test "whatever fails, a new admin is added and both earlier ones dismissed, or none of that"
    with scenarios {
  set_time_limit(2m)
  with_releases(() => {
    add_admin_by_earlier_release("rita")
    earlier = [log_in("admin"), log_in("rita")]
    expect earlier.all(client => role_of(client) is :admin)

    simulate(() => start_with_admin("tom"))
    power_loss()
    start_with_admin("")
    is_added = anonymous().post("/login", "name=tom&password=tom+password", :form).status() == 200
    for client in earlier {
      expect role_of(client) == if is_added { :customer } else { :admin }
    }

    start_with_admin("tom")
    expect role_of(log_in("tom")) is :admin and earlier.all(client => role_of(client) is :customer)
  })
}
