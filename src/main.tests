// These tests run the real server on a simulated network, disk and clock.
import json
import tasks
import server/http { Request, Response, Staff }
import server/private_rows { Private }
import server/scenarios { Reply, TestClient, anonymous, as_user, kill, power_loss, start }
import server/verbs { Verbs }
import ./its90 { Kelvin }
import ./resistance { Ohms }
import ./scenes/helpers {
  Person, Varied, Which, appoint, at_100_celsius, attach, column, converted, converted_ohms,
  details, enter, get_table, is_refused, items_of, log_in, missing_from, model_thermometer,
  names_at, number_at, ohms_thermometer, out_of_order, record, record_ohms, refuses_name, register,
  run, scan, shown, sign_up, subrange_table, table_query, zinc_thermometer,
}
import ./state { Reading }

pub const admin_settings: [Str] = ["ADMIN_NAME=admin", "ADMIN_PASSWORD=admin password"]

pub fn with_server(scene: fn()) { scenarios.run(main, settings: admin_settings, scene) }

// This stands for the earlier releases. Its one route saves any reading, and it dismisses no admin.
fn unbounded_main() {
  with saved_state.Store = database.open() {
    members.add_admin_from_env("ADMIN_NAME", "ADMIN_PASSWORD", database, role: Role.admin.level)
    http.serve(
      "127.0.0.1",
      8090,
      http.Config { staff_role: Role.technician.level },
      sign_in,
      http.coded_errors,
      router => router.write("POST /thermometers/:id/readings", record_unbounded),
      store: database.upkeep(),
    )
  }
}

data Unchecked is json.Json {
  point: its90.Point,
  ratio: its90.Ratio,
  ohms: Ohms?,
  water_ohms: Ohms?,
}

fn record_unbounded(caller: Staff<Text>, request: Request, id: Str, sent: Unchecked) -> Response {
  database.write(request, caller, (state, tx) => {
    reading = Reading {
      point: sent.point,
      ratio: sent.ratio,
      ohms: sent.ohms,
      water_ohms: sent.water_ohms,
      recorded_by: tx.user_id,
      recorded_at: tx.now,
    }

    state.readings.insert((id, state.revision(id) + 1), Private(id, reading))
    http.empty(201)
  })
}

pub fn either_main() -> u8 {
  if Env.get("RELEASE") != "unbounded" { return main() }
  unbounded_main() catch _ { return 1 }
  0
}

test "a mistyped ratio that an earlier release saved is listed, and never fitted" with scenarios {
  scenarios.run(either_main, settings: admin_settings, () => {
    staff = log_in("admin")
    path = zinc_thermometer(staff, sign_up("ann"))
    kill()
    start(["RELEASE=unbounded"])
    expect record(staff, path, "gallium", "11.1812").status() == 201
    kill()
    start(["RELEASE=current"])

    fits = staff.get("{path}/fits")
    expect fits.text_at("subranges.water_gallium.status") == "inconsistent"
    expect fits.text_at("subranges.mercury_gallium.status") == "incomplete"
    expect fits.text_at("subranges.water_zinc.status") == "fitted"
    expect converted(staff, path, "1.5") == "4 water_zinc 401.02002"
    by_gallium = "{path}/temperature?ratio=1.5&subrange=water_gallium"
    expect is_refused(staff.get(by_gallium), 422, "inconsistent")
    expect is_refused(get_table(staff, path, "10", "20", "5", "water_gallium"), 422, "inconsistent")
    expect staff.get("{path}/readings").int_at("items.size") == 4

    if each(false, true) {
      expect staff.delete("{path}/points/gallium").int_at("revision") == 5
      expect is_refused(staff.get(by_gallium), 422, "incomplete")
    }

    expect record(staff, path, "gallium", "1.11812").status() == 201
    expect staff.get("{path}/fits").text_at("subranges.water_gallium.status") == "fitted"
    expect staff.get("{path}/readings").json_at("items.3.ratio") == "11.1812"
  })
}

test "readings that an earlier release saved have no ohms, and take any water_ohms" with scenarios {
  scenarios.run(either_main, settings: admin_settings, () => {
    staff = log_in("admin")
    path = register(staff, sign_up("ann"))
    kill()
    start(["RELEASE=unbounded"])
    for (point, ratio) in [("water", "1"), ("tin", "1.8926"), ("zinc", "2.5686")] {
      expect record(staff, path, point, ratio).status() == 201
    }

    kill()
    start(["RELEASE=current"])

    listed = staff.get("{path}/readings")
    for i in 0..3 { expect shown(listed, "items.{i}.").ends_with(" null null") }
    expect staff.get("{path}/temperature?ratio=1.5").body
      == `{"serial":"S-1","revision":3,"subrange":"water_zinc","kelvin":401.02002,"celsius":127.87002}`
    for reply in [
      staff.get("{path}/temperature?ohms=38.25"),
      run(staff, path, `{"ohms":[38.25]}`),
      record_ohms(staff, path, "gallium", "28.5123"),
    ] {
      expect is_refused(reply, 422, "no_water_resistance")
    }

    expect converted_ohms(staff, path, "150&water_ohms=100") == "401.02002 100"
    expect items_of(run(staff, path, `{"ohms":[150],"water_ohms":100}`)) == ["401.02002 water_zinc"]
    expect record_ohms(staff, path, "gallium", "111.812", `,"water_ohms":100`).status() == 201
    expect staff.get("{path}/fits").json_at("water_ohms") == "null"
  })
}

test "a point that an earlier release divided by an unchecked water_ohms is missing"
    with scenarios {
  scenarios.run(either_main, settings: admin_settings, () => {
    staff = log_in("admin")
    path = ohms_thermometer(staff, sign_up("ann"))
    expect record(staff, path, "water", "1").status() == 201
    start(["RELEASE=unbounded"])
    expect record_ohms(staff, path, "tin", "47.41", `,"water_ohms":25.05,"ratio":1.8926`).status()
      == 201
    start(["RELEASE=current"])

    expect missing_from(staff, path) == "tin"
    expect is_refused(staff.get("{path}/temperature?ratio=1.5"), 422, "no_subrange")
    expect shown(staff.get("{path}/readings"), "items.4.") == "1.892600000 47.41 25.05"
  })
}

test "a certificate comes back as it was sent, to staff and its customer alone" with scenarios {
  with_server(() => {
    (staff, ann, bo) = (log_in("admin"), sign_up("ann"), sign_up("bo"))
    (path, bos) = (register(staff, ann), register(staff, bo))
    id = attach(staff, path).text_at("id")
    power_loss()
    start([])

    listed = ann.client.get("{path}/certificates")
    expect listed.int_at("items.size") == 1 and listed.text_at("items.0.id") == id
    expect listed.text_at("items.0.name") == "scan.pdf"
      and listed.int_at("items.0.bytes") == scan.size
    for client in [staff, ann.client] {
      file = client.get("{path}/certificates/{id}")
      expect file.bytes() == scan and file.header("content-type") == "application/pdf"
    }

    for theirs in [path, bos] {
      expect bo.client.get("{theirs}/certificates/{id}").status() == 404
    }
  })
}

test "a certificate needs staff, a thermometer, a name and some bytes" with scenarios {
  with_server(() => {
    (staff, ann) = (log_in("admin"), sign_up("ann"))
    path = register(staff, ann)
    expect attach(ann.client, path).status() == 403
    expect attach(staff, "/thermometers/none").status() == 404
    expect attach(staff, path, name: "").status() == 400
    expect is_refused(attach(staff, path, bytes: []), 400, "empty")
    expect staff.get("{path}/certificates").int_at("items.size") == 0
  })
}

test "a certificate's name and media type may each have 255 bytes, and no more" with scenarios {
  with_server(() => {
    staff = log_in("admin")
    path = register(staff, sign_up("ann"))
    (name, media_type) = ("é".repeat(127) + "x", "application/" + "x".repeat(243))
    for (more_name, more_type, status) in [("x", "", 400), ("", "x", 400), ("", "", 201)] {
      typed = staff.with_header("content-type", media_type + more_type)
      url = "{path}/certificates?name={name.percent_encode()}{more_name}"
      expect typed.call_with_bytes("POST", url, scan).status() == status
    }

    listed = staff.get("{path}/certificates")
    expect listed.int_at("items.size") == 1 and listed.text_at("items.0.name") == name
    expect listed.text_at("items.0.media_type") == media_type
    expect staff.get("{path}/certificates/{listed.text_at("items.0.id")}").bytes() == scan
  })
}

// This sends a byte every 30 s on a raw connection, since a minute's silence also ends an upload.
test "an upload may take 30 minutes, and no more" with scenarios {
  (minutes, is_kept) = each((29, true), (31, false))
  with_server(() => {
    staff = log_in("admin")
    path = register(staff, sign_up("ann"))
    token = anonymous().post("/login", "name=admin&password=admin+password", :form).text_at("token")
    head = "POST {path}/certificates?name=scan.pdf HTTP/1.1\r\nhost: 127.0.0.1\r\n"
      + "authorization: Bearer {token}\r\ncontent-length: {2 * minutes}\r\n\r\n"
    var reply = scenarios.write_bytes("upload", head, 30s)
    for _ in 0..2 * minutes {
      if not reply.bytes().is_empty() { break }
      reply = scenarios.write_bytes("upload", "x", 30s)
    }

    expect reply.body.starts_with(if is_kept { "HTTP/1.1 201" } else { "HTTP/1.1 504" })
    expect staff.get("{path}/certificates").int_at("items.size") == if is_kept { 1 } else { 0 }
  })
}

test "whatever fails, an acknowledged certificate is kept and a retry doesn't attach it twice"
    with scenarios {
  with_server(() => {
    staff = log_in("admin")
    path = register(staff, sign_up("ann"))
    once = staff.with_header("idempotency-key", "k")
    reply = simulate(() => attach(once, path))
    if reply.end is :status(201) {
      expect staff.get("{path}/certificates/{reply.text_at("id")}").bytes() == scan
    }

    id = attach(once, path).text_at("id")
    expect staff.get("{path}/certificates/{id}").bytes() == scan
    expect staff.get("{path}/certificates").int_at("items.size") == 1
  })
}

test "staff remove a certificate that was attached by mistake" with scenarios {
  with_server(() => {
    (staff, ann) = (log_in("admin"), sign_up("ann"))
    path = register(staff, ann)
    file = "{path}/certificates/{attach(staff, path).text_at("id")}"
    expect ann.client.delete(file).status() == 403
    expect staff.delete(file).status() == 204
    expect ann.client.get(file).status() == 404 and staff.delete(file).status() == 404
  })
}

pub fn start_with_admin(name: Str, release: Str = "current") {
  start(["ADMIN_NAME={name}", "ADMIN_PASSWORD={name} password", "RELEASE={release}"])
}

fn lines_with(since: scenarios.Checkpoint, texts: [Str]) -> Int {
  since.log_lines().count(line => texts.all(text => line.contains(text)))
}

test "the log says which certificate was removed, from what and by whom" with scenarios {
  with_server(() => {
    tess = appoint(log_in("admin"), "tess")
    path = register(tess.client, sign_up("ann"))
    since = scenarios.checkpoint()
    id = attach(tess.client, path, bytes: "hello").text_at("id")
    sha256 = "2cf24dba5fb0a30e26e83b2ac5b9e29e1b161e5c1fa7425e73043362938b9824"
    for status in [204, 404] {
      expect tess.client.delete("{path}/certificates/{id}").status() == status
      expect lines_with(since, [path.trim_prefix("/thermometers/"), id, tess.id, sha256]) == 1
    }
  })
}

type Attempt =
  | by_admin
  | by_technician
  | with_a_key  // The second of these is a repeat.
  | by_customer
  | under_another_thermometer
  | on_a_full_disk

type Attempts = List<(Which, Attempt)> where it.size <= 8

test "after any attempts, the log has one line for each certificate that's gone, and no other" (
  attempts: Attempts,
) with scenarios {
  set_time_limit(2m)
  with_server(() => {
    (admin, ann) = (enter("/login", "admin"), sign_up("ann"))
    tess = appoint(admin.client, "tess")
    (path, other) = (register(admin.client, ann), register(admin.client, ann))
    since = scenarios.checkpoint()
    attached = Which.all.map(which => attach(admin.client, path, bytes: which.name))
    var removers = Map<Which, Text>()
    for (which, attempt) in attempts {
      id = attached[Int(which)].text_at("id")
      file = "{path}/certificates/{id}"
      _ = match attempt {
        :by_admin => admin.client.delete(file)
        :by_technician => tess.client.delete(file)
        :with_a_key => tess.client.with_header("idempotency-key", "k").delete(file)
        :by_customer => ann.client.delete(file)
        :under_another_thermometer => tess.client.delete("{other}/certificates/{id}")
        :on_a_full_disk => {
          scenarios.set_disk_fault(:full)
          reply = tess.client.delete(file)
          scenarios.set_disk_fault(:ok)
          reply
        }
      }

      if ann.client.get(file).status() == 404 and not removers.has(which) {
        removers[which] = if attempt is :by_admin { admin.id } else { tess.id }
      }
    }

    for which in Which.all {
      (id, sha256) = (attached[Int(which)].text_at("id"), attached[Int(which)].text_at("sha256"))
      expect lines_with(since, [sha256]) == if removers.has(which) { 1 } else { 0 }
      if removers.get(which) is some(remover) {
        expect lines_with(since, [path.trim_prefix("/thermometers/"), id, remover, sha256]) == 1
      }
    }
  })
}

test "of staff who remove a certificate at the same time, the log names the one who did"
    with scenarios {
  with_server(() => {
    admin = enter("/login", "admin")
    staff = [admin, appoint(admin.client, "tess"), appoint(admin.client, "tom")]
    path = register(admin.client, sign_up("ann"))
    attached = attach(admin.client, path)
    (file, since) = ("{path}/certificates/{attached.text_at("id")}", scenarios.checkpoint())
    replies = simulate(only: [], () => tasks.map_index(3, i => staff[i].client.delete(file)))
    expect replies.map(reply => reply.status()).sorted() == [204, 404, 404]
    for i, person in staff {
      expect lines_with(since, [attached.text_at("sha256"), person.id])
        == if replies[i].status() == 204 { 1 } else { 0 }
    }
  })
}

// It's much more than a connection holds unread.
const long_scan_size = 1 << 20

// Attaches a long scan, and returns its path.
fn attach_long_scan(staff: TestClient, path: Str) -> Text {
  id = attach(staff, path, bytes: List.filled(long_scan_size, u8('x'))).text_at("id")
  "{path}/certificates/{id}"
}

// Starts to download a long scan, and reads nothing until 35 s after `meanwhile`. Returns whether
// all of it came.
fn slow_download_finishes(reader: Person, file: Str, meanwhile: fn()) -> Bool {
  head = "GET {file} HTTP/1.1\r\nhost: 127.0.0.1\r\nauthorization: Bearer {reader.token}\r\n\r\n"
  expect scenarios.write_bytes("download", head, 0s).bytes().is_empty()
  scenarios.wait(1s)
  meanwhile()
  scenarios.wait(35s)
  reply = scenarios.write_bytes("download", "", 10s)

  // A download is cut off by resetting its connection, which drops whatever hadn't been read.
  if reply.is_closed() and reply.bytes().is_empty() { return false }
  expect reply.bytes().starts_with("HTTP/1.1 200") and reply.bytes().size > long_scan_size
  true
}

test "a download stops once its thermometer is given to another customer" with scenarios {
  with_server(() => {
    (staff, ann, bo) = (log_in("admin"), sign_up("ann"), sign_up("bo"))
    path = register(staff, ann)
    expect not slow_download_finishes(ann, attach_long_scan(staff, path), () => {
      expect staff.put(path, details("S-1", bo.id)).status() == 200
    })
  })
}

type Change = rename | give_away | keep_for_lab | remove | remove_another | dismiss | log_out

test "whatever changes, a download goes on only if its reader could start it again" with scenarios {
  (change, is_technician) = (each(Change.all), each(false, true))
  with_server(() => {
    (admin, ann, bo, tess) = (log_in("admin"), sign_up("ann"), sign_up("bo"), sign_up("tess"))
    _ = admin.put("/members/{tess.id}/role", `{"role":"technician"}`)
    path = register(admin, ann)
    (file, another) = (attach_long_scan(admin, path), attach(admin, path).text_at("id"))
    reader = if is_technician { tess } else { ann }
    finished = slow_download_finishes(reader, file, () => {
      reply = match change {
        :rename => admin.put(path, details("S-2", ann.id))
        :give_away => admin.put(path, details("S-1", bo.id))
        :keep_for_lab => admin.put(path, `{"serial":"S-1","customer":null}`)
        :remove => admin.delete(file)
        :remove_another => admin.delete("{path}/certificates/{another}")
        :dismiss => admin.put("/members/{tess.id}/role", `{"role":"customer"}`)
        :log_out => reader.client.post("/logout", "")
      }

      expect reply.status() < 300
    })

    expect finished == (reader.client.get(file).status() == 200)
  })
}
