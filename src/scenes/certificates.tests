// Attaching, downloading and removing scanned certificates.
import tasks
import server/scenarios { TestClient, power_loss, start }
import ../main { with_server }
import ./helpers {
  Person, Which, appoint, attach, details, enter, is_refused, log_in, ohms_thermometer, register,
  scan, set_role, sign_up,
}

test "a certificate comes back as it was sent, to staff and its customer alone" with scenarios {
  with_server(() => {
    (staff, ann, bo) = (log_in("admin"), sign_up("ann"), sign_up("bo"))
    (path, bos) = (register(staff, ann), register(staff, bo))
    id = attach(staff, path).text_at("id")
    power_loss()
    start([])

    listed = ann.client.get("{path}/certificates")
    expect listed.int_at("items.size") == 1 and listed.text_at("items.0.id") == id
    expect listed.text_at("items.0.name") == "scan.pdf"
      and listed.int_at("items.0.bytes") == scan.size
    for client in [staff, ann.client] {
      file = client.get("{path}/certificates/{id}")
      expect file.bytes() == scan and file.header("content-type") == "application/pdf"
    }

    for theirs in [path, bos] {
      expect bo.client.get("{theirs}/certificates/{id}").status() == 404
    }
  })
}

test "certificates with no media type are plain bytes, and are listed a page at a time"
    with scenarios {
  with_server(() => {
    staff = log_in("admin")
    url = "{ohms_thermometer(staff, sign_up("ann"))}/certificates"
    for name in ["a", "b", "c"] {
      attached = staff.call_with_bytes("POST", "{url}?name={name}", "hello")
      expect attached.text_at("media_type") == "application/octet-stream"
      file = staff.get("{url}/{attached.text_at("id")}")
      expect file.body == "hello" and file.header("content-type") == "application/octet-stream"
    }

    first = staff.get("{url}?limit=2")
    expect first.int_at("items.size") == 2
    expect first.text_at("items.0.name") == "a" and first.text_at("items.1.name") == "b"
    rest = staff.get("{url}?limit=2&from={first.text_at("next")}")
    expect rest.int_at("items.size") == 1 and rest.text_at("items.0.name") == "c"
    expect rest.json_at("next") == "null"
  })
}

test "a certificate needs staff, a thermometer, a name and some bytes" with scenarios {
  with_server(() => {
    (staff, ann) = (log_in("admin"), sign_up("ann"))
    path = register(staff, ann)
    expect attach(ann.client, path).status() == 403
    expect attach(staff, "/thermometers/none").status() == 404
    expect attach(staff, path, name: "").status() == 400
    expect is_refused(attach(staff, path, bytes: []), 400, "empty")
    expect staff.get("{path}/certificates").int_at("items.size") == 0
  })
}

test "a certificate's name and media type may each have 255 bytes, and no more" with scenarios {
  with_server(() => {
    staff = log_in("admin")
    path = register(staff, sign_up("ann"))
    (name, media_type) = ("é".repeat(127) + "x", "application/" + "x".repeat(243))
    for (more_name, more_type, status) in [("x", "", 400), ("", "x", 400), ("", "", 201)] {
      typed = staff.with_header("content-type", media_type + more_type)
      url = "{path}/certificates?name={name.percent_encode()}{more_name}"
      expect typed.call_with_bytes("POST", url, scan).status() == status
    }

    listed = staff.get("{path}/certificates")
    expect listed.int_at("items.size") == 1 and listed.text_at("items.0.name") == name
    expect listed.text_at("items.0.media_type") == media_type
    expect staff.get("{path}/certificates/{listed.text_at("items.0.id")}").bytes() == scan
  })
}

// This sends a byte every 30 s on a raw connection, since a minute's silence also ends an upload.
test "an upload may take 30 minutes, and no more" with scenarios {
  (minutes, is_kept) = each((29, true), (31, false))
  with_server(() => {
    admin = enter("/login", "admin")
    path = register(admin.client, sign_up("ann"))
    head = "POST {path}/certificates?name=scan.pdf HTTP/1.1\r\nhost: 127.0.0.1\r\n"
      + "authorization: Bearer {admin.token}\r\ncontent-length: {2 * minutes}\r\n\r\n"
    var reply = scenarios.write_bytes("upload", head, 30s)
    for _ in 0..2 * minutes {
      if not reply.bytes().is_empty() { break }
      reply = scenarios.write_bytes("upload", "x", 30s)
    }

    expect reply.body.starts_with(if is_kept { "HTTP/1.1 201" } else { "HTTP/1.1 504" })
    expect admin.client.get("{path}/certificates").int_at("items.size")
      == if is_kept { 1 } else { 0 }
  })
}

test "whatever fails, an acknowledged certificate is kept and a retry doesn't attach it twice"
    with scenarios {
  with_server(() => {
    staff = log_in("admin")
    path = register(staff, sign_up("ann"))
    once = staff.with_header("idempotency-key", "k")
    reply = simulate(() => attach(once, path))
    if reply.end is :status(201) {
      expect staff.get("{path}/certificates/{reply.text_at("id")}").bytes() == scan
    }

    id = attach(once, path).text_at("id")
    expect staff.get("{path}/certificates/{id}").bytes() == scan
    expect staff.get("{path}/certificates").int_at("items.size") == 1
  })
}

// It's much more than a connection holds unread.
const long_scan_size = 1 << 20

// Attaches a long scan, and returns its path.
fn attach_long_scan(staff: TestClient, path: Str) -> Text {
  id = attach(staff, path, bytes: List.filled(long_scan_size, u8('x'))).text_at("id")
  "{path}/certificates/{id}"
}

// Starts to download a long scan, and reads nothing until 35 s after `meanwhile`. Returns whether
// all of it came.
fn slow_download_finishes(reader: Person, file: Str, meanwhile: fn()) -> Bool {
  head = "GET {file} HTTP/1.1\r\nhost: 127.0.0.1\r\nauthorization: Bearer {reader.token}\r\n\r\n"
  expect scenarios.write_bytes("download", head, 0s).bytes().is_empty()
  scenarios.wait(1s)
  meanwhile()
  scenarios.wait(35s)
  reply = scenarios.write_bytes("download", "", 10s)

  // A download is cut off by resetting its connection, which drops whatever hadn't been read.
  if reply.is_closed() and reply.bytes().is_empty() { return false }
  expect reply.bytes().starts_with("HTTP/1.1 200") and reply.bytes().size > long_scan_size
  true
}

test "a download stops once its thermometer is given to another customer" with scenarios {
  with_server(() => {
    (staff, ann, bo) = (log_in("admin"), sign_up("ann"), sign_up("bo"))
    path = register(staff, ann)
    expect not slow_download_finishes(ann, attach_long_scan(staff, path), () => {
      expect staff.put(path, details("S-1", bo.id)).status() == 200
    })
  })
}

type Change = rename | give_away | keep_for_lab | remove | remove_another | dismiss | log_out

test "whatever changes, a download goes on only if its reader could start it again" with scenarios {
  (change, is_technician) = (each(Change.all), each(false, true))
  with_server(() => {
    (admin, ann, bo) = (log_in("admin"), sign_up("ann"), sign_up("bo"))
    tess = appoint(admin, "tess")
    path = register(admin, ann)
    (file, another) = (attach_long_scan(admin, path), attach(admin, path).text_at("id"))
    reader = if is_technician { tess } else { ann }
    finished = slow_download_finishes(reader, file, () => {
      reply = match change {
        :rename => admin.put(path, details("S-2", ann.id))
        :give_away => admin.put(path, details("S-1", bo.id))
        :keep_for_lab => admin.put(path, `{"serial":"S-1","customer":null}`)
        :remove => admin.delete(file)
        :remove_another => admin.delete("{path}/certificates/{another}")
        :dismiss => set_role(admin, tess.id, "customer")
        :log_out => reader.client.post("/logout", "")
      }

      expect reply.status() < 300
    })

    expect finished == (reader.client.get(file).status() == 200)
  })
}

test "staff remove a certificate that was attached by mistake" with scenarios {
  with_server(() => {
    (staff, ann) = (log_in("admin"), sign_up("ann"))
    path = register(staff, ann)
    file = "{path}/certificates/{attach(staff, path).text_at("id")}"
    expect ann.client.delete(file).status() == 403
    expect staff.delete(file).status() == 204
    expect ann.client.get(file).status() == 404 and staff.delete(file).status() == 404
  })
}

fn lines_with(since: scenarios.Checkpoint, texts: [Str]) -> Int {
  since.log_lines().count(line => texts.all(text => line.contains(text)))
}

test "the log says which certificate was removed, from what and by whom" with scenarios {
  with_server(() => {
    tess = appoint(log_in("admin"), "tess")
    path = register(tess.client, sign_up("ann"))
    since = scenarios.checkpoint()
    id = attach(tess.client, path, bytes: "hello").text_at("id")
    sha256 = "2cf24dba5fb0a30e26e83b2ac5b9e29e1b161e5c1fa7425e73043362938b9824"
    for status in [204, 404] {
      expect tess.client.delete("{path}/certificates/{id}").status() == status
      expect lines_with(since, [path.trim_prefix("/thermometers/"), id, tess.id, sha256]) == 1
    }
  })
}

type Attempt =
  | by_admin
  | by_technician
  | with_a_key  // The second of these is a repeat.
  | by_customer
  | under_another_thermometer
  | on_a_full_disk

type Attempts = List<(Which, Attempt)> where it.size <= 8

test "after any attempts, the log has one line for each certificate that's gone, and no other" (
  attempts: Attempts,
) with scenarios {
  set_time_limit(2m)
  with_server(() => {
    (admin, ann) = (enter("/login", "admin"), sign_up("ann"))
    tess = appoint(admin.client, "tess")
    (path, other) = (register(admin.client, ann), register(admin.client, ann))
    since = scenarios.checkpoint()
    attached = Which.all.map(which => attach(admin.client, path, bytes: which.name))
    var removers = Map<Which, Text>()
    for (which, attempt) in attempts {
      id = attached[Int(which)].text_at("id")
      file = "{path}/certificates/{id}"
      _ = match attempt {
        :by_admin => admin.client.delete(file)
        :by_technician => tess.client.delete(file)
        :with_a_key => tess.client.with_header("idempotency-key", "k").delete(file)
        :by_customer => ann.client.delete(file)
        :under_another_thermometer => tess.client.delete("{other}/certificates/{id}")
        :on_a_full_disk => {
          scenarios.set_disk_fault(:full)
          reply = tess.client.delete(file)
          scenarios.set_disk_fault(:ok)
          reply
        }
      }

      if ann.client.get(file).status() == 404 and not removers.has(which) {
        removers[which] = if attempt is :by_admin { admin.id } else { tess.id }
      }
    }

    for which in Which.all {
      (id, sha256) = (attached[Int(which)].text_at("id"), attached[Int(which)].text_at("sha256"))
      expect lines_with(since, [sha256]) == if removers.has(which) { 1 } else { 0 }
      if removers.get(which) is some(remover) {
        expect lines_with(since, [path.trim_prefix("/thermometers/"), id, remover, sha256]) == 1
      }
    }
  })
}

test "of staff who remove a certificate at the same time, the log names the one who did"
    with scenarios {
  with_server(() => {
    admin = enter("/login", "admin")
    staff = [admin, appoint(admin.client, "tess"), appoint(admin.client, "tom")]
    path = register(admin.client, sign_up("ann"))
    attached = attach(admin.client, path)
    (file, since) = ("{path}/certificates/{attached.text_at("id")}", scenarios.checkpoint())
    replies = simulate(only: [], () => tasks.map_index(3, i => staff[i].client.delete(file)))
    expect replies.map(reply => reply.status()).sorted() == [204, 404, 404]
    for i, person in staff {
      expect lines_with(since, [attached.text_at("sha256"), person.id])
        == if replies[i].status() == 204 { 1 } else { 0 }
    }
  })
}
