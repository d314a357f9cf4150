// Names in a query that its route doesn't read.
import server/scenarios { TestClient, anonymous }
import ../main { with_server }
import ./helpers {
  attach, is_refused, log_in, refuses_name, sign_up, table_query, zinc_thermometer,
}

test "a conversion with a misspelled subrange is refused" with scenarios {
  with_server(() => {
    staff = log_in("admin")
    url = "{zinc_thermometer(staff, sign_up("ann"))}/temperature"
    expect refuses_name(staff.get("{url}?ratio=1.5&subrang=water_tin"), "subrang")
    expect refuses_name(staff.get("{url}?ratio=1.5&Subrange=water_zinc"), "Subrange")
    expect is_refused(staff.get("{url}?ratio=1.5&subrange=water_tin"), 422, "incomplete")
  })
}

type QueryName = Text
  where it.size <= 40 and it != "ratio" and it != "subrange" and it != "ohms" and it != "water_ohms"

// Wherever the name stands, and whether or not the rest of the query is right.
fn expect_name_refused(client: TestClient, url: Str, name: Str) {
  odd = name.percent_encode()
  for query in [
    "ratio=1.5&{odd}=water_tin",
    "{odd}=&ratio=1.5",
    "ratio=1.5&{odd}=1&subrange=water_zinc",
    "{odd}=1.5",
    "ratio=0&subrange=zinc&{odd}=1",
  ] {
    expect refuses_name(client.get("{url}?{query}"), name)
  }
}

test "a conversion refuses any name that it doesn't read, and says which" (name: QueryName)
    with scenarios {
  with_server(() => {
    staff = log_in("admin")
    expect_name_refused(staff, "{zinc_thermometer(staff, sign_up("ann"))}/temperature", name)
  })
}

test "a conversion knows a name only if it's spelled exactly" with scenarios {
  with_server(() => {
    staff = log_in("admin")
    url = "{zinc_thermometer(staff, sign_up("ann"))}/temperature"
    for name in ["ratoi", "RATIO", "subranges", "subrange[]", "subrange ", "ratio=1", "limit", ""] {
      expect_name_refused(staff, url, name)
    }

    expect refuses_name(staff.get("{url}?ratio=1.5&water_tin"), "water_tin")
    expect is_refused(staff.get("{url}?ratio=1.5&%73ubrange=water_tin"), 422, "incomplete")
    expect staff.get("{url}?&ratio=1.5&").status() == 200
    expect anonymous().get("{url}?ratio=1.5&subrang=water_tin").status() == 401
  })
}

test "a conversion, a run or a table reports an unknown name ahead of a 404" with scenarios {
  with_server(() => {
    (staff, path) = (log_in("admin"), "/thermometers/none")
    expect staff.get("{path}/temperature?ratio=1.5").status() == 404
    for reply in [
      staff.get("{path}/temperature?ratio=1.5&foo=1"),
      staff.post("{path}/temperatures?foo=1", `{"ratios":[1.5]}`),
      staff.get("{path}/table?{table_query("100", "400", "100")}&foo=1"),
    ] {
      expect refuses_name(reply, "foo")
    }
  })
}

test "a route that isn't a conversion, a run or a table ignores an unknown name" with scenarios {
  with_server(() => {
    staff = log_in("admin")
    path = zinc_thermometer(staff, sign_up("ann"))
    for other in ["/thermometers", path, "{path}/readings", "{path}/fits", "{path}/certificates"] {
      expect staff.get("{other}?subrang=water_tin").status() == 200
    }

    expect attach(staff, path, name: "scan.pdf&subrang=water_tin").status() == 201
  })
}
