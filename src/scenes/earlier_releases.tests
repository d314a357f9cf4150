// Readings that an earlier release could save, and this one can't.
import server/scenarios { kill }
import ../main { start_release, with_releases }
import ./helpers {
  converted, converted_ohms, get_table, is_refused, items_of, log_in, missing_from,
  ohms_thermometer, record, record_ohms, register, run, shown, sign_up, zinc_thermometer,
}

test "a mistyped ratio that an earlier release saved is listed, and never fitted" with scenarios {
  with_releases(() => {
    staff = log_in("admin")
    path = zinc_thermometer(staff, sign_up("ann"))
    kill()
    start_release(:earlier)
    expect record(staff, path, "gallium", "11.1812").status() == 201
    kill()
    start_release(:current)

    fits = staff.get("{path}/fits")
    expect fits.text_at("subranges.water_gallium.status") == "inconsistent"
    expect fits.text_at("subranges.mercury_gallium.status") == "incomplete"
    expect fits.text_at("subranges.water_zinc.status") == "fitted"
    expect converted(staff, path, "1.5") == "4 water_zinc 401.02002"
    by_gallium = "{path}/temperature?ratio=1.5&subrange=water_gallium"
    expect is_refused(staff.get(by_gallium), 422, "inconsistent")
    expect is_refused(get_table(staff, path, "10", "20", "5", "water_gallium"), 422, "inconsistent")
    expect staff.get("{path}/readings").int_at("items.size") == 4

    if each(false, true) {
      expect staff.delete("{path}/points/gallium").int_at("revision") == 5
      expect is_refused(staff.get(by_gallium), 422, "incomplete")
    }

    expect record(staff, path, "gallium", "1.11812").status() == 201
    expect staff.get("{path}/fits").text_at("subranges.water_gallium.status") == "fitted"
    expect staff.get("{path}/readings").json_at("items.3.ratio") == "11.1812"
  })
}

test "readings that an earlier release saved have no ohms, and take any water_ohms" with scenarios {
  with_releases(() => {
    staff = log_in("admin")
    path = register(staff, sign_up("ann"))
    kill()
    start_release(:earlier)
    for (point, ratio) in [("water", "1"), ("tin", "1.8926"), ("zinc", "2.5686")] {
      expect record(staff, path, point, ratio).status() == 201
    }

    kill()
    start_release(:current)

    listed = staff.get("{path}/readings")
    for i in 0..3 { expect shown(listed, "items.{i}.").ends_with(" null null") }
    expect staff.get("{path}/temperature?ratio=1.5").body
      == `{"serial":"S-1","revision":3,"subrange":"water_zinc","kelvin":401.02002,"celsius":127.87002}`
    for reply in [
      staff.get("{path}/temperature?ohms=38.25"),
      run(staff, path, `{"ohms":[38.25]}`),
      record_ohms(staff, path, "gallium", "28.5123"),
    ] {
      expect is_refused(reply, 422, "no_water_resistance")
    }

    expect converted_ohms(staff, path, "150&water_ohms=100") == "401.02002 100"
    expect items_of(run(staff, path, `{"ohms":[150],"water_ohms":100}`)) == ["401.02002 water_zinc"]
    expect record_ohms(staff, path, "gallium", "111.812", `,"water_ohms":100`).status() == 201
    expect staff.get("{path}/fits").json_at("water_ohms") == "null"
  })
}

test "a point that an earlier release divided by an unchecked water_ohms is missing"
    with scenarios {
  with_releases(() => {
    staff = log_in("admin")
    path = ohms_thermometer(staff, sign_up("ann"))
    expect record(staff, path, "water", "1").status() == 201
    start_release(:earlier)
    expect record_ohms(staff, path, "tin", "47.41", `,"water_ohms":25.05,"ratio":1.8926`).status()
      == 201
    start_release(:current)

    expect missing_from(staff, path) == "tin"
    expect is_refused(staff.get("{path}/temperature?ratio=1.5"), 422, "no_subrange")
    expect shown(staff.get("{path}/readings"), "items.4.") == "1.892600000 47.41 25.05"
  })
}
