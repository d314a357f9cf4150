// Generated histories of water readings, against a model.
import json
import server/scenarios { Reply, TestClient, power_loss, start }
import ../main { with_server }
import ./helpers {
  Varied, get_table, is_refused, log_in, missing_from, number_at, record, record_ohms, register,
  run, sign_up,
}

// Resistances at the water point. Each is within 0.1% of those beside it, and no other.
table Level | milliohms: Int {
  lower     | 25_480
  middle    | 25_500
  higher    | 25_520
  highest   | 25_540
}

fn Level.ohms(self) -> F64 { F64(@milliohms) / 1000.0 }

type Step =
  | water(Level)
  | correct_water(Level)  // It's withdrawn first.
  | water_as_ratio
  | withdraw_water
  | point_in_ohms(Varied, Level?)  // It may have a `water_ohms` of its own.
  | point_as_ratio(Varied)
  | restart

type Steps = List<Step> where it.size <= 12

// What a thermometer's accepted readings come to.
data History {
  has_water: Bool = false,
  present: Level? = none,
  last_known: Level? = none,
  divisors: Map<Varied, Level?> = Map(),  // A point that was sent as a ratio has none.
  readings: List<Text> = [],              // The reply to each.
}

fn History.is_slip(self, fresh: Level) -> Bool {
  @last_known is some(known) and (fresh.milliohms - known.milliohms).abs() * 1000 > known.milliohms
}

fn History.counts(self, point: Varied) -> Bool {
  divided_by = @divisors.get(point) else return false
  divisor = (divided_by else return true).milliohms
  known = (@last_known else return true).milliohms
  (divisor - known).abs() * 1000 <= max(divisor, known)
}

// Takes the step on the server and in the model, and checks the server's reply.
fn History.take_step(edit self, staff: TestClient, path: Str, step: Step) {
  match step {
    :water(level) => {
      reply = record_ohms(staff, path, "water", "{level.ohms()}")
      if @is_slip(level) {
        expect is_refused(reply, 422, "implausible")
        return
      }

      @expect_saved(reply)
      (@has_water, @present, @last_known) = (true, level, level)
    }
    :correct_water(level) => {
      @take_step(staff, path, :withdraw_water)
      @take_step(staff, path, :water(level))
    }
    :water_as_ratio => {
      @expect_saved(record(staff, path, "water", "1"))
      (@has_water, @present) = (true, none)
    }
    :withdraw_water => {
      @expect_saved(staff.delete("{path}/points/water"), status: 200)
      (@has_water, @present, @last_known) = (false, none, none)
    }
    :point_in_ohms(point, fresh) => {
      ohms: F64 = if point is :mercury { 21.5263 } else { 28.5123 }
      more = fresh.map(level => ",\"water_ohms\":{level.ohms()}") else ""
      reply = record_ohms(staff, path, point.name, "{ohms}", more)
      match fresh else @present {
        none => expect is_refused(reply, 422, "no_water_resistance")
        some(divisor) if @is_slip(divisor) => expect is_refused(reply, 422, "implausible")
        some(divisor) => {
          @expect_saved(reply)
          expect number_at(reply, "ratio") == ohms / divisor.ohms()
          @divisors[point] = divisor
        }
      }
    }
    :point_as_ratio(point) => {
      ratio = if point is :mercury { "0.84417" } else { "1.11812" }
      @expect_saved(record(staff, path, point.name, ratio))
      @divisors[point] = none
    }
    :restart => {
      power_loss()
      start([])
    }
  }
}

fn History.expect_saved(edit self, reply: Reply, status: Int = 201) {
  expect reply.status() == status
  @readings.push(reply.body)
}

// Takes the steps on a new thermometer, and calls `look` after each.
fn after_each(steps: [Step], look: fn(TestClient, Str, History)) {
  with_server(() => {
    staff = log_in("admin")
    path = register(staff, sign_up("ann"))
    var history = History {}
    for step in steps {
      history.take_step(staff, path, step)
      look(staff, path, history)
    }
  })
}

test "after any history, ohms are divided by the latest water reading, and no reading changes" (
  steps: Steps,
) with scenarios {
  set_time_limit(2m)

  // Starting with a water resistance makes it likely that there's one to lose.
  first: List<Step> = if each(false, true) { [:water(:lower)] } else { [] }
  after_each(first + steps, (staff, path, history) => {
    expect staff.get("{path}/readings").json_at("items") == "[{history.readings.join(",")}]"

    water_ohms = json.encode(history.present.map(level => level.ohms()))
    expect staff.get("{path}/fits").json_at("water_ohms") == water_ohms
    ran = run(staff, path, `{"ohms":[28.05]}`)
    if history.present is none {
      expect is_refused(ran, 422, "no_water_resistance")
    } else {
      expect ran.json_at("water_ohms") == water_ohms
      expect ran.int_at("revision") == history.readings.size
    }

    for fresh in Level.all {
      for checked in [
        staff.get("{path}/temperature?ohms=28.05&water_ohms={fresh.ohms()}"),
        run(staff, path, "\{\"ohms\":[28.05],\"water_ohms\":{fresh.ohms()}}"),
      ] {
        expect is_refused(checked, 422, "implausible") == history.is_slip(fresh)
      }
    }
  })
}

test "after any history, nothing rests on a point whose divisor is far from the last known water" (
  steps: Steps,
) with scenarios {
  set_time_limit(2m)

  // Starting with a fit makes it likely that there's one to spoil.
  first: List<Step> = [
    :water(:middle),
    :point_in_ohms(:mercury, none),
    :point_in_ohms(:gallium, :higher),
  ]

  after_each(first + steps, (staff, path, history) => {
    for (subrange, points) in [
      ("water_gallium", "water gallium"),
      ("mercury_gallium", "mercury water gallium"),
    ] {
      missing = points.words().filter(name => {
        not (Varied.from_name(name).map(point => history.counts(point)) else history.has_water)
      })

      expect missing_from(staff, path, subrange) == missing.join(" ")
      for reply in [
        staff.get("{path}/temperature?ratio=1.1&subrange={subrange}"),
        get_table(staff, path, "20", "20", "1", subrange),
      ] {
        expect if missing.is_empty() {
          reply.status() == 200
        } else {
          is_refused(reply, 422, "incomplete")
        }
      }
    }
  })
}
