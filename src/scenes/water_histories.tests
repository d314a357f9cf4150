// Generated histories of water readings, against a model.
import json
import server/scenarios { TestClient, power_loss, start }
import ../main { with_server }
import ./helpers {
  Varied, get_table, is_refused, log_in, missing_from, number_at, record, record_ohms, register,
  run, sign_up,
}

// Resistances at the water point, in milliohms. Each is within 0.1% of those beside it, and no
// other.
table Water | milliohms: Int {
  lower     | 25_480
  middle    | 25_500
  higher    | 25_520
  highest   | 25_540
}

fn Water.ohms(self) -> F64 { F64(@milliohms) / 1000.0 }

fn Water.is_slip(self, last_known: Water?) -> Bool {
  last_known is some(known) and (@milliohms - known.milliohms).abs() * 1000 > known.milliohms
}

type OhmsStep = water(Water) | water_as_ratio | withdraw_water | gallium(Water?) | restart

type OhmsSteps = List<OhmsStep> where it.size <= 12

test "after any history, ohms are divided by the latest water reading, and no reading changes" (
  steps: OhmsSteps,
) with scenarios {
  set_time_limit(2m)
  with_server(() => {
    staff = log_in("admin")
    path = register(staff, sign_up("ann"))
    var present: Water? = none, last_known: Water? = none, recorded = List<Text>()

    // Starting with a water resistance makes it likely that there's one to lose.
    first: List<OhmsStep> = if each(false, true) { [:water(:lower)] } else { [] }
    for step in first + steps {
      reply = match step {
        :water(water) => {
          reply = record_ohms(staff, path, "water", "{water.ohms()}")
          expect is_refused(reply, 422, "implausible") == water.is_slip(last_known)
          if not water.is_slip(last_known) {
            present = water
            last_known = water
          }

          reply
        }
        :water_as_ratio => {
          present = none
          record(staff, path, "water", "1")
        }
        :withdraw_water => {
          present = none
          last_known = none
          staff.delete("{path}/points/water")
        }
        :gallium(fresh) => {
          more = fresh.map(water => ",\"water_ohms\":{water.ohms()}") else ""
          reply = record_ohms(staff, path, "gallium", "28.5123", more)
          match fresh else present {
            none => expect is_refused(reply, 422, "no_water_resistance")
            some(water) if water.is_slip(last_known) => expect is_refused(reply, 422, "implausible")
            some(water) => expect number_at(reply, "ratio") == 28.5123 / water.ohms()
          }

          reply
        }
        :restart => {
          power_loss()
          start([])
          continue
        }
      }

      if reply.status() < 300 { recorded.push(reply.body) }
      expect staff.get("{path}/readings").json_at("items") == "[{recorded.join(",")}]"

      water_ohms = json.encode(present.map(water => water.ohms()))
      expect staff.get("{path}/fits").json_at("water_ohms") == water_ohms
      ran = run(staff, path, `{"ohms":[28.05]}`)
      if present is none {
        expect is_refused(ran, 422, "no_water_resistance")
      } else {
        expect ran.json_at("water_ohms") == water_ohms and ran.int_at("revision") == recorded.size
      }

      for fresh in Water.all {
        for checked in [
          staff.get("{path}/temperature?ohms=28.05&water_ohms={fresh.ohms()}"),
          run(staff, path, "\{\"ohms\":[28.05],\"water_ohms\":{fresh.ohms()}}"),
        ] {
          expect is_refused(checked, 422, "implausible") == fresh.is_slip(last_known)
        }
      }
    }
  })
}

// A point is recorded as a ratio, or in ohms, with or without a `water_ohms` of its own.
type Sent = ratio | ohms(Water?)

type DriftStep =
  | water(Water)
  | correct_water(Water)
  | water_as_ratio
  | withdraw_water
  | measure(Varied, Sent)
  | restart

type DriftSteps = List<DriftStep> where it.size <= 12

// What a thermometer's accepted readings come to. A point that was sent as a ratio has no divisor.
data Divisors {
  has_water: Bool = false,
  last_known: Water? = none,
  of_points: Map<Varied, Water?> = Map(),
}

fn Divisors.counts(self, point: Varied) -> Bool {
  divided_by = @of_points.get(point) else return false
  divisor = (divided_by else return true).milliohms
  known = (@last_known else return true).milliohms
  (divisor - known).abs() * 1000 <= max(divisor, known)
}

fn Divisors.take_step(edit self, staff: TestClient, path: Str, step: DriftStep) {
  match step {
    :water(water) | :correct_water(water) => {
      if step is :correct_water(_) { @take_step(staff, path, :withdraw_water) }
      if record_ohms(staff, path, "water", "{water.ohms()}").status() != 201 { return }
      @has_water = true
      @last_known = water
    }
    :water_as_ratio => {
      expect record(staff, path, "water", "1").status() == 201
      @has_water = true
    }
    :withdraw_water => {
      expect staff.delete("{path}/points/water").status() == 200
      @has_water = false
      @last_known = none
    }
    :measure(point, :ratio) => {
      ratio = if point is :mercury { "0.84417" } else { "1.11812" }
      expect record(staff, path, point.name, ratio).status() == 201
      @of_points[point] = none
    }
    :measure(point, :ohms(fresh)) => {
      ohms = if point is :mercury { "21.5263" } else { "28.5123" }
      more = fresh.map(water => ",\"water_ohms\":{water.ohms()}") else ""
      if record_ohms(staff, path, point.name, ohms, more).status() != 201 { return }
      @of_points[point] = fresh else @last_known
    }
    :restart => {
      power_loss()
      start([])
    }
  }
}

test "after any history, nothing rests on a point whose divisor is far from the last known water" (
  steps: DriftSteps,
) with scenarios {
  set_time_limit(2m)
  with_server(() => {
    staff = log_in("admin")
    path = register(staff, sign_up("ann"))
    var model = Divisors {}

    // Starting with a fit makes it likely that there's one to spoil.
    start_fitted: List<DriftStep> = [
      :water(:middle),
      :measure(:mercury, :ohms(none)),
      :measure(:gallium, :ohms(:higher)),
    ]

    for step in start_fitted + steps {
      model.take_step(staff, path, step)
      for (subrange, points) in [
        ("water_gallium", "water gallium"),
        ("mercury_gallium", "mercury water gallium"),
      ] {
        missing = points.words().filter(name => {
          not (Varied.from_name(name).map(point => model.counts(point)) else model.has_water)
        })

        expect missing_from(staff, path, subrange) == missing.join(" ")
        for reply in [
          staff.get("{path}/temperature?ratio=1.1&subrange={subrange}"),
          get_table(staff, path, "20", "20", "1", subrange),
        ] {
          expect if missing.is_empty() {
            reply.status() == 200
          } else {
            is_refused(reply, 422, "incomplete")
          }
        }
      }
    }
  })
}
