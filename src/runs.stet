// The route that converts a whole run of one thermometer's resistances, or of its ratios.
import json { Json }
import server/http { Request, SignedIn }
import server/verbs { Verbs }
import ./calibration { Calibration }
import ./current { Current }
import ./its90 { Celsius, Kelvin, Ratio }
import ./queries
import ./resistance { Measurement, Ohms }
import ./subranges { Subrange }
import ./temperatures

pub fn add_routes(edit router: http.Router<Text>) {
  router.with(
    http.Options { max_body: 1 << 20 },
    group => group.read("POST /thermometers/:id/temperatures", answer),
  )
}

// These aren't read as floats, or one that's too large for a float would refuse the whole run.
type Values = List<json.Number> where 1 <= it.size <= 10_000, "must have 1 to 10,000 numbers"

data Run { ohms: Values?, ratios: Values?, water_ohms: Ohms?, subrange: Subrange? }
  where (ohms is none) != (ratios is none), "a run needs either ohms or ratios",
    water_ohms is none or ohms is not none, "water_ohms can only be sent with ohms"

Run is Json { null_is_none = false }

data RunReply { serial: Text, revision: Int, water_ohms: Ohms?, items: List<Item> }
RunReply is Json { writes_null = true }

// It has either `error` or all of the others.
data Item is Json {
  ratio: Ratio? = none,
  subrange: Subrange? = none,
  kelvin: Kelvin? = none,
  celsius: Celsius? = none,
  error: Text? = none,
}

fn answer(caller: SignedIn<Text>, request: Request, id: Str, run: http.Later<Run>) -> RunReply {
  // This only adds a check before `convert`, so the claims there are the route's.
  claim before convert(_, _, to, asked) {
    to == id and any http.Later<Run>.read(_) returned sent { identical(sent, asked) }
  }

  claim every convert returned reply { succeeds and identical(result, reply) }
  claim if succeeds { convert returned _ }

  queries.refuse_unknown_names(request, [])
  convert(caller, request, id, run.read())
}

fn convert(caller: SignedIn<Text>, request: Request, id: Str, run: Run) -> RunReply {
  // There's an item for each value, in order, and they all come from the reply's revision.
  claim if succeeds {
    any current.look_up(_, _, asked) returned now {
      asked == id
        and result.revision == now.calibration.snapshot.revision
        and (run.ohms else run.ratios) is some(sent)
        and result.items.size == sent.size
        and every i, value in sent {
          identical(result.items[i], item_for(now.calibration, run, value))
        }
    }
  }

  // The reply gives the divisor, and nothing but a bad divisor refuses a run.
  claim every current.look_up returned now {
    water = now.calibration.snapshot.water
    if run.ohms is none {
      succeeds and result.water_ohms is none
    } else if (run.water_ohms else water.present_ohms()) is some(by) and water.accepts_fresh(by) {
      succeeds and result.water_ohms == by
    } else {
      fails
    }
  }

  Current { serial, calibration } = current.look_up(caller, request, id)
  water_ohms: Ohms? = if run.ohms is none {
    none
  } else {
    calibration.snapshot.water.divisor(run.water_ohms)
  }

  values = run.ohms else run.ratios else panic("a run has ohms or ratios")
  items = values.map(value => item_for(calibration, run, value))
  RunReply { serial, revision: calibration.snapshot.revision, water_ohms, items }
}

fn item_for(calibration: Calibration, run: Run, value: json.Number) -> Item {
  // A value gets what the route for one value gives for it.
  claim if value.float() is some(number) and number > 0.0 and number.is_finite() {
    alone: Measurement = if run.ohms is none {
      :ratio(number)
    } else {
      :ohms(number, run.water_ohms)
    }

    if temperatures.convert(calibration, alone, run.subrange) returns found {
      result == Item {
        ratio: found.derived.ratio,
        subrange: found.subrange,
        kelvin: found.kelvin,
        celsius: found.celsius,
      }
    } else {
      temperatures.convert(calibration, alone, run.subrange) fails refusal
        and result == Item { error: refusal.client_code() }
    }
  } else {
    result == Item { error: "bad_request" }
  }

  measurement = run.measurement(value) else return Item { error: "bad_request" }
  found = temperatures.convert(calibration, measurement, run.subrange) catch refusal {
    return Item { error: refusal.client_code() }
  }

  Item {
    ratio: found.derived.ratio,
    subrange: found.subrange,
    kelvin: found.kelvin,
    celsius: found.celsius,
  }
}

// Returns none unless the value is finite and above 0.
fn Run.measurement(self, value: json.Number) -> Measurement? {
  number = try value.float()
  if @ohms is none { :ratio(try Ratio.of(number)) } else { :ohms(try Ohms.of(number), @water_ohms) }
}
