// The route that converts a thermometer's resistance, or its ratio, to a temperature.
import json { Json }
import server/http { Request, SignedIn }
import server/verbs { Verbs }
import ./calibration { Calibration }
import ./current { Current }
import ./its90 { Celsius, Kelvin, Ratio }
import ./queries
import ./resistance { Ohms }
import ./subranges { Subrange }
import ./temperatures

pub fn add_routes(edit router: http.Router<Text>) {
  router.read("GET /thermometers/:id/temperature", answer)
}

data Question { ratio: Ratio?, ohms: Ohms?, water_ohms: Ohms?, subrange: Subrange? }

// A blank subrange is a mistake, and not a request for whichever one suits.
Question is http.Query { null_is_none = false }

// The ratio that's asked about, for claims. `present` is the thermometer's water resistance.
spec fn Question.ratio_for(self, present: Ohms?) -> Ratio? {
  ohms = @ohms else return @ratio
  Ratio.of(ohms / (try (@water_ohms else present)))
}

data TemperatureReply is Json {
  serial: Text,
  revision: Int,
  subrange: Subrange,
  kelvin: Kelvin,
  celsius: Celsius,
  // These two are left out unless ohms were sent.
  ratio: Ratio?,
  water_ohms: Ohms?,
}

// The names are checked before the question is read, so that a misspelled `ratio` is named too.
fn answer(
  caller: SignedIn<Text>,
  request: Request,
  id: Str,
  question: http.Later<Question>,
) -> TemperatureReply {
  // This only adds a check before `convert`, so the claims there are the route's.
  claim before convert(_, _, to, asked) {
    to == id and any http.Later<Question>.read(_) returned sent { identical(sent, asked) }
  }

  claim if succeeds { convert returned _ }
  claim every convert returned reply { succeeds and result == reply }

  queries.refuse_unknown_names(request, ["ratio", "ohms", "water_ohms", "subrange"])
  convert(caller, request, id, question.read())
}

fn convert(
  caller: SignedIn<Text>,
  request: Request,
  id: Str,
  question: Question,
) -> TemperatureReply {
  // The reply is what this thermometer's current fits make of the ratio that was asked about.
  claim if succeeds {
    any current.look_up(_, _, asked) returned now {
      asked == id
        and result.revision == now.calibration.snapshot.revision
        and question.ratio_for(now.calibration.water_ohms()) is some(ratio)
        and now.calibration.covered(result.subrange, ratio) == result.kelvin
        and (question.subrange is none or question.subrange == result.subrange)
    }
  }

  // Once it has a ratio, the route refuses only what the fits refuse, and leaves the choice of a
  // subrange to them.
  claim every current.look_up returned now {
    if resistance.measurement(question.ratio, question.ohms, question.water_ohms) returns sent
        and sent.derive(now.calibration.snapshot.water) returns derived
        and now.calibration.convert(derived.ratio, question.subrange) returns found {
      succeeds and result.subrange == found.subrange
    }
  }

  // A reply to ohms gives their ratio and their divisor, and a reply to a ratio gives neither.
  claim every current.look_up returned now {
    present = now.calibration.water_ohms()
    if succeeds and question.ohms is not none {
      result.ratio == question.ratio_for(present)
        and result.water_ohms == (question.water_ohms else present)
    } else if succeeds {
      result.ratio is none and result.water_ohms is none
    }
  }

  // It's what `temperatures.convert` gives, as each item of a run is.
  claim every current.look_up returned now {
    if resistance.measurement(question.ratio, question.ohms, question.water_ohms) returns sent {
      if temperatures.convert(now.calibration, sent, question.subrange) returns found {
        succeeds and result.subrange == found.subrange and result.kelvin == found.kelvin
      } else {
        temperatures.convert(now.calibration, sent, question.subrange) fails refusal
          and fails refusal
      }
    }
  }

  claim if succeeds { result.celsius.units == result.kelvin.units - 27_315_000 }

  measurement = resistance.measurement(question.ratio, question.ohms, question.water_ohms)
  Current { serial, calibration } = current.look_up(caller, request, id)
  found = temperatures.convert(calibration, measurement, question.subrange)
  TemperatureReply {
    serial,
    revision: calibration.snapshot.revision,
    subrange: found.subrange,
    kelvin: found.kelvin,
    celsius: found.celsius,
    ratio: if question.ohms is none { none } else { found.derived.ratio },
    water_ohms: found.derived.water_ohms,
  }
}
