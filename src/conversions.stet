// The route that converts a thermometer's resistance, or its ratio, to a temperature.
import json { Json }
import server/http { Request, SignedIn }
import server/verbs { Verbs }
import ./calibration { Calibration }
import ./current { Current }
import ./its90 { Celsius, Kelvin, Ratio }
import ./queries
import ./resistance { Ohms }
import ./subranges { Subrange }
import ./temperatures

pub fn add_routes(edit router: http.Router<Text>) {
  router.read("GET /thermometers/:id/temperature", answer)
}

data Question { ratio: Ratio?, ohms: Ohms?, water_ohms: Ohms?, subrange: Subrange? }

// A blank subrange is a mistake, and not a request for whichever one suits.
Question is http.Query { null_is_none = false }

data TemperatureReply is Json {
  serial: Text,
  revision: Int,
  subrange: Subrange,
  kelvin: Kelvin,
  celsius: Celsius,
  // These two are left out unless ohms were sent.
  ratio: Ratio?,
  water_ohms: Ohms?,
}

// The names are checked before the question is read, so that a misspelled `ratio` is named too.
fn answer(
  caller: SignedIn<Text>,
  request: Request,
  id: Str,
  question: http.Later<Question>,
) -> TemperatureReply {
  // This only adds a check before `convert`, so the claims there are the route's.
  claim before convert(_, _, to, asked) {
    to == id and any http.Later<Question>.read(_) returned sent { identical(sent, asked) }
  }

  claim if succeeds { convert returned _ }
  claim every convert returned reply { succeeds and result == reply }

  queries.refuse_unknown_names(request, ["ratio", "ohms", "water_ohms", "subrange"])
  convert(caller, request, id, question.read())
}

fn convert(
  caller: SignedIn<Text>,
  request: Request,
  id: Str,
  question: Question,
) -> TemperatureReply {
  // Any reply is the right one, by this thermometer's current fits.
  claim if succeeds {
    any current.look_up(_, _, asked) returned _ { asked == id }
  }

  claim every current.look_up returned now {
    if succeeds { is_right(result, question, now.calibration) }
  }

  // It accepts and refuses just what `temperatures.convert` does, as each item of a run does.
  claim every current.look_up returned now {
    if resistance.measurement(question.ratio, question.ohms, question.water_ohms) returns sent {
      if temperatures.convert(now.calibration, sent, question.subrange) returns found {
        succeeds and result.subrange == found.subrange and result.kelvin == found.kelvin
      } else {
        temperatures.convert(now.calibration, sent, question.subrange) fails refusal
          and fails refusal
      }
    }
  }

  measurement = resistance.measurement(question.ratio, question.ohms, question.water_ohms)
  Current { serial, calibration } = current.look_up(caller, request, id)
  found = temperatures.convert(calibration, measurement, question.subrange)
  TemperatureReply {
    serial,
    revision: calibration.snapshot.revision,
    subrange: found.subrange,
    kelvin: found.kelvin,
    celsius: found.celsius,
    ratio: if question.ohms is none { none } else { found.derived.ratio },
    water_ohms: found.derived.water_ohms,
  }
}

// Whether the reply is what these fits make of the question.
spec fn is_right(reply: TemperatureReply, question: Question, calibration: Calibration) -> Bool {
  ratio = question.ratio_for(calibration.water_ohms()) else return false
  reply.revision == calibration.snapshot.revision
    and (question.subrange is none or question.subrange == reply.subrange)
    and calibration.covered(reply.subrange, ratio) == reply.kelvin
    and reply.celsius.units == reply.kelvin.units - 27_315_000
    and if question.ohms is none {
      reply.ratio is none and reply.water_ohms is none
    } else {
      reply.ratio == ratio
        and reply.water_ohms == (question.water_ohms else calibration.water_ohms())
    }
}

// The ratio that's asked about. `present` is the thermometer's water resistance. This doesn't call
// the code that reads or divides a measurement, or a mistake there would change the rule too.
spec fn Question.ratio_for(self, present: Ohms?) -> Ratio? {
  ohms = @ohms else return @ratio
  Ratio.of(ohms / (try (@water_ohms else present)))
}
