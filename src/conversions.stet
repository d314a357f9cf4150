// The route that converts a thermometer's resistance, or its ratio, to a temperature.
import error
import json { Json }
import url
import server/http { Request, SignedIn }
import server/verbs { Verbs }
import ./calibration { Calibration, Refusal }
import ./current { Current }
import ./its90 { Kelvin, Point, Ratio }
import ./resistance { Derived, Measurement, Ohms }
import ./subranges { Subrange }

pub fn add_routes(edit router: http.Router<Text>) {
  router.read("GET /thermometers/:id/temperature", answer)
}

data Question { ratio: Ratio?, ohms: Ohms?, water_ohms: Ohms?, subrange: Subrange? }

// A blank subrange is a mistake, and not a request for whichever one suits.
Question is http.Query { null_is_none = false }

// The ratio that's asked about, for claims. `present` is the thermometer's water resistance.
spec fn Question.ratio_for(self, present: Ohms?) -> Ratio? {
  ohms = @ohms else return @ratio
  Ratio.of(ohms / (try (@water_ohms else present)))
}

pub type Celsius = Decimal(5)

data TemperatureReply is Json {
  serial: Text,
  revision: Int,
  subrange: Subrange,
  kelvin: Kelvin,
  celsius: Celsius,
  // These two are left out unless ohms were sent.
  ratio: Ratio?,
  water_ohms: Ohms?,
}

pub fn to_celsius(kelvin: Kelvin) -> Celsius { Celsius.units((kelvin - 273.15).units) }

// Returns none if it's too large for a `Kelvin`.
pub fn to_kelvin(celsius: Celsius) -> Kelvin? { Kelvin.units(celsius.units).checked_add(273.15) }

// The names are checked before the question is read, so that a misspelled `ratio` is named too.
fn answer(
  caller: SignedIn<Text>,
  request: Request,
  id: Str,
  question: http.Later<Question>,
) -> TemperatureReply {
  // This only adds a check before `convert`, so the claims there are the route's.
  claim before convert(_, _, to, asked) {
    to == id and any http.Later<Question>.read(_) returned sent { identical(sent, asked) }
  }

  claim if succeeds { convert returned _ }
  claim every convert returned reply { succeeds and result == reply }

  refuse_unknown_names(request, ["ratio", "ohms", "water_ohms", "subrange"])
  convert(caller, request, id, question.read())
}

// The library would skip them, and a misspelled `subrange` would get an answer from another one.
pub fn refuse_unknown_names(request: Request, known: [Str]) {
  (_, query) = request.target().cut('?')
  for param in url.parse_query(query else "") {
    if not known.has(param.name) {
      fail error.with_field(
        error.bad_request("isn't a known name", code: "unknown_name"),
        param.name,
      )
    }
  }
}

fn convert(
  caller: SignedIn<Text>,
  request: Request,
  id: Str,
  question: Question,
) -> TemperatureReply {
  // The reply is what this thermometer's current fits make of the ratio that was asked about.
  claim if succeeds {
    any current.look_up(_, _, asked) returned now {
      asked == id
        and result.revision == now.calibration.snapshot.revision
        and question.ratio_for(now.calibration.snapshot.water.present_ohms()) is some(ratio)
        and now.calibration.covered(result.subrange, ratio) == result.kelvin
        and (question.subrange is none or question.subrange == result.subrange)
    }
  }

  // Once it has a ratio, the route refuses only what the fits refuse, and leaves the choice of a
  // subrange to them.
  claim every current.look_up returned now {
    if resistance.measurement(question.ratio, question.ohms, question.water_ohms) returns sent
        and sent.derive(now.calibration.snapshot.water) returns derived
        and now.calibration.convert(derived.ratio, question.subrange) returns found {
      succeeds and result.subrange == found.subrange
    }
  }

  // A reply to ohms gives their ratio and their divisor, and a reply to a ratio gives neither.
  claim every current.look_up returned now {
    present = now.calibration.snapshot.water.present_ohms()
    if succeeds and question.ohms is not none {
      result.ratio == question.ratio_for(present)
        and result.water_ohms == (question.water_ohms else present)
    } else if succeeds {
      result.ratio is none and result.water_ohms is none
    }
  }

  // It's what `temperature` gives, as each item of a run is.
  claim every current.look_up returned now {
    if resistance.measurement(question.ratio, question.ohms, question.water_ohms) returns sent {
      if temperature(now.calibration, sent, question.subrange) returns found {
        succeeds and result.subrange == found.subrange and result.kelvin == found.kelvin
      } else {
        temperature(now.calibration, sent, question.subrange) fails refusal and fails refusal
      }
    }
  }

  claim if succeeds { result.celsius.units == result.kelvin.units - 27_315_000 }

  measurement = resistance.measurement(question.ratio, question.ohms, question.water_ohms)
  Current { serial, calibration } = current.look_up(caller, request, id)
  found = temperature(calibration, measurement, question.subrange)
  TemperatureReply {
    serial,
    revision: calibration.snapshot.revision,
    subrange: found.subrange,
    kelvin: found.kelvin,
    celsius: found.celsius,
    ratio: if question.ohms is none { none } else { found.derived.ratio },
    water_ohms: found.derived.water_ohms,
  }
}

pub data Temperature { derived: Derived, subrange: Subrange, kelvin: Kelvin, celsius: Celsius }

// What one measurement gets, whether it's sent alone or in a run.
pub fn temperature(
  calibration: Calibration,
  measurement: Measurement,
  wanted: Subrange?,
) -> Temperature {
  derived = measurement.derive(calibration.snapshot.water)
  found = calibration.convert(derived.ratio, wanted) catch refusal { fail error_for(refusal) }
  Temperature {
    derived,
    subrange: found.subrange,
    kelvin: found.kelvin,
    celsius: to_celsius(found.kelvin),
  }
}

pub fn error_for(refusal: Refusal) -> error.Error {
  match refusal {
    :incomplete(missing) => error.new(422, lacking(missing), code: "incomplete")
    :inconsistent =>
      error.new(422, "that subrange's readings can't all be right", code: "inconsistent")
    :out_of_range =>
      error.new(422, "the ratio is outside that subrange's points", code: "out_of_range")
    :no_subrange => error.new(422, "no fitted subrange covers the ratio", code: "no_subrange")
  }
}

fn lacking(missing: [Point]) -> error.Sentence {
  var sentence: error.Sentence = "that subrange has no reading at"
  for i, point in missing {
    sentence = if i == 0 { "{sentence} {point}" } else { "{sentence} or {point}" }
  }

  sentence
}
