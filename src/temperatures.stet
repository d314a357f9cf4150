// What a measurement converts to, and how a caller is told of a subrange's refusal. Conversions,
// runs and tables share these, so that they agree.
import error
import ./calibration { Calibration, Refusal }
import ./its90 { Celsius, Kelvin, Point }
import ./resistance { Derived, Measurement }
import ./subranges { Subrange }

pub data Temperature { derived: Derived, subrange: Subrange, kelvin: Kelvin, celsius: Celsius }

// What one measurement gets, whether it's sent alone or in a run.
pub fn convert(
  calibration: Calibration,
  measurement: Measurement,
  wanted: Subrange?,
) -> Temperature {
  // Once it has a ratio, it refuses only what the fits refuse, and leaves the choice of a subrange
  // to them.
  claim if measurement.derive(calibration.snapshot.water) returns derived
      and calibration.convert(derived.ratio, wanted) returns found {
    succeeds and result.subrange == found.subrange
  }

  derived = measurement.derive(calibration.snapshot.water)
  found = calibration.convert(derived.ratio, wanted) catch refusal { fail error_for(refusal) }
  Temperature {
    derived,
    subrange: found.subrange,
    kelvin: found.kelvin,
    celsius: its90.to_celsius(found.kelvin),
  }
}

pub fn error_for(refusal: Refusal) -> error.Error {
  match refusal {
    :incomplete(missing) => error.new(422, lacking(missing), code: "incomplete")
    :inconsistent =>
      error.new(422, "that subrange's readings can't all be right", code: "inconsistent")
    :out_of_range =>
      error.new(422, "the ratio is outside that subrange's points", code: "out_of_range")
    :no_subrange => error.new(422, "no fitted subrange covers the ratio", code: "no_subrange")
  }
}

fn lacking(missing: [Point]) -> error.Sentence {
  var sentence: error.Sentence = "that subrange has no reading at"
  for i, point in missing {
    sentence = if i == 0 { "{sentence} {point}" } else { "{sentence} or {point}" }
  }

  sentence
}
