// Resistances in ohms, and the ratios that they come to.
import error
import json { Json }
import ./its90 { Point, Ratio }

pub type Ohms = F64 where it > 0.0 and it.is_finite(), "must be more than 0"

// What a thermometer's water readings say of its resistance at the water point.
pub type Water =
  | unknown
  | present(Ohms)  // The latest one is in ohms.
  | earlier(Ohms)  // It has been followed by a ratio of 1, so it's only for checking.

pub Water is Json

// The water resistance, which is what's divided by and shown.
pub fn Water.ohms(self) -> Ohms? {
  if self is :present(ohms) { ohms } else { none }
}

pub fn Water.last_known(self) -> Ohms? {
  match self {
    :unknown => none
    :present(ohms) | :earlier(ohms) => ohms
  }
}

// What a caller measured. `water_ohms` is theirs to divide by, in place of the water resistance.
pub type Measurement = ratio(Ratio) | ohms(ohms: Ohms, water_ohms: Ohms?)

// Fails with 400 unless these fields of a request make one measurement.
pub fn measurement(ratio: Ratio?, ohms: Ohms?, water_ohms: Ohms?) -> Measurement {
  claim succeeds
    == if ohms is none { ratio is not none and water_ohms is none } else { ratio is none }

  if ohms is some(given) {
    if ratio is not none { fail bad_field("ohms", "can't be sent with a ratio") }
    return :ohms(given, water_ohms)
  }

  given = ratio else fail bad_field("ratio", "is needed, unless ohms are sent")
  if water_ohms is not none { fail bad_field("water_ohms", "can only be sent with ohms") }
  :ratio(given)
}

// The code is spelled out, since a run's item is given it without the server's help.
fn bad_field(name: Str, take reason: error.Sentence) -> error.Error {
  error.with_field(error.bad_request(reason, code: "bad_request"), name)
}

// A ratio, with the resistances that it came from, if any.
pub data Derived { ratio: Ratio, ohms: Ohms? = none, water_ohms: Ohms? = none }

pub fn Measurement.derive(self, water: Water) -> Derived {
  claim if self is :ratio(ratio) { succeeds and identical(result, Derived { ratio }) }
  claim if self is :ohms(ohms, given) {
    if (given else water.ohms()) is some(by)
        and Ratio.of(ohms / by) is some(ratio)
        and is_allowed(by, water) {
      succeeds and identical(result, Derived { ratio, ohms, water_ohms: by })
    } else {
      fails
    }
  }

  match self {
    :ratio(ratio) => Derived { ratio }
    :ohms(ohms, given) => {
      water_ohms = divisor(given, water)
      ratio = Ratio.of(ohms / water_ohms)
        else fail bad_field("ohms", "must come to a finite ratio that's more than 0")

      // This comes last, since a 400 comes before any 422.
      check_drift(water_ohms, water)
      Derived { ratio, ohms, water_ohms }
    }
  }
}

// The same for a fixed point's reading. Ohms at the water point aren't divided.
pub fn Measurement.derive_at(self, point: Point, water: Water) -> Derived {
  claim if point is :water and self is :ohms(ohms, _) {
    if is_allowed(ohms, water) {
      succeeds and identical(result, Derived { ratio: 1.0, ohms })
    } else {
      fails
    }
  } else {
    if @derive(water) returns derived { succeeds and identical(result, derived) } else { fails }
  }

  if point is :water and self is :ohms(ohms, _) {
    check_drift(ohms, water)
    return Derived { ratio: 1.0, ohms }
  }

  @derive(water)
}

// What `derive` would divide any ohms by. Fails if that's missing or implausible.
pub fn checked_divisor(given: Ohms?, water: Water) -> Ohms {
  water_ohms = divisor(given, water)
  check_drift(water_ohms, water)
  water_ohms
}

fn divisor(given: Ohms?, water: Water) -> Ohms {
  given
    else water.ohms()
    else fail error.new(
      422,
      "this thermometer has no water resistance, so send water_ohms",
      code: "no_water_resistance",
    )
}

// How far a fresh water point may be from the last known one, as a share of that. Decimals are
// rounded as they're read, so without the extra 4e-16, 25.5255 would be more than 0.1% from 25.5.
const drift_share = 0.001 + 4e-16

fn is_near(fresh: Ohms, known: Ohms) -> Bool {
  // The bound is 0.1% on each side, give or take rounding.
  claim if 1e-9 <= known <= 1e9 and fresh <= 1e12 {
    if result {
      0.998_999_999 * known <= fresh <= 1.001_000_001 * known
    } else {
      fresh < 0.999_000_001 * known or fresh > 1.000_999_999 * known
    }
  }

  claim if identical(fresh, known) { result }

  (fresh - known).abs() <= drift_share * known
}

pub spec fn is_allowed(fresh: Ohms, water: Water) -> Bool {
  known = water.last_known() else return true
  is_near(fresh, known)
}

// Whatever `water_ohms` says, a slip in it can't move a ratio by much more than 0.1%.
pub proof fn slips_are_small(ohms: Ohms, given: Ohms, water: Water, known: Ohms) {
  require identical(water.last_known(), some(known))
  require 1e-9 <= ohms <= 1e9, 1e-9 <= known <= 1e9, given <= 1e12

  claim if Measurement.ohms(ohms, given).derive(water) returns derived {
    0.998_99 * ohms <= derived.ratio * known <= 1.001_01 * ohms
  }
}

// Fails if `fresh` is too far from the last known water resistance to be drift. If none is known,
// there's nothing to check against.
fn check_drift(fresh: Ohms, water: Water) {
  if water.last_known() is some(known) and not is_near(fresh, known) {
    which: error.Sentence = if water is :present(_) { "present" } else { "last known" }
    fail error.new(
      422,
      "a plausible water resistance is within 0.1% of the {which} {known} ohms",
      code: "implausible",
    )
  }
}

// Whether a point whose ohms were divided by `divisor` still counts as measured.
pub fn still_counts(divisor: Ohms?, last_known: Ohms?) -> Bool {
  claim if divisor is none or last_known is none { result }

  // The bound is 0.1% of the larger, give or take rounding.
  claim if divisor is some(a) and last_known is some(b) and 1e-9 <= a <= 1e9 and 1e-9 <= b <= 1e9 {
    if result {
      a >= 0.998_999_999 * b and b >= 0.998_999_999 * a
    } else {
      a < 0.999_000_001 * b or b < 0.999_000_001 * a
    }
  }

  divided_by = divisor else return true
  known = last_known else return true
  if divided_by < known { is_near(divided_by, known) } else { is_near(known, divided_by) }
}
