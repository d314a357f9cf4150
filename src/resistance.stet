// A thermometer's water resistance, and the ratios that its other resistances come to.
//
// Two rules compare a resistance with the last known water resistance, and each allows 0.1%:
// - A *fresh* one, which is a new water reading or a request's `water_ohms`, is refused if it's
//   further away. See `Water.accepts_fresh`.
// - A point that's already recorded stops counting while its divisor is further away. See
//   `Water.counts_point`.
import error
import json { Json }
import ./its90 { Point, Ratio }

pub type Ohms = F64 where it > 0.0 and it.is_finite(), "must be more than 0"

// What a thermometer's water readings say of its resistance at the water point.
pub type Water =
  | unknown
  | present(Ohms)  // The latest one is in ohms.
  | earlier(Ohms)  // It has been followed by a ratio of 1, so it's only for checking.

pub Water is Json

// The water resistance, which is what's divided by and shown.
pub fn Water.present_ohms(self) -> Ohms? {
  if self is :present(ohms) { ohms } else { none }
}

// The last known water resistance, which is what both rules compare with.
pub fn Water.last_known_ohms(self) -> Ohms? {
  match self {
    :unknown => none
    :present(ohms) | :earlier(ohms) => ohms
  }
}

// The first rule, for claims. Its 0.1% is of the last known water resistance. If none is known,
// there's nothing to check against.
pub spec fn Water.accepts_fresh(self, fresh: Ohms) -> Bool {
  known = @last_known_ohms() else return true
  is_within_a_thousandth(fresh, base: known)
}

// The first rule, for code. Fails with 422 unless `accepts_fresh` holds.
fn Water.check_fresh(self, fresh: Ohms) {
  if @last_known_ohms() is some(known) and not is_within_a_thousandth(fresh, base: known) {
    which: error.Sentence = if self is :present(_) { "present" } else { "last known" }
    fail error.new(
      422,
      "a plausible water resistance is within 0.1% of the {which} {known} ohms",
      code: "implausible",
    )
  }
}

// The second rule, whose 0.1% is of the larger of the two. `divisor` is what the point's ohms were
// divided by, and is none if it was recorded as a ratio.
pub fn Water.counts_point(self, divisor: Ohms?) -> Bool {
  spec last_known = @last_known_ohms()
  claim if divisor is none or last_known is none { result }

  // The bound is 0.1% of the larger, give or take rounding.
  claim if divisor is some(a) and last_known is some(b) and 1e-9 <= a <= 1e9 and 1e-9 <= b <= 1e9 {
    if result {
      a >= 0.998_999_999 * b and b >= 0.998_999_999 * a
    } else {
      a < 0.999_000_001 * b or b < 0.999_000_001 * a
    }
  }

  divided_by = divisor else return true
  known = @last_known_ohms() else return true
  if divided_by < known {
    is_within_a_thousandth(divided_by, base: known)
  } else {
    is_within_a_thousandth(known, base: divided_by)
  }
}

// Decimals are rounded as they're read, so without the extra 4e-16, 25.5255 would be more than 0.1%
// from 25.5.
const drift_share = 0.001 + 4e-16

// Whether `ohms` is within 0.1% of `base`. This is the arithmetic that the two rules share.
fn is_within_a_thousandth(ohms: Ohms, base: Ohms) -> Bool {
  // The bound is 0.1% on each side, give or take rounding.
  claim if 1e-9 <= base <= 1e9 and ohms <= 1e12 {
    if result {
      0.998_999_999 * base <= ohms <= 1.001_000_001 * base
    } else {
      ohms < 0.999_000_001 * base or ohms > 1.000_999_999 * base
    }
  }

  claim if identical(ohms, base) { result }

  (ohms - base).abs() <= drift_share * base
}

// What to divide a request's ohms by, given its own `water_ohms`. Fails with 422 if that's missing
// or implausible.
pub fn Water.divisor(self, given: Ohms?) -> Ohms {
  divisor = @unchecked_divisor(given)
  @check_fresh(divisor)
  divisor
}

// The first half of `divisor`, for `derive`, which has a 400 to give before `check_fresh`.
fn Water.unchecked_divisor(self, given: Ohms?) -> Ohms {
  given
    else @present_ohms()
    else fail error.new(
      422,
      "this thermometer has no water resistance, so send water_ohms",
      code: "no_water_resistance",
    )
}

// What a caller measured. `water_ohms` is theirs to divide by, in place of the water resistance.
pub type Measurement = ratio(Ratio) | ohms(ohms: Ohms, water_ohms: Ohms?)

// Fails with 400 unless these fields of a request make one measurement.
pub fn measurement(ratio: Ratio?, ohms: Ohms?, water_ohms: Ohms?) -> Measurement {
  claim succeeds
    == if ohms is none { ratio is not none and water_ohms is none } else { ratio is none }

  if ohms is some(given) {
    if ratio is not none { fail bad_field("ohms", "can't be sent with a ratio") }
    return :ohms(given, water_ohms)
  }

  given = ratio else fail bad_field("ratio", "is needed, unless ohms are sent")
  if water_ohms is not none { fail bad_field("water_ohms", "can only be sent with ohms") }
  :ratio(given)
}

// The code is spelled out, since a run's item is given it without the server's help.
fn bad_field(name: Str, take reason: error.Sentence) -> error.Error {
  error.with_field(error.bad_request(reason, code: "bad_request"), name)
}

// A ratio, with the resistances that it came from, if any.
pub data Derived { ratio: Ratio, ohms: Ohms? = none, water_ohms: Ohms? = none }

pub fn Measurement.derive(self, water: Water) -> Derived {
  claim if self is :ratio(ratio) { succeeds and identical(result, Derived { ratio }) }
  claim if self is :ohms(ohms, given) {
    if (given else water.present_ohms()) is some(by)
        and Ratio.of(ohms / by) is some(ratio)
        and water.accepts_fresh(by) {
      succeeds and identical(result, Derived { ratio, ohms, water_ohms: by })
    } else {
      fails
    }
  }

  match self {
    :ratio(ratio) => Derived { ratio }
    :ohms(ohms, given) => {
      water_ohms = water.unchecked_divisor(given)
      ratio = Ratio.of(ohms / water_ohms)
        else fail bad_field("ohms", "must come to a finite ratio that's more than 0")

      // This comes last, since a 400 comes before any 422.
      water.check_fresh(water_ohms)
      Derived { ratio, ohms, water_ohms }
    }
  }
}

// The same for a fixed point's reading. Ohms at the water point aren't divided.
pub fn Measurement.derive_at(self, point: Point, water: Water) -> Derived {
  claim if point is :water and self is :ohms(ohms, _) {
    if water.accepts_fresh(ohms) {
      succeeds and identical(result, Derived { ratio: 1.0, ohms })
    } else {
      fails
    }
  } else {
    if @derive(water) returns derived { succeeds and identical(result, derived) } else { fails }
  }

  if point is :water and self is :ohms(ohms, _) {
    water.check_fresh(ohms)
    return Derived { ratio: 1.0, ohms }
  }

  @derive(water)
}

// Whatever `water_ohms` says, a slip in it can't move a ratio by much more than 0.1%.
pub proof fn slips_are_small(ohms: Ohms, given: Ohms, water: Water, known: Ohms) {
  require identical(water.last_known_ohms(), some(known))
  require 1e-9 <= ohms <= 1e9, 1e-9 <= known <= 1e9, given <= 1e12

  claim if Measurement.ohms(ohms, given).derive(water) returns derived {
    0.998_99 * ohms <= derived.ratio * known <= 1.001_01 * ohms
  }
}
