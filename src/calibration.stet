// All of a thermometer's fits, and the conversions that they allow.
import json { Json }
import ./fitting { Fit, Outcome, Ratios }
import ./its90 { Kelvin, Point, Ratio }
import ./resistance { Ohms, Water }
import ./subranges { required_points, Subrange }

// What a thermometer's readings said at one time.
pub data Snapshot is Json {
  thermometer: Text,
  revision: Int,   // How many readings it had.
  ratios: Ratios,  // Those that count.
  water: Water,
}

// What came of fitting each subrange, in the order of `Subrange.all`.
pub type Calibration { pub readonly snapshot: Snapshot, outcomes: List<Outcome> }
  claim @outcomes.size == Subrange.all.size
  // Each fit was made from the snapshot's ratios.
  claim every i, outcome in @outcomes {
    if outcome is :fitted(fit) {
      Int(fit.subrange) == i
        and every each in fit.measured { @snapshot.ratios.get(each.point) == each.ratio }
    }
  }

pub Calibration is Json

// These aren't claims on the type, because those are tested on all that's read from the cache, and
// so would fit every subrange again at each look.
pub fn Calibration.new(take snapshot: Snapshot) -> Calibration {
  claim identical(result.snapshot, old snapshot)
  claim every subrange: Subrange {
    identical(result.outcome(subrange), fitting.fit(subrange, result.snapshot.ratios))
  }

  outcomes = Subrange.all.map(subrange => fitting.fit(subrange, snapshot.ratios))
  Calibration { snapshot, outcomes }
}

// The water resistance at the revision that these fits were made from, if there is one.
pub fn Calibration.water_ohms(self) -> Ohms? { @snapshot.water.present_ohms() }

pub fn Calibration.outcome(self, subrange: Subrange) -> Outcome { @outcomes[Int(subrange)] }

// A reading at any other point makes no difference to a subrange, and nor does another's refusal.
pub proof fn subranges_are_independent(subrange: Subrange, these: Snapshot, those: Snapshot) {
  require every point in required_points(subrange) {
    identical(these.ratios.get(point), those.ratios.get(point))
  }

  claim if Calibration(these) returns this and Calibration(those) returns that {
    identical(this.outcome(subrange), that.outcome(subrange))
  }

  fitting.other_points_are_ignored(subrange, these.ratios, those.ratios)
}

pub data Conversion { subrange: Subrange, kelvin: Kelvin }

pub type Refusal =
  | incomplete(List<Point>)
  | inconsistent
  | out_of_range
  | no_subrange  // None was named, and no fitted one covers the ratio.

// The temperature that this subrange's fit gives the ratio, or none unless the subrange covers it.
// To cover it, the subrange has to be fitted, with both the ratio and that temperature between its
// ends.
pub spec fn Calibration.covered(self, subrange: Subrange, ratio: Ratio) -> Kelvin? {
  :fitted(fit) = @outcome(subrange) else return none
  low = try @snapshot.ratios.get(subrange.lowest)
  high = try @snapshot.ratios.get(subrange.highest)
  kelvin = try fit.curve_at(ratio)
  is_between = low <= ratio <= high and subrange.lowest.kelvin <= kelvin <= subrange.highest.kelvin
  if is_between { kelvin } else { none }
}

// Converts by the subrange that's wanted, or else by the narrowest fitted one that covers the
// ratio.
pub fn Calibration.convert(self, ratio: Ratio, wanted: Subrange?) -> Conversion {
  claim if succeeds {
    (wanted is none or wanted == result.subrange)
      and required_points(result.subrange).all(point => @snapshot.ratios.has(point))
      and result.subrange.lowest.kelvin <= result.kelvin <= result.subrange.highest.kelvin
  }

  // No temperature rests on an implausible ratio.
  claim if succeeds {
    every point in required_points(result.subrange) {
      @snapshot.ratios.get(point) is some(measured) and its90.is_plausible(point, measured)
    }
  }

  // Nothing is extrapolated: the thermometer was measured on both sides of this ratio.
  claim if succeeds {
    @snapshot.ratios.get(result.subrange.lowest) is some(low)
      and @snapshot.ratios.get(result.subrange.highest) is some(high)
      and low <= ratio <= high
  }

  // The temperature is the fit's own.
  claim if succeeds { @covered(result.subrange, ratio) == result.kelvin }

  // A ratio that's covered is accepted, and a refusal gives the true reason.
  claim if wanted is some(subrange) {
    match @outcome(subrange) {
      :fitted(_) => if @covered(subrange, ratio) is none { fails :out_of_range } else { succeeds }
      :incomplete(missing) => fails Refusal.incomplete(missing)
      :inconsistent => fails :inconsistent
    }
  }

  claim if wanted is none {
    if every each: Subrange { @covered(each, ratio) is none } {
      fails :no_subrange
    } else {
      succeeds
    }
  }

  // With none wanted, it's the first that covers the ratio.
  claim if wanted is none and succeeds {
    every each: Subrange {
      Int(each) >= Int(result.subrange) or @covered(each, ratio) is none
    }
  }

  if wanted is some(subrange) { return @convert_by(subrange, ratio) }
  for i, subrange in Subrange.all {
    invariant every each: Subrange { Int(each) >= i or @covered(each, ratio) is none }

    return @convert_by(subrange, ratio) catch _ { continue }
  }

  fail Refusal.no_subrange
}

// The ratio that was measured at one of a fitted subrange's points is never refused, and converts
// to that point's temperature. The exception is a point that's below the subrange, as hydrogen is
// for neon's.
pub proof fn points_convert_back(
  calibration: Calibration,
  subrange: Subrange,
  point: Point,
  ratio: Ratio,
) {
  require calibration.outcome(subrange) is :fitted(_)
  require required_points(subrange).has(point), point.kelvin >= subrange.lowest.kelvin
  require identical(calibration.snapshot.ratios.get(point), some(ratio))

  claim calibration.convert(ratio, subrange).kelvin == point.kelvin
}

fn Calibration.convert_by(self, subrange: Subrange, ratio: Ratio) -> Conversion {
  claim succeeds == (@covered(subrange, ratio) is not none)
  claim if succeeds {
    result.subrange == subrange and @covered(subrange, ratio) == result.kelvin
  }

  Conversion { subrange, kelvin: @fit(subrange).convert(ratio) else fail Refusal.out_of_range }
}

// Fails with the reason, if the subrange isn't fitted.
pub fn Calibration.fit(self, subrange: Subrange) -> read Fit {
  match @outcomes[Int(subrange)] {
    :fitted(made) => made
    :incomplete(missing) => fail Refusal.incomplete(missing)
    :inconsistent => fail Refusal.inconsistent
  }
}
