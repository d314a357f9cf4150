// Fits one subrange's deviation function to a thermometer's ratios.
import json { Json }
import ./its90 { Kelvin, Point, Ratio }
import ./linear { Equation }
import ./subranges { Measured, required_points, Subrange, Term }

// A thermometer's ratio at each point that counts. A point is left out if it was never measured, if
// it has been withdrawn, or while its divisor is too far from the last known water resistance.
pub type Ratios = Map<Point, Ratio>

// How far a fit may be from one of its points. It's half of a `Kelvin`'s last place, so a point is
// within it if its temperature rounds to the right one.
pub const tolerance_kelvin = 0.000_005

pub data Coefficient is Json { term: Term, value: F64 }

// One subrange's deviation function.
pub type Fit {
  pub readonly subrange: Subrange,
  pub readonly measured: List<Measured>,
  pub readonly coefficients: List<Coefficient>,
}
  // It has exactly the points that its subrange requires.
  claim @measured.map(each => each.point) == required_points(@subrange)
  // None of their ratios is implausible.
  claim every each in @measured { its90.is_plausible(each.point, each.ratio) }
  // Their ratios rise with temperature.
  claim every i in 1..@measured.size { @measured[i - 1].ratio < @measured[i].ratio }
  // It gives back the temperature of each one.
  claim every each in @measured { temperature(@coefficients, each.ratio) == each.point.kelvin }

pub Fit is Json

// The ratio that the ideal thermometer would have, where this one has `ratio`.
fn corrected(coefficients: [Coefficient], ratio: F64) -> F64 {
  var deviation = 0.0
  for each in coefficients { deviation += each.value * each.term.shape.at(ratio) }
  ratio - deviation
}

fn temperature(coefficients: [Coefficient], ratio: F64) -> Kelvin? {
  its90.temperature_at(corrected(coefficients, ratio))
}

// Giving back a point's rounded temperature is enough to be within the tolerance that's stated.
pub proof fn points_are_within_tolerance(made: Fit, each: Measured) {
  require made.measured.has(each)

  claim its90.is_within(
    corrected(made.coefficients, each.ratio),
    each.point.kelvin,
    tolerance_kelvin,
  )

  its90.rounding_is_within(corrected(made.coefficients, each.ratio), each.point)
}

// The temperature on the fitted curve, for claims. Unlike `convert`, it goes on past the points.
pub spec fn Fit.curve_at(self, ratio: F64) -> Kelvin? { temperature(@coefficients, ratio) }

// Returns none if the ratio or its temperature is outside the subrange.
pub fn Fit.convert(self, ratio: Ratio) -> Kelvin? {
  // Beyond its points, the curve can turn back and give a temperature that's between them.
  low = subranges.measured_ratio(@measured, @subrange.lowest)
  high = subranges.measured_ratio(@measured, @subrange.highest)
  if not (low <= ratio <= high) { return none }

  kelvin = try temperature(@coefficients, ratio)
  if @subrange.lowest.kelvin <= kelvin <= @subrange.highest.kelvin { kelvin } else { none }
}

// The ratio that the curve has at a temperature. Returns none if that's outside the subrange.
pub fn Fit.ratio_at(self, kelvin: Kelvin) -> Ratio? {
  claim (result is not none) == (@subrange.lowest.kelvin <= kelvin <= @subrange.highest.kelvin)
  claim if result is some(ratio) { @convert(ratio) == kelvin }
  claim if result is some(ratio) {
    every each in @measured { each.point.kelvin != kelvin or each.ratio == ratio }
  }

  if not (@subrange.lowest.kelvin <= kelvin <= @subrange.highest.kelvin) { return none }

  // A search would miss a point's ratio in the last places, and so might pass an end.
  if @measured.first_where(each => each.point.kelvin == kelvin) is some(own) { return own.ratio }

  ratio = @search(its90.reference_ratio(kelvin))
  if @convert(ratio) != kelvin { panic("a fitted curve rises smoothly from end to end") }
  ratio
}

// The ratio that this thermometer has, where the ideal one has `ideal`. This halves the subrange
// until no float is left in between, since repeating W = Wr + deviation(W) doesn't settle on every
// curve that's fitted.
fn Fit.search(self, ideal: F64) -> Ratio {
  var low: F64 = subranges.measured_ratio(@measured, @subrange.lowest)
  var high: F64 = subranges.measured_ratio(@measured, @subrange.highest)
  loop {
    middle = (low + high) / 2.0
    if not (low < middle < high) { return low }
    if corrected(@coefficients, middle) <= ideal { low = middle } else { high = middle }
  }
}

pub type Outcome =
  | fitted(Fit)
  | incomplete(List<Point>)  // These required points are left out of its `Ratios`.
  | inconsistent             // None is left out, but no thermometer could have those ratios.

pub Outcome is Json

pub fn fit(subrange: Subrange, ratios: Ratios) -> Outcome {
  claim (result is :incomplete(_)) == required_points(subrange).any(point => not ratios.has(point))
  claim if result is :incomplete(missing) {
    every point: Point {
      missing.has(point) == (required_points(subrange).has(point) and not ratios.has(point))
    }
  }

  claim if result is :fitted(made) {
    made.subrange == subrange
      and every each in made.measured { ratios.get(each.point) == each.ratio }
  }

  fit_to(subrange, own_ratios(subrange, ratios))
}

// A change at any other point makes no difference to a subrange's fit.
pub proof fn other_points_are_ignored(subrange: Subrange, these: Ratios, those: Ratios) {
  require every point in required_points(subrange) { identical(these.get(point), those.get(point)) }

  claim if fit(subrange, these) returns this and fit(subrange, those) returns that {
    identical(this, that)
  }

  map_same(required_points(subrange), point => these.get(point), point => those.get(point))
  prove identical(own_ratios(subrange, these), own_ratios(subrange, those))
}

// The ratio at each of the subrange's points, or none where it's left out.
fn own_ratios(subrange: Subrange, ratios: Ratios) -> List<Ratio?> {
  required_points(subrange).map(point => ratios.get(point))
}

fn fit_to(subrange: Subrange, own: [Ratio?]) -> Outcome {
  require own.size == required_points(subrange).size

  claim (result is :incomplete(_)) == own.any(ratio => ratio is none)
  claim if result is :fitted(made) {
    made.subrange == subrange and every i, each in made.measured { own[i] == each.ratio }
  }

  var measured = List<Measured>(), missing = List<Point>()
  for i, point in required_points(subrange) {
    invariant if missing.is_empty() {
      measured.size == i and every j, each in measured {
        each.point == required_points(subrange)[j] and own[j] == each.ratio
      }
    }

    match own[i] {
      some(ratio) => measured.push(Measured { point, ratio })
      none => missing.push(point)
    }
  }

  if not missing.is_empty() { return :incomplete(missing) }

  // A new reading can't be implausible, but one that an earlier release saved can.
  if not measured.all(each => its90.is_plausible(each.point, each.ratio)) { return :inconsistent }
  coefficients = solve(subrange, measured) else return :inconsistent
  if not gives_back(coefficients, measured) { return :inconsistent }
  :fitted(Fit { subrange, measured, coefficients })
}

fn gives_back(coefficients: [Coefficient], measured: [Measured]) -> Bool {
  measured.all(each => temperature(coefficients, each.ratio) == each.point.kelvin)
}

// Returns the coefficients that go through every point, unless the curve would be impossible.
fn solve(subrange: Subrange, measured: [Measured]) -> List<Coefficient>? {
  claim if result is not none {
    every i in 1..measured.size { measured[i - 1].ratio < measured[i].ratio }
  }

  if not is_rising(measured.map(each => F64(each.ratio))) { return none }

  terms = subranges.terms(subrange, measured)
  equations = measured.filter(each => each.point is not :water).map(each => Equation {
    factors: terms.map(term => term.shape.at(each.ratio)),
    total: each.ratio - its90.reference_ratio(each.point.kelvin),
  })

  values = try linear.solve(equations)
  coefficients = List.filled_by(terms.size, i => Coefficient { term: terms[i], value: values[i] })

  // A mistyped ratio can bend the curve back on itself, so that two ratios share a temperature.
  low = subranges.measured_ratio(measured, subrange.lowest)
  high = subranges.measured_ratio(measured, subrange.highest)
  curve = samples(low, high).map(ratio => corrected(coefficients, ratio))
  if is_rising(curve) and is_steady(curve) { coefficients } else { none }
}

const sample_steps = 500

// Ratios from `low` to `high`. They're closest at the cold end, where the curve bends most.
fn samples(low: F64, high: F64) -> List<F64> {
  List.filled_by(sample_steps + 1, i => low * (high / low).pow(F64(i) / F64(sample_steps)))
}

fn is_rising(values: [F64]) -> Bool {
  claim result == every i in 1..values.size { values[i - 1] < values[i] }

  for i in 1..values.size {
    if not (values[i - 1] < values[i]) { return false }
  }

  true
}

// Whether each step rises by more than half as much as those beside it. A curve can turn back
// inside one step and still end it higher, but to do so it has to flatten much faster than that.
fn is_steady(curve: [F64]) -> Bool {
  for i in 2..curve.size {
    (before, after) = (curve[i - 1] - curve[i - 2], curve[i] - curve[i - 1])
    if not (before / 2.0 < after < before * 2.0) { return false }
  }

  true
}
