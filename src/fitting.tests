import ./model { Model }

fn fitted(subrange: Subrange, ratios: Ratios) -> Fit {
  :fitted(made) = fit(subrange, ratios) else panic("{subrange.name} wasn't fitted")
  made
}

// Much lower, and the made-up thermometer would have no positive ratio at the hydrogen point.
type Tenths = Int where -10 <= it <= 30

test "a fit finds the coefficients of a made-up thermometer" (subrange: Subrange, tenths: Tenths) {
  scale = F64(tenths) / 10.0
  found = fitted(subrange, Model { subrange, scale }.ratios()).coefficients
  wanted = model.typical_coefficients(subrange)
  expect found.size == wanted.size
  for i, (name, value) in wanted {
    expect found[i].term.name == name
    expect (found[i].value - value * scale).abs() <= value.abs() * 1e-6
  }
}

// A thermometer's extra resistance, in millionths of that at the water point. ITS-90 allows about
// 600, and an industrial thermometer has about 16,000.
type Impurity = Int where 0 <= it <= 20_000
type Millikelvin = Int where -50 <= it <= 50

test "any real thermometer is fitted, even with each point measured a little off" (
  impurity: Impurity,
  errors: [Millikelvin; 14],
) {
  extra = F64(impurity) / 1e6
  var ratios = Ratios()
  for i, point in Point.all {
    ideal = its90.reference_ratio(point.kelvin + Kelvin.units(errors[i] * 100))
    ratios[point] = if point is :water { 1.0 } else { (ideal + extra) / (1.0 + extra) }
  }

  for subrange in Subrange.all { expect fit(subrange, ratios) is :fitted(_) }
}

test "a subrange says which of its points is missing" {
  (subrange, point) = (each(Subrange.all), each(Point.all))
  var ratios = model.all_ratios()
  _ = ratios.swap_remove(point)
  if required_points(subrange).has(point) {
    expect fit(subrange, ratios) == :incomplete([point])
  } else {
    expect fit(subrange, ratios) == :fitted(fitted(subrange, model.all_ratios()))
  }
}

test "the silver point doesn't change the coefficients that apply below aluminum" {
  silver = fitted(:water_silver, model.all_ratios()).coefficients
  for i, each in fitted(:water_aluminum, model.all_ratios()).coefficients {
    expect (silver[i].value - each.value).abs() <= 1e-16
  }
}

fn zinc_ratios(tin: Ratio, zinc: Ratio) -> Ratios {
  Map.of_pairs([(Point.water, Ratio(1.0)), (Point.tin, tin), (Point.zinc, zinc)])
}

test "ratios that are far from plausible aren't fitted" {
  expect fit(:water_zinc, zinc_ratios(1.8926, 2.5686)) is :fitted(_)

  (tin, zinc) =
    each((2.5686, 1.8926), (1.8926, 1.8926), (1.0, 2.5686), (1.8926, 25.686), (1e200, 1e300))
  expect not (its90.is_plausible(:tin, tin) and its90.is_plausible(:zinc, zinc))
  expect fit(:water_zinc, zinc_ratios(tin, zinc)) is :inconsistent
}

// `fit` turns these down as implausible before it makes a curve, so this calls `solve`.
test "no curve is made of ratios that are swapped or tied, or that would turn it back" {
  cases: List<(Ratio, Ratio)> = [
    (2.5686, 1.8926),  // swapped
    (1.8926, 1.8926),  // tied
    (1.0, 2.5686),     // tied with water's
    (1.8926, 25.686),  // The curve turns back.
    (1.8926, 3.602),   // It peaks near W = 3.598, just before its zinc point.
  ]

  (tin, zinc) = each(cases)
  measured = zinc_ratios(tin, zinc).map((point, ratio) => Measured { point, ratio })
  expect solve(:water_zinc, measured) is none
}

test "plausible ratios aren't fitted if they're tied or out of order" {
  var ratios = model.all_ratios()
  ratios[:hydrogen] = each(ratios[:neon], 0.0311)
  expect its90.is_plausible(:hydrogen, ratios[:hydrogen])
  expect fit(each(Subrange.neon_water, :hydrogen_water), ratios) is :inconsistent
}

test "an implausible ratio spoils each complete subrange that requires it, and no other" {
  (subrange, point) = (each(Subrange.all), each(Point.all))
  (low, high) = its90.plausible_range(point)
  var ratios = model.all_ratios()
  ratios[point] = Ratio.of(each(low - 1e-9, high + 1e-9)) else return
  if required_points(subrange).has(point) {
    expect fit(subrange, ratios) is :inconsistent
  } else {
    expect fit(subrange, ratios) == :fitted(fitted(subrange, model.all_ratios()))
  }
}

test "no ratio makes a fit panic" (subrange: Subrange, changes: List<(Point, Ratio)>) {
  var ratios = model.all_ratios()
  for (point, ratio) in changes { ratios[point] = ratio }
  expect fit(subrange, ratios) is not :incomplete(_)
}

// How many kelvin the curve W - a(W - 1) misses a point by. It doesn't use the code's inverse.
fn miss_kelvin(a: F64, measured: Measured) -> F64 {
  Measured { point, ratio } = measured
  ideal = its90.reference_ratio(point.kelvin)
  per_kelvin = (its90.reference_ratio(point.kelvin + 0.001) - ideal) * 1000.0
  (ratio - a * (ratio - 1.0) - ideal).abs() / per_kelvin
}

// With a huge ratio the curve still rises, but rounding makes it miss its point by more and more.
// `fit` turns those down as implausible before it looks, so this calls its check of the points.
test "a fit is kept if it's within the stated tolerance of its points, and otherwise turned down" {
  var worst_kept = 0.0, best_refused = F64.infinity()
  for subrange in [Subrange.water_gallium, :water_indium] {
    for doublings in 20..=36 {
      water = Measured { point: :water, ratio: 1.0 }
      top = Measured { point: subrange.highest, ratio: 1.5 * F64(1 << doublings) }
      coefficients = solve(subrange, [water, top]) else panic("the curve rises")
      miss = miss_kelvin(coefficients[0].value, top)
      if gives_back(coefficients, [water, top]) {
        worst_kept = max(worst_kept, miss)
      } else {
        best_refused = min(best_refused, miss)
      }
    }
  }

  expect worst_kept <= tolerance_kelvin < best_refused

  // These cases come close to it on both sides.
  expect tolerance_kelvin / 2.0 < worst_kept and best_refused < tolerance_kelvin * 2.0
}

test "a fit that's read from the cache is held to the stated tolerance too" {
  (tolerances, sign) = (each(0.99, 1.01), each(1.0, -1.0))
  made = fitted(:water_gallium, model.all_ratios())
  (a, gallium) = (made.coefficients[0].value, made.measured[1])
  kelvin_per_unit = miss_kelvin(a + 1.0, gallium)
  nudged = a + sign * tolerances * tolerance_kelvin / kelvin_per_unit
  text = json.encode(made).replace(json.encode(a), json.encode(nudged))
  expect text != json.encode(made)
  expect (json.try_decode<Fit>(text) is not none) == (tolerances < 1.0)
}
