import ./model { calibrated, Model }

type Thousandths = Int where 0 <= it <= 1000

test "a made-up thermometer's ratio converts to its temperature" (
  subrange: Subrange,
  part: Thousandths,
) {
  kelvin = model.partway(subrange, part, 1000)
  thermometer = Model { subrange }
  calibration = calibrated(thermometer.ratios())
  expect calibration.convert(thermometer.ratio(kelvin), subrange) == Conversion { subrange, kelvin }
}

test "a subrange converts its own points, and nothing past its ends" {
  (subrange, ratios) = (each(Subrange.all), model.all_ratios())
  calibration = calibrated(ratios)
  for point in required_points(subrange) {
    ratio = ratios.get(point) else panic("every point was measured")
    if subrange is :neon_water and point is :hydrogen {
      expect calibration.convert(ratio, subrange) fails :out_of_range
    } else {
      expect calibration.convert(ratio, subrange).kelvin == point.kelvin
    }

    if point == subrange.lowest {
      expect calibration.convert(ratio.nextafter(0.0), subrange) fails :out_of_range
    }

    if point == subrange.highest {
      expect calibration.convert(ratio.nextafter(9.0), subrange) fails :out_of_range
    }
  }
}

test "a ratio far outside the points is refused, though the curve comes back between them" {
  // With these, W - deviation(W) is 1.5 near W = 1.5, and again near W = 56.6.
  calibration = calibrated(Map.of_pairs([
    (Point.water, Ratio(1.0)),
    (Point.tin, Ratio(1.9073)),
    (Point.zinc, Ratio(2.6151)),
  ]))
  expect calibration.convert(1.5, :water_zinc).kelvin > 273.16
  :fitted(fit) = calibration.outcome(:water_zinc) else panic("those ratios are plausible")
  (a, b) = (fit.coefficients[0].value, fit.coefficients[1].value)
  expect 1.0 < 56.6 - a * 55.6 - b * 55.6 * 55.6 < 2.5
  expect calibration.convert(56.6, :water_zinc) fails :out_of_range
}

test "a curve that turns back just before its coldest point isn't fitted" {
  // The curve falls from this ratio to about W = 0.00109, below the hydrogen point's temperature.
  var ratios = model.all_ratios()
  ratios[:hydrogen] = 0.001

  // So only its curve is wrong.
  expect Point.all.all(point => its90.is_plausible(point, ratios[point]))
  expect Point.all.map(point => ratios[point]).is_sorted()

  expect calibrated(ratios).convert(0.00105, :hydrogen_water) fails :inconsistent
}

// Moves one point's ratio toward `wrong`, for as long as the subrange is still fitted.
fn barely_fitted(subrange: Subrange, point: Point, take wrong: Ratio) -> Ratios {
  var kept = model.all_ratios()
  for _ in 0..50 {
    var tried = copy kept
    tried[point] = (kept[point] + wrong) / 2.0
    if fitting.fit(subrange, tried) is :fitted(_) { kept = tried } else { wrong = tried[point] }
  }

  kept
}

test "however wrong a reading is, a fit converts all between its ends, in order" {
  subrange = each(Subrange.all)
  point = each(required_points(subrange).filter(point => point is not :water))
  ratios = barely_fitted(subrange, point, model.all_ratios()[point] * each(0.01, 100.0))
  (calibration, low, high) = (calibrated(ratios), ratios[subrange.lowest], ratios[subrange.highest])

  // These steps are much finer than the code's, and fall between them.
  steps = 7_919
  kelvins = List.filled_by(steps - 1, i => {
    calibration.convert(low * (high / low).pow(F64(i + 1) / F64(steps)), subrange).kelvin
  })

  expect kelvins.is_sorted()
}

// This doesn't use the lab's bound. It asks how much harm a slip can do.
test "however wrong one reading is, no temperature is out by a tenth of its distance from water's" {
  subrange = each(Subrange.all)
  point = each(required_points(subrange).filter(point => point is not :water))
  thermometer = Model { subrange }
  var ratios = thermometer.ratios()
  right = ratios[point]

  // A misplaced point, ohms, the ratio of another point, and each error from 0.1% to 10%.
  slips = [right * 10.0, right / 10.0, right * 25.5]
    + model.all_ratios().values().map(ratio => F64(ratio))
    + List.filled_by(201, i => right * (0.9 + F64(i) / 1000.0))
  for slip in slips {
    ratios[point] = slip
    calibration = calibrated(ratios)
    for sevenths in 0..=7 {
      kelvin = model.partway(subrange, sevenths, 7)
      found = calibration.convert(thermometer.ratio(kelvin), subrange) catch _ { continue }
      expect (found.kelvin - kelvin).abs().units * 10 <= (kelvin - 273.16).abs().units
    }
  }
}

test "with no subrange named, the narrowest one that's fitted and covers the ratio is used" {
  var ratios = model.all_ratios()
  expect calibrated(ratios).convert(1.05, none).subrange is :water_gallium
  expect calibrated(ratios).convert(0.9, none).subrange is :mercury_gallium
  expect calibrated(ratios).convert(0.005, none).subrange is :hydrogen_water
  expect calibrated(ratios).convert(4.0, none).subrange is :water_silver
  expect calibrated(ratios).convert(each(0.001, 4.3), none) fails :no_subrange

  _ = ratios.swap_remove(:gallium)
  expect calibrated(ratios).convert(1.05, none).subrange is :water_indium
  ratios[:indium] = 0.9
  expect calibrated(ratios).convert(1.05, none).subrange is :water_zinc
}

test "a named subrange that has no fit says why, and no other stands in for it" {
  var ratios = model.all_ratios()
  _ = ratios.swap_remove(:indium)
  ratios[:aluminum] = 2.0
  expect calibrated(ratios).convert(1.5, :water_tin) fails :incomplete([:indium])
  expect calibrated(ratios).convert(1.5, :water_aluminum) fails :inconsistent
  expect calibrated(Ratios()).convert(1.0, none) fails :no_subrange
}

test "a point that's missing or absurd affects only the subranges that require it" {
  point = each(Point.all)
  var ratios = model.all_ratios()
  whole = calibrated(ratios)
  match each(none, some(Ratio(1e-9)), some(Ratio(1e9))) {
    some(ratio) => ratios[point] = ratio
    none => _ = ratios.swap_remove(point)
  }

  spoiled = calibrated(ratios)
  for subrange in Subrange.all.filter(subrange => not required_points(subrange).has(point)) {
    expect whole.outcome(subrange) is :fitted(_)
    expect spoiled.outcome(subrange) == whole.outcome(subrange)
  }
}

test "a temperature's ratio is the made-up thermometer's, to twelve digits" (
  subrange: Subrange,
  part: Thousandths,
) {
  kelvin = model.partway(subrange, part, 1000)
  thermometer = Model { subrange }
  expect calibrated(thermometer.ratios()).fit(subrange).ratio_at(kelvin) is some(found)
    and (found / thermometer.ratio(kelvin) - 1.0).abs() < 1e-12
}

test "a subrange gives the recorded ratio at its own points alone, and none past its ends" {
  (subrange, point) = (each(Subrange.all), each(Point.all))

  // With this, no subrange goes through a point by luck.
  var ratios = model.all_ratios()
  if point is not :water { ratios[point] = ratios[point] + 1e-6 }
  calibration = calibrated(ratios)
  fit = calibration.fit(subrange)
  if subrange.lowest.kelvin <= point.kelvin <= subrange.highest.kelvin {
    is_own = required_points(subrange).has(point)
    expect fit.ratio_at(point.kelvin) is some(found) and (found == ratios[point]) == is_own
  } else {
    expect fit.ratio_at(point.kelvin) is none
  }

  for kelvin in [subrange.lowest.kelvin - 0.00001, subrange.highest.kelvin + 0.00001] {
    expect fit.ratio_at(kelvin) is none
  }
}

// Tries temperatures all through a fitted subrange, and the nearest ones to each of its points.
fn expect_ratios_convert_back(calibration: Calibration, subrange: Subrange) {
  (low, high) = (subrange.lowest.kelvin, subrange.highest.kelvin)
  var tried = List.filled_by(212, i => model.partway(subrange, i, 211))
  for point in required_points(subrange) {
    for offset in -2..=2 { tried.push(point.kelvin + Kelvin.units(offset)) }
  }

  var last = 0.0
  for kelvin in Set.of(tried).keys().filter(kelvin => low <= kelvin <= high).sorted() {
    ratio = calibration.fit(subrange).ratio_at(kelvin) else panic("it's in range")
    expect calibration.convert(ratio, subrange).kelvin == kelvin and ratio > last
    last = ratio
  }
}

test "however wrong a reading is, each temperature of a fit has a ratio that converts back" {
  subrange = each(Subrange.all)
  point = each(required_points(subrange).filter(point => point is not :water))
  ratios = barely_fitted(subrange, point, model.all_ratios()[point] * each(0.01, 100.0))
  expect_ratios_convert_back(calibrated(ratios), subrange)
}

// Wide enough to reach the plausible bound at most points, and narrow enough to be fitted often.
type Slip = Int where -100 <= it <= 100

test "with every reading wrong, each temperature of a fit has a ratio that converts back" (
  slips: [Slip; 14],
) {
  var ratios = model.all_ratios()
  for i, point in Point.all {
    right = ratios[point]
    ratios[point] = right + F64(slips[i]) / 100.0 * min(right / 4.0, 0.03 * (right - 1.0).abs())
  }

  calibration = calibrated(ratios)
  for subrange in Subrange.all.filter(subrange => calibration.outcome(subrange) is :fitted(_)) {
    expect_ratios_convert_back(calibration, subrange)
  }
}

// The cache keeps a calibration as JSON, and no proof sees through it.
test "a calibration comes back from the cache as it went in" (
  changes: List<(Point, Ratio?)>,
  water: Water,
) {
  var ratios = model.all_ratios()
  for (point, change) in changes {
    match change {
      some(ratio) => ratios[point] = ratio
      none => _ = ratios.swap_remove(point)
    }
  }

  calibration = calibrated(ratios, water)
  expect json.decode<Calibration>(json.encode(calibration)) == calibration
}
