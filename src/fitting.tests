import ./model { Model }

fn fitted(subrange: Subrange, ratios: Ratios) -> Fit {
  :fitted(made) = fit(subrange, ratios) else panic("{subrange.name} wasn't fitted")
  made
}

// Much lower, and the made-up thermometer would have no positive ratio at the hydrogen point.
type Tenths = Int where -10 <= it <= 30

test "a fit finds the coefficients of a made-up thermometer" (subrange: Subrange, tenths: Tenths) {
  scale = F64(tenths) / 10.0
  found = fitted(subrange, Model { subrange, scale }.ratios()).coefficients
  wanted = model.typical_coefficients(subrange)
  expect found.size == wanted.size
  for i, (name, value) in wanted {
    expect found[i].term.name == name
    expect (found[i].value - value * scale).abs() <= value.abs() * 1e-6
  }
}

test "a subrange says which of its points is missing" {
  (subrange, point) = (each(Subrange.all), each(Point.all))
  var ratios = model.all_ratios()
  _ = ratios.swap_remove(point)
  if required_points(subrange).has(point) {
    expect fit(subrange, ratios) == :incomplete([point])
  } else {
    expect fit(subrange, ratios) == :fitted(fitted(subrange, model.all_ratios()))
  }
}

test "the silver point doesn't change the coefficients that apply below aluminum" {
  silver = fitted(:water_silver, model.all_ratios()).coefficients
  for i, each in fitted(:water_aluminum, model.all_ratios()).coefficients {
    expect (silver[i].value - each.value).abs() <= 1e-16
  }
}

fn zinc_ratios(tin: Ratio, zinc: Ratio) -> Ratios {
  Map.of_pairs([(Point.water, Ratio(1.0)), (Point.tin, tin), (Point.zinc, zinc)])
}

test "ratios that no thermometer could have aren't fitted" {
  expect fit(:water_zinc, zinc_ratios(1.8926, 2.5686)) is :fitted(_)
  expect fit(:water_zinc, zinc_ratios(2.5686, 1.8926)) is :inconsistent  // swapped
  expect fit(:water_zinc, zinc_ratios(1.8926, 1.8926)) is :inconsistent  // tied
  expect fit(:water_zinc, zinc_ratios(1.0, 2.5686)) is :inconsistent
  expect fit(:water_zinc, zinc_ratios(1.8926, 25.686)) is :inconsistent  // The curve turns back.
  expect fit(:water_zinc, zinc_ratios(1e200, 1e300)) is :inconsistent
}

test "no ratio makes a fit panic" (subrange: Subrange, changes: List<(Point, Ratio)>) {
  var ratios = model.all_ratios()
  for (point, ratio) in changes { ratios[point] = ratio }
  expect fit(subrange, ratios) is not :incomplete(_)
}
