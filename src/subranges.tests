fn width(subrange: Subrange) -> its90.Kelvin { subrange.highest.kelvin - subrange.lowest.kelvin }

expect Subrange.all.map(width).is_sorted()

test "a subrange requires its two ends and the water point, in order" {
  subrange = each(Subrange.all)
  points = required_points(subrange)
  expect points.has(subrange.lowest) and points.has(:water) and points.last() == subrange.highest
  expect points.map(point => point.kelvin).is_sorted()
}

test "a subrange has a term for each point but water, where every term is zero" {
  subrange = each(Subrange.all)
  measured = required_points(subrange)
    .map(point => Measured { point, ratio: its90.reference_ratio(point.kelvin) })
  expect terms(subrange, measured).size == measured.size - 1
  expect terms(subrange, measured).all(term => term.shape.at(1.0) == 0.0)
}
