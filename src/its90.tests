// The scale gives a table of reference ratios and two inverse functions. The code uses neither, so
// they check its constants.

table published_ratio(point: Point) -> F64 {
  :hydrogen     => 0.00119007
  :hydrogen_17k => 0.00229646
  :hydrogen_20k => 0.00423536
  :neon         => 0.00844974
  :oxygen       => 0.09171804
  :argon        => 0.21585975
  :mercury      => 0.84414211
  :water        => 1.0
  :gallium      => 1.11813889
  :indium       => 1.60980185
  :tin          => 1.89279768
  :zinc         => 2.56891730
  :aluminum     => 3.37600860
  :silver       => 4.28642053
}

// The scale's constants B0 to B15, for its equation 9b.
const inverse_below_water: [F64] = [
  0.183324722, 0.240975303, 0.209108771, 0.190439972, 0.142648498, 0.077993465, 0.012475611,
  -0.032267127, -0.075291522, -0.056470670, 0.076201285, 0.123893204, -0.029201193, -0.091173542,
  0.001317696, 0.026025526,
]

// The scale's constants D0 to D9, for its equation 10b.
const inverse_above_water: [F64] = [
  439.932854, 472.418020, 37.684494, 7.472018, 2.920828, 0.005184, -0.963864, -0.188732, 0.191203,
  0.049025,
]

fn published_inverse(ratio: F64) -> F64 {
  if ratio < 1.0 {
    273.16 * polynomial(inverse_below_water, (ratio.pow(1.0 / 6.0) - 0.65) / 0.35)
  } else {
    273.15 + polynomial(inverse_above_water, (ratio - 2.64) / 1.64)
  }
}

test "the reference function gives the scale's table, to its eight decimals" {
  point = each(Point.all)
  expect (reference_ratio(point.kelvin) - published_ratio(point)).abs() <= 0.5e-8
}

test "a ratio is plausible up to 3% of the way from the table's ratio to 1, on either side" {
  (point, side) = (each(Point.all.filter(point => point is not :water)), each(1.0, -1.0))
  ideal = published_ratio(point)
  margin = 0.03 * (ideal - 1.0).abs()
  expect is_plausible(point, Ratio.of(ideal + side * (margin - 1e-8)) else 1e-300)
  if Ratio.of(ideal + side * (margin + 1e-8)) is some(past) { expect not is_plausible(point, past) }
}

expect plausible_range(:water) == (1.0, 1.0)

test "the reference function agrees with the scale's inverse functions" {
  for tenths in 139..=12_349 {
    t = F64(tenths) / 10.0
    expect (published_inverse(reference(t)) - t).abs() <= 0.000135
  }
}

type OnScale = Int where 1_380_330 <= it <= 123_493_000

test "a temperature's reference ratio converts back to it" (units: OnScale) {
  expect temperature_at(reference_ratio(Kelvin.units(units))) == Kelvin.units(units)
}

// The scale's two equations don't quite meet there, and neither gives exactly 1.
test "temperatures convert back on both sides of the water point" {
  kelvin = Kelvin.units(Point.water.kelvin.units + each(-3..=3))
  expect temperature_at(reference_ratio(kelvin)) == kelvin
  expect temperature_at(1.0) == Point.water.kelvin
}

test "a ratio that's off the scale has no temperature" {
  (coldest, hottest) = (reference_ratio(13.80329), reference_ratio(1234.93001))
  expect temperature_at(each(coldest, hottest, 0.0, -1.0, F64.infinity(), F64.nan())) is none
}
