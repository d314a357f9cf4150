// Made-up thermometers for tests. Their deviation functions are written out from the scale, and use
// none of the code's terms.
import ./calibration { Calibration, Snapshot }
import ./its90 { Kelvin, Point, Ratio }
import ./resistance { Water }
import ./subranges { Subrange }

// Coefficients of the size that real thermometers have, in the scale's order.
pub fn typical_coefficients(subrange: Subrange) -> List<(Text, F64)> {
  a: (Text, F64) = ("a", -2.1e-4)
  b: (Text, F64) = ("b", 1.3e-5)
  match subrange {
    :water_gallium | :water_indium => [a]
    :mercury_gallium | :water_tin | :water_zinc | :argon_water => [a, b]
    :water_aluminum => [a, b, ("c", -4e-6)]
    :water_silver => [a, b, ("c", -4e-6), ("d", 3e-5)]
    :oxygen_water => [a, b, ("c1", 2e-6)]
    :neon_water => [a, b, ("c1", 9e-6), ("c2", 2e-6), ("c3", 1e-7)]
    :hydrogen_water => [
      a,
      b,
      ("c1", -3e-7),
      ("c2", -2e-7),
      ("c3", -6e-8),
      ("c4", -7e-9),
      ("c5", -3e-10),
    ]
  }
}

// A thermometer whose coefficients are `scale` times the typical ones.
pub data Model { subrange: Subrange, scale: F64 = 1.0 }

fn Model.deviation(self, w: F64, kelvin: Kelvin) -> F64 {
  k = typical_coefficients(@subrange).map(((_, value)) => value * @scale)
  (x, l) = (w - 1.0, w.ln())
  match @subrange {
    :water_gallium | :water_indium => k[0] * x
    :mercury_gallium | :water_tin | :water_zinc => k[0] * x + k[1] * x * x
    :argon_water => k[0] * x + k[1] * x * l
    :oxygen_water => k[0] * x + k[1] * x * x + k[2] * l * l
    :neon_water => k[0] * x + k[1] * x * x + l * (k[2] + l * (k[3] + l * k[4]))
    :hydrogen_water =>
      k[0] * x + k[1] * x * x + l * l * l * (k[2] + l * (k[3] + l * (k[4] + l * (k[5] + l * k[6]))))
    :water_aluminum | :water_silver => {
      cubic = k[0] * x + k[1] * x * x + k[2] * x * x * x
      if kelvin <= 933.473 { cubic } else { cubic + k[3] * (w - @ratio(933.473)).powi(2) }
    }
  }
}

// Solves W = Wr + deviation(W), by repeating it until it has settled.
pub fn Model.ratio(self, kelvin: Kelvin) -> Ratio {
  if kelvin == 273.16 { return 1.0 }
  reference = its90.reference_ratio(kelvin)
  var w = reference
  for _ in 0..40 { w = reference + @deviation(w, kelvin) }
  w
}

pub fn Model.ratios(self) -> Map<Point, Ratio> {
  Map.of(subranges.required_points(@subrange), point => (point, @ratio(point.kelvin)))
}

// A thermometer that has been measured at every point. It follows no one subrange's function.
pub fn all_ratios() -> Map<Point, Ratio> {
  var ratios = Model { subrange: :hydrogen_water }.ratios()
  hot = Model { subrange: :water_silver }
  for point in Point.all.filter(point => point.kelvin > 273.16) {
    ratios[point] = hot.ratio(point.kelvin)
  }

  ratios
}

// The fits of a thermometer that has one reading at each of these points.
pub fn calibrated(take ratios: Map<Point, Ratio>, water: Water = :unknown) -> Calibration {
  Calibration(Snapshot { thermometer: "t1", revision: ratios.size, ratios, water })
}

// The temperature that's `part / whole` of the way from a subrange's lowest point to its highest.
pub fn partway(subrange: Subrange, part: Int, whole: Int) -> Kelvin {
  (low, high) = (subrange.lowest.kelvin, subrange.highest.kelvin)
  low + Kelvin.units((high - low).units * part / whole)
}
