// The International Temperature Scale of 1990 (ITS-90), as it applies to platinum resistance
// thermometers: its fixed points, and the reference function that describes an ideal thermometer.
import json { Json }

pub type Kelvin = Decimal(5)
pub type Celsius = Decimal(5)

pub fn to_celsius(kelvin: Kelvin) -> Celsius { Celsius.units((kelvin - 273.15).units) }

// Returns none if it's too large for a `Kelvin`.
pub fn to_kelvin(celsius: Celsius) -> Kelvin? { Kelvin.units(celsius.units).checked_add(273.15) }

// A resistance ratio W, which is the resistance at some temperature over that at the water point.
pub type Ratio = F64 where it > 0.0 and it.is_finite(), "must be more than 0"

// The fixed points, from coldest to hottest.
pub table Point | kelvin: Kelvin {
  hydrogen      | 13.8033
  hydrogen_17k  | 17.035
  hydrogen_20k  | 20.27
  neon          | 24.5561
  oxygen        | 54.3584
  argon         | 83.8058
  mercury       | 234.3156
  water         | 273.16
  gallium       | 302.9146
  indium        | 429.7485
  tin           | 505.078
  zinc          | 692.677
  aluminum      | 933.473
  silver        | 1234.93
}

pub Point is Json

// The scale's constants A0 to A12, for its equation 9a.
const below_water: [F64] = [
  -2.13534729, 3.18324720, -1.80143597, 0.71727204, 0.50344027, -0.61899395, -0.05332322,
  0.28021362, 0.10715224, -0.29302865, 0.04459872, 0.11868632, -0.05248134,
]

// The scale's constants C0 to C9, for its equation 10a.
const above_water: [F64] = [
  2.78157254, 1.64650916, -0.13714390, -0.00649767, -0.00234444, 0.00511868, 0.00187982,
  -0.00204472, -0.00046122, 0.00045724,
]

fn polynomial(coefficients: [F64], x: F64) -> F64 {
  var sum = 0.0
  for coefficient in reverse coefficients { sum = sum * x + coefficient }
  sum
}

// The reference function, at a temperature in kelvin.
fn reference(t: F64) -> F64 {
  if t < 273.16 {
    polynomial(below_water, ((t / 273.16).ln() + 1.5) / 1.5).exp()
  } else {
    polynomial(above_water, (t - 754.15) / 481.0)
  }
}

const units_per_kelvin = 100_000.0

// The ratio that the ideal thermometer has at this temperature.
pub fn reference_ratio(kelvin: Kelvin) -> F64 { reference(F64(kelvin.units) / units_per_kelvin) }

// The lab's bound on how far a ratio may be from the ideal thermometer's, as a share of how far
// that one is from 1. Industrial sensors are about 2% from ideal.
const plausible_share = 0.03

// The lowest and highest plausible ratios at a point. At the coldest, the lowest is below 0.
pub fn plausible_range(point: Point) -> (F64, F64) {
  // The reference function is a few parts in a billion from 1 at the water point.
  ideal = if point is :water { 1.0 } else { reference_ratio(point.kelvin) }
  margin = plausible_share * (ideal - 1.0).abs()
  (ideal - margin, ideal + margin)
}

pub fn is_plausible(point: Point, ratio: Ratio) -> Bool {
  (low, high) = plausible_range(point)
  low <= ratio <= high
}

// The lowest reference ratio whose temperature rounds to `Kelvin.units(units)`.
fn lowest_ratio_at(units: Int) -> F64 { reference((F64(units) - 0.5) / units_per_kelvin) }

// Whether the ideal thermometer has this ratio somewhere within `tolerance` kelvin of `kelvin`.
pub spec fn is_within(ratio: F64, kelvin: Kelvin, tolerance: F64) -> Bool {
  (middle, margin) = (F64(kelvin.units), tolerance * units_per_kelvin)
  reference((middle - margin) / units_per_kelvin) <= ratio
    and not (reference((middle + margin) / units_per_kelvin) <= ratio)
}

// The temperature at which the ideal thermometer has this ratio, to the nearest 0.01 mK. Returns
// none if that's off the scale.
//
// This searches the reference function, because the scale's own inverse functions may be out by
// 0.13 mK, and so wouldn't give back the fixed points.
pub fn temperature_at(ratio: F64) -> Kelvin? {
  claim if result is some(kelvin) {
    lowest_ratio_at(kelvin.units) <= ratio and not (lowest_ratio_at(kelvin.units + 1) <= ratio)
  }

  var low = Point.hydrogen.kelvin.units, high = Point.silver.kelvin.units + 1
  if not (lowest_ratio_at(low) <= ratio < lowest_ratio_at(high)) { return none }
  while high - low > 1 {
    middle = low + (high - low) / 2
    if lowest_ratio_at(middle) <= ratio { low = middle } else { high = middle }
  }

  Kelvin.units(low)
}

// A ratio whose temperature rounds to a fixed point's is within half of the last place of it.
pub proof fn rounding_is_within(ratio: F64, point: Point) {
  require temperature_at(ratio) == point.kelvin

  claim is_within(ratio, point.kelvin, 0.000_005)

  units = point.kelvin.units
  prove identical(0.000_005 * units_per_kelvin, 0.5)
  prove F64(units + 1) - 0.5 == F64(units) + 0.5 by { cases point }
  prove F64(units) + 0.5 > 1.0 by { cases point }
  prove identical(F64(units + 1) - 0.5, F64(units) + 0.5)
}
