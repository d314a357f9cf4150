import ./model { calibrated }

// Fails if the row at this temperature is refused.
fn expect_ohms_convert_back(calibration: Calibration, subrange: Subrange, kelvin: Kelvin) {
  water_ohms = calibration.water_ohms() else panic("it has a water resistance")
  row = row_at(calibration, subrange, its90.to_celsius(kelvin))
  ohms = row.ohms else panic("it has a water resistance")
  back = temperatures.convert(calibration, :ohms(ohms, none), subrange) catch refusal {
    panic("{ohms} ohms at {kelvin} K got {refusal.client_code()}")
  }

  expect back.kelvin == kelvin
  expect row.ratio == calibration.fit(subrange).ratio_at(kelvin)
  expect (ohms / (row.ratio * water_ohms) - 1.0).abs() <= 8e-16
}

// Each of a subrange's points, the temperatures beside them, and its middle.
fn awkward_kelvins(subrange: Subrange) -> List<Kelvin> {
  (low, high) = (subrange.lowest.kelvin, subrange.highest.kelvin)
  var kelvins: List<Kelvin> = [model.partway(subrange, 1, 2)]
  for point in required_points(subrange) {
    for offset in -1..=1 { kelvins.push(point.kelvin + Kelvin.units(offset)) }
  }

  kelvins.filter(kelvin => low <= kelvin <= high)
}

// From a milliohm to 100 kilohms.
type Microhms = Int where 1_000 <= it <= 100_000_000_000

test "every row has ohms, which convert back to its temperature" (water: Microhms) {
  calibration = calibrated(model.all_ratios(), :present(F64(water) / 1e6))
  for subrange in Subrange.all {
    for kelvin in awkward_kelvins(subrange) {
      expect_ohms_convert_back(calibration, subrange, kelvin)
    }
  }
}

// A first water resistance isn't checked, and these have too few digits or too little room.
test "however absurd the water resistance is, a row's ohms convert back or the row is refused" {
  water_ohms = each<Ohms>(5e-324, 1e-320, 1e-315, 1e-310, 3e-308, 5e307, 1.7e308)
  calibration = calibrated(model.all_ratios(), :present(water_ohms))
  for subrange in Subrange.all {
    for kelvin in awkward_kelvins(subrange) {
      expect_ohms_convert_back(calibration, subrange, kelvin) catch error.Error(refusal) {
        expect refusal.client_code() == "implausible"
        continue
      }
    }
  }
}
