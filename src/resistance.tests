// From a micro-ohm to 100 kilohms.
type Microhms = Int where 1 <= it <= 100_000_000_000

fn from_nanohms(nanohms: Int) -> Ohms { "{nanohms}e-9".to_float() else panic("that's a number") }

test "a resistance is near up to exactly 0.1%, as it was written" (present: Microhms) {
  for sign in [-1, 1] {
    edge = 1000 * present + sign * present
    expect is_within_a_thousandth(from_nanohms(edge), from_nanohms(1000 * present))
    expect not is_within_a_thousandth(from_nanohms(edge + sign), from_nanohms(1000 * present))
  }
}

test "a point counts up to exactly 0.1% of the larger, whichever that is" (microhms: Microhms) {
  larger = from_nanohms(1000 * microhms)
  for (nanohms, counts) in [(999 * microhms, true), (999 * microhms - 1, false)] {
    expect Water.present(larger).counts_point(from_nanohms(nanohms)) == counts
    expect Water.present(from_nanohms(nanohms)).counts_point(larger) == counts
  }
}

expect is_within_a_thousandth(25.5255, 25.5) and is_within_a_thousandth(25.4745, 25.5)
expect not is_within_a_thousandth(1e308, 5e-324) and not is_within_a_thousandth(5e-324, 1e308)
