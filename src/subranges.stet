// ITS-90's subranges, and the form of each one's deviation function. That function gives how far a
// real thermometer's ratio W is above the ideal thermometer's, at the same temperature.
import json { Json }
import ./its90 { Point, Ratio }

// From narrowest to widest. A subrange converts from `lowest` to `highest`.
pub table Subrange | lowest: Point | highest: Point {
  water_gallium    | :water        | :gallium
  mercury_gallium  | :mercury      | :gallium
  water_indium     | :water        | :indium
  argon_water      | :argon        | :water
  oxygen_water     | :oxygen       | :water
  water_tin        | :water        | :tin
  neon_water       | :neon         | :water
  hydrogen_water   | :hydrogen     | :water
  water_zinc       | :water        | :zinc
  water_aluminum   | :water        | :aluminum
  water_silver     | :water        | :silver
}

pub Subrange is Json

// The points that a subrange requires, from coldest to hottest.
pub table required_points(subrange: Subrange) -> List<Point> {
  :water_gallium   => [:water, :gallium]
  :mercury_gallium => [:mercury, :water, :gallium]
  :water_indium    => [:water, :indium]
  :argon_water     => [:argon, :mercury, :water]
  :oxygen_water    => [:oxygen, :argon, :mercury, :water]
  :water_tin       => [:water, :indium, :tin]
  :neon_water      => [:hydrogen, :neon, :oxygen, :argon, :mercury, :water]
  :hydrogen_water  => [:hydrogen, :hydrogen_17k, :hydrogen_20k, :neon, :oxygen, :argon, :mercury, :water]
  :water_zinc      => [:water, :tin, :zinc]
  :water_aluminum  => [:water, :tin, :zinc, :aluminum]
  :water_silver    => [:water, :tin, :zinc, :aluminum, :silver]
}

// A thermometer's ratio at one fixed point.
pub data Measured is Json { point: Point, ratio: Ratio }

// Looks up one of the points that a subrange requires.
pub fn measured_ratio(measured: [Measured], point: Point) -> Ratio {
  found = measured.first_where(each => each.point == point) else panic("the subrange requires it")
  found.ratio
}

// What one coefficient of a deviation function multiplies.
pub type Shape =
  | power(Int)         // (W - 1)^n
  | log_power(Int)     // (ln W)^n
  | times_log          // (W - 1) ln W
  | square_above(F64)  // (W - x)^2 where W is above x, and otherwise 0

pub Shape is Json

pub fn Shape.at(self, ratio: F64) -> F64 {
  match self {
    :power(n) => (ratio - 1.0).powi(n)
    :log_power(n) => ratio.ln().powi(n)
    :times_log => (ratio - 1.0) * ratio.ln()
    :square_above(start) => if ratio > start { (ratio - start).powi(2) } else { 0.0 }
  }
}

// A term of a deviation function, under the scale's name for its coefficient.
pub data Term is Json { name: Text, shape: Shape }

fn term(name: Str, shape: Shape) -> Term { Term { name, shape } }

// The terms of a subrange's deviation function. Each is 0 at the water point, so there's one for
// each of the other required points. `measured` has those points.
pub fn terms(subrange: Subrange, measured: [Measured]) -> List<Term> {
  (a, b, c) = (term("a", :power(1)), term("b", :power(2)), term("c", :power(3)))
  match subrange {
    :water_gallium | :water_indium => [a]
    :mercury_gallium | :water_tin | :water_zinc => [a, b]
    :water_aluminum => [a, b, c]
    :water_silver => [a, b, c, term("d", :square_above(measured_ratio(measured, :aluminum)))]
    :argon_water => [a, term("b", :times_log)]
    :oxygen_water => [a, b, term("c1", :log_power(2))]
    :neon_water => [a, b] + List.filled_by(3, i => term("c{i + 1}", :log_power(i + 1)))
    :hydrogen_water => [a, b] + List.filled_by(5, i => term("c{i + 1}", :log_power(i + 3)))
  }
}
