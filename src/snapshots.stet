// Works out which of a thermometer's stored readings count, and what they say of its water
// resistance. Nothing here is cached.
import ./access { Opened }
import ./calibration { Snapshot }
import ./fitting { Ratios }
import ./its90 { Point, Ratio }
import ./resistance { Water }
import ./state { Reading, State }

pub fn snapshot_of(state: State, opened: Opened) -> Snapshot {
  claim every point: Point {
    identical(result.ratios.get(point), counted_ratio(state, opened, point))
  }

  claim identical(result.water, water_of(state, opened))
  claim result.thermometer == opened.id
  claim result.revision == state.readings.count_in(:under(opened.id))

  water = water_of(state, opened)
  var ratios = Ratios()
  for i, point in Point.all {
    invariant every each: Point {
      if Int(each) < i {
        identical(ratios.get(each), counted_ratio(state, opened, each))
      } else {
        not ratios.has(each)
      }
    }

    reading = latest(state, opened, :at(point)) else continue
    if reading.ratio is some(ratio) and water.counts_point(reading.water_ohms) {
      ratios[point] = ratio
    }
  }

  Snapshot { thermometer: opened.id, revision: state.revision(opened.id), ratios, water }
}

// The ratio of the latest reading at this point, unless its divisor is too far from the last known
// water resistance.
spec fn counted_ratio(state: State, opened: Opened, point: Point) -> Ratio? {
  reading = try latest(state, opened, :at(point))
  if water_of(state, opened).counts_point(reading.water_ohms) { reading.ratio } else { none }
}

pub fn water_of(state: State, opened: Opened) -> Water {
  claim identical(result.present_ohms(), latest(state, opened, :at(:water))?.ohms)

  // A withdrawal has no ohms, so it leaves none known.
  claim identical(result.last_known_ohms(), latest(state, opened, :resets_water)?.ohms)

  known = latest(state, opened, :resets_water)?.ohms
  if latest(state, opened, :at(:water))?.ohms is some(ohms) { return :present(ohms) }
  :earlier(known else return :unknown)
}

// The kinds of reading that the store has an index for.
type Kind =
  | at(Point)
  | resets_water  // A water reading in ohms, or a withdrawal of the water point.

fn latest(state: State, opened: Opened, kind: Kind) -> Reading? {
  claim is_latest(state, opened, kind, result)

  history = match kind {
    :at(point) => state.readings.all_with_key(it => it.point, (opened.id, point.name))
    :resets_water => state.readings.all_with_key(it => it.resets_water, opened.id)
  }

  spec rows = history.plan.rows
  prove every revision: Int {
    reading_of(state, opened, kind, revision) is none or rows.has((opened.id, revision))
  }

  [(key, stored)] = history.reversed().limit(1).to_list() else return none
  reading = opened.read(stored)
  prove key.0 == opened.id
  prove is_of_kind(reading, kind)
  prove every revision: Int {
    if rows.has((opened.id, revision)) { revision <= key.1 }
  }

  reading
}

// Whether `found` is the thermometer's latest reading of this kind, or none if it has no such
// reading. This looks at the rows, and not at the indexes.
spec fn is_latest(state: State, opened: Opened, kind: Kind, found: Reading?) -> Bool {
  has_none = every revision: Int { reading_of(state, opened, kind, revision) is none }
  if has_none { return found is none }

  any revision: Int {
    reading_of(state, opened, kind, revision) is some(reading)
      and identical(found, some(reading))
      and every later: Int {
        later <= revision or reading_of(state, opened, kind, later) is none
      }
  }
}

// The thermometer's reading with this revision, if it has one and it's of this kind.
spec fn reading_of(state: State, opened: Opened, kind: Kind, revision: Int) -> Reading? {
  reading = try opened.inside(try state.readings.row((opened.id, revision)))
  if is_of_kind(reading, kind) { reading } else { none }
}

// This doesn't call `Reading.resets_water`, or a mistake in that index would change the rule too.
spec fn is_of_kind(reading: Reading, kind: Kind) -> Bool {
  match kind {
    :at(point) => reading.point == point
    :resets_water => reading.point is :water and (reading.ohms is not none or reading.ratio is none)
  }
}
