// Works out which of a thermometer's stored readings count, and what they say of its water
// resistance. Nothing here is cached.
import ./access { Opened }
import ./calibration { Snapshot }
import ./fitting { Ratios }
import ./its90 { Point, Ratio }
import ./resistance { Ohms, Water }
import ./state { Reading, State }

// The thermometer's reading with this revision, if it has one and it was taken at this point.
spec fn reading_at(state: State, opened: Opened, point: Point, revision: Int) -> Reading? {
  reading = try opened.inside(try state.readings.row((opened.id, revision)))
  if reading.point == point { reading } else { none }
}

// Whether `found` is the thermometer's latest reading at this point, or none if it has no reading
// there. This looks at the rows, and not at the index.
spec fn is_latest(state: State, opened: Opened, point: Point, found: Reading?) -> Bool {
  never_measured = every revision: Int { reading_at(state, opened, point, revision) is none }
  if never_measured { return found is none }

  any revision: Int {
    reading_at(state, opened, point, revision) is some(reading)
      and identical(found, some(reading))
      and every later: Int {
        later <= revision or reading_at(state, opened, point, later) is none
      }
  }
}

// The ratio of the latest reading at this point, unless its divisor is too far from the last known
// water resistance.
spec fn counted_ratio(state: State, opened: Opened, point: Point) -> Ratio? {
  reading = try latest_reading(state, opened, point)
  if water_of(state, opened).counts_point(reading.water_ohms) { reading.ratio } else { none }
}

pub fn snapshot_of(state: State, opened: Opened) -> Snapshot {
  claim every point: Point {
    identical(result.ratios.get(point), counted_ratio(state, opened, point))
  }

  claim identical(result.water, water_of(state, opened))
  claim result.thermometer == opened.id
  claim result.revision == state.readings.count_in(:under(opened.id))

  water = water_of(state, opened)
  var ratios = Ratios()
  for i, point in Point.all {
    invariant every each: Point {
      if Int(each) < i {
        identical(ratios.get(each), counted_ratio(state, opened, each))
      } else {
        not ratios.has(each)
      }
    }

    reading = latest_reading(state, opened, point) else continue
    if reading.ratio is some(ratio) and water.counts_point(reading.water_ohms) {
      ratios[point] = ratio
    }
  }

  Snapshot { thermometer: opened.id, revision: state.revision(opened.id), ratios, water }
}

pub fn water_of(state: State, opened: Opened) -> Water {
  claim identical(result.present_ohms(), latest_reading(state, opened, :water)?.ohms)
  claim identical(result.last_known_ohms(), last_known_water(state, opened))

  known = last_known_water(state, opened)
  if latest_reading(state, opened, :water)?.ohms is some(ohms) { return :present(ohms) }
  :earlier(known else return :unknown)
}

// Whether the reading with this revision is a water reading in ohms, or withdraws the water point.
spec fn is_ohms_or_withdrawal(state: State, opened: Opened, revision: Int) -> Bool {
  reading_at(state, opened, :water, revision) is some(reading)
    and (reading.ohms is not none or reading.ratio is none)
}

// Whether `found` is the latest water reading in ohms, or none if there's none or water has been
// withdrawn since. This looks at the rows, and not at the index.
spec fn is_last_known(state: State, opened: Opened, found: Ohms?) -> Bool {
  never_known = every revision: Int { not is_ohms_or_withdrawal(state, opened, revision) }
  if never_known { return found is none }

  any revision: Int {
    is_ohms_or_withdrawal(state, opened, revision)
      and identical(found, reading_at(state, opened, :water, revision)?.ohms)
      and every later: Int {
        later <= revision or not is_ohms_or_withdrawal(state, opened, later)
      }
  }
}

fn last_known_water(state: State, opened: Opened) -> Ohms? {
  claim is_last_known(state, opened, result)

  history = state.readings.all_with_key(it => it.resets_water, opened.id)
  spec rows = history.plan.rows
  prove every revision: Int {
    not is_ohms_or_withdrawal(state, opened, revision) or rows.has((opened.id, revision))
  }

  [(key, latest)] = history.reversed().limit(1).to_list() else return none
  reading = opened.read(latest)
  prove key.0 == opened.id
  prove is_ohms_or_withdrawal(state, opened, key.1)
  prove every revision: Int {
    if rows.has((opened.id, revision)) { revision <= key.1 }
  }

  reading.ohms
}

fn latest_reading(state: State, opened: Opened, point: Point) -> Reading? {
  claim is_latest(state, opened, point, result)

  history = state.readings.all_with_key(it => it.point, (opened.id, point.name))
  spec rows = history.plan.rows
  prove every revision: Int {
    reading_at(state, opened, point, revision) is none or rows.has((opened.id, revision))
  }

  [(key, latest)] = history.reversed().limit(1).to_list() else return none
  reading = opened.read(latest)
  prove key.0 == opened.id
  prove reading.point == point
  prove every revision: Int {
    if rows.has((opened.id, revision)) { revision <= key.1 }
  }

  reading
}
