// A thermometer's current fits, from a cache.
//
// An entry's key has the thermometer's revision, so recording a reading is all that it takes to
// forget its fits. No later request asks for them, even if the new ratio is the same as the old.
import settings
import server/cached
import server/http { Request, SignedIn }
import ./access { Opened }
import ./calibration { Calibration, Snapshot }
import ./fitting { Ratios }
import ./its90 { Point }
import ./resistance { Ohms }
import ./state { database, Reading, State }

pub data Fitter {}

pub Fitter is cached.Source {
  name = "fits"
  ttl = 24h
  fn answer(self, snapshot: Snapshot) -> Calibration {
    claim succeeds and identical(result, Calibration(snapshot))

    Calibration(snapshot)
  }
}

pub data Current { serial: Text, calibration: Calibration }

// Fails with 404 unless the caller may see this thermometer.
pub fn look_up(caller: SignedIn<Text>, request: Request, id: Str) -> Current {
  // The fits are those of the readings that this very request found.
  claim if succeeds {
    any snapshot_of(_, opened) returned snapshot {
      opened.id == id and result.calibration.snapshot == snapshot
    }
  }

  (serial, snapshot) = database.read(request, state => serial_and_snapshot(state, caller, id))
  Current { serial, calibration: fits_for(snapshot) }
}

pub fn serial_and_snapshot(state: State, caller: SignedIn<Text>, id: Str) -> (Text, Snapshot) {
  opened = access.open(state, caller, id)
  (copy opened.thermometer.serial, snapshot_of(state, opened))
}

// The thermometer's reading with this revision, if it has one and it was taken at this point.
spec fn reading_at(state: State, opened: Opened, point: Point, revision: Int) -> Reading? {
  reading = try opened.inside(try state.readings.row((opened.id, revision)))
  if reading.point == point { reading } else { none }
}

// Whether `found` is the thermometer's latest reading at this point, or none if it has no reading
// there. This looks at the rows, and not at the index.
spec fn is_latest(state: State, opened: Opened, point: Point, found: Reading?) -> Bool {
  never_measured = every revision: Int { reading_at(state, opened, point, revision) is none }
  if never_measured { return found is none }

  any revision: Int {
    reading_at(state, opened, point, revision) is some(reading)
      and identical(found, some(reading))
      and every later: Int {
        later <= revision or reading_at(state, opened, point, later) is none
      }
  }
}

fn snapshot_of(state: State, opened: Opened) -> Snapshot {
  claim every point: Point {
    identical(result.ratios.get(point), latest_reading(state, opened, point)?.ratio)
  }

  claim identical(result.water_ohms, latest_reading(state, opened, :water)?.ohms)
  claim result.thermometer == opened.id
  claim result.revision == state.readings.count_in(:under(opened.id))

  var ratios = Ratios()
  for i, point in Point.all {
    invariant every each: Point {
      if Int(each) < i {
        identical(ratios.get(each), latest_reading(state, opened, each)?.ratio)
      } else {
        not ratios.has(each)
      }
    }

    if latest_reading(state, opened, point)?.ratio is some(ratio) { ratios[point] = ratio }
  }

  Snapshot {
    thermometer: opened.id,
    revision: state.revision(opened.id),
    ratios,
    water_ohms: water_resistance(state, opened),
  }
}

// It's none if the latest water reading was a ratio or a withdrawal, whatever came before that.
pub fn water_resistance(state: State, opened: Opened) -> Ohms? {
  latest_reading(state, opened, :water)?.ohms
}

fn latest_reading(state: State, opened: Opened, point: Point) -> Reading? {
  claim is_latest(state, opened, point, result)

  history = state.readings.all_with_key(it => it.point, (opened.id, point.name))
  spec rows = history.plan.rows
  prove every revision: Int {
    reading_at(state, opened, point, revision) is none or rows.has((opened.id, revision))
  }

  [(key, latest)] = history.reversed().limit(1).to_list() else return none
  reading = opened.read(latest)
  prove key.0 == opened.id
  prove reading.point == point
  prove every revision: Int {
    if rows.has((opened.id, revision)) { revision <= key.1 }
  }

  reading
}

fn fits_for(snapshot: Snapshot) -> Calibration {
  claim if succeeds { result.snapshot == snapshot }

  found = settings.Given<cached.Cache<Fitter>>.get().ask(snapshot)
  if found.snapshot != snapshot { panic("the cache gave the fits of other readings") }
  found
}
