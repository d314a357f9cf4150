// A thermometer's current fits, from a cache.
//
// An entry's key has the thermometer's revision, so recording a reading is all that it takes to
// forget its fits. No later request asks for them, even if the new ratio is the same as the old.
import settings
import server/cached
import server/http { Request, SignedIn }
import ./access { Opened }
import ./calibration { Calibration, Snapshot }
import ./fitting { Ratios }
import ./its90 { Point }
import ./state { database, State }

pub data Fitter {}

pub Fitter is cached.Source {
  name = "fits"
  ttl = 24h
  fn answer(self, snapshot: Snapshot) -> Calibration { Calibration(snapshot) }
}

pub data Current { serial: Text, calibration: Calibration }

// Fails with 404 unless the caller may see this thermometer.
pub fn look_up(caller: SignedIn<Text>, request: Request, id: Str) -> Current {
  (serial, snapshot) = database.read(request, state => {
    opened = access.open(state, caller, id)
    (copy opened.thermometer.serial, snapshot_of(state, opened))
  })

  Current { serial, calibration: fits_for(snapshot) }
}

fn snapshot_of(state: State, opened: Opened) -> Snapshot {
  var ratios = Ratios()
  for point in Point.all {
    history = state.readings.all_with_key(it => it.point, (opened.id, point.name))
    [latest] = history.reversed().limit(1).values() else continue
    if opened.read(latest).ratio is some(ratio) { ratios[point] = ratio }
  }

  Snapshot { thermometer: opened.id, revision: state.revision(opened.id), ratios }
}

fn fits_for(snapshot: Snapshot) -> Calibration {
  claim if succeeds { result.snapshot == snapshot }

  found = settings.Given<cached.Cache<Fitter>>.get().ask(snapshot)
  if found.snapshot != snapshot { panic("the cache gave the fits of other readings") }
  found
}
