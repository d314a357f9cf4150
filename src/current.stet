// A thermometer's current fits, from a cache.
//
// An entry's key has the thermometer's revision, so recording a reading is all that it takes to
// forget its fits. No later request asks for them, even if the new ratio is the same as the old.
import settings
import server/cached
import server/http { Request, SignedIn }
import ./access
import ./calibration { Calibration, Snapshot }
import ./snapshots
import ./state { database, State }

pub data Fitter {}

pub Fitter is cached.Source {
  name = "fits"
  ttl = 24h
  fn answer(self, snapshot: Snapshot) -> Calibration {
    claim succeeds and identical(result, Calibration(snapshot))

    Calibration(snapshot)
  }
}

pub data Current { serial: Text, calibration: Calibration }

// Fails with 404 unless the caller may see this thermometer.
pub fn look_up(caller: SignedIn<Text>, request: Request, id: Str) -> Current {
  // The fits are those of the readings that this very request found.
  claim if succeeds {
    any snapshots.snapshot_of(_, opened) returned snapshot {
      opened.id == id and result.calibration.snapshot == snapshot
    }
  }

  (serial, snapshot) = database.read(request, state => serial_and_snapshot(state, caller, id))
  Current { serial, calibration: fits_for(snapshot) }
}

pub fn serial_and_snapshot(state: State, caller: SignedIn<Text>, id: Str) -> (Text, Snapshot) {
  opened = access.open(state, caller, id)
  (copy opened.thermometer.serial, snapshots.snapshot_of(state, opened))
}

fn fits_for(snapshot: Snapshot) -> Calibration {
  claim if succeeds { result.snapshot == snapshot }

  found = settings.Given<cached.Cache<Fitter>>.get().ask(snapshot)
  if found.snapshot != snapshot { panic("the cache gave the fits of other readings") }
  found
}
