// The routes that record, withdraw and list a thermometer's fixed-point readings.
import error
import json { Json }
import server/http { Created, Reply, Request, Response, SignedIn, Staff }
import server/private_rows { Private }
import server/saved_state { Tx }
import server/verbs { Verbs }
import ./access
import ./its90 { Point, Ratio }
import ./paging { Page, Wanted }
import ./resistance { Derived, Ohms }
import ./snapshots
import ./state { database, Reading, State }

pub fn add_routes(edit router: http.Router<Text>) {
  router.write("POST /thermometers/:id/readings", record)
  router.read("GET /thermometers/:id/readings", list)
  router.write("DELETE /thermometers/:id/points/:point", withdraw)
}

data NewReading { point: Point, ratio: Ratio?, ohms: Ohms?, water_ohms: Ohms? }
  where point is not :water or ratio is none or ratio == 1.0,
    "the ratio at the water point is 1 by definition",
    point is not :water or water_ohms is none, "nothing is divided at the water point"

NewReading is Json { null_is_none = false }

pub data ReadingReply {
  revision: Int,
  point: Point,
  ratio: Ratio?,
  ohms: Ohms?,
  water_ohms: Ohms?,
  recorded_by: Text,
  recorded_at: Moment,
}

ReadingReply is Json { writes_null = true }

fn reply_for(revision: Int, reading: Reading) -> ReadingReply {
  Reading { point, ratio, ohms, water_ohms, recorded_by, recorded_at } = reading
  ReadingReply { revision, point, ratio, ohms, water_ohms, recorded_by, recorded_at }
}

fn record(caller: Staff<Text>, request: Request, id: Str, new: NewReading) -> Response {
  claim before append(_, _, to, at, saved) {
    to == id
      and at == new.point
      and (new.ratio is none or identical(saved?.ratio, new.ratio))
      and identical(saved?.ohms, new.ohms)
  }

  // It's worked out from the water resistance in the very state that it's added to.
  claim before append(state, _, _, _, saved) {
    access.open(state, http.caller_of_staff(caller), id) returns opened
      and resistance.measurement(new.ratio, new.ohms, new.water_ohms) returns sent
      and sent.derive_at(new.point, snapshots.water_of(state, opened)) returns derived
      and identical(saved, some(derived))
  }

  measurement = resistance.measurement(new.ratio, new.ohms, new.water_ohms)
  database.write(request, caller, (state, tx) => {
    // This is read in the change, so that no other water reading can come between.
    water = snapshots.water_of(state, access.open(state, http.caller_of_staff(caller), id))
    derived = measurement.derive_at(new.point, water)
    Created(append(edit state, tx, id, new.point, derived)).respond()
  })
}

// A later reading replaces a wrong ratio. This is for one at a point that wasn't measured at all.
fn withdraw(caller: Staff<Text>, request: Request, id: Str, point: Point) -> Response {
  claim before append(_, _, to, at, saved) { to == id and at == point and saved is none }

  database.write(request, caller, (state, tx) => {
    http.json_of(200, append(edit state, tx, id, point, none))
  })
}

fn append(edit state: State, tx: Tx, id: Str, point: Point, derived: Derived?) -> ReadingReply {
  claim if succeeds {
    identical(
      state.readings.row((id, result.revision)),
      some(Private(id, Reading {
        point,
        ratio: derived?.ratio,
        ohms: derived?.ohms,
        water_ohms: derived?.water_ohms,
        recorded_by: tx.user_id,
        recorded_at: tx.now,
      })),
    )
  }

  // Staff can record every plausible ratio and no other, and a refusal saves nothing.
  claim succeeds
    == (tx.role >= 1
      and (old state).thermometers.row(id) is not none
      and if derived is some(new) { its90.is_plausible(point, new.ratio) } else { true })

  claim if fails { identical(state, old state) }

  owner = access.to_add_records(state, tx, id)
  if derived is some(new) and not its90.is_plausible(point, new.ratio) { fail implausible(point) }
  revision = state.revision(id) + 1
  reading = Reading {
    point,
    ratio: derived?.ratio,
    ohms: derived?.ohms,
    water_ohms: derived?.water_ohms,
    recorded_by: tx.user_id,
    recorded_at: tx.now,
  }

  state.readings.insert((id, revision), Private(owner, reading))
  reply_for(revision, reading)
}

type ShownRatio = Decimal(5)

// The range is rounded inward, so that both of the ends that it shows would be accepted.
fn implausible(point: Point) -> error.Error {
  (low, high) = its90.plausible_range(point)
  lowest = ShownRatio.from_float(low, :ceiling) else panic("a range's ends are small")
  highest = ShownRatio.from_float(high, :floor) else panic("a range's ends are small")
  range: error.Sentence = if low > 0.0 {
    "from {lowest} to {highest}"
  } else {
    "above 0 and up to {highest}"
  }

  error.new(422, "a plausible ratio at {point} is {range}", code: "implausible")
}

fn list(caller: SignedIn<Text>, request: Request, id: Str, wanted: Wanted) -> Page<ReadingReply> {
  database.read(request, state => page_of(state, caller, id, wanted))
}

pub fn page_of(
  state: State,
  caller: SignedIn<Text>,
  id: Str,
  wanted: Wanted,
) -> Page<ReadingReply> {
  opened = access.open(state, caller, id)
  page = state.readings.all().under(id).page(wanted.from, wanted.limit, ((_, revision), stored) => {
    reply_for(revision, opened.read(stored))
  })

  Page { items: page.items, next: page.next }
}
