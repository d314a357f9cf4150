// The routes for the lab's list of thermometers.
import error
import json { Json }
import server/http { Created, Reply, Request, Response, SignedIn, Staff }
import server/private_rows { Private }
import server/saved_state { Tx }
import server/verbs { Verbs }
import ./access
import ./paging { Page, Wanted }
import ./state { database, lab, Serial, State, Thermometer }

pub fn add_routes(edit router: http.Router<Text>) {
  router.write("POST /thermometers", register)
  router.read("GET /thermometers", list)
  router.read("GET /thermometers/:id", show)
  router.write("PUT /thermometers/:id", correct)
}

// `customer` is a member's id, or none for one of the lab's own thermometers.
data Details is Json { serial: Serial, customer: Text? }

// Here a `customer` that's left out is none, and keeps the present one. A null is `some(none)`.
data Correction is Json { serial: Serial, customer: Text?? }

pub data ThermometerReply { id: Text, serial: Text, customer: Text? }
ThermometerReply is Json { writes_null = true }

fn reply_for(id: Str, row: Thermometer, owner: Str) -> ThermometerReply {
  ThermometerReply { id, serial: row.serial, customer: if owner == lab { none } else { owner } }
}

fn owner_for(customer: Text?, tx: Tx) -> Text {
  id = customer else return lab
  if tx.members.get(id) is none {
    fail error.new(422, "no member has that id", code: "unknown_customer")
  }

  id
}

fn register(caller: Staff<Text>, request: Request, details: Details) -> Response {
  database.write(request, caller, (state, tx) => {
    owner = owner_for(details.customer, tx)
    id = tx.new_id()
    row = Thermometer { serial: details.serial }
    state.thermometers.insert(id, Private(owner, row))
    Created(reply_for(id, row, owner)).respond()
  })
}

fn correct(caller: Staff<Text>, request: Request, id: Str, correction: Correction) -> Response {
  claim before apply(_, _, to, applied) { to == id and applied == correction }

  database.write(request, caller, (state, tx) => {
    http.json_of(200, apply(edit state, tx, id, correction))
  })
}

fn apply(edit state: State, tx: Tx, id: Str, correction: Correction) -> ThermometerReply {
  // No customer changes, unless it's this thermometer's and the correction gives one.
  claim every each: Text {
    (each == id and correction.customer is not none)
      or state.thermometers.row(each)?.owner == (old state).thermometers.row(each)?.owner
  }

  present = error.found(state.thermometers.get(id))
  owner = if correction.customer is some(given) { owner_for(given, tx) } else { present.owner }
  row = Thermometer { serial: correction.serial }
  state.thermometers.put(id, Private(owner, row))
  reply_for(id, row, owner)
}

pub fn describe(state: State, caller: SignedIn<Text>, id: Str) -> ThermometerReply {
  opened = access.open(state, caller, id)
  reply_for(id, opened.thermometer, opened.owner)
}

fn list(caller: SignedIn<Text>, request: Request, wanted: Wanted) -> Page<ThermometerReply> {
  database.read(request, state => {
    ids = access.thermometer_ids(state, caller, wanted.from, wanted.limit)
    Page { items: ids.items.map(id => describe(state, caller, id)), next: ids.next }
  })
}

fn show(caller: SignedIn<Text>, request: Request, id: Str) -> ThermometerReply {
  database.read(request, state => describe(state, caller, id))
}
