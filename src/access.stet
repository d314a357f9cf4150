// Who may see what. Handlers look inside rows only through these functions.
import error
import server/http { SignedIn, Staff }
import server/members
import server/private_rows { Private, Reader }
import server/saved_state { Tx }
import server/store
import ./roles { Role }
import ./state { lab, State, Thermometer }

// A thermometer that the caller may see. Only `open` makes one.
pub check Opened {
  pub readonly id: Text,
  pub readonly owner: Text,
  pub readonly thermometer: Thermometer,
  reader: Reader,
}

// Looks inside one of this thermometer's records.
pub fn Opened.read<T: Copy>(self, stored: Private<T>) -> T {
  claim stored.owner == @reader.owner
  claim identical(some(result), @inside(stored))

  stored.read(@reader) else panic("a record belongs to the thermometer that it's filed under")
}

// What `read` finds, for claims. It's none if the record is another thermometer's.
pub spec fn Opened.inside<T: Copy>(self, stored: Private<T>) -> T? { stored.read(@reader) }

fn may_see(caller: SignedIn<Text>, owner: Str) -> Bool {
  roles.is_staff(caller.role) or (owner != lab and owner == caller.id)
}

// Another customer's thermometer gets 404, as if it didn't exist.
pub fn open(state: State, caller: SignedIn<Text>, id: Str) -> Opened {
  claim succeeds
    == (state.thermometers.row(id) is some(row)
      and (caller.role >= 1 or (row.owner == caller.id and row.owner != lab)))

  claim if succeeds { result.id == id and result.reader.owner == id }
  claim if fails refusal { identical(refusal, error.not_found()) }

  stored = error.found(state.thermometers.get(id))
  if not may_see(caller, stored.owner) { fail error.not_found() }
  thermometer = stored.read(private_rows.read_as(stored.owner)) else panic("the owner is the row's")
  Opened { id, owner: stored.owner, thermometer, reader: private_rows.read_as(id) }
}

// One page of the ids of the thermometers that the caller may see.
pub fn thermometer_ids(
  state: State,
  caller: SignedIn<Text>,
  cursor: Str,
  limit: Int,
) -> store.Page<Text> {
  if roles.is_staff(caller.role) {
    return state.thermometers.all().page(cursor, limit, (id, _) => id)
  }

  state.thermometers.all_with_key(it => it.owner, caller.id).page(cursor, limit, (id, _) => id)
}

// Fails unless this change may add records to the thermometer, and returns their owner.
pub fn to_add_records(state: State, tx: Tx, id: Str) -> Text {
  if not roles.is_staff(tx.role) { fail error.forbidden() }
  if not state.thermometers.has(id) { fail error.not_found() }
  id
}

// Only an admin appoints and dismisses technicians.
pub fn to_appoint(caller: Staff<Text>) -> members.Permission {
  if caller.role < Role.admin.level { fail error.forbidden() }
  members.as_staff(caller)
}

// A new admin replaces every earlier one.
pub fn is_replaced_by(member: members.Member, admin: members.NewMember) -> Bool {
  member.role >= Role.admin.level and member.id != admin.id
}
