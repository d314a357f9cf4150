// The stored data, and the rules that every change to it follows.
import server/private_rows { Private }
import server/saved_state { Tx }
import server/store
import ./roles

pub type Serial = Text where not it.is_blank() and it.size <= 200, "must be 1 to 200 bytes of text"

pub data Thermometer { serial: Serial }

// The owner of a thermometer that has no customer. No member has this id.
pub const lab = ""

pub data ThermometerIndexes { owner: store.Index<Text> }

pub ThermometerIndexes is store.Indexes<Text, Private<Thermometer>> {
  fn add_keys(edit self, _id: Text, stored: Private<Thermometer>) { @owner.add(stored.owner) }
}

pub type State {
  // By id. A row's owner is its customer, or `lab`.
  pub thermometers: store.Table<Text, Private<Thermometer>, store.InMemory, ThermometerIndexes> =
    store.Table(),
}

pub State is store.Tables

pub const database = saved_state.Database<State>.new()

pub State is saved_state.Stored {
  keeps_members = true

  fn rules(before: State, after: State, edit tx: Tx) {
    // A new table won't compile until it's listed here.
    State { thermometers } = after

    is_staff = roles.is_staff(tx.role)
    only_staff = thermometers.all_changes(before.thermometers, (_, _, _) => is_staff)
    tx.guard_rule("only staff change the lab's records", only_staff)
  }
}
