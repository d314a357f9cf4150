// The stored data, and the rules that every change to it follows.
import server/attachments
import server/private_rows { Private }
import server/saved_state { Tx }
import server/store
import ./its90 { Point, Ratio }
import ./resistance { Ohms }
import ./roles

pub type Serial = Text where not it.is_blank() and it.size <= 200, "must be 1 to 200 bytes of text"

pub data Thermometer { serial: Serial }

// The owner of a thermometer that has no customer. No member has this id.
pub const lab = ""

pub data ThermometerIndexes { owner: store.Index<Text> }

pub ThermometerIndexes is store.Indexes<Text, Private<Thermometer>> {
  fn add_keys(edit self, _id: Text, stored: Private<Thermometer>) { @owner.add(stored.owner) }
}

// A reading with no ratio withdraws the earlier ones at its point.
pub data Reading {
  point: Point,
  ratio: Ratio?,
  ohms: Ohms? = none,
  water_ohms: Ohms? = none,  // What `ohms` were divided by. At the water point they aren't divided.
  recorded_by: Text,
  recorded_at: Moment,
}

// Whether this sets or clears the last known water resistance. Water with a ratio of 1 does
// neither.
pub fn Reading.resets_water(self) -> Bool {
  @point is :water and (@ohms is not none or @ratio is none)
}

pub data ReadingIndexes {
  point: store.Index<(Text, Text)>,  // By thermometer and the name of a point.
  resets_water: store.Index<Text>,   // By thermometer.
}

pub ReadingIndexes is store.Indexes<(Text, Int), Private<Reading>> {
  fn add_keys(edit self, key: (Text, Int), stored: Private<Reading>) {
    @point.add((key.0, stored.read_for_index(@point).point.name))
    if stored.read_for_index(@resets_water).resets_water() { @resets_water.add(key.0) }
  }
}

pub type FileName = Text
  where not it.is_blank() and it.size <= 255, "must be 1 to 255 bytes of text"

pub type MediaType = Text where 1 <= it.size <= 255

pub data Certificate {
  file: attachments.File,
  name: FileName,
  media_type: MediaType,
  attached_by: Text,
  attached_at: Moment,
}

pub type State {
  // By id. A row's owner is its customer, or `lab`.
  pub thermometers: store.Table<Text, Private<Thermometer>, store.InMemory, ThermometerIndexes> =
    store.Table(),
  // By thermometer and revision, which counts from 1. A row's owner is its thermometer.
  pub readings: store.Table<(Text, Int), Private<Reading>, store.InMemory, ReadingIndexes> =
    store.Table(),
  // By thermometer and id. A row's owner is its thermometer.
  pub certificates: store.Table<(Text, Text), Private<Certificate>> = store.Table(),
}

pub State is store.Tables

pub const database = saved_state.Database<State>.new()

// How many readings a thermometer has. None is ever removed, so a revision never comes twice.
pub fn State.revision(self, id: Str) -> Int { @readings.count_under(id) }

// No reading is numbered past its thermometer's count. So a new one, which takes the next revision,
// is later than all the others.
spec fn State.is_in_sequence(self) -> Bool {
  every id: Text {
    every revision: Int {
      @readings.row((id, revision)) is none or revision <= @readings.count_in(:under(id))
    }
  }
}

pub proof fn new_state_is_in_sequence() { claim State {}.is_in_sequence() }

pub State is saved_state.Stored {
  keeps_members = true
  keeps_files = true

  fn rules(before: State, after: State, edit tx: Tx) {
    // A new table won't compile until it's listed here.
    State { thermometers, readings, certificates } = after

    is_staff = roles.is_staff(tx.role)
    only_staff = thermometers.all_changes(before.thermometers, (_, _, _) => is_staff)
      and readings.all_changes(before.readings, (_, _, _) => is_staff)
      and certificates.all_changes(before.certificates, (_, _, _) => is_staff)
    kept_only_staff = tx.keeps_rule("only staff change the lab's records", only_staff)
    proved require kept_only_staff

    history_is_fixed = readings.all_old_rows(before.readings, _ => false)
    kept_history_is_fixed = tx.keeps_rule("a reading is never changed or removed", history_is_fixed)
    proved require kept_history_is_fixed

    in_sequence = readings.all_changes(before.readings, ((id, revision), _, _) => {
      before.revision(id) < revision <= after.revision(id)
    })

    kept_in_sequence = tx.keeps_rule("a new reading takes the next revision", in_sequence)
    proved require kept_in_sequence

    readings_filed =
      readings.all_changes(before.readings, ((id, _), _, row) => after.is_filed(id, row))
    certificates_filed =
      certificates.all_changes(before.certificates, ((id, _), _, row) => after.is_filed(id, row))
    kept_filed = tx.keeps_rule(
      "a record belongs to the thermometer that it's filed under",
      readings_filed and certificates_filed,
    )
    proved require kept_filed

    none_removed = thermometers.all_changes(before.thermometers, (_, _, row) => row is not none)
    kept_none_removed = tx.keeps_rule("a thermometer is never removed", none_removed)
    proved require kept_none_removed

    if not tx.skips_proof {
      proved require if before.is_in_sequence() { after.is_in_sequence() }
    }
  }
}

fn State.is_filed<T>(self, id: Str, row: Private<T>?) -> Bool {
  stored = row else return true
  stored.owner == id and @thermometers.has(id)
}
