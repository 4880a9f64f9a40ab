// The stored data, and the rules that every change to it follows. The tables are private, so routes
// reach them only through access.stet.
part access

import error
import json { Json }
import server/http { SignedIn }
import server/saved_state { Tx }
import server/store
import ./convention { Tolerance }
import ./entry { Entry, Fact, Record }
import ./logbook { Logbook }
import ./solver { no_limits }
import ./survey { Survey }

pub type Role = engineer | surveyor
pub Role is Json

pub type VesselName = Text
  where not it.is_blank() and it.char_count() <= 200, "must have 1 to 200 characters"

pub data Vessel {
  name: VesselName,
  tolerance: Tolerance,
  created_by: Text,
  crew: Map<Text, Role>,  // by account id
}

fn Vessel.has_engineer(self) -> Bool { @crew.any((_, role) => role == :engineer) }

pub data VesselIndexes { creator: store.Index<Text>, crew: store.Index<Text> }

pub VesselIndexes is store.Indexes<Text, Vessel> {
  fn add_keys(edit self, _id: Text, vessel: Vessel) {
    @creator.add(vessel.created_by)
    for member_id, _ in vessel.crew { @crew.add(member_id) }
  }
}

pub type State {
  vessels: store.Table<Text, Vessel, store.InMemory, VesselIndexes> = store.Table(),
  records: store.Table<(Text, Int), Record> = store.Table(),  // by vessel, and number from 1
}

pub State is store.Tables

pub const database = saved_state.Database<State>.new()

pub State is saved_state.Stored {
  keeps_members = true

  fn rules(before: State, after: State, edit tx: Tx) {
    State { vessels, records } = after  // A new table won't compile until it's listed here.

    by_engineer =
      vessels.all_old_rows(before.vessels, vessel => { vessel.crew.get(tx.user_id) == :engineer })
    kept_by_engineer = tx.keeps_rule("only its engineers can change a vessel's crew", by_engineer)
    proved require kept_by_engineer

    has_engineer = vessels.all_changes(before.vessels, (_, _, vessel) => {
      vessel is some(kept) and kept.has_engineer()
    })

    kept_has_engineer = tx.keeps_rule("a vessel stays, and always has an engineer", has_engineer)
    proved require kept_has_engineer

    is_fixed = records.all_old_rows(before.records, _ => false)
    kept_is_fixed = tx.keeps_rule("an entry is never changed or removed", is_fixed)
    proved require kept_is_fixed

    by_crew = records.all_changes(before.records, ((vessel_id, _), _, record) => {
      record is some(added)
        and added.author_id == tx.user_id
        and before.vessels.get(vessel_id) is some(vessel)
        and vessel.crew.has(tx.user_id)
    })

    kept_by_crew = tx.keeps_rule("only the crew add entries, each in their own name", by_crew)
    proved require kept_by_crew

    settled_by_engineer = records.all_changes(before.records, ((vessel_id, _), _, record) => {
      record is not some(added)
        or added.entry.fact.value is not :settlement(_)
        or (before.vessels.get(vessel_id) is some(vessel)
          and vessel.crew.get(tx.user_id) == :engineer)
    })

    kept_settled_by_engineer =
      tx.keeps_rule("only an engineer settles a clash", settled_by_engineer)
    proved require kept_settled_by_engineer
  }
}
