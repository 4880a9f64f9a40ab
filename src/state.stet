// The stored data, and the rules that every change to it follows. The tables are private, so routes
// reach them only through access.stet.
part access

import error
import json { Json }
import server/http { SignedIn }
import server/saved_state { Tx }
import server/store

pub type Role = engineer | surveyor
pub Role is Json

pub type VesselName = Text
  where not it.is_blank() and it.char_count() <= 200, "must have 1 to 200 characters"

pub data Vessel {
  name: VesselName,
  created_by: Text,
  crew: Map<Text, Role>,  // by account id
}

fn Vessel.has_engineer(self) -> Bool { @crew.any((_, role) => role == :engineer) }

pub data VesselIndexes { creator: store.Index<Text>, crew: store.Index<Text> }

pub VesselIndexes is store.Indexes<Text, Vessel> {
  fn add_keys(edit self, _id: Text, vessel: Vessel) {
    @creator.add(vessel.created_by)
    for member_id, _ in vessel.crew { @crew.add(member_id) }
  }
}

pub type State { vessels: store.Table<Text, Vessel, store.InMemory, VesselIndexes> = store.Table() }
pub State is store.Tables

pub const database = saved_state.Database<State>.new()

pub State is saved_state.Stored {
  keeps_members = true

  fn rules(before: State, after: State, edit tx: Tx) {
    State { vessels } = after  // A new table won't compile until it's listed here.

    by_engineer =
      vessels.all_old_rows(before.vessels, vessel => { vessel.crew.get(tx.user_id) == :engineer })
    kept_by_engineer = tx.keeps_rule("only its engineers can change a vessel's crew", by_engineer)
    proved require kept_by_engineer

    has_engineer = vessels.all_changes(before.vessels, (_, _, vessel) => {
      vessel is some(kept) and kept.has_engineer()
    })

    kept_has_engineer = tx.keeps_rule("a vessel stays, and always has an engineer", has_engineer)
    proved require kept_has_engineer
  }
}
