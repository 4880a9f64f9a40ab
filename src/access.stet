// Who may see and do what. Routes don't test the caller themselves.
part of state

const max_vessels_per_account = 50

// Whoever creates a vessel is its first engineer. Returns the vessel's id.
pub fn State.add_vessel(edit self, edit tx: Tx, name: VesselName) -> Text {
  if @vessels.count_by(it => it.creator, tx.user_id) >= max_vessels_per_account {
    fail error.conflict("An account can create {max_vessels_per_account} vessels.", code: "quota")
  }

  var crew = Map<Text, Role>()
  crew[tx.user_id] = :engineer
  id = tx.new_id()
  @vessels.insert(id, Vessel { name, created_by: tx.user_id, crew })
  id
}
