// Who may see and do what. Routes don't test the caller themselves.
part of state

const max_vessels_per_account = 50
const max_crew = 100

// Someone who is on a vessel's crew. Only this module can make one, so a route can't skip the test.
pub check Viewer { pub readonly vessel_id: Text, pub readonly id: Text, pub readonly role: Role }

// Another crew's vessel gets 404, as if it didn't exist.
fn State.crew_member(self, user_id: Str, vessel_id: Str) -> Viewer {
  claim succeeds == (@vessels.row(vessel_id) is some(vessel) and vessel.crew.has(user_id))
  claim if succeeds {
    result.id == user_id
      and result.vessel_id == vessel_id
      and @vessels.row(vessel_id) is some(vessel)
      and vessel.crew.get(user_id) == result.role
  }

  vessel = error.found(@vessels.get(vessel_id))
  Viewer { vessel_id, id: user_id, role: error.found(vessel.crew.get(user_id)) }
}

pub fn State.viewer(self, caller: SignedIn<Text>, vessel_id: Str) -> Viewer {
  claim succeeds == (@vessels.row(vessel_id) is some(vessel) and vessel.crew.has(caller.id))
  claim if succeeds {
    result.id == caller.id and result.vessel_id == vessel_id and @admits(result)
  }

  claim if fails refusal { identical(refusal, error.not_found()) }

  @crew_member(caller.id, vessel_id)
}

// Whether they're on the crew in this very state, so a Viewer from an earlier read won't do.
spec fn State.admits(self, viewer: Viewer) -> Bool {
  @vessels.row(viewer.vessel_id) is some(vessel) and vessel.crew.get(viewer.id) == viewer.role
}

pub fn Viewer.require_engineer(self) {
  claim succeeds == (@role == :engineer)

  if @role != :engineer {
    fail error.forbidden("Only an engineer can do that.", code: "engineers_only")
  }
}

// ## Vessels

pub fn State.vessel(self, viewer: Viewer) -> Vessel {
  proved require @admits(viewer)

  @vessels.get(viewer.vessel_id) else panic("a vessel is never removed")
}

// Returns a page of the vessels whose crew the caller is on.
pub fn State.vessels_of(self, caller: SignedIn<Text>, cursor: Str) -> store.Page<VesselSummary> {
  @vessels.all_with_key(it => it.crew, caller.id).page(cursor, 100, (id, vessel) => {
    VesselSummary { id, name: vessel.name, role: try vessel.crew.get(caller.id) }
  })
}

pub data VesselSummary { id: Text, name: Text, role: Role }
pub VesselSummary is Json

// Whoever creates a vessel is its first engineer. Returns the vessel's id.
pub fn State.add_vessel(edit self, edit tx: Tx, name: VesselName, tolerance: Tolerance) -> Text {
  if @vessels.count_by(it => it.creator, tx.user_id) >= max_vessels_per_account {
    fail error.conflict("An account can create {max_vessels_per_account} vessels.", code: "quota")
  }

  var crew = Map<Text, Role>()
  crew[tx.user_id] = :engineer
  id = tx.new_id()
  @vessels.insert(id, Vessel { name, tolerance, created_by: tx.user_id, crew })
  id
}

// Gives the account with this name a role on the vessel, or with none, takes it off the crew.
pub fn State.set_role(edit self, edit tx: Tx, vessel_id: Str, name: Str, role: Role?) {
  viewer = @crew_member(tx.user_id, vessel_id)
  viewer.require_engineer()
  var vessel = @vessel(viewer)

  // `by_name` wouldn't find an old account on the crew that's named by an email address.
  crew = vessel.crew.keys().filter_map(id => tx.members.get(id))
  member = error.found(copy crew.first_where(it => it.name == name) else tx.members.by_name(name))
  if role is some(new_role) {
    vessel.crew[member.id] = new_role
  } else {
    _ = error.found(vessel.crew.swap_remove(member.id))
  }

  if vessel.crew.size > max_crew {
    fail error.conflict("A crew can have {max_crew} people.", code: "quota")
  }

  if not vessel.has_engineer() {
    fail error.conflict("A vessel has to keep an engineer.", code: "last_engineer")
  }

  // Otherwise they could still get an earlier reply, by repeating its idempotency key.
  if role is none { tx.withhold_stored_responses(member.id) }
  @vessels.put(vessel_id, vessel)
}

// ## Entries

pub fn State.survey(self, viewer: Viewer) -> Survey {
  proved require @admits(viewer)

  logbook = Logbook(@records.all().under(viewer.vessel_id).values())
  Survey(logbook, @vessel(viewer).tolerance, no_limits) catch _ {
    panic("entries are saved only if they can be solved")
  }
}

// Returns up to `limit` records, with their numbers.
pub fn State.records_after(self, viewer: Viewer, after: Int, limit: Int) -> List<(Int, Record)> {
  proved require @admits(viewer)

  rows = @records.all().under(viewer.vessel_id).after((viewer.vessel_id, after)).limit(limit)
  rows.to_list().map((((_, number), record)) => (number, record))
}

// Adds those of the entries that the vessel doesn't have yet, or fails if any is refused. Returns
// the survey as it was, and as it is now.
pub fn State.add_entries(edit self, tx: Tx, vessel_id: Str, entries: [Entry]) -> (Survey, Survey) {
  viewer = @crew_member(tx.user_id, vessel_id)
  author = tx.members.get(viewer.id)?.name else panic("an account is never removed")
  before = @survey(viewer)
  var logbook = copy before.logbook
  for index, entry in entries {
    if logbook.has(entry) { continue }
    record = Record { entry, author_id: viewer.id, author, entered_at: tx.now }
    {
      if needs_engineer(entry.fact.value, viewer.id, logbook) { viewer.require_engineer() }
      logbook.add(record)
    } catch e {
      fail in_entry(index, e)
    }

    @records.insert((vessel_id, logbook.records.size), record)
  }

  after = Survey(logbook, before.tolerance)
  for index, entry in entries {
    if entry.fact.value is :settlement(settlement) and not before.logbook.has(entry) {
      after.check_settlement(settlement) catch e { fail in_entry(index, e) }
    }
  }

  (before, after)
}

// A surveyor can't overrule anyone else. They enter a measurement of their own instead.
fn needs_engineer(fact: Fact, author_id: Str, logbook: Logbook) -> Bool {
  match fact {
    :convention(_) | :item(_) | :measurement(_) | :fit(_) | :move(_) | :check(_) => false
    :amendment(_) | :settlement(_) => true
    :correction(correction) => logbook.involves_others(correction.corrects, author_id)
    :withdrawal(withdrawal) => logbook.involves_others(withdrawal.withdraws, author_id)
  }
}

// Says which entry of an upload was refused.
fn in_entry(index: Int, refusal: error.Error) -> error.Error {
  field = error.field_of(refusal)
  error.with_field(
    refusal,
    if field.is_empty() { "entries[{index}]" } else { "entries[{index}].{field}" },
  )
}
