// The routes for vessels and their crews.
import json { Json }
import server/http { Created, Reply, Request, Response, SignedIn }
import server/verbs { Verbs }
import ./convention { Tolerance }
import ./state { database, Role, VesselName, VesselSummary }

pub fn add_routes(edit router: http.Router<Text>) {
  router.write("POST /vessels", create)
  router.read("GET /vessels", list)
  router.read("GET /vessels/:vessel", show)
  router.write("PUT /vessels/:vessel/crew/:name", put_on_crew)
  router.write("DELETE /vessels/:vessel/crew/:name", take_off_crew)
}

data NewVessel is Json { name: VesselName, tolerance: Tolerance = Tolerance {} }

fn create(caller: SignedIn<Text>, request: Request, new: NewVessel) -> Response {
  database.write(request, caller, (state, tx) => {
    id = state.add_vessel(edit tx, new.name, new.tolerance)
    Created(VesselSummary { id, name: new.name, role: :engineer }).respond()
  })
}

data Cursor is http.Query { cursor: Text = "" }
data VesselList is Json { vessels: List<VesselSummary>, next: Text? }

fn list(caller: SignedIn<Text>, request: Request, query: Cursor) -> VesselList {
  database.read(request, state => {
    page = state.vessels_of(caller, query.cursor)
    VesselList { vessels: page.items, next: page.next }
  })
}

data CrewMember { name: Text, role: Role }
data VesselDetails is Json { id: Text, name: Text, tolerance: Tolerance, crew: List<CrewMember> }

fn show(caller: SignedIn<Text>, request: Request, vessel: Str) -> VesselDetails {
  found = database.read(request, state => state.vessel(state.viewer(caller, vessel)))
  accounts = database.members()
  crew = found.crew.map((id, role) => {
    CrewMember { name: accounts.get(id)?.name else panic("an account is never removed"), role }
  })

  VesselDetails {
    id: vessel,
    name: found.name,
    tolerance: found.tolerance,
    crew: crew.sorted_by(member => member.name[..]),
  }
}

data NewRole is Json { role: Role }

fn put_on_crew(
  caller: SignedIn<Text>,
  request: Request,
  vessel: Str,
  name: Str,
  new: NewRole,
) -> Response {
  database.write(request, caller, (state, tx) => {
    state.set_role(edit tx, vessel, name, new.role)
    http.empty(204)
  })
}

fn take_off_crew(caller: SignedIn<Text>, request: Request, vessel: Str, name: Str) -> Response {
  database.write(request, caller, (state, tx) => {
    state.set_role(edit tx, vessel, name, none)
    http.empty(204)
  })
}
