// The routes for vessels and their crews.
import json { Json }
import server/http { Created, Reply, Request, Response, SignedIn }
import server/verbs { Verbs }
import ./state { database, Role, VesselName }

pub fn add_routes(edit router: http.Router<Text>) { router.write("POST /vessels", create) }

data NewVessel is Json { name: VesselName }
data VesselSummary is Json { id: Text, name: Text, role: Role }

fn create(caller: SignedIn<Text>, request: Request, new: NewVessel) -> Response {
  database.write(request, caller, (state, tx) => {
    id = state.add_vessel(edit tx, new.name)
    Created(VesselSummary { id, name: new.name, role: :engineer }).respond()
  })
}
