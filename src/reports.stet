// The routes that show what follows from a vessel's logbook.
import server/http { Request, SignedIn }
import server/verbs { Verbs }
import ./logbook { ship_name }
import ./sheet { Sheet }
import ./state { database }

pub fn add_routes(edit router: http.Router<Text>) {
  router.with(http.Options { cpu: 2s }, group => {
    group.read("GET /vessels/:vessel/sheet", show_sheet)
  })
}

data Wanted { reference: Text = ship_name, convention: Text = ship_name }
Wanted is http.Query

fn show_sheet(caller: SignedIn<Text>, request: Request, vessel: Str, wanted: Wanted) -> Sheet {
  database.read(request, state => {
    survey = state.survey(state.viewer(caller, vessel))
    sheet.sheet(survey, survey.frame(wanted.reference, wanted.convention))
  })
}
