// The routes that show what follows from a vessel's logbook.
import error
import format
import json { Json }
import server/http { Request, Response, SignedIn }
import server/verbs { Verbs }
import ./chain { Step }
import ./export { NotReady }
import ./logbook { ship_name }
import ./sheet { Row, Sheet }
import ./state { database }

pub fn add_routes(edit router: http.Router<Text>) {
  router.with(http.Options { cpu: 2s }, group => {
    group.read("GET /vessels/:vessel/sheet", show_sheet)
    group.read("GET /vessels/:vessel/items/:item", show_item)
    group.read("GET /vessels/:vessel/export", export_offsets)
  })
}

data Wanted { reference: Text = ship_name, convention: Text = ship_name, origin: Text? }

// A blank origin is refused, or offsets from the reference could be taken for lever arms.
Wanted is http.Query { null_is_none = false }

fn show_sheet(caller: SignedIn<Text>, request: Request, vessel: Str, wanted: Wanted) -> Sheet {
  database.read(request, state => {
    survey = state.survey(state.viewer(caller, vessel))
    sheet.sheet(survey, survey.frame(wanted.reference, wanted.convention, wanted.origin))
  })
}

data ItemDetails is Json { revision: Int, row: format.Flat<Row>, chain: List<Step> }

fn show_item(
  caller: SignedIn<Text>,
  request: Request,
  vessel: Str,
  item: Str,
  wanted: Wanted,
) -> ItemDetails {
  database.read(request, state => {
    survey = state.survey(state.viewer(caller, vessel))
    found = error.found(survey.logbook.find_item(item))
    frame = survey.frame(wanted.reference, wanted.convention, wanted.origin)
    ItemDetails {
      revision: survey.revision(),
      row: format.Flat(sheet.row(survey, found, frame)),
      chain: chain.chain(survey, found, frame),
    }
  })
}

// This is the usual body of an error, with what has to be put right.
data Refusal is Json { error: Text, message: Text, reasons: format.Flat<NotReady> }

fn export_offsets(
  caller: SignedIn<Text>,
  request: Request,
  vessel: Str,
  wanted: Wanted,
) -> Response {
  exported = database.read(request, state => {
    viewer = state.viewer(caller, vessel)
    viewer.require_engineer()
    survey = state.survey(viewer)
    export.export(survey, survey.frame(wanted.reference, wanted.convention, wanted.origin))
  }) catch NotReady(reasons) {
    message = "Some offsets are still in doubt."
    refusal = Refusal { error: "not_ready", message, reasons: format.Flat(reasons) }
    return http.json(409, json.encode(refusal))
  }

  http.json_of(200, exported)
}
