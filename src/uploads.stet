// The routes that add to a vessel's logbook, and read it back.
import json { Json }
import server/http { Request, Response, SignedIn }
import server/verbs { Verbs }
import ./entry { Entry }
import ./state { database }

pub fn add_routes(edit router: http.Router<Text>) {
  router.with(http.Options { max_body: 2_000_000, cpu: 2s }, group => {
    group.write("POST /vessels/:vessel/entries", upload)
  })

  router.read("GET /vessels/:vessel/entries", list)
}

data Upload is Json { entries: List<Entry> }

// `revision` is the number of entries that the vessel now has, and `changed` names the items whose
// pose or status this upload changed.
data Receipt is Json { revision: Int, added: Int, repeated: Int, changed: List<Text> }

fn upload(caller: SignedIn<Text>, request: Request, vessel: Str, body: Upload) -> Response {
  database.write(request, caller, (state, tx) => {
    (before, after) = state.add_entries(tx, vessel, body.entries)
    added = after.revision() - before.revision()
    receipt = Receipt {
      revision: after.revision(),
      added,
      repeated: body.entries.size - added,
      changed: after.changed_since(before),
    }

    http.json_of(200, receipt)
  })
}

type PageSize = Int where 1 <= it <= 1000
data Wanted is http.Query { after: Size = 0, limit: PageSize = 200 }

data Listed { number: Int, by: Text, entered_at: Moment, entry: Entry }
data Listing is Json { entries: List<Listed> }

// A surveyor who has been offline passes the last number that they saw as `after`.
fn list(caller: SignedIn<Text>, request: Request, vessel: Str, wanted: Wanted) -> Listing {
  database.read(request, state => {
    records = state.records_after(state.viewer(caller, vessel), wanted.after, wanted.limit)
    entries = records.map(((number, record)) => {
      Listed { number, by: record.author, entered_at: record.entered_at, entry: record.entry }
    })

    Listing { entries }
  })
}
