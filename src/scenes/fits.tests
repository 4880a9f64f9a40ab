// A station's fits.
import server/scenarios { kill, start }
import ../samples { as_point, corners, corrected, deck, fitted, point, refitted, sight, withdrawn }
import ./helpers { export_reply, hire, upload, with_vessel }

test "a station's survey is kept, and is shown with its fit" with scenarios {
  with_vessel(deck(corners()), (eve, vessel) => {
    kill()
    start([])

    first_point = `{"item":"a","offset":{"x":-3,"y":4,"z":2},"residual_mm":0.000000}`
    expect eve.get("{vessel}/sheet")
      .json_at("fits")
      .starts_with(`[{"id":"f1","item":"stn","outcome":"passed","points":[` + first_point)
    expect eve.get("{vessel}/sheet?reference=a").text_at("error") == "unlocated"

    exported = eve.get("{vessel}/export")
    fit = exported.json_at("sensors.0.chain.4")
    expect fit.contains(`"convention":"ship","points":[` + first_point)
    expect not ["reference", "reading", "gives"].any(name => fit.contains(name))
    expect not exported.json_at("sensors.0").replace(fit, "").contains("rotation")
    expect exported.text_at("sensors.0.chain.5.gives") == "position"

    sam = hire(eve, vessel, "sam", "surveyor")
    expect upload(sam, vessel, [refitted("f2", "f1", corners())]).status() == 403
    expect upload(sam, vessel, [withdrawn("w", "f1")]).status() == 403
  })
}

test "a failed fit stops the export, though nothing rests on it" with scenarios {
  misread_antenna = deck(corners())[..10] + [
    point("g1", "gps", "ship", 0, [10.0, 3.3, -9.0]),
    fitted("f1", "stn", 10, [
      sight("a", -4.0, -3.0, 2.0),
      sight("b", 4.0, -3.0, 2.0),
      sight("c", 4.0, 3.0, 2.0),
      sight("d", -4.0, 3.0, 2.0),
      sight("gps", 6.0, 0.0, -7.0),
    ]),
  ]

  (entry, expected) = each(
    (as_point(corrected("fix", "g1", "ship", [10.0, 3.0, -9.0])), "gps 10 3 -9"),
    (withdrawn("w", "f1"), "gps 10 3.3 -9"),
  )

  with_vessel(misread_antenna, (eve, vessel) => {
    expect export_reply(eve, vessel) == "refused for failed fit f1"

    expect upload(eve, vessel, [entry]).status() == 200
    expect export_reply(eve, vessel) == expected
  })
}

test "a fit or a correction of the wrong form is refused" with scenarios {
  with_vessel(deck(corners()), (eve, vessel) => {
    offset = `"offset":{"x":0,"y":0,"z":0}`
    fit = `"type":"fit","item":"stn","taken_at":"2026-05-04T09:10:00Z"`
    points = eve.get("{vessel}/entries").json_at("entries.10.entry.points")
    refit = `"type":"correction","corrects":"f1","points":` + points
    fix = `"type":"correction","corrects":"g1"`
    var refusals: List<(Text, Text)> = [
      ("{refit},\"reference\":\"ship\"", "reference"),
      ("{refit},{offset}", "offset"),
      (refit + `,"rotation":{"roll":0,"pitch":0,"yaw":0}`, "rotation"),
      ("{fix},{offset}", "reference"),
      ("{fix},\"reference\":\"ship\"", "offset"),
    ]

    for count in [2, 21] {
      listed = List.filled_by(count, n => "\{\"item\":\"k{n}\",{offset}}").join(",")
      refusals.push(("{fit},\"points\":[{listed}]", "points"))
    }

    for (fields, at_fault) in refusals {
      body = `{"entries":[{"id":"bad","convention":"ship",` + fields + "}]}"
      refused = eve.post("{vessel}/entries", body)
      expect refused.status() == 400 and refused.text_at("field") == "entries[0].{at_fault}"
    }

    expect eve.get("{vessel}/entries").int_at("entries.size") == 12
  })
}
