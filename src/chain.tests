import ./entry { Amendment, Entry }
import ./readout { survey_of }
import ./samples { corrected, entry_of, item, measured, minute, moved, settled }

// Returns the chain of an antenna on a mast, after these entries.
fn chain_after(entries: [Entry]) -> List<Step> {
  unread_antenna: List<Entry> = [
    item("mast", "ship"),
    item("gps", "mast", :antenna),
    measured("m1", "mast", "ship", 1, [10.0, 0.0, 0.0]),
  ]

  survey = survey_of(unread_antenna + entries)
  chain(survey, 2, survey.frame("ship", "ship"))
}

test "a chain goes from the ship outward, and shows corrections and settlements" {
  steps = chain_after([
    measured("g1", "gps", "mast", 2, [1.0, 0.0, 0.0]),
    measured("g2", "gps", "mast", 3, [2.0, 0.0, 0.0]),
    settled("choice", "g1", "g2"),
    corrected("fix", "m1", "ship", [20.0, 0.0, 0.0]),
  ])

  expect steps.map(step => step.measurement) == ["fix", "g1"]
  expect steps[0].corrects == "m1" and steps[0].settlement is none
  expect steps[1].corrects is none and steps[1].settlement == "choice"
  expect steps[1].reading?.offset.x == 1.0 and steps[1].result.offset.x == 21
  expect chain_after([]).is_empty()
}

test "the chain of an item that was carried has both of its mount's places" {
  steps = chain_after([
    measured("g1", "gps", "ship", 2, [11.0, 0.0, 0.0]),
    moved("move", "mast", 5),
    measured("m2", "mast", "ship", 6, [30.0, 0.0, 0.0]),
  ])

  expect steps.map(step => step.measurement) == ["m1", "m2", "g1"]
  expect steps[2].carried == [Carried { from: steps[0].place.value, to: steps[1].place.value }]
  expect steps[0].place.value == PlaceName { item: "mast", before: minute(5) }
  expect steps[2].result.offset.x == 31
}

test "a chain lists each mount that has carried the item, in order" {
  steps = chain_after([
    item("deck", "ship"),
    entry_of("on-deck", :amendment(Amendment { item: "mast", mount: "deck" })),
    measured("d1", "deck", "ship", 1, [0.0; 3]),
    measured("g1", "gps", "ship", 2, [11.0, 0.0, 0.0]),
    moved("deck-move", "deck", 3),
    measured("d2", "deck", "ship", 4, [5.0, 0.0, 0.0]),
    moved("mast-move", "mast", 5),
    measured("m2", "mast", "ship", 6, [30.0, 0.0, 0.0]),
  ])

  expect steps.last() is some(last)
    and last.result.offset.x == 31
    and last.carried.map(leg => (leg.from.item, leg.from.before))
      == [("deck", some(minute(3))), ("mast", some(minute(5)))]
}
