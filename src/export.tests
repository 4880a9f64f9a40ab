import ./entry { Amendment, Entry }
import ./readout { export_of, exported }
import ./samples { checked, entry_of, item, measured, moved }

// An antenna 11 m forward, a sensor 3 m forward, a stud that's yet to be read, and these entries.
fn along_the_keel(entries: [Entry]) -> List<Entry> {
  [
    item("mast", "ship"),
    item("gps", "mast", :antenna),
    item("mru", "ship", :sensor),
    item("stud", "ship", :mark),
    measured("m1", "mast", "ship", 1, [10.0, 0.0, 0.0]),
    measured("g1", "gps", "mast", 1, [1.0, 0.0, 0.0]),
    measured("u1", "mru", "ship", 1, [3.0, 0.0, 0.0]),
  ] + entries
}

test "an export has each antenna and sensor with its chain, and the reference's" {
  found = export_of(along_the_keel([checked("c", "gps", "mru", 2, 8.0)]), reference: "mru")
  expect found.sensors.map(sensor => (sensor.name, sensor.offset.x)) == [("gps", 8), ("mru", 0)]
  expect found.sensors[0].chain.map(step => step.measurement) == ["m1", "g1"]
  expect found.reference_chain.map(step => step.measurement) == ["u1"]
  expect found.conventions.keys() == ["ship"] and found.checks[0].outcome == :passed
}

test "nothing is exported while a sensor is in doubt, or a check fails" {
  expect exported(along_the_keel([item("sonar", "ship", :sensor)])) == "refused for unsettled sonar"
  expect exported(along_the_keel([moved("move", "mast", 5)])) == "refused for unsettled gps"
  expect exported(along_the_keel([measured("m2", "mast", "ship", 2, [0.0; 3])]))
    == "refused for unsettled gps, clashing mast"
  expect exported(along_the_keel([checked("c", "gps", "mru", 2, 8.1)]))
    == "refused for failed check c"
}

test "nothing is exported while a check is waiting, even if it never failed" {
  expect exported(along_the_keel([checked("c", "gps", "stud", 2, 8.0)]))
    == "refused for waiting check c"
}

test "a later reading between two that clash doesn't let the export through" {
  far = measured("u2", "mru", "ship", 2, [3.008, 0.0, 0.0])
  expect exported(along_the_keel([far, measured("u3", "mru", "ship", 3, [3.004, 0.0, 0.0])]))
    == "refused for unsettled mru, clashing mru"
}

test "a mark's clash stops the export, but it's unsettled only if the export depends on it" {
  clash = [measured("s1", "stud", "ship", 1, [0.0; 3]), measured("s2", "stud", "ship", 1, [1.0; 3])]
  expect exported(along_the_keel(clash)) == "refused for clashing stud"
  expect exported(along_the_keel(clash), reference: "stud")
    == "refused for unsettled stud, clashing stud"
}

test "a retired sensor is left out, and what was measured from it stays" {
  found = export_of(along_the_keel([
    measured("s1", "stud", "mru", 2, [1.0, 0.0, 0.0]),
    entry_of("a", :amendment(Amendment { item: "mru", is_retired: true })),
    entry_of("b", :amendment(Amendment { item: "stud", kind: :sensor })),
  ]))

  expect found.sensors.map(sensor => (sensor.name, sensor.offset.x)) == [("gps", 11), ("stud", 4)]
}

test "a failed check still stops the export after both of its ends are moved together" {
  // The pin is left waiting, while the radar is located by the same wrong reading as before.
  unlocated_end = [
    item("pin", "mast", :mark),
    item("arm", "mast"),
    item("radar", "arm", :antenna),
    measured("p1", "pin", "mast", 1, [1.0, 0.0, 0.0]),
    measured("a1", "arm", "mast", 1, [2.0, 0.0, 0.0]),
    measured("wrong", "radar", "arm", 1, [2.0, 0.0, 0.0]),
    checked("c", "radar", "pin", 2, 2.0),
    moved("move", "mast", 5),
    measured("a2", "arm", "ship", 6, [22.0, 0.0, 0.0]),
    measured("g2", "gps", "ship", 6, [21.0, 0.0, 0.0]),
  ]

  // The antenna is measured again, while the sonar is located by way of its wrong reading.
  measured_again = [
    item("sonar", "ship", :sensor),
    measured("n1", "sonar", "gps", 1, [2.0, 0.0, 0.0]),
    checked("c", "gps", "mast", 2, 2.0),
    moved("move", "mast", 5),
    measured("m2", "mast", "ship", 6, [20.0, 0.0, 0.0]),
    measured("g2", "gps", "mast", 6, [2.0, 0.0, 0.0]),
  ]

  expect exported(along_the_keel(unlocated_end)) == "refused for failed check c"
  expect exported(along_the_keel(measured_again))
    == "refused for unsettled gps sonar, clashing gps, failed check c"
}

test "a failed check still stops the export after its other end is moved away" {
  entries = [
    item("pin", "mast", :mark),
    measured("p1", "pin", "mast", 1, [3.0, 0.0, 0.0]),
    checked("c", "gps", "pin", 2, 2.0),
    moved("move", "mast", 5),
    measured("m2", "mast", "ship", 6, [20.0, 0.0, 0.0]),
    measured("wrong", "gps", "mast", 6, [9.0, 0.0, 0.0]),
  ]

  expect exported(along_the_keel(entries))
    == "refused for unsettled gps, clashing gps, failed check c"
  expect exported(along_the_keel(entries + [moved("away", "pin", 7)]))
    == "refused for unsettled gps, clashing gps, failed check c"
}
