// What the sheet and the export say after some entries, in a few words.
import ./chain
import ./convention { Rounded, RoundedOffset, RoundedRotation, Tolerance }
import ./entry { Entry }
import ./export { Export, NotReady, Sensor }
import ./samples { logbook_of }
import ./sheet { ListedContender, Row, Sheet }
import ./survey { Survey }

pub fn survey_of(entries: [Entry]) -> Survey { Survey(logbook_of(entries), Tolerance {}) }

pub fn sheet_of(entries: [Entry], origin: Str? = none) -> Sheet {
  survey = survey_of(entries)
  sheet.sheet(survey, survey.frame("ship", "ship", origin))
}

pub fn export_of(entries: [Entry], origin: Str? = none, reference: Str = "ship") -> Export {
  survey = survey_of(entries)
  export.export(survey, survey.frame(reference, "ship", origin))
}

fn short(number: Rounded) -> Text { number.text().without_trailing_zeros() }

fn numbers(offset: RoundedOffset?, rotation: RoundedRotation?) -> Text {
  var text = ""
  if offset is some(at) { text.add(" {short(at.x)} {short(at.y)} {short(at.z)}") }
  if rotation is some(by) {
    text.add(" facing {short(by.roll)} {short(by.pitch)} {short(by.yaw)}")
  }

  text
}

pub fn shown(name: Str, entries: [Entry], origin: Str? = none) -> Text {
  rows = sheet_of(entries, origin).items
  describe_row(rows.first_where(it => it.name == name) else panic("it's declared"))
}

// An item's status, its numbers, and what it's waiting for.
fn describe_row(row: Row) -> Text {
  awaited = row.waiting_for.map(place => " for {place.item}").join("")
  "{row.status.name}{numbers(row.offset, row.rotation)}{awaited}"
}

pub fn exported(entries: [Entry], origin: Str? = none, reference: Str = "ship") -> Text {
  found = export_of(entries, origin, reference) catch NotReady(reasons) {
    return describe_refusal(reasons)
  }

  describe_sensors(found.sensors)
}

pub fn describe_sensors(sensors: [Sensor]) -> Text {
  sensors.map(it => "{it.name}{numbers(it.offset, it.rotation)}").join(", ")
}

// Has each of the five lists that isn't empty.
pub fn describe_refusal(reasons: NotReady) -> Text {
  lists = [
    ("unsettled", reasons.unsettled_items),
    ("clashing", reasons.clashing_items),
    ("failed fit", reasons.failed_fits),
    ("failed check", reasons.failed_checks),
    ("waiting check", reasons.waiting_checks),
  ]

  in_use = lists.filter(((_, names)) => not names.is_empty())
  "refused for " + in_use.map(((label, names)) => "{label} {names.join(" ")}").join(", ")
}

// Each measurement in an item's chain, with what it `gives`.
pub fn steps(name: Str, entries: [Entry]) -> Text {
  survey = survey_of(entries)
  measurements_in(
    chain.chain(survey, survey.logbook.item(name, "item"), survey.frame("ship", "ship"))
  )
}

// The same for an export's `origin_chain`.
pub fn origin_steps(origin: Str, entries: [Entry]) -> Text {
  measurements_in(export_of(entries, origin).origin_chain else panic("it has an origin"))
}

fn measurements_in(found: [chain.Step]) -> Text {
  found.map(step => step.measurement + (step.gives.map(it => ":{it.name}") else "")).join(" ")
}

// Each measurement in a clash, with its gap. A semicolon comes between clashes.
pub fn gaps(entries: [Entry]) -> Text {
  sheet_of(entries).clashes.map(clash => clash.measurements.map(describe_gap).join(", ")).join("; ")
}

fn describe_gap(listed: ListedContender) -> Text {
  degrees = listed.gap.degrees.map(angle => " {short(angle)}deg") else ""
  "{listed.id} {short(listed.gap.mm)}mm{degrees}"
}

// A line for each antenna and sensor on the sheet, one for any clashes, and one for the export.
pub fn summary(entries: [Entry]) -> List<Text> {
  equipment = sheet_of(entries).items.filter(row => row.kind is :antenna | :sensor)
  lines =
    equipment.map(row => "{row.name} {describe_row(row)}") + [gaps(entries), exported(entries)]
  lines.filter(line => not line.is_empty())
}

// Each fit on the sheet, with its outcome and residuals.
pub fn outcomes(entries: [Entry]) -> Text {
  listed = sheet_of(entries).fits.map(fit => {
    residuals = fit.points.filter_map(point => " {short(try point.residual_mm)}")
    "{fit.id} {fit.outcome.name}{residuals.join("")}"
  })

  listed.join(", ")
}
