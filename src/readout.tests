// What the sheet and the export say after some entries, in a few words.
import ./chain
import ./convention { Rounded, RoundedOffset, RoundedRotation, Tolerance }
import ./entry { Entry }
import ./export { NotReady }
import ./samples { logbook_of }
import ./sheet { Sheet }
import ./survey { Survey }

pub fn survey_of(entries: [Entry]) -> Survey { Survey(logbook_of(entries), Tolerance {}) }

pub fn sheet_of(entries: [Entry], origin: Str? = none) -> Sheet {
  survey = survey_of(entries)
  sheet.sheet(survey, survey.frame("ship", "ship", origin))
}

fn short(number: Rounded) -> Text { number.text().without_trailing_zeros() }

fn numbers(offset: RoundedOffset?, rotation: RoundedRotation?) -> Text {
  var text = ""
  if offset is some(at) { text.add(" {short(at.x)} {short(at.y)} {short(at.z)}") }
  if rotation is some(by) {
    text.add(" facing {short(by.roll)} {short(by.pitch)} {short(by.yaw)}")
  }

  text
}

// An item's status, its numbers, and what it's waiting for.
pub fn shown(name: Str, entries: [Entry], origin: Str? = none) -> Text {
  rows = sheet_of(entries, origin).items
  row = rows.first_where(it => it.name == name) else panic("it's declared")
  awaited = row.waiting_for.map(place => " for {place.item}").join("")
  "{row.status.name}{numbers(row.offset, row.rotation)}{awaited}"
}

pub fn exported(entries: [Entry], origin: Str? = none, reference: Str = "ship") -> Text {
  survey = survey_of(entries)
  found = export.export(survey, survey.frame(reference, "ship", origin)) catch NotReady(reasons) {
    if not reasons.unsettled_items.is_empty() {
      return "refused for {reasons.unsettled_items.join(" ")}"
    }

    return "held up by {(reasons.clashing_items + reasons.failed_fits).join(" ")}"
  }

  found.sensors.map(it => "{it.name}{numbers(it.offset, it.rotation)}").join(", ")
}

// Each measurement in an item's chain, with what it `gives`.
pub fn steps(name: Str, entries: [Entry]) -> Text {
  survey = survey_of(entries)
  measurements_in(
    chain.chain(survey, survey.logbook.item(name, "item"), survey.frame("ship", "ship"))
  )
}

// The same for an export's `origin_chain`.
pub fn origin_steps(origin: Str, entries: [Entry]) -> Text {
  survey = survey_of(entries)
  found = export.export(survey, survey.frame("ship", "ship", origin))
  measurements_in(found.origin_chain else panic("it has an origin"))
}

fn measurements_in(found: [chain.Step]) -> Text {
  found.map(step => step.measurement + (step.gives.map(it => ":{it.name}") else "")).join(" ")
}

// Each measurement in a clash, with its gap.
pub fn gaps(entries: [Entry]) -> Text {
  listed = sheet_of(entries).clashes.flat_map(clash => clash.measurements).map(it => {
    "{it.id} {short(it.gap.mm)}mm" + (it.gap.degrees.map(angle => " {short(angle)}deg") else "")
  })

  listed.join(", ")
}

// Each fit on the sheet, with its outcome and residuals.
pub fn outcomes(entries: [Entry]) -> Text {
  listed = sheet_of(entries).fits.map(fit => {
    residuals = fit.points.filter_map(point => " {short(try point.residual_mm)}")
    "{fit.id} {fit.outcome.name}{residuals.join("")}"
  })

  listed.join(", ")
}
