// The final offsets, for the ship's positioning system.
part proofs/export

import json { Json }
import ./chain { Step }
import ./checks { Comparison }
import ./convention { Convention, RoundedOffset, RoundedRotation, Tolerance }
import ./entry { Kind }
import ./mounts { Item }
import ./solver { Part }
import ./survey { Frame, Survey }

// `convention` is that of the offsets, and `conventions` has those that the chains' readings name.
pub data Export {
  revision: Int,
  reference: Text,
  origin: Text?,
  convention: Convention,
  tolerance: Tolerance,
  sensors: List<Sensor>,
  reference_chain: List<Step>,
  origin_chain: List<Step>?,
  conventions: Map<Text, Convention>,
  checks: List<Comparison>,
}

pub Export is Json

pub data Sensor {
  name: Text,
  kind: Kind,
  mounts: List<Text>,
  offset: RoundedOffset,
  rotation: RoundedRotation?,
  chain: List<Step>,
}

// What has to be put right first.
pub data NotReady {
  unsettled_items: List<Text>,
  clashing_items: List<Text>,
  failed_fits: List<Text>,
  failed_checks: List<Text>,
  waiting_checks: List<Text>,
}

pub NotReady is Json

pub fn export(survey: Survey, frame: Frame) -> Export {
  // Offsets are refused only when something has to be put right, and always then.
  claim succeeds == is_ready(survey, frame)

  // Nothing is exported while the sheet lists a disagreement, since any reading may be the bad one.
  claim if succeeds { survey.has_no_disagreement() }

  // Nothing is exported that a check has yet to confirm.
  claim if succeeds {
    result.checks.size == survey.solution.check_ends.size
      and every check in result.checks { check.outcome == :passed }
  }

  equipment = survey.equipment()
  var needed = copy equipment
  needed.push_unique(frame.reference)
  var unsettled = needed.filter(item => survey.status(item) != :located)
  if survey.unsettled_origin(frame) is some(origin) { unsettled.push_unique(origin) }
  prove unsettled.is_empty()
    == (survey.has_certain_origin(frame) and every item in needed { survey.is_final(item) })

  comparisons = checks.compare_all(survey)
  failed = comparisons.filter(comparison => comparison.outcome == :failed)
  waiting = comparisons.filter(comparison => comparison.outcome == :waiting)
  clashing = survey.disagreements.listed_clashes().map(it => survey.solution.places[it.place].item)
  failed_fits = survey.disagreements.failed_fits(survey.solution)
  has_disagreement = not clashing.is_empty() or not failed_fits.is_empty()
  if has_disagreement
      or not unsettled.is_empty()
      or not failed.is_empty()
      or not waiting.is_empty() {
    fail NotReady {
      unsettled_items: unsettled.map(item => Text(survey.name(item))),
      clashing_items: Set.of(clashing).keys().map(item => Text(survey.name(item))),
      failed_fits: failed_fits.map(fit => Text(survey.logbook.id(fit))),
      failed_checks: failed.map(comparison => comparison.id),
      waiting_checks: waiting.map(comparison => comparison.id),
    }
  }

  sensors = equipment.map(item => sensor(survey, item, frame))
  reference_chain = chain.chain(survey, frame.reference, frame)
  origin_chain = frame.origin.map(origin => chain.origin_chain(survey, origin, frame))
  var conventions = Map<Text, Convention>()
  add_conventions(edit conventions, reference_chain, survey)
  if origin_chain is some(steps) { add_conventions(edit conventions, steps, survey) }
  for each_sensor in sensors { add_conventions(edit conventions, each_sensor.chain, survey) }

  Export {
    revision: survey.revision(),
    reference: survey.name(frame.reference),
    origin: frame.origin.map(origin => Text(survey.name(origin))),
    convention: frame.convention,
    tolerance: survey.tolerance,
    sensors,
    reference_chain,
    origin_chain,
    conventions,
    checks: comparisons,
  }
}

// proofs/export.stet follows this through to the measurements in each chain.
spec fn is_ready(survey: Survey, frame: Frame) -> Bool {
  survey.has_no_disagreement()
    and survey.is_final(frame.reference)
    and survey.has_certain_origin(frame)
    and (every item: Item { not survey.is_in_service(item) or survey.is_final(item) })
    and every ends in survey.solution.check_ends { checks.is_confirmed(survey, ends) }
}

fn sensor(survey: Survey, item: Item, frame: Frame) -> Sensor {
  claim result.rotation is none or survey.solution.places[item].direction is not none

  description = survey.describe(item, frame) else panic("every sensor is located")
  Sensor {
    name: survey.name(item),
    kind: survey.logbook.items[item].kind,
    mounts: survey.mount_names(item),
    offset: description.offset,
    rotation: description.rotation,
    chain: chain.chain(survey, item, frame),
  }
}

fn add_conventions(edit conventions: Map<Text, Convention>, steps: [Step], survey: Survey) {
  for step in steps {
    name = step.reading?.convention else step.convention else panic("a step is a reading or a fit")
    conventions[name] = survey.logbook.convention(name) catch _ { panic("its entry was accepted") }
  }
}
