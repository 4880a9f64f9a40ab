// The final offsets, for the ship's positioning system.
part proofs/export

import json { Json }
import ./chain { Step }
import ./checks { Comparison }
import ./convention { Convention, RoundedOffset, RoundedRotation, Tolerance }
import ./entry { Kind }
import ./mounts { Item }
import ./solver { Part }
import ./survey { Frame, Survey }

// `convention` is that of the offsets, and `conventions` has those that the chains' readings name.
pub data Export {
  revision: Int,
  reference: Text,
  origin: Text?,
  convention: Convention,
  tolerance: Tolerance,
  sensors: List<Sensor>,
  reference_chain: List<Step>,
  origin_chain: List<Step>?,
  conventions: Map<Text, Convention>,
  checks: List<Comparison>,
}

pub Export is Json

pub data Sensor {
  name: Text,
  kind: Kind,
  mounts: List<Text>,
  offset: RoundedOffset,
  rotation: RoundedRotation?,
  chain: List<Step>,
}

pub fn export(survey: Survey, frame: Frame) -> Export {
  // Offsets are refused only when something has to be put right, and always then.
  claim succeeds == is_ready(survey, frame)

  // Nothing is exported while the sheet lists a disagreement, since any reading may be the bad one.
  claim if succeeds { survey.has_no_disagreement() }

  // Nothing is exported that a check has yet to confirm.
  claim if succeeds {
    result.checks.size == survey.solution.check_ends.size
      and every check in result.checks { check.outcome == :passed }
  }

  comparisons = checks.compare_all(survey)
  if reasons_to_refuse(survey, frame, comparisons) is some(reasons) { fail reasons }

  sensors = survey.equipment().map(item => sensor(survey, item, frame))
  reference_chain = chain.chain(survey, frame.reference, frame)
  origin_chain = frame.origin.map(origin => chain.origin_chain(survey, origin, frame))
  var conventions = Map<Text, Convention>()
  add_conventions(edit conventions, reference_chain, survey)
  if origin_chain is some(steps) { add_conventions(edit conventions, steps, survey) }
  for each_sensor in sensors { add_conventions(edit conventions, each_sensor.chain, survey) }

  Export {
    revision: survey.revision(),
    reference: survey.name(frame.reference),
    origin: frame.origin.map(origin => Text(survey.name(origin))),
    convention: frame.convention,
    tolerance: survey.tolerance,
    sensors,
    reference_chain,
    origin_chain,
    conventions,
    checks: comparisons,
  }
}

fn sensor(survey: Survey, item: Item, frame: Frame) -> Sensor {
  claim result.rotation is none or survey.solution.places[item].direction is not none

  description = survey.describe(item, frame) else panic("every sensor is located")
  Sensor {
    name: survey.name(item),
    kind: survey.logbook.items[item].kind,
    mounts: survey.mount_names(item),
    offset: description.offset,
    rotation: description.rotation,
    chain: chain.chain(survey, item, frame),
  }
}

fn add_conventions(edit conventions: Map<Text, Convention>, steps: [Step], survey: Survey) {
  for step in steps {
    name = step.reading?.convention else step.convention else panic("a step is a reading or a fit")
    conventions[name] = survey.logbook.convention(name) catch _ { panic("its entry was accepted") }
  }
}

// ## What stops an export

// What has to be put right first.
pub data NotReady {
  unsettled_items: List<Text>,
  clashing_items: List<Text>,
  failed_fits: List<Text>,
  failed_checks: List<Text>,
  waiting_checks: List<Text>,
}

pub NotReady is Json

// Returns none if every list would be empty.
fn reasons_to_refuse(survey: Survey, frame: Frame, comparisons: [Comparison]) -> NotReady? {
  proved require checks.are_comparisons_of(comparisons, survey)

  claim (result is none) == is_ready(survey, frame)

  clashes = survey.disagreements.listed_clashes()
  clashing = Set.of(clashes.map(clash => survey.solution.places[clash.place].item)).keys()
  failed_fits = survey.disagreements.failed_fits(survey.solution)
  reasons = NotReady {
    unsettled_items: unsettled_items(survey, frame).map(item => Text(survey.name(item))),
    clashing_items: clashing.map(item => Text(survey.name(item))),
    failed_fits: failed_fits.map(fit => Text(survey.logbook.id(fit))),
    failed_checks: comparisons.filter(it => it.outcome == :failed).map(it => it.id),
    waiting_checks: comparisons.filter(it => it.outcome == :waiting).map(it => it.id),
  }

  if reasons.is_empty() { none } else { reasons }
}

fn NotReady.is_empty(self) -> Bool {
  @unsettled_items.is_empty()
    and @clashing_items.is_empty()
    and @failed_fits.is_empty()
    and @failed_checks.is_empty()
    and @waiting_checks.is_empty()
}

// Returns those of the equipment, the reference and the origin that aren't final.
fn unsettled_items(survey: Survey, frame: Frame) -> List<Item> {
  claim result.is_empty()
    == (survey.is_final(frame.reference)
      and survey.has_certain_origin(frame)
      and every item: Item { not survey.is_in_service(item) or survey.is_final(item) })

  var needed = survey.equipment()
  needed.push_unique(frame.reference)
  var unsettled = needed.filter(item => survey.status(item) != :located)
  if survey.unsettled_origin(frame) is some(origin) { unsettled.push_unique(origin) }
  unsettled
}

// proofs/export.stet follows this through to the measurements in each chain.
spec fn is_ready(survey: Survey, frame: Frame) -> Bool {
  survey.has_no_disagreement()
    and survey.is_final(frame.reference)
    and survey.has_certain_origin(frame)
    and (every item: Item { not survey.is_in_service(item) or survey.is_final(item) })
    and every ends in survey.solution.check_ends { checks.is_confirmed(survey, ends) }
}
